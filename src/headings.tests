// Which lines are headings, and how a file is graded when one only looks like a heading.
import random
import server/scenarios { CommandResult, run_command, write_file }
import ./grading { grade }
import ./helpers { course_of, drawing_of, pick }
import ./homework { Piece, punctuation, random_file, random_text, report_on, verdicts, with_line }
import ./model { CoursePlan, last_right_step }
import ./sheet { Heading, SourceRow, sections }
import ./sketch { random_tree, sketch }
import ./tool { run_against, with_tool }

fn headings(text: Str) -> List<Heading> { sections(text).map(section => section.heading) }

// Ways to write a heading

test "a heading may have a label, capitals and colons" {
  heading = each("insert -3", "  INSERT: -3", "Step 1: Insert -3:", "insert \u{2212}3 # note")
  expect headings(heading) == [:start, :insert(-3)]
}

test "a heading may have a step number, parentheses or a full stop" {
  heading = each("Step #1: insert 30", "(insert 30)", "insert(30)", "Insert 30.")
  expect headings(heading) == [:start, :insert(30)]
}

test "a label may have brackets and strokes, if it doesn't look like a drawing" {
  label = each("[Step 2]", "[5 pts]", "2/5", "Q1 |", "2)", "+", "---")
  expect headings("{label} insert 3") == [:start, :insert(3)]
}

test "a heading gives its key, however it's labeled, wrapped and ended" (key: Int) {
  for label in ["", "Step #1: ", "STEP#12 ", "(step  #3) ", "[Step\u{a0}#4] ", "(a)", "2. "] {
    for (open, middle, close) in [
      ("", " ", ""),
      ("(", " ", ")"),
      ("", "(", ")"),
      ("(", ": (", "))"),
    ] {
      for comment in ["", " # step #2: insert 7", "#2"] {
        opening = "{label}{open}Insert{middle}{key}"
        for ending in [close, ".{close}", "{close}."] {
          expect headings(opening + ending + comment) == [:start, :insert(key)]
        }

        for ending in [".5{close}", "..{close}", ".{close}.", ". 5{close}", " 5.{close}"] {
          expect headings(opening + ending + comment) == [:start, :insert(none)]
        }
      }
    }
  }
}

test "everyday headings are read" with scenarios {
  input = """
    # Step #0: insert 99
    [10 20]  #2 keys
    Step #1: insert 30  # the root splits
       [20]
       /  \\
    [10]  [30]
    (insert 40)
       [20]
       /  \\
    [10]  [30 40]
    STEP#3 insert(50)
       __[20 40]_
      /     |    \\
    [10]  [30]  [50]
    Insert 60.
       __[20 40]_
      /     |    \\
    [10]  [30]  [50 60]
    """
  with_tool(() => {
    expect run_command("-k 2 --brief", input: input)
      == CommandResult { stdout: "-: 4 of 4 steps correct\n" }
  })
}

test "the start's heading may be in parentheses" {
  expect sections("\n(Start)\n[1]") == sections("\nStart\n[1]")
}

test "a second start isn't a heading" {
  expect sections("insert 1\nstart") == sections("insert 1")
  expect sections("insert 1\nstart", :teacher)[1].rows == [SourceRow { line: 2, text: "start" }]
}

// Headings with no key

test "a heading needs exactly one key" {
  expect headings(each("insert", "insert x", "insert 1 2", "insert 1, 2"))
    == [:start, :insert(none)]
}

test "a heading that's followed by a box, a blank or more words has no key" {
  expect headings(
    each("insert [30]", "insert 30 [10 | 30]", "insert ___", "insert 1/2", "insert 30 // easy")
  ) == [:start, :insert(none)]
}

test "a line with the word \"insert\" is never a remark" {
  expect headings("I insert it here.") == [:start, :insert(none)]
  expect sections("Into [1] insert 2")[0].rows.size == 1
  expect sections(each("I inserted 2.", "Nothing splits on this insert.")) == sections("")
}

test "a fraction isn't a key, and words beside a box aren't a heading" with scenarios {
  with_tool(() => {
    write_file("a.txt", "[1]\ninsert 3.5\n[1 3]\n")
    write_file("b.txt", "[10 20] (insert 30)\n[30]\n")
    expect run_command("-k 4 --brief a.txt b.txt") == CommandResult {
      exit_code: 3,
      stdout: "a.txt: 0 of 1 step correct, 1 with a drawing problem\n"
        + "b.txt: no steps, since no heading says \"insert KEY\", a drawing problem in the starting tree\n",
    }
  })
}

// "insert" beside a row of a drawing

test "a line with a box before \"insert\" isn't a heading" {
  expect headings("{each("[]", "[1 2", "Given [1, 2],", "[a] [1]")} insert 3") == [:start]
}

test "a drawing that shares its line with \"insert\" is a drawing problem" {
  expect verdicts("[10 20]  insert 30\n[30]") == "drawing_problem"
  expect verdicts("Start: [10], insert 30\n[10 30]") == "drawing_problem"
  expect verdicts("[1 2]\ninsert 3\n  [2]\n /   \\  <- after insert 3\n[1] [3]")
    == "correct drawing_problem*"
}

test "\"insert\" to the left of a row of lines doesn't cut the drawing in two" {
  expect verdicts("[1 2]\ninsert 3\n          [2]\ninsert -> / \\\n        [1] [3]")
    == "correct drawing_problem*"
  expect verdicts("[1 2]\ninsert 3\n        [2]\n        / \\\ninsert |  [3]\n      [1]")
    == "correct drawing_problem*"
}

test "no row of a drawing is lost, whatever is written beside it" (seed: u64) {
  var rng = random.new(seed)
  rows = sketch(random_tree(edit rng, rng.below(3)), edit rng).rows()
  plain = ["insert 7", "<- Insert: 7", "insert here", "start", "root", "Step #1: insert 7."]
  in_parentheses = ["(insert 7)", "insert(7)", "(Insert 7.)", "(start)"]
  for at, drawn in rows {
    on_the_right = (plain[..] + in_parentheses).map(words => "{drawn}  {words}")
    on_the_left = in_parentheses.map(words => "{words}  {drawn}")
    for line in on_the_right + on_the_left {
      var worded = copy rows
      worded[at] = line
      results = grade(worded.join("\n"), course_of(2))
      expect results.map(graded => graded.section.rows.map(row => row.text)) == [worded]
      expect results[0].verdict is :drawing_problem
    }
  }
}

test "words on one side of any row of a right step never make it a mistake" (
  plan: CoursePlan,
  seed: u64,
) {
  var rng = random.new(seed)
  right = last_right_step(rng.between(1, 15), plan.course(), edit rng)
  start = "{drawing_of(right.before)}\ninsert {right.key}\n"
  rows = sketch(right.after, edit rng).rows()
  for at, row in rows {
    for words in ["insert", "insert 7.", "Insert here ->", "(insert 7)", "Step #1: insert 7"] {
      for line in ["{row}  {words}", "{words}  {row}"] {
        var worded = copy rows
        worded[at] = line
        expect grade(start + worded.join("\n"), plan.course())
          .all(graded => graded.verdict is not :mistake)
      }
    }
  }
}

// Mistyped headings

test "a line whose last run of letters is \"insert\" is a row if a digit follows" {
  row = each("tree.insert(20)", "  Insert-20", "1st,INSERT 2", "Q1insert2", "x.insert(２)")
  expect sections("{row}  # it splits")[0].rows == [SourceRow { line: 1, text: row }]
  for remark in ["Reinsert 2", "éinsert 2", "Q2.insert", "Q.insert  # 2", "Q.insert 2 here"] {
    expect sections(remark) == sections("")
  }
}

test "a line that ends with \"insert\" and a number begins a step, or is marked as a problem" (
  pieces: List<Piece>,
  seed: u64,
) {
  var rng = random.new(seed)
  file = random_file(pieces, edit rng)
  for _ in 0..10 {
    line = [
      pick(edit rng, ["", "Q1", "First,", "Step #1.", "tree.", "Start-", "然后："]),
      random_text(punctuation, 1, edit rng),
      pick(edit rng, ["insert", "Insert", "iNSERT"]),
      random_text(punctuation, 2, edit rng),
      pick(edit rng, ["7", "020", "3.5", "1 2", "２０"]),
      random_text(punctuation, 2, edit rng),
      pick(edit rng, ["", " # it splits"]),
    ].join("")
    number = 1 + rng.below(file.lines().size + 1)
    printed = report_on(with_line(file, number, line)).lines()
    is_step = printed.any(row => row.starts_with("Step ") and row.contains("(line {number}):"))
    is_marked = printed.any(row => row.starts_with("  Drawing problem at line {number},"))
    expect is_step != is_marked
  }
}

test "a heading doesn't vanish when punctuation touches \"insert\"" with scenarios {
  with_tool(() => {
    write_file("comma.txt", "First,insert 10\n[99]\nThen insert 20\n[20 99]\n")
    write_file(
      "call.txt",
      "[10]\ninsert 20\ntree.insert(30)  # it splits\n   [20]\n   /  \\\n[10]  [30]\n",
    )
    write_file(
      "remarks.txt",
      "[10]\nStep 1: Insert 20\n[10 20]\nNothing splits on this insert.  # 2 keys\n"
        + "The box is full after inserting 20.\nNo need to reinsert 10.\n",
    )
    expect run_command("-k 2 --brief comma.txt call.txt remarks.txt") == CommandResult {
      exit_code: 3,
      stdout: "comma.txt: 0 of 1 step correct, 1 partly checked, a drawing problem in the starting tree\n"
        + "call.txt: 0 of 1 step correct, 1 with a drawing problem\n"
        + "remarks.txt: 1 of 1 step correct\n",
    }
  })
}

test "right work under a heading like \"Insert-20\" is a drawing problem" with scenarios {
  with_tool(() => {
    heading = each("Step 1.Insert 20", "Step 1\u{2014}insert 20", "Insert-20", "insert20")
    expect run_against("[10]\ninsert 20\n", "-k 2 --brief", "{heading}\n[10 20]\n")
      == CommandResult {
        exit_code: 3,
        stdout: "-: 0 of 1 assigned step correct, 1 missing, a drawing problem in the starting tree\n",
      }
  })
}

test "a mistyped heading is a remark, so its drawing joins the step before" {
  expect verdicts("insert 1\n[1]\nnow add 2\n[1 2]") == "correct drawing_problem*"
  expect verdicts("insert 1\nnow add 2\n[1 2]") == "correct mistake*"
}
