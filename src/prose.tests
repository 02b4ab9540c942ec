// Which lines that begin with a letter are kept as rows of a drawing, and how they're graded.
import random
import server/scenarios { CommandResult, run_command, write_file }
import ./grading { grade }
import ./helpers { course_of, pick }
import ./homework {
  plain_words, punctuation, random_file, random_text, report_on, summary_of, verdicts, with_line,
}
import ./model { CoursePlan, last_right_step }
import ./sheet { sections }
import ./sketch { sketch }
import ./tool { with_tool }

fn row_lines(text: Str) -> List<Int> {
  sections(text).flat_map(section => section.rows.map(row => row.line))
}

fn readings(text: Str) -> List<grading.Reading> {
  grade(text, course_of(2)).map(graded => graded.reading)
}

// Labeled rows

test "a remark may quote a box whose keys are drawn" {
  remark = each("So [-1 2 3] splits.", "Split: [\u{2212}1,2,3]", "It was []", "Question 4 [5 pts]")
  expect row_lines("insert 3\n{remark}\n  [2]\n{remark}\n /   \\\n[-1] [3]\n{remark}") == [3, 5, 6]
}

test "a box with a key that isn't drawn is a row, whatever its label" {
  row = each("Start: [1 2]", "I have [2] here", "x [-1]", "x [1 2", "x1 2]", "Top +-+", "a ┌──┐")
  expect row_lines("Ann\n{row}\ninsert 2\n[2]") == [2, 4]
  expect row_lines("[2]\ninsert 1\n{row}\nAnn\n[1]\n{row}") == [1, 3, 5, 6]
}

test "a dash beside a key in a labeled box makes it another key" {
  expect row_lines("{each("start|[10 20-^", "Start-10]")}\n[10 20]") == [1, 2]
}

test "nothing above the heading \"start\" is a labeled row" {
  expect sections("Ann Lee [12345]\nstart\n[1]") == sections("\nstart\n[1]")
}

test "a labeled row is a drawing problem, so what's left isn't graded as the tree" {
  expect verdicts("Start: [1]\ninsert 2\n{each("[1 2]", "[2]")}")
    == "drawing_problem partly_checked"
  expect verdicts("[1 2]\ninsert 3\n          [2]\nlines    /   \\\nleaves [1]  [3]")
    == "correct drawing_problem*"
  expect verdicts("insert 1\n[1]\nand [9]") == "correct drawing_problem*"
}

test "labels in front of any rows of a right step never make it a mistake" (
  plan: CoursePlan,
  seed: u64,
) {
  var rng = random.new(seed)
  right = last_right_step(rng.between(2, 15), plan.course(), edit rng)
  drawings = [sketch(right.before, edit rng).rows(), sketch(right.after, edit rng).rows()]
  for one_in in [1, 2, 2, 3, 5, 9] {
    var labeled = copy drawings
    for edit rows in labeled {
      // The rows stay lined up, or else just the labeled ones are pushed to the right.
      margin = " ".repeat(7 * rng.below(2))
      ending = if rng.below(2) == 0 { "" } else { "  here" }
      for edit row in rows {
        row = if rng.below(one_in) == 0 { "Row 1: {row}{ending}" } else { margin + row }
      }
    }

    text = labeled.map(rows => rows.join("\n")).join("\ninsert {right.key}\n")
    for at, graded in grade(text, plan.course()) {
      expect graded.verdict is not :mistake
      expect (graded.verdict is :drawing_problem) == labeled[at].any(row => row.starts_with("Row"))
    }
  }
}

test "a line with words is a drawing problem only if it holds part of the drawing" with scenarios {
  with_tool(() => {
    write_file("labeled.txt", "Start: [10 20]\ninsert 30\n[30]\n")
    write_file(
      "above.txt",
      "Ann Lee [12345]\nstart\n[10]\ninsert 20\n[10 20]\nAnn Lee | CS 101\n\u{a0}\n",
    )
    write_file(
      "quoted.txt",
      "Question 4 [5 pts]\n[10 20]\ninsert 30\nThe box [10 20 30] splits.\n   [20]\n   /  \\\nleft/right\n[10]  [30]\n",
    )
    write_file(
      "strokes.txt",
      "[10 20]\ninsert 30\n      [20]\nleft  /  \\  right\n      /  \\\n   [10]  [30]\n",
    )
    write_file(
      "beside.txt",
      "[10 20]\ninsert 30\n          [20]\ninsert -> /  \\\n       [10]  [30]\n",
    )
    write_file("keyless.txt", "insert 10\n[10]\ninsert 30 [10 | 30]\n")
    files = "labeled.txt above.txt quoted.txt strokes.txt beside.txt keyless.txt"
    expect run_command("-k 2 --brief {files}") == CommandResult {
      exit_code: 3,
      stdout: "labeled.txt: 0 of 1 step correct, 1 partly checked, a drawing problem in the starting tree\n"
        + "above.txt: 1 of 1 step correct\n"
        + "quoted.txt: 1 of 1 step correct\n"
        + "strokes.txt: 0 of 1 step correct, 1 with a drawing problem\n"
        + "beside.txt: 0 of 1 step correct, 1 with a drawing problem\n"
        + "keyless.txt: 1 of 2 steps correct, 1 with a drawing problem\n",
    }
  })
}

// A labeled start

test "a line with a digit after \"start\" is a row only where the start has no other" {
  expect row_lines("Start: 1\nAnn\nstart\nstart2\ninsert 3\nStart: 3") == [1, 4]
  expect row_lines("Start: 1") == [1]
  expect row_lines("Start: 1\n{each("[]", "Tree: [2]")}\nStart: 3") == [2]
  expect row_lines(each("Starting: 1", "Start at 1", "Restart: 1", "Start.  # 1", "Tree: 1")) == []
}

test "keys after the label \"start\" are an unreadable start, unless another is drawn" (seed: u64) {
  var rng = random.new(seed)
  labeled = [
    pick(edit rng, ["Start", "  start", "\tSTART"]),
    random_text(punctuation, 2, edit rng),
    pick(edit rng, ["10", "10 20", "10|20", "10 and 20", "１０"]),
    random_text(punctuation, 2, edit rng),
  ].join("")

  // The heading "start" may be above it or below it, as may remarks.
  var above = copy plain_words + ["", "# Ann", "start"]
  rng.shuffle(edit above)
  above.truncate(rng.below(above.size + 1))
  number = 1 + rng.below(above.size + 1)
  opening = above.map(line => "{line}\n").join("")

  for drawn in ["[30]", "  [20]\n  /  \\\n[10] [30]"] {
    file = with_line("{opening}insert 30\n{drawn}", number, labeled)
    expect report_on(file).contains("Drawing problem at line {number},")
    expect summary_of(file)
      == "0 of 1 step correct, 1 partly checked, a drawing problem in the starting tree"
  }

  // A dash in a box can make a key that isn't drawn, and then the line is a labeled row.
  if labeled.has('-') and (labeled.has('[') or labeled.has(']')) { return }

  with_start = "{opening}[10 20]\ninsert 30\n[30]"
  expect report_on(with_line(with_start, number, labeled))
    == report_on(with_line(with_start, number, "#"))
}

test "a labeled starting tree doesn't vanish" with scenarios {
  with_tool(() => {
    write_file("bare.txt", "Start: 10 20\ninsert 30\n[30]\n")
    write_file("bars.txt", "Ann Lee\nStart: |10|\ninsert 20\n[10 20]\n")
    write_file("typo.txt", "START [1O]\ninsert 20\n[10 20]\n")
    write_file("empty.txt", "Start with an empty tree of order 3.\ninsert 20\n[20]\n")
    write_file("drawn.txt", "Start: 1 key\n[10]\ninsert 20\n[10 20]\n")
    unreadable = "0 of 1 step correct, 1 partly checked, a drawing problem in the starting tree"
    files = "bare.txt bars.txt typo.txt empty.txt drawn.txt"
    expect run_command("-k 2 --brief {files}") == CommandResult {
      exit_code: 3,
      stdout: "bare.txt: {unreadable}\nbars.txt: {unreadable}\ntypo.txt: {unreadable}\n"
        + "empty.txt: 1 of 1 step correct\ndrawn.txt: 1 of 1 step correct\n",
    }
  })
}

// Strokes and crossings

test "a stroke makes a row of a remark only inside a drawing" {
  line = each("Ann Lee | 12345", "left / \\ right", "x \u{2571}", "left/ \\right")
  expect row_lines("{line}\ninsert 1\n{line}\n[1]\n\n{line}") == [4]
  expect row_lines("[2]\n{line}\n[1] [3]") == [1, 2, 3]
  expect row_lines("[2]\n{line}\nLeaves: [1] [3]") == [1, 2, 3]
  expect row_lines("[2]\n{each("and/or", "w/ room", "Date: 1/8", "Name: ___")}\n[1]") == [1, 3]
}

test "no kind of white space around a drawing makes a row of a remark" {
  for code in 1..=0x3000 {
    some(space) = Char.of(u32(code)) else continue
    if not space.is_space() or space == '\n' { continue }

    found = row_lines("{space}\nAnn | Lee\n[1]\nAnn | Lee\n{space}\ninsert 2")
    expect not found.has(2) and not found.has(4)
  }
}

test "a line that looks blank doesn't put the remark above it inside the drawing" {
  expect verdicts("[10]\ninsert 20\n[10 20]\nAnn Lee | CS 101\n\u{a0}\n") == "correct correct"
}

test "an X with no digit or other letter is a row, but only inside a drawing" {
  line = each("X", "  x", "X  x.", "x_X")
  expect row_lines("{line}\n[2]\n\n{line}\n\n[1]\n{line}\n\u{a0}") == [2, 3, 4, 5, 6, 8]
  expect row_lines("Root: [2]\n{line}\nLeaves: [1] [3]") == [1, 2, 3]
  expect row_lines("[2]\n{each("Xu", "X 1", "x é", "X ٢")}\n[1]") == [1, 3]
}

test "an X is read as a * is between two rows of a drawing, and is skipped elsewhere" (seed: u64) {
  var rng = random.new(seed)
  blank = pick(edit rng, ["", "\n", "\u{a0}\n"])
  file = random_file([], edit rng).replace("insert", "{blank}insert")
  drawn_lines = sections(file).map(section => {
    section.rows.filter(row => not unicode.trim(row.text).is_empty()).map(row => row.line)
  })

  for _ in 0..10 {
    line = " ".repeat(rng.below(9))
      + pick(edit rng, ["X", "x"])
      + random_text("Xx  ._-/\\|", 4, edit rng)
    number = 1 + rng.below(file.lines().size + 1)
    is_inside =
      drawn_lines.any(lines => lines.any(at => at < number) and lines.any(at => at >= number))
    same = if is_inside { line.replace("X", "*").replace("x", "*") } else { "#" }
    expect readings(with_line(file, number, line)) == readings(with_line(file, number, same))
  }
}

test "lines that cross at an X are a drawing problem" with scenarios {
  with_tool(() => {
    top = "[10 20]\ninsert 30\n   [20]\n"
    write_file("crossed.txt", "{top}   \\ /\n    X\n[10] [30]\n")
    write_file("swapped.txt", "{top}   \\ /\n    x\n[30] [10]\n")
    write_file("signed.txt", "{top}   /  \\\nXu drew this.\n[10]  [30]\nX\n\n")
    expect run_command("-k 2 --brief crossed.txt swapped.txt signed.txt") == CommandResult {
      exit_code: 3,
      stdout: "crossed.txt: 0 of 1 step correct, 1 with a drawing problem\n"
        + "swapped.txt: 0 of 1 step correct, 1 with a drawing problem\n"
        + "signed.txt: 1 of 1 step correct\n",
    }
  })
}
