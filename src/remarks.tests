// Which lines are remarks, and that skipping them changes nothing else. prose.tests has the lines
// that begin like a remark but hold part of a drawing.
import random
import server/scenarios { CommandResult, run_command, write_file }
import ./grading { Graded }
import ./helpers { course_of }
import ./homework { Piece, plain_words, random_file, report_on }
import ./sheet { SourceRow, sections }
import ./tool { refusal, run_against, step_30, with_tool }

fn without_line_numbers(take results: List<Graded>) -> List<Graded> {
  var unnumbered = results
  for edit graded in unnumbered {
    graded.section.line = 0
    for edit row in graded.section.rows { row.line = 0 }
  }

  unnumbered
}

test "a line that begins with a letter is a remark, but only in a student's file" {
  line = each("", "  ", "\t", "\u{a0}") + each("y", "Élodie", "Листья", "王芳", "Date: 1/8/2027")
  expect sections("{line}\n\n[1]\n{line}\n[2]\n\n{line}") == sections("#\n\n[1]\n#\n[2]\n\n#")
  expect sections(line, :teacher)[0].rows == [SourceRow { line: 1, text: line }]
}

test "a teacher's remark still needs a #" with scenarios {
  with_tool(() => {
    expect run_against("Homework 3\n[10 20]\ninsert 30\n", "-k 2", step_30)
      == refusal(": line 1 has a drawing problem: this isn't part of a box or a line")
  })
}

test "words after anything but a letter aren't a remark" {
  line = each("2. No split", "- Ann", "(Ann)", "[1] Ann", "\"Ann\"", "\u{fffd}lodie", "٢ Ann")
  expect sections(line)[0].rows == [SourceRow { line: 1, text: line }]
}

test "words on a line that doesn't begin with a letter are a drawing problem" with scenarios {
  with_tool(() => {
    write_file("numbered.txt", "insert 10\n[10]\n2. No split\n")
    write_file("after.txt", "insert 10\n[10] no split\n")
    write_file("only.txt", "Cy Diaz\nHomework 3\n")
    write_file("=ann.txt", "Ann Lee\ninsert 10\n[10]\n")
    expect run_command("-k 2 --brief numbered.txt after.txt only.txt =ann.txt") == CommandResult {
      exit_code: 3,
      stdout: "numbered.txt: 0 of 1 step correct, 1 with a drawing problem\n"
        + "after.txt: 0 of 1 step correct, 1 with a drawing problem\n"
        + "only.txt: no steps, since no heading says \"insert KEY\"\n"
        + "=ann.txt: 1 of 1 step correct\n",
    }
  })
}

test "a name, a date and an explanation are skipped" with scenarios {
  input = """
    Name: Ann Lee
    Date: 1/8/2027

    start
    [10]
    insert 20
    [10 20]
    No split is needed.
    """
  report = """
    Start (line 4): correct
      5 | [10]

    Step 1, insert 20 (line 6): correct
      7 | [10 20]

    -: 1 of 1 step correct
    """
  with_tool(() => {
    expect run_command("-k 2", input: input) == CommandResult { stdout: "{report}\n" }
  })
}

test "a remark may be in any alphabet, and inside a drawing" with scenarios {
  input = """
    start
    [10 20]
    Now insert 30
      Élodie thinks that the root splits:
       [20]
       /  \\
    Листья
    [10]  [30]
    """
  report = """
    Start (line 1): correct
      2 | [10 20]

    Step 1, insert 30 (line 3): correct
      5 |    [20]
      6 |    /  \\
      8 | [10]  [30]

    -: 1 of 1 step correct
    """
  with_tool(() => {
    expect run_command("-k 2", input: input) == CommandResult { stdout: "{report}\n" }
  })
}

test "a remark doesn't hide a mistake" with scenarios {
  input = """
    [10 20]
    insert 30
    There is room for 30.
    [10 20 30]
    """
  report = """
    Start (line 1): correct
      1 | [10 20]

    Step 1, insert 30 (line 2): mistake
      4 | [10 20 30]
        | ^^^^^^^^^^
      Mistake at line 4, column 1: this box has 3 keys, but can hold at most 2.

      A correct next tree:
           [20]
          /    \\
        [10]  [30]
      [10 20 30] splits, and 20 moves up.

    -: 0 of 1 step correct, 1 with a mistake
    """
  with_tool(() => {
    expect run_command("-k 2", input: input) == CommandResult { exit_code: 1, stdout: "{report}\n" }
  })
}

test "a step with only a remark has no drawing" with scenarios {
  input = """
    Bo Chen
    insert 30
    I ran out of time.
    """
  report = """
    Step 1, insert 30 (line 2): drawing problem
      Drawing problem: this step has no drawing.

      A correct next tree:
        [30]
      No box splits.

    -: 0 of 1 step correct, 1 with a drawing problem
    """
  with_tool(() => {
    expect run_command("-k 2", input: input) == CommandResult { exit_code: 3, stdout: "{report}\n" }
  })
}

test "remarks in plain words change nothing but the line numbers" (pieces: List<Piece>, seed: u64) {
  var rng = random.new(seed)
  file = random_file(pieces, edit rng)
  var remarked = "", commented = ""
  for line in file.lines() + [""] {
    while rng.below(2) == 0 {
      remarked.add("{" ".repeat(rng.below(3))}{plain_words[rng.below(plain_words.size)]}\n")
      commented.add("#\n")
    }

    remarked.add("{line}\n")
    commented.add("{line}\n")
  }

  expect report_on(remarked) == report_on(commented)
  expect without_line_numbers(grading.grade(remarked, course_of(2)))
    == without_line_numbers(grading.grade(file, course_of(2)))
}
