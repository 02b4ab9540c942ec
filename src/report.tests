// The words and marks of a report. gradebook.tests has the tests of its row in a gradebook.
import random
import ./homework { Piece, graded_against, report_on, summary_of }
import ./model { CoursePlan, last_right_step }
import ./sketch { random_tree, sketch }

// The lines that end the report on `text`.
fn compared(text: Str, set: Str) -> List<Text> {
  (results, counted) = graded_against(set, text)
  (unmatched(results, counted) + summary(results, counted)).lines().map(line => copy line)
}

// Annotated drawings

test "a mistake is marked, and corrected" {
  expect report_on("[1 2]\ninsert 3\n[1 2 3]").lines() == [
    "Start (line 1): correct",
    "  1 | [1 2]",
    "",
    "Step 1, insert 3 (line 2): mistake",
    "  3 | [1 2 3]",
    "    | ^^^^^^^",
    "  Mistake at line 3, column 1: this box has 3 keys, but can hold at most 2.",
    "",
    "  A correct next tree:",
    "      [2]",
    `      /  \`,
    "    [1]  [3]",
    "  [1 2 3] splits, and 2 moves up.",
    "",
  ]
}

test "a drawing problem has its own mark" {
  expect report_on("[1 2]\n |\n[0]\ninsert 3\n[3]").lines() == [
    "Start (line 1): drawing problem",
    "  1 | [1 2]",
    "  2 |  |",
    "    |  ?",
    "  3 | [0]",
    "  Drawing problem at line 2, column 2: this line starts under a key, so it isn't clear which gap it belongs to.",
    "",
    "Step 1, insert 3 (line 4): partly checked",
    "  5 | [3]",
    "  The previous drawing isn't a readable B-tree, so this step can't be checked in full.",
    "",
  ]
}

test "control characters and wide ones aren't echoed" {
  expect report_on("\t\u{1b}木").lines()[1..3] == ["  1 | →\u{fffd}\u{fffd}", "    | ???"]
}

test "the tree that's printed for a faulty step passes when it's copied in" (
  plan: CoursePlan,
  seed: u64,
) {
  course = plan.course()
  var rng = random.new(seed)
  right = last_right_step(rng.between(1, 30), course, edit rng)
  start = "{sketch(right.before, edit rng).rows().join("\n")}\ninsert {right.key}\n"
  unchanged = sketch(right.before, edit rng).rows().join("\n")
  unrelated = sketch(random_tree(edit rng, 2), edit rng).rows().join("\n")
  for faulty in ["", "[1", unchanged, unrelated] {
    printed = annotated(grading.grade(start + faulty, course), course)
    offer = printed.cut_text("A correct next tree:\n").1 else panic("no tree in\n{printed}")
    copied = offer.lines().filter(line => line.starts_with("    ")).join("\n")
    expect summary(grading.grade(start + copied, course)) == "1 of 1 step correct"
  }
}

test "any file gets a report" (pieces: List<Piece>, noise: Text) {
  text = pieces.map(piece => piece.text).join("")
  for file in [text, text + noise] {
    expect report_on(file).lines().size >= file.lines().count(line => line == "insert 3")
    expect not summary_of(file).is_empty()
  }
}

// The summary

test "the summary counts each kind of step" {
  expect summary_of("insert 1\n[1]") == "1 of 1 step correct"
  expect summary_of("insert 1\n[]\ninsert 3\n[\ninsert 4\n[3 4]")
    == "0 of 3 steps correct, 1 with a mistake, 1 with a drawing problem, 1 partly checked"
  expect summary_of("[2 1]")
    == "no steps, since no heading says \"insert KEY\", a mistake in the starting tree"
}

test "unmatched keys are listed, and only matched steps count under their verdicts" {
  set = "[0]\ninsert 1\ninsert 2\ninsert 3\ninsert 4\ninsert 5\ninsert 6"
  text = "[]\ninsert 6\n[]\ninsert 1\n[1]\ninsert\n[1]\ninsert 2\n[2]\ninsert 3\ninsert 5\n[2 3 5]"
  expect compared(text, set) == [
    "Missing: insert 4.",
    "Out of order: insert 6, at step 1 (line 2).",
    "Extra: step 3 (line 6).",
    "1 of 6 assigned steps correct, 1 with a mistake, 1 with a drawing problem, 1 partly checked, "
      + "1 out of order, 1 missing, 1 extra (1 not correct), a mistake in the starting tree",
  ]
}

test "a file with no steps is missing every key" {
  expect compared("", "insert -1")
    == ["Missing: insert -1.", "0 of 1 assigned step correct, 1 missing"]
}

test "large counts in the summary have commas" {
  set = List.filled_by(1000, key => "insert {key}\n").join("")
  expect compared("insert\n".repeat(1200), set)[2199..] == [
    "Extra: step 1200 (line 1200).",
    "0 of 1,000 assigned steps correct, 1,000 missing, 1,200 extra (1,200 not correct)",
  ]
}
