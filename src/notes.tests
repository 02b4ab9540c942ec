import ./grading
import ./helpers { course_of }

// The notes on a file's last drawing, each after the rows and columns of its places.
fn last_notes(text: Str, course: Course = course_of(3)) -> List<Text> {
  results = grading.grade(text, course)
  about(results[results.size - 1], course)
    .map(each => each.spans.map(span => "{span.row}:{span.column} ").join("") + each.text)
}

test "keys out of order are named" {
  expect last_notes("[2 1]") == ["0:3 1 comes after 2, so it has to be greater"]
  expect last_notes("  [5]\n /   \\\n[6] [4]") == [
    "2:1 6 hangs to the left of 5, so it has to be smaller",
    "2:5 4 hangs to the right of 5, so it has to be greater",
  ]
}

test "boxes of the wrong size or depth are marked" {
  expect last_notes("[1 2 3 4]") == ["0:0 this box has 4 keys, but can hold at most 3"]
  expect last_notes("[5]\n|\n[]") == [
    "0:0 this box has 1 key, so it needs 2 lines down, one from each gap",
    "2:0 this box has 0 keys, but needs at least 1",
  ]
  expect last_notes("    [4]\n   /   \\\n  [2]  [5]\n /   \\\n[1] [3]")
    == ["2:7 this leaf is at depth 1, but the leftmost leaf is at depth 2"]
}

test "wrong keys are named" {
  expect last_notes("[1 2]\ninsert 3\n[1 4]") == [
    "3 was to be inserted, but it isn't here",
    "2 was in the previous tree, but it's gone",
    "0:3 4 wasn't in the previous tree, and isn't the key to insert",
  ]
  expect last_notes("[1\ninsert 3\n[1 4]") == ["3 was to be inserted, but it isn't here"]
  expect last_notes("[1]\ninsert 1\n[1]") == ["1 is in the tree already, so it can't be added"]
}

test "a wrong split is told what the rules give" {
  lead = "the keys are right, but the course's rules don't give this tree."
  expect last_notes("[1 2]\ninsert 3\n  [2]\n /   \\\n[1] [3]")
    == ["0:2 2:0 2:4 {lead} No box splits."]
  expect last_notes("[1 2 3]\ninsert 4\n  [2]\n /   \\\n[1] [3 4]", course_of(3, promotion: :upper))
    == ["0:2 2:0 2:4 {lead} [1 2 3 4] splits, and 3 moves up."]
  expect explain_split(Split { keys: [1, 2, 3, 4], cut: 2 }, course_of(3))
    == "[1 2 3 4] splits, and 3 (or 2) moves up."
}

test "what a step leaves out is a drawing problem" {
  expect last_notes("insert")
    == ["the heading needs one whole number after \"insert\"", "this step has no drawing"]
}
