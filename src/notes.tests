import ./grading
import ./helpers { course_of }
import ./tree

// The notes on a file's last drawing, each after the rows and columns of its places.
fn last_notes(text: Str, course: Course = course_of(3)) -> List<Text> {
  results = grading.grade(text, course)
  about(results[results.size - 1], course)
    .map(each => each.spans.map(span => "{span.row}:{span.column} ").join("") + each.text)
}

test "keys out of order are named" {
  expect last_notes("[2 1]") == ["0:3 1 comes after 2, so it has to be greater"]
  expect last_notes("  [5]\n /   \\\n[6] [4]") == [
    "2:1 6 hangs to the left of 5, so it has to be smaller",
    "2:5 4 hangs to the right of 5, so it has to be greater",
  ]
}

test "boxes of the wrong size or depth are marked" {
  expect last_notes("[1 2 3 4]") == ["0:0 this box has 4 keys, but can hold at most 3"]
  expect last_notes("[5]\n|\n[]") == [
    "0:0 this box has 1 key, so it needs 2 lines down, one from each gap",
    "2:0 this box has 0 keys, but needs at least 1",
  ]
  expect last_notes("    [4]\n   /   \\\n  [2]  [5]\n /   \\\n[1] [3]")
    == ["2:7 this leaf is at depth 1, but the leftmost leaf is at depth 2"]
}

test "wrong keys are named" {
  expect last_notes("[1 2]\ninsert 3\n[1 4]") == [
    "3 was to be inserted, but it isn't here",
    "2 was in the previous tree, but it's gone",
    "0:3 4 wasn't in the previous tree, and isn't the key to insert",
  ]
  expect last_notes("[1\ninsert 3\n[1 4]") == ["3 was to be inserted, but it isn't here"]
  expect last_notes("[1]\ninsert 1\n[1]") == ["1 is in the tree already, so it can't be added"]
}

test "a wrong split is told what the rules give" {
  lead = "the keys are right, but the course's rules don't give this tree."
  expect last_notes("[1 2]\ninsert 3\n  [2]\n /   \\\n[1] [3]")
    == ["0:2 2:0 2:4 {lead} No box splits."]
  expect last_notes("[1 2 3]\ninsert 4\n  [2]\n /   \\\n[1] [3 4]", course_of(3, promotion: :upper))
    == ["0:2 2:0 2:4 {lead} [1 2 3 4] splits, and 3 moves up."]
  expect explain_split(Split { keys: [1, 2, 3, 4], cut: 2 }, course_of(3))
    == "[1 2 3 4] splits, and 3 (or 2) moves up."
}

test "what a step leaves out is a drawing problem" {
  expect last_notes("insert")
    == ["the heading needs one whole number after \"insert\"", "this step has no drawing"]
}

type SmallKey = Int where -3 <= it <= 3
type Drawn = box(List<SmallKey>) | smudged | missing
data Step { key: SmallKey?, drawn: Drawn }

fn Step.written(self) -> Text {
  heading = if @key is some(key) { "insert {key}" } else { "insert" }
  match @drawn {
    :box(keys) => "{heading}\n{tree.box_text(keys.map(key => Int(key)))}\n"
    :smudged => "{heading}\n[0] oops\n"
    :missing => "{heading}\n"
  }
}

// The keys that the last step should be told of, found by looking back from it.
fn overdue_keys(steps: [Step]) -> List<Int> {
  earlier = steps[..steps.size - 1]
  last = steps[steps.size - 1]
  :box(shown) = last.drawn else return []
  if last.key is not none and earlier.last()?.drawn is some(:box(_)) { return [] }

  since = earlier[earlier.find_last_where(step => step.drawn is :box(_)) else 0..]
  [-3, -2, -1, 0, 1, 2, 3].filter(key => {
    is_due =
      since.any(step => if step.drawn is :box(keys) { keys.has(key) } else { step.key == key })
    is_due and not shown.has(key) and last.key != key
  })
}

test "each key that's overdue gets one note, in rising order, after the others" (
  steps: List<Step>,
) {
  results = grading.grade(steps.map(step => step.written()).join(""), course_of(3))
  for at in 1..results.size {
    texts = about(results[at], course_of(3)).map(each => each.text)
    expected =
      overdue_keys(steps[..at]).map(key => "{key} should be in the tree by now, but it isn't")
    expect texts == texts.filter(text => not text.contains("by now")) + expected
    if not expected.is_empty() { expect results[at].verdict is :mistake }
  }
}

test "a start that isn't the assigned one gets that note last" {
  results = grading.grade("[2 1]", course_of(3), drawing.read(["[1 2]"]))
  expect about(results[0], course_of(3)).map(each => each.text)
    == ["1 comes after 2, so it has to be greater", "this isn't the assigned starting tree"]
}
