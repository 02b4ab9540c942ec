import ./helpers { course_of, tree_of }
import ./tree

fn reason_for(text: Str) -> Text {
  _ = read(text, course_of(2)) catch e { return e.reason() }
  "accepted"
}

test "an assignment has a starting tree, and a key for each heading" {
  assigned = read("  [2]\n /   \\\n[1] [3]\nStep #1: insert 9\n(insert -4)", course_of(2))
  expect assigned.start.tree == tree_of("2 (1) (3)") and assigned.keys == [9, -4]
  expect read(each("", "start\n", "[]\n") + "insert 1", course_of(2)).start.tree == tree.empty()
}

test "readable drawings under the headings are ignored, even wrong ones" {
  expect read("[1]\ninsert 2\n[1 2]\ninsert 3\n[9 8 7]\ninsert 9", course_of(2)).keys == [2, 3, 9]
}

test "an unreadable drawing is refused, at its first problem" {
  stray = "has a drawing problem: this isn't part of a box or a line"
  expect reason_for("# Set in May\nHomework 3\ninsert 1") == "line 2 {stray}"
  expect reason_for("[10 20]\ninsert 30\ninsrt 40\ninsert 50") == "line 3 {stray}"
  expect reason_for("insert 1\n[1]\n# aside\nx [y]\n[") == "line 4 {stray}"
}

test "the start has to be a B-tree under the settings" {
  expect reason_for("\n# aside\n{each("[1 2 3]", "[2 1]", "[1]\n|\n[0]")}\ninsert 4")
    == "the starting tree at line 3 isn't a B-tree under these settings"
  expect read("[1 2 3]\ninsert 4", course_of(3)).keys == [4]
}

test "there has to be a step, and each needs a new key" {
  expect reason_for(each("", "[1]")) == "it has no steps, since no heading says \"insert KEY\""
  expect reason_for("insert 1\ninsert two")
    == "the heading at line 2 needs one whole number after \"insert\""
  expect reason_for("insert 1\ninsert 2\ninsert 01") == "line 3 repeats the key 1"
  expect reason_for("  [2]\n /   \\\n[1] [3]\ninsert 3")
    == "line 4 inserts 3, which is in the starting tree"
}

test "the first fault in the file is the one that's given" {
  expect reason_for("insert 1\ninsert 1\noops\ninsert") == "line 2 repeats the key 1"
  expect reason_for("insert 1\noops\ninsert 1").starts_with("line 2 has a drawing problem")
}

type SmallKey = Int where 0 <= it <= 9

test "any keys are accepted, unless one is repeated or in the start" (keys: List<SmallKey>) {
  text = "[3 4]\n" + keys.map(key => "insert {key}\n").join("")
  is_sound = not keys.is_empty() and Set.of(keys + [3, 4]).size == keys.size + 2
  expect (reason_for(text) == "accepted") == is_sound
}
