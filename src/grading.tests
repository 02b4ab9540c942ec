// Which verdict each step of a file gets, and which steps are offered a correct tree.
import random
import ./helpers { course_of, drawing_of, tree_of }
import ./homework { verdicts }
import ./layout
import ./model { CoursePlan, right_steps, shuffled_keys }
import ./reader_model { tree_shown }
import ./sketch { sketch }

type Levels = Int where 0 <= it <= 1200

// How many gaps the routes to a file's flaws have in all, which is most of its memory if it's deep.
fn route_steps(text: Str) -> Int {
  grade(text, course_of(2))
    .flat_map(graded => graded.mistakes)
    .sum(mistake => if mistake is :flaw(flaw) { flaw.route.size } else { 0 })
}

// Right work

test "a file starts from its first drawing, or from the empty tree" {
  expect verdicts("insert 1\n[1]\ninsert 2\n[1 2]") == "correct correct correct"
  expect verdicts("[1]\ninsert 2\n[1 2]") == "correct correct"
}

test "any run of allowed steps passes" (plan: CoursePlan, seed: u64) {
  var text = "", rng = random.new(seed)
  for right in right_steps(shuffled_keys(25, seed), plan.course(), edit rng) {
    text.add("insert {right.key}\n{drawing_of(right.after)}\n")
  }

  expect grade(text, plan.course()).map(graded => graded.verdict)
    == List.filled(26, Verdict.correct)
}

test "a student's own drawings pass, unless a smudge has made one unclear" (
  plan: CoursePlan,
  seed: u64,
) {
  var text = "", rng = random.new(seed), expected: List<Verdict> = [:correct]
  for right in right_steps(shuffled_keys(14, seed), plan.course(), edit rng) {
    var drawn = sketch(right.after, edit rng)
    if rng.below(3) == 0 { drawn.smudge(edit rng) }
    text.add("insert {right.key}\n{drawn.rows().join("\n")}\n")

    is_after_unclear = expected.last() is some(:drawing_problem)
    expected.push(
      if tree_shown(drawn) is none {
        :drawing_problem
      } else if is_after_unclear {
        :partly_checked
      } else {
        :correct
      }
    )
  }

  expect grade(text, plan.course()).map(graded => graded.verdict) == expected
}

// Faulty steps, and those after them

test "a mistake isn't counted again in the next step" {
  expect verdicts("[1]\ninsert 2\n[2]\ninsert 3\n[2 3]") == "correct mistake* correct"
}

test "only the first mistake is corrected" {
  expect verdicts("insert 1\n[2]\ninsert 3\n[3]\ninsert 4\n[")
    == "correct mistake* mistake drawing_problem"
}

test "a drawing problem is corrected too, if it comes first" {
  expect verdicts("insert 1\n[1\ninsert 2\n[1 2]\ninsert 3\ninsert 4\n[4]\ninsert 5\n[5]")
    == "correct drawing_problem* partly_checked drawing_problem mistake mistake*"
}

test "a step after a broken tree is checked as far as it can be" {
  expect verdicts("[2 1]\ninsert 3\n[1 3]") == "mistake mistake"
  expect verdicts("[1 1]\ninsert 3\n[1 3]") == "mistake partly_checked"
  expect verdicts("[1\ninsert 3\n[3 1]") == "drawing_problem mistake"
}

test "a step that lacks its key is a mistake, even after an unreadable drawing" {
  expect verdicts("[1\ninsert 3\n[4]") == "drawing_problem mistake"
  expect verdicts("[1]\ninsert 2\ninsert 3\n[1 2]") == "correct drawing_problem* mistake"
}

test "a step with no key can't pass, but the next one can" {
  expect verdicts("insert one\n[1]\ninsert 2\n[1 2]") == "correct drawing_problem correct"
}

// Unclear drawings

test "a step whose lines cross is a drawing problem" {
  rows: List<Text> = each(
    [`[20]`, `\   \`, ` \___\______`, `      \     \`, `     [10]  [30]`],
    [` [ 20]`, ` \   /`, `  \ /`, `  / \`, ` /   \`, `[10] [30]`],
  )
  expect verdicts("[10 20]\ninsert 30\n{rows.join("\n")}") == "correct drawing_problem*"
}

test "damaging the lines of a correct drawing never makes it a mistake" {
  rows = layout.draw(tree_of("40 (20 30 (10) (25) (35)) (60 (50) (70 80))"))
  before = drawing_of(tree_of("40 (20 30 (10) (25) (35)) (60 (50) (70))"))
  for at, row in rows {
    for column in 0..row.size + 2 {
      padded = row.pad_end(row.size + 2)
      is_in_box = padded[..column + 1].count("[") > padded[..column].count("]")
      if is_in_box { continue }

      for ink in [" ", "/", "|", "\\", "_"] {
        var damaged = copy rows
        damaged[at] = padded[..column] + ink + padded[column + 1..]
        verdict = grade("{before}\ninsert 80\n{damaged.join("\n")}", course_of(2))[1].verdict
        expect verdict is :correct | :drawing_problem
      }
    }
  }
}

test "sliding a row of a correct drawing sideways never makes it a mistake" {
  before = drawing_of(tree_of("40 (20 30 (10) (25) (35)) (60 (50) (70))"))
  var rows =
    layout.draw(tree_of("40 (20 30 (10) (25) (35)) (60 (50) (70 80))")).map(row => "    {row}")
  at = each(0..5)
  rows[at] = " ".repeat(each(0..9)) + rows[at][4..]
  verdict = grade("{before}\ninsert 80\n{rows.join("\n")}", course_of(2))[1].verdict
  expect verdict is :correct | :drawing_problem
}

test "making some drawings of a right run unreadable never earns a mistake" (
  plan: CoursePlan,
  seed: u64,
) {
  var text = "", rng = random.new(seed)
  for right in right_steps(shuffled_keys(20, seed), plan.course(), edit rng) {
    (key, drawn) = (right.key, drawing_of(right.after))

    // Under a heading with no drawing, a remark would leave this drawing to be graded in its place.
    label = if text.lines().last() is some(line) and line.starts_with("insert") {
      "2. "
    } else {
      ""
    }

    text.add(match rng.below(6) {
      0 => "insert {key}\n"
      1 => "insert {key}\n{drawn} oops\n"
      2 => "insert it\n{drawn}\n"
      3 => "{label}now add {key}\n{drawn}\n"  // Not a heading, so it spoils the drawing before.
      else => "insert {key}\n{drawn}\n"
    })
  }

  expect grade(text, plan.course()).all(graded => graded.verdict is not :mistake)
}

// With an assignment

test "a start that's left out counts as the assigned tree" {
  assigned = drawing.read(["[1]"])
  left_out = each("", "start\n", "# Ann\n\n", "Ann\n\n", "Ann\nstart\nAs it was set.\n")
  expect verdicts(left_out + "insert 2\n[1 2]", assigned) == "correct correct"
  expect verdicts(left_out + "insert 2\n[2]", assigned) == "correct mistake*"
  expect verdicts(left_out + "insert 2\ninsert 3\n[2 3]", assigned)
    == "correct drawing_problem* mistake"
}

test "another start is a mistake, and the steps are judged from it" {
  assigned = drawing.read(["[1]"])
  expect verdicts("[ 1, _ ]\ninsert 2\n[1 2]", assigned) == "correct correct"
  expect verdicts("[5]\ninsert 2\n[2 5]", assigned) == "mistake correct"
  expect verdicts("[5]\ninsert 2\n[1 2]", assigned) == "mistake mistake*"
  expect verdicts("[]\ninsert 2\n[2]", assigned) == "mistake correct"
  expect verdicts("[]\ninsert 2\n[2]", drawing.read([])) == "correct correct"
  expect verdicts("  [2]\n /   \\\n[1] [3]", drawing.read(["[1 2 3]"])) == "mistake"
}

test "after an unreadable start, the assigned tree can only make the first step correct" {
  assigned = drawing.read(["[1]"])
  expect verdicts("?\ninsert 2\n[1 2]", assigned) == "drawing_problem correct"
  for steps in [
    "insert 2\n[2]",
    "insert 2\n[2 1]",
    "insert 1\n[1]",
    "insert\n[1 2]",
    "insert 3\ninsert 2\n[1 2]",
  ] {
    expect grade("?\n{steps}", course_of(2), assigned) == grade("?\n{steps}", course_of(2))
  }
}

// Memory

test "many mistakes at the foot of a long chain of boxes don't fill the memory" {
  text = "[1]\n|\n".repeat(999) + "[{"1 ".repeat(1000)}]"
  expect route_steps(text) <= 100 * text.size
}

test "the memory for mistakes is in proportion to the file, however deep they are" (
  levels: Levels,
) {
  many_keys = "[{"1 ".repeat(1000)}]"
  many_boxes = "[{" ".repeat(2000)}]\n{"| ".repeat(1000)}\n{"[]".repeat(1000)}"
  for foot in [many_keys, many_boxes] {
    text = "[1]\n|\n".repeat(levels) + foot
    expect route_steps(text) <= 100 * text.size
  }
}
