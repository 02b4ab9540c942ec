import random
import ./course { Promotion, Timing }
import ./tree
import ./helpers { course_of, tree_of }
import ./model { CoursePlan, allowed_trees, right_steps, shuffled_keys }
import ./shape

fn is_accepted(before: Str, key: Int, after: Str, course: Course) -> Bool {
  closest_to(tree_of(after), tree_of(before), key, course).tree == tree_of(after)
}

test "a key that fits splits nothing" {
  expect is_accepted("", 5, "5", course_of(2))
  expect is_accepted("20 (10) (30)", 25, "20 (10) (25 30)", course_of(2))
  expect not is_accepted("10 20", 30, "20 (10) (30)", course_of(3))
}

test "the course says which middle key moves up" (promotion: Promotion) {
  course = course_of(3, promotion: promotion)
  expect is_accepted("1 2 3", 4, "2 (1) (3 4)", course) == (promotion is not :upper)
  expect is_accepted("1 2 3", 4, "3 (1 2) (4)", course) == (promotion is not :lower)
}

test "the course says whether a full box splits on the way down" (timing: Timing) {
  course = course_of(3, timing)
  before = "2 4 6 (1) (3) (5) (7)"
  expect is_accepted(before, 8, "2 4 6 (1) (3) (5) (7 8)", course) == (timing is not :early)
  expect is_accepted(before, 8, "4 (2 (1) (3)) (6 (5) (7 8))", course) == (timing is not :overflow)
}

test "a split can run all the way up" {
  insertion = closest_to(tree.empty(), tree_of("2 4 (1) (3) (5 6)"), 7, course_of(2))
  expect insertion.tree == tree_of("4 (2 (1) (3)) (6 (5) (7))")
  expect insertion.splits == [Split { keys: [5, 6, 7], cut: 1 }, Split { keys: [2, 4, 6], cut: 1 }]
}

test "the result keeps the allowed choices of a drawing that lost a key" {
  insertion = closest_to(tree_of("3 (2) (4)"), tree_of("1 2 3"), 4, course_of(3))
  expect insertion.tree == tree_of("3 (1 2) (4)")
}

test "exactly the model's trees are accepted" (plan: CoursePlan, seed: u64) {
  course = plan.course()

  // This course's trees are B-trees with the right keys, which `course` may or may not allow.
  lax = Course {
    max_keys: course.max_keys,
    min_keys: 1,
    timing: if course.max_keys == 2 { :overflow } else { :either },
    promotion: :any,
  }

  var rng = random.new(seed)
  for right in right_steps(shuffled_keys(50, seed), course, edit rng) {
    (before, key) = (right.before, right.key)
    for drawn in right.allowed { expect closest_to(drawn, before, key, course).tree == drawn }
    for drawn in allowed_trees(before, key, lax) {
      expect right.allowed.has(closest_to(drawn, before, key, course).tree)
    }

    expect shape.flaws(right.after, course).is_empty()
  }
}

test "a drawing that lost a key from a leaf gets its own splits back" (
  plan: CoursePlan,
  seed: u64,
) {
  course = plan.course()
  var rng = random.new(seed)
  for right in right_steps(shuffled_keys(25, seed), course, edit rng) {
    var drawn = copy right.after
    lose_leaf_key(edit drawn, edit rng)
    expect closest_to(drawn, right.before, right.key, course).tree == right.after
  }
}

fn lose_leaf_key(edit node: Node, edit rng: random.Rng) {
  if node.is_leaf() {
    _ = node.keys.remove(rng.below(node.keys.size))
  } else {
    lose_leaf_key(edit node.children[rng.below(node.children.size)], edit rng)
  }
}
