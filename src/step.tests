import random
import ./helpers { course_of, tree_of }
import ./model { CoursePlan, right_steps, shuffled_keys }
import ./tree

fn mistakes_in(before: Str, key: Int, after: Str) -> List<Mistake> {
  mistakes(tree_of(before), key, tree_of(after), course_of(3))
}

test "a step keeps every key and adds just the stated one" {
  expect mistakes_in("1 2", 3, "1 2 3").is_empty()
  expect mistakes_in("1 2", 3, "1 2") == [:not_added(3)]
  expect mistakes_in("1 2", 3, "1 3") == [:lost(2)]
  expect mistakes_in("1", 3, "1 2 3") == [:extra(2)]
  expect mistakes_in("1 2", 3, "1 2 4") == [:not_added(3), :extra(4)]
}

test "a key that's copied up, or added twice, is out of order" {
  expect mistakes_in("1 2 3", 4, "3 (1 2) (3 4)")
    == [:flaw(Flaw { route: [1], defect: :too_small(0, 3) })]
  expect mistakes_in("1", 2, "1 2 2") == [:flaw(Flaw { route: [], defect: :unsorted(2) })]
}

test "a key that's already there can't be inserted" {
  expect mistakes_in("1 2", 2, "1 2") == [:already_there(2)]
  expect correct_next(tree_of("1 2"), 2, tree.empty(), course_of(3))?.tree == tree_of("1 2")
}

test "a sound tree is wrong if no allowed split leads to it" {
  expect mistakes_in("1 2", 3, "2 (1) (3)") is [:wrong_splits(_)]

  // Passing a key to a neighbor avoids the split, but it's another algorithm.
  expect mistakes_in("2 (1) (3 4 5)", 6, "3 (1 2) (4 5 6)") is [:wrong_splits(_)]
}

test "after a tree that isn't a B-tree, the keys are still checked" {
  expect mistakes_in("1 2 3 4", 5, "3 (1 2) (4 5)").is_empty()
  expect mistakes_in("1 2 3 4", 5, "3 (1 2) (5)") == [:lost(4)]
  expect correct_next(tree_of("1 2 3 4"), 5, tree.empty(), course_of(3)) is none
}

// Makes one random slip somewhere in the tree.
fn spoil(edit node: Node, edit rng: random.Rng) {
  if not node.is_leaf() and rng.below(3) > 0 {
    at = rng.below(node.children.size)
    return spoil(edit node.children[at], edit rng)
  }

  match rng.below(6) {
    0 => _ = node.keys.pop()
    1 => _ = node.children.pop()
    2 => node.keys.reverse()
    3 => node.children.reverse()
    4 => node.keys[0] += rng.below(15) - 7
    else => node = tree.leaf(node.all_keys().sorted())
  }
}

test "a spoiled tree passes only if the model allows it, and its correction does" (
  plan: CoursePlan,
  seed: u64,
) {
  course = plan.course()
  var rng = random.new(seed)
  for right in right_steps(shuffled_keys(40, seed), course, edit rng) {
    (before, key) = (right.before, right.key)
    var drawn = copy right.after
    expect mistakes(before, key, drawn, course).is_empty()

    spoil(edit drawn, edit rng)
    expect mistakes(before, key, drawn, course).is_empty() == right.allowed.has(drawn)
    correction = correct_next(before, key, drawn, course) else panic("the tree before is sound")
    expect right.allowed.has(correction.tree)
  }
}
