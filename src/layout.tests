import random
import ./drawing
import ./helpers { tree_of }
import ./model { CoursePlan, right_steps, shuffled_keys }
import ./tree

fn read_back(root: Node) -> Node {
  rows = draw(root)
  drawing.read(rows.map(row => row[..])).tree
}

test "a tree is drawn with each gap over its child" {
  expect draw(tree.empty()) == ["[]"]
  expect draw(tree_of("40 (10 20 30 (5) (15) (25 27) (35)) (60 (50) (70))")) == [
    `            _______[40]_______`,
    `           /                  \`,
    `   _[10   20   30]___        [60]`,
    `  /    |      |      \      /    \`,
    `[5]  [15]  [25 27]  [35]  [50]  [70]`,
  ]
}

test "a drawing reads back as the same tree" (plan: CoursePlan, seed: u64, odd_keys: List<Int>) {
  var rng = random.new(seed)
  keys = Set.of(odd_keys + shuffled_keys(30, seed)).keys()
  for right in right_steps(keys, plan.course(), edit rng) {
    expect read_back(right.after) == right.after
  }
}

test "a key may be wider than the boxes below it" {
  root = tree_of(each("-9223372036854775808 (1) (2)", "1000000 2000000 3000000 (1) (2) (3) (4)"))
  expect read_back(root) == root
}
