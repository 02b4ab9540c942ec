// A tree as a student drew it, which may break any of a B-tree's rules.

pub data Node { keys: List<Int>, children: List<Node> }

// The way from the root to a box, as the child to take at each level.
pub type Route = List<Int>

pub fn leaf(take keys: List<Int>) -> Node { Node { keys, children: [] } }

pub fn empty() -> Node { leaf([]) }

pub fn Node.is_leaf(self) -> Bool { @children.is_empty() }

// The number of lines between this box and its leftmost leaf.
pub fn Node.height(self) -> Int {
  if @is_leaf() { 0 } else { @children[0].height() + 1 }
}

pub fn Node.all_keys(self) -> List<Int> {
  var keys = copy @keys
  for child in @children { keys.append(child.all_keys()) }
  keys
}

pub fn box_text(keys: [Int]) -> Text { "[{keys.map(key => "{key}").join(" ")}]" }
