// A tree as a student drew it, which may break any of a B-tree's rules.
import ./definition { holds, leftmost_depth }

pub data Node { keys: List<Int>, children: List<Node> }

// The way from the root to a box, as the child to take at each level.
pub type Route = List<Int>

pub fn leaf(take keys: List<Int>) -> Node { Node { keys, children: [] } }

pub fn empty() -> Node { leaf([]) }

pub fn Node.is_leaf(self) -> Bool { @children.is_empty() }

// The number of lines between this box and its leftmost leaf.
pub fn Node.height(self) -> Int {
  claim result == leftmost_depth(self)

  if @is_leaf() { 0 } else { @children[0].height() + 1 }
}

pub fn Node.all_keys(self) -> List<Int> {
  claim every key: Int { result.has(key) == holds(self, key) }

  var keys = copy @keys
  for child in @children { keys.append(child.all_keys()) }
  keys
}

// Calls `visit` with the route to each box and its keys, parents first.
pub fn Node.each_box(self, visit: fn([Int], [Int]), route: [Int] = []) {
  visit(route, @keys)
  for gap, child in @children { child.each_box(visit, route + [gap]) }
}

// The boxes of this tree whose keys don't make up a box of `other`.
pub fn Node.boxes_not_in(self, other: Node) -> List<Route> {
  var known = Set<List<Int>>(), routes = List<Route>()
  other.each_box((_, keys) => { _ = known.add(copy keys) })
  @each_box((route, keys) => if not known.has(keys) { routes.push(copy route) })
  routes
}

pub fn box_text(keys: [Int]) -> Text { "[{keys.map(key => "{key}").join(" ")}]" }
