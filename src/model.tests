// A slow model of insertion, which lists every tree that a course allows. It shares no code with
// the grader.
import random
import ./course { Course, Promotion, Timing }
import ./tree { Node }

pub type SmallCapacity = Int where 2 <= it <= 6

// Makes a course out of any generated values.
pub data CoursePlan { max_keys: SmallCapacity, slack: u8, timing: Timing, promotion: Promotion }

pub fn CoursePlan.course(self) -> Course {
  timing: Timing = if @max_keys == 2 { :overflow } else { @timing }
  shared_out = if timing is :overflow { @max_keys } else { @max_keys - 1 }
  min_keys = shared_out / 2 - Int(@slack) % (shared_out / 2)
  Course { max_keys: @max_keys, min_keys, timing, promotion: @promotion }
}

pub fn allowed_trees(root: Node, key: Int, course: Course) -> List<Node> {
  above = Node { keys: [], children: [root] }
  var tops = List<Node>()
  if course.timing is not :early { tops.append(bottom_up(above, key, course)) }
  if course.timing is not :overflow { tops.append(top_down(above, key, course)) }
  tops.map(top => if top.keys.is_empty() { top.children[0] } else { top })
}

fn bottom_up(node: Node, key: Int, course: Course) -> List<Node> {
  if node.children.is_empty() {
    return [Node { keys: (node.keys + [key]).sorted(), children: [] }]
  }

  at = node.keys.count(other => other < key)
  bottom_up(node.children[at], key, course).flat_map(child => {
    changed = with_child(node, at, child)
    if child.keys.size > course.max_keys { splits_of(changed, at, course) } else { [changed] }
  })
}

fn top_down(node: Node, key: Int, course: Course) -> List<Node> {
  if node.children.is_empty() {
    return [Node { keys: (node.keys + [key]).sorted(), children: [] }]
  }

  first = node.keys.count(other => other < key)
  is_full = node.children[first].keys.size == course.max_keys
  parents: List<Node> = if is_full { splits_of(node, first, course) } else { [node] }
  parents.flat_map(parent => {
    at = parent.keys.count(other => other < key)
    top_down(parent.children[at], key, course).map(child => with_child(parent, at, child))
  })
}

fn with_child(node: Node, at: Int, child: Node) -> Node {
  Node { keys: node.keys, children: node.children[..at] + [child] + node.children[at + 1..] }
}

fn splits_of(parent: Node, at: Int, course: Course) -> List<Node> {
  child = parent.children[at]
  child.keys.filter_map(raised => {
    smaller = child.keys.filter(key => key < raised)
    larger = child.keys.filter(key => key > raised)
    if not is_allowed(course, smaller.size, larger.size) { return none }

    left = Node { keys: smaller, children: copy child.children.first_items(smaller.size + 1) }
    right = Node { keys: larger, children: copy child.children.last_items(larger.size + 1) }
    some(Node {
      keys: (parent.keys + [raised]).sorted(),
      children: parent.children[..at] + [left, right] + parent.children[at + 1..],
    })
  })
}

fn is_allowed(course: Course, left: Int, right: Int) -> Bool {
  if min(left, right) < course.min_keys { return false }
  if course.promotion is :any or left == right { return true }
  if right == left + 1 { return course.promotion is not :upper }
  left == right + 1 and course.promotion is not :lower
}

// Distinct keys in an order that the seed decides.
pub fn shuffled_keys(count: Int, seed: u64) -> List<Int> {
  var keys = List.filled_by(count, i => i * 7 - 30), rng = random.new(seed)
  rng.shuffle(edit keys)
  keys
}

// `after` is the one of the `allowed` trees that a student chose.
pub data RightStep { before: Node, key: Int, allowed: List<Node>, after: Node }

// Inserts each key in turn, with a random choice among the allowed trees.
pub fn right_steps(
  keys: [Int],
  course: Course,
  edit rng: random.Rng,
  start: Node = tree.empty(),
) -> List<RightStep> {
  var steps = List<RightStep>(), before = start
  for key in keys {
    allowed = allowed_trees(before, key, course)
    after = allowed[rng.below(allowed.size)]
    steps.push(RightStep { before, key, allowed, after })
    before = after
  }

  steps
}

// The last of `count` right steps from the empty tree.
pub fn last_right_step(count: Int, course: Course, edit rng: random.Rng) -> RightStep {
  right_steps(shuffled_keys(count, rng.next()), course, edit rng)[count - 1]
}
