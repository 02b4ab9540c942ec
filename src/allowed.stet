// Which insertions a course allows, in the terms that the claims use. These say how two trees are
// related, with no regard to how the grader finds out. None of this is built into the program.
import ./course { Course }
import ./definition {
  Place, adds_just, holds, is_between, is_btree, is_filled, is_sound_at, rises_between, top_of,
}
import ./tree { Node }

part proofs/allowed

// Inserting `key` into the B-tree `before` may give `after`.
pub spec fn is_allowed(before: Node, key: Int, after: Node, course: Course) -> Bool {
  not holds(before, key)
    and ((course.timing is not :early and follows_by_overflow(before, key, after, course))
      or (course.timing is not :overflow and follows_early(before, key, after, course)))
}

// The key goes into its leaf, and then each box that has a key too many splits, the root last.
pub spec fn follows_by_overflow(before: Node, key: Int, after: Node, course: Course) -> Bool {
  fits_upward(before, key, after, course)
    or (is_new_root(after)
      and splits_upward(before, key, split_at(after.keys, after.children, 0), course))
}

// Each full box on the key's way down splits, the root first, and then the key goes into its leaf.
pub spec fn follows_early(before: Node, key: Int, after: Node, course: Course) -> Bool {
  if before.keys.size < course.max_keys { return grows_downward(before, key, after, course) }

  is_new_root(after)
    and splits_downward(before, key, split_at(after.keys, after.children, 0), course)
}

// What a box becomes when it splits: two halves, and the key that has moved up between them.
pub data Halves { left: Node, raised: Int, right: Node }

pub spec fn split_at(keys: [Int], children: [Node], gap: Int) -> Halves {
  require 0 <= gap < keys.size and gap + 1 < children.size

  Halves { left: children[gap], raised: keys[gap], right: children[gap + 1] }
}

pub spec fn is_new_root(node: Node) -> Bool { node.keys.size == 1 and node.children.size == 2 }

// With the key below it, `node` has these keys and children, which may be one too many.
pub spec fn grows_upward(
  node: Node,
  key: Int,
  keys: [Int],
  children: [Node],
  course: Course,
) -> Bool {
  if node.children.is_empty() { return adds_to_leaf(node, key, keys, children) }

  gap = gap_of(node.keys, key)
  (changes_one_child(node, gap, keys, children)
      and fits_upward(node.children[gap], key, children[gap], course))
    or (splits_one_child(node, gap, keys, children)
      and splits_upward(node.children[gap], key, split_at(keys, children, gap), course))
}

pub spec fn fits_upward(node: Node, key: Int, after: Node, course: Course) -> Bool {
  after.keys.size <= course.max_keys and grows_upward(node, key, after.keys, after.children, course)
}

pub spec fn splits_upward(node: Node, key: Int, halves: Halves, course: Course) -> Bool {
  Halves { left, raised, right } = halves
  keys = left.keys + [raised] + right.keys
  keys.size > course.max_keys
    and course.allows(left.keys.size, right.keys.size)
    and left.children.size == (if node.children.is_empty() { 0 } else { left.keys.size + 1 })
    and grows_upward(node, key, keys, left.children + right.children, course)
}

// The key goes down from `node`, whose own box has room.
pub spec fn grows_downward(node: Node, key: Int, after: Node, course: Course) -> Bool {
  decreases (box_count(after), 0)

  if node.children.is_empty() { return adds_to_leaf(node, key, after.keys, after.children) }

  gap = gap_of(node.keys, key)
  child = node.children.get(gap) else return false
  if child.keys.size < course.max_keys {
    changes_one_child(node, gap, after.keys, after.children)
      and grows_downward(child, key, after.children[gap], course)
  } else {
    splits_one_child(node, gap, after.keys, after.children)
      and splits_downward(child, key, split_at(after.keys, after.children, gap), course)
  }
}

// `node` splits, and the key goes on into one of its halves.
pub spec fn splits_downward(node: Node, key: Int, after: Halves, course: Course) -> Bool {
  decreases (max(box_count(after.left), box_count(after.right)), 1)

  cut = node.keys.find(after.raised) else return false
  course.allows(cut, node.keys.size - 1 - cut)
    and if key < after.raised {
      grows_downward(left_half(node, cut), key, after.left, course)
        and after.right == right_half(node, cut)
    } else {
      grows_downward(right_half(node, cut), key, after.right, course)
        and after.left == left_half(node, cut)
    }
}

pub spec fn left_half(node: Node, cut: Int) -> Node {
  require 0 <= cut < node.keys.size

  Node { keys: node.keys[..cut], children: node.children[..min(cut + 1, node.children.size)] }
}

pub spec fn right_half(node: Node, cut: Int) -> Node {
  require 0 <= cut < node.keys.size

  Node { keys: node.keys[cut + 1..], children: node.children[min(cut + 1, node.children.size)..] }
}

// The gap of a box that a key belongs in.
pub spec fn gap_of(keys: [Int], key: Int) -> Int {
  keys.find_where(other => key < other) else keys.size
}

pub spec fn adds_to_leaf(leaf: Node, key: Int, keys: [Int], children: [Node]) -> Bool {
  gap = gap_of(leaf.keys, key)
  children.is_empty() and keys == leaf.keys[..gap] + [key] + leaf.keys[gap..]
}

// Only the child in `gap` differs from `node`'s.
pub spec fn changes_one_child(node: Node, gap: Int, keys: [Int], children: [Node]) -> Bool {
  keys == node.keys
    and 0 <= gap < children.size
    and children.size == node.children.size
    and every other in 0..children.size { other == gap or children[other] == node.children[other] }
}

// `node` has a new key in `gap`, and two children in place of the one that was there.
pub spec fn splits_one_child(node: Node, gap: Int, keys: [Int], children: [Node]) -> Bool {
  0 <= gap < node.children.size
    and gap <= node.keys.size
    and keys.size == node.keys.size + 1
    and children.size == node.children.size + 1
    and keys == node.keys[..gap] + [keys[gap]] + node.keys[gap..]
    and children
      == node.children[..gap] + [children[gap], children[gap + 1]] + node.children[gap + 1..]
}

// This only shows that the recursion above ends.
spec fn box_count(node: Node) -> Int {
  claim result > 0 and every child in node.children { box_count(child) < result }

  1 + node.children.sum(child => box_count(child))
}

// The harm that the rules above must never do, which is to spoil the tree or change other keys.
pub proof fn allowed_is_sound(before: Node, key: Int, after: Node, course: Course) {
  require is_btree(before, course) and is_allowed(before, key, after, course)
  claim is_btree(after, course)
  claim adds_just(before, key, after)

  if course.timing is not :early and follows_by_overflow(before, key, after, course) {
    if fits_upward(before, key, after, course) {
      upward_is_sound(before, key, after.keys, after.children, course, top_of(before))
    } else {
      upward_split_is_sound(
        before,
        key,
        split_at(after.keys, after.children, 0),
        course,
        top_of(before),
      )
    }
  } else if before.keys.size < course.max_keys {
    downward_is_sound(before, key, after, course, top_of(before))
  } else {
    downward_split_is_sound(
      before,
      key,
      split_at(after.keys, after.children, 0),
      course,
      top_of(before),
    )
  }
}
