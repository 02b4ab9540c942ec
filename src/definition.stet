// What a B-tree is, in the terms that the claims use. None of this is built into the program.
import ./course { Course }
import ./tree { Node }

pub spec fn is_btree(root: Node, course: Course) -> Bool {
  // The root is let off the course's minimum, and an empty tree is one box with no keys.
  (if root.children.is_empty() { 0 } else { 1 }) <= root.keys.size <= course.max_keys
    and is_sound(root, course, leftmost_depth(root), none, none)
}

// Every rule but the limits on the top box's own size. The keys are in order and strictly between
// `low` and `high`, and every leaf is `height` levels down.
pub spec fn is_sound(node: Node, course: Course, height: Int, low: Int?, high: Int?) -> Bool {
  claim if result { height == leftmost_depth(node) }

  rises_between(node.keys, low, high)
    and if node.children.is_empty() {
      height == 0
    } else {
      node.children.size == node.keys.size + 1 and every gap in 0..node.children.size {
        is_filled(node.children[gap], course)
          and is_sound(
            node.children[gap],
            course,
            height - 1,
            key_before(node.keys, gap, low),
            key_after(node.keys, gap, high),
          )
      }
    }
}

pub spec fn is_filled(node: Node, course: Course) -> Bool {
  course.min_keys <= node.keys.size <= course.max_keys
}

pub spec fn rises_between(keys: [Int], low: Int?, high: Int?) -> Bool {
  (every at in 0..keys.size, earlier in 0..at { keys[earlier] < keys[at] })
    and every at in 0..keys.size { is_between(keys[at], low, high) }
}

pub spec fn is_between(key: Int, low: Int?, high: Int?) -> Bool {
  (if low is some(bound) { bound < key } else { true })
    and if high is some(bound) { key < bound } else { true }
}

pub spec fn key_before(keys: [Int], gap: Int, low: Int?) -> Int? {
  if 0 < gap <= keys.size { keys[gap - 1] } else { low }
}

pub spec fn key_after(keys: [Int], gap: Int, high: Int?) -> Int? {
  if 0 <= gap < keys.size { keys[gap] } else { high }
}

pub spec fn leftmost_depth(node: Node) -> Int {
  claim result >= 0

  if node.children.is_empty() { 0 } else { leftmost_depth(node.children[0]) + 1 }
}

pub spec fn holds(node: Node, key: Int) -> Bool {
  node.keys.has(key) or any child in node.children { holds(child, key) }
}

// `after` has every key of `before`, and `key`, and no other.
pub spec fn adds_just(before: Node, key: Int, after: Node) -> Bool {
  every other: Int {
    holds(after, other) == (holds(before, other) or other == key)
  }
}

// Where a subtree hangs: how far above the leaves, and between which keys.
pub spec data Place { height: Int, low: Int?, high: Int? }

pub spec fn top_of(root: Node) -> Place {
  Place { height: leftmost_depth(root), low: none, high: none }
}

pub spec fn Place.below(self, keys: [Int], gap: Int) -> Place {
  Place { height: @height - 1, low: key_before(keys, gap, @low), high: key_after(keys, gap, @high) }
}

pub spec fn Place.left_of(self, key: Int) -> Place { Place { ..self, high: key } }

pub spec fn Place.right_of(self, key: Int) -> Place { Place { ..self, low: key } }

pub spec fn is_sound_at(node: Node, course: Course, place: Place) -> Bool {
  is_sound(node, course, place.height, place.low, place.high)
}
