// Why an allowed insertion gives a B-tree with the right keys, one part of the rules at a time.
part of allowed

// `is_sound_at`, for a box that's given by its keys and children.
spec fn is_sound_box(keys: [Int], children: [Node], course: Course, place: Place) -> Bool {
  rises_between(keys, place.low, place.high)
    and if children.is_empty() {
      place.height == 0
    } else {
      children.size == keys.size + 1 and every gap in 0..children.size {
        is_filled(children[gap], course)
          and is_sound_at(children[gap], course, place.below(keys, gap))
      }
    }
}

spec fn box_holds(keys: [Int], children: [Node], key: Int) -> Bool {
  keys.has(key) or any child in children { holds(child, key) }
}

// These keys and children make a sound subtree, with what `node` holds and `key`.
spec fn is_grown(
  node: Node,
  key: Int,
  keys: [Int],
  children: [Node],
  course: Course,
  place: Place,
) -> Bool {
  node.keys.size <= keys.size <= node.keys.size + 1
    and is_sound_box(keys, children, course, place)
    and every other: Int {
      box_holds(keys, children, other) == (holds(node, other) or other == key)
    }
}

spec fn is_grown_in_halves(
  node: Node,
  key: Int,
  halves: Halves,
  course: Course,
  place: Place,
) -> Bool {
  is_between(halves.raised, place.low, place.high)
    and is_filled(halves.left, course)
    and is_filled(halves.right, course)
    and is_sound_at(halves.left, course, place.left_of(halves.raised))
    and is_sound_at(halves.right, course, place.right_of(halves.raised))
    and every other: Int {
      (holds(halves.left, other) or other == halves.raised or holds(halves.right, other))
        == (holds(node, other) or other == key)
    }
}

// `node` is a sound subtree, and `key` is a new key that belongs in it.
spec fn takes(node: Node, key: Int, course: Course, place: Place) -> Bool {
  is_sound_at(node, course, place)
    and node.keys.size <= course.max_keys
    and is_between(key, place.low, place.high)
    and not holds(node, key)
}

pub proof fn upward_is_sound(
  node: Node,
  key: Int,
  keys: [Int],
  children: [Node],
  course: Course,
  place: Place,
) {
  require takes(node, key, course, place)
  require grows_upward(node, key, keys, children, course)
  claim is_grown(node, key, keys, children, course, place)

  if node.children.is_empty() { return }

  gap = gap_of(node.keys, key)
  below = place.below(node.keys, gap)
  if keys.size == node.keys.size {
    upward_is_sound(
      node.children[gap],
      key,
      children[gap].keys,
      children[gap].children,
      course,
      below,
    )
  } else {
    upward_split_is_sound(node.children[gap], key, split_at(keys, children, gap), course, below)
  }
}

pub proof fn upward_split_is_sound(
  node: Node,
  key: Int,
  halves: Halves,
  course: Course,
  place: Place,
) {
  require takes(node, key, course, place)
  require splits_upward(node, key, halves, course)
  claim is_grown_in_halves(node, key, halves, course, place)

  Halves { left, raised, right } = halves
  upward_is_sound(
    node,
    key,
    left.keys + [raised] + right.keys,
    left.children + right.children,
    course,
    place,
  )
  halves_are_sound(
    left.keys + [raised] + right.keys,
    left.children + right.children,
    halves,
    course,
    place,
  )
}

pub proof fn downward_is_sound(node: Node, key: Int, after: Node, course: Course, place: Place) {
  require takes(node, key, course, place)
  require grows_downward(node, key, after, course)
  claim is_grown(node, key, after.keys, after.children, course, place)
  decreases (place.height, 0)

  if node.children.is_empty() { return }

  gap = gap_of(node.keys, key)
  below = place.below(node.keys, gap)
  if node.children[gap].keys.size < course.max_keys {
    downward_is_sound(node.children[gap], key, after.children[gap], course, below)
  } else {
    downward_split_is_sound(
      node.children[gap],
      key,
      split_at(after.keys, after.children, gap),
      course,
      below,
    )
    split_child_is_sound(node, key, gap, after.keys, after.children, course, place)
  }
}

pub proof fn downward_split_is_sound(
  node: Node,
  key: Int,
  after: Halves,
  course: Course,
  place: Place,
) {
  require takes(node, key, course, place)
  require splits_downward(node, key, after, course)
  claim is_grown_in_halves(node, key, after, course, place)
  decreases (place.height, 1)

  cut = node.keys.find(after.raised) else return
  halves = Halves { left: left_half(node, cut), raised: after.raised, right: right_half(node, cut) }
  halves_are_sound(node.keys, node.children, halves, course, place)
  if key < after.raised {
    downward_is_sound(halves.left, key, after.left, course, place.left_of(after.raised))
  } else {
    downward_is_sound(halves.right, key, after.right, course, place.right_of(after.raised))
  }
}

proof fn split_child_is_sound(
  node: Node,
  key: Int,
  gap: Int,
  keys: [Int],
  children: [Node],
  course: Course,
  place: Place,
) {
  require is_sound_at(node, course, place) and splits_one_child(node, gap, keys, children)
  require is_grown_in_halves(
    node.children[gap],
    key,
    split_at(keys, children, gap),
    course,
    place.below(node.keys, gap),
  )
  claim is_grown(node, key, keys, children, course, place)
}

proof fn halves_are_sound(
  keys: [Int],
  children: [Node],
  halves: Halves,
  course: Course,
  place: Place,
) {
  require is_sound_box(keys, children, course, place)
  require keys == halves.left.keys + [halves.raised] + halves.right.keys
  require children == halves.left.children + halves.right.children
  require halves.left.children.size
    == if children.is_empty() { 0 } else { halves.left.keys.size + 1 }
  claim is_between(halves.raised, place.low, place.high)
  claim is_sound_at(halves.left, course, place.left_of(halves.raised))
  claim is_sound_at(halves.right, course, place.right_of(halves.raised))
  claim every key: Int {
    box_holds(keys, children, key)
      == (holds(halves.left, key) or key == halves.raised or holds(halves.right, key))
  }
}
