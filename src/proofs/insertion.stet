// Why the heights of a drawing's keys lead an insertion to that drawing, if the course allows it.
part of insertion

// All the leaves are at one depth.
spec fn is_level(node: Node) -> Bool {
  every child in node.children {
    is_level(child) and leftmost_depth(child) + 1 == leftmost_depth(node)
  }
}

// `heights` has the height of a box that `key` is in.
spec fn is_recorded(heights: Heights, node: Node, key: Int) -> Bool {
  heights.get(key) is some(height) and is_drawn_at(node, key, height)
}

spec fn is_drawn_at(node: Node, key: Int, height: Int) -> Bool {
  claim if result { holds(node, key) }

  (node.keys.has(key) and height == leftmost_depth(node))
    or any child in node.children { is_drawn_at(child, key, height) }
}

// `heights` is right about every key of a subtree that hangs at `height`.
spec fn shows(heights: Heights, node: Node, height: Int) -> Bool {
  (every key in node.keys { heights.get(key) is some(drawn) and drawn == height })
    and every child in node.children { shows(heights, child, height - 1) }
}

spec fn is_above(heights: Heights, key: Int, height: Int) -> Bool {
  heights.get(key) is some(drawn) and drawn > height
}

// The key at `cut` may move up, and it's the only one of its box that was drawn higher up.
spec fn singles_out(heights: Heights, node: Node, cut: Int, course: Course) -> Bool {
  course.allows(cut, node.keys.size - 1 - cut) and every at in 0..node.keys.size {
    is_above(heights, node.keys[at], leftmost_depth(node)) == (at == cut)
  }
}

proof fn sound_tree_is_shown(heights: Heights, node: Node, course: Course, place: Place) {
  require is_sound_at(node, course, place)
  require every key: Int {
    if holds(node, key) { is_recorded(heights, node, key) }
  }

  claim shows(heights, node, place.height)

  prove every gap in 0..node.children.size, key: Int {
    if holds(node.children[gap], key) {
      is_between(key, place.below(node.keys, gap).low, place.below(node.keys, gap).high)
    }
  } by {
    keys_are_between(node.children[gap], key, course, place.below(node.keys, gap))
  }

  prove every gap in 0..node.children.size {
    shows(heights, node.children[gap], place.height - 1)
  } by {
    sound_tree_is_shown(heights, node.children[gap], course, place.below(node.keys, gap))
  }
}

proof fn sound_tree_is_level(node: Node, course: Course, place: Place) {
  require is_sound_at(node, course, place)
  claim is_level(node)

  prove every gap in 0..node.children.size { is_level(node.children[gap]) } by {
    sound_tree_is_level(node.children[gap], course, place.below(node.keys, gap))
  }
}

proof fn keys_are_between(node: Node, key: Int, course: Course, place: Place) {
  require is_sound_at(node, course, place) and holds(node, key)
  claim is_between(key, place.low, place.high)

  if node.children.find_where(child => holds(child, key)) is some(gap) {
    keys_are_between(node.children[gap], key, course, place.below(node.keys, gap))
  }
}

// In a `spec data`, a plain Int would have no limits.
type Key = Int where Int.min_value() <= it <= Int.max_value()

// A box as it was before it split, which may be larger than any that's drawn.
spec data Whole { keys: List<Key>, children: List<Node> }

// `node` may grow into `drawn`, and `heights` is right about all that's below its top box.
spec fn is_drawn_growth(
  node: Node,
  key: Int,
  drawn: Whole,
  course: Course,
  heights: Heights,
  height: Int,
) -> Bool {
  grows_upward(node, key, drawn.keys, drawn.children, course)
    and every child in drawn.children { shows(heights, child, height - 1) }
}

// If `heights` shows one of the ways for `node` to grow, then `after` is that one.
spec fn follows_drawing_upward(
  node: Node,
  key: Int,
  after: Node,
  course: Course,
  heights: Heights,
  height: Int,
) -> Bool {
  every drawn: Whole {
    if is_drawn_growth(node, key, drawn, course, heights, height)
        and every own in drawn.keys { is_above(heights, own, height - 1) } {
      drawn.keys == after.keys and drawn.children == after.children
    }
  }
}

// `grown` is `node` once its child has taken the key, and `after` once that child has split, if it
// had to.
proof fn upward_step(
  node: Node,
  key: Int,
  grown: Node,
  after: Node,
  course: Course,
  heights: Heights,
  place: Place,
) {
  spec gap = gap_of(node.keys, key)

  require changes_one_child(node, gap, grown.keys, grown.children)
  require leftmost_depth(grown.children[gap]) == place.height - 1
  require grown.children[gap].children.is_empty() == node.children[gap].children.is_empty()
  require follows_drawing_upward(
    node.children[gap],
    key,
    grown.children[gap],
    course,
    heights,
    place.height - 1,
  )
  require if grown.children[gap].keys.size > course.max_keys {
    splits_one_child(grown, gap, after.keys, after.children)
      and is_split(grown.children[gap], split_at(after.keys, after.children, gap), course, heights)
  } else {
    after == grown
  }

  claim follows_drawing_upward(node, key, after, course, heights, place.height)

  prove every drawn: Whole {
    if is_drawn_growth(node, key, drawn, course, heights, place.height)
        and every own in drawn.keys { is_above(heights, own, place.height - 1) } {
      drawn.keys == after.keys and drawn.children == after.children
    }
  } by {
    if drawn.keys.size != node.keys.size {
      upward_split(
        node.children[gap],
        key,
        grown.children[gap],
        split_at(drawn.keys, drawn.children, gap),
        course,
        heights,
      )
    }
  }
}

proof fn upward_root(
  before: Node,
  key: Int,
  grown: Node,
  after: Node,
  course: Course,
  heights: Heights,
) {
  require is_btree(before, course) and not holds(before, key)
  require leftmost_depth(grown) == leftmost_depth(before)
  require follows_drawing_upward(before, key, grown, course, heights, leftmost_depth(before))
  require if grown.keys.size > course.max_keys {
    is_new_root(after) and is_split(grown, split_at(after.keys, after.children, 0), course, heights)
  } else {
    after == grown
  }

  claim every drawn: Node {
    if follows_by_overflow(before, key, drawn, course)
        and shows(heights, drawn, leftmost_depth(drawn)) {
      after == drawn
    }
  } by {
    if fits_upward(before, key, drawn, course) {
      upward_is_sound(before, key, drawn.keys, drawn.children, course, top_of(before))
    } else {
      upward_split_is_sound(
        before,
        key,
        split_at(drawn.keys, drawn.children, 0),
        course,
        top_of(before),
      )
    }
  }
}

proof fn upward_split(
  node: Node,
  key: Int,
  grown: Node,
  drawn: Halves,
  course: Course,
  heights: Heights,
) {
  spec height = leftmost_depth(grown)

  require follows_drawing_upward(node, key, grown, course, heights, height)
  require grown.children.is_empty() == node.children.is_empty()
  require splits_upward(node, key, drawn, course) and is_above(heights, drawn.raised, height)
  require shows(heights, drawn.left, height) and shows(heights, drawn.right, height)

  claim grown.keys.size > course.max_keys
  claim every halves: Halves {
    if is_split(grown, halves, course, heights) { halves == drawn }
  }

  // The halves' keys were drawn at this height and the raised key above it, which settles the cut.
  prove singles_out(heights, grown, drawn.left.keys.size, course)
}

// If `heights` shows one of the ways for `node` to grow, then `after` is that one.
spec fn follows_drawing_downward(
  node: Node,
  key: Int,
  after: Node,
  course: Course,
  heights: Heights,
  height: Int,
) -> Bool {
  every drawn: Node {
    if grows_downward(node, key, drawn, course) and shows(heights, drawn, height) { after == drawn }
  }
}

proof fn downward_split(
  node: Node,
  key: Int,
  halves: Halves,
  drawn: Halves,
  course: Course,
  heights: Heights,
) {
  spec height = leftmost_depth(node)

  require is_split(node, halves, course, heights)
  require splits_downward(node, key, drawn, course) and is_above(heights, drawn.raised, height)
  require shows(heights, drawn.left, height) and shows(heights, drawn.right, height)

  claim halves.raised == drawn.raised
  claim if key < drawn.raised {
    grows_downward(halves.left, key, drawn.left, course) and halves.right == drawn.right
  } else {
    grows_downward(halves.right, key, drawn.right, course) and halves.left == drawn.left
  }

  // After an early split a half only gains keys, so just one key of the box was drawn higher up.
  prove node.keys.find(drawn.raised) is some(cut) and singles_out(heights, node, cut, course)
}

// `roomy` is `node` once its child has split, if it had to, and the key then went into `gap`.
proof fn downward_step(
  node: Node,
  key: Int,
  roomy: Node,
  gap: Int,
  after: Node,
  course: Course,
  heights: Heights,
  place: Place,
) {
  spec first = gap_of(node.keys, key)

  require is_sound_at(node, course, place) and not node.children.is_empty()
  require if node.children[first].keys.size == course.max_keys {
    splits_one_child(node, first, roomy.keys, roomy.children)
      and is_split(
        node.children[first],
        split_at(roomy.keys, roomy.children, first),
        course,
        heights,
      )
      and gap == if key < roomy.keys[first] { first } else { first + 1 }
  } else {
    roomy == node and gap == first
  }

  require changes_one_child(roomy, gap, after.keys, after.children)
  require follows_drawing_downward(
    roomy.children[gap],
    key,
    after.children[gap],
    course,
    heights,
    place.height - 1,
  )

  claim follows_drawing_downward(node, key, after, course, heights, place.height)

  prove every drawn: Node {
    if grows_downward(node, key, drawn, course) and shows(heights, drawn, place.height) {
      after == drawn
    }
  } by {
    child = node.children[first]
    if child.keys.size == course.max_keys {
      downward_split(
        child,
        key,
        split_at(roomy.keys, roomy.children, first),
        split_at(drawn.keys, drawn.children, first),
        course,
        heights,
      )
    }
  }
}

proof fn downward_root(before: Node, key: Int, root: Node, course: Course, heights: Heights) {
  require is_btree(before, course) and not holds(before, key)
  require if before.keys.size == course.max_keys {
    is_new_root(root)
      and is_split(before, split_at(root.keys, root.children, 0), course, heights)
      and leftmost_depth(root) == leftmost_depth(before) + 1
  } else {
    root == before
  }

  claim every drawn: Node {
    if follows_early(before, key, drawn, course) and shows(heights, drawn, leftmost_depth(drawn)) {
      grows_downward(root, key, drawn, course) and leftmost_depth(drawn) == leftmost_depth(root)
    }
  } by {
    if before.keys.size == course.max_keys {
      downward_split_is_sound(
        before,
        key,
        split_at(drawn.keys, drawn.children, 0),
        course,
        top_of(before),
      )
      downward_split(
        before,
        key,
        split_at(root.keys, root.children, 0),
        split_at(drawn.keys, drawn.children, 0),
        course,
        heights,
      )
    } else {
      downward_is_sound(before, key, drawn, course, top_of(before))
    }
  }
}
