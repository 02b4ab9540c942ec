// Why the heights of a drawing's keys lead an insertion to that drawing, if the course allows it.
part of insertion

// All the leaves are at one depth.
spec fn is_level(node: Node) -> Bool {
  every child in node.children {
    is_level(child) and leftmost_depth(child) + 1 == leftmost_depth(node)
  }
}

// `heights` has the height of a box that `key` is in.
spec fn is_recorded(heights: Heights, node: Node, key: Int) -> Bool {
  heights.get(key) is some(height) and is_drawn_at(node, key, height)
}

spec fn is_drawn_at(node: Node, key: Int, height: Int) -> Bool {
  claim if result { holds(node, key) }

  (node.keys.has(key) and height == leftmost_depth(node))
    or any child in node.children { is_drawn_at(child, key, height) }
}

// `heights` is right about every key of a subtree that hangs at `height`.
spec fn shows(heights: Heights, node: Node, height: Int) -> Bool {
  (every key in node.keys { heights.get(key) is some(drawn) and drawn == height })
    and every child in node.children { shows(heights, child, height - 1) }
}

spec fn is_above(heights: Heights, key: Int, height: Int) -> Bool {
  heights.get(key) is some(drawn) and drawn > height
}

// The key at `cut` may move up, and it's the only one of its box that was drawn higher up.
spec fn singles_out(heights: Heights, node: Node, cut: Int, course: Course) -> Bool {
  course.allows(cut, node.keys.size - 1 - cut) and every at in 0..node.keys.size {
    is_above(heights, node.keys[at], leftmost_depth(node)) == (at == cut)
  }
}

proof fn sound_tree_is_shown(heights: Heights, node: Node, course: Course, place: Place) {
  require is_sound_at(node, course, place)
  require every key: Int {
    if holds(node, key) { is_recorded(heights, node, key) }
  }

  claim shows(heights, node, place.height)

  prove every gap in 0..node.children.size, key: Int {
    if holds(node.children[gap], key) {
      is_between(key, place.below(node.keys, gap).low, place.below(node.keys, gap).high)
    }
  } by {
    keys_are_between(node.children[gap], key, course, place.below(node.keys, gap))
  }

  prove every gap in 0..node.children.size {
    shows(heights, node.children[gap], place.height - 1)
  } by {
    sound_tree_is_shown(heights, node.children[gap], course, place.below(node.keys, gap))
  }
}

proof fn sound_tree_is_level(node: Node, course: Course, place: Place) {
  require is_sound_at(node, course, place)
  claim is_level(node)

  prove every gap in 0..node.children.size { is_level(node.children[gap]) } by {
    sound_tree_is_level(node.children[gap], course, place.below(node.keys, gap))
  }
}

proof fn keys_are_between(node: Node, key: Int, course: Course, place: Place) {
  require is_sound_at(node, course, place) and holds(node, key)
  claim is_between(key, place.low, place.high)

  if node.children.find_where(child => holds(child, key)) is some(gap) {
    keys_are_between(node.children[gap], key, course, place.below(node.keys, gap))
  }
}

// In a `spec data`, a plain Int would have no limits.
type Key = Int where Int.min_value() <= it <= Int.max_value()

// A box as it was before it split, which may be larger than any that's drawn.
spec data Whole { keys: List<Key>, children: List<Node> }

spec fn whole_of(node: Node) -> Whole { Whole { keys: node.keys, children: node.children } }

spec fn rejoined(halves: Halves) -> Whole {
  Whole {
    keys: halves.left.keys + [halves.raised] + halves.right.keys,
    children: halves.left.children + halves.right.children,
  }
}

spec fn is_drawn_growth(
  node: Node,
  key: Int,
  drawn: Whole,
  course: Course,
  heights: Heights,
  height: Int,
) -> Bool {
  grows_upward(node, key, drawn.keys, drawn.children, course)
    and every child in drawn.children { shows(heights, child, height - 1) }
}

// If `heights` shows one of the ways for `node` to grow, then `after` is that one.
spec fn follows_drawing_upward(
  node: Node,
  key: Int,
  after: Node,
  course: Course,
  heights: Heights,
  height: Int,
) -> Bool {
  every drawn: Whole {
    if is_drawn_growth(node, key, drawn, course, heights, height)
        and every own in drawn.keys { is_above(heights, own, height - 1) } {
      drawn.keys == after.keys and drawn.children == after.children
    }
  }
}

proof fn upward_step(
  node: Node,
  key: Int,
  grown: Node,
  after: Node,
  course: Course,
  heights: Heights,
  place: Place,
) {
  spec gap = gap_of(node.keys, key)

  require changes_one_child(node, gap, grown.keys, grown.children)
  require leftmost_depth(grown.children[gap]) == place.height - 1
  require grown.children[gap].children.is_empty() == node.children[gap].children.is_empty()
  require follows_drawing_upward(
    node.children[gap],
    key,
    grown.children[gap],
    course,
    heights,
    place.height - 1,
  )
  require if grown.children[gap].keys.size > course.max_keys {
    splits_one_child(grown, gap, after.keys, after.children)
      and is_split(grown.children[gap], split_at(after.keys, after.children, gap), course, heights)
  } else {
    after == grown
  }

  claim follows_drawing_upward(node, key, after, course, heights, place.height)

  prove every drawn: Whole {
    if is_drawn_growth(node, key, drawn, course, heights, place.height)
        and every own in drawn.keys { is_above(heights, own, place.height - 1) } {
      drawn.keys == after.keys and drawn.children == after.children
    }
  } by {
    if drawn.keys.size == node.keys.size {
      upward_fit(
        node.children[gap],
        key,
        grown.children[gap],
        drawn.children[gap],
        course,
        heights,
        place.height - 1,
      )
    } else {
      upward_split(
        node.children[gap],
        key,
        grown.children[gap],
        split_at(drawn.keys, drawn.children, gap),
        course,
        heights,
      )
    }
  }
}

proof fn upward_root(
  before: Node,
  key: Int,
  grown: Node,
  after: Node,
  course: Course,
  heights: Heights,
) {
  require is_btree(before, course) and not holds(before, key)
  require leftmost_depth(grown) == leftmost_depth(before)
  require follows_drawing_upward(before, key, grown, course, heights, leftmost_depth(before))
  require if grown.keys.size > course.max_keys {
    is_new_root(after) and is_split(grown, split_at(after.keys, after.children, 0), course, heights)
  } else {
    after == grown
  }

  claim every drawn: Node {
    if follows_by_overflow(before, key, drawn, course)
        and shows(heights, drawn, leftmost_depth(drawn)) {
      after == drawn
    }
  } by {
    if fits_upward(before, key, drawn, course) {
      upward_is_sound(before, key, drawn.keys, drawn.children, course, top_of(before))
      upward_fit(before, key, grown, drawn, course, heights, leftmost_depth(before))
    } else {
      upward_split_is_sound(
        before,
        key,
        split_at(drawn.keys, drawn.children, 0),
        course,
        top_of(before),
      )
      upward_split(before, key, grown, split_at(drawn.keys, drawn.children, 0), course, heights)
    }
  }
}

proof fn upward_fit(
  node: Node,
  key: Int,
  grown: Node,
  drawn: Node,
  course: Course,
  heights: Heights,
  height: Int,
) {
  require follows_drawing_upward(node, key, grown, course, heights, height)
  require fits_upward(node, key, drawn, course) and shows(heights, drawn, height)
  claim grown == drawn

  prove is_drawn_growth(node, key, whole_of(drawn), course, heights, height)
}

proof fn upward_split(
  node: Node,
  key: Int,
  grown: Node,
  drawn: Halves,
  course: Course,
  heights: Heights,
) {
  spec height = leftmost_depth(grown)

  require follows_drawing_upward(node, key, grown, course, heights, height)
  require grown.children.is_empty() == node.children.is_empty()
  require splits_upward(node, key, drawn, course) and is_above(heights, drawn.raised, height)
  require shows(heights, drawn.left, height) and shows(heights, drawn.right, height)

  claim grown.keys.size > course.max_keys
  claim every halves: Halves {
    if is_split(grown, halves, course, heights) { halves == drawn }
  }

  prove is_drawn_growth(node, key, rejoined(drawn), course, heights, height)
  prove grown.keys == rejoined(drawn).keys and grown.children == rejoined(drawn).children
  prove singles_out(heights, grown, drawn.left.keys.size, course)
}

// If `heights` shows one of the ways for `node` to grow, then `after` is that one.
spec fn follows_drawing_downward(
  node: Node,
  key: Int,
  after: Node,
  course: Course,
  heights: Heights,
  height: Int,
) -> Bool {
  every drawn: Node {
    if grows_downward(node, key, drawn, course) and shows(heights, drawn, height) { after == drawn }
  }
}

// After an early split, the key's half only gains keys, so just one key of the box is higher up.
proof fn downward_split(
  node: Node,
  key: Int,
  halves: Halves,
  drawn: Halves,
  course: Course,
  heights: Heights,
) {
  spec height = leftmost_depth(node)

  require is_split(node, halves, course, heights)
  require splits_downward(node, key, drawn, course) and is_above(heights, drawn.raised, height)
  require shows(heights, drawn.left, height) and shows(heights, drawn.right, height)

  claim halves.raised == drawn.raised
  claim if key < drawn.raised {
    grows_downward(halves.left, key, drawn.left, course) and halves.right == drawn.right
  } else {
    grows_downward(halves.right, key, drawn.right, course) and halves.left == drawn.left
  }

  cut = node.keys.find(drawn.raised) else return
  if key < drawn.raised {
    keys_stay(left_half(node, cut), key, drawn.left, course)
  } else {
    keys_stay(right_half(node, cut), key, drawn.right, course)
  }

  prove every at in 0..cut { drawn.left.keys.has(left_half(node, cut).keys[at]) }
  prove every at in cut + 1..node.keys.size {
    drawn.right.keys.has(right_half(node, cut).keys[at - cut - 1])
  }

  prove singles_out(heights, node, cut, course)
}

proof fn keys_stay(node: Node, key: Int, after: Node, course: Course) {
  require grows_downward(node, key, after, course)
  claim every own in node.keys { after.keys.has(own) }
}
