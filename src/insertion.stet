// Inserts a key by the course's rules, making the same choices as a student's drawing wherever
// those are allowed. So a drawing is a correct insertion exactly when it equals the result, and
// there's no need to list every allowed tree, whose number grows exponentially with the height.
import ./allowed {
  Halves, allowed_is_sound, changes_one_child, downward_is_sound, downward_split_is_sound,
  fits_upward, follows_by_overflow, follows_early, gap_of, grows_downward, grows_upward, is_allowed,
  is_new_root, left_half, right_half, split_at, splits_downward, splits_one_child, splits_upward,
  upward_is_sound, upward_split_is_sound,
}
import ./course { Course }
import ./definition {
  Place, adds_just, holds, is_between, is_btree, is_filled, is_sound, is_sound_at, leftmost_depth,
  rises_between, top_of,
}
import ./tree { Node }

part proofs/insertion

// A box that was split, and the position of the key that moved up.
pub data Split { keys: List<Int>, cut: Int }

pub data Insertion { tree: Node, splits: List<Split> }

// How far above the leaves each key was drawn.
type Heights = Map<Int, Int>

// `halves` is what `node` becomes by one of the course's splits, which is the drawn one if
// `heights` singles one out.
spec fn is_split(node: Node, halves: Halves, course: Course, heights: Heights) -> Bool {
  cut = halves.left.keys.size
  course.allows(cut, halves.right.keys.size)
    and cut < node.keys.size
    and halves.raised == node.keys[cut]
    and halves.left == left_half(node, cut)
    and halves.right == right_half(node, cut)
    and every drawn: Int {
      if singles_out(heights, node, drawn, course) { cut == drawn }
    }
}

// `drawn` may be any tree at all.
pub fn closest_to(drawn: Node, before: Node, key: Int, course: Course) -> Insertion {
  proved require is_btree(before, course) and not holds(before, key)
  claim is_btree(result.tree, course)
  claim adds_just(before, key, result.tree)
  claim is_allowed(before, key, result.tree, course)
  claim if is_allowed(before, key, drawn, course) { result.tree == drawn }

  var heights = Heights()
  _ = record_heights(drawn, edit heights)
  prove if is_allowed(before, key, drawn, course) {
    shows(heights, drawn, leftmost_depth(drawn))
  } by {
    allowed_is_sound(before, key, drawn, course)
    sound_tree_is_level(drawn, course, top_of(drawn))
    sound_tree_is_shown(heights, drawn, course, top_of(drawn))
  }

  match course.timing {
    :overflow => split_on_overflow(before, key, course, heights)
    :early => split_early(before, key, course, heights)
    :either => {
      late = split_on_overflow(before, key, course, heights)
      early = split_early(before, key, course, heights)
      is_early_closer = drawn.boxes_not_in(early.tree).size < drawn.boxes_not_in(late.tree).size
      if early.tree == drawn or (late.tree != drawn and is_early_closer) { early } else { late }
    }
  }
}

// Returns the height of `node`.
fn record_heights(node: Node, edit heights: Heights) -> Int {
  claim if is_level(node) { result == leftmost_depth(node) }
  claim every key: Int {
    if not holds(node, key) { heights.get(key) == (old heights).get(key) }
  }

  claim every key: Int {
    if is_level(node) and holds(node, key) { is_recorded(heights, node, key) }
  }

  var height = 0
  for gap, child in node.children {
    invariant every done in 0..gap, key: Int {
      if is_level(node) and holds(node.children[done], key) { is_recorded(heights, node, key) }
    }

    height = max(height, record_heights(child, edit heights) + 1)
  }

  spec below = heights
  for at, key in node.keys {
    invariant every other: Int {
      heights.get(other) == if node.keys[..at].has(other) { some(height) } else { below.get(other) }
    }

    heights[key] = height
  }

  height
}

// An insertion splits at most one box on each level, and only the key that moves up leaves that
// level. So the student's choice is the one that they drew higher up.
fn choose_cut(node: Node, course: Course, heights: Heights) -> Int {
  proved require node.keys.size > 2 * course.min_keys
  claim course.allows(result, node.keys.size - 1 - result)
  claim every cut: Int {
    if singles_out(heights, node, cut, course) { result == cut }
  }

  cuts = course.cuts(node.keys.size)
  height = node.height()
  for cut in cuts.first..=cuts.last {
    if heights.get(node.keys[cut]) is some(drawn_height) and drawn_height > height { return cut }
  }

  (cuts.first + cuts.last) / 2
}

fn split_on_overflow(before: Node, key: Int, course: Course, heights: Heights) -> Insertion {
  proved require is_btree(before, course) and not holds(before, key)
  claim is_btree(result.tree, course)
  claim adds_just(before, key, result.tree)
  claim follows_by_overflow(before, key, result.tree, course)
  claim every drawn: Node {
    if follows_by_overflow(before, key, drawn, course)
        and shows(heights, drawn, leftmost_depth(drawn)) {
      result.tree == drawn
    }
  }

  var root = before, splits = List<Split>()
  insert_then_split(edit root, key, course, heights, edit splits, proof_only(top_of(root)))
  spec grown = root
  if root.keys.size > course.max_keys { root = split(root, course, heights, edit splits) }
  proof upward_root(before, key, grown, root, course, heights)
  Insertion { tree: root, splits }
}

// This may leave `node` itself with one key too many.
fn insert_then_split(
  edit node: Node,
  key: Int,
  course: Course,
  heights: Heights,
  edit splits: List<Split>,
  place: ProofOnly<Place>,
) {
  proved require is_sound_at(node, course, place)
  proved require is_between(key, place.low, place.high) and not holds(node, key)
  proved require node.keys.size <= course.max_keys
  claim old node.keys.size <= node.keys.size <= old node.keys.size + 1
  claim is_sound_at(node, course, place)
  claim adds_just(old node, key, node)
  claim grows_upward(old node, key, node.keys, node.children, course)
  claim follows_drawing_upward(old node, key, node, course, heights, place.height)

  gap = gap_for(node.keys, key)
  if node.is_leaf() { return node.keys.insert(gap, key) }

  spec below = place.below(node.keys, gap)
  insert_then_split(edit node.children[gap], key, course, heights, edit splits, proof_only(below))
  spec grown = node
  if node.children[gap].keys.size > course.max_keys {
    split_child(edit node, gap, course, heights, edit splits, place)
  }

  proof upward_step(old node, key, grown, node, course, heights, place)
}

fn split_early(before: Node, key: Int, course: Course, heights: Heights) -> Insertion {
  proved require is_btree(before, course) and not holds(before, key)
  proved require course.timing is not :overflow
  claim is_btree(result.tree, course)
  claim adds_just(before, key, result.tree)
  claim follows_early(before, key, result.tree, course)
  claim every drawn: Node {
    if follows_early(before, key, drawn, course) and shows(heights, drawn, leftmost_depth(drawn)) {
      result.tree == drawn
    }
  }

  var root = before, splits = List<Split>()
  if root.keys.size == course.max_keys { root = split(root, course, heights, edit splits) }
  proof downward_root(before, key, root, course, heights)
  split_then_insert(edit root, key, course, heights, edit splits, proof_only(top_of(root)))
  Insertion { tree: root, splits }
}

// `node` has room for another key.
fn split_then_insert(
  edit node: Node,
  key: Int,
  course: Course,
  heights: Heights,
  edit splits: List<Split>,
  place: ProofOnly<Place>,
) {
  proved require is_sound_at(node, course, place)
  proved require is_between(key, place.low, place.high) and not holds(node, key)
  proved require node.keys.size < course.max_keys and course.timing is not :overflow
  claim old node.keys.size <= node.keys.size <= old node.keys.size + 1
  claim is_sound_at(node, course, place)
  claim adds_just(old node, key, node)
  claim grows_downward(old node, key, node, course)
  claim follows_drawing_downward(old node, key, node, course, heights, place.height)

  var gap = gap_for(node.keys, key)
  if node.is_leaf() { return node.keys.insert(gap, key) }

  if node.children[gap].keys.size == course.max_keys {
    split_child(edit node, gap, course, heights, edit splits, place)
    if key > node.keys[gap] { gap += 1 }
  }

  spec below = place.below(node.keys, gap)
  spec roomy = node
  split_then_insert(edit node.children[gap], key, course, heights, edit splits, proof_only(below))
  proof downward_step(old node, key, roomy, gap, node, course, heights, place)
}

fn gap_for(keys: [Int], key: Int) -> Int { keys.find_where(other => other > key) else keys.size }

fn split_child(
  edit parent: Node,
  gap: Int,
  course: Course,
  heights: Heights,
  edit splits: List<Split>,
  place: ProofOnly<Place>,
) {
  proved require 0 <= gap < parent.children.size and parent.children.size == parent.keys.size + 1
  proved require rises_between(parent.keys, place.low, place.high)
  proved require 2 * course.min_keys < parent.children[gap].keys.size <= course.max_keys + 1
  proved require every at in 0..parent.children.size {
    (at == gap or is_filled(parent.children[at], course))
      and is_sound_at(parent.children[at], course, place.below(parent.keys, at))
  }

  claim is_sound_at(parent, course, place)
  claim every key: Int { holds(parent, key) == holds(old parent, key) }
  claim splits_one_child(old parent, gap, parent.keys, parent.children)
  claim is_split(
    (old parent).children[gap],
    split_at(parent.keys, parent.children, gap),
    course,
    heights,
  )
  claim parent.children[gap].keys.size < (old parent).children[gap].keys.size
  claim parent.children[gap + 1].keys.size < (old parent).children[gap].keys.size

  top = split(parent.children[gap], course, heights, edit splits)
  parent.keys.insert(gap, top.keys[0])
  parent.children[gap] = top.children[0]
  parent.children.insert(gap + 1, top.children[1])
}

// Returns a box with just the key that moves up, whose children are the two halves.
fn split(node: Node, course: Course, heights: Heights, edit splits: List<Split>) -> Node {
  proved require 2 * course.min_keys < node.keys.size <= course.max_keys + 1
  proved require node.is_leaf() or node.children.size == node.keys.size + 1
  claim result.keys.size == 1 and result.children.size == 2
  claim is_split(node, split_at(result.keys, result.children, 0), course, heights)
  claim every half in result.children { course.min_keys <= half.keys.size < node.keys.size }
  claim every key: Int { holds(result, key) == holds(node, key) }
  claim every low: Int?, high: Int? {
    if is_sound(node, course, leftmost_depth(node), low, high) {
      is_sound(result, course, leftmost_depth(node) + 1, low, high)
    }
  }

  cut = choose_cut(node, course, heights)
  splits.push(Split { keys: node.keys, cut })

  child_cut = if node.is_leaf() { 0 } else { cut + 1 }
  left = Node { keys: copy node.keys[..cut], children: copy node.children[..child_cut] }
  right = Node { keys: copy node.keys[cut + 1..], children: copy node.children[child_cut..] }
  Node { keys: [node.keys[cut]], children: [left, right] }
}
