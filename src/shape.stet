// Checks one tree by itself, for order, box capacity and leaf depth.
import ./course { Course }
import ./definition { is_btree, is_filled, is_sound, key_after, key_before, rises_between }
import ./tree { Node, Route }

pub type Defect =
  | unsorted(index: Int)               // This key isn't greater than the one before it.
  | too_small(index: Int, bound: Int)  // This key is to the right of `bound`, but not greater.
  | too_large(index: Int, bound: Int)  // This key is to the left of `bound`, but not smaller.
  | overfull
  | underfull(least: Int)
  | wrong_child_count
  | uneven_leaf(first_depth: Int)  // The leftmost leaf is at that depth, and this one isn't.

pub data Flaw { route: Route, defect: Defect }

// The keys of the boxes above, which every key of a subtree has to lie strictly between.
pub data Bounds { low: Int? = none, high: Int? = none }

fn Bounds.in_gap(self, keys: [Int], gap: Int) -> Bounds {
  Bounds {
    low: if gap > 0 { keys[gap - 1] } else { @low },
    high: if gap < keys.size { keys[gap] } else { @high },
  }
}

pub fn flaws(root: Node, course: Course) -> List<Flaw> {
  claim result.is_empty() == is_btree(root, course)

  // The root is let off the course's minimum, and an empty tree is one box with no keys.
  least = if root.is_leaf() { 0 } else { 1 }
  flaws_below(root, course, [], least, root.height(), Bounds {})
}

// `height` is how far below this box the leaves should be.
fn flaws_below(
  node: Node,
  course: Course,
  route: [Int],
  least: Int,
  height: Int,
  bounds: Bounds,
) -> List<Flaw> {
  claim result.is_empty()
    == (least <= node.keys.size <= course.max_keys
      and is_sound(node, course, height, bounds.low, bounds.high))

  var defects = order_defects(node.keys, bounds)
  if node.keys.size > course.max_keys { defects.push(:overfull) }
  if node.keys.size < least { defects.push(:underfull(least)) }
  if node.is_leaf() and height != 0 { defects.push(:uneven_leaf(route.size + height)) }
  has_child_per_gap = node.children.size == node.keys.size + 1
  if not node.is_leaf() and not has_child_per_gap { defects.push(:wrong_child_count) }

  var found = defects.map(defect => Flaw { route: copy route, defect })
  for gap, child in node.children {
    invariant found.is_empty()
      == (defects.is_empty() and every done in 0..gap {
        is_filled(node.children[done], course)
          and is_sound(
            node.children[done],
            course,
            height - 1,
            key_before(node.keys, done, bounds.low),
            key_after(node.keys, done, bounds.high),
          )
      })

    // With too few or too many children, nothing says which keys a child is between.
    inner = if has_child_per_gap { bounds.in_gap(node.keys, gap) } else { bounds }
    found.append(flaws_below(child, course, route + [gap], course.min_keys, height - 1, inner))
  }

  found
}

fn order_defects(keys: [Int], bounds: Bounds) -> List<Defect> {
  claim result.is_empty() == rises_between(keys, bounds.low, bounds.high)

  var defects = List<Defect>()
  for index, key in keys {
    if index > 0 and key <= keys[index - 1] { defects.push(:unsorted(index)) }
    if bounds.low is some(low) and key <= low { defects.push(:too_small(index, low)) }
    if bounds.high is some(high) and key >= high { defects.push(:too_large(index, high)) }
  }

  defects
}
