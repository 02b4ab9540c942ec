// A slow model of how lines are read, written from README.md's rules. It's told where the boxes
// are, measures every end of a line against everything, and shares no code with the grader.
import ./sketch { Mark, Sketch, bottom_of, top_of }
import ./tree { Node }

// `parent` and `child` are positions among the sketch's boxes. The line starts at `column`.
pub data Link { parent: Int, gap: Int, column: Int, child: Int }

// A run of underscores that leaves a box's wall is a part of its own. Any other is its stroke's.
type Part = box(Int) | stroke(Mark) | side(box: Int, gap: Int, column: Int)

// Where a part meets the top of `row`, in half columns. `drift` is below 0 if it's heading down to
// the left there, and above 0 if to the right.
data Edge { part: Part, row: Int, low: Int, high: Int, drift: Int = 0 }

// The top of each box and stroke, and the bottom of every part.
data Edges { tops: List<Edge> = [], bottoms: List<Edge> = [] }

fn point(part: Part, row: Int, at: Int, drift: Int = 0) -> Edge {
  Edge { part, row, low: at, high: at, drift }
}

// There are none if some line is unclear.
pub fn links_in(sketch: Sketch) -> List<Link>? {
  edges = try edges_in(sketch)

  // Two pieces of line only join if each is the nearest thing to the other.
  for (ends, others) in [(edges.tops, edges.bottoms), (edges.bottoms, edges.tops)] {
    for end in ends.filter(end => end.part is not :box(_)) {
      other = try nearest(end, others)
      if other.part is not :box(_) and nearest(other, ends) != end { return none }
    }
  }

  if has_crossing(edges) { return none }

  var links = List<Link>()
  for bottom in edges.bottoms.filter(bottom => bottom.part is not :box(_)) {
    if nearest(bottom, edges.tops)?.part is some(:box(child)) {
      links.push(try follow_up(bottom.part, child, edges, sketch))
    }
  }

  links.sorted_by(link => (link.parent, link.gap, link.column))
}

// Two lines that close in and then part may have crossed, if each is within reach of the other's
// next piece.
fn has_crossing(edges: Edges) -> Bool {
  joins = edges.bottoms.filter_map(upper => {
    lower = try nearest(upper, edges.tops)
    if upper.part is :box(_) or lower.part is :box(_) { none } else { (upper, lower) }
  })

  joins.any(((upper, lower)) => joins.any(((other_upper, other_lower)) => {
    upper.low < other_upper.low
      and upper.drift > other_upper.drift
      and lower.drift < other_lower.drift
      and nearest(upper, [other_lower]) is not none
      and nearest(other_upper, [lower]) is not none
  }))
}

fn nearest(end: Edge, others: [Edge]) -> Edge? {
  for distance in 0..=2 {
    found = others.filter(
      other => other.row == end.row and other.low - distance <= end.low <= other.high + distance
    )
    if not found.is_empty() {
      return if found is [only] { only } else { none }
    }
  }

  none
}

fn follow_up(part: Part, child: Int, edges: Edges, sketch: Sketch) -> Link? {
  if part is :side(parent, gap, column) { return Link { parent, gap, column, child } }

  :stroke(mark) = part else panic("a box is no part of a line")
  above = try nearest(point(part, mark.row, top_of(mark.c, mark.column)), edges.bottoms)
  :box(parent) = above.part else return follow_up(above.part, child, edges, sketch)

  labels = sketch.boxes[parent].labels
  at = mark.column - sketch.boxes[parent].left
  under = labels.find_where(label => label.first <= at <= label.last) else return Link {
    parent,
    gap: labels.count(label => label.last < at),
    column: mark.column,
    child,
  }

  // A slanting line may be under a key's first character or its last, if those are two.
  (is_first, is_last) = (at == labels[under].first, at == labels[under].last)
  if mark.c == '|' or is_first == is_last { return none }

  Link { parent, gap: if is_first { under } else { under + 1 }, column: mark.column, child }
}

fn edges_in(sketch: Sketch) -> Edges? {
  var edges = Edges {}
  var owners = Map<(Int, Int), Int>()  // how many lines run along each underscore
  for mark in sketch.ink {
    if mark.c == '_' { owners[(mark.row, mark.column)] = 0 }
  }

  for at, box in sketch.boxes {
    (low, high) = (2 * box.left, 2 * box.right() + 2)
    edges.tops.push(Edge { part: :box(at), row: box.top, low, high })
    edges.bottoms.push(Edge { part: :box(at), row: box.bottom() + 1, low, high })
    for (wall, way, gap) in [(box.left, -1, 0), (box.right(), 1, box.labels.size)] {
      for row in box.top..=box.bottom() {
        end = run_along(edit owners, row, wall, way) else continue
        edges.bottoms.push(point(:side(at, gap, wall + way), row + 1, end, way))
      }
    }
  }

  for mark in sketch.ink.filter(mark => mark.c != '_') {
    // Underscores on both sides of a stroke either fork from it or cross it.
    if [-1, 1].all(way => owners.has((mark.row, mark.column + way))) { return none }

    left = if mark.c != '\\' { run_along(edit owners, mark.row, mark.column, -1) } else { none }
    right = if mark.c != '/' { run_along(edit owners, mark.row, mark.column, 1) } else { none }
    (top, bottom) = (top_of(mark.c, mark.column), bottom_of(mark.c, mark.column))
    end = left else right else bottom
    edges.tops.push(point(:stroke(mark), mark.row, top, (bottom - top).sign()))
    edges.bottoms.push(point(:stroke(mark), mark.row + 1, end, (end - top).sign()))
  }

  if owners.all((_, count) => count == 1) { edges } else { none }
}

// Follows the underscores beside a cell, if there are any, and returns their far end.
fn run_along(edit owners: Map<(Int, Int), Int>, row: Int, from: Int, way: Int) -> Int? {
  var column = from
  while owners.has((row, column + way)) {
    column += way
    owners.increment((row, column))
  }

  if column == from { none } else { 2 * column + 1 + way }
}

// There's none if the sketch is unclear.
pub fn tree_shown(sketch: Sketch) -> Node? {
  links = try links_in(sketch)
  for at, box in sketch.boxes {
    if links.count(link => link.child == at) != min(at, 1) { return none }

    gaps = links.filter(link => link.parent == at).map(link => link.gap)
    if gaps.size == box.labels.size + 1 and Set.of(gaps).size < gaps.size { return none }
  }

  subtree(0, links, sketch)
}

fn subtree(at: Int, links: [Link], sketch: Sketch) -> Node {
  Node {
    keys: sketch.boxes[at].labels.map(label => label.key),
    children: links
      .filter(link => link.parent == at)
      .map(link => subtree(link.child, links, sketch)),
  }
}
