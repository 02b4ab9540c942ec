// Reconstructs the tree that a drawing shows, and remembers where its boxes are.
import ./lines { Line }
import ./page { DrawnBox }
import ./problems { Problem, Span, Unreadable, fail_if_any }
import ./tree { Node }

// `boxes` begins with the root, and `children` has the positions of each box's children.
pub type Drawing { pub readonly tree: Node, boxes: List<DrawnBox>, children: List<List<Int>> }

pub fn Drawing.box_at(self, route: [Int]) -> read DrawnBox {
  var at = 0
  for gap in route { at = @children[at][gap] }
  @boxes[at]
}

// Where each key is drawn. A key that's drawn twice gets its later place.
pub fn Drawing.key_spans(self) -> Map<Int, Span> {
  Map.of(@boxes.flat_map(box => box.keys), key => (key.value, key.span))
}

// A blank drawing is the empty tree.
pub fn read(rows: [Str]) -> Drawing {
  sheet = page.read(rows)
  boxes = sheet.boxes
  var lines_from = List.filled(boxes.size, List<Line>()), parent_counts = List.filled(boxes.size, 0)
  for line in lines.trace(sheet).sorted_by(line => (line.start.gap, line.start.span.column)) {
    lines_from[line.start.box].push(line)
    parent_counts[line.end_box] += 1
  }

  var problems = List<Problem>()
  for at, box in boxes {
    if parent_counts[at] > 1 {
      problems.push(Problem { span: box.span, trouble: :two_parents })
    }

    if parent_counts[at] == 0 and at > 0 {
      problems.push(Problem { span: box.span, trouble: :no_parent })
    }

    problems.append(shared_gaps(box, lines_from[at]))
  }

  fail_if_any(problems)
  children = lines_from.map(from => from.map(line => line.end_box))
  if boxes.is_empty() { return Drawing { tree: tree.empty(), boxes, children } }

  root = subtree(0, boxes, children) catch TooDeep(_) {
    fail Unreadable { problems: [Problem { span: boxes[0].span, trouble: :too_deep }] }
  }

  Drawing { tree: root, boxes, children }
}

// With the right number of lines, one in the wrong gap may be just a slip of the pen. The wrong
// number is a mistake wherever they start, so that's left to the checks of the tree.
fn shared_gaps(box: DrawnBox, from: [Line]) -> List<Problem> {
  var problems = List<Problem>()
  if from.size != box.keys.size + 1 { return problems }

  for at in 1..from.size {
    if from[at].start.gap == from[at - 1].start.gap {
      problems.push(Problem { span: from[at].start.span, trouble: :shared_gap })
    }
  }

  problems
}

fn subtree(at: Int, boxes: [DrawnBox], children: [List<Int>]) -> Node {
  // A deeper B-tree would need more keys than 64 bits can tell apart. The limit keeps one student's
  // file from using up the stack, or the memory, as each flaw holds its route from the root.
  max_depth 64

  var node = tree.leaf(boxes[at].keys.map(key => key.value))
  for child in children[at] { node.children.push(subtree(child, boxes, children)) }
  node
}
