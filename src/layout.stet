// Draws a B-tree in the form that the grader reads.
import ./tree { Node, box_text }

const space_between_subtrees = 2

// `middle` is the middle of the top box, in half columns.
data Picture { rows: List<Text>, width: Int, middle: Int }

// `root` has to be a B-tree.
pub fn draw(root: Node) -> List<Text> { picture_of(root).rows }

fn picture_of(node: Node) -> Picture {
  if node.is_leaf() {
    box = box_text(node.keys)
    return Picture { rows: [box], width: box.size, middle: box.size }
  }

  labels = node.keys.map(key => "{key}")
  var rows = List<Text>(), anchors = List<Int>(), width = 0
  for gap, child in node.children {
    picture = picture_of(child)

    // The column where the child's line ends. A slanting line stops short of the middle.
    lean = if gap == 0 { 1 } else if gap == labels.size { -2 } else { 0 }
    anchor = (picture.middle + lean) / 2

    // A key has to fit between the lines on either side of it.
    left = if gap == 0 {
      0
    } else {
      max(width + space_between_subtrees, anchors[gap - 1] + labels[gap - 1].size + 1 - anchor)
    }

    rows.grow_to(picture.rows.size, "")
    for at, row in picture.rows { write_at(edit rows[at], left, row) }
    anchors.push(left + anchor)
    width = left + picture.width
  }

  (box_row, middle) = box_over(labels, anchors)
  Picture { rows: [box_row, lines_to(anchors)] + rows, width, middle }
}

// Stretches the box so that each inner gap is straight above its child, and runs underscores out
// to the first child and the last. Returns the row, and the box's middle.
fn box_over(labels: [Text], anchors: [Int]) -> (Text, Int) {
  last = labels.size - 1
  columns = List.filled_by(labels.size, at => {
    if at == 0 and at < last {
      anchors[1] - labels[0].size
    } else if at == last and at > 0 {
      anchors[last] + 1
    } else {
      (anchors[at] + anchors[at + 1] + 1 - labels[at].size) / 2
    }
  })

  left = columns[0] - 1
  var row = " ".repeat(min(anchors[0] + 1, left)).pad_end(left, '_') + "["
  for at, label in labels { write_at(edit row, columns[at], label) }
  row.add("]")
  (row.pad_end(anchors[last + 1], '_'), left + row.size)
}

fn lines_to(anchors: [Int]) -> Text {
  var row = ""
  for gap, column in anchors {
    write_at(
      edit row,
      column,
      if gap == 0 { "/" } else if gap < anchors.size - 1 { "|" } else { "\\" },
    )
  }

  row
}

fn write_at(edit row: Text, column: Int, text: Str) {
  require row.size <= column

  row.add(" ".repeat(column - row.size))
  row.add(text)
}
