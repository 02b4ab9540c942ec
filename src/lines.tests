import ./page
import ./reader_model { links_in }
import ./sketch { Label, Mark, Outline, Sketch, inks }

// Describes each line as "parent.gap>child", by the boxes' first keys, or else each problem as
// "row:column trouble".
fn traced(rows: [Str]) -> Text {
  drawing = page.read(rows) catch _ { panic("the boxes are readable") }
  lines = trace(drawing) catch e {
    return e.problems.map(p => "{p.span.row}:{p.span.column} {p.trouble.name}").join(", ")
  }

  names = drawing.boxes.map(box => box.keys[0].value)
  lines.map(line => "{names[line.start.box]}.{line.start.gap}>{names[line.end_box]}").join(" ")
}

test "each line is traced to its gap" {
  expect traced([`    [20 40]`, `   /   |   \`, `  /    |    \`, `[10] [30]  [50]`])
    == "20.0>10 20.1>30 20.2>50"
}

test "a line may be steep, shallow or bent" {
  expect traced([`      [20 40]`, `    /    \  \`, `  /      |  \`, `[10]  [30]  [50]`])
    == "20.0>10 20.1>30 20.2>50"
}

test "a line may pass a row of boxes" {
  expect traced([`  [20]`, `  /  \`, `[10]  \`, `      [30]`]) == "20.0>10 20.1>30"
}

test "a slanting line may start under the edge of a key" {
  expect traced([`   [20]`, `    /\`, `[10]  [30]`]) == "20.0>10 20.1>30"
}

test "a line that starts under a key is unclear" {
  expect traced([`[10 20]`, `  |`, `[15]`]) == "1:2 under_key"
  expect traced([`[100]`, `  /`, `[15]`]) == "1:2 under_key"
  expect traced([`[5]`, ` /`, `[1]`]) == "1:1 under_key"
}

test "a broken line is unclear" {
  expect traced([`[5]`, `|`]) == "1:0 loose_end"
  expect traced([`|`, `[5]`]) == "0:0 loose_start"
  expect traced([`[5]`, `|`, "", `|`, `[1]`]) == "1:0 loose_end, 3:0 loose_start"
  expect traced([`[5]`, `    |`, `   [7]`]) == "1:4 loose_start"
}

test "a line that is as near to one box as to another is unclear" {
  expect traced([` [5]`, `   |`, `[1] [7]`]) == "1:3 two_ends"
  expect traced([`[1] [7]`, `   |`, `  [5]`]) == "1:3 two_starts"
}

test "lines that fork, meet or cross are unclear" {
  expect traced([`  [5 7]`, `    |`, `   / \`, `[1]   [9]`]) == "1:4 two_ends"
  expect traced([`[1  2]`, `  ||`, `  |`, ` [5]`]) == "1:3 touching"
  expect traced([`[1  2]`, `  |`, `  ||`, ` [5]`]) == "2:3 touching"
  expect traced([` [20]`, ` \  /`, `  \/`, `  /\`, `[3][9]`])
    == "2:2 two_ends, 2:3 two_ends, 3:2 two_starts, 3:3 two_starts"
}

test "lines that cross are pointed out as such" {
  expect traced([`[  1  ]`, `  \ /`, `  / \`, `[3] [9]`]) == "1:2 crossing"
  expect traced([`[ 1 ]`, `|  \`, `|___\___`, `     \  \`, `    [3] [9]`]) == "2:4 crossing"
}

test "lines may run side by side" {
  expect traced([`[10]`, ` \\`, `  \\___`, `  [3] [9]`]) == "10.0>3 10.1>9"
}

test "underscores carry a line sideways from a box or a stroke" {
  expect traced([
    `     ____[20 40 60]_______`,
    `    /     __/  |___       \`,
    `   /     /         \       \`,
    `[10]   [30]        [50]    [70]`,
  ]) == "20.0>10 20.1>30 20.2>50 20.3>70"
  expect traced([`     [20]`, `  ___/  \___`, `[10]      [30]`]) == "20.0>10 20.1>30"
}

test "underscores need one start and one end" {
  expect traced([`[1]___[2]`]) == "0:3 two_starts"
  expect traced([`[1] __`]) == "0:4 loose_start"
  expect traced([`[1]__`]) == "0:3 loose_end"
  expect traced([`   [1 3]`, `  ___|___`, `[2]     [4]`]) == "1:5 two_ends"
}

test "lines join the top and the bottom of a frame" {
  expect traced([
    `      +----+----+`,
    `      | 20 | 40 |`,
    `      +----+----+__`,
    `     /     |       \`,
    `+----+  +----+      \`,
    `| 10 |  | 30 |      [50]`,
    `+----+  +----+`,
  ]) == "20.0>10 20.1>30 20.2>50"
}

// Each line's parent, gap and child, or none if a line is unclear. The boxes are in reading order.
fn links_traced(sketch: Sketch) -> List<(Int, Int, Int)>? {
  rows = sketch.rows()
  drawing = page.read(rows.map(row => row[..])) catch _ { panic("the boxes are readable") }
  lines = trace(drawing) catch _ { return none }
  lines.map(line => (line.start.box, line.start.gap, line.end_box)).sorted()
}

// A box with one key, which is written in `text` with the digit 1.
fn box_at(top: Int, left: Int, text: Str) -> Outline {
  first = text.find('1') else panic("the box has a key")
  label = Label { key: 1, first, last: first + text.count("1") - 1 }
  Outline { top, left, rows: [text.char_list()], labels: [label] }
}

// Tries every way of filling in `cells`, which are rows and columns.
fn expect_model_agrees(boxes: [Outline], cells: [(Int, Int)], ink: [Mark] = []) {
  for filling in 0..inks.size.pow(cells.size) {
    var sketch = Sketch { boxes: copy boxes, ink: copy ink, width: 0 }
    for at, (row, column) in cells {
      sketch.write(row, column, inks[filling / inks.size.pow(at) % inks.size])
    }

    expected =
      links_in(sketch).map(links => links.map(link => (link.parent, link.gap, link.child)).sorted())
    expect (sketch.rows(), links_traced(sketch)) == (sketch.rows(), expected)
  }
}

test "every stroke under a box starts where the model says" {
  parent = box_at(0, 3, each("[1]", "[11]", "[111]", "[ 1 _]"))
  column = each(0..11)
  expect_model_agrees([parent, box_at(2, 0, "[1           ]")], [(1, column), (1, column + 1)])
}

test "every small scribble between two rows of boxes is traced as the model traces it" {
  // Up to two blank columns between two boxes bring every kind of tie within reach.
  apart = each(0..3)
  wide = "[1         ]"
  for boxes in [
    [box_at(0, 0, "[1  ]"), box_at(0, 5 + apart, "[  1]"), box_at(3, 0, wide)],
    [box_at(0, 0, wide), box_at(3, 0, "[1  ]"), box_at(3, 5 + apart, "[  1]")],
  ] {
    expect_model_agrees(boxes, [(1, 4), (1, 5), (1, 6), (2, 5), (2, 6)])
    expect_model_agrees(boxes, [(1, 4), (1, 5), (2, 4), (2, 5), (2, 6)])
  }
}

test "every small scribble beside a box is traced as the model traces it" {
  middle = box_at(2, each(0, 1, 7, 8), "[1 ]")
  line_to_middle = Mark { row: 1, column: middle.left + 2, c: '|' }
  boxes = [box_at(0, 0, "[1         ]"), middle, box_at(4, 0, "[1         ]")]
  column = each(5, 6)
  expect_model_agrees(boxes, [(1, column), (2, 5), (2, 6), (3, 5), (3, 6)], [line_to_middle])
}

// The straight lines that can be drawn. `step` is how many columns each row is from the one above,
// or for underscores, which way they run.
table Slope     | c: Char | step: Int {
  down          | '|'     | 0
  stairs_left   | '|'     | -1
  stairs_right  | '|'     | 1
  steep_left    | '/'     | 0
  left          | '/'     | -1
  shallow_left  | '/'     | -2
  steep_right   | '\\'    | 0
  right         | '\\'    | 1
  shallow_right | '\\'    | 2
  across_left   | '_'     | -1
  across_right  | '_'     | 1
}

// A line from row 1 to row 7, which passes `middle` on row 4.
fn straight_line(slope: Slope, middle: Int) -> List<Mark> {
  if slope.c != '_' {
    return List.filled_by(7, at => {
      Mark { row: at + 1, column: middle + slope.step * (at - 3), c: slope.c }
    })
  }

  List.filled_by(4, at => Mark { row: at + 1, column: middle - 6 * slope.step, c: '|' })
    + List.filled_by(11, at => Mark { row: 4, column: middle + (at - 5) * slope.step, c: '_' })
    + List.filled_by(3, at => Mark { row: at + 5, column: middle + 6 * slope.step, c: '|' })
}

fn is_traced(ink: [Mark]) -> Bool {
  wide = "[1{" ".repeat(30)}]"
  var sketch = Sketch { boxes: [box_at(0, 0, wide), box_at(8, 0, wide)], width: 0 }
  for mark in ink { sketch.write(mark.row, mark.column, mark.c) }
  links_traced(sketch) is not none
}

test "two straight lines that cross are unclear, wherever they meet" {
  (under, over) = (each(Slope.all), each(Slope.all))

  // These look just the same as two lines that run side by side for a while.
  if under.c == over.c and under.c != '_' and (under.step - over.step).abs() == 2 { return }

  first = straight_line(under, 16)
  for middle in 12..=20 {
    second = straight_line(over, middle)
    expect is_traced(first) and is_traced(second)

    apart_at_top = first[0].column - second[0].column
    apart_at_bottom = first[first.size - 1].column - second[second.size - 1].column
    if apart_at_top * apart_at_bottom < 0 { expect not is_traced(first + second) }
  }
}
