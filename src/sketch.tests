// Draws any tree as a student might, in a style that a random generator picks from all those that
// README.md describes. Every line is clear, because of the room that's kept around it. This shares
// no code with the grader's reader or its layout.
import random { Rng }
import ./helpers { pick }
import ./tree { Node }

// One character of a line.
pub data Mark { row: Int, column: Int, c: Char }

// `first` and `last` are columns, counted from the box's left wall.
pub data Label { key: Int, first: Int, last: Int }

pub data Outline { top: Int, left: Int, rows: List<List<Char>>, labels: List<Label> }

pub fn Outline.bottom(self) -> Int { @top + @rows.size - 1 }

pub fn Outline.right(self) -> Int { @left + @rows[0].size - 1 }

// `boxes` begins with the root.
pub data Sketch { boxes: List<Outline>, ink: List<Mark> = [], width: Int }

pub fn Sketch.rows(self) -> List<Text> {
  var marks = copy @ink
  for box in @boxes {
    for down, row in box.rows {
      for across, c in row {
        marks.push(Mark { row: box.top + down, column: box.left + across, c })
      }
    }
  }

  var grid = List.filled((marks.map(mark => mark.row).max() else 0) + 1, List<Char>())
  for mark in marks {
    if grid[mark.row].size <= mark.column { grid[mark.row].grow_to(mark.column + 1, ' ') }
    grid[mark.row][mark.column] = mark.c
  }

  grid.map(row => row.map(c => "{c}").join(""))
}

fn Sketch.paste(edit self, other: Sketch, row: Int, column: Int) {
  for box in other.boxes {
    @boxes.push(Outline { ..box, top: box.top + row, left: box.left + column })
  }

  for mark in other.ink {
    @ink.push(Mark { ..mark, row: mark.row + row, column: mark.column + column })
  }

  @width = max(@width, column + other.width)
}

pub fn outline(keys: [Int], edit rng: Rng) -> Outline {
  var inside = pick(edit rng, ["", "", " ", "   "]), labels = List<Label>()
  for at, key in keys {
    if at > 0 {
      inside.add(pick(edit rng, [" ", " ", "    ", ",", ", ", "|", " | ", "\u{a0}"]))
    }

    first = inside.char_count() + 1
    inside.add("{key}".replace("-", pick(edit rng, ["-", "\u{2212}"])))
    labels.push(Label { key, first, last: inside.char_count() })
  }

  inside.add(pick(edit rng, ["", "", " ", " _", " |   "]))
  border = inside.char_list().map(c => if c == '|' { "+" } else { "-" }).join("")
  rows: List<Text> = match if inside.is_empty() { 0 } else { rng.below(4) } {
    2 => ["+{border}+", "|{inside}|", "+{border}+"]
    3 => [
      "┌{border.replace("-", "─").replace("+", "┬")}┐",
      "│{inside.replace("|", "│")}│",
      "└{border.replace("-", "─").replace("+", "┴")}┘",
    ]
    else => ["[{inside}]"]
  }

  Outline { top: 0, left: 0, rows: rows.map(row => row.char_list()), labels }
}

// Each box has no children, or one for each gap.
pub fn sketch(node: Node, edit rng: Rng) -> Sketch {
  var box = outline(node.keys, edit rng)
  if node.is_leaf() { return Sketch { boxes: [box], width: box.right() + 1 } }

  // The children stand side by side, each with the column that its line aims for.
  var below = Sketch { boxes: [], width: 0 }, targets = List<Int>()
  for child in node.children {
    picture = sketch(child, edit rng)
    top = picture.boxes[0]
    aim = rng.between(top.left - 1, top.right() + 1)
    room = if top.left <= aim <= top.right() { 1 } else { 2 }
    left = below.width + max(room - aim, 0) + rng.below(3)
    drop = max(rng.between(-3, 3), 0)
    for row in 0..drop { below.ink.push(Mark { row, column: left + aim, c: '|' }) }
    below.paste(picture, drop, left)
    below.width = max(below.width, left + aim + room + 1)
    targets.push(left + aim)
  }

  box.left = margin + rng.below(below.width)
  var whole = Sketch { boxes: [box], width: max(below.width, box.right() + 1 + margin) }
  var pens = List<Pen>(), row = box.bottom() + 1
  for gap in 0..targets.size { pens.push(whole.start_line(gap, edit rng)) }
  while pens.map(pen => pen.column) != targets {
    row += 1
    whole.draw_row(row, edit pens, targets, edit rng)
  }

  whole.paste(below, row + 1, 0)
  whole
}

// The columns that are kept free beside a box, for the lines that leave its ends.
const margin = 7

// Where a line has got to: its last cell, and its end in half columns.
data Pen { column: Int, tip: Int }

fn random_stroke(edit rng: Rng) -> Char { ['/', '|', '\\'][rng.below(3)] }

pub fn top_of(stroke: Char, column: Int) -> Int { 2 * column + 1 + lean_of(stroke) }

pub fn bottom_of(stroke: Char, column: Int) -> Int { 2 * column + 1 - lean_of(stroke) }

table lean_of(stroke: Char) -> Int {
  '/'  => 1
  '\\' => -1
  else => 0
}

// Draws the first stroke of the root's line from `gap`.
fn Sketch.start_line(edit self, gap: Int, edit rng: Rng) -> Pen {
  box = copy @boxes[0]
  before = box.labels.get(gap - 1)
  after = box.labels.get(gap)
  c = random_stroke(edit rng)

  // A slanting line may be under the edge of a key, if that leaves room for the next line.
  first = if before is some(label) {
    box.left + label.last + if c != '|' and label.last - label.first >= 2 { 0 } else { 1 }
  } else {
    box.left - 1
  }

  last = if after is some(label) {
    box.left + label.first - if c != '|' and label.last > label.first { 0 } else { 1 }
  } else {
    box.right() + 1
  }

  var column = rng.between(first, last)
  if (before is none or after is none) and rng.below(3) == 0 {
    (wall, way) = if before is none { (box.left, -1) } else { (box.right(), 1) }
    length = rng.between(3, 5)
    row = rng.between(box.top, box.bottom())
    for step in 1..=length { @ink.push(Mark { row, column: wall + way * step, c: '_' }) }

    column = wall + way * length
    for beside in row + 1..=box.bottom() { @ink.push(Mark { row: beside, column, c: '|' }) }
  }

  @ink.push(Mark { row: box.bottom() + 1, column, c })
  Pen { column, tip: bottom_of(c, column) }
}

// Takes each line a row further down, and nearer to its target if there's room.
fn Sketch.draw_row(edit self, row: Int, edit pens: [Pen], targets: [Int], edit rng: Rng) {
  var taken = -1          // the last column that the line to the left has used
  var joint: Int? = none  // the sum of the two ends that the line to the left has joined
  for at in 0..pens.size {
    limit = pens.get(at + 1)?.column else @width
    var piece = Piece { c: '|', column: pens[at].column, run: 0 }
    for _ in 0..8 {
      tried = random_piece(pens[at], targets[at], edit rng)
      (low, high) = tried.room_needed(pens[at])
      is_no_worse = (tried.end() - targets[at]).abs() <= (piece.end() - targets[at]).abs()
      has_room = taken + 1 < low and high + 1 < limit

      // Two joints that are a column apart make a cross, as \ / does over / \.
      is_cross = joint is some(left) and tried.joint(pens[at]) - left <= 4
      if tried.slack(pens[at]) <= 2 and has_room and not is_cross and is_no_worse { piece = tried }
    }

    @ink.push(Mark { row, column: piece.column, c: piece.c })
    for step in 1..=piece.run.abs() {
      @ink.push(Mark { row, column: piece.column + step * piece.run.sign(), c: '_' })
    }

    joint = piece.joint(pens[at])
    taken = piece.room_needed(pens[at]).1
    pens[at] = Pen { column: piece.end(), tip: piece.tip() }
  }
}

// A stroke, and then `run` underscores, which go to the left if it's negative.
data Piece { c: Char, column: Int, run: Int }

fn random_piece(pen: Pen, target: Int, edit rng: Rng) -> Piece {
  c = random_stroke(edit rng)
  column = pen.column + rng.between(-2, 2)
  way = (target - column).sign()
  has_run = way != lean_of(c) and rng.below(4) == 0
  Piece { c, column, run: if has_run { way * rng.between(0, (target - column).abs()) } else { 0 } }
}

fn Piece.end(self) -> Int { @column + @run }

fn Piece.tip(self) -> Int {
  if @run == 0 { bottom_of(@c, @column) } else { 2 * @end() + 1 + @run.sign() }
}

fn Piece.joint(self, pen: Pen) -> Int { pen.tip + top_of(@c, @column) }

// How many half columns it misses the line's end by.
fn Piece.slack(self, pen: Pen) -> Int { (top_of(@c, @column) - pen.tip).abs() }

// A join that misses by a whole column needs another column between it and its neighbors.
fn Piece.room_needed(self, pen: Pen) -> (Int, Int) {
  extra = @slack(pen) / 2
  (min(pen.column, min(@column, @end())) - extra, max(pen.column, max(@column, @end())) + extra)
}

// A tree that may break any rule but having a child for each gap.
pub fn random_tree(edit rng: Rng, levels: Int) -> Node {
  var node = Node { keys: [], children: [] }
  for _ in 0..rng.below(4) {
    node.keys.push(rng.between(-30, 120) / [1, 1, 13][rng.below(3)] * [1, 1, 1, 1001][rng.below(4)])
  }

  if levels > 0 {
    for _ in 0..=node.keys.size {
      node.children.push(random_tree(edit rng, max(levels - rng.between(1, 2), 0)))
    }
  }

  node
}

// Writes a character of a line, or erases with a space. The boxes are left alone.
pub fn Sketch.write(edit self, row: Int, column: Int, c: Char) {
  if row < 0 or column < 0 or @boxes.any(box => box.covers(row, column)) { return }

  @ink.retain(mark => (mark.row, mark.column) != (row, column))
  if c != ' ' { @ink.push(Mark { row, column, c }) }
}

fn Outline.covers(self, row: Int, column: Int) -> Bool {
  @top <= row <= @bottom() and @left <= column <= @right()
}

pub const inks = [' ', '/', '|', '\\', '_']

// Makes one slip of the pen, on a line or near one.
pub fn Sketch.smudge(edit self, edit rng: Rng) {
  mark = rng.choice(@ink) else return
  aside = mark.column + rng.between(-2, 2)
  match rng.below(4) {
    0 => @write(mark.row, mark.column, inks[rng.below(5)])
    1 => @write(mark.row + rng.between(-1, 1), aside, inks[rng.below(5)])
    2 => {
      @write(mark.row, mark.column, ' ')
      @write(mark.row, aside, mark.c)
    }
    else => for down in 0..rng.between(1, 4) { @write(mark.row + down, aside, mark.c) }
  }
}
