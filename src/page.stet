// Finds the boxes and keys in a drawing, and sets them apart from the characters of its lines.
import ./problems { Problem, Span, Trouble, fail_if_any }

pub data Key { value: Int, span: Span }

// `span` covers the row of keys, from wall to wall.
pub data DrawnBox { span: Span, keys: List<Key>, is_framed: Bool = false }

pub fn DrawnBox.top_row(self) -> Int {
  if @is_framed { @span.row - 1 } else { @span.row }
}

pub fn DrawnBox.bottom_row(self) -> Int {
  if @is_framed { @span.row + 1 } else { @span.row }
}

// The gap that a column is in or beyond, or none if the column is one of a key's. Gap 0 is before
// the first key.
pub fn DrawnBox.gap_at(self, column: Int) -> Int? {
  gap = @keys.partition_point(key => key.span.end() <= column)
  if @keys.get(gap) is some(next) and next.span.column <= column { none } else { gap }
}

pub type Row = List<Char>

// `boxes` are in reading order. `ink` has only spaces and the characters of lines.
pub data Page { boxes: List<DrawnBox>, ink: List<Row> }

// For each row, the positions in `boxes` of those that are on it.
pub fn Page.boxes_by_row(self) -> List<List<Int>> {
  var rows = List.filled(@ink.size, List<Int>())
  for at, box in @boxes {
    for row in box.top_row()..=box.bottom_row() { rows[row].push(at) }
  }

  rows
}

// Word processors and drawing tools put in look-alikes.
pub table plain(c: Char) -> Char {
  '\u{a0}'               => ' '  // no-break space
  '\u{2212}'             => '-'  // minus sign
  '─' or '━' or '═' or '┄' or '┅' or '┈' or '┉' or '╌' or '╍' => '-'
  '│' or '┃' or '║' or '┆' or '┇' or '┊' or '┋' or '╎' or '╏' => '|'
  '┌'..='╋' or '╒'..='╰' => '+'  // corners and junctions
  '\u{2571}'             => '/'  // box-drawing diagonals
  '\u{2572}'             => '\\'
  else                   => c
}

pub fn read(lines: [Str]) -> Page {
  var ink = lines.map(line => line.char_list().map(c => plain(c)))
  var boxes = List<DrawnBox>(), problems = List<Problem>()
  for row in 0..ink.size {
    var column = 0
    while column < ink[row].size {
      if ink[row][column] == '[' {
        if take_bracketed(edit ink[row], row, column, edit problems) is some(box) {
          boxes.push(box)
        }
      } else if ink[row][column] == '+' {
        if take_framed(edit ink, row, column, edit problems) is some(box) { boxes.push(box) }
      }

      column += 1
    }

    problems.append(stray_text(ink[row], row))
  }

  fail_if_any(problems)
  Page { boxes, ink }
}

// Reads the box that opens at `left`, and erases it.
fn take_bracketed(edit cells: Row, row: Int, left: Int, edit problems: List<Problem>) -> DrawnBox? {
  end = end_of_run(cells, left + 1, c => c is not '[' | ']')
  if cells.get(end) != ']' {
    problems.push(Problem { span: Span { row, column: left }, trouble: :unclosed_box })
    erase(edit cells[left..end])
    return none
  }

  span = Span { row, column: left, width: end + 1 - left }
  keys = read_keys(cells, span, edit problems)
  erase(edit cells[left..end + 1])
  DrawnBox { span, keys }
}

// Reads the box whose frame has its top left corner here, and erases it.
fn take_framed(edit ink: [Row], top: Int, left: Int, edit problems: List<Problem>) -> DrawnBox? {
  end = border_end(ink[top], left)
  is_closed = end - left > 2
    and top + 2 < ink.size
    and ink[top + 1].get(left) == '|'
    and ink[top + 1].get(end - 1) == '|'
    and border_end(ink[top + 2].first_items(end), left) == end
  if not is_closed {
    problems.push(Problem {
      span: Span { row: top, column: left, width: end - left },
      trouble: :broken_frame,
    })

    erase(edit ink[top][left..end])
    return none
  }

  span = Span { row: top + 1, column: left, width: end - left }
  keys = read_keys(ink[top + 1], span, edit problems)
  for row in top..top + 3 { erase(edit ink[row][left..end]) }
  DrawnBox { span, keys, is_framed: true }
}

// The end of a border such as +--+--+. Two corners in a row belong to two boxes.
fn border_end(cells: [Char], left: Int) -> Int {
  var end = left
  while cells.get(end) == '+' {
    next = end_of_run(cells, end + 1, c => c == '-')
    if next == end + 1 or cells.get(next) != '+' { return end + 1 }
    end = next
  }

  end
}

// An underscore stands for an empty slot.
fn is_separator(c: Char) -> Bool { c is ' ' | ',' | '|' | '_' }

fn read_keys(cells: [Char], box: Span, edit problems: List<Problem>) -> List<Key> {
  var keys = List<Key>()
  inside = cells[box.column + 1..box.end() - 1]
  for span in runs(inside, box.row, box.column + 1, c => not is_separator(c)) {
    var word = ""
    for c in cells[span.column..span.end()] { word.push_char(c) }
    if word.to_int() is some(value) {
      keys.push(Key { value, span })
    } else {
      problems.push(Problem { span, trouble: if word.has('\t') { :tab } else { :bad_key } })
    }
  }

  keys
}

fn stray_text(cells: [Char], row: Int) -> List<Problem> {
  runs(cells, row, 0, c => c is not ' ' | '/' | '|' | '\\' | '_').map(span => {
    trouble: Trouble = if cells[span.column] == '\t' { :tab } else { :stray_text }
    Problem { span, trouble }
  })
}

// The longest runs of cells that pass `test`, where `cells` begins at `first_column`.
pub fn runs(cells: [Char], row: Int, first_column: Int, test: fn(Char) -> Bool) -> List<Span> {
  var spans = List<Span>(), at = 0
  while at < cells.size {
    end = end_of_run(cells, at, test)
    if end > at {
      spans.push(Span { row, column: first_column + at, width: end - at })
    }

    at = end + 1
  }

  spans
}

fn end_of_run(cells: [Char], start: Int, test: fn(Char) -> Bool) -> Int {
  var end = start
  while end < cells.size and test(cells[end]) { end += 1 }
  end
}

fn erase(edit cells: [Char]) {
  for edit c in cells { c = ' ' }
}
