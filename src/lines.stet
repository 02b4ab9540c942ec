// Traces each line of a drawing from the gap where it begins to the box where it ends.
//
// The tracing goes down the page, and at each boundary between two rows it joins what hangs from
// the upper row to what is nearest in the lower one. Positions along a boundary are in half
// columns, because `|` meets it in the middle of a cell, and `/` and `\` at a corner. A run
// of `_` lies along the boundary, and carries a line sideways.
import ./page { DrawnBox, Page, runs }
import ./problems { Problem, Span, Trouble, fail_if_any }

// Two things join if they're at most one column apart.
const reach = 2

// `box` is a position in the page's list.
pub data Start { box: Int, gap: Int, span: Span }

pub data Line { start: Start, end_box: Int }

// A stretch of a boundary between rows, where a box or a line meets it.
data Contact<T> { low: Int, high: Int, owner: T }

// Which way a piece of a line goes as it comes down: -1 is to the left, and 1 to the right.
type Lean = Int where -1 <= it <= 1

// A line has no start if a problem was reported further up.
type Above = box(Int) | line(start: Start?, tip: Span, lean: Lean)
type Below = box(Int) | stroke(span: Span, lean: Lean)

pub fn trace(page: Page) -> List<Line> {
  var tracer = Tracer {}, above = List<Contact<Above>>()
  boxes_by_row = page.boxes_by_row()
  for row in 0..page.ink.size {
    below = contacts_below(page, row, boxes_by_row[row])
    tracer.follow_down(above, below)
    starts = tracer.follow_up(page.boxes, above, below)
    above = tracer.contacts_above(page, row, boxes_by_row[row], starts)
  }

  tracer.follow_down(above, [])
  fail_if_any(tracer.problems)
  tracer.lines
}

type Tracer { lines: List<Line> = [], problems: List<Problem> = [] }

fn Tracer.report(edit self, span: Span, trouble: Trouble) {
  @problems.push(Problem { span, trouble })
}

// Sees that each line from above either ends at a box or goes on.
fn Tracer.follow_down(edit self, above: [Contact<Above>], below: [Contact<Below>]) {
  for at, contact in above {
    :line(start, tip, _) = contact.owner else continue
    match nearest(below, contact.low) {
      :nothing => @report(tip, :loose_end)
      :tie => @report(tip, :two_ends)
      :one(next) => match below[next].owner {
        :box(end_box) => if start is some(known) { @lines.push(Line { start: known, end_box }) }
        :stroke(_, _) => if prefers_another(above, below[next].low, at) {
          @report(tip, :touching)
        } else if may_cross(above[at..], below[next..]) {
          @report(tip, :crossing)
        }
      }
    }
  }
}

// Whether the first two lines close in and then part, so near that each could go on as the other.
fn may_cross(above: [Contact<Above>], below: [Contact<Below>]) -> Bool {
  ([upper_left, upper_right, ..], [lower_left, lower_right, ..]) = (above, below) else return false
  (:line(_, _, left_in), :line(_, _, right_in)) =
    (upper_left.owner, upper_right.owner) else return false
  (:stroke(_, left_out), :stroke(_, right_out)) =
    (lower_left.owner, lower_right.owner) else return false

  left_in > right_in
    and left_out < right_out
    and lower_right.low - upper_left.low <= reach
    and upper_right.low - lower_left.low <= reach
}

// Returns the start of each stroke's line, by the stroke's column.
fn Tracer.follow_up(
  edit self,
  boxes: [DrawnBox],
  above: [Contact<Above>],
  below: [Contact<Below>],
) -> Map<Int, Start> {
  var starts = Map<Int, Start>()
  for at, contact in below {
    :stroke(span, lean) = contact.owner else continue
    match nearest(above, contact.low) {
      :nothing => @report(span, :loose_start)
      :tie => @report(span, :two_starts)
      :one(previous) => match above[previous].owner {
        :box(box) => if gap_over(boxes[box], span.column, lean != 0) is some(gap) {
          starts[span.column] = Start { box, gap, span }
        } else {
          @report(span, :under_key)
        }
        :line(start, _, _) => if prefers_another(below, above[previous].low, at) {
          @report(span, :touching)
        } else if start is some(known) {
          starts[span.column] = known
        }
      }
    }
  }

  starts
}

// A slanting stroke has no one column, so it may be under the edge of a key, as long as just one
// gap is next to it.
fn gap_over(box: DrawnBox, column: Int, is_slanted: Bool) -> Int? {
  if box.gap_at(column) is some(gap) { return gap }
  if not is_slanted { return none }

  match (box.gap_at(column - 1), box.gap_at(column + 1)) {
    (some(gap), none) | (none, some(gap)) => gap
    else => none
  }
}

type Nearest = nothing | one(Int) | tie

// `contacts` are in order, and don't overlap except at their ends.
fn nearest<T>(contacts: [Contact<T>], position: Int) -> Nearest {
  var best: Nearest = :nothing, best_distance = reach + 1
  for at in contacts.partition_point(contact => contact.high < position - reach)..contacts.size {
    if contacts[at].low > position + reach { break }

    distance = max(0, max(contacts[at].low - position, position - contacts[at].high))
    if distance == best_distance { best = :tie }
    if distance < best_distance {
      best = :one(at)
      best_distance = distance
    }
  }

  best
}

// A tie isn't counted here, because it's reported from the side that has the choice.
fn prefers_another<T>(contacts: [Contact<T>], position: Int, suitor: Int) -> Bool {
  nearest(contacts, position) is :one(chosen) and chosen != suitor
}

// Where a stroke meets the top and the bottom of its cell, from the cell's left edge.
data Stroke { top: Int, bottom: Int, lean: Lean }

table stroke_of(c: Char) -> Stroke? {
  '/'  => Stroke { top: 2, bottom: 0, lean: -1 }
  '|'  => Stroke { top: 1, bottom: 1, lean: 0 }
  '\\' => Stroke { top: 0, bottom: 2, lean: 1 }
  else => none
}

fn point<T>(position: Int, take owner: T) -> Contact<T> {
  Contact { low: position, high: position, owner }
}

fn along<T>(span: Span, take owner: T) -> Contact<T> {
  Contact { low: 2 * span.column, high: 2 * span.end(), owner }
}

// What meets the boundary at the top of `row`.
fn contacts_below(page: Page, row: Int, boxes: [Int]) -> List<Contact<Below>> {
  var contacts = boxes
    .filter(box => page.boxes[box].top_row() == row)
    .map(box => along(page.boxes[box].span, Below.box(box)))
  for column, c in page.ink[row] {
    stroke = stroke_of(c) else continue
    contacts.push(point(2 * column + stroke.top, Below.stroke(Span { row, column }, stroke.lean)))
  }

  contacts.sorted_by(contact => (contact.low, contact.high))
}

// What meets the boundary at the bottom of `row`.
fn Tracer.contacts_above(
  edit self,
  page: Page,
  row: Int,
  boxes: [Int],
  starts: Map<Int, Start>,
) -> List<Contact<Above>> {
  cells = page.ink[row]
  var contacts = boxes
    .filter(box => page.boxes[box].bottom_row() == row)
    .map(box => along(page.boxes[box].span, Above.box(box)))

  // A run can begin at one of these, which are listed by the column that's beside each.
  var going_left = Map<Int, Start?>(), going_right = Map<Int, Start?>()
  for box in boxes {
    span = page.boxes[box].span
    last_gap = page.boxes[box].keys.size
    going_left[span.column - 1] = Start { box, gap: 0, span: Span { row, column: span.column - 1 } }
    going_right[span.end()] = Start { box, gap: last_gap, span: Span { row, column: span.end() } }
  }

  for column, c in cells {
    stroke = stroke_of(c) else continue
    tip = Span { row, column }
    turns_left = c != '\\' and cells.get(column - 1) == '_'
    turns_right = c != '/' and cells.get(column + 1) == '_'
    if turns_left { going_left[column - 1] = starts.get(column) }
    if turns_right { going_right[column + 1] = starts.get(column) }
    if cells.get(column - 1) == '_' and cells.get(column + 1) == '_' {
      @report(tip, if turns_left and turns_right { :two_ends } else { :crossing })
    }

    if not turns_left and not turns_right {
      contacts.push(
        point(2 * column + stroke.bottom, Above.line(starts.get(column), tip, stroke.lean))
      )
    }
  }

  for run in runs(cells, row, 0, c => c == '_') {
    match (going_left.get(run.end() - 1), going_right.get(run.column)) {
      (some(start), none) => contacts.push(point(2 * run.column, Above.line(start, run, -1)))
      (none, some(start)) => contacts.push(point(2 * run.end(), Above.line(start, run, 1)))
      (some(_), some(_)) => @report(run, :two_starts)
      (none, none) => @report(run, :loose_start)
    }
  }

  contacts.sorted_by(contact => (contact.low, contact.high))
}
