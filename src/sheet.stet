// Divides a student's file into the starting tree and the steps.
import unicode
import ./prose

pub type Heading =
  | start
  | insert(key: Int?)  // There's no key if the heading doesn't give exactly one.

// `line` counts from 1, and `text` has no comment.
pub data SourceRow { line: Int, text: Text }

// `rows` has no blank row at either end.
pub data Section { heading: Heading, line: Int, rows: List<SourceRow> }

// A student's remarks need no #. A teacher's do, so that a mistyped heading is noticed.
pub type Author = student | teacher

// The first section is always the start, which is blank if the file begins with a step.
pub fn sections(text: Str, author: Author = :student) -> List<Section> {
  // A starting tree passes with no insertion to check, so no step may be taken for one.
  claim not result.is_empty()
  claim every at, section in result { (section.heading is :start) == (at == 0) }

  var done = List<Section>(), current = Draft { heading: :start, line: 1 }
  for index, whole_line in text.lines() {
    is_at_top = done.is_empty() and not current.has_row
    line = read_line(whole_line, index + 1, author, is_at_top)
    match line.kind {
      :comment => {}
      :step_heading(key) => {
        done.push(current.section())
        current = Draft { heading: :insert(key), line: line.number }
      }
      :start_heading => current.line = line.number
      :blank | :odd_spaces => if current.has_row { current.body.push(line) }
      :row | :prose => {
        if line.kind is :row { current.has_row = true }
        current.body.push(line)
      }
    }
  }

  done + [current.section()]
}

// What a line is by itself. `kind_of` says which kind wins, and `is_drawn` which lines of each kind
// then make up the drawing. Any words that end up there are a drawing problem.
type Kind =
  | comment                  // nothing but a comment
  | blank                    // nothing but ASCII's white space
  | odd_spaces               // nothing but white space, some of it like a no-break or an em space
  | step_heading(key: Int?)  // "Step 1: insert 30"
  | start_heading            // "start"
  | row                      // a row of a drawing, or anything else that mustn't be skipped
  | prose                    // a student's words, which are a remark unless `is_drawn` keeps them

// The first kind that fits wins. `text` has no comment, and `is_at_top` says that no row or step is
// above it.
fn kind_of(text: Str, has_comment: Bool, author: Author, is_at_top: Bool) -> Kind {
  if text.is_empty() {
    return if has_comment { :comment } else { :blank }
  }

  content = unicode.trim(text)
  if content.is_empty() {
    return if has_comment { :comment } else { :odd_spaces }
  }

  spaced = content.lower_ascii().replace(":", " ")
  unwrapped = spaced.replace("(", " ").replace(")", " ")
  words = unicode.words(unwrapped)
  if words.find("insert") is some(at) {
    if is_beside_drawing(spaced, words, at) { return :row }

    return :step_heading(key_in(words[at + 1..]))
  }

  if is_at_top and words == ["start"] { return :start_heading }
  if author is :teacher or not begins_with_letter(content) { return :row }
  if is_garbled_heading(content) { :row } else { :prose }
}

// Whether a line is a row of its section's drawing. Prose is one wherever it may hold part of the
// tree, since otherwise what's left could be graded as the whole tree.
fn is_drawn(line: Line, around: Surroundings) -> Bool {
  match line.kind {
    :comment | :step_heading(_) | :start_heading => false
    :blank => line.number < around.last_row

    // Odd spaces are kept even at the end, for page.read to judge, as it accepts only the no-break
    // space. But they can't be seen, so they're never one of the drawing's edges.
    :row | :odd_spaces => true
    :prose => match around.edges {
      // A row of strokes has part of the drawing above it and below it, unlike "Ann Lee | CS 101".
      some((top, bottom)) if top < line.number < bottom => prose.has_stroke(line.text)
        or prose.may_be_crossing(line.text)
        or prose.is_labeled_row(line.text, around.numbers)

      // Prose at an edge is a labeled row, and there's none beyond.
      some((top, bottom)) => line.number == top or line.number == bottom

      // If "Start: 10 20" were skipped, the start would count as left out.
      none => around.heading is :start and prose.is_labeled_start(line.text)
    }
  }
}

// `text` has no comment, and none of ASCII's white space at its end.
data Line { number: Int, text: Str, kind: Kind }

fn read_line(whole_line: Str, number: Int, author: Author, is_at_top: Bool) -> Line {
  before_comment = without_comment(whole_line)
  has_comment = before_comment.size < whole_line.size
  text = before_comment.trim_end()
  Line { number, text, kind: kind_of(text, has_comment, author, is_at_top) }
}

// A section whose rows aren't picked out yet. `body` leaves out white space above the first row.
data Draft { heading: Heading, line: Int, body: List<Line> = [], has_row: Bool = false }

fn Draft.section(self) -> Section {
  around = @surroundings()
  var rows = List<SourceRow>()
  for line in @body {
    if is_drawn(line, around) { rows.push(SourceRow { line: line.number, text: line.text }) }
  }

  Section { heading: @heading, line: @line, rows }
}

// What `is_drawn` has to know of the rest of a line's section.
data Surroundings {
  heading: Heading,
  numbers: Set<Text>,  // those in its rows, if there's any prose to compare with them
  edges: (Int, Int)?,  // the first and the last line that's a row or a labeled row
  last_row: Int,       // the last line that's a row or odd spaces, or else the heading's
}

fn Draft.surroundings(self) -> Surroundings {
  var numbers = Set<Text>()
  if @body.any(line => line.kind is :prose) {
    for line in @body {
      if line.kind is :row { numbers.extend(prose.numbers(line.text)) }
    }
  }

  last_row = @body.last_where(line => line.kind is :row | :odd_spaces)?.number else @line
  Surroundings { heading: @heading, edges: @edges(numbers), numbers, last_row }
}

fn Draft.edges(self, numbers: Set<Text>) -> (Int, Int)? {
  top = try @body.find_where(line => @may_be_edge(line, numbers))
  bottom = @body[top + 1..].last_where(line => @may_be_edge(line, numbers)) else @body[top]
  (@body[top].number, bottom.number)
}

// Prose above the heading "start", such as "Ann Lee [12345]", is never a labeled row.
fn Draft.may_be_edge(self, line: Line, numbers: Set<Text>) -> Bool {
  line.kind is :row
    or (line.kind is :prose and line.number >= @line and prose.is_labeled_row(line.text, numbers))
}

// Any # begins a comment, except the one in "Step #1".
fn without_comment(line: Str) -> Str {
  for at, byte in line.bytes {
    if byte == '#' and not is_step_number(line[..at], line[at + 1..]) { return line[..at] }
  }

  line
}

// Whether a # with this text on either side of it numbers a step.
fn is_step_number(before: Str, after: Str) -> Bool {
  (label, _) = unicode.split_suffix_where(before, c => c.is_space())
  (_, word) = unicode.split_suffix_where(label, c => unicode.is_letter(c) or unicode.is_digit(c))
  word.equals_no_case_ascii("step") and after.get(0) is some('0'..='9')
}

// Whether `words[at]`, the "insert" in `line`, is just written beside a row of a drawing.
fn is_beside_drawing(line: Str, words: [Str], at: Int) -> Bool {
  // A heading's label is ignored, so part of a drawing mustn't be taken for one.
  if prose.has_drawing(words[..at].join(" ")) { return true }

  // If a drawing were cut at a row of lines, either part could be graded as the whole tree.
  if prose.has_stroke_after_words(line) { return true }

  // "insert 30 [10 30]" is a heading with no key, but "(insert 30) [10 30]" is a row.
  words[at + 1..].any(word => prose.has_drawing(word)) and not unicode.words(line).has("insert")
}

// The words after "insert" have to be one whole number, and at most one full stop.
fn key_in(words: [Str]) -> Int? {
  words.join(" ").trim_suffix(".").trim_end().replace("\u{2212}", "-").to_int()
}

// Whether the last run of letters is "insert", and a digit follows, as in "tree.insert(20)". If
// such a line were skipped, the drawing under it would join the start or the step before.
fn is_garbled_heading(line: Str) -> Bool {
  (lettered, tail) = unicode.split_suffix_where(line, c => not unicode.is_letter(c))
  (_, word) = unicode.split_suffix_where(lettered, c => unicode.is_letter(c))
  word.equals_no_case_ascii("insert") and prose.has_digit(tail)
}

fn begins_with_letter(line: Str) -> Bool {
  line.bytes.decode_char(0) is some((first, _)) and unicode.is_letter(first)
}
