// Divides a student's file into the starting tree and the steps.
import unicode
import ./prose

pub type Heading =
  | start
  | insert(key: Int?)  // There's no key if the heading doesn't give exactly one.

// `line` counts from 1, and `text` has no comment.
pub data SourceRow { line: Int, text: Text }

// `rows` has no blank row at either end.
pub data Section { heading: Heading, line: Int, rows: List<SourceRow> }

// A student's remarks need no #. A teacher's do, so that a mistyped heading is noticed.
pub type Author = student | teacher

// The first section is always the start, which is blank if the file begins with a step.
pub fn sections(text: Str, author: Author = :student) -> List<Section> {
  // A starting tree passes with no insertion to check, so no step may be taken for one.
  claim not result.is_empty()
  claim every at, section in result { (section.heading is :start) == (at == 0) }

  var done = List<Section>(), current = Section { heading: :start, line: 1, rows: [] }
  var remarks = List<SourceRow>()  // the current section's
  for index, whole_line in text.lines() {
    before_comment = without_comment(whole_line)
    has_comment = before_comment.size < whole_line.size
    content = unicode.trim(before_comment)
    if content.is_empty() and (has_comment or current.rows.is_empty()) { continue }

    spaced = content.lower_ascii().replace(":", " ")
    words = unicode.words(spaced.replace("(", " ").replace(")", " ")).map(word => copy word)
    if words.find("insert") is some(at) and not is_beside_drawing(spaced, words, at) {
      done.push(with_restored_rows(without_trailing_blanks(current), remarks))
      remarks.clear()
      key = key_in(words[at + 1..])
      current = Section { heading: :insert(key), line: index + 1, rows: [] }
    } else if words == ["start"] and done.is_empty() and current.rows.is_empty() {
      current.line = index + 1
    } else {
      row = SourceRow { line: index + 1, text: before_comment.trim_end() }
      if author is :student and is_remark(content, words) {
        remarks.push(row)
      } else {
        current.rows.push(row)
      }
    }
  }

  done + [with_restored_rows(without_trailing_blanks(current), remarks)]
}

fn is_remark(content: Str, words: [Text]) -> Bool {
  content.bytes.decode_char(0) is some((first, _))
    and unicode.is_letter(first)
    and not words.has("insert")
    and not may_be_heading(content)
}

// Whether the last run of letters is "insert", and a digit follows, as in "tree.insert(20)". If
// such a line were skipped, the drawing under it would join the start or the step before.
fn may_be_heading(line: Str) -> Bool {
  (lettered, tail) = unicode.split_suffix_where(line, c => not unicode.is_letter(c))
  (_, word) = unicode.split_suffix_where(lettered, c => unicode.is_letter(c))
  word.equals_no_case_ascii("insert") and has_digit(tail)
}

fn has_digit(text: Str) -> Bool { text.chars.any(c => unicode.is_digit(c)) }

// Puts back the remarks that may be rows of the drawing, as "Start: [10 20]" and "X" may, so that
// they're a drawing problem. Otherwise what's left could be graded as the whole tree.
fn with_restored_rows(take section: Section, remarks: [SourceRow]) -> Section {
  if remarks.is_empty() { return section }

  // A tree has each key once, so a box whose keys are all drawn elsewhere is only being quoted.
  drawn = Set.of(section.rows.flat_map(row => prose.numbers(row.text)))
  var rows = copy section.rows, with_lines = List<SourceRow>()
  for remark in remarks {
    if remark.line < section.line { continue }  // It's above the heading "start".

    if prose.has_border(remark.text)
        or prose.boxed_numbers(remark.text).any(key => not drawn.has(key)) {
      rows.push(remark)
    } else if prose.has_stroke(remark.text) or may_be_crossing(remark.text) {
      with_lines.push(remark)
    }
  }

  // Without these, the start would count as left out.
  if section.heading is :start and rows.is_empty() {
    return Section { ..section, rows: remarks.filter(remark => is_labeled_start(remark.text)) }
  }

  // A row of lines has part of the drawing above it and below it, unlike "Ann Lee | CS 101".
  lines = rows.filter(row => not unicode.trim(row.text).is_empty()).map(row => row.line)
  (some(top), some(bottom)) = (lines.min(), lines.max()) else return section
  rows.append(with_lines.filter(remark => top < remark.line < bottom))
  Section { ..section, rows: rows.sorted_by(row => row.line) }
}

// Whether a line begins with "start", and has a digit before any further letter.
fn is_labeled_start(line: Str) -> Bool {
  (word, rest) = unicode.split_prefix_where(unicode.trim(line), c => unicode.is_letter(c))
  (unlettered, _) = unicode.split_prefix_where(rest, c => not unicode.is_letter(c))
  word.equals_no_case_ascii("start") and has_digit(unlettered)
}

// Whether a line has no digit, and no letter but the X that's drawn where two lines cross.
fn may_be_crossing(line: Str) -> Bool {
  not has_digit(line) and line.chars.all(c => c is 'X' | 'x' or not unicode.is_letter(c))
}

// Any # begins a comment, except the one in "Step #1".
fn without_comment(line: Str) -> Str {
  for at, byte in line.bytes {
    if byte == '#' and not is_step_number(line[..at], line[at + 1..]) { return line[..at] }
  }

  line
}

// Whether a # with this text on either side of it numbers a step.
fn is_step_number(before: Str, after: Str) -> Bool {
  (label, _) = unicode.split_suffix_where(before, c => c.is_space())
  (_, word) = unicode.split_suffix_where(label, c => unicode.is_letter(c) or unicode.is_digit(c))
  word.equals_no_case_ascii("step") and after.get(0) is some('0'..='9')
}

// Whether `words[at]`, the "insert" in `line`, is just written beside a row of a drawing.
fn is_beside_drawing(line: Str, words: [Text], at: Int) -> Bool {
  // A heading's label is ignored, so part of a drawing mustn't be taken for one.
  if prose.has_drawing(words[..at].join(" ")) { return true }

  // If a drawing were cut at a row of lines, either part could be graded as the whole tree.
  if prose.has_stroke_after_words(line) { return true }

  // "insert 30 [10 30]" is a heading with no key, but "(insert 30) [10 30]" is a row.
  words[at + 1..].any(word => prose.has_drawing(word)) and not unicode.words(line).has("insert")
}

// The words after "insert" have to be one whole number, and at most one full stop.
fn key_in(words: [Text]) -> Int? {
  words.join(" ").trim_suffix(".").trim_end().replace("\u{2212}", "-").to_int()
}

fn without_trailing_blanks(take section: Section) -> Section {
  var trimmed = section
  while trimmed.rows.last() is some(row) and row.text.is_empty() { _ = trimmed.rows.pop() }
  trimmed
}
