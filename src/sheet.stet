// Divides a student's file into the starting tree and the steps.
import unicode
import ./page

pub type Heading =
  | start
  | insert(key: Int?)  // There's no key if the heading doesn't give exactly one.

// `line` counts from 1, and `text` has no comment.
pub data SourceRow { line: Int, text: Text }

// `rows` has no blank row at either end.
pub data Section { heading: Heading, line: Int, rows: List<SourceRow> }

// The first section is always the start, which is blank if the file begins with a step.
pub fn sections(text: Str) -> List<Section> {
  // A starting tree passes with no insertion to check, so no step may be taken for one.
  claim not result.is_empty()
  claim every at, section in result { (section.heading is :start) == (at == 0) }

  var done = List<Section>(), current = Section { heading: :start, line: 1, rows: [] }
  for index, whole_line in text.lines() {
    (before_comment, comment) = whole_line.cut('#')
    content = unicode.trim(before_comment)
    if content.is_empty() and (comment is not none or current.rows.is_empty()) { continue }

    words = unicode.words(content.lower_ascii().replace(":", " ")).map(word => copy word)

    // A heading's label is ignored, so part of a drawing mustn't be taken for one.
    if words.find("insert") is some(at) and not page.has_drawing(words[..at].join(" ")) {
      done.push(without_trailing_blanks(current))
      key = if words[at + 1..] is [word] { word.replace("\u{2212}", "-").to_int() } else { none }
      current = Section { heading: :insert(key), line: index + 1, rows: [] }
    } else if words == ["start"] and done.is_empty() and current.rows.is_empty() {
      current.line = index + 1
    } else {
      current.rows.push(SourceRow { line: index + 1, text: before_comment.trim_end() })
    }
  }

  done + [without_trailing_blanks(current)]
}

fn without_trailing_blanks(take section: Section) -> Section {
  var trimmed = section
  while trimmed.rows.last() is some(row) and row.text.is_empty() { _ = trimmed.rows.pop() }
  trimmed
}
