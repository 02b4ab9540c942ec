// Writes the annotated drawings of one file, and its summary.
import unicode
import ./course { Course }
import ./grading { Graded, Verdict }
import ./layout
import ./notes { Note }
import ./sheet { SourceRow }

table verdict_text(verdict: Verdict) -> Str {
  :correct         => "correct"
  :mistake         => "mistake"
  :drawing_problem => "drawing problem"
  :partly_checked  => "partly checked"
}

// Each drawing with its notes, followed by a blank line.
pub fn annotated(results: [Graded], course: Course) -> Text {
  var out = ""
  for number, graded in results {
    if graded.section.heading is :start and graded.section.rows.is_empty() { continue }

    title = match graded.section.heading {
      :start => "Start"
      :insert(some(key)) => "Step {number}, insert {key}"
      :insert(none) => "Step {number}"
    }

    out.add("{title} (line {graded.section.line}): {verdict_text(graded.verdict)}\n")
    found = notes.about(graded, course)
    out.add(marked_rows(graded.section.rows, found))
    for note in found { out.add(note_line(note, graded.section.rows)) }
    if graded.verdict is :partly_checked {
      out.add(
        "  The previous drawing isn't a readable B-tree, so this step can't be checked in full.\n"
      )
    }

    if graded.correction is some(correction) {
      out.add("\n  A correct next tree:\n")
      for row in layout.draw(correction.tree) { out.add("    {row}\n") }
      for sentence in notes.explain(correction, course) { out.add("  {sentence}\n") }
    }

    out.add("\n")
  }

  out
}

// The drawing with its line numbers, and a row of marks below each row that a note points to.
fn marked_rows(rows: [SourceRow], found: [Note]) -> Text {
  var marks = List.filled(rows.size, List<Char>())
  for note in found {
    for span in note.spans {
      edit row = marks[span.row]
      if row.size < span.end() { row.grow_to(span.end(), ' ') }
      for column in span.column..span.end() { row[column] = note.kind.mark }
    }
  }

  last = rows.last() else return ""
  margin = "{last.line}".size + 2
  var out = ""
  for at, row in rows {
    out.add(margin_row("{row.line}".pad_start(margin), row.text.char_list()))
    if not marks[at].is_empty() { out.add(margin_row(" ".repeat(margin), marks[at])) }
  }

  out
}

fn margin_row(margin: Str, cells: [Char]) -> Text {
  var row = "{margin} |"
  if not cells.is_empty() { row.push(' ') }
  for c in cells { row.push_char(shown(c)) }
  row + "\n"
}

// Each character has to take one column for the marks to line up, and a student's file mustn't be
// able to control the grader's terminal.
fn shown(c: Char) -> Char {
  if c == '\t' { return '→' }
  if c.is_unsafe_to_print() or unicode.char_width(c) != 1 { '\u{fffd}' } else { c }
}

fn note_line(note: Note, rows: [SourceRow]) -> Text {
  place = if note.spans is [span] {
    " at line {rows[span.row].line}, column {span.column + 1}"
  } else {
    ""
  }

  "  {note.kind.label}{place}: {note.text}{if note.text.ends_with(".") { "" } else { "." }}\n"
}

pub fn summary(results: [Graded]) -> Text {
  steps = results[1..]
  var parts = List<Text>()
  if steps.is_empty() {
    parts.push("no steps, since no heading says \"insert KEY\"")
  } else {
    correct = steps.count(graded => graded.verdict is :correct)
    parts.push("{correct.with_commas()} of {steps.size.with_noun("step", "steps")} correct")
  }

  for verdict in [Verdict.mistake, :drawing_problem, :partly_checked] {
    count = steps.count(graded => graded.verdict == verdict)
    lead = if verdict is :partly_checked { "" } else { "with a " }
    if count > 0 {
      parts.push("{count.with_commas()} {lead}{verdict_text(verdict)}")
    }
  }

  if results[0].verdict is not :correct {
    parts.push("a {verdict_text(results[0].verdict)} in the starting tree")
  }

  parts.join(", ")
}
