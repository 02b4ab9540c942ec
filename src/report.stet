// Writes the report on one file: its annotated drawings and summary, or its row of the gradebook.
import printf
import unicode
import ./course { Course }
import ./grading { Graded, Verdict }
import ./layout
import ./notes { Note }
import ./sheet { SourceRow }
import ./tally { Tally }

pub type Form = full(has_title: Bool) | brief | gradebook

// The parts of a file's report, in the order that they're printed. There's a tally if there's an
// assignment.
pub fn parts(
  name: Str,
  results: [Graded],
  tally: Tally?,
  course: Course,
  form: Form,
) -> List<Text> {
  title = printf.replace_control_chars(name)
  if form is :gradebook and tally is some(counted) {
    return [gradebook_row(title, results, counted)]
  }

  var out = List<Text>()
  if form is :full(has_title) {
    if has_title { out.push("== {title} ==\n") }
    out.push(annotated(results, course))
    if tally is some(counted) { out.push(unmatched(results, counted)) }
  }

  out.push("{title}: {summary(results, tally)}\n")
  out
}

table verdict_text(verdict: Verdict) -> Str {
  :correct         => "correct"
  :mistake         => "mistake"
  :drawing_problem => "drawing problem"
  :partly_checked  => "partly checked"
}

// Each drawing with its notes, followed by a blank line.
pub fn annotated(results: [Graded], course: Course) -> Text {
  var out = ""
  for number, graded in results {
    if graded.section.heading is :start and graded.section.rows.is_empty() { continue }

    title = match graded.section.heading {
      :start => "Start"
      :insert(some(key)) => "Step {number}, insert {key}"
      :insert(none) => "Step {number}"
    }

    out.add("{title} (line {graded.section.line}): {verdict_text(graded.verdict)}\n")
    found = notes.about(graded, course)
    out.add(marked_rows(graded.section.rows, found))
    for note in found { out.add(note_line(note, graded.section.rows)) }
    if graded.verdict is :partly_checked {
      out.add(
        "  The previous drawing isn't a readable B-tree, so this step can't be checked in full.\n"
      )
    }

    if graded.correction is some(correction) {
      out.add("\n  A correct next tree:\n")
      for row in layout.draw(correction.tree) { out.add("    {row}\n") }
      for sentence in notes.explain(correction, course) { out.add("  {sentence}\n") }
    }

    out.add("\n")
  }

  out
}

// The drawing with its line numbers, and a row of marks below each row that a note points to.
fn marked_rows(rows: [SourceRow], found: [Note]) -> Text {
  var marks = List.filled(rows.size, List<Char>())
  for note in found {
    for span in note.spans {
      edit row = marks[span.row]
      if row.size < span.end() { row.grow_to(span.end(), ' ') }
      for column in span.column..span.end() { row[column] = note.kind.mark }
    }
  }

  last = rows.last() else return ""
  margin = "{last.line}".size + 2
  var out = ""
  for at, row in rows {
    out.add(margin_row("{row.line}".pad_start(margin), row.text.char_list()))
    if not marks[at].is_empty() { out.add(margin_row(" ".repeat(margin), marks[at])) }
  }

  out
}

fn margin_row(margin: Str, cells: [Char]) -> Text {
  var row = "{margin} |"
  if not cells.is_empty() { row.push(' ') }
  for c in cells { row.push_char(shown(c)) }
  row + "\n"
}

// Each character has to take one column for the marks to line up, and a student's file mustn't be
// able to control the grader's terminal.
fn shown(c: Char) -> Char {
  if c == '\t' { return '→' }
  if c.is_unsafe_to_print() or unicode.char_width(c) != 1 { '\u{fffd}' } else { c }
}

fn note_line(note: Note, rows: [SourceRow]) -> Text {
  place = if note.spans is [span] {
    " at line {rows[span.row].line}, column {span.column + 1}"
  } else {
    ""
  }

  "  {note.kind.label}{place}: {note.text}{if note.text.ends_with(".") { "" } else { "." }}\n"
}

// A line for each assigned key that wasn't matched, and then for each extra step.
pub fn unmatched(results: [Graded], tally: Tally) -> Text {
  var out = ""
  for at, key in tally.keys {
    match tally.matching.standings[at] {
      :matched(_) => {}
      :out_of_order(step) =>
        out.add("Out of order: insert {key}, at {step_place(results, step)}.\n")
      :missing => out.add("Missing: insert {key}.\n")
    }
  }

  for step in tally.matching.extra { out.add("Extra: {step_place(results, step)}.\n") }
  out
}

fn step_place(results: [Graded], step: Int) -> Text {
  "step {step + 1} (line {results[step + 1].section.line})"
}

// There's a tally if there's an assignment.
pub fn summary(results: [Graded], tally: Tally? = none) -> Text {
  var parts = if tally is some(counted) {
    assigned_counts(counted)
  } else {
    step_counts(results[1..])
  }

  if results[0].verdict is not :correct {
    parts.push("a {verdict_text(results[0].verdict)} in the starting tree")
  }

  parts.join(", ")
}

fn step_counts(steps: [Graded]) -> List<Text> {
  if steps.is_empty() { return ["no steps, since no heading says \"insert KEY\""] }

  verdict_counts(steps.map(graded => graded.verdict), steps.size.with_noun("step", "steps"))
}

fn assigned_counts(tally: Tally) -> List<Text> {
  var parts =
    verdict_counts(tally.verdicts, tally.keys.size.with_noun("assigned step", "assigned steps"))
  if tally.out_of_order > 0 {
    parts.push("{tally.out_of_order.with_commas()} out of order")
  }

  if tally.missing > 0 { parts.push("{tally.missing.with_commas()} missing") }
  if tally.extra() > 0 {
    faulty = tally.extra_not_correct
    aside = if faulty > 0 { " ({faulty.with_commas()} not correct)" } else { "" }
    parts.push("{tally.extra().with_commas()} extra{aside}")
  }

  parts
}

fn verdict_counts(verdicts: [Verdict], out_of: Str) -> List<Text> {
  correct = verdicts.count(each => each is :correct)
  var parts: List<Text> = ["{correct.with_commas()} of {out_of} correct"]
  for verdict in [Verdict.mistake, :drawing_problem, :partly_checked] {
    count = verdicts.count(each => each == verdict)
    lead = if verdict is :partly_checked { "" } else { "with a " }
    if count > 0 {
      parts.push("{count.with_commas()} {lead}{verdict_text(verdict)}")
    }
  }

  parts
}

pub const gradebook_header =
  "file,assigned,correct,mistake,drawing_problem,partly_checked,out_of_order,missing,extra,start,"
    + "extra_not_correct\n"

// A spreadsheet takes off a cell's quotes before it looks for a formula.
spec fn begins_like_formula(row: [u8]) -> Bool {
  row.get(if row.get(0) == '"' { 1 } else { 0 }) is some('=' | '+' | '-' | '@')
}

pub fn gradebook_row(name: Str, results: [Graded], tally: Tally) -> Text {
  claim if name != "-" { not begins_like_formula(result.bytes) }

  // Any other name is left as it is, unless it needs quotes.
  claim if not begins_like_formula(name.bytes) and not name.has(',') and not name.has('"') {
    result.starts_with(name)
  }

  counts = [
    tally.keys.size,
    tally.count(:correct),
    tally.count(:mistake),
    tally.count(:drawing_problem),
    tally.count(:partly_checked),
    tally.out_of_order,
    tally.missing,
    tally.extra(),
  ]
  cell = csv_cell(without_formula(name))
  start = verdict_text(results[0].verdict)
  "{cell},{counts.map(count => "{count}").join(",")},{start},{tally.extra_not_correct}\n"
}

// Students name their own files, and a spreadsheet would run some names. "-" is standard input.
fn without_formula(name: Str) -> Text {
  if name != "-" and name.get(0) is some('=' | '+' | '-' | '@') { "./{name}" } else { name }
}

fn csv_cell(text: Str) -> Text {
  if text.has(',') or text.has('"') { "\"{text.replace("\"", "\"\"")}\"" } else { text }
}
