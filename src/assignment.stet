// Reads what the teacher set, which is written like homework.
import ./course { Course }
import ./definition { holds, is_btree }
import ./drawing { Drawing }
import ./grading { read_section }
import ./matching { are_distinct }
import ./problems { Trouble }
import ./shape
import ./sheet { Section }

pub type Assignment { pub readonly start: Drawing, pub readonly keys: List<Int> }
  claim not @keys.is_empty()
  claim are_distinct(@keys)
  claim every key in @keys { not holds(@start.tree, key) }

pub type Refusal =
  | unreadable(line: Int, trouble: Trouble)
  | bad_start(line: Int)
  | no_steps
  | no_key(line: Int)
  | repeated(line: Int, key: Int)
  | in_start(line: Int, key: Int)

pub fn Refusal.reason(self) -> Text {
  match self {
    :unreadable(line, trouble) => "line {line} has a drawing problem: {trouble.message}"
    :bad_start(line) => "the starting tree at line {line} isn't a B-tree under these settings"
    :no_steps => "it has no steps, since no heading says \"insert KEY\""
    :no_key(line) => "the heading at line {line} needs one whole number after \"insert\""
    :repeated(line, key) => "line {line} repeats the key {key}"
    :in_start(line, key) => "line {line} inserts {key}, which is in the starting tree"
  }
}

// Fails with the first fault in the file.
pub fn read(text: Str, course: Course) -> Assignment {
  spec found = sheet.sections(text, :teacher)
  claim if succeeds {
    read_section(found[0]) == :clear(result.start) and is_btree(result.start.tree, course)
  }

  claim if succeeds {
    result.keys.size == found.size - 1
      and every at, key in result.keys { found[at + 1].heading == :insert(some(key)) }
  }

  sections = sheet.sections(text, :teacher)
  start = drawing_in(sections[0]) else panic("a start with no rows is the empty tree")
  if not shape.flaws(start.tree, course).is_empty() {
    fail Refusal.bad_start(sections[0].rows[0].line)
  }

  if sections.size == 1 { fail Refusal.no_steps }

  start_keys = Set.of(start.tree.all_keys())
  var keys = List<Int>(), seen = Set<Int>()
  for section in sections[1..] {
    :insert(some(key)) = section.heading else fail Refusal.no_key(section.line)
    if start_keys.has(key) { fail Refusal.in_start(section.line, key) }
    if not seen.add(key) { fail Refusal.repeated(section.line, key) }
    keys.push(key)

    // What's drawn is ignored, but text that can't be read may be a mistyped heading.
    _ = drawing_in(section)
  }

  Assignment { start, keys }
}

fn drawing_in(section: Section) -> Drawing? {
  match read_section(section) {
    :clear(drawn) => drawn
    :blank => none
    :unclear(problems) => {
      first = problems.min_by(problem => (problem.span.row, problem.span.column))
        else panic("an unclear drawing has a problem")
      fail Refusal.unreadable(section.rows[first.span.row].line, first.trouble)
    }
  }
}
