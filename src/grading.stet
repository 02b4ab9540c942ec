// Grades a whole file. Each step is judged from the student's own previous drawing, so that one
// mistake isn't counted again in the steps after it.
import ./course { Course }
import ./drawing { Drawing }
import ./insertion { Insertion }
import ./problems { Problem }
import ./shape
import ./sheet { Section }
import ./step { Mistake }
import ./tree { Node }

pub type Reading =
  | clear(Drawing)
  | unclear(List<Problem>)
  | blank  // A step has no drawing.

pub type Verdict =
  | correct
  | mistake
  | drawing_problem
  | partly_checked  // Nothing was found wrong, but the drawing before is no basis for a full check.

pub data Graded {
  section: Section,
  reading: Reading,
  mistakes: List<Mistake>,
  verdict: Verdict,
  correction: Insertion? = none,
}

// The first result is for the starting tree.
pub fn grade(text: Str, course: Course) -> List<Graded> {
  var results = List<Graded>(), before: Node? = none
  var corrected = List<Verdict>()
  for section in sheet.sections(text) {
    var graded = grade_section(section, before, course)

    // A drawing problem doesn't use up the correction that the first mistake is owed.
    is_owed = graded.verdict is :mistake | :drawing_problem
      and not corrected.has(graded.verdict)
      and not corrected.has(:mistake)
    if is_owed {
      graded.correction = correction_for(graded, before, course)
      if graded.correction is not none { corrected.push(graded.verdict) }
    }

    before = graded.reading.tree()
    results.push(graded)
  }

  results
}

fn Reading.tree(self) -> Node? {
  if self is :clear(drawn) { drawn.tree } else { none }
}

fn read_section(section: Section) -> Reading {
  if section.rows.is_empty() and section.heading is :insert(_) { return :blank }

  :clear(drawing.read(section.rows.map(row => row.text[..])) catch e {
    return :unclear(e.problems)
  })
}

// `before` is none if the previous drawing couldn't be read.
fn grade_section(section: Section, before: Node?, course: Course) -> Graded {
  reading = read_section(section)
  after = reading.tree()
    else return Graded { section, reading, mistakes: [], verdict: :drawing_problem }

  mistakes = if section.heading is :insert(some(key)) and before is some(previous) {
    step.mistakes(previous, key, after, course)
  } else {
    step.tree_mistakes(after, course)
  }

  has_sound_basis = before is some(previous) and shape.flaws(previous, course).is_empty()
  verdict: Verdict = if not mistakes.is_empty() {
    :mistake
  } else {
    match section.heading {
      :start => :correct
      :insert(none) => :drawing_problem
      :insert(some(_)) => if has_sound_basis { :correct } else { :partly_checked }
    }
  }

  Graded { section, reading, mistakes, verdict }
}

fn correction_for(graded: Graded, before: Node?, course: Course) -> Insertion? {
  :insert(some(key)) = graded.section.heading else return none
  step.correct_next(try before, key, graded.reading.tree() else tree.empty(), course)
}
