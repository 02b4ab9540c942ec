// Grades a whole file. Each step is judged from the student's own previous drawing, so that a
// wrong key or split isn't counted again in the steps after it.
import ./allowed { is_allowed }
import ./course { Course }
import ./definition { adds_just, holds, is_btree }
import ./drawing { Drawing }
import ./insertion { Insertion }
import ./problems { Problem }
import ./shape
import ./sheet { Heading, Section }
import ./step { Mistake }
import ./tree { Node }

part grading_spec, proofs/grading

pub type Reading =
  | clear(Drawing)
  | unclear(List<Problem>)
  | blank  // A step has no drawing.

pub type Verdict =
  | correct
  | mistake
  | drawing_problem
  | partly_checked  // Nothing was found wrong, but the drawing before is no basis for a full check.

pub data Graded {
  section: Section,
  reading: Reading,
  mistakes: List<Mistake>,
  verdict: Verdict,
  correction: Insertion? = none,
}

// The first result is for the starting tree, which has to be `assigned`, if there is one.
pub fn grade(text: Str, course: Course, assigned: Drawing? = none) -> List<Graded> {
  // Each section of the file is graded, in order, by what its own drawing shows.
  claim result.map(graded => graded.section) == sheet.sections(text)
  claim every at, graded in result {
    if at == 0 and graded.section.rows.is_empty() and assigned is some(start) {
      graded.reading == :clear(start)
    } else {
      graded.reading == read_section(graded.section)
    }
  }

  claim every at in 0..result.size { has_verdict_due(result, at, course, assigned) }
  claim every at in 0..result.size { passes_rightly(result, at, course, assigned) }
  claim every at in 0..result.size { is_corrected_rightly(result, at, course) }
  claim every at in 0..result.size {
    (result[at].correction is not none) == is_owed_correction(result, at, course)
  }

  // A drawing that can't be read is never counted as a mistake.
  claim every graded in result {
    if graded.reading is not :clear(_) {
      graded.verdict is :drawing_problem and graded.mistakes.is_empty()
    }
  }

  // No drawing before it can excuse a step that leaves out its own key.
  claim every graded in result {
    if lacks_its_key(graded) { graded.verdict is :mistake }
  }

  // Nor can an unreadable drawing, or a heading with no key, hide the loss of an earlier key.
  claim every at in 0..result.size {
    if lacks_a_due_key(result, at) { result[at].verdict is :mistake }
  }

  var results = List<Graded>(), before: Node? = none
  var due = List<Int>(), corrected = List<Verdict>()
  for section in sheet.sections(text) {
    invariant before == tree_before(results, results.size)
    invariant every key: Int { due.has(key) == is_due(results, key) }
    invariant every at in 0..results.size {
      (results[at].correction is not none) == is_owed_correction(results, at, course)
    }

    invariant corrected.has(:mistake) == any at in 0..results.size {
      is_correctable(results, at, course) and results[at].verdict is :mistake
    }

    invariant (corrected.has(:mistake) or corrected.has(:drawing_problem))
      == any at in 0..results.size { is_correctable(results, at, course) }

    var graded = if assigned is some(start) and results.is_empty() {
      grade_start(section, start, course)
    } else {
      grade_section(section, read_section(section), before, due, course)
    }

    // After an unreadable start, the assigned tree can only count in the student's favor.
    if assigned is some(start) and results.size == 1 and before is none {
      from_start = grade_section(section, graded.reading, start.tree, [], course)
      if from_start.verdict is :correct { graded = from_start }
    }

    // A drawing problem doesn't use up the correction that the first mistake is owed.
    is_owed = graded.verdict is :mistake | :drawing_problem
      and not corrected.has(graded.verdict)
      and not corrected.has(:mistake)
    if is_owed {
      graded.correction = correction_for(graded, before, course)
      if graded.correction is not none { corrected.push(graded.verdict) }
    }

    before = graded.reading.tree()
    if before is some(drawn) {
      due = drawn.all_keys()
    } else if section.heading is :insert(some(key)) {
      due.push(key)
    }

    spec earlier = results
    results.push(graded)
    prove every at in 0..earlier.size {
      is_correctable(results, at, course) == is_correctable(earlier, at, course)
    }

    prove every at in 0..earlier.size {
      is_owed_correction(results, at, course) == is_owed_correction(earlier, at, course)
    }

    prove (results[earlier.size].correction is not none)
      == is_owed_correction(results, earlier.size, course)
  }

  results
}

fn Reading.tree(self) -> Node? {
  if self is :clear(drawn) { drawn.tree } else { none }
}

pub fn read_section(section: Section) -> Reading {
  claim (result is :unclear(_)) == drawing.read failed _
  claim if result is :clear(drawn) { last drawing.read returned found and found == drawn }
  claim (result is :blank) == (section.rows.is_empty() and section.heading is :insert(_))

  if section.rows.is_empty() and section.heading is :insert(_) { return :blank }

  :clear(drawing.read(section.rows.map(row => row.text[..])) catch e {
    return :unclear(e.problems)
  })
}

// A start that's left out counts as the assigned one.
fn grade_start(section: Section, assigned: Drawing, course: Course) -> Graded {
  reading: Reading = if section.rows.is_empty() { :clear(assigned) } else { read_section(section) }
  var graded = grade_section(section, reading, none, [], course)
  if reading is :clear(drawn) and drawn.tree != assigned.tree {
    graded.mistakes.push(:wrong_start)
    graded.verdict = :mistake
  }

  graded
}

// `before` is none if the previous drawing couldn't be read. `due` has the keys of the last one
// that could, and those that were stated since.
fn grade_section(
  section: Section,
  take reading: Reading,
  before: Node?,
  due: [Int],
  course: Course,
) -> Graded {
  proved require if before is some(previous) {
    every key in due { holds(previous, key) }
  }

  spec lacks_due_key = result.reading is :clear(drawn)
    and any key in due { not holds(drawn.tree, key) }
  claim result.section == section and result.correction is none
  claim result.reading == old reading
  claim result.verdict
    == verdict_due(section.heading, before, tree_in(result.reading), lacks_due_key, course)
  claim (result.verdict is :mistake) == not result.mistakes.is_empty()
  claim if result.verdict is :correct { may_pass(section.heading, result.reading, before, course) }
  claim if lacks_its_key(result) { result.verdict is :mistake }
  claim if result.reading is not :clear(_) {
    result.verdict is :drawing_problem and result.mistakes.is_empty()
  }

  after = reading.tree()
    else return Graded { section, reading, mistakes: [], verdict: :drawing_problem }

  mistakes = match (section.heading, before) {
    (:insert(some(key)), some(previous)) => step.mistakes(previous, key, after, course)
    (:insert(stated), _) => step.mistakes_alone(due, stated, after, course)
    (:start, _) => step.tree_mistakes(after, course)
  }

  has_sound_basis = before is some(previous) and shape.flaws(previous, course).is_empty()
  verdict: Verdict = if not mistakes.is_empty() {
    :mistake
  } else {
    match section.heading {
      :start => :correct
      :insert(none) => :drawing_problem
      :insert(some(_)) => if has_sound_basis { :correct } else { :partly_checked }
    }
  }

  Graded { section, reading, mistakes, verdict }
}

fn correction_for(graded: Graded, before: Node?, course: Course) -> Insertion? {
  :insert(some(key)) = graded.section.heading else return none
  step.correct_next(try before, key, graded.reading.tree() else tree.empty(), course)
}
