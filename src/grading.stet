// Grades a whole file. Each step is judged from the student's own previous drawing, so that a
// wrong key or split isn't counted again in the steps after it.
import ./allowed { is_allowed }
import ./course { Course }
import ./definition { adds_just, holds, is_btree }
import ./drawing { Drawing }
import ./insertion { Insertion }
import ./problems { Problem }
import ./shape
import ./sheet { Heading, Section }
import ./step { Mistake }
import ./tree { Node }

part grading_spec, proofs/grading

pub type Reading =
  | clear(Drawing)
  | unclear(List<Problem>)
  | blank  // A step has no drawing.

pub type Verdict =
  | correct
  | mistake
  | drawing_problem
  | partly_checked  // Nothing was found wrong, but the drawing before is no basis for a full check.

pub data Graded {
  section: Section,
  reading: Reading,
  mistakes: List<Mistake>,
  verdict: Verdict,
  correction: Insertion? = none,
}

// The first result is for the starting tree, which has to be `assigned`, if there is one.
pub fn grade(text: Str, course: Course, assigned: Drawing? = none) -> List<Graded> {
  // Each section of the file is graded, in order, by what its own drawing shows.
  claim result.map(graded => graded.section) == sheet.sections(text)
  claim every at, graded in result {
    if at == 0 and graded.section.rows.is_empty() and assigned is some(start) {
      graded.reading == :clear(start)
    } else {
      graded.reading == read_section(graded.section)
    }
  }

  claim every at in 0..result.size { has_verdict_due(result, at, course, assigned) }
  claim every at in 0..result.size { passes_rightly(result, at, course, assigned) }
  claim every at in 0..result.size { is_corrected_rightly(result, at, course) }
  claim every at in 0..result.size {
    (result[at].correction is not none) == is_owed_correction(result, at, course)
  }

  // A drawing that can't be read is never counted as a mistake.
  claim every graded in result {
    if graded.reading is not :clear(_) {
      graded.verdict is :drawing_problem and graded.mistakes.is_empty()
    }
  }

  // No drawing before it can excuse a step that leaves out its own key.
  claim every graded in result {
    if lacks_its_key(graded) { graded.verdict is :mistake }
  }

  // Nor can an unreadable drawing, or a heading with no key, hide the loss of an earlier key.
  claim every at in 0..result.size {
    if lacks_a_due_key(result, at) { result[at].verdict is :mistake }
  }

  var results = grade_sections(sheet.sections(text), course, assigned)
  spec judged = results
  offer_corrections(edit results, course)
  proof corrections_change_no_verdict(results, judged, course, assigned)
  results
}

// Gives each section its verdict, and no correction yet.
fn grade_sections(sections: [Section], course: Course, assigned: Drawing?) -> List<Graded> {
  proved require every at, section in sections { (section.heading is :start) == (at == 0) }
  claim result.size == sections.size
  claim every at, graded in result { graded.section == sections[at] and graded.correction is none }
  claim every at, graded in result {
    if at == 0 and graded.section.rows.is_empty() and assigned is some(start) {
      graded.reading == :clear(start)
    } else {
      graded.reading == read_section(graded.section)
    }
  }

  claim every at in 0..result.size { is_judged_rightly(result, at, course, assigned) }

  var results = List<Graded>()
  for section in sections {
    graded = if results.is_empty() {
      grade_start(section, course, assigned)
    } else {
      grade_step(section, results, course, assigned)
    }

    results.push(graded)
  }

  results
}

// A start that's left out counts as the assigned one, and a different one is a mistake.
fn grade_start(section: Section, course: Course, assigned: Drawing?) -> Graded {
  reading: Reading = if section.rows.is_empty() and assigned is some(start) {
    :clear(start)
  } else {
    read_section(section)
  }

  var graded = judge(section, reading, none, [], course)
  if graded.reading is :clear(drawn) and assigned is some(start) and drawn.tree != start.tree {
    graded.mistakes.push(:wrong_start)
    graded.verdict = :mistake
  }

  graded
}

// `earlier` has the start, and each step before this one.
fn grade_step(section: Section, earlier: [Graded], course: Course, assigned: Drawing?) -> Graded {
  reading = read_section(section)
  before = earlier[earlier.size - 1].reading.tree()

  // After an unreadable start, the assigned tree can only count in the student's favor.
  if assigned is some(start) and earlier.size == 1 and before is none {
    from_start = judge(section, reading, start.tree, [], course)
    if from_start.verdict is :correct { return from_start }
  }

  // Only a readable drawing needs these, so a run of unreadable ones is searched just once.
  due: List<Int> = if reading is :clear(_) { due_keys(earlier) } else { [] }
  judge(section, reading, before, due, course)
}

// The keys of the last readable drawing, and those that were stated since, in no order.
fn due_keys(earlier: [Graded]) -> List<Int> {
  claim every key: Int { result.has(key) == is_due(earlier, key) }

  var stated = List<Int>()
  for at, graded in reverse earlier {
    invariant every key: Int {
      is_due(earlier, key) == (stated.has(key) or is_due(earlier[..at], key))
    }

    if graded.reading is :clear(drawn) { return drawn.tree.all_keys() + stated }
    if graded.section.heading is :insert(some(key)) { stated.push(key) }
  }

  stated
}

fn Reading.tree(self) -> Node? {
  if self is :clear(drawn) { drawn.tree } else { none }
}

pub fn read_section(section: Section) -> Reading {
  claim (result is :unclear(_)) == drawing.read failed _
  claim if result is :clear(drawn) { last drawing.read returned found and found == drawn }
  claim (result is :blank) == (section.rows.is_empty() and section.heading is :insert(_))

  if section.rows.is_empty() and section.heading is :insert(_) { return :blank }

  :clear(drawing.read(section.rows.map(row => row.text[..])) catch e {
    return :unclear(e.problems)
  })
}

// `before` is none if the previous drawing couldn't be read. `due` has the keys of the last one
// that could, and those that were stated since.
fn judge(
  section: Section,
  take reading: Reading,
  before: Node?,
  due: [Int],
  course: Course,
) -> Graded {
  proved require if before is some(previous) {
    every key in due { holds(previous, key) }
  }

  spec lacks_due_key = result.reading is :clear(drawn)
    and any key in due { not holds(drawn.tree, key) }
  claim result.section == section and result.correction is none
  claim result.reading == old reading
  claim result.verdict
    == verdict_due(section.heading, before, tree_in(result.reading), lacks_due_key, course)
  claim (result.verdict is :mistake) == not result.mistakes.is_empty()
  claim if result.verdict is :correct { may_pass(section.heading, result.reading, before, course) }
  claim if lacks_its_key(result) { result.verdict is :mistake }
  claim if result.reading is not :clear(_) {
    result.verdict is :drawing_problem and result.mistakes.is_empty()
  }

  after = reading.tree()
    else return Graded { section, reading, mistakes: [], verdict: :drawing_problem }

  mistakes = match (section.heading, before) {
    (:insert(some(key)), some(previous)) => step.mistakes(previous, key, after, course)
    (:insert(stated), _) => step.mistakes_alone(due, stated, after, course)
    (:start, _) => step.tree_mistakes(after, course)
  }

  has_sound_basis = before is some(previous) and shape.flaws(previous, course).is_empty()
  verdict: Verdict = if not mistakes.is_empty() {
    :mistake
  } else {
    match section.heading {
      :start => :correct
      :insert(none) => :drawing_problem
      :insert(some(_)) => if has_sound_basis { :correct } else { :partly_checked }
    }
  }

  Graded { section, reading, mistakes, verdict }
}

// Offers a correct tree to the first faulty step that can get one. A drawing problem doesn't use up
// the offer that the first mistake is owed.
fn offer_corrections(edit results: [Graded], course: Course) {
  proved require every graded in results { graded.correction is none }
  claim differ_only_in_corrections(results, old results)
  claim every at in 0..results.size { is_corrected_rightly(results, at, course) }
  claim every at in 0..results.size {
    (results[at].correction is not none) == is_owed_correction(old results, at, course)
  }

  var has_offered = false
  for at in 1..results.size {
    invariant differ_only_in_corrections(results, old results)
    invariant every each in 0..results.size { is_corrected_rightly(results, each, course) }
    invariant every each in 0..results.size {
      (results[each].correction is not none)
        == (each < at and is_owed_correction(old results, each, course))
    }

    invariant has_offered == any done in 1..at { is_correctable(old results, done, course) }
    invariant every done in 1..at {
      if is_correctable(old results, done, course) { results[done].verdict is :drawing_problem }
    }

    is_mistake = results[at].verdict is :mistake
    if is_mistake or (results[at].verdict is :drawing_problem and not has_offered) {
      correction = correction_for(results[at], results[at - 1].reading, course) else continue
      results[at].correction = correction
      if is_mistake { return }

      has_offered = true
    }
  }
}

fn correction_for(graded: Graded, before: Reading, course: Course) -> Insertion? {
  :insert(some(key)) = graded.section.heading else return none
  :clear(previous) = before else return none
  step.correct_next(previous.tree, key, graded.reading.tree() else tree.empty(), course)
}
