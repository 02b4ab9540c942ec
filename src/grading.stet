// Grades a whole file. Each step is judged from the student's own previous drawing, so that a
// wrong key or split isn't counted again in the steps after it.
import ./allowed { is_allowed }
import ./course { Course }
import ./definition { adds_just, holds, is_btree }
import ./drawing { Drawing }
import ./insertion { Insertion }
import ./problems { Problem }
import ./shape
import ./sheet { Heading, Section }
import ./step { Mistake }
import ./tree { Node }

pub type Reading =
  | clear(Drawing)
  | unclear(List<Problem>)
  | blank  // A step has no drawing.

pub type Verdict =
  | correct
  | mistake
  | drawing_problem
  | partly_checked  // Nothing was found wrong, but the drawing before is no basis for a full check.

pub data Graded {
  section: Section,
  reading: Reading,
  mistakes: List<Mistake>,
  verdict: Verdict,
  correction: Insertion? = none,
}

// The one verdict that a drawing can get. A tree is none if its drawing couldn't be read.
spec fn verdict_due(
  heading: Heading,
  before: Node?,
  after: Node?,
  lacks_due_key: Bool,
  course: Course,
) -> Verdict {
  drawn = after else return :drawing_problem
  if heading is :insert(some(key)) and before is some(previous) {
    if is_btree(previous, course) {
      return if is_allowed(previous, key, drawn, course) { :correct } else { :mistake }
    }

    if holds(previous, key) or not adds_just(previous, key, drawn) { return :mistake }
  }

  if not is_btree(drawn, course) { return :mistake }

  match heading {
    :start => :correct
    :insert(_) if lacks_due_key => :mistake
    :insert(none) => :drawing_problem
    :insert(some(key)) => if holds(drawn, key) { :partly_checked } else { :mistake }
  }
}

spec fn has_verdict_due(results: [Graded], at: Int, course: Course, assigned: Drawing?) -> Bool {
  graded = results[at]
  heading = graded.section.heading
  drawn = tree_in(graded.reading)
  due: Verdict = if at == 0 and is_other_tree(drawn, assigned) {
    :mistake
  } else if verdict_due(heading, basis(results, at, assigned), drawn, false, course) is :correct
      and is_after_unreadable_start(results, at) {
    :correct
  } else {
    verdict_due(heading, tree_before(results, at), drawn, lacks_a_due_key(results, at), course)
  }

  graded.verdict == due and (graded.verdict is :mistake) == not graded.mistakes.is_empty()
}

spec fn is_other_tree(drawn: Node?, assigned: Drawing?) -> Bool {
  drawn is some(root) and assigned is some(start) and root != start.tree
}

spec fn is_after_unreadable_start(results: [Graded], at: Int) -> Bool {
  at == 1 and results[0].reading is not :clear(_)
}

// The tree that a correct step follows from.
spec fn basis(results: [Graded], at: Int, assigned: Drawing?) -> Node? {
  if is_after_unreadable_start(results, at) and assigned is some(start) { return start.tree }

  tree_before(results, at)
}

// What has to be true of a drawing that's called correct.
spec fn may_pass(heading: Heading, reading: Reading, before: Node?, course: Course) -> Bool {
  reading is :clear(drawn) and is_btree(drawn.tree, course) and match heading {
    :start => true
    :insert(stated) => stated is some(key)
      and before is some(previous)
      and not holds(previous, key)
      and adds_just(previous, key, drawn.tree)
  }
}

spec fn passes_rightly(results: [Graded], at: Int, course: Course, assigned: Drawing?) -> Bool {
  if results[at].verdict is :correct {
    may_pass(results[at].section.heading, results[at].reading, basis(results, at, assigned), course)
  } else {
    true
  }
}

spec fn lacks_its_key(graded: Graded) -> Bool {
  graded.section.heading is :insert(some(key))
    and graded.reading is :clear(drawn)
    and not holds(drawn.tree, key)
}

// The keys of the last readable drawing among `earlier`, and those that were stated after it.
spec fn is_due(earlier: [Graded], key: Int) -> Bool {
  last = earlier.last() else return false
  if last.reading is :clear(drawn) { return holds(drawn.tree, key) }

  last.section.heading == :insert(some(key)) or is_due(earlier[..earlier.size - 1], key)
}

spec fn lacks_a_due_key(results: [Graded], at: Int) -> Bool {
  results[at].reading is :clear(drawn)
    and any key: Int { is_due(results[..at], key) and not holds(drawn.tree, key) }
}

spec fn is_corrected_rightly(results: [Graded], at: Int, course: Course) -> Bool {
  correction = results[at].correction else return true
  results[at].section.heading is :insert(some(key))
    and tree_before(results, at) is some(previous)
    and is_btree(correction.tree, course)
    and adds_just(previous, key, correction.tree)
    and if holds(previous, key) {
      correction.tree == previous
    } else {
      is_allowed(previous, key, correction.tree, course)
        and verdict_due(results[at].section.heading, previous, correction.tree, false, course)
          is :correct
    }
}

// A faulty step with a stated key, and a B-tree to insert it into.
spec fn is_correctable(results: [Graded], at: Int, course: Course) -> Bool {
  results[at].verdict is :mistake | :drawing_problem
    and results[at].section.heading is :insert(some(_))
    and tree_before(results, at) is some(previous)
    and is_btree(previous, course)
}

// The first such step is owed a correction, and so is the first that's a mistake.
spec fn is_owed_correction(results: [Graded], at: Int, course: Course) -> Bool {
  is_correctable(results, at, course) and every earlier in 0..at {
    if is_correctable(results, earlier, course) {
      results[earlier].verdict is :drawing_problem and results[at].verdict is :mistake
    }
  }
}

spec fn tree_before(results: [Graded], at: Int) -> Node? {
  if at > 0 { tree_in(results[at - 1].reading) } else { none }
}

spec fn tree_in(reading: Reading) -> Node? {
  if reading is :clear(drawn) { drawn.tree } else { none }
}

// The first result is for the starting tree, which has to be `assigned`, if there is one.
pub fn grade(text: Str, course: Course, assigned: Drawing? = none) -> List<Graded> {
  // Each section of the file is graded, in order, by what its own drawing shows.
  claim result.map(graded => graded.section) == sheet.sections(text)
  claim every at, graded in result {
    if at == 0 and graded.section.rows.is_empty() and assigned is some(start) {
      graded.reading == :clear(start)
    } else {
      graded.reading == read_section(graded.section)
    }
  }

  claim every at in 0..result.size { has_verdict_due(result, at, course, assigned) }
  claim every at in 0..result.size { passes_rightly(result, at, course, assigned) }
  claim every at in 0..result.size { is_corrected_rightly(result, at, course) }
  claim every at in 0..result.size {
    (result[at].correction is not none) == is_owed_correction(result, at, course)
  }

  // A drawing that can't be read is never counted as a mistake.
  claim every graded in result {
    if graded.reading is not :clear(_) {
      graded.verdict is :drawing_problem and graded.mistakes.is_empty()
    }
  }

  // No drawing before it can excuse a step that leaves out its own key.
  claim every graded in result {
    if lacks_its_key(graded) { graded.verdict is :mistake }
  }

  // Nor can an unreadable drawing, or a heading with no key, hide the loss of an earlier key.
  claim every at in 0..result.size {
    if lacks_a_due_key(result, at) { result[at].verdict is :mistake }
  }

  var results = List<Graded>(), before: Node? = none
  var due = List<Int>(), corrected = List<Verdict>()
  for section in sheet.sections(text) {
    invariant before == tree_before(results, results.size)
    invariant every key: Int { due.has(key) == is_due(results, key) }
    invariant every at in 0..results.size {
      (results[at].correction is not none) == is_owed_correction(results, at, course)
    }

    invariant corrected.has(:mistake) == any at in 0..results.size {
      is_correctable(results, at, course) and results[at].verdict is :mistake
    }

    invariant (corrected.has(:mistake) or corrected.has(:drawing_problem))
      == any at in 0..results.size { is_correctable(results, at, course) }

    var graded = if assigned is some(start) and results.is_empty() {
      grade_start(section, start, course)
    } else {
      grade_section(section, read_section(section), before, due, course)
    }

    // After an unreadable start, the assigned tree can only count in the student's favor.
    if assigned is some(start) and results.size == 1 and before is none {
      from_start = grade_section(section, graded.reading, start.tree, [], course)
      if from_start.verdict is :correct { graded = from_start }
    }

    // A drawing problem doesn't use up the correction that the first mistake is owed.
    is_owed = graded.verdict is :mistake | :drawing_problem
      and not corrected.has(graded.verdict)
      and not corrected.has(:mistake)
    if is_owed {
      graded.correction = correction_for(graded, before, course)
      if graded.correction is not none { corrected.push(graded.verdict) }
    }

    before = graded.reading.tree()
    if before is some(drawn) {
      due = drawn.all_keys()
    } else if section.heading is :insert(some(key)) {
      due.push(key)
    }

    spec earlier = results
    results.push(graded)
    prove every at in 0..earlier.size {
      is_correctable(results, at, course) == is_correctable(earlier, at, course)
    }

    prove every at in 0..earlier.size {
      is_owed_correction(results, at, course) == is_owed_correction(earlier, at, course)
    }

    prove (results[earlier.size].correction is not none)
      == is_owed_correction(results, earlier.size, course)
  }

  results
}

fn Reading.tree(self) -> Node? {
  if self is :clear(drawn) { drawn.tree } else { none }
}

pub fn read_section(section: Section) -> Reading {
  claim (result is :unclear(_)) == drawing.read failed _
  claim if result is :clear(drawn) { last drawing.read returned found and found == drawn }
  claim (result is :blank) == (section.rows.is_empty() and section.heading is :insert(_))

  if section.rows.is_empty() and section.heading is :insert(_) { return :blank }

  :clear(drawing.read(section.rows.map(row => row.text[..])) catch e {
    return :unclear(e.problems)
  })
}

// A start that's left out counts as the assigned one.
fn grade_start(section: Section, assigned: Drawing, course: Course) -> Graded {
  reading: Reading = if section.rows.is_empty() { :clear(assigned) } else { read_section(section) }
  var graded = grade_section(section, reading, none, [], course)
  if reading is :clear(drawn) and drawn.tree != assigned.tree {
    graded.mistakes.push(:wrong_start)
    graded.verdict = :mistake
  }

  graded
}

// `before` is none if the previous drawing couldn't be read. `due` has the keys of the last one
// that could, and those that were stated since.
fn grade_section(
  section: Section,
  take reading: Reading,
  before: Node?,
  due: [Int],
  course: Course,
) -> Graded {
  proved require if before is some(previous) {
    every key in due { holds(previous, key) }
  }

  spec lacks_due_key = result.reading is :clear(drawn)
    and any key in due { not holds(drawn.tree, key) }
  claim result.section == section and result.correction is none
  claim result.reading == old reading
  claim result.verdict
    == verdict_due(section.heading, before, tree_in(result.reading), lacks_due_key, course)
  claim (result.verdict is :mistake) == not result.mistakes.is_empty()
  claim if result.verdict is :correct { may_pass(section.heading, result.reading, before, course) }
  claim if lacks_its_key(result) { result.verdict is :mistake }
  claim if result.reading is not :clear(_) {
    result.verdict is :drawing_problem and result.mistakes.is_empty()
  }

  after = reading.tree()
    else return Graded { section, reading, mistakes: [], verdict: :drawing_problem }

  mistakes = match (section.heading, before) {
    (:insert(some(key)), some(previous)) => step.mistakes(previous, key, after, course)
    (:insert(stated), _) => step.mistakes_alone(due, stated, after, course)
    (:start, _) => step.tree_mistakes(after, course)
  }

  has_sound_basis = before is some(previous) and shape.flaws(previous, course).is_empty()
  verdict: Verdict = if not mistakes.is_empty() {
    :mistake
  } else {
    match section.heading {
      :start => :correct
      :insert(none) => :drawing_problem
      :insert(some(_)) => if has_sound_basis { :correct } else { :partly_checked }
    }
  }

  Graded { section, reading, mistakes, verdict }
}

fn correction_for(graded: Graded, before: Node?, course: Course) -> Insertion? {
  :insert(some(key)) = graded.section.heading else return none
  step.correct_next(try before, key, graded.reading.tree() else tree.empty(), course)
}

// `right` is a run of correct steps, and `smudged` is that run with some drawings unreadable.
spec fn is_smudged_copy(smudged: [Graded], right: [Graded]) -> Bool {
  smudged.size == right.size and every at in 0..right.size {
    right[at].verdict is :correct
      and smudged[at].section.heading == right[at].section.heading
      and (smudged[at].reading is not :clear(_)
        or tree_in(smudged[at].reading) == tree_in(right[at].reading))
  }
}

pub proof fn smudges_earn_no_mistake(
  smudged: Str,
  right: Str,
  course: Course,
  assigned: Drawing?,
  at: Int,
) {
  require is_smudged_copy(grade(smudged, course, assigned), grade(right, course, assigned))
  require 0 <= at < grade(smudged, course, assigned).size
  claim grade(smudged, course, assigned)[at].verdict is not :mistake

  due_keys_are_kept(
    grade(smudged, course, assigned),
    grade(right, course, assigned),
    course,
    assigned,
    at,
  )
}

proof fn due_keys_are_kept(
  smudged: [Graded],
  right: [Graded],
  course: Course,
  assigned: Drawing?,
  at: Int,
) {
  require is_smudged_copy(smudged, right), 0 <= at < right.size
  require every each in 0..right.size { passes_rightly(right, each, course, assigned) }
  require every each in 1..right.size { right[each].section.heading is not :start }
  claim every key: Int {
    if is_due(smudged[..at], key) {
      right[at].reading is :clear(drawn) and holds(drawn.tree, key)
    }
  }

  if at > 0 { due_keys_are_kept(smudged, right, course, assigned, at - 1) }
}
