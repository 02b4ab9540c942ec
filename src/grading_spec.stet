// Which verdict and correction each drawing is due, in the terms that grading's claims use. None of
// this is built into the program.
part of grading

// The one verdict that a drawing can get. A tree is none if its drawing couldn't be read.
spec fn verdict_due(
  heading: Heading,
  before: Node?,
  after: Node?,
  lacks_due_key: Bool,
  course: Course,
) -> Verdict {
  drawn = after else return :drawing_problem
  if heading is :insert(some(key)) and before is some(previous) {
    if is_btree(previous, course) {
      return if is_allowed(previous, key, drawn, course) { :correct } else { :mistake }
    }

    if holds(previous, key) or not adds_just(previous, key, drawn) { return :mistake }
  }

  if not is_btree(drawn, course) { return :mistake }

  match heading {
    :start => :correct
    :insert(_) if lacks_due_key => :mistake
    :insert(none) => :drawing_problem
    :insert(some(key)) => if holds(drawn, key) { :partly_checked } else { :mistake }
  }
}

spec fn has_verdict_due(results: [Graded], at: Int, course: Course, assigned: Drawing?) -> Bool {
  graded = results[at]
  heading = graded.section.heading
  drawn = tree_in(graded.reading)
  due: Verdict = if at == 0 and is_other_tree(drawn, assigned) {
    :mistake
  } else if verdict_due(heading, basis(results, at, assigned), drawn, false, course) is :correct
      and is_after_unreadable_start(results, at) {
    :correct
  } else {
    verdict_due(heading, tree_before(results, at), drawn, lacks_a_due_key(results, at), course)
  }

  graded.verdict == due and (graded.verdict is :mistake) == not graded.mistakes.is_empty()
}

spec fn is_other_tree(drawn: Node?, assigned: Drawing?) -> Bool {
  drawn is some(root) and assigned is some(start) and root != start.tree
}

spec fn is_after_unreadable_start(results: [Graded], at: Int) -> Bool {
  at == 1 and results[0].reading is not :clear(_)
}

// The tree that a correct step follows from.
spec fn basis(results: [Graded], at: Int, assigned: Drawing?) -> Node? {
  if is_after_unreadable_start(results, at) and assigned is some(start) { return start.tree }

  tree_before(results, at)
}

// What has to be true of a drawing that's called correct.
spec fn may_pass(heading: Heading, reading: Reading, before: Node?, course: Course) -> Bool {
  reading is :clear(drawn) and is_btree(drawn.tree, course) and match heading {
    :start => true
    :insert(stated) => stated is some(key)
      and before is some(previous)
      and not holds(previous, key)
      and adds_just(previous, key, drawn.tree)
  }
}

spec fn passes_rightly(results: [Graded], at: Int, course: Course, assigned: Drawing?) -> Bool {
  if results[at].verdict is :correct {
    may_pass(results[at].section.heading, results[at].reading, basis(results, at, assigned), course)
  } else {
    true
  }
}

spec fn lacks_its_key(graded: Graded) -> Bool {
  graded.section.heading is :insert(some(key))
    and graded.reading is :clear(drawn)
    and not holds(drawn.tree, key)
}

// The keys of the last readable drawing among `earlier`, and those that were stated after it.
spec fn is_due(earlier: [Graded], key: Int) -> Bool {
  last = earlier.last() else return false
  if last.reading is :clear(drawn) { return holds(drawn.tree, key) }

  last.section.heading == :insert(some(key)) or is_due(earlier[..earlier.size - 1], key)
}

spec fn lacks_a_due_key(results: [Graded], at: Int) -> Bool {
  results[at].reading is :clear(drawn)
    and any key: Int { is_due(results[..at], key) and not holds(drawn.tree, key) }
}

spec fn is_corrected_rightly(results: [Graded], at: Int, course: Course) -> Bool {
  correction = results[at].correction else return true
  results[at].section.heading is :insert(some(key))
    and tree_before(results, at) is some(previous)
    and is_btree(correction.tree, course)
    and adds_just(previous, key, correction.tree)
    and if holds(previous, key) {
      correction.tree == previous
    } else {
      is_allowed(previous, key, correction.tree, course)
        and verdict_due(results[at].section.heading, previous, correction.tree, false, course)
          is :correct
    }
}

// A faulty step with a stated key, and a B-tree to insert it into.
spec fn is_correctable(results: [Graded], at: Int, course: Course) -> Bool {
  results[at].verdict is :mistake | :drawing_problem
    and results[at].section.heading is :insert(some(_))
    and tree_before(results, at) is some(previous)
    and is_btree(previous, course)
}

// The first such step is owed a correction, and so is the first that's a mistake.
spec fn is_owed_correction(results: [Graded], at: Int, course: Course) -> Bool {
  is_correctable(results, at, course) and every earlier in 0..at {
    if is_correctable(results, earlier, course) {
      results[earlier].verdict is :drawing_problem and results[at].verdict is :mistake
    }
  }
}

spec fn tree_before(results: [Graded], at: Int) -> Node? {
  if at > 0 { tree_in(results[at - 1].reading) } else { none }
}

spec fn tree_in(reading: Reading) -> Node? {
  if reading is :clear(drawn) { drawn.tree } else { none }
}
