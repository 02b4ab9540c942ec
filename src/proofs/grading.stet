// Why the verdicts still stand once corrections are offered, and why making some drawings of a
// correct file unreadable never earns a mistake.
part of grading

spec fn is_judged_rightly(results: [Graded], at: Int, course: Course, assigned: Drawing?) -> Bool {
  has_verdict_due(results, at, course, assigned)
    and passes_rightly(results, at, course, assigned)
    and if lacks_its_key(results[at]) or lacks_a_due_key(results, at) {
      results[at].verdict is :mistake
    } else {
      true
    }
}

spec fn differ_only_in_corrections(results: [Graded], judged: [Graded]) -> Bool {
  results.size == judged.size and every at in 0..judged.size {
    results[at].section == judged[at].section
      and results[at].reading == judged[at].reading
      and results[at].mistakes == judged[at].mistakes
      and results[at].verdict == judged[at].verdict
  }
}

proof fn corrections_change_no_verdict(
  results: [Graded],
  judged: [Graded],
  course: Course,
  assigned: Drawing?,
) {
  require differ_only_in_corrections(results, judged)
  require every at in 0..judged.size { is_judged_rightly(judged, at, course, assigned) }
  claim every at in 0..results.size { is_judged_rightly(results, at, course, assigned) } by {
    same_keys_are_due(results, judged, at)
  }

  claim every at in 0..results.size {
    is_owed_correction(results, at, course) == is_owed_correction(judged, at, course)
  }
}

proof fn same_keys_are_due(results: [Graded], judged: [Graded], at: Int) {
  require differ_only_in_corrections(results, judged), 0 <= at <= judged.size
  claim every key: Int { is_due(results[..at], key) == is_due(judged[..at], key) }

  if at > 0 { same_keys_are_due(results, judged, at - 1) }
}

// `right` is a run of correct steps, and `smudged` is that run with some drawings unreadable.
spec fn is_smudged_copy(smudged: [Graded], right: [Graded]) -> Bool {
  smudged.size == right.size and every at in 0..right.size {
    right[at].verdict is :correct
      and smudged[at].section.heading == right[at].section.heading
      and (smudged[at].reading is not :clear(_)
        or tree_in(smudged[at].reading) == tree_in(right[at].reading))
  }
}

pub proof fn smudges_earn_no_mistake(
  smudged: Str,
  right: Str,
  course: Course,
  assigned: Drawing?,
  at: Int,
) {
  require is_smudged_copy(grade(smudged, course, assigned), grade(right, course, assigned))
  require 0 <= at < grade(smudged, course, assigned).size
  claim grade(smudged, course, assigned)[at].verdict is not :mistake

  due_keys_are_kept(
    grade(smudged, course, assigned),
    grade(right, course, assigned),
    course,
    assigned,
    at,
  )
}

proof fn due_keys_are_kept(
  smudged: [Graded],
  right: [Graded],
  course: Course,
  assigned: Drawing?,
  at: Int,
) {
  require is_smudged_copy(smudged, right), 0 <= at < right.size
  require every each in 0..right.size { passes_rightly(right, each, course, assigned) }
  require every each in 1..right.size { right[each].section.heading is not :start }
  claim every key: Int {
    if is_due(smudged[..at], key) {
      right[at].reading is :clear(drawn) and holds(drawn.tree, key)
    }
  }

  if at > 0 { due_keys_are_kept(smudged, right, course, assigned, at - 1) }
}
