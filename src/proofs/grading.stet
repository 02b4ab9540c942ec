// Why making some drawings of a correct file unreadable never earns a mistake.
part of grading

// `right` is a run of correct steps, and `smudged` is that run with some drawings unreadable.
spec fn is_smudged_copy(smudged: [Graded], right: [Graded]) -> Bool {
  smudged.size == right.size and every at in 0..right.size {
    right[at].verdict is :correct
      and smudged[at].section.heading == right[at].section.heading
      and (smudged[at].reading is not :clear(_)
        or tree_in(smudged[at].reading) == tree_in(right[at].reading))
  }
}

pub proof fn smudges_earn_no_mistake(
  smudged: Str,
  right: Str,
  course: Course,
  assigned: Drawing?,
  at: Int,
) {
  require is_smudged_copy(grade(smudged, course, assigned), grade(right, course, assigned))
  require 0 <= at < grade(smudged, course, assigned).size
  claim grade(smudged, course, assigned)[at].verdict is not :mistake

  due_keys_are_kept(
    grade(smudged, course, assigned),
    grade(right, course, assigned),
    course,
    assigned,
    at,
  )
}

proof fn due_keys_are_kept(
  smudged: [Graded],
  right: [Graded],
  course: Course,
  assigned: Drawing?,
  at: Int,
) {
  require is_smudged_copy(smudged, right), 0 <= at < right.size
  require every each in 0..right.size { passes_rightly(right, each, course, assigned) }
  require every each in 1..right.size { right[each].section.heading is not :start }
  claim every key: Int {
    if is_due(smudged[..at], key) {
      right[at].reading is :clear(drawn) and holds(drawn.tree, key)
    }
  }

  if at > 0 { due_keys_are_kept(smudged, right, course, assigned, at - 1) }
}
