// Puts each finding into words, with the places in the drawing that it's about.
import ./course { Course }
import ./drawing { Drawing }
import ./grading { Graded }
import ./insertion { Insertion, Split }
import ./problems { Span }
import ./shape { Flaw }
import ./step { Mistake }
import ./tree { box_text }

pub table Kind    | label: Str        | mark: Char {
  drawing_problem | "Drawing problem" | '?'
  mistake         | "Mistake"         | '^'
}

pub data Note { kind: Kind, spans: List<Span>, text: Text }

pub fn about(graded: Graded, course: Course) -> List<Note> {
  var notes = List<Note>()
  if graded.section.heading is :insert(none) {
    notes.push(drawing_note([], "the heading needs one whole number after \"insert\""))
  }

  match graded.reading {
    :blank => notes.push(drawing_note([], "this step has no drawing"))
    :unclear(problems) => for problem in problems.sorted_by(
      each => (each.span.row, each.span.column)
    ) {
      notes.push(drawing_note([problem.span], problem.trouble.message))
    }
    :clear(drawn) => {
      places = drawn.key_spans()
      for mistake in graded.mistakes { notes.push(mistake_note(mistake, drawn, places, course)) }
    }
  }

  notes
}

fn drawing_note(take spans: List<Span>, text: Str) -> Note {
  Note { kind: :drawing_problem, spans, text }
}

fn note(take spans: List<Span>, take text: Text) -> Note { Note { kind: :mistake, spans, text } }

fn mistake_note(mistake: Mistake, drawn: Drawing, places: Map<Int, Span>, course: Course) -> Note {
  match mistake {
    :flaw(flaw) => flaw_note(flaw, drawn, course)
    :already_there(key) => note([], "{key} is in the tree already, so it can't be added")
    :not_added(key) => note([], "{key} was to be inserted, but it isn't here")
    :lost(key) => note([], "{key} was in the previous tree, but it's gone")
    :overdue(key) => note([], "{key} should be in the tree by now, but it isn't")
    :extra(key) => note(
      [places.get(key) else panic("an extra key is in the drawing")],
      "{key} wasn't in the previous tree, and isn't the key to insert",
    )
    :wrong_splits(closest) => note(
      drawn.tree.boxes_not_in(closest.tree).map(route => drawn.box_at(route).span),
      "the keys are right, but the course's rules don't give this tree. {explain(closest, course).join(" ")}",
    )
    :wrong_start => note([], "this isn't the assigned starting tree")
  }
}

fn flaw_note(flaw: Flaw, drawn: Drawing, course: Course) -> Note {
  box = drawn.box_at(flaw.route)
  keys = box.keys
  count = keys.size.with_noun("key", "keys")
  match flaw.defect {
    :unsorted(at) => note(
      [keys[at].span],
      "{keys[at].value} comes after {keys[at - 1].value}, so it has to be greater",
    )
    :too_small(at, bound) => note(
      [keys[at].span],
      "{keys[at].value} hangs to the right of {bound}, so it has to be greater",
    )
    :too_large(at, bound) => note(
      [keys[at].span],
      "{keys[at].value} hangs to the left of {bound}, so it has to be smaller",
    )
    :overfull => note([box.span], "this box has {count}, but can hold at most {course.max_keys}")
    :underfull(least) => note([box.span], "this box has {count}, but needs at least {least}")
    :wrong_child_count => note(
      [box.span],
      "this box has {count}, so it needs {(keys.size + 1).with_noun("line", "lines")} down, one from each gap",
    )
    :uneven_leaf(first_depth) => note(
      [box.span],
      "this leaf is at depth {flaw.route.size}, but the leftmost leaf is at depth {first_depth}",
    )
  }
}

// One sentence for each split of an insertion.
pub fn explain(insertion: Insertion, course: Course) -> List<Text> {
  if insertion.splits.is_empty() { return ["No box splits."] }

  insertion.splits.map(split => explain_split(split, course))
}

fn explain_split(split: Split, course: Course) -> Text {
  cuts = course.cuts(split.keys.size)
  raised = split.keys[split.cut]
  others = split.keys[cuts.first..cuts.last + 1].filter(key => key != raised).map(key => "{key}")
  aside = if others.is_empty() { "" } else { " (or {others.join(" or ")})" }
  "{box_text(split.keys)} splits, and {raised}{aside} moves up."
}
