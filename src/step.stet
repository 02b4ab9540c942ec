// Compares two successive trees with the insertion that's claimed between them.
import ./allowed { allowed_is_sound, is_allowed }
import ./course { Course }
import ./definition { adds_just, holds, is_btree }
import ./insertion { Insertion }
import ./shape { Flaw }
import ./tree { Node }

pub type Mistake =
  | flaw(Flaw)
  | already_there(key: Int)
  | not_added(key: Int)
  | lost(key: Int)
  | overdue(key: Int)  // An earlier drawing or heading has this key.
  | extra(key: Int)
  | wrong_splits(closest: Insertion)  // The tree is sound, but the insertion doesn't lead to it.
  | wrong_start                       // The starting tree isn't the assigned one.

pub fn tree_mistakes(drawn: Node, course: Course) -> List<Mistake> {
  claim result.is_empty() == is_btree(drawn, course)

  shape.flaws(drawn, course).map(flaw => Mistake.flaw(flaw))
}

// What can be told of a drawing without both a stated key and the tree before it. `due` has the
// earlier keys that it's known to need.
pub fn mistakes_alone(due: [Int], stated: Int?, after: Node, course: Course) -> List<Mistake> {
  claim result.is_empty()
    == (is_btree(after, course)
      and (if stated is some(key) { holds(after, key) } else { true })
      and every key in due { holds(after, key) })

  has = Set.of(after.all_keys())
  var found = tree_mistakes(after, course)
  if stated is some(key) and not has.has(key) { found.push(:not_added(key)) }
  overdue = Set.of(due).keys().filter(key => not has.has(key) and stated != key)
  found + overdue.sorted().map(key => Mistake.overdue(key))
}

// If `before` isn't a B-tree, no splits follow from it, so those aren't checked.
pub fn mistakes(before: Node, key: Int, after: Node, course: Course) -> List<Mistake> {
  spec is_plausible =
    is_btree(after, course) and not holds(before, key) and adds_just(before, key, after)
  claim if result.is_empty() { is_plausible }
  claim if is_btree(before, course) {
    result.is_empty() == is_allowed(before, key, after, course)
  } else {
    result.is_empty() == is_plausible
  }

  claim if is_plausible {
    every mistake in result { mistake is :wrong_splits(_) }
  }

  prove if is_btree(before, course) and is_allowed(before, key, after, course) { is_plausible } by {
    allowed_is_sound(before, key, after, course)
  }

  var found = tree_mistakes(after, course) + key_mistakes(before.all_keys(), key, after.all_keys())
  if found.is_empty() and correct_next(before, key, after, course) is some(closest) {
    if closest.tree != after { found.push(:wrong_splits(closest)) }
  }

  found
}

fn key_mistakes(before: [Int], key: Int, after: [Int]) -> List<Mistake> {
  claim result.is_empty()
    == (not before.has(key)
      and every other: Int { after.has(other) == (before.has(other) or other == key) })

  had = Set.of(before)
  has = Set.of(after)
  var found = List<Mistake>()
  if had.has(key) { found.push(:already_there(key)) }
  if not has.has(key) and not had.has(key) { found.push(:not_added(key)) }
  lost = had.keys().filter(other => not has.has(other))
  extra = has.keys().filter(other => not had.has(other) and other != key)
  found
    + lost.sorted().map(other => Mistake.lost(other))
    + extra.sorted().map(other => Mistake.extra(other))
}

// A tree that may follow `before`, with the choices of `drawn` where those are allowed. There's
// none if `before` isn't a B-tree.
pub fn correct_next(before: Node, key: Int, drawn: Node, course: Course) -> Insertion? {
  claim (result is not none) == is_btree(before, course)
  claim if result is some(next) {
    is_btree(next.tree, course) and adds_just(before, key, next.tree)
  }

  claim if result is some(next) {
    if holds(before, key) {
      next.tree == before
    } else {
      is_allowed(before, key, next.tree, course)
    }
  }

  claim if result is some(next) and is_allowed(before, key, drawn, course) { next.tree == drawn }

  if not shape.flaws(before, course).is_empty() { return none }
  if before.all_keys().has(key) { return Insertion { tree: before, splits: [] } }

  insertion.closest_to(drawn, before, key, course)
}
