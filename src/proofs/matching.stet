// Why nothing is left unmatched exactly when the steps state the assigned keys.
part of matching

proof fn perfect_means_as_set(
  found: Matching,
  run: [Int],
  places: [Int?],
  keys: [Int],
  stated: [Int?],
) {
  require are_distinct(keys), are_places(places, keys, stated), is_best_run(run, places)
  require follows_run(found.standings, run, keys, stated), has_just_the_rest(found, stated.size)
  claim is_perfect(found)
    == (stated.size == keys.size and every at, key in keys { stated[at] == some(key) })

  rises_throughout(run, places)

  // If the places rise, and each key has one, then none can be skipped.
  if is_perfect(found) {
    prove every step in 0..stated.size, earlier in 0..step { rising.rises(places, earlier, step) }
    prove every step in 0..stated.size { places[step] == some(step) }
  }

  // All the steps make a run, so the best run has them all.
  if stated.size == keys.size and every at, key in keys { stated[at] == some(key) } {
    prove is_run(range_list(0, stated.size), places)
    prove every n in 0..run.size { run[n] >= n }
    prove run.size == stated.size
    prove every n in 0..run.size { run[n] == n }
    prove every at in 0..keys.size { run[at] == at and found.standings[at] == :matched(at) }
    prove every step in 0..stated.size { found.standings[step].own_step() == some(step) }
    prove found.extra.is_empty() or not found.extra.has(found.extra[0])
  }
}
