// Why nothing is left unmatched exactly when the steps state the assigned keys.
part of matching

proof fn perfect_means_as_set(
  found: Matching,
  run: [Int],
  places: [Int?],
  keys: [Int],
  stated: [Int?],
) {
  require are_distinct(keys), are_places(places, keys, stated), is_best_run(run, places)
  require follows_run(found.standings, run, keys, stated), has_just_the_rest(found, stated.size)
  claim is_perfect(found)
    == (stated.size == keys.size and every at, key in keys { stated[at] == some(key) })

  rises_throughout(run, places)
  if is_perfect(found) {
    prove every step in 0..stated.size { run.has(step) } by {
      prove not found.extra.has(step)
      prove any at in 0..keys.size { found.standings[at] == :matched(step) }
    }

    prove every step in 0..stated.size, earlier in 0..step { rising.rises(places, earlier, step) }
    prove every at in 0..keys.size {
      found.standings[at] is :matched(step) and places[step] == some(at)
    }

    prove every step in 0..stated.size { places[step] == some(step) } by {
      is_in_place(places, keys.size, step)
    }

    prove found.standings.last() is none or found.standings[keys.size - 1] is :matched(_)
    prove stated.size == 0 or places[stated.size - 1] == some(stated.size - 1)
  }

  if stated.size == keys.size and every at, key in keys { stated[at] == some(key) } {
    prove every step in 0..stated.size { places[step] == some(step) }
    prove is_run(range_list(0, stated.size), places)
    prove every n in 0..run.size { run[n] >= n } by { is_no_earlier(run, places, n) }
    prove run.size == 0 or run[run.size - 1] >= run.size - 1
    prove run.size == stated.size
    prove every n in 0..run.size { run[n] == n }
    prove every at in 0..keys.size { run[at] == at and found.standings[at] == :matched(at) }
    prove every step in 0..stated.size { found.standings[step].own_step() == some(step) }
    prove found.extra.is_empty() or not found.extra.has(found.extra[0])
  }
}

// If the places rise, and each of the keys has one, then none can be skipped.
proof fn is_in_place(places: [Int?], key_count: Int, step: Int) {
  require 0 <= step < places.size
  require every place in places { place is some(at) and 0 <= at < key_count }
  require every later in 0..places.size, earlier in 0..later {
    rising.rises(places, earlier, later)
  }

  require every at in 0..key_count { places.has(some(at)) }
  claim places[step] == some(step)

  if step > 0 { is_in_place(places, key_count, step - 1) }
  prove places[step] is some(at) and at >= step
  prove places.has(some(step))
}

proof fn is_no_earlier(run: [Int], places: [Int?], n: Int) {
  require is_run(run, places), 0 <= n < run.size
  claim run[n] >= n

  if n > 0 { is_no_earlier(run, places, n - 1) }
}
