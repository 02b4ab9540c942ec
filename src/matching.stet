// Matches a student's steps to the assigned keys, by their stated keys alone.
import ./rising { is_best_run, is_run, rises_throughout }

part proofs/matching

// What became of an assigned key. `step` is a position among the steps, from 0.
pub type Standing = matched(step: Int) | out_of_order(step: Int) | missing

// There's a standing for each assigned key. `extra` has the steps that are no key's own.
pub data Matching { standings: List<Standing>, extra: List<Int> }

fn Standing.own_step(self) -> Int? {
  match self {
    :matched(step) | :out_of_order(step) => step
    :missing => none
  }
}

pub spec fn are_distinct(keys: [Int]) -> Bool {
  every at in 0..keys.size, earlier in 0..at { keys[earlier] != keys[at] }
}

// `places` says where each step's key is in the assignment.
spec fn are_places(places: [Int?], keys: [Int], stated: [Int?]) -> Bool {
  places.size == stated.size and every step in 0..stated.size {
    (if places[step] is some(at) { 0 <= at < keys.size }) and every at in 0..keys.size {
      (places[step] == some(at)) == (stated[step] == some(keys[at]))
    }
  }
}

// The matched steps are those of `run`. Any other key has the first step that states it, if one
// does.
spec fn follows_run(standings: [Standing], run: [Int], keys: [Int], stated: [Int?]) -> Bool {
  standings.size == keys.size and every at, key in keys {
    match standings[at] {
      :matched(step) => run.has(step) and 0 <= step < stated.size and stated[step] == some(key)
      :out_of_order(step) => 0 <= step < stated.size
        and stated[step] == some(key)
        and (every earlier in 0..step { stated[earlier] != some(key) })
        and every other in run { stated.get(other) != some(some(key)) }
      :missing => not stated.has(some(key))
    }
  }
}

spec fn has_just_the_rest(found: Matching, step_count: Int) -> Bool {
  every step: Int {
    found.extra.has(step)
      == (0 <= step < step_count
        and every standing in found.standings { standing.own_step() != some(step) })
  }
}

pub spec fn is_perfect(found: Matching) -> Bool {
  found.extra.is_empty() and every standing in found.standings { standing is :matched(_) }
}

// No key is assigned twice, so a matching is a rising run of places in the assignment.
pub fn match_steps(keys: [Int], stated: [Int?]) -> Matching {
  proved require are_distinct(keys)
  claim result.standings.size == keys.size
  claim any run: [Int] {
    is_best_run(run, places_in(keys, stated)) and follows_run(result.standings, run, keys, stated)
  }

  claim has_just_the_rest(result, stated.size)

  // Nobody who did just what was set is told otherwise, and nobody else gets by.
  claim is_perfect(result)
    == (stated.size == keys.size and every at, key in keys { stated[at] == some(key) })

  places = places_in(keys, stated)
  run = rising.longest_run(places)
  proof rises_throughout(run, places)
  var standings = List.filled(keys.size, Standing.missing), extra = List<Int>()
  for done, step in run {
    invariant every n in 0..done {
      places[run[n]] is some(at) and standings[at] == :matched(run[n])
    }

    standings[places[step] else panic("a run has only assigned keys")] = :matched(step)
  }

  for step, place in places {
    invariant every own in run { places[own] is some(at) and standings[at] == :matched(own) }
    invariant every at, standing in standings {
      match standing {
        :matched(own) => run.has(own) and places[own] == some(at)
        :out_of_order(own) => 0 <= own < step
          and places[own] == some(at)
          and every earlier in 0..own { places[earlier] != some(at) }
        :missing => every earlier in 0..step { places[earlier] != some(at) }
      }
    }

    invariant every other: Int {
      extra.has(other)
        == (0 <= other < step
          and not (places[other] is some(at) and standings[at].own_step() == some(other)))
    }

    if place is some(at) and standings[at] is :missing { standings[at] = :out_of_order(step) }
    is_own = place is some(at) and standings[at].own_step() == step
    if not is_own { extra.push(step) }
  }

  found = Matching { standings, extra }
  proof perfect_means_as_set(found, run, places, keys, stated)
  found
}

// Where each step's key is in the assignment.
fn places_in(keys: [Int], stated: [Int?]) -> List<Int?> {
  claim if are_distinct(keys) { are_places(result, keys, stated) }

  var place_of = Map<Int, Int>()
  for at, key in keys {
    invariant every other, place in place_of { 0 <= place < at and keys[place] == other }

    place_of[key] = at
  }

  stated.map(key => if key is some(given) { place_of.get(given) } else { none })
}
