// Matches a student's steps to the assigned keys, by their stated keys alone.
import ./rising

// What became of an assigned key. `step` is a position among the steps, from 0.
pub type Standing = matched(step: Int) | out_of_order(step: Int) | missing

// There's a standing for each assigned key. `extra` has the steps that are no key's own.
pub data Matching { standings: List<Standing>, extra: List<Int> }

fn Standing.own_step(self) -> Int? {
  match self {
    :matched(step) | :out_of_order(step) => step
    :missing => none
  }
}

// No key is assigned twice, so a matching is a rising run of places in the assignment.
pub fn match_steps(keys: [Int], stated: [Int?]) -> Matching {
  places = places_in(keys, stated)
  var standings = List.filled(keys.size, Standing.missing), extra = List<Int>()
  for step in rising.longest_run(places) {
    standings[places[step] else panic("a run has only assigned keys")] = :matched(step)
  }

  for step, place in places {
    if place is some(at) and standings[at] is :missing { standings[at] = :out_of_order(step) }
    is_own = place is some(at) and standings[at].own_step() == step
    if not is_own { extra.push(step) }
  }

  Matching { standings, extra }
}

// Where each step's key is in the assignment.
fn places_in(keys: [Int], stated: [Int?]) -> List<Int?> {
  var place_of = Map<Int, Int>()
  for at, key in keys { place_of[key] = at }
  stated.map(key => if key is some(given) { place_of.get(given) } else { none })
}
