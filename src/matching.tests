import random

test "as many steps as possible are matched, and then the earliest" {
  expect match_steps([1, 2, 3, 4, 5], [5, 1, 3, 2, 9]) == Matching {
    standings: [:matched(1), :out_of_order(3), :matched(2), :missing, :out_of_order(0)],
    extra: [4],
  }

  expect match_steps([1, 2], [2, 1]).standings == [:out_of_order(1), :matched(0)]
}

test "a key has one step of its own, and any others are extra" {
  expect match_steps([1, 2], [2, 1, 1, none, 2])
    == Matching { standings: [:matched(1), :matched(4)], extra: [0, 2, 3] }
  expect match_steps([1, 2, 3], [3, 3, 1, 2])
    == Matching { standings: [:matched(2), :matched(3), :out_of_order(0)], extra: [1] }
}

test "with no steps, every key is missing" {
  expect match_steps([7, 8], []) == Matching { standings: [:missing, :missing], extra: [] }
}

// Every way to match the steps from `first` on, as (step, key) pairs.
fn all_matchings(keys: [Int], stated: [Int?], first: Int) -> List<List<(Int, Int)>> {
  var found: List<List<(Int, Int)>> = [[]]
  for step in first..stated.size {
    for at, key in keys {
      if stated[step] != key { continue }

      for rest in all_matchings(keys[at + 1..], stated, step + 1) {
        found.push([(step, key)] + rest)
      }
    }
  }

  found
}

// A slow model, which tries every matching. The largest wins, and then the one with the earliest
// steps.
fn model_matching(keys: [Int], stated: [Int?]) -> Matching {
  best = all_matchings(keys, stated, 0).min_by(pairs => (-pairs.size, pairs.map(pair => pair.0)))
    else panic("the empty matching is always there")
  var standings = List<Standing>(), extra = List.filled_by(stated.size, step => step)
  for key in keys {
    if best.first_where(pair => pair.1 == key) is some(pair) {
      standings.push(:matched(pair.0))
      extra.retain(step => step != pair.0)
    } else if stated.find_where(given => given == key) is some(first) {
      standings.push(:out_of_order(first))
      extra.retain(step => step != first)
    } else {
      standings.push(:missing)
    }
  }

  Matching { standings, extra }
}

test "the matching is the one that a search of them all finds" (seed: u64) {
  var rng = random.new(seed), keys = List.filled_by(8, key => key)
  for _ in 0..20 {
    rng.shuffle(edit keys)
    assigned = keys[..rng.between(1, 7)]
    stated: List<Int?> = List.filled_by(rng.below(13), _ => {
      if rng.below(8) == 0 { none } else { some(rng.below(8)) }
    })

    expect match_steps(assigned, stated) == model_matching(assigned, stated)
  }
}
