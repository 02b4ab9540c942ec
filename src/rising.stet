// Finds the longest rising run in a list, in n log n steps. A run may skip items.

part proofs/rising

// `run` has rising positions in `values`, and the values there rise too.
pub spec fn is_run(run: [Int], values: [Int?]) -> Bool {
  (every at in run { 0 <= at < values.size and values[at] is not none })
    and every later in 1..run.size { rises(values, run[later - 1], run[later]) }
}

pub spec fn rises(values: [Int?], from: Int, to: Int) -> Bool {
  0 <= from < to < values.size
    and values[from] is some(low)
    and values[to] is some(high)
    and low < high
}

// No run is longer, and no run that's as long has any of its items earlier.
pub spec fn is_best_run(run: [Int], values: [Int?]) -> Bool {
  is_run(run, values) and every other: [Int] {
    if is_run(other, values) { is_as_good(run, other) }
  }
}

pub spec fn is_as_good(run: [Int], other: [Int]) -> Bool {
  other.size < run.size
    or (other.size == run.size and every at in 0..run.size { run[at] <= other[at] })
}

pub fn longest_run(values: [Int?]) -> List<Int> {
  claim is_best_run(result, values)

  lengths = run_lengths(values)
  longest = lengths.max() else 0

  // Of the items that begin runs of one length, an earlier one is never lower. So if any of them
  // can come next in the run, the first can.
  var run = List<Int>()
  for at, length in lengths {
    invariant is_run(run, values) and run.size <= longest and next_free(run, run.size) <= at
    invariant takes_earliest(run, lengths, longest)
    invariant every passed in next_free(run, run.size)..at {
      run.size == longest or lengths[passed] != longest - run.size
    }

    invariant run.size == longest or any next in at..lengths.size {
      lengths[next] == longest - run.size
        and (run.is_empty() or rises(values, run[run.size - 1], next))
    }

    if length > 0 and length == longest - run.size { run.push(at) }
  }

  prove every other: [Int] {
    if is_run(other, values) { is_as_good(run, other) }
  } by {
    earliest_is_best(run, other, values, lengths)
  }

  run
}

// For each item, the length of the longest run that begins with it.
fn run_lengths(values: [Int?]) -> List<Int> {
  claim are_run_lengths(result, values, 0)

  // `highest[n]` is the highest value so far that begins a run with n more items, so these fall.
  var lengths = List.filled(values.size, 0), highest = List<Int>()
  for at, item in reverse values {
    invariant every n in 0..highest.size, fewer in 0..n { highest[fewer] > highest[n] }
    invariant every done in at..values.size {
      if values[done] is some(first) {
        lengths[done] <= highest.size and first <= highest[lengths[done] - 1]
      }
    }

    invariant every n in 0..highest.size {
      any done in at..values.size { values[done] == highest[n] and lengths[done] == n + 1 }
    }

    value = item else continue
    rest = highest.partition_point(first => first > value)
    if rest == highest.size { highest.push(value) } else { highest[rest] = value }
    lengths[at] = rest + 1
  }

  lengths
}
