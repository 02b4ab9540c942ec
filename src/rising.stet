// Finds the longest rising run in a list, in n log n steps. A run may skip items.

// `run` has rising positions in `values`, and the values there rise too.
pub spec fn is_run(run: [Int], values: [Int?]) -> Bool {
  (every at in run { 0 <= at < values.size and values[at] is not none })
    and every later in 1..run.size { rises(values, run[later - 1], run[later]) }
}

pub spec fn rises(values: [Int?], from: Int, to: Int) -> Bool {
  0 <= from < to < values.size
    and values[from] is some(low)
    and values[to] is some(high)
    and low < high
}

// Of several runs that are equally long, this gives the earliest.
pub fn longest_run(values: [Int?]) -> List<Int> {
  lengths = run_lengths(values)
  longest = lengths.max() else 0

  // Of the items that begin runs of one length, an earlier one is never lower. So if any of them
  // can come next in the run, the first can.
  var run = List<Int>()
  for at, length in lengths {
    if length > 0 and length == longest - run.size { run.push(at) }
  }

  run
}

// For each item, the length of the longest run that begins with it.
fn run_lengths(values: [Int?]) -> List<Int> {
  // `highest[n]` is the highest value so far that begins a run with n more items, so these fall.
  var lengths = List.filled(values.size, 0), highest = List<Int>()
  for at, item in reverse values {
    value = item else continue
    rest = highest.partition_point(first => first > value)
    if rest == highest.size { highest.push(value) } else { highest[rest] = value }
    lengths[at] = rest + 1
  }

  lengths
}
