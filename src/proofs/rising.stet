// Why the run that's found is the longest, and the earliest.
part of rising

// From `first` on, each of `lengths` is that of the longest run that begins there.
spec fn are_run_lengths(lengths: [Int], values: [Int?], first: Int) -> Bool {
  lengths.size == values.size
    and first >= 0
    and (every at in first..values.size {
      if values[at] is none { lengths[at] == 0 } else { lengths[at] >= 1 }
    })
    and (every at in first..values.size, next in first..values.size {
      if rises(values, at, next) { lengths[at] > lengths[next] }
    })
    and every at in first..values.size {
      lengths[at] <= 1 or any next in first..values.size {
        rises(values, at, next) and lengths[next] == lengths[at] - 1
      }
    }
}

// The position just past the first `count` items of a run.
spec fn next_free(run: [Int], count: Int) -> Int {
  if 0 < count <= run.size { run[count - 1] + 1 } else { 0 }
}

// Each item of `run` is the first, after the one before it, to begin a run of the length that's
// left.
spec fn takes_earliest(run: [Int], lengths: [Int], longest: Int) -> Bool {
  every n in 0..run.size {
    0 <= run[n] < lengths.size
      and lengths[run[n]] == longest - n
      and every passed in 0..run[n] { passed < next_free(run, n) or lengths[passed] != longest - n }
  }
}

pub proof fn rises_throughout(run: [Int], values: [Int?]) {
  require is_run(run, values)
  claim every later in 0..run.size, earlier in 0..later { rises(values, run[earlier], run[later]) }

  if run.size > 0 { rises_throughout(run[..run.size - 1], values) }
}

proof fn earliest_is_best(run: [Int], other: [Int], values: [Int?], lengths: [Int]) {
  require are_run_lengths(lengths, values, 0), is_run(other, values)
  require takes_earliest(run, lengths, run.size), every length in lengths { length <= run.size }
  claim is_as_good(run, other)

  if other.size > 0 { rest_is_counted(other, values, lengths, 0) }
  if other.size == run.size {
    prove every n in 0..run.size { run[n] <= other[n] } by {
      is_no_later(run, other, values, lengths, n)
    }
  }
}

proof fn rest_is_counted(run: [Int], values: [Int?], lengths: [Int], n: Int) {
  require are_run_lengths(lengths, values, 0), is_run(run, values), 0 <= n < run.size
  claim lengths[run[n]] >= run.size - n
  decreases run.size - n

  if n + 1 < run.size { rest_is_counted(run, values, lengths, n + 1) }
}

proof fn is_no_later(run: [Int], other: [Int], values: [Int?], lengths: [Int], n: Int) {
  require are_run_lengths(lengths, values, 0), is_run(other, values)
  require takes_earliest(run, lengths, run.size), every length in lengths { length <= run.size }
  require other.size == run.size, 0 <= n < run.size
  claim lengths[other[n]] == run.size - n and run[n] <= other[n]

  rest_is_counted(other, values, lengths, n)
  if n > 0 { is_no_later(run, other, values, lengths, n - 1) }
}
