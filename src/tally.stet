// Counts what became of each assigned key in one student's file.
import ./assignment { Assignment }
import ./grading { Graded, Verdict }
import ./matching { Matching }

pub data Tally {
  keys: List<Int>,  // the assigned keys
  matching: Matching,
  verdicts: List<Verdict>,  // the matched steps' verdicts
  out_of_order: Int,
  missing: Int,
  extra_not_correct: Int,
}

// The file's steps state these keys, in this order, and no others.
pub spec fn states_just(results: [Graded], keys: [Int]) -> Bool {
  results.size == keys.size + 1
    and every at, key in keys { results[at + 1].section.heading == :insert(some(key)) }
}

// The file's row of the gradebook shows no fault.
spec fn looks_clean(start: Verdict, tally: Tally) -> Bool {
  start is :correct and tally.count(:correct) == tally.keys.size and tally.extra_not_correct == 0
}

pub fn of(results: [Graded], assigned: Assignment) -> Tally {
  // Every assigned key is counted exactly once.
  claim result.keys == assigned.keys
  claim result.count(:correct)
      + result.count(:mistake)
      + result.count(:drawing_problem)
      + result.count(:partly_checked)
      + result.out_of_order
      + result.missing
    == assigned.keys.size
  claim result.is_all_matched() == states_just(results, assigned.keys)

  // No faulty drawing can hide behind a clean row.
  claim if looks_clean(results[0].verdict, result) {
    every graded in results { graded.verdict is :correct }
  }

  steps = results[1..]
  matched = matching.match_steps(assigned.keys, steps.map(graded => stated_key(graded)))
  var verdicts = List<Verdict>(), out_of_order = 0, missing = 0
  for at, standing in matched.standings {
    invariant out_of_order >= 0 and missing >= 0 and verdicts.size + out_of_order + missing == at
    invariant (out_of_order + missing == 0)
      == every done in 0..at { matched.standings[done] is :matched(_) }
    invariant every done in 0..at {
      if matched.standings[done] is :matched(step) { verdicts.has(steps[step].verdict) }
    }

    match standing {
      :matched(step) => verdicts.push(steps[step].verdict)
      :out_of_order(_) => out_of_order += 1
      :missing => missing += 1
    }
  }

  extra_not_correct = matched.extra.count(step => steps[step].verdict is not :correct)
  Tally {
    keys: assigned.keys,
    matching: matched,
    verdicts,
    out_of_order,
    missing,
    extra_not_correct,
  }
}

fn stated_key(graded: Graded) -> Int? {
  if graded.section.heading is :insert(key) { key } else { none }
}

// The number of assigned keys whose matched step has this verdict.
pub fn Tally.count(self, verdict: Verdict) -> Int { @verdicts.count(each => each == verdict) }

pub fn Tally.extra(self) -> Int { @matching.extra.size }

pub fn Tally.is_all_matched(self) -> Bool { @out_of_order == 0 and @missing == 0 and @extra() == 0 }
