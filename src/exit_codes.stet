// Turns the verdicts on a file into an exit code.
import ./assignment { Assignment }
import ./grading { Graded }
import ./tally { Tally, states_just }

// These are in rising order of importance, and a run exits with the code of its highest.
pub table Outcome | exit_code: u8 {
  all_correct     | 0
  other_steps     | 4
  drawing_problem | 3
  mistake         | 1
  error           | 2
}

spec fn has_mistake(results: [Graded]) -> Bool {
  any graded in results { graded.verdict is :mistake }
}

spec fn passes(results: [Graded]) -> Bool {
  results.size > 1 and every graded in results { graded.verdict is :correct }
}

// What the exit code has to be, going by all the files that have been graded.
pub spec fn fits_the_verdicts(exit_code: u8, assigned: Assignment?) -> Bool {
  if any grading.grade(_, _, _) returned results { has_mistake(results) } {
    exit_code == 1
  } else if every grading.grade(_, _, _) returned results { passes(results) } {
    is_as_set = every grading.grade(_, _, _) returned results {
      if assigned is some(set) { states_just(results, set.keys) }
    }

    exit_code == if is_as_set { 0 } else { 4 }
  } else {
    exit_code == 3
  }
}

// A file with no steps doesn't pass, since it's likely to be blank or in some other format.
pub fn outcome_of(results: [Graded], counted: Tally?) -> Outcome {
  spec is_as_set = if counted is some(found) { found.is_all_matched() } else { true }
  claim result.exit_code
    == if has_mistake(results) {
      1
    } else if not passes(results) {
      3
    } else if is_as_set {
      0
    } else {
      4
    }

  if results.any(graded => graded.verdict is :mistake) { return :mistake }

  is_all_correct = results.size > 1 and results.all(graded => graded.verdict is :correct)
  if not is_all_correct { return :drawing_problem }

  if counted is some(found) and not found.is_all_matched() { :other_steps } else { :all_correct }
}
