// The command: grades each file that's named, and prints a report on it.
import cli
import io
import ./assignment { Assignment }
import ./command_line { Options, course_from, read_options, repeated_flag }
import ./course { Course }
import ./exit_codes { Outcome, fits_the_verdicts, outcome_of }
import ./grading
import ./input { is_file_refused, read_assignment, read_text }
import ./report
import ./tally

fn grade_file(
  path: Path?,
  name: Str,
  course: Course,
  assigned: Assignment?,
  options: Options,
) -> Outcome {
  claim if succeeds { (result is :error) == is_file_refused() }
  claim if succeeds and result is not :error {
    grading.grade.calls.size == 1 and fits_the_verdicts(result.exit_code, assigned)
  }

  claim fails == io.with_stdout failed _
  claim if is_file_refused() { io.with_stdout never called }

  // What's graded is the whole of a file that could be homework.
  claim before grading.grade(text, _, _) {
    any io.Reader.read_all(_, _) returned bytes {
      bytes.size <= 1_000_000 and not bytes.has(0) and text == bytes.utf8_lossy()
    }
  }

  claim before grading.grade(_, _, start) { start == assigned?.start }

  text = read_text(path, "treegrade:") else return :error
  results = grading.grade(text, course, assigned?.start)
  counted = assigned.map(set => tally.of(results, set))
  parts = report.parts(name, results, counted, course, options.report_form())
  io.with_stdout(print => for each in parts { print(each) })
  outcome_of(results, counted)
}

fn grade_files(options: Options, course: Course, assigned: Assignment?) -> Outcome {
  claim if succeeds { (result is :error) == is_file_refused() }
  claim if succeeds and result is not :error {
    grading.grade.calls.size == max(options.files.size, 1)
      and fits_the_verdicts(result.exit_code, assigned)
  }

  // A refused file doesn't keep the others from being graded. Only a report that's lost does.
  claim fails == io.with_stdout failed _
  claim if succeeds { grade_file.calls.size == max(options.files.size, 1) }

  claim io.reader_or_stdin(none).calls.size <= 1

  if options.csv { io.with_stdout(print => print(report.gradebook_header)) }
  if options.files.is_empty() { return grade_file(none, "-", course, assigned, options) }

  var highest = Outcome.all_correct
  for at, file in options.files {
    invariant if highest is not :error { grading.grade.calls.size == at }
    invariant io.reader_or_stdin(none).calls.size
      <= options.files[..at].count(done => done.path() is none)

    outcome = grade_file(file.path(), file.text(), course, assigned, options)
    if Int(outcome) > Int(highest) { highest = outcome }
  }

  highest
}

fn main() -> u8 {
  claim before course_from(options) {
    any cli.read<Options>(_, _, _, _, _) returned given { identical(options, given) }
  }

  claim before grading.grade(_, course, _) {
    any course_from(_) returned settings { course == settings }
  }

  claim before grade_files(options, course, assigned) {
    if assigned is some(set) {
      any assignment.read(_, settings) returned found { found == set and settings == course }
    } else {
      options.assignment is none
    }
  }

  // Standard input is read only once, since a second read would get just what the first had left.
  claim io.reader_or_stdin(none).calls.size <= 1

  claim cli.read<Options> failed _ or repeated_flag returned some(_) or course_from called
  claim if read_options failed _ { io.with_stdout never called }
  claim after course_from(_) returned _ { grade_files called or read_assignment returned none }
  claim if read_assignment returned none { result == 2 and io.with_stdout never called }
  claim if grade_files called {
    if is_file_refused() or grade_files failed _ {
      result == 2
    } else {
      every grade_files(_, _, assigned) returned _ { fits_the_verdicts(result, assigned) }
    }
  }

  options = read_options() catch e { return cli.report(e) }
  course = course_from(options) catch e { return cli.report(e) }
  var assigned: Assignment? = none
  if options.assignment is some(file) {
    assigned = read_assignment(file, course) else return Outcome.error.exit_code
  }

  outcome = grade_files(options, course, assigned) catch e {
    return io.report(Outcome.error.exit_code, "treegrade: the report is incomplete: {e}")
  }

  outcome.exit_code
}
