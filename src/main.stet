// The command: reads the course's settings and the students' files, and prints a report on each.
import cli
import io
import printf
import system
import ./assignment { Assignment }
import ./course { Course, Promotion, Timing, smaller_half }
import ./grading { Graded }
import ./report
import ./tally { Tally, states_just }

const max_file_bytes = 1_000_000

type MaxKeys = Int where it >= 2, "has to be at least 2"
type MinKeys = Int where it >= 1, "has to be at least 1"

// Grades text drawings of B-tree insertions, where a drawing follows each "insert KEY" line.
// Exit codes: 0 all correct, 1 a mistake, 3 only drawing problems, 4 correct but not the assigned
// steps, 2 a wrong option or file.
// Write -- before students' file names, or a name can be taken for an option.
data Options {
  files: List<cli.FileOrDash>,  // students' files, or else standard input
  max_keys: MaxKeys,  // the most keys in a box
  min_keys: MinKeys?,  // the fewest keys in a box below the root (default: half of a split)
  // split a box once it overflows, or early, if it's full on the way down
  split: Timing = :overflow,
  promote: Promotion = :middle,  // which key of a splitting box may move up
  brief: Bool,  // print only one line for each file
  assignment: cli.File?,  // the starting tree and the keys that were set, written like homework
  csv: Bool,  // print only a gradebook, with a row for each file
}
  where not csv or assignment is not none, "--csv needs --assignment",
    files.count(file => file.path() is none) <= 1, "- was given twice"

Options is cli.Cli {
  files as "FILE",
  max_keys as "-k --max-keys N",
  min_keys as "--min-keys N",
  split as "--split",
  promote as "--promote",
  assignment as "--assignment FILE"
}

// These are in rising order of importance, and a run exits with the code of its highest.
table Outcome     | exit_code: u8 {
  all_correct     | 0
  other_steps     | 4
  drawing_problem | 3
  mistake         | 1
  error           | 2
}

// No option may be given twice, or a student's file name could override what the teacher gave.
fn read_options() -> Options {
  options = cli.read<Options>("treegrade", reject_repeats: true)
  if repeated_flag() is some(flag) {
    fail cli.invalid("treegrade", "{system.unquoted_line(flag)} was given twice")
  }

  options
}

// `reject_repeats` only covers the options that take a value.
fn repeated_flag() -> Text? {
  var seen = Set<Text>()
  for argument in Env.args() {
    if argument == "--" { break }
    if argument.starts_with("--") and not seen.add("{argument}") { return "{argument}" }
  }

  none
}

fn course_from(options: Options) -> Course {
  // Settings are refused only if no split could leave each half its minimum, which is at least 1.
  spec shared_out = if options.split is :overflow { options.max_keys } else { options.max_keys - 1 }
  claim fails == (2 * (options.min_keys else 1) > shared_out)
  claim if succeeds {
    result.max_keys == options.max_keys
      and result.min_keys == (options.min_keys else (shared_out / 2))
      and result.timing == options.split
      and result.promotion == options.promote
  }

  half = smaller_half(options.max_keys, options.split)
  if half == 0 {
    fail cli.invalid("treegrade", "an early split needs --max-keys of at least 3")
  }

  min_keys = options.min_keys else half
  if min_keys > half {
    fail cli.invalid("treegrade", "--min-keys can be at most {half}, or no split would be allowed")
  }

  Course { max_keys: options.max_keys, min_keys, timing: options.split, promotion: options.promote }
}

spec fn has_mistake(results: [Graded]) -> Bool {
  any graded in results { graded.verdict is :mistake }
}

spec fn passes(results: [Graded]) -> Bool {
  results.size > 1 and every graded in results { graded.verdict is :correct }
}

// `read_all` fails for a file that's too large, as it does for one that can't be read.
spec fn is_file_refused() -> Bool {
  io.reader_or_stdin failed _
    or io.Reader.read_all failed _
    or any io.Reader.read_all(_, _) returned bytes { bytes.has(0) }
}

// What the exit code has to be, going by all the files that have been graded.
spec fn fits_the_verdicts(exit_code: u8, assigned: Assignment?) -> Bool {
  if any grading.grade(_, _, _) returned results { has_mistake(results) } {
    exit_code == 1
  } else if every grading.grade(_, _, _) returned results { passes(results) } {
    is_as_set = every grading.grade(_, _, _) returned results {
      if assigned is some(set) { states_just(results, set.keys) }
    }

    exit_code == if is_as_set { 0 } else { 4 }
  } else {
    exit_code == 3
  }
}

// A file with no steps doesn't pass, since it's likely to be blank or in some other format.
fn outcome_of(results: [Graded], counted: Tally?) -> Outcome {
  spec is_as_set = if counted is some(found) { found.is_all_matched() } else { true }
  claim result.exit_code
    == if has_mistake(results) {
      1
    } else if not passes(results) {
      3
    } else if is_as_set {
      0
    } else {
      4
    }

  if results.any(graded => graded.verdict is :mistake) { return :mistake }

  is_all_correct = results.size > 1 and results.all(graded => graded.verdict is :correct)
  if not is_all_correct { return :drawing_problem }

  if counted is some(found) and not found.is_all_matched() { :other_steps } else { :all_correct }
}

// If the file is refused, this says why on standard error, in a line that begins with `lead`.
fn read_text(path: Path?, lead: LogLine) -> Text? {
  claim before io.Reader.read_all(_, limit) { limit == 1_000_000 }

  reader = io.reader_or_stdin(path) catch e {
    Log.line("{lead} {e}")
    return none
  }

  name = quoted_line(reader.name)
  bytes = reader.read_all(max_file_bytes) catch e {
    if e.reason is :too_large {
      Log.line("{lead} {name} is larger than 1,000,000 bytes")
    } else {
      Log.line("{lead} {e}")
    }

    return none
  }

  // Any other byte that isn't UTF-8 is only a drawing problem, and does no harm in a comment.
  if bytes.has(0) {
    Log.line("{lead} {name} isn't UTF-8 text")
    return none
  }

  bytes.utf8_lossy()
}

// If the assignment is refused, this says why on standard error.
fn read_assignment(file: cli.File, course: Course) -> Assignment? {
  claim (result is none) == (is_file_refused() or assignment.read failed _)

  lead: LogLine = "treegrade: assignment"
  text = try read_text(file.path(), lead)
  assignment.read(text, course) catch e {
    Log.line("{lead} {quoted_line(file.text())}: {system.unquoted_line(e.reason())}")
    return none
  }
}

fn grade_file(
  path: Path?,
  name: Str,
  course: Course,
  assigned: Assignment?,
  options: Options,
) -> Outcome {
  claim if succeeds { (result is :error) == is_file_refused() }
  claim if succeeds and result is not :error {
    grading.grade.calls.size == 1 and fits_the_verdicts(result.exit_code, assigned)
  }

  claim fails == io.with_stdout failed _
  claim if is_file_refused() { io.with_stdout never called }

  // What's graded is the whole of a file that could be homework.
  claim before grading.grade(text, _, _) {
    any io.Reader.read_all(_, _) returned bytes {
      bytes.size <= 1_000_000 and not bytes.has(0) and text == bytes.utf8_lossy()
    }
  }

  claim before grading.grade(_, _, start) { start == assigned?.start }

  text = read_text(path, "treegrade:") else return :error
  results = grading.grade(text, course, assigned?.start)
  counted = assigned.map(set => tally.of(results, set))
  title = printf.replace_control_chars(name)
  io.with_stdout(print => {
    if options.csv and counted is some(found) {
      return print(report.gradebook_row(title, results, found))
    }

    if not options.brief {
      if options.files.size > 1 { print("== {title} ==\n") }
      print(report.annotated(results, course))
      if counted is some(found) { print(report.unmatched(results, found)) }
    }

    print("{title}: {report.summary(results, counted)}\n")
  })

  outcome_of(results, counted)
}

fn grade_files(options: Options, course: Course, assigned: Assignment?) -> Outcome {
  claim if succeeds { (result is :error) == is_file_refused() }
  claim if succeeds and result is not :error {
    grading.grade.calls.size == max(options.files.size, 1)
      and fits_the_verdicts(result.exit_code, assigned)
  }

  // A refused file doesn't keep the others from being graded. Only a report that's lost does.
  claim fails == io.with_stdout failed _
  claim if succeeds { grade_file.calls.size == max(options.files.size, 1) }

  claim io.reader_or_stdin(none).calls.size <= 1

  if options.csv { io.with_stdout(print => print(report.gradebook_header)) }
  if options.files.is_empty() { return grade_file(none, "-", course, assigned, options) }

  var highest = Outcome.all_correct
  for at, file in options.files {
    invariant if highest is not :error { grading.grade.calls.size == at }
    invariant io.reader_or_stdin(none).calls.size
      <= options.files[..at].count(done => done.path() is none)

    outcome = grade_file(file.path(), file.text(), course, assigned, options)
    if Int(outcome) > Int(highest) { highest = outcome }
  }

  highest
}

fn main() -> u8 {
  claim before course_from(options) {
    any cli.read<Options>(_, _, _, _, _) returned given { identical(options, given) }
  }

  claim before grading.grade(_, course, _) {
    any course_from(_) returned settings { course == settings }
  }

  claim before grade_files(options, course, assigned) {
    if assigned is some(set) {
      any assignment.read(_, settings) returned found { found == set and settings == course }
    } else {
      options.assignment is none
    }
  }

  // Standard input is read only once, since a second read would get just what the first had left.
  claim io.reader_or_stdin(none).calls.size <= 1

  claim cli.read<Options> failed _ or repeated_flag returned some(_) or course_from called
  claim if read_options failed _ { io.with_stdout never called }
  claim after course_from(_) returned _ { grade_files called or read_assignment returned none }
  claim if read_assignment returned none { result == 2 and io.with_stdout never called }
  claim if grade_files called {
    if is_file_refused() or grade_files failed _ {
      result == 2
    } else {
      every grade_files(_, _, assigned) returned _ { fits_the_verdicts(result, assigned) }
    }
  }

  options = read_options() catch e { return cli.report(e) }
  course = course_from(options) catch e { return cli.report(e) }
  var assigned: Assignment? = none
  if options.assignment is some(file) {
    assigned = read_assignment(file, course) else return Outcome.error.exit_code
  }

  outcome = grade_files(options, course, assigned) catch e {
    return io.report(Outcome.error.exit_code, "treegrade: the report is incomplete: {e}")
  }

  outcome.exit_code
}
