// Reads the options, and the course's settings from them. The comments on Options are the --help.
import cli
import system
import ./course { Course, Promotion, Timing, smaller_half }
import ./report

type MaxKeys = Int where it >= 2, "has to be at least 2"
type MinKeys = Int where it >= 1, "has to be at least 1"

// Grades text drawings of B-tree insertions, where a drawing follows each "insert KEY" line.
// Exit codes: 0 all correct, 1 a mistake, 3 only drawing problems, 4 correct but not the assigned
// steps, 2 a wrong option or file.
// Write -- before students' file names, or a name can be taken for an option.
pub data Options {
  files: List<cli.FileOrDash>,  // students' files, or else standard input
  max_keys: MaxKeys,  // the most keys in a box
  min_keys: MinKeys?,  // the fewest keys in a box below the root (default: half of a split)
  // split a box once it overflows, or early, if it's full on the way down
  split: Timing = :overflow,
  promote: Promotion = :middle,  // which key of a splitting box may move up
  brief: Bool,  // print only one line for each file
  assignment: cli.File?,  // the starting tree and the keys that were set, written like homework
  csv: Bool,  // print only a gradebook, with a row for each file
}
  where not csv or assignment is not none, "--csv needs --assignment",
    files.count(file => file.path() is none) <= 1, "- was given twice"

Options is cli.Cli {
  files as "FILE",
  max_keys as "-k --max-keys N",
  min_keys as "--min-keys N",
  split as "--split",
  promote as "--promote",
  assignment as "--assignment FILE"
}

pub fn Options.report_form(self) -> report.Form {
  if @csv { return :gradebook }
  if @brief { :brief } else { :full(@files.size > 1) }
}

// No option may be given twice, or a student's file name could override what the teacher gave.
pub fn read_options() -> Options {
  options = cli.read<Options>("treegrade", reject_repeats: true)
  if repeated_flag() is some(flag) {
    fail cli.invalid("treegrade", "{system.unquoted_line(flag)} was given twice")
  }

  options
}

// `reject_repeats` only covers the options that take a value.
pub fn repeated_flag() -> Text? {
  var seen = Set<Text>()
  for argument in Env.args() {
    if argument == "--" { break }
    if argument.starts_with("--") and not seen.add("{argument}") { return "{argument}" }
  }

  none
}

pub fn course_from(options: Options) -> Course {
  // Settings are refused only if no split could leave each half its minimum, which is at least 1.
  spec shared_out = if options.split is :overflow { options.max_keys } else { options.max_keys - 1 }
  claim fails == (2 * (options.min_keys else 1) > shared_out)
  claim if succeeds {
    result.max_keys == options.max_keys
      and result.min_keys == (options.min_keys else (shared_out / 2))
      and result.timing == options.split
      and result.promotion == options.promote
  }

  half = smaller_half(options.max_keys, options.split)
  if half == 0 {
    fail cli.invalid("treegrade", "an early split needs --max-keys of at least 3")
  }

  min_keys = options.min_keys else half
  if min_keys > half {
    fail cli.invalid("treegrade", "--min-keys can be at most {half}, or no split would be allowed")
  }

  Course { max_keys: options.max_keys, min_keys, timing: options.split, promotion: options.promote }
}
