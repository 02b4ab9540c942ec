// Helpers for the tests that make up a student's file and grade it, without running the command.
import random
import ./assignment
import ./drawing { Drawing }
import ./grading { Graded, grade }
import ./helpers { course_of }
import ./model { right_steps, shuffled_keys }
import ./report { annotated, summary }
import ./sketch { random_tree, sketch }
import ./tally { Tally }

// Each result's verdict, with a star if it comes with a correct tree.
pub fn verdicts(text: Str, assigned: Drawing? = none) -> Text {
  grade(text, course_of(2), assigned)
    .map(graded => "{graded.verdict.name}{if graded.correction is none { "" } else { "*" }}")
    .join(" ")
}

pub fn report_on(text: Str) -> Text { annotated(grade(text, course_of(2)), course_of(2)) }

pub fn summary_of(text: Str) -> Text { summary(grade(text, course_of(2))) }

// `set` is the assignment. Boxes are large, so that nothing has to split.
pub fn graded_against(set: Str, text: Str) -> (List<Graded>, Tally) {
  assigned = assignment.read(set, course_of(9))
  results = grade(text, course_of(9), assigned.start)
  (results, tally.of(results, assigned))
}

// What a generated scribble is made of.
pub table Piece | text: Str {
  box           | "[1 2]"
  small_box     | "[3]"
  open          | "["
  close         | "]"
  digit         | "7"
  space         | " "
  left          | "/"
  down          | "|"
  right         | "\\"
  across        | "_"
  border        | "+-+"
  newline       | "\n"
  heading       | "\ninsert 3\n"
  comment       | "#"
  wide          | "木"
}

// Some steps in a student's style, mostly right, with a scribble before or after them.
pub fn random_file(pieces: [Piece], edit rng: random.Rng) -> Text {
  var text = if rng.below(2) == 0 { "start\n" } else { "" }
  keys = shuffled_keys(rng.below(8), rng.next())
  for right in right_steps(keys, course_of(2), edit rng) {
    root = if rng.below(4) == 0 { random_tree(edit rng, 1) } else { right.after }
    var drawn = sketch(root, edit rng)
    if rng.below(4) == 0 { drawn.smudge(edit rng) }
    text.add("insert {right.key}\n\n{drawn.rows().join("\n")}\n")
  }

  scribble = pieces.map(piece => piece.text).join("")
  if rng.below(2) == 0 { "{text}{scribble}\n" } else { "{scribble}\n{text}" }
}

// `file` with one more line, which has this number.
pub fn with_line(file: Str, number: Int, line: Str) -> Text {
  var all = file.lines()
  all.insert(number - 1, line)
  all.join("\n")
}

pub const plain_words: List<Text> = [
  "Name: Ann O'Lee-Díaz",
  "Date: 1/8/2027",
  "Листья",
  "王芳",
  "Xu",
  "Step #2",
  "I inserted 3, and/or 7 (I think).",
  "Start with 1 and 2.  # [9]",
]

// Neither letters nor digits. A # is left out, since it would begin a comment.
pub const punctuation = " \t\u{a0}!\"$%&'()*+,-./:;<=>?@[\\]^_`\{|}~—：，。→│\u{200b}"

pub fn random_text(alphabet: Str, most: Int, edit rng: random.Rng) -> Text {
  chars = alphabet.char_list()
  var text = ""
  for _ in 0..rng.below(most + 1) { text.push_char(chars[rng.below(chars.size)]) }
  text
}
