// Guesses whether a line of words holds part of a drawing. Nothing here reads the drawing itself.
import unicode
import ./page { plain }

// Whether some text begins like a line or a frame, or has a box in it, even an empty one.
pub fn has_drawing(text: Str) -> Bool {
  plain_text(text.trim_start()).bytes is ['/' | '|' | '\\' | '_', ..] | ['+', '-', ..]
    or any_opened_box(text, _ => true)
}

// Whether a line is a row of boxes with a label in front, as "Start: [10 20]" is. `drawn` has the
// numbers in the rest of the drawing. A tree has each key once, so a box whose keys are all there
// is only being quoted. Unlike `has_drawing`, this also counts a box that lacks its [.
pub fn is_labeled_row(line: Str, drawn: Set<Text>) -> Bool {
  has_border(line)
    or any_opened_box(line, inside => has_new_number(inside, drawn))
    or (unopened_box(line) is some(inside) and has_new_number(inside, drawn))
}

// Whether some text has the top or the bottom of a frame.
fn has_border(text: Str) -> Bool {
  cells = plain_text(text)
  cells.contains("+--") or cells.contains("+-+")
}

// Whether some text has a /, | or \ that could be a piece of a line. Those in "and/or" and "1/8"
// couldn't.
pub fn has_stroke(text: Str) -> Bool {
  var previous = ' '
  for c in text.chars {
    if plain(c) is '/' | '|' | '\\' and not is_in_word(previous) { return true }
    previous = c
  }

  false
}

fn is_in_word(c: Char) -> Bool { unicode.is_letter(c) or c.is_digit() }

// Whether there's a stroke after the last letter of some text. Unlike `has_stroke`, this counts one
// that touches that letter, as in "insert/", and none between brackets, as in "insert 3 [1 | 3]".
pub fn has_stroke_after_words(text: Str) -> Bool {
  (_, tail) = unicode.split_suffix_where(text, c => not unicode.is_letter(c))
  tail.split(']').any(part => has_stroke(before_bracket(part)))
}

// Whether a line begins with "start", and has a digit before any further letter.
pub fn is_labeled_start(line: Str) -> Bool {
  (word, rest) = unicode.split_prefix_where(unicode.trim(line), c => unicode.is_letter(c))
  (unlettered, _) = unicode.split_prefix_where(rest, c => not unicode.is_letter(c))
  word.equals_no_case_ascii("start") and has_digit(unlettered)
}

// Whether a line has no digit, and no letter but the X that's drawn where two lines cross.
pub fn may_be_crossing(line: Str) -> Bool {
  not has_digit(line) and line.chars.all(c => c is 'X' | 'x' or not unicode.is_letter(c))
}

// The numbers in some text, as they're written, whether or not they'd do as keys.
pub fn numbers(text: Str) -> List<Text> {
  cells = plain_text(text)
  unicode
    .split_where(cells, c => c is not '0'..='9' | '-')
    .filter(word => word.bytes.any(byte => byte.is_digit()))
    .map(word => copy word)
}

fn has_new_number(text: Str, drawn: Set<Text>) -> Bool {
  numbers(text).any(number => not drawn.has(number))
}

// Whether `test` holds for the inside of any box that has its [, closed or not. Brackets with a
// letter between them, as in "[Step 2]", aren't a box.
fn any_opened_box(text: Str, test: fn(Str) -> Bool) -> Bool {
  (_, some(opened)) = text.cut('[') else return false
  opened.split('[').any(part => {
    (inside, _) = part.cut(']')
    not has_letter(inside) and test(inside)
  })
}

// All that's before a ] that no [ precedes, as in "Root: 10 20]". Letters don't rule this box out,
// since nothing shows where its label ends.
fn unopened_box(text: Str) -> Str? {
  (inside, some(_)) = before_bracket(text).cut(']') else return none
  inside
}

fn before_bracket(text: Str) -> Str { text.cut('[').0 }

fn has_letter(text: Str) -> Bool { text.chars.any(c => unicode.is_letter(c)) }

pub fn has_digit(text: Str) -> Bool { text.chars.any(c => unicode.is_digit(c)) }

fn plain_text(text: Str) -> Text {
  var cells = ""
  for c in text.chars { cells.push_char(plain(c)) }
  cells
}
