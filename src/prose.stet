// Guesses whether a line of words holds part of a drawing. Nothing here reads the drawing itself.
import unicode
import ./page { plain }

// Whether some text begins like a line or a frame, or has a box in it, even an empty one.
pub fn has_drawing(text: Str) -> Bool {
  plain_text(text.trim_start()).bytes is ['/' | '|' | '\\' | '_', ..] | ['+', '-', ..]
    or not opened_boxes(text).is_empty()
}

// Whether some text has the top or the bottom of a frame.
pub fn has_border(text: Str) -> Bool {
  cells = plain_text(text)
  cells.contains("+--") or cells.contains("+-+")
}

// Whether some text has a /, | or \ that could be a piece of a line. Those in "and/or" and "1/8"
// couldn't.
pub fn has_stroke(text: Str) -> Bool {
  var previous = ' '
  for c in text.chars {
    if plain(c) is '/' | '|' | '\\' and not is_in_word(previous) { return true }
    previous = c
  }

  false
}

fn is_in_word(c: Char) -> Bool { unicode.is_letter(c) or c.is_digit() }

// Whether there's a stroke after the last letter of some text. Unlike `has_stroke`, this counts one
// that touches that letter, as in "insert/", and none between brackets, as in "insert 3 [1 | 3]".
pub fn has_stroke_after_words(text: Str) -> Bool {
  (_, tail) = unicode.split_suffix_where(text, c => not unicode.is_letter(c))
  tail.split(']').any(part => has_stroke(before_bracket(part)))
}

// The numbers in some text, as they're written, whether or not they'd do as keys.
pub fn numbers(text: Str) -> List<Text> {
  cells = plain_text(text)
  unicode
    .split_where(cells, c => c is not '0'..='9' | '-')
    .filter(word => word.bytes.any(byte => byte.is_digit()))
    .map(word => copy word)
}

// Those that are in a box. Unlike `has_drawing`, this also counts a box that lacks its [.
pub fn boxed_numbers(text: Str) -> List<Text> {
  var found = numbers(unopened_box(text) else "")
  for inside in opened_boxes(text) { found.append(numbers(inside)) }
  found
}

// What's inside each box that has its [, whether or not it's closed. Brackets with a letter between
// them, as in "[Step 2]", aren't a box.
fn opened_boxes(text: Str) -> List<Str> {
  (_, some(opened)) = text.cut('[') else return []
  opened.split('[').map(part => part.cut(']').0).filter(inside => not has_letter(inside))
}

// All that's before a ] that no [ precedes, as in "Root: 10 20]". Letters don't rule this box out,
// since nothing shows where its label ends.
fn unopened_box(text: Str) -> Str? {
  (inside, some(_)) = before_bracket(text).cut(']') else return none
  inside
}

fn before_bracket(text: Str) -> Str { text.cut('[').0 }

fn has_letter(text: Str) -> Bool { text.chars.any(c => unicode.is_letter(c)) }

fn plain_text(text: Str) -> Text {
  var cells = ""
  for c in text.chars { cells.push_char(plain(c)) }
  cells
}
