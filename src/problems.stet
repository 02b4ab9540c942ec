// What can make a drawing unreadable. None of these is a mistake in the algorithm.

// Some characters on one row of a drawing. Rows and columns count from 0.
pub data Span { row: Int, column: Int, width: Int = 1 }

pub fn Span.end(self) -> Int { @column + @width }

pub table Trouble | message: Str {
  tab             | "a tab has no fixed width, so line things up with spaces"
  stray_text      | "this isn't part of a box or a line"
  unclosed_box    | "this box has no closing ]"
  broken_frame    | "this frame needs a top and a bottom of one width, with one row of keys between"
  bad_key         | "a key has to be a whole number that fits in 64 bits"
  loose_start     | "this line doesn't start at a box"
  loose_end       | "this line doesn't reach a box"
  two_starts      | "this line could come from either of two places"
  two_ends        | "this line could go to either of two places"
  touching        | "this line runs into another one"
  crossing        | "this line seems to cross another one"
  under_key       | "this line starts under a key, so it isn't clear which gap it belongs to"
  shared_gap      | "this line starts in the same gap as another, while some other gap has none"
  two_parents     | "more than one line leads to this box"
  no_parent       | "no line leads to this box, and it isn't the top one"
  too_deep        | "the drawing has too many levels to read"
}

pub data Problem { span: Span, trouble: Trouble }

// A drawing fails with all the problems of the first stage of reading that found any, since later
// stages would only report their consequences.
pub data Unreadable { problems: List<Problem> }

pub fn fail_if_any(problems: [Problem]) {
  claim fails == not problems.is_empty()

  if not problems.is_empty() { fail Unreadable { problems: copy problems } }
}
