// Small helpers that the tests of several modules share.
import random { Rng }
import scan
import ./course { Course, Promotion, Timing, smaller_half }
import ./layout
import ./tree { Node }

const key_chars = ascii_set("-0123456789")

// Reads a tree in a one-line form: its keys, and then each child in parentheses, as in
// "20 (10) (30 40)".
pub fn tree_of(text: Str) -> Node {
  var input = scan.new(text)
  node = read_node(edit input)
  input.expect_end()
  node
}

fn read_node(edit input: scan.Scanner) -> Node {
  var node = Node { keys: [], children: [] }
  while input.eat_word(key_chars).to_int() is some(key) { node.keys.push(key) }
  while input.eat_token("(") {
    node.children.push(read_node(edit input))
    if not input.eat_token(")") { fail input.error("expected )") }
  }

  node
}

// A course with the usual minimum of keys.
pub fn course_of(
  max_keys: Int,
  timing: Timing = :overflow,
  promotion: Promotion = :middle,
) -> Course {
  Course { max_keys, min_keys: smaller_half(max_keys, timing), timing, promotion }
}

pub fn drawing_of(root: Node) -> Text { layout.draw(root).join("\n") }

pub fn pick(edit rng: Rng, choices: [Str]) -> Text { choices[rng.below(choices.size)] }
