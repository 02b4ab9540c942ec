import random
import ./problems { Unreadable }
import ./sketch { Sketch, outline }

fn keys_in(text: Str) -> List<List<Int>> {
  read(text.lines()).boxes.map(box => box.keys.map(key => key.value))
}

fn problem_at(column: Int, width: Int, trouble: Trouble) -> Unreadable {
  Unreadable { problems: [Problem { span: Span { row: 0, column, width }, trouble }] }
}

fn problems_in(text: Str) -> Unreadable? {
  _ = read(text.lines()) catch e { return e }
  none
}

test "keys are separated by spaces, commas or bars, and slots may be empty" {
  box = each("[-1 20]", "[-1,20]", "[ -1 | 20 |   ]", "[-1 20 _]", "[\u{2212}1\u{a0}020]")
  expect keys_in(box) == [[-1, 20]]
  expect keys_in(each("[]", "[ | ]")) == [[]]
}

test "boxes are found in reading order, and their lines are left" {
  page = read([" _[7]", "[1][20]"])
  expect page.boxes.map(box => box.span) == [
    Span { row: 0, column: 2, width: 3 },
    Span { row: 1, column: 0, width: 3 },
    Span { row: 1, column: 3, width: 4 },
  ]
  expect page.boxes[2].keys == [Key { value: 20, span: Span { row: 1, column: 4, width: 2 } }]
  expect page.ink[0] == " _   ".char_list()
}

test "text that can't be read is pointed out" {
  expect problems_in("[1 2 [3]") == problem_at(0, 1, :unclosed_box)
  expect problems_in("[1 2") == problem_at(0, 1, :unclosed_box)
  expect problems_in("[1 2x]") == problem_at(3, 2, :bad_key)
  expect problems_in("[9223372036854775808]") == problem_at(1, 19, :bad_key)
  expect problems_in("[1] oops") == problem_at(4, 4, :stray_text)
  expect problems_in("\t[1]") == problem_at(0, 1, :tab)
  expect problems_in("[1\t2]") == problem_at(1, 3, :tab)
}

test "a box may have a frame" {
  expect keys_in("+---+---+\n| 1 | 2 |\n+---+---+") == [[1, 2]]
  expect keys_in("┌───┬───┐\n│ 1 │ 2 │\n└───┴───┘") == [[1, 2]]
  expect keys_in("+-++-+\n|1||2|\n+-++-+") == [[1], [2]]
}

test "a frame may be rounded, heavy, double or dashed" {
  text = each(
    "╭───┬───╮\n│ 1 │ 2 │\n╰───┴───╯",
    "┏━━━┳━━━┓\n┃ 1 ┃ 2 ┃\n┗━━━┻━━━┛",
    "╔═══╤═══╗\n║ 1 │ 2 ║\n╚═══╧═══╝",
    "┌┄┄┄┬╌╌╌┐\n┆ 1 ┊ 2 ╎\n└┈┈┈┼┅┅┅┘",
  )
  expect keys_in(text) == [[1, 2]]
}

test "every straight piece and corner of box drawing has one place in a frame" {
  for code in 0x2500..=0x2570 {
    c = Char.of(u32(code)) else panic("these are all characters")
    frames = ["+{c}+\n|1|\n+{c}+", "+-+\n{c}1{c}\n+-+", "{c}-{c}\n|1|\n{c}-{c}"]
    expect (c, frames.count(frame => problems_in(frame) is none)) == (c, 1)
  }
}

test "a frame has to be closed" {
  text = each("+--+", "+--+\n|12\n+--+", "+--+\n|12|\n+-+", "+--+\n|12|\n|34|\n+--+")
  expect problems_in(text)?.problems[0] == problem_at(0, 4, :broken_frame).problems[0]
}

test "a box with a hole anywhere in its outline can't be read" (keys: List<i8>, seed: u64) {
  var rng = random.new(seed)
  box = outline(keys.first_items(3).map(key => Int(key)), edit rng)
  for row in 0..box.rows.size {
    for column in 0..=box.right() {
      if row == box.rows.size / 2 and 0 < column < box.right() { continue }

      var holed = copy box
      holed.rows[row][column] = ' '
      expect problems_in(Sketch { boxes: [holed], width: 0 }.rows().join("\n")) is not none
    }
  }
}
