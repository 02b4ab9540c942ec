import random
import ./helpers { tree_of }
import ./reader_model { tree_shown }
import ./sketch { Label, Outline, Sketch, random_tree, sketch }

fn troubles(rows: [Str]) -> Text {
  _ = read(rows) catch e {
    return e.problems.map(p => "{p.span.row}:{p.span.column} {p.trouble.name}").join(", ")
  }

  ""
}

test "a drawing becomes a tree, whose boxes can be found again" {
  drawing =
    read([`        [40]`, `       /    \`, `   [20]      \`, `   /  \      [50 60]`, `[10]  [30]`])
  expect drawing.tree == tree_of("40 (20 (10) (30)) (50 60)")
  expect drawing.box_at([0, 1]).span == Span { row: 4, column: 6, width: 4 }
}

test "a blank drawing and an empty box are both the empty tree" {
  expect read([each("", "  ", "[]")]).tree == tree.empty()
}

test "too few or too many lines are read as they're drawn" {
  expect read([`  [20]`, `  /`, `[10]`]).tree == tree_of("20 (10)")
  expect read([`   [  2]`, `  /  |  \`, `[1] [3] [4]`]).tree == tree_of("2 (1) (3) (4)")
}

test "the right number of lines from the wrong gaps is unclear" {
  expect troubles([`   [  2 4]`, `  /  |   \`, `[1] [3]  [5]`]) == "1:5 shared_gap"
}

test "each box but the top one has one line to it" {
  expect troubles([`  [20]`, `  /`, `[10]  [30]`]) == "2:6 no_parent"
  expect troubles([`[1]`, `[2]`]) == "1:0 no_parent"
  expect troubles([`[20]`, `|  |`, `[10]`]) == "2:0 two_parents"
}

test "a very deep drawing is refused" {
  expect troubles(("[1]\n|\n".repeat(63) + "[1]").lines()) == ""
  expect troubles(("[1]\n|\n".repeat(64) + "[1]").lines()) == "0:0 too_deep"
}

fn tree_in(rows: [Text]) -> Node? {
  drawn = read(rows.map(row => row[..])) catch _ { return none }
  drawn.tree
}

test "a clear drawing in any style is read as the tree that it shows" (seed: u64) {
  var rng = random.new(seed)
  for levels in 0..=3 {
    root = random_tree(edit rng, levels)
    rows = sketch(root, edit rng).rows()
    expect tree_in(rows) == root

    // A drawing tool has its own characters for lines.
    expect tree_in(
      rows.map(row => row.replace("/", "\u{2571}").replace("|", "│").replace(`\`, "\u{2572}"))
    ) == root
  }
}

test "a line that lacks any one of its strokes is unclear" (seed: u64) {
  var rng = random.new(seed)
  whole = sketch(random_tree(edit rng, 2), edit rng)
  strokes = whole.ink.filter(mark => mark.c != '_')
  for lost in rng.sample(strokes, min(strokes.size, 10)) {
    var broken = copy whole
    broken.ink.retain(mark => mark != lost)
    expect tree_in(broken.rows()) is none
  }
}

test "a smudged drawing is read just as the model reads it" (seed: u64) {
  var rng = random.new(seed)
  root = random_tree(edit rng, rng.between(1, 2))
  whole = sketch(root, edit rng)
  expect tree_shown(whole) == root

  for _ in 0..10 {
    var smudged = copy whole
    for _ in 0..rng.between(1, 3) { smudged.smudge(edit rng) }
    expect tree_in(smudged.rows()) == tree_shown(smudged)
  }
}

// Stands a row of boxes under one wide box, which has a key above some of them. A line comes down
// on one side of that key's place, or sometimes on both or neither.
fn comb(edit rng: random.Rng) -> Sketch {
  count = rng.between(1, 7)
  var root = Outline {
    top: 0,
    left: 0,
    rows: ["[{" ".repeat(5 * count - 2)}]".char_list()],
    labels: [],
  }

  var whole = Sketch { boxes: [], width: 5 * count }
  spared = rng.below(count)
  for at in 0..count {
    middle = 5 * at + 2
    if at != spared and rng.below(8) > 0 {
      root.rows[0][middle] = '7'
      root.labels.push(Label { key: 7, first: middle, last: middle })
    }

    label = Label { key: at, first: 2, last: 2 }
    whole.boxes.push(Outline {
      top: 2,
      left: 5 * at,
      rows: ["[ {at} ]".char_list()],
      labels: [label],
    })

    roll = rng.below(16)
    if roll <= 7 { whole.write(1, middle - 1, '|') }
    if 7 <= roll < 15 { whole.write(1, middle + 1, '|') }
  }

  whole.boxes.insert(0, root)
  whole
}

test "missing, doubled and misplaced lines are read just as the model reads them" (seed: u64) {
  var rng = random.new(seed)
  for _ in 0..10 {
    whole = comb(edit rng)
    expect tree_in(whole.rows()) == tree_shown(whole)
  }
}
