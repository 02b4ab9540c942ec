import ./page

// Describes each line as "parent.gap>child", by the boxes' first keys, or else each problem as
// "row:column trouble".
fn traced(rows: [Str]) -> Text {
  drawing = page.read(rows) catch _ { panic("the boxes are readable") }
  lines = trace(drawing) catch e {
    return e.problems.map(p => "{p.span.row}:{p.span.column} {p.trouble.name}").join(", ")
  }

  names = drawing.boxes.map(box => box.keys[0].value)
  lines.map(line => "{names[line.start.box]}.{line.start.gap}>{names[line.end_box]}").join(" ")
}

test "each line is traced to its gap" {
  expect traced([`    [20 40]`, `   /   |   \`, `  /    |    \`, `[10] [30]  [50]`])
    == "20.0>10 20.1>30 20.2>50"
}

test "a line may be steep, shallow or bent" {
  expect traced([`      [20 40]`, `    /    \  \`, `  /      |  \`, `[10]  [30]  [50]`])
    == "20.0>10 20.1>30 20.2>50"
}

test "a line may pass a row of boxes" {
  expect traced([`  [20]`, `  /  \`, `[10]  \`, `      [30]`]) == "20.0>10 20.1>30"
}

test "a slanting line may start under the edge of a key" {
  expect traced([`   [20]`, `    /\`, `[10]  [30]`]) == "20.0>10 20.1>30"
}

test "a line that starts under a key is unclear" {
  expect traced([`[10 20]`, `  |`, `[15]`]) == "1:2 under_key"
  expect traced([`[100]`, `  /`, `[15]`]) == "1:2 under_key"
  expect traced([`[5]`, ` /`, `[1]`]) == "1:1 under_key"
}

test "a broken line is unclear" {
  expect traced([`[5]`, `|`]) == "1:0 loose_end"
  expect traced([`|`, `[5]`]) == "0:0 loose_start"
  expect traced([`[5]`, `|`, "", `|`, `[1]`]) == "1:0 loose_end, 3:0 loose_start"
  expect traced([`[5]`, `    |`, `   [7]`]) == "1:4 loose_start"
}

test "a line that is as near to one box as to another is unclear" {
  expect traced([` [5]`, `   |`, `[1] [7]`]) == "1:3 two_ends"
  expect traced([`[1] [7]`, `   |`, `  [5]`]) == "1:3 two_starts"
}

test "lines that fork, meet or cross are unclear" {
  expect traced([`  [5 7]`, `    |`, `   / \`, `[1]   [9]`]) == "1:4 two_ends"
  expect traced([`[1  2]`, `  ||`, `  |`, ` [5]`]) == "1:3 touching"
  expect traced([`[1  2]`, `  |`, `  ||`, ` [5]`]) == "2:3 touching"
  expect traced([` [20]`, ` \  /`, `  \/`, `  /\`, `[3][9]`])
    == "2:2 two_ends, 2:3 two_ends, 3:2 two_starts, 3:3 two_starts"
}

test "underscores carry a line sideways from a box or a stroke" {
  expect traced([
    `     ____[20 40 60]_______`,
    `    /     __/  |___       \`,
    `   /     /         \       \`,
    `[10]   [30]        [50]    [70]`,
  ]) == "20.0>10 20.1>30 20.2>50 20.3>70"
  expect traced([`     [20]`, `  ___/  \___`, `[10]      [30]`]) == "20.0>10 20.1>30"
}

test "underscores need one start and one end" {
  expect traced([`[1]___[2]`]) == "0:3 two_starts"
  expect traced([`[1] __`]) == "0:4 loose_start"
  expect traced([`[1]__`]) == "0:3 loose_end"
  expect traced([`   [1 3]`, `  ___|___`, `[2]     [4]`]) == "1:5 two_ends"
}

test "lines join the top and the bottom of a frame" {
  expect traced([
    `      +----+----+`,
    `      | 20 | 40 |`,
    `      +----+----+__`,
    `     /     |       \`,
    `+----+  +----+      \`,
    `| 10 |  | 30 |      [50]`,
    `+----+  +----+`,
  ]) == "20.0>10 20.1>30 20.2>50"
}
