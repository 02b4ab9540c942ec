test "a file is divided at its headings, and rows keep their line numbers" {
  expect sections("# Ann\nStart:\n [1]\n\ninsert 2\r\n\r\n [1 2]  # easy\r\n# aside\n\n |\n\n") == [
    Section { heading: :start, line: 2, rows: [SourceRow { line: 3, text: " [1]" }] },
    Section {
      heading: :insert(2),
      line: 5,
      rows: [
        SourceRow { line: 7, text: " [1 2]" },
        SourceRow { line: 9, text: "" },
        SourceRow { line: 10, text: " |" },
      ],
    },
  ]
}

test "the start needs no heading and no drawing" {
  expect sections("[1]\ninsert 2")[0].rows == [SourceRow { line: 1, text: "[1]" }]
  expect sections(each("", "insert 2"))[0] == Section { heading: :start, line: 1, rows: [] }
}

fn row_lines(text: Str) -> List<Int> {
  sections(text).flat_map(section => section.rows.map(row => row.line))
}

test "a remark may quote a box whose keys are drawn" {
  remark = each("So [-1 2 3] splits.", "Split: [\u{2212}1,2,3]", "It was []", "Question 4 [5 pts]")
  expect row_lines("insert 3\n{remark}\n  [2]\n{remark}\n /   \\\n[-1] [3]\n{remark}") == [3, 5, 6]
}

test "a box with a key that isn't drawn is a row, whatever its label" {
  row = each("Start: [1 2]", "I have [2] here", "x [-1]", "x [1 2", "x1 2]", "Top +-+", "a ┌──┐")
  expect row_lines("Ann\n{row}\ninsert 2\n[2]") == [2, 4]
  expect row_lines("[2]\ninsert 1\n{row}\nAnn\n[1]\n{row}") == [1, 3, 5, 6]
}

test "a dash beside a key in a labeled box makes it another key" {
  expect row_lines("{each("start|[10 20-^", "Start-10]")}\n[10 20]") == [1, 2]
}

test "a stroke makes a row of a remark only inside a drawing" {
  line = each("Ann Lee | 12345", "left / \\ right", "x \u{2571}", "left/ \\right")
  expect row_lines("{line}\ninsert 1\n{line}\n[1]\n\n{line}") == [4]
  expect row_lines("[2]\n{line}\n[1] [3]") == [1, 2, 3]
  expect row_lines("[2]\n{line}\nLeaves: [1] [3]") == [1, 2, 3]
  expect row_lines("[2]\n{each("and/or", "w/ room", "Date: 1/8", "Name: ___")}\n[1]") == [1, 3]
}

test "an X with no digit or other letter is a row, but only inside a drawing" {
  line = each("X", "  x", "X  x.", "x_X")
  expect row_lines("{line}\n[2]\n\n{line}\n\n[1]\n{line}\n\u{a0}") == [2, 3, 4, 5, 6, 8]
  expect row_lines("Root: [2]\n{line}\nLeaves: [1] [3]") == [1, 2, 3]
  expect row_lines("[2]\n{each("Xu", "X 1", "x é", "X ٢")}\n[1]") == [1, 3]
}

test "no kind of white space around a drawing makes a row of a remark" {
  for code in 1..=0x3000 {
    some(space) = Char.of(u32(code)) else continue
    if not space.is_space() or space == '\n' { continue }

    found = row_lines("{space}\nAnn | Lee\n[1]\nAnn | Lee\n{space}\ninsert 2")
    expect not found.has(2) and not found.has(4)
  }
}

test "nothing above the heading \"start\" is a labeled row" {
  expect sections("Ann Lee [12345]\nstart\n[1]") == sections("\nstart\n[1]")
}

test "a line with a digit after \"start\" is a row only where the start has no other" {
  expect row_lines("Start: 1\nAnn\nstart\nstart2\ninsert 3\nStart: 3") == [1, 4]
  expect row_lines("Start: 1") == [1]
  expect row_lines("Start: 1\n{each("[]", "Tree: [2]")}\nStart: 3") == [2]
  expect row_lines(each("Starting: 1", "Start at 1", "Restart: 1", "Start.  # 1", "Tree: 1")) == []
}

test "a # begins a comment, unless it's between the word \"step\" and a digit" {
  word = each(
    "step",
    "STEP",
    "a Step",
    "(step",
    "steps",
    "footstep",
    "éstep",
    "1step",
    "step:",
    "step 1",
    "",
  )
  space = each("", " ", "   ")
  after = each("1", "07 x", " 1", "x", "-1", "#1", "")
  lead = each("[1] ", "[1] step #9 ")
  is_number = word is "step" | "STEP" | "a Step" | "(step" and after is "1" | "07 x"
  kept = if is_number { "{lead}{word}{space}#{after}" } else { "{lead}{word}" }
  expect sections("{lead}{word}{space}#{after} # step #2")[0].rows
    == [SourceRow { line: 1, text: kept.trim_end() }]
}
