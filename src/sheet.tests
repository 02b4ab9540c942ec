fn headings(text: Str) -> List<Heading> { sections(text).map(section => section.heading) }

test "a file is divided at its headings, and rows keep their line numbers" {
  expect sections("# Ann\nStart:\n [1]\n\ninsert 2\r\n\r\n [1 2]  # easy\r\n# aside\n\n |\n\n") == [
    Section { heading: :start, line: 2, rows: [SourceRow { line: 3, text: " [1]" }] },
    Section {
      heading: :insert(2),
      line: 5,
      rows: [
        SourceRow { line: 7, text: " [1 2]" },
        SourceRow { line: 9, text: "" },
        SourceRow { line: 10, text: " |" },
      ],
    },
  ]
}

test "the start needs no heading and no drawing" {
  expect sections("[1]\ninsert 2")[0].rows == [SourceRow { line: 1, text: "[1]" }]
  expect sections(each("", "insert 2"))[0] == Section { heading: :start, line: 1, rows: [] }
}

test "a heading may have a label, capitals and colons" {
  heading = each("insert -3", "  INSERT: -3", "Step 1: Insert -3:", "insert \u{2212}3 # note")
  expect headings(heading) == [:start, :insert(-3)]
}

test "a label may have brackets and strokes, if it doesn't look like a drawing" {
  label = each("[Step 2]", "[5 pts]", "2/5", "Q1 |", "2)", "+", "---")
  expect headings("{label} insert 3") == [:start, :insert(3)]
}

test "a line with a box before \"insert\" isn't a heading" {
  expect headings("{each("[]", "[1 2", "Given [1, 2],", "[a] [1]")} insert 3") == [:start]
}

test "a heading needs exactly one key" {
  expect headings(each("insert", "insert x", "insert 1 2", "insert 1, 2"))
    == [:start, :insert(none)]
}

test "a second start isn't a heading" {
  expect sections("insert 1\nstart")[1].rows == [SourceRow { line: 2, text: "start" }]
}

test "a heading may have a step number, parentheses or a full stop" {
  heading = each("Step #1: insert 30", "(insert 30)", "insert(30)", "Insert 30.")
  expect headings(heading) == [:start, :insert(30)]
}
