// Sections, line numbers and comments. The other kinds of line are tested in headings.tests,
// remarks.tests and prose.tests.

test "a file is divided at its headings, and rows keep their line numbers" {
  expect sections("# Ann\nStart:\n [1]\n\ninsert 2\r\n\r\n [1 2]  # easy\r\n# aside\n\n |\n\n") == [
    Section { heading: :start, line: 2, rows: [SourceRow { line: 3, text: " [1]" }] },
    Section {
      heading: :insert(2),
      line: 5,
      rows: [
        SourceRow { line: 7, text: " [1 2]" },
        SourceRow { line: 9, text: "" },
        SourceRow { line: 10, text: " |" },
      ],
    },
  ]
}

test "the start needs no heading and no drawing" {
  expect sections("[1]\ninsert 2")[0].rows == [SourceRow { line: 1, text: "[1]" }]
  expect sections(each("", "insert 2"))[0] == Section { heading: :start, line: 1, rows: [] }
}

test "a # begins a comment, unless it's between the word \"step\" and a digit" {
  word = each(
    "step",
    "STEP",
    "a Step",
    "(step",
    "steps",
    "footstep",
    "éstep",
    "1step",
    "step:",
    "step 1",
    "",
  )
  space = each("", " ", "   ")
  after = each("1", "07 x", " 1", "x", "-1", "#1", "")
  lead = each("[1] ", "[1] step #9 ")
  is_number = word is "step" | "STEP" | "a Step" | "(step" and after is "1" | "07 x"
  kept = if is_number { "{lead}{word}{space}#{after}" } else { "{lead}{word}" }
  expect sections("{lead}{word}{space}#{after} # step #2")[0].rows
    == [SourceRow { line: 1, text: kept.trim_end() }]
}
