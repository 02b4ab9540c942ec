// Whole reports, as the command prints them.
import server/scenarios { CommandResult, run_command }
import ./tool { run_against, step_40, three_keys, with_tool, write_extra_steps }

// Right work, and each kind of fault

test "a file's report has its drawings and a summary" with scenarios {
  with_tool(() => {
    report = "Step 1, insert 1 (line 1): correct\n  2 | [1]\n\ngood: 1 of 1 step correct\n"
    expect run_command("-k 2 good") == CommandResult { stdout: report }
    expect run_command("-k 2 good good").stdout == "== good ==\n{report}".repeat(2)
  })
}

test "a line that starts under a key, or crosses another, is marked as unclear" with scenarios {
  input = """
    [10 20]
    insert 30
       [20]
       / |
    [10] [30]
    insert 40
      [ 20 ]
       \\ /
       / \\
    [10] [30 40]
    """
  report = """
    Start (line 1): correct
      1 | [10 20]

    Step 1, insert 30 (line 2): drawing problem
      3 |    [20]
      4 |    / |
        |      ?
      5 | [10] [30]
      Drawing problem at line 4, column 6: this line starts under a key, so it isn't clear which gap it belongs to.

      A correct next tree:
           [20]
          /    \\
        [10]  [30]
      [10 20 30] splits, and 20 moves up.

    Step 2, insert 40 (line 6): drawing problem
       7 |   [ 20 ]
       8 |    \\ /
         |    ?
       9 |    / \\
      10 | [10] [30 40]
      Drawing problem at line 8, column 4: this line seems to cross another one.

    -: 0 of 2 steps correct, 2 with a drawing problem
    """
  with_tool(() => {
    expect run_command("-k 2", input: input) == CommandResult { exit_code: 3, stdout: "{report}\n" }
  })
}

test "keys out of order and leaves at different depths are marked" with scenarios {
  input = """
       [20]
       /  \\
    [30]  [10]
    insert 40
       [20]
       /  \\
    [10]  [40 30]
    insert 50
          [40]
          /  \\
       [20]  [50]
       /  \\
    [10]  [30]
    """
  report = """
    Start (line 1): mistake
      1 |    [20]
      2 |    /  \\
      3 | [30]  [10]
        |  ^^    ^^
      Mistake at line 3, column 2: 30 hangs to the left of 20, so it has to be smaller.
      Mistake at line 3, column 8: 10 hangs to the right of 20, so it has to be greater.

    Step 1, insert 40 (line 4): mistake
      5 |    [20]
      6 |    /  \\
      7 | [10]  [40 30]
        |           ^^
      Mistake at line 7, column 11: 30 comes after 40, so it has to be greater.

    Step 2, insert 50 (line 8): mistake
       9 |       [40]
      10 |       /  \\
      11 |    [20]  [50]
         |          ^^^^
      12 |    /  \\
      13 | [10]  [30]
      Mistake at line 11, column 10: this leaf is at depth 1, but the leftmost leaf is at depth 2.

    -: 0 of 2 steps correct, 2 with a mistake, a mistake in the starting tree
    """
  with_tool(() => {
    expect run_command("-k 2", input: input) == CommandResult { exit_code: 1, stdout: "{report}\n" }
  })
}

test "a repeated key and a mistyped one are mistakes" with scenarios {
  input = """
    [10]
    insert 10
    [10]
    insert 20
    [10 25]
    """
  report = """
    Start (line 1): correct
      1 | [10]

    Step 1, insert 10 (line 2): mistake
      3 | [10]
      Mistake: 10 is in the tree already, so it can't be added.

      A correct next tree:
        [10]
      No box splits.

    Step 2, insert 20 (line 4): mistake
      5 | [10 25]
        |     ^^
      Mistake: 20 was to be inserted, but it isn't here.
      Mistake at line 5, column 5: 25 wasn't in the previous tree, and isn't the key to insert.

    -: 0 of 2 steps correct, 2 with a mistake
    """
  with_tool(() => {
    expect run_command("-k 2", input: input) == CommandResult { exit_code: 1, stdout: "{report}\n" }
  })
}

// Steps after a drawing problem

test "keys that are lost behind a smudge are a mistake" with scenarios {
  input = """
    [10 20]
    insert 30
       [20]
       /  \\
    [10]  [30] oops
    insert 40
    [40]
    insert 50
    [40 50]
    """
  report = """
    Start (line 1): correct
      1 | [10 20]

    Step 1, insert 30 (line 2): drawing problem
      3 |    [20]
      4 |    /  \\
      5 | [10]  [30] oops
        |            ????
      Drawing problem at line 5, column 12: this isn't part of a box or a line.

      A correct next tree:
           [20]
          /    \\
        [10]  [30]
      [10 20 30] splits, and 20 moves up.

    Step 2, insert 40 (line 6): mistake
      7 | [40]
      Mistake: 10 should be in the tree by now, but it isn't.
      Mistake: 20 should be in the tree by now, but it isn't.
      Mistake: 30 should be in the tree by now, but it isn't.

    Step 3, insert 50 (line 8): correct
      9 | [40 50]

    -: 1 of 3 steps correct, 1 with a mistake, 1 with a drawing problem
    """
  with_tool(() => {
    expect run_command("-k 2", input: input) == CommandResult { exit_code: 1, stdout: "{report}\n" }
  })
}

test "keys that were stated for missing drawings can't be left out" with scenarios {
  input = """
    [5 x]
    insert 9
    insert -2
    insert 7
    [5]
    """
  report = """
    Start (line 1): drawing problem
      1 | [5 x]
        |    ?
      Drawing problem at line 1, column 4: a key has to be a whole number that fits in 64 bits.

    Step 1, insert 9 (line 2): drawing problem
      Drawing problem: this step has no drawing.

    Step 2, insert -2 (line 3): drawing problem
      Drawing problem: this step has no drawing.

    Step 3, insert 7 (line 4): mistake
      5 | [5]
      Mistake: 7 was to be inserted, but it isn't here.
      Mistake: -2 should be in the tree by now, but it isn't.
      Mistake: 9 should be in the tree by now, but it isn't.

    -: 0 of 3 steps correct, 1 with a mistake, 2 with a drawing problem, a drawing problem in the starting tree
    """
  with_tool(() => {
    expect run_command("-k 4", input: input) == CommandResult { exit_code: 1, stdout: "{report}\n" }
  })
}

test "a heading with no key doesn't hide lost keys" with scenarios {
  input = """
    [10 20]
    insert the next key
    [20 30]
    insert 40
    [20 30 40]
    """
  report = """
    Start (line 1): correct
      1 | [10 20]

    Step 1 (line 2): mistake
      3 | [20 30]
      Drawing problem: the heading needs one whole number after "insert".
      Mistake: 10 should be in the tree by now, but it isn't.

    Step 2, insert 40 (line 4): correct
      5 | [20 30 40]

    -: 1 of 2 steps correct, 1 with a mistake
    """
  with_tool(() => {
    expect run_command("-k 3", input: input) == CommandResult { exit_code: 1, stdout: "{report}\n" }
  })
}

test "a step that's hidden in an unreadable drawing doesn't make its key a mistake" with scenarios {
  input = """
    [10 20]
    insert 30
       [20]
       /  \\
    [10]  [30]
    now add 40
       [20]
       /  \\
    [10]  [30 40]
    insert 50
       __[20 40]_
      /     |    \\
    [10]  [30]  [50]
    """
  with_tool(() => {
    expect run_command("-k 2 --brief", input: input) == CommandResult {
      exit_code: 3,
      stdout: "-: 0 of 2 steps correct, 1 with a drawing problem, 1 partly checked\n",
    }
  })
}

// With an assignment

test "a file with no start is graded from the assigned tree" with scenarios {
  report = """
    Step 1, insert 30 (line 1): mistake
      2 | [10 20 30]
        | ^^^^^^^^^^
      Mistake at line 2, column 1: this box has 3 keys, but can hold at most 2.

      A correct next tree:
           [20]
          /    \\
        [10]  [30]
      [10 20 30] splits, and 20 moves up.

    Step 2, insert 40 (line 3): partly checked
      4 |    [20]
      5 |    /  \\
      6 | [10]  [30 40]
      The previous drawing isn't a readable B-tree, so this step can't be checked in full.

    Missing: insert 50.
    -: 0 of 3 assigned steps correct, 1 with a mistake, 1 partly checked, 1 missing
    """
  with_tool(() => {
    expect run_against(three_keys, "-k 2", "insert 30\n[10 20 30]\n" + step_40)
      == CommandResult { exit_code: 1, stdout: "{report}\n" }
  })
}

test "a start that isn't the assigned one is a mistake" with scenarios {
  report = """
    Start (line 1): mistake
      1 | [10 25]
      Mistake: this isn't the assigned starting tree.

    Step 1, insert 30 (line 2): correct
      3 | [10 25 30]

    -: 1 of 1 assigned step correct, a mistake in the starting tree
    """
  with_tool(() => {
    expect run_against("[10 20]\ninsert 30\n", "-k 3", "[10 25]\ninsert 30\n[10 25 30]\n")
      == CommandResult { exit_code: 1, stdout: "{report}\n" }
  })
}

test "a student needn't split as the worked solution does" with scenarios {
  with_tool(() => {
    expect run_against(
      "[10 20 30]\n" + step_40,
      "-k 3 --brief",
      "insert 40\n      [30]\n      /  \\\n[10 20]  [40]\n",
    ) == CommandResult { stdout: "-: 1 of 1 assigned step correct\n" }
  })
}

test "swapped, skipped and changed steps are listed above the summary" with scenarios {
  set = "insert 1\ninsert 2\ninsert 3\ninsert 4\ninsert 5\n"
  input = "insert 5\n[5]\ninsert 1\n[1 5]\ninsert 3\n[1 3 5]\n"
    + "insert 2\n[1 2 3 5]\ninsert 9\n[1 2 3 5 9]\n"
  report = """
    Step 1, insert 5 (line 1): correct
      2 | [5]

    Step 2, insert 1 (line 3): correct
      4 | [1 5]

    Step 3, insert 3 (line 5): correct
      6 | [1 3 5]

    Step 4, insert 2 (line 7): correct
      8 | [1 2 3 5]

    Step 5, insert 9 (line 9): correct
      10 | [1 2 3 5 9]

    Out of order: insert 2, at step 4 (line 7).
    Missing: insert 4.
    Out of order: insert 5, at step 1 (line 1).
    Extra: step 5 (line 9).
    -: 2 of 5 assigned steps correct, 2 out of order, 1 missing, 1 extra
    """
  with_tool(() => {
    expect run_against(set, "-k 6", input) == CommandResult { exit_code: 4, stdout: "{report}\n" }
  })
}

test "the summary counts the extra steps that aren't correct" with scenarios {
  with_tool(() => {
    write_extra_steps()
    files = "dodge.txt keen.txt smudged.txt other.txt"
    expect run_against("[10 20]\ninsert 30\n", "-k 2 --brief {files}") == CommandResult {
      exit_code: 1,
      stdout: "dodge.txt: 1 of 1 assigned step correct, 1 extra (1 not correct)\n"
        + "keen.txt: 1 of 1 assigned step correct, 1 extra\n"
        + "smudged.txt: 1 of 1 assigned step correct, 3 extra (2 not correct)\n"
        + "other.txt: 1 of 1 assigned step correct, 1 extra (1 not correct), a mistake in the starting tree\n",
    }
  })
}
