// What the course's settings allow, and which command lines are refused.
import server/scenarios { CommandResult, run_command, write_file }
import ./tool { exit_code, is_wrong_option, run_against, with_tool }

// Right if the lower of two middle keys may move up.
const lower_split = "[1 2 3]\ninsert 4\n  [2]\n /   \\\n[1] [3 4]\n"

// Right if a split may be lopsided, and boxes may have one key.
const lopsided_split = "[1 2 3 4]\ninsert 5\n  [2]\n /   \\\n[1] [3 4 5]\n"

// Right if a full box splits before the key goes in.
const early_split = "[1 2 3 4]\ninsert 0\n    [3]\n   /   \\\n[0 1 2] [4]\n"

test "the settings decide which splits pass" with scenarios {
  with_tool(() => {
    expect exit_code("-k 3", lower_split) == 0
    expect exit_code("-k 3 --promote lower", lower_split) == 0
    expect exit_code("-k 3 --promote upper", lower_split) == 1
    expect exit_code("-k 4 --min-keys 1 --promote any", lopsided_split) == 0
    expect exit_code("-k 4 --min-keys 1", lopsided_split) == 1
    expect exit_code("-k 4 --promote any", lopsided_split) == 1
    expect exit_code("-k 4 --split early", early_split) == 0
    expect exit_code("-k 4 --split either", early_split) == 0
    expect exit_code("-k 4 --min-keys 1", early_split) == 1
    expect exit_code("-k 9223372036854775807 good") == 0
  })
}

test "with early splits, a box that splits late is a mistake" with scenarios {
  report = """
    == early.txt ==
    Start (line 1): correct
      1 | [10 20 30]

    Step 1, insert 40 (line 2): correct
      3 |    [20]
      4 |    /  \\
      5 | [10]  [30 40]

    early.txt: 1 of 1 step correct
    == late.txt ==
    Start (line 1): correct
      1 | [10 20 30]

    Step 1, insert 40 (line 2): mistake
      3 |       [30]
        |       ^^^^
      4 |       /  \\
      5 | [10 20]  [40]
        | ^^^^^^^  ^^^^
      Mistake: the keys are right, but the course's rules don't give this tree. [10 20 30] splits, and 20 moves up.

      A correct next tree:
           [20]_
          /     \\
        [10]  [30 40]
      [10 20 30] splits, and 20 moves up.

    late.txt: 0 of 1 step correct, 1 with a mistake
    """
  with_tool(() => {
    write_file("early.txt", "[10 20 30]\ninsert 40\n   [20]\n   /  \\\n[10]  [30 40]\n")
    write_file("late.txt", "[10 20 30]\ninsert 40\n      [30]\n      /  \\\n[10 20]  [40]\n")
    expect run_command("-k 3 --split early early.txt late.txt")
      == CommandResult { exit_code: 1, stdout: "{report}\n" }
  })
}

test "with either timing, both pass, but only with the course's middle key" with scenarios {
  late = """
       [20   40    60]
      /    |     |    \\
    [10]  [30]  [50]  [70]
    insert 80
       [20   40    60]
      /    |     |    \\
    [10]  [30]  [50]  [70 80]
    """
  early = """
       [20   40    60]
      /    |     |    \\
    [10]  [30]  [50]  [70]
    insert 80
          ___[40]___
         /          \\
       [20]        [60]
       /  \\        /  \\
    [10]  [30]  [50]  [70 80]
    """
  with_tool(() => {
    write_file("late.txt", late)
    write_file("early.txt", early)
    write_file("upper.txt", "[10 20 30]\ninsert 40\n      [30]\n      /  \\\n[10 20]  [40]\n")
    expect run_command("-k 3 --split either --promote lower --brief late.txt early.txt upper.txt")
      == CommandResult {
        exit_code: 1,
        stdout: "late.txt: 1 of 1 step correct\n"
          + "early.txt: 1 of 1 step correct\n"
          + "upper.txt: 0 of 1 step correct, 1 with a mistake\n",
      }
  })
}

test "a lopsided split may pass, but a needless one doesn't" with scenarios {
  with_tool(() => {
    write_file("lopsided.txt", "[10 20 30 40]\ninsert 50\n   [20]\n   /  \\\n[10]  [30 40 50]\n")
    write_file("needless.txt", "[10 20 30]\ninsert 40\n   [20]\n   /  \\\n[10]  [30 40]\n")
    expect run_command("-k 4 --min-keys 1 --promote any --brief lopsided.txt needless.txt")
      == CommandResult {
        exit_code: 1,
        stdout: "lopsided.txt: 1 of 1 step correct\n"
          + "needless.txt: 0 of 1 step correct, 1 with a mistake\n",
      }
  })
}

test "impossible settings are refused" with scenarios {
  with_tool(() => {
    expect is_wrong_option(run_command("good"), "--max-keys is needed")
    expect is_wrong_option(run_command("-k 1"), "--max-keys: has to be at least 2")
    expect is_wrong_option(run_command("-k 4 --min-keys 0"), "--min-keys: has to be at least 1")
    expect is_wrong_option(run_command("-k 4 --min-keys 3"), "--min-keys can be at most 2")
    expect is_wrong_option(run_command("-k 2 --split early"), "an early split needs --max-keys")
  })
}

test "with either timing, an early split has to be able to meet the minimum" with scenarios {
  with_tool(() => {
    result = run_command("-k 4 --split either --min-keys 2", input: "insert 10\n[10]\n")
    expect is_wrong_option(result, "--min-keys")
  })
}

test "a gradebook needs an assignment" with scenarios {
  with_tool(() => {
    expect is_wrong_option(run_command("-k 2 --csv good"), "--csv needs --assignment")
  })
}

test "the assignment is never standard input" with scenarios {
  with_tool(() => {
    result = run_command("-k 2 good --assignment{each(" ", "=")}-", input: "insert 1")
    expect is_wrong_option(result, "--assignment")
  })
}

test "standard input can't be named twice" with scenarios {
  with_tool(() => {
    files = each("- -", "- good -", "- -- -", "-- - - -")
    result = run_command("-k 2 --brief {files}", input: "insert 1\n[1]\n")
    expect is_wrong_option(result, "- was given twice")
  })
}

test "no option may be given twice, in any spelling" with scenarios {
  spellings: List<Str> = each(
    ["-k 3", "-k4", "--max-keys 3", "--max-keys=4"],
    ["--min-keys 1", "--min-keys=1"],
    ["--split overflow", "--split=early"],
    ["--promote middle", "--promote=any"],
    ["--assignment good", "--assignment=wrong"],
    ["--brief"],
    ["--csv"],
  )
  (name, _) = spellings[spellings.size - 1].cut('=')
  others = ["-k 3", "--assignment good"].filter(option => not spellings.has(option)).join(" ")
  with_tool(() => {
    for first in spellings {
      expect exit_code("{others} {first} good") == 0
      for second in spellings {
        result = run_command("{others} {first} good {second}")
        expect is_wrong_option(result, "{name} was given twice")
      }
    }
  })
}

test "a repeated flag is named, unless it's a file's name after --" with scenarios {
  with_tool(() => {
    expect is_wrong_option(run_command("-k 2 --brief --brief good"), "--brief was given twice")

    write_file("--brief", "insert 1\n[1]")
    expect run_command("-k 2 --brief -- --brief")
      == CommandResult { stdout: "--brief: 1 of 1 step correct\n" }
  })
}

test "a file's name can't replace the assignment" with scenarios {
  with_tool(() => {
    write_file("ann.txt", "insert 5\n[5]\n")
    write_file("--assignment=ann.txt", "insert 20\n[10 20]\n")
    result = run_against("[10]\ninsert 20\n", "-k 2 --csv --assignment=ann.txt ann.txt")
    expect is_wrong_option(result, "--assignment was given twice")
  })
}
