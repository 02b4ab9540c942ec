// These tests run the real main on a simulated machine.
import server/scenarios { CommandResult, run_command, start_command }

// Right if the lower of two middle keys may move up.
const lower_split = "[1 2 3]\ninsert 4\n  [2]\n /   \\\n[1] [3 4]\n"

// Right if a split may be lopsided, and boxes may have one key.
const lopsided_split = "[1 2 3 4]\ninsert 5\n  [2]\n /   \\\n[1] [3 4 5]\n"

// Right if a full box splits before the key goes in.
const early_split = "[1 2 3 4]\ninsert 0\n    [3]\n   /   \\\n[0 1 2] [4]\n"

fn with_tool(scene: fn()) {
  scenarios.run(
    main,
    autostart: false,
    files: [("good", "insert 1\n[1]\n"), ("wrong", "insert 1\n[2]\n"), ("messy", "insert 1\n[1\n")],
    scene,
  )
}

fn exit_code(arguments: Str, input: Str = "") -> Int {
  run_command(arguments, input: input).exit_code
}

test "a file's report has its drawings and a summary" with scenarios {
  with_tool(() => {
    report = "Step 1, insert 1 (line 1): correct\n  2 | [1]\n\ngood: 1 of 1 step correct\n"
    expect run_command("-k 2 good") == CommandResult { stdout: report }
    expect run_command("-k 2 good good").stdout == "== good ==\n{report}".repeat(2)
  })
}

test "the exit code tells mistakes from drawing problems" with scenarios {
  with_tool(() => {
    expect exit_code("-k 2 good wrong") == 1
    expect exit_code("-k 2 messy good") == 3
    expect exit_code("-k 2 wrong messy") == 1
    expect exit_code("-k 2", input: each("", "[1]")) == 3
  })
}

test "a file that can't be read doesn't stop the others" with scenarios {
  with_tool(() => {
    expect run_command("-k 2 --brief missing wrong -", input: "insert 1\n[1]") == CommandResult {
      exit_code: 2,
      stdout: "wrong: 0 of 1 step correct, 1 with a mistake\n-: 1 of 1 step correct\n",
      stderr: "treegrade: \"missing\": no such file or folder\n",
    }
  })
}

test "the settings decide which splits pass" with scenarios {
  with_tool(() => {
    expect exit_code("-k 3", lower_split) == 0
    expect exit_code("-k 3 --promote lower", lower_split) == 0
    expect exit_code("-k 3 --promote upper", lower_split) == 1
    expect exit_code("-k 4 --min-keys 1 --promote any", lopsided_split) == 0
    expect exit_code("-k 4 --min-keys 1", lopsided_split) == 1
    expect exit_code("-k 4 --promote any", lopsided_split) == 1
    expect exit_code("-k 4 --split early", early_split) == 0
    expect exit_code("-k 4 --split either", early_split) == 0
    expect exit_code("-k 4 --min-keys 1", early_split) == 1
    expect exit_code("-k 9223372036854775807 good") == 0
  })
}

test "impossible settings are refused" with scenarios {
  with_tool(() => {
    result = run_command(
      each("good", "-k 1", "-k 4 --min-keys 0", "-k 4 --min-keys 3", "-k 2 --split early")
    )
    expect result.exit_code == 2
      and result.stdout == ""
      and result.stderr.starts_with("treegrade: ")
  })
}

test "a reader that goes away ends the tool with 141" with scenarios {
  with_tool(() => {
    process = start_command("-k 2 good")
    process.close_output()
    expect process.wait_for_exit(1m) == 141
  })
}
