// Which files are refused, and what becomes of the others.
import server/scenarios { CommandResult, run_command, write_file }
import ./tool { refusal, run_against, step_30, with_tool }

type Handed = good | wrong | missing | binary(before: List<u8>, after: List<u8>)

test "a file that can't be read doesn't stop the others" with scenarios {
  with_tool(() => {
    expect run_command("-k 2 --brief missing wrong -", input: "insert 1\n[1]") == CommandResult {
      exit_code: 2,
      stdout: "wrong: 0 of 1 step correct, 1 with a mistake\n-: 1 of 1 step correct\n",
      stderr: "treegrade: \"missing\": no such file or folder\n",
    }
  })
}

test "a file in UTF-16 is refused, and the others are graded" with scenarios {
  with_tool(() => {
    write_file("ann.txt", "insert 1\n[1]\n")
    write_file("wide.txt", "insert 1\n[1]\n".bytes.flat_map(byte => [byte, 0]))
    write_file("cy.txt", "insert 1\n[2]\n")
    expect run_command("-k 2 --brief ann.txt wide.txt cy.txt") == CommandResult {
      exit_code: 2,
      stdout: "ann.txt: 1 of 1 step correct\ncy.txt: 0 of 1 step correct, 1 with a mistake\n",
      stderr: "treegrade: \"wide.txt\" isn't UTF-8 text\n",
    }
  })
}

test "a file may have 1,000,000 bytes, and no more" with scenarios {
  with_tool(() => {
    largest = "insert 1\n[1] #".pad_end(1_000_000, 'x')
    write_file("largest", largest)
    write_file("huge", largest + "x")
    expect run_command("-k 2 --brief huge largest") == CommandResult {
      exit_code: 2,
      stdout: "largest: 1 of 1 step correct\n",
      stderr: "treegrade: \"huge\" is larger than 1,000,000 bytes\n",
    }
  })
}

test "files that are refused leave the others' reports as they were" (
  first: Handed,
  second: Handed,
  third: Handed,
) with scenarios {
  with_tool(() => {
    var names = "", stdout = "", stderr = ""
    for at, handed in [first, second, third] {
      name = "file{at}"
      names.add(" {name}")
      match handed {
        :good | :wrong => {
          write_file(name, if handed is :good { "insert 1\n[1]" } else { "insert 1\n[2]" })
          stdout.add("== {name} ==\n{run_command("-k 2 {name}").stdout}")
        }
        :missing => stderr.add("treegrade: \"{name}\": no such file or folder\n")
        :binary(before, after) => {
          write_file(name, before + [0] + after)
          stderr.add("treegrade: \"{name}\" isn't UTF-8 text\n")
        }
      }
    }

    expect run_command("-k 2{names} -", input: "[1]\u{0}") == CommandResult {
      exit_code: 2,
      stdout,
      stderr: stderr + "treegrade: \"standard input\" isn't UTF-8 text\n",
    }
  })
}

test "a refused assignment gets one line, and nothing is graded" with scenarios {
  with_tool(() => {
    expect run_command("-k 2 --assignment set.txt good") == refusal(": no such file or folder")
    expect run_against("insert 1\u{0}", "-k 2 good missing") == refusal(" isn't UTF-8 text")
    expect run_against("insert 1 #".pad_end(1_000_001, 'x'), "-k 2 good")
      == refusal(" is larger than 1,000,000 bytes")
    expect run_against("[10 20]\ninsert 30\ninsrt 40\ninsert 50\n", "-k 2", step_30)
      == refusal(": line 3 has a drawing problem: this isn't part of a box or a line")
  })
}
