// What --csv prints.
import csv
import printf
import random
import server/scenarios { CommandResult, write_file }
import ./grading
import ./helpers { course_of }
import ./homework { Piece, graded_against }
import ./report { gradebook_header, gradebook_row }
import ./tool {
  refusal, run_against, step_30, step_40, step_50, three_keys, with_tool, write_extra_steps,
}

const header =
  "file,assigned,correct,mistake,drawing_problem,partly_checked,out_of_order,missing,extra,start,"
    + "extra_not_correct\n"

fn row_for(name: Str, text: Str, set: Str) -> Text {
  (results, counted) = graded_against(set, text)
  gradebook_row(name, results, counted)
}

// Rows and counts

test "the gradebook has a row for each file that's graded" with scenarios {
  with_tool(() => {
    write_file("named, right.txt", "Homework 3\n{step_30}{step_40}{step_50}")
    write_file("named.txt", "Homework 3\ninsert 30\n[20 30]\n")
    write_file("photo.txt", "a\u{0}b")
    write_file("smudged.txt", "insert 30\n[10 x]\ninsert 40\n[30 40]\n")
    write_file(
      "keyless.txt",
      step_30 + step_40.replace("insert 40", "insert the next key") + step_50,
    )
    write_file("blank.txt", "")
    files = "'named, right.txt' named.txt photo.txt smudged.txt keyless.txt blank.txt"
    expect run_against(three_keys, "-k 2 --csv {each("", "--brief")} {files}") == CommandResult {
      exit_code: 2,
      stdout: header
        + "\"named, right.txt\",3,3,0,0,0,0,0,0,correct,0\n"
        + "named.txt,3,0,1,0,0,0,2,0,correct,0\n"
        + "smudged.txt,3,0,1,1,0,0,1,0,correct,0\n"
        + "keyless.txt,3,2,0,0,0,0,1,1,correct,1\n"
        + "blank.txt,3,0,0,0,0,0,3,0,correct,0\n",
      stderr: "treegrade: \"photo.txt\" isn't UTF-8 text\n",
    }
  })
}

test "the gradebook shows an unreadable start, and a step that's partly checked" with scenarios {
  with_tool(() => {
    write_file("right.txt", "3. Homework\n{step_30}{step_40}{step_50}")
    write_file("partly.txt", "3. Homework\ninsert 30\n[20 30]\n")
    expect run_against(three_keys, "-k 2 --csv right.txt partly.txt") == CommandResult {
      exit_code: 3,
      stdout: header
        + "right.txt,3,3,0,0,0,0,0,0,drawing problem,0\n"
        + "partly.txt,3,0,0,0,1,0,2,0,drawing problem,0\n",
    }
  })
}

test "the gradebook has its header, unless the assignment is refused" with scenarios {
  with_tool(() => {
    expect run_against("insert 1\ninsert 2", "-k 2 --csv", "insert 2\n[2]\ninsert 1\n[1 2]")
      == CommandResult { exit_code: 4, stdout: "{header}-,2,1,0,0,0,1,0,0,correct,0\n" }
    expect run_against(three_keys, "-k 2 --csv missing").stdout == header
    expect run_against("[10 20]\ninsert 30\ninsert 20\n", "-k 2 --csv", step_30)
      == refusal(": line 3 inserts 20, which is in the starting tree")
  })
}

test "the gradebook counts the extra steps that aren't correct" with scenarios {
  with_tool(() => {
    write_extra_steps()
    write_file("--assignment=keen.txt", step_30)
    files = "dodge.txt keen.txt smudged.txt other.txt --assignment=keen.txt"
    expect run_against("[10 20]\ninsert 30\n", "-k 2 --csv -- {files}") == CommandResult {
      exit_code: 1,
      stdout: header
        + "dodge.txt,1,1,0,0,0,0,0,1,correct,1\n"
        + "keen.txt,1,1,0,0,0,0,0,1,correct,0\n"
        + "smudged.txt,1,1,0,0,0,0,0,3,correct,2\n"
        + "other.txt,1,1,0,0,0,0,0,1,mistake,1\n"
        + "./--assignment=keen.txt,1,1,0,0,0,0,0,0,correct,0\n",
    }
  })
}

test "large counts in the gradebook are plain digits" {
  set = List.filled_by(1000, key => "insert {key}\n").join("")
  expect row_for("-", "insert\n".repeat(1200), set) == "-,1000,0,0,0,0,0,1000,1200,correct,1200\n"
}

test "any file's row counts each assigned key once" (pieces: List<Piece>, name: Text) {
  text = pieces.map(piece => piece.text).join("") + "\ninsert 2\n[2]"
  shown_name = printf.replace_control_chars(name)
  row = row_for(shown_name, text, "insert 1\ninsert 2\ninsert 3")
  [_, cells] = csv.rows(gradebook_header + row, ',') else panic("a row is one line")
  is_formula = shown_name != "-" and ["=", "+", "-", "@"].any(sign => shown_name.starts_with(sign))
  expect cells[0] == if is_formula { "./{shown_name}" } else { shown_name }
  expect cells.size == 11 and cells[1] == "3"
  expect cells[2..8].sum(cell => cell.to_int() else panic("a count is a number")) == 3
}

test "a row is clean only if every drawing is correct" (seed: u64) {
  var rng = random.new(seed), keys = List<Int>(), text = ""
  for key in 1..=5 {
    keys.push(key)
    text.add("insert {key}\n")
    text.add(match rng.below(12) {
      0 => "[]\n"
      1 => "[x]\n"
      2 => ""
      else => "{keys}\n"
    })
  }

  // Steps 1, 3 and 5 are extra.
  is_correct = grading.grade(text, course_of(9)).map(graded => graded.verdict is :correct)
  [names, cells] = csv.rows(gradebook_header + row_for("-", text, "insert 2\ninsert 4"), ',')
    else panic("a row is one line")
  row = Map.of_pairs(List.filled_by(names.size, at => (copy names[at], copy cells[at])))
  expect row.get("extra_not_correct") == "{[1, 3, 5].count(step => not is_correct[step])}"
  is_clean = row.get("start") == "correct"
    and row.get("correct") == "2"
    and row.get("extra_not_correct") == "0"
  expect is_clean == not is_correct.has(false)
}

// Names

test "a name in the gradebook is quoted only for a comma or a double quote" {
  for (name, cell) in [
    (" a;b ", " a;b "),
    ("\u{feff}", "\u{feff}"),
    ("a,b", `"a,b"`),
    (`"a" b`, `"""a"" b"`),
  ] {
    expect row_for(name, "[5]", "insert 1") == "{cell},1,0,0,0,0,0,1,0,mistake,0\n"
  }
}

test "a name that begins like a formula gets ./ in front, inside any quotes" {
  for (name, cell) in [
    ("=1+1", "./=1+1"),
    ("+", "./+"),
    ("--", "./--"),
    ("-,", `"./-,"`),
    (`@a("b")`, `"./@a(""b"")"`),
    (`"=a`, `"""=a"`),
    ("a=b", "a=b"),
    ("./=a", "./=a"),
    ("-", "-"),
  ] {
    expect row_for(name, "[5]", "insert 1") == "{cell},1,0,0,0,0,0,1,0,mistake,0\n"
  }
}

test "a name like a formula is changed in the gradebook, and nowhere else" with scenarios {
  with_tool(() => {
    write_file("-1.txt", "insert 1\n[1]")
    expect run_against("insert 1", "-k 2 --csv -- -1.txt -", "insert 1\n[1]") == CommandResult {
      stdout: "{header}./-1.txt,1,1,0,0,0,0,0,0,correct,0\n-,1,1,0,0,0,0,0,0,correct,0\n",
    }

    report = run_against("insert 1", "-k 2 -- -1.txt -1.txt").stdout
    expect report.starts_with("== -1.txt ==\n")
    expect report.ends_with("\n-1.txt: 1 of 1 assigned step correct\n")
  })
}

test "a class with remarks and odd names gets its gradebook" with scenarios {
  with_tool(() => {
    write_file("=1+1.txt", "Ann Lee\n{step_30}")
    write_file("@bo, b.txt", "Bo Chen\n[10 20]\n{step_30}The root splits, and 20 moves up.\n")
    write_file("+cy.txt", step_30)
    write_file("a=b.txt", step_30)
    files = "=1+1.txt '@bo, b.txt' +cy.txt a=b.txt -"
    expect run_against("[10 20]\ninsert 30\n", "-k 2 --csv {files}", step_30) == CommandResult {
      stdout: header
        + "./=1+1.txt,1,1,0,0,0,0,0,0,correct,0\n"
        + "\"./@bo, b.txt\",1,1,0,0,0,0,0,0,correct,0\n"
        + "./+cy.txt,1,1,0,0,0,0,0,0,correct,0\n"
        + "a=b.txt,1,1,0,0,0,0,0,0,correct,0\n"
        + "-,1,1,0,0,0,0,0,0,correct,0\n",
    }
  })
}
