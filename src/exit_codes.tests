// Which exit code a run gets.
import random
import server/scenarios { CommandResult, start_command, write_file }
import ./helpers { drawing_of }
import ./model { CoursePlan, right_steps, shuffled_keys }
import ./tool { exit_code, run_against, step_30, step_40, step_50, three_keys, with_tool }
import ./tree

type Departure = faithful | skip | swap | change | add | other_start

test "the exit code tells mistakes from drawing problems" with scenarios {
  with_tool(() => {
    expect exit_code("-k 2 good wrong") == 1
    expect exit_code("-k 2 messy good") == 3
    expect exit_code("-k 2 wrong messy") == 1
    expect exit_code("-k 2", input: each("", "[1]")) == 3
  })
}

test "a skipped step makes the exit code 4" with scenarios {
  with_tool(() => {
    write_file("ann.txt", "+-------+\n| 10|20 |\n+-------+\n{step_30}{step_40}{step_50}")
    write_file("bo.txt", "[10, 20]\n{step_30}insert 50\n   [20]\n   /  \\\n[10]  [30 50]\n")
    write_file("cy.txt", "{step_30}{step_40}{step_50}")
    expect run_against(three_keys, "-k 2 --brief ann.txt bo.txt cy.txt") == CommandResult {
      exit_code: 4,
      stdout: "ann.txt: 3 of 3 assigned steps correct\n"
        + "bo.txt: 2 of 3 assigned steps correct, 1 missing\n"
        + "cy.txt: 3 of 3 assigned steps correct\n",
    }
  })
}

test "any other fault outranks steps that weren't the assigned ones" with scenarios {
  with_tool(() => {
    for (files, code) in [("good", 4), ("good messy", 3), ("wrong good", 1), ("good missing", 2)] {
      expect run_against("insert 7", "-k 2 {files}").exit_code == code
    }

    expect run_against("insert 7", "-k 2", each("", "[]")).exit_code == 3
    expect run_against("insert 1", "-k 2", "insert 1\n[1]\ninsert 2\n[2]").exit_code == 1
  })
}

test "a right run exits with 0 only if it's the assigned one, whatever its splits" (
  plan: CoursePlan,
  departure: Departure,
  seed: u64,
) with scenarios {
  course = plan.course()
  var rng = random.new(seed)
  all_keys = shuffled_keys(16, seed)
  given = rng.below(8)
  var root = right_steps(all_keys[..given], course, edit rng).last()?.after else tree.empty()
  var keys = copy all_keys[given..]
  set = drawing_of(root) + keys.map(key => "\ninsert {key}").join("")

  at = rng.below(keys.size - 1)
  match departure {
    :faithful => {}
    :skip => _ = keys.remove(at)
    :swap => keys.swap(at, at + 1)
    :change => keys[at] = 1000
    :add => keys.insert(at, 1000)
    :other_start => root = right_steps([1000], course, edit rng, root)[0].after
  }

  is_start_drawn = departure is :other_start or rng.below(2) == 0
  var text = if is_start_drawn { drawing_of(root) } else { "" }
  for right in right_steps(keys, course, edit rng, root) {
    text.add("\ninsert {right.key}\n{drawing_of(right.after)}")
  }

  settings = "-k {course.max_keys} --min-keys {course.min_keys} "
    + "--split {course.timing.name} --promote {course.promotion.name}"
  with_tool(() => {
    expect run_against(set, settings, text).exit_code == match departure {
      :faithful => 0
      :skip | :swap | :change | :add => 4
      :other_start => 1
    }
  })
}

test "a reader that goes away ends the tool with 141" with scenarios {
  with_tool(() => {
    process = start_command("-k 2 good")
    process.close_output()
    expect process.wait_for_exit(1m) == 141
  })
}
