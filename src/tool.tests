// Helpers for the tests that run the real main on a simulated machine.
import server/scenarios { CommandResult, run_command, write_file }
import ./main

pub const three_keys = "[10 20]\ninsert 30\ninsert 40\ninsert 50\n"

// The right steps for that assignment, with -k 2.
pub const step_30 = "insert 30\n   [20]\n   /  \\\n[10]  [30]\n"
pub const step_40 = "insert 40\n   [20]\n   /  \\\n[10]  [30 40]\n"
pub const step_50 = "insert 50\n   __[20 40]_\n  /     |    \\\n[10]  [30]  [50]\n"

// The machine has three files: good is correct, wrong has a mistake, and messy is unreadable.
pub fn with_tool(scene: fn()) {
  scenarios.run(
    main.main,
    autostart: false,
    files: [("good", "insert 1\n[1]\n"), ("wrong", "insert 1\n[2]\n"), ("messy", "insert 1\n[1\n")],
    scene,
  )
}

// Files that do the one assigned step, 30 into [10 20], and some more.
pub fn write_extra_steps() {
  step_60 = "insert 60\n   __[20 40]_\n  /     |    \\\n[10]  [30]  [50 60]\n"
  write_file("dodge.txt", "insert\n[]\ninsert 30\n[30]\n")
  write_file("keen.txt", "{step_30}{step_40}")
  write_file("smudged.txt", "{step_30}insert 40\n[10 x]\n{step_50}{step_60}")
  write_file("other.txt", "[10]\ninsert 30\n[10 30]\ninsert 40\n[10 30 40]\n")
}

pub fn exit_code(arguments: Str, input: Str = "") -> Int {
  run_command(arguments, input: input).exit_code
}

pub fn run_against(set: [u8], arguments: Str, input: Str = "") -> CommandResult {
  write_file("set.txt", set)
  run_command("--assignment set.txt {arguments}", input: input)
}

pub fn refusal(reason: Str) -> CommandResult {
  CommandResult { exit_code: 2, stderr: "treegrade: assignment \"set.txt\"{reason}\n" }
}

// Whether nothing was graded, and the error's message begins with `opening`.
pub fn is_wrong_option(result: CommandResult, opening: Str) -> Bool {
  result.exit_code == 2
    and result.stdout == ""
    and result.stderr.starts_with("treegrade: {opening}")
}
