// What the tests in commands/ share, and the tests of what all commands have in common. They run
// the real main on a simulated machine.
import server/scenarios { CommandResult, read_file, run_command, start_command, write_file }

pub const leeds = "Central: LS1-6, LS11 5-9, !LS4 2\nNorth: LS6-8  # since May\n"

pub const not_saved = " (not saved without --write)"

// The machine starts with two files: "leeds", and a "list" of one postcode that it serves.
pub fn with_tool(scene: fn()) {
  scenarios.run(main, autostart: false, files: [("leeds", leeds), ("list", "ls14ap\n")], scene)
}

pub fn refused(message: Str) -> CommandResult {
  CommandResult { exit_code: 2, stderr: "lockers: {message}\n" }
}

// Gives assign a list that isn't wholly served. Each address has the first three columns of its
// row.
pub fn expect_findings(file: Str, findings: [(Str, Str)]) {
  write_file("file", file)
  input = findings.map(((address, _)) => "{address}\n").join("")
  rows = findings.map(((address, finding)) => "{finding}\t{address}\n").join("")
  expect run_command("assign file", input: input) == CommandResult { exit_code: 1, stdout: rows }
}

// Expects a transfer to print the new file, and then with --write to save the same one.
pub fn expect_transfer(was: Str, arguments: Str, now: Str, messages: [Str]) {
  write_file("file", was)
  command = "transfer file {arguments}"
  report = messages.join("\n")
  expect run_command(command) == CommandResult { stdout: now, stderr: "{report}{not_saved}\n" }
  expect read_file("file") == was
  expect run_command("{command} --write") == CommandResult { stderr: "{report}\n" }
  expect read_file("file") == now
}

// Also expects both files to be left as they were.
pub fn run_changes(was: Str, now: Str) -> CommandResult {
  write_file("old", was)
  write_file("new", now)
  compared = run_command("changes old new")
  expect read_file("old") == was and read_file("new") == now
  compared
}

test "a file that can't be used is named" with scenarios {
  with_tool(() => {
    expect run_command("assign x list") == refused("x: no such file or folder")
    expect run_command("assign leeds x") == refused("x: no such file or folder")
    write_file("bad", "A: LS1\nB: LS2, LS115\n")
    expect run_command("assign bad list")
      == refused("bad:2: \"LS115\" isn't a place such as LS, LS11, LS11 5 or LS11 5AB")
    write_file("bad", [0xff])
    expect run_command("assign bad list") == refused("bad: the file isn't UTF-8")
    expect run_command("--help").stdout.contains("usage")
  })
}

test "a reader that goes away ends the tool with 141" with scenarios {
  with_tool(() => {
    process = start_command("assign leeds list")
    process.close_output()
    expect process.wait_for_exit(1m) == 141
  })
}
