// These tests run the real main on a simulated machine.
import server/scenarios { CommandResult, run_command, start_command, write_file }

const leeds = "Central: LS1-6, LS11 5-9, !LS4 2\nNorth: LS6-8  # since May\n"

fn with_tool(scene: fn()) {
  scenarios.run(main, autostart: false, files: [("leeds", leeds), ("list", "ls14ap\n")], scene)
}

fn refused(message: Str) -> CommandResult {
  CommandResult { exit_code: 2, stderr: "lockers: {message}\n" }
}

test "assign reads a file or standard input" with scenarios {
  with_tool(() => {
    served = CommandResult { stdout: "served\tLS1 4AP\tCentral\tls14ap\n" }
    expect run_command("assign leeds list") == served
    expect run_command("assign leeds", input: "\u{feff}ls14ap\r\n \r\n") == served
    expect run_command("assign leeds -", input: "ls14ap") == served
  })
}

test "assign gives each address a row, and exits with 1 unless all are served" with scenarios {
  with_tool(() => {
    rows = [
      "conflict\tLS6 1AA\tCentral, North\t1 Otley Rd, LS6 1AA\n",
      "gap\tLS10 1AA\t-\tLS101AA\n",
      "unreadable\t-\t-\tLeeds\n",
      "ambiguous\tLS1 1AA, LS7 1AA\t-\tLS1 1AA; LS7 1AA\n",
      "served\tLS7 1AA\tNorth\tLS7 1AA\n",
    ]
    input = "1 Otley Rd, LS6 1AA\nLS101AA\nLeeds\nLS1 1AA; LS7 1AA\nLS7 1AA\n"
    expect run_command("assign leeds", input: input)
      == CommandResult { exit_code: 1, stdout: rows.join("") }
  })
}

test "odd bytes in an address don't hide its postcode, or reach the terminal" with scenarios {
  with_tool(() => {
    expect run_command("assign leeds", input: concat(["Caf", [0xe9, 0x1b], "\tLS1 4AP"]))
      == CommandResult { stdout: "served\tLS1 4AP\tCentral\tCaf\u{fffd}\u{fffd} LS1 4AP\n" }
  })
}

test "a file that can't be used is named" with scenarios {
  with_tool(() => {
    expect run_command("assign x list") == refused("x: no such file or folder")
    expect run_command("assign leeds x") == refused("x: no such file or folder")
    write_file("bad", "A: LS1\nB: LS2, LS115\n")
    expect run_command("assign bad list")
      == refused("bad:2: \"LS115\" isn't a place such as LS, LS11, LS11 5 or LS11 5AB")
    write_file("bad", [0xff])
    expect run_command("assign bad list") == refused("bad: the file isn't UTF-8")
    expect run_command("--help").stdout.contains("usage")
  })
}

test "a reader that goes away ends the tool with 141" with scenarios {
  with_tool(() => {
    process = start_command("assign leeds list")
    process.close_output()
    expect process.wait_for_exit(1m) == 141
  })
}

test "check reports each conflict and gap once, and each line that it can't read" with scenarios {
  with_tool(() => {
    write_file("list", "postcode\nLS1 4AP\nls61aa\n\nLS4 2AB\nLS6 1AA\nls14ap\nLS10 1AA\n")
    rows = [
      "unreadable\t-\t-\tline 1: postcode\n",
      "conflict\tLS6 1AA\tCentral, North\tline 3: ls61aa\n",
      "gap\tLS4 2AB\t-\tline 5: LS4 2AB\n",
      "gap\tLS10 1AA\t-\tline 8: LS10 1AA\n",
    ]
    expect run_command("check leeds list") == CommandResult {
      exit_code: 1,
      stdout: rows.join(""),
      stderr: "4 postcodes: 1 served, 1 conflict, 2 gaps; 1 line with no clear postcode\n",
    }
  })
}

test "check passes only a list that's wholly served" with scenarios {
  with_tool(() => {
    expect run_command("check leeds list")
      == CommandResult { stderr: "1 postcode: 1 served, 0 conflicts, 0 gaps\n" }
    expect run_command("check leeds")
      == CommandResult { stderr: "0 postcodes: 0 served, 0 conflicts, 0 gaps\n" }
    for line in ["LS6 1AA", "LS9 1AA", "Leeds", "LS1 1AA, LS2 1AA"] {
      expect run_command("check leeds", input: line).exit_code == 1
    }
  })
}
