// assign and check: their rows, counts and exit codes.
import server/scenarios { CommandResult, run_command, write_file }
import /src/main { expect_findings, leeds, refused, with_tool }
import /src/model

test "assign reads a file or standard input" with scenarios {
  with_tool(() => {
    served = CommandResult { stdout: "served\tLS1 4AP\tCentral\tls14ap\n" }
    expect run_command("assign leeds list") == served
    expect run_command("assign leeds", input: "\u{feff}ls14ap\r\n \r\n\u{a0}\n") == served
    expect run_command("assign leeds -", input: "ls14ap") == served
  })
}

test "assign gives each address a row, and exits with 1 unless all are served" with scenarios {
  with_tool(() => expect_findings(leeds, [
    ("1 Otley Rd, LS6 1AA", "conflict\tLS6 1AA\tCentral, North"),
    ("LS101AA", "gap\tLS10 1AA\t-"),
    ("Leeds", "unreadable\t-\t-"),
    ("LS1 1AA; LS7 1AA", "ambiguous\tLS1 1AA, LS7 1AA\t-"),
    ("LS7 1AA", "served\tLS7 1AA\tNorth"),
  ]))
}

test "the most specific entry wins, and an exception binds only its own line" with scenarios {
  file = "Central: LS1-6, !LS4 2\nOuter: LS\nCampus: LS2 9, LS4 2AB\nLS4\n"
  with_tool(() => expect_findings(file, [
    ("LS1 4AP", "served\tLS1 4AP\tCentral"),
    ("LS2 9JT", "served\tLS2 9JT\tCampus"),
    ("LS4 1AA", "conflict\tLS4 1AA\tCentral, line 4"),
    ("LS4 2AA", "served\tLS4 2AA\tline 4"),
    ("LS4 2AB", "served\tLS4 2AB\tCampus"),
    ("LS10 1AA", "served\tLS10 1AA\tOuter"),
    ("L1 1AA", "gap\tL1 1AA\t-"),
  ]))
}

test "odd bytes in an address don't hide its postcode, or reach the terminal" with scenarios {
  with_tool(() => {
    expect run_command("assign leeds", input: concat(["Caf", [0xe9, 0x1b], "\tLS1 4AP"]))
      == CommandResult { stdout: "served\tLS1 4AP\tCentral\tCaf\u{fffd}\u{fffd} LS1 4AP\n" }
  })
}

test "check reports each conflict and gap once, and each line that it can't read" with scenarios {
  with_tool(() => {
    write_file("list", "postcode\nLS1 4AP\nls61aa\n\nLS4 2AB\nLS6 1AA\nls14ap\nLS10 1AA\n")
    rows = [
      "unreadable\t-\t-\tline 1: postcode\n",
      "conflict\tLS6 1AA\tCentral, North\tline 3: ls61aa\n",
      "gap\tLS4 2AB\t-\tline 5: LS4 2AB\n",
      "gap\tLS10 1AA\t-\tline 8: LS10 1AA\n",
    ]
    expect run_command("check leeds list") == CommandResult {
      exit_code: 1,
      stdout: rows.join(""),
      stderr: "4 postcodes: 1 served, 1 conflict, 2 gaps; 1 line with no clear postcode\n",
    }
  })
}

test "check counts a repeated postcode once, but a repeated unclear line each time" with scenarios {
  with_tool(() => {
    write_file("file", "Central: LS1-6\nNorth: LS6-8\n")
    input = "LS6 1AA\n\nls61aa\nLS9 1AA\nLeeds\nLeeds\nLS1 4AP\n1 Low Rd, LS9 1AA\n"
    rows = [
      "conflict\tLS6 1AA\tCentral, North\tline 1: LS6 1AA\n",
      "gap\tLS9 1AA\t-\tline 4: LS9 1AA\n",
      "unreadable\t-\t-\tline 5: Leeds\n",
      "unreadable\t-\t-\tline 6: Leeds\n",
    ]
    expect run_command("check file", input: input) == CommandResult {
      exit_code: 1,
      stdout: rows.join(""),
      stderr: "3 postcodes: 1 served, 1 conflict, 1 gap; 2 lines with no clear postcode\n",
    }
  })
}

test "check passes only a list that's wholly served" with scenarios {
  with_tool(() => {
    expect run_command("check leeds list")
      == CommandResult { stderr: "1 postcode: 1 served, 0 conflicts, 0 gaps\n" }
    for line in ["LS6 1AA", "LS9 1AA", "Leeds", "LS1 1AA, LS2 1AA"] {
      expect run_command("check leeds", input: line).exit_code == 1
    }
  })
}

test "an empty list fails check, but not assign" with scenarios {
  with_tool(() => {
    for empty in ["", "\n  \n", "\u{feff}\r\n\t\u{a0}"] {
      write_file("list", empty)
      expect run_command("check leeds list") == refused("no postcodes to check")
      expect run_command("check leeds", input: empty) == refused("no postcodes to check")
      expect run_command("assign leeds list") == CommandResult {}
    }
  })
}

test "assign and check match the model" (lines: model.Lines) with scenarios {
  file = model.file_text(lines)
  var rows = "", problems = ""
  for index, postcode in model.world() {
    servers = model.servers(file, postcode)
    rows.add(model.row(postcode, servers, postcode))
    if servers.size != 1 {
      problems.add(model.row(postcode, servers, "line {index + 1}: {postcode}"))
    }
  }

  for index, typed in model.mistyped {
    rows.add(model.unreadable_row(typed))
    problems.add(model.unreadable_row("line {model.world().size + index + 1}: {typed}"))
  }

  with_tool(() => {
    write_file("file", file)
    write_file("list", (model.world() + model.mistyped).join("\n"))
    expect run_command("assign file list").stdout == rows
    expect run_command("check file list").stdout == problems
  })
}

test "rows, counts and exit codes match the model, with repeats and unclear lines in any order" (
  lines: model.Lines,
  list: List<model.Listed>,
) with scenarios {
  file = model.file_text(lines)
  report = model.report(file, list)
  with_tool(() => {
    write_file("file", file)
    write_file("list", list.map(line => line.text).join("\n"))
    expect run_command("assign file list")
      == CommandResult { exit_code: report.assign_code, stdout: report.rows }
    expect run_command("check file list") == CommandResult {
      exit_code: report.check_code,
      stdout: report.problems,
      stderr: report.summary,
    }
  })
}
