// changes: its rows, counts and exit codes.
import server/scenarios { CommandResult, run_command, write_file }
import /src/entries
import /src/main { leeds, refused, run_changes, with_tool }
import /src/model

test "changes prints a row for each way that postcodes changed" with scenarios {
  with_tool(() => {
    expect run_changes(leeds, "Central: LS1-4, LS11 5-9, !LS4 2-3\nNorth: LS4 3, LS5-8\n")
      == CommandResult {
        stdout: "served\tLS4 3, LS5\tCentral\tNorth\t-\nserved\tLS6\tCentral, North\tNorth\t-\n",
        stderr: "2 changes\n",
      }

    west = "West: LS1 0-8, LS1 9AA-ZZ, LS10 1AB-AD, EC1H-J, EC1"
    rows = [
      "served\tEC1\t-\tWest\t-\n",
      "served\tEC1H-J, LS1, LS10 1AB-AD\tCity\tWest\t-\n",
      "served\tM1\tline 2\tline 3\t-\n",
    ]
    expect run_changes(
      "City: EC1A-Z, LS1, LS10\nM1\n",
      "City: EC1A-G, EC1K-Z, LS1, LS10\n{west}\nM1\n",
    ) == CommandResult { stdout: rows.join(""), stderr: "3 changes\n" }
  })
}

test "changes exits with 1 for a new gap or conflict, but not for one that was there"
    with scenarios {
  with_tool(() => {
    tidied = "# tidied\nnorth: LS7 0-9, LS3\nCENTRAL: LS1-4, LS7, !LS4\nSpare:\n"
    expect run_changes("Central: LS1-3\nNorth: LS3, LS7\n", tidied)
      == CommandResult { stderr: "no changes\n" }
    expect run_changes("A: LS1-2", "A: LS1")
      == CommandResult { exit_code: 1, stdout: "gap\tLS2\tA\t-\t-\n", stderr: "1 change\n" }
    expect run_changes("A: M\nB: M\nC: M", "c: M\na: M") == CommandResult {
      exit_code: 1,
      stdout: "conflict\tM\tA, B, C\tc, a\t-\n",
      stderr: "1 change\n",
    }
  })
}

test "changes names the file that can't be used" with scenarios {
  with_tool(() => {
    bad = "Central: LS1-6\nNorth: LS8-7\n"
    reason = "\"LS8-7\" {entries.Fault.not_a_range.advice}"
    expect run_changes(leeds, bad) == refused("new:2: {reason}")
    expect run_changes(bad, leeds) == refused("old:2: {reason}")
    for operands in ["x leeds", "leeds x"] {
      expect run_command("changes {operands}") == refused("x: no such file or folder")
    }
  })
}

test "changes counts each listed postcode once" with scenarios {
  with_tool(() => {
    write_file("old", "Central: LS1-6, LS11 5-9\nSouth: LS10-11\n")
    write_file("new", "South: LS10-11\nCentral: LS1-5, LS11\n")
    write_file("list", "LS1 1AA\nLS6 2AB\nLS11 5AB\n2 Mill St, Leeds ls115ab\n\nLS11 9ZZ\nM1 1AA\n")
    rows = [
      "gap\tLS6\tCentral\t-\t1\n",
      "conflict\tLS11 0-4\tSouth\tSouth, Central\t0\n",
      "conflict\tLS11 5-9\tCentral\tSouth, Central\t2\n",
    ]
    expect run_command("changes old new list") == CommandResult {
      exit_code: 1,
      stdout: rows.join(""),
      stderr: "3 changes: 3 of 5 listed postcodes\n",
    }
  })
}

test "an unclear line counts in no row, and makes changes exit with 1" with scenarios {
  with_tool(() => {
    write_file(
      "old",
      "Central: LS1-6, !LS4 2\nNorth: LS7-8\nOuter: LS, !LS29\nBradford: BD1-15, LS28\n",
    )
    write_file("new", "Central:\nNorth: LS\nOuter:\nBradford: BD1-15\n")
    input = "postcode\nLS4 2AB\nLS10 1AA\nLS1 4AP\nLS7 1AA\nLS28 5AA\nLS29 1AA or LS1 1AA\n"
    rows = [
      "served\tLS, !LS1-3, !LS4 0-1, !LS4 3-9, !LS5-8, !LS28-29\tOuter\tNorth\t2\n",
      "served\tLS1-3, LS4 0-1, LS4 3-9, LS5-6\tCentral\tNorth\t1\n",
      "served\tLS28\tBradford\tNorth\t1\n",
      "served\tLS29\t-\tNorth\t0\n",
    ]
    expect run_command("changes old new -", input: input) == CommandResult {
      exit_code: 1,
      stdout: rows.join(""),
      stderr: "4 changes: 4 of 5 listed postcodes; 2 lines with no clear postcode\n",
    }
  })
}

test "changes reads a list only if it's given one, and refuses an empty one" with scenarios {
  with_tool(() => {
    expect run_command("changes leeds leeds", input: "postcode")
      == CommandResult { stderr: "no changes\n" }
    expect run_command("changes leeds leeds list", input: "postcode")
      == CommandResult { stderr: "no changes: 0 of 1 listed postcode\n" }

    write_file("blank", "\n \n")
    for list in ["blank", "-"] {
      expect run_command("changes leeds blank {list}") == refused("no postcodes to check")
    }

    expect run_command("changes leeds blank x") == refused("x: no such file or folder")
  })
}

test "changes matches the model, whatever the order of the lines and the case of their names" (
  lines: model.Lines,
  edits: model.Lines,
  keeps_entries: [Bool; 3],
  first: model.Listed,
  others: List<model.Listed>,
) with scenarios {
  var edited = copy edits
  for at, keeps in keeps_entries {
    if keeps { edited[at].extend(lines[at]) }
  }

  was = model.file_text(lines)
  now = model.file_text(edited).upper_ascii().lines().reversed().join("\n")
  list = [first] + others
  expected = model.changes(was, now, list)
  with_tool(() => {
    write_file("old", was)
    write_file("new", now)
    expect run_command("changes old new -", input: list.map(line => line.text).join("\n"))
      == CommandResult { exit_code: expected.code, stdout: expected.rows, stderr: expected.summary }
  })
}
