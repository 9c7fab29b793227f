// What the tests in commands/ share, and the tests of what all commands have in common. They run
// the real main on a simulated machine.
import sim
import server/scenarios {
  CommandResult, check_all_or_nothing, check_concurrent, read_file, run_command, start_command,
  write_file,
}
import ./model

pub const leeds = "Central: LS1-6, LS11 5-9, !LS4 2\nNorth: LS6-8  # since May\n"

const not_saved = " (not saved without --write)"

// The machine starts with two files: "leeds", and a "list" of one postcode that it serves.
pub fn with_tool(scene: fn()) {
  scenarios.run(main, autostart: false, files: [("leeds", leeds), ("list", "ls14ap\n")], scene)
}

pub fn refused(message: Str) -> CommandResult {
  CommandResult { exit_code: 2, stderr: "lockers: {message}\n" }
}

// Gives assign a list that isn't wholly served. Each address has the first three columns of its
// row.
pub fn expect_findings(file: Str, findings: [(Str, Str)]) {
  write_file("file", file)
  input = findings.map(((address, _)) => "{address}\n").join("")
  rows = findings.map(((address, finding)) => "{finding}\t{address}\n").join("")
  expect run_command("assign file", input: input) == CommandResult { exit_code: 1, stdout: rows }
}

// Expects a transfer to print the new file, and then with --write to save the same one.
pub fn expect_transfer(was: Str, arguments: Str, now: Str, messages: [Str]) {
  write_file("file", was)
  command = "transfer file {arguments}"
  report = messages.join("\n")
  expect run_command(command) == CommandResult { stdout: now, stderr: "{report}{not_saved}\n" }
  expect read_file("file") == was
  expect run_command("{command} --write") == CommandResult { stderr: "{report}\n" }
  expect read_file("file") == now
}

// Also expects both files to be left as they were.
pub fn run_changes(was: Str, now: Str) -> CommandResult {
  write_file("old", was)
  write_file("new", now)
  compared = run_command("changes old new")
  expect read_file("old") == was and read_file("new") == now
  compared
}

test "a file that can't be used is named" with scenarios {
  with_tool(() => {
    expect run_command("assign x list") == refused("x: no such file or folder")
    expect run_command("assign leeds x") == refused("x: no such file or folder")
    write_file("bad", "A: LS1\nB: LS2, LS115\n")
    expect run_command("assign bad list")
      == refused("bad:2: \"LS115\" isn't a place such as LS, LS11, LS11 5 or LS11 5AB")
    write_file("bad", [0xff])
    expect run_command("assign bad list") == refused("bad: the file isn't UTF-8")
    expect run_command("--help").stdout.contains("usage")
  })
}

test "a reader that goes away ends the tool with 141" with scenarios {
  with_tool(() => {
    process = start_command("assign leeds list")
    process.close_output()
    expect process.wait_for_exit(1m) == 141
  })
}

test "transfer prints the new file, and saves it only with --write" with scenarios {
  with_tool(() => {
    moved = "Central: LS1-6, LS11 5-9, !LS4 2-3\nNorth: LS4 3, LS6-8  # since May\n"
    for arguments in ["'ls4 3' --to north", "'LS4 3' --to North"] {
      expect_transfer(leeds, arguments, moved, [
        "served\tLS4 3\tCentral\tNorth\t-",
        "1 change",
        "new lines for: Central, North",
      ])

      expect_transfer(moved, arguments, moved, ["no changes", "no line needs to change"])
    }
  })
}

test "transfer --new starts a territory" with scenarios {
  with_tool(() => {
    expect run_command("transfer leeds LS9,LS10 --to East --new").stdout == "{leeds}East: LS9-10\n"
    expect run_command("transfer leeds LS9 --to ' East ' --new").stdout == "{leeds}East: LS9\n"
  })
}

test "a refused transfer leaves the file alone" with scenarios {
  with_tool(() => {
    for (arguments, message) in [
      ("leeds LS1 --to Nort", "no territory is called \"Nort\" (--new starts one)"),
      ("leeds LS1 --to north --new", "\"north\" is already a territory"),
      (
        "leeds LS1 --to a:b --new",
        "a name can't be blank, or have a colon, a comma, a # or a control character",
      ),
      ("leeds '' --to North", "name one or more places to transfer, with no exceptions"),
      ("leeds 'LS1, !LS1 2' --to North", "name one or more places to transfer, with no exceptions"),
      ("leeds LS115 --to North", "\"LS115\" isn't a place such as LS, LS11, LS11 5 or LS11 5AB"),
      ("x LS1 --to North --new", "x: no such file or folder"),
    ] {
      expect run_command("transfer {arguments} --write") == refused(message)
    }

    // With its quotes forgotten, a sector mustn't be taken for its whole district.
    expect run_command("transfer leeds LS4 3 --to North --write").exit_code == 2
    expect read_file("leeds") == leeds
    expect read_file("x") is none
  })
}

table Concurrent | arguments: Str {
  assign         | "assign leeds list"
  give           | "transfer leeds LS1 --to North --write"
  give_back      | "transfer leeds 'LS7 1' --to Central --write"
  start          | "transfer leeds LS1-2 --to East --new --write"
  close          | "transfer leeds LS6-8 --to Central --drop-empty --write"
}

test "two commands at once act as if one ran after the other" (
  first: Concurrent,
  second: Concurrent,
) with scenarios {
  with_tool(() => check_concurrent(first.arguments, second.arguments))
}

test "whatever fails, the file is the old one or the new one" with scenarios {
  with_tool(() => check_all_or_nothing(each(Concurrent.give, Concurrent.close).arguments))
}

test "as the model reads the new lines, a transfer moves just what it names" (
  lines: model.Lines,
  moves: [(model.Item, model.Name); 4],
) with scenarios {
  with_tool(() => {
    var before = model.file_text(lines)
    for (item, to) in moves {
      write_file("file", before)
      moved = run_command("transfer file '{item.text}' --to {to.name}")
      expect moved.exit_code == 0
      for postcode in model.world() {
        expected: List<Text> = if model.specificity(item.text, postcode) > 0 {
          ["{to.name}"]
        } else {
          model.servers(before, postcode)
        }

        expect model.servers(moved.stdout, postcode) == expected
      }

      before = moved.stdout
    }
  })
}

test "transfer --list counts what moves, and an unclear line doesn't stop it" with scenarios {
  with_tool(() => {
    command = "transfer leeds 'LS5-6, LS4 3, LS7' --to North"
    input = "postcode\nLS4 3AA\nLS5 1AA\nLS6 1AA\nLS7 1AA\n"
    moved = "Central: LS1-4, LS11 5-9, !LS4 2-3\nNorth: LS4 3, LS5-8  # since May\n"
    report = [
      "served\tLS4 3, LS5\tCentral\tNorth\t2",
      "served\tLS6\tCentral, North\tNorth\t1",
      "2 changes: 3 of 4 listed postcodes; 1 line with no clear postcode",
      "new lines for: Central, North",
    ].join("\n")
    expect run_command("{command} --list -", input: input)
      == CommandResult { stdout: moved, stderr: "{report}{not_saved}\n" }

    write_file("list", input)
    expect run_command("{command} --list list --write") == CommandResult { stderr: "{report}\n" }
    expect read_file("leeds") == moved
  })
}

test "a list that's empty or can't be read stops a transfer" with scenarios {
  with_tool(() => {
    write_file("empty", "\n")
    for saving in ["", " --write"] {
      command = "transfer leeds LS --to North{saving} --list"
      expect run_command("{command} empty") == refused("no postcodes to check")
      expect run_command("{command} -") == refused("no postcodes to check")
      expect run_command("{command} x") == refused("x: no such file or folder")
    }

    expect read_file("leeds") == leeds
  })
}

test "a transfer reports what changes finds between its two texts" (
  lines: model.Lines,
  item: model.Item,
  to: model.Name?,
) with scenarios {
  with_tool(() => {
    was = model.file_text(lines)
    write_file("file", was)
    moved = run_command("transfer file '{item.text}' --write --to {to?.name else "d --new"}")
    compared = run_changes(was, read_file("file") else panic("the file is gone"))
    expect moved.exit_code == 0 and compared.exit_code == 0
    expect moved.stderr.starts_with(compared.stdout + compared.stderr)
  })
}

test "a transfer that can't be saved prints no rows" with scenarios {
  with_tool(() => {
    scenarios.main_host().edit_disk(disk => { disk.free_bytes = 0 })
    expect run_command(Concurrent.give.arguments) == refused("leeds: the disk is full")
    expect read_file("leeds") == leeds
  })
}

// Someone else replaces the text `was` with `edited` while a transfer runs. If the transfer sees
// that, it saves `saved` and says `report`. Otherwise it says `old_report`.
data Interruption { was: Str, edited: Str, saved: Str, report: Str, old_report: Str }

// Makes the edit at each of the command's file operations, and expects both endings to occur.
fn expect_either_ending(command: Str, interruption: Interruption) {
  var endings = Set<Bool>()
  for operation in 1..=30 {
    write_file("leeds", interruption.was)
    (moved, edited) = sim.pause_at_file_operation(
      operation,
      1m,
      () => run_command(command),
      _ => write_file("leeds", interruption.edited),
    )

    if operation == 30 { expect edited is none }  // So no operation was left out.
    saw_edit = read_file("leeds") == interruption.saved
    report = if saw_edit { interruption.report } else { interruption.old_report }
    expect moved == CommandResult { stderr: report }
    endings.add(saw_edit)
  }

  expect endings.size == 2
}

test "a transfer's rows are about the text that it replaced, if the file is edited meanwhile"
    with scenarios {
  summary = "1 change: 1 of 1 listed postcode"
  with_tool(() => expect_either_ending("{Concurrent.give.arguments} --list list", Interruption {
    was: "Central: LS1-2\nNorth:\n",
    edited: "East: LS1-2\nNorth:\n",
    saved: "East: LS2\nNorth: LS1\n",
    report: "served\tLS1\tEast\tNorth\t1\n{summary}\nnew lines for: East, North\n",
    old_report: "served\tLS1\tCentral\tNorth\t1\n{summary}\nnew lines for: Central, North\n",
  }))
}

test "--drop-empty removes the lines that the transfer empties, and names them" with scenarios {
  with_tool(() => {
    was = """
      # Leeds
      Central: LS1-6, !LS4 2  # closes in May
      North:   LS7-8  # Moortown

      # the ring road
      Outer: LS, !LS29
      Spare:
      Bradford: BD1-15, LS28

      """
    now = "# Leeds\nNorth:   LS  # Moortown\n\n# the ring road\nSpare:\nBradford: BD1-15\n"
    expect_transfer(was, "LS --to North --drop-empty", now, [
      "served\tLS, !LS1-3, !LS4 0-1, !LS4 3-9, !LS5-8, !LS28-29\tOuter\tNorth\t-",
      "served\tLS1-3, LS4 0-1, LS4 3-9, LS5-6\tCentral\tNorth\t-",
      "served\tLS28\tBradford\tNorth\t-",
      "served\tLS29\t-\tNorth\t-",
      "4 changes",
      "new lines for: North, Bradford; removed: Central, Outer",
    ])

    expect_transfer(
      "North: LS6-8\nCentral: LS1-6",
      "LS1-6 --to North --drop-empty",
      "North: LS1-8\n",
      [
        "served\tLS1-5\tCentral\tNorth\t-",
        "served\tLS6\tNorth, Central\tNorth\t-",
        "2 changes",
        "new lines for: North; removed: Central",
      ],
    )
  })
}

test "with no new lines, the message only names what was removed" with scenarios {
  with_tool(() => {
    expect_transfer(
      "Outer: LS\r\nCentral: LS1\r\nBradford: BD1-15\r\n",
      "LS1 --to Outer --drop-empty",
      "Outer: LS\r\nBradford: BD1-15\r\n",
      ["served\tLS1\tCentral\tOuter\t-", "1 change", "removed: Central"],
    )

    // Central served nothing, so no row shows that it's gone.
    expect_transfer(
      "Central: LS1\nNorth: LS1 0-9\n",
      "LS1 --to North --drop-empty",
      "North: LS1\n",
      ["no changes", "new lines for: North; removed: Central"],
    )
  })
}

test "--drop-empty makes no difference if nothing is emptied" with scenarios {
  with_tool(() => {
    write_file("file", "Central: LS1-6\nSpare:\nNorth: LS7-8\n")
    report = [
      "served\tLS1-5\tCentral\tNorth\t1",
      "1 change: 1 of 2 listed postcodes",
      "new lines for: Central, North{not_saved}\n",
    ].join("\n")
    for option in ["", "--drop-empty"] {
      expect run_command(
        "transfer file LS1-5 --to North {option} --list -",
        input: "LS1 4AP\nLS7 1AA\n",
      ) == CommandResult { stdout: "Central: LS6\nSpare:\nNorth: LS1-5, LS7-8\n", stderr: report }
    }

    expect_transfer("Spare:\nLS1", "LS1 --to 'line 2' --drop-empty", "Spare:\nLS1", [
      "no changes",
      "no line needs to change",
    ])
  })
}

test "a removed territory is gone, and none goes without --drop-empty" with scenarios {
  with_tool(() => {
    write_file("list", "LS1 4AP\nLS6 2AB\nLS7 1AA\n")
    expect_transfer(
      "Central: LS1-6\nNorth: LS7-8\n",
      "LS1-6 --to City --new --list list --drop-empty",
      "North: LS7-8\nCity: LS1-6\n",
      [
        "served\tLS1-6\tCentral\tCity\t2",
        "1 change: 2 of 3 listed postcodes",
        "new lines for: City; removed: Central",
      ],
    )

    expect run_command("transfer file LS7 --to Central")
      == refused("no territory is called \"Central\" (--new starts one)")
    expect run_command("transfer file LS7-8 --to City") == CommandResult {
      stdout: "North:\nCity: LS1-8\n",
      stderr: "served\tLS7-8\tNorth\tCity\t-\n1 change\nnew lines for: North, City{not_saved}\n",
    }
  })
}

test "no postcode changes hands because a line with no name moved up" with scenarios {
  with_tool(() => {
    expect_transfer(
      "LS1\nM1\nNorth: LS2\n",
      "LS1 --to North --drop-empty",
      "line 2: M1\nNorth: LS1-2\n",
      [
        "served\tLS1\tline 1\tNorth\t-",
        "1 change",
        "new lines for: line 2, North; removed: line 1",
      ],
    )

    expect run_command("transfer file LS1 --to 'line 1'")
      == refused("no territory is called \"line 1\" (--new starts one)")
  })
}

test "however a file is laid out, --drop-empty matches the model, and changes no row" (
  lines: [model.LaidOut; 4],
  closing: u8,
  item: model.Item,
  receiver: u8,
  has_mark: Bool,
) with scenarios {
  was = model.laid_out_text(lines, has_mark)

  // Moving all of one line's places makes it likely that something is emptied.
  named = lines[closing % 4].items.map(((listed, _)) => listed) + [item]
  places = named.map(listed => listed.text).join(", ")
  known = territories.parse(was).territories.map(territory => "'{territory.name}'")
  to = (known + ["New --new"])[Int(receiver) % (known.size + 1)]
  with_tool(() => {
    write_file("file", was)
    plain = run_command("transfer file '{places}' --to {to}")
    expect plain.exit_code == 0

    expected = model.dropped(was, plain.stdout)
    printed = plain.stderr.lines()
    rows = printed[..printed.size - 1].join("\n")
    expect_transfer(was, "'{places}' --to {to} --drop-empty", expected.text, [
      rows,
      expected.message,
    ])
  })
}

test "a line isn't dropped if it's given another entry while the transfer runs" with scenarios {
  changes = "served\tLS6-8\tNorth\tCentral\t-\n1 change"
  with_tool(() => expect_either_ending(Concurrent.close.arguments, Interruption {
    was: "Central: LS1\nNorth: LS6-8\n",
    edited: "Central: LS1\nNorth: LS6-9\n",
    saved: "Central: LS1, LS6-8\nNorth: LS9\n",
    report: "{changes}\nnew lines for: Central, North\n",
    old_report: "{changes}\nnew lines for: Central; removed: North\n",
  }))
}

test "transfer's help describes --drop-empty" with scenarios {
  with_tool(() => {
    help = run_command("transfer --help").stdout
    expect help.lines().any(line => line.contains("--drop-empty") and line.contains("no entries"))
  })
}

test "a transfer can fill a line that ends in a stray line break and an odd space" with scenarios {
  with_tool(() => {
    for end in ["\r\u{a0}", "\u{c}\u{a0}", "\r\u{b}", "\r\u{85}", "\r\u{2003}", "\u{c}\u{3000}"] {
      write_file("file", "Central: LS1-6\nNorth:{end}\n")
      expect run_command("check file list").exit_code == 0
      expect run_command("transfer file LS1 --to North --write") == CommandResult {
        stderr: "served\tLS1\tCentral\tNorth\t-\n1 change\nnew lines for: Central, North\n",
      }

      expect read_file("file") == "Central: LS2-6\nNorth: LS1{end}\n"
      expect run_command("assign file", input: "LS1 4AP\nLS2 7EW\n") == CommandResult {
        stdout: "served\tLS1 4AP\tNorth\tLS1 4AP\nserved\tLS2 7EW\tCentral\tLS2 7EW\n",
      }
    }
  })
}
