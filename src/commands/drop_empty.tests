// transfer --drop-empty: which lines go, and what the last line of the message says of them.
import server/scenarios { CommandResult, run_command, write_file }
import /src/main { expect_transfer, not_saved, refused, with_tool }
import /src/model
import /src/territories

test "--drop-empty removes the lines that the transfer empties, and names them" with scenarios {
  with_tool(() => {
    was = """
      # Leeds
      Central: LS1-6, !LS4 2  # closes in May
      North:   LS7-8  # Moortown

      # the ring road
      Outer: LS, !LS29
      Spare:
      Bradford: BD1-15, LS28

      """
    now = "# Leeds\nNorth:   LS  # Moortown\n\n# the ring road\nSpare:\nBradford: BD1-15\n"
    expect_transfer(was, "LS --to North --drop-empty", now, [
      "served\tLS, !LS1-3, !LS4 0-1, !LS4 3-9, !LS5-8, !LS28-29\tOuter\tNorth\t-",
      "served\tLS1-3, LS4 0-1, LS4 3-9, LS5-6\tCentral\tNorth\t-",
      "served\tLS28\tBradford\tNorth\t-",
      "served\tLS29\t-\tNorth\t-",
      "4 changes",
      "new lines for: North, Bradford; removed: Central, Outer",
    ])

    expect_transfer(
      "North: LS6-8\nCentral: LS1-6",
      "LS1-6 --to North --drop-empty",
      "North: LS1-8\n",
      [
        "served\tLS1-5\tCentral\tNorth\t-",
        "served\tLS6\tNorth, Central\tNorth\t-",
        "2 changes",
        "new lines for: North; removed: Central",
      ],
    )
  })
}

test "with no new lines, the message only names what was removed" with scenarios {
  with_tool(() => {
    expect_transfer(
      "Outer: LS\r\nCentral: LS1\r\nBradford: BD1-15\r\n",
      "LS1 --to Outer --drop-empty",
      "Outer: LS\r\nBradford: BD1-15\r\n",
      ["served\tLS1\tCentral\tOuter\t-", "1 change", "removed: Central"],
    )

    // Central served nothing, so no row shows that it's gone.
    expect_transfer(
      "Central: LS1\nNorth: LS1 0-9\n",
      "LS1 --to North --drop-empty",
      "North: LS1\n",
      ["no changes", "new lines for: North; removed: Central"],
    )
  })
}

test "--drop-empty makes no difference if nothing is emptied" with scenarios {
  with_tool(() => {
    write_file("file", "Central: LS1-6\nSpare:\nNorth: LS7-8\n")
    report = [
      "served\tLS1-5\tCentral\tNorth\t1",
      "1 change: 1 of 2 listed postcodes",
      "new lines for: Central, North{not_saved}\n",
    ].join("\n")
    for option in ["", "--drop-empty"] {
      expect run_command(
        "transfer file LS1-5 --to North {option} --list -",
        input: "LS1 4AP\nLS7 1AA\n",
      ) == CommandResult { stdout: "Central: LS6\nSpare:\nNorth: LS1-5, LS7-8\n", stderr: report }
    }

    expect_transfer("Spare:\nLS1", "LS1 --to 'line 2' --drop-empty", "Spare:\nLS1", [
      "no changes",
      "no line needs to change",
    ])
  })
}

test "a removed territory is gone, and none goes without --drop-empty" with scenarios {
  with_tool(() => {
    write_file("list", "LS1 4AP\nLS6 2AB\nLS7 1AA\n")
    expect_transfer(
      "Central: LS1-6\nNorth: LS7-8\n",
      "LS1-6 --to City --new --list list --drop-empty",
      "North: LS7-8\nCity: LS1-6\n",
      [
        "served\tLS1-6\tCentral\tCity\t2",
        "1 change: 2 of 3 listed postcodes",
        "new lines for: City; removed: Central",
      ],
    )

    expect run_command("transfer file LS7 --to Central")
      == refused("no territory is called \"Central\" (--new starts one)")
    expect run_command("transfer file LS7-8 --to City") == CommandResult {
      stdout: "North:\nCity: LS1-8\n",
      stderr: "served\tLS7-8\tNorth\tCity\t-\n1 change\nnew lines for: North, City{not_saved}\n",
    }
  })
}

test "no postcode changes hands because a line with no name moved up" with scenarios {
  with_tool(() => {
    expect_transfer(
      "LS1\nM1\nNorth: LS2\n",
      "LS1 --to North --drop-empty",
      "line 2: M1\nNorth: LS1-2\n",
      [
        "served\tLS1\tline 1\tNorth\t-",
        "1 change",
        "new lines for: line 2, North; removed: line 1",
      ],
    )

    expect run_command("transfer file LS1 --to 'line 1'")
      == refused("no territory is called \"line 1\" (--new starts one)")
  })
}

test "a line that's named as it moves up keeps its indent, entries and comment" with scenarios {
  with_tool(
    () => expect_transfer(
      "LS1\n  m3,m2 # keep\nNorth:\tLS2 # since May\n",
      "LS1 --to north --drop-empty",
      "  line 2: m3,m2 # keep\nNorth:\tLS1-2 # since May\n",
      [
        "served\tLS1\tline 1\tNorth\t-",
        "1 change",
        "new lines for: line 2, North; removed: line 1",
      ],
    )
  )
}

test "however a file is laid out, --drop-empty matches the model, and changes no row" (
  lines: [model.LaidOut; 4],
  closing: u8,
  item: model.Item,
  receiver: u8,
  has_mark: Bool,
) with scenarios {
  was = model.laid_out_text(lines, has_mark)

  // Moving all of one line's places makes it likely that something is emptied.
  named = lines[closing % 4].items.map(((listed, _)) => listed) + [item]
  places = named.map(listed => listed.text).join(", ")
  known = territories.parse(was).territories.map(territory => "'{territory.name}'")
  to = (known + ["New --new"])[Int(receiver) % (known.size + 1)]
  with_tool(() => {
    write_file("file", was)
    plain = run_command("transfer file '{places}' --to {to}")
    expect plain.exit_code == 0

    expected = model.dropped(was, plain.stdout)
    printed = plain.stderr.lines()
    rows = printed[..printed.size - 1].join("\n")
    expect_transfer(was, "'{places}' --to {to} --drop-empty", expected.text, [
      rows,
      expected.message,
    ])
  })
}

test "transfer's help describes --drop-empty" with scenarios {
  with_tool(() => {
    help = run_command("transfer --help").stdout
    expect help.lines().any(line => line.contains("--drop-empty") and line.contains("no entries"))
  })
}
