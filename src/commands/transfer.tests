// transfer: its new lines, its report and its refusals.
import server/scenarios { CommandResult, read_file, run_command, write_file }
import /src/main { expect_transfer, leeds, not_saved, refused, run_changes, with_tool }
import /src/model

test "transfer prints the new file, and saves it only with --write" with scenarios {
  with_tool(() => {
    moved = "Central: LS1-6, LS11 5-9, !LS4 2-3\nNorth: LS4 3, LS6-8  # since May\n"
    for arguments in ["'ls4 3' --to north", "'LS4 3' --to North"] {
      expect_transfer(leeds, arguments, moved, [
        "served\tLS4 3\tCentral\tNorth\t-",
        "1 change",
        "new lines for: Central, North",
      ])

      expect_transfer(moved, arguments, moved, ["no changes", "no line needs to change"])
    }
  })
}

test "transfer --new starts a territory" with scenarios {
  with_tool(() => {
    expect run_command("transfer leeds LS9,LS10 --to East --new").stdout == "{leeds}East: LS9-10\n"
    expect run_command("transfer leeds LS9 --to ' East ' --new").stdout == "{leeds}East: LS9\n"
  })
}

test "a transfer keeps a file's layout, and names a line that it empties" with scenarios {
  with_tool(
    () => expect_transfer(
      "\u{feff}A :  LS1-2  # x\r\nLS3 # y\r\n# end",
      "LS2-3 --to B --new",
      "\u{feff}A :  LS1  # x\r\nline 2: # y\r\n# end\r\nB: LS2-3\r\n",
      [
        "served\tLS2\tA\tB\t-",
        "served\tLS3\tline 2\tB\t-",
        "2 changes",
        "new lines for: A, line 2, B",
      ],
    )
  )
}

test "a district's last sector is written as the whole district" with scenarios {
  with_tool(
    () => expect_transfer(
      "A: LS3-4, !LS4 0-8\nB: LS4 0-8\n",
      "'LS4 9' --to B",
      "A: LS3\nB: LS4\n",
      ["served\tLS4 9\tA\tB\t-", "1 change", "new lines for: A, B"],
    )
  )
}

test "a transfer can fill a line that ends in a stray line break and an odd space" with scenarios {
  with_tool(() => {
    for end in ["\r\u{a0}", "\u{c}\u{a0}", "\r\u{b}", "\r\u{85}", "\r\u{2003}", "\u{c}\u{3000}"] {
      write_file("file", "Central: LS1-6\nNorth:{end}\n")
      expect run_command("check file list").exit_code == 0
      expect run_command("transfer file LS1 --to North --write") == CommandResult {
        stderr: "served\tLS1\tCentral\tNorth\t-\n1 change\nnew lines for: Central, North\n",
      }

      expect read_file("file") == "Central: LS2-6\nNorth: LS1{end}\n"
      expect run_command("assign file", input: "LS1 4AP\nLS2 7EW\n") == CommandResult {
        stdout: "served\tLS1 4AP\tNorth\tLS1 4AP\nserved\tLS2 7EW\tCentral\tLS2 7EW\n",
      }
    }
  })
}

test "as the model reads the new lines, a transfer moves just what it names" (
  lines: model.Lines,
  moves: [(model.Item, model.Name); 4],
) with scenarios {
  with_tool(() => {
    var before = model.file_text(lines)
    for (item, to) in moves {
      write_file("file", before)
      moved = run_command("transfer file '{item.text}' --to {to.name}")
      expect moved.exit_code == 0
      for postcode in model.world() {
        expected: List<Text> = if model.specificity(item.text, postcode) > 0 {
          ["{to.name}"]
        } else {
          model.servers(before, postcode)
        }

        expect model.servers(moved.stdout, postcode) == expected
      }

      before = moved.stdout
    }
  })
}

test "a transfer reports what changes finds between its two texts" (
  lines: model.Lines,
  item: model.Item,
  to: model.Name?,
) with scenarios {
  with_tool(() => {
    was = model.file_text(lines)
    write_file("file", was)
    moved = run_command("transfer file '{item.text}' --write --to {to?.name else "d --new"}")
    compared = run_changes(was, read_file("file") else panic("the file is gone"))
    expect moved.exit_code == 0 and compared.exit_code == 0
    expect moved.stderr.starts_with(compared.stdout + compared.stderr)
  })
}

test "transfer --list counts what moves, and an unclear line doesn't stop it" with scenarios {
  with_tool(() => {
    command = "transfer leeds 'LS5-6, LS4 3, LS7' --to North"
    input = "postcode\nLS4 3AA\nLS5 1AA\nLS6 1AA\nLS7 1AA\n"
    moved = "Central: LS1-4, LS11 5-9, !LS4 2-3\nNorth: LS4 3, LS5-8  # since May\n"
    report = [
      "served\tLS4 3, LS5\tCentral\tNorth\t2",
      "served\tLS6\tCentral, North\tNorth\t1",
      "2 changes: 3 of 4 listed postcodes; 1 line with no clear postcode",
      "new lines for: Central, North",
    ].join("\n")
    expect run_command("{command} --list -", input: input)
      == CommandResult { stdout: moved, stderr: "{report}{not_saved}\n" }

    write_file("list", input)
    expect run_command("{command} --list list --write") == CommandResult { stderr: "{report}\n" }
    expect read_file("leeds") == moved
  })
}

test "a refused transfer leaves the file alone" with scenarios {
  with_tool(() => {
    for (arguments, message) in [
      ("leeds LS1 --to Nort", "no territory is called \"Nort\" (--new starts one)"),
      ("leeds LS1 --to north --new", "\"north\" is already a territory"),
      (
        "leeds LS1 --to a:b --new",
        "a name can't be blank, or have a colon, a comma, a # or a control character",
      ),
      ("leeds '' --to North", "name one or more places to transfer, with no exceptions"),
      ("leeds 'LS1, !LS1 2' --to North", "name one or more places to transfer, with no exceptions"),
      ("leeds LS115 --to North", "\"LS115\" isn't a place such as LS, LS11, LS11 5 or LS11 5AB"),
      ("x LS1 --to North --new", "x: no such file or folder"),
    ] {
      expect run_command("transfer {arguments} --write") == refused(message)
    }

    // With its quotes forgotten, a sector mustn't be taken for its whole district.
    expect run_command("transfer leeds LS4 3 --to North --write").exit_code == 2
    expect read_file("leeds") == leeds
    expect read_file("x") is none
  })
}

test "a list that's empty or can't be read stops a transfer" with scenarios {
  with_tool(() => {
    write_file("empty", "\n")
    for saving in ["", " --write"] {
      command = "transfer leeds LS --to North{saving} --list"
      expect run_command("{command} empty") == refused("no postcodes to check")
      expect run_command("{command} -") == refused("no postcodes to check")
      expect run_command("{command} x") == refused("x: no such file or folder")
    }

    expect read_file("leeds") == leeds
  })
}
