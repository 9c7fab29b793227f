// The warnings about central London's districts, from check and transfer.
import server/scenarios { CommandResult, run_command, write_file }
import /src/main { expect_transfer, refused, run_changes, with_tool }
import /src/model

test "a transfer warns that a central London district doesn't cover its lettered ones"
    with scenarios {
  with_tool(() => {
    moved = "City: EC, !EC1-4, !EC2A-Z\nNorth: EC1-4, EC2A-Z, N\n"
    expect_transfer("City: EC\nNorth: N\n", "'EC1-4, EC2A-Z' --to North", moved, [
      "warning: EC1 doesn't cover EC1A-Z",
      "warning: EC3 doesn't cover EC3A-Z",
      "warning: EC4 doesn't cover EC4A-Z",
      "served\tEC1-4, EC2A-Z\tCity\tNorth\t-",
      "1 change",
      "new lines for: City, North",
    ])
  })
}

test "a transfer warns even if it changes nothing" with scenarios {
  with_tool(() => expect_transfer("West: sw1-20\n", "SW1 --to West", "West: sw1-20\n", [
    "warning: SW1 doesn't cover SW1A-Z",
    "no changes",
    "no line needs to change",
  ]))
}

test "check warns of a central London district in a range or an exception" with scenarios {
  with_tool(() => {
    write_file("file", "City: WC, !WC2\nWest: SW1-20, W1\nOuter: SW, W1A 1\nEast: E1, N1\n")
    warnings = "warning: SW1 doesn't cover SW1A-Z\nwarning: WC2 doesn't cover WC2A-Z\n"
    expect run_command("check file", input: "SW1A 1AA\n")
      == CommandResult { stderr: "{warnings}1 postcode: 1 served, 0 conflicts, 0 gaps\n" }

    // The matching stays as it is, and nothing else warns.
    expect run_command("assign file", input: "SW1A 1AA\n")
      == CommandResult { stdout: "served\tSW1A 1AA\tOuter\tSW1A 1AA\n" }
    expect run_command("changes file file") == CommandResult { stderr: "no changes\n" }
    expect run_command("check file", input: "") == refused("no postcodes to check")
    expect run_command("transfer file SW1 --to North")
      == refused("no territory is called \"North\" (--new starts one)")
  })
}

test "warnings match the model, for check's whole file and for just a transfer's places" (
  listed: List<(model.LondonItem, model.Sign)>,
  first: model.LondonItem,
  others: List<model.LondonItem>,
) with scenarios {
  lines = listed.map(((item, sign)) => "{sign.mark}{item.text}\n")
  was = "Leeds: LS\n{lines.join("")}"
  named = [first] + others
  with_tool(() => {
    write_file("file", was)
    warnings = model.warnings(listed.map(((item, _)) => item))
    expect run_command("check file list")
      == CommandResult { stderr: "{warnings}1 postcode: 1 served, 0 conflicts, 0 gaps\n" }

    moved = run_command("transfer file '{named.map(item => item.text).join(", ")}' --to Leeds")
    compared = run_changes(was, moved.stdout)
    expect moved.exit_code == 0
    expect moved.stderr.starts_with(model.warnings(named) + compared.stdout + compared.stderr)
  })
}
