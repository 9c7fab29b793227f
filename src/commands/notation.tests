// What a territory's line or a transfer's places may say, and how a mistake is refused.
import server/scenarios { read_file, run_command, write_file }
import /src/entries
import /src/main { leeds, refused, with_tool }
import /src/territories

const spacing_hint = " (check its spaces: a comma may be missing)"

// Expects the file's second line to stop assign, check and transfer.
fn expect_line_refused(file: Str, message: Str) {
  write_file("bad", file)
  transfer = "transfer bad LS2 --to South"
  for command in ["assign bad list", "check bad list", transfer, "{transfer} --write"] {
    expect run_command(command) == refused("bad:2: {message}")
  }

  expect read_file("bad") == file
}

// Expects the entry to be refused among a transfer's places, and as a line's claim or exception.
fn expect_entry_refused(typed: Str, fault: entries.Fault, hint: Str = "") {
  message = "\"{typed}\" {fault.advice}{hint}"
  for start in ["", "LS5, "] {
    for saving in ["", " --write"] {
      expect run_command("transfer leeds '{start}{typed}' --to North{saving}") == refused(message)
    }
  }

  expect read_file("leeds") == leeds
  for start in ["", "LS10-11, ", "LS10-11, !", "LS, !"] {
    expect_line_refused("Outer: LS\nSouth: {start}{typed}\n", message)
  }
}

test "spaces are allowed before a number, and around a dash, a comma or a !" with scenarios {
  with_tool(() => {
    central = "Central: LS 1 - 6 , ! LS4 2\n"
    write_file("spaced", "{central}North: LS7\n")
    moved = run_command("transfer spaced 'ls 11  5, LS124AB, LS13 1AB - AD, EC1A - C' --to North")
    expect moved.exit_code == 0
    expect moved.stdout == "{central}North: EC1A-C, LS7, LS11 5, LS12 4AB, LS13 1AB-AD\n"
  })
}

test "a missing comma or a stray space never makes a different place" with scenarios {
  with_tool(() => {
    for typed in [
      "LS11 BD", "B S1", "E1 W", "LS1 2 3", "LS11 5 AB", "EC1 A", "LS1 15AB", "EC1 A-C",
    ] {
      expect_entry_refused(typed, :not_a_place, spacing_hint)
    }

    for typed in ["LS1 1AA-LS11 BD", "LS1 1AA-B D"] {
      expect_entry_refused(typed, :not_a_range, spacing_hint)
    }
  })
}

test "a district that ends in I or O is refused in a territory's line or a transfer"
    with scenarios {
  with_tool(() => {
    for typed in ["LS2O", "LS1O 4", "ls1i 5ab", "EC1O-Z"] {
      expect_entry_refused(typed, :not_a_place)
    }

    expect_entry_refused("LS1 O", :not_a_place, spacing_hint)
    expect_entry_refused("EC1A-I", :not_a_range)
  })
}

test "a transfer's new lines step over I and O" with scenarios {
  with_tool(() => {
    write_file("london", "City: EC1A-Z\nWest: W1A\n")
    split = run_command("transfer london 'EC1J, EC1N' --to West")
    expect split.exit_code == 0
    expect split.stdout == "City: EC1A-H, EC1K-M, EC1P-Z\nWest: EC1J, EC1N, W1A\n"

    write_file("london", "City: EC1M-N, W1H\nWest: EC1P-R, W1J-K\n")
    joined = run_command("transfer london 'EC1P, W1J' --to City")
    expect joined.exit_code == 0
    expect joined.stdout == "City: EC1M-P, W1H-J\nWest: EC1Q-R, W1K\n"
  })
}

test "a name with a comma is refused, since a row would show it as two" with scenarios {
  with_tool(() => {
    expect run_command("transfer leeds LS6 --to 'Leeds, North' --new --write")
      == refused(territories.name_rule)
    expect read_file("leeds") == leeds

    expect_line_refused("LS1, LS2  # no name, so: fine\nLeeds,North: LS6\n", territories.name_rule)
  })
}

test "a name that's used twice is refused, whatever its case" with scenarios {
  with_tool(() => {
    write_file("bad", "North: LS6-8\n\nnorth: LS9\n")
    expect run_command("check bad list") == refused("bad:3: \"north\" is already on line 1")
  })
}
