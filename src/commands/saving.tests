// transfer --write, when the disk fails or someone else is using the file.
import sim
import server/scenarios {
  CommandResult, check_all_or_nothing, check_concurrent, read_file, run_command, write_file,
}
import /src/main { leeds, refused, with_tool }

table Concurrent | arguments: Str {
  assign         | "assign leeds list"
  give           | "transfer leeds LS1 --to North --write"
  give_back      | "transfer leeds 'LS7 1' --to Central --write"
  start          | "transfer leeds LS1-2 --to East --new --write"
  close          | "transfer leeds LS6-8 --to Central --drop-empty --write"
}

test "two commands at once act as if one ran after the other" (
  first: Concurrent,
  second: Concurrent,
) with scenarios {
  with_tool(() => check_concurrent(first.arguments, second.arguments))
}

test "whatever fails, the file is the old one or the new one" with scenarios {
  with_tool(() => check_all_or_nothing(each(Concurrent.give, Concurrent.close).arguments))
}

test "a transfer that can't be saved prints no rows" with scenarios {
  with_tool(() => {
    scenarios.main_host().edit_disk(disk => { disk.free_bytes = 0 })
    expect run_command(Concurrent.give.arguments) == refused("leeds: the disk is full")
    expect read_file("leeds") == leeds
  })
}

// Someone else replaces the text `was` with `edited` while a transfer runs. If the transfer sees
// that, it saves `saved` and says `report`. Otherwise it says `old_report`.
data Interruption { was: Str, edited: Str, saved: Str, report: Str, old_report: Str }

// Makes the edit at each of the command's file operations, and expects both endings to occur.
fn expect_either_ending(command: Str, interruption: Interruption) {
  var endings = Set<Bool>()
  for operation in 1..=30 {
    write_file("leeds", interruption.was)
    (moved, edited) = sim.pause_at_file_operation(
      operation,
      1m,
      () => run_command(command),
      _ => write_file("leeds", interruption.edited),
    )

    if operation == 30 { expect edited is none }  // So no operation was left out.
    saw_edit = read_file("leeds") == interruption.saved
    report = if saw_edit { interruption.report } else { interruption.old_report }
    expect moved == CommandResult { stderr: report }
    endings.add(saw_edit)
  }

  expect endings.size == 2
}

test "a transfer's rows are about the text that it replaced, if the file is edited meanwhile"
    with scenarios {
  summary = "1 change: 1 of 1 listed postcode"
  with_tool(() => expect_either_ending("{Concurrent.give.arguments} --list list", Interruption {
    was: "Central: LS1-2\nNorth:\n",
    edited: "East: LS1-2\nNorth:\n",
    saved: "East: LS2\nNorth: LS1\n",
    report: "served\tLS1\tEast\tNorth\t1\n{summary}\nnew lines for: East, North\n",
    old_report: "served\tLS1\tCentral\tNorth\t1\n{summary}\nnew lines for: Central, North\n",
  }))
}

test "a line isn't dropped if it's given another entry while the transfer runs" with scenarios {
  changes = "served\tLS6-8\tNorth\tCentral\t-\n1 change"
  with_tool(() => expect_either_ending(Concurrent.close.arguments, Interruption {
    was: "Central: LS1\nNorth: LS6-8\n",
    edited: "Central: LS1\nNorth: LS6-9\n",
    saved: "Central: LS1, LS6-8\nNorth: LS9\n",
    report: "{changes}\nnew lines for: Central, North\n",
    old_report: "{changes}\nnew lines for: Central; removed: North\n",
  }))
}
