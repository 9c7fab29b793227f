// The command line, and all reading and writing. The other modules use no ports.
import cli
import io
import system
import unicode
import ./reports
import ./territories { TerritoryFile }

// Works out which parcel locker territory serves each British postcode.
// TERRITORIES has a line for each, such as "Central: LS1-6, LS11 5-9, !LS4 2".
type Command =
  | assign(Lookup)  // print the territory that serves each address
  | check(Lookup)   // report the conflicts and gaps in a list of postcodes

data Lookup {
  territories: cli.File,
  list: cli.FileOrDash?,  // a postcode or an address on each line (default: standard input)
}

Command is cli.Cli
Lookup is cli.Cli { territories as "TERRITORIES", list as "LIST" }

table Exit | code: u8 {
  success  | 0
  findings | 1
  trouble  | 2
}

// Why a command couldn't do its job, in words for the user.
data Refusal { message: Text }

fn parse_territories(name: Str, contents: [u8]) -> TerritoryFile {
  text = contents.utf8() else fail Refusal { message: "{name}: the file isn't UTF-8" }
  territories.parse(text) catch e {
    fail Refusal { message: "{name}:{e.line_number}: {e.reason}" }
  }
}

// Passes on each line that isn't blank, with its number. A street name in some other encoding
// mustn't hide the postcode beside it, so bytes that aren't UTF-8 are replaced.
fn each_listed<E>(path: Path?, handle: fn(Int, Str) fails E | io.Error) {
  var line_number = 0
  io.reader_or_stdin(path).each_line(bytes => {
    line_number += 1
    line = bytes.utf8_lossy()
    if not unicode.trim(line).is_empty() { handle(line_number, line) }
  })
}

fn assign(options: Lookup) -> Exit {
  file = parse_territories(options.territories.text(), io.read(options.territories.path()))
  var exit = Exit.success
  io.with_stdout(print => each_listed(options.list?.path(), (_, address) => {
    finding = reports.assign(file, address)
    if finding.status is not :served { exit = :findings }
    print(finding.row(file, address))
  }))

  exit
}

fn check(options: Lookup) -> Exit {
  file = parse_territories(options.territories.text(), io.read(options.territories.path()))
  var audit = reports.Audit()
  io.with_stdout(print => each_listed(options.list?.path(), (line_number, listed) => {
    finding = reports.assign(file, listed)
    if audit.record(finding) { print(finding.row(file, "line {line_number}: {listed}")) }
  }))

  io.print_error(audit.summary())
  if audit.is_clean() { :success } else { :findings }
}

fn run(command: Command) -> Exit {
  match command {
    :assign(options) => assign(options)
    :check(options) => check(options)
  }
}

fn main() -> u8 {
  command = cli.read<Command>("lockers") catch e { return cli.report(e) }
  exit = run(command) catch e {
    message = match e {
      Refusal(refusal) => refusal.message
      io.Error(error) => error.unquoted()
    }

    return io.report(Exit.trouble.code, "lockers: {system.unquoted_line(message)}")
  }

  exit.code
}
