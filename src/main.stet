// The command line, and all reading and writing. The other modules use no ports.
import cli
import io
import system
import unicode
import ./audit { Audit }
import ./change_report { report_changes }
import ./comparison { Comparison }
import ./entries
import ./findings { Finding }
import ./listing { Listing, PlainListing, add_address }
import ./london
import ./network { TerritoryId }
import ./places { Place, Postcode }
import ./plans { Plan }
import ./territories { TerritoryFile }

// Works out which parcel locker territory serves each British postcode.
// TERRITORIES has a line for each, such as "Central: LS1-6, LS11 5-9, !LS4 2".
type Command =
  | assign(Lookup)      // print the territory that serves each address
  | check(Lookup)       // report the conflicts and gaps in a list of postcodes
  | transfer(Transfer)  // move places to a territory, and print the new file
  | changes(Changes)    // show who loses what to whom between two territory files

data Lookup {
  territories: cli.File,
  list: cli.FileOrDash?,  // a postcode or an address on each line (default: standard input)
}

data Transfer {
  territories: cli.File,
  places: Text,           // what moves, such as "LS4 2" or "LS5-6, LS11 5"
  to: Text,               // the territory that takes it over
  new: Bool,              // start a new territory with that name
  drop_empty: Bool,       // remove the lines that this transfer leaves with no entries
  write: Bool,            // save the new file over the old one, instead of printing it
  list: cli.FileOrDash?,  // the postcodes or addresses to count
}

data Changes {
  was: cli.File,
  now: cli.File,
  list: cli.FileOrDash?,  // the postcodes or addresses to count, or - for standard input
}

Command is cli.Cli
Lookup is cli.Cli { territories as "TERRITORIES", list as "LIST" }
Changes is cli.Cli { was as "OLD", now as "NEW", list as "LIST" }

Transfer is cli.Cli {
  territories as "TERRITORIES", places as "PLACES", to as "--to NAME", list as "--list LIST"
}

table Exit | code: u8 {
  success  | 0
  findings | 1
  trouble  | 2
}

// Why a command couldn't do its job, in words for the user.
data Refusal { message: Text }

fn parse_territories(name: Str, contents: [u8]) -> TerritoryFile {
  text = contents.utf8() else fail Refusal { message: "{name}: the file isn't UTF-8" }
  territories.parse(text) catch e {
    fail Refusal { message: "{name}:{e.line_number}: {e.reason}" }
  }
}

// Passes on each line that isn't blank, with its number. A street name in some other encoding
// mustn't hide the postcode beside it, so bytes that aren't UTF-8 are replaced.
fn each_listed<E>(path: Path?, handle: fn(Int, Str) fails E | io.Error) {
  var line_number = 0
  io.reader_or_stdin(path).each_line(bytes => {
    line_number += 1
    line = bytes.utf8_lossy()
    if not unicode.trim(line).is_empty() { handle(line_number, line) }
  })
}

fn refuse_if_empty<Note>(listing: Listing<Note>) {
  if listing.is_empty() { fail Refusal { message: "no postcodes to check" } }
}

fn read_listing(list: cli.FileOrDash?) -> PlainListing? {
  // No list is read unless it's named, and one with nothing in it is refused.
  claim if list is none { io.reader_or_stdin never called }
  claim if succeeds {
    if result is some(listing) {
      listing.postcodes.size + listing.unclear > 0
    } else {
      list is none
    }
  }

  source = try list
  var listing = PlainListing {}
  each_listed(source.path(), (_, address) => add_address(edit listing, address))
  refuse_if_empty(listing)
  listing
}

spec fn all_were_served() -> Bool {
  every findings.assign(_, _) returned finding { finding.status is :served }
}

fn assign(options: Lookup) -> Exit {
  claim if succeeds {
    result == if all_were_served() { Exit.success } else { Exit.findings }
  }

  // A row is made for each address that's looked up, from its own finding.
  claim if succeeds { Finding.row.calls.size == findings.assign.calls.size }
  claim before Finding.row(shown, _, detail) {
    last findings.assign(_, address) returned finding
      and identical(shown, finding)
      and detail == address
  }

  file = parse_territories(options.territories.text(), io.read(options.territories.path()))
  var exit = Exit.success
  io.with_stdout(print => each_listed(options.list?.path(), (_, address) => {
    finding = findings.assign(file, address)
    if finding.status is not :served { exit = :findings }
    print(finding.row(file, address))
  }))

  exit
}

fn check(options: Lookup) -> Exit {
  claim if succeeds {
    result == if all_were_served() { Exit.success } else { Exit.findings }
  }

  // A list with nothing in it never passes.
  claim if succeeds { findings.assign.calls.size > 0 }

  // Each finding is recorded as it is, and a row is made for each new problem.
  claim if succeeds { Audit.record.calls.size == findings.assign.calls.size }
  claim before Audit.record(_, recorded) {
    last findings.assign(_, _) returned finding and identical(recorded, finding)
  }

  claim after Audit.record(_, finding) returned true { Finding.row(finding, _, _) called }

  file = parse_territories(options.territories.text(), io.read(options.territories.path()))
  var audit = Audit()
  io.with_stdout(print => each_listed(options.list?.path(), (line_number, listed) => {
    finding = findings.assign(file, listed)
    if audit.record(finding) { print(finding.row(file, "line {line_number}: {listed}")) }
  }))

  // Proving this apart from the test for an empty list keeps the search short.
  prove audit.is_clean() == all_were_served()

  refuse_if_empty(audit.listing)
  io.print_error(london.warnings(file.network.named_places()) + audit.summary())
  if audit.is_clean() { :success } else { :findings }
}

fn parse_named(typed: Str) -> List<Place> {
  // All that was typed moves, and an exception is never taken for a place to move.
  claim if succeeds {
    entries.parse_entries(typed) returns listed
      and listed == result.map(place => entries.Entry { sign: :claimed, place })
  }

  listed = entries.parse_entries(typed) catch e { fail Refusal { message: e.text() } }
  if listed.is_empty() or listed.any(entry => entry.sign is :excepted) {
    fail Refusal { message: "name one or more places to transfer, with no exceptions" }
  }

  listed.map(entry => entry.place)
}

// The territory that --to names. A new one has to be asked for, or a mistyped name would make one.
fn choose_receiver(edit file: TerritoryFile, options: Transfer) -> TerritoryId {
  // Starting a territory changes nothing for the others.
  claim every key: Text, postcode: Postcode {
    file.serves(key, postcode) == (old file).serves(key, postcode)
  }

  claim identical(file.network, old file.network)
    and (old file.territories).is_prefix_of(file.territories)
  claim if succeeds {
    file.find(unicode.trim(options.to)) == result
      and result == ((old file).find(unicode.trim(options.to)) else (old file.territories).size)
  }

  name = unicode.trim(options.to)
  match (file.find(name), options.new) {
    (some(known), false) => known
    (none, true) => file.add_empty(name) else fail Refusal { message: territories.name_rule }
    (some(_), true) => fail Refusal { message: "\"{name}\" is already a territory" }
    (none, false) => fail Refusal {
      message: "no territory is called \"{name}\" (--new starts one)",
    }
  }
}

// Works out the new file from the old one's contents, without printing or saving anything.
fn plan_transfer(options: Transfer, named: [Place], contents: [u8]) -> Plan {
  // From the old text to the new, the places go to the territory that --to names, and no others
  // move.
  claim if succeeds {
    contents.utf8() is some(text)
      and territories.parse(text) returns was
      and territories.parse(result.text) returns now
      and territories.is_transfer(was, now, named, unicode.name_key(unicode.trim(options.to)))
      and (options.drop_empty or was.territories.is_prefix_of(now.territories))
  }

  // A territory is removed just when that's asked for and this transfer leaves it no entry, and
  // then the message names it.
  claim if succeeds {
    contents.utf8() is some(text)
      and territories.parse(text) returns was
      and territories.parse(result.text) returns now
      and every id, territory in was.territories {
        receiver = was.find(unicode.trim(options.to)) else was.territories.size
        moved = was.network.reassigned(named, receiver)
        is_removed = now.find(territory.name) is none
        is_emptied = was.network.has_claim(id) and not moved.has_entry(id)
        is_removed == (options.drop_empty and is_emptied)
          and if is_removed { result.edits.contains(territory.name) }
      }
  }

  // What's compared is those two texts, though a territory that --new starts is in both.
  claim if succeeds {
    contents.utf8() is some(text)
      and territories.parse(text) returns was
      and territories.parse(result.text) returns now
      and identical(result.files.was.network, was.network)
      and was.territories.is_prefix_of(result.files.was.territories)
      and identical(result.files.now, now)
  }

  var file = parse_territories(options.territories.text(), contents)
  to = choose_receiver(edit file, options)
  (rewrite, now) = file.rewrite(named, to, options.drop_empty)
  Plan(file, rewrite, now)
}

fn print_transfer(options: Transfer, named: [Place]) -> Plan {
  plan = plan_transfer(options, named, io.read(options.territories.path()))
  io.with_stdout(print => print(plan.text))
  plan
}

fn save_transfer(options: Transfer, named: [Place]) -> Plan {
  path = options.territories.path()

  // The closure runs again if the file is edited meanwhile, and its last plan is what's saved.
  var latest: Plan? = none
  io.update(path, contents => {
    plan = plan_transfer(options, named, contents else fail io.error(path, :missing))
    bytes = copy plan.text.bytes
    latest = plan
    bytes
  })

  latest else panic("a file isn't updated without being read")
}

fn transfer(options: Transfer) -> Exit {
  // The places that move are all of those that were typed, whether or not the file is saved.
  claim before plan_transfer(given, moving, _) {
    identical(given, options) and parse_named(options.places) returns typed and moving == typed
  }

  named = parse_named(options.places)
  list = read_listing(options.list)
  plan = if options.write { save_transfer(options, named) } else { print_transfer(options, named) }
  io.print_error(plan.message(named, list, options.write))
  :success
}

fn changes(options: Changes) -> Exit {
  claim never uses files except [files.read]
  claim if succeeds {
    last report_changes(_, _) returned report
      and result == if report.is_clean { Exit.success } else { Exit.findings }
  }

  was = parse_territories(options.was.text(), io.read(options.was.path()))
  now = parse_territories(options.now.text(), io.read(options.now.path()))
  report = report_changes(Comparison(was, now), read_listing(options.list))
  io.with_stdout(print => print(report.rows))
  io.print_error(report.summary)
  if report.is_clean { :success } else { :findings }
}

fn run(command: Command) -> Exit {
  claim never uses files except [files.read, io.update]
  claim before io.update(_, _, _, _) { command is :transfer(options) and options.write }

  // Reading the file before its turn to be updated could lose another run's transfer.
  claim before io.update(_, _, _, _) { io.read never called and parse_territories never called }

  match command {
    :assign(options) => assign(options)
    :check(options) => check(options)
    :transfer(options) => transfer(options)
    :changes(options) => changes(options)
  }
}

spec fn nothing_was_found() -> Bool {
  all_were_served() and every changes(_) returned exit { exit is :success }
}

fn main() -> u8 {
  claim never uses files except [run]
  claim if result == 0 { nothing_was_found() }
  claim if result == 1 { not nothing_was_found() }
  claim if run returned _ {
    result == if nothing_was_found() { 0 } else { 1 }
  }

  claim if run failed _ { result == 2 }

  command = cli.read<Command>("lockers") catch e { return cli.report(e) }
  exit = run(command) catch e {
    message = match e {
      Refusal(refusal) => refusal.message
      io.Error(error) => error.unquoted()
    }

    return io.report(Exit.trouble.code, "lockers: {system.unquoted_line(message)}")
  }

  exit.code
}
