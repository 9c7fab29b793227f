// A territory file: a line such as "Central: LS1-6, !LS4 2  # a comment" for each territory.
import unicode
import ./entries { Entry, Sign }
import ./network { Network, TerritoryId, is_transfer }
import ./places { Place, Postcode }

const byte_order_mark = "\u{feff}"

pub data Territory { name: Text, line_number: Int }

pub type TerritoryFile {
  pub readonly territories: List<Territory>,
  pub readonly network: Network,
  by_name: Map<Text, TerritoryId>,
  text: Text,
}
  // A name leads to the territory that has it, so no two territories share one.
  claim every key, id in @by_name {
    id < @territories.size and unicode.name_key(@territories[id].name) == key
  }
  claim every id, territory in @territories { @by_name.get(unicode.name_key(territory.name)) == id }
  // Every entry is some line's, so a new territory starts with none.
  claim every id: TerritoryId, place: Place {
    id < @territories.size or @network.sign(id, place) is none
  }

pub data BadLine { line_number: Int, reason: Text }

pub const name_rule = "a name can't be blank, or have a colon, a comma, a # or a control character"

// Whether a name reads back as itself at the start of a line, and is safe in a report's column.
fn is_name(name: Str) -> Bool {
  not name.is_empty()
    and name == unicode.trim(name)
    and not name.contains(byte_order_mark)
    and not name.char_list()
      .any(char => char is ':' | ',' | '#' | '\t' | '\n' or char.is_unsafe_to_print())
}

// The parts of a territory's line. `label` is all that precedes the colon.
type Line { label: Str?, list: Str }

// Returns none for a blank line or a comment.
fn split_line(line: Str) -> Line? {
  (content, _) = line.cut('#')
  if unicode.trim(content).is_empty() { return none }
  (label, some(list)) = content.cut(':') else return Line { label: none, list: content }
  Line { label, list }
}

// Names a character at which an editor may show the line as two.
fn hidden_line_break(line: Str) -> Str? {
  for char in unicode.trim(line).chars {
    if char == '\r' { return "a carriage return" }
    if char is '\u{b}' | '\u{c}' | '\u{85}' | '\u{2028}' | '\u{2029}' {
      return "some other line break"
    }
  }

  none
}

pub fn parse(text: Str) -> TerritoryFile {
  var file = TerritoryFile { territories: [], network: Network(), by_name: Map(), text }
  for index, typed in text.trim_prefix(byte_order_mark).split('\n').list() {
    if hidden_line_break(typed) is some(line_break) {
      reason = "a line has to end in a line feed, and not just {line_break}"
      fail BadLine { line_number: index + 1, reason }
    }

    if split_line(typed) is some(line) { file.add_line(line, index + 1) }
  }

  file
}

// What a line's entries say of exactly this place, in whatever order they come.
spec fn sign_in(listed: [Entry], place: Place) -> Sign? {
  if listed.has(Entry { sign: :excepted, place }) { return :excepted }
  if listed.has(Entry { sign: :claimed, place }) { :claimed } else { none }
}

fn TerritoryFile.add_line(edit self, line: Line, line_number: Int) {
  // The line makes a new territory, with just its own entries, and leaves the others alone.
  claim if succeeds {
    @territories.size == old @territories.size + 1
      and entries.parse_entries(line.list) returns listed
      and every id: TerritoryId, place: Place {
        @network.sign(id, place)
          == if id == old @territories.size {
            sign_in(listed, place)
          } else {
            (old @network).sign(id, place)
          }
      }
  }

  name: Text = if line.label is some(label) { unicode.trim(label) } else { "line {line_number}" }
  if not is_name(name) { fail BadLine { line_number, reason: name_rule } }
  if @find(name) is some(earlier) {
    fail BadLine {
      line_number,
      reason: "\"{name}\" is already on line {@territories[earlier].line_number}",
    }
  }

  listed = entries.parse_entries(line.list) catch e {
    fail BadLine { line_number, reason: e.text() }
  }

  territory = @register(name, line_number)
  for done, entry in listed {
    invariant every id: TerritoryId, place: Place {
      @network.sign(id, place)
        == if id == territory {
          sign_in(listed[..done], place)
        } else {
          (old @network).sign(id, place)
        }
    }

    @network.add(territory, entry)
  }
}

fn TerritoryFile.register(edit self, name: Str, line_number: Int) -> TerritoryId {
  proved require @find(name) is none

  territory = @territories.size
  @by_name[unicode.name_key(name)] = territory
  @territories.push(Territory { name, line_number })
  territory
}

// Names are matched without regard to case.
pub fn TerritoryFile.find(self, name: Str) -> TerritoryId? { @by_name.get(unicode.name_key(name)) }

// For each territory, the one with its name in the other file.
pub fn TerritoryFile.namesakes_in(self, other: TerritoryFile) -> List<TerritoryId?> {
  @territories.map(territory => other.find(territory.name))
}

// Lists the territories in the order of their lines.
pub fn TerritoryFile.names(self, territories: Set<TerritoryId>) -> Text {
  territories.keys().sorted().map(territory => @territories[territory].name).join(", ")
}

// Adds a territory with no entries on a new last line. Returns none if it can't have that name.
pub fn TerritoryFile.add_empty(edit self, name: Str) -> TerritoryId? {
  claim identical(@network, old @network) and (old @territories).is_prefix_of(@territories)
  claim if result is some(added) { added == old @territories.size and @find(name) == added }

  if not is_name(name) or @find(name) is not none { return none }
  line_end = if @text.contains("\r\n") { "\r\n" } else { "\n" }
  if not @text.is_empty() and not @text.ends_with("\n") { @text.add(line_end) }
  @text.add("{name}:{line_end}")
  @register(name, @text.count("\n"))
}

// Replaces a line's entries, and keeps its name, its comment and the spaces around them.
fn with_list(typed: Str, name: Str, list: Str) -> Text {
  line = split_line(typed) else panic("a territory's line is never blank")
  label: Text = if line.label is some(written) { "{written}:" } else { "" }
  padded = line.list.trim_end()
  padding = padded[..padded.size - padded.trim_start().size]
  tail = typed[label.size + padded.size..]

  // A line with neither a name nor entries would be blank, and its territory would vanish.
  if list.is_empty() {
    return if label.is_empty() { "{name}:{tail}" } else { label + tail }
  }

  if padded.is_empty() { "{label} {list}{tail}" } else { "{label}{padding}{list}{tail}" }
}

fn has_name(typed: Str) -> Bool { split_line(typed) is some(line) and line.label is not none }

// Puts a name on a line that has none, and keeps all that was typed.
fn with_name(typed: Str, name: Str) -> Text {
  (indent, rest) = unicode.split_prefix_where(typed, char => char.is_space())
  "{indent}{name}: {rest}"
}

// `changed` has the territories with new lines, and `removed` those with none, by their old ids.
pub data Rewrite { text: Text, changed: Set<TerritoryId>, removed: Set<TerritoryId> }

// Writes new lines for the territories whose entries differ in `wanted`. With `drop_empty`, it
// removes those that would have no entries.
fn TerritoryFile.rewritten(self, wanted: Network, drop_empty: Bool) -> Rewrite {
  before = @network.without_idle_exceptions().entries_by_territory()
  after = wanted.entries_by_territory()
  body = @text.trim_prefix(byte_order_mark)
  var lines: List<Text> = body.split_inclusive('\n').map(line => "{line}")
  var changed = Set<TerritoryId>(), removed = Set<TerritoryId>()
  for id, territory in @territories {
    edit line = lines[territory.line_number - 1]
    if before.get(id) != after.get(id) {
      if drop_empty and not after.has(id) {
        line.clear()
        removed.add(id)
        continue
      }

      list = if after.get(id) is some(listed) { entries.format_entries(listed.keys()) } else { "" }
      line = with_list(line, territory.name, list)
      changed.add(id)
    }

    // A line with no name is called by its number, so it would move up as some other territory.
    if not removed.is_empty() and not has_name(line) {
      line = with_name(line, territory.name)
      changed.add(id)
    }
  }

  Rewrite { text: @text[..@text.size - body.size] + lines.join(""), changed, removed }
}

// The other territories, with the line numbers that they have once these are removed.
fn TerritoryFile.remaining(self, removed: Set<TerritoryId>) -> List<Territory> {
  var left = List<Territory>()
  for id, territory in @territories {
    if removed.has(id) { continue }
    removed_above = id - left.size
    left.push(Territory { ..territory, line_number: territory.line_number - removed_above })
  }

  left
}

// Whether the text has the remaining territories, on their lines, with the entries in `wanted`.
fn TerritoryFile.reads_back(self, text: Str, wanted: Network, removed: Set<TerritoryId>) -> Bool {
  claim if result {
    parse(text) returns file
      and file.territories == @territories
      and every postcode: Postcode { network.same_servers(file.network, wanted, postcode) }
  }

  file = parse(text) catch _ { return false }
  compacted = file.network.without_idle_exceptions()
  file.territories == @remaining(removed)
    and compacted.is_within(wanted, file.namesakes_in(self))
    and wanted.is_within(compacted, @namesakes_in(file))
}

// Returns the file as it should read once the named places belong to `to`.
pub fn TerritoryFile.transfer(
  self,
  named: [Place],
  to: TerritoryId,
  drop_empty: Bool = false,
) -> Rewrite {
  require to < @territories.size
  claim parse(result.text) returns file
    and file.territories == @territories
    and is_transfer(@network, file.network, named, to)

  var wanted = copy @network
  wanted.transfer(named, to)
  rewrite = @rewritten(wanted, drop_empty)

  // Writing the text isn't proved, so it's checked before anyone can save it.
  if not @reads_back(rewrite.text, wanted, rewrite.removed) {
    panic("the rewritten lines don't say what they should")
  }

  rewrite
}
