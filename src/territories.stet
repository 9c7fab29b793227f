// Reads a territory file, which has a line such as "Central: LS1-6, !LS4 2  # a comment" for each
// territory.
part rewriting

import unicode
import ./entries { Entry, Sign }
import ./lines { Line }
import ./network { Network, TerritoryId }
import ./places { Place, Postcode }

const byte_order_mark = "\u{feff}"

pub data Territory { name: Text, line_number: Int }

pub type TerritoryFile {
  pub readonly territories: List<Territory>,
  pub readonly network: Network,
  by_name: Map<Text, TerritoryId>,
  text: Text,
}
  // A name leads to the territory that has it, so no two territories share one.
  claim every key, id in @by_name {
    id < @territories.size and unicode.name_key(@territories[id].name) == key
  }
  claim every id, territory in @territories { @by_name.get(unicode.name_key(territory.name)) == id }
  // Every entry is some line's, so a new territory starts with none.
  claim every id: TerritoryId, place: Place {
    id < @territories.size or @network.sign(id, place) is none
  }

pub data BadLine { line_number: Int, reason: Text }

pub const name_rule = "a name can't be blank, or have a colon, a comma, a # or a control character"

// Whether a name reads back as itself at the start of a line, and is safe in a report's column.
fn is_name(name: Str) -> Bool {
  not name.is_empty()
    and name == unicode.trim(name)
    and not name.contains(byte_order_mark)
    and not name.chars.any(
      char => char is ':' | ',' | '#' | '\t' | '\n' or char.is_unsafe_to_print()
    )
}

// Names a character at which an editor may show the line as two.
fn hidden_line_break(line: Str) -> Str? {
  for char in unicode.trim(line).chars {
    if char == '\r' { return "a carriage return" }
    if char is '\u{b}' | '\u{c}' | '\u{85}' | '\u{2028}' | '\u{2029}' {
      return "some other line break"
    }
  }

  none
}

pub fn parse(text: Str) -> TerritoryFile {
  var file = TerritoryFile { territories: [], network: Network(), by_name: Map(), text }
  for index, typed in text.trim_prefix(byte_order_mark).split('\n').list() {
    if hidden_line_break(typed) is some(line_break) {
      reason = "a line has to end in a line feed, and not just {line_break}"
      fail BadLine { line_number: index + 1, reason }
    }

    if lines.split(typed) is some(line) { file.add_line(line, index + 1) }
  }

  file
}

// What a line's entries say of exactly this place, in whatever order they come.
spec fn sign_in(listed: [Entry], place: Place) -> Sign? {
  if listed.has(Entry { sign: :excepted, place }) { return :excepted }
  if listed.has(Entry { sign: :claimed, place }) { :claimed } else { none }
}

fn TerritoryFile.add_line(edit self, line: Line, line_number: Int) {
  // The line makes a new territory, with just its own entries, and leaves the others alone.
  claim if succeeds {
    @territories.size == old @territories.size + 1
      and entries.parse_entries(line.list) returns listed
      and every id: TerritoryId, place: Place {
        @network.sign(id, place)
          == if id == old @territories.size {
            sign_in(listed, place)
          } else {
            (old @network).sign(id, place)
          }
      }
  }

  name: Text = if line.label is some(label) { unicode.trim(label) } else { "line {line_number}" }
  if not is_name(name) { fail BadLine { line_number, reason: name_rule } }
  if @find(name) is some(earlier) {
    fail BadLine {
      line_number,
      reason: "\"{name}\" is already on line {@territories[earlier].line_number}",
    }
  }

  listed = entries.parse_entries(line.list) catch e {
    fail BadLine { line_number, reason: e.text() }
  }

  territory = @register(name, line_number)
  for done, entry in listed {
    invariant every id: TerritoryId, place: Place {
      @network.sign(id, place)
        == if id == territory {
          sign_in(listed[..done], place)
        } else {
          (old @network).sign(id, place)
        }
    }

    @network.add(territory, entry)
  }
}

fn TerritoryFile.register(edit self, name: Str, line_number: Int) -> TerritoryId {
  proved require @find(name) is none

  territory = @territories.size
  @by_name[unicode.name_key(name)] = territory
  @territories.push(Territory { name, line_number })
  territory
}

// Names are matched without regard to case.
pub fn TerritoryFile.find(self, name: Str) -> TerritoryId? { @by_name.get(unicode.name_key(name)) }

// For each territory, the one with its name in the other file.
pub fn TerritoryFile.namesakes_in(self, other: TerritoryFile) -> List<TerritoryId?> {
  claim result.size == @territories.size
    and every id, territory in @territories { result[id] == other.find(territory.name) }

  @territories.map(territory => other.find(territory.name))
}

proof fn join_has_each(parts: [[u8]], separator: [u8]) {
  claim every part in parts { parts.join(separator).contains(part) }

  if parts.size > 1 { join_has_each(parts[..parts.size - 1], separator) }
}

// Lists the territories in the order of their lines.
pub fn TerritoryFile.names(self, territories: Set<TerritoryId>) -> Text {
  claim every id in territories {
    id < @territories.size and result.contains(@territories[id].name)
  }

  listed = territories.keys().sorted().map(territory => @territories[territory].name)
  proof join_has_each(listed, ", ")
  listed.join(", ")
}
