// A territory file: a line such as "Central: LS1-6, !LS4 2  # a comment" for each territory.
import unicode
import ./entries
import ./network { Network, TerritoryId }

const byte_order_mark = "\u{feff}"

pub data Territory { name: Text, line_number: Int }

pub type TerritoryFile {
  pub readonly territories: List<Territory>,
  pub readonly network: Network,
  by_name: Map<Text, TerritoryId>,
}

pub data BadLine { line_number: Int, reason: Text }

const name_rule = "a name can't be blank, or have a colon, a # or a control character"

// Whether a name reads back as itself at the start of a line, and is safe in a report's column.
fn is_name(name: Str) -> Bool {
  not name.is_empty()
    and name == unicode.trim(name)
    and not name.contains(byte_order_mark)
    and not name.char_list()
      .any(char => char is ':' | '#' | '\t' | '\n' or char.is_unsafe_to_print())
}

// The parts of a territory's line. `label` is all that precedes the colon.
type Line { label: Str?, list: Str }

// Returns none for a blank line or a comment.
fn split_line(line: Str) -> Line? {
  (content, _) = line.cut('#')
  if unicode.trim(content).is_empty() { return none }
  (label, some(list)) = content.cut(':') else return Line { label: none, list: content }
  Line { label, list }
}

pub fn parse(text: Str) -> TerritoryFile {
  var file = TerritoryFile { territories: [], network: Network(), by_name: Map() }
  for index, typed in text.trim_prefix(byte_order_mark).split('\n').list() {
    if split_line(typed) is some(line) { file.add_line(line, index + 1) }
  }

  file
}

fn TerritoryFile.add_line(edit self, line: Line, line_number: Int) {
  name: Text = if line.label is some(label) { unicode.trim(label) } else { "line {line_number}" }
  if not is_name(name) { fail BadLine { line_number, reason: name_rule } }
  if @find(name) is some(earlier) {
    fail BadLine {
      line_number,
      reason: "\"{name}\" is already on line {@territories[earlier].line_number}",
    }
  }

  listed = entries.parse_entries(line.list) catch e {
    fail BadLine { line_number, reason: e.text() }
  }

  territory = @territories.size
  for entry in listed { @network.add(territory, entry) }
  @by_name[unicode.name_key(name)] = territory
  @territories.push(Territory { name, line_number })
}

// Names are matched without regard to case.
pub fn TerritoryFile.find(self, name: Str) -> TerritoryId? { @by_name.get(unicode.name_key(name)) }

// Lists the territories in the order of their lines.
pub fn TerritoryFile.names(self, territories: Set<TerritoryId>) -> Text {
  territories.keys().sorted().map(territory => @territories[territory].name).join(", ")
}
