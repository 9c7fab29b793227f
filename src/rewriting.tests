import ./helpers { place, places_in }
import ./model

test "a stray line break at either end of a line is only a space" {
  stray = each("\r", "\u{c}", "\u{2028}")
  text = "{stray}\n{stray}A: LS1{stray}\r\nB:{stray}\n"
  expect served_by(moved(text, "LS1", "B"), "LS1 1AA") == "B"
}

fn moved(text: Str, named: Str, to: Str, drop_empty: Bool = false) -> Text {
  var file = parse(text)
  receiver = file.find(to) else file.add_empty(to) else panic("not a name")
  file.rewrite(places_in(named), receiver, drop_empty).0.text
}

test "a district splits one range and joins another" {
  expect moved("A: LS1-6\nB: LS7-8\n", "LS4", "B") == "A: LS1-3, LS5-6\nB: LS4, LS7-8\n"
  expect moved("A: LS1-6\nB: LS7-8\n", "LS5-6", "B") == "A: LS1-4\nB: LS5-8\n"
  expect moved("A: LS1, LS10\nB:", "LS1", "B") == "A: LS10\nB: LS1"
}

test "a sector leaves an exception behind, until it comes back" {
  before = "A: LS1-6, LS11 5-9\nB: LS7\nRest: LS\n"
  after = "A: LS1-6, LS11 5-9, !LS4 2\nB: LS4 2, LS7\nRest: LS\n"
  expect moved(before, "LS4 2", "B") == after
  expect moved(after, "LS4 2", "B") == after
  expect moved(after, "LS4 2", "A") == before
}

test "a district moved a sector at a time reads as if it had moved at once" {
  var text: Text = "A: LS1-6\nB: LS7\nRest: LS\n"
  for digit in 0..10 { text = moved(text, "LS6 {digit}", "B") }
  expect text == "A: LS1-5\nB: LS6-7\nRest: LS\n"
}

test "a transfer settles a conflict only where it's asked to" {
  expect moved("A: LS1-3\nB: LS2-4\n", "LS3", "B") == "A: LS1-2\nB: LS2-4\n"
}

test "comments, alignment, line endings and other territories' lines are kept" {
  expect moved("\u{feff}A:   ls1,ls2  # a: b\r\n\r\nC : ls9,ls8, !M1\r\nB: # new\r\n", "LS2", "b")
    == "\u{feff}A:   LS1  # a: b\r\n\r\nC : ls9,ls8, !M1\r\nB: LS2 # new\r\n"
}

test "a territory that loses everything keeps its line" {
  expect moved("A: LS1 # x\nLS2\nLS3", "LS1-2", "line 3") == "A: # x\nline 2:\nLS1-3"
}

fn dropped(text: Str, named: Str, to: Str) -> Text { moved(text, named, to, drop_empty: true) }

test "a dropped line takes its comment and its line ending, and nothing else" {
  expect dropped("# A\n\nA: LS1 # x\r\n \n# B\nB:\n", "LS1", "B") == "# A\n\n \n# B\nB: LS1\n"
  expect dropped("\u{feff}A: LS1\nB:", "LS1", "B") == "\u{feff}B: LS1"
  expect dropped("B:\r\nA: LS1\r\nC: LS2 # x", "LS", "B") == "B: LS\r\n"
  expect dropped("A: LS1", "LS1", "B") == "B: LS1\n"
}

test "only a line that would be rewritten with no entries is dropped" {
  expect dropped("A: LS1, !M1\nB:\n", "LS1", "B") == "B: LS1\n"
  expect dropped("A: LS4\nB: LS4 0-8\n", "LS4 9", "B") == "B: LS4\n"

  kept = each("A:", "A: # soon", "A: !LS1", "A: LS1, !LS1")
  expect dropped("{kept}\nB:\nC: LS1\n", "LS1", "B") == "{kept}\nB: LS1\n"

  // A now serves nothing, since B's sectors are more specific.
  expect dropped("A: LS1-2\nB: LS2 0-9\n", "LS1", "B") == "A: LS2\nB: LS1, LS2 0-9\n"
}

test "a line with no name keeps the one that it's called by when it moves up" {
  expect dropped("M1\nLS1\n  m3,m2 # a: b\r\nLS2\n", "LS1", "line 4")
    == "M1\n  line 3: m3,m2 # a: b\r\nline 4: LS1-2\n"
  expect dropped("A: LS1\n\rM1\n!M2", "LS1", "B") == "\rline 2: M1\nline 3: !M2\nB: LS1\n"

  // Without its name, the last line would be a second "line 2", and the file would be refused.
  expect dropped("A: LS1\nline 2:\nM1\n", "LS1", "line 2") == "line 2: LS1\nline 3: M1\n"
}

test "a new territory goes on a new last line" {
  expect moved("", "LS1", "B") == "B: LS1\n"
  expect moved("A: LS1-2\r\n# end", "LS1", "B") == "A: LS2\r\n# end\r\nB: LS1\r\n"

  var file = parse("A: LS1")
  expect file.add_empty(each("a", "", " B", "B: C", "B, C", "#4", "B\nC", "B\rC", "\u{feff}B"))
    is none
}

test "a damaged file is refused, or else can be rewritten" (position: u8, byte: u8?, to_new: Bool) {
  var bytes = copy "A: LS1-6, EC1A-C, !LS4 2 # x\r\nLS11 5-9\nB:\u{a0}LS4 1AA-AC".bytes
  index = Int(position) % bytes.size
  if byte is some(other) { bytes[index] = other } else { bytes.truncate(index) }

  var file = parse(bytes.utf8_lossy()) catch _ { return }
  added = file.add_empty("New") else panic("the name is free")
  to = if to_new { added } else { 0 }
  expect served_by(file.rewrite([place("LS")], to).0.text, "LS4 1AB") == file.territories[to].name
}

test "the check on a transfer's text notices a wrong entry, name or line" {
  file = parse("A: LS1-2, !LS1 1\nB: LS3\nC:\n")
  expect file.read_back("A: LS2, !LS1 1, LS1, !M1 # x\nB: ls3\nC:", file.network, Set()) is not none

  wrong = each(
    "A: LS1-2\nB: LS3\nC:\n",
    "A: LS1-2, !LS1 1\nB: LS3-4\nC:\n",
    "A: LS1-2, !LS1 1\nB:\nC: LS3\n",
    "B: LS1-2, !LS1 1\nA: LS3\nC:\n",
    "A: LS1-2, !LS1 1\nLS3\nC:\n",
    "A: LS1-2, !LS1 1\nB: LS3\n",
    "A: LS1-2, !LS1 1\nB: LS3,\nC:\n",
  )
  expect file.read_back(wrong, file.network, Set()) is none
}

test "the check on a transfer's text notices a wrong removal, or a line that lost its name" {
  file = parse("A:\nB:\nLS1\n")
  expect file.read_back("B:\nline 3: LS1\n", file.network, Set.of([0])) is not none

  wrong = each("A:\nB:\nLS1\n", "A:\nline 3: LS1\n", "line 3: LS1\n", "B:\nLS1\n", "\nB:\nLS1\n")
  expect file.read_back(wrong, file.network, Set.of([0])) is none
  expect file.read_back("A:\nB:\n", file.network, Set.of([2])) is none
}

// The claim on `rewrite` would hold if it always panicked, so this shows that it doesn't.
test "however a file is laid out, a transfer succeeds, and keeps what it needn't change" (
  lines: [model.LaidOut; 3],
  named: [model.Item; 2],
  receiver: u8,
  has_mark: Bool,
) {
  var file = parse(model.laid_out_text(lines, has_mark))
  expect file.add_empty("New") is not none
  to = Int(receiver) % file.territories.size
  moving = places_in("{named[0].text}, {named[1].text}")
  (rewrite, _) = file.rewrite(moving, to)

  old_lines = file.text.split('\n').list()
  new_lines = rewrite.text.split('\n').list()
  expect new_lines.size == old_lines.size
  for index, line in old_lines {
    is_changed = rewrite.changed.any(id => file.territories[id].line_number == index + 1)
    expect (new_lines[index] != line) == is_changed
    expect new_lines[index].cut('#').1 == line.cut('#').1
    expect new_lines[index].ends_with("\r") == line.ends_with("\r")
  }
}

// A line may have a stray line break only at either end, and other white space anywhere.
const line_breaks = "\r\u{b}\u{c}\u{85}\u{2028}\u{2029}"
const blanks = " \t\u{a0}\u{2003}\u{3000}"

test "whatever white space is in an accepted line, a transfer can fill, change or empty it" {
  content = each("_A_:", "A:_# x", "A:_L_,_M", "A:_L_# x", "_L_,_M", "L_#", "A:_!_L")
  name = if content.has(':') { "A" } else { "line 2" }
  spaces: List<Text> = [""] + (line_breaks + blanks).char_list().map(char => "{char}")
  for edge in spaces.flat_map(first => spaces.map(second => first + second)) {
    inside = edge.char_list().filter(char => blanks.contains("{char}")).map(char => "{char}")
    line = "{edge}{content.replace("_", inside.join(""))}{edge}"
    for text in ["B: N\n{line}", "B: N\n{line}\n"] {
      for (area, to) in [("N", name), ("L", "B"), ("N", "New")] {
        for drop_empty in [false, true] {
          expect served_by(moved(text, area, to, drop_empty), "{area}1 1AA") == to
        }
      }
    }
  }
}
