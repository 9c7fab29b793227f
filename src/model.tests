// A slow model of the rules in SPEC.md, README.md and NOTES.md, over a small world: who serves a
// postcode, what assign, check and changes print, what --drop-empty removes, and the warnings. It
// doesn't read addresses, or write a transfer's new entries. It works on text, and shares no code
// with the program.

// Few enough that they often overlap, and chosen to start alike or to add up to a whole district.
pub table Item | text: Str {
  l            | "L"
  ls           | "LS"
  l1           | "L1"
  l1a          | "L1A-B"
  l1h_p        | "L1H-P"
  l1j          | "L1J"
  l1n          | "L1N"
  ls1          | "LS1"
  ls1_2        | "LS1-2"
  ls10_11      | "LS10-11"
  low_sectors  | "LS1 0-4"
  high_sectors | "LS1 5-9"
  sector       | "LS1 1"
  far_sector   | "LS11 1"
  unit         | "LS1 1AA"
  units        | "LS1 1AA-AB"
}

pub type Lines = [List<(Item, Sign)>; 3]

// Each case is drawn about as often, so two for a claim make claims twice as common as exceptions.
pub table Sign  | mark: Str {
  claimed       | ""
  claimed_again | ""
  excepted      | "!"
}

pub type Name = a | b | c

pub fn file_text(lines: Lines) -> Text {
  var text = ""
  for name in Name.all {
    list = lines[Int(name)].map(((item, sign)) => "{sign.mark}{item.text}").join(", ")
    text.add("{name.name}: {list}\n")
  }

  text
}

pub table Padding | text: Str {
  tight           | ""
  spaces          | "  "
  tab             | "\t"
  no_break        | "\u{a0}"
}

pub table Ending | text: Str {
  plain          | "\n"
  windows        | "\r\n"
  comment        | "# was: LS1, !M1\r\n"
  spaced         | "\n\n # Next: M2\n"
}

pub data LaidOut { is_named: Bool, items: List<(Item, Sign)>, padding: Padding, ending: Ending }

pub fn laid_out_text(lines: [LaidOut], has_mark: Bool) -> Text {
  var text: Text = if has_mark { "\u{feff}" } else { "" }
  for index, line in lines {
    pad = line.padding.text
    list = line.items.map(((item, sign)) => "{sign.mark}{item.text}").join(",{pad}")
    if line.is_named { text.add("{pad}Café {index}{pad}:") }
    text.add("{pad}{list}{pad}{line.ending.text}")
  }

  text
}

pub fn world() -> List<Text> {
  var postcodes = List<Text>()
  for district in ["L1", "L1A", "L1C", "LS1", "LS2", "LS3", "LS10", "LS11", "M1"] {
    for inward in ["0AA", "1AA", "1AB", "1ZZ", "5AA", "9ZZ"] {
      postcodes.push("{district} {inward}")
    }
  }

  for letter in "HJNP".chars { postcodes.push("L1{letter} 1AA") }

  postcodes
}

// These have the shape of a postcode, but no district ends in I or O.
pub const mistyped: List<Text> = ["L1I 1AA", "L1O 1AA", "LS1I 1AA", "LS1O 1AA"]

fn members(item: Str) -> List<Text> {
  (first, some(last)) = item.cut('-') else return ["{item}"]
  if last.to_int() is some(high) {
    number_at = (first.bytes.find_last_where(byte => not byte.is_digit()) else panic("no area")) + 1
    low = first[number_at..].to_int() else panic("no number")
    return List.filled_by(high - low + 1, step => "{first[..number_at]}{low + step}")
  }

  // In this world, a range of letters differs only in its last one, and only a range of districts
  // reaches I or O.
  from = first[first.size - 1]
  spelled = List.filled_by(
    last[last.size - 1] - from + 1,
    step => "{first[..first.size - 1]}{Char(from + u8(step))}",
  )
  spelled.filter(member => not member.ends_with("I") and not member.ends_with("O"))
}

// From 1 for an area to 4 for the whole postcode, or 0 if the item doesn't name it.
pub fn specificity(item: Str, postcode: Str) -> Int {
  area = postcode[..if postcode[1].is_digit() { 1 } else { 2 }]
  named = members(item)
  for depth, name in [area, postcode.cut(' ').0, postcode[..postcode.size - 2], postcode] {
    if named.any(member => member == name) { return depth + 1 }
  }

  0
}

fn strength(list: Str, postcode: Str) -> Int {
  var claimed = 0, excepted = 0
  for piece in list.split(',') {
    if piece.trim().strip_prefix("!") is some(item) {
      excepted = max(excepted, specificity(item, postcode))
    } else {
      claimed = max(claimed, specificity(piece.trim(), postcode))
    }
  }

  if claimed > excepted { claimed } else { 0 }
}

pub fn servers(file: Str, postcode: Str) -> List<Text> {
  var best = 1, names = List<Text>()
  for line in file.lines() {
    (name, some(list)) = line.cut(':') else panic("no name")
    own = strength(list, postcode)
    if own > best {
      best = own
      names.clear()
    }

    if own == best { names.push(name) }
  }

  names
}

// A line of a list, and the postcodes that it could mean. Some spell the same postcode two ways.
pub table Listed | text: Str           | postcodes: Str {
  blank          | " "                 | ""
  header         | "postcode"          | ""
  mistyped_zero  | "LS1O 1AA"          | ""
  slip_and_other | "LS1 OAA (LS2 5AA)" | ""
  split_district | "Leeds LS11 AA"     | ""
  either         | "LS1 1AA; LS2 5AA"  | "LS1 1AA, LS2 5AA"
  ls1            | "LS1 1AA"           | "LS1 1AA"
  ls1_again      | "2 Mill St, ls11aa" | "LS1 1AA"
  ls11           | "LS11 1AA"          | "LS11 1AA"
  ls11_again     | "ls1 11aa"          | "LS11 1AA"
  ls2            | "LS2 5AA"           | "LS2 5AA"
  l1j            | "L1J 1AA"           | "L1J 1AA"
}

fn counted(number: Int, noun: Str) -> Text {
  if number == 1 { "1 {noun}" } else { "{number} {noun}s" }
}

// What assign prints, what check prints, and the exit code of each.
pub data Report { rows: Text, problems: Text, summary: Text, assign_code: u8, check_code: u8 }

pub fn report(file: Str, list: [Listed]) -> Report {
  if list.all(line => line is :blank) {
    summary = "lockers: no postcodes to check\n"
    return Report { rows: "", problems: "", summary, assign_code: 0, check_code: 2 }
  }

  var rows = "", problems = "", server_counts = List<Int>(), unclear = 0
  for index, line in list {
    if line is :blank { continue }
    detail = "line {index + 1}: {line.text}"
    if line.postcodes.is_empty() or line is :either {
      start: Text = if line is :either { "ambiguous\t{line.postcodes}" } else { "unreadable\t-" }
      rows.add("{start}\t-\t{line.text}\n")
      problems.add("{start}\t-\t{detail}\n")
      unclear += 1
      continue
    }

    names = servers(file, line.postcodes)
    rows.add(row(line.postcodes, names, line.text))
    if list[..index].any(earlier => earlier.postcodes == line.postcodes) { continue }
    server_counts.push(names.size)
    if names.size != 1 { problems.add(row(line.postcodes, names, detail)) }
  }

  served = server_counts.count(count => count == 1)
  conflicts = counted(server_counts.count(count => count > 1), "conflict")
  gaps = counted(server_counts.count(count => count == 0), "gap")
  var summary = "{counted(server_counts.size, "postcode")}: {served} served, {conflicts}, {gaps}"
  if unclear > 0 {
    summary.add("; {counted(unclear, "line")} with no clear postcode")
  }

  code: u8 = if problems.is_empty() { 0 } else { 1 }
  Report { rows, problems, summary: summary + "\n", assign_code: code, check_code: code }
}

pub fn unreadable_row(detail: Str) -> Text { "unreadable\t-\t-\t{detail}\n" }

pub fn row(postcode: Str, names: [Text], detail: Str) -> Text {
  if names.is_empty() { return "gap\t{postcode}\t-\t{detail}\n" }
  status = if names.size == 1 { "served" } else { "conflict" }
  "{status}\t{postcode}\t{names.join(", ")}\t{detail}\n"
}

// All that a row of changes can name in this world, with each place ahead of those inside it. No
// item tells the postcodes from LS1 1AC to LS1 1ZZ apart, so the first stands for them all.
const ranges: List<Text> = [
  "L", "L1", "L1A-B", "L1H-P", "LS", "LS1-2", "LS1 0-9", "LS1 1AA-AC", "LS10-11", "LS11 0-9",
]

// A postcode from each part of those places that could change by itself.
fn samples() -> List<Text> {
  districts = ["L1-2", "L1A-B", "L1H-P", "LS2-3", "LS10"].flat_map(range => members(range))
  sectors = ["LS1 0", "LS1 2-9", "LS11 0-9"].flat_map(range => members(range))
  districts.map(district => "{district} 5AA")
    + sectors.map(sector => "{sector}AA")
    + members("LS1 1AA-AC")
}

const all_samples: List<Text> = samples()

fn samples_in(place: Str) -> List<Text> {
  all_samples.filter(sample => specificity(place, sample) > 0)
}

// Sorts a list of places by its first one, with LS10 and LS11 after LS2.
fn order(list: Str) -> Text {
  list.cut(',').0.cut('-').0.replace("LS10", "LS90").replace("LS11", "LS91")
}

// Writes neighboring places as a range. The sample LS1 1AC stands for all up to LS1 1ZZ.
fn joined(run: [Text]) -> Text {
  last = run[run.size - 1].replace("1AC", "1ZZ")
  if last == run[0] { return last }

  // A range ends in just its last part. Here that's one character, but for LS11 and a postcode.
  end_size = if last == "LS11" or last.size == "LS1 1AA".size { 2 } else { 1 }
  "{run[0]}-{last.last_bytes(end_size)}"
}

// The widest whole places that have only these samples, joined into ranges.
fn widest(wanted: [Text]) -> List<Text> {
  var left = Set.of(wanted), found = List<Text>()
  for range in ranges {
    for run in members(range).split_where(place => not left.has_all(Set.of(samples_in(place)))) {
      if not run.is_empty() { found.push(joined(run)) }
      for place in run { left.remove_all(Set.of(samples_in(place))) }
    }
  }

  found
}

fn places_of(changed: [Text]) -> Text {
  var claimed = copy changed, excepted = List<Text>()
  for area in ["L", "LS"] {
    // No item but the area itself names this district.
    if not changed.has(if area == "L" { "L2 5AA" } else { "LS3 5AA" }) { continue }
    claimed.extend(samples_in(area))
    excepted.extend(samples_in(area).filter(sample => not changed.has(sample)))
  }

  exceptions = widest(excepted).sorted_by(range => order(range)).map(range => "!{range}")
  (widest(claimed).sorted_by(range => order(range)) + exceptions).join(", ")
}

// The columns for before and after, if the postcode changed.
fn way_of(was: Str, now: Str, postcode: Str) -> Text? {
  sides = [was, now].map(file => servers(file, postcode))
  keys = sides.map(names => names.map(name => name.lower_ascii()).sorted())
  if keys[0] == keys[1] { return none }
  sides.map(names => if names.is_empty() { "-" } else { names.join(", ") }).join("\t")
}

pub data Changed { rows: Text, summary: Text, code: u8 }

pub fn changes(was: Str, now: Str, list: [Listed]) -> Changed {
  if list.all(line => line is :blank) {
    return Changed { rows: "", summary: "lockers: no postcodes to check\n", code: 2 }
  }

  var by_way = Map<Text, List<Text>>()
  for sample in all_samples {
    if way_of(was, now, sample) is some(way) { by_way.get_or_insert(way, []).push(sample) }
  }

  clear = list.filter(line => not line.postcodes.is_empty() and line is not :either)
  unclear = list.count(line => line is not :blank) - clear.size
  listed = Set.of(clear.map(line => "{line.postcodes}")).map(postcode => way_of(was, now, postcode))
  var rows = "", code: u8 = if unclear > 0 { 1 } else { 0 }
  spelled = by_way.map((way, changed) => (places_of(changed), way))
  for (places, way) in spelled.sorted_by(((places, _)) => order(places)) {
    after = way.cut('\t').1 else panic("no second column")
    status = if after == "-" { "gap" } else if after.has(',') { "conflict" } else { "served" }
    if status != "served" { code = 1 }
    rows.add("{status}\t{places}\t{way}\t{listed.count(found => found == way)}\n")
  }

  var summary: Text = if rows.is_empty() { "no changes" } else { counted(by_way.size, "change") }
  summary.add(
    ": {listed.count(way => way is not none)} of {counted(listed.size, "listed postcode")}"
  )
  if unclear > 0 {
    summary.add("; {counted(unclear, "line")} with no clear postcode")
  }

  Changed { rows, summary: summary + "\n", code }
}

pub data Dropped { text: Text, message: Text }

// What --drop-empty makes of a transfer that turns `was` into `plain` without it.
pub fn dropped(was: Str, plain: Str) -> Dropped {
  var text: Text = if was.starts_with("\u{feff}") { "\u{feff}" } else { "" }
  var changed = List<Text>(), removed = List<Text>()
  old_lines = was[text.size..].split_inclusive('\n')
  for index, line in plain[text.size..].split_inclusive('\n') {
    content = line.cut('#').0.replace("\u{a0}", " ").trim()
    (label, list) = content.cut(':')
    name: Text = if list is none { "line {index + 1}" } else { label.trim() }
    is_rewritten = old_lines.get(index) != line
    if is_rewritten and content.ends_with(":") {
      removed.push(name)
    } else if not content.is_empty() and list is none and not removed.is_empty() {
      start = line.bytes.find_where(byte => byte is '!' | 'L') else panic("no entry")
      text.add("{line[..start]}{name}: {line[start..]}")
      changed.push(name)
    } else {
      text.add(line)
      if is_rewritten { changed.push(name) }
    }
  }

  var parts = List<Text>()
  if not changed.is_empty() { parts.push("new lines for: {changed.join(", ")}") }
  if not removed.is_empty() { parts.push("removed: {removed.join(", ")}") }
  Dropped {
    text,
    message: if parts.is_empty() { "no line needs to change" } else { parts.join("; ") },
  }
}

// Places in and near the districts that are used only with a letter.
pub table LondonItem | text: Str {
  ec                 | "EC"
  ec1                | "EC1"
  ec2_4              | "EC2-4"
  ec5_11             | "EC5-11"
  ec1a               | "EC1A"
  ec3m_v             | "EC3M-V"
  ec4_sector         | "EC4 1"
  ec4_unit           | "EC4M 7RF"
  e1                 | "E1"
  e1w                | "E1W"
  sw1_20             | "SW1-20"
  sw1_sector         | "SW1A 1"
  sw2a               | "SW2A"
  w1                 | "W1"
  w1a_b              | "W1A-B"
  wc0_3              | "WC0-3"
  wc1                | "WC1"
  wc2n               | "WC2N"
}

pub fn warnings(named: [LondonItem]) -> Text {
  places = named.flat_map(item => members(item.text))
  var lines = ""
  for district in ["EC1", "EC2", "EC3", "EC4", "SW1", "W1", "WC1", "WC2"] {
    has_lettered = places.any(place => place.strip_prefix(district)?.get(0) is some('A'..='Z'))
    if places.any(place => place == district) and not has_lettered {
      lines.add("warning: {district} doesn't cover {district}A-Z\n")
    }
  }

  lines
}
