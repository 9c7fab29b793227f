// The notation for a list of places, as in "LS1-6, LS11 5-9, !LS4 2".
import unicode
import ./places { Place }
import ./spelling { parse_place }

pub type Sign = claimed | excepted

// A range is only shorthand, and becomes an entry for each of its places.
pub data Entry { sign: Sign, place: Place }

pub table Fault | advice: Str {
  blank         | "has an empty entry"
  not_a_place   | "isn't a place such as LS, LS11, LS11 5 or LS11 5AB"
  not_a_range   | "isn't a rising range such as LS1-6, EC1A-V, LS11 5-9 or LS11 5AB-AZ"
}

pub data BadEntry { typed: Text, fault: Fault }

pub BadEntry is Shown {
  fn text(self) -> Text { "\"{unicode.trim(@typed)}\" {@fault.advice}" }
}

// The start of a place's text that the far end of a range needn't repeat.
fn stem(place: Place) -> Text {
  match place {
    :area(_) => ""
    :district(district) if district.letter is none => "{district.area}"
    :district(district) => "{district.area}{district.number}"
    :sector(sector) => "{sector.district} "
    :unit(postcode) => "{postcode.sector}"
  }
}

fn places_between(first: Place, last: Place) -> List<Place>? {
  var members: List<Place> = [first], place = first
  while place != last {
    place = try place.successor()
    members.push(place)
  }

  members
}

fn places_up_to(first: Place, last: Str) -> List<Place>? {
  places_between(first, try parse_place(last))
}

fn parse_range(typed: Str) -> List<Place> {
  (start, rest) = typed.cut('-')
  first = parse_place(start) else fail BadEntry { typed, fault: :not_a_place }
  end = rest else return [first]
  members = places_up_to(first, stem(first) + end) else places_up_to(first, end)
  members else fail BadEntry { typed, fault: :not_a_range }
}

pub fn parse_entries(typed: Str) -> List<Entry> {
  var found = List<Entry>()
  if unicode.trim(typed).is_empty() { return found }
  for piece in typed.split(',') {
    item = unicode.trim(piece)
    sign: Sign = if item.starts_with("!") { :excepted } else { :claimed }
    range = item.trim_prefix("!")
    if range.is_empty() { fail BadEntry { typed, fault: :blank } }
    for place in parse_range(range) { found.push(Entry { sign, place }) }
  }

  found
}

type Run { sign: Sign, first: Place, last: Place }

fn Run.notation(self) -> Text {
  mark = if @sign is :excepted { "!" } else { "" }
  if @first == @last { return "{mark}{@first}" }
  "{mark}{@first}-{@last.text().trim_prefix(stem(@first))}"
}

// Writes claims and then exceptions, each in order, with neighbors joined into ranges.
pub fn format_entries(listed: [Entry]) -> Text {
  var runs = List<Run>()

  // Places that can share a range have the same stem.
  for entry in listed.sorted_by(
    entry => (entry.sign is :excepted, stem(entry.place), entry.place.sort_key())
  ) {
    if runs.last() is some(run) and run.sign == entry.sign and run.last.successor() == entry.place {
      runs[runs.size - 1].last = entry.place
    } else {
      runs.push(Run { sign: entry.sign, first: entry.place, last: entry.place })
    }
  }

  runs.sort_by(run => (run.sign is :excepted, run.first.sort_key()))
  runs.map(run => run.notation()).join(", ")
}
