// The notation for a list of places, as in "LS1-6, LS11 5-9, !LS4 2".
import unicode
import ./places { Place }
import ./spelling { parse_place }

pub type Sign = claimed | excepted

// A range is only shorthand, and becomes an entry for each of its places.
pub data Entry { sign: Sign, place: Place }

pub table Fault | advice: Str {
  blank         | "has an empty entry"
  not_a_place   | "isn't a place such as LS, LS11, LS11 5 or LS11 5AB"
  not_a_range   | "isn't a rising range such as LS1-6, EC1A-V, LS11 5-9 or LS11 5AB-AZ"
}

pub data BadEntry { typed: Text, fault: Fault }

pub BadEntry is Shown {
  fn text(self) -> Text { "\"{unicode.trim(@typed)}\" {@fault.advice}" }
}

// The start of a place's text that the far end of a range needn't repeat.
fn stem(place: Place) -> Text {
  match place {
    :area(_) => ""
    :district(district) if district.letter is none => "{district.area}"
    :district(district) => "{district.area}{district.number}"
    :sector(sector) => "{sector.district} "
    :unit(postcode) => "{postcode.sector}"
  }
}

fn places_between(first: Place, last: Place) -> List<Place>? {
  var members: List<Place> = [first], place = first
  while place != last {
    place = try place.successor()
    members.push(place)
  }

  members
}

fn places_up_to(first: Place, last: Str) -> List<Place>? {
  places_between(first, try parse_place(last))
}

fn parse_range(typed: Str) -> List<Place> {
  (start, rest) = typed.cut('-')
  first = parse_place(start) else fail BadEntry { typed, fault: :not_a_place }
  end = rest else return [first]
  members = places_up_to(first, stem(first) + end) else places_up_to(first, end)
  members else fail BadEntry { typed, fault: :not_a_range }
}

pub fn parse_entries(typed: Str) -> List<Entry> {
  var found = List<Entry>()
  if unicode.trim(typed).is_empty() { return found }
  for piece in typed.split(',') {
    item = unicode.trim(piece)
    sign: Sign = if item.starts_with("!") { :excepted } else { :claimed }
    range = item.trim_prefix("!")
    if range.is_empty() { fail BadEntry { typed, fault: :blank } }
    for place in parse_range(range) { found.push(Entry { sign, place }) }
  }

  found
}
