// The notation for a list of places, as in "LS1-6, LS11 5-9, !LS4 2".
import unicode
import ./places { Place, rises }
import ./spelling { parse_place }

pub type Sign = claimed | excepted

// A range is only shorthand, and becomes an entry for each of its places.
pub data Entry { sign: Sign, place: Place }

pub table Fault | advice: Str {
  blank         | "has an empty entry"
  not_a_place   | "isn't a place such as LS, LS11, LS11 5 or LS11 5AB"
  not_a_range   | "isn't a rising range such as LS1-6, EC1A-V, LS11 5-9 or LS11 5AB-AZ"
}

pub data BadEntry { typed: Text, fault: Fault }

pub BadEntry is Shown {
  fn text(self) -> Text {
    is_misspaced = @fault is not :blank and @typed.split('-').any(spelling.has_stray_space)
    hint = if is_misspaced { " (check its spaces: a comma may be missing)" } else { "" }
    "\"{unicode.trim(@typed)}\" {@fault.advice}{hint}"
  }
}

// The start of a place's text that the far end of a range needn't repeat.
fn stem(place: Place) -> Text {
  match place {
    :area(_) => ""
    :district(district) if district.letter is none => "{district.area}"
    :district(district) => "{district.area}{district.number}"
    :sector(sector) => "{sector.district} "
    :unit(postcode) => "{postcode.sector}"
  }
}

spec fn is_range(members: [Place], first: Place, last: Place) -> Bool {
  every place: Place { members.has(place) == place.is_between(first, last) }
}

fn places_between(first: Place, last: Place) -> List<Place>? {
  claim (result is not none) == rises(first, last)
  claim if result is some(members) { is_range(members, first, last) }

  var members: List<Place> = [first], place = first
  while place != last {
    invariant rises(first, place) and is_range(members, first, place)
    invariant rises(first, last) == rises(place, last)

    proof places.step_adds_one_place(first, place)  // This is why a step keeps the first invariant,
    proof places.step_nears_the_end(place, last)    // and this the second.
    place = try place.successor()
    members.push(place)
  }

  members
}

fn near_end(typed: Str) -> Place? { parse_place(typed.cut('-').0) }

// What the far end may mean, if it's written short and if it's in full. A lone place is both ends.
fn far_ends(typed: Str, first: Place) -> [Place?; 2] {
  end = typed.cut('-').1 else return [first, none]
  [parse_place(stem(first) + unicode.trim(end)), parse_place(end)]
}

fn parse_range(typed: Str) -> List<Place> {
  // A range is accepted just when its ends rise, and it has exactly the places between them.
  claim succeeds
    == (near_end(typed) is some(first)
      and any end in far_ends(typed, first) { end is some(last) and rises(first, last) })

  claim if succeeds {
    near_end(typed) is some(first) and any end in far_ends(typed, first) {
      end is some(last) and rises(first, last) and is_range(result, first, last)
    }
  }

  // The short reading of the far end comes first.
  claim if near_end(typed) is some(first)
      and far_ends(typed, first)[0] is some(last)
      and rises(first, last) {
    succeeds and is_range(result, first, last)
  }

  first = near_end(typed) else fail BadEntry { typed, fault: :not_a_place }
  for end in far_ends(typed, first) {
    if end is some(last) and places_between(first, last) is some(members) { return members }
  }

  fail BadEntry { typed, fault: :not_a_range }
}

pub fn parse_entries(typed: Str) -> List<Entry> {
  var found = List<Entry>()
  if unicode.trim(typed).is_empty() { return found }
  for piece in typed.split(',') {
    item = unicode.trim(piece)
    sign: Sign = if item.starts_with("!") { :excepted } else { :claimed }
    range = item.trim_prefix("!")
    if range.is_empty() { fail BadEntry { typed, fault: :blank } }
    for place in parse_range(range) { found.push(Entry { sign, place }) }
  }

  found
}

type Run { sign: Sign, first: Place, last: Place }
  claim rises(@first, @last)

fn range_text(first: Place, last: Place) -> Text {
  if first == last { first.text() } else { "{first}-{last.text().trim_prefix(stem(first))}" }
}

proof fn ends_share_a_stem(first: Place, last: Place) {
  require rises(first, last)
  claim last.text().starts_with(stem(first))
}

// Whatever range is written, its text is accepted, and has exactly the places between its ends.
pub proof fn a_range_reads_back(first: Place, last: Place) {
  require rises(first, last)
  claim near_end(range_text(first, last)) == first
    and far_ends(range_text(first, last), first)[0] == last
    and is_range(parse_range(range_text(first, last)), first, last)

  spelling.a_place_reads_back(first)
  spelling.a_place_reads_back(last)
  ends_share_a_stem(first, last)
  prove not first.text().bytes.has('-')
  spec short = last.text().trim_prefix(stem(first))
  prove spelling.is_plain(short) and not short.bytes.has(' ') or first is :area(_)
  prove unicode.trim(short) == short
  prove far_ends(range_text(first, last), first)[0] == last
}

fn Run.notation(self) -> Text {
  mark = if @sign is :excepted { "!" } else { "" }
  mark + range_text(@first, @last)
}

spec fn Run.covers(self, entry: Entry) -> Bool {
  entry.sign == @sign and entry.place.is_between(@first, @last)
}

// Adds the entry to the last run if it comes next there, or else starts a new one.
fn add_to_runs(edit runs: List<Run>, entry: Entry) {
  claim every other: Entry {
    runs.any(run => run.covers(other))
      == (other == entry or (old runs).any(run => run.covers(other)))
  }

  if runs.last() is some(run) and run.sign == entry.sign and run.last.successor() == entry.place {
    runs[runs.size - 1].last = entry.place
  } else {
    runs.push(Run { sign: entry.sign, first: entry.place, last: entry.place })
  }
}

// Sorts the entries of each range next to one another, so LS1A doesn't come between LS1 and LS2.
fn Entry.range_key(self) -> (Bool, Int, Bool, Int) {
  is_lettered = @place is :district(district) and district.letter is not none
  (@sign is :excepted, @place.level(), is_lettered, @place.sort_key())
}

fn runs_of(listed: [Entry]) -> List<Run> {
  // The ranges leave out no entry, and take in no place that wasn't listed with that sign.
  claim every entry: Entry { result.any(run => run.covers(entry)) == listed.has(entry) }

  ordered = listed.sorted_by(entry => entry.range_key())
  var runs = List<Run>()
  for done, entry in ordered {
    invariant every other: Entry {
      runs.any(run => run.covers(other)) == ordered[..done].has(other)
    }

    add_to_runs(edit runs, entry)
  }

  runs.sort_by(run => (run.sign is :excepted, run.first.sort_key()))
  runs
}

// Writes claims and then exceptions, each in order, with neighbors joined into ranges.
pub fn format_entries(listed: [Entry]) -> Text {
  runs_of(listed).map(run => run.notation()).join(", ")
}
