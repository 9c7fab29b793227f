import ./helpers { places_in }

fn expanded(typed: Str) -> Text {
  parse_entries(typed)
    .map(entry => if entry.sign is :excepted { "!{entry.place}" } else { "{entry.place}" })
    .join(",")
}

fn refusal(typed: Str) -> Text {
  read = expanded(typed) catch e { return e.text() }
  "\"{typed}\" was read as {read}"
}

test "the spec's line" {
  expect expanded("LS1-6, LS11 5-9, !LS4 2")
    == "LS1,LS2,LS3,LS4,LS5,LS6,LS11 5,LS11 6,LS11 7,LS11 8,LS11 9,!LS4 2"
}

test "each kind of range, with its end short or in full" {
  expect expanded(each("LS9-11", "ls9 - LS11", "LS 9- 11")) == "LS9,LS10,LS11"
  expect expanded(each("EC1A-C", "EC1A-EC1C")) == "EC1A,EC1B,EC1C"
  expect expanded(each("!LS1 0-1", "! LS1 0 - LS1 1")) == "!LS1 0,!LS1 1"
  expect expanded(each("LS1 4AZ-BB", "ls14az-ls14bb")) == "LS1 4AZ,LS1 4BA,LS1 4BB"
}

test "the ends of what a list can hold" {
  expect expanded(" ") == ""
  expect expanded("LS3-3") == "LS3"
  expect parse_entries("LS0-99").size == 100
  expect parse_entries("LS1 1AA-ZZ").size == 676
}

test "a range that falls, or leaves its wider place, is refused" {
  typed = each(
    "LS6-1",
    "LS1-",
    "LS1-100",
    "LS1-BD6",
    "L1-S6",
    "LS1-6 2",
    "LS1 5-LS2 6",
    "LS1 5-10",
    "E1-E1W",
    "W1A-W2B",
    "LS1 4AA-LS1 5AB",
    "LA-LS",
    "LS1-3-5",
  )
  expect parse_entries(typed) fails BadEntry { fault: :not_a_range, .. }
}

test "a missing comma or a stray one is refused" {
  expect parse_entries(each("LS1 LS2", "LS1, 3", "!!LS1")) fails BadEntry {
    fault: :not_a_place,
    ..,
  }

  expect parse_entries(each("LS1,", "LS1,,LS2", "!")) fails BadEntry { fault: :blank, .. }
}

table Space | text: Str {
  one       | " "
  several   | "   "
  tab       | "\t"
  no_break  | "\u{a0}"
}

// Where a place may have spaces, counted in the letters and digits that come before them.
fn open_points(place: Place) -> List<Int> {
  area = place.widened(0).text().size
  district = place.widened(1).text().size
  match place {
    :area(_) => []
    :district(_) => [area]
    :sector(_) | :unit(_) => [area, district]
  }
}

// Each way to type a place with `space` between some of its characters, and whether that's allowed.
// Whether a space comes between two final digits is left alone, since that tells LS1 1 from LS11.
fn spacings(place: Place, space: Str) -> List<(Text, Bool)> {
  bare = place.text().replace(" ", "")
  var ways: List<(Text, Bool)> = [(bare[..1], true)]
  for point in 1..bare.size {
    next = bare[point..point + 1]
    is_open = open_points(place).has(point)
    joined = ways.map(((start, is_allowed)) => ("{start}{next}", is_allowed))
    apart = ways.map(((start, is_allowed)) => ("{start}{space}{next}", is_allowed and is_open))
    ways = match place {
      :sector(_) if point == bare.size - 1 => apart
      :district(_) if bare[point - 1].is_digit() and bare[point].is_digit() => joined
      else => joined + apart
    }
  }

  ways
}

test "a place has spaces only before its district's number or its sector's digit" (
  postcode: places.Postcode,
  space: Space,
) {
  for level in 0..4 {
    place = Place.unit(postcode).widened(level)
    for (typed, is_allowed) in spacings(place, space.text) {
      padded = "{space.text}{typed.lower_ascii()}{space.text}"
      for entry in [typed, "!{padded}", "{padded}-{place}", "{place}-{padded}"] {
        if is_allowed {
          expect places_in(entry) == [place]
        } else {
          expect refusal(entry).contains("a comma may be missing")
        }
      }
    }
  }
}

test "a range's short end may have spaces around it, but none inside it" (space: Space) {
  pad = space.text
  for (near, far) in [("LS9", "11"), ("EC1A", "C"), ("LS1 5", "9"), ("LS1 4AZ", "BB")] {
    expect expanded("{near}{pad}-{pad}{far}{pad}") == expanded("{near}-{far}")
    if far.size == 2 {
      expect refusal("{near}-{far[..1]}{pad}{far[1..]}").contains("a comma may be missing")
    }
  }
}

fn rewritten(typed: Str) -> Text { format_entries(parse_entries(typed)) }

test "neighbors are joined into ranges" {
  expect rewritten("!LS4 2, ls11 9, LS4-6, LS11 5-8, LS1, LS3, LS2") == "LS1-6, LS11 5-9, !LS4 2"
  expect rewritten("LS10, LS9, LS2, L, LS9 1, BD") == "BD, L, LS2, LS9-10, LS9 1"
  expect rewritten("E1, E1W, E2, EC1A, EC1B") == "E1-2, E1W, EC1A-B"
  expect rewritten("LS1 4AZ, LS1 4BA") == "LS1 4AZ-BA"
}

test "every range of lettered districts steps over I and O, and can't start or end at one" {
  alphabet = "ABCDEFGHIJKLMNOPQRSTUVWXYZ".char_list()
  for start, first in alphabet {
    for end in start + 1..alphabet.size {
      last = alphabet[end]
      members = alphabet[start..end + 1].filter(letter => letter is not 'I' | 'O')
      for typed in ["EC1{first}-{last}", "EC1{first}-EC1{last}"] {
        if members.has(first) and members.has(last) {
          expect expanded(typed) == members.map(letter => "EC1{letter}").join(",")
          expect rewritten(typed) == "EC1{first}-{last}"
        } else {
          expect parse_entries(typed) fails BadEntry { .. }
        }
      }
    }
  }
}

// Tries the range from each of `starts` to each of `ends`, which are what follows `prefix`, in
// order.
fn try_ranges(prefix: Str, ends: [Text], starts: [Int]) {
  for start in starts {
    first = "{prefix}{ends[start]}"
    for at, end in ends {
      for typed in ["{first}-{end}", "{first}-{prefix}{end}"] {
        if at < start {
          expect parse_entries(typed) fails BadEntry { fault: :not_a_range, .. }
          continue
        }

        listed = parse_entries(typed)
        expect listed.size == at - start + 1
        expect listed[0].place.text() == first
        expect listed[at - start].place.text() == "{prefix}{end}"
      }
    }
  }
}

test "each far end is read, short or in full, and is refused if it's before the near one" {
  numbers = List.filled_by(100, number => "{number}")
  try_ranges(each("L", "LS"), numbers, [0, 1, 9, 10, 11, 99])
  try_ranges("L1 ", numbers[..10], [0, 1, 5, 9])
  try_ranges("EC1A ", numbers[..10], [0, 1, 5, 9])
}

test "each pair of final letters is read as a far end" {
  pairs = List.filled_by(676, at => "{Char('A' + u8(at / 26))}{Char('A' + u8(at % 26))}")
  try_ranges("LS11 5", pairs, [0, 25, 675])
}

test "a range of postcodes doesn't step over I or O" {
  expect expanded("LS1 4AH-AJ, LS1 4NZ-OA") == "LS1 4AH,LS1 4AI,LS1 4AJ,LS1 4NZ,LS1 4OA"
}

test "a range never bridges a hole, a sign or a wider place" {
  typed = each("LS1, LS3", "LS1, !LS2", "LS1 9, LS2 0", "LS1 4ZZ, LS1 5AA", "L1, LS2", "LA, LB", "")
  expect rewritten(typed) == typed
}

test "every mix of claims, exceptions and holes among neighbors reads back" {
  neighbors =
    parse_entries(each("LS8-11", "LS98-99, LT0-1", "E1, E1H-J, E2", "L1 8-9, L2 0-1", "L1 1AY-BB"))
  var listed = Set<Entry>()
  for neighbor in neighbors {
    if each(true, false) {
      listed.add(Entry { sign: each(Sign.all), place: neighbor.place })
    }
  }

  expect Set.of(parse_entries(format_entries(listed.keys().reversed()))) == listed
}

test "entries read back as they're written" (starts: List<(Entry, u8)>) {
  var listed = Set<Entry>()
  for (start, length) in starts {
    var place = start.place
    for _ in 0..=length % 32 {
      listed.add(Entry { sign: start.sign, place })
      place = place.successor() else break
    }
  }

  expect Set.of(parse_entries(format_entries(listed.keys()))) == listed
}
