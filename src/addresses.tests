fn found_in(address: Str) -> Text {
  readings(address).map(postcode => postcode.text()).join(", ")
}

test "the postcode is found, however the address is laid out" {
  address = each(
    "ls115ab",
    "L S 11 5 AB",
    "2 Mill St Leeds LS11 5AB",
    "2 Mill St, Leeds ls1 15ab.",
    "2 Mill St, Leeds LS11\u{a0}5AB United Kingdom",
    "2 Mill St, LS11 5AB, West Yorkshire",
    "17,\"2 Mill St, Leeds\",\"LS11 5AB\",fragile",
    "17\tLS115AB\tfragile",
    "Unit B2 1st Floor, Leeds LS11 5AB (side door)",
    "Leeds LS11 5AB, LS115AB",
    "2 Mill St (LS11 5AB) Leeds",
  )
  expect found_in(address) == "LS11 5AB"
}

test "no postcode is made out of scraps" {
  address = each(
    "",
    "Unit B2 1st Floor, Leeds",
    "Leeds LS11",
    "Leeds LS11 5",
    "Leeds LS11 UK",
    "LS11 GB",
    "LS11\tGB",
    "LeedsLS115AB",
    "LS11 5ABC",
  )
  expect found_in(address) == ""
}

test "a country is never taken for a postcode's final letters" {
  address = each("Leeds LS11 UK .", "LS11 GB\u{a0}.", "Leeds LS11 GB United Kingdom", "LS11 UK GB")
  expect found_in(address) == ""
}

test "Northern Ireland's initials don't move an address from BT12 to BT1" {
  expect found_in("Falls Rd, Belfast BT12 NI") == ""
}

const country_names: List<Text> = [
  "United Kingdom", "Great Britain", "England", "Scotland", "Wales", "Northern Ireland",
]

// Each name in full, and by its initials if it has several.
fn country_spellings() -> List<Text> {
  initials = country_names.map(name => name.words().map(word => word[..1]).join(""))
  country_names + initials.filter(letters => letters.size > 1)
}

test "a district or a sector never makes a postcode with a country" (sector: places.Sector) {
  for country in country_spellings() {
    for start in ["{sector.district}", "Leeds {sector.district}", "Leeds {sector}"] {
      for end in ["", ".", " UK"] { expect found_in("{start} {country}{end}") == "" }
    }
  }
}

test "a district's two digits are never split, whatever letters follow them" (
  postcode: Postcode,
  number: u8,
) {
  area = postcode.sector.district.area
  digits = (number % 100).zero_pad(2)
  letters = postcode.text().last_bytes(2)
  for start in ["", "Leeds ", "Services, ", "Block E ", "M62 EB; "] {
    for district in ["{area}{digits} ", "{area} {digits}  ", "{area}{digits}\u{a0}"] {
      for end in [letters, "{letters[..1]} {letters[1..]}.", "{letters} UK", "{letters}, Leeds"] {
        address = "{start}{district}{end}"
        expect found_in(address) == "" and found_in(address.lower_ascii()) == ""
      }
    }
  }
}

test "any other spacing of a postcode is repaired" (postcode: Postcode) {
  bare = postcode.text().replace(" ", "")
  area_size = postcode.sector.district.area.text().size
  var spacings: List<Text> = [bare[..1]]
  for at in 1..bare.size {
    spacings = spacings.flat_map(start => ["", " "].map(gap => "{start}{gap}{bare[at..at + 1]}"))
  }

  for typed in spacings {
    is_country = ["UK", "GB", "NI"].any(country => typed.ends_with(" {country}"))
    is_split = bare.size == area_size + 4 and typed.contains("{bare[area_size..area_size + 2]} ")
    expect found_in(typed) == if is_split or is_country { "" } else { postcode.text() }
  }
}

test "a reading that splits a district casts doubt on any other postcode, and never confirms one" (
  other: Postcode,
) {
  both = Set.of(readings("LS1 4AP") + [other])
  for address in ["LS14 AP (return to {other})", "{other}, Leeds LS14 AP"] {
    expect Set.of(readings(address)) == both
  }

  if both.size == 2 {
    expect Set.of(readings("LS14 AP, {other} West Yorkshire")) == both
  }

  expect found_in("LS14 AP, LS1 4AP West Yorkshire") == ""
  expect found_in("LS1 4AP or LS14 AP") == ""
}

test "a postcode is found before each country, with or without a full stop" {
  country = each(country_spellings().map(name => " {name}") + ["", " U.K"])
  postcode = each("LS11 5AB", "LS1 1GB")
  expect found_in("Leeds {postcode}{country}{each("", ".", " .")}") == postcode
}

test "an address that could mean two postcodes gives both" {
  expect found_in("LS1 4AP, LS2 7EW") == "LS1 4AP, LS2 7EW"
  expect found_in("Mill St L S1 4AP") == "S1 4AP, LS1 4AP"
  expect found_in("Leeds L S 1 1 5 A B") == "S11 5AB, LS11 5AB"
}

test "text whose district ends in I or O isn't a second postcode, but stops the first" {
  expect found_in(each("LS1O 1AA, LS2 7EW", "LS2 7EW; Leeds ls1i 5ab")) == ""
}

test "any postcode is found at the end of an address" (postcode: Postcode) {
  expect readings("2 Mill St, Leeds {postcode}") == [postcode]
}

test "a postcode that doesn't end a part is never the only reading" {
  expect found_in(each("Leeds LS11 5AB West Yorkshire", "Ref AB12CD for Leeds")) == ""
  expect found_in("Unit B2 1st, Leeds LS11 5AB West Yorkshire") == "B2 1ST, LS11 5AB"
}

test "a floor, an avenue or a house number isn't a second postcode" {
  start = each(
    "Flat G1 2nd Floor",
    "Suite A10 9th flr.",
    "Unit D2 3rd Avenue",
    "Unit D2 4th Ave",
    "No 12 St Anne's Rd",
    "Flat B2 1 St Anne's Rd",
  )
  expect found_in("{start}{each(",", "")} Leeds LS11 5AB") == "LS11 5AB"
}

test "it takes both an ordinal and its noun to make a floor" {
  expect found_in("LS9 1AA Floor 2, LS1 1AA") == "LS9 1AA, LS1 1AA"
  expect found_in("LS9 1ST or LS1 1AA") == "LS9 1ST, LS1 1AA"
}

// What may come between two postcodes on a line.
table Between    | text: Str {
  space          | " "
  word           | " or "
  slash          | "/"
  bar            | "|"
  dash           | "–"
  sentence       | ". Sender: "
  county         | " West Yorkshire, from "
  two_countries  | " England UK; "
  phone          | " 0113 496 0000\t"
  square_bracket | "], "
  no_break_space | "\u{a0}"
  line_separator | "\u{2028}"
}

data Typed { postcode: Postcode, has_space: Bool, is_lower: Bool }

fn Typed.spelled(self) -> Text {
  spaced = @postcode.text().replace(" ", if @has_space { " " } else { "" })
  if @is_lower { spaced.lower_ascii() } else { spaced }
}

test "whatever is around two postcodes, neither is chosen over the other" (
  first: Typed,
  second: Typed,
) {
  both = Set.of([first.postcode, second.postcode])
  for between in Between.all {
    for (start, end) in [("", ""), ("2 Mill St, Leeds ", " UK."), ("to:", " by Friday")] {
      found = readings("{start}{first.spelled()}{between.text}{second.spelled()}{end}")
      expect found.is_empty() or Set.of(found) == both
    }

    expect Set.of(readings("{first.spelled()}{between.text} {second.spelled()}")) == both
  }
}

// Each way to type an O or an I after the district's first digit, for the sector's digit, or both.
fn slips_for(postcode: Postcode, space: Str) -> List<Text> {
  district = postcode.sector.district
  start = "{district.area}{"{district.number}"[..1]}"
  var slips = List<Text>()
  for outward in ["{district}", "{start}O", "{start}I"] {
    for sector in ["{postcode.sector.digit}", "O", "I"] {
      slips.push("{outward}{space}{sector}{postcode.text().last_bytes(2)}")
    }
  }

  slips[1..]
}

// Each way to set off a part, before and after it.
const brackets: List<(Text, Text)> = [
  (", ", ", "),
  (";", ";"),
  ("\t", "\t"),
  ("\r", "\r"),
  (" \"", "\" "),
  (" (", ") "),
]

test "no address with a slip has one postcode, and an ambiguous one keeps all of its own" (
  meant: Postcode,
  other: Typed,
  is_lower: Bool,
) {
  for slip in ["", " ", "\u{a0} ", "-", " – "].flat_map(space => slips_for(meant, space)) {
    typed: Text = if is_lower { slip.lower_ascii() } else { slip }
    for part in [typed, "Leeds {typed} UK.", "to:{typed} ."] {
      expect found_in(part) == "" and found_in("{part}, {meant}") == ""
      for (open, close) in brackets {
        expect found_in("{part}{open}return to {other.spelled()}{close}") == ""
        expect found_in("{other.spelled()}{open}{part}{close}fragile") == ""
      }

      expect found_in("LS1 4AP, {part}, M1 1AA") == "LS1 4AP, M1 1AA"
    }
  }
}

test "a slip that doesn't end a part is overlooked" (meant: Postcode, other: Postcode) {
  for slip in slips_for(meant, " ") + slips_for(meant, "") {
    for part in ["Unit {slip} Mill", "{slip}SS", "{slip} England UK", "REF{slip}"] {
      expect readings("{part}, Leeds {other}") == [other]
    }
  }
}

test "other mistypings are overlooked" {
  mistyped = each(
    "LSI 4AP",
    "LSI OAP",
    "LSO1 4AP",
    "LS10O 1AA",
    "LS01 OAP",
    "LS1 QAP",
    "LS1 O4P",
    "LS1 O AP",
    "LS1O AP",
    "LS 1O 1AA",
    "Unit B2 Éire",
  )
  expect found_in("{mistyped} (return to M1 1AA)") == "M1 1AA"
}

// Up to three spaces or marks in a row.
fn short_gaps() -> List<Text> {
  marks = " \u{a0}-–.|/:_".char_list().map(mark => "{mark}")
  pairs = marks.flat_map(first => marks.map(second => first + second))
  marks + pairs + pairs.flat_map(pair => marks.map(third => pair + third))
}

test "a postcode is only taken for a floor or an avenue across spaces or a single hyphen" (
  district: places.District,
  number: u8,
  word: u8,
) {
  ordinal = ["1st", "2nd", "3rd", "4th", "5th", "6th", "7th", "8th", "9th"][number % 9]
  noun = ["Floor", "flr.", "Avenue Road", "AVE"][word % 4]
  for gap in short_gaps() {
    is_floor = gap == "-" or gap.replace("\u{a0}", " ").trim().is_empty()
    first: Text = if is_floor { "" } else { "{district} {ordinal.upper_ascii()}, " }
    expect found_in("Leeds {district} {ordinal}{gap}{noun} (return to M1 1AA)") == "{first}M1 1AA"
  }
}

test "a longer word isn't a floor or an avenue" {
  word = each("Flooring", "Avebury", "Floor2")
  expect found_in("LS6 2ND{each(" ", "-")}{word} (return to M1 1AA)") == "LS6 2ND, M1 1AA"
}

test "a lone letter is joined to a postcode only if there's nothing else on the line" (
  initial: places.Letter,
  drawn: Postcode,
  is_lower: Bool,
) {
  area = drawn.sector.district.area
  postcode = drawn.text()[area.text().size - 1..]
  joined = "{Char(initial)}{postcode}"
  bare = postcode.replace(" ", "")
  for spelled in [postcode, bare, "{postcode[..1]} {postcode[1..]} UK."] {
    for space in [" ", "\u{a0} "] {
      spaced = "{Char(initial)}{space}{spelled}"
      part: Text = if is_lower { spaced.lower_ascii() } else { spaced }
      for (open, close) in brackets {
        expect found_in("{open}{part}{close}\u{a0}") == joined
        for address in [
          "Smith{open}{part}{close}",
          "{open}{part}{close}Smith",
          "{part}{open}{joined}",
        ] {
          expect found_in(address) == "{postcode}, {joined}"
        }
      }
    }
  }
}
