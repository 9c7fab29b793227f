// Reads places as people type them, in either case and with more or fewer spaces.
import ./places { Area, Digit, District, DistrictLetter, Letter, Place, Postcode, Sector }

// The text has only capitals, digits and ordinary spaces.
pub spec fn is_plain(text: [u8]) -> Bool {
  every byte in text { byte is 'A'..='Z' | '0'..='9' | ' ' }
}

// Puts ASCII letters in capitals, and turns each kind of space, such as a no-break one, into ' '.
pub fn normalized(text: Str) -> Text {
  claim if is_plain(text) { result == text }

  // Nearly every line of a list has only printable ASCII, and so no space to replace.
  if text.bytes.all(byte => byte is ' '..='~') { return text.upper_ascii() }
  var plain = ""
  for char in text.chars {
    invariant if is_plain(text) { plain + _rest == text and is_plain(_rest) }

    plain.push_char(if char.is_space() { ' ' } else { char })
  }

  plain.upper_ascii()
}

fn without_spaces(bytes: [u8]) -> List<u8> { bytes.filter(byte => byte != ' ') }

// How each place is spelled, in capitals and without spaces.
spec fn area_spelling(area: Area) -> [u8] {
  if area.second is some(second) { [area.first, second] } else { [area.first] }
}

spec fn numeral(number: Int) -> u8 { u8('0' + number.floor_mod(10)) }

spec fn district_spelling(district: District) -> [u8] {
  area_spelling(district.area)
    + if district.letter is some(letter) {
      [numeral(district.number), letter]
    } else if district.number >= 10 {
      [numeral(district.number / 10), numeral(district.number)]
    } else {
      [numeral(district.number)]
    }
}

spec fn sector_spelling(sector: Sector) -> [u8] {
  district_spelling(sector.district) + [numeral(sector.digit)]
}

spec fn postcode_spelling(postcode: Postcode) -> [u8] {
  sector_spelling(postcode.sector) + [postcode.first, postcode.second]
}

// A place as it's written, with a space before any sector's digit.
pub spec fn written(place: Place) -> [u8] {
  claim is_plain(result)

  match place {
    :area(area) => area_spelling(area)
    :district(district) => district_spelling(district)
    :sector(sector) => district_spelling(sector.district) + [' ', numeral(sector.digit)]
    :unit(postcode) => district_spelling(postcode.sector.district)
      + [' ', numeral(postcode.sector.digit), postcode.first, postcode.second]
  }
}

fn digit_of(byte: u8) -> Digit? { Digit.of(try byte.to_digit(10)) }

fn area_of(bytes: [u8]) -> Area? {
  claim every area: Area { (result == area) == (bytes == area_spelling(area)) }

  match bytes {
    [first] => Area { first: try Letter.of(first), second: none }
    [first, second] => Area { first: try Letter.of(first), second: try Letter.of(second) }
    else => none
  }
}

fn district_of(bytes: [u8]) -> District? {
  claim every district: District {
    (result == district) == (bytes == district_spelling(district))
  }

  number_at = try bytes.find_where(byte => byte.is_digit())
  area = try area_of(bytes[..number_at])
  leading = try digit_of(bytes[number_at])
  match bytes[number_at + 1..] {
    [] => District { area, number: leading, letter: none }
    [last] if last.is_letter() => District {
      area,
      number: leading,
      letter: try DistrictLetter.of(last),
    }
    [last] if leading != 0 => District {
      area,
      number: leading * 10 + (try digit_of(last)),
      letter: none,
    }
    else => none
  }
}

fn sector_of(bytes: [u8]) -> Sector? {
  claim every sector: Sector { (result == sector) == (bytes == sector_spelling(sector)) }

  digit = try digit_of(try bytes.last())
  Sector { district: try district_of(bytes[..bytes.size - 1]), digit }
}

// The bytes have to be in capitals, and without spaces.
pub fn postcode_of(bytes: [u8]) -> Postcode? {
  claim every postcode: Postcode {
    (result == postcode) == (bytes == postcode_spelling(postcode))
  }

  [first, second] = bytes.last_items(2) else return none
  Postcode {
    sector: try sector_of(bytes[..bytes.size - 2]),
    first: try Letter.of(first),
    second: try Letter.of(second),
  }
}

// A whole postcode ends in a digit and two letters, so it has one reading wherever its spaces are.
pub fn parse_postcode(text: Str) -> Postcode? {
  // No character is corrected, added or dropped, so LS1 is never read for LS10, or LS10 for LS1O.
  claim every postcode: Postcode {
    (result == postcode)
      == (normalized(text).bytes.filter(byte => byte != ' ') == postcode_spelling(postcode))
  }

  postcode_of(without_spaces(normalized(text)))
}

// The bytes are the postcode's but for an O or an I, after its district's first digit or in place
// of its sector's digit.
spec fn is_slip_for(bytes: [u8], postcode: Postcode) -> Bool {
  meant = postcode_spelling(postcode)
  first_digit_at = area_spelling(postcode.sector.district.area).size
  bytes.size == meant.size and bytes != meant and every at, byte in bytes {
    byte == meant[at] or (byte is 'O' | 'I' and first_digit_at < at < meant.size - 2)
  }
}

// The bytes have to be in capitals, and without spaces. A slip is only noticed, never corrected.
pub fn is_slip(bytes: [u8]) -> Bool {
  claim result == any meant: Postcode { is_slip_for(bytes, meant) }
  claim if result { postcode_of(bytes) is none }

  [before, last, sector, _, _] = bytes.last_items(5) else return false

  // What was meant doesn't matter, only that some postcode fits. So each O or I gets a stand-in
  // that fits wherever anything would: an A to end a district, even after a 0, and a 0 for a
  // sector.
  var mended = copy bytes
  if before.is_digit() and last is 'O' | 'I' { mended[bytes.size - 4] = 'A' }
  if sector is 'O' | 'I' { mended[bytes.size - 3] = '0' }
  mended != bytes and postcode_of(mended) is not none
}

// Whether a word of a place may start here. After the area's letters, the first digit starts the
// district's number, and the last one is the sector's.
fn can_start_word(plain: [u8], at: Int) -> Bool {
  before = plain[..at]
  if before.all(byte => byte == ' ') { return true }
  plain[at].is_digit()
    and before.any(byte => byte.is_letter())
    and not (before.any(byte => byte.is_digit()) and plain[at + 1..].any(byte => byte.is_digit()))
}

// A place may have spaces before its district's number and its sector's digit. Any other could be
// where a comma is missing, as in "LS11 BD".
pub fn has_stray_space(text: Str) -> Bool {
  spec tidied = normalized(text).bytes
  claim result == any at in 1..tidied.size {
    tidied[at - 1] == ' ' and tidied[at] != ' ' and not can_start_word(tidied, at)
  }

  claim every place: Place {
    if text.bytes == written(place) { not result }
  }

  plain = normalized(text).into_bytes()
  for at in 1..plain.size {
    if plain[at - 1] == ' ' and plain[at] != ' ' and not can_start_word(plain, at) { return true }
  }

  false
}

// A sector needs the space before its digit, since that's all that tells LS1 1 from LS11.
pub fn parse_place(text: Str) -> Place? {
  // However a place is typed, no character but a space is corrected, added or dropped.
  claim if result is some(place) {
    normalized(text).bytes.filter(byte => byte != ' ') == match place {
      :area(area) => area_spelling(area)
      :district(district) => district_spelling(district)
      :sector(sector) => sector_spelling(sector)
      :unit(postcode) => postcode_spelling(postcode)
    }
  }

  claim every area: Area {
    if text.bytes == written(:area(area)) { result == Place.area(area) }
  }

  claim every district: District {
    if text.bytes == written(:district(district)) { result == Place.district(district) }
  }

  claim every sector: Sector {
    if text.bytes == written(:sector(sector)) { result == Place.sector(sector) }
  }

  claim every postcode: Postcode {
    if text.bytes == written(:unit(postcode)) { result == Place.unit(postcode) }
  }

  if has_stray_space(text) { return none }
  plain = normalized(text)
  bytes = without_spaces(plain)
  if postcode_of(bytes) is some(postcode) { return :unit(postcode) }
  ends_in_lone_digit = plain.trim().bytes.last_items(2) is [' ', '0'..='9']
  if ends_in_lone_digit and sector_of(bytes) is some(sector) { return :sector(sector) }
  if district_of(bytes) is some(district) { return :district(district) }
  :area(try area_of(bytes))
}

proof fn a_place_starts_with_a_letter(text: Str) {
  require is_plain(text), parse_place(text) is not none
  claim text.bytes.find_where(byte => byte != ' ') is some(at) and text.bytes[at].is_letter()

  spec bare = text.bytes.filter(byte => byte != ' ')
  prove bare.size > 0 and bare[0].is_letter()
}

// Either text may have more spaces around it. Other spaces, and small letters, are tidied to these.
pub proof fn two_places_are_never_one(text: Str, first: Str, second: Str) {
  require is_plain(text), text.bytes == first.bytes + [' '] + second.bytes
  claim if parse_place(first) is not none and parse_place(second) is not none {
    parse_place(text) is none
  }

  if parse_place(first) is not none and parse_place(second) is not none {
    prove is_plain(first) and is_plain(second)
    a_place_starts_with_a_letter(first)
    a_place_starts_with_a_letter(second)
    spec start = first.size + 1 + (second.bytes.find_where(byte => byte != ' ') else 0)
    prove text.bytes[start - 1] == ' ' and text.bytes[start].is_letter()
    prove has_stray_space(text)
  }
}

pub proof fn a_place_reads_back(place: Place) {
  claim place.text().bytes == written(place)
  claim parse_place(place.text()) == place
}
