// Finds the postcode in a line of address.
import ./places { Postcode }
import ./spelling

// Without the carriage return, a list whose lines end in just that would pass for its last address.
const separators = ascii_set(",;\t\r\"()")
const longest_postcode = 7  // Without its space, as in EC1A1BB.

const countries: List<Text> = [
  "UK", "U.K", "GB", "UNITED KINGDOM", "GREAT BRITAIN", "ENGLAND", "SCOTLAND", "WALES",
  "NORTHERN IRELAND",
]

fn without_country(part: Str) -> Str {
  for country in countries {
    if part.strip_suffix(country) is some(rest) and rest.ends_with(" ") { return rest.trim_end() }
  }

  part
}

// Each postcode that the last few words of `part` can be joined into.
fn endings(part: Str) -> List<Postcode> {
  if spelling.parse_postcode(part) is some(whole) { return [whole] }
  words = part.words().list()
  var found = List<Postcode>(), joined = ""
  for word in reverse words.last_items(longest_postcode) {
    joined = "{word}{joined}"
    if spelling.parse_postcode(joined) is some(postcode) { found.push(postcode) }
  }

  found
}

fn part_readings(typed: Str) -> List<Postcode> {
  plain = spelling.normalized(typed)
  part = plain.trim().trim_suffix(".").trim_end()

  // The country goes first, or "LS11 UK" would be read as LS1 1UK. So would "LS11 UK England".
  rest = without_country(part)
  has_two_countries = rest.size < part.size and without_country(rest).size < rest.size
  if has_two_countries { [] } else { endings(rest) }
}

// Returns every postcode that the address could be taken to have, so that none is a guess.
// A postcode has to end a part of the address, or "Unit B2 1st Floor" would be in Birmingham.
pub fn readings(address: Str) -> List<Postcode> {
  // No part of the address is passed over, and a postcode that it repeats is one reading.
  claim every postcode: Postcode {
    result.has(postcode)
      == any part in address.split_in(separators) { part_readings(part).has(postcode) }
  }

  claim every postcode in result { result.count_of(postcode) == 1 }

  var found = Set<Postcode>()
  for part in address.split_in(separators) { found.extend(part_readings(part)) }

  found.keys()
}
