// Finds the postcode in a line of address.
import ./places { Postcode }
import ./spelling

// Without the carriage return, a list whose lines end in just that would pass for its last address.
const separators = ascii_set(",;\t\r\"()")
const longest_postcode = 7  // Without its space, as in EC1A1BB.

const countries: List<Text> = [
  "UK", "U.K", "GB", "NI", "UNITED KINGDOM", "GREAT BRITAIN", "ENGLAND", "SCOTLAND", "WALES",
  "NORTHERN IRELAND",
]

const ordinals: List<Text> = ["1ST", "2ND", "3RD", "4TH", "5TH", "6TH", "7TH", "8TH", "9TH"]
const numbered_nouns: List<Text> = ["FLOOR", "FLR", "AVENUE", "AVE"]

fn without_country(part: Str) -> Str {
  for country in countries {
    if part.strip_suffix(country) is some(rest) and rest.ends_with(" ") { return rest.trim_end() }
  }

  part
}

// Each postcode that the last few words of `part` can be joined into.
fn endings(part: Str) -> List<Postcode> {
  words = part.words().list()
  var found = List<Postcode>(), joined = ""
  for word in reverse words.last_items(longest_postcode) {
    joined = "{word}{joined}"
    if spelling.parse_postcode(joined) is some(postcode) { found.push(postcode) }
  }

  found
}

// Whether the words start like "1ST FLOOR", which after "UNIT B2" only looks like B2 1ST.
fn is_floor_or_avenue(words: [[u8]]) -> Bool {
  [ordinal, noun, ..] = words else return false
  ordinals.any(word => word.bytes == ordinal) and numbered_nouns.any(word => word.bytes == noun)
}

// Each postcode that's anywhere in `part`, with its usual space or none. Repairing other spacing
// here would find one in "No 12 St Anne's Rd".
fn mentions(part: Str) -> List<Postcode> {
  words = part.bytes
    .split_where(byte => not byte.is_letter() and not byte.is_digit())
    .filter(word => not word.is_empty())
  var found = List<Postcode>()
  for at, word in words {
    is_second_half = at > 0 and word.size == 3 and not is_floor_or_avenue(words[at..])
    spelled = if is_second_half { concat([words[at - 1], word]) } else { copy word }
    if spelling.postcode_of(spelled) is some(postcode) { found.push(postcode) }
  }

  found
}

// An address's postcode has to be one of the `endings` of a part. One of the `mentions` is too
// doubtful to send a parcel to, but is enough to cast doubt on another.
data Sightings { endings: List<Postcode>, mentions: List<Postcode> }

fn sightings(typed: Str) -> Sightings {
  plain = spelling.normalized(typed)
  part = plain.trim().trim_suffix(".").trim_end()

  // The country goes first, or "LS11 UK" would be read as LS1 1UK. So would "LS11 UK England".
  rest = without_country(part)
  has_two_countries = rest.size < part.size and without_country(rest).size < rest.size
  if has_two_countries { return Sightings { endings: [], mentions: mentions(rest) } }
  if spelling.parse_postcode(rest) is some(whole) {
    return Sightings { endings: [whole], mentions: [] }
  }

  Sightings { endings: endings(rest), mentions: mentions(rest) }
}

// Returns every postcode that the address could be taken to have, so that none is a guess.
pub fn readings(address: Str) -> List<Postcode> {
  // Once a postcode ends some part, none that's seen in any part is passed over.
  spec seen = address.split_in(separators).map(part => sightings(part))
  claim every postcode: Postcode {
    result.has(postcode)
      == (seen.any(part => not part.endings.is_empty())
        and seen.any(part => part.endings.has(postcode) or part.mentions.has(postcode)))
  }

  // A postcode that the address repeats is one reading.
  claim every postcode in result { result.count_of(postcode) == 1 }

  parts = address.split_in(separators).map(part => sightings(part))
  if parts.all(part => part.endings.is_empty()) { return [] }
  var found = Set<Postcode>()
  for done, part in parts {
    invariant every postcode: Postcode {
      found.has(postcode) == parts[..done].any(
        earlier => earlier.endings.has(postcode) or earlier.mentions.has(postcode)
      )
    }

    found.extend(part.mentions)
    found.extend(part.endings)
  }

  found.keys()
}
