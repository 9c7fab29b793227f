// Finds the postcode in a line of address.
import unicode
import ./places { Postcode }
import ./spelling

// Without the carriage return, a list whose lines end in just that would pass for its last address.
const separators = ascii_set(",;\t\r\"()")
const word_bytes = ascii_set_where(byte => byte is 'A'..='Z' | '0'..='9')

// Sizes without the space, as in M11AA and EC1A1BB. The second half is a digit and two letters.
const shortest_postcode = 5
const longest_postcode = 7
const second_half_size = 3

const countries: List<Text> = [
  "UK", "U.K", "GB", "NI", "UNITED KINGDOM", "GREAT BRITAIN", "ENGLAND", "SCOTLAND", "WALES",
  "NORTHERN IRELAND",
]

const ordinals: List<Text> = ["1ST", "2ND", "3RD", "4TH", "5TH", "6TH", "7TH", "8TH", "9TH"]
const numbered_nouns: List<Text> = ["FLOOR", "FLR", "AVENUE", "AVE"]

fn without_country(part: Str) -> Str {
  for country in countries {
    if part.strip_suffix(country) is some(rest) and rest.ends_with(" ") { return rest.trim_end() }
  }

  part
}

// Each postcode that the last few words of `part` can be joined into.
fn endings(part: Str) -> List<Postcode> {
  words = part.words().list()
  var found = List<Postcode>(), joined = ""
  for word in reverse words {
    if word.size + joined.size > longest_postcode { break }
    joined = "{word}{joined}"
    if spelling.postcode_of(joined) is some(postcode) { found.push(postcode) }
  }

  found
}

fn first_word(text: [u8]) -> [u8] { text[..text.skip(0, word_bytes)] }

// Capitals and digits with a postcode's size, and its usual space or none. With none, they're all
// in `word`. `after` is the rest of the part.
type Candidate { first_half: [u8], space: [u8], word: [u8], after: [u8] }

fn Candidate.spelled(self) -> List<u8> { concat([@first_half, @word]) }

// Where a mention or a slip could be. Punctuation counts as the space. Repairing other spacing here
// would find a postcode in "No 12 St Anne's Rd".
fn candidates_in(part: [u8]) -> List<Candidate> {
  nothing = part[..0]
  var found = List<Candidate>(), previous = nothing, rest = part
  while rest.find_in(word_bytes) is some(start) {
    word = first_word(rest[start..])
    after = rest[start + word.size..]
    (first_half, space) = if word.size == second_half_size {
      (previous, rest[..start])
    } else {
      (nothing, nothing)
    }

    if shortest_postcode <= first_half.size + word.size <= longest_postcode {
      found.push(Candidate { first_half, space, word, after })
    }

    previous = word
    rest = after
  }

  found
}

// Whether it's like the "B2 1ST" of "UNIT B2 1ST FLOOR" or "UNIT B2 1ST-FLOOR". With anything else
// before the noun, as in "2ND. FLOOR TILES", the two words are unrelated.
fn Candidate.is_floor_or_avenue(self) -> Bool {
  if not ordinals.any(ordinal => ordinal.bytes == @word) { return false }
  next = first_word(@after.strip_prefix("-") else @after.trim_start())
  numbered_nouns.any(noun => noun.bytes == next)
}

// Each postcode that's anywhere in the part.
fn mentions(candidates: [Candidate]) -> List<Postcode> {
  candidates.filter_map(candidate => {
    if candidate.is_floor_or_avenue() { none } else { spelling.postcode_of(candidate.spelled()) }
  })
}

// Whether the part ends like "LS1O 1AA" or "LS1 OAP".
fn ends_in_slip(candidates: [Candidate]) -> Bool {
  last = candidates.last() else return false
  if not last.after.is_empty() or not spelling.is_slip(last.spelled()) { return false }

  // An accented letter passes for punctuation, and a slip's second half can be all letters, so
  // "B2 ÉIRE" would be taken for "B2 IRE". A mention is safe from that, since its second half
  // starts with a digit.
  not last.space.utf8_lossy().char_list().any(unicode.is_letter)
}

// Whether the part ends like "LS11 WY", which is only a postcode if LS11 is split to make LS1 1WY.
fn splits_district(part: [u8]) -> Bool {
  last = part.find_last_where(byte => byte.is_digit()) else return false
  part.get(last - 1) is some('0'..='9')
    and part.get(last + 1) == ' '
    and part[..last - 1].trim_end().last() is some('A'..='Z')
}

// An address's postcode has to be one of the `endings` of a part. One of the `mentions` is too
// doubtful to send a parcel to, but is enough to cast doubt on another. So is an ending that
// splits a district. A slip isn't a postcode, but may be where the parcel was meant to go.
data Sightings {
  endings: List<Postcode> = [],
  mentions: List<Postcode> = [],
  is_split: Bool,
  has_slip: Bool = false,
}

fn Sightings.is_firm(self) -> Bool { not @endings.is_empty() and not @is_split }

spec fn Sightings.has(self, postcode: Postcode) -> Bool {
  @endings.has(postcode) or @mentions.has(postcode)
}

spec fn has_several(parts: [Sightings]) -> Bool {
  any one: Postcode, other: Postcode {
    one != other and parts.any(part => part.has(one)) and parts.any(part => part.has(other))
  }
}

fn sightings(typed: Str, is_only_part: Bool) -> Sightings {
  plain = spelling.normalized(typed)
  part = plain.trim().trim_suffix(".").trim_end()

  // The country goes first, or "LS1 1 UK" would be read as LS1 1UK. "LS1 1 UK England" still would,
  // so nothing counts as the end of a part that has two countries.
  rest = without_country(part)
  has_two_countries = rest.size < part.size and without_country(rest).size < rest.size

  // If a line's only part is a postcode as a whole, nothing else is looked for. So "L S1 4AP" by
  // itself is just LS1 4AP, but the S of "Smith, S E1 6AN" may be an initial.
  var seen = Sightings { is_split: splits_district(rest) }
  if is_only_part and not has_two_countries and spelling.parse_postcode(rest) is some(whole) {
    seen.endings = [whole]
  } else {
    candidates = candidates_in(rest)
    seen.mentions = mentions(candidates)
    if not has_two_countries {
      seen.endings = endings(rest)
      seen.has_slip = ends_in_slip(candidates)
    }
  }

  seen
}

fn sightings_by_part(address: Str) -> List<Sightings> {
  parts = address.split_in(separators)
  has_one_part = parts.count(part => not unicode.trim(part).is_empty()) == 1
  parts.map(part => sightings(part, has_one_part))
}

// Each different postcode that's seen, in the order of the parts.
fn postcodes_in(parts: [Sightings]) -> List<Postcode> {
  claim every postcode: Postcode {
    result.has(postcode) == parts.any(part => part.has(postcode))
  }

  claim every postcode in result { result.count_of(postcode) == 1 }
  claim (result.size > 1) == has_several(parts)
  claim if parts.any(part => part.is_firm()) { not result.is_empty() }

  var found = Set<Postcode>()
  for done, part in parts {
    invariant every postcode: Postcode {
      found.has(postcode) == parts[..done].any(earlier => earlier.has(postcode))
    }

    found.extend(part.mentions)
    found.extend(part.endings)
  }

  found.keys()
}

// Whether an address with just one postcode can be sent to it.
fn is_clear(parts: [Sightings]) -> Bool {
  parts.any(part => part.is_firm()) and not parts.any(part => part.has_slip)
}

// Whether several postcodes, of which some end a part, make an address ambiguous and not
// unreadable.
fn is_ambiguous(parts: [Sightings]) -> Bool {
  parts.any(part => part.is_firm() or not part.mentions.is_empty())
}

// Returns every postcode that the address could be taken to have, so that none is a guess.
pub fn readings(address: Str) -> List<Postcode> {
  spec seen = sightings_by_part(address)

  // Once a postcode ends some part, none that's seen in any part is passed over. Endings that all
  // split a district only count beside a mention, and then only to make the address ambiguous.
  // A slip leaves the address with no readings, unless it has several.
  spec is_readable = (seen.any(part => part.is_firm())
      and (has_several(seen) or not seen.any(part => part.has_slip)))
    or (seen.any(part => not part.endings.is_empty())
      and seen.any(part => not part.mentions.is_empty())
      and has_several(seen))
  claim every postcode: Postcode {
    result.has(postcode) == (is_readable and seen.any(part => part.has(postcode)))
  }

  // No parcel is sent by a reading that splits a district, or that has words after it.
  claim if result is [only] {
    seen.any(part => part.endings.has(only) and not part.is_split)
  }

  // No address with a slip is sent anywhere, such as back to its sender.
  claim if seen.any(part => part.has_slip) { result.size != 1 }

  // A postcode that the address repeats is one reading.
  claim every postcode in result { result.count_of(postcode) == 1 }

  parts = sightings_by_part(address)
  if parts.all(part => part.endings.is_empty()) { return [] }
  found = postcodes_in(parts)
  is_enough = if found.size > 1 { is_ambiguous(parts) } else { is_clear(parts) }
  if is_enough { found } else { [] }
}
