// Finds the postcode in a line of address.
import unicode
import ./places { Postcode }
import ./spelling

// Without the carriage return, a list whose lines end in just that would pass for its last address.
const separators = ascii_set(",;\t\r\"()")
const word_bytes = ascii_set_where(byte => byte is 'A'..='Z' | '0'..='9')
const longest_postcode = 7  // Without its space, as in EC1A1BB.

const countries: List<Text> = [
  "UK", "U.K", "GB", "NI", "UNITED KINGDOM", "GREAT BRITAIN", "ENGLAND", "SCOTLAND", "WALES",
  "NORTHERN IRELAND",
]

const ordinals: List<Text> = ["1ST", "2ND", "3RD", "4TH", "5TH", "6TH", "7TH", "8TH", "9TH"]
const numbered_nouns: List<Text> = ["FLOOR", "FLR", "AVENUE", "AVE"]

fn without_country(part: Str) -> Str {
  for country in countries {
    if part.strip_suffix(country) is some(rest) and rest.ends_with(" ") { return rest.trim_end() }
  }

  part
}

// Each postcode that the last few words of `part` can be joined into.
fn endings(part: Str) -> List<Postcode> {
  words = part.words().list()
  var found = List<Postcode>(), joined = ""
  for word in reverse words.last_items(longest_postcode) {
    joined = "{word}{joined}"
    if spelling.postcode_of(joined) is some(postcode) { found.push(postcode) }
  }

  found
}

fn first_word(text: [u8]) -> [u8] { text[..text.skip(0, word_bytes)] }

// Whether the text starts like "1ST FLOOR" or "1ST-FLOOR", which after "UNIT B2" only looks like
// B2 1ST. With anything else between the two words, as in "2ND. FLOOR TILES", they're unrelated.
fn is_floor_or_avenue(text: [u8]) -> Bool {
  ordinal = first_word(text)
  after = text[ordinal.size..]
  noun = first_word(after.strip_prefix("-") else after.trim_start())
  ordinals.any(word => word.bytes == ordinal) and numbered_nouns.any(word => word.bytes == noun)
}

// Each postcode that's anywhere in `part`, with its usual space or none. Punctuation counts as that
// space. Repairing other spacing here would find one in "No 12 St Anne's Rd".
fn mentions(part: [u8]) -> List<Postcode> {
  var found = List<Postcode>(), previous = part[..0], rest = part
  while rest.find_in(word_bytes) is some(start) {
    word = first_word(rest[start..])
    is_second_half = word.size == 3 and not is_floor_or_avenue(rest[start..])
    spelled = if is_second_half { concat([previous, word]) } else { copy word }
    if spelling.postcode_of(spelled) is some(postcode) { found.push(postcode) }
    previous = word
    rest = rest[start + word.size..]
  }

  found
}

fn cut_last_word(text: Str) -> (Str, Str) {
  unicode.split_suffix_where(text, char => char is 'A'..='Z' | '0'..='9')
}

// Whether the part ends like "LS1O 1AA" or "LS1 OAP", with its usual space or none. Punctuation
// counts as that space, as it does in a mention.
fn ends_in_slip(part: Str) -> Bool {
  (before, last) = cut_last_word(part)
  if last.size != 3 { return spelling.is_slip(last) }
  (start, _) = unicode.split_suffix_where(before, char => {
    not char.is_digit() and not unicode.is_letter(char)
  })

  spelling.is_slip(cut_last_word(start).1 + last)
}

// Whether the part ends like "LS11 WY", which is only a postcode if LS11 is split to make LS1 1WY.
fn splits_district(part: [u8]) -> Bool {
  last = part.find_last_where(byte => byte.is_digit()) else return false
  part.get(last - 1) is some('0'..='9')
    and part.get(last + 1) == ' '
    and part[..last - 1].trim_end().last() is some('A'..='Z')
}

// An address's postcode has to be one of the `endings` of a part. One of the `mentions` is too
// doubtful to send a parcel to, but is enough to cast doubt on another. So is an ending that
// splits a district. A slip isn't a postcode, but may be where the parcel was meant to go.
data Sightings { endings: List<Postcode>, mentions: List<Postcode>, is_split: Bool, has_slip: Bool }

fn Sightings.is_firm(self) -> Bool { not @endings.is_empty() and not @is_split }

spec fn Sightings.has(self, postcode: Postcode) -> Bool {
  @endings.has(postcode) or @mentions.has(postcode)
}

spec fn has_several(parts: [Sightings]) -> Bool {
  any one: Postcode, other: Postcode {
    one != other and parts.any(part => part.has(one)) and parts.any(part => part.has(other))
  }
}

fn sightings(typed: Str, is_only_part: Bool) -> Sightings {
  plain = spelling.normalized(typed)
  part = plain.trim().trim_suffix(".").trim_end()

  // The country goes first, or "LS1 1 UK" would be read as LS1 1UK. So would "LS1 1 UK England".
  rest = without_country(part)
  is_split = splits_district(rest)
  has_two_countries = rest.size < part.size and without_country(rest).size < rest.size
  if has_two_countries {
    return Sightings { endings: [], mentions: mentions(rest), is_split, has_slip: false }
  }

  // "L S1 4AP" by itself is LS1 4AP, but the S of "Smith, S E1 6AN" may be an initial.
  if is_only_part and spelling.parse_postcode(rest) is some(whole) {
    return Sightings { endings: [whole], mentions: [], is_split, has_slip: false }
  }

  Sightings {
    endings: endings(rest),
    mentions: mentions(rest),
    is_split,
    has_slip: ends_in_slip(rest),
  }
}

fn sightings_by_part(address: Str) -> List<Sightings> {
  parts = address.split_in(separators)
  has_one_part = parts.count(part => not unicode.trim(part).is_empty()) == 1
  parts.map(part => sightings(part, has_one_part))
}

// Returns every postcode that the address could be taken to have, so that none is a guess.
pub fn readings(address: Str) -> List<Postcode> {
  spec seen = sightings_by_part(address)

  // Once a postcode ends some part, none that's seen in any part is passed over. Endings that all
  // split a district only count beside a mention, and then only to make the address ambiguous.
  // A slip leaves the address with no readings, unless it has several.
  spec is_readable = (seen.any(part => part.is_firm())
      and (has_several(seen) or not seen.any(part => part.has_slip)))
    or (seen.any(part => not part.endings.is_empty())
      and seen.any(part => not part.mentions.is_empty())
      and has_several(seen))
  claim every postcode: Postcode {
    result.has(postcode) == (is_readable and seen.any(part => part.has(postcode)))
  }

  // No parcel is sent by a reading that splits a district, or that has words after it.
  claim if result is [only] {
    seen.any(part => part.endings.has(only) and not part.is_split)
  }

  // No address with a slip is sent anywhere, such as back to its sender.
  claim if seen.any(part => part.has_slip) { result.size != 1 }

  // A postcode that the address repeats is one reading.
  claim every postcode in result { result.count_of(postcode) == 1 }

  parts = sightings_by_part(address)
  if parts.all(part => part.endings.is_empty()) { return [] }
  var found = Set<Postcode>()
  for done, part in parts {
    invariant every postcode: Postcode {
      found.has(postcode) == parts[..done].any(earlier => earlier.has(postcode))
    }

    found.extend(part.mentions)
    found.extend(part.endings)
  }

  all = found.keys()
  prove if all.size > 1 { all[0] != all[1] and found.has(all[0]) and found.has(all[1]) }
  prove (all.size > 1) == has_several(parts)
  prove every part in parts {
    if part.is_firm() { found.has(part.endings[0]) }
  }

  if all.size == 1 and parts.any(part => part.has_slip) { return [] }
  is_in_doubt = all.size > 1 and parts.any(part => not part.mentions.is_empty())
  if is_in_doubt or parts.any(part => part.is_firm()) { all } else { [] }
}
