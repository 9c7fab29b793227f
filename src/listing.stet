// What a list of addresses comes to: its different postcodes, and its unclear lines.
import ./addresses
import ./places { Postcode }

// The different postcodes of a list, and how many of its lines were unreadable or ambiguous.
pub data Listing { postcodes: Set<Postcode> = Set(), unclear: Size = 0 }

pub fn Listing.add(edit self, address: Str) {
  spec found = addresses.readings(address)
  claim every postcode: Postcode {
    @postcodes.has(postcode) == ((old @postcodes).has(postcode) or found == [postcode])
  }

  claim @unclear == old @unclear + if found.size == 1 { 0 } else { 1 }

  if addresses.readings(address) is [postcode] { @postcodes.add(postcode) } else { @unclear += 1 }
}

pub fn unclear_note(lines: Int) -> Text {
  if lines == 0 {
    ""
  } else {
    "; {lines.with_noun("line", "lines")} with no clear postcode"
  }
}
