// What a list of addresses comes to: its different postcodes, and its unclear lines.
import ./addresses
import ./places { Postcode }

// Each postcode has a note, where check keeps its status. `unclear` counts the lines that were
// unreadable or ambiguous.
pub data Listing<Note> { postcodes: Map<Postcode, Note> = Map(), unclear: Size = 0 }

// Adds a line that has these readings. If its postcode was already listed, returns the earlier
// note.
pub fn Listing.add(edit self, readings: [Postcode], take note: Note) -> Note? {
  claim result == if readings is [postcode] { (old @postcodes).get(postcode) } else { none }
  claim every postcode: Postcode {
    @postcodes.get(postcode)
      == if readings == [postcode] { note } else { (old @postcodes).get(postcode) }
  }

  claim @unclear == old @unclear + if readings.size == 1 { 0 } else { 1 }

  if readings is [postcode] { return @postcodes.put(postcode, note) }
  @unclear += 1
  none
}

pub fn Listing.is_empty(self) -> Bool {
  claim result == (@postcodes.size + @unclear == 0)

  @postcodes.is_empty() and @unclear == 0
}

// The end of a summary.
pub fn Listing.unclear_text(self) -> Text {
  if @unclear == 0 { return "" }
  "; {@unclear.with_noun("line", "lines")} with no clear postcode"
}

// A list that's only counted needs no notes.
pub type PlainListing = Listing<()>

pub fn add_address(edit listing: PlainListing, address: Str) {
  spec found = addresses.readings(address)
  claim every postcode: Postcode {
    listing.postcodes.has(postcode)
      == ((old listing.postcodes).has(postcode) or found == [postcode])
  }

  claim listing.unclear == old listing.unclear + if found.size == 1 { 0 } else { 1 }

  _ = listing.add(addresses.readings(address), ())
}
