// Places for the tests of any module, from text that's known to be valid.
import ./entries
import ./places { Place }
import ./spelling

pub fn place(text: Str) -> Place { spelling.parse_place(text) else panic("not a place") }

pub fn places_in(list: Str) -> List<Place> { entries.parse_entries(list).map(entry => entry.place) }
