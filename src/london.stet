// Some districts of central London are used only with a letter, so EC1 has no real postcodes.
import ./places { District, Place }
import ./spelling

fn district_called(name: Str) -> District {
  some(:district(district)) = spelling.parse_place(name) else panic("not a district")
  district
}

const lettered_only: List<District> =
  ["EC1", "EC2", "EC3", "EC4", "SW1", "W1", "WC1", "WC2"].map(name => district_called(name))

// Whether the place is one of the plain district's lettered ones, or is inside one.
fn is_in_lettered(place: Place, plain: District) -> Bool {
  place.widened(1) is :district(district)
    and district.letter is not none
    and District { ..district, letter: none } == plain
}

// A line for each of those districts that's named, unless a place in its lettered ones is too.
pub fn warnings(named: [Place]) -> Text {
  lettered_only
    .filter(plain => named.has(:district(plain)))
    .filter(plain => not named.any(place => is_in_lettered(place, plain)))
    .map(plain => "warning: {plain} doesn't cover {plain}A-Z\n")
    .join("")
}
