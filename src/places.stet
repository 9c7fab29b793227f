// The tree of places that a postcode narrows through: LS, LS11, LS11 5 and LS11 5AB.
// Places are compared part by part and never as text, which is what keeps LS1 apart from LS10.

pub type Letter = u8 where 'A' <= it <= 'Z'
pub type Digit = u8 where it <= 9
pub type DistrictNumber = u8 where it <= 99

// No British district ends in I or O, so either is a slip, as in LS1O for LS10.
pub type DistrictLetter = Letter where it != 'I' and it != 'O'

pub data Area { first: Letter, second: Letter? }

// A district with a letter, such as E1W, is beside E1 and not inside it.
pub data District { area: Area, number: DistrictNumber, letter: DistrictLetter? }
  where letter is none or number <= 9

pub data Sector { district: District, digit: Digit }
pub data Postcode { sector: Sector, first: Letter, second: Letter }

pub type Place = area(Area) | district(District) | sector(Sector) | unit(Postcode)

// How specific a place is.
pub type Level = Int where 0 <= it <= 3

pub fn Place.level(self) -> Level {
  match self {
    :area(_) => 0
    :district(_) => 1
    :sector(_) => 2
    :unit(_) => 3
  }
}

// Returns the place at `level` that this one is in, or itself if it's already that wide.
pub fn Place.widened(self, level: Level) -> Place {
  match self {
    :unit(postcode) if level == 2 => :sector(postcode.sector)
    :unit(postcode) if level == 1 => :district(postcode.sector.district)
    :unit(postcode) if level == 0 => :area(postcode.sector.district.area)
    :sector(sector) if level == 1 => :district(sector.district)
    :sector(sector) if level == 0 => :area(sector.district.area)
    :district(district) if level == 0 => :area(district.area)
    else => self
  }
}

// A place contains itself.
pub fn Place.contains(self, other: Place) -> Bool { other.widened(@level()) == self }

pub spec fn Postcode.is_in(self, listed: [Place]) -> Bool {
  listed.any(place => place.contains(:unit(self)))
}

spec fn Place.first_postcode(self) -> Postcode {
  sector = match self {
    :area(area) => Sector { district: District { area, number: 0, letter: none }, digit: 0 }
    :district(district) => Sector { district, digit: 0 }
    :sector(own) => own
    :unit(postcode) => return postcode
  }

  Postcode { sector, first: 'A', second: 'A' }
}

pub proof fn no_place_is_empty(listed: [Place]) {
  require not listed.is_empty()
  claim any postcode: Postcode { postcode.is_in(listed) }

  prove listed[0].first_postcode().is_in(listed)
}

// A place has a postcode just when all of its parts are that postcode's.
pub proof fn only_whole_parts_match(place: Place, postcode: Postcode) {
  claim place.contains(:unit(postcode)) == match place {
    :area(area) => postcode.sector.district.area == area
    :district(district) => postcode.sector.district == district
    :sector(sector) => postcode.sector == sector
    :unit(other) => postcode == other
  }
}

fn Sector.postcodes(self) -> List<Place> {
  claim every place: Place {
    result.has(place) == (place is :unit(postcode) and postcode.sector == self)
  }

  var found = List<Place>()
  for first in u8('A')..'Z' + 1 {
    for second in u8('A')..'Z' + 1 {
      invariant every place: Place {
        found.has(place)
          == (place is :unit(postcode)
            and postcode.sector == self
            and (postcode.first, postcode.second) < (first, second))
      }

      found.push(:unit(Postcode { sector: self, first, second }))
    }
  }

  found
}

fn District.sectors(self) -> List<Place> {
  claim every place: Place {
    result.has(place) == (place is :sector(sector) and sector.district == self)
  }

  var found = List<Place>()
  for digit in u8(0)..10 { found.push(:sector(Sector { district: self, digit })) }

  found
}

fn Area.districts(self) -> List<Place> {
  claim every place: Place {
    result.has(place) == (place is :district(district) and district.area == self)
  }

  var found = List<Place>()
  for number in u8(0)..100 {
    invariant every place: Place {
      found.has(place)
        == (place is :district(district)
          and district.area == self
          and district.letter is none
          and district.number < number)
    }

    found.push(:district(District { area: self, number, letter: none }))
  }

  for number in u8(0)..10 {
    for byte in u8('A')..'Z' + 1 {
      invariant every place: Place {
        found.has(place)
          == (place is :district(district)
            and district.area == self
            and if district.letter is some(letter) { (district.number, letter) < (number, byte) })
      }

      if DistrictLetter.of(byte) is some(letter) {
        found.push(:district(District { area: self, number, letter }))
      }
    }
  }

  found
}

// Every possible place that's inside this one, and just one level narrower.
pub fn Place.children(self) -> List<Place> {
  claim every place: Place {
    result.has(place) == (@contains(place) and place.level() == @level() + 1)
  }

  claim every postcode: Postcode {
    postcode.is_in(result) == (self is not :unit(_) and @contains(:unit(postcode)))
  } by {
    prove if self is not :unit(_) and @contains(:unit(postcode)) {
      result.has(Place.unit(postcode).widened(@level() + 1))
    }
  }

  match self {
    :area(area) => area.districts()
    :district(district) => district.sectors()
    :sector(sector) => sector.postcodes()
    :unit(_) => []
  }
}

// Every sector and postcode that could be inside a place. An area has millions, so isn't allowed.
pub fn Place.inner_places(self) -> List<Place> {
  require self is not :area(_)
  claim every place: Place { result.has(place) == (@contains(place) and place != self) }

  if self is :sector(sector) { return sector.postcodes() }
  :district(district) = self else return []
  var found = List<Place>()
  for digit in u8(0)..10 {
    invariant every place: Place {
      found.has(place)
        == (place.widened(2) is :sector(around)
          and around.district == district
          and around.digit < digit)
    }

    sector = Sector { district, digit }
    found.push(:sector(sector))
    found.append(sector.postcodes())
  }

  found
}

// What a range from `first` to `last` has: both ends, and each place that differs from them only in
// its last part, where that part is between theirs. A range that falls, or whose ends differ in a
// wider part, has nothing.
pub spec fn Place.is_between(self, first: Place, last: Place) -> Bool {
  match (first, self, last) {
    (:area(low), :area(area), :area(high)) => low == area and area == high
    (:district(low), :district(district), :district(high)) => low.area == district.area
      and district.area == high.area
      and match (low.letter, district.letter, high.letter) {
        (none, none, none) => low.number <= district.number <= high.number
        (some(from), some(letter), some(to)) =>
          low.number == district.number and district.number == high.number and from <= letter <= to
        else => false
      }
    (:sector(low), :sector(sector), :sector(high)) => low.district == sector.district
      and sector.district == high.district
      and low.digit <= sector.digit <= high.digit
    (:unit(low), :unit(postcode), :unit(high)) =>
      is_in_order(low, postcode) and is_in_order(postcode, high)
    else => false
  }
}

// The two are in one sector, and their final letters are in a dictionary's order.
spec fn is_in_order(low: Postcode, high: Postcode) -> Bool {
  low.sector == high.sector
    and (low.first < high.first or (low.first == high.first and low.second <= high.second))
}

// These can be the ends of a range.
pub spec fn rises(first: Place, last: Place) -> Bool { first.is_between(first, last) }

// A range has its far end, and none of its places is wider, narrower or in some other wider place.
pub proof fn a_range_stays_where_it_starts(first: Place, last: Place, place: Place) {
  claim if place.is_between(first, last) {
    rises(first, last)
      and last.is_between(first, last)
      and place.level() == first.level()
      and first.widened(max(first.level() - 1, 0)).contains(place)
  }
}

// Returns the place that follows this one in a range. A range stays inside one wider place. One of
// numbered districts leaves out those with letters, and one of lettered districts skips I and O.
pub fn Place.successor(self) -> Place? {
  match self {
    :area(_) => none
    :district(district) => if district.letter is some(letter) {
      next = DistrictLetter.of(letter + 1) else DistrictLetter.of(letter + 2)
      :district(District { ..district, letter: try next })
    } else {
      :district(District { ..district, number: try DistrictNumber.of(district.number + 1) })
    }
    :sector(sector) => :sector(Sector { ..sector, digit: try Digit.of(sector.digit + 1) })
    :unit(postcode) => if Letter.of(postcode.second + 1) is some(second) {
      :unit(Postcode { ..postcode, second })
    } else {
      :unit(Postcode { ..postcode, first: try Letter.of(postcode.first + 1), second: 'A' })
    }
  }
}

// A range of lettered districts steps to the very next one, so it leaves none out.
pub proof fn no_lettered_district_is_skipped(district: District, later: DistrictLetter) {
  claim if district.letter is some(letter) and letter < later {
    Place.district(district).successor() is some(:district(next))
      and next.area == district.area
      and next.number == district.number
      and next.letter is some(next_letter)
      and letter < next_letter <= later
  }
}

// Moving a range's far end on by a step adds that place to it, and no other.
pub proof fn step_adds_one_place(first: Place, last: Place) {
  claim if rises(first, last) and last.successor() is some(next) {
    rises(first, next) and every place: Place {
      place.is_between(first, next) == (place.is_between(first, last) or place == next)
    }
  }
}

// Stepping along a range never stops short of its far end, or passes it.
pub proof fn step_nears_the_end(place: Place, last: Place) {
  claim if place != last {
    rises(place, last) == (place.successor() is some(next) and rises(next, last))
  }
}

// A key that puts LS2 before LS10, and a place just before those inside it. Each part has a byte,
// which is 0 if the place lacks it. A change may sort millions of places, so this doesn't allocate.
pub fn Place.sort_key(self) -> Int {
  match self {
    :area(area) => (Int(area.first) << 48) + (Int(area.second else 0) << 40)
    :district(district) => Place.area(district.area).sort_key()
      + ((Int(district.number) + 1) << 32)
      + (Int(district.letter else 0) << 24)
    :sector(sector) => Place.district(sector.district).sort_key() + ((Int(sector.digit) + 1) << 16)
    :unit(postcode) =>
      Place.sector(postcode.sector).sort_key() + (Int(postcode.first) << 8) + postcode.second
  }
}

fn letter_text(letter: Letter?) -> Text {
  if letter is some(byte) { "{Char(byte)}" } else { "" }
}

pub Area is Shown {
  fn text(self) -> Text { "{Char(@first)}{letter_text(@second)}" }
}

pub District is Shown {
  fn text(self) -> Text { "{@area}{@number}{letter_text(@letter)}" }
}

pub Sector is Shown {
  fn text(self) -> Text { "{@district} {@digit}" }
}

pub Postcode is Shown {
  fn text(self) -> Text { "{@sector}{Char(@first)}{Char(@second)}" }
}

pub Place is Shown {
  fn text(self) -> Text {
    match self {
      :area(area) => area.text()
      :district(district) => district.text()
      :sector(sector) => sector.text()
      :unit(postcode) => postcode.text()
    }
  }
}
