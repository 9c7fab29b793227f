// Some named places, and the wider ones that lead to them. An area has millions of possible
// postcodes, and this tells a walk down its tree where there's nothing more to find.
import ./places { Level, Place, Postcode }

pub type Outline { pub readonly named: Set<Place>, around: Set<Place> }
  claim every place: Place, level: Level {
    if @named.has(place) and level < place.level() { @around.has(place.widened(level)) }
  }
  claim every place in @around { place is not :unit(_) }

pub fn Outline.new(named: [Place]) -> Outline {
  claim every place: Place { result.named.has(place) == named.has(place) }

  var around = Set<Place>()
  for done, place in named {
    invariant every earlier in named[..done] {
      every level in 0..earlier.level() { around.has(earlier.widened(level)) }
    }

    for level in 0..place.level() { around.add(place.widened(level)) }
  }

  Outline { named: Set.of(named), around }
}

// No place at this level or a narrower one names the postcode.
pub spec fn Outline.omits(self, postcode: Postcode, widest: Int) -> Bool {
  every level in 0..4 {
    level < widest or not @named.has(Place.unit(postcode).widened(level))
  }
}

// Whether the place is named, or has a named place inside it.
fn Outline.touches(self, place: Place) -> Bool { @named.has(place) or @around.has(place) }

pub data Parts { untouched: List<Place>, touched: List<Place> }

// Splits a place into its children, or leaves it whole and untouched if nothing inside it is named.
pub fn Outline.split(self, place: Place) -> Parts {
  claim every postcode: Postcode {
    (postcode.is_in(result.untouched) or postcode.is_in(result.touched))
      == place.contains(:unit(postcode))
  }

  claim every postcode: Postcode {
    if postcode.is_in(result.untouched) { @omits(postcode, place.level() + 1) }
  }

  if not @around.has(place) { return Parts { untouched: [place], touched: [] } }
  children = place.children()
  Parts {
    untouched: children.filter(child => not @touches(child)),
    touched: children.filter(child => @touches(child)),
  }
}

// The widest places in `place` that share no postcode with those that are named in it.
pub fn Outline.rest_of(self, place: Place) -> List<Place> {
  claim every postcode: Postcode {
    postcode.is_in(result) == (place.contains(:unit(postcode)) and @omits(postcode, place.level()))
  }

  if @named.has(place) { return [] }
  if not @around.has(place) { return [place] }
  var rest = List<Place>()
  children = place.children()
  for done, child in children {
    invariant every postcode: Postcode {
      postcode.is_in(rest)
        == (postcode.is_in(children[..done]) and @omits(postcode, place.level() + 1))
    }

    rest.append(@rest_of(child))
  }

  rest
}
