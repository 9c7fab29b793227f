// Some named places, and the wider ones that lead to them. An area has millions of possible
// postcodes, and this tells a walk down its tree where there's nothing more to find.
import ./places { Place }

pub type Outline { named: Set<Place>, around: Set<Place> }

pub fn Outline.new(named: [Place]) -> Outline {
  var around = Set<Place>()
  for place in named {
    for level in 0..place.level() { around.add(place.widened(level)) }
  }

  Outline { named: Set.of(named), around }
}

// Whether a narrower place inside this one is named.
pub fn Outline.divides(self, place: Place) -> Bool { @around.has(place) }

pub fn Outline.touches(self, place: Place) -> Bool { @named.has(place) or @divides(place) }

// The widest places in `place` that share no postcode with those that are named in it.
pub fn Outline.rest_of(self, place: Place) -> List<Place> {
  if @named.has(place) { return [] }
  if not @divides(place) { return [place] }
  var rest = List<Place>()
  for child in place.children() { rest.append(@rest_of(child)) }

  rest
}
