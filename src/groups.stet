// Groups a place's postcodes by the way they went, as the widest whole places.
part of comparison

type Places = List<Place> where not it.is_empty()
type Groups = Map<Way, Places>

spec fn is_grouped(postcode: Postcode, way: Way, groups: Groups) -> Bool {
  groups.get(way) is some(whole) and postcode.is_in(whole)
}

fn add_group(edit groups: Groups, way: Way, whole: [Place]) {
  require not whole.is_empty()
  claim every postcode: Postcode, other: Way {
    is_grouped(postcode, other, groups)
      == (is_grouped(postcode, other, old groups) or (other == way and postcode.is_in(whole)))
  }

  if edit groups.get(way) is some(group) { group.extend(whole) } else { groups[way] = whole }
}

fn add_groups(edit groups: Groups, more: Groups) {
  claim every postcode: Postcode, way: Way {
    is_grouped(postcode, way, groups)
      == (is_grouped(postcode, way, old groups) or is_grouped(postcode, way, more))
  }

  for way, whole in more {
    invariant every postcode: Postcode, other: Way {
      is_grouped(postcode, other, groups)
        == (is_grouped(postcode, other, old groups)
          or (is_grouped(postcode, other, more) and not _rest.has(other)))
    }

    add_group(edit groups, way, whole)
  }
}

spec fn Comparison.goes_with(self, postcode: Postcode, place: Place) -> Bool {
  every way: Way { @went(:unit(postcode), way) == @went(place, way) }
}

spec fn Comparison.is_outlined_by(self, named: Outline) -> Bool {
  every who: TerritoryId, place: Place {
    named.named.has(place)
      or (@was.network.sign(who, place) is none and @now.network.sign(who, place) is none)
  }
}

// With nothing named on the way down to it, a postcode goes the way of the place around it.
proof fn goes_with_its_place(files: Comparison, named: Outline, place: Place, postcode: Postcode) {
  require files.is_outlined_by(named)
  claim if place.contains(:unit(postcode)) and named.omits(postcode, place.level() + 1) {
    files.goes_with(postcode, place)
  }

  network.served_as_a_whole(files.was.network, place, postcode)
  network.served_as_a_whole(files.now.network, place, postcode)
}

// Divides a place into the widest places whose postcodes all went one way, changed or not.
fn Comparison.divide(self, place: Place, named: Outline) -> Groups {
  proved require @is_outlined_by(named)
  claim every postcode: Postcode, way: Way {
    is_grouped(postcode, way, result)
      == (place.contains(:unit(postcode)) and @went(:unit(postcode), way))
  }

  claim every postcode: Postcode {
    if place.contains(:unit(postcode)) {
      any way: Way { is_grouped(postcode, way, result) }
    }
  }

  // Most parts have no entry, and go the way of the place itself without being looked up.
  parts = named.split(place)
  prove every postcode: Postcode {
    if postcode.is_in(parts.untouched) { @goes_with(postcode, place) }
  } by {
    goes_with_its_place(self, named, place, postcode)
  }

  var groups = Groups()
  if not parts.untouched.is_empty() { add_group(edit groups, @way(place), parts.untouched) }
  for done, part in parts.touched {
    invariant every postcode: Postcode, way: Way {
      is_grouped(postcode, way, groups)
        == ((postcode.is_in(parts.untouched) or postcode.is_in(parts.touched[..done]))
          and @went(:unit(postcode), way))
    }

    invariant every postcode: Postcode {
      if postcode.is_in(parts.untouched) or postcode.is_in(parts.touched[..done]) {
        any way: Way { is_grouped(postcode, way, groups) }
      }
    }

    add_groups(edit groups, @divide(part, named))
  }

  // If all of its parts went one way, the place stands for them.
  if groups.size == 1 {
    prove every postcode: Postcode {
      if place.contains(:unit(postcode)) { @went(:unit(postcode), groups.key_at(0)) }
    }

    groups.value_at(0) = [place]
  }

  groups
}
