// Gathers the entries of each change, an area at a time.
part of comparison

fn signed(sign: Sign, listed: [Place]) -> List<Entry> {
  claim every postcode: Postcode, wanted: Sign {
    has_sign(result, wanted, postcode) == (wanted == sign and postcode.is_in(listed))
  }

  listed.map(place => Entry { sign, place })
}

spec fn has_sign(spelled: [Entry], sign: Sign, postcode: Postcode) -> Bool {
  spelled.any(entry => entry.sign == sign and entry.place.contains(:unit(postcode)))
}

pub spec fn Change.has(self, postcode: Postcode) -> Bool {
  has_sign(@entries, :claimed, postcode) and not has_sign(@entries, :excepted, postcode)
}

spec fn Comparison.is_way_of_change(self, way: Way) -> Bool {
  is_taken = any postcode: Postcode { @went(:unit(postcode), way) }
  is_taken and every postcode: Postcode {
    if @went(:unit(postcode), way) { @has_changed(postcode) }
  }
}

// The entries have only postcodes that changed in this way, and except none of those. They may not
// have them all yet.
spec fn Comparison.is_sound(self, way: Way, spelled: [Entry]) -> Bool {
  @is_way_of_change(way) and every postcode: Postcode {
    if has_sign(spelled, :excepted, postcode) {
      not @went(:unit(postcode), way)
    } else if has_sign(spelled, :claimed, postcode) {
      @went(:unit(postcode), way)
    }
  }
}

// Spells out `whole`, which is all of an area that changed in this way. If the whole-area entries
// alone would make that change, it's written as the area with exceptions.
fn Comparison.entries_in(self, area: Place, way: Way, whole: Places) -> List<Entry> {
  proved require area is :area(_) and every postcode: Postcode {
    postcode.is_in(whole) == (area.contains(:unit(postcode)) and @went(:unit(postcode), way))
  }

  proved require every postcode: Postcode {
    if @went(:unit(postcode), way) { @has_changed(postcode) }
  }

  claim @is_sound(way, result)
  claim every postcode: Postcode {
    if postcode.is_in(whole) { has_sign(result, :claimed, postcode) }
  }

  proof places.no_place_is_empty(whole)
  if way != @way(area) { return signed(:claimed, whole) }
  signed(:claimed, [area]) + signed(:excepted, Outline(whole).rest_of(area))
}

type Drafts = Map<Way, List<Entry>>

spec fn is_claimed(postcode: Postcode, way: Way, drafts: Drafts) -> Bool {
  drafts.get(way) is some(spelled) and has_sign(spelled, :claimed, postcode)
}

spec fn Comparison.are_sound(self, drafts: Drafts) -> Bool {
  every way, spelled in drafts { @is_sound(way, spelled) }
}

fn Comparison.add_entries(self, edit drafts: Drafts, way: Way, take more: List<Entry>) {
  proved require @are_sound(drafts) and @is_sound(way, more)
  claim @are_sound(drafts)
  claim every postcode: Postcode, other: Way {
    is_claimed(postcode, other, drafts)
      == (is_claimed(postcode, other, old drafts)
        or (other == way and has_sign(more, :claimed, postcode)))
  }

  drafts.get_or_insert(way, []).append(more)
}

spec fn Comparison.is_found(self, postcode: Postcode, drafts: Drafts) -> Bool {
  any way: Way {
    @went(:unit(postcode), way) and is_claimed(postcode, way, drafts)
  }
}

fn Comparison.add_area(self, edit drafts: Drafts, area: Place, named: Outline) {
  proved require area is :area(_) and @is_outlined_by(named) and @are_sound(drafts)
  claim @are_sound(drafts)
  claim every postcode: Postcode {
    if @is_found(postcode, old drafts)
        or (area.contains(:unit(postcode)) and @has_changed(postcode)) {
      @is_found(postcode, drafts)
    }
  }

  groups = @divide(area, named)
  for way, whole in groups {
    invariant @are_sound(drafts)
    invariant every postcode: Postcode, other: Way {
      if is_claimed(postcode, other, old drafts)
          or (is_grouped(postcode, other, groups)
            and not _rest.has(other)
            and @has_changed(postcode)) {
        is_claimed(postcode, other, drafts)
      }
    }

    if @is_change(way) {
      @add_entries(edit drafts, way, @entries_in(area, way, whole))
    }
  }
}

fn Comparison.drafts(self) -> Drafts {
  claim @are_sound(result)
  claim every postcode: Postcode {
    if @has_changed(postcode) { @is_found(postcode, result) }
  }

  listed = @was.network.named_places() + @now.network.named_places()
  named = Outline(listed)
  areas = Set.of(listed.map(place => place.widened(0)))
  prove every postcode: Postcode {
    if @has_changed(postcode) { areas.has(Place.unit(postcode).widened(0)) }
  }

  var drafts = Drafts()
  for area in areas {
    invariant @are_sound(drafts)
    invariant every postcode: Postcode {
      if @has_changed(postcode) and not _rest.has(Place.unit(postcode).widened(0)) {
        @is_found(postcode, drafts)
      }
    }

    @add_area(edit drafts, area, named)
  }

  drafts
}
