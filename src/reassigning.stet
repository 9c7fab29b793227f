// Works out the entries that a transfer leaves, by handing each place over in turn.
part of network

// Removes every entry for a place that's strictly inside this one.
fn Network.clear_inside(edit self, place: Place) {
  claim every who: TerritoryId, at: Place {
    if place.contains(at) and at != place {
      @sign(who, at) is none
    } else {
      @sign(who, at) == (old self).sign(who, at)
    }
  }

  if place is :area(_) {
    @signs.retain((at, _) => at == place or not place.contains(at))
    return
  }

  // A transfer may name thousands of narrower places, so each can't have a pass over every entry.
  inner = place.inner_places()
  for done, cleared in inner {
    invariant every who: TerritoryId, at: Place {
      if inner[..done].has(at) {
        @sign(who, at) is none
      } else {
        @sign(who, at) == (old self).sign(who, at)
      }
    }

    @signs.swap_remove(cleared)
  }
}

// Leaves exactly this place with no claims on it, and with no entry of `to`.
fn Network.vacate(edit self, place: Place, to: TerritoryId) {
  claim every who: TerritoryId, at: Place {
    if at == place and (who == to or (old self).sign(who, at) == :claimed) {
      @sign(who, at) is none
    } else {
      @sign(who, at) == (old self).sign(who, at)
    }
  }

  edit signs = @signs.get(place) else return
  signs.retain((who, sign) => who != to and sign is :excepted)
}

fn Network.except_all(edit self, territories: Set<TerritoryId>, place: Place) {
  claim every who: TerritoryId, at: Place {
    if at == place and territories.has(who) {
      @sign(who, at) == :excepted
    } else {
      @sign(who, at) == (old self).sign(who, at)
    }
  }

  for territory in territories {
    invariant every who: TerritoryId, at: Place {
      if at == place and territories.has(who) and not _rest.has(who) {
        @sign(who, at) == :excepted
      } else {
        @sign(who, at) == (old self).sign(who, at)
      }
    }

    @set(territory, place, :excepted)
  }
}

pub spec fn Network.serves_alone(self, territory: TerritoryId, place: Place) -> Bool {
  every who: TerritoryId { @serves(who, place) == (who == territory) }
}

fn Network.is_sole_server(self, territory: TerritoryId, place: Place) -> Bool {
  claim result == @serves_alone(territory, place)

  servers = @servers(place)
  servers.has(territory) and servers.all(who => who == territory)
}

// Adds a claim only if a wider one of the territory's doesn't already win.
fn Network.make_sole_server(edit self, place: Place, to: TerritoryId) {
  claim @serves_alone(to, place)
  claim every who: TerritoryId, at: Place {
    at == place or @sign(who, at) == (old self).sign(who, at)
  }

  @vacate(place, to)
  if @is_sole_server(to, place) { return }
  @set(to, place, :claimed)
  proof lone_claim_wins(self, place, to)
}

fn Network.hand_over(edit self, place: Place, to: TerritoryId) {
  claim every postcode: Postcode, who: TerritoryId {
    @serves(who, :unit(postcode))
      == if place.contains(:unit(postcode)) {
        who == to
      } else {
        (old self).serves(who, :unit(postcode))
      }
  }

  spec before = self

  // The new claim would win without these exceptions, but a giver's line should show its loss.
  givers = @servers(place)
  @except_all(givers, place)
  @clear_inside(place)
  @make_sole_server(place, to)

  prove every postcode: Postcode {
    if place.contains(:unit(postcode)) { @serves_alone(to, :unit(postcode)) }
  } by {
    served_as_a_whole(self, place, postcode)
  }

  prove every postcode: Postcode {
    if not place.contains(:unit(postcode)) { same_servers(before, self, postcode) }
  } by {
    only_enclosing_entries_count(before, self, place, postcode)
  }
}

// The postcodes in `named` are served by `to` alone, and every other by whoever served it before.
pub spec fn is_transfer(before: Network, after: Network, named: [Place], to: TerritoryId) -> Bool {
  every postcode: Postcode, who: TerritoryId {
    after.serves(who, :unit(postcode))
      == if named.any(place => place.contains(:unit(postcode))) {
        who == to
      } else {
        before.serves(who, :unit(postcode))
      }
  }
}

fn districts_around(named: [Place]) -> Set<District> {
  var districts = Set<District>()
  for place in named {
    if place.level() > 1 and place.widened(1) is :district(district) { districts.add(district) }
  }

  districts
}

// The entries once the named places belong to `to`.
pub fn Network.reassigned(self, named: [Place], to: TerritoryId) -> Network {
  claim is_transfer(self, result, named, to)

  var moved = copy self
  for done, place in named {
    invariant is_transfer(self, moved, named[..done], to)

    moved.hand_over(place, to)
  }

  for district in districts_around(named) { moved.merge_sectors(district, to) }

  moved.without_idle_exceptions()
}
