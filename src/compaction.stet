// Ways to have fewer entries. Ten sectors aren't simply their district, which is less specific and
// could lose to a rival, so each way claims that no postcode's servers change.
part of network

fn sector_in(district: District, digit: Digit) -> Place { :sector(Sector { district, digit }) }

fn Network.serves_all_of(self, territory: TerritoryId, district: District) -> Bool {
  claim every postcode: Postcode {
    if result and postcode.sector.district == district { @serves_alone(territory, :unit(postcode)) }
  }

  has_sectors = every digit in 0..10 { @is_sole_server(territory, sector_in(district, u8(digit))) }
  if not has_sectors { return false }
  has_hole = Place.district(district)
    .inner_places()
    .any(at => @signs.has(at) and not @is_sole_server(territory, at))
  if has_hole { return false }

  prove every postcode: Postcode {
    if postcode.sector.district == district { @serves_alone(territory, :unit(postcode)) }
  } by {
    prove @is_sole_server(territory, sector_in(district, postcode.sector.digit))
    prove if @signs.has(:unit(postcode)) { @is_sole_server(territory, :unit(postcode)) }
    served_as_a_whole(self, :sector(postcode.sector), postcode)
  }

  true
}

// Turns "!LS4 0-9" into "!LS4".
fn Network.merge_exceptions(edit self, territory: TerritoryId, district: District) {
  claim every postcode: Postcode { same_servers(old self, self, postcode) }

  excepts_all = every digit in 0..10 {
    @sign(territory, sector_in(district, u8(digit))) == :excepted
  }

  if not excepts_all { return }
  spec before = self
  @set(territory, :district(district), :excepted)
  prove every postcode: Postcode { same_servers(before, self, postcode) } by {
    // Whichever sector the postcode is in, the territory had already given it up.
    prove before.sign(territory, sector_in(district, postcode.sector.digit)) == :excepted
    only_claims_count(before, self, postcode)
  }
}

// Names the district in place of its sectors, for whoever now has all of them or none.
fn Network.merge_sectors(edit self, district: District, receiver: TerritoryId) {
  claim every postcode: Postcode { same_servers(old self, self, postcode) }

  if @serves_all_of(receiver, district) {
    @hand_over(:district(district), receiver)
    return
  }

  candidates = @signs.get(sector_in(district, 0))?.keys() else return
  for territory in candidates { @merge_exceptions(territory, district) }
}

// An exception is idle if its territory has no wider claim to make an exception from.
fn Network.is_idle(self, territory: TerritoryId, place: Place) -> Bool {
  level = place.level()
  @sign(territory, place) == :excepted
    and (level == 0 or @nearest_sign(territory, place.widened(level - 1)) != :claimed)
}

pub fn Network.without_idle_exceptions(self) -> Network {
  claim every postcode: Postcode { same_servers(self, result, postcode) } by {
    idle_exceptions_do_nothing(self, result, postcode)
  }

  claim every who: TerritoryId { result.has_entry(who) == @has_claim(who) }

  var kept = Network()
  for place, _ in @signs {
    invariant every who: TerritoryId, at: Place {
      if _rest.has(at) or @is_idle(who, at) {
        kept.sign(who, at) is none
      } else {
        kept.sign(who, at) == @sign(who, at)
      }
    }

    @copy_needed(place, edit kept)
  }

  kept
}

fn Network.copy_needed(self, place: Place, edit kept: Network) {
  claim every who: TerritoryId, at: Place {
    if at == place and @sign(who, at) is not none and not @is_idle(who, at) {
      kept.sign(who, at) == @sign(who, at)
    } else {
      kept.sign(who, at) == (old kept).sign(who, at)
    }
  }

  signs = @signs.get(place) else return
  for territory, sign in signs {
    invariant every who: TerritoryId, at: Place {
      if at == place and signs.has(who) and not _rest.has(who) and not @is_idle(who, at) {
        kept.sign(who, at) == @sign(who, at)
      } else {
        kept.sign(who, at) == (old kept).sign(who, at)
      }
    }

    if not @is_idle(territory, place) { kept.set(territory, place, sign) }
  }
}
