// Why an edit to some entries leaves a postcode's servers as they were. None of this runs.
part of network

pub spec fn same_servers(a: Network, b: Network, postcode: Postcode) -> Bool {
  every who: TerritoryId {
    a.serves(who, :unit(postcode)) == b.serves(who, :unit(postcode))
  }
}

spec fn same_outside(a: Network, b: Network, place: Place) -> Bool {
  every who: TerritoryId, at: Place { place.contains(at) or a.sign(who, at) == b.sign(who, at) }
}

proof fn only_enclosing_entries_count(a: Network, b: Network, place: Place, postcode: Postcode) {
  require same_outside(a, b, place), not place.contains(:unit(postcode))
  claim same_servers(a, b, postcode)

  prove every level in 0..4 { not place.contains(Place.unit(postcode).widened(level)) }
}

proof fn lone_claim_wins(network: Network, place: Place, territory: TerritoryId) {
  require every who: TerritoryId { (network.sign(who, place) == :claimed) == (who == territory) }
  claim network.serves_alone(territory, place)
}

// With no entry between a postcode and a place around it, the two have the same servers.
pub proof fn served_as_a_whole(network: Network, place: Place, postcode: Postcode) {
  claim if place.contains(:unit(postcode)) and every who: TerritoryId, at: Place {
    if at != place and place.contains(at) and at.contains(:unit(postcode)) {
      network.sign(who, at) is none
    }
  } {
    every who: TerritoryId {
      network.serves(who, :unit(postcode)) == network.serves(who, place)
    }
  } by {
    cases place
  }
}

proof fn only_claims_count(a: Network, b: Network, postcode: Postcode) {
  require every who: TerritoryId, level: Level {
    a.claims_at(who, :unit(postcode), level) == b.claims_at(who, :unit(postcode), level)
  }

  claim same_servers(a, b, postcode)
}

proof fn idle_exceptions_do_nothing(a: Network, b: Network, postcode: Postcode) {
  require every who: TerritoryId, at: Place {
    if a.is_idle(who, at) { b.sign(who, at) is none } else { b.sign(who, at) == a.sign(who, at) }
  }

  claim same_servers(a, b, postcode)

  only_claims_count(a, b, postcode)
}

// The order in which entries were added never decides who serves a postcode, and nor do the
// territories' ids. `there` and `back` lead from each network's ids to the other's.
pub proof fn equal_networks_agree(
  a: Network,
  b: Network,
  there: [TerritoryId?],
  back: [TerritoryId?],
  postcode: Postcode,
) {
  require entries_are_within(a, b, there), entries_are_within(b, a, back)
  require leads_back(there, back), leads_back(back, there)
  claim every who: TerritoryId {
    a.serves(who, :unit(postcode))
      == (who < there.size and there[who] is some(id) and b.serves(id, :unit(postcode)))
  }

  prove every who: TerritoryId, level: Level {
    a.claims_at(who, :unit(postcode), level)
      == (who < there.size and there[who] is some(id) and b.claims_at(id, :unit(postcode), level))
  }

  prove every who: TerritoryId, level: Level {
    b.claims_at(who, :unit(postcode), level)
      == (who < back.size and back[who] is some(id) and a.claims_at(id, :unit(postcode), level))
  }
}

spec fn leads_back(there: [TerritoryId?], back: [TerritoryId?]) -> Bool {
  every who, found in there {
    if found is some(id) { id < back.size and back[id] == who }
  }
}
