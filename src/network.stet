// The entries of all territories, and the rule for which of them serves a place.
part reassigning, compaction, lemmas

import ./entries { Entry, Sign }
import ./places { Digit, District, Level, Place, Postcode, Sector }

pub type TerritoryId = Size

// Indexed by place, so that a postcode takes a few lookups however many territories there are.
pub type Network { signs: Map<Place, Map<TerritoryId, Sign>> }

pub fn Network.new() -> Network { Network { signs: Map() } }

// What a territory says of exactly this place.
pub fn Network.sign(self, territory: TerritoryId, place: Place) -> Sign? {
  (try @signs.get(place)).get(territory)
}

pub fn Network.add(edit self, territory: TerritoryId, entry: Entry) {
  // In "LS1-6, !LS4" the exception stands, whichever comes first.
  claim @sign(territory, entry.place)
    == if (old self).sign(territory, entry.place) == :excepted { Sign.excepted } else { entry.sign }
  claim every other: TerritoryId, place: Place {
    (other == territory and place == entry.place)
      or @sign(other, place) == (old self).sign(other, place)
  }

  if @sign(territory, entry.place) != :excepted { @set(territory, entry.place, entry.sign) }
}

fn Network.set(edit self, territory: TerritoryId, place: Place, sign: Sign) {
  claim every who: TerritoryId, at: Place {
    if who == territory and at == place {
      @sign(who, at) == sign
    } else {
      @sign(who, at) == (old self).sign(who, at)
    }
  }

  @signs.get_or_insert(place, Map()).put(territory, sign)
}

// The territory claims the place by an entry at `level`, and has no narrower exception for it.
pub spec fn Network.claims_at(self, territory: TerritoryId, place: Place, level: Level) -> Bool {
  level <= place.level()
    and @sign(territory, place.widened(level)) == :claimed
    and (level >= 1 or @sign(territory, place.widened(1)) != :excepted)
    and (level >= 2 or @sign(territory, place.widened(2)) != :excepted)
    and (level >= 3 or @sign(territory, place.widened(3)) != :excepted)
}

// The territory claims the place, and nobody's claim is more specific.
pub spec fn Network.serves(self, territory: TerritoryId, place: Place) -> Bool {
  any level in 0..4 {
    @claims_at(territory, place, level) and every narrower in level + 1..4 {
      every rival: TerritoryId { not @claims_at(rival, place, narrower) }
    }
  }
}

// The sign of the territory's most specific entry for the place.
fn Network.nearest_sign(self, territory: TerritoryId, place: Place) -> Sign? {
  @sign(territory, place)
    else @sign(territory, place.widened(2))
    else @sign(territory, place.widened(1))
    else @sign(territory, place.widened(0))
}

fn Network.is_excepted_below(self, territory: TerritoryId, place: Place, level: Level) -> Bool {
  any narrower in level + 1..4 { @sign(territory, place.widened(narrower)) == :excepted }
}

fn Network.claimants(self, place: Place, level: Level) -> Set<TerritoryId> {
  require level <= place.level()
  claim every territory: TerritoryId {
    result.has(territory) == @claims_at(territory, place, level)
  }

  var found = Set<TerritoryId>()
  signs = @signs.get(place.widened(level)) else return found
  for territory, sign in signs {
    if sign is :claimed and not @is_excepted_below(territory, place, level) { found.add(territory) }
  }

  found
}

// The territories with the most specific claim: none is a gap, and several are a conflict.
// For a place wider than a postcode, entries inside that place don't count.
pub fn Network.servers(self, place: Place) -> Set<TerritoryId> {
  claim every territory: TerritoryId { result.has(territory) == @serves(territory, place) }

  // Nothing goes to a territory whose line, read by itself, doesn't ask for it.
  claim every territory in result { @nearest_sign(territory, place) == :claimed }

  // Nothing is called a gap while a line asks for it.
  claim every territory: TerritoryId {
    if @nearest_sign(territory, place) == :claimed { not result.is_empty() }
  }

  for level in reverse 0..place.level() + 1 {
    found = @claimants(place, level)
    if not found.is_empty() { return found }
  }

  Set()
}

// Each place that some territory has an entry for.
pub fn Network.named_places(self) -> List<Place> {
  claim every who: TerritoryId, place: Place { result.has(place) or @sign(who, place) is none }

  @signs.keys()
}

spec fn entries_are_within(from: Network, into: Network, ids: [TerritoryId?]) -> Bool {
  every who: TerritoryId, place: Place {
    from.sign(who, place) is none
      or (who < ids.size and ids[who] is some(id) and into.sign(id, place) == from.sign(who, place))
  }
}

// Whether the other network has each of these entries. `ids` gives each territory's id over there.
pub fn Network.is_within(self, other: Network, ids: [TerritoryId?]) -> Bool {
  claim if result { entries_are_within(self, other, ids) }

  @signs.all((place, signs) => signs.all((territory, sign) => {
    ids[territory] is some(id) and other.sign(id, place) == sign
  }))
}

pub spec fn Network.has_entry(self, territory: TerritoryId) -> Bool {
  any place: Place { @sign(territory, place) is not none }
}

pub spec fn Network.has_claim(self, territory: TerritoryId) -> Bool {
  any place: Place { @sign(territory, place) == :claimed }
}

pub fn Network.entries_by_territory(self) -> Map<TerritoryId, Set<Entry>> {
  claim every who: TerritoryId { result.has(who) == @has_entry(who) }

  var lists = Map<TerritoryId, Set<Entry>>()
  for place, signs in @signs {
    invariant every who: TerritoryId {
      lists.has(who) == any at: Place { not _rest.has(at) and @sign(who, at) is not none }
    }

    spec earlier = lists
    for territory, sign in signs {
      invariant every who: TerritoryId {
        lists.has(who)
          == (earlier.has(who) or (@sign(who, place) is not none and not _rest.has(who)))
      }

      lists.get_or_insert(territory, Set()).add(Entry { sign, place })
    }
  }

  lists
}
