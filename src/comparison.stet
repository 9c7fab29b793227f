// Finds what changes hands between two territory files, over every possible postcode.
part groups, drafts

import ./entries { Entry, Sign }
import ./network { Network, TerritoryId }
import ./outline { Outline }
import ./places { Place, Postcode }
import ./territories { TerritoryFile }

pub type Comparison {
  pub readonly was: TerritoryFile,
  pub readonly now: TerritoryFile,
  namesakes: List<TerritoryId?>,
}
  // Territories are matched by name, so one that only moved to another line is the same one.
  claim @namesakes.size == @was.territories.size
    and every id, territory in @was.territories { @namesakes[id] == @now.find(territory.name) }

pub fn Comparison.new(take was: TerritoryFile, take now: TerritoryFile) -> Comparison {
  claim identical(result.was, was) and identical(result.now, now)

  namesakes = was.namesakes_in(now)
  Comparison { was, now, namesakes }
}

// Who served a place and who serves it, each by their own file's ids and in its order.
pub data Way { before: List<TerritoryId>, after: List<TerritoryId> }

// The entries spell out all the postcodes that changed in this way.
pub data Change { way: Way, entries: List<Entry> }

spec fn are_servers(ids: [TerritoryId], lines: Network, place: Place) -> Bool {
  ids.strictly_sorted((a, b) => a < b)
    and every who: TerritoryId { ids.has(who) == lines.serves(who, place) }
}

fn sorted_servers(lines: Network, place: Place) -> List<TerritoryId> {
  claim are_servers(result, lines, place)

  lines.servers(place).keys().sorted()
}

// The way has just the place's servers in each file.
pub spec fn Comparison.went(self, place: Place, way: Way) -> Bool {
  opaque
  are_servers(way.before, @was.network, place) and are_servers(way.after, @now.network, place)
}

pub proof fn a_place_goes_one_way(files: Comparison, place: Place, way: Way, other: Way) {
  claim if files.went(place, way) and files.went(place, other) { way == other }

  if files.went(place, way) and files.went(place, other) {
    same_members_sorted(way.before, other.before, (a, b) => a < b)
    same_members_sorted(way.after, other.after, (a, b) => a < b)
  }
}

pub proof fn one_id_is_one_server(files: Comparison, place: Place, way: Way) {
  claim if files.went(place, way) {
    (way.after.size == 1) == any who: TerritoryId { files.now.network.serves_alone(who, place) }
  }

  if files.went(place, way) and way.after.size > 0 {
    prove files.now.network.serves(way.after[0], place)
    prove if way.after.size > 1 {
      files.now.network.serves(way.after[1], place) and way.after[0] < way.after[1]
    }
  }
}

// For a place wider than a postcode, entries inside that place don't count.
fn Comparison.way(self, place: Place) -> Way {
  claim @went(place, result)
  claim every way: Way { @went(place, way) == (way == result) } by {
    a_place_goes_one_way(self, place, way, result)
  }

  Way { before: sorted_servers(@was.network, place), after: sorted_servers(@now.network, place) }
}

// Some territory serves the postcode in one file, and none with its name does in the other.
pub spec fn Comparison.has_changed(self, postcode: Postcode) -> Bool {
  opaque
  place = Place.unit(postcode)
  is_lost = any giver: TerritoryId {
    @was.network.serves(giver, place) and not any taker: TerritoryId {
      @is_same(giver, taker) and @now.network.serves(taker, place)
    }
  }

  is_gained = any taker: TerritoryId {
    @now.network.serves(taker, place) and not any giver: TerritoryId {
      @is_same(giver, taker) and @was.network.serves(giver, place)
    }
  }

  is_lost or is_gained
}

spec fn Comparison.is_same(self, before: TerritoryId, after: TerritoryId) -> Bool {
  before < @namesakes.size and @namesakes[before] == after
}

fn Comparison.is_change(self, way: Way) -> Bool {
  claim every postcode: Postcode {
    if @went(:unit(postcode), way) { result == @has_changed(postcode) }
  }

  var kept = Set<TerritoryId>()
  for done, id in way.before {
    invariant every giver in way.before[..done] {
      any taker: TerritoryId { @is_same(giver, taker) }
    }

    invariant every taker: TerritoryId {
      kept.has(taker) == way.before[..done].any(giver => @is_same(giver, taker))
    }

    kept.add(@namesakes[id] else return true)
  }

  after = Set.of(way.after)
  prove (kept == after) == every taker: TerritoryId { kept.has(taker) == way.after.has(taker) }
  kept != after
}

fn Change.first_place(self) -> Place {
  claimed = @entries.filter_map(entry => if entry.sign is :claimed { entry.place } else { none })
  claimed.min_by(place => place.sort_key()) else panic("a change has some postcode")
}

// One change for each way that some postcode changed, in the order of their first places.
pub fn Comparison.changes(self) -> List<Change> {
  // A change has just the postcodes with its territories before and after.
  claim every change in result {
    every postcode: Postcode { change.has(postcode) == @went(:unit(postcode), change.way) }
  }

  // There's at least one of those, and they all changed.
  claim every change in result {
    any postcode: Postcode { change.has(postcode) }
  }

  claim every change in result {
    every postcode: Postcode {
      if change.has(postcode) { @has_changed(postcode) }
    }
  }

  // No postcode changes hands unseen, and none is shown twice.
  claim every postcode: Postcode {
    if @has_changed(postcode) { result.any(change => change.has(postcode)) }
  }

  claim every at in 0..result.size {
    every earlier in 0..at {
      every postcode: Postcode {
        not (result[earlier].has(postcode) and result[at].has(postcode))
      }
    }
  }

  prove every place: Place, way: Way, other: Way {
    if @went(place, way) and @went(place, other) { way == other }
  } by {
    a_place_goes_one_way(self, place, way, other)
  }

  var changes = @drafts().map((way, spelled) => Change { way, entries: spelled })
  changes.sort_by(change => change.first_place().sort_key())
  changes
}

// How many of the postcodes went each way.
pub fn Comparison.tally(self, postcodes: [Postcode]) -> Map<Way, Int> {
  claim every way: Way {
    (result.get(way) else 0) == postcodes.count(postcode => @went(:unit(postcode), way))
  }

  var counts = Map<Way, Int>()
  for postcode in postcodes { counts.increment(@way(:unit(postcode))) }

  counts
}
