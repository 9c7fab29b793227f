// Finds what changes hands between two territory files, over every possible postcode.
import ./entries { Entry, Sign }
import ./network { TerritoryId }
import ./outline { Outline }
import ./places { Place, Postcode }
import ./territories { TerritoryFile }

pub data Comparison { was: TerritoryFile, now: TerritoryFile }

// Who served a place and who serves it, each by their own file's ids and in its order.
pub data Way { before: List<TerritoryId>, after: List<TerritoryId> }

// The entries spell out all the postcodes that changed in this way.
pub data Change { way: Way, entries: List<Entry> }

// For a place wider than a postcode, entries inside that place don't count.
fn Comparison.way(self, place: Place) -> Way {
  Way {
    before: @was.network.servers(place).keys().sorted(),
    after: @now.network.servers(place).keys().sorted(),
  }
}

// Territories are matched by name, so one that only moved to another line is the same one.
fn Comparison.is_change(self, way: Way) -> Bool {
  kept = way.before.map(id => @now.find(@was.territories[id].name))
  Set.of(kept) != Set.of(way.after.map(id => some(id)))
}

type Groups = Map<Way, List<Place>>

// Divides a place into the widest places whose postcodes all went one way, changed or not.
fn Comparison.divide(self, place: Place, named: Outline) -> Groups {
  var groups = Groups()
  if not named.divides(place) {
    groups[@way(place)] = [place]
    return groups
  }

  // Most children have no entry, and go the way of the place itself without being looked up.
  var unnamed = List<Place>()
  for child in place.children() {
    if named.touches(child) {
      for way, whole in @divide(child, named) { groups.get_or_insert(way, []).extend(whole) }
    } else {
      unnamed.push(child)
    }
  }

  if not unnamed.is_empty() { groups.get_or_insert(@way(place), []).append(unnamed) }
  if groups.size == 1 { groups.value_at(0) = [place] }
  groups
}

fn signed(sign: Sign, listed: [Place]) -> List<Entry> { listed.map(place => Entry { sign, place }) }

// Spells out `whole`, which is all of an area that went this way.
fn Comparison.entries_in(self, area: Place, way: Way, whole: [Place]) -> List<Entry> {
  if way != @way(area) { return signed(:claimed, whole) }
  signed(:claimed, [area]) + signed(:excepted, Outline(whole).rest_of(area))
}

fn Change.first_place(self) -> Place {
  claimed = @entries.filter_map(entry => if entry.sign is :claimed { entry.place } else { none })
  claimed.min_by(place => place.sort_key()) else panic("a change has some postcode")
}

// One change for each way that some postcode changed, in the order of their first places.
pub fn Comparison.changes(self) -> List<Change> {
  listed = @was.network.named_places() + @now.network.named_places()
  named = Outline(listed)
  var by_way = Map<Way, List<Entry>>()
  for area in Set.of(listed.map(place => place.widened(0))) {
    for way, whole in @divide(area, named) {
      if @is_change(way) {
        by_way.get_or_insert(way, []).append(@entries_in(area, way, whole))
      }
    }
  }

  var changes = by_way.map((way, spelled) => Change { way, entries: spelled })
  changes.sort_by(change => change.first_place().sort_key())
  changes
}

// How many of the postcodes went each way.
pub fn Comparison.tally(self, postcodes: Set<Postcode>) -> Map<Way, Int> {
  var counts = Map<Way, Int>()
  for postcode in postcodes { counts.increment(@way(:unit(postcode))) }

  counts
}
