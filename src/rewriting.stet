// Rewrites a territory file for a transfer, and checks the new text by reading it back.
part of territories

// Adds a territory with no entries on a new last line. Returns none if it can't have that name.
pub fn TerritoryFile.add_empty(edit self, name: Str) -> TerritoryId? {
  claim identical(@network, old @network) and (old @territories).is_prefix_of(@territories)
  claim if result is some(added) { added == old @territories.size and @find(name) == added }

  if not is_name(name) or @find(name) is not none { return none }
  line_end = if @text.contains("\r\n") { "\r\n" } else { "\n" }
  if not @text.is_empty() and not @text.ends_with("\n") { @text.add(line_end) }
  @text.add("{name}:{line_end}")
  @register(name, @text.count("\n"))
}

type Lists = Map<TerritoryId, Set<Entry>>

fn split_known(typed: Str) -> Line {
  lines.split(typed) else panic("a territory's line is never blank")
}

// Gives these territories their new entries.
fn TerritoryFile.replace_lists(
  self,
  edit typed: List<Text>,
  relisted: [TerritoryId],
  lists: Lists,
) {
  for id in relisted {
    list = if lists.get(id) is some(listed) { entries.format_entries(listed.keys()) } else { "" }
    edit text = typed[@territories[id].line_number - 1]
    line = split_known(text).with_list(list)

    // A line with neither a name nor entries would be blank, and its territory would vanish.
    is_blank = line.label is none and list.is_empty()
    text = if is_blank { line.with_name(@territories[id].name).text() } else { line.text() }
  }
}

// A line with no name is called by its number, so below a removed line it would move up as some
// other territory. This writes its name on each such line, and returns those territories.
fn TerritoryFile.name_moved_lines(
  self,
  edit typed: List<Text>,
  removed: Set<TerritoryId>,
) -> List<TerritoryId> {
  var named = List<TerritoryId>()
  first_removed = removed.keys().min() else return named
  for id in first_removed..@territories.size {
    if removed.has(id) { continue }
    edit text = typed[@territories[id].line_number - 1]
    line = split_known(text)
    if line.label is not none { continue }
    text = line.with_name(@territories[id].name).text()
    named.push(id)
  }

  named
}

// `changed` has the territories with new lines, and `removed` those with none, by their old ids.
pub data Rewrite { text: Text, changed: Set<TerritoryId>, removed: Set<TerritoryId> }

// Writes new lines for the territories whose entries differ in `wanted`. With `drop_empty`, it
// removes those that would have no entries.
fn TerritoryFile.write_lines(self, wanted: Network, drop_empty: Bool) -> Rewrite {
  claim drop_empty or result.removed.is_empty()
  claim every id: TerritoryId {
    result.removed.has(id) == (drop_empty and @network.has_claim(id) and not wanted.has_entry(id))
  }

  before = @network.without_idle_exceptions().entries_by_territory()
  after = wanted.entries_by_territory()
  emptied = before.keys().filter(id => not after.has(id))
  removed: Set<TerritoryId> = if drop_empty { Set.of(emptied) } else { Set() }
  var relisted: List<TerritoryId> = List.filled_by(@territories.size, id => id)
  relisted.retain(id => before.get(id) != after.get(id) and not removed.has(id))

  body = @text.trim_prefix(byte_order_mark)
  var typed: List<Text> = body.split_inclusive('\n').map(line => "{line}")
  @replace_lists(edit typed, relisted, after)
  named = @name_moved_lines(edit typed, removed)
  for id in removed { typed[@territories[id].line_number - 1].clear() }

  mark = if @text.starts_with(byte_order_mark) { byte_order_mark } else { "" }
  Rewrite { text: mark + typed.join(""), changed: Set.of(relisted + named), removed }
}

// The other territories, with the line numbers that they have once these are removed.
fn TerritoryFile.remaining(self, removed: Set<TerritoryId>) -> List<Territory> {
  claim if removed.is_empty() { result == @territories }
  claim every id, territory in @territories {
    result.any(kept => unicode.name_key(kept.name) == unicode.name_key(territory.name))
      == not removed.has(id)
  }

  var left = List<Territory>()
  for id, territory in @territories {
    invariant every who, other in @territories {
      left.any(kept => unicode.name_key(kept.name) == unicode.name_key(other.name))
        == (who < id and not removed.has(who))
    }

    if removed.has(id) { continue }
    removed_above = id - left.size
    left.push(Territory { ..territory, line_number: territory.line_number - removed_above })
  }

  left
}

// Ids shift when a line is removed, so two files are compared by `unicode.name_key` of each name.
pub spec fn TerritoryFile.serves(self, key: Text, postcode: Postcode) -> Bool {
  @by_name.get(key) is some(id) and @network.serves(id, :unit(postcode))
}

// Reads the text, if it has the remaining territories, on their lines, with the entries in
// `wanted`.
fn TerritoryFile.read_back(
  self,
  text: Str,
  wanted: Network,
  removed: Set<TerritoryId>,
) -> TerritoryFile? {
  claim if result is some(now) {
    parse(text) returns file
      and identical(now, file)
      and (if removed.is_empty() { file.territories == @territories })
      and (every id, territory in @territories {
        (file.find(territory.name) is none) == removed.has(id)
      })
      and every key: Text, postcode: Postcode {
        file.serves(key, postcode)
          == (@by_name.get(key) is some(id) and wanted.serves(id, :unit(postcode)))
      }
  }

  file = parse(text) catch _ { return none }
  compacted = file.network.without_idle_exceptions()
  there = file.namesakes_in(self)
  back = @namesakes_in(file)
  if file.territories != @remaining(removed) { return none }
  if not compacted.is_within(wanted, there) or not wanted.is_within(compacted, back) { return none }

  prove every key: Text, postcode: Postcode {
    file.serves(key, postcode)
      == (@by_name.get(key) is some(id) and wanted.serves(id, :unit(postcode)))
  } by {
    network.equal_networks_agree(compacted, wanted, there, back, postcode)
    network.equal_networks_agree(wanted, compacted, back, there, postcode)
  }

  file
}

// The postcodes in `named` are served by the territory with the key `to` alone, and every other by
// whoever served it before.
pub spec fn is_transfer(was: TerritoryFile, now: TerritoryFile, named: [Place], to: Text) -> Bool {
  every key: Text, postcode: Postcode {
    now.serves(key, postcode)
      == if postcode.is_in(named) { key == to } else { was.serves(key, postcode) }
  }
}

// Returns the new text once the named places belong to `to`, and the file that it reads back as.
// With `drop_empty`, the lines that this empties are removed.
pub fn TerritoryFile.rewrite(
  self,
  named: [Place],
  to: TerritoryId,
  drop_empty: Bool = false,
) -> (Rewrite, TerritoryFile) {
  require to < @territories.size
  claim parse(result.0.text) returns file
    and identical(result.1, file)
    and is_transfer(self, file, named, unicode.name_key(@territories[to].name))
    and (drop_empty or file.territories == @territories)
    and every id, territory in @territories {
      (file.find(territory.name) is none) == result.0.removed.has(id)
    }

  claim every id: TerritoryId {
    moved = @network.reassigned(named, to)
    result.0.removed.has(id) == (drop_empty and @network.has_claim(id) and not moved.has_entry(id))
  }

  // No territory is removed while it serves a postcode that wasn't named.
  claim every id in result.0.removed {
    every postcode: Postcode {
      if @network.serves(id, :unit(postcode)) { postcode.is_in(named) }
    }
  }

  wanted = @network.reassigned(named, to)
  rewrite = @write_lines(wanted, drop_empty)

  // Writing the text isn't proved, so it's checked before anyone can save it.
  now = @read_back(rewrite.text, wanted, rewrite.removed)
    else panic("the rewritten lines don't say what they should")
  (rewrite, now)
}
