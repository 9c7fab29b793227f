// The rows that the commands print. Their columns are separated by tabs.
import printf
import ./addresses
import ./comparison { Change, Comparison }
import ./entries
import ./network { TerritoryId }
import ./places { Postcode }
import ./territories { Rewrite, TerritoryFile }

pub type Status = served | conflict | gap | unreadable | ambiguous

// The first three columns of a row.
pub type Finding {
  pub readonly status: Status,
  pub readonly postcodes: List<Postcode>,
  pub readonly servers: Set<TerritoryId>,
}
  // Only an address with exactly one reading is ever called served, a conflict or a gap.
  claim (@status is :unreadable) == (@postcodes.size == 0)
  claim (@status is :ambiguous) == (@postcodes.size > 1)

pub spec fn has_one_server(file: TerritoryFile, postcode: Postcode) -> Bool {
  any territory: TerritoryId { file.network.serves_alone(territory, :unit(postcode)) }
}

proof fn size_is_one(servers: Set<TerritoryId>) {
  claim (servers.size == 1) == any only in servers {
    every who: TerritoryId { servers.has(who) == (who == only) }
  }
}

table status_of(server_count: Int) -> Status {
  0    => :gap
  1    => :served
  else => :conflict
}

pub fn look_up(file: TerritoryFile, postcode: Postcode) -> Finding {
  claim result.postcodes == [postcode]
  claim every territory: TerritoryId {
    result.servers.has(territory) == file.network.serves(territory, :unit(postcode))
  }

  claim (result.status is :gap) == (result.servers.size == 0)
  claim (result.status is :served) == (result.servers.size == 1)
  claim (result.status is :conflict) == (result.servers.size > 1)
  claim (result.status is :served) == has_one_server(file, postcode)

  servers = file.network.servers(:unit(postcode))
  proof size_is_one(servers)
  Finding { status: status_of(servers.size), postcodes: [postcode], servers }
}

pub fn assign(file: TerritoryFile, address: Str) -> Finding {
  // No reading is dropped in favor of another.
  claim result.postcodes == addresses.readings(address)
  claim every territory: TerritoryId {
    result.servers.has(territory)
      == (result.postcodes is [postcode] and file.network.serves(territory, :unit(postcode)))
  }

  // A parcel is sent on just when there's one territory that it could go to.
  claim (result.status is :served)
    == (result.postcodes is [postcode] and has_one_server(file, postcode))
  claim (result.status is :gap) == (result.postcodes.size == 1 and result.servers.size == 0)
  claim (result.status is :conflict) == (result.servers.size > 1)

  postcodes = addresses.readings(address)
  match postcodes {
    [] => Finding { status: :unreadable, postcodes, servers: Set() }
    [postcode] => look_up(file, postcode)
    else => Finding { status: :ambiguous, postcodes, servers: Set() }
  }
}

fn cell(text: Str) -> Str {
  if text.is_empty() { "-" } else { text }
}

pub fn Finding.row(self, file: TerritoryFile, detail: Str) -> Text {
  postcodes = @postcodes.map(postcode => postcode.text()).join(", ")
  names = file.names(@servers)
  shown = printf.replace_control_chars(detail.replace("\t", " "))
  "{@status.name}\t{cell(postcodes)}\t{cell(names)}\t{shown}\n"
}

// However it's written, a postcode always has the same status.
pub proof fn a_repeat_says_nothing_new(file: TerritoryFile, address: Str, other: Str) {
  claim if assign(file, address).postcodes == assign(file, other).postcodes {
    assign(file, address).status == assign(file, other).status
  }
}

// What's wrong with a list of postcodes so far. A postcode that's listed twice counts once.
pub type Audit { seen: Map<Postcode, Status>, counts: Map<Status, Int> }
  claim every _, count in @counts { count > 0 }
  // Each count is of the different postcodes with that status, and together they're all of them.
  claim every status: Status {
    status is :unreadable | :ambiguous
      or count_in(@counts, status) == @seen.values().count(found => found == status)
  }
  claim @seen.size
    == count_in(@counts, :served) + count_in(@counts, :conflict) + count_in(@counts, :gap)

spec fn count_in(counts: Map<Status, Int>, status: Status) -> Int { counts.get(status) else 0 }

pub fn Audit.new() -> Audit {
  claim result.seen.is_empty() and every status: Status { result.count(status) == 0 }

  Audit { seen: Map(), counts: Map() }
}

// Returns whether the finding is a new problem, which needs a row.
pub fn Audit.record(edit self, finding: Finding) -> Bool {
  spec is_repeat = finding.postcodes is [postcode] and (old @seen).has(postcode)
  claim result == (finding.status is not :served and not is_repeat)
  claim every status: Status {
    @count(status)
      == (old self).count(status) + if status == finding.status and not is_repeat { 1 } else { 0 }
  }

  claim every postcode: Postcode {
    if finding.postcodes == [postcode] {
      @seen.get(postcode) == finding.status
    } else {
      @seen.get(postcode) == (old @seen).get(postcode)
    }
  }

  // No problem goes unnoticed, and nothing that comes later makes up for it.
  claim @is_clean() == ((old self).is_clean() and finding.status is :served)

  if finding.postcodes is [postcode] and @seen.put(postcode, finding.status) is some(earlier) {
    if earlier != finding.status { panic("in one file, a postcode has one status") }
    return false
  }

  @counts.get_or_insert(finding.status, 0) += 1
  finding.status is not :served
}

pub fn Audit.is_empty(self) -> Bool {
  claim result == every status: Status { @count(status) == 0 }

  @counts.is_empty()
}

pub fn Audit.is_clean(self) -> Bool {
  claim result == every status: Status { status is :served or @count(status) == 0 }

  @counts.all((status, _) => status is :served)
}

fn Audit.count(self, status: Status) -> Int { @counts.get(status) else 0 }

pub fn Audit.summary(self) -> Text {
  postcodes = @seen.size.with_noun("postcode", "postcodes")
  conflicts = @count(:conflict).with_noun("conflict", "conflicts")
  gaps = @count(:gap).with_noun("gap", "gaps")
  unclear = unclear_note(@count(:unreadable) + @count(:ambiguous))
  "{postcodes}: {@count(:served).with_commas()} served, {conflicts}, {gaps}{unclear}"
}

fn unclear_note(lines: Int) -> Text {
  if lines == 0 {
    ""
  } else {
    "; {lines.with_noun("line", "lines")} with no clear postcode"
  }
}

// The different postcodes of a list, and how many of its lines were unreadable or ambiguous.
pub data Listing { postcodes: Set<Postcode> = Set(), unclear: Size = 0 }

pub fn Listing.add(edit self, address: Str) {
  spec found = addresses.readings(address)
  claim every postcode: Postcode {
    @postcodes.has(postcode) == ((old @postcodes).has(postcode) or found == [postcode])
  }

  claim @unclear == old @unclear + if found.size == 1 { 0 } else { 1 }

  if addresses.readings(address) is [postcode] { @postcodes.add(postcode) } else { @unclear += 1 }
}

// `listed` is how many postcodes of the list are in the change's places, if there's a list.
data ChangeRow { change: Change, listed: Int? }

fn change_rows(files: Comparison, list: Listing?) -> List<ChangeRow> {
  // Each change has a row, which counts just the different listed postcodes in its places.
  claim result.map(row => row.change) == files.changes()
  claim every row in result {
    if list is some(listing) {
      row.listed is some(count)
        and count == listing.postcodes.keys().count(postcode => row.change.has(postcode))
    } else {
      row.listed is none
    }
  }

  changes = files.changes()
  listing = list else return changes.map(change => ChangeRow { change, listed: none })
  counts = files.tally(listing.postcodes.keys())
  changes.map(change => ChangeRow { change, listed: counts.get(change.way) else 0 })
}

fn ChangeRow.status(self) -> Status { status_of(@change.way.after.size) }

fn ChangeRow.line(self, files: Comparison) -> Text {
  spelled = entries.format_entries(@change.entries)
  before = files.was.names(Set.of(@change.way.before))
  after = files.now.names(Set.of(@change.way.after))
  count: Text = if @listed is some(number) { "{number}" } else { "-" }
  "{@status().name}\t{spelled}\t{cell(before)}\t{cell(after)}\t{count}\n"
}

fn change_summary(rows: [ChangeRow], list: Listing?) -> Text {
  changes: Text = if rows.is_empty() {
    "no changes"
  } else {
    rows.size.with_noun("change", "changes")
  }

  listing = list else return changes
  changed = rows.filter_map(row => row.listed).sum()
  total = listing.postcodes.size.with_noun("listed postcode", "listed postcodes")
  "{changes}: {changed.with_commas()} of {total}{unclear_note(listing.unclear)}"
}

pub data ChangeReport { rows: Text, summary: Text, is_clean: Bool }

pub fn report_changes(files: Comparison, list: Listing?) -> ChangeReport {
  // An edit passes just when each postcode that it changed has one server, and no line is unclear.
  claim result.is_clean
    == ((list?.unclear else 0) == 0 and every postcode: Postcode {
      if files.has_changed(postcode) { has_one_server(files.now, postcode) }
    })

  rows = change_rows(files, list)

  prove every postcode: Postcode, way: comparison.Way {
    if files.went(:unit(postcode), way) {
      (way.after.size == 1) == has_one_server(files.now, postcode)
    }
  } by {
    comparison.one_id_is_one_server(files, :unit(postcode), way)
  }

  is_unclear = list is some(listing) and listing.unclear > 0
  ChangeReport {
    rows: rows.map(row => row.line(files)).join(""),
    summary: change_summary(rows, list),
    is_clean: rows.all(row => row.status() is :served) and not is_unclear,
  }
}

// A transfer's last message. `file` is the one that was rewritten.
pub fn rewrite_summary(file: TerritoryFile, rewrite: Rewrite) -> Text {
  claim if not rewrite.removed.is_empty() {
    result.ends_with("removed: {file.names(rewrite.removed)}")
  }

  claim every id in rewrite.removed {
    id < file.territories.size and result.contains(file.territories[id].name)
  }

  changed = "new lines for: {file.names(rewrite.changed)}"
  removed = "removed: {file.names(rewrite.removed)}"
  match (rewrite.changed.is_empty(), rewrite.removed.is_empty()) {
    (true, true) => "no line needs to change"
    (false, true) => changed
    (true, false) => removed
    (false, false) => "{changed}; {removed}"
  }
}
