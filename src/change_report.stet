// The rows and the summary of what changed hands, which both changes and transfer print.
import ./comparison { Change, Comparison }
import ./entries
import ./findings { Status, cell, has_one_server, status_of }
import ./listing { PlainListing }
import ./places { Postcode }

// `listed` is how many postcodes of the list are in the change's places, if there's a list.
data ChangeRow { change: Change, listed: Int? }

fn change_rows(files: Comparison, list: PlainListing?) -> List<ChangeRow> {
  // Each change has a row, which counts just the different listed postcodes in its places.
  claim result.map(row => row.change) == files.changes()
  claim every row in result {
    if list is some(listing) {
      row.listed is some(count)
        and count == listing.postcodes.keys().count(postcode => row.change.has(postcode))
    } else {
      row.listed is none
    }
  }

  changes = files.changes()
  listing = list else return changes.map(change => ChangeRow { change, listed: none })
  counts = files.tally(listing.postcodes.keys())
  changes.map(change => ChangeRow { change, listed: counts.get(change.way) else 0 })
}

fn ChangeRow.status(self) -> Status { status_of(@change.way.after.size) }

fn ChangeRow.line(self, files: Comparison) -> Text {
  spelled = entries.format_entries(@change.entries)
  before = files.was.names(Set.of(@change.way.before))
  after = files.now.names(Set.of(@change.way.after))
  count: Text = if @listed is some(number) { "{number}" } else { "-" }
  "{@status().name}\t{spelled}\t{cell(before)}\t{cell(after)}\t{count}\n"
}

fn change_summary(rows: [ChangeRow], list: PlainListing?) -> Text {
  changes: Text = if rows.is_empty() {
    "no changes"
  } else {
    rows.size.with_noun("change", "changes")
  }

  listing = list else return changes
  changed = rows.filter_map(row => row.listed).sum()
  total = listing.postcodes.size.with_noun("listed postcode", "listed postcodes")
  "{changes}: {changed.with_commas()} of {total}{listing.unclear_text()}"
}

pub data ChangeReport { rows: Text, summary: Text, is_clean: Bool }

pub fn report_changes(files: Comparison, list: PlainListing?) -> ChangeReport {
  // An edit passes just when each postcode that it changed has one server, and no line is unclear.
  claim result.is_clean
    == ((list?.unclear else 0) == 0 and every postcode: Postcode {
      if files.has_changed(postcode) { has_one_server(files.now, postcode) }
    })

  rows = change_rows(files, list)

  prove every postcode: Postcode, way: comparison.Way {
    if files.went(:unit(postcode), way) {
      (way.after.size == 1) == has_one_server(files.now, postcode)
    }
  } by {
    comparison.one_id_is_one_server(files, :unit(postcode), way)
  }

  is_unclear = list is some(listing) and listing.unclear > 0
  ChangeReport {
    rows: rows.map(row => row.line(files)).join(""),
    summary: change_summary(rows, list),
    is_clean: rows.all(row => row.status() is :served) and not is_unclear,
  }
}
