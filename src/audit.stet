// check's tally of a list, and the summary that it ends with.
import ./findings { Finding, Status }
import ./listing { Listing }
import ./places { Postcode }

// What's wrong with a list of postcodes so far. A postcode that's listed twice counts once.
pub type Audit { pub readonly listing: Listing<Status> }
  claim every _, status in @listing.postcodes { status is :served | :conflict | :gap }

pub fn Audit.new() -> Audit {
  claim result.listing.is_empty()

  Audit { listing: Listing {} }
}

// Returns whether the finding is a new problem, which needs a row.
pub fn Audit.record(edit self, finding: Finding) -> Bool {
  spec is_repeat = finding.postcodes is [postcode] and (old @listing).postcodes.has(postcode)
  claim result == (finding.status is not :served and not is_repeat)

  // Each different postcode is counted once, under its status, and so is each unclear line.
  claim every status: Status {
    status is :unreadable | :ambiguous
      or @count(status)
        == (old self).count(status) + if status == finding.status and not is_repeat { 1 } else { 0 }
  }

  claim @listing.unclear
    == old @listing.unclear + if finding.status is :unreadable | :ambiguous { 1 } else { 0 }

  claim every postcode: Postcode {
    if finding.postcodes == [postcode] {
      @listing.postcodes.get(postcode) == finding.status
    } else {
      @listing.postcodes.get(postcode) == (old @listing).postcodes.get(postcode)
    }
  }

  // No problem goes unnoticed, and nothing that comes later makes up for it.
  claim @is_clean() == ((old self).is_clean() and finding.status is :served)

  if @listing.add(finding.postcodes, finding.status) is some(earlier) {
    if earlier != finding.status { panic("in one file, a postcode has one status") }
    return false
  }

  finding.status is not :served
}

// How many different postcodes have the status.
fn Audit.count(self, status: Status) -> Int {
  claim result == @listing.postcodes.values().count(found => found == status)

  @listing.postcodes.count((_, found) => found == status)
}

pub fn Audit.is_clean(self) -> Bool {
  claim result == (@listing.unclear == 0 and @count(:conflict) == 0 and @count(:gap) == 0)

  @listing.unclear == 0 and @listing.postcodes.all((_, status) => status is :served)
}

// The summary's three counts add up to its number of postcodes.
pub proof fn every_postcode_is_counted(audit: Audit) {
  claim audit.listing.postcodes.size
    == audit.count(:served) + audit.count(:conflict) + audit.count(:gap)
}

pub fn Audit.summary(self) -> Text {
  postcodes = @listing.postcodes.size.with_noun("postcode", "postcodes")
  served = @count(:served).with_commas()
  conflicts = @count(:conflict).with_noun("conflict", "conflicts")
  gaps = @count(:gap).with_noun("gap", "gaps")
  "{postcodes}: {served} served, {conflicts}, {gaps}{@listing.unclear_text()}"
}
