// check's tally of a list, and the summary that it ends with.
import ./findings { Finding, Status }
import ./listing { unclear_note }
import ./places { Postcode }

// What's wrong with a list of postcodes so far. A postcode that's listed twice counts once.
pub type Audit { seen: Map<Postcode, Status>, counts: Map<Status, Int> }
  claim every _, count in @counts { count > 0 }
  // Each count is of the different postcodes with that status, and together they're all of them.
  claim every status: Status {
    status is :unreadable | :ambiguous
      or count_in(@counts, status) == @seen.values().count(found => found == status)
  }
  claim @seen.size
    == count_in(@counts, :served) + count_in(@counts, :conflict) + count_in(@counts, :gap)

spec fn count_in(counts: Map<Status, Int>, status: Status) -> Int { counts.get(status) else 0 }

pub fn Audit.new() -> Audit {
  claim result.seen.is_empty() and every status: Status { result.count(status) == 0 }

  Audit { seen: Map(), counts: Map() }
}

// Returns whether the finding is a new problem, which needs a row.
pub fn Audit.record(edit self, finding: Finding) -> Bool {
  spec is_repeat = finding.postcodes is [postcode] and (old @seen).has(postcode)
  claim result == (finding.status is not :served and not is_repeat)
  claim every status: Status {
    @count(status)
      == (old self).count(status) + if status == finding.status and not is_repeat { 1 } else { 0 }
  }

  claim every postcode: Postcode {
    if finding.postcodes == [postcode] {
      @seen.get(postcode) == finding.status
    } else {
      @seen.get(postcode) == (old @seen).get(postcode)
    }
  }

  // No problem goes unnoticed, and nothing that comes later makes up for it.
  claim @is_clean() == ((old self).is_clean() and finding.status is :served)

  if finding.postcodes is [postcode] and @seen.put(postcode, finding.status) is some(earlier) {
    if earlier != finding.status { panic("in one file, a postcode has one status") }
    return false
  }

  @counts.get_or_insert(finding.status, 0) += 1
  finding.status is not :served
}

pub fn Audit.is_empty(self) -> Bool {
  claim result == every status: Status { @count(status) == 0 }

  @counts.is_empty()
}

pub fn Audit.is_clean(self) -> Bool {
  claim result == every status: Status { status is :served or @count(status) == 0 }

  @counts.all((status, _) => status is :served)
}

fn Audit.count(self, status: Status) -> Int { @counts.get(status) else 0 }

pub fn Audit.summary(self) -> Text {
  postcodes = @seen.size.with_noun("postcode", "postcodes")
  conflicts = @count(:conflict).with_noun("conflict", "conflicts")
  gaps = @count(:gap).with_noun("gap", "gaps")
  unclear = unclear_note(@count(:unreadable) + @count(:ambiguous))
  "{postcodes}: {@count(:served).with_commas()} served, {conflicts}, {gaps}{unclear}"
}
