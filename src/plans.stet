// What a transfer would do to a file, and all that it says about that on standard error.
import ./change_report { report_changes }
import ./comparison { Comparison }
import ./listing { PlainListing }
import ./london
import ./places { Place }
import ./territories { Rewrite, TerritoryFile }

// `text` is the new file, and `edits` says which of the old one's lines it changes or removes.
pub data Plan { text: Text, edits: Text, files: Comparison }

pub fn Plan.new(take was: TerritoryFile, take rewrite: Rewrite, take now: TerritoryFile) -> Plan {
  claim result.text == rewrite.text
    and identical(result.files.was, was)
    and identical(result.files.now, now)
  claim every id in rewrite.removed {
    id < was.territories.size and result.edits.contains(was.territories[id].name)
  }

  edits = describe_edits(was, rewrite)
  Plan { text: take rewrite.text, edits, files: Comparison(was, now) }
}

fn describe_edits(was: TerritoryFile, rewrite: Rewrite) -> Text {
  claim if not rewrite.removed.is_empty() {
    result.ends_with("removed: {was.names(rewrite.removed)}")
  }

  claim every id in rewrite.removed {
    id < was.territories.size and result.contains(was.territories[id].name)
  }

  changed = "new lines for: {was.names(rewrite.changed)}"
  removed = "removed: {was.names(rewrite.removed)}"
  match (rewrite.changed.is_empty(), rewrite.removed.is_empty()) {
    (true, true) => "no line needs to change"
    (false, true) => changed
    (true, false) => removed
    (false, false) => "{changed}; {removed}"
  }
}

// Any warnings, what changes would say of the two texts, and a last line about the file.
pub fn Plan.message(self, named: [Place], list: PlainListing?, is_saved: Bool) -> Text {
  report = report_changes(@files, list)
  reminder = if is_saved { "" } else { " (not saved without --write)" }
  "{london.warnings(named)}{report.rows}{report.summary}\n{@edits}{reminder}"
}
