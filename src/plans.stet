// A transfer's last line.
import ./territories { Rewrite, TerritoryFile }

// A transfer's last message. `file` is the one that was rewritten.
pub fn rewrite_summary(file: TerritoryFile, rewrite: Rewrite) -> Text {
  claim if not rewrite.removed.is_empty() {
    result.ends_with("removed: {file.names(rewrite.removed)}")
  }

  claim every id in rewrite.removed {
    id < file.territories.size and result.contains(file.territories[id].name)
  }

  changed = "new lines for: {file.names(rewrite.changed)}"
  removed = "removed: {file.names(rewrite.removed)}"
  match (rewrite.changed.is_empty(), rewrite.removed.is_empty()) {
    (true, true) => "no line needs to change"
    (false, true) => changed
    (true, false) => removed
    (false, false) => "{changed}; {removed}"
  }
}
