// Each file has a "|" between its lines, and so does the result between its changes.
fn changes_of(was: Str, now: Str) -> Text {
  files =
    Comparison(territories.parse(was.replace("|", "\n")), territories.parse(now.replace("|", "\n")))

  shown = files.changes().map(change => {
    before = files.was.names(Set.of(change.way.before))
    after = files.now.names(Set.of(change.way.after))
    "{entries.format_entries(change.entries)} ({before}>{after})"
  })

  shown.join(" | ")
}

test "reordering, respelling and a name's case are no change" {
  expect changes_of("A: LS1-3 | Été: LS3", "ÉTÉ: LS3 | a: LS1-4, !LS4 | C:") == ""
  expect changes_of("A: LS1", "A: LS1 0-8, LS1 9AA-ZZ, !M") == ""
  expect changes_of("", "") == ""
}

test "a different name is a different territory, even on the same line" {
  expect changes_of("A: LS1", "B: LS1") == "LS1 (A>B)"
  expect changes_of("A: LS1 | B: LS2", "B: LS1 | A: LS2") == "LS1 (A>B) | LS2 (B>A)"
  expect changes_of("LS1", "| LS1") == "LS1 (line 1>line 2)"
  expect changes_of("LS1", "| Line 1: LS1") == ""
}

test "the places are the widest whole ones" {
  expect changes_of("", "A: LS1 0-8, LS1 9AA-ZZ") == "LS1 (>A)"
  expect changes_of("A: LS4, !LS4 2", "") == "LS4 0-1, LS4 3-9 (A>)"
  expect changes_of("A: LS4 2, !LS4 2AB", "") == "LS4 2AA, LS4 2AC-ZZ (A>)"
}

test "a change that the whole-area entries make is the area, less where it didn't happen" {
  expect changes_of("A: LS, M1", "B: LS, M1 | A: LS1 0-9, LS2 1AB")
    == "LS, M1, !LS1, !LS2 1AB (A>B)"
  expect changes_of("A: LS", "B: LS, LS4 2 | C: LS4")
    == "LS, !LS4 0-1, !LS4 3-9 (A>B) | LS4 0-1, LS4 3-9 (A>C)"
  expect changes_of("A: LS", "B: LS, !LS, LS1") == "LS, !LS1 (A>) | LS1 (A>B)"
}

test "all of an area's possible districts are the area" {
  districts = "E0-99, " + List.filled_by(10, number => "E{number}A-Z").join(", ")
  expect changes_of("", "A: E0-99") == "E0-99 (>A)"
  expect changes_of("", "A: {districts}") == "E (>A)"
  expect changes_of("A: E", "A: {districts}") == ""
  expect changes_of("A: E, M", "B: E, M | C: {districts}") == "E (A>C) | M (A>B)"
}

test "changes are in the order of their first places" {
  expect changes_of("", "A: LS10, M | B: LS2 | C: LS3, LS1A | D: LS4, LS1 1 | E: L9 | F: LS")
    == "L9 (>E) | LS, !LS1 1, !LS1A, !LS2-4, !LS10 (>F) | LS1 1, LS4 (>D) | LS1A, LS3 (>C)"
      + " | LS2 (>B) | LS10, M (>A)"
}
