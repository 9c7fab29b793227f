import ./entries { Entry }
import ./helpers { places_in }

fn rest(whole: Str, named: Str) -> Text {
  left = Outline(places_in(named)).rest_of(places_in(whole)[0])
  entries.format_entries(left.map(place => Entry { sign: :claimed, place }))
}

test rest {
  "LS", ""                  => "LS"
  "LS", "LS"                => ""
  "LS1", "LS10, L1 1"       => "LS1"
  "LS4", "LS4 0-9"          => ""
  "LS4", "LS4 2, LS4 2AB"   => "LS4 0-1, LS4 3-9"
  "LS4", "LS4 0-7, LS4 9AB" => "LS4 8, LS4 9AA, LS4 9AC-ZZ"
  "LS4 1", "LS4 1AA-ZZ"     => ""
}

test "an area has lettered districts as well as numbered ones" {
  lettered = List.filled_by(10, number => "E{number}A-Z").join(", ")
  expect rest("E", "E0-99") == lettered
  expect rest("E", lettered) == "E0-99"
  expect places_in("E")[0].children().size == 340
}
