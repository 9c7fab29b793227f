import ./spelling

fn served_by(text: Str, postcode: Str) -> Text {
  file = parse(text)
  file.names(file.network.servers(spelling.parse_place(postcode) else panic("not a place")))
}

test "names, comments, blank lines and a spreadsheet's line endings" {
  text = "\u{feff}Café Row : LS1-6 # was: LS7\r\n\r\n# Old: LS8\r\nNorth: LS6\r\nEmpty:"
  expect parse(text).territories.map(territory => territory.name) == ["Café Row", "North", "Empty"]
  expect served_by(text, "LS6 1AA") == "Café Row, North"
  expect served_by(text, each("LS7 1AA", "LS8 1AA")) == ""
  expect parse(text).find("CAFÉ ROW") == 0
}

test "a line with no name is called by its number" {
  expect served_by("# Leeds\nLS1-6, LS11 5-9, !LS4 2\n", "LS11 5AA") == "line 2"
}

test "a mistake is reported with its line" {
  expect parse("A: LS1\n\na: LS2") fails BadLine {
    line_number: 3,
    reason: "\"a\" is already on line 1",
  }

  expect parse(
    each(": LS1", "A\tB: LS1", "A\u{1b}: LS1", "Leeds LS1", "A: B: LS1", "A: LS6-1")
  ) fails BadLine { line_number: 1, .. }
}
