import ./helpers { place }

fn served_by(text: Str, postcode: Str) -> Text {
  file = parse(text)
  file.names(file.network.servers(place(postcode)))
}

test "names, comments, blank lines and a spreadsheet's line endings" {
  text = "\u{feff}Café Row : LS1-6 # was: LS7\r\n\r\n# Old: LS8\r\nNorth: LS6\r\nEmpty:"
  expect parse(text).territories.map(territory => territory.name) == ["Café Row", "North", "Empty"]
  expect served_by(text, "LS6 1AA") == "Café Row, North"
  expect served_by(text, each("LS7 1AA", "LS8 1AA")) == ""
  expect parse(text).find("CAFÉ ROW") == 0
}

test "a comment starts at the first #, and a no-break space is blank" {
  text = "A: LS1 # , LS2 # old\n\u{a0}\n# B: LS2 # old"
  expect parse(text).territories.size == 1
  expect served_by(text, "LS2 1AA") == ""
}

test "a line with no name is called by its number" {
  expect served_by("# Leeds\nLS1-6, LS11 5-9, !LS4 2\n", "LS11 5AA") == "line 2"
}

test "a mistake is reported with its line" {
  expect parse("A: LS1\n\na: LS2") fails BadLine {
    line_number: 3,
    reason: "\"a\" is already on line 1",
  }

  expect parse(
    each(": LS1", "A\tB: LS1", "A\u{1b}: LS1", "Leeds LS1", "A: B: LS1", "A: LS6-1")
  ) fails BadLine { line_number: 1, .. }
}

test "two lines with only a carriage return between them don't make one place" {
  expect parse("LS11\rBD\r") fails BadLine { line_number: 1, .. }
}

test "what an editor may show as two lines is never read as one" {
  line_break = each("\r\u{b}\u{c}\u{85}\u{2028}\u{2029}".char_list())
  first = each("A:", "A: N", "LS11", "A: LS1,", "A: LS # the rest", "# Leeds")
  second = each("E1", "BD", "B: LS1")
  expect parse("Z: M1\n{first}{line_break}{second}\n") fails BadLine { line_number: 2, .. }
}
