import ./helpers { place }

test "a postcode's spacing and case are repaired" {
  typed = each("LS11 5AB", "ls115ab", " LS1 15AB ", "L S 1 1 5 A B", "LS11\t5ab", "LS11\u{a0}5AB")
  expect parse_postcode(typed)?.text() == "LS11 5AB"
}

test "nothing but a space is skipped in a postcode" {
  stray = each("-./_*?'\u{1}é¹０\u{200b}\u{fffd}".char_list())
  at = each(0..=8)
  expect parse_postcode("{"LS11 5AB"[..at]}{stray}{"LS11 5AB"[at..]}") is none
}

test "each shape of British postcode is read" {
  text = each("M1 1AE", "B33 8TH", "CR0 2YR", "DN55 1PT", "W1A 0AX", "EC1A 1BB")
  expect parse_postcode(text.replace(" ", ""))?.text() == text
}

test "what isn't a place is refused" {
  text = each(
    "",
    "1",
    "LSX",
    "LSX1",
    "LS01",
    "LS115",
    "LS11A",
    "LS1 4A",
    "LS1 44",
    "LS1 4APP",
    "LS1 OAP",
    "LSI 4AP",
    "E N",
    "É1",
    "GIR 0AA",
  )
  expect parse_place(text) is none
  expect parse_postcode(text) is none
}

test "a district can end in any letter but I or O" {
  letter = each("ABCDEFGHIJKLMNOPQRSTUVWXYZ".char_list())
  text = "{each("W", "EC")}1{letter}{each("", " 4", " 4AB")}"
  typed = each(text, text.lower_ascii())
  expected: Text? = if letter is 'I' | 'O' { none } else { text }
  expect parse_place(typed)?.text() == expected
}

test "an area and the two final letters can have any letter" {
  letter = each("ABCDEFGHIJKLMNOPQRSTUVWXYZ".char_list())
  text = "{letter}{letter}1 4{letter}{letter}"
  expect parse_postcode(text)?.text() == text
}

test "a space tells a sector from a district" {
  expect place("LS11") is :district(_)
  expect place("ls 11") == place("LS11")
  expect place("ls 1") == place("LS1")
  expect place("LS1 1") is :sector(_)
  expect place(" ls 1  1 ") == place("LS1 1")
}

test "places that only start alike don't match" {
  (wide, inside, outside) = each(
    ("LS1", "LS1 0AA", "LS10 1AA"),
    ("LS1 1", "LS1 1AA", "LS11 1AA"),
    ("L", "L1 1AA", "LS1 1AA"),
    ("E1", "E1 1AA", "E1W 1AA"),
  )
  expect place(wide).contains(place(inside))
  expect not place(wide).contains(place(outside))
  expect not place(inside).contains(place(wide))
}

test "a place reads back as it's written" (written: Place) {
  expect parse_place(written.text()) == written
}

test "a postcode reads back with spaces anywhere" (postcode: Postcode, spaces: [Bool; 7]) {
  var typed = ""
  for at, char in postcode.text().replace(" ", "").char_list() {
    typed.add(if spaces[at] { " {char}" } else { "{char.lower_ascii()}" })
  }

  expect parse_postcode(typed) == postcode
}
