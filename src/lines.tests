fn line_of(typed: Str) -> Line { split(typed) else panic("not a territory's line") }

test "a line's pieces join up as they were typed" {
  space = each("", " \t", "\u{a0} ", "\r\u{2003}")
  typed = each("_A_:_LS1,_M_", "_LS1_#_a: b #", "A:_", "A:_#_").replace("_", space) + "\r\n"
  expect line_of(typed).text() == typed
}

fn relisted(typed: Str, list: Str) -> Text { line_of(typed).with_list(list).text() }

test relisted {
  "A :\tls1  # x\n", "M"       => "A :\tM  # x\n"
  "A:ls1", "M"                 => "A:M"
  "A: \u{a0}ls1\u{a0} \n", "M" => "A: M \n"
  "A:  ls1 # x", ""            => "A: # x"
  "A:\r\u{a0}\n", "M"          => "A: M\r\u{a0}\n"
}

test "a name goes after the indent, which an emptied line has lost" {
  line = line_of(" \u{a0}m3,m2 # x")
  expect line.with_name("A").text() == " \u{a0}A: m3,m2 # x"
  expect line.with_list("M").with_name("A").text() == " A: M # x"
  expect line.with_list("").with_name("A").text() == "A: # x"
}
