// Addresses whose postcode could be misread, and so send a parcel to the wrong territory.
import server/scenarios { CommandResult, run_command, write_file }
import /src/main { expect_findings, leeds, refused, with_tool }

// If a district's digits were split or mistyped, its parcels would go to some other territory here.
const alike_districts = "Central: LS1-6\nSouth: LS10-11\nManchester: M\n"
const districts_in_area = "South: LS10-11\nOuter: LS\n"

// One of these areas ends in another, and the last is where parcels are sent from.
const whole_areas = "East: E\nSouth: SE\nLeeds: LS\nManchester: M\n"

// What check says of a list whose only line is unclear.
fn only_unclear(row: Str) -> CommandResult {
  stderr = "0 postcodes: 0 served, 0 conflicts, 0 gaps; 1 line with no clear postcode\n"
  CommandResult { exit_code: 1, stdout: "{row}\n", stderr }
}

test "a postcode with words after it isn't passed over for another" with scenarios {
  with_tool(() => {
    address = "2 Mill St, Leeds LS7 1AA West Yorkshire (return to LS1 4AP)"
    expect_findings(leeds, [(address, "ambiguous\tLS7 1AA, LS1 4AP\t-")])
    expect run_command("check leeds", input: "LS9 1AA or LS1 1AA")
      == only_unclear("ambiguous\tLS9 1AA, LS1 1AA\t-\tline 1: LS9 1AA or LS1 1AA")
  })
}

test "a postcode with two countries after it only casts doubt on another" with scenarios {
  with_tool(() => expect_findings(whole_areas, [
    ("LS1 4AP England UK", "unreadable\t-\t-"),
    ("LS1 4AP England UK, M1 1AA", "ambiguous\tLS1 4AP, M1 1AA\t-"),
  ]))
}

test "an address in LS11 isn't sent to LS1" with scenarios {
  with_tool(() => {
    expect_findings(alike_districts, [
      ("Leeds LS11 WY", "unreadable\t-\t-"),
      ("Services, M62 EB", "unreadable\t-\t-"),
      ("LS14 AP", "unreadable\t-\t-"),
      ("ls 10 ab, UK", "unreadable\t-\t-"),
      ("LS14AP", "served\tLS1 4AP\tCentral"),
      ("Leeds LS115 AB", "served\tLS11 5AB\tSouth"),
      ("LS1 15AB", "served\tLS11 5AB\tSouth"),
      ("LS11 5 AB", "served\tLS11 5AB\tSouth"),
      ("LS14 AP, LS1 4AP", "served\tLS1 4AP\tCentral"),
      ("LS14 AP (return to LS11 5AB)", "ambiguous\tLS1 4AP, LS11 5AB\t-"),
    ])

    expect run_command("check file", input: "Leeds LS11 WY")
      == only_unclear("unreadable\t-\t-\tline 1: Leeds LS11 WY")
  })
}

test "an initial isn't joined to the postcode after it" with scenarios {
  with_tool(() => expect_findings(whole_areas, [
    ("Smith, S E1 6AN", "ambiguous\tE1 6AN, SE1 6AN\t-"),
    ("Smith (s e16an)", "ambiguous\tE1 6AN, SE1 6AN\t-"),
    ("Block E N1 9GU", "ambiguous\tN1 9GU, EN1 9GU\t-"),
    ("Smith S, E1 6AN", "served\tE1 6AN\tEast"),
    ("Smith, SE 1 6AN", "served\tSE1 6AN\tSouth"),
    ("L S1 4AP", "served\tLS1 4AP\tLeeds"),
    ("\"L S1 4AP\"", "served\tLS1 4AP\tLeeds"),
  ]))
}

test "a postcode that ends like an ordinal isn't lost to a later Floor or Avenue" with scenarios {
  with_tool(() => expect_findings(whole_areas, [
    ("Leeds LS6 2ND. Floor tiles (return to M1 1AA)", "ambiguous\tLS6 2ND, M1 1AA\t-"),
    ("LS6 4TH|Avenue Road|sender M1 1AA", "ambiguous\tLS6 4TH, M1 1AA\t-"),
    ("LS6 2ND - Floor tiles (return to M1 1AA)", "ambiguous\tLS6 2ND, M1 1AA\t-"),
    ("Unit B2 1st  Floor, Leeds LS1 4AP", "served\tLS1 4AP\tLeeds"),
    ("Unit B2 1st-floor, Leeds LS1 4AP", "served\tLS1 4AP\tLeeds"),
    ("Flat B2 - 2nd door, Leeds LS1 4AP", "ambiguous\tB2 2ND, LS1 4AP\t-"),
    ("LS1-4AP (return to M1 1AA)", "ambiguous\tLS1 4AP, M1 1AA\t-"),
  ]))
}

test "assign can't read an O for a zero, or an I for a one, at a district's end" with scenarios {
  with_tool(() => expect_findings(districts_in_area, [
    ("9 Low Rd, Leeds LS1O 1AA", "unreadable\t-\t-"),
    ("9 Low Rd, Leeds LS10 1AA", "served\tLS10 1AA\tSouth"),
    ("ls1i5ab", "unreadable\t-\t-"),
    ("LS11 5AB", "served\tLS11 5AB\tSouth"),
  ]))
}

test "check reads an I or an O in an area or the final letters, but not a district" with scenarios {
  with_tool(() => {
    write_file("mixed", "Mixed: M20, SO14, OX1, IP1, EC1A-Z\n")
    rows = [
      "unreadable\t-\t-\tline 1: M2O 2AB\n",
      "unreadable\t-\t-\tline 7: EC1O 1AA\n",
      "gap\tMI4 5AB\t-\tline 8: MI4 5AB\n",
    ]
    input = "M2O 2AB\nM20 2AB\nSO14 1AA\nOX1 1AA\nIP1 1IO\nEC1P 1AA\nEC1O 1AA\nMI4 5AB\n"
    expect run_command("check mixed", input: input) == CommandResult {
      exit_code: 1,
      stdout: rows.join(""),
      stderr: "6 postcodes: 5 served, 0 conflicts, 1 gap; 2 lines with no clear postcode\n",
    }
  })
}

test "a mistyped postcode doesn't send a parcel back to its sender" with scenarios {
  with_tool(() => expect_findings(whole_areas, [
    ("LS1O 1AA (return to M1 1AA)", "unreadable\t-\t-"),
    ("LS1 OAP (return to M1 1AA)", "unreadable\t-\t-"),
    ("M1 1AA; Leeds ls1iiaa UK.", "unreadable\t-\t-"),
    ("LS1O 1AA, LS10 1AA", "unreadable\t-\t-"),
    ("LS1O 1AA, LS1 4AP, M1 1AA", "ambiguous\tLS1 4AP, M1 1AA\t-"),
    ("Unit B2 Old Mill, Leeds LS1 4AP", "served\tLS1 4AP\tLeeds"),
    ("Leeds LS1 4AP (9am to 5pm)", "served\tLS1 4AP\tLeeds"),
    ("Leeds LS1 4AP, if no one", "served\tLS1 4AP\tLeeds"),
  ]))
}

test "changes doesn't count a mistyped postcode as its sender's" with scenarios {
  with_tool(() => {
    write_file("old", "Leeds: LS\nManchester: M\n")
    write_file("new", "Leeds: LS, M1\nManchester: M\n")
    expect run_command("changes old new -", input: "LS1 OAP (return to M1 1AA)\nM1 2AB\n")
      == CommandResult {
        exit_code: 1,
        stdout: "served\tM1\tManchester\tLeeds\t1\n",
        stderr: "1 change: 1 of 1 listed postcode; 1 line with no clear postcode\n",
      }
  })
}

test "punctuation is a slip's space or a second postcode's, but not a lone one's" with scenarios {
  with_tool(() => expect_findings(whole_areas, [
    ("LS1O-1AA (return to M1 1AA)", "unreadable\t-\t-"),
    ("Flat B2 - Old, Leeds LS1 4AP", "unreadable\t-\t-"),
    ("to:LS1O 1AA, M1 1AA", "unreadable\t-\t-"),
    ("LS1-4AP", "unreadable\t-\t-"),
  ]))
}

test "an accented letter is a second postcode's space, but not a slip's" with scenarios {
  with_tool(() => expect_findings(whole_areas, [
    ("Unit B2 Éire, Leeds LS1 4AP", "served\tLS1 4AP\tLeeds"),
    ("Unit B2 É1RE, Leeds LS1 4AP", "ambiguous\tB2 1RE, LS1 4AP\t-"),
    ("Café LS1O 1AA, Leeds LS1 4AP", "unreadable\t-\t-"),
    ("CaféLS1O1AA, Leeds LS1 4AP", "unreadable\t-\t-"),
  ]))
}

test "a carriage return with no line feed hides neither a gap nor a territory" with scenarios {
  with_tool(() => {
    expect run_command("check leeds", input: "LS9 1AA\rLS1 1AA")
      == only_unclear("ambiguous\tLS9 1AA, LS1 1AA\t-\tline 1: LS9 1AA\u{fffd}LS1 1AA")

    write_file("old", "Outer: LS # the rest\rCentral: LS1\r")
    expect run_command("assign old list")
      == refused("old:1: a line has to end in a line feed, and not just a carriage return")
  })
}
