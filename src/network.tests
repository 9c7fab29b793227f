import ./entries
import ./helpers { place, places_in }

// `lines` has the entries of each territory, with a "|" between territories.
fn network_of(lines: Str) -> Network {
  var network = Network()
  for territory, line in lines.split('|').list() {
    for entry in entries.parse_entries(line) { network.add(territory, entry) }
  }

  network
}

fn servers_of(lines: Str, postcode: Str) -> List<TerritoryId> {
  network_of(lines).servers(place(postcode)).keys().sorted()
}

test "the spec's line" {
  line = "LS1-6, LS11 5-9, !LS4 2"
  for served in ["LS1 4AP", "LS6 9ZZ", "LS4 1AA", "LS11 5AA"] {
    expect servers_of(line, served) == [0]
  }

  for gap in ["LS10 1AA", "LS7 1AA", "LS4 2AA", "LS11 4ZZ", "L1 1AA"] {
    expect servers_of(line, gap).is_empty()
  }
}

test "the most specific entry wins" {
  lines = "LS4 2 | LS | LS4 2AB | LS4"
  expect servers_of(lines, "LS4 2AB") == [2]
  expect servers_of(lines, "LS4 2AA") == [0]
  expect servers_of(lines, "LS4 1AB") == [3]
  expect servers_of(lines, "LS42 1AB") == [1]
}

test "equal claims conflict, and a range is as specific as its members" {
  expect servers_of("LS1-6 | LS4 | LS | LS3-4", "LS4 1AA") == [0, 1, 3]
  expect servers_of("LS4 | LS4 | LS4 1", "LS4 1AA") == [2]
  expect servers_of("LS1-6, LS4", "LS4 1AA") == [0]
}

test "an exception withdraws only its own line's claim" {
  expect servers_of("LS4, !LS4 2 | LS", "LS4 2AA") == [1]
  expect servers_of("LS4, !LS4 2 | LS4", "LS4 2AA") == [1]
}

test "an exception beats an equal claim on its line, but not a narrower one" {
  expect servers_of(each("LS1-6, !LS4", "!LS4, LS1-6"), "LS4 1AA").is_empty()
  expect servers_of("LS, !LS4, LS4 1", "LS4 1AA") == [0]
}

test "a transfer takes all that it names, even from a gap, a conflict or a narrower entry" {
  before = network_of("LS1-6, !LS4 2 | LS4 5, LS4 6AB, LS40 | LS4 5, LS6")
  network = before.reassigned([place("LS4")], 3)
  for moved in ["LS4 1AA", "LS4 2AA", "LS4 5AA", "LS4 6AB"] {
    expect network.servers(place(moved)).keys() == [3]
  }

  expect network.servers(place("LS40 1AA")).keys() == [1]
  expect network.servers(place("LS6 1AA")).keys() == [0, 2]
}

test "a district's last sector makes it whole" {
  expect network_of("LS3-4, !LS4 0-8 | LS4 0-8").reassigned(places_in("LS4 9"), 1)
    == network_of("LS3 | LS4")
}

test "a territory that has lost every sector loses the district" {
  expect network_of("LS3-4, !LS4 0-8 | LS4 0-8").reassigned(places_in("LS4 9"), 2)
    == network_of("LS3 | LS4 0-8 | LS4 9")
  expect network_of("LS, !LS4 0-8 | LS4 0-8").reassigned(places_in("LS4 9"), 2)
    == network_of("LS, !LS4 | LS4 0-8 | LS4 9")
}

test "merging sectors doesn't swallow a rival's postcode, or a gap" {
  expect network_of("LS4 0-8 | LS4 1AB").reassigned(places_in("LS4 9"), 0)
    == network_of("LS4 0-9 | LS4 1AB")
  expect network_of("LS4 0-8, !LS4 1AB").reassigned(places_in("LS4 9"), 0)
    == network_of("LS4 0-9, !LS4 1AB")
}

test "one network's entries are found in another under other ids" {
  network = network_of("LS1 | | LS2, !LS2 1")
  ids: List<TerritoryId?> = [1, none, 0]
  expect network.is_within(network_of("LS2, !LS2 1, M | LS1"), ids)

  wrong = each("LS2 | LS1", "LS2, LS2 1 | LS1", "LS1 | LS2, !LS2 1", "LS1 | | LS2, !LS2 1")
  expect not network.is_within(network_of(wrong), ids)
  expect not network.is_within(network, [0, 1, none])
}
