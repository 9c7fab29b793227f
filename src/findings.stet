// Looks up an address, and makes the row that assign or check prints for it.
import printf
import ./addresses
import ./network { TerritoryId }
import ./places { Postcode }
import ./territories { TerritoryFile }

pub type Status = served | conflict | gap | unreadable | ambiguous

// The first three columns of a row.
pub type Finding {
  pub readonly status: Status,
  pub readonly postcodes: List<Postcode>,
  pub readonly servers: Set<TerritoryId>,
}
  // Only an address with exactly one reading is ever called served, a conflict or a gap.
  claim (@status is :unreadable) == (@postcodes.size == 0)
  claim (@status is :ambiguous) == (@postcodes.size > 1)

pub spec fn has_one_server(file: TerritoryFile, postcode: Postcode) -> Bool {
  any territory: TerritoryId { file.network.serves_alone(territory, :unit(postcode)) }
}

proof fn size_is_one(servers: Set<TerritoryId>) {
  claim (servers.size == 1) == any only in servers {
    every who: TerritoryId { servers.has(who) == (who == only) }
  }
}

pub table status_of(server_count: Int) -> Status {
  0    => :gap
  1    => :served
  else => :conflict
}

pub fn look_up(file: TerritoryFile, postcode: Postcode) -> Finding {
  claim result.postcodes == [postcode]
  claim every territory: TerritoryId {
    result.servers.has(territory) == file.network.serves(territory, :unit(postcode))
  }

  claim (result.status is :gap) == (result.servers.size == 0)
  claim (result.status is :served) == (result.servers.size == 1)
  claim (result.status is :conflict) == (result.servers.size > 1)
  claim (result.status is :served) == has_one_server(file, postcode)

  servers = file.network.servers(:unit(postcode))
  proof size_is_one(servers)
  Finding { status: status_of(servers.size), postcodes: [postcode], servers }
}

pub fn assign(file: TerritoryFile, address: Str) -> Finding {
  // No reading is dropped in favor of another.
  claim result.postcodes == addresses.readings(address)
  claim every territory: TerritoryId {
    result.servers.has(territory)
      == (result.postcodes is [postcode] and file.network.serves(territory, :unit(postcode)))
  }

  // A parcel is sent on just when there's one territory that it could go to.
  claim (result.status is :served)
    == (result.postcodes is [postcode] and has_one_server(file, postcode))
  claim (result.status is :gap) == (result.postcodes.size == 1 and result.servers.size == 0)
  claim (result.status is :conflict) == (result.servers.size > 1)

  postcodes = addresses.readings(address)
  match postcodes {
    [] => Finding { status: :unreadable, postcodes, servers: Set() }
    [postcode] => look_up(file, postcode)
    else => Finding { status: :ambiguous, postcodes, servers: Set() }
  }
}

// An empty column is shown as a dash.
pub fn cell(text: Str) -> Str {
  if text.is_empty() { "-" } else { text }
}

pub fn Finding.row(self, file: TerritoryFile, detail: Str) -> Text {
  postcodes = @postcodes.map(postcode => postcode.text()).join(", ")
  names = file.names(@servers)
  shown = printf.replace_control_chars(detail.replace("\t", " "))
  "{@status.name}\t{cell(postcodes)}\t{cell(names)}\t{shown}\n"
}

// However it's written, a postcode always has the same status.
pub proof fn a_repeat_says_nothing_new(file: TerritoryFile, address: Str, other: Str) {
  claim if assign(file, address).postcodes == assign(file, other).postcodes {
    assign(file, address).status == assign(file, other).status
  }
}
