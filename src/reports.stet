// The rows that the commands print. Their columns are separated by tabs.
import printf
import ./addresses
import ./network { TerritoryId }
import ./places { Postcode }
import ./territories { TerritoryFile }

pub type Status = served | conflict | gap | unreadable | ambiguous

// The first three columns of a row.
pub data Finding { status: Status, postcodes: List<Postcode>, servers: Set<TerritoryId> }

pub fn look_up(file: TerritoryFile, postcode: Postcode) -> Finding {
  claim result.postcodes == [postcode]
  claim every territory: TerritoryId {
    result.servers.has(territory) == file.network.serves(territory, :unit(postcode))
  }

  claim (result.status is :gap) == (result.servers.size == 0)
  claim (result.status is :served) == (result.servers.size == 1)
  claim (result.status is :conflict) == (result.servers.size > 1)

  servers = file.network.servers(:unit(postcode))
  status: Status = match servers.size {
    0 => :gap
    1 => :served
    else => :conflict
  }

  Finding { status, postcodes: [postcode], servers }
}

pub fn assign(file: TerritoryFile, address: Str) -> Finding {
  postcodes = addresses.readings(address)
  match postcodes {
    [] => Finding { status: :unreadable, postcodes, servers: Set() }
    [postcode] => look_up(file, postcode)
    else => Finding { status: :ambiguous, postcodes, servers: Set() }
  }
}

fn cell(text: Str) -> Str {
  if text.is_empty() { "-" } else { text }
}

pub fn Finding.row(self, file: TerritoryFile, detail: Str) -> Text {
  postcodes = @postcodes.map(postcode => postcode.text()).join(", ")
  names = file.names(@servers)
  shown = printf.replace_control_chars(detail.replace("\t", " "))
  "{@status.name}\t{cell(postcodes)}\t{cell(names)}\t{shown}\n"
}
