// Parses a line into a request. README.md lists the commands.
import ./devices { Abilities, Name, Role }
import ./features { Catalog }
import ./refusal { Refusal }

pub type Request = login(token: Text) | device(name: Name, firmware: Name, abilities: Abilities)

pub fn parse(line: [u8], catalog: Catalog) -> Request fails Refusal {
  text = line.utf8() else fail Refusal.bad_request
  match text.words().list() {
    ["LOGIN", token] => :login(token)
    ["DEVICE", name, firmware, roles, features] => :device(
      parse_name(name),
      parse_name(firmware),
      Abilities {
        roles: parse_roles(roles),
        features: catalog.set_of(split_list(features)) else fail Refusal.unknown_feature,
      },
    )
    else => fail Refusal.bad_request
  }
}

// A list has commas between its items, and is "-" if it has none.
pub fn split_list(word: Str) -> List<Str> {
  if word == "-" { [] } else { word.split(',').list() }
}

fn parse_name(word: Str) -> Name { Name.of(word) else fail Refusal.bad_request }

fn parse_roles(word: Str) -> List<Role> {
  match word {
    "source" => [:source]
    "sink" => [:sink]
    "source,sink" | "sink,source" => [:source, :sink]
    else => fail Refusal.bad_request
  }
}
