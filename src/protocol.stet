// The lines that clients and the relay exchange. README.md describes them.
import ./devices { Abilities, Name, Role }
import ./features { Catalog, FeatureSet }
import ./refusal { Refusal }
import ./results { TestNumber, Verdict }

pub const max_line_size = 64 << 10

// ## From a client

pub type Request =
  | login(token: Text)
  | device(name: Name, firmware: Name, abilities: Abilities)
  | report
  | retest(failure: TestNumber)
  | ready(asks_for_hold: Bool)
  | send(number: TestNumber, payload: Text)
  | verdict(number: TestNumber, verdict: Verdict)

pub fn parse(line: [u8], catalog: Catalog) -> Request fails Refusal {
  text = line.utf8() else fail Refusal.bad_request
  if text.strip_prefix("SEND ") is some(rest) { return parse_send(rest) }
  match text.words().list() {
    ["LOGIN", token] => :login(token)
    ["DEVICE", name, firmware, roles, features] => :device(
      parse_name(name),
      parse_name(firmware),
      Abilities {
        roles: parse_roles(roles),
        features: catalog.set_of(split_list(features)) else fail Refusal.unknown_feature,
      },
    )
    ["REPORT"] => :report
    ["RETEST", number] => :retest(parse_number(number))
    ["READY"] => :ready(asks_for_hold: false)
    ["READY", "retest"] => :ready(asks_for_hold: true)
    ["VERDICT", number, "pass"] => :verdict(parse_number(number), :passed)
    ["VERDICT", number, "fail"] => :verdict(parse_number(number), :failed)
    else => fail Refusal.bad_request
  }
}

// A list has commas between its items, and is "-" if it has none.
pub fn split_list(word: Str) -> List<Str> {
  if word == "-" { [] } else { word.split(',').list() }
}

// With a control character or a Unicode line break, a payload could pass for a line from the relay.
fn parse_send(rest: Str) -> Request {
  (number, some(payload)) = rest.cut(' ') else fail Refusal.bad_request
  if not payload.bytes.all(byte => byte is ' '..='~') { fail Refusal.bad_request }
  :send(parse_number(number), payload)
}

fn parse_name(word: Str) -> Name { Name.of(word) else fail Refusal.bad_request }

fn parse_number(word: Str) -> TestNumber {
  TestNumber(word.parse_digits(10) else fail Refusal.bad_request)
}

fn parse_roles(word: Str) -> List<Role> {
  match word {
    "source" => [:source]
    "sink" => [:sink]
    "source,sink" | "sink,source" => [:source, :sink]
    else => fail Refusal.bad_request
  }
}

// ## From the relay

pub type Outcome =
  | passed
  | failed
  | void     // The test was cut short, and doesn't count.
  | unsaved  // Saving the result failed, so it may not count.

// What a device is told without having asked. A notice says nothing about who its partner is.
pub type Notice =
  | test(number: TestNumber, role: Role, features: FeatureSet)
  | traffic(number: TestNumber, payload: Text)
  | end(number: TestNumber, outcome: Outcome)
  | replaced

pub fn notice_lines(notices: [Notice], catalog: Catalog) -> Text {
  lines = notices.map(notice => match notice {
    :test(number, role, features) =>
      "TEST {Int(number)} {role.name} {feature_list(features, catalog)}\n"
    :traffic(number, payload) => "DATA {Int(number)} {payload}\n"
    :end(number, outcome) => "END {Int(number)} {outcome.name}\n"
    :replaced => "BYE replaced\n"
  })

  lines.join("")
}

pub fn refusal_line(reason: Refusal) -> Text { "ERR {reason.name}\n" }

pub fn feature_list(features: FeatureSet, catalog: Catalog) -> Text {
  if features.size() == 0 { "-" } else { catalog.names_of(features).join(",") }
}
