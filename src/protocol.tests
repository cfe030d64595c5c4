const catalog = Catalog { names: ["hdr", "arc"] }

test "a device has just the roles and features that its line lists" {
  (role_list, is_source, is_sink) =
    each(("source", true, false), ("sink", false, true), ("source,sink", true, true))
  (features, bits) = each(("-", 0b00), ("hdr", 0b01), ("arc", 0b10), ("hdr,arc", 0b11))
  request = parse("DEVICE tv 1.0 {role_list} {features}", catalog)
  :device(name, firmware, abilities) = request else panic("the line dials in a device")
  expect name == "tv" and firmware == "1.0" and Int(abilities.features.bits) == bits
  expect abilities.roles.has(:source) == is_source and abilities.roles.has(:sink) == is_sink
}

test "the order of roles and features doesn't matter" {
  expect parse("DEVICE tv 1.0 sink,source arc,hdr,arc", catalog)
    == parse("DEVICE tv 1.0 source,sink hdr,arc", catalog)
}

test "a malformed line is refused" {
  line = each(
    "",
    "login x",
    "LOGIN",
    "DEVICE tv 1.0 sink",
    "DEVICE tv 1.0 - hdr",
    "DEVICE tv 1.0 hub hdr",
    "READY now",
    "READY retest 6",
    "RETEST",
    "RETEST six",
    "RETEST -6",
    "RETEST 6 7",
    "VERDICT 1 maybe",
    "VERDICT -1 pass",
    "VERDICT 99999999999999999999 pass",
    "SEND 1",
    "SEND x hello",
    "SEND 1 hello\rEND 1 passed",
    "SEND 1 café",
    "DEVICE t:v 1.0 sink hdr",
  )
  expect parse(line, catalog) fails :bad_request
}

test "a feature has to be one of the event's" {
  features = each("vrr", "hdr,", "-,hdr")
  expect parse("DEVICE tv 1.0 sink {features}", catalog) fails :unknown_feature
}

test "no line makes the parser panic" (line: List<u8>) {
  _ = parse(line, catalog) catch _ {}
}
