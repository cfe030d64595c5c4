test "a feature keeps its position when the catalog grows" {
  first = Catalog {}.extended(["hdr", "arc"]) else panic("there's room")
  set = first.set_of(["arc"]) else panic("arc is known")
  second = first.extended(["cec", "arc"]) else panic("there's room")
  expect second.names == ["hdr", "arc", "cec"]
  expect second.names_of(set) == ["arc"]
  expect second.set_of(["arc", "vrr"]) is none
}

test "the catalog holds 64 features, and no more" {
  full = Catalog { names: List.filled_by(64, i => "f{i}") }
  expect full.set_of(["f63", "f0"]).map(set => full.names_of(set)) == ["f0", "f63"]
  expect full.extended(["f5"]) == full
  expect full.extended(["f64"]) is none
}
