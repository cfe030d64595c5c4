test "a feature keeps its position when the catalog grows" {
  first = Catalog {}.extended(["hdr", "arc"]) else panic("there's room")
  set = first.set_of(["arc"]) else panic("arc is known")
  second = first.extended(["cec", "arc"]) else panic("there's room")
  expect second.names == ["hdr", "arc", "cec"]
  expect second.names_of(set) == ["arc"]
  expect second.set_of(["arc", "vrr"]) is none
}

test "the catalog holds 64 features, and no more" {
  full = Catalog { names: List.filled_by(64, i => "f{i}") }
  expect full.set_of(["f63", "f0"]).map(set => full.names_of(set)) == ["f0", "f63"]
  expect full.extended(["f5"]) == full
  expect full.extended(["f64"]) is none
}

test "the combos are the subsets of up to two features, smallest first" {
  expect FeatureSet { bits: 0b1011 }.combos().map(combo => combo.bits)
    == [0, 0b1, 0b10, 0b1000, 0b11, 0b1001, 0b1010]
  expect Set.of(FeatureSet { bits: u64.max_value() }.combos()).size == 1 + 64 + 64 * 63 / 2
}
