import ./features { FeatureSet }

fn either_role(bits: u64) -> Abilities {
  Abilities { roles: [:source, :sink], features: FeatureSet { bits } }
}

test "a device is known by its maker and its name" {
  var state = State.new()
  tv = state.register("acme", "tv", "1.0", either_role(1))
  expect state.register("acme", "tv", "1.0", either_role(1)) == tv

  sibling = state.register("acme", "box", "1.0", either_role(1))
  namesake = state.register("bolt", "tv", "1.0", either_role(1))
  expect sibling.maker == tv.maker and sibling.id != tv.id
  expect namesake.maker != tv.maker and namesake.id != tv.id
}

test "abilities change only with the firmware" {
  var state = State.new()
  tv = state.register("acme", "tv", "1.0", either_role(1))
  expect state.register("acme", "tv", "1.0", either_role(3)) fails :same_firmware
  expect state.register("acme", "tv", "1.1", either_role(3))
    == Device { ..tv, build: 2, abilities: either_role(3) }
}

test "a maker's quota stops only its own new devices" {
  var state = State.new()
  for i in 0..64 { _ = state.register("acme", "tv{i}", "1.0", either_role(0)) }
  expect state.register("acme", "extra", "1.0", either_role(0)) fails :too_many_devices
  expect state.register("acme", "tv0", "1.1", either_role(0)).build == 2
  expect state.register("bolt", "extra", "1.0", either_role(0)).build == 1
}
