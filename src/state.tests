import ./features { FeatureSet }
import ./fixtures { couple_of, either_role, failing, passing }

test "a device is known by its maker and its name" {
  var state = State.new()
  tv = state.register("acme", "tv", "1.0", either_role(1))
  expect state.register("acme", "tv", "1.0", either_role(1)) == tv

  sibling = state.register("acme", "box", "1.0", either_role(1))
  namesake = state.register("bolt", "tv", "1.0", either_role(1))
  expect sibling.maker == tv.maker and sibling.id != tv.id
  expect namesake.maker != tv.maker and namesake.id != tv.id
}

test "abilities change only with the firmware" {
  var state = State.new()
  tv = state.register("acme", "tv", "1.0", either_role(1))
  expect state.register("acme", "tv", "1.0", either_role(3)) fails :same_firmware
  expect state.register("acme", "tv", "1.1", either_role(3))
    == Device { ..tv, build: 2, abilities: either_role(3) }
}

test "a maker's quota stops only its own new devices" {
  var state = State.new()
  for i in 0..64 { _ = state.register("acme", "tv{i}", "1.0", either_role(0)) }
  expect state.register("acme", "extra", "1.0", either_role(0)) fails :too_many_devices
  expect state.register("acme", "tv0", "1.1", either_role(0)).build == 2
  expect state.register("bolt", "extra", "1.0", either_role(0)).build == 1
}

// Three devices from different makers, with one result in each of their six pairings.
fn event_of_three() -> (State, List<Device>) {
  var state = State.new()
  all = ["acme", "bolt", "core"].map(maker => state.register(maker, "tv", "1.0", either_role(3)))
  for source in all {
    for sink in all {
      if source != sink { expect state.record(couple_of(source, sink), passing(1)) }
    }
  }

  (state, all)
}

test "new firmware clears that device's results in both roles, and no others" {
  var (state, all) = event_of_three()
  _ = state.register("bolt", "tv", "1.0", either_role(3))
  expect state.histories.size() == 6

  _ = state.register("bolt", "tv", "2.0", either_role(3))
  kept = [couple_of(all[0], all[2]).pairing(), couple_of(all[2], all[0]).pairing()]
  expect state.histories.all().keys() == kept
  expect kept.all(pairing => state.results(pairing) == [passing(1)])
}

test "a result from earlier firmware isn't saved, even if that version is back" {
  var (state, all) = event_of_three()
  for firmware in ["2.0", "1.0"] {
    _ = state.register("bolt", "tv", firmware, either_role(3))
    expect not state.record(couple_of(all[0], all[1]), passing(2))
    expect not state.record(couple_of(all[1], all[0]), failing(2))
    expect state.histories.size() == 2
  }
}

test "an earlier version is kept only if a retest's failure was on it" {
  var (state, all) = event_of_three()
  expect state.record(couple_of(all[0], all[1]), failing(2))
  for firmware in ["2.0", "3.0", "4.0"] {
    _ = state.register("bolt", "tv", firmware, either_role(3))
  }

  expect state.registrations_of(all[1].maker)[0].1.past
    == [PastFirmware { build: 1, version: "1.0" }]

  _ = state.register("bolt", "tv", "5.0", either_role(1))  // This removes the retest.
  expect state.registrations_of(all[1].maker)[0].1.past == []
}

// Returns whether the store's rules allow this edit to `event_of_three`.
fn is_allowed(make_edit: fn(edit State, Pairing)) -> Bool {
  (before, all) = event_of_three()
  var after = copy before, tx = saved_state.fake_tx("", Moment.epoch())
  make_edit(edit after, couple_of(all[0], all[1]).pairing())
  saved_state.run_rules(before, after, edit tx)
  tx.broken_rule is none
}

fn State.set_results(edit self, pairing: Pairing, results: List<Result>) {
  @histories.put(pairing, History { results })
}

test "the store refuses a result that no allowed test could give" {
  expect is_allowed((state, pairing) => state.set_results(pairing, [passing(1), failing(2)]))
  expect not is_allowed((state, pairing) => state.set_results(pairing, [passing(1), failing(4)]))
  expect not is_allowed((state, pairing) => {
    state.set_results(Pairing { ..pairing, sink: pairing.source }, [passing(1)])
  })
}

test "the store refuses to lose a result without new firmware" {
  expect is_allowed((state, pairing) => {
    _ = state.install_firmware(pairing.sink, either_role(0))
  })

  expect not is_allowed(
    (state, pairing) => clear_results(edit state.histories, edit state.side_tallies, pairing.sink)
  )
  expect not is_allowed((state, pairing) => state.set_results(pairing, [failing(1)]))
}

type Company = acme | bolt | core
type Bits = u64 where it < 8

type Step =
  | finish(source: Company, sink: Company, bits: Bits, has_passed: Bool)
  | reflash(Company)
  | restart

test "the tallies always match a plain list of the current results" (steps: List<Step>) {
  var state = State.new(), model = List<(Side, Side, Result)>()
  var all = Company.all.map(maker => state.register(maker.name, "tv", "first", either_role(7)))
  for version, step in steps {
    match step {
      :finish(source, sink, bits, has_passed) => {
        couple = Couple.of(all[Int(source)], all[Int(sink)]) else continue
        finished = if has_passed { passing(bits) } else { failing(bits) }
        expect state.record(couple, finished)
        model.push(
          (
            Side { device: couple.source.id, role: :source },
            Side { device: couple.sink.id, role: :sink },
            finished,
          )
        )
      }
      :reflash(maker) => {
        device = state.register(maker.name, "tv", "v{version}", either_role(7))
        all[Int(maker)] = device
        model.retain(((source, sink, _)) => source.device != device.id and sink.device != device.id)
      }
      :restart => state.recount()
    }
  }

  for side in all.flat_map(device => devices.Role.all.map(role => Side {
    device: device.id,
    role,
  })) {
    rows = model.filter(((source, sink, _)) => side == source or side == sink)
    own = rows.map(row => row.2)
    for bits in u64(0)..7 {
      with_combo = own.filter(each => (each.features.bits & bits) == bits)
      expect state.tallies(side).get(FeatureSet { bits }) == tallies.Tally {
        passed: with_combo.count(each => each.sink_verdict is :passed),
        failed: with_combo.count(each => each.sink_verdict is :failed),
        failed_alone: Set.of(
          rows.filter(row => row.2 == failing(bits)).map(row => (row.0, row.1))
        ).size,
      }
    }
  }
}
