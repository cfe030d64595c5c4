import ./devices { Abilities, Device }
import ./features { Catalog }
import ./fixtures { couple_of, either_role, failing, passing }
import ./results { Result }

fn save(edit state: State, source: Device, sink: Device, finished: Result) {
  number = TestNumber(Int(state.last_test) + 1)
  expect state.record(couple_of(source, sink), Result { ..finished, number })
}

// The tv's hdr is broken. `names` has the makers of the tv, the box and the player, and then the
// last two devices' names and firmware.
fn sample_event(names: [Name; 7]) -> State {
  var state = State.new()
  state.catalog = Catalog { names: ["hdr", "arc"] }
  player = state.register(names[2], names[4], names[6], either_role(0b11))
  box = state.register(names[1], names[3], names[5], either_role(0b11))
  tv = state.register(names[0], "tv", "1.0", Abilities { ..either_role(0b11), roles: [:sink] })
  save(edit state, box, tv, failing(0b11))
  save(edit state, box, player, passing(0b11))
  save(edit state, player, tv, passing(0b10))
  save(edit state, box, tv, failing(0b01))
  state
}

const usual_names: [Name; 7] = ["acme", "bolt", "core", "box", "player", "2.0", "3.0"]

test "a report shows a maker's coverage, pairings and findings" {
  expect lines_for(sample_event(usual_names), "acme") == [
    "DEVICE tv 1.0 sink hdr,arc",
    "COVERAGE tv/sink features=2 features_tried=2 features_passed=1 pairs=1 pairs_tried=1 pairs_passed=0",
    "PAIRING peer#1/source tv/sink passed=0 failed=2",
    "PAIRING peer#2/source tv/sink passed=1 failed=0",
    "FINDING isolated tv/sink/hdr failures=2 tests=1,4",
  ]
}

test "a partner's fault is reported under an alias, and only to those who met it" {
  state = sample_event(usual_names)
  expect lines_for(state, "bolt").last() == "FINDING isolated peer#1/sink/hdr failures=2 tests=1,4"
  expect lines_for(state, "core").filter(line => line.contains("peer#")) == [
    "PAIRING peer#1/source player/sink passed=1 failed=0",
    "PAIRING player/source peer#2/sink passed=1 failed=0",
  ]
  expect lines_for(state, "newcomer") == []
}

test "a report is the same whatever the other makers and their devices are called" {
  renamed: [Name; 7] = ["acme", "zeta", "able", "tv", "a", "1.0", "x"]
  expect lines_for(sample_event(renamed), "acme") == lines_for(sample_event(usual_names), "acme")
}

test "a partner's new firmware takes its results out of the report, but keeps its alias" {
  var state = sample_event(usual_names)
  box = state.register("bolt", "box", "2.1", either_role(0b11))
  expect lines_for(state, "acme")[1..] == [
    "COVERAGE tv/sink features=2 features_tried=1 features_passed=1 pairs=1 pairs_tried=0 pairs_passed=0",
    "PAIRING peer#2/source tv/sink passed=1 failed=0",
  ]

  save(edit state, box, state.device(DeviceId(3)), failing(0))
  expect lines_for(state, "acme").last() == "FINDING isolated peer#1/source/- failures=1 tests=5"
}
