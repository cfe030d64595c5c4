import ./couples { Assignment }
import ./devices { Abilities, Device }
import ./features { Catalog }
import ./fixtures { couple_of, either_role, failing, passing }
import ./model { PlainTest }
import ./plain_report { feature_names, PlainDevice, PlainRelay }
import ./results { Result, Verdict }

fn save(edit state: State, source: Device, sink: Device, finished: Result) {
  number = TestNumber(Int(state.last_test) + 1)
  expect state.record(couple_of(source, sink), Result { ..finished, number })
}

// The tv's hdr is broken. `names` has the makers of the tv, the box and the player, and then the
// last two devices' names and firmware.
fn sample_event(names: [Name; 7]) -> State {
  var state = State.new()
  state.catalog = Catalog { names: ["hdr", "arc"] }
  player = state.register(names[2], names[4], names[6], either_role(0b11))
  box = state.register(names[1], names[3], names[5], either_role(0b11))
  tv = state.register(names[0], "tv", "1.0", Abilities { ..either_role(0b11), roles: [:sink] })
  save(edit state, box, tv, failing(0b11))
  save(edit state, box, player, passing(0b11))
  save(edit state, player, tv, passing(0b10))
  save(edit state, box, tv, failing(0b01))
  state
}

const usual_names: [Name; 7] = ["acme", "bolt", "core", "box", "player", "2.0", "3.0"]

test "a report shows a maker's coverage, pairings and findings" {
  expect lines_for(sample_event(usual_names), VoidTable(), "acme") == [
    "DEVICE tv 1.0 sink hdr,arc",
    "COVERAGE tv/sink features=2 features_tried=2 features_passed=1 pairs=1 pairs_tried=1 pairs_passed=0",
    "PAIRING peer#1/source tv/sink passed=0 failed=2",
    "PAIRING peer#2/source tv/sink passed=1 failed=0",
    "FINDING isolated tv/sink/hdr failures=2 tests=1,4",
  ]
}

test "a partner's fault is reported under an alias, and only to those who met it" {
  state = sample_event(usual_names)
  expect lines_for(state, VoidTable(), "bolt").last()
    == "FINDING isolated peer#1/sink/hdr failures=2 tests=1,4"
  expect lines_for(state, VoidTable(), "core").filter(line => line.contains("peer#")) == [
    "PAIRING peer#1/source player/sink passed=1 failed=0",
    "PAIRING player/source peer#2/sink passed=1 failed=0",
  ]
  expect lines_for(state, VoidTable(), "newcomer") == []
}

test "a report is the same whatever the other makers and their devices are called" {
  renamed: [Name; 7] = ["acme", "zeta", "able", "tv", "a", "1.0", "x"]
  expect lines_for(sample_event(renamed), VoidTable(), "acme")
    == lines_for(sample_event(usual_names), VoidTable(), "acme")
}

test "a partner's new firmware takes its results out of the report, but keeps its alias" {
  var state = sample_event(usual_names)
  box = state.register("bolt", "box", "2.1", either_role(0b11))
  expect lines_for(state, VoidTable(), "acme")[1..] == [
    "COVERAGE tv/sink features=2 features_tried=1 features_passed=1 pairs=1 pairs_tried=0 pairs_passed=0",
    "PAIRING peer#2/source tv/sink passed=1 failed=0",
    "RETEST 4 peer#1/source tv/sink hdr open",
  ]

  save(edit state, box, state.device(DeviceId(3)), failing(0))
  expect lines_for(state, VoidTable(), "acme").last_items(2) == [
    "FINDING isolated peer#1/source/- failures=1 tests=5",
    "RETEST 4 peer#1/source tv/sink hdr open",
  ]
}

// ## Drawn histories

// They dial in in this order, which is neither that of their makers nor of their names.
table Gadget | maker: Str | roles: [Role] {
  tv         | "bolt"     | [:sink]
  screen     | "acme"     | [:source, :sink]
  hub        | "core"     | [:source, :sink]
  box        | "acme"     | [:source]
}

const pairings: [(Gadget, Gadget)] = [
  (:box, :tv),
  (:box, :hub),
  (:screen, :tv),
  (:screen, :hub),
  (:hub, :tv),
  (:hub, :screen),
]

type Bits = u64 where it < 8
type PairingIndex = Int where 0 <= it < 6
type Repeats = Int where 1 <= it <= 12

type Step =
  | pass(PairingIndex, Bits, Repeats)
  | pass_everywhere(Bits)
  | flunk(PairingIndex, Bits, Repeats, objector: Role)
  | flunk_late(PairingIndex, Bits)  // It began before tests that have since finished.
  | cut_short(PairingIndex, Bits, Repeats)
  | retest(asker: Gadget, nth_latest: u8, outcome: Verdict?)  // With an outcome, it's run too.
  | reflash(Gadget, dropped: Bits)
  | restart

type Steps = List<Step> where it.size <= 16

type World {
  state: State,
  plain: PlainRelay,
  voids: VoidTable = VoidTable(),
  used_numbers: List<Int> = [0],
}

fn World.new() -> World {
  all = Gadget.all.map(gadget => PlainDevice {
    maker: gadget.maker,
    name: gadget.name,
    firmware: "{gadget.name}-v",
    roles: gadget.roles,
    bits: 0b111,
  })

  var world = World { state: State.new(), plain: PlainRelay { devices: all } }
  world.state.catalog = Catalog { names: feature_names }
  for gadget in Gadget.all { _ = world.dial_in(gadget) }
  world
}

fn World.dial_in(edit self, gadget: Gadget) -> Device {
  PlainDevice { maker, name, firmware, roles, bits } = @plain.devices[Int(gadget)]
  @state.register(maker, name, firmware, Abilities { ..either_role(bits), roles })
}

fn World.finish(
  edit self,
  at: PairingIndex,
  wanted: Bits,
  objectors: [Role],
  is_late: Bool = false,
) {
  (source, sink) = pairings[at]
  bits = wanted & @plain.devices[Int(source)].bits & @plain.devices[Int(sink)].bits
  number = @next_number(source, sink, is_late)
  @used_numbers.push(number)
  @plain.record(PlainTest {
    number,
    source: Int(source),
    sink: Int(sink),
    bits,
    has_passed: objectors.is_empty(),
  })

  couple = couple_of(@dial_in(source), @dial_in(sink))
  expect @state.record(couple, Result {
    ..passing(bits),
    number: TestNumber(number),
    source_verdict: if objectors.has(:source) { :failed } else { :passed },
    sink_verdict: if objectors.has(:sink) { :failed } else { :passed },
  })
}

// The test may have passed, been cleared or be someone else's.
fn World.retest(edit self, maker: Str, nth_latest: u8, outcome: Verdict?) {
  number = @used_numbers.reversed()[nth_latest % @used_numbers.size]
  found = @plain.event.tests.first_where(each => {
    each.number == number
      and not each.has_passed
      and Gadget.all.any(gadget => gadget.maker == maker and each.involves(Int(gadget)))
  })

  failure = copy found else {
    expect @state.open_retest(maker, TestNumber(number)) fails :no_such_failure
    return
  }

  _ = @state.open_retest(maker, TestNumber(number))
  @plain.event.open_retest(failure)
  verdict = outcome else return
  at = pairings.find((Gadget.all[failure.source], Gadget.all[failure.sink]))
    else panic("no pairing")
  @finish(at, failure.bits, if verdict is :passed { [] } else { Role.all })
}

fn World.cut_short(edit self, at: PairingIndex, wanted: Bits) {
  (source, sink) = pairings[at]
  bits = wanted & @plain.devices[Int(source)].bits & @plain.devices[Int(sink)].bits
  @plain.event.voids.push(PlainTest {
    number: 0,
    source: Int(source),
    sink: Int(sink),
    bits,
    has_passed: false,
  })

  couple = couple_of(@dial_in(source), @dial_in(sink))
  @voids.note_void(Assignment(couple, FeatureSet { bits }))
}

// Every other number is skipped, so that a late test can take one. A pairing's own are in order.
fn World.next_number(self, source: Gadget, sink: Gadget, is_late: Bool) -> Int {
  if not is_late { return (@used_numbers.max() else 0) + 2 }
  previous =
    @plain.event.tests.last_where(each => each.source == Int(source) and each.sink == Int(sink))
  var number = previous?.number else 0
  while @used_numbers.has(number) { number += 1 }
  number
}

// Returns all three makers' reports, once it has compared each with the plain version.
fn compare_reports(steps: [Step]) -> List<Text> {
  var world = World.new()
  for step in steps {
    match step {
      :pass(at, bits, repeats) => for _ in 0..repeats { world.finish(at, bits, []) }
      :pass_everywhere(bits) => for at in 0..6 { world.finish(at, bits, []) }
      :flunk(at, bits, repeats, objector) => for _ in 0..repeats {
        world.finish(at, bits, [objector])
      }
      :flunk_late(at, bits) => world.finish(at, bits, Role.all, is_late: true)
      :cut_short(at, bits, repeats) => for _ in 0..repeats { world.cut_short(at, bits) }
      :retest(asker, nth_latest, outcome) => world.retest(asker.maker, nth_latest, outcome)
      :reflash(gadget, dropped) => {
        edit device = world.plain.devices[Int(gadget)]
        device.firmware += "1"
        device.bits = 0b111 & ~dropped
        world.plain.event.install_firmware(Int(gadget), device.roles, device.bits)
        _ = world.dial_in(gadget)
      }
      :restart => {
        world.state.recount()
        world.voids = VoidTable()
        world.plain.event.voids.clear()
      }
    }
  }

  ["acme", "bolt", "core"].flat_map(reader => {
    lines = lines_for(world.state, world.voids, reader)
    expect lines == world.plain.report(reader)
    lines
  })
}

test "every report is the same as the plain version's" (steps: Steps) { _ = compare_reports(steps) }

test "the plain version agrees on each kind of finding" {
  failure = Step.flunk(0, 0b001, 1, :sink)
  (kind, steps): (Str, List<Step>) = each(
    ("tied", [failure]),
    ("likely", [failure, :flunk(2, 0b001, 1, :source)]),
    ("isolated", [failure, :pass_everywhere(0), :pass(1, 0b001, 1)]),
    ("weak", [failure, :pass_everywhere(0b011)]),
  )
  findings = compare_reports(steps).filter(line => line.starts_with("FINDING"))
  expect findings.size == 2 and findings.all(line => line.starts_with("FINDING {kind} "))
}

test "a finding lists its latest ten tests, whichever partners they were with" {
  lines = compare_reports([:flunk(0, 0, 1, :sink), :flunk(2, 0, 6, :sink), :flunk(0, 0, 5, :sink)])
  expect lines.has("FINDING likely tv/sink/- failures=12 tests=6,8,10,12,14,16,18,20,22,24")
}

test "new firmware keeps open retests, and opens the latest of each smallest failure" {
  verdict = each(Verdict.all)
  lines = compare_reports([
    :flunk(0, 0b111, 1, :sink),
    :retest(:box, 0, none),
    :flunk(0, 0b011, 1, :sink),
    :retest(:tv, 0, verdict),
    :flunk(0, 0b001, 2, :sink),
    :flunk(0, 0b110, 1, :sink),
    :flunk(2, 0b011, 1, :source),
    :flunk(1, 0b100, 1, :sink),
    :retest(:hub, 0, :failed),
    :reflash(:tv, 0),
    :reflash(:tv, 0),
  ])

  var expected: List<Text> = [
    "RETEST 2 box/source peer#1/sink hdr,arc,cec open",
    "RETEST 10 box/source peer#1/sink hdr open",
    "RETEST 12 box/source peer#1/sink arc,cec open",
    "RETEST 14 screen/source peer#1/sink hdr,arc open",
    "RETEST 16 box/source peer#2/sink cec failed test=18",
  ]

  // Once hdr has passed there, its failures don't stand in for that of test 4.
  if verdict is :passed {
    expected.insert(1, "RETEST 4 box/source peer#1/sink hdr,arc open")
  }

  expect lines.filter(line => line.starts_with("RETEST")).first_items(expected.size) == expected
}

test "each of a device's retests gives the version that its own failure was on" {
  lines = compare_reports([
    :flunk(4, 0b001, 1, :sink),
    :reflash(:hub, 0),
    :reflash(:hub, 0),
    :flunk(1, 0b010, 1, :sink),
    :flunk(4, 0b100, 1, :sink),
    :reflash(:box, 0),
    :reflash(:hub, 0),
    :flunk(4, 0b001, 1, :sink),
    :reflash(:tv, 0),
  ])

  expect lines.filter(line => line.starts_with("RETEST")) == [
    "RETEST 4 box/source peer#1/sink arc open was=box-v",
    "RETEST 6 peer#1/source tv/sink cec open was=tv-v",
    "RETEST 8 peer#1/source tv/sink hdr open was=tv-v",
    "RETEST 4 peer#2/source hub/sink arc open was=hub-v11",
    "RETEST 6 hub/source peer#1/sink cec open was=hub-v11",
    "RETEST 8 hub/source peer#1/sink hdr open",
  ]
}

test "opening retests changes nothing in a report but its RETEST lines" (steps: Steps) {
  unrun = steps.filter(step => step is not :retest(_, _, some(_)))
  without = steps.filter(step => step is not :retest(_, _, _))
  expect compare_reports(unrun).filter(line => not line.starts_with("RETEST"))
    == compare_reports(without).filter(line => not line.starts_with("RETEST"))
}

test "void tests change nothing in a report but its STALLED lines" (steps: Steps) {
  expect compare_reports(steps).filter(line => not line.starts_with("STALLED"))
    == compare_reports(steps.filter(step => step is not :cut_short(_, _, _)))
}

test "what has stalled is listed by device, role and features, and counts only stalled partners" {
  lines = compare_reports([
    :cut_short(5, 0, 4),
    :cut_short(2, 0b110, 3),
    :cut_short(3, 0b010, 2),
    :cut_short(0, 0b001, 3),
    :cut_short(1, 0b111, 5),
    :pass(2, 0b100, 1),
    :flunk(1, 0b011, 1, :sink),
    :flunk(1, 0b010, 1, :sink),
  ])

  acme_lines = lines[..lines.find("DEVICE tv tv-v sink hdr,arc,cec") else panic("bolt's is next")]
  expect acme_lines.filter(line => line.starts_with("STALLED")) == [
    "STALLED box/source/- voids=8 partners=2",
    "STALLED box/source/hdr voids=8 partners=2",
    "STALLED box/source/cec voids=5 partners=1",
    "STALLED box/source/hdr,cec voids=5 partners=1",
    "STALLED box/source/arc,cec voids=5 partners=1",
    "STALLED screen/source/arc voids=3 partners=1",
    "STALLED screen/source/arc,cec voids=3 partners=1",
    "STALLED screen/sink/- voids=4 partners=1",
  ]
}
