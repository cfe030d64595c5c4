import random
import ./couples { Couple }
import ./devices { Device, Role }
import ./fixtures { couple_of, either_role, failing, passing }
import ./planner
import ./results { Result }

// Each device has its own maker and can take either role.
fn event_of(count: Size, bits: u64) -> (State, List<Device>) {
  var state = State.new()
  all = List.filled_by(count, i => state.register("maker{i}", "tv", "1.0", either_role(bits)))
  (state, all)
}

fn suspect(device: Device, role: Role, bits: u64) -> Suspect {
  Suspect { side: Side { device: device.id, role }, combo: FeatureSet { bits } }
}

fn explain_failure(state: State, couple: Couple, bits: u64) -> List<Explanation> {
  failed = state.results(couple.pairing()).filter(each => not each.has_passed())
  at = failed.find_where(each => each.features.bits == bits) else panic("that test hasn't failed")
  explain(state, Survey.of(state), failures_of(state, couple.pairing())[at])
}

fn explained_as(certainty: Certainty, suspects: List<Suspect>) -> List<Explanation> {
  [Explanation { certainty, suspects }]
}

test "an explanation firms up as its rivals pass" {
  var (state, all) = event_of(4, 0b11)
  (box, tv) = (all[0], all[1])
  couple = couple_of(box, tv)
  expect state.record(couple, failing(0b11))
  expect explain_failure(state, couple, 0b11)
    == explained_as(:tied, [suspect(box, :source, 0), suspect(tv, :sink, 0)])

  expect state.record(couple, passing(0b01))
  expect explain_failure(state, couple, 0b11)
    == explained_as(:tied, [suspect(box, :source, 0b10), suspect(tv, :sink, 0b10)])

  expect state.record(couple_of(all[2], tv), failing(0b10))
  expect explain_failure(state, couple, 0b11) == explained_as(:likely, [suspect(tv, :sink, 0b10)])

  expect state.record(couple_of(all[2], all[3]), passing(0b10))
  expect explain_failure(state, couple, 0b11) == explained_as(:isolated, [suspect(tv, :sink, 0b10)])

  // The rival's pass goes with its device's firmware.
  _ = state.register("maker3", "tv", "1.1", either_role(0b11))
  expect explain_failure(state, couple, 0b11) == explained_as(:likely, [suspect(tv, :sink, 0b10)])
}

test "a feature that fails only now and then is a weak explanation" {
  var (state, all) = event_of(5, 0b11)
  for partner in all[1..] {
    for bits in [u64(0b01), 0b11] {
      expect state.record(couple_of(partner, all[0]), passing(bits))
    }

    expect state.record(couple_of(partner, all[0]), failing(0b10))
  }

  expect explain_failure(state, couple_of(all[1], all[0]), 0b10)
    == explained_as(:weak, [suspect(all[0], :sink, 0b10)])
}

test "what has passed least often is chosen for a rare failure, however many passes there are" {
  var (state, all) = event_of(3, 0b1)
  (box, tv, screen) = (all[0], all[1], all[2])
  for _ in 0..each(2, 100) { expect state.record(couple_of(box, tv), passing(0b1)) }
  expect state.record(couple_of(box, tv), passing(0))
  expect state.record(couple_of(box, screen), passing(0b1))
  expect state.record(couple_of(box, tv), failing(0b1))
  expect Survey.of(state).partner_counts.keys() == [suspect(tv, :sink, 0b1)]
  expect explain_failure(state, couple_of(box, tv), 0b1)
    == explained_as(:weak, [suspect(box, :source, 0b1), suspect(tv, :sink, 0b1)])
}

test "a feature isn't blamed for a failure between devices that fail with no feature on" {
  var (state, all) = event_of(3, 0b1)
  (box, tv, hub) = (all[0], all[1], all[2])
  expect state.record(couple_of(box, hub), passing(0b1))
  expect state.record(couple_of(hub, tv), passing(0))
  for bits in [u64(0b1), 0] { expect state.record(couple_of(box, tv), failing(bits)) }
  expect explain_failure(state, couple_of(box, tv), 0b1)
    == explained_as(:weak, [suspect(box, :source, 0), suspect(tv, :sink, 0)])
}

test "a failure is put down to the feature that it was narrowed down to, however often that passes" {
  var (state, all) = event_of(3, 0b11)
  (box, tv, hub) = (all[0], all[1], all[2])
  for couple in [couple_of(box, hub), couple_of(hub, tv)] {
    expect state.record(couple, passing(0b11))
    for _ in 0..20 { expect state.record(couple, passing(0b01)) }
  }

  for each in [failing(0b11), passing(0), failing(0b01), passing(0b10)] {
    expect state.record(couple_of(box, tv), each)
  }

  expect explain_failure(state, couple_of(box, tv), 0b11)
    == explained_as(:weak, [suspect(box, :source, 0b01), suspect(tv, :sink, 0b01)])
}

fn is_hit(fault: Suspect, couple: Couple, bits: u64) -> Bool {
  device = if fault.side.role is :source { couple.source } else { couple.sink }
  fault.side.device == device.id and (fault.combo.bits & ~bits) == 0
}

// Runs the planner's tests, taking the pairings in a random order, until every one is finished. A
// test fails exactly if it includes one of the faults that `faults_for` gives for its couple.
fn run_event(edit state: State, all: [Device], seed: u8, faults_for: fn(Couple) -> List<Suspect>) {
  var rng = random.new(seed)
  var unfinished = all.flat_map(source => all.filter_map(sink => Couple.of(source, sink)))
  while not unfinished.is_empty() {
    at = rng.below(unfinished.size)
    couple = copy unfinished[at]
    plan = planner.plan(couple, state.evidence(couple.pairing()), rng.below(100)) else {
      _ = unfinished.swap_remove(at)
      continue
    }

    bits = plan.assignment.features.bits
    has_fault = faults_for(couple).any(fault => is_hit(fault, couple, bits))
    expect state.record(couple, if has_fault { failing(bits) } else { passing(bits) })
  }
}

type FaultyDevice = Int where 0 <= it < 3
type FaultyFeature = Int where 0 <= it < 5
data Fault { device: FaultyDevice, role: Role, first: FaultyFeature?, second: FaultyFeature? }

fn Fault.bits(self) -> u64 {
  (@first.map(n => u64(1) << n) else 0) | (@second.map(n => u64(1) << n) else 0)
}

test "with two sound devices present, just the planted faults are isolated" (
  planted: List<Fault>,
  seed: u8,
) {
  var (state, all) = event_of(5, 0b11111)
  faults = planted.map(fault => suspect(all[fault.device], fault.role, fault.bits()))
  run_event(edit state, all, seed, _ => faults)

  // No test can show a fault that includes a smaller one on the same side.
  visible = faults.filter(fault => {
    not faults.any(other => {
      other != fault and other.side == fault.side and (other.combo.bits & ~fault.combo.bits) == 0
    })
  })

  survey = Survey.of(state)
  expect survey.isolated == Set.of(visible)

  for pairing in state.histories.all().keys() {
    for failure in failures_of(state, pairing) {
      explanations = explain(state, survey, failure)
      expect not explanations.is_empty() and explanations.all(each => each.certainty is :isolated)
    }
  }
}

type Gaps = u64 where it < 32

// A fault with a partner shows only in tests with that device.
data Clash { fault: Fault, partner: FaultyDevice? }

fn faults_between(couple: Couple, all: [Device], planted: [Clash]) -> List<Suspect> {
  live = planted.filter(clash => {
    clash.partner.map(at => all[at] == couple.source or all[at] == couple.sink) else true
  })

  live.map(clash => suspect(all[clash.fault.device], clash.fault.role, clash.fault.bits()))
}

fn event_with_clashes(planted: [Clash], gaps: [Gaps; 4], seed: u8) -> (State, List<Device>) {
  var state = State.new()
  all = List.filled_by(
    4,
    i => state.register("maker{i}", "tv", "1.0", either_role(0b11111 & ~gaps[i])),
  )
  run_event(edit state, all, seed, couple => faults_between(couple, all, planted))
  (state, all)
}

test "at the end of an event, no feature is blamed for a failure that it had no part in" (
  planted: List<Clash>,
  gaps: [Gaps; 4],
  seed: u8,
) {
  (state, all) = event_with_clashes(planted, gaps, seed)
  survey = Survey.of(state)
  for couple in all.flat_map(source => all.filter_map(sink => Couple.of(source, sink))) {
    faults = faults_between(couple, all, planted)
    failed = state.results(couple.pairing()).filter(each => not each.has_passed())
    for at, failure in failures_of(state, couple.pairing()) {
      causes = faults.filter(fault => is_hit(fault, couple, failed[at].features.bits))
      blamed = explain(state, survey, failure).flat_map(each => each.suspects)
      expect not blamed.is_empty()
      expect blamed.all(each => causes.any(cause => (each.combo.bits & ~cause.combo.bits) == 0))
    }
  }
}

fn explain_all(state: State, pairings: [Pairing]) -> List<Explanation> {
  survey = Survey.of(state)
  failures = pairings.flat_map(pairing => failures_of(state, pairing))
  failures.flat_map(failure => explain(state, survey, failure))
}

// Returns the suspects of each weak explanation in the event.
fn weak_findings(state: State) -> List<List<Suspect>> {
  explanations = explain_all(state, state.histories.all().keys())
  explanations.filter(each => each.certainty is :weak).map(each => each.suspects)
}

test "when a fault shows with just one partner, no weak finding leaves out the device that has it" (
  fault: Fault,
  partner: FaultyDevice,
  gaps: [Gaps; 4],
  seed: u8,
) {
  (state, all) = event_with_clashes([Clash { fault, partner }], gaps, seed)
  faulty = Side { device: all[fault.device].id, role: fault.role }
  for suspects in weak_findings(state) { expect suspects.any(each => each.side == faulty) }
}

type Place = Int where 0 <= it < 3
type Bits = u64 where it < 8
data Trial { source: Place, sink: Place, bits: Bits, has_passed: Bool }

test "a weak finding names one device alone only for what it has failed with two partners" (
  trials: List<Trial>,
) {
  var (state, all) = event_of(6, 0b111)
  (sources, sinks) = (all[..3], all[3..])

  // Every suspect has passed, so every finding is weak.
  for at in 0..3 {
    expect state.record(couple_of(sources[at], sinks[at]), passing(0b111))
  }

  for Trial { source, sink, bits, has_passed } in trials {
    finished = if has_passed { passing(bits) } else { failing(bits) }
    expect state.record(couple_of(sources[source], sinks[sink]), finished)
  }

  findings = weak_findings(state)
  expect findings.size == trials.count(trial => not trial.has_passed)
  for suspects in findings.filter(named => named.all(each => each.side == named[0].side)) {
    for blamed in suspects {
      failed_in = state.histories.all().keys().filter(pairing => {
        pairing.sides().has(blamed.side) and state.results(pairing).any(each => {
          not each.has_passed() and blamed.combo.is_within(each.features)
        })
      })

      expect failed_in.size >= 2
    }
  }
}

type ComboBits = u64 where it < 7

test "failures that are isolated to a newcomer change no other failure's explanation" (
  trials: List<Trial>,
  fault: ComboBits,
  meetings: List<(Place, Bits)>,
) {
  var (state, all) = event_of(9, 0b111)
  (sources, sinks, witness, newcomer) = (all[..3], all[3..6], all[6], all[7])
  for Trial { source, sink, bits, has_passed } in trials {
    finished = if has_passed { passing(bits) } else { failing(bits) }
    expect state.record(couple_of(sources[source], sinks[sink]), finished)
  }

  pairings = state.histories.all().keys()
  before = explain_all(state, pairings)

  // A source that's known to work isolates the newcomer's fault.
  expect state.record(couple_of(witness, all[8]), passing(0b111))
  for bits in u64(0)..8 {
    finished = if (fault & ~bits) == 0 { failing(bits) } else { passing(bits) }
    expect state.record(couple_of(witness, newcomer), finished)
  }

  for (source, others) in meetings {
    expect state.record(couple_of(sources[source], newcomer), failing(fault | others))
  }

  expect Survey.of(state).isolated.has(suspect(newcomer, :sink, fault))
  expect explain_all(state, pairings) == before
}

// A test without the fault passes, but another with some of its features may fail by accident.
data Attempt { bits: Bits, fluke: Fluke? }
data Fluke { bits: Bits, comes_first: Bool }

fn Attempt.results(self, fault: FeatureSet) -> List<Result> {
  if fault.is_within(FeatureSet { bits: @bits }) { return [failing(@bits)] }
  fluke = @fluke else return [passing(@bits)]
  both: List<Result> = [passing(@bits), failing(@bits & fluke.bits)]
  if fluke.comes_first { both.reversed() } else { both }
}

test "whatever flukes have been disproved, a real fault is still suspected and retested" (
  fault_bits: ComboBits,
  attempts: List<Attempt>,
) {
  var (state, all) = event_of(2, 0b111)
  (couple, fault) = (couple_of(all[0], all[1]), FeatureSet { bits: fault_bits })
  history = attempts.flat_map(attempt => attempt.results(fault))
  for each in history { expect state.record(couple, each) }

  failed = history.filter(each => not each.has_passed()).map(each => each.features)
  for at, failure in failures_of(state, couple.pairing()) {
    expect failure.combos.has(fault) == fault.is_within(failed[at])
  }

  _ = state.register("maker1", "tv", "1.1", either_role(0b111))
  retested = state.open_retests(couple.pairing()).map(each => each.features)
  for features in failed {
    expect retested.any(each => {
      if fault.is_within(features) { fault.is_within(each) } else { each == features }
    })
  }
}

test "two devices on their own stay tied, whichever is at fault" {
  var (state, all) = event_of(2, 0b111)
  rivals = [suspect(all[0], :source, 0b010), suspect(all[1], :sink, 0b010)]
  fault = rivals[each(0, 1)]
  run_event(edit state, all, 0, _ => [fault])
  expect explain_failure(state, couple_of(all[0], all[1]), 0b010) == explained_as(:tied, rivals)
}
