// Devices come, go and speak in any order, and what they're told is checked against the spec.
import random
import tasks
import ./fixtures { couple_of, either_role }
import ./model { includes, parts_of, PlainEvent, PlainRetest, PlainSide, PlainTest }
import ./plain_planner { Part }
import ./session
import ./stalls
import ./tallies
import ./features

// The first two are from one maker, and the last two are alike.
table Gadget | maker: Str | bits: u64 | roles: [Role] {
  box        | "acme"     | 0b011     | [:source]
  screen     | "acme"     | 0b111     | [:sink]
  tv         | "bolt"     | 0b110     | [:sink]
  hub        | "core"     | 0b101     | [:source, :sink]
  player     | "dart"     | 0b11111   | [:source]
  panel      | "echo"     | 0b11111   | [:sink]
  twin       | "echo"     | 0b11111   | [:sink]
}

type Step =
  | ready(Gadget)
  | ready_for_retest(Gadget)
  | all_ready
  | speak(Gadget, Verdict)
  | all_speak(Verdict)
  | send(Gadget)
  | redial(Gadget, hangs_up_first: Bool, has_new_firmware: Bool)
  | retest(nth_failure: u8)
  | finish_saving
  | time_out
  | pause
  | busy_pause  // Holds end, but other steps come before those devices' turns to choose.

// What a device knows from the notices that it has had.
data Client {
  gadget: Gadget,
  seat: SeatId,
  firmware: Int,
  is_waiting: Bool = false,
  waited: Duration = 0s,
  is_held: Bool = false,
  has_lost_partners: Bool = false,  // since it was held
  is_released: Bool = false,
  current: (TestNumber, Role)? = none,
}

// What the spec says of a test that has started. It has an `outcome` once it should have ended.
data Expected {
  plain: PlainTest,
  verdicts: Map<Role, Verdict> = Map(),
  is_overtaken: Bool = false,  // One of its devices has had new firmware since.
  outcome: Outcome? = none,
}

type World {
  state: State = State.new(),
  hall: Lobby = Lobby { last_test: TestNumber(0) },
  tx: Tx = Tx.for_test(),
  now: MonotonicTime,
  clients: List<Client> = [],
  asked: List<Gadget> = [],  // in the order of their latest READY
  expected: Map<TestNumber, Expected> = Map(),
  event: PlainEvent = PlainEvent {},
  saving: List<(Couple, Result)> = [],
}

fn World.dial_in(edit self, gadget: Gadget, firmware: Int) -> Client {
  abilities = devices.Abilities { ..either_role(gadget.bits), roles: gadget.roles }
  device = @state.register(gadget.maker, gadget.name, "v{firmware}", abilities)
  Client { gadget, seat: @hall.join(edit @tx, device), firmware }
}

fn World.with_every_gadget() -> World {
  var world = World { now: Clock.monotonic() }
  for gadget in Gadget.all {
    client = world.dial_in(gadget, 0)
    world.clients.push(client)
  }

  world
}

fn World.ready(edit self, gadget: Gadget, asks_for_hold: Bool = false) {
  client = copy @clients[Int(gadget)]
  if client.is_waiting or client.current is not none { return }

  // A session waits for this before it reads any request.
  is_being_saved = @saving.any(each => @expected[each.1.number].plain.involves(Int(gadget)))
  expect @hall.is_saving_for(@hall.seats.at(client.seat).device.id) == is_being_saved
  if is_being_saved { return }

  is_held = asks_for_hold and @has_partner_to_wait_for(gadget, absent: none)
  @judge_pairing(gadget, is_held, (hall, tx, state, now) => {
    hall.mark_ready(edit tx, client.seat, state, now, asks_for_hold)
  })
}

fn World.has_partner_to_wait_for(self, gadget: Gadget, absent: Gadget?) -> Bool {
  @event.retests.any(each => {
    each.failure.involves(Int(gadget))
      and each.closed_by is none
      and each.void_tries < 2
      and not (absent is some(other) and each.failure.involves(Int(other)))
  })
}

fn World.lapse_holds(edit self, absent: Gadget?) {
  @hall.lapse_holds(@state)
  for gadget in Gadget.all {
    if not @has_partner_to_wait_for(gadget, absent) {
      @clients[Int(gadget)].has_lost_partners = true
    }
  }
}

// `act` has to pair the device or have it wait, as if it had just sent `READY`.
fn World.judge_pairing(
  edit self,
  gadget: Gadget,
  is_held: Bool,
  act: fn(edit Lobby, edit Tx, State, MonotonicTime) fails Refusal,
) {
  was_released = @clients[Int(gadget)].is_waiting and @clients[Int(gadget)].is_released
  @clients[Int(gadget)] = Client {
    ..@clients[Int(gadget)],
    waited: 0s,
    is_held,
    has_lost_partners: false,
    is_released: false,
  }

  options = @options_for(gadget)
    .filter(((source, sink)) => { not (was_released and @is_either_released(source, sink)) })

  favorite = @first_of_the_best(options)
  @asked = @asked.filter(other => other != gadget) + [gadget]
  @clients[Int(gadget)].is_waiting = true
  act(edit @hall, edit @tx, @state, @now)
  started = @read_notices()
  expect started.map(each => (Gadget.all[each.source], Gadget.all[each.sink])) == favorite
  @check_urgency(options, started)
}

// Returns each source and sink that this device could make with one that's waiting, longest wait
// first.
fn World.options_for(self, gadget: Gadget) -> List<(Gadget, Gadget)> {
  waiting = @asked.filter(other => @clients[Int(other)].is_waiting and other.maker != gadget.maker)
  both_ways = waiting.flat_map(other => [(other, gadget), (gadget, other)])
  both_ways.filter(((source, sink)) => source.roles.has(:source) and sink.roles.has(:sink))
}

// This takes the planner's word for which tests are equally useful, unless they're retests.
fn World.first_of_the_best(self, options: [(Gadget, Gadget)]) -> (Gadget, Gadget)? {
  if @first_retest(options) is some(failure) {
    return (Gadget.all[failure.source], Gadget.all[failure.sink])
  }

  devices = @clients.map(client => @hall.seats.at(client.seat).device)
  ranked = options.filter_map(((source, sink)) => {
    if @is_either_held(source, sink) { return none }
    couple = couple_of(devices[Int(source)], devices[Int(sink)])
    evidence = @state.evidence(couple.pairing())
    plan = planner.plan(couple, evidence, @expected.size, @hall.voids.get(couple))
    if plan?.worth is some(worth) and worth.pauses() == 0 { return ((source, sink), worth.rank()) }
    if @due_retests(source, sink).is_empty() { return none }
    ((source, sink), planner.Worth.retry(0).rank())
  })

  ranked.first_where(((_, rank)) => ranked.all(((_, rival)) => rival <= rank))?.0
}

fn World.void_tests(self) -> List<PlainTest> {
  @expected.filter_map((_, each) => {
    if each.outcome == :void and not each.is_overtaken { each.plain } else { none }
  })
}

fn World.is_either_held(self, source: Gadget, sink: Gadget) -> Bool {
  @clients[Int(source)].is_held or @clients[Int(sink)].is_held
}

fn World.is_either_released(self, source: Gadget, sink: Gadget) -> Bool {
  @clients[Int(source)].is_released or @clients[Int(sink)].is_released
}

fn World.open_parts(self, source: Gadget, sink: Gadget) -> List<Part> {
  if @is_either_held(source, sink) { return [] }
  waited = min(@clients[Int(source)].waited, @clients[Int(sink)].waited)
  plain_planner.open_parts(
    @event,
    @void_tests(),
    Int(source),
    Int(sink),
    source.bits & sink.bits,
    waited,
  )
}

fn World.due_retests(self, source: Gadget, sink: Gadget) -> List<PlainRetest> {
  waited = min(@clients[Int(source)].waited, @clients[Int(sink)].waited)
  plain_planner.due_retests(@event, Int(source), Int(sink), waited)
    .filter(each => each.void_tries < 2 or not @is_either_held(source, sink))
}

// Returns the failure whose retest comes before every other test among these options.
fn World.first_retest(self, options: [(Gadget, Gadget)]) -> PlainTest? {
  due = options.flat_map(((source, sink)) => @due_retests(source, sink))
  due.filter(each => each.void_tries < 2).min_by(each => each.failure.number)?.failure
}

fn World.is_due_retest(self, started: PlainTest) -> Bool {
  @due_retests(Gadget.all[started.source], Gadget.all[started.sink])
    .any(each => started.repeats(each.failure))
}

fn World.check_urgency(self, options: [(Gadget, Gadget)], started: PlainTest?) {
  if @first_retest(options) is some(failure) {
    expect started?.repeats(failure) == true
    return
  }

  on_offer = options.flat_map(((source, sink)) => @open_parts(source, sink))
  retries = options.flat_map(((source, sink)) => @due_retests(source, sink))
  expect (started is none) == (on_offer.is_empty() and retries.is_empty())
  chosen = started else return
  if @is_due_retest(chosen) {
    expect on_offer.all(part => part.reason is :retry)
    return
  }

  open = @open_parts(Gadget.all[chosen.source], Gadget.all[chosen.sink])
  tried = open.filter(part => includes(chosen.bits, part.bits))
  reason = on_offer.max_by(part => Int(part.reason))?.reason
  expect tried.any(part => part.reason == reason)
  expect chosen.bits.count_ones() <= 4
  expect tried.all(part => part.bits == chosen.bits or not part.needs_own_test)
  if reason == :cover and on_offer.any(part => part.reason is :cover and part.is_new_to_a_side) {
    expect tried.any(part => part.is_new_to_a_side)
  }
}

fn World.speak(edit self, gadget: Gadget, verdict: Verdict) {
  client = copy @clients[Int(gadget)]
  (number, role) = client.current else return
  if @expected[number].verdicts.has(role) {
    expect @hall.give_verdict(client.seat, number, verdict) fails :already_given
    return
  }

  @expected[number].verdicts[role] = verdict
  decided = @hall.give_verdict(client.seat, number, verdict)
  expect (decided is not none) == (@expected[number].verdicts.size == 2)
  if decided is some(finished) { @saving.push(finished) }
}

fn World.send(edit self, gadget: Gadget) {
  client = copy @clients[Int(gadget)]
  (number, _) = client.current else return
  partner = @clients.find_where(other => other.gadget != gadget and other.current?.0 == number)
  if partner is none {
    expect @hall.pass_on(edit @tx, client.seat, number, "ping") fails :not_in_test
    return
  }

  @hall.pass_on(edit @tx, client.seat, number, "ping")
  for at, other in @clients {
    expected: List<Notice> = if partner == at { [:traffic(number, "ping")] } else { [] }
    expect @hall.take_notices(other.seat) == expected
  }
}

// A test that's cut short is void, unless it already has both verdicts.
fn World.cut_short(edit self, number: TestNumber) {
  edit expected = @expected[number]
  if expected.verdicts.size == 2 or expected.outcome is not none { return }
  expected.outcome = :void
  @event.note_try(expected.plain)
}

fn World.retest(edit self, nth_failure: u8) {
  failures = @event.tests.filter(each => not each.has_passed)
  if failures.is_empty() { return }
  failure = failures[nth_failure % failures.size]
  (source, sink) = (Gadget.all[failure.source], Gadget.all[failure.sink])
  @event.open_retest(failure)
  expected = @first_retest(@options_for(source).filter(option => option == (source, sink)))
  is_waiting = @clients[failure.source].is_waiting

  pairing = @state.open_retest(sink.maker, TestNumber(failure.number))
  @hall.start_retest(edit @tx, pairing, @state)
  started = @read_notices()
  expect (started is not none) == (is_waiting and expected is not none)
  if started is some(retest) { expect retest.repeats(failure) }
}

fn World.redial(edit self, gadget: Gadget, hangs_up_first: Bool, has_new_firmware: Bool) {
  earlier = copy @clients[Int(gadget)]
  if hangs_up_first {
    @hall.leave(edit @tx, earlier.seat)
    @lapse_holds(absent: gadget)
  }

  client = @dial_in(gadget, earlier.firmware + if has_new_firmware { 1 } else { 0 })
  @clients[Int(gadget)] = client
  if not hangs_up_first { expect @hall.take_notices(earlier.seat).last() == :replaced }
  @hall.leave(edit @tx, earlier.seat)

  if earlier.current is some((number, _)) {
    @cut_short(number)
    expect @hall.give_verdict(client.seat, number, :passed) fails :not_in_test
  }

  if not has_new_firmware { return }
  @event.install_firmware(Int(gadget), gadget.roles, gadget.bits)
  for _, edit expected in @expected {
    if expected.plain.involves(Int(gadget)) { expected.is_overtaken = true }
  }
}

fn World.time_out(edit self) {
  @hall.end_overdue_tests(edit @tx, @now + 1m, 1m)
  for number in @expected.keys() { @cut_short(number) }
}

const longest_hold = 30s

// Ten seconds pass. Any test that starts has to be for a hold that has ended, or a retry that's
// due.
fn World.pause(edit self, is_busy: Bool = false) {
  @now = @now + 10s
  for edit client in @clients { client.waited = client.waited + 10s }
  @lapse_holds(absent: none)
  @end_holds()
  if not is_busy {
    for seat in @hall.waiting_in_order() { @pair_if_released(seat) }
  }

  for seat in @hall.waiting_in_order() {
    @hall.retry_if_due(edit @tx, seat, @state, @now)
    started = @read_notices() else continue
    if not @is_either_released(Gadget.all[started.source], Gadget.all[started.sink]) {
      @check_turn(started)
    }
  }
}

// No retry of this pairing's has been void less often than the one that has started.
fn World.check_turn(self, started: PlainTest) {
  (source, sink) = (Gadget.all[started.source], Gadget.all[started.sink])
  parts = @open_parts(source, sink).filter(part => part.reason is :retry)
  retries = parts.map(part => (part.bits, part.voids_as_retry))
    + @due_retests(source, sink).map(each => (each.failure.bits, each.void_tries - 2))
  fewest = retries.map(each => each.1).min() else panic("the test that started is a retry")
  expect retries.has((started.bits, fewest))
}

fn World.end_holds(edit self) {
  @hall.end_holds(edit @tx, @now, longest_hold)
  for edit client in @clients {
    if client.is_waiting
        and client.is_held
        and (client.has_lost_partners or client.waited >= longest_hold) {
      client = Client { ..client, is_held: false, is_released: true, waited: 0s }
    }
  }
}

fn World.pair_if_released(edit self, seat: SeatId) {
  client =
    copy (@clients.first_where(each => each.seat == seat) else panic("a client has each seat"))
  if client.is_waiting and client.is_released {
    @judge_pairing(client.gadget, is_held: false, (hall, tx, state, now) => {
      hall.pair_if_released(edit tx, seat, state, now)
    })
  } else {
    @hall.pair_if_released(edit @tx, seat, @state, @now)
    expect @read_notices() is none
  }
}

fn World.finish_saving(edit self) {
  while @saving.pop() is some((couple, finished)) {
    is_recorded = @state.record(couple, finished)
    @hall.end_test(edit @tx, finished.number, session.outcome_of(finished, is_recorded))

    edit expected = @expected[finished.number]
    if expected.is_overtaken {
      expected.outcome = :void
      continue
    }

    has_passed = expected.verdicts.values() == [:passed, :passed]
    expected.outcome = if has_passed { :passed } else { :failed }
    @event.record(PlainTest { ..expected.plain, has_passed })
  }
}

// Returns the test that has just started, if one has.
fn World.read_notices(edit self) -> PlainTest? {
  var started = List<(Gadget, Role, TestNumber, u64)>()
  for edit client in @clients {
    notices = @hall.take_notices(client.seat)
    @hall.start_countdowns(notices)
    for notice in notices {
      if notice is :test(number, role, features) {
        expect client.is_waiting and client.gadget.roles.has(role)
        expect (features.bits & ~client.gadget.bits) == 0
        client = Client { ..client, is_waiting: false, current: (number, role) }
        started.push((client.gadget, role, number, features.bits))
      } else {
        (number, _) = client.current else panic("only a device that's in a test is told of its end")
        expect notice is :end(ended, outcome)
          and ended == number
          and @expected[number].outcome == outcome
        client.current = none
      }
    }
  }

  if started.is_empty() { return none }
  [(source, :source, number, bits), (sink, :sink, sink_number, sink_bits)] =
    started.sorted_by(each => Int(each.1)) else panic("a test has one source and one sink")
  expect source.maker != sink.maker and (number, bits) == (sink_number, sink_bits)
  expect not @expected.has(number)
  plain = PlainTest {
    number: Int(number),
    source: Int(source),
    sink: Int(sink),
    bits,
    has_passed: false,
  }

  @expected[number] = Expected { plain }
  plain
}

fn World.check_saved_results(self) {
  saved = @state.histories.all().values().flat_map(history => history.results)
  expect saved.map(each => (Int(each.number), each.features.bits, each.has_passed())).sorted()
    == @event.tests.map(each => (each.number, each.bits, each.has_passed)).sorted()
}

fn World.check_stalls(self) {
  event = PlainEvent { ..@event, voids: @void_tests() }
  for client in @clients {
    device = @hall.seats.at(client.seat).device
    found = stalls.find(@state, @hall.voids, device.maker)
    for role in client.gadget.roles {
      by_combo = found.get(tallies.Side { device: device.id, role }) else Map()
      for bits in parts_of(client.gadget.bits) {
        stall = by_combo.get(features.FeatureSet { bits }) else stalls.Stall {}
        expected = event.stalls(PlainSide { device: Int(client.gadget), role }, bits)
        expect stall.partners == expected.size and stall.voids == expected.sum(voids => voids.size)
      }
    }
  }
}

fn World.check_nobody_is_stuck(self) {
  expect @hall.has_released() == @clients.any(client => client.is_waiting and client.is_released)
  for client in @clients {
    expect @hall.is_held(client.seat) == (client.is_waiting and client.is_held)
    (number, _) = client.current else continue
    expect @expected[number].outcome is none
    is_being_saved = @saving.any(each => each.1.number == number)
    expect is_being_saved or @clients.count(other => other.current?.0 == number) == 2
  }

  for client in @clients.filter(each => each.is_waiting) {
    for (source, sink) in @options_for(client.gadget) {
      if @is_either_released(source, sink) { continue }  // Its turn is still to come.
      expect @open_parts(source, sink) == [] and @due_retests(source, sink) == []
    }
  }
}

fn World.take_step(edit self, step: Step) {
  match step {
    :ready(gadget) => @ready(gadget)
    :ready_for_retest(gadget) => @ready(gadget, asks_for_hold: true)
    :all_ready => for gadget in Gadget.all { @ready(gadget) }
    :speak(gadget, verdict) => @speak(gadget, verdict)
    :all_speak(verdict) => for gadget in Gadget.all { @speak(gadget, verdict) }
    :send(gadget) => @send(gadget)
    :redial(gadget, hangs_up_first, has_new_firmware) =>
      @redial(gadget, hangs_up_first, has_new_firmware)
    :retest(nth_failure) => @retest(nth_failure)
    :finish_saving => @finish_saving()
    :time_out => @time_out()
    :pause => @pause()
    :busy_pause => @pause(is_busy: true)
  }

  expect @read_notices() is none
  @check_saved_results()
  @check_nobody_is_stuck()
}

test "every test is allowed, ends and counts as it should, and leaves nobody stuck" (
  steps: List<Step>,
) {
  var world = World.with_every_gadget()
  for step in [Step.all_ready] + steps { world.take_step(step) }
  world.check_stalls()
}

test "the retest that new firmware opens decides who's paired next" {
  var world = World.with_every_gadget()
  failing: List<Step> = [:all_ready, :all_speak(:failed), :finish_saving]
  for step in failing + [Step.redial(:screen, false, true), :all_ready] { world.take_step(step) }
  expect world.clients[Int(Gadget.screen)].current?.0 == world.clients[Int(Gadget.hub)].current?.0
}

// Short lists of steps seldom get as far as a retest that's void twice, so this takes long walks.
test "retests are run in order and holds end on time, however often tests are cut short" (
  seed: u16,
) {
  var world = World.with_every_gadget(), rng = random.new(seed)
  for _ in 0..100 {
    gadget = Gadget.all[rng.below(Gadget.all.size)]
    steps: List<Step> = match rng.below(17) {
      0 => [:all_speak(:passed), :finish_saving]
      1 => [:all_speak(:failed), :finish_saving]
      2 | 3 => [:retest(u8(rng.below(256)))]
      4 => [:redial(gadget, rng.below(2) == 0, rng.below(2) == 0)]
      5 | 6 => [:time_out, :all_ready]
      7 | 8 => [:pause]
      16 => [:busy_pause]
      9 => Gadget.all.map(each => Step.ready_for_retest(each))
      10 | 11 => [:ready_for_retest(gadget)]
      else => [:ready(gadget)]
    }

    for step in steps { world.take_step(step) }
  }

  world.check_stalls()
}

type Bits = u64 where it < 8
type Faults = List<(Gadget, Bits)> where it.size <= 2

fn has_fault(faults: Faults, gadget: Gadget, bits: u64) -> Bool {
  faults.any(((faulty, part)) => faulty == gadget and includes(bits, part))
}

// A test fails if it includes a fault of either device's. A device that hangs gives no verdict.
fn World.finish_tests(edit self, faults: Faults, hangs: Faults = []) {
  for gadget in Gadget.all {
    (number, _) = @clients[Int(gadget)].current else continue
    bits = @expected[number].plain.bits
    if has_fault(hangs, gadget, bits) { continue }
    @speak(gadget, if has_fault(faults, gadget, bits) { :failed } else { :passed })
  }

  @finish_saving()
  expect @read_notices() is none
}

// `World.ready` judges each choice. Unlike generated steps, this gets as far as the rechecks.
test "tests are chosen in order throughout an event" (faults: Faults, seed: u8) {
  var world = World.with_every_gadget(), rng = random.new(seed), order = copy Gadget.all
  while not world.clients.all(client => client.is_waiting) {
    rng.shuffle(edit order)
    for gadget in order[rng.below(order.size)..] { world.ready(gadget) }
    world.finish_tests(faults)
    expect world.expected.size <= 200
  }

  world.check_nobody_is_stuck()
}

// Each device whose test includes one of its `crashes` hangs up, and dials in again.
fn World.crash(edit self, crashes: Faults) {
  for gadget in Gadget.all {
    (number, _) = @clients[Int(gadget)].current else continue
    if not has_fault(crashes, gadget, @expected[number].plain.bits) { continue }
    @redial(gadget, hangs_up_first: true, has_new_firmware: false)
    expect @read_notices() is none
  }
}

// Each part has passed, includes something that failed, or makes one of the two crash.
fn World.has_settled(self, source: Gadget, sink: Gadget, crashes: Faults) -> Bool {
  here = @event.tests.filter(each => each.source == Int(source) and each.sink == Int(sink))
  parts_of(source.bits & sink.bits).all(part => {
    [source, sink].any(gadget => has_fault(crashes, gadget, part)) or here.any(each => {
      if each.has_passed { includes(each.bits, part) } else { includes(part, each.bits) }
    })
  })
}

fn settle_every_pairing(crashes: Faults, only_hangs: Bool, faults: Faults, seed: u8) {
  sinks = Gadget.all.filter(gadget => gadget.roles.has(:sink))
  var unsettled = Gadget.all.flat_map(source => sinks.map(sink => (source, sink)))
  unsettled.retain(((source, sink)) => source.roles.has(:source) and source.maker != sink.maker)

  var world = World.with_every_gadget(), rng = random.new(seed), order = copy Gadget.all
  while not unsettled.is_empty() {
    rng.shuffle(edit order)
    for gadget in order { world.ready(gadget) }
    expect not world.hall.running.is_empty() and world.expected.size <= 400
    world.pause()
    world.check_nobody_is_stuck()

    if not only_hangs { world.crash(crashes) }
    world.finish_tests(faults, hangs: crashes)
    world.time_out()
    expect world.read_notices() is none
    unsettled.retain(((source, sink)) => not world.has_settled(source, sink, crashes))

    // At worst, each part is in two void tests, and then has one of its own.
    for (source, sink) in unsettled {
      spent = world.expected.count((_, each) => {
        each.plain.source == Int(source) and each.plain.sink == Int(sink)
      })

      expect spent < 3 * parts_of(source.bits & sink.bits).size
    }
  }

  world.check_saved_results()
  world.check_stalls()
}

test "whatever makes devices crash or hang, all that can be tested is" (
  crashes: Faults,
  only_hangs: Bool,
  faults: Faults,
  seed: u8,
) {
  settle_every_pairing(crashes, only_hangs, faults, seed)
}

test "two devices that always have a retry on offer still get to meet" {
  settle_every_pairing([(:player, 0b1), (:hub, 0b1)], only_hangs: false, faults: [], seed: 0)
}

type Parts = List<Bits> where it.size <= 2

// Player and panel run tests until they aren't given one at once. The bugs are the panel's.
fn World.run_without_waiting(edit self, fails_on: Parts, crashes_on: Parts) {
  loop {
    for gadget in [Gadget.player, :panel] { @ready(gadget) }
    if @hall.running.is_empty() { return }
    @crash(crashes_on.map(bits => (Gadget.panel, bits)))
    @finish_tests(fails_on.map(bits => (Gadget.panel, bits)))
    expect @expected.size <= 200
  }
}

test "whichever retests keep crashing, all that doesn't crash is tested with no wait" (
  fails_on: Parts,
  retested: Parts,
  crashes_on: Parts,
) {
  var world = World.with_every_gadget()
  world.run_without_waiting(fails_on, crashes_on: [])
  for nth_failure in retested { world.take_step(:retest(u8(nth_failure))) }
  world.take_step(:redial(:panel, true, true))

  crashes = fails_on.first_items(1) + crashes_on.first_items(1)
  world.run_without_waiting([], crashes)
  expect world.has_settled(:player, :panel, crashes.map(bits => (Gadget.panel, bits)))
}

type Delay = Duration where 0s <= it <= 10s

test "however long it takes to choose a test and to send it, both devices get the whole timeout" (
  choosing: Delay,
  sending: [Delay; 2],
  is_sink_first: Bool,
) {
  var world = World.with_every_gadget(), timeout = 5s
  order = if is_sink_first { [Gadget.tv, :box] } else { [Gadget.box, :tv] }
  seats = order.map(gadget => world.clients[Int(gadget)].seat)
  asked = Clock.monotonic()
  _ = tasks.sleep(choosing)
  for seat in seats {
    world.hall.mark_ready(edit world.tx, seat, world.state, asked, false)
  }

  for at, seat in seats {
    _ = tasks.sleep(sending[at])
    world.hall.end_overdue_tests(edit world.tx, Clock.monotonic(), timeout)
    notices = world.hall.take_notices(seat)
    expect notices is [:test(_, _, _)]
    world.hall.start_countdowns(notices)
  }

  deadline = Clock.monotonic() + timeout
  world.hall.end_overdue_tests(edit world.tx, deadline - 1us, timeout)
  for seat in seats { expect world.hall.take_notices(seat) == [] }
  world.hall.end_overdue_tests(edit world.tx, deadline, timeout)
  for seat in seats {
    expect world.hall.take_notices(seat) == [:end(TestNumber(1), :void)]
  }
}

test "a device that has left by its turn to choose is passed over" {
  var world = World.with_every_gadget()
  world.ready(:box)
  seat = world.clients[Int(Gadget.box)].seat
  world.hall.leave(edit world.tx, seat)
  world.hall.pair_if_released(edit world.tx, seat, world.state, world.now)
  world.hall.retry_if_due(edit world.tx, seat, world.state, world.now + 1m)
  expect world.hall.waiting_in_order() == []
}

test "a connection whose firmware is out of date is dismissed, and isn't paired" {
  var world = World { now: Clock.monotonic() }
  client = world.dial_in(:hub, 0)
  _ = world.state.register("core", "hub", "v1", either_role(0))
  world.hall.mark_ready(edit world.tx, client.seat, world.state, Clock.monotonic(), false)
  expect world.hall.take_notices(client.seat) == [:replaced]
}
