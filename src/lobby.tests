// Devices come, go and speak in any order, and what they're told is checked against the spec.
import ./fixtures { either_role }

// The first two are from one maker.
table Gadget | maker: Str | bits: u64 | roles: [Role] {
  box        | "acme"     | 0b011     | [:source]
  screen     | "acme"     | 0b111     | [:sink]
  tv         | "bolt"     | 0b110     | [:sink]
  hub        | "core"     | 0b101     | [:source, :sink]
}

type Step =
  | ready(Gadget)
  | all_ready
  | speak(Gadget, Verdict)
  | all_speak(Verdict)
  | send(Gadget)
  | redial(Gadget, hangs_up_first: Bool, has_new_firmware: Bool)
  | finish_saving
  | time_out

// What a device knows from the notices that it has had.
data Client {
  gadget: Gadget,
  seat: SeatId,
  firmware: Int,
  is_waiting: Bool = false,
  current: (TestNumber, Role)? = none,
}

type World {
  state: State = State.new(),
  hall: Lobby = Lobby { last_test: TestNumber(0) },
  tx: Tx = Tx.for_test(),
  clients: List<Client> = [],
  verdicts: List<(TestNumber, Verdict)> = [],
  saving: List<(Couple, Result)> = [],
}

fn World.dial_in(edit self, gadget: Gadget, firmware: Int) -> Client {
  abilities = devices.Abilities { ..either_role(gadget.bits), roles: gadget.roles }
  device = @state.register(gadget.maker, gadget.name, "v{firmware}", abilities)
  Client { gadget, seat: @hall.join(edit @tx, device), firmware }
}

fn World.ready(edit self, gadget: Gadget) {
  client = copy @clients[Int(gadget)]
  if client.is_waiting or client.current is not none { return }
  @clients[Int(gadget)].is_waiting = true
  @hall.mark_ready(edit @tx, client.seat, @state, Clock.monotonic())
  @read_notices()
}

fn World.speak(edit self, gadget: Gadget, verdict: Verdict) {
  client = copy @clients[Int(gadget)]
  (number, _) = client.current else return
  decided = @hall.give_verdict(client.seat, number, verdict) catch :already_given { return }
  @verdicts.push((number, verdict))
  if decided is some(finished) { @saving.push(finished) }
}

fn World.send(edit self, gadget: Gadget) {
  client = copy @clients[Int(gadget)]
  (number, _) = client.current else return
  partner = @clients.find_where(other => other.gadget != gadget and other.current?.0 == number)
  if partner is none {
    expect @hall.pass_on(edit @tx, client.seat, number, "ping") fails :not_in_test
    return
  }

  @hall.pass_on(edit @tx, client.seat, number, "ping")
  for at, other in @clients {
    expected: List<Notice> = if partner == at { [:traffic(number, "ping")] } else { [] }
    expect @hall.take_notices(other.seat) == expected
  }
}

fn World.redial(edit self, gadget: Gadget, hangs_up_first: Bool, has_new_firmware: Bool) {
  earlier = copy @clients[Int(gadget)]
  if hangs_up_first { @hall.leave(edit @tx, earlier.seat) }
  client = @dial_in(gadget, earlier.firmware + if has_new_firmware { 1 } else { 0 })
  @clients[Int(gadget)] = client
  if not hangs_up_first { expect @hall.take_notices(earlier.seat).last() == :replaced }
  @hall.leave(edit @tx, earlier.seat)
}

fn World.finish_saving(edit self) {
  while @saving.pop() is some((couple, finished)) {
    said = @verdicts.filter(each => each.0 == finished.number).map(each => each.1)
    expect said.size == 2 and finished.has_passed() == (said == [:passed, :passed])
    _ = @state.record(couple, finished)
    @hall.end_test(edit @tx, finished.number, :passed)
  }
}

fn World.read_notices(edit self) {
  var started = List<(Gadget, Role, u64)>()
  for edit client in @clients {
    for notice in @hall.take_notices(client.seat) {
      if notice is :test(number, role, features) {
        expect client.is_waiting and client.gadget.roles.has(role)
        expect (features.bits & ~client.gadget.bits) == 0
        client = Client { ..client, is_waiting: false, current: (number, role) }
        started.push((client.gadget, role, features.bits))
      } else {
        expect notice is :end(number, _) and client.current?.0 == number
        client.current = none
      }
    }
  }

  expect started.is_empty()
    or (started is [a, b] and a.0.maker != b.0.maker and a.1 != b.1 and a.2 == b.2)
}

fn World.check_nobody_is_stuck(self) {
  for client in @clients {
    (number, _) = client.current else continue
    is_being_saved = @saving.any(each => each.1.number == number)
    expect is_being_saved or @clients.count(other => other.current?.0 == number) == 2
  }

  waiting = @clients.filter(each => each.is_waiting).map(each => @hall.seats.at(each.seat).device)
  for couple in waiting.flat_map(source => waiting.filter_map(sink => Couple.of(source, sink))) {
    expect planner.plan(couple, @state.evidence(couple.pairing()), 0) is none
  }
}

test "every test is allowed, and nobody waits for a partner that's gone or free" (
  steps: List<Step>,
) {
  var world = World {}
  for gadget in Gadget.all {
    client = world.dial_in(gadget, 0)
    world.clients.push(client)
  }

  for step in [Step.all_ready] + steps {
    match step {
      :ready(gadget) => world.ready(gadget)
      :all_ready => for gadget in Gadget.all { world.ready(gadget) }
      :speak(gadget, verdict) => world.speak(gadget, verdict)
      :all_speak(verdict) => for gadget in Gadget.all { world.speak(gadget, verdict) }
      :send(gadget) => world.send(gadget)
      :redial(gadget, hangs_up_first, has_new_firmware) =>
        world.redial(gadget, hangs_up_first, has_new_firmware)
      :finish_saving => world.finish_saving()
      :time_out => world.hall.end_overdue_tests(edit world.tx, Clock.monotonic() + 1m, 1m)
    }

    world.read_notices()
    world.check_nobody_is_stuck()
  }
}

test "a connection whose firmware is out of date is dismissed, and isn't paired" {
  var world = World {}
  client = world.dial_in(:hub, 0)
  _ = world.state.register("core", "hub", "v1", either_role(0))
  world.hall.mark_ready(edit world.tx, client.seat, world.state, Clock.monotonic())
  expect world.hall.take_notices(client.seat) == [:replaced]
}
