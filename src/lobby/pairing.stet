// Has ready devices wait, and chooses which two of them run which test.
part of lobby

// A waiting device's first pause ends after this long, and each later one doubles its wait.
const first_pause = 10s

// The lowest `turn` has waited longest. `pauses` counts those that have ended since `since`.
data Wait { turn: Int, since: MonotonicTime, pauses: Size = 0, hold: Hold? = none }

// Starts the most useful test between this device and one that's waiting, or else has it wait. Two
// waiting devices never gain a test to run together, apart from a retry that comes due, a retest
// that's opened or a hold that ends.
pub fn Lobby.mark_ready(
  edit self,
  edit tx: Tx,
  id: SeatId,
  state: State,
  now: MonotonicTime,
  asks_for_hold: Bool,
) fails Refusal {
  claim before Lobby.tell(_, _, _, notice) { not announces_result(notice) }

  // Nobody is held who hasn't asked, and no other hold is made longer.
  claim every seat: SeatId {
    @held_since(seat) is none
      or @held_since(seat) == (old self).held_since(seat)
      or (seat == id and asks_for_hold and @held_since(seat) == now)
  }

  if @seats.at(id).activity is not :idle { fail Refusal.out_of_order }
  is_held = asks_for_hold and @awaits_partner(id, @connected(), state)
  if not @begin_wait(edit tx, id, state, now, is_held) { return }
  @start_best_test(edit tx, benches_for(id, @waiting_in_order()), state)
}

// Puts a device last among those that are waiting. Returns false if it's dismissed instead.
fn Lobby.begin_wait(
  edit self,
  edit tx: Tx,
  id: SeatId,
  state: State,
  now: MonotonicTime,
  is_held: Bool,
) -> Bool {
  claim every seat: SeatId {
    @held_since(seat) is none
      or if seat == id {
        is_held and @held_since(seat) == now
      } else {
        @held_since(seat) == (old self).held_since(seat)
      }
  }

  // Another connection may have saved new firmware for this device, and ended before it joined.
  if not state.is_current(@seats.at(id).device) {
    @dismiss(edit tx, id)
    return false
  }

  @last_turn += 1
  hold: Hold? = if is_held { :held } else { none }
  @seats.at_to_edit(id).activity = :waiting(Wait { turn: @last_turn, since: now, hold })
  true
}

// A retry may be void for ever, so it's repeated only by devices that have had nothing else to do
// for longer each time. Otherwise it could keep them from ever being free for other partners.
pub fn Lobby.retry_if_due(edit self, edit tx: Tx, id: SeatId, state: State, now: MonotonicTime) {
  claim before Lobby.tell(_, _, _, notice) { not announces_result(notice) }
  claim @has_no_new_hold(old self)

  some(:waiting(wait)) = @seats.get(id)?.activity else return
  if now - wait.since < first_pause * (1 << wait.pauses) { return }
  @seats.at_to_edit(id).activity = :waiting(Wait { ..wait, pauses: wait.pauses + 1 })

  benches = benches_for(id, @waiting_in_order()).filter(bench => @has_had_voids(bench))
  @start_best_test(edit tx, benches, state)
}

// Starts a retest that has just been opened, if both of its devices are waiting.
pub fn Lobby.start_retest(edit self, edit tx: Tx, pairing: Pairing, state: State) {
  claim before Lobby.tell(_, _, _, notice) { not announces_result(notice) }
  claim @has_no_new_hold(old self)

  bench = Bench {
    source: @waiting_seat_of(pairing.source) else return,
    sink: @waiting_seat_of(pairing.sink) else return,
  }

  if @plan_for(bench, state) is some(plan) and plan.worth is :retest(_) {
    @start_test(edit tx, bench, plan)
  }
}

fn Lobby.waiting_seat_of(self, device: DeviceId) -> SeatId? {
  @seats.keys_where((_, seat) => seat.device.id == device and seat.activity is :waiting(_)).first()
}

// Returns the ways to seat this device with one of these partners, in their order.
fn benches_for(id: SeatId, partners: [SeatId]) -> List<Bench> {
  partners.flat_map(partner => [
    Bench { source: partner, sink: id },
    Bench { source: id, sink: partner },
  ])
}

fn Lobby.start_best_test(edit self, edit tx: Tx, benches: [Bench], state: State) {
  if @best_test(benches, state) is some((bench, plan)) { @start_test(edit tx, bench, plan) }
}

fn Lobby.best_test(self, benches: [Bench], state: State) -> (Bench, Plan)? {
  claim if result is none {
    every bench in benches { @plan_for(bench, state) is none }
  }

  // No test beats the chosen one, and it beats those of all the earlier benches.
  claim if result is some((chosen, plan)) {
    any place in 0..benches.size {
      benches[place] == chosen and @plan_for(chosen, state) == plan and every at, bench in benches {
        if @plan_for(bench, state) is some(rival) {
          if at < place { plan.worth.beats(rival.worth) } else { not rival.worth.beats(plan.worth) }
        }
      }
    }
  }

  var best: (Size, Plan)? = none
  for done, bench in benches {
    invariant if best is some((place, leader)) {
      place < done and @plan_for(benches[place], state) == leader and every at in 0..done {
        if @plan_for(benches[at], state) is some(rival) {
          if at < place {
            leader.worth.beats(rival.worth)
          } else {
            not rival.worth.beats(leader.worth)
          }
        }
      }
    } else {
      every at in 0..done { @plan_for(benches[at], state) is none }
    }

    plan = @plan_for(bench, state) else continue
    if best is some((_, best_plan)) and plan.worth.rank() <= best_plan.worth.rank() { continue }
    best = (done, plan)
  }

  (place, plan) = try best
  (benches[place], plan)
}

fn Lobby.plan_for(self, bench: Bench, state: State) -> Plan? {
  // The test is planned for the devices in these two seats.
  claim if result is some(plan) {
    @seats.get(bench.source)?.device == plan.assignment.couple.source
      and @seats.get(bench.sink)?.device == plan.assignment.couple.sink
  }

  // A held device is given only retests.
  claim if result is some(plan) and (@is_held(bench.source) or @is_held(bench.sink)) {
    plan.worth is :retest(_)
  }

  couple = try Couple.of(@seats.at(bench.source).device, @seats.at(bench.sink).device)
  voids = @voids.get(couple)
  retest = planner.plan_retest(couple, state.open_retests(couple.pairing()), voids)
  if retest?.worth is some(:retest(_)) { return retest }
  if @is_held(bench.source) or @is_held(bench.sink) { return none }

  evidence = state.evidence(couple.pairing())
  plan = try planner.better_of(planner.plan(couple, evidence, seed: Int(@last_test), voids), retest)
  waited_out = min(@pauses_of(bench.source), @pauses_of(bench.sink))
  if plan.worth.pauses() <= waited_out { plan } else { none }
}

fn Lobby.pauses_of(self, id: SeatId) -> Size {
  if @seats.at(id).activity is :waiting(wait) { wait.pauses } else { 0 }
}

fn Lobby.has_had_voids(self, bench: Bench) -> Bool {
  (source, sink) = (@seats.at(bench.source).device.id, @seats.at(bench.sink).device.id)
  @voids.by_pairing.has(Pairing { source, sink })
}

pub fn Lobby.waiting_in_order(self) -> List<SeatId> {
  var waiting = List<(Int, SeatId)>()
  @seats.each((id, seat) => {
    if seat.activity is :waiting(wait) { waiting.push((wait.turn, id)) }
  })

  waiting.sorted().map(((_, id)) => id)
}
