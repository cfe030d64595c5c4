// After `READY retest`, a waiting device may be held for its retests' partners.
part of lobby

pub const hold_ended = tasks.Notify.new()

// A hold goes through these in order, though one that runs out of time doesn't lapse first.
type Hold =
  | held      // The device is given only retests.
  | lapsed    // It still is, but has no partner left to wait for.
  | released  // Its hold has ended, and it hasn't yet had its turn to choose a partner.

fn Lobby.is_held(self, id: SeatId) -> Bool {
  @seats.get(id)?.activity is some(:waiting(wait)) and wait.hold is some(:held | :lapsed)
}

spec fn Lobby.held_since(self, id: SeatId) -> MonotonicTime? {
  if @seats.get(id)?.activity is some(:waiting(wait)) and wait.hold is some(:held | :lapsed) {
    wait.since
  } else {
    none
  }
}

// No hold has begun or been made longer.
spec fn Lobby.has_no_new_hold(self, earlier: Lobby) -> Bool {
  every id: SeatId {
    @held_since(id) is none or @held_since(id) == earlier.held_since(id)
  }
}

fn Lobby.connected(self) -> Map<DeviceId, SeatId> {
  var connected = Map<DeviceId, SeatId>()
  @seats.each((id, seat) => {
    if seat.activity is not :replaced { connected[seat.device.id] = id }
  })

  connected
}

// Returns whether this seat has an open retest with a connected partner, other than a retry.
fn Lobby.awaits_partner(self, id: SeatId, connected: Map<DeviceId, SeatId>, state: State) -> Bool {
  state.retested_pairings(@seats.at(id).device.id).any(pairing => {
    source = connected.get(pairing.source) else return false
    sink = connected.get(pairing.sink) else return false
    couple = Couple.of(@seats.at(source).device, @seats.at(sink).device) else return false
    retest = planner.plan_retest(couple, state.open_retests(pairing), @voids.get(couple))
    retest?.worth is some(:retest(_))
  })
}

// This starts no test, so that a connection that's closing has little to do.
pub fn Lobby.lapse_holds(edit self, state: State) {
  claim @has_no_new_hold(old self)

  held = @seats.keys().filter(id => @is_held(id))
  if held.is_empty() { return }
  connected = @connected()
  for id in held {
    invariant every seat: SeatId { @held_since(seat) == (old self).held_since(seat) }

    if @awaits_partner(id, connected, state) { continue }
    if edit @seats.at_to_edit(id).activity is :waiting(wait) { wait.hold = :lapsed }
  }
}

// Ends each hold that has lapsed or run out of time. This starts no test either, so it's quick
// however many there are.
pub fn Lobby.end_holds(edit self, edit tx: Tx, now: MonotonicTime, timeout: Duration) {
  claim @has_no_new_hold(old self)

  for id in @seats.keys() { @end_hold_if_due(edit tx, id, now, timeout) }
}

fn Lobby.end_hold_if_due(
  edit self,
  edit tx: Tx,
  id: SeatId,
  now: MonotonicTime,
  timeout: Duration,
) {
  claim @has_no_new_hold(old self)
  claim if @held_since(id) is some(since) { now - since < timeout }

  :waiting(wait) = @seats.at(id).activity else return
  if wait.hold == :lapsed or (wait.hold == :held and now - wait.since >= timeout) {
    @seats.at_to_edit(id).activity = :waiting(Wait { turn: wait.turn, since: now, hold: :released })
    tx.wake_all(hold_ended)
  }
}

fn Lobby.is_released(self, id: SeatId) -> Bool {
  @seats.get(id)?.activity is some(:waiting(wait)) and wait.hold == :released
}

pub fn Lobby.has_released(self) -> Bool { @seats.any((id, _) => @is_released(id)) }

// A device whose hold has ended is treated as if it had just sent `READY`.
pub fn Lobby.pair_if_released(
  edit self,
  edit tx: Tx,
  id: SeatId,
  state: State,
  now: MonotonicTime,
) {
  claim before Lobby.tell(_, _, _, notice) { not announces_result(notice) }
  claim @has_no_new_hold(old self)

  if not @is_released(id) { return }
  if not @begin_wait(edit tx, id, state, now, is_held: false) { return }

  // Devices that are released together choose in turn, so the rest of them aren't ready yet.
  partners = @waiting_in_order().filter(other => not @is_released(other))
  @start_best_test(edit tx, benches_for(id, partners), state)
}
