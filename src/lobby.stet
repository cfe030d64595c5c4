// The devices that are connected now, and the tests that they're running. None of this is saved, so
// a restart is a disconnection like any other.
//
// This file has the seats and their notices. Its parts have the rest of the Lobby's methods.
part lobby/pairing, lobby/holds, lobby/running

import shared_state { SharedState, Table, Tx, Visitor }
import tasks
import ./couples { Couple, Pairing }
import ./devices { Device, DeviceId, Role }
import ./outbox { Outbox }
import ./planner { Plan }
import ./protocol { Notice, Outcome }
import ./referee { Test }
import ./refusal { Refusal }
import ./results { Result, TestNumber, Verdict }
import ./state { State }
import ./voids { VoidTable }

const notice_added = tasks.Notify.new()

pub shared port Shared = SharedState<Lobby>

// Each connection that has dialed in a device has one seat, until it closes.
pub type SeatId = distinct Int

type Activity =
  | idle
  | waiting(Wait)
  | testing(number: TestNumber, role: Role)
  | replaced  // The device has dialed in again, so this connection is about to be closed.

type Seat { device: Device, activity: Activity = :idle, outbox: Outbox = Outbox() }

pub type Lobby {
  seats: Table<SeatId, Seat> = Table(),
  running: Table<TestNumber, Running> = Table(),
  pub readonly voids: VoidTable = VoidTable(),
  last_seat: Size = 0,
  last_turn: Size = 0,
  last_test: TestNumber,
}

// Tests are numbered from after `last_test`.
pub fn new(last_test: TestNumber) -> SharedState<Lobby> {
  shared_state.new(Lobby { last_test }, Lobby.visit_tables)
}

fn Lobby.visit_tables(edit self, edit visitor: Visitor) {
  @seats.visit_with_rows(edit visitor, Seat.visit_tables)
  @running.visit(edit visitor)
  @voids.visit(edit visitor)
}

fn Seat.visit_tables(edit self, edit visitor: Visitor) { @outbox.visit(edit visitor) }

// ## Coming and going

// A prototype that crashes may leave its old connection open, so the new one takes over.
pub fn Lobby.join(edit self, edit tx: Tx, device: Device) -> SeatId {
  claim before Lobby.tell(_, _, _, notice) { not announces_result(notice) }

  others = @seats.keys_where((_, seat) => seat.device.id == device.id)
  @last_seat += 1
  id = SeatId(@last_seat)
  @seats.put(id, Seat { device })
  for other in others {
    // Connections that dial in together may get here in a different order than they were saved in.
    is_outdated = device.build < @seats.at(other).device.build
    @dismiss(edit tx, if is_outdated { id } else { other })
  }

  id
}

// Returns whether a result of this device's is being saved. A new seat has to wait for that before
// it's ready, or it could be given the same test again.
pub fn Lobby.is_saving_for(self, device: DeviceId) -> Bool {
  @running.any((_, running) => {
    running.trial.to_result() is not none
      and running.trial.assignment.couple.pairing().sides().any(side => side.device == device)
  })
}

// It's safe to call this twice.
pub fn Lobby.leave(edit self, edit tx: Tx, id: SeatId) {
  claim before Lobby.tell(_, _, _, notice) { not announces_result(notice) }
  claim @has_no_new_hold(old self)

  if not @seats.has(id) { return }
  @abandon_test(edit tx, id)
  @seats.remove(id)
}

fn Lobby.dismiss(edit self, edit tx: Tx, id: SeatId) {
  claim @has_no_new_hold(old self) and @held_since(id) is none

  if @seats.at(id).activity is :replaced { return }
  @abandon_test(edit tx, id)
  @seats.at_to_edit(id).activity = :replaced
  @tell(edit tx, id, :replaced)
}

fn Lobby.abandon_test(edit self, edit tx: Tx, id: SeatId) {
  if @seats.at(id).activity is :testing(number, _) { @cut_short(edit tx, number) }
}

// ## Notices

// Coming, going and running out of time may end a test, but only as void.
spec fn announces_result(notice: Notice) -> Bool {
  notice is :end(_, outcome) and outcome is not :void
}

// This is woken whenever a notice is added for the seat.
pub fn doorbell(id: SeatId) -> tasks.Notify { notice_added.derive(Int(id)) }

fn Lobby.tell(edit self, edit tx: Tx, id: SeatId, take notice: Notice) {
  @seats.at_to_edit(id).outbox.push(notice)
  tx.wake_all(doorbell(id))
}

pub fn Lobby.has_notices(self, id: SeatId) -> Bool { not @seats.at(id).outbox.is_empty() }

pub fn Lobby.take_notices(edit self, id: SeatId) -> List<Notice> {
  @seats.at_to_edit(id).outbox.take_all()
}
