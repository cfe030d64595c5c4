// Serves a connection once it has dialed in a device.
import shared_state
import tasks
import server/listener
import server/rules
import server/saved_state
import ./couples { Couple, Pairing }
import ./devices { Device }
import ./features { Catalog }
import ./lobby { Lobby, SeatId, Shared }
import ./protocol { max_line_size, Outcome, Request }
import ./refusal { Refusal }
import ./results { Result, TestNumber }
import ./state { database, State }

// However the connection ends, even in a panic, this is dropped, and that frees its partner.
unique type Presence { seat: SeatId } cleanup leave(seat)

fn leave(seat: SeatId) {
  shared_state.change(Shared, (hall, tx) => hall.leave(edit tx, seat))

  // A hold on this device's account ends, even if it's back before the clock is next looked at.
  state = database.state()
  shared_state.change(Shared, (hall, _) => hall.lapse_holds(state))
}

pub fn serve(edit connection: listener.Connection, device: Device, catalog: Catalog) {
  presence = Presence {
    seat: shared_state.change(Shared, (hall, tx) => hall.join(edit tx, device)),
  }

  is_free = lobby.test_ended.wait_until(
    forever,
    () => not shared_state.read(Shared, hall => hall.is_saving_for(device.id)),
  )
  if not is_free { return }  // This task was canceled.

  connection.idle_timeout = forever  // A device may wait all day. TCP keepalive drops a dead one.
  connection.send("OK\n")
  loop {
    notices = shared_state.change(Shared, (hall, _) => {
      taken = hall.take_notices(presence.seat)
      hall.start_countdowns(taken)
      taken
    })

    connection.send(protocol.notice_lines(notices, catalog))
    if notices.has(:replaced) { return }

    connection.mark_idle()
    line = connection.read_line_or(
      max_line_size,
      lobby.doorbell(presence.seat),
      () => shared_state.read(Shared, hall => hall.has_notices(presence.seat)),
    ) else continue

    reply = answer(presence.seat, protocol.parse(line, catalog)) catch reason {
      protocol.refusal_line(reason)
    }

    connection.send(reply)
  }
}

fn answer(seat: SeatId, request: Request) -> Text fails Refusal {
  // A verdict is taken only from a `VERDICT` line, and for the device that sent it.
  claim before Lobby.give_verdict(_, speaker, number, verdict) {
    speaker == seat and request == :verdict(number, verdict)
  }

  // Traffic is passed on just as it was in the `SEND` request, and for the device that sent it.
  claim before Lobby.pass_on(_, _, sender, number, payload) {
    sender == seat and request is :send(sent_in, sent) and sent_in == number and sent == payload
  }

  // A hold is asked for only by `READY retest`, and for the device that sent it.
  claim before Lobby.mark_ready(_, _, asker, _, _, asks_for_hold) {
    asker == seat and request == :ready(asks_for_hold)
  }

  // Only a result that this verdict completed is saved.
  claim before State.record(_, couple, saved) {
    any Lobby.give_verdict(_, _, _, _) returned decided { decided == (couple, saved) }
  }

  match request {
    :ready(asks_for_hold) => mark_ready(seat, asks_for_hold)
    :send(number, payload) =>
      shared_state.change(Shared, (hall, tx) => hall.pass_on(edit tx, seat, number, payload))
    :verdict(number, verdict) => {
      decided = shared_state.change(Shared, (hall, _) => hall.give_verdict(seat, number, verdict))
      if decided is some((couple, new_result)) { conclude(couple, new_result) }
    }
    :login(_) | :device(_, _, _) | :report | :retest(_) => fail Refusal.out_of_order
  }

  "OK\n"
}

fn mark_ready(seat: SeatId, asks_for_hold: Bool) fails Refusal {
  state = database.state()
  shared_state.change(Shared, (hall, tx) => {
    claim Lobby.best_test.calls.size <= 1

    hall.mark_ready(edit tx, seat, state, Clock.monotonic(), asks_for_hold)
  })
}

pub fn start_retest(pairing: Pairing) {
  state = database.state()
  shared_state.change(Shared, (hall, tx) => hall.start_retest(edit tx, pairing, state))
}

// If saving fails or this task is stopped, dropping this still ends the test for both devices.
unique type Saving { number: TestNumber } cleanup end_unsaved(number)

fn end_unsaved(number: TestNumber) {
  claim before Lobby.tell(_, _, _, notice) { notice == :end(number, :unsaved) }

  shared_state.change(Shared, (hall, tx) => hall.end_test(edit tx, number, :unsaved))
}

fn announce(number: TestNumber, outcome: Outcome) {
  claim before Lobby.tell(_, _, _, notice) { notice == :end(number, outcome) }

  shared_state.change(Shared, (hall, tx) => hall.end_test(edit tx, number, outcome))
}

// Neither device hears the outcome until it's on disk.
fn conclude(couple: Couple, new_result: Result) {
  claim before announce(number, outcome) {
    number == new_result.number
      and any saved_state.Database<State>.change<Bool>(_, _, _) returned is_saved {
        State.record(_, couple, new_result) returned is_saved
          and outcome == outcome_of(new_result, is_saved)
      }
  }

  saving = Saving { number: new_result.number }
  is_recorded = database.change(
    rules.no_caller(),
    (state, _) => state.record(couple, new_result),
  ) catch failure {
    Log.line("can't save a result: {failure}")
    return
  }

  announce(saving.number, outcome_of(new_result, is_recorded))
  saving.cancel_cleanup()
}

// A result isn't recorded if new firmware overtook it.
pub fn outcome_of(decided: Result, is_recorded: Bool) -> Outcome {
  spec both_say_pass = decided.source_verdict is :passed and decided.sink_verdict is :passed
  claim (result is :passed) == (is_recorded and both_say_pass)
  claim (result is :failed) == (is_recorded and not both_say_pass)
  claim (result is :void) == not is_recorded

  if not is_recorded { return :void }
  if decided.has_passed() { :passed } else { :failed }
}

// Choosing many tests can take seconds, so that's done in other tasks than the one that keeps time.
pub fn watch_the_clock(timeout: Duration) {
  _ = tasks.all(() => end_what_is_overdue(timeout), pair_released_devices, start_due_retries)
}

fn end_what_is_overdue(timeout: Duration) {
  while tasks.sleep(1s) is :woke {
    (state, now) = (database.state(), Clock.monotonic())
    shared_state.change(Shared, (hall, tx) => {
      hall.end_overdue_tests(edit tx, now, timeout)
      hall.lapse_holds(state)
      hall.end_holds(edit tx, now, timeout)
    })
  }
}

fn pair_released_devices() {
  while tasks.may_wait() and lobby.hold_ended.wait_until(forever, has_released) {
    take_turns(:release)
  }
}

fn has_released() -> Bool { shared_state.read(Shared, hall => hall.has_released()) }

fn start_due_retries() {
  while tasks.sleep(1s) is :woke { take_turns(:retry) }
}

type Occasion = release | retry

// Offers each waiting device a test, longest wait first. Other tasks run in between, so a `TEST` is
// sent as soon as it's chosen, and a device may have left or been paired by its turn.
fn take_turns(occasion: Occasion) {
  for seat in shared_state.read(Shared, hall => hall.waiting_in_order()) {
    if not tasks.yield_now() { return }
    state = database.state()
    shared_state.change(Shared, (hall, tx) => {
      claim Lobby.best_test.calls.size <= 1

      match occasion {
        :release => hall.pair_if_released(edit tx, seat, state, Clock.monotonic())
        :retry => hall.retry_if_due(edit tx, seat, state, Clock.monotonic())
      }
    })
  }
}
