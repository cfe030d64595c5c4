// Proves that what a maker is told doesn't depend on other makers' names, device names or firmware.
// Each proof takes one step in two events, `a` and `b`, that differ only in those. Nothing calls
// this code. Add a proof here for each new request that's given the State.
import shared_state { Tx }
import ./couples { Couple, Pairing }
import ./devices { Abilities, Device, Name }
import ./lobby { Lobby, SeatId }
import ./refusal { Refusal }
import ./report
import ./results { Result, TestNumber }
import ./state { agree_on_names_of, differ_only_in_names, State }
import ./voids { VoidTable }

// A report is the same line for line, so its order and its `peer#` numbers give nothing away.
// The void tests are the lobby's, which is the same in both events.
pub proof fn report_ignores_other_names(a: State, b: State, voids: VoidTable, reader: Str) {
  require differ_only_in_names(a, b), agree_on_names_of(a, b, reader)
  claim if report.lines_for(a, voids, reader) returns in_a {
    if report.lines_for(b, voids, reader) returns in_b { in_a == in_b }
  }

  if a.find_maker(reader) is some(maker) { state.own_devices_agree(a, b, maker) }
}

type Reply<T> = accepted(T) | refused(Refusal)

pub data Names { maker: Text, device: Name, firmware: Name }

fn dial_in(edit event: State, names: Names, abilities: Abilities) -> Reply<Device> {
  :accepted(event.register(names.maker, names.device, names.firmware, abilities) catch reason {
    return :refused(reason)
  })
}

// Whatever a device is called, it gets the same id or the same refusal, and its names reach no
// other table.
pub fn dialing_in_ignores_names(
  edit a: State,
  edit b: State,
  in_a: Names,
  in_b: Names,
  abilities: Abilities,
) -> ProofOnly<Bool> fails nothing {
  proved require differ_only_in_names(a, b)
  proved require a.meaning_of(in_a.maker, in_a.device, in_a.firmware)
    == b.meaning_of(in_b.maker, in_b.device, in_b.firmware)
  claim result

  reply_a = dial_in(edit a, in_a, abilities)
  reply_b = dial_in(edit b, in_b, abilities)
  prove reply_a == reply_b
  prove identical(a.devices, b.devices)
  prove identical(a.histories, b.histories)
  proof_only(reply_a == reply_b and differ_only_in_names(a, b))
}

fn after_ready(
  take hall: Lobby,
  take tx: Tx,
  seat: SeatId,
  event: State,
  now: MonotonicTime,
  asks_for_hold: Bool,
) -> Reply<Lobby> {
  hall.mark_ready(edit tx, seat, event, now, asks_for_hold) catch reason { return :refused(reason) }
  :accepted(hall)
}

// `READY` gets the same reply, and leaves the same tests running and the same notices waiting.
pub fn pairing_ignores_names(
  a: State,
  b: State,
  hall: Lobby,
  tx: Tx,
  seat: SeatId,
  now: MonotonicTime,
  asks_for_hold: Bool,
) -> ProofOnly<Bool> fails nothing {
  proved require differ_only_in_names(a, b)
  claim result

  in_a = after_ready(hall, copy tx, seat, a, now, asks_for_hold)
  in_b = after_ready(hall, copy tx, seat, b, now, asks_for_hold)
  proof_only(identical(in_a, in_b))
}

// The other steps of the lobby that are given the State.
pub type LobbyStep = retry(SeatId) | start_retest(Pairing) | lapse_holds | pair_released(SeatId)

fn after_step(
  take hall: Lobby,
  take tx: Tx,
  step: LobbyStep,
  event: State,
  now: MonotonicTime,
) -> Lobby {
  match step {
    :retry(seat) => hall.retry_if_due(edit tx, seat, event, now)
    :start_retest(pairing) => hall.start_retest(edit tx, pairing, event)
    :lapse_holds => hall.lapse_holds(event)
    :pair_released(seat) => hall.pair_if_released(edit tx, seat, event, now)
  }

  hall
}

// The same goes for a retry, a retest that has just been opened, and the end of a hold.
pub fn waiting_ignores_names(
  a: State,
  b: State,
  hall: Lobby,
  tx: Tx,
  step: LobbyStep,
  now: MonotonicTime,
) -> ProofOnly<Bool> fails nothing {
  proved require differ_only_in_names(a, b)
  claim result

  in_a = after_step(hall, copy tx, step, a, now)
  in_b = after_step(hall, copy tx, step, b, now)
  proof_only(identical(in_a, in_b))
}

fn ask_for_retest(edit event: State, maker: Str, number: TestNumber) -> Reply<Pairing> {
  :accepted(event.open_retest(maker, number) catch reason { return :refused(reason) })
}

// Whatever a maker is called, `RETEST` opens the same retest or gets the same refusal.
pub fn retesting_ignores_names(
  edit a: State,
  edit b: State,
  in_a: Str,
  in_b: Str,
  number: TestNumber,
) -> ProofOnly<Bool> fails nothing {
  proved require differ_only_in_names(a, b), a.find_maker(in_a) == b.find_maker(in_b)
  claim result

  reply_a = ask_for_retest(edit a, in_a, number)
  reply_b = ask_for_retest(edit b, in_b, number)
  proof_only(reply_a == reply_b and differ_only_in_names(a, b))
}

// A result counts in both events or in neither, and gives out the same `peer#` numbers.
pub fn recording_ignores_names(
  edit a: State,
  edit b: State,
  couple: Couple,
  new_result: Result,
) -> ProofOnly<Bool> fails nothing {
  proved require differ_only_in_names(a, b)
  claim result

  counts_in_a = a.record(couple, new_result)
  counts_in_b = b.record(couple, new_result)
  proof_only(counts_in_a == counts_in_b and differ_only_in_names(a, b))
}

// A restart works out the same tallies.
pub fn recounting_ignores_names(edit a: State, edit b: State) -> ProofOnly<Bool> fails nothing {
  proved require differ_only_in_names(a, b)
  claim result

  a.recount()
  b.recount()
  proof_only(differ_only_in_names(a, b))
}
