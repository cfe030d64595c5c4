// The tests that are running: their start, traffic and verdicts, and how they end.
part of lobby

pub const test_ended = tasks.Notify.new()

// The seats that a test is run between.
data Bench { source: SeatId, sink: SeatId }

fn Bench.seat(self, role: Role) -> SeatId {
  match role {
    :source => @source
    :sink => @sink
  }
}

// A test's time starts once both of its `TEST`s have been sent, so none of it goes on choosing that
// test or any other.
type Countdown = none_sent | one_sent | started(at: MonotonicTime)

fn Countdown.note_sent(edit self, now: MonotonicTime) {
  // The first `TEST` never starts the time, and it never starts before the last.
  claim if self is :started(at) { old self is not :none_sent and at == now }

  self = if self is :none_sent { :one_sent } else { :started(now) }
}

data Running { bench: Bench, trial: Test, countdown: Countdown = :none_sent }

fn Lobby.start_test(edit self, edit tx: Tx, bench: Bench, plan: Plan) {
  // Only the bench's seats are told of the test, each with its own role and the planned features.
  claim before Lobby.tell(_, _, receiver, notice) {
    notice is :test(_, role, features)
      and features == plan.assignment.features
      and receiver == if role is :source { bench.source } else { bench.sink }
  }

  claim @has_no_new_hold(old self)

  number = TestNumber(Int(@last_test) + 1)
  @last_test = number
  @running.put(number, Running { bench, trial: Test(number, plan.assignment) })
  for role in Role.all {
    @seats.at_to_edit(bench.seat(role)).activity = :testing(number, role)
    @tell(edit tx, bench.seat(role), :test(number, role, plan.assignment.features))
  }
}

fn Lobby.role_in(self, id: SeatId, number: TestNumber) -> Role? {
  claim every held: Role {
    (result == held) == (@seats.get(id)?.activity == :testing(number, held))
  }

  if @seats.get(id)?.activity is some(:testing(current, role)) and current == number {
    role
  } else {
    none
  }
}

// A sender that gets too far ahead is refused, so a slow partner loses neither traffic nor its
// seat.
pub fn Lobby.pass_on(edit self, edit tx: Tx, id: SeatId, number: TestNumber, payload: Str)
    fails Refusal {
  // The payload is queued once, unchanged, for the seat in the test's other role.
  claim Lobby.tell.calls.size == if succeeds { 1 } else { 0 }
  claim before Lobby.tell(_, _, receiver, notice) {
    notice is :traffic(sent_in, sent)
      and sent_in == number
      and sent == payload
      and (old self).role_in(id, number) is some(own_role)
      and (old @running).get(number)?.bench is some(bench)
      and receiver == if own_role is :source { bench.sink } else { bench.source }
  }

  role = @role_in(id, number) else fail Refusal.not_in_test
  partner = @running.at(number).bench.seat(role.opposite())
  if @role_in(partner, number) is none { fail Refusal.not_in_test }  // The result is being saved.

  if not @seats.at(partner).outbox.has_room_for(payload) { fail Refusal.partner_behind }
  @tell(edit tx, partner, :traffic(number, payload))
}

// Returns the result if this was the second verdict. The caller then has to save it and call
// `end_test`. Both devices stay busy till then, so that their next tests are planned from it.
pub fn Lobby.give_verdict(
  edit self,
  id: SeatId,
  number: TestNumber,
  verdict: Verdict,
) -> (Couple, Result)? fails Refusal {
  // The verdict goes to the referee under the role that this seat has in that test.
  claim before Test.give_verdict(_, speaker, said) {
    (old self).role_in(id, number) == speaker and said == verdict
  }

  // A result comes only from the referee, who needs both verdicts.
  claim if succeeds and result is some((couple, decided)) {
    any Test.to_result(judged) returned found {
      found == decided and judged.assignment.couple == couple
    }
  }

  role = @role_in(id, number) else fail Refusal.not_in_test
  edit trial = @running.at_to_edit(number).trial
  trial.give_verdict(role, verdict)
  (trial.assignment.couple, try trial.to_result())
}

// Call this with the notices that a connection has taken, as it sends them. That happens for every
// request, so the clock is read only for a `TEST`.
pub fn Lobby.start_countdowns(edit self, notices: [Notice]) {
  for notice in notices {
    :test(number, _, _) = notice else continue
    if edit @running.get_to_edit(number) is some(running) {
      running.countdown.note_sent(Clock.monotonic())
    }
  }
}

// A device that hangs mustn't keep its partner for good. One that's too far behind in its reading
// to be told of the test is disconnected instead.
pub fn Lobby.end_overdue_tests(edit self, edit tx: Tx, now: MonotonicTime, timeout: Duration) {
  claim before Lobby.tell(_, _, _, notice) { not announces_result(notice) }

  // A test runs out of time only once both seats have had the whole timeout.
  claim before Lobby.cut_short(hall, _, number) {
    hall.running.get(number)?.countdown is some(:started(at)) and now - at >= timeout
  }

  for number in @running.keys() {
    :started(at) = @running.at(number).countdown else continue
    if now - at >= timeout { @cut_short(edit tx, number) }
  }
}

// A test that has both verdicts stands, and ends once it's saved.
fn Lobby.cut_short(edit self, edit tx: Tx, number: TestNumber) {
  trial = @running.at(number).trial
  if trial.to_result() is not none { return }
  @voids.note_void(trial.assignment)
  @end_test(edit tx, number, :void)
}

// Does nothing if the test has already ended.
pub fn Lobby.end_test(edit self, edit tx: Tx, number: TestNumber, outcome: Outcome) {
  claim @has_no_new_hold(old self)

  bench = @running.get(number)?.bench else return
  if outcome is :passed | :failed { @voids.note_result(@running.at(number).trial.assignment) }
  @running.remove(number)
  tx.wake_all(test_ended)
  for id in [bench.source, bench.sink] {
    if @role_in(id, number) is none { continue }  // It left while the result was being saved.
    @seats.at_to_edit(id).activity = :idle
    @tell(edit tx, id, :end(number, outcome))
  }
}
