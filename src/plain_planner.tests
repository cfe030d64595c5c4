// Which tests a pairing still needs, and why, for lobby.tests to judge the relay's choices by. It
// follows README.md's "How tests are chosen", and calls none of the relay's code.
import ./model { includes, parts_of, PlainEvent, PlainRetest, PlainSide, PlainTest }

// From least to most urgent.
pub type Reason = retry | recheck | cover | separate

// A feature, a pair or the basic function, in one pairing.
pub data Part {
  bits: u64,
  reason: Reason,
  is_new_to_a_side: Bool,
  needs_own_test: Bool,
  voids_as_retry: Int,
}

// Returns the parts of `shared` that the pairing could test next. `voids` has the tests on the
// current firmware that were cut short, and both devices have been waiting for `waited`.
pub fn open_parts(
  event: PlainEvent,
  voids: [PlainTest],
  source: Int,
  sink: Int,
  shared: u64,
  waited: Duration,
) -> List<Part> {
  sides = [PlainSide { device: source, role: :source }, PlainSide { device: sink, role: :sink }]
  here = event.tests.filter(each => each.source == source and each.sink == sink)
  void_here = voids.filter(each => each.source == source and each.sink == sink)
  var unsettled = List<Part>()
  for bits in parts_of(shared) {
    is_settled = has_passed(here, bits)
      or here.any(each => includes(bits, each.bits) and not has_passed(here, each.bits))

    if is_settled { continue }
    has_failed_here = here.any(each => includes(each.bits, bits))
    records = sides.map(side => event.tests_of(side, bits))
    never_passed = records.filter(tests => tests.all(each => not each.has_passed))
    void_with = void_here.filter(each => includes(each.bits, bits))
    is_retry = void_with.size >= 2
    reason: Reason = if is_retry {
      :retry
    } else if never_passed.any(tests => pairings_with(tests, bits) >= 2) {
      :recheck
    } else if has_failed_here or never_passed.any(tests => tests.size >= 1) {
      :separate
    } else {
      :cover
    }

    unsettled.push(Part {
      bits,
      reason,
      is_new_to_a_side: records.any(tests => tests.is_empty()),
      needs_own_test: is_retry or has_failed_here or never_passed.any(tests => tests.size >= 2),
      voids_as_retry: if is_retry { void_with[2..].count(each => each.bits == bits) } else { 0 },
    })
  }

  unsettled.filter(part => {
    is_due(part.voids_as_retry, waited)
      and not unsettled.any(
        other => other != part and other.needs_own_test and includes(part.bits, other.bits)
      )
  })
}

// Returns the pairing's open retests that could be run now.
pub fn due_retests(
  event: PlainEvent,
  source: Int,
  sink: Int,
  waited: Duration,
) -> List<PlainRetest> {
  event.retests.filter(each => {
    (each.failure.source, each.failure.sink) == (source, sink)
      and each.closed_by is none
      and is_due(each.void_tries - 2, waited)
  })
}

fn is_due(voids_as_retry: Int, waited: Duration) -> Bool {
  voids_as_retry < 1 or waited >= 10s * 2.pow(voids_as_retry - 1)
}

fn has_passed(tests: [PlainTest], bits: u64) -> Bool {
  tests.any(each => each.has_passed and includes(each.bits, bits))
}

// Counts the pairings that had one of these tests with exactly these features.
fn pairings_with(tests: [PlainTest], bits: u64) -> Int {
  Set.of(tests.filter(each => each.bits == bits).map(each => (each.source, each.sink))).size
}
