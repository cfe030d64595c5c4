import ./devices { Device, DeviceId, MakerId }
import ./fixtures { couple_of, either_role, failing, passing }
import ./results { Result }

fn couple_with(source_bits: u64, sink_bits: u64) -> Couple {
  couple_of(
    Device { id: DeviceId(1), maker: MakerId(1), build: 1, abilities: either_role(source_bits) },
    Device { id: DeviceId(2), maker: MakerId(2), build: 1, abilities: either_role(sink_bits) },
  )
}

// `source` and `sink` are those sides' results with other partners, one with each.
fn evidence_of(here: [Result], source: [Result] = [], sink: [Result] = []) -> Evidence {
  Evidence {
    pairing: Tallies.of(here),
    source: side_tallies(here, source),
    sink: side_tallies(here, sink),
  }
}

fn side_tallies(here: [Result], elsewhere: [Result]) -> Frozen<Tallies> {
  var tallies = Tallies.of(here)
  for each in elsewhere { tallies.add(each, earlier: []) }
  Frozen.of(tallies)
}

// Runs a pairing's tests until it's finished, and returns their results.
fn run_to_end(couple: Couple, seed: Size, passes: fn(u64) -> Bool) -> List<Result> {
  var results = List<Result>()
  loop {
    next = plan(couple, evidence_of(results), seed) else return results
    bits = next.assignment.features.bits
    expect results.all(earlier => earlier.features.bits != bits)
    results.push(if passes(bits) { passing(bits) } else { failing(bits) })
  }
}

fn bits_of(results: [Result]) -> List<u64> { results.map(each => each.features.bits) }

test "devices with no feature in common get one basic test" {
  expect bits_of(run_to_end(couple_with(0b01, 0b10), 0, _ => true)) == [0]
}

test "the 45 pairs of ten features take at most 12 tests" {
  expect run_to_end(couple_with(0x3ff, 0x3ff), each(0..56), _ => true).size <= 12
}

test "a failure is narrowed down, and the features that it hid are tried again" {
  results = run_to_end(couple_with(0b111, 0b111), 0, bits => (bits & 0b010) == 0)
  expect bits_of(results) == [0b111, 0, 0b001, 0b010, 0b100, 0b101]
}

test "a pairing that fails even with no features gets no more tests" {
  expect bits_of(run_to_end(couple_with(0xff, 0xff), 0, _ => false)) == [0b1111, 0]
}

test "pairs that a device has never tried come before pairs that are only new to its partner" {
  evidence = evidence_of([], source: [passing(0x0f)], sink: [passing(0x0f)])
  next = plan(couple_with(0xff, 0xff), evidence, each(0..37)) else panic("nothing is tried yet")
  expect (next.assignment.features.bits & 0xf0).count_ones() >= 3
}

test "one feature that a device has never tried is worth more than a full test of tried ones" {
  familiar = evidence_of([], source: [passing(0x0f)], sink: [passing(0x0f)])
  novel = evidence_of([passing(0)], source: [passing(0x0f)], sink: [passing(0x10)])
  full = plan(couple_with(0x1f, 0x0f), familiar, 0) else panic("the pairing is new")
  single = plan(couple_with(0x1f, 0x10), novel, 0) else panic("one feature is left")
  expect single.worth.rank() > full.worth.rank()
}

// Returns the features and the purpose of a new pairing's first test.
fn first_test(source: [Result], sink: [Result]) -> (u64, Purpose) {
  next = plan(couple_with(0xff, 0xff), evidence_of([], source, sink), 0) else panic("it's new")
  :gain(gain) = next.worth else panic("nothing has been void")
  (next.assignment.features.bits, gain.purpose)
}

test "a failure is first tried again with another partner, and then with fewer features" {
  basics = [passing(0)]
  expect first_test(basics + [failing(0xf0)], [passing(0xf0)]) == (0xf0, :separate)
  expect first_test([passing(0x70), failing(0xf0), failing(0xf0)], basics) == (0x80, :separate)
}

test "a feature that's known to fail is kept out of other tests, and rechecked last" {
  broken = [passing(0), failing(0b1), failing(0b1)]
  expect first_test(broken, []) == (0b11110, :cover)

  couple = couple_with(0b11, 0b11)
  last = plan(couple, evidence_of([passing(0b10)], broken), 0) else panic("one test is left")
  expect last.assignment.features.bits == 0b1
    and last.worth is :gain(Gain { purpose: :recheck, .. })
}

test "a partner that's known to work is the better judge of a suspect" {
  suspect = [passing(0), failing(0b1)]
  worths = [[passing(0)], [passing(0b1)]].map(partner => {
    plan(couple_with(0b1, 0b1), evidence_of([], suspect, partner), 0)?.worth else panic("it's new")
  })

  expect worths[1].rank() > worths[0].rank()
}

test "the seed chooses among equally good tests" {
  chosen = List.filled_by(37, seed => plan(couple_with(0xff, 0xff), evidence_of([]), seed))
  feature = each(0..8)
  expect chosen.any(next => next?.assignment.features.has(feature) == false)
}

test "whatever the verdicts, each shared pair passes or includes something that failed alone" (
  source_gaps: u8,
  sink_gaps: u8,
  seed: u8,
  verdicts: List<Bool>,
) {
  shared = u64(~source_gaps & ~sink_gaps)
  var later = copy verdicts
  couple = couple_with(~source_gaps, ~sink_gaps)
  results = run_to_end(couple, seed, _ => later.pop() else true)
  expect bits_of(results).all(bits => (bits & ~shared) == 0 and bits.count_ones() <= 4)

  for pair in u64(0)..256 {
    if pair.count_ones() > 2 or (pair & ~shared) != 0 { continue }
    expect results.any(each => {
      bits = each.features.bits
      if each.sink_verdict is :passed { (pair & ~bits) == 0 } else { (bits & ~pair) == 0 }
    })
  }
}
