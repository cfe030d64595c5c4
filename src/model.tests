// An event as a plain list of the tests that count. It's written from README.md, and calls none of
// the relay's code, so that tests can compare the two. A set of features is a mask of bits.
import ./devices { Role }

// A device is known by its position in a test's own list.
pub data PlainSide { device: Int, role: Role }
pub data PlainTest { number: Int, source: Int, sink: Int, bits: u64, has_passed: Bool }

// `voids` has the tests that were cut short, which don't count. `firmware_in` has the version that
// a device had in a test, by the test's number and the device.
pub data PlainEvent {
  tests: List<PlainTest> = [],
  voids: List<PlainTest> = [],
  retests: List<PlainRetest> = [],
  firmware_in: Map<(Int, Int), Text> = Map(),
}

// `reflashed` lists the devices that have had new firmware since the failure.
pub data PlainRetest {
  failure: PlainTest,
  closed_by: PlainTest? = none,
  void_tries: Int = 0,
  reflashed: List<Int> = [],
}

pub fn includes(bits: u64, part: u64) -> Bool { (bits & part) == part }

// Returns the parts of `bits` that have no feature, one, or two.
pub fn parts_of(bits: u64) -> List<u64> {
  var parts = List<u64>()
  for part in u64(0)..=bits {
    if includes(bits, part) and part.count_ones() <= 2 { parts.push(part) }
  }

  parts
}

pub fn PlainTest.sides(self) -> List<PlainSide> {
  [PlainSide { device: @source, role: :source }, PlainSide { device: @sink, role: :sink }]
}

pub fn PlainTest.involves(self, device: Int) -> Bool { @source == device or @sink == device }

pub fn PlainTest.repeats(self, other: PlainTest) -> Bool {
  @sides() == other.sides() and @bits == other.bits
}

fn PlainRetest.state(self) -> Text {
  match @closed_by {
    none => "open"
    some(closer) if closer.has_passed => "passed test={closer.number}"
    some(closer) => "failed test={closer.number}"
  }
}

// Returns how a retest's line ends, for the maker of the devices in `own`.
pub fn PlainEvent.ending(self, retest: PlainRetest, own: [Int]) -> Text {
  device = retest.reflashed.first_where(each => own.has(each)) else return retest.state()
  "{retest.state()} was={@firmware_in[(retest.failure.number, device)]}"
}

pub fn PlainEvent.record(edit self, finished: PlainTest) {
  @tests.push(finished)
  for edit retest in @retests {
    if retest.closed_by is none and finished.repeats(retest.failure) { retest.closed_by = finished }
  }
}

pub fn PlainEvent.note_try(edit self, cut_short: PlainTest) {
  for edit retest in @retests {
    if cut_short.repeats(retest.failure) { retest.void_tries += 1 }
  }
}

pub fn PlainEvent.open_retest(edit self, failure: PlainTest) {
  @retests.retain(each => each.closed_by is none or not failure.repeats(each.failure))
  if @retests.all(each => not failure.repeats(each.failure)) {
    @retests.push(PlainRetest { failure })
  }
}

pub fn PlainEvent.is_disproved(self, failure: PlainTest) -> Bool {
  @tests.any(each => {
    each.has_passed and each.sides() == failure.sides() and includes(each.bits, failure.bits)
  })
}

// The device now has these roles and features.
pub fn PlainEvent.install_firmware(edit self, device: Int, roles: [Role], bits: u64) {
  @retests.retain(each => each.closed_by is none or not each.failure.involves(device))
  for edit retest in @retests {
    if retest.failure.involves(device) { retest.void_tries = 0 }
  }

  cleared = @tests.filter(each => each.involves(device) and not each.has_passed)
  for failure in cleared {
    parts =
      cleared.filter(each => each.sides() == failure.sides() and includes(failure.bits, each.bits))
    is_replaced = parts.any(each => {
      if each.bits == failure.bits { each.number > failure.number } else { not @is_disproved(each) }
    })

    if not is_replaced { @open_retest(failure) }
  }

  @retests.retain(each => each.failure.sides().all(side => {
    side.device != device or (roles.has(side.role) and includes(bits, each.failure.bits))
  }))

  for edit retest in @retests {
    if retest.failure.involves(device) { retest.reflashed.push(device) }
  }

  @tests.retain(each => not each.involves(device))
  @voids.retain(each => not each.involves(device))
}

// Returns a side's tests, with any partner, that had at least these features on.
pub fn PlainEvent.tests_of(self, side: PlainSide, part: u64) -> List<PlainTest> {
  @tests.filter(each => each.sides().has(side) and includes(each.bits, part))
}

pub fn PlainEvent.passes(self, side: PlainSide, part: u64) -> Int {
  @tests_of(side, part).count(each => each.has_passed)
}

// Returns a side's void tests that included this part, for each pairing in which it's stalled.
pub fn PlainEvent.stalls(self, side: PlainSide, part: u64) -> List<List<PlainTest>> {
  cut_short = @voids.filter(each => each.sides().has(side) and includes(each.bits, part))
  cut_short.group_by(each => (each.source, each.sink)).values().filter(voids => {
    here = @tests_of(side, part).filter(each => each.sides() == voids[0].sides())
    voids.size >= 3 and not here.any(each => each.has_passed or each.bits == part)
  })
}
