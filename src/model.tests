// An event as a plain list of the tests that count. It's written from README.md, and calls none of
// the relay's code, so that tests can compare the two. A set of features is a mask of bits.

// A device is known by its position in a test's own list.
pub data PlainTest { number: Int, source: Int, sink: Int, bits: u64, has_passed: Bool }
pub data PlainEvent { tests: List<PlainTest> = [] }

pub fn PlainTest.involves(self, device: Int) -> Bool { @source == device or @sink == device }

pub fn PlainEvent.install_firmware(edit self, device: Int) {
  @tests.retain(each => not each.involves(device))
}
