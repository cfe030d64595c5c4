# Reviews

## 2027-01-08, of commit 7a01949

Two bugs, both seen on the built relay.

### 1. A fluke that a retest has disproved hides a real fault, and takes the blame for it

**Input.** The features are `hdr,arc,cec`. Acme's box is a source and bolt's tv is a sink, with all
three. Tv says `fail` whenever `hdr` is on, and once by accident, in test 2.

1. Both keep sending `READY`. Test 1 (`hdr,arc,cec`) and test 2 (`-`) fail, and then they wait.
2. Bolt sends `RETEST 2`, as README.md advises for a fluke. Test 3 (`-`) passes.
3. Tests 4 (`cec`), 6 (`arc`) and 7 (`arc,cec`) pass, and test 5 (`hdr`) fails. They're finished.
4. Bolt sends `REPORT`.

**The right answer** puts tests 1 and 5 down to `hdr`, as `tied peer#1/source/hdr|tv/sink/hdr`, which
is the finding without the stray `fail`. `hdr` has failed every time, once alone, and the basic
function has since passed four times between these two devices. SPEC.md asks for the device and
feature that best explain the failures.

**The relay's** only finding doesn't mention `hdr`, and calls a fault that always shows `weak`:

    FINDING weak peer#1/source/-|tv/sink/- failures=3 tests=1,2,5
    RETEST 2 peer#1/source tv/sink - passed test=3

That's what README.md's rule ("only the smallest of those, and their parts, are its suspects") gives
to the letter, so the rule is wrong too, now that what failed alone can later pass. Also seen:

- Core's cam then fails `hdr` with tv, and bolt gets `likely tv/sink/hdr failures=1 tests=8`. Tests 1
  and 5 stay on the basic function, and acme's finding still doesn't mention `hdr`.
- If box instead has stray failures of `hdr` and `-` with a second sink, and passes the retest of `-`,
  bolt's only finding is `weak peer#1/source/- failures=3 tests=1,2,5`. Box alone is blamed for tv's fault.
- A stray `fail` on `hdr` alone, with a passed retest, hides a real fault on `hdr,arc` in the same way.

### 2. When many holds run out together, they overrun, and the tests that follow are cut short

**Input.** 1,001 devices that share 64 features, about the largest event in README.md, and
`--test-timeout 5s`. No maker has both sources and sinks.

1. One source fails a test with each of 500 sinks, dials in with new firmware, and stays idle.
2. 500 other sources send `READY`.
3. The 500 sinks send `READY retest`, all within a second. Nobody gives a verdict after that.

**The right answer** is a `TEST` for each sink within 7 s, since rule 11 in NOTES.md says that a device
is never held past the test timeout and two seconds. Each test then has 5 s for its verdicts.

**The relay** gave no sink a test for 12.7 s (14.2 s in a second run), and ended each of the 500 tests
with `END n void` 1.0 s after its `TEST`. With 256 sinks and 256 waiting sources, the holds lasted 7.3
to 7.5 s and the tests got 4 s. With 128 of each, both limits were kept. README.md's "Size" warns that
such times add up, but rule 11 has no exception, and nothing says that the delay comes out of a test's
own time. The default timeout of 10m wasn't tried.

### For the owner to decide

Each of these was seen, and is as README.md or NOTES.md says, apart from the last.

- **A fix can look checked when it wasn't.** After bug 1's steps, tv dials in with new firmware that
  still fails `hdr`. Only the fluke gets a retest, since `hdr` includes `-`. It passes, and the report
  has no finding and no `open` line, which is where README.md lets a maker stop. Should a smaller
  failure whose retest has passed still stand in for larger ones?
- **A rival's typo erases my evidence.** Box dials in as `1.0x` and then as `1.0` again. Bolt loses its
  results with box, and its line `RETEST 6 … passed test=7 was=3.2`, for good and with no notice.
- **A device can avoid a failure by leaving.** Box says `fail` and tv disconnects. The test is void, and
  box's report has no trace of it.
- **One maker can shut out the rest.** With a limit of 1,024 open files, one maker's 704 idle connections
  fill the relay, and another maker gets `BYE full`.
- **A stranger can check guesses at the event's features.** As a first line, `DEVICE a 1 source hdr` gets
  `ERR out_of_order`, and a feature that the event lacks gets `ERR unknown_feature`.

### What else was tried, and held

- 484 random events of five devices, with 33,000 tests, new firmware, retests, holds and 1,088 kills.
  In 36,000 reports, the `COVERAGE`, `PAIRING` and `RETEST` lines, with `was=`, matched a separately
  written ledger, and none had another maker's device name or version. Every pairing was allowed.
- Lines at and over 64 KB, CR LF, half a line, payloads that look like notices, huge numbers, the longest
  names, the 65th device, strangers, idle connections, a partner that doesn't read, and a shutdown.
- Data that's cut short, altered, missing a file, behind a link, in use or from the older relay. Writes
  that fail and then work again, and a restart with the features in another order.
- A sink that fails all 2,016 pairs with each of 28 partners. With its 56,448 retests, new firmware, a
  report and a restart each took half a second at most.
