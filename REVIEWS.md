# Reviews

## 2027-01-08, of commit 7a01949

Two bugs, both seen on the built relay.

### 1. A fluke that a retest has disproved hides a real fault, and takes the blame for it

**Input.** The features are `hdr,arc,cec`. Acme's box is a source and bolt's tv is a sink, with all
three. Tv says `fail` whenever `hdr` is on, and once by accident, in test 2.

1. Both keep sending `READY`. Test 1 (`hdr,arc,cec`) and test 2 (`-`) fail, and then they wait.
2. Bolt sends `RETEST 2`, as README.md advises for a fluke. Test 3 (`-`) passes.
3. Tests 4 (`cec`), 6 (`arc`) and 7 (`arc,cec`) pass, and test 5 (`hdr`) fails. They're finished.
4. Bolt sends `REPORT`.

**The right answer** puts tests 1 and 5 down to `hdr`, as `tied peer#1/source/hdr|tv/sink/hdr`, which
is the finding without the stray `fail`. `hdr` has failed every time, once alone, and the basic
function has since passed four times between these two devices. SPEC.md asks for the device and
feature that best explain the failures.

**The relay's** only finding doesn't mention `hdr`, and calls a fault that always shows `weak`:

    FINDING weak peer#1/source/-|tv/sink/- failures=3 tests=1,2,5
    RETEST 2 peer#1/source tv/sink - passed test=3

That's what README.md's rule ("only the smallest of those, and their parts, are its suspects") gives
to the letter, so the rule is wrong too, now that what failed alone can later pass. Also seen:

- Core's cam then fails `hdr` with tv, and bolt gets `likely tv/sink/hdr failures=1 tests=8`. Tests 1
  and 5 stay on the basic function, and acme's finding still doesn't mention `hdr`.
- If box instead has stray failures of `hdr` and `-` with a second sink, and passes the retest of `-`,
  bolt's only finding is `weak peer#1/source/- failures=3 tests=1,2,5`. Box alone is blamed for tv's fault.
- A stray `fail` on `hdr` alone, with a passed retest, hides a real fault on `hdr,arc` in the same way.

### 2. When many holds run out together, they overrun, and the tests that follow are cut short

**Input.** 1,001 devices that share 64 features, about the largest event in README.md, and
`--test-timeout 5s`. No maker has both sources and sinks.

1. One source fails a test with each of 500 sinks, dials in with new firmware, and stays idle.
2. 500 other sources send `READY`.
3. The 500 sinks send `READY retest`, all within a second. Nobody gives a verdict after that.

**The right answer** is a `TEST` for each sink within 7 s, since rule 11 in NOTES.md says that a device
is never held past the test timeout and two seconds. Each test then has 5 s for its verdicts.

**The relay** gave no sink a test for 12.7 s (14.2 s in a second run), and ended each of the 500 tests
with `END n void` 1.0 s after its `TEST`. With 256 sinks and 256 waiting sources, the holds lasted 7.3
to 7.5 s and the tests got 4 s. With 128 of each, both limits were kept. README.md's "Size" warns that
such times add up, but rule 11 has no exception, and nothing says that the delay comes out of a test's
own time. The default timeout of 10m wasn't tried.

### For the owner to decide

Each of these was seen, and is as README.md or NOTES.md says, apart from the last.

- **A fix can look checked when it wasn't.** After bug 1's steps, tv dials in with new firmware that
  still fails `hdr`. Only the fluke gets a retest, since `hdr` includes `-`. It passes, and the report
  has no finding and no `open` line, which is where README.md lets a maker stop. Should a smaller
  failure whose retest has passed still stand in for larger ones?
- **A rival's typo erases my evidence.** Box dials in as `1.0x` and then as `1.0` again. Bolt loses its
  results with box, and its line `RETEST 6 … passed test=7 was=3.2`, for good and with no notice.
- **A device can avoid a failure by leaving.** Box says `fail` and tv disconnects. The test is void, and
  box's report has no trace of it.
- **One maker can shut out the rest.** With a limit of 1,024 open files, one maker's 704 idle connections
  fill the relay, and another maker gets `BYE full`.
- **A stranger can check guesses at the event's features.** As a first line, `DEVICE a 1 source hdr` gets
  `ERR out_of_order`, and a feature that the event lacks gets `ERR unknown_feature`.

### What else was tried, and held

- 484 random events of five devices, with 33,000 tests, new firmware, retests, holds and 1,088 kills.
  In 36,000 reports, the `COVERAGE`, `PAIRING` and `RETEST` lines, with `was=`, matched a separately
  written ledger, and none had another maker's device name or version. Every pairing was allowed.
- Lines at and over 64 KB, CR LF, half a line, payloads that look like notices, huge numbers, the longest
  names, the 65th device, strangers, idle connections, a partner that doesn't read, and a shutdown.
- Data that's cut short, altered, missing a file, behind a link, in use or from the older relay. Writes
  that fail and then work again, and a restart with the features in another order.
- A sink that fails all 2,016 pairs with each of 28 partners. With its 56,448 retests, new firmware, a
  report and a restart each took half a second at most.

## 2027-01-08, a second review, of commit 5da9580

Three more bugs, all seen on the built relay. None needs a stray verdict or a large event. The two
above weren't tried again, since the code hasn't changed.

In each input the features are `hdr,arc,cec`, and every device has all three. Acme's box is a source
and bolt's tv is a sink. *The start* is the ticket's: on a fresh relay they run six tests, with tv
saying `fail` whenever `hdr` is on, so that tests 1 (`hdr,arc,cec`) and 6 (`hdr`) fail.

### 1. With two open retests, a device that crashes on one feature never has its others tested

**Input.** From the start:

1. Bolt sends `RETEST 1`, and tv dials in with 3.3, as in the ticket's case 5. Retests 1 and 6 are open.
2. Firmware 3.3 drops its connection whenever `hdr` is on, and dials in again. It would pass anything else.
3. Both devices keep sending `READY`.

**The right answer** is that the basic function, `arc`, `cec` and `arc,cec` are soon tested, and pass.
README.md says that "a device that crashes on one feature still has its others tested", and that the
relay never gives up on a retry. Without `RETEST 1`, they all pass at once, in tests 9 and 10.

**The relay** gave only the two retests, in turn and ever less often: 16 tests in 700 s, all void. It
never offered a test without `hdr`. Both devices' coverage stayed at `features_tried=0`, and both makers
got `STALLED` lines for `-`, `arc`, `cec` and `arc,cec`, as well as for those with `hdr`. After a
restart, the same six first tests came again.

No `RETEST` is needed. With a fourth feature, and a 3.2 that fails `hdr,arc` and `hdr,cec`, new firmware
opens two retests by itself, and the same happens.

### 2. A sound device is called the `likely` cause, because it met an unrelated broken one

**Input.** After the start, both makers' finding is `tied`, between `hdr` on box and `hdr` on tv.

1. Core's amp dials in as a sink, and says `fail` in every test.
2. All three keep sending `READY`. Box and amp fail tests 7 (`hdr`) and 8 (`-`), and all are finished.
3. Acme and bolt send `REPORT`.

**The right answer** for tests 1 and 6 is still `tied`. Box and amp fail with nothing on, so by
README.md's rule `hdr` isn't a suspect in test 7. Box's `hdr` and tv's `hdr` each explain just tests 1
and 6, and `likely` means that "no rival explains as many failures as simply".

**The relay** blames box alone, in the same report that puts test 7 down to amp. Acme gets:

    FINDING isolated peer#2/sink/- failures=2 tests=7,8
    FINDING likely box/source/hdr failures=2 tests=1,6

Bolt, whose tv has the fault, gets no finding that names tv:

    FINDING likely peer#1/source/hdr failures=2 tests=1,6

In the random events below, 88 of 926 `likely` findings had such a rival.

### 3. Other devices' isolated faults turn a `weak` finding from the feature to the basic function

**Input.** Tv fails `hdr` with box only, as two devices may that read a standard differently. Each time,
all the devices keep sending `READY` until they're finished.

1. After the start, core's cam (a source) and dyne's amp (a sink) dial in, and say `pass` in every test.
   Bolt's finding is `weak peer#1/source/hdr|tv/sink/hdr failures=2 tests=1,6`, which is right.
2. A fifth maker's sink dials in, and fails whenever `arc` is on.
3. A sixth maker's sink dials in, and fails whenever `cec` is on.
4. Acme and bolt send `REPORT`.

**The right answer** is the same finding as in step 1. Between box and tv, both tests with `hdr` failed,
and all four without it passed, including `-`. The relay itself isolates every other failure of box's to
`arc` or `cec` on the new sinks. SPEC.md asks for the device and feature that best explain the failures.

**The relay** drops `hdr` from both makers' findings, and names the basic function, which has never
failed alone on either device:

    FINDING weak peer#1/source/-|tv/sink/- failures=2 tests=1,6

Two sinks that fail everything have the same effect. This follows README.md's formula for "how closely a
suspect follows the failures" to the letter, so that has to change too. In the random events below, 74
of 146 `weak` findings named no suspect with the feature that was at fault.

### For the owner to decide

- **One broken build loses a fault's retest.** From the start, tv's 3.3 fails everything, and 3.4 fails
  only `hdr` again. With 3.4, `RETEST 6 … hdr` is gone, and the only retest is of `-`. It passes, and the
  report has no finding and no `open` line, though `hdr` has never passed. That's as README.md says, and
  is the first review's first question, reached without a fluke.
- **A line has 30 s to arrive, which README.md doesn't say.** A device that sent a long `SEND` at 960
  bytes a second, as over a serial link, was cut off after about 30 s, and its test was void. One that
  stopped in mid-line got `BYE idle` at 30 s. At that rate, a line can't reach half of its 64 KB.
- **A refused `SEND` leaves a gap that the partner isn't told of.** Two devices each sent 20,000 lines
  without waiting for `OK`, while reading all the time. 1,907 and 411 were refused, and later ones
  were delivered. README.md warns of it, but such a gap could fail a test between two sound devices.
- **A token with a space in it is accepted in `MAKERS`,** and then its `LOGIN` gets `ERR bad_request`.

### What else was tried, and held

- 600 random events of 3 to 7 devices and 2 to 6 features, with 13,899 tests. Each device had up to two
  planted faults, and about half of the events had one between two particular devices. Every pairing
  was finished as README.md defines it, and no test was repeated. Where every fault was one device's,
  each `isolated` and `tied` finding named a real one.
- Whole events with planted faults and stray failures: 40 devices with 64 features (218,000 tests), and
  180 with 12 (165,000 tests). Fifteen reports at once, a restart and new firmware each took under half
  a second, in under 30 MB, and the report that was compared was the same after a kill.
- One source with 250 waiting sinks and 64 features. It ran about 25 tests a second, in line with
  README.md's "Size", and was stopped after 400 s.
- Heavy traffic in both directions, of which all that was accepted arrived in order. A notice while half
  a request has arrived, a device that's silent for two minutes, and one retest's waits up to 320 s.
- Repeated, empty and odd names and tokens in `MAKERS`, odd `--features`, and huge timeouts.
