# Interoperability test relay

At a test event, electronics makers check that their prototypes work with one another. This relay is a
TCP server that runs such an event. Each prototype dials in as a *source*, a *sink* or both, and says
which optional features it has. The relay pairs it with another maker's device, chooses the features
for a test, carries the test's traffic and takes a verdict from each side.

It goes on choosing tests to cover pairs of features that haven't been tried, and to work out which
device and feature best explain each failure. Each maker can ask for a private report, in which the
other makers' names are hidden.

## Running an event

This example has two makers. Acme has a source called box, and bolt has a sink called tv, whose `hdr`
feature is broken.

### Start the relay

Give each maker a secret token, and list the event's optional features. The relay saves everything in
a folder called `data`, so start without one to get the test numbers that are shown here.

    stet build
    MAKERS=acme:acme-demo-token-01,bolt:bolt-demo-token-02 \
      tmp/main --listen 127.0.0.1:7000 --features hdr,arc,cec

### Dial in the devices

Each device needs its own TCP connection, on which it sends and receives lines of text. To play a
device by hand, open a terminal and connect with a program such as netcat:

    nc 127.0.0.1 7000

Open one for box and one for tv. Below, each line begins with the name of its terminal. Type what
comes after `>`, and the relay sends what comes after `<`. Don't wait too long to begin, since a
connection is closed after a minute of silence unless it has dialed in a device.

A device signs in with its maker's token, and gives its name, firmware version, roles and features:

    box > LOGIN acme-demo-token-01
    box < OK acme
    box > DEVICE box 1.0 source hdr,arc
    box < OK
    tv > LOGIN bolt-demo-token-02
    tv < OK bolt
    tv > DEVICE tv 3.2 sink hdr,cec
    tv < OK

### Run tests

`READY` asks for one test. Once both devices are ready, the relay tells each its role and the features
to turn on. They exchange whatever traffic they need, and each gives a verdict. The test passes only if
both say so:

    box > READY
    box < OK
    tv > READY
    tv < OK
    box < TEST 1 source hdr
    tv < TEST 1 sink hdr
    box > SEND 1 hello
    box < OK
    tv < DATA 1 hello
    box > VERDICT 1 pass
    box < OK
    tv > VERDICT 1 fail
    tv < OK
    box < END 1 failed
    tv < END 1 failed

A device should send `READY` again after each `END`. To narrow this failure down, the relay next tries
the two devices with no feature on, which it writes as `-`:

    box > READY
    box < OK
    tv > READY
    tv < OK
    box < TEST 2 source -
    tv < TEST 2 sink -
    box > VERDICT 2 pass
    box < OK
    tv > VERDICT 2 pass
    tv < OK
    box < END 2 passed
    tv < END 2 passed

### Read a finding

A maker reads its report on a connection that has no device. Bolt opens a third terminal:

    desk > LOGIN bolt-demo-token-02
    desk < OK bolt
    desk > REPORT
    desk < OK 4
    desk < DEVICE tv 3.2 sink hdr,cec
    desk < COVERAGE tv/sink features=2 features_tried=1 features_passed=0 pairs=1 pairs_tried=0 pairs_passed=0
    desk < PAIRING peer#1/source tv/sink passed=1 failed=1
    desk < FINDING tied peer#1/source/hdr|tv/sink/hdr failures=1 tests=1

Bolt sees acme's box only as `peer#1`. The finding puts test 1 down to `hdr`, either on that partner or
on tv. It says `tied` because the tests so far can't tell which. If box went on to pass `hdr` with
another sink, the finding would become `isolated tv/sink/hdr`.

### Check a fix

Bolt mends tv, closes its connection, and connects again with a new firmware version. That clears tv's
results and opens a *retest*, which repeats the failed test with the same partner and features.
`READY retest` has tv wait for that partner, and not be paired with another in the meantime:

    tv > LOGIN bolt-demo-token-02
    tv < OK bolt
    tv > DEVICE tv 3.3 sink hdr,cec
    tv < OK
    tv > READY retest
    tv < OK
    box > READY
    box < OK
    box < TEST 3 source hdr
    tv < TEST 3 sink hdr
    box > VERDICT 3 pass
    box < OK
    tv > VERDICT 3 pass
    tv < OK
    box < END 3 passed
    tv < END 3 passed

Bolt connects again for its report. The last line says that test 1, which failed on firmware 3.2, has
now passed as test 3:

    desk > LOGIN bolt-demo-token-02
    desk < OK bolt
    desk > REPORT
    desk < OK 4
    desk < DEVICE tv 3.3 sink hdr,cec
    desk < COVERAGE tv/sink features=2 features_tried=1 features_passed=1 pairs=1 pairs_tried=0 pairs_passed=0
    desk < PAIRING peer#1/source tv/sink passed=1 failed=0
    desk < RETEST 1 peer#1/source tv/sink hdr passed test=3 was=3.2

Keep sending `READY retest` until none of your `RETEST` lines says `open`. A report with no findings
shows nothing by itself, since new firmware has cleared the failures.

Then keep sending `READY` before you call a fault fixed, because the retests may not cover it. A build
that fails everything leaves only the basic function to retest, and an earlier fault's closed retest is
gone. The next build can pass that one retest and still have the earlier fault.

To see whether a failure was a fluke, either maker sends `RETEST` and its number, on a connection with
no device and with no change of firmware.

## What's proved, and what's only tested

Each proof covers one step inside the relay. It's only tested that requests are read and acted on, and
that the right lines are written and delivered. Many of the tests play generated events, and compare
the relay with a *plain version*, which is a slow, simple copy of its rules.

| Subject | This is proved | This is only tested |
|-|-|-|
| Pairing | A device belongs to the maker who signed in. Any test that's chosen is between different makers' devices, in opposite roles, on features that both support. | The chosen test does start. |
| Verdicts | A result needs both verdicts, and is a pass exactly when both said so. It's announced only once it's saved. Leaving and running out of time record nothing. | A disconnection does end its test. Results and retests survive a crash. |
| New firmware | It removes all of that device's results, and no others. | Coverage stops counting them. The right retests are opened and removed. |
| Privacy | Your report is the same whatever other makers, their devices and their firmware are called. So are the steps that dial in a device, choose a test and open a retest. | Every line that you're sent in a whole event is the same too. |
| Traffic | A `SEND` that's accepted is addressed once, unchanged, to your partner in that test. | It arrives, and in order. |
| Choosing tests | Of the tests that are on offer, the highest ranked is chosen. A void test adds nothing to the count of a retry with other features. | The right tests are on offer, and they cover the pairs and isolate planted faults. Retries get their turns and waits. |
| Retests | Only a later result with exactly its features closes a retest, which says `passed` only if that's a pass. `RETEST` is accepted only for your own current failures, and changes no result. | A retest has its failure's devices and features, and goes ahead of other tests. |
| `was=` | An earlier version is kept only with the device that had it. | The right version is on the right line. |
| Holds and timeouts | Only a device's own `READY retest` holds it, and only retests are planned for it meanwhile. A test runs out of time only a whole timeout after its noted start. | That start is when both `TEST`s have been sent. Holds end on time. |
| Findings | Given a failure's suspects and their counts, exactly those that no rival beats are picked. Given which are isolated, a failure that's isolated to others is never picked to count against yours. A `weak` explanation names both devices, unless its suspect was counted with two or more partners. | The suspects and their counts are right, and findings name planted faults. |
| Void tests | Given the same results, their counts change no line of a report but its `STALLED` lines. | The counts and those lines are right. |

It isn't proved that a finding names the real fault, that the relay never panics, or how long anything
takes. Nothing checks whether a reply's timing gives a name away. The proofs take the libraries' word
for how the store works and whose a token is, and suppose that only the relay has written its data.

Two rules are checked on every save, and aren't proved for the store as a whole: a result is for an
allowed pairing on shared features, and only new firmware changes or removes one.

`stet prove --list-claims` gives the exact words of every claim.

## Settings

- `MAKERS` gives each maker a token. For a real event, make each from 16 random bytes. A token with a
  space in it can't sign in, though `MAKERS` accepts it.
- `--listen` is the address to connect to. There's no TLS, so use a network on which makers can't read
  each other's packets. Makers who have signed in are trusted not to flood the relay: nothing limits
  one maker's connections or requests.
- `--features` lists the event's optional features, up to 64. A restart can add more, but a device
  that has already dialed in needs a new firmware version to declare one.
- `--test-timeout` is how long a test may take, 10m by default and 1s at least. That time starts once
  both devices have been sent their `TEST`.
- Devices, results and retests are saved in the folder that `DATA` names, or else in `data`. Data
  from an older relay still opens, but a relay from before `was=` refuses the newer data.

A bad setting makes the relay exit with code 2, before it listens.

## The protocol

A request is one line of at most 65,536 bytes, not counting the line's end. A line has 30 s to arrive
once it has begun. Each request gets one reply, in order: `OK`, or `ERR` and one of the words below. A
name or a firmware version is up to 64 letters, digits, `.`, `_` and `-`. A list has commas between its
items, and is `-` if it's empty.

| Request | When | Meaning |
|-|-|-|
| `LOGIN token` | First | Signs in as a maker. Any other first line closes the connection |
| `REPORT` | Before `DEVICE` | The reply is `OK n`, and then the report's n lines |
| `RETEST test` | Before `DEVICE` | Opens the retest of a current failure of one of your devices. Any other number is refused with `no_such_failure` |
| `DEVICE name firmware roles features` | Once | Makes this that device's connection. The roles are `source`, `sink` or both. Firmware that differs from last time deletes the device's results for good, and opens retests of its failures. The roles and features can change only along with it |
| `READY` | Between tests | Asks for one test. The device waits until there's a useful one |
| `READY retest` | Between tests | The same, but holds the device for its retests' partners |
| `SEND test payload` | In a test | Sends the rest of the line to the partner. It has to be printable ASCII, so encode binary data, as with base64. It's refused with `partner_behind` if the partner has too much left to read. A later `SEND` can be accepted after one is refused, so wait for each `OK` if a gap would matter |
| `VERDICT test pass`, `VERDICT test fail` | Once in a test | Stay connected until `END`. A test that's cut short is void, whatever one side had said, but two verdicts that have both arrived stand |

| `ERR` word | Meaning |
|-|-|
| `bad_request` | The line isn't a request, or a part of it is malformed, such as a name, a payload or a number that's too large for 64 bits |
| `bad_token` | No maker has that token |
| `out_of_order` | The request isn't allowed at this point, as with `REPORT` after `DEVICE`, or `READY` from a device that's already waiting or in a test |
| `unknown_feature` | The event has no such feature |
| `same_firmware` | The roles or features have changed, but the firmware version hasn't. Give a new version if you mean it, which clears the device's results |
| `too_many_devices` | You already have 64 devices, and this is a new one |
| `no_such_failure` | That test isn't a current failure of one of your devices |
| `not_in_test` | The device isn't in that test, which may just have ended |
| `already_given` | The device has already given its verdict on that test |
| `partner_behind` | The partner has too much traffic left to read, so the payload wasn't passed on. Send it again later |
| `try_later` | The relay can't do this just now, as when it's too busy or can't save. Send it again later |

These can arrive before or after any reply:

| Notice | Meaning |
|-|-|
| `TEST test role features` | Take this role, with just these features on |
| `DATA test payload` | The partner sent this |
| `END test outcome` | `passed` or `failed`, and saved. `void` if a disconnection or the timeout cut it short. `unsaved` if saving failed, so that it may not count |
| `BYE reason` | The connection is closing, for one of the reasons below |

| `BYE` reason | Meaning |
|-|-|
| `replaced` | The device has dialed in on another connection |
| `shutdown` | The relay is stopping |
| `idle` | A line took more than 30 s to arrive, or a connection with no device was silent for a minute. A device may be silent between lines for good |
| `too_long` | A line had more than 65,536 bytes |
| `full` | The relay has no room for the connection |

Traffic isn't altered, so a device has to keep its own name, and its maker's, out of it. The relay
hides only names and firmware versions. Test numbers show how busy the event is, a report shows when
a partner has had new firmware, and a rival who knows your features may recognize you by your tests.

## How tests are chosen

A test has at most four features on. When a device is ready, it gets the best test that it can run
with any waiting device. Open retests come first, lowest failure number first, and then:

1. **One that separates explanations.** What failed is tried with another partner, and then one
   feature or pair at a time.
2. **One that covers untried pairs,** above all those that a device has never tried with anyone.
   Features that keep failing are left out, so that they don't hide the rest.
3. **A recheck** of a known fault, once with each partner.
4. **A retry** of a feature, a pair or the basic function that was part of two void tests between
   these devices. Each is tried on its own, starting with the one that was void least often. That
   counts only the void tests with exactly its features since it became a retry. So a device that
   crashes on one feature still has its others tested. A retry that has had no such test needs no
   wait. After one, it's repeated only once both devices have been waiting for 10 s, and twice as
   long each time after. The relay never gives up on it.

Two devices are finished in their roles once each shared feature and pair has passed between them,
or includes something that failed between them with nothing else on and has never passed there.

## Retests

A retest repeats a failed test: the same two devices, in the same roles, with exactly the same
features. If both devices are waiting when a maker sends `RETEST`, it starts at once.

A failure is *disproved* once its features have all been on in a current test that passed between those
two devices, in those roles, whether that came before or after it. It then no longer stands in for their
larger failures: it neither narrows their suspects nor keeps new firmware from opening their retests.
It's still a failure, with its own finding and retest.

- **Opening.** New firmware opens a retest for each failure that it clears, except one that includes
  all the features of a smaller failure in that pairing which isn't disproved. Of equal ones, it takes
  the latest. A pairing has at most one retest for each set of features. Opening it again changes
  nothing if it's open, and replaces it if it's closed.
- **Closing.** The pairing's next result with exactly those features closes it, and counts like any
  other. So a pass doesn't remove the failure, but what that held back is now tested.
- **Removing.** New firmware on either device removes their closed retests, and any that needs a role
  or a feature that it lacks. Other open ones stay.
- **Void tries.** A void retest stays open. After two, it's a retry, with a retry's place and waits,
  and holds nobody. That count starts again with each new retest, new firmware or a restart.
- **Holds.** After `READY retest`, a device is given only retests for as long as it has an open one
  with a connected partner, and for the test timeout at most. Within two seconds of that its hold ends,
  however many end together, and it's treated as if it had just sent `READY`. Choosing their tests may
  then take as long as for that many `READY`s (see "Size"), and each `TEST` is sent as soon as it's
  chosen. Hundreds of `READY`s together can delay the end of a hold, as they can a timeout. With no such
  retest, the request is a plain `READY`.

## Reading a report

`COVERAGE` counts a device's own features and pairs in one role, with any partner. `PAIRING` counts
tests with one partner. Other makers' devices are `peer#1`, `peer#2` and so on, in the order that
you first had a result with them.

A `FINDING` explains some of your failures, and lists the latest ten. Its suspect is
`device/role/features`, with one feature, a pair, or `-` for the device's basic function. Suspects
with `|` between them are alternatives. Everyone's results count as evidence, so a finding can change
without a test of yours.

If a failed test includes features, pairs or the basic function that also failed between those two
devices with nothing else on, then only the smallest of those, and their parts, are its suspects. A
disproved failure isn't one of those.

| Finding | Meaning |
|-|-|
| `isolated` | It has never passed, and in some failure every other suspect has |
| `likely` | It has never passed, and no rival explains as many failures as simply |
| `tied` | These have never passed, and the tests so far can't tell them apart |
| `weak` | Every suspect has passed in another test, and the one that follows the failures most closely is chosen. The fault may be intermittent, or need this partner or three features |

A `likely` or `weak` finding is the best guess so far, and can still be wrong.

When suspects are ranked, a failure counts against only those of its own suspects that could still
explain it: the isolated ones, if it has any; else those that have never passed, if it has any; else
all of them. For any other suspect it counts neither as a failure nor as a test. A pass counts for
everything that was on in it, on both devices.

How closely a suspect follows the failures is its failures times the share of its tests that failed.
Failures with a single partner can't show which of the two is at fault. So a `weak` finding also
names the same features on the partner, as an alternative, unless its suspect is chosen for `weak`
failures with two or more partners, whoever's they are. The source's suspects are listed first.

Pairings are listed in the order of their first tests. Findings are in the order of this table, and
then those with the most failures come first.

After the findings, both makers get a line for each retest, in order of its failure's number. It says
`open`, or `passed` or `failed` and the test that closed it:

    RETEST 6 box/source peer#1/sink hdr failed test=7

Once your device has had new firmware since that failure, the line gains a last field, in any of the
three states. `was=` is the version that your device had in the failed test:

    RETEST 6 box/source peer#1/sink hdr open was=1.0

It stays the same through further firmware, even if you go back to that version, and survives a crash.
A retest that replaces another goes by its own failure. The field never gives the partner's version,
so new firmware on the partner alone doesn't add it. A retest never gets it if its failure was cleared
by a relay from before there was such a field.

Last, a `STALLED` line shows each thing that keeps being cut short:

    STALLED tv/sink/hdr voids=6 partners=2

A feature, a pair or the basic function is *stalled* in a pairing when it has been part of three or
more of that pairing's void tests, and has neither passed there nor failed there alone. A timeout
counts as a disconnection does. `partners` counts the partners with which it's stalled now, and
`voids` the void tests with them that included it. The lines follow the order of the `COVERAGE`
lines, then fewest features first, and then the event's order of features.

The line blames nobody: both sides get it, whichever one left, and it names no partner. A pairing's
counts of void tests, for these lines and for its retries, start again when the relay restarts, or as
soon as either device dials in with new firmware. They outlast a mere disconnection.

## Size

A maker may have 64 devices. On one core, 100 simulated devices with 12 features ran all of their
135,000 tests in 34 seconds. A `READY` looks at every waiting device, and holds up other traffic
meanwhile: about 3 ms with 180 waiting and 16 features, and 130 ms with 1,000 waiting that all
share 64. Those times add up when many devices are ready at once, and the relay's clock waits its turn
too, so hundreds of `READY`s that arrive together can delay a timeout or the end of a hold by seconds.
With 16,000 stalled pairings, a report takes about 12 ms, and with 56,000 failures about 0.2 s.

With 150,000 pairings, `RETEST` takes about 50 ms to look for its failure. If each has a retest, new
firmware takes about 20 ms. Checking 960 held devices takes 4 ms, each second. A pairing that retests
all 2,016 pairs of 64 features takes about 8 ms a test, and new firmware that opens those takes about
25 ms.

Holds that end together take as long to pair as that many `READY`s. With 64 features, the last `TEST`
comes about 5 s after the first for 256 holds and 256 waiting partners, and about 20 s for 500 of each.
Meanwhile those devices are no longer held, and any other that's ready may be paired with them.

## The code

- **main, talk, session** and **protocol** start the server and handle its connections.
- **lobby** holds who's connected, with an **outbox** for each. Its parts in src/lobby/ have pairing,
  holds and running tests, and **referee** has one test's verdicts.
- **planner** chooses tests from the counts in **tallies** and **voids**, and **couples** says which
  are allowed.
- **diagnosis** explains failures, **stalls** finds what keeps being cut short, and **report** writes
  them up for one maker.
- **state** is what's saved, using the types in **devices, features, results** and **retests**. Its part
  **firmware** has all that new firmware does to it.
- **privacy** and src/proofs/ hold only proofs and the terms of claims.
- src/scenes/ and src/main.tests run the whole server on a simulated machine, and the scripts in test/
  run the built one. src/old_data/ has an older relay's data, for the scenes.
- **model, plain_planner** and **plain_report** are the tests' plain versions, and **drawn_event**
  plays generated steps against the whole server.
