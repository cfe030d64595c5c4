# Interoperability test relay

A TCP server for a multi-vendor test event. Each prototype dials in with its roles and optional
features. The relay pairs free devices, picks the features for each test, carries its traffic and
takes both verdicts. It chooses later tests to cover untried pairs of features and to tell competing
explanations of a failure apart. Each maker gets a private report, with the other makers hidden.

## Running it

    stet build
    MAKERS=acme:acme-demo-token-01,bolt:bolt-demo-token-02 \
      tmp/main --listen 127.0.0.1:7000 --features hdr,arc,cec

- `MAKERS` gives each maker a token. For a real event, make each from 16 random bytes. There's no
  TLS, so use a network on which makers can't read each other's packets.
- `--features` lists the event's optional features, up to 64. A restart can add more.
- `--test-timeout` is how long a test may take, 10m by default.
- Devices and results are saved in the folder that `DATA` names, or else in `data`.

Two devices, each on its own connection, with `>` before what they send:

    > LOGIN acme-demo-token-01            > LOGIN bolt-demo-token-02
    OK acme                               OK bolt
    > DEVICE box 1.0 source hdr,arc       > DEVICE tv 3.2 sink hdr,cec
    OK                                    OK
    > READY                               > READY
    OK                                    OK
    TEST 1 source hdr                     TEST 1 sink hdr
    > SEND 1 hello
    OK                                    DATA 1 hello
    > VERDICT 1 pass                      > VERDICT 1 fail
    OK                                    OK
    END 1 failed                          END 1 failed

Then on a third connection:

    > LOGIN acme-demo-token-01
    OK acme
    > REPORT
    OK 4
    DEVICE box 1.0 source hdr,arc
    COVERAGE box/source features=2 features_tried=1 features_passed=0 pairs=1 pairs_tried=0 pairs_passed=0
    PAIRING box/source peer#1/sink passed=0 failed=1
    FINDING tied box/source/-|peer#1/sink/- failures=1 tests=1

## The protocol

A request is one line of at most 64 KB. Each gets one reply, in order: `OK`, or `ERR` and a word that
src/refusal.stet explains. A name or a firmware version is up to 64 letters, digits, `.`, `_` and
`-`. A list has commas between its items, and is `-` if it's empty.

| Request | When | Meaning |
|-|-|-|
| `LOGIN token` | First | Signs in as a maker. Any other first line closes the connection |
| `REPORT` | Before `DEVICE` | The reply is `OK n`, and then the report's n lines |
| `DEVICE name firmware roles features` | Once | Makes this that device's connection. The roles are `source`, `sink` or both. Firmware that differs from last time clears the device's results |
| `READY` | Between tests | Asks for one test. The device waits until there's a useful one |
| `SEND test payload` | In a test | Sends the rest of the line to the partner. It has to be printable ASCII, so encode binary data, as with base64 |
| `VERDICT test pass`, `VERDICT test fail` | Once in a test | Stay connected until `END`, or it may not count |

These can arrive before or after any reply:

| Notice | Meaning |
|-|-|
| `TEST test role features` | Take this role, with just these features on |
| `DATA test payload` | The partner sent this |
| `END test outcome` | `passed` or `failed`, and saved. `void` if a disconnection or the timeout cut it short. `unsaved` if saving failed, so that it may not count |
| `BYE reason` | The connection is closing: `replaced`, `shutdown`, `idle`, `too_long` or `full` |

## How tests are chosen

A test has at most four features on. When a device is ready, it gets the best test that it can run
with any waiting device, in this order:

1. **One that separates explanations.** What failed is tried with another partner, and then one
   feature or pair at a time.
2. **One that covers untried pairs,** above all those that a device has never tried with anyone.
   Features that keep failing are left out, so that they don't hide the rest.
3. **A recheck** of a known fault, once with each partner.

Two devices are finished in their roles once each shared feature and pair has passed between them,
or includes something that failed between them with nothing else on.

## Reading a report

`COVERAGE` counts a device's own features and pairs in one role, with any partner. `PAIRING` counts
tests with one partner. Other makers' devices are `peer#1`, `peer#2` and so on, in the order that
you met them.

A `FINDING` explains some of your failures, and lists the latest ten. Its suspect is
`device/role/features`, with one feature, a pair, or `-` for the device's basic function. Suspects
with `|` between them are alternatives. Everyone's results count as evidence, so a finding can change
without a test of yours.

| Finding | Meaning |
|-|-|
| `isolated` | It has never passed, and in some failure every other suspect has |
| `likely` | It has never passed, and no rival explains as many failures as simply |
| `tied` | These have never passed, and the tests so far can't tell them apart |
| `weak` | Every suspect has passed in another test, and this one follows the failures most closely. The fault may be intermittent, or need this partner or three features |

## What's proved

- Any test that the planner picks is between different makers' devices, one able to be the source
  and the other the sink, on features that both support.
- A test has no result until each side has given a verdict, which it can do only once. The result is
  a pass exactly when both said so.
- Dialing in with new firmware removes all of that device's results and no others. Dialing in with
  the same firmware removes none.
- Recording a result adds just that result, and does so exactly when neither device has had new
  firmware since it dialed in.
- The one function that gives out device names and firmware gives only those of the maker that it's
  asked about.
- When suspects are ranked, one that has passed never beats one that hasn't, and of those that
  haven't, the winners have the most failures.

Two rules are also checked on every save: a result is for an allowed pairing on shared features, and
only new firmware changes or removes one.

The rest is only tested. That includes that each device is filed under its own maker, that the right
connections get a test, its traffic and its outcome, that a disconnection voids it, that announced
results survive a crash, that coverage counts follow the results, that the planner covers every pair
and isolates planted faults, and that reports and notices show no other maker's names.

## Size

A maker may have 64 devices. On one core, 100 simulated devices with 12 features ran all of their
135,000 tests in 34 seconds. A `READY` looks at every waiting device, and holds up other traffic
meanwhile: about 3 ms with 180 waiting and 16 features, and 50 ms with 1,000 waiting and 64.

## The code

- **main, talk, session** and **protocol** start the server and handle its connections.
- **lobby** holds who's connected, waiting and testing, and **referee** one test's verdicts.
- **planner** chooses tests from the counts in **tallies**, and **couples** says which are allowed.
- **diagnosis** explains failures, and **report** writes them up for one maker.
- **state** is what's saved, using the types in **devices, features** and **results**.
