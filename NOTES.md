# Notes

## Rules that must always hold
1. My device is paired only with another maker's, in the opposite role, and on features that both
   support.
2. A test passes only when both sides say so.
3. A disconnection proves nothing: a test that's cut short counts neither for nor against anyone. It
   changes no `COVERAGE`, `PAIRING` or `FINDING` line, and no `peer#` number.
4. New firmware clears all of that device's results, and no others. What it has cleared counts in no
   `COVERAGE`, `PAIRING` or `FINDING` line.
5. The relay never tells me another maker's name, or the names or firmware of their devices, even in
   `was=`. My whole report is the same whatever they're called.
6. My test traffic goes only to my partner in that test, unchanged and in order.
7. A result that I've been told of survives a crash of the relay. So do retests, their states and
   their `was=` versions, from the `OK` or `END` that follows each change.
8. A `weak` finding never names one device alone on the strength of failures with a single partner.
9. A retest says `passed` only if those two devices, on their present firmware, have passed with
   exactly those features since it was opened.
10. A retest never changes or removes a result.
11. My device is held only after its own `READY retest`, and never past the test timeout and two
    seconds, however many holds end together. README.md gives the one exception, a flood of `READY`s.
12. A test never runs out of time until it has had the whole timeout since it started.
13. `was=` only ever gives a version on which that numbered test really failed.
14. A failure that's isolated to other suspects never counts against mine.
15. Void tests of one thing never keep a retry of another from its turn, except that a pair's retry
    waits for its features to pass, and a feature's for the basic function.

## Other rules that a user would notice
- A device is known by its maker and its name, and is never removed.
- A device's two roles are covered and blamed separately.
- New firmware also deletes what the device's results showed about its partners, and going back to
  an earlier version doesn't restore that.
- When a device dials in again, any test on its earlier connection is void unless it has both verdicts.
  Then the reply to `DEVICE` waits until that result is saved.
- If two versions of a device's firmware dial in together, the one that's saved last stays connected.
- Devices with no feature in common still get one test, with none on.
- Unless it's held, a ready device doesn't wait for a better partner who's busy. Among equally useful
  partners, it gets the one that has waited longest.
- A void test is offered again. A test that counts isn't, until it's retested or either device has
  new firmware.
- A fault is known, and so only rechecked, once it has failed alone with two different partners.
- While a retest is open, any void test of its pairing with exactly its features is one of its tries.
- A retest that has become a retry isn't given to a held device, and comes last in a tie with its
  pairing's other retries. It keeps its own count, even if a feature or pair that's a retry has exactly
  its features, and that test is offered when either is due.
- Devices whose holds end together choose their partners in the order that they asked to be held.
- A hold that has ended doesn't resume if the partner comes back. A partner that replaces its
  connection stays connected.
- A device isn't told who its partner is, or the partner's verdict.
- Up to 256 KB of traffic may wait in the relay for a device. One that accepts no waiting data for a
  minute is disconnected, which also ends a test that it was too far behind to be told of.
- A partner keeps its `peer#` number through changes of firmware.
- After a restart, the number of a test that wasn't saved may be used again.
- A feature that's dropped from `--features` stays part of the event, and features keep the order in
  which they were first listed.
