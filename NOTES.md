# Notes

## Open questions about the spec
- Should a retry go ahead while a part of it is still a retry? A pair has always waited for its two
  features to pass, and a feature for the basic function, so a device that always crashes with `hdr`
  alone isn't given `hdr,arc`. For now that stays, and rule 15 is read as being about things that
  aren't parts of the retry. Otherwise such a device would crash once more for each pair, and get a
  `STALLED` line for each.

## Rules that must always hold
1. My device is paired only with another maker's, in the opposite role, and on features that both
   support.
2. A test passes only when both sides say so.
3. A disconnection proves nothing: a test that's cut short counts neither for nor against anyone. It
   changes no `COVERAGE`, `PAIRING` or `FINDING` line, and no `peer#` number.
4. New firmware clears all of that device's results, and no others.
5. The relay never tells me another maker's name, or the names or firmware of their devices. My
   report, with its `RETEST` and `STALLED` lines, is the same whatever they're called.
6. My test traffic goes only to my partner in that test, unchanged and in order.
7. A result that I've been told of survives a crash of the relay.
8. A `weak` finding never names one device alone on the strength of failures with a single partner.
9. A retest says `passed` only if those two devices, on their present firmware, have passed with
   exactly those features since it was opened.
10. A retest never changes or removes a result, and a failure that new firmware has cleared counts in
    no `COVERAGE`, `PAIRING` or `FINDING` line.
11. My device is held only after its own `READY retest`, and never past the test timeout and two
    seconds, however many holds end together.
12. Retests, their states and their `was=` versions survive a crash, from the `OK` or `END` that
    follows each change.
13. `was=` only ever gives a version on which that numbered test really failed. It never gives
    the partner's version.
14. A failure that's isolated to other suspects never counts against mine.
15. Void tests of one thing never keep a retry of another from its turn.
16. A test never runs out of time until it has had the whole timeout since it started.

## Other rules that a user would notice
- A device is known by its maker and its name, and is never removed.
- A device can change its roles or features only along with its firmware version. Otherwise it's
  refused, so that a slip doesn't clear its results. That includes declaring a feature that the
  event added later.
- New firmware deletes the device's results, along with what they showed about its partners. Going
  back to an earlier version doesn't restore them.
- A test that's cut short is void, whatever one side had said. Two verdicts that have both arrived
  stand, even if a device had lost its link without the relay knowing.
- A device that dials in again replaces its earlier connection, and any test there is void unless it
  has both verdicts. Then the reply to `DEVICE` waits until that result is saved.
- If two versions of a device's firmware dial in together, the one that's saved last stays connected.
- A device's two roles are covered and blamed separately.
- Devices with no feature in common still get one test, with none on.
- A ready device is paired at once if it can be, and unless it's held, doesn't wait for a better
  partner who's busy. Among equally useful partners, it gets the one that has waited longest.
- A void test is offered again. A test that counts isn't, until it's retested or either device has
  new firmware.
- While a retest is open, any void test of its pairing with exactly its features is one of its tries.
- A held device isn't given a retest that has become a retry.
- A retest that has become a retry takes its turn among the other retries, and comes last in a tie
  within its pairing. It keeps its own count, even if a feature or pair that's a retry has exactly its
  features, and that test is offered when either is due.
- If both devices have had new firmware since a retest's failure, in either order, each maker's `was=`
  gives its own device's version.
- Devices whose holds end together choose their partners in the order that they asked to be held.
- A test doesn't run out of time while one of its devices is too far behind in its reading to be sent
  its `TEST`. It's void when that device is disconnected, after a minute of accepting nothing.
- A hold that has ended doesn't resume if the partner comes back. A partner that replaces its
  connection stays connected.
- A fault is known, and so only rechecked, once it has failed alone with two partners. Failing a
  retest with the same partner doesn't make it so.
- A pass disproves a failure whether it came before or after it.
- A test number that's too large for 64 bits is malformed, in `RETEST` as in `VERDICT`.
- A report tells both sides what has been part of three void tests of a pairing, until it passes
  there or fails there alone. The relay never gives up on retrying it.
- The count of two devices' void tests starts again when either dials in with new firmware, or at a
  restart. It outlasts a disconnection.
- A device isn't told who its partner is, or the partner's verdict.
- Traffic isn't altered, so a device has to keep its own name out of it.
- Only names and firmware versions are hidden. Test numbers, a partner's features and the fact that
  it has had new firmware may all show.
- Makers who have signed in are trusted not to flood the relay. Only their devices have a quota.
- Up to 256 KB of traffic may wait in the relay for a device. Beyond that, its partner's `SEND` is
  refused and doesn't wait, and may be sent again. A device that accepts no waiting data for a minute
  is disconnected.
- A connection with no device is closed after a minute of silence. A device may be silent for good.
- A partner keeps its `peer#` number through changes of firmware.
- After a restart, the number of a test that wasn't saved may be used again.
- A feature that's dropped from `--features` stays part of the event.
