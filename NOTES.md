# Notes

## Open questions about the spec
- **Does a `fail` count if the other side disconnects before giving its verdict?** Here it doesn't,
  since the lost link may be what caused it. Nor does a verdict count if its own device leaves
  before the other's arrives. So a device that crashes on a feature is never blamed for it, and a
  maker can avoid a failure by hanging up. But a verdict does count if its device has since lost its
  link without the relay knowing yet.
- **Should a report list tests that keep being void, and should the relay give up on them?** Here
  their features just stay untried, and are retried ever less often. A device that hangs on a feature
  costs each partner about three test timeouts before that slows down.
- **Who is to blame when a feature fails between two devices that both pass it with others?** Here
  it's a `weak` finding, against the one that follows the failures more closely. That can be just the
  one that has had fewer tests. The alternative is always to name both.
- **May a device declare a feature that the event added later, without new firmware?** Here it can't.
  It has to give a new version, which clears its results.
- **Should a `SEND` wait for a slow partner, and not be refused?** Here it's refused. A device that
  doesn't wait for each reply can then leave a gap in its traffic, or resend out of order.
- **Should one maker's connections and requests be limited?** Here only its devices are. A maker who
  has signed in can take every connection, or slow the others with `READY` and `REPORT`.
- **Should results from earlier firmware be kept as history?** Here they're deleted, along with what
  they showed about the partner, and going back to an earlier version doesn't restore them.
- **Must a partner's identity be hidden inside test traffic too?** Here it isn't. The relay passes
  traffic on unchanged, so a device that names its maker there gives it away.
- **Must anything be hidden besides names?** Here it isn't. Test numbers show how busy the event is,
  and a report shows when a `peer#` has had new firmware. A maker who knows a rival's features may
  also recognize it by its tests.

## Rules that must always hold
1. My device is paired only with another maker's, in the opposite role, and on features that both
   support.
2. A test passes only when both sides say so.
3. A disconnection proves nothing: a test that's cut short counts neither for nor against anyone.
4. New firmware clears all of that device's results, and no others.
5. The relay never tells me another maker's name, or the names or firmware of their devices.
6. My test traffic goes only to my partner in that test, unchanged and in order.
7. A result that I've been told of survives a crash of the relay.

## Other rules that a user would notice
- A device is known by its maker and its name, and is never removed.
- A device can change its roles or features only along with its firmware version. Otherwise it's
  refused, so that a slip doesn't clear its results.
- A device that dials in again replaces its earlier connection, and any test there is void unless it
  has both verdicts. Then the reply to `DEVICE` waits until that result is saved.
- If two versions of a device's firmware dial in together, the one that's saved last stays connected.
- A device's two roles are covered and blamed separately.
- Devices with no feature in common still get one test, with none on.
- A ready device is paired at once if it can be, and doesn't wait for a better partner who's busy.
  Among equally useful partners, it gets the one that has waited longest.
- A void test is offered again. A test that counts isn't, until either device has new firmware.
- The count of two devices' void tests starts again when either has new firmware, or at a restart.
- A device isn't told who its partner is, or the partner's verdict.
- Up to 256 KB of traffic may wait in the relay for a device. Beyond that, its partner's `SEND` is
  refused, and may be sent again. A device that accepts no waiting data for a minute is disconnected.
- A connection with no device is closed after a minute of silence. A device may be silent for good.
- A partner keeps its `peer#` number through changes of firmware.
- After a restart, the number of a test that wasn't saved may be used again.
- A feature that's dropped from `--features` stays part of the event.
