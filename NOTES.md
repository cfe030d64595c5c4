# Notes

## Open questions about the spec
- **Does a `fail` count if the other side disconnects before giving its verdict?** Here it doesn't,
  since the lost link may be what caused it. Nor does a verdict count if its own device leaves
  before the other's arrives. So a device that crashes on a feature is never blamed for it.
- **Should results from earlier firmware be kept as history?** Here they're deleted, along with what
  they showed about the partner, and going back to an earlier version doesn't restore them.
- **Must a partner's identity be hidden inside test traffic too?** Here it isn't. The relay passes
  traffic on unchanged, so a device that names its maker there gives it away.

## Rules that must always hold
1. My device is paired only with another maker's, in the opposite role, and on features that both
   support.
2. A test passes only when both sides say so.
3. A disconnection proves nothing: a test that's cut short counts neither for nor against anyone.
4. New firmware clears all of that device's results, and no others.
5. The relay never tells me another maker's name, or the names or firmware of their devices.
6. My test traffic goes only to my partner in that test, unchanged and in order.
7. A result that I've been told of survives a crash of the relay.
