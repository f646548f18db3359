# Notes

## Open questions
- **Who states a link's capacity?** The operator does, when the broker starts. A subscriber only
  names a link, so it can't promise itself room that the wire doesn't have.
- **What happens to a message that breaks its declaration?** It's refused, and its publisher is told
  why. It isn't delayed, and it isn't passed on as unreserved traffic.
- **Which bytes count against a link?** Every byte of a subscriber's stream, headers included. The
  one-line replies to commands don't, since a full link could never carry a refusal. Nor do TCP's
  own headers, so state a capacity that leaves room for both.
- **Who may connect?** SPEC.md names no accounts, so anyone who can reach the port may publish or
  reserve. The broker belongs on the rig's own network.

## Rules that must always hold
1. A message that the broker accepted leaves for each reserved subscriber by its deadline, counted
   in broker ticks, whoever else comes, goes or publishes.
2. A publisher that exceeds its declaration can't make anyone else's reserved traffic late.
3. No tick sends more bytes over a link than the link allows.
4. If I'm refused and offered a looser deadline, that deadline would be accepted. If I'm offered
   none, none would be.
5. Unreserved traffic gets all the room that reserved traffic leaves, and no more.
6. My messages arrive whole, in order and once each, and only from the topic that I asked for.
