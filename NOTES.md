# Notes

## Open questions
None.

## Rules that must always hold
1. **Deadlines.** A message that's told `ok` leaves for each reserved subscriber by its deadline, counted
   in broker ticks. That holds whoever else comes, goes, publishes or exceeds a declaration, and even if
   all publishers use all their slack at once. It holds through a shutdown too, for each subscriber that
   stays and reads.
2. **Links.** No tick sends more bytes over a link than the link allows. Unreserved traffic gets all the
   room that reserved traffic leaves, and no more.
3. **Offers.** If I'm refused and offered a looser deadline, that deadline would be accepted. If I'm
   offered none, none would be.
4. **Streams.** My messages arrive whole, in order and once each, and only from the topic that I asked
   for. Without `latest`, I get nothing that was accepted before I subscribed. If I reserve with `latest`
   in tick S and a message is kept, my first frame is that message, unchanged, which has left by
   S + DEADLINE, and my next is the very next one that the topic accepts. Once a shutdown has begun,
   `latest` makes no difference.
5. **Pace.** If each of my messages comes between 0 and SLACK ticks after its place on a timetable of one
   per INTERVAL, none is refused as too soon. While my topic lasts, from any tick to N ticks later, it has
   no more than 1 + (N + SLACK) ÷ INTERVAL messages accepted.
6. **Overruns.** If I obey my declaration, or read all that I'm sent as it comes, publishers that overrun
   theirs cost me no message and no connection. The limit of this rule is that one that overruns can make
   about twice the work that its declaration allows, after a turn's worth of refusals at once, and the
   broker needs time for that.
7. **Memory.** Other people's logs and bursts, of however small or large messages, never cost me a
   connection or an accepted message, unless I stall. No amount of unreserved traffic can use up the memory
   that's set aside for my reserved measurements, and so get them refused. Nobody's later reservation
   leaves an idle broker unable to accept my topic's largest message. The limits of this rule are that only
   so much is set aside (see Memory), and that every connection takes up to 24 KiB of what's left.

## Other rules
**Publishing**
- A topic has a mark, which starts at 0. A message is too soon before the mark minus the topic's slack,
  and one that's accepted moves the mark to an interval past the later of its tick and the old mark.
  One that's refused, for any reason, moves nothing.
- A declaration is refused as `too_bursty` ahead of `taken`, and as `taken` ahead of `mismatch`.
- A publisher may be refused, for any reason, as often as its declaration would let it be accepted, and
  a turn's worth more. That's 32 refusals, or 256 KiB of refused payloads if that's fewer. After that, it
  waits for a turn before its next command is read. All publishers share the turns, which are 2 ms apart.
  But unless its message was too large, a publisher waits no longer than half the time in which it could
  publish a turn's worth, so one that was held up can catch up. If it disconnects, it keeps its topic until
  its wait is over.

**Sharing a link**
- A request to reserve that would be sent a kept message counts as one more largest frame, however small
  that message is and however long until the next may come. So its offer stays good when the kept message
  is replaced. The extra room is free again once that message has left.
- When a subscriber leaves, its queued messages are dropped and its room is free at once, apart from
  what the others still need for messages that had been waiting behind it.
- Of two messages that are due in the same tick, the older subscription's goes first.
- Unreserved subscribers get a tick's spare room in rotation. One misses any message that would put it
  more than 256 KiB behind.
- A subscriber that paused, or that the broker was too busy to write to, catches up in one burst. On the
  wire, that can exceed the link's capacity. The promise is about what ticks send.
- Ticks that the machine misses aren't made up, so under load a deadline stretches in real time. A
  tick that's only a little late is followed by one that's on time.

**Memory**
- What's *free* is 70% of the limit, less the memory in use, reserved topics' half-sent payloads, and the
  copies still to be made of accepted reserved messages. A message gets `refused full` if its reserved
  subscribers' copies may not fit in that, and so does any message once the broker is past 70%.
- One largest frame for each reservation is *set aside*, up to 30% of the limit, and the rest of what's
  free is *spare*. Unreserved subscribers' *share* is an eighth of the limit, or half of what's spare if
  that's less. They may have half that many bytes waiting, counting each copy until the tick after it's
  written. It goes to whichever message comes first, then to the links in the order that they were stated,
  and then to a link's subscribers in the order of their rotation.
- A payload of over 1,024 bytes needs room from when it begins to arrive until it has arrived or its
  connection has ended. Reserved topics' payloads may hold half of what's free, and other topics' as much
  again as the unreserved share. One that finds no room is read and thrown away, and gets `refused full`.
  So stalled publishers can get such payloads refused.
- A reservation gets `refused full`, ahead of `too_tight` and `no_room`, if one largest frame for each of
  its topic's reservations would come to over 30% of the limit. So does one that would take this count
  past 70%: the most that any one topic's frames come to, and 24 KiB for each topic and subscriber.
- While memory is short, a reservation with `latest` is still sent the kept message.

**Connections**
- A subscriber is disconnected, and loses its reservation, if it blocks a write for a minute. So is one
  that has more than 256 KiB waiting behind a write, once the broker has waited 100 ms for that write.
  Time in which the broker is busy counts a fiftieth, so one that's never idle waits five seconds.
- A connection that has neither declared nor subscribed is closed after a minute of silence, as is one
  that stalls for a minute partway through a command. A publisher that stalls partway through a message
  is dropped after a minute too, or perhaps sooner once memory is over half full.
- A client that vanishes without closing, as in a power cut, keeps its topic or its reservation until
  TCP gives up on it. If its connection is idle, that takes 100 to 200 seconds.
- A connection whose first line looks like HTTP is closed with no reply. That includes an unreserved
  subscription to a link named `HTTP/1.1`, unless it ends with `latest`.

**Stopping**
- A shutdown closes a publisher that's between commands at once. One that's partway through a message
  gets `refused closing`, if it finishes before the broker exits.
- While a shutdown waits for reserved subscribers, unreserved backlogs go on getting the spare room,
  even after their two seconds. One that's cut short may end partway through a frame.
