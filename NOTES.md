# Notes

## Open questions
None.

## Rules that must always hold
1. A message that the broker accepted leaves for each reserved subscriber by its deadline, counted
   in broker ticks, whoever else comes, goes or publishes, and even if all publishers use all their
   slack at once.
2. A publisher that exceeds its declaration can't make anyone else's reserved traffic late.
3. No tick sends more bytes over a link than the link allows.
4. If I'm refused and offered a looser deadline, that deadline would be accepted. If I'm offered
   none, none would be.
5. Unreserved traffic gets all the room that reserved traffic leaves, and no more.
6. My messages arrive whole, in order and once each, and only from the topic that I asked for.
7. Unreserved traffic, however much of it there is, can't use up the memory that's kept for my reserved
   measurements, and so never gets them refused. The limits of this rule are that what's kept is one
   largest frame for each reservation, up to 30% of the memory, and that loggers' and subscribers'
   connections take memory like any others, up to 24 KiB each.
8. A message for which I was told `ok` leaves by its deadline for each reserved subscriber that stays
   and reads, even if the broker is told to shut down.
9. If each of my messages comes between 0 and SLACK ticks after its place on a timetable of one per
   INTERVAL, none is refused as too soon.
10. While my topic lasts, from any tick to N ticks later, it has no more than
    1 + (N + SLACK) ÷ INTERVAL messages accepted.
11. Other people's logs and bursts, of however small or large messages, never cost me a connection or an
    accepted message, unless I stall. A publisher that stalls partway through a message is dropped after a
    minute, or perhaps sooner once memory is over half full.
12. If I reserve with `latest` and a message is kept, my first frame is that message, unchanged, and my
    next is the very next one that the topic accepts. If I'm accepted in tick S, the kept message has
    left by S + DEADLINE. Once a shutdown has begun, `latest` makes no difference.
13. If I don't ask for `latest`, I get nothing that was accepted before I subscribed.
14. If I obey my declaration, or read all that I'm sent as it comes, publishers that overrun theirs cost
    me no message and no connection. The limit of this rule is that one that overruns can make about
    twice the work that its declaration allows, after a turn's worth of refusals at once, and the broker
    needs time for that.
15. Nobody's later reservation leaves an idle broker unable to accept my topic's largest message. The
    limit of this rule is that other connections take memory too, and may take what's left.

## Other rules
- The operator states a link's capacity, when the broker starts. A subscriber only names a link.
- Every byte of a subscriber's stream counts against its link, headers included. Replies to commands
  and TCP's own headers don't, so state a capacity that leaves room for both.
- A message that breaks its declaration is refused, and its publisher is told why. It isn't delayed,
  or passed on as unreserved traffic.
- A publisher may be refused, for any reason, as often as its declaration would let it be accepted, and
  a turn's worth more. That's 32 refusals, or 256 KiB of refused payloads if that's fewer. After that, it
  waits for a turn before its next command is read. All publishers share the turns, which are 2 ms apart.
  But unless its message was too large, a publisher waits no longer than half the time in which it could
  publish a turn's worth, so one that was held up can catch up. If it disconnects, it keeps its topic until
  its wait is over.
- There's no sign-in. Anyone who can reach the port may publish or reserve, so the broker belongs on
  the rig's own network.
- A subscriber that paused, or that the broker was too busy to write to, catches up in one burst. On the
  wire, that can exceed the link's capacity. The promise is about what ticks send.
- Ticks that the machine misses aren't made up, so under load a deadline stretches in real time. A
  tick that's only a little late is followed by one that's on time.
- A topic has a mark, which starts at 0. A message is too soon before the mark minus the topic's slack,
  and one that's accepted moves the mark to an interval past the later of its tick and the old mark.
  One that's refused, for any reason, moves nothing.
- A declaration whose burst is over 256 KiB is refused as `too_bursty`, ahead of `taken` and `mismatch`.
- While nothing is queued on its link, a subscription counts as 1 + SLACK ÷ INTERVAL largest frames
  (not rounded down) due at its deadline, and then its usual rate. Slack never raises that rate.
- A topic lasts while it has a publisher or a subscriber. Meanwhile it keeps its terms, slack
  included, its sequence numbers, its mark and its kept message, even if its publisher reconnects.
- Each subscriber's copy of a message counts against the link, and so does its copy of a kept one.
- A request to reserve that would be sent a kept message counts as one more largest frame, however
  small that message is and however long until the next may come. So its offer stays good when the kept
  message is replaced.
- A reservation with `latest` is sent the kept message even while memory is short.
- When a subscriber leaves, its queued messages are dropped and its room is free at once, apart from
  what the others still need for messages that had been waiting behind it.
- Of two messages that are due in the same tick, the older subscription's goes first.
- Unreserved subscribers take turns at a tick's spare room. One misses any message that would put it
  more than 256 KiB behind, and sees a gap in its sequence numbers.
- A subscriber is disconnected, and loses its reservation, if it blocks a write for a minute. So is one
  that has more than 256 KiB waiting behind a write, once the broker has waited 100 ms for that write.
  Time in which the broker is busy counts a fiftieth, so one that's never idle waits five seconds.
- A reservation gets `refused full`, ahead of `too_tight` and `no_room`, if one largest frame for each of
  its topic's reservations would come to over 30% of the memory limit. So does one that would take this
  count past 70%: the most that any one topic's frames come to, and 24 KiB for each topic and subscriber.
  That only happens once they have two thirds of the places for connections.
- A message gets `refused full` if its reserved subscribers' copies, and those still to be made of
  every queued reserved message, could take the broker past 70% of its memory limit. That uses up none
  of its publisher's allowance. Once the broker is past 70%, even a message with no reserved
  subscriber is refused.
- A payload of over 1,024 bytes is also refused if there's no room to hold it when it begins to arrive.
  It's read and thrown away, and then its publisher gets `refused full`. One that's given room keeps it
  until it has arrived or its connection has ended, so stalled publishers can get such payloads refused.
  Reserved topics' half-sent payloads count towards the 70%, on top of the memory that's seen in use.
- On a link where some reservation has slack, a subscriber's queued messages count double for that once
  there's more than one, and each counts 24 bytes more, since its buffers may have to double.
- Unreserved subscribers' part of the memory goes to whichever message comes first. So backlogs on a
  narrow link, or subscribers that have stopped reading, can make a prompt unreserved subscriber on
  another link miss messages.
- If there's memory for only some of a message's unreserved copies, the links get them in the order
  that they were stated, and a link's subscribers in the order of their turns. Memory that unreserved
  traffic gives up can be used again from the next tick.
- A connection that has neither declared nor subscribed is closed after a minute of silence, as is one
  that stops for a minute partway through a command.
- A client that vanishes without closing, as in a power cut, keeps its topic or its reservation until
  TCP gives up on it. If its connection is idle, that takes 100 to 200 seconds.
- A connection whose first line looks like HTTP is closed with no reply. That includes an unreserved
  subscription to a link named `HTTP/1.1`, unless it ends with `latest`.
- A shutdown closes a publisher that's between commands at once. One that's partway through a message
  gets `refused closing`, if it finishes before the broker exits.
- While a shutdown waits for reserved subscribers, unreserved backlogs go on getting the spare room,
  even after their two seconds. One that's cut short may end partway through a frame.
