# Reviews
The four bugs below have since been fixed, and later reservations no longer shut out an earlier one.
The owner has decided that the other behaviour stays.

## 2027-01-09, of 41ffe70
Two bugs, both seen on the built program with `STET_MEMORY=64M` and hundreds of publishers of large
payloads. Neither showed with 400 such publishers, or with 24 GiB and no limit set.

### Bugs
**1. Other topics' bursts reset publishers that never stall, and can lose an accepted reserved message.**
- *Input:* `--link radio=100`, at 64M. `declare strain 488 10 30`, with a reader on
  `subscribe strain radio 20`. 1,000 more connections each send `declare logN 65524 10 30`, and have no
  subscribers. Publish four 488-byte messages on `strain`, which all get `ok`. Straight away, each logger
  sends its allowed burst of four 65,524-byte messages. The loggers take turns to write 16 KiB, as they
  would on a shared network, and none waits more than 15 ms between pieces.
- *Right:* each logger gets `ok` or `refused full` and stays connected, and the reader gets its 2,000
  bytes. Rule 11 in NOTES.md says that bursts never cost anyone a connection or an accepted message, apart
  from publishers that stall. README.md says that with slack "only those that stall partway are at risk".
- *Seen:* in each of ten runs, 683 to 779 loggers lost their connection, and the log has
  `task stopped: Memory`. In one of the ten, **the reserved reader was reset after 300 of its 2,000
  bytes,** so it lost four accepted messages and its reservation. With 500 loggers, up to 131 were reset,
  in eight runs of ten. With 4,000 at 256M, over 2,600 were. In variants where `strain` went on publishing
  meanwhile, its own publisher was often reset too, even with 8-byte messages. None of this happened when
  each logger wrote its whole burst in one call.

**2. Steady unreserved logs get nine in ten of a reserved sensor's messages refused.**
- *Input:* `--link radio=100`, at 64M. `declare strain 8 5`, with `subscribe strain radio 1`, publishes one
  byte every 100 ms. 500 loggers each send `declare logN 65536 50`, and each has one subscriber, on
  `subscribe logN radio`. Each publishes 65,536 bytes once a second. They're evenly staggered, and each
  has its reply before the next begins, so only one message is ever half-sent.
- *Right:* every `strain` message gets `ok`. Rule 7 says that unreserved traffic, "however much of it there
  is", can't use up the memory for reserved measurements, and README.md gives it an eighth of the limit.
  README.md does let connections fill the rest, but the same connections were harmless when they
  published every two seconds. It's their unreserved traffic that makes the difference.
- *Seen:* over ten seconds, **90 of the 99 `strain` messages got `refused full`,** and 13 loggers were
  reset. With 600 loggers and a slack of 30, none was reset, and 93 of 99 were refused.

### For the owner to decide
These follow README.md or NOTES.md as they stand, but could hurt a user. Each was seen.
- **Later reservations can shut out an earlier one.** At 64M, `declare video 65536 50` worked for one
  reserved subscriber. Another 700 all got `ok`, and then every 65,536-byte message got `refused full`,
  with nothing queued. Should a reservation be refused if its topic's copies could never fit in memory?
- **`refused full` can hide `refused too_large`.** At 64M, with 700 reservations on `declare v 8 1`, a
  65,536-byte payload gets `refused full`, which invites a retry that can never work.
- **Unreserved turns can be very unequal.** On `radio=100`, beside a reserved 99-byte frame every second
  tick, two subscribers of one log got 10,000 bytes and 100 bytes. One's turn always had one byte of room.
- **One link's backlog costs another link's messages.** At 64M, with 20 subscribers behind on a narrow
  link, a prompt unreserved subscriber on an idle wide one got 208 of its 400 messages.
- **A busy machine gets punctual sensors refused.** With README.md's `declare strain 8 10 3`, five 60 ms
  pauses of the broker in five seconds got 5 of 50 punctual messages `refused too_soon`.
- **A paused subscriber overruns its link on the wire.** After two seconds' pause, it got a 65,548-byte
  frame at once over a link of 1,000 bytes a tick.
- **Stalled publishers are dropped.** At 64M, 59 of 450 that paused for 15 s in a payload lost their
  connection.
- **Anyone can take over a topic whose publisher has dropped.** Its subscribers get the stranger's
  messages with the next sequence numbers, and no sign of the change.

### Tried, with nothing wrong
- 3,000 ticks of random bursts, overruns, subscriptions with and without `latest`, and departures, checked
  from outside for exact frames, deadlines, capacity and the tightest offer.
- Floods from 100 overrunning publishers, or of refused subscriptions, beside 999 reservations. The clock
  kept its pace, and a reserved sensor stayed on time.
- Odd commands, CRLF, payloads that look like commands or HTTP, and two minutes of silence or trickling.
- SIGTERM and SIGINT with a paused reserved subscriber, a second SIGTERM, and a restart on the same port.
- 1,000 stalled unreserved subscribers at 64M, and memory coming back after bursts of small messages.

## 2027-01-09, second review, of 98865a5
The code is as it was above, so those two bugs are still open. This review looked at what overrunning
publishers do to *large* reserved traffic, at slow and vanished subscribers, and at long shutdowns. It
found two more bugs, on the built program with four cores, the usual tick and no memory limit.

Both need a hundred or more *flooders*, and neither shows in every run. Each flooder is a connection that
sends `declare fN 8 100` and has no subscribers. It then writes `publish 1\nx\n` over and over, as fast as
TCP takes it, and reads its replies, nearly all `refused too_soon`. Use a client that's fast enough to
keep the broker busy. Mine was one `poll` loop in C, writing 64 KiB at a time.

### Bugs
**1. Overrunning publishers get a prompt reserved subscriber reset, and it loses accepted messages.**
- *Input:* `--link cable=1000000`. `declare cam 65524 1 3` publishes 65,524 bytes every 10.5 ms, to a reader
  on `subscribe cam cable 100` that does nothing but call `recv`. `declare dump 65536 100` publishes 65,536
  bytes every 1.05 s, to 900 prompt readers on `subscribe dump cable 59`. Every subscription gets `ok`. Add
  150 to 300 flooders, and run for 40 seconds.
- *Right:* the camera's reader stays connected, and gets every message that was told `ok`. SPEC.md says that
  a publisher exceeding its rate "can't make another's reserved traffic late", and so do rules 1 and 2 in
  NOTES.md. NOTES.md only allows dropping a subscriber that leaves 256 KiB unread beyond what TCP holds, or
  blocks a write. This one had read all that it was sent.
- *Seen:* in five runs of nine, after 8 to 32 seconds, **the reader was reset, and lost its reservation and
  11 to 52 accepted messages.** Each time it had been waiting in `recv` for over 50 ms, and nothing had come.
  Nothing was logged, and the camera went on getting `ok`. Nothing was lost in two runs with no flooders,
  or in four with the flooders aimed at a second broker on the same machine.

**2. Overrunning publishers get a punctual publisher's messages held up for seconds, and then refused.**
- *Input:* `--link cable=1000000`. `declare cam 65524 2 6`, with a reader on `subscribe cam cable 5`,
  publishes 65,524 bytes every 20 ms for ten seconds, without waiting for replies. Add 500 flooders.
- *Right:* all 501 messages get `ok` and arrive, as they do with the flooders aimed at a second broker. The
  camera obeys its declaration, and rules 2 and 9 cover it. README.md excuses a broker that misses ticks,
  but here the clock missed one at most.
- *Seen:* in two runs of five, **173 and 221 of the 501 got `refused too_soon`,** and replies took up to
  4.5 s. The other three lost one message at most. With 1,000 flooders, the worst of three runs had 432
  refused, and a reply that took 8.6 s. The camera of bug 1 had 11 to 392 of its 3,810 messages refused, in
  six of those nine runs, and 85 in a run with just 100 flooders. An 8-byte sensor lost about 1% beside
  1,000 flooders. A frame's tick is the one in which it was at last accepted, so a reading that has waited
  for seconds looks fresh and on time.

### For the owner to decide
These follow README.md or NOTES.md as they stand, but could hurt a user. Each was seen.
- **A reserved subscriber has to read as fast as its link, and not just its topic.** With bug 1's input and
  no flooders, a reader that took up to 40 MB a second, six times its topic's rate, was reset within a
  second and lost 36 accepted messages. Its backlog from behind `dump` came at the link's full speed.
- **Frozen reserved subscribers stop everyone's messages for a minute.** At 64M, 150 topics of 4,084 bytes
  every 20 ms each had one reserved subscriber that didn't read. From 3 s to 62 s, an 8-byte sensor on
  another link got `refused full` for every message.
- **Reservations are accepted that the broker has no time to serve.** With one 8-byte message every 10 ms,
  the clock ran at 93% of its pace with 1,000 reserved subscribers, 58% with 2,000 on two links, and 27%
  with 4,000 on four. Every deadline stretches to match, and nobody is told.
- **A reserved subscriber that vanishes on a busy topic keeps its room for a quarter of an hour.** On a
  full link, its replacement was refused for 940 s. NOTES.md only gives a time for an idle connection.
- **Unreserved subscribers can take every connection.** At 64M, with 1,637 of them on two links, a new
  reservation and a new publisher both got `refused full`.
- **A slow unreserved subscriber is reset, where README.md leads one to expect gaps.** On a wide link, one
  that read steadily at half its topic's 1 MB a second lasted 1.3 s.

### Tried, with nothing wrong
- A shutdown that had to tick for 164 s, one beside 500 flooders, and 20 with a reserved subscriber that
  paused for 10 or 50 s while owed 60 to 540 KB. Every byte arrived, and each stream ended cleanly.
- Memory with no slack: hundreds of long queues of empty messages, and of paused subscribers' outputs, all
  growing at once. At 64M it reached 60 MiB, well past the 70% that it aims for, but the broker stayed up.
- Names such as `/rig/strain`, `latest` and `5`, CRLF commands and payloads sent a byte at a time,
  half-closed connections, odd options, and ticks of 1 to 10 ms. At 1 ms an idle broker missed 1% of them.
- The longest burst written before any reply was read, and 300,000 messages with no reply ever read.
- 20,000 rounds of a topic and two `latest` subscribers ending in resets, which leaked no memory.
- An idle publisher that vanished, whose topic was free after 193 s.
