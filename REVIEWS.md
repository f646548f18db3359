# Reviews

## 2027-01-09, of 41ffe70
Two bugs, both seen on the built program with `STET_MEMORY=64M` and hundreds of publishers of large
payloads. Neither showed with 400 such publishers, or with 24 GiB and no limit set.

### Bugs
**1. Other topics' bursts reset publishers that never stall, and can lose an accepted reserved message.**
- *Input:* `--link radio=100`, at 64M. `declare strain 488 10 30`, with a reader on
  `subscribe strain radio 20`. 1,000 more connections each send `declare logN 65524 10 30`, and have no
  subscribers. Publish four 488-byte messages on `strain`, which all get `ok`. Straight away, each logger
  sends its allowed burst of four 65,524-byte messages. The loggers take turns to write 16 KiB, as they
  would on a shared network, and none waits more than 15 ms between pieces.
- *Right:* each logger gets `ok` or `refused full` and stays connected, and the reader gets its 2,000
  bytes. Rule 11 in NOTES.md says that bursts never cost anyone a connection or an accepted message, apart
  from publishers that stall. README.md says that with slack "only those that stall partway are at risk".
- *Seen:* in each of ten runs, 683 to 779 loggers lost their connection, and the log has
  `task stopped: Memory`. In one of the ten, **the reserved reader was reset after 300 of its 2,000
  bytes,** so it lost four accepted messages and its reservation. With 500 loggers, up to 131 were reset,
  in eight runs of ten. With 4,000 at 256M, over 2,600 were. In variants where `strain` went on publishing
  meanwhile, its own publisher was often reset too, even with 8-byte messages. None of this happened when
  each logger wrote its whole burst in one call.

**2. Steady unreserved logs get nine in ten of a reserved sensor's messages refused.**
- *Input:* `--link radio=100`, at 64M. `declare strain 8 5`, with `subscribe strain radio 1`, publishes one
  byte every 100 ms. 500 loggers each send `declare logN 65536 50`, and each has one subscriber, on
  `subscribe logN radio`. Each publishes 65,536 bytes once a second. They're evenly staggered, and each
  has its reply before the next begins, so only one message is ever half-sent.
- *Right:* every `strain` message gets `ok`. Rule 7 says that unreserved traffic, "however much of it there
  is", can't use up the memory for reserved measurements, and README.md gives it an eighth of the limit.
  README.md does let connections fill the rest, but the same connections were harmless when they
  published every two seconds. It's their unreserved traffic that makes the difference.
- *Seen:* over ten seconds, **90 of the 99 `strain` messages got `refused full`,** and 13 loggers were
  reset. With 600 loggers and a slack of 30, none was reset, and 93 of 99 were refused.

### For the owner to decide
These follow README.md or NOTES.md as they stand, but could hurt a user. Each was seen.
- **Later reservations can shut out an earlier one.** At 64M, `declare video 65536 50` worked for one
  reserved subscriber. Another 700 all got `ok`, and then every 65,536-byte message got `refused full`,
  with nothing queued. Should a reservation be refused if its topic's copies could never fit in memory?
- **`refused full` can hide `refused too_large`.** At 64M, with 700 reservations on `declare v 8 1`, a
  65,536-byte payload gets `refused full`, which invites a retry that can never work.
- **Unreserved turns can be very unequal.** On `radio=100`, beside a reserved 99-byte frame every second
  tick, two subscribers of one log got 10,000 bytes and 100 bytes. One's turn always had one byte of room.
- **One link's backlog costs another link's messages.** At 64M, with 20 subscribers behind on a narrow
  link, a prompt unreserved subscriber on an idle wide one got 208 of its 400 messages.
- **A busy machine gets punctual sensors refused.** With README.md's `declare strain 8 10 3`, five 60 ms
  pauses of the broker in five seconds got 5 of 50 punctual messages `refused too_soon`.
- **A paused subscriber overruns its link on the wire.** After two seconds' pause, it got a 65,548-byte
  frame at once over a link of 1,000 bytes a tick.
- **Stalled publishers are dropped.** At 64M, 59 of 450 that paused for 15 s in a payload lost their
  connection.
- **Anyone can take over a topic whose publisher has dropped.** Its subscribers get the stranger's
  messages with the next sequence numbers, and no sign of the change.

### Tried, with nothing wrong
- 3,000 ticks of random bursts, overruns, subscriptions with and without `latest`, and departures, checked
  from outside for exact frames, deadlines, capacity and the tightest offer.
- Floods from 100 overrunning publishers, or of refused subscriptions, beside 999 reservations. The clock
  kept its pace, and a reserved sensor stayed on time.
- Odd commands, CRLF, payloads that look like commands or HTTP, and two minutes of silence or trickling.
- SIGTERM and SIGINT with a paused reserved subscriber, a second SIGTERM, and a restart on the same port.
- 1,000 stalled unreserved subscribers at 64M, and memory coming back after bursts of small messages.
