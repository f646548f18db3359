// Keeps publishers that are refused over and over from taking the broker's time from the others.
import ./terms { Declaration, PayloadSize, Tick }

const time_between_turns = 2ms

// A turn allows 32 refusals, or 256 KiB of refused payloads if that's fewer.
fn refusals_per_turn(size: PayloadSize) -> Int { (256 << 10) / max(size, 8 << 10) }

// A publisher may be refused as often as its declaration lets it be accepted, and a turn's worth
// more. So one that obeys its declaration never waits, even if every message finds no memory.
pub type RefusalCounter {
  declaration: Declaration,
  mark: Tick = 0,  // like a topic's, but only refusals move it
}

pub fn RefusalCounter.new(declaration: Declaration) -> RefusalCounter {
  RefusalCounter { declaration }
}

// Counts a refusal, and returns whether the publisher now has to wait for a turn.
pub fn RefusalCounter.add(edit self, size: PayloadSize, now: Tick) -> Bool {
  turns_worth = refusals_per_turn(size) * @declaration.interval
  ahead = max(@mark, now) - now + @declaration.interval
  must_wait = ahead > @declaration.slack + turns_worth
  mark = i128(now) + ahead - if must_wait { turns_worth } else { 0 }
  @mark = Tick.of(mark) else panic("the ticks ran out")
  must_wait
}

// A publisher that was only held up has to be read faster than it publishes, or it would never
// catch up. That can't be why a message is too large.
pub fn RefusalCounter.longest_wait(self, size: PayloadSize, tick_length: Duration) -> Duration {
  if size > @declaration.largest { return forever }
  tick_length * (refusals_per_turn(size) * @declaration.interval) / 2
}

// All publishers wait in one line, so more of them don't make more work.
pub shared port Turns = Line { join }

pub type Line { next_turn: MonotonicTime = MonotonicTime.distant_past() }

pub fn Line.new() -> Line { Line {} }

// Returns how long to wait. One that can't wait for the next free turn leaves it for another.
pub fn Line.join(edit self, now: MonotonicTime, longest_wait: Duration) -> Duration {
  turn = max(@next_turn, now)
  if turn - now > longest_wait { return longest_wait }
  @next_turn = turn + time_between_turns
  turn - now
}
