// Holds a publisher to its declaration, and keeps its latest message.
import ./terms { Declaration, Frame, Tick }

// A topic whose payloads may be larger than this is a log, and keeps no message.
const max_kept_size = 1024

pub type Topic {
  pub readonly declaration: Declaration,
  pub readonly mark: Int = 0,  // the tick in which a steady pace would bring the next message
  pub readonly next_sequence: u32 = 0,
  pub readonly accepted_at: ProofOnly<List<Tick>> = proof_only([]),  // each message's tick
  pub readonly kept: Frozen<Frame>? = none,  // the last message that was accepted
  pub has_publisher: Bool = true,
}
  claim @mark >= 0
  claim (@kept is not none) == (@declaration.largest <= 1024 and @accepted_at.size > 0)
  claim if @kept is some(frame) { frame.size <= @declaration.largest_frame() }

  // From any tick to N ticks later, no more than 1 + (N + SLACK) ÷ INTERVAL messages are accepted.
  claim every last in 0..@accepted_at.size {
    every first in 0..last {
      (last - first) * @declaration.interval
        <= @accepted_at[last] - @accepted_at[first] + @declaration.slack
    }
  }

  // The mark is the furthest that a steady pace would have come, since any of the messages.
  claim every at, tick in @accepted_at {
    tick + (@accepted_at.size - at) * @declaration.interval <= @mark
  }
  claim @mark == 0 or any at, tick in @accepted_at {
    tick + (@accepted_at.size - at) * @declaration.interval == @mark
  }

pub fn Topic.new(declaration: Declaration) -> Topic { Topic { declaration } }

pub type Violation = too_large | too_soon(allowed_at: Int)

pub fn Topic.violation(self, payload_size: Size, now: Tick) -> Violation? {
  if payload_size > @declaration.largest { return :too_large }
  allowed_at = @mark - @declaration.slack
  if now < allowed_at { return :too_soon(allowed_at) }
  none
}

pub fn Topic.record_message(edit self, frame: Frozen<Frame>, now: Tick) {
  proved require now >= @mark - @declaration.slack, frame.size <= @declaration.largest_frame()

  @mark = max(@mark, now) + @declaration.interval
  @next_sequence = @next_sequence +% 1
  @accepted_at = proof_only(@accepted_at + [now])
  if @declaration.largest <= max_kept_size { @kept = frame }
}

// If each message comes between 0 and SLACK ticks after its place on a timetable of one per
// INTERVAL, none is too soon. Places may go unused.
pub proof fn timetable_is_never_too_soon(topic: Topic, places: [Int], now: Tick, size: Size) {
  spec ticks = topic.accepted_at + [now]

  require places.size == ticks.size
  require every at, place in places { place <= ticks[at] <= place + topic.declaration.slack }
  require every later in 0..places.size {
    every earlier in 0..later {
      places[earlier] + (later - earlier) * topic.declaration.interval <= places[later]
    }
  }

  claim topic.violation(size, now) is not some(:too_soon(_))
}
