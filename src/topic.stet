// Holds a publisher to its declaration.
import ./terms { Declaration, Tick }

pub type Topic {
  pub readonly declaration: Declaration,
  pub readonly next_allowed: Int = 0,  // the first tick in which another message may be published
  pub readonly next_sequence: u32 = 0,
  pub has_publisher: Bool = true,
}
  claim @next_allowed >= 0

pub fn Topic.new(declaration: Declaration) -> Topic { Topic { declaration } }

pub type Violation = too_large | too_soon(allowed_at: Int)

pub fn Topic.violation(self, payload_size: Size, now: Tick) -> Violation? {
  if payload_size > @declaration.largest { return :too_large }
  if now < @next_allowed { return :too_soon(@next_allowed) }
  none
}

pub fn Topic.record_message(edit self, now: Tick) {
  @next_allowed = now + @declaration.interval
  @next_sequence = @next_sequence +% 1
}
