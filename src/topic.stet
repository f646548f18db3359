// Holds a publisher to its declaration.
import ./terms { Declaration, Tick }

pub type Topic {
  pub readonly declaration: Declaration,
  pub readonly mark: Int = 0,  // the tick in which a steady pace would bring the next message
  pub readonly next_sequence: u32 = 0,
  pub has_publisher: Bool = true,
}
  claim @mark >= 0

pub fn Topic.new(declaration: Declaration) -> Topic { Topic { declaration } }

pub type Violation = too_large | too_soon(allowed_at: Int)

pub fn Topic.violation(self, payload_size: Size, now: Tick) -> Violation? {
  if payload_size > @declaration.largest { return :too_large }
  allowed_at = @mark - @declaration.slack
  if now < allowed_at { return :too_soon(allowed_at) }
  none
}

pub fn Topic.record_message(edit self, now: Tick) {
  proved require now >= @mark - @declaration.slack

  @mark = max(@mark, now) + @declaration.interval
  @next_sequence = @next_sequence +% 1
}
