// The names and numbers in which publishers, subscribers and the operator state their terms.

pub const max_name_size = 64
pub const max_payload_size = 65_536
pub const max_span = 1_000_000
pub const max_capacity = 1_000_000

// A message crosses a link as a frame, which is a header and then the payload.
pub const header_size = 12
pub const max_frame_size = header_size + max_payload_size

// The most bytes of frames that a topic may publish at once.
pub const max_burst_size = 256 << 10

const name_characters =
  ascii_set_where(c => c is 'a'..='z' | 'A'..='Z' | '0'..='9' | '.' | '_' | '-' | '/')

// The name of a topic or a link.
pub type Name = Text
  where 1 <= it.size <= max_name_size and it.bytes.all(c => name_characters.has(c))

// The number of ticks since the broker started. The limit only keeps sums from overflowing.
pub type Tick = Int where 0 <= it <= 1 << 62

// An interval or a deadline, in ticks.
pub type Span = Int where 1 <= it <= max_span

// How many ticks a publisher may run ahead of its steady pace.
pub type Slack = Int where 0 <= it <= max_span

// How many ticks a subscriber's messages may run ahead of the steady pace. A kept message adds an
// interval to the slack, since its publisher doesn't have to wait for it.
pub type Lead = Int where 0 <= it <= 2 * max_span

// The bytes that a link carries in one tick.
pub type Capacity = Int where 1 <= it <= max_capacity

pub type PayloadSize = Int where 0 <= it <= max_payload_size

pub type Payload = List<u8> where it.size <= max_payload_size

pub type Frame = List<u8> where header_size <= it.size <= max_frame_size

pub type SubscriberId = distinct Int

// Whether a subscriber starts from its topic's next message, or from the one that's kept.
pub type Start = next | latest

// The bytes that one tick sends to one subscriber.
pub data Delivery { subscriber: SubscriberId, bytes: List<u8> = [] }

pub spec fn total_size(deliveries: [Delivery]) -> Int {
  deliveries.sum(delivery => delivery.bytes.size)
}

pub spec fn is_one_each(deliveries: [Delivery]) -> Bool {
  every later in 0..deliveries.size {
    every earlier in 0..later {
      deliveries[earlier].subscriber != deliveries[later].subscriber
    }
  }
}

pub spec fn bytes_for(deliveries: [Delivery], id: SubscriberId) -> [u8] {
  at = deliveries.find_where(delivery => delivery.subscriber == id) else return []
  deliveries[at].bytes
}

// A publisher's promise: no payload over `largest` bytes, and no message more than `slack` ticks
// ahead of a steady pace of one per `interval`.
pub data Declaration { largest: PayloadSize, interval: Span, slack: Slack = 0 }

pub fn Declaration.largest_frame(self) -> Int { header_size + @largest }

// The most slack with which a burst of the largest frames isn't too large.
pub fn Declaration.most_slack(self) -> Int {
  claim every slack: Slack {
    (slack <= result) == ((1 + slack / @interval) * (12 + @largest) <= 262_144)
  }

  max_burst_size / @largest_frame() * @interval - 1
}
