// A link that subscribers share, as the operator stated it.
must only panic explicitly

import ./schedule { Schedule }
import ./terms { Capacity, Delivery, Frame, Name, SubscriberId, total_size }

pub data Link { reserved: Schedule }

pub fn Link.new(capacity: Capacity) -> Link { Link { reserved: Schedule.new(capacity) } }

pub fn Link.carries(self, topic: Str) -> Bool { @reserved.lanes.any(lane => lane.topic == topic) }

pub fn Link.remove(edit self, subscriber: SubscriberId) { @reserved.remove(subscriber) }

pub fn Link.enqueue(edit self, topic: Str, frame: Frozen<Frame>) {
  proved require every lane in @reserved.lanes {
    lane.topic != topic or lane.allows(frame.size, @reserved.now)
  }

  @reserved.enqueue(topic, frame)
}

// Starts the next tick, and returns all that it sends.
pub fn Link.tick(edit self) -> List<Delivery> {
  proved require @reserved.now < 1 << 62
  claim total_size(result) <= @reserved.capacity

  @reserved.tick()
}

// What the operator writes as NAME=CAPACITY.
pub data LinkSetting { name: Name, capacity: Capacity }

pub LinkSetting is Shown {
  fn text(self) -> Text { "{@name}={@capacity}" }
}

pub LinkSetting is FromText {
  misfit = "must be NAME=BYTES, with 1 to 1000000 bytes per tick"

  fn read(text: Str) -> LinkSetting? {
    (name, capacity) = text.cut('=')
    LinkSetting {
      name: try Name.of(name),
      capacity: try Capacity.of(try (try capacity).parse_digits(10)),
    }
  }
}
