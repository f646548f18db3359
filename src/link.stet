// A link that subscribers share, as the operator stated it.

import ./schedule { Schedule, is_sent }
import ./terms { Capacity, Delivery, Frame, Name, SubscriberId, total_size }
import ./unreserved { Unreserved, backlog }

pub data Link { reserved: Schedule, unreserved: Unreserved = Unreserved.new() }

pub fn Link.new(capacity: Capacity) -> Link { Link { reserved: Schedule.new(capacity) } }

pub fn Link.carries(self, topic: Str) -> Bool {
  @reserved.lanes.any(lane => lane.topic == topic)
    or @unreserved.feeds.any(feed => feed.topic == topic)
}

pub fn Link.idle_subscribers(self) -> List<SubscriberId> {
  var idle = List<SubscriberId>()
  for lane in @reserved.lanes {
    if lane.queue.is_empty() { idle.push(lane.subscriber) }
  }

  for feed in @unreserved.feeds {
    if feed.unsent.is_empty() { idle.push(feed.subscriber) }
  }

  idle
}

pub fn Link.remove(edit self, subscriber: SubscriberId) {
  @reserved.remove(subscriber)
  @unreserved.remove(subscriber)
}

pub fn Link.enqueue(edit self, topic: Str, frame: Frozen<Frame>) {
  proved require every lane in @reserved.lanes {
    lane.topic != topic or lane.allows(frame.size, @reserved.now)
  }

  @reserved.enqueue(topic, frame)
  @unreserved.enqueue(topic, frame.value)
}

// Starts the next tick, and returns all that it sends.
pub fn Link.tick(edit self) -> List<Delivery> {
  proved require @reserved.now < 1 << 62
  spec lanes = old @reserved.lanes
  claim total_size(result) <= @reserved.capacity

  // Reserved traffic goes first, and unreserved traffic gets all the room that it leaves.
  claim result.size >= lanes.size and is_sent(lanes, result[..lanes.size], @reserved.lanes)
  claim total_size(result[..lanes.size]) == @reserved.capacity
    or every lane in @reserved.lanes { lane.queue.size == 0 }
  claim total_size(result)
    == min(@reserved.capacity, total_size(result[..lanes.size]) + backlog(old @unreserved.feeds))

  var deliveries = @reserved.tick()
  spare = @reserved.capacity - deliveries.sum(delivery => delivery.bytes.size)
  deliveries.append(@unreserved.send(spare))
  deliveries
}

// What the operator writes as NAME=CAPACITY.
pub data LinkSetting { name: Name, capacity: Capacity }

pub LinkSetting is Shown {
  fn text(self) -> Text { "{@name}={@capacity}" }
}

pub LinkSetting is FromText {
  misfit = "must be NAME=BYTES, with 1 to 1000000 bytes per tick"

  fn read(text: Str) -> LinkSetting? {
    (name, capacity) = text.cut('=')
    LinkSetting {
      name: try Name.of(name),
      capacity: try Capacity.of(try (try capacity).parse_digits(10)),
    }
  }
}
