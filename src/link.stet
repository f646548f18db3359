// A link that subscribers share, as the operator stated it.

import ./schedule { Schedule, is_sent }
import ./terms { Capacity, Delivery, Frame, Name, SubscriberId, bytes_for, is_one_each, total_size }
import ./unreserved { Unreserved, backlog }

pub data Link { reserved: Schedule, unreserved: Unreserved = Unreserved.new() }

pub fn Link.new(capacity: Capacity) -> Link { Link { reserved: Schedule.new(capacity) } }

// The topic that a subscriber is sent over this link, whether it's reserved or not.
pub spec fn Link.topic_of(self, id: SubscriberId) -> Name? {
  @reserved.lane_of(id)?.topic else @unreserved.feed_of(id)?.topic
}

// The reserved ones come first.
pub spec fn Link.subscribers(self) -> [SubscriberId] {
  claim every id in result { @topic_of(id) is not none }

  @reserved.lanes.map(lane => lane.subscriber) + @unreserved.feeds.map(feed => feed.subscriber)
}

pub spec fn Link.serves_nobody_twice(self) -> Bool {
  every id: SubscriberId {
    @reserved.lane_of(id) is none or @unreserved.feed_of(id) is none
  }
}

pub proof fn subscribers_differ(link: Link) {
  spec ids = link.subscribers()

  require link.serves_nobody_twice()

  claim every later in 0..ids.size {
    every earlier in 0..later { ids[earlier] != ids[later] }
  }
}

pub spec fn Link.is_same_for(self, id: SubscriberId, before: Link) -> Bool {
  identical(@reserved.lane_of(id), before.reserved.lane_of(id))
    and @unreserved.feed_of(id) == before.unreserved.feed_of(id)
}

pub fn Link.carries(self, topic: Str) -> Bool {
  claim result or every id: SubscriberId { @topic_of(id) != topic }

  @reserved.lanes.any(lane => lane.topic == topic)
    or @unreserved.feeds.any(feed => feed.topic == topic)
}

pub spec fn Link.is_idle(self, id: SubscriberId) -> Bool {
  @reserved.lane_of(id)?.queue.size == 0 or @unreserved.feed_of(id)?.unsent.size == 0
}

pub fn Link.idle_subscribers(self) -> List<SubscriberId> {
  claim every id in result { @is_idle(id) }

  var idle = List<SubscriberId>()
  for lane in @reserved.lanes {
    if lane.queue.is_empty() { idle.push(lane.subscriber) }
  }

  for feed in @unreserved.feeds {
    if feed.unsent.is_empty() { idle.push(feed.subscriber) }
  }

  idle
}

pub fn Link.remove(edit self, subscriber: SubscriberId) {
  claim @topic_of(subscriber) is none
  claim every id: SubscriberId { id == subscriber or @is_same_for(id, old self) }
  claim backlog(@unreserved.feeds) <= backlog(old @unreserved.feeds)

  @reserved.remove(subscriber)
  @unreserved.remove(subscriber)
}

pub spec fn Link.may_enqueue(self, topic: Str, frame: Frozen<Frame>) -> Bool {
  @serves_nobody_twice() and every lane in @reserved.lanes {
    lane.topic != topic or lane.allows(frame.size, @reserved.now)
  }
}

pub spec fn Link.has_queued(
  self,
  topic: Str,
  frame: Frozen<Frame>,
  room: Int,
  before: Link,
) -> Bool {
  @reserved.has_queued(topic, frame, before.reserved)
    and @unreserved.has_queued(topic, frame.value, room, before.unreserved)
    and @has_terms_of(before)
}

pub spec fn Link.has_terms_of(self, before: Link) -> Bool {
  @reserved.capacity == before.reserved.capacity
    and @reserved.now == before.reserved.now
    and every id: SubscriberId {
      (@reserved.lane_of(id) is none) == (before.reserved.lane_of(id) is none)
        and (@unreserved.feed_of(id) is none) == (before.unreserved.feed_of(id) is none)
        and @topic_of(id) == before.topic_of(id)
    }
}

pub fn Link.enqueue(edit self, topic: Str, frame: Frozen<Frame>, edit unreserved_room: Size) {
  proved require @may_enqueue(topic, frame)
  claim @has_queued(topic, frame, unreserved_room, old self)
  claim unreserved_room <= old unreserved_room
  claim backlog(@unreserved.feeds) - backlog(old @unreserved.feeds)
    == old unreserved_room - unreserved_room

  @reserved.enqueue(topic, frame)
  @unreserved.enqueue(topic, frame.value, edit unreserved_room)
}

// Whether just these bytes have left the front of a subscriber's queue, and the rest are due when
// they were.
pub spec fn Link.has_sent(self, id: SubscriberId, bytes: [u8], before: Link) -> Bool {
  if before.reserved.lane_of(id) is some(was) {
    @reserved.lane_of(id) is some(lane)
      and lane.is_remainder_of(was)
      and bytes + lane.unsent() == was.unsent()
  } else if before.unreserved.feed_of(id) is some(was) {
    @unreserved.feed_of(id) is some(feed)
      and feed.has_terms_of(was)
      and bytes + feed.unsent == was.unsent
  } else {
    bytes.size == 0 and @topic_of(id) is none
  }
}

// Starts the next tick, and returns all that it sends.
pub fn Link.tick(edit self) -> List<Delivery> {
  proved require @reserved.now < 1 << 62
  proved require @serves_nobody_twice()
  claim @serves_nobody_twice()
  claim every id: SubscriberId { @topic_of(id) == (old self).topic_of(id) }

  claim is_one_each(result), every delivery in result { @topic_of(delivery.subscriber) is not none }
  claim every id: SubscriberId { @has_sent(id, bytes_for(result, id), old self) }

  claim result.size <= (old self).subscribers().size
    and every at, delivery in result { delivery.subscriber == (old self).subscribers()[at] }

  spec lanes = old @reserved.lanes
  claim total_size(result) <= @reserved.capacity

  // Reserved traffic goes first, and unreserved traffic gets all the room that it leaves.
  claim result.size >= lanes.size and is_sent(lanes, result[..lanes.size], @reserved.lanes)
  claim total_size(result[..lanes.size]) == @reserved.capacity
    or every lane in @reserved.lanes { lane.queue.size == 0 }
  claim total_size(result)
    == min(@reserved.capacity, total_size(result[..lanes.size]) + backlog(old @unreserved.feeds))
  claim backlog(@unreserved.feeds)
    == backlog(old @unreserved.feeds) - total_size(result[lanes.size..])

  var deliveries = @reserved.tick()
  spare = @reserved.capacity - deliveries.sum(delivery => delivery.bytes.size)
  deliveries.append(@unreserved.send(spare))
  proof subscribers_differ(old self)
  deliveries
}

// What the operator writes as NAME=CAPACITY.
pub data LinkSetting { name: Name, capacity: Capacity }

pub LinkSetting is Shown {
  fn text(self) -> Text { "{@name}={@capacity}" }
}

pub LinkSetting is FromText {
  misfit = "must be NAME=BYTES, with 1 to 1000000 bytes per tick"

  fn read(text: Str) -> LinkSetting? {
    (name, capacity) = text.cut('=')
    LinkSetting {
      name: try Name.of(name),
      capacity: try Capacity.of(try (try capacity).parse_digits(10)),
    }
  }
}
