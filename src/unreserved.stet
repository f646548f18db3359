// The traffic of one link that was promised nothing, and is given the spare room in rotation.

import ./terms { Delivery, Frame, Name, SubscriberId, total_size }

const max_backlog = 256 << 10

pub data Feed { subscriber: SubscriberId, topic: Name, unsent: List<u8> = [] }

pub spec fn Feed.has_terms_of(self, other: Feed) -> Bool {
  @subscriber == other.subscriber and @topic == other.topic
}

// The feed that's next in the rotation comes first.
pub type Unreserved { pub readonly feeds: List<Feed> = [] }
  claim every later in 0..@feeds.size {
    every earlier in 0..later { @feeds[earlier].subscriber != @feeds[later].subscriber }
  }

pub spec fn Unreserved.feed_of(self, id: SubscriberId) -> Feed? {
  at = try @feeds.find_where(feed => feed.subscriber == id)
  @feeds[at]
}

pub fn Unreserved.new() -> Unreserved { Unreserved {} }

pub spec fn backlog(feeds: [Feed]) -> Int { feeds.sum(feed => feed.unsent.size) }

pub fn Unreserved.add(
  edit self,
  subscriber: SubscriberId,
  topic: Name,
  take unsent: List<u8> = [],
) {
  proved require @feed_of(subscriber) is none
  claim @feed_of(subscriber) == Feed { subscriber, topic, unsent }
  claim every id: SubscriberId { id == subscriber or @feed_of(id) == (old self).feed_of(id) }

  @feeds.push(Feed { subscriber, topic, unsent })
}

pub fn Unreserved.remove(edit self, subscriber: SubscriberId) {
  claim @feed_of(subscriber) is none
  claim every id: SubscriberId { id == subscriber or @feed_of(id) == (old self).feed_of(id) }

  @feeds.retain(feed => feed.subscriber != subscriber)
}

// `room` is what's left afterwards, of the bytes that all unreserved traffic may have waiting.
pub spec fn Unreserved.has_queued(
  self,
  topic: Str,
  frame: [u8],
  room: Int,
  before: Unreserved,
) -> Bool {
  @feeds.size == before.feeds.size and every at, was in before.feeds {
    @feeds[at].has_terms_of(was)
      and if was.topic == topic and was.unsent.size + frame.size <= 262_144 {
        @feeds[at].unsent == was.unsent + frame
          or (room < frame.size and @feeds[at].unsent == was.unsent)
      } else {
        @feeds[at].unsent == was.unsent
      }
  }
}

// Each copy comes out of `room`. A feed that's too far behind, or finds too little room, misses the
// whole frame, which shows as a gap in its sequence numbers.
pub fn Unreserved.enqueue(edit self, topic: Str, frame: Frame, edit room: Size) {
  claim @has_queued(topic, frame, room, old self)
  claim room <= old room and backlog(@feeds) + room == backlog(old @feeds) + old room

  for edit feed in @feeds {
    if feed.topic == topic and frame.size <= min(max_backlog - feed.unsent.size, room) {
      feed.unsent.extend(frame)
      room -= frame.size
    }
  }
}

spec fn Feed.has_sent(self, delivery: Delivery, before: Feed) -> Bool {
  @has_terms_of(before)
    and delivery.subscriber == @subscriber
    and delivery.bytes + @unsent == before.unsent
}

// The feeds that were at the front have each had a delivery, and are now at the back.
pub spec fn has_rotated(before: [Feed], deliveries: [Delivery], after: [Feed]) -> Bool {
  served = deliveries.size
  served <= before.size == after.size and every at, was in before {
    if at < served {
      after[at + before.size - served].has_sent(deliveries[at], was)
    } else {
      after[at - served] == was
    }
  }
}

// The feed at the front takes all of the room that it can use, and then goes to the back.
pub fn Unreserved.send(edit self, room: Size) -> List<Delivery> {
  claim total_size(result) == min(room, backlog(old @feeds))
  claim has_rotated(old @feeds, result, @feeds)
  claim backlog(@feeds) == backlog(old @feeds) - total_size(result)

  var deliveries = List<Delivery>(), left = room, served: Size = 0
  while left > 0 and served < @feeds.size {
    invariant total_size(deliveries) == room - left == min(room, backlog((old @feeds)[..served]))
    invariant deliveries.size == served <= @feeds.size == old @feeds.size

    // The feeds keep their order until the loop is over.
    invariant every at, was in old @feeds {
      if at < served { @feeds[at].has_sent(deliveries[at], was) } else { @feeds[at] == was }
    }

    edit feed = @feeds[served]
    size = min(left, feed.unsent.size)
    deliveries.push(Delivery { subscriber: feed.subscriber, bytes: feed.unsent[..size] })
    feed.unsent.remove_range(0, size)
    feed.unsent.shrink_to_fit()  // Space that it kept wouldn't count against the allowance.
    left -= size
    served += 1
  }

  var rotated = @feeds.split_off(served)
  rotated.append(replace(edit @feeds, []))
  @feeds = rotated
  deliveries
}
