// The traffic of one link that was promised nothing, and takes turns in the room that's left over.

import ./terms { Delivery, Frame, Name, SubscriberId, total_size }

const max_backlog = 256 << 10

pub data Feed { subscriber: SubscriberId, topic: Name, unsent: List<u8> = [] }

// The feed whose turn is next comes first.
pub type Unreserved { pub readonly feeds: List<Feed> = [] }

pub fn Unreserved.new() -> Unreserved { Unreserved {} }

pub spec fn backlog(feeds: [Feed]) -> Int { feeds.sum(feed => feed.unsent.size) }

pub fn Unreserved.add(edit self, subscriber: SubscriberId, topic: Name) {
  @feeds.push(Feed { subscriber, topic })
}

pub fn Unreserved.remove(edit self, subscriber: SubscriberId) {
  @feeds.retain(feed => feed.subscriber != subscriber)
}

// A feed that's too far behind misses the whole frame, which shows as a gap in its sequence
// numbers.
pub fn Unreserved.enqueue(edit self, topic: Str, frame: Frame) {
  for edit feed in @feeds {
    if feed.topic == topic and feed.unsent.size + frame.size <= max_backlog {
      feed.unsent.extend(frame)
    }
  }
}

// Each feed in turn takes all of the room that it can use, and then goes to the back of the line.
pub fn Unreserved.send(edit self, room: Size) -> List<Delivery> {
  claim total_size(result) == min(room, backlog(old @feeds))

  var deliveries = List<Delivery>(), left = room, served: Size = 0
  while left > 0 and served < @feeds.size {
    invariant total_size(deliveries) == room - left == min(room, backlog((old @feeds)[..served]))

    edit feed = @feeds[served]
    size = min(left, feed.unsent.size)
    deliveries.push(Delivery { subscriber: feed.subscriber, bytes: feed.unsent[..size] })
    feed.unsent.remove_range(0, size)
    if feed.unsent.is_empty() { feed.unsent.shrink_to_fit() }
    left -= size
    served += 1
  }

  var line = @feeds.split_off(served)
  line.append(replace(edit @feeds, []))
  @feeds = line
  deliveries
}
