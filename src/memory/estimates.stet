// Counts the memory that the broker's reservations will need. budget.stet has the rules.
part of broker

// About the most that the broker can grow for reserved subscribers, if it accepts one more message.
// Each gets a copy of it, and the output of one that's behind may double to make room for that.
// What's already queued, on any topic, has yet to be copied to an output too.
pub fn Broker.memory_to_publish(self, topic: Str, size: PayloadSize) -> Int {
  // No message is refused for the sake of unreserved subscribers.
  claim if every _, subscription in @subscriptions { not subscription.is_reserved } { result == 0 }

  frame_size = header_size + size
  var total = 0
  for _, subscription in @subscriptions {
    if subscription.is_reserved and subscription.topic == topic {
      add(edit total, frame_size + subscription.output.bytes.size)
    }
  }

  for _, link in @links {
    prove if link.reserved.lanes.first() is some(lane) {
      link.topic_of(lane.subscriber) is not none and @subscriptions[lane.subscriber].is_reserved
    }

    for lane in link.reserved.lanes { add(edit total, lane.unsent_size) }
    add(edit total, @memory_for_bursts(link.reserved.lanes, topic, frame_size))
  }

  total
}

// What a link's lanes need besides their copies, if any has slack. Its bursts pile up in its own
// queue, and hold up the others. Each pile may end up in an output that has room for twice as much,
// and a queue may double to take one more message, which costs far more than a small frame does.
fn Broker.memory_for_bursts(self, lanes: [Lane], topic: Str, frame_size: Size) -> Int {
  claim if every lane in lanes { lane.declaration.slack == 0 } { result == 0 }

  if lanes.all(lane => lane.declaration.slack == 0) { return 0 }

  var total = 0
  for lane in lanes {
    if lane.queue.is_empty() { continue }
    if lane.topic == topic {
      add(edit total, lane.unsent_size)
      add(edit total, frame_size + lane.queue.size * queue_entry_size)
    } else {
      if lane.queue.size > 1 { add(edit total, lane.unsent_size) }
      holder = @subscriptions.get(lane.subscriber) else panic("a lane has a subscription")
      add(edit total, holder.output.bytes.size)
    }
  }

  total
}

// An output that's at the limit for being cut off, and has then had the widest link's tick.
const fullest_output = max_unwritten + max_capacity

// A subscriber's longest burst, its output and the output before, which it may still be writing.
// That's rounded up to whole mebibytes.
const most_per_subscriber = (max_burst_size + 2 * fullest_output).round_up(1 << 20)

// At least as much as `memory_to_publish` for any message, with no search, unless outputs have
// grown while the broker was too busy to write them.
pub fn Broker.memory_to_publish_anything(self) -> Int { @subscriptions.size * most_per_subscriber }

// What the copies would take, if every reservation were sent one largest message at once.
pub fn Broker.memory_for_largest_messages(self) -> Size {
  var total = 0
  for _, link in @links {
    for lane in link.reserved.lanes { add(edit total, lane.declaration.largest_frame()) }
  }

  Size.of(total) else panic("the lanes are all in memory")
}

// The most that the copies of any one message would take, if `topic` had one more reservation.
fn most_copies(links: Map<Text, Link>, topic: Str, frame_size: Int) -> Int {
  var by_topic = Map<Text, Int>(), most = frame_size
  by_topic[topic] = frame_size
  for _, link in links {
    for lane in link.reserved.lanes {
      edit total = by_topic.get_or_insert(lane.topic, 0)
      add(edit total, lane.declaration.largest_frame())
      most = max(most, total)
    }
  }

  most
}

// Whether, with one more reservation, an idle broker could still accept any topic's largest
// message. It doesn't go by the memory in use, so that an offer stays good while messages flow.
fn Broker.has_memory_to_reserve(self, topic: Str, frame_size: Int, limit: Size) -> Bool {
  clients = @topics.size + @subscriptions.size + 1
  budget.fits_idle_broker(most_copies(@links, topic, frame_size), clients, limit)
}
