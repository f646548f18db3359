// Why what a link's tick delivers is what its subscribers' outputs gain.
part of broker

proof fn next_delivery(deliveries: [Delivery], at: Int) {
  require is_one_each(deliveries), 0 <= at < deliveries.size
  claim bytes_for(deliveries[..at], deliveries[at].subscriber).size == 0
  claim every id: SubscriberId {
    bytes_for(deliveries[..at + 1], id)
      == if id == deliveries[at].subscriber {
        deliveries[at].bytes
      } else {
        bytes_for(deliveries[..at], id)
      }
  }
}

proof fn shares_add_up(
  link: Link,
  deliveries: [Delivery],
  before: Subscriptions,
  after: Subscriptions,
  cut_off: [SubscriberId],
) {
  spec ids = link.subscribers()
  spec sent = shares(link, after, before)
  spec lanes = link.reserved.lanes.size

  require is_handed_over(deliveries, before, after, cut_off)
  require lanes <= deliveries.size <= ids.size,
    every at, delivery in deliveries { delivery.subscriber == ids[at] }
  require link.serves_nobody_twice(),
    every id in ids { before.get(id) is some(was) and not was.is_cut_off() }

  claim total_of(sent) <= total_size(deliveries)
  claim if cut_off.size > 0 {
    sent.has(none)
  } else {
    total_of(sent) == total_size(deliveries)
      and total_of(sent[..lanes]) == total_size(deliveries[..lanes])
  }

  subscribers_differ(link)

  prove every at, id in ids {
    if cut_off.has(id) { sent[at] is none } else { sent[at] == bytes_for(deliveries, id).size }
  }

  sizes_add_up(sent, deliveries)
  sizes_add_up(sent[..lanes], deliveries[..lanes])
  if cut_off.size > 0 {
    prove bytes_for(deliveries, cut_off[0]).size > 0
    prove ids.has(cut_off[0])
  }
}

proof fn sizes_add_up(sizes: [Int?], deliveries: [Delivery]) {
  require deliveries.size <= sizes.size
  require every at, size in sizes {
    size is none or size == if at < deliveries.size { deliveries[at].bytes.size } else { 0 }
  }

  claim total_of(sizes) <= total_size(deliveries)
  claim sizes.has(none) or total_of(sizes) == total_size(deliveries)

  if sizes.size > 0 {
    sizes_add_up(sizes[..sizes.size - 1], deliveries[..min(deliveries.size, sizes.size - 1)])
  }
}

proof fn same_shares(
  link: Link,
  after: Subscriptions,
  before: Subscriptions,
  other_after: Subscriptions,
  other_before: Subscriptions,
) {
  require every id in link.subscribers() {
    after.get(id) == other_after.get(id) and before.get(id) == other_before.get(id)
  }

  claim shares(link, after, before) == shares(link, other_after, other_before)
}

proof fn lanes_are_reserved(
  link: Link,
  name: Str,
  deliveries: [Delivery],
  subscriptions: Subscriptions,
) {
  spec lanes = link.reserved.lanes

  require serves_its_subscribers(link, name, subscriptions), lanes.size <= deliveries.size
  require every at, lane in lanes { deliveries[at].subscriber == lane.subscriber }

  claim unreserved_part(deliveries, subscriptions) <= total_size(deliveries[lanes.size..])
}

// A message moves its topic's mark at least as far as it moves any lane's.
proof fn stays_policed(
  before: Schedule,
  after: Schedule,
  name: Str,
  frame: Frozen<Frame>,
  topics_before: Map<Text, Topic>,
  topics: Map<Text, Topic>,
) {
  require after.now == before.now
  require after.has_queued(name, frame, before), is_policed(before, topics_before)
  require every other, was in topics_before { other == name or topics.get(other) == was }
  require topics_before.get(name) is some(was)
    and topics.get(name) is some(topic)
    and topic.declaration == was.declaration
    and topic.mark == max(was.mark, after.now) + was.declaration.interval

  claim is_policed(after, topics)
}
