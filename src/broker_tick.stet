// A tick of the whole broker, which moves bytes from each link's queues to its subscribers'
// outputs.
part of broker

pub fn Broker.tick(edit self) {
  claim @now == old @now + 1
  claim @allowance_used == @unreserved_size()
  claim every id, was in old @subscriptions {
    @subscriptions[id].has_had_tick(id, @links[was.link], was, (old @links)[was.link])
  }

  claim every name, link in @links {
    has_shared_room(link, @subscriptions, (old @links)[name], old @subscriptions)
  }

  next = Tick.of(@now + 1) else panic("the ticks ran out")
  for name, edit link in @links {
    invariant every id: SubscriberId { @subscriptions.has(id) == (old @subscriptions).has(id) }
    invariant every id, was in old @subscriptions {
      if _rest.has(was.link) {
        @subscriptions[id] == was
      } else {
        @subscriptions[id].has_had_tick(id, @links[was.link], was, (old @links)[was.link])
      }
    }

    invariant every key, each in @links { serves_its_subscribers(each, key, @subscriptions) }
    invariant total_backlog(@links) + unreserved_output(@subscriptions) <= @allowance_used

    invariant every key, each in @links {
      _rest.has(key) or has_shared_room(each, @subscriptions, (old @links)[key], old @subscriptions)
    }

    spec earlier = @subscriptions
    run_tick(edit link, proof_only(name), edit @subscriptions)
    prove every key, was in old @links {
      if key == name {
        shares(was, @subscriptions, old @subscriptions) == shares(was, @subscriptions, earlier)
      } else {
        shares(was, @subscriptions, old @subscriptions) == shares(was, earlier, old @subscriptions)
      }
    } by {
      if key == name {
        same_shares(was, @subscriptions, old @subscriptions, @subscriptions, earlier)
      } else {
        same_shares(was, @subscriptions, old @subscriptions, earlier, old @subscriptions)
      }
    }
  }

  @now = next
  @allowance_used = count_unreserved(@links, @subscriptions)
}

fn run_tick(edit link: Link, name: ProofOnly<Text>, edit subscriptions: Subscriptions) {
  proved require link.reserved.now < 1 << 62, serves_its_subscribers(link, name, subscriptions)
  claim link.reserved.now == old link.reserved.now + 1
  claim has_no_new_lanes(link, old link)
  claim serves_its_subscribers(link, name, subscriptions)
  claim every id: SubscriberId { subscriptions.has(id) == (old subscriptions).has(id) }
  claim every id, was in old subscriptions {
    if was.link == name {
      subscriptions[id].has_had_tick(id, link, was, old link)
    } else {
      subscriptions[id] == was
    }
  }

  claim has_shared_room(link, subscriptions, old link, old subscriptions)
  claim backlog(link.unreserved.feeds) + unreserved_output(subscriptions)
    <= backlog(old link.unreserved.feeds) + unreserved_output(old subscriptions)

  deliveries = link.tick()
  spec ticked = link
  cut_off = hand_over(deliveries, edit subscriptions)
  proof shares_add_up(old link, deliveries, old subscriptions, subscriptions, cut_off)
  proof lanes_are_reserved(old link, name, deliveries, old subscriptions)
  for at, gone in cut_off {
    invariant backlog(link.unreserved.feeds) <= backlog(ticked.unreserved.feeds)
    invariant at > 0 or identical(link, ticked)
    invariant link.reserved.capacity == ticked.reserved.capacity
    invariant link.reserved.now == ticked.reserved.now
    invariant has_no_new_lanes(link, old link)
    invariant every id: SubscriberId {
      if cut_off[..at].has(id) { link.topic_of(id) is none } else { link.is_same_for(id, ticked) }
    }

    link.remove(gone)
  }

  prove every id, was in old subscriptions {
    if was.link == name { subscriptions[id].has_had_tick(id, link, was, old link) }
  } by {
    spec bytes = bytes_for(deliveries, id)
    if not cut_off.has(id) {
      prove link.is_same_for(id, ticked)
      prove ticked.has_sent(id, bytes, old link)
      prove link.has_sent(id, bytes, old link)
      prove subscriptions[id].output.bytes[was.output.bytes.size..] == bytes
    }
  }
}

// How much each of a link's subscribers has had added to its output, or none if it was cut off.
spec fn shares(link: Link, after: Subscriptions, before: Subscriptions) -> [Int?] {
  link.subscribers().map(id => share(after.get(id), before.get(id)))
}

spec fn share(after: Subscription?, before: Subscription?) -> Int? {
  if (try after).is_cut_off() { return none }
  (try after).output.bytes.size - (try before).output.bytes.size
}

spec fn total_of(sizes: [Int?]) -> Int { sizes.sum(size => size else 0) }

// A tick keeps within the link's capacity. Unless it cut someone off, reserved traffic took all
// that it could, and unreserved traffic took all that it could of the rest.
spec fn has_shared_room(
  link: Link,
  subscriptions: Subscriptions,
  link_before: Link,
  before: Subscriptions,
) -> Bool {
  capacity = link_before.reserved.capacity
  sent = shares(link_before, subscriptions, before)
  reserved = total_of(sent[..link_before.reserved.lanes.size])
  is_full = (reserved == capacity or every lane in link.reserved.lanes { lane.queue.size == 0 })
    and total_of(sent) == min(capacity, reserved + backlog(link_before.unreserved.feeds))

  link.reserved.capacity == capacity and total_of(sent) <= capacity and (is_full or sent.has(none))
}

spec fn Subscription.has_had_tick(
  self,
  id: SubscriberId,
  link: Link,
  before: Subscription,
  link_before: Link,
) -> Bool {
  unread = before.output.bytes
  @topic == before.topic
    and @link == before.link
    and @is_reserved == before.is_reserved
    and @being_written == before.being_written
    and @waited == before.waited
    and if @output.state == before.output.state {
      unread.is_prefix_of(@output.bytes)
        and link.has_sent(id, @output.bytes[unread.size..], link_before)
        and (@output.bytes.size == unread.size or not before.has_stopped_reading())
    } else {
      @is_cut_off() and before.has_stopped_reading()
    }
}

// It's far behind, and not just because the broker has been too busy to write to it.
spec fn Subscription.has_stopped_reading(self) -> Bool {
  @output.bytes.size > 262_144 and @waited >= 100ms
}

// A subscriber that leaves more than this unread, beyond what TCP holds, is cut off, once the
// broker has waited `max_wait` for it.
const max_unwritten = 256 << 10
const max_wait = 100ms

// Adds each delivery to its subscriber's output, and returns the subscribers that it cut off
// instead.
fn hand_over(deliveries: [Delivery], edit subscriptions: Subscriptions) -> List<SubscriberId> {
  proved require is_one_each(deliveries),
    every delivery in deliveries { subscriptions.has(delivery.subscriber) }
  claim is_handed_over(deliveries, old subscriptions, subscriptions, result)
  claim unreserved_output(subscriptions)
    <= unreserved_output(old subscriptions) + unreserved_part(deliveries, old subscriptions)

  var cut_off = List<SubscriberId>()
  for at, delivery in deliveries {
    invariant is_handed_over(deliveries[..at], old subscriptions, subscriptions, cut_off)
    invariant unreserved_output(subscriptions)
      <= unreserved_output(old subscriptions) + unreserved_part(deliveries[..at], old subscriptions)

    proof next_delivery(deliveries, at)
    if delivery.bytes.is_empty() { continue }
    id = delivery.subscriber
    edit subscription = subscriptions[id]
    if subscription.output.bytes.size > max_unwritten and subscription.waited >= max_wait {
      subscription.output = Output { state: :cut_off }
      cut_off.push(id)
    } else {
      subscription.output.bytes.extend(delivery.bytes)
    }

    output_ready(id).wake_all()
  }

  cut_off
}

spec fn unreserved_part(deliveries: [Delivery], subscriptions: Subscriptions) -> Int {
  deliveries.sum(each => {
    if subscriptions.get(each.subscriber)?.is_reserved == true { 0 } else { each.bytes.size }
  })
}

spec fn is_handed_over(
  deliveries: [Delivery],
  before: Subscriptions,
  after: Subscriptions,
  cut_off: [SubscriberId],
) -> Bool {
  every id: SubscriberId {
    if before.get(id) is some(was) {
      after.get(id) is some(subscription)
        and subscription.was_handed(bytes_for(deliveries, id), was)
        and cut_off.has(id) == was.is_overrun_by(bytes_for(deliveries, id))
    } else {
      not after.has(id) and not cut_off.has(id)
    }
  }
}

spec fn Subscription.is_overrun_by(self, bytes: [u8]) -> Bool {
  bytes.size > 0 and @has_stopped_reading()
}

spec fn Subscription.was_handed(self, bytes: [u8], before: Subscription) -> Bool {
  @topic == before.topic
    and @link == before.link
    and @is_reserved == before.is_reserved
    and @being_written == before.being_written
    and @waited == before.waited
    and if before.is_overrun_by(bytes) {
      @is_cut_off() and @output.bytes.size == 0
    } else {
      @output.state == before.output.state and @output.bytes == before.output.bytes + bytes
    }
}

spec fn has_no_new_lanes(link: Link, before: Link) -> Bool {
  every lane in link.reserved.lanes {
    any earlier in before.reserved.lanes { lane.is_remainder_of(earlier) }
  }
}
