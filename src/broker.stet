// The state that all connections share: the clock, the topics, the links and their subscribers.

part broker_tick, memory/estimates, lemmas/broker

import tasks
import ./demand
import ./lane { Lane, queue_entry_size }
import ./link { Link, LinkSetting, subscribers_differ }
import ./memory/budget
import ./protocol
import ./schedule { Schedule }
import ./terms {
  Declaration, Delivery, Frame, Name, Payload, PayloadSize, Span, Start, SubscriberId, Tick,
  bytes_for, header_size, is_one_each, max_burst_size, max_capacity, total_size,
}
import ./topic { Topic, Violation }
import ./unreserved { backlog }

// These keep a tick and an admission check short. They're separate so that unreserved subscribers
// can't crowd out reserved ones.
const max_lanes_per_link = 1000
const max_feeds_per_link = 1000

const output_added = tasks.Notify.new()

pub shared port Hub = Broker {
  current_tick,
  is_topic_reserved,
  count_waiting,
  tick,
  declare,
  memory_to_publish,
  memory_to_publish_anything,
  memory_for_largest_messages,
  publish,
  remove_publisher,
  reserve,
  subscribe_unreserved,
  has_output,
  take_output,
  finish_write,
  unsubscribe,
  finish_idle_streams,
  has_reservations,
}

// What the ticks have sent to a subscriber, and its own task has yet to write. A tick never waits
// for a socket, so a subscriber that stops reading delays nobody else.
pub data Output { bytes: List<u8> = [], state: StreamState = :open }
pub type StreamState = open | finished | cut_off

type Subscription {
  topic: Name,
  link: Name,
  is_reserved: Bool,
  output: Output = Output {},
  being_written: Size = 0,  // how many bytes its task has taken from the output, and still holds
  waited: Duration = 0s,    // how long the broker has waited for it to finish a write
}

type Subscriptions = Map<SubscriberId, Subscription>

pub type Broker {
  links: Map<Text, Link>,
  now: Tick = 0,
  topics: Map<Text, Topic> = Map(),
  subscriptions: Subscriptions = Map(),
  subscribers_so_far: Int = 0,
  is_closing: Bool = false,  // A shutdown has begun to end the streams.

  // How many bytes unreserved subscribers had waiting at the last tick, and have been given since.
  allowance_used: Size = 0,
}
  claim @unreserved_size() <= @allowance_used
  claim every _, link in @links {
    link.reserved.now == @now and is_policed(link.reserved, @topics)
  }
  claim every name, link in @links { serves_its_subscribers(link, name, @subscriptions) }

  // No id is given out twice, and a topic lasts for as long as anyone is sent it.
  claim every id, subscription in @subscriptions {
    Int(id) < @subscribers_so_far
      and @links.has(subscription.link)
      and (subscription.is_cut_off() or @topics.has(subscription.topic))
  }

  // A stream that the broker has ended is complete: no accepted message is waiting for it.
  claim every id, subscription in @subscriptions {
    subscription.output.state is not :finished
      or (@is_closing and @links[subscription.link].is_idle(id))
  }

  // Nothing else that the broker does can disturb a subscriber.
  claim every method except [unsubscribe] { @keeps_subscriptions(old self) }
  claim every method except [tick, publish] { @keeps_queues(old self) }
  claim every method except [tick, take_output] { @keeps_outputs(old self) }

  // Only a message moves a topic on, and only its publisher can give it up.
  claim every method except [publish] { @keeps_topics_as_they_are(old self) }
  claim every method except [remove_publisher] { @keeps_publishers(old self) }

  // Only a new message or a kept one adds to what unreserved traffic holds, and these limit that.
  claim every method except [publish, subscribe_unreserved] {
    @allowance_used <= old @allowance_used
  }

  claim every method { @keeps_capacities(old self) }
  claim every method except [finish_idle_streams] { @is_closing == old @is_closing }

// Every byte that's waiting for an unreserved subscriber: in its backlog, in its output, or in a
// write that hasn't finished.
spec fn Broker.unreserved_size(self) -> Int {
  total_backlog(@links) + unreserved_output(@subscriptions)
}

spec fn total_backlog(links: Map<Text, Link>) -> Int {
  links.values().sum(link => backlog(link.unreserved.feeds))
}

spec fn unreserved_output(subscriptions: Subscriptions) -> Int {
  subscriptions.values().sum(each => if each.is_reserved { 0 } else { each.unwritten_size() })
}

fn Subscription.unwritten_size(self) -> Int { @output.bytes.size + @being_written }

spec fn Broker.keeps_capacities(self, before: Broker) -> Bool {
  every name, was in before.links { @links.get(name)?.reserved.capacity == was.reserved.capacity }
}

spec fn Broker.keeps_topics_as_they_are(self, before: Broker) -> Bool {
  every name, was in before.topics {
    if @topics.get(name) is some(topic) {
      topic.declaration == was.declaration
        and topic.mark == was.mark
        and topic.accepted_at == was.accepted_at
        and topic.next_sequence == was.next_sequence
        and topic.kept == was.kept
    }
  }
}

spec fn Broker.keeps_publishers(self, before: Broker) -> Bool {
  every name, was in before.topics {
    not was.has_publisher or @topics.get(name)?.has_publisher == true
  }
}

spec fn Broker.keeps_subscriptions(self, before: Broker) -> Bool {
  every id, was in before.subscriptions {
    @subscriptions.get(id) is some(kept) and kept.topic == was.topic and kept.link == was.link
  }
}

spec fn Broker.keeps_queues(self, before: Broker) -> Bool {
  every id, was in before.subscriptions {
    if @subscriptions.has(id) {
      @links.get(was.link) is some(link)
        and before.links.get(was.link) is some(earlier)
        and link.is_same_for(id, earlier)
    }
  }
}

spec fn Broker.keeps_outputs(self, before: Broker) -> Bool {
  every id, was in before.subscriptions {
    if @subscriptions.get(id) is some(kept) {
      kept.output.bytes == was.output.bytes and kept.is_cut_off() == was.is_cut_off()
    }
  }
}

spec fn Subscription.is_cut_off(self) -> Bool { @output.state is :cut_off }

// Until it's cut off, each subscriber has one lane or feed, for the topic and on the link that it
// asked for. Nobody else has one.
spec fn serves_its_subscribers(link: Link, name: Str, subscriptions: Subscriptions) -> Bool {
  link.serves_nobody_twice() and every id: SubscriberId {
    if subscriptions.get(id) is some(subscription)
        and subscription.link == name
        and not subscription.is_cut_off() {
      link.topic_of(id) == subscription.topic
        and (link.reserved.lane_of(id) is not none) == subscription.is_reserved
    } else {
      link.topic_of(id) is none
    }
  }
}

// Whatever a topic accepts also obeys the terms on which its lanes were admitted.
spec fn is_policed(schedule: Schedule, topics: Map<Text, Topic>) -> Bool {
  every lane in schedule.lanes {
    topics.get(lane.topic) is some(topic)
      and topic.declaration == lane.declaration
      and lane.mark <= max(topic.mark, schedule.now)
  }
}

pub fn Broker.new(settings: [LinkSetting]) -> Broker {
  claim not result.is_closing
  claim every name, link in result.links {
    any setting in settings {
      setting.name == name and setting.capacity == link.reserved.capacity
    }
  }

  Broker { links: Map.of(settings, setting => (setting.name, Link.new(setting.capacity))) }
}

pub fn Broker.current_tick(self) -> Tick { @now }

pub fn Broker.is_topic_reserved(self, topic: Str) -> Bool {
  @links.any((_, link) => link.reserved.lanes.any(lane => lane.topic == topic))
}

pub type DeclareReply = declared | too_bursty(most_slack: Int) | taken | mismatch(Declaration)

// A topic has one publisher at a time, so nobody can use up another's allowance. One that outlived
// its publisher still has subscribers, who were promised its terms.
pub fn Broker.declare(edit self, name: Name, declaration: Declaration) -> DeclareReply {
  claim match (old @topics).get(name) {
    _ if declaration.slack > declaration.most_slack() =>
      result == :too_bursty(declaration.most_slack())
    some(was) if was.has_publisher => result is :taken
    some(was) if was.declaration != declaration => result == :mismatch(was.declaration)
    else => result is :declared
  }

  claim result is :declared or identical(self, old self)
  claim if result is :declared {
    @topics[name].declaration == declaration and @topics[name].has_publisher
  }

  // Nothing is left of an earlier topic with the same name.
  claim if result is :declared { @topics[name].kept == (old @topics).get(name)?.kept }

  most_slack = declaration.most_slack()
  if declaration.slack > most_slack { return :too_bursty(most_slack) }

  if edit @topics.get(name) is some(topic) {
    if topic.has_publisher { return :taken }
    if topic.declaration != declaration { return :mismatch(topic.declaration) }
    topic.has_publisher = true
  } else {
    @topics[name] = Topic.new(declaration)
  }

  :declared
}

fn count_unreserved(links: Map<Text, Link>, subscriptions: Subscriptions) -> Int {
  claim result == total_backlog(links) + unreserved_output(subscriptions)

  var total = 0
  for _, link in links {
    for feed in link.unreserved.feeds { add(edit total, feed.unsent.size) }
  }

  for _, subscription in subscriptions {
    if not subscription.is_reserved { add(edit total, subscription.unwritten_size()) }
  }

  total
}

fn add(edit total: Int, bytes: Int) {
  total = total.checked_add(bytes) else panic("the buffers are all in memory")
}

pub type PublishReply = accepted(Tick) | refused(Violation) | closing

// `allowance` is the most that unreserved subscribers may have waiting, all together.
pub fn Broker.publish(edit self, name: Str, payload: Payload, allowance: Size) -> PublishReply {
  claim @allowance_used <= max(old @allowance_used, allowance)
  claim @allowance_used - old @allowance_used == @unreserved_size() - (old self).unreserved_size()

  // Until a shutdown, a message is accepted just when it obeys its declaration. One that isn't
  // accepted changes nothing.
  claim old @topics.get(name) is some(terms)
    and (result is :accepted(_))
      == (payload.size <= terms.declaration.largest
        and @now >= terms.mark - terms.declaration.slack
        and not @is_closing)
  claim if result is not :accepted(_) { identical(self, old self) }

  // The mark moves to an interval past the later of this tick and the old mark.
  claim if result is :accepted(tick) {
    spec was = (old @topics)[name]
    tick == @now and @topics[name].mark == max(tick, was.mark) + was.declaration.interval
  }

  // Every message that's accepted counts against its topic's pace.
  claim if result is :accepted(tick) {
    @topics[name].accepted_at == (old @topics)[name].accepted_at + [tick]
  }

  // It takes the next sequence number, and uses up nothing of another topic's.
  claim if result is :accepted(_) {
    @topics[name].next_sequence == (old @topics)[name].next_sequence +% 1
  }

  // Unless its topic is a log, it's kept as the same frame that's sent.
  claim if result is :accepted(_) and @topics[name].declaration.largest <= 1024 {
    @topics[name].kept
      == Frozen.of(protocol.encode_frame((old @topics)[name].next_sequence, @now, payload))
  }

  claim @topics[name].declaration == (old @topics)[name].declaration
  claim every other, was in old @topics { other == name or @topics.get(other) == was }

  // An accepted message joins each of its topic's lanes, and its feeds that have room, and no
  // others. A feed only misses it for want of memory if another copy wouldn't fit in the allowance.
  claim if result is :accepted(_) {
    spec frame = Frozen.of(protocol.encode_frame((old @topics)[name].next_sequence, @now, payload))
    spec room = allowance - @allowance_used
    every link_name, link in @links { link.has_queued(name, frame, room, (old @links)[link_name]) }
  }

  edit topic = @topics.get(name) else panic("a topic lasts as long as its publisher")
  if topic.violation(payload.size, @now) is some(violation) { return :refused(violation) }
  if @is_closing { return :closing }

  frame = Frozen.of(protocol.encode_frame(topic.next_sequence, @now, payload))
  topic.record_message(frame, @now)
  @allowance_used += enqueue(edit @links, name, frame, spare: max(allowance - @allowance_used, 0))
  prove every key, link in @links { is_policed(link.reserved, @topics) } by {
    stays_policed((old @links)[key].reserved, link.reserved, name, frame, old @topics, @topics)
  }

  :accepted(@now)
}

// Returns how much of `spare` went on copies for unreserved subscribers.
fn enqueue(edit links: Map<Text, Link>, topic: Str, frame: Frozen<Frame>, spare: Size) -> Size {
  proved require every _, link in links { link.may_enqueue(topic, frame) }
  claim result <= spare and total_backlog(links) == total_backlog(old links) + result
  claim every name: Text { links.has(name) == (old links).has(name) }
  claim every name, link in links {
    link.has_queued(topic, frame, spare - result, (old links)[name])
  }

  var room = spare
  for _, edit link in links {
    invariant room <= spare and total_backlog(links) + room == total_backlog(old links) + spare
    invariant every name, each in links {
      if _rest.has(name) {
        identical(each, (old links)[name])
      } else {
        each.has_queued(topic, frame, room, (old links)[name])
      }
    }

    link.enqueue(topic, frame, edit room)
  }

  spare - room
}

pub fn Broker.remove_publisher(edit self, name: Str) {
  claim @topics.get(name)?.has_publisher != true
  claim every other, was in old @topics { other == name or @topics.get(other) == was }

  if edit @topics.get(name) is some(topic) { topic.has_publisher = false }
  @forget_if_unused(name)
}

fn Broker.forget_if_unused(edit self, name: Str) {
  topic = @topics.get(name) else return
  if topic.has_publisher or @links.any((_, link) => link.carries(name)) { return }
  @topics.swap_remove(name)
}

pub type SubscribeRefusal = unknown_topic | unknown_link | full | no_room | too_tight(offer: Span)
pub type SubscribeReply = subscribed(SubscriberId) | refused(SubscribeRefusal)

// The message from before it subscribed that a new subscriber is sent first, if there is one.
fn Broker.kept_for(self, topic: Str, start: Start) -> Frozen<Frame>? {
  claim if start is :next or @is_closing { result is none }
  claim if start is :latest and not @is_closing { result == @topics.get(topic)?.kept }

  if start is :latest and not @is_closing { @topics.get(topic)?.kept } else { none }
}

spec fn Broker.can_promise(
  self,
  topic_name: Str,
  link_name: Str,
  deadline: Span,
  start: Start,
  memory_limit: Size,
) -> Bool {
  has_kept = @kept_for(topic_name, start) is not none
  @topics.get(topic_name) is some(topic)
    and @links.get(link_name) is some(link)
    and link.reserved.lanes.size < max_lanes_per_link
    and @has_memory_to_reserve(topic_name, topic.declaration.largest_frame(), memory_limit)
    and link.reserved.has_room_for(demand.worst_case(topic.declaration, deadline, has_kept))
}

spec fn Broker.has_added(self, id: SubscriberId, added: Subscription, before: Broker) -> Bool {
  not before.subscriptions.has(id) and @subscriptions.get(id) == added
}

pub fn Broker.reserve(
  edit self,
  topic: Name,
  link_name: Name,
  deadline: Span,
  start: Start,
  memory_limit: Size,
) -> SubscribeReply {
  claim match result {
    :subscribed(id) => @links[link_name].reserved.lanes
      == (old @links)[link_name].reserved.lanes
        + [Lane.new(id, topic, @topics[topic].declaration, deadline, @kept_for(topic, start), @now)]
    :refused(:too_tight(offer)) => offer > deadline and every other: Span {
      @can_promise(topic, link_name, other, start, memory_limit) == (other >= offer)
    }
    :refused(_) => every other: Span {
      not @can_promise(topic, link_name, other, start, memory_limit)
    }
  }

  // It has the deadline that was asked for. It's sent nothing from before, unless it asked for the
  // kept message, which is then all that's queued and is due a deadline from now.
  claim if result is :subscribed(id) {
    @links[link_name].reserved.lane_of(id) is some(lane)
      and lane.deadline == deadline
      and if start is :latest and not @is_closing and @topics[topic].kept is some(frame) {
        lane.queue.size == 1
          and lane.unsent() == frame.value
          and lane.queue[0].due == @now + deadline
      } else {
        lane.queue.size == 0
      }
  }

  claim (result is :subscribed(_))
    == (old self).can_promise(topic, link_name, deadline, start, memory_limit)

  claim if result is :subscribed(id) {
    @has_added(id, Subscription { topic, link: link_name, is_reserved: true }, old self)
  }

  declaration = @topics.get(topic)?.declaration else return :refused(:unknown_topic)
  kept = @kept_for(topic, start)
  has_memory = @has_memory_to_reserve(topic, declaration.largest_frame(), memory_limit)
  edit link = @links.get(link_name) else return :refused(:unknown_link)
  if link.reserved.lanes.size >= max_lanes_per_link or not has_memory { return :refused(:full) }

  id = SubscriberId(@subscribers_so_far)
  if not link.reserved.admit(id, topic, declaration, deadline, kept) {
    offer =
      link.reserved.tightest_deadline(declaration, kept is not none) else return :refused(:no_room)
    return :refused(:too_tight(offer))
  }

  @subscriptions[id] = Subscription { topic, link: link_name, is_reserved: true }
  @subscribers_so_far += 1
  :subscribed(id)
}

// Like any message, a kept one is missed if its copy wouldn't fit in `allowance`.
pub fn Broker.subscribe_unreserved(
  edit self,
  topic: Name,
  link_name: Name,
  start: Start,
  allowance: Size,
) -> SubscribeReply {
  claim @allowance_used <= max(old @allowance_used, allowance)
  claim start is :latest or @allowance_used == old @allowance_used

  claim if result is :subscribed(id) {
    @has_added(id, Subscription { topic, link: link_name, is_reserved: false }, old self)
  }

  // It's sent nothing from before, unless it asked for the kept message and that fits.
  claim if result is :subscribed(id) {
    spec room = allowance - old @allowance_used
    @links[link_name].unreserved.feed_of(id) is some(feed) and match @topics[topic].kept {
      some(frame) if start is :latest and not @is_closing and frame.size <= room =>
        feed.unsent == frame.value
      else => feed.unsent.size == 0
    }
  }

  claim (result is :subscribed(_))
    == (@topics.has(topic)
      and (old @links).get(link_name) is some(was)
      and was.unreserved.feeds.size < max_feeds_per_link)

  if not @topics.has(topic) { return :refused(:unknown_topic) }
  kept = @kept_for(topic, start)
  edit link = @links.get(link_name) else return :refused(:unknown_link)
  if link.unreserved.feeds.size >= max_feeds_per_link { return :refused(:full) }

  var unsent = List<u8>()
  if kept is some(frame) and frame.size <= allowance - @allowance_used {
    unsent.extend(frame.value)
    @allowance_used += frame.size
  }

  id = SubscriberId(@subscribers_so_far)
  link.unreserved.add(id, topic, unsent)
  @subscriptions[id] = Subscription { topic, link: link_name, is_reserved: false }
  @subscribers_so_far += 1
  :subscribed(id)
}

// This is woken whenever `has_output` becomes true.
pub fn output_ready(id: SubscriberId) -> tasks.Notify { output_added.derive(Int(id)) }

pub fn Broker.has_output(self, id: SubscriberId) -> Bool {
  subscription = @subscriptions.get(id) else panic("a subscription lasts as long as its task")
  not subscription.output.bytes.is_empty() or subscription.output.state is not :open
}

// The bytes still count as waiting, until `finish_write`.
pub fn Broker.take_output(edit self, id: SubscriberId) -> Output {
  claim @subscriptions[id].being_written == result.bytes.size
  claim result == (old @subscriptions)[id].output
  claim @subscriptions[id].output == Output { state: result.state }
  claim every other, was in old @subscriptions { other == id or @subscriptions.get(other) == was }

  edit subscription = @subscriptions.get(id) else panic("a subscription lasts as long as its task")
  subscription.being_written = subscription.output.bytes.size
  Output { bytes: replace(edit subscription.output.bytes, []), state: subscription.output.state }
}

pub fn Broker.finish_write(edit self, id: SubscriberId) {
  claim @subscriptions[id]
    == Subscription { ..(old @subscriptions)[id], being_written: 0, waited: 0s }

  edit subscription = @subscriptions.get(id) else panic("a subscription lasts as long as its task")
  subscription.being_written = 0
  subscription.waited = 0s
}

// Counts `time` against each subscriber that has bytes to be written.
pub fn Broker.count_waiting(edit self, time: Duration) {
  claim every id, was in old @subscriptions {
    @subscriptions[id].waited
      == if was.unwritten_size() > 0 { was.waited + time } else { was.waited }
  }

  for _, edit subscription in @subscriptions {
    if subscription.unwritten_size() > 0 { subscription.waited += time }
  }
}

// For a shutdown: ends the stream of each subscriber that has nothing left to be sent. No message
// is accepted from then on, since its subscribers may be gone.
pub fn Broker.finish_idle_streams(edit self) {
  claim @is_closing
  claim every id, was in old @subscriptions {
    @subscriptions[id] == was or @links[was.link].is_idle(id)
  }

  @is_closing = true
  for _, link in @links {
    invariant every other, was in old @subscriptions {
      @subscriptions.get(other) == was or @links[was.link].is_idle(other)
    }

    for id in link.idle_subscribers() {
      invariant every other, was in old @subscriptions {
        @subscriptions.get(other) == was or @links[was.link].is_idle(other)
      }

      prove link.topic_of(id) is not none
      @subscriptions[id].output.state = :finished
      output_ready(id).wake_all()
    }
  }
}

// A reservation lasts until its stream has written its last bytes, or its subscriber has left or
// been cut off.
pub fn Broker.has_reservations(self) -> Bool {
  claim result or every _, link in @links { link.reserved.lanes.size == 0 }
  claim result or every _, each in @subscriptions { not each.is_reserved or each.is_cut_off() }

  prove every _, link in @links {
    if link.reserved.lanes.first() is some(lane) {
      link.topic_of(lane.subscriber) is not none
        and @subscriptions.get(lane.subscriber) is some(holder)
        and holder.is_reserved
        and not holder.is_cut_off()
    }
  }

  @subscriptions.any((_, each) => each.is_reserved and each.output.state is not :cut_off)
}

pub fn Broker.unsubscribe(edit self, id: SubscriberId) {
  // Its room is given back, and everyone else keeps their subscription, their output and their
  // queue.
  claim not @subscriptions.has(id) and every _, link in @links { link.topic_of(id) is none }
  claim every other, was in old @subscriptions { other == id or @subscriptions.get(other) == was }
  claim @keeps_queues(old self)

  subscription = @subscriptions.swap_remove(id) else return
  @links[subscription.link].remove(id)
  @forget_if_unused(subscription.topic)
}
