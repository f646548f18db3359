// Tests the broker's state with no connections. A busy rig comes first, and then single rules. They
// go by replies and bytes, except that the rig also reads a memory estimate, and one test reads a
// topic's kept message.
import random { Rng }
import ./terms { Slack }

// More memory than any test can use, as a limit or as an allowance.
const ample: Size = 1 << 40
const link_names: List<Name> = ["radio", "cable"]
const topic_names: List<Name> = ["strain", "heat", "pressure", "vibration", "log"]

data Sensor {
  name: Name,
  largest: PayloadSize,
  interval: Span,
  slack: Slack,
  sent_at: List<Int> = [],
  last_frame: List<u8> = [],
}

// From any tick to N ticks later, it may send 1 + (N + SLACK) ÷ INTERVAL messages.
fn Sensor.may_send(self, now: Int) -> Bool {
  for at, tick in @sent_at {
    if @sent_at.size - at + 1 > 1 + (now - tick + @slack) / @interval { return false }
  }

  true
}

// Once `tick` has been sent, the subscriber must have had `size` bytes in all.
data Promise { tick: Int, size: Int }

data Desk {
  id: SubscriberId,
  topic: Name,
  link: Name,
  deadline: Span?,
  expected: List<u8> = [],
  received: Size = 0,
  promises: List<Promise> = [],
}

type Rig {
  has_slack: Bool,
  has_latest: Bool,
  broker: Broker,
  links: List<LinkSetting>,
  rng: Rng,
  sensors: List<Sensor> = [],
  desks: List<Desk> = [],
  now: Int = 0,
}

fn Rig.new(seed: u64, has_slack: Bool, has_latest: Bool) -> Rig {
  var rng = random.new(seed)
  links = link_names.map(name => LinkSetting { name, capacity: 5 + rng.below(60) })
  var rig = Rig { has_slack, has_latest, broker: Broker.new(links), links, rng }
  for name in topic_names { rig.add_sensor(name, longest_interval: 30) }
  rig
}

fn Rig.add_sensor(edit self, name: Name, longest_interval: Span) {
  largest: PayloadSize = @rng.below(90)
  interval: Span = 1 + @rng.below(longest_interval)
  slack: Slack = if @has_slack and @rng.below(4) > 0 { @rng.below(4 * interval + 1) } else { 0 }
  expect @broker.declare(name, Declaration { largest, interval, slack }) == :declared
  @sensors.push(Sensor { name, largest, interval, slack })
}

fn Rig.draw_start(edit self) -> Start {
  if @has_latest and @rng.below(3) > 0 { :latest } else { :next }
}

// What a new subscriber is owed from before it came, which may be nothing.
fn Rig.first_frame(self, topic: Name, start: Start) -> List<u8> {
  sensor = @sensors.first_where(each => each.name == topic) else panic("no such sensor")
  if start is :latest { copy sensor.last_frame } else { [] }
}

fn Rig.add_desk(
  edit self,
  id: SubscriberId,
  topic: Name,
  link: Name,
  deadline: Span?,
  start: Start,
) {
  var desk = Desk { id, topic, link, deadline, expected: @first_frame(topic, start) }
  if deadline is some(ticks) and not desk.expected.is_empty() {
    desk.promises.push(Promise { tick: @now + ticks, size: desk.expected.size })
  }

  @desks.push(desk)
}

// Reserved subscribers take the tightest deadline on offer, which keeps the links close to full.
fn Rig.join(edit self) {
  topic = topic_names[@rng.below(topic_names.size)]
  link = link_names[@rng.below(link_names.size)]
  start = @draw_start()
  var deadline: Span? = none
  var reply = if @rng.below(6) == 0 {
    @broker.subscribe_unreserved(topic, link, start, ample)
  } else {
    wish: Span = 1 + @rng.below(5)
    deadline = wish
    @broker.reserve(topic, link, wish, start, ample)
  }

  if reply is :refused(:too_tight(offer)) {
    // An offer stays good while messages flow, so long as nobody else is admitted. But one that's
    // made while nothing is kept doesn't allow for a kept message.
    if start is :next or not @first_frame(topic, start).is_empty() {
      for _ in 0..@rng.below(3) { @step() }
    }

    deadline = offer
    reply = @broker.reserve(topic, link, offer, start, ample)
    expect reply is :subscribed(_)
  }

  if reply is :subscribed(id) { @add_desk(id, topic, link, deadline, start) }
}

// The most harmful time to leave is just after being served ahead of the others.
fn Rig.leave(edit self) {
  if @desks.is_empty() { return }
  served = @desks.find_last_where(desk => desk.received > 0 and desk.promises.is_empty())
  at = if served is some(index) and @rng.below(4) > 0 { index } else { @rng.below(@desks.size) }
  @broker.unsubscribe(@desks.remove(at).id)
}

// Sensors try far more often than they declared, and sometimes with too much.
fn Rig.publish(edit self, at: Size) {
  edit sensor = @sensors[at]
  size = if @rng.below(4) == 0 { @rng.below(sensor.largest + 3) } else { sensor.largest }
  payload = List.filled_by(size, _ => u8(@rng.below(256)))
  memory = @broker.memory_to_publish(sensor.name, size)
  reply = @broker.publish(sensor.name, payload, ample)
  if size > sensor.largest or not sensor.may_send(@now) {
    expect reply is :refused(_)
    return
  }

  expect reply == :accepted(@now)
  sequence = u32(sensor.sent_at.size)
  frame = concat([u32(size).be_bytes(), sequence.be_bytes(), u32(@now).be_bytes(), payload])
  sensor.sent_at.push(@now)
  sensor.last_frame = frame
  for edit desk in @desks {
    if desk.topic != sensor.name { continue }
    desk.expected.extend(frame)
    if desk.deadline is some(ticks) {
      desk.promises.push(Promise { tick: @now + ticks, size: desk.expected.size })
    }
  }

  // The memory that was asked for covers every reserved byte that's been accepted and not yet sent.
  expect memory >= @desks.sum(desk => if desk.deadline is none {
    0
  } else {
    desk.expected.size - desk.received
  })
}

fn Rig.publish_burst(edit self, at: Size) {
  for _ in 0..=@sensors[at].slack / @sensors[at].interval { @publish(at) }
}

fn Rig.tick(edit self) {
  @broker.tick()
  @now += 1
  for link in @links {
    var waiting = 0, sent = 0, sent_unreserved = 0, is_reserved_waiting = false
    for edit desk in @desks {
      if desk.link != link.name { continue }
      bytes = @broker.take_output(desk.id).bytes
      expect desk.expected[desk.received..].starts_with(bytes)

      waiting += desk.expected.size - desk.received
      sent += bytes.size
      desk.received += bytes.size
      desk.promises.retain(promise => promise.size > desk.received)
      expect desk.promises.all(promise => promise.tick > @now)

      if desk.deadline is none { sent_unreserved += bytes.size }
      if not desk.promises.is_empty() { is_reserved_waiting = true }
    }

    expect sent == min(waiting, link.capacity)
    expect sent_unreserved == 0 or not is_reserved_waiting
  }
}

// Sensors with slack save it up for a while, and then all use it at once.
fn Rig.step(edit self) {
  for at in 0..@sensors.size {
    is_saving = @sensors[at].slack > 0 and @now % 50 >= 15
    if not is_saving and @rng.below(4) > 0 { @publish_burst(at) }
  }

  @tick()
}

test "while subscribers come and go and publishers overrun, no promise or link is broken" (
  seed: u64,
) {
  var rig = Rig.new(seed, has_slack: each(false, true), has_latest: each(false, true))
  for _ in 0..150 {
    if rig.rng.below(2) == 0 { rig.leave() }
    for _ in 0..rig.rng.below(4) { rig.join() }
    rig.step()
  }
}

fn Rig.raise_alarm(edit self) {
  @add_sensor("alarm-{@sensors.size}", longest_interval: 10_000)
  @reserve_and_burst(@sensors.size - 1, :next)
}

// A sensor is subscribed to as tightly as the radio allows, and at once sends its rare burst.
fn Rig.reserve_and_burst(edit self, at: Size, start: Start) {
  topic = @sensors[at].name
  var deadline: Span = 1
  var reply = @broker.reserve(topic, "radio", deadline, start, ample)
  if reply is :refused(:too_tight(offer)) {
    deadline = offer
    reply = @broker.reserve(topic, "radio", offer, start, ample)
    expect reply is :subscribed(_)
  }

  if reply is :subscribed(id) { @add_desk(id, topic, "radio", deadline, start) }
  @publish_burst(at)
}

fn Rig.dismiss_served(edit self) {
  for desk in @desks {
    if desk.promises.is_empty() { @broker.unsubscribe(desk.id) }
  }

  @desks.retain(desk => not desk.promises.is_empty())
}

fn Rig.tick_until_fewer_than(edit self, desks: Size) {
  while @desks.size >= desks {
    @tick()
    @dismiss_served()
  }
}

// In the test above, frequent messages make the check so cautious that there's always spare room.
// Here there's none, so a newcomer that's given a leaver's room too soon makes someone else late.
test "a run of subscribers that each take one message and leave makes nobody late" (seed: u64) {
  var rig = Rig.new(seed, has_slack: each(false, true), has_latest: false)
  for _ in 0..30 {
    for _ in rig.desks.size..4 { rig.raise_alarm() }
    rig.tick()
    rig.dismiss_served()
  }

  expect rig.sensors.size > 4
}

// Each sensor has been quiet for long enough to send a whole burst straight after its kept message.
test "a run of subscribers that each take a kept message and a burst makes nobody late" (
  seed: u64,
) {
  var rig = Rig.new(seed, has_slack: each(false, true), has_latest: true)
  for number in 0..40 { rig.add_sensor("alarm-{number}", longest_interval: 200) }
  for at in 0..rig.sensors.size { rig.publish(at) }
  for _ in 0..200 { rig.tick() }

  for at in 0..rig.sensors.size {
    rig.reserve_and_burst(at, :latest)
    rig.tick_until_fewer_than(3)
  }

  rig.tick_until_fewer_than(1)
}

test "a link's subscribers are limited, and unreserved ones can't crowd out the reserved" {
  var broker = Broker.new([LinkSetting { name: "cable", capacity: 100 }])
  _ = broker.declare("strain", Declaration { largest: 0, interval: 1000 })
  for _ in 0..1000 {
    expect broker.subscribe_unreserved("strain", "cable", :next, allowance: 0) is :subscribed(_)
  }

  expect broker.subscribe_unreserved("strain", "cable", :next, allowance: 0) == :refused(:full)
  for _ in 0..1000 {
    expect broker.reserve("strain", "cable", 1000, :next, ample) is :subscribed(_)
  }

  expect broker.reserve("strain", "cable", 1000, :next, ample) == :refused(:full)
}

fn accepted(reply: SubscribeReply) -> SubscriberId {
  :subscribed(id) = reply else panic("a subscription was refused")
  id
}

fn Broker.subscribe(edit self, topic: Name, link: Name, deadline: Span?) -> SubscriberId {
  accepted(match deadline {
    some(ticks) => @reserve(topic, link, ticks, :next, ample)
    none => @subscribe_unreserved(topic, link, :next, allowance: 0)
  })
}

fn Broker.publish_and_tick(edit self, topic: Str, frame_size: Int) {
  expect @publish(topic, List.filled(frame_size - 12, u8(0)), ample) is :accepted(_)
  @tick()
}

test "a subscriber may be 256 KiB behind when more is sent to it, and not a byte further" {
  var broker = Broker.new([LinkSetting { name: "cable", capacity: 1_000_000 }])
  _ = broker.declare("video", Declaration { largest: 65_536, interval: 1 })
  deadline: Span? = each(1, none)
  slow = broker.subscribe("video", "cable", deadline)
  prompt = broker.subscribe("video", "cable", deadline)

  excess = each(0, 1)
  for size in [65_536, 65_536, 65_536, 65_536 + excess, 100] {
    broker.count_waiting(100ms)
    broker.publish_and_tick("video", size)
    expect broker.take_output(prompt).bytes.size == size
  }

  output = broker.take_output(slow)
  broker.publish_and_tick("video", 50)
  expect broker.take_output(prompt).bytes.size == 50
  if excess == 0 {
    expect output.state == :open and output.bytes.size == 262_244
    expect broker.take_output(slow).bytes.size == 50
  } else {
    expect output == Output { state: :cut_off }
    expect broker.take_output(slow) == Output { state: :cut_off }
  }
}

test "however far behind a subscriber is, it stays until one write has been waited for for 100 ms" {
  var broker = Broker.new([LinkSetting { name: "cable", capacity: 1_000_000 }])
  _ = broker.declare("video", Declaration { largest: 65_536, interval: 1 })
  desk = broker.subscribe("video", "cable", each(1, none))

  broker.count_waiting(1m)  // There's nothing to write yet.
  for _ in 0..3 {
    for _ in 0..99 {
      broker.publish_and_tick("video", 65_536)
      broker.count_waiting(1ms)
    }

    expect broker.take_output(desk).bytes.size == 99 * 65_536
    broker.finish_write(desk)
  }

  for _ in 0..101 {
    broker.publish_and_tick("video", 65_536)
    broker.count_waiting(1ms)
  }

  expect broker.take_output(desk) == Output { state: :cut_off }
}

test "beyond the allowance, unreserved frames are missed until earlier ones are written" {
  var broker = Broker.new([LinkSetting { name: "cable", capacity: 1000 }])
  _ = broker.declare("wave", Declaration { largest: 0, interval: 1 })
  archive = broker.subscribe("wave", "cable", none)
  desk = broker.subscribe("wave", "cable", 1)

  // There's room for two frames. They wait in the archive's output, and then in a blocked write.
  allowance = each(24, 35)
  var frames = List<u8>(), received = List<u8>()
  for tick in 0..6 {
    if tick == 2 { received = broker.take_output(archive).bytes }
    if tick == 3 { broker.finish_write(archive) }
    expect broker.publish("wave", [], allowance) == :accepted(tick)
    frames.extend(protocol.encode_frame(u32(tick), tick, []))
    broker.tick()
  }

  expect received + broker.take_output(archive).bytes == frames[..2 * 12] + frames[4 * 12..]
  expect broker.take_output(desk).bytes == frames
}

test "messages that are each up to their slack late for a timetable are all accepted" (seed: u64) {
  (interval, slack) = each((10, 3), (1, 2), (10, 31))
  var rng = random.new(seed)
  var broker = Broker.new([LinkSetting { name: "radio", capacity: 100 }])
  _ = broker.declare("strain", Declaration { largest: 0, interval, slack })

  for tick in List.filled_by(50, place => place * interval + rng.below(slack + 1)).sorted() {
    while broker.current_tick() < tick { broker.tick() }
    expect broker.publish("strain", [], ample) == :accepted(tick)
  }
}

test "a topic keeps the last message that it accepted, unless it's a log" {
  var broker = Broker.new([LinkSetting { name: "radio", capacity: 100 }])
  largest: PayloadSize = each(2, 1024, 1025)
  _ = broker.declare("valve", Declaration { largest, interval: 1 })
  expect broker.topics["valve"].kept is none

  expect broker.publish("valve", ['a'], ample) == :accepted(0)
  broker.tick()
  expect broker.publish("valve", ['b'], ample) == :accepted(1)
  expect broker.publish("valve", ['c'], ample) == :refused(:too_soon(2))
  broker.tick()
  expect broker.publish("valve", List.filled(largest + 1, u8(0)), ample) == :refused(:too_large)

  if largest == 1025 {
    expect broker.topics["valve"].kept is none
  } else {
    expect broker.topics["valve"].kept == Frozen.of(protocol.encode_frame(1, 1, ['b']))
  }
}

test "an unreserved copy of a kept message comes out of the allowance, or is missed whole" {
  var broker = Broker.new([LinkSetting { name: "cable", capacity: 1000 }])
  _ = broker.declare("valve", Declaration { largest: 0, interval: 1 })
  expect broker.publish("valve", [], ample) == :accepted(0)
  broker.tick()

  // There's room for two frames.
  allowance = each(24, 35)
  displays = List.filled_by(
    3,
    _ => accepted(broker.subscribe_unreserved("valve", "cable", :latest, allowance)),
  )
  expect broker.publish("valve", [], allowance) == :accepted(1)
  broker.tick()
  expect broker.publish("valve", [], ample) == :accepted(2)
  broker.tick()

  kept = protocol.encode_frame(0, 0, [])
  next = protocol.encode_frame(2, 2, [])
  expect displays.map(id => broker.take_output(id).bytes) == [kept + next, kept + next, next]
}
