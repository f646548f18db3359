// The reserved traffic of one link: who is admitted, and what each tick sends.

part lemmas/schedule

import ./demand { Demand, Horizon, is_feasible, parts_per_byte }
import ./lane { Lane, sending_pays, waiting_adds_nothing }
import ./terms {
  Capacity, Declaration, Delivery, Frame, Name, Span, SubscriberId, Tick, max_span, total_size,
}

pub type Schedule {
  pub readonly capacity: Capacity,
  pub readonly now: Tick = 0,
  pub readonly lanes: List<Lane> = [],
}
  // No message is still waiting once the tick in which it was due has been sent.
  claim every lane in @lanes { lane.is_on_time(@now) }

  // The link can carry its lanes' worst cases, and also what it owes them as things stand.
  claim is_feasible(worst_cases(@lanes), @capacity)
  claim can_pay(@lanes, @capacity, @now)

  claim has_one_lane_each(@lanes)

spec fn has_one_lane_each(lanes: [Lane]) -> Bool {
  every later in 0..lanes.size {
    every earlier in 0..later { lanes[earlier].subscriber != lanes[later].subscriber }
  }
}

pub spec fn Schedule.lane_of(self, id: SubscriberId) -> Lane? {
  at = try @lanes.find_where(lane => lane.subscriber == id)
  @lanes[at]
}

spec fn worst_cases(lanes: [Lane]) -> [Demand] { lanes.map(lane => lane.worst_case()) }

spec fn total_owed(lanes: [Lane], now: Int, ticks: Int) -> Int {
  lanes.sum(lane => lane.owed(now, ticks))
}

spec fn can_pay_within(lanes: [Lane], capacity: Int, now: Int, ticks: Int) -> Bool {
  ticks < 0 or total_owed(lanes, now, ticks) <= capacity * parts_per_byte * ticks
}

spec fn can_pay(lanes: [Lane], capacity: Int, now: Int) -> Bool {
  every horizon: Horizon { can_pay_within(lanes, capacity, now, horizon.ticks) }
}

pub fn Schedule.new(capacity: Capacity) -> Schedule { Schedule { capacity } }

// Whether one more subscription can be promised its deadline.
pub spec fn Schedule.has_room_for(self, wanted: Demand) -> Bool {
  is_feasible(worst_cases(@lanes) + [wanted], @capacity) and every horizon: Horizon {
    horizon.ticks < 0
      or total_owed(@lanes, @now, horizon.ticks) + wanted.parts_due(horizon.ticks)
        <= @capacity * parts_per_byte * horizon.ticks
  }
}

// However cautious the check is, a link with no reservations only refuses what it couldn't carry.
pub proof fn empty_link_refuses_only_the_impossible(
  schedule: Schedule,
  declaration: Declaration,
  deadline: Span,
  has_kept: Bool,
) {
  spec frame_size = 12 + declaration.largest
  spec wanted = demand.worst_case(declaration, deadline, has_kept)

  require schedule.lanes.size == 0

  // The burst is 1 + SLACK ÷ INTERVAL frames, and a kept message is one more. So both sides are
  // multiplied by the interval.
  spec whole_frames = if has_kept { 2 } else { 1 }
  spec fits_deadline = frame_size * (whole_frames * declaration.interval + declaration.slack)
    <= schedule.capacity * deadline * declaration.interval
  claim schedule.has_room_for(wanted)
    == (fits_deadline and frame_size <= schedule.capacity * declaration.interval)

  demand.fits_alone(wanted, schedule.capacity)
  prove (wanted.rate <= schedule.capacity * parts_per_byte)
    == (frame_size <= schedule.capacity * declaration.interval)
  prove (wanted.burst <= schedule.capacity * parts_per_byte * deadline) == fits_deadline
}

// While nothing is queued, each subscription counts as its worst case and no more.
pub proof fn idle_link_counts_only_worst_cases(schedule: Schedule, wanted: Demand) {
  require every lane in schedule.lanes { lane.queue.size == 0 }
  claim schedule.has_room_for(wanted)
    == is_feasible(worst_cases(schedule.lanes) + [wanted], schedule.capacity)

  prove every horizon: Horizon {
    total_owed(schedule.lanes, schedule.now, horizon.ticks)
      <= demand.total_due(worst_cases(schedule.lanes), horizon.ticks)
  } by {
    time_passes(schedule.lanes, schedule.now - 1, horizon.ticks)
  }
}

// The worst cases alone aren't enough. A subscriber that has just left may have been sent its bytes
// ahead of the others, who then need the room that it seems to have freed.
fn Schedule.admits(self, declaration: Declaration, deadline: Span, has_kept: Bool) -> Bool {
  claim result == @has_room_for(demand.worst_case(declaration, deadline, has_kept))

  wanted = demand.worst_case(declaration, deadline, has_kept)
  worst = @lanes.map(lane => lane.worst_case()) + [wanted]
  outlooks = @outlooks() + [wanted]
  demand.fit(worst, @capacity) and demand.fit(outlooks, @capacity)
}

fn Schedule.outlooks(self) -> List<Demand> {
  claim every horizon: Horizon {
    demand.total_due(result, horizon.ticks) == total_owed(@lanes, @now, horizon.ticks)
  }

  claim demand.total_rate(result) == demand.total_rate(worst_cases(@lanes))

  var outlooks = List<Demand>()
  for lane in @lanes { outlooks.push(lane.outlook(@now)) }

  outlooks
}

// Adds a lane and returns true, if the link has room for it and for any kept message that it starts
// with.
pub fn Schedule.admit(
  edit self,
  subscriber: SubscriberId,
  topic: Name,
  declaration: Declaration,
  deadline: Span,
  kept: Frozen<Frame>? = none,
) -> Bool {
  proved require @lane_of(subscriber) is none
  proved require if kept is some(frame) { frame.size <= declaration.largest_frame() }
  claim every id: SubscriberId {
    if result and id == subscriber {
      @lane_of(id) is some(lane) and lane.topic == topic
    } else {
      identical(@lane_of(id), (old self).lane_of(id))
    }
  }

  claim result
    == (old self).has_room_for(demand.worst_case(declaration, deadline, kept is not none))
  claim if result {
    @lanes == old @lanes + [Lane.new(subscriber, topic, declaration, deadline, kept, @now)]
  } else {
    @lanes == old @lanes
  }

  if not @admits(declaration, deadline, kept is not none) { return false }
  lane = Lane.new(subscriber, topic, declaration, deadline, kept, @now)
  proof new_lane_fits(self, lane, kept is not none)
  @lanes.push(lane)
  true
}

// The shortest deadline that would be accepted for a topic, if any would.
pub fn Schedule.tightest_deadline(self, declaration: Declaration, has_kept: Bool = false) -> Span? {
  claim every deadline: Span {
    @has_room_for(demand.worst_case(declaration, deadline, has_kept))
      == (result is some(tightest) and deadline >= tightest)
  }

  // A looser deadline is never harder to meet, so each try settles all those on one side of it.
  var low: Span = 1, high: Span = max_span
  if not @admits(declaration, high, has_kept) {
    prove every deadline: Span {
      not @has_room_for(demand.worst_case(declaration, deadline, has_kept))
    } by {
      looser_is_easier(self, declaration, has_kept, deadline, high)
    }

    return none
  }

  while low < high {
    invariant low <= high and @has_room_for(demand.worst_case(declaration, high, has_kept))
    invariant low == 1 or not @has_room_for(demand.worst_case(declaration, low - 1, has_kept))

    middle = (low + high) / 2
    if @admits(declaration, middle, has_kept) { high = middle } else { low = middle + 1 }
  }

  prove every deadline: Span {
    @has_room_for(demand.worst_case(declaration, deadline, has_kept)) == (deadline >= high)
  } by {
    if deadline >= high {
      looser_is_easier(self, declaration, has_kept, high, deadline)
    } else {
      looser_is_easier(self, declaration, has_kept, deadline, high - 1)
    }
  }

  high
}

pub fn Schedule.remove(edit self, subscriber: SubscriberId) {
  claim @lanes == (old @lanes).filter(lane => lane.subscriber != subscriber)
  claim @lane_of(subscriber) is none
  claim every id: SubscriberId {
    id == subscriber or identical(@lane_of(id), (old self).lane_of(id))
  }

  proof fewer_lanes_fit(@lanes, subscriber, @capacity, @now)
  @lanes.retain(lane => lane.subscriber != subscriber)
}

pub spec fn Schedule.has_queued(self, topic: Str, frame: Frozen<Frame>, before: Schedule) -> Bool {
  @lanes.size == before.lanes.size and every at, lane in @lanes {
    if lane.topic == topic {
      lane.has_queued(frame, @now, before.lanes[at])
    } else {
      lane == before.lanes[at]
    }
  }
}

// Queues a frame on each of a topic's lanes. It has to obey the topic's declaration.
pub fn Schedule.enqueue(edit self, topic: Str, frame: Frozen<Frame>) {
  proved require every lane in @lanes { lane.topic != topic or lane.allows(frame.size, @now) }
  claim @has_queued(topic, frame, old self)

  spec before = @lanes
  now = @now
  for at in 0..@lanes.size {
    invariant @lanes.size == before.size
    invariant every i, lane in @lanes {
      if i < at and lane.topic == topic {
        lane.has_queued(frame, now, before[i])
      } else {
        lane == before[i]
      }
    }

    invariant every lane in @lanes { lane.is_on_time(now) }
    invariant worst_cases(@lanes) == worst_cases(before)
    invariant every horizon: Horizon {
      total_owed(@lanes, now, horizon.ticks) <= total_owed(before, now, horizon.ticks)
    }

    if @lanes[at].topic == topic { @lanes[at].enqueue(frame, now) }
  }
}

// Starts the next tick, and returns what it sends to each lane, earliest deadline first.
pub fn Schedule.tick(edit self) -> List<Delivery> {
  proved require @now < 1 << 62
  claim @now == old @now + 1
  claim total_size(result) <= @capacity
  claim total_size(result) == @capacity or every lane in @lanes { lane.queue.size == 0 }

  // A lane's bytes only leave its queue by being delivered to its subscriber, in order.
  claim is_sent(old @lanes, result, @lanes)

  deliveries = send_earliest_first(edit @lanes, @capacity, proof_only(@now))
  proof next_tick_can_be_paid(@lanes, @capacity, @now)
  @now += 1
  deliveries
}

pub spec fn is_sent(before: [Lane], deliveries: [Delivery], after: [Lane]) -> Bool {
  deliveries.size == before.size and after.size == before.size and every at in 0..before.size {
    after[at].is_remainder_of(before[at])
      and deliveries[at].subscriber == before[at].subscriber
      and deliveries[at].bytes + after[at].unsent() == before[at].unsent()
  }
}

fn send_earliest_first(
  edit lanes: List<Lane>,
  capacity: Capacity,
  now: ProofOnly<Int>,
) -> List<Delivery> {
  proved require can_pay(lanes, capacity, now), every lane in lanes { lane.is_on_time(now) }
  claim is_sent(old lanes, result, lanes)
  claim total_size(result) <= capacity
  claim total_size(result) == capacity or every lane in lanes { lane.queue.size == 0 }
  claim every lane in lanes { lane.is_on_time(now) }
  claim every horizon: Horizon { is_keeping_up(lanes, capacity, now, 0, horizon.ticks) }

  var deliveries = lanes.map(lane => Delivery { subscriber: lane.subscriber })
  var room: Size = capacity
  var earliest = find_earliest(lanes)
  while room > 0 and earliest is some(at) {
    invariant total_size(deliveries) + room == capacity
    invariant match earliest {
      some(best) => is_earliest(lanes, best)
      none => every lane in lanes { lane.queue.size == 0 }
    }

    // This is the heart of the proof that no message is late.
    invariant every horizon: Horizon { is_keeping_up(lanes, capacity, now, room, horizon.ticks) }

    spec before = lanes
    due = lanes[at].next_due()
    size = lanes[at].send(room, edit deliveries[at].bytes)
    prove every horizon: Horizon {
      is_keeping_up(lanes, capacity, now, room - size, horizon.ticks)
    } by {
      sending_keeps_up(before, lanes, at, capacity, now, room, size, horizon.ticks)
    }

    room -= size

    // A burst can be thousands of messages with one deadline, which is too many to search for.
    if lanes[at].next_due() != due { earliest = find_earliest(lanes) }
  }

  deliveries
}

// Finds the lane whose first message is due soonest. A tie goes to the oldest subscription.
fn find_earliest(lanes: [Lane]) -> Size? {
  claim match result {
    some(at) => at < lanes.size and is_earliest(lanes, at)
    none => every lane in lanes { lane.queue.size == 0 }
  }

  var earliest: Size? = none, earliest_due = 0
  for at, lane in lanes {
    invariant match earliest {
      some(best) =>
        best < at and is_earliest(lanes[..at], best) and earliest_due == lanes[best].queue[0].due
      none => every i in 0..at { lanes[i].queue.size == 0 }
    }

    if lane.next_due() is some(due) and (earliest is none or due < earliest_due) {
      earliest = at
      earliest_due = due
    }
  }

  earliest
}

spec fn is_earliest(lanes: [Lane], at: Int) -> Bool {
  0 <= at < lanes.size
    and lanes[at].queue.size > 0
    and every lane in lanes { not lane.has_message_due_by(lanes[at].queue[0].due - 1) }
}
