// The reserved traffic of one link: who is admitted, and what each tick sends.
must only panic explicitly

import ./demand { Demand, Horizon, is_feasible, parts_per_byte }
import ./lane { Lane }
import ./terms { Capacity, Declaration, Name, Span, SubscriberId, Tick }

pub type Schedule {
  pub readonly capacity: Capacity,
  pub readonly now: Tick = 0,
  pub readonly lanes: List<Lane> = [],
}
  // No message is still waiting once the tick in which it was due has been sent.
  claim every lane in @lanes { lane.is_on_time(@now) }

  // The link can carry its lanes' worst cases, and also what it owes them as things stand.
  claim is_feasible(worst_cases(@lanes), @capacity)
  claim can_pay(@lanes, @capacity, @now)

spec fn worst_cases(lanes: [Lane]) -> [Demand] { lanes.map(lane => lane.worst_case()) }

spec fn total_owed(lanes: [Lane], now: Int, ticks: Int) -> Int {
  lanes.sum(lane => lane.owed(now, ticks))
}

spec fn can_pay_within(lanes: [Lane], capacity: Int, now: Int, ticks: Int) -> Bool {
  ticks < 0 or total_owed(lanes, now, ticks) <= capacity * parts_per_byte * ticks
}

spec fn can_pay(lanes: [Lane], capacity: Int, now: Int) -> Bool {
  every horizon: Horizon { can_pay_within(lanes, capacity, now, horizon.ticks) }
}

pub fn Schedule.new(capacity: Capacity) -> Schedule { Schedule { capacity } }

// Whether one more subscription can be promised its deadline.
pub spec fn Schedule.has_room_for(self, wanted: Demand) -> Bool {
  is_feasible(worst_cases(@lanes) + [wanted], @capacity) and every horizon: Horizon {
    horizon.ticks < 0
      or total_owed(@lanes, @now, horizon.ticks) + wanted.parts_due(horizon.ticks)
        <= @capacity * parts_per_byte * horizon.ticks
  }
}

// The worst cases alone aren't enough. A subscriber that has just left may have been sent its bytes
// ahead of the others, who then need the room that it seems to have freed.
fn Schedule.admits(self, declaration: Declaration, deadline: Span) -> Bool {
  claim result == @has_room_for(demand.worst_case(declaration, deadline))

  wanted = demand.worst_case(declaration, deadline)
  worst = @lanes.map(lane => lane.worst_case()) + [wanted]
  outlooks = @outlooks() + [wanted]
  demand.fit(worst, @capacity) and demand.fit(outlooks, @capacity)
}

fn Schedule.outlooks(self) -> List<Demand> {
  claim every horizon: Horizon {
    demand.total_due(result, horizon.ticks) == total_owed(@lanes, @now, horizon.ticks)
  }

  claim demand.total_rate(result) == demand.total_rate(worst_cases(@lanes))

  var outlooks = List<Demand>()
  for at, lane in @lanes {
    invariant every horizon: Horizon {
      demand.total_due(outlooks, horizon.ticks) == total_owed(@lanes[..at], @now, horizon.ticks)
    }

    invariant demand.total_rate(outlooks) == demand.total_rate(worst_cases(@lanes[..at]))

    outlooks.push(lane.outlook(@now))
  }

  outlooks
}

// Adds a lane and returns true, if the link has room for it.
pub fn Schedule.admit(
  edit self,
  subscriber: SubscriberId,
  topic: Name,
  declaration: Declaration,
  deadline: Span,
) -> Bool {
  claim result == (old self).has_room_for(demand.worst_case(declaration, deadline))
  claim if result {
    @lanes == old @lanes + [Lane.new(subscriber, topic, declaration, deadline)]
  } else {
    @lanes == old @lanes
  }

  if not @admits(declaration, deadline) { return false }
  @lanes.push(Lane.new(subscriber, topic, declaration, deadline))
  true
}

pub fn Schedule.remove(edit self, subscriber: SubscriberId) {
  claim @lanes == (old @lanes).filter(lane => lane.subscriber != subscriber)

  proof fewer_lanes_fit(@lanes, subscriber, @capacity, @now)
  @lanes.retain(lane => lane.subscriber != subscriber)
}

proof fn fewer_lanes_fit(lanes: [Lane], gone: SubscriberId, capacity: Int, now: Int) {
  spec rest = lanes.filter(lane => lane.subscriber != gone)

  require is_feasible(worst_cases(lanes), capacity), can_pay(lanes, capacity, now)

  claim is_feasible(worst_cases(rest), capacity) and can_pay(rest, capacity, now)

  prove every horizon: Horizon {
    demand.total_due(worst_cases(rest), horizon.ticks)
      <= demand.total_due(worst_cases(lanes), horizon.ticks)
  }

  prove every horizon: Horizon {
    total_owed(rest, now, horizon.ticks) <= total_owed(lanes, now, horizon.ticks)
  }
}
