// Why sending the earliest deadline first keeps every promise.
part of schedule

// Partway through a tick that has `room` left: either what's owed within `ticks` still fits, or
// nothing that's due by then is waiting, and so the tick could afford to send later messages.
spec fn is_keeping_up(lanes: [Lane], capacity: Int, now: Int, room: Int, ticks: Int) -> Bool {
  ticks < 1
    or total_owed(lanes, now, ticks) <= (capacity * (ticks - 1) + room) * parts_per_byte
    or every lane in lanes { not lane.has_message_due_by(now + ticks) }
}

proof fn sending_keeps_up(
  before: [Lane],
  after: [Lane],
  at: Int,
  capacity: Int,
  now: Int,
  room: Int,
  size: Int,
  ticks: Int,
) {
  require is_earliest(before, at),
    after.size == before.size,
    after == before.with_item_at(at, after[at])
  require after[at].has_sent(size, before[at]), before[at].is_on_time(now)
  require is_keeping_up(before, capacity, now, room, ticks)
  claim is_keeping_up(after, capacity, now, room - size, ticks)

  sending_pays(before[at], after[at], size, now, ticks)
  sum_with(before, at, after[at], lane => lane.owed(now, ticks))
}

proof fn next_tick_can_be_paid(lanes: [Lane], capacity: Int, now: Int) {
  require is_feasible(worst_cases(lanes), capacity), every lane in lanes { lane.is_on_time(now) }
  require every horizon: Horizon { is_keeping_up(lanes, capacity, now, 0, horizon.ticks) }
  claim can_pay(lanes, capacity, now + 1)
  claim every lane in lanes { lane.is_on_time(now + 1) }

  prove every horizon: Horizon { can_pay_within(lanes, capacity, now + 1, horizon.ticks) } by {
    prove is_keeping_up(lanes, capacity, now, 0, Horizon { ticks: horizon.ticks + 1 }.ticks)
    time_passes(lanes, now, horizon.ticks)
  }

  // With no room left, keeping up over one tick means that nothing due in this tick is waiting.
  prove is_keeping_up(lanes, capacity, now, 0, Horizon { ticks: 1 }.ticks)
}

proof fn time_passes(lanes: [Lane], now: Int, ticks: Int) {
  claim total_owed(lanes, now + 1, ticks) <= total_owed(lanes, now, ticks + 1)
  claim if every lane in lanes { not lane.has_message_due_by(now + 1 + ticks) } {
    total_owed(lanes, now + 1, ticks) <= demand.total_due(worst_cases(lanes), ticks)
  }

  prove every lane in lanes {
    lane.owed(now + 1, ticks) <= lane.owed(now, ticks + 1)
      and (lane.has_message_due_by(now + 1 + ticks)
        or lane.owed(now + 1, ticks) <= lane.worst_case().parts_due(ticks))
  } by {
    waiting_adds_nothing(lane, now, ticks)
  }
}

proof fn fewer_lanes_fit(lanes: [Lane], gone: SubscriberId, capacity: Int, now: Int) {
  spec rest = lanes.filter(lane => lane.subscriber != gone)

  require is_feasible(worst_cases(lanes), capacity), can_pay(lanes, capacity, now)

  claim is_feasible(worst_cases(rest), capacity) and can_pay(rest, capacity, now)
}

proof fn looser_is_easier(
  schedule: Schedule,
  declaration: Declaration,
  has_kept: Bool,
  tight: Span,
  loose: Span,
) {
  spec harder = demand.worst_case(declaration, tight, has_kept)
  spec easier = demand.worst_case(declaration, loose, has_kept)

  require tight <= loose

  claim if schedule.has_room_for(harder) { schedule.has_room_for(easier) }
}

// A lane's worst case leaves out its kept message, which is only owed until it has left.
proof fn new_lane_fits(schedule: Schedule, lane: Lane, has_kept: Bool) {
  spec wanted = demand.worst_case(lane.declaration, lane.deadline, has_kept)

  require is_feasible(worst_cases(schedule.lanes) + [wanted], schedule.capacity)

  claim is_feasible(worst_cases(schedule.lanes) + [lane.worst_case()], schedule.capacity)

  demand.kept_message_costs_one_frame(lane.declaration, lane.deadline)
}
