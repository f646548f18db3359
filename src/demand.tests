import ./terms { Slack, header_size }

fn lane(frame_size: Int, interval: Span, deadline: Span, slack: Slack = 0) -> Demand {
  worst_case(Declaration { largest: frame_size - header_size, interval, slack }, deadline)
}

test "a message has to fit in the ticks before its deadline" {
  expect fit([lane(100, interval: 50, deadline: 4)], 25)
  expect not fit([lane(101, interval: 50, deadline: 4)], 25)
}

test "a link can be reserved to its last byte, and no deadline makes room for more" {
  third = lane(100, interval: 3, deadline: 3)
  expect fit([third, third, third], 100)
  expect not fit([third, third, third, lane(12, interval: max_span, deadline: max_span)], 100)
}

test "a rare urgent message that fills a tick leaves room for patient ones" {
  urgent = lane(100, interval: 1000, deadline: 1)
  expect fit([lane(90, interval: 1, deadline: 2), urgent], 100)
  expect not fit([lane(90, interval: 1, deadline: 1), urgent], 100)
}

test "slack costs its share of a frame at the deadline, and nothing in the long run" {
  expect fit([lane(1000, interval: 20, deadline: 1, slack: 1)], 1050)
  expect not fit([lane(1000, interval: 20, deadline: 1, slack: 1)], 1049)
  expect fit([lane(1000, interval: 10, deadline: 40, slack: 30)], 100)
}

test "a burst of whole frames isn't rounded up, however long its interval" {
  interval: Span = each(17, 333_333)
  expect fit([lane(100, interval, deadline: 4, slack: 3 * interval)], 100)
  expect not fit([lane(101, interval, deadline: 4, slack: 3 * interval)], 100)
}

test "the largest terms don't overflow" {
  heaviest = lane(max_frame_size, interval: 1, deadline: max_span)
  expect fit(List.filled(15, heaviest), terms.max_capacity)
  expect not fit(List.filled(1000, heaviest), terms.max_capacity)

  burstiest = lane(max_frame_size, interval: 1, deadline: max_span, slack: max_span)
  expect fit(List.filled(15, burstiest), terms.max_capacity)
  expect not fit(List.filled(1000, burstiest), terms.max_capacity)
}

type Few = Int where 1 <= it <= 12
type LittleSlack = Int where 0 <= it <= 30
type SmallLink = Int where 1 <= it <= 120

test "what passes the check also fits when whole messages are counted" (
  lanes: List<(Few, Few, Few, LittleSlack)>,
  capacity: SmallLink,
) {
  demands =
    lanes.map(((size, interval, deadline, slack)) => lane(12 * size, interval, deadline, slack))
  if not fit(demands, capacity) { return }
  for ticks in 1..200 {
    var due = 0
    for (size, interval, deadline, slack) in lanes {
      if ticks >= deadline {
        due += 12 * size * (1 + (ticks - deadline + slack) / interval)
      }
    }

    expect due <= capacity * ticks
  }
}

test "a kept message costs one more largest frame at the deadline, and nothing in the long run" {
  shock = Declaration { largest: 88, interval: 1, slack: 3 }
  expect fit([worst_case(shock, deadline: 5, has_kept: true)], 100)
  expect not fit([worst_case(shock, deadline: 4, has_kept: true)], 100)

  rarest = Declaration { largest: 988, interval: max_span, slack: max_span }
  expect fit([worst_case(rarest, deadline: 1, has_kept: true)], 3000)
  expect not fit([worst_case(rarest, deadline: 1, has_kept: true)], 2999)
}
