import ./terms { header_size }

fn Schedule.try_lane(edit self, id: Int, frame_size: Int, interval: Span, deadline: Span) -> Bool {
  declaration = Declaration { largest: frame_size - header_size, interval }
  @admit(SubscriberId(id), "topic-{id}", declaration, deadline)
}

test "a lane is admitted only beside those already there, and leaving frees its room" {
  var schedule = Schedule.new(100)
  expect schedule.try_lane(1, frame_size: 60, interval: 10, deadline: 1)
  expect not schedule.try_lane(2, frame_size: 41, interval: 10, deadline: 1)
  expect schedule.try_lane(3, frame_size: 40, interval: 10, deadline: 1)

  schedule.remove(SubscriberId(1))
  expect not schedule.try_lane(4, frame_size: 61, interval: 10, deadline: 1)
  expect schedule.try_lane(5, frame_size: 60, interval: 10, deadline: 1)
}
