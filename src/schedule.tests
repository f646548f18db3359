import runtime
import ./terms { header_size }

fn Schedule.try_lane(edit self, id: Int, frame_size: Int, interval: Span, deadline: Span) -> Bool {
  declaration = Declaration { largest: frame_size - header_size, interval }
  @admit(SubscriberId(id), "topic-{id}", declaration, deadline)
}

fn Schedule.publish(edit self, id: Int, frame_size: Int) {
  frame = Frame.of(List.filled(frame_size, u8(id))) else panic("not a frame's size")
  @enqueue("topic-{id}", Frozen.of(frame))
}

fn Schedule.tick_sizes(edit self) -> List<Int> { @tick().map(delivery => delivery.bytes.size) }

test "an urgent message interrupts a long one, which then resumes" {
  var schedule = Schedule.new(100)
  expect schedule.try_lane(1, frame_size: 300, interval: 10, deadline: 10)
  expect schedule.try_lane(2, frame_size: 70, interval: 10, deadline: 1)

  schedule.publish(1, 300)
  expect schedule.tick_sizes() == [100, 0]
  schedule.publish(2, 70)
  expect schedule.tick_sizes() == [30, 70]
  expect schedule.tick_sizes() == [100, 0]
  expect schedule.tick_sizes() == [70, 0]
  expect schedule.tick_sizes() == [0, 0]
}

test "a subscriber that takes its bytes and leaves doesn't free room that others still need" {
  var schedule = Schedule.new(100)
  expect schedule.try_lane(1, frame_size: 100, interval: 100, deadline: 1)
  expect schedule.try_lane(2, frame_size: 100, interval: 100, deadline: 3)
  expect schedule.try_lane(3, frame_size: 97, interval: 100, deadline: 3)
  for id in 1..=3 {
    schedule.publish(id, if id == 3 { 97 } else { 100 })
  }

  expect schedule.tick_sizes() == [100, 0, 0]

  // Lanes 2 and 3 need both of the next two ticks.
  schedule.remove(SubscriberId(1))
  expect not schedule.try_lane(4, frame_size: 100, interval: 100, deadline: 1)
  expect schedule.tick_sizes() == [100, 0]
  expect schedule.tick_sizes() == [0, 97]
  expect schedule.try_lane(4, frame_size: 100, interval: 100, deadline: 1)
}

test "a lane is admitted only beside those already there, and leaving frees its room" {
  var schedule = Schedule.new(100)
  expect schedule.try_lane(1, frame_size: 60, interval: 10, deadline: 1)
  expect not schedule.try_lane(2, frame_size: 41, interval: 10, deadline: 1)
  expect schedule.try_lane(3, frame_size: 40, interval: 10, deadline: 1)

  schedule.remove(SubscriberId(1))
  expect not schedule.try_lane(4, frame_size: 61, interval: 10, deadline: 1)
  expect schedule.try_lane(5, frame_size: 60, interval: 10, deadline: 1)
}

test "a burst that's queued behind a leaver still needs its room" {
  var schedule = Schedule.new(100)
  shock = Declaration { largest: 88, interval: 1000, slack: 3000 }
  expect schedule.try_lane(1, frame_size: 100, interval: 1000, deadline: 1)
  expect schedule.admit(SubscriberId(2), "topic-2", shock, 6)
  for id in [1, 2, 2, 2, 2] { schedule.publish(id, 100) }

  expect schedule.tick_sizes() == [100, 0]
  schedule.remove(SubscriberId(1))

  // The burst leaves one tick to spare before it's due, and the newcomer needs one and a half.
  newcomer = Declaration { largest: 138, interval: 1000 }
  for tightest in [6, 5, 4, 3] {
    expect schedule.tightest_deadline(newcomer) == tightest
    expect schedule.tick_sizes() == [100]
  }

  expect schedule.tightest_deadline(newcomer) == 2
}

test "bursts leave by deadline, and the older subscription's goes first in a tie" {
  var schedule = Schedule.new(100)
  shock = Declaration { largest: 18, interval: 1000, slack: 5000 }
  for id in 1..=2 {
    expect schedule.admit(SubscriberId(id), "topic-{id}", shock, 10)
  }

  for id in [2, 2, 2, 1, 1, 1] { schedule.publish(id, 30) }
  expect schedule.tick_sizes() == [90, 10]
  for id in [2, 1, 1] { schedule.publish(id, 30) }
  expect schedule.tick_sizes() == [20, 80]
  expect schedule.tick_sizes() == [40, 30]
}

test "a kept message takes room only until it has left" {
  var schedule = Schedule.new(100)
  valve = Declaration { largest: 88, interval: 1000 }
  kept = Frozen.of(Frame.of(List.filled(100, u8(0))) else panic("not a frame's size"))
  expect schedule.tightest_deadline(valve, has_kept: true) == 2
  expect schedule.admit(SubscriberId(1), "topic-1", valve, 2, kept)

  // The kept message and the next one may need both of the next two ticks.
  newcomer = Declaration { largest: 38, interval: 1000 }
  expect schedule.tightest_deadline(newcomer) == 3
  expect schedule.tick_sizes() == [100]
  expect schedule.tightest_deadline(newcomer) == 1
}

fn steps_so_far() -> Int {
  runtime.read(:test_steps) else panic("a test counts its steps")
}

fn steps_to_send_a_burst(lanes: Int) -> Int {
  var schedule = Schedule.new(terms.max_capacity)
  pings = Declaration { largest: 0, interval: 100, slack: 1_000_000 }
  for id in 0..lanes {
    expect schedule.admit(SubscriberId(id), "topic-{id}", pings, 1000)
  }

  for _ in 0..5000 { schedule.publish(0, header_size) }

  start = steps_so_far()
  expect schedule.tick_sizes()[0] == 5000 * header_size
  steps_so_far() - start
}

test "a long burst takes a tick no more work on a crowded link" {
  expect steps_to_send_a_burst(lanes: 100) < 2 * steps_to_send_a_burst(lanes: 1)
}
