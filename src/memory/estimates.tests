// These read the memory estimates directly. Their helpers are in src/broker.tests.

import random

test "a message needs memory for each reserved copy, and for those outputs to double" {
  var broker = Broker.new([LinkSetting { name: "radio", capacity: 130 }])
  _ = broker.declare("log", Declaration { largest: 88, interval: 10 })
  for _ in 0..2 { _ = broker.subscribe("log", "radio", 2) }
  expect broker.memory_to_publish("log", 88) == 200

  // The outputs now hold 100 and 30 bytes, and the second has 70 more queued.
  broker.publish_and_tick("log", 100)
  expect broker.memory_to_publish("log", 88) == 200 + (100 + 30) + 70
  expect broker.memory_to_publish("strain", 88) == 70

  // At worst, each has a full backlog, and two outputs that the widest link's tick took over the
  // limit.
  expect broker.memory_to_publish_anything() >= 2 * (262_144 + 2 * (262_144 + 1_000_000))
}

test "messages that pile up beside slack need memory for their queues and outputs to double" {
  var broker = Broker.new([LinkSetting { name: "radio", capacity: 130 }])
  _ = broker.declare("shock", Declaration { largest: 88, interval: 10, slack: 30 })
  _ = broker.subscribe("shock", "radio", 4)

  // One message by itself needs no more than it would with no slack.
  expect broker.memory_to_publish("shock", 88) == 100
  expect broker.publish("shock", List.filled(88, u8(0)), ample) is :accepted(_)
  expect broker.memory_to_publish("strain", 88) == 100
  expect broker.memory_to_publish("shock", 88) == 2 * (100 + 100) + 24

  // The output now holds 130 bytes, and there are 170 more in two queued messages.
  expect broker.publish("shock", List.filled(88, u8(0)), ample) is :accepted(_)
  broker.publish_and_tick("shock", 100)
  expect broker.memory_to_publish("shock", 88) == 130 + 2 * (170 + 100) + 2 * 24
  expect broker.memory_to_publish("strain", 88) == 130 + 2 * 170
}

expect most_per_subscriber == 3 << 20

test "the quick estimate covers the longest burst, behind the fullest output" {
  var broker = Broker.new([LinkSetting { name: "cable", capacity: 1_000_000 }])
  _ = broker.declare("ping", Declaration { largest: 0, interval: 1, slack: 21_844 })
  _ = broker.subscribe("ping", "cable", 1)
  for _ in 0..21_845 { expect broker.publish("ping", [], ample) is :accepted(_) }

  expect broker.memory_to_publish_anything()
    >= broker.memory_to_publish("ping", 0) + (262_144 + 1_000_000)
}

test "unreserved subscribers make no difference to the memory that a message needs" (seed: u64) {
  var rng = random.new(seed)
  var quiet = Broker.new(link_names.map(name => LinkSetting { name, capacity: 200 }))
  for topic in topic_names {
    _ = quiet.declare(topic, Declaration { largest: 88, interval: 1 })
    _ = quiet.reserve(topic, link_names[rng.below(link_names.size)], 5, :next, ample)
  }

  var busy = copy quiet
  for _ in 0..30 {
    topic = topic_names[rng.below(topic_names.size)]
    size: PayloadSize = rng.below(89)
    _ = busy.subscribe(topic, link_names[rng.below(link_names.size)], none)
    expect busy.memory_to_publish(topic, size) == quiet.memory_to_publish(topic, size)

    quiet.publish_and_tick(topic, 12 + size)
    busy.publish_and_tick(topic, 12 + size)
  }
}

test "whoever reserves later, an idle broker has the memory for each topic's largest message" (
  seed: u64,
) {
  var rng = random.new(seed)
  var broker = Broker.new(link_names.map(name => LinkSetting { name, capacity: 1_000_000 }))
  largest: List<PayloadSize> = [0, 1024, rng.below(65_537), 65_536, 65_536]
  for at, topic in topic_names {
    _ = broker.declare(topic, Declaration { largest: largest[at], interval: 1000 })
  }

  limit: Size = (1 << 20) + rng.below(3 << 20)
  var desks = List<SubscriberId>()
  for _ in 0..150 {
    if rng.below(5) == 0 and not desks.is_empty() {
      broker.unsubscribe(desks.remove(rng.below(desks.size)))
    }

    topic = topic_names[rng.below(topic_names.size)]
    reply = broker.reserve(topic, link_names[rng.below(link_names.size)], 1000, :next, limit)
    if reply is :subscribed(id) { desks.push(id) } else { expect reply == :refused(:full) }

    // A connection may take 24 KiB, and a message is refused past 70%.
    connections = (topic_names.size + desks.size) * (24 << 10)
    for at, name in topic_names {
      expect connections + broker.memory_to_publish(name, largest[at]) <= limit * 70 / 100
    }
  }

  expect desks.size >= 8
}

test "a reservation with no memory is refused ahead of an offer, until another leaves" {
  var broker = Broker.new(link_names.map(name => LinkSetting { name, capacity: 2000 }))
  _ = broker.declare("video", Declaration { largest: 29_988, interval: 1000 })
  _ = broker.declare("strain", Declaration { largest: 8, interval: 1000 })

  // Ten copies are 30% of this.
  limit = 1_000_000
  desks = List.filled_by(10, _ => accepted(broker.reserve("video", "cable", 1000, :next, limit)))
  expect broker.reserve("video", "radio", each(1, 1000), :next, limit) == :refused(:full)
  expect broker.reserve("video", "laser", 1, :next, limit) == :refused(:unknown_link)
  expect broker.reserve("strain", "cable", 1000, :next, limit) is :subscribed(_)

  broker.unsubscribe(desks[0])
  expect broker.reserve("video", "radio", 1, :next, limit) == :refused(:too_tight(15))
  expect broker.reserve("video", "radio", 15, :next, limit) is :subscribed(_)
}
