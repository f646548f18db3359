fn filler(size: Size) -> Frame {
  Frame.of(List.filled(size, u8(0))) else panic("not a frame's size")
}

fn Unreserved.offer(edit self, topic: Str, frame: Frame) {
  var room = Size.largest()
  @enqueue(topic, frame, edit room)
}

fn Unreserved.shares(edit self, room: Size) -> List<(Int, Int)> {
  @send(room)
    .filter(delivery => not delivery.bytes.is_empty())
    .map(delivery => (Int(delivery.subscriber), delivery.bytes.size))
}

test "a bulky feed alternates with a light one, and a full tick costs nobody their place" {
  var unreserved = Unreserved.new()
  unreserved.add(SubscriberId(1), "log")
  unreserved.add(SubscriberId(2), "note")
  unreserved.offer("log", filler(1000))
  unreserved.offer("note", filler(20))

  expect unreserved.shares(50) == [(1, 50)]
  expect unreserved.shares(0).is_empty()
  expect unreserved.shares(50) == [(2, 20), (1, 30)]
  expect unreserved.shares(5000) == [(1, 920)]
}

test "a feed that's too far behind misses whole frames, until there's room for one" {
  var unreserved = Unreserved.new()
  unreserved.add(SubscriberId(1), "log")
  for _ in 0..5 { unreserved.offer("log", filler(65_536)) }
  expect unreserved.shares(99) == [(1, 99)]

  unreserved.offer("log", filler(100))
  unreserved.offer("log", filler(99))
  expect unreserved.shares(1_000_000) == [(1, 4 * 65_536)]
}
