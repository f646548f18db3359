fn frame_of(text: Str) -> Frozen<Frame> {
  Frozen.of(Frame.of(copy text.bytes) else panic("too short"))
}

test "frames leave in order, cut wherever the room ends" {
  var lane = Lane.new(
    SubscriberId(1),
    "strain",
    Declaration { largest: 4, interval: 2 },
    5,
    kept: none,
    now: 0,
  )
  lane.enqueue(frame_of("the first frame"), 10)
  lane.enqueue(frame_of("and a second"), 12)

  var output = List<u8>()
  expect lane.send(10, edit output) == 10 and lane.next_due() == 15
  expect lane.send(10, edit output) == 5 and lane.next_due() == 17
  expect lane.send(12, edit output) == 12 and lane.next_due() is none
  expect output == "the first frameand a second"
}
