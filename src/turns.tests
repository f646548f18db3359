import random

test "a publisher that obeys its declaration never waits, however many messages are refused" (
  seed: u64,
) {
  (interval, slack) = each((1, 0), (10, 3), (1, 21_844), (1000, 31_000))
  var rng = random.new(seed)
  var refusals = RefusalCounter.new(Declaration { largest: 65_536, interval, slack })
  for tick in List.filled_by(200, place => place * interval + rng.below(slack + 1)).sorted() {
    expect not refusals.add(rng.below(65_537), tick)
  }
}

test "silence earns 32 refusals or 256 KiB of them, and so does each turn" {
  var refusals = RefusalCounter.new(Declaration { largest: 8, interval: each(1, 1000) })
  (size, per_turn) = each((0, 32), (8192, 32), (65_536, 4))
  for now in [0, 1_000_000] {
    for count in 1..=100 {
      expect refusals.add(PayloadSize(size), now) == (count > 1 and count % per_turn == 1)
    }
  }
}

test "turns are 2 ms apart, and a publisher that may only be behind waits 16 intervals at most" {
  refusals = RefusalCounter.new(Declaration { largest: 8, interval: 1 })
  now = Clock.monotonic()
  var line = Line.new()
  for place in 0..100 {
    expect line.join(now, refusals.longest_wait(9, 10ms)) == 2ms * place
  }

  expect line.join(now, refusals.longest_wait(8, 10ms)) == 160ms
  expect line.join(now, forever) == 200ms
  expect line.join(now + 1s, forever) == 0s
}
