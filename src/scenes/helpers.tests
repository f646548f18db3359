// What the scenes share. A scene runs the real main on a simulated network and clock.
import server/scenarios { checkpoint, send_sigterm, write_bytes, write_bytes_until }
import ../main

// A reply takes about 100 ms to be seen, so with ticks of a second, several commands fit in one.
pub fn with_server(tick: Duration = 1s, radio: Int = 20, scenario: fn()) {
  settings = "--listen 127.0.0.1:8090 --tick {tick} --link radio={radio} --link cable=1000000"
  scenarios.run(main.main, settings: settings.words().list(), scenario)
}

// Sends text on the named connection, which stays open, and returns the reply.
pub fn send(connection: Str, text: Str) -> Text {
  write_bytes(connection, text, 200ms).bytes().utf8_lossy()
}

pub fn publish(connection: Str, payload: Str) -> Text {
  send(connection, "publish {payload.size}\n{payload}\n")
}

// Publishes several messages straight after one another, and returns the replies.
pub fn publish_burst(connection: Str, count: Size, size: Size) -> Text {
  send(connection, "publish {size}\n{"x".repeat(size)}\n".repeat(count))
}

// Publishes a message of this size, and returns the frame that its subscribers should get.
pub fn publish_frame(connection: Str, sequence: u32, size: Size) -> List<u8> {
  payload = "x".repeat(size)
  frame(sequence, tick_of(publish(connection, payload)), payload)
}

pub fn tick_of(reply: Str) -> u32 {
  u32(reply.trim().strip_prefix("ok ")?.to_int() else panic("a message got `{reply}`"))
}

pub fn frame(sequence: u32, tick: u32, payload: Str) -> List<u8> {
  concat([u32(payload.size).be_bytes(), sequence.be_bytes(), tick.be_bytes(), payload])
}

pub fn receive(connection: Str) -> List<u8> { write_bytes(connection, [], 50ms).bytes() }

// Reads until the connection is closed, or the time is up.
pub fn read_to_end(connection: Str, time: Duration = 30s) -> scenarios.Reply {
  write_bytes_until(connection, [], time, _ => false)
}

pub fn is_closed(connection: Str) -> Bool { write_bytes(connection, [], 50ms).is_closed() }

// Waits for the next tick to begin.
pub fn next_tick() {
  tick = send("timekeeper", "clock\n")
  while send("timekeeper", "clock\n") == tick {}
}

pub fn wait_for_tick(tick: Int) {
  while not send("timekeeper", "clock\n").starts_with("ok {tick} ") {}
}

// Returns how long the broker took to exit.
pub fn shut_down() -> Duration {
  since = checkpoint()
  send_sigterm()
  expect since.exit_codes() == [0]
  Duration.from_ms(checkpoint().at - since.at)
}
