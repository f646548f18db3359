// Receives the payload that follows a `publish` command.
import server/listener { Connection }
import ./memory
import ./terms { Payload, PayloadSize }

// A connection's buffer grows to fit its largest read, and stays that size until a second of
// silence.
const max_read_size = 4096

// A payload this small takes less than its connection does, so it needs no hold on memory.
const max_small_payload_size = 1024

// Returns none, and throws the payload away, if there's no memory to hold it while it arrives.
pub fn receive(edit connection: Connection, topic: Str, size: PayloadSize) -> Payload? {
  if size <= max(max_small_payload_size, connection.buffered_size()) {
    return read_whole(edit connection, size)
  }

  _hold = memory.hold_payload(topic, size) else {
    discard(edit connection, size)
    return none
  }

  read_whole(edit connection, size)
}

// The line ending after a payload catches most wrong sizes, which then fail with :too_long.
fn read_whole(edit connection: Connection, size: PayloadSize) -> Payload {
  var payload = List<u8>()
  payload.reserve(size)
  while payload.size < size {
    payload.extend(connection.read_some(min(size - payload.size, max_read_size)))

    // For speed, what else has arrived bypasses the buffer. The next read reports any failure.
    if payload.size < size and connection.buffered_size() == 0 {
      _ = Net.read_some(connection.socket, edit payload, size - payload.size)
    }
  }

  _ = connection.read_line(0)
  Payload.of(payload) else panic("no read takes more than it's asked for")
}

// This holds next to nothing, however slowly the payload arrives.
fn discard(edit connection: Connection, size: PayloadSize) {
  var left: Int = size
  while left > 0 { left -= connection.read_some(min(left, max_read_size)).size }
  _ = connection.read_line(0)
}
