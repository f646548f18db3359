// Writes a subscriber's frames to its connection.
import server/listener { Connection }
import ./broker { Hub }
import ./terms { SubscriberId }

// While memory is short, the listener drops a subscriber that pauses for two seconds in a larger
// write, such as a whole burst.
const max_piece_size = 64 << 10

// However its connection ends, a subscriber gives up its place.
pub unique type Subscriber { id: SubscriberId } cleanup Hub.unsubscribe(id)

pub fn Subscriber.new(id: SubscriberId) -> Subscriber { Subscriber { id } }

// After the `ok`, nothing is written but what the ticks send. A subscriber leaves by closing its
// connection, or by sending anything at all.
pub fn run(edit connection: Connection, take subscriber: Subscriber) {
  // It takes only its own output, and writes what it took once before it takes more.
  claim before Hub.take_output(id) {
    id == subscriber.id and write.calls.size == Hub.take_output.calls.size + 1
  }

  claim before write(_, _) { write.calls.size == Hub.take_output.calls.size }
  claim before write(_, bytes) {
    if write called {
      last Hub.take_output returned taken and bytes == taken.bytes
    } else {
      bytes == "ok\n"
    }
  }

  claim never uses Connection.send except [write]

  // A write counts against memory for as long as it's blocked.
  claim before Hub.finish_write(id) {
    id == subscriber.id and write.calls.size == Hub.take_output.calls.size + 1
  }

  // A latecomer is owed nothing, and mustn't hold up a shutdown until the next tick.
  if listener.is_draining() { Hub.finish_idle_streams() }

  id = subscriber.id
  write(edit connection, "ok\n")

  // The connection is never marked idle, so that a shutdown waits for the messages already
  // accepted.
  loop {
    event = connection.wait_for_input_or(
      broker.output_ready(id),
      forever,
      () => Hub.has_output(id),
    ) catch :full {
      fail listener.EndReason.aborted
    }  // A goodbye would pass for part of a frame.

    if event is :input { return }
    output = Hub.take_output(subscriber.id)
    match output.state {
      :open => write(edit connection, output.bytes)
      :finished => return write(edit connection, output.bytes)
      :cut_off => fail listener.EndReason.aborted
    }

    Hub.finish_write(id)
  }
}

fn write(edit connection: Connection, bytes: [u8]) {
  // The pieces are all of the bytes, in order.
  claim if succeeds {
    Connection.send.calls.size == bytes.size.ceil_div(max_piece_size)
  }

  claim before Connection.send(_, piece) {
    spec start = Connection.send.calls.size * max_piece_size
    start < bytes.size and piece == bytes[start..min(start + max_piece_size, bytes.size)]
  }

  for at in 0..bytes.size.ceil_div(max_piece_size) {
    start = at * max_piece_size
    connection.send(bytes[start..min(start + max_piece_size, bytes.size)])
  }
}
