// Handles one connection: it answers commands, until one makes it a subscriber's stream of frames.
import net
import tasks
import server/listener { Connection }
import ./broker { Hub, Refusal }
import ./memory
import ./protocol
import ./terms { Declaration, Name, Payload, PayloadSize, SubscriberId }
import ./turns { Refusals, Turns }

pub const options: listener.Options = listener.Options {
  files_per_connection: 0,
  read_timeout: 60s,
  shutdown_timeout: forever,  // `shutdown.limit` ends it.
  limits: tasks.Limits { cpu: :per_slice(10s) },
}

// While memory is short, the listener drops a subscriber that pauses for two seconds in a larger
// write, such as a whole burst.
const max_piece_size = 64 << 10

// A connection's buffer grows to fit its largest read, and stays that size until a second of
// silence.
const max_read_size = 4096

// A payload this small takes less than its connection does, so it needs no memory set aside.
const max_small_payload_size = 1024

// However its connection ends, a publisher gives up its topic.
unique type Publisher { topic: Name, refusals: Refusals } cleanup Hub.remove_publisher(topic)

unique type Subscriber { id: SubscriberId } cleanup Hub.unsubscribe(id)

pub fn handle_connection(edit connection: Connection, tick_length: Duration) {
  var publisher: Publisher? = none
  loop {
    connection.mark_idle()
    line = connection.read_line(protocol.max_line_size)

    // A bad line closes the connection, since the client may be speaking some other protocol.
    command = protocol.parse_command(line) else return connection.send("bad\n")
    match command {
      :clock => connection.send("ok {Hub.current_tick()} {tick_length.micros()}\n")
      :declare(topic, declaration) => {
        if publisher is not none { return connection.send("bad\n") }
        publisher = declare(edit connection, topic, declaration)
      }
      :publish(size) => {
        edit sender = publisher else return connection.send("bad\n")
        reply = receive_message(edit connection, sender.topic, size)
        connection.send(reply)
        if not reply.starts_with("ok") and sender.refusals.add(size, Hub.current_tick()) {
          wait_for_turn(edit connection, sender.refusals.longest_wait(size, tick_length))
        }
      }
      :subscribe(topic, link, deadline, start) => {
        if publisher is not none { return connection.send("bad\n") }
        reply = match deadline {
          some(ticks) => Hub.reserve(topic, link, ticks, start, memory.process_limit())
          none => {
            allowance = if start is :latest { memory.allowance_for_kept(topic) } else { 0 }
            Hub.subscribe_unreserved(topic, link, start, allowance)
          }
        }

        match reply {
          :subscribed(id) => return stream(edit connection, Subscriber { id })
          :refused(refusal) => connection.send("refused {describe(refusal)}\n")
        }
      }
    }
  }
}

fn declare(edit connection: Connection, topic: Name, declaration: Declaration) -> Publisher? {
  match Hub.declare(topic, declaration) {
    :declared => {
      publisher = Publisher { topic, refusals: Refusals.new(declaration) }

      // Its interval may be long. TCP keepalive drops a dead one.
      connection.idle_timeout = forever
      connection.send("ok\n")
      return publisher
    }
    :too_bursty(most_slack) => connection.send("refused too_bursty {most_slack}\n")
    :taken => connection.send("refused taken\n")
    :mismatch(kept) => {
      slack = if kept.slack > 0 { " {kept.slack}" } else { "" }
      connection.send("refused mismatch {kept.largest} {kept.interval}{slack}\n")
    }
  }

  none
}

// Its next commands stay unread meanwhile, so TCP holds it back.
fn wait_for_turn(edit connection: Connection, longest_wait: Duration) {
  connection.flush()
  connection.mark_idle()
  time = Turns.join(Clock.monotonic(), longest_wait)
  if tasks.sleep(time) is not :woke { fail listener.EndReason.draining }
}

// Reads a message's payload, and returns the reply.
fn receive_message(edit connection: Connection, topic: Str, size: PayloadSize) -> Text {
  payload = collect_payload(edit connection, topic, size) else return "refused full\n"
  publish(topic, payload)
}

// Returns none, and throws the payload away, if there's no memory to hold it while it arrives.
fn collect_payload(edit connection: Connection, topic: Str, size: PayloadSize) -> Payload? {
  if size <= max(max_small_payload_size, connection.buffered_size()) {
    return read_payload(edit connection, size)
  }

  _hold = memory.hold_payload(topic, size) else {
    skip_payload(edit connection, size)
    return none
  }

  read_payload(edit connection, size)
}

// The line ending after a payload catches most wrong sizes, which then fail with :too_long.
fn read_payload(edit connection: Connection, size: PayloadSize) -> Payload {
  var payload = List<u8>()
  payload.reserve(size)
  while payload.size < size {
    payload.extend(connection.read_some(min(size - payload.size, max_read_size)))

    // For speed, what else has arrived bypasses the buffer. The next read reports any failure.
    if payload.size < size and connection.buffered_size() == 0 {
      _ = Net.read_some(connection.socket, edit payload, size - payload.size)
    }
  }

  _ = connection.read_line(0)
  Payload.of(payload) else panic("no read takes more than it's asked for")
}

// This holds next to nothing, however slowly the payload arrives.
fn skip_payload(edit connection: Connection, size: PayloadSize) {
  var left: Int = size
  while left > 0 { left -= connection.read_some(min(left, max_read_size)).size }
  _ = connection.read_line(0)
}

fn publish(topic: Str, payload: Payload) -> Text {
  // A publisher is told `ok` just when its message was accepted.
  claim result.starts_with("ok") == (Hub.publish(topic, payload, _) returned :accepted(_))
  claim Hub.publish.calls.size <= 1

  budget = memory.budget_if_message_fits(topic, payload.size) else return "refused full\n"
  match Hub.publish(topic, payload, budget.unreserved_allowance()) {
    :accepted(tick) => "ok {tick}\n"
    :refused(:too_large) => "refused too_large\n"
    :refused(:too_soon(allowed_at)) => "refused too_soon {allowed_at}\n"
    :closing => "refused closing\n"
  }
}

fn describe(refusal: Refusal) -> Text {
  match refusal {
    :unknown_topic => "unknown_topic"
    :unknown_link => "unknown_link"
    :full => "full"
    :no_room => "no_room"
    :too_tight(offer) => "too_tight {offer}"
  }
}

// After the `ok`, nothing is written but what the ticks send. A subscriber leaves by closing its
// connection, or by sending anything at all.
fn stream(edit connection: Connection, take subscriber: Subscriber) {
  // It takes only its own output, and writes what it took once before it takes more.
  claim before Hub.take_output(id) {
    id == subscriber.id and write.calls.size == Hub.take_output.calls.size + 1
  }

  claim before write(_, _) { write.calls.size == Hub.take_output.calls.size }
  claim before write(_, bytes) {
    if write called {
      last Hub.take_output returned taken and bytes == taken.bytes
    } else {
      bytes == "ok\n"
    }
  }

  claim never uses Connection.send except [write]

  // A write counts against memory for as long as it's blocked.
  claim before Hub.finish_write(id) {
    id == subscriber.id and write.calls.size == Hub.take_output.calls.size + 1
  }

  // A latecomer is owed nothing, and mustn't hold up a shutdown until the next tick.
  if listener.is_draining() { Hub.finish_idle_streams() }

  id = subscriber.id
  write(edit connection, "ok\n")

  // The connection is never marked idle, so that a shutdown waits for the messages already
  // accepted.
  loop {
    event = connection.wait_for_input_or(
      broker.output_ready(id),
      forever,
      () => Hub.has_output(id),
    ) catch :full {
      fail listener.EndReason.aborted
    }  // A goodbye would pass for part of a frame.

    if event is :input { return }
    output = Hub.take_output(subscriber.id)
    match output.state {
      :open => write(edit connection, output.bytes)
      :finished => return write(edit connection, output.bytes)
      :cut_off => fail listener.EndReason.aborted
    }

    Hub.finish_write(id)
  }
}

fn write(edit connection: Connection, bytes: [u8]) {
  // The pieces are all of the bytes, in order.
  claim if succeeds {
    Connection.send.calls.size == bytes.size.ceil_div(max_piece_size)
  }

  claim before Connection.send(_, piece) {
    spec start = Connection.send.calls.size * max_piece_size
    start < bytes.size and piece == bytes[start..min(start + max_piece_size, bytes.size)]
  }

  for at in 0..bytes.size.ceil_div(max_piece_size) {
    start = at * max_piece_size
    connection.send(bytes[start..min(start + max_piece_size, bytes.size)])
  }
}

// The listener calls this whenever a connection ends, unless handle_connection returned normally.
pub fn send_goodbye(socket: net.Conn, reason: listener.EndReason) {
  match reason {
    :full => _ = Net.write(socket, "refused full\n")
    :too_long => _ = Net.write(socket, "bad\n")
    :draining | :idle | :stopped(_) | :closed | :aborted => {}
  }
}
