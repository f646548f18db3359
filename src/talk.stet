// Answers a connection's commands, until one makes it a subscriber's stream of frames.
import net
import tasks
import server/listener { Connection }
import ./broker { Hub, Refusal }
import ./memory
import ./payload
import ./protocol
import ./stream { Subscriber }
import ./terms { Declaration, Name, Payload, PayloadSize }
import ./turns { Refusals, Turns }

pub const options: listener.Options = listener.Options {
  files_per_connection: 0,
  read_timeout: 60s,
  shutdown_timeout: forever,  // `shutdown.limit` ends it.
  limits: tasks.Limits { cpu: :per_slice(10s) },
}

// However its connection ends, a publisher gives up its topic.
unique type Publisher { topic: Name, refusals: Refusals } cleanup Hub.remove_publisher(topic)

pub fn handle_connection(edit connection: Connection, tick_length: Duration) {
  var publisher: Publisher? = none
  loop {
    connection.mark_idle()
    line = connection.read_line(protocol.max_line_size)

    // A bad line closes the connection, since the client may be speaking some other protocol.
    command = protocol.parse_command(line) else return connection.send("bad\n")
    match command {
      :clock => connection.send("ok {Hub.current_tick()} {tick_length.micros()}\n")
      :declare(topic, declaration) => {
        if publisher is not none { return connection.send("bad\n") }
        publisher = declare(edit connection, topic, declaration)
      }
      :publish(size) => {
        edit sender = publisher else return connection.send("bad\n")
        reply = receive_message(edit connection, sender.topic, size)
        connection.send(reply)
        if not reply.starts_with("ok") and sender.refusals.add(size, Hub.current_tick()) {
          wait_for_turn(edit connection, sender.refusals.longest_wait(size, tick_length))
        }
      }
      :subscribe(topic, link, deadline, start) => {
        if publisher is not none { return connection.send("bad\n") }
        reply = match deadline {
          some(ticks) => Hub.reserve(topic, link, ticks, start, memory.process_limit())
          none => {
            allowance = if start is :latest { memory.allowance_for_kept(topic) } else { 0 }
            Hub.subscribe_unreserved(topic, link, start, allowance)
          }
        }

        match reply {
          :subscribed(id) => return stream.run(edit connection, Subscriber.new(id))
          :refused(refusal) => connection.send("refused {describe(refusal)}\n")
        }
      }
    }
  }
}

fn declare(edit connection: Connection, topic: Name, declaration: Declaration) -> Publisher? {
  match Hub.declare(topic, declaration) {
    :declared => {
      publisher = Publisher { topic, refusals: Refusals.new(declaration) }

      // Its interval may be long. TCP keepalive drops a dead one.
      connection.idle_timeout = forever
      connection.send("ok\n")
      return publisher
    }
    :too_bursty(most_slack) => connection.send("refused too_bursty {most_slack}\n")
    :taken => connection.send("refused taken\n")
    :mismatch(kept) => {
      slack = if kept.slack > 0 { " {kept.slack}" } else { "" }
      connection.send("refused mismatch {kept.largest} {kept.interval}{slack}\n")
    }
  }

  none
}

// Its next commands stay unread meanwhile, so TCP holds it back.
fn wait_for_turn(edit connection: Connection, longest_wait: Duration) {
  connection.flush()
  connection.mark_idle()
  time = Turns.join(Clock.monotonic(), longest_wait)
  if tasks.sleep(time) is not :woke { fail listener.EndReason.draining }
}

// Reads a message's payload, and returns the reply.
fn receive_message(edit connection: Connection, topic: Str, size: PayloadSize) -> Text {
  bytes = payload.receive(edit connection, topic, size) else return "refused full\n"
  publish(topic, bytes)
}

fn publish(topic: Str, payload: Payload) -> Text {
  // A publisher is told `ok` just when its message was accepted.
  claim result.starts_with("ok") == (Hub.publish(topic, payload, _) returned :accepted(_))
  claim Hub.publish.calls.size <= 1

  budget = memory.budget_if_message_fits(topic, payload.size) else return "refused full\n"
  match Hub.publish(topic, payload, budget.unreserved_allowance()) {
    :accepted(tick) => "ok {tick}\n"
    :refused(:too_large) => "refused too_large\n"
    :refused(:too_soon(allowed_at)) => "refused too_soon {allowed_at}\n"
    :closing => "refused closing\n"
  }
}

fn describe(refusal: Refusal) -> Text {
  match refusal {
    :unknown_topic => "unknown_topic"
    :unknown_link => "unknown_link"
    :full => "full"
    :no_room => "no_room"
    :too_tight(offer) => "too_tight {offer}"
  }
}

// The listener calls this whenever a connection ends, unless handle_connection returned normally.
pub fn send_goodbye(socket: net.Conn, reason: listener.EndReason) {
  match reason {
    :full => _ = Net.write(socket, "refused full\n")
    :too_long => _ = Net.write(socket, "bad\n")
    :draining | :idle | :stopped(_) | :closed | :aborted => {}
  }
}
