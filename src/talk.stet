// Answers a connection's commands, until one makes it a subscriber's stream of frames.
import net
import tasks
import server/listener { Connection }
import ./broker { Hub, PublishReply, SubscribeRefusal, SubscribeReply }
import ./memory
import ./payload
import ./protocol
import ./stream { Subscriber }
import ./terms { Declaration, Name, PayloadSize, Span, Start }
import ./turns { RefusalCounter, Turns }

pub const options: listener.Options = listener.Options {
  files_per_connection: 0,
  read_timeout: 60s,
  shutdown_timeout: forever,  // `shutdown.limit` ends it.
  limits: tasks.Limits { cpu: :per_slice(10s) },
}

// However its connection ends, a publisher gives up its topic.
unique type Publisher { topic: Name, refusals: RefusalCounter } cleanup Hub.remove_publisher(topic)

pub fn handle_connection(edit connection: Connection, tick_length: Duration) {
  var publisher: Publisher? = none
  loop {
    connection.mark_idle()
    line = connection.read_line(protocol.max_line_size)

    // A bad line closes the connection, since the client may be speaking some other protocol.
    command = protocol.parse_command(line) else return connection.send("bad\n")
    match command {
      :clock => connection.send("ok {Hub.current_tick()} {tick_length.micros()}\n")
      :declare(topic, declaration) => {
        if publisher is not none { return connection.send("bad\n") }
        publisher = answer_declare(edit connection, topic, declaration)
      }
      :publish(size) => {
        edit sender = publisher else return connection.send("bad\n")
        answer_publish(edit connection, edit sender, size, tick_length)
      }
      :subscribe(topic, link, deadline, start) => {
        if publisher is not none { return connection.send("bad\n") }
        match subscribe(topic, link, deadline, start) {
          :subscribed(id) => return stream.run(edit connection, Subscriber.new(id))
          :refused(refusal) => connection.send("refused {describe_refusal(refusal)}\n")
        }
      }
    }
  }
}

fn answer_declare(
  edit connection: Connection,
  topic: Name,
  declaration: Declaration,
) -> Publisher? {
  match Hub.declare(topic, declaration) {
    :declared => {
      publisher = Publisher { topic, refusals: RefusalCounter.new(declaration) }

      // Its interval may be long. TCP keepalive drops a dead one.
      connection.idle_timeout = forever
      connection.send("ok\n")
      return publisher
    }
    :too_bursty(most_slack) => connection.send("refused too_bursty {most_slack}\n")
    :taken => connection.send("refused taken\n")
    :mismatch(kept) => {
      slack = if kept.slack > 0 { " {kept.slack}" } else { "" }
      connection.send("refused mismatch {kept.largest} {kept.interval}{slack}\n")
    }
  }

  none
}

// What became of a message. The broker only judges one that there's memory for.
type Outcome = no_memory | judged(PublishReply)

fn answer_publish(
  edit connection: Connection,
  edit publisher: Publisher,
  size: PayloadSize,
  tick_length: Duration,
) {
  // A publisher is told `ok` just when its message was accepted.
  claim before Connection.send(_, reply) {
    reply.starts_with("ok") == (Hub.publish returned :accepted(_))
  }

  outcome = receive_and_publish(edit connection, publisher.topic, size)
  connection.send(reply_to_message(outcome))
  if outcome is :judged(:accepted(_)) { return }

  if publisher.refusals.add(size, Hub.current_tick()) {
    wait_for_turn(edit connection, publisher.refusals.longest_wait(size, tick_length))
  }
}

// The payload is freed when this returns, so a publisher doesn't hold it while it waits.
fn receive_and_publish(edit connection: Connection, topic: Str, size: PayloadSize) -> Outcome {
  claim if succeeds {
    (result is :judged(:accepted(_))) == (Hub.publish(topic, _, _) returned :accepted(_))
  }

  claim before Hub.publish(name, bytes, _) {
    name == topic and last payload.receive returned some(received) and bytes == received
  }

  claim Hub.publish.calls.size <= 1

  bytes = payload.receive(edit connection, topic, size) else return :no_memory
  budget = memory.budget_if_message_fits(topic, bytes.size) else return :no_memory
  :judged(Hub.publish(topic, bytes, budget.unreserved_allowance()))
}

fn reply_to_message(outcome: Outcome) -> Text {
  claim result.starts_with("ok") == (outcome is :judged(:accepted(_)))

  match outcome {
    :judged(:accepted(tick)) => "ok {tick}\n"
    :judged(:refused(:too_large)) => "refused too_large\n"
    :judged(:refused(:too_soon(allowed_at))) => "refused too_soon {allowed_at}\n"
    :judged(:closing) => "refused closing\n"
    :no_memory => "refused full\n"
  }
}

// Its next commands stay unread meanwhile, so TCP holds it back.
fn wait_for_turn(edit connection: Connection, longest_wait: Duration) {
  connection.flush()
  connection.mark_idle()
  time = Turns.join(Clock.monotonic(), longest_wait)
  if tasks.sleep(time) is not :woke { fail listener.EndReason.draining }
}

// A subscription with no deadline is unreserved.
fn subscribe(topic: Name, link: Name, deadline: Span?, start: Start) -> SubscribeReply {
  if deadline is some(ticks) {
    return Hub.reserve(topic, link, ticks, start, memory.process_limit())
  }

  allowance = if start is :latest { memory.allowance_for_kept(topic) } else { 0 }
  Hub.subscribe_unreserved(topic, link, start, allowance)
}

fn describe_refusal(refusal: SubscribeRefusal) -> Text {
  match refusal {
    :unknown_topic => "unknown_topic"
    :unknown_link => "unknown_link"
    :full => "full"
    :no_room => "no_room"
    :too_tight(offer) => "too_tight {offer}"
  }
}

// The listener calls this whenever a connection ends, unless handle_connection returned normally.
pub fn send_goodbye(socket: net.Conn, reason: listener.EndReason) {
  match reason {
    :full => _ = Net.write(socket, "refused full\n")
    :too_long => _ = Net.write(socket, "bad\n")
    :draining | :idle | :stopped(_) | :closed | :aborted => {}
  }
}
