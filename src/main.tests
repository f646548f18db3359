// These tests run the real main on a simulated network and clock.
import random
import runtime
import tasks
import server/scenarios { checkpoint, close, send_sigterm, wait, write_bytes, write_bytes_until }

with scenarios

// A reply takes about 100 ms to be seen, so with ticks of a second, several commands fit in one.
fn with_server(tick: Duration = 1s, radio: Int = 20, scenario: fn()) {
  settings = "--listen 127.0.0.1:8090 --tick {tick} --link radio={radio} --link cable=1000000"
  scenarios.run(main, settings: settings.words().list(), scenario)
}

// Sends text on the named connection, which stays open, and returns the reply.
fn send(connection: Str, text: Str) -> Text {
  write_bytes(connection, text, 200ms).bytes().utf8_lossy()
}

fn publish(connection: Str, payload: Str) -> Text {
  send(connection, "publish {payload.size}\n{payload}\n")
}

fn receive(connection: Str) -> List<u8> { write_bytes(connection, [], 50ms).bytes() }

fn frame(sequence: u32, tick: u32, payload: Str) -> List<u8> {
  concat([u32(payload.size).be_bytes(), sequence.be_bytes(), tick.be_bytes(), payload])
}

fn tick_of(reply: Str) -> u32 {
  u32(reply.trim().strip_prefix("ok ")?.to_int() else panic("a message got `{reply}`"))
}

// Waits for the next tick to begin.
fn next_tick() {
  tick = send("timekeeper", "clock\n")
  while send("timekeeper", "clock\n") == tick {}
}

test "the clock counts ticks" {
  with_server(() => {
    expect send("a", "clock\n") == "ok 0 1000000\n"
    wait(30s)
    expect send("a", "clock\n") == "ok 30 1000000\n"
  })
}

test "a message that breaks its declaration is refused, and uses up no allowance" {
  with_server(() => {
    expect send("rig", "declare strain 4 3\n") == "ok\n"
    expect publish("rig", "12345") == "refused too_large\n"
    expect publish("rig", "1\n34") == "ok 0\n"
    wait(2s)
    expect publish("rig", "") == "refused too_soon 3\n"
    wait(1s)
    expect publish("rig", "") == "ok 3\n"
  })
}

test "publishing with no declaration, or with the wrong size, closes the connection" {
  with_server(() => {
    stranger = write_bytes("stranger", "publish 1\nx\n", 200ms)
    expect stranger.bytes() == "bad\n" and stranger.is_closed()

    rig = write_bytes("rig", "declare strain 4 3\npublish 1\nxy\n", 200ms)
    expect rig.bytes() == "ok\nbad\n" and rig.is_closed()
  })
}

test "a topic has one publisher, however long it's silent, until it leaves" {
  with_server(() => {
    expect send("first", "declare strain 8 5\n") == "ok\n"
    wait(2m)
    expect send("second", "declare strain 8 5\n") == "refused taken\n"
    close("first")
    wait(100ms)
    expect send("second", "declare strain 16 2\n") == "ok\n"
  })
}

test "of publishers that declare a topic at once, one gets it" {
  with_server(() => {
    replies =
      simulate(only: [], () => tasks.map_index(3, i => send("rig-{i}", "declare strain 8 5\n")))
    expect replies.sorted() == ["ok\n", "refused taken\n", "refused taken\n"]
  })
}

test "a bad line closes the connection, and frees its topic" {
  with_server(() => {
    line = each("hello", "declare other 8 5", "publish 65537", "x".repeat(300))
    reply = write_bytes("first", "declare strain 8 5\n{line}\n", 200ms)
    expect reply.bytes() == "ok\nbad\n" and reply.is_closed()
    expect send("second", "declare strain 8 5\n") == "ok\n"
  })
}

test "lines may end in CR LF, and a payload is never taken for a command or for HTTP" {
  with_server(tick: 10ms, radio: 100, () => {
    expect send("rig", "declare note 32 1\r\n") == "ok\n"
    expect send("desk", "subscribe note radio 1\r\n") == "ok\n"

    payload = "GET / HTTP/1.1\r\nclock\r\n"
    reply = send("rig", "publish 23\r\n{payload}\r\n")
    tick = tick_of(reply)
    expect reply == "ok {tick}\n" and receive("rig").is_empty()

    stream = receive("desk")
    expect stream.size == 35 and stream == frame(sequence: 0, tick, payload)
  })
}

test "a first line that looks like HTTP closes the connection with no reply" {
  with_server(tick: 10ms, radio: 100, () => {
    (line, expected) = each(("GET / HTTP/1.1", ""), ("GET /", "bad\n"))
    reply = write_bytes("browser", "{line}{each("\n", "\r\n")}", 200ms)
    expect reply.bytes() == expected and reply.is_closed()
  })
}

test "a shutdown doesn't wait for an idle client" {
  with_server(() => {
    expect send("rig", "declare strain 8 5\n") == "ok\n"
    since = checkpoint()
    send_sigterm()
    expect since.exit_codes() == [0]
    expect checkpoint().at - since.at < 1000
  })
}

test "a subscriber gets its own topic's messages, a tick's worth at a time" {
  with_server(() => {
    expect send("rig", "declare strain 18 2\n") == "ok\n"
    expect send("other", "declare heat 18 2\n") == "ok\n"
    expect send("narrow", "subscribe strain radio 2\n") == "ok\n"
    expect send("wide", "subscribe strain cable 1\n") == "ok\n"

    next_tick()
    expect publish("rig", "123456789012345678") == "ok 1\n"
    expect publish("other", "warm") == "ok 1\n"
    expect receive("narrow").is_empty()

    whole = frame(sequence: 0, tick: 1, "123456789012345678")
    next_tick()
    expect receive("narrow") == whole[..20] and receive("wide") == whole
    next_tick()
    expect receive("narrow") == whole[20..] and receive("wide").is_empty()
  })
}

test "a subscription needs a known topic and link" {
  with_server(() => {
    deadline = each("2", "")
    expect send("a", "subscribe strain radio {deadline}\n") == "refused unknown_topic\n"
    expect send("rig", "declare strain 8 2\n") == "ok\n"
    expect send("a", "subscribe strain laser {deadline}\n") == "refused unknown_link\n"
    expect send("a", "subscribe strain radio {deadline}\n") == "ok\n"
  })
}

test "of subscribers that want the last room at once, one gets it, until it leaves" {
  with_server(() => {
    expect send("rig", "declare strain 8 1\n") == "ok\n"
    subscribe = "subscribe strain radio 1\n"
    replies = simulate(only: [], () => tasks.map_index(3, i => send("desk-{i}", subscribe)))
    expect replies.sorted() == ["ok\n", "refused no_room\n", "refused no_room\n"]

    close("desk-{replies.find("ok\n") else panic("nobody won")}")
    wait(100ms)
    expect send("late", subscribe) == "ok\n"
  })
}

test "while a topic has subscribers, reconnecting changes neither its terms nor its allowance" {
  with_server(() => {
    expect send("rig", "declare strain 8 100\n") == "ok\n"
    expect send("desk", "subscribe strain {each("radio", "cable")} {each("1", "")}\n") == "ok\n"
    expect publish("rig", "a") == "ok 0\n"
    close("rig")
    wait(100ms)
    expect send("rig", "declare strain 8 1\n") == "refused mismatch 8 100\n"
    expect send("rig", "declare strain 8 100\n") == "ok\n"
    expect publish("rig", "b") == "refused too_soon 100\n"

    close("rig")
    close("desk")
    wait(100ms)
    expect send("rig", "declare strain 8 1\n") == "ok\n"
  })
}

test "a subscriber's sequence numbers go on when its publisher reconnects" {
  with_server(() => {
    expect send("rig", "declare strain 8 1\n") == "ok\n"
    expect send("desk", "subscribe strain radio {each("1", "")}\n") == "ok\n"
    expect publish("rig", "a") == "ok 0\n"
    close("rig")
    next_tick()
    expect send("rig", "declare strain 8 1\n") == "ok\n"
    expect publish("rig", "b") == "ok 1\n"
    next_tick()
    expect receive("desk") == frame(sequence: 0, tick: 0, "a") + frame(sequence: 1, tick: 1, "b")
  })
}

test "the operator has to state each link once, with a capacity" {
  scenarios.run(main, autostart: false, () => {
    links = each("", "--link radio", "--link radio=0", "--link radio=1 --link radio=2")
    expect scenarios.run_command("--listen 127.0.0.1:8090 {links}").exit_code == 2
  })
}

test "a tick may last from a millisecond to a minute" {
  (tick, micros) = each((1ms, 1000), (1m, 60_000_000))
  with_server(tick, () => { expect send("a", "clock\n").ends_with(" {micros}\n") })
}

test "a tick that's any shorter or longer is a bad option" {
  scenarios.run(main, autostart: false, () => {
    tick = each("999us", "61s")
    result = scenarios.run_command("--listen 127.0.0.1:8090 --link radio=100 --tick {tick}")
    expect result.exit_code == 2 and result.stderr.contains("--tick")
  })
}

test "a refused subscriber is offered the tightest deadline that fits, if there is one" {
  with_server(() => {
    expect send("rig", "declare strain 48 10\n") == "ok\n"
    expect send("a", "subscribe strain radio 1\n") == "refused too_tight 3\n"
    expect send("a", "subscribe strain radio 3\n") == "ok\n"
    expect send("b", "subscribe strain radio 3\n") == "refused too_tight 8\n"
    expect send("b", "subscribe strain radio 7\n") == "refused too_tight 8\n"
    expect send("b", "subscribe strain radio 8\n") == "ok\n"
    expect send("c", "subscribe strain radio 1000000\n") == "ok\n"

    // Each takes 6 bytes a tick in the long run, and the link has 20.
    expect send("d", "subscribe strain radio 1\n") == "refused no_room\n"
  })
}

test "a bulky log fills the room that an urgent measurement leaves, even if the log came first" {
  with_server(() => {
    expect send("rig", "declare strain 3 1\n") == "ok\n"
    expect send("logger", "declare log 1000 1\n") == "ok\n"
    expect send("archive", "subscribe log radio\n") == "ok\n"
    expect send("desk", "subscribe strain radio 1\n") == "ok\n"

    next_tick()
    expect publish("logger", "all is well so far") == "ok 1\n"
    expect publish("rig", "123") == "ok 1\n"

    log = frame(sequence: 0, tick: 1, "all is well so far")
    next_tick()
    expect receive("desk") == frame(sequence: 0, tick: 1, "123") and receive("archive") == log[..5]
    next_tick()
    expect receive("archive") == log[5..25]
    next_tick()
    expect receive("archive") == log[25..]
  })
}

test "a subscriber that stops reading delays nobody, and loses its reservation" {
  with_server(() => {
    expect send("camera", "declare video 60000 1\n") == "ok\n"
    expect send("stalled", "subscribe video cable 1\n") == "ok\n"
    expect send("desk", "subscribe video cable 1\n") == "ok\n"

    picture = "x".repeat(60_000)
    for tick in 1..=10 {
      next_tick()
      if tick > 1 {
        expect receive("desk") == frame(u32(tick - 2), u32(tick - 1), picture)
      }

      expect publish("camera", picture) == "ok {tick}\n"
    }

    // The link has room for 16 of these, and only the desk still holds one.
    for i in 0..15 {
      expect send("extra-{i}", "subscribe video cable 1\n") == "ok\n"
    }

    expect send("extra-15", "subscribe video cable 1\n") == "refused no_room\n"
    expect write_bytes_until("stalled", [], 5s, _ => false).is_closed()
  })
}

test "a subscriber may wait in silence, and a shutdown first sends it what was accepted" {
  with_server(() => {
    expect send("rig", "declare strain 18 2\n") == "ok\n"
    expect send("desk", "subscribe strain radio {each("2", "")}\n") == "ok\n"
    wait(2m)
    next_tick()
    expect publish("rig", "123456789012345678") == "ok 121\n"

    since = checkpoint()
    send_sigterm()
    rest = write_bytes_until("desk", [], 5s, _ => false)
    expect rest.bytes() == frame(sequence: 0, tick: 121, "123456789012345678") and rest.is_closed()
    expect since.exit_codes() == [0]
  })
}

test "a message that arrives after a shutdown has dismissed its subscriber is refused" {
  with_server(() => {
    expect send("rig", "declare strain 8 1\n") == "ok\n"
    expect send("desk", "subscribe strain radio {each("1", "")}\n") == "ok\n"
    expect send("rig", "publish 5\n17") == ""

    _ = tasks.all(send_sigterm, () => {
      rest = write_bytes_until("desk", [], 1s, _ => false)
      expect rest.bytes().is_empty() and rest.is_closed()
      expect send("rig", ".25\n") == "refused closing\n"
    })
  })
}

test "a subscriber that's briefly behind catches up, and keeps its subscription" {
  with_server(() => {
    expect send("camera", "declare video 60000 1\n") == "ok\n"
    expect send("desk", "subscribe video cable {each("1", "")}\n") == "ok\n"

    picture = "x".repeat(60_000)
    var unread = List<u8>()
    for tick in 1..=6 {
      next_tick()
      expect publish("camera", picture) == "ok {tick}\n"
      unread.extend(frame(u32(tick - 1), u32(tick), picture))
    }

    next_tick()
    expect receive("desk") == unread
    expect publish("camera", "next") == "ok 7\n"
    next_tick()
    expect receive("desk") == frame(sequence: 6, tick: 7, "next")
  })
}

test "while memory is short, new messages are refused and use up nothing, and old ones leave" {
  with_server(() => {
    expect send("rig", "declare strain 18 1\n") == "ok\n"
    expect send("desk", "subscribe strain cable {each("1", "")}\n") == "ok\n"
    expect publish("rig", "before") == "ok 0\n"

    runtime.simulate_memory_shortage(true)
    next_tick()
    expect publish("rig", "during") == "refused full\n"
    expect receive("desk") == frame(sequence: 0, tick: 0, "before")

    runtime.simulate_memory_shortage(false)
    expect publish("rig", "after") == "ok 1\n"
    next_tick()
    expect receive("desk") == frame(sequence: 1, tick: 1, "after")
  })
}

fn is_closed(connection: Str) -> Bool { write_bytes(connection, [], 50ms).is_closed() }

test "a shutdown goes on ticking for two seconds for an unreserved backlog, and no longer" {
  with_server(() => {
    expect send("logger", "declare log 1000 100\n") == "ok\n"
    expect send("archive", "subscribe log radio\n") == "ok\n"
    page = "x".repeat(1000)
    expect publish("logger", page) == "ok 0\n"

    since = checkpoint()
    send_sigterm()
    expect since.exit_codes() == [0]
    expect checkpoint().at - since.at < 3000
    expect receive("archive") == frame(sequence: 0, tick: 0, page)[..40]
  })
}

fn read_to_end(connection: Str) -> scenarios.Reply {
  write_bytes_until(connection, [], 30s, _ => false)
}

// Publishes a message of this size, and returns the frame that its subscribers should get.
fn publish_frame(connection: Str, sequence: u32, size: Size) -> List<u8> {
  payload = "x".repeat(size)
  tick = publish(connection, payload).trim().strip_prefix("ok ")?.to_int() else panic("refused")
  frame(sequence, u32(tick), payload)
}

// Returns how long the broker took to exit.
fn shut_down() -> Duration {
  since = checkpoint()
  send_sigterm()
  expect since.exit_codes() == [0]
  Duration.from_ms(checkpoint().at - since.at)
}

test "a shutdown ticks on until a reserved message has left, and not until its deadline" {
  with_server(tick: 10ms, () => {
    (size, deadline, sending_time) = each((7988, 400, 4s), (1988, 100_000, 1s))
    expect send("rig", "declare dump {size} {deadline}\n") == "ok\n"
    expect send("desk", "subscribe dump radio {deadline}\n") == "ok\n"
    whole = publish_frame("rig", sequence: 0, Size(size))

    // The reply to the message took 100 ms of its time.
    (time, stream) = tasks.all(shut_down, () => read_to_end("desk"))
    expect stream.bytes() == whole and stream.is_closed()
    expect sending_time - 150ms <= time <= sending_time + 150ms
  })
}

test "neither an unreserved backlog nor a half-sent message holds up a shutdown" {
  with_server(tick: 10ms, () => {
    expect send("rig", "declare dump 7988 400\n") == "ok\n"
    expect send("archive", "subscribe dump radio\n") == "ok\n"
    expect send("other", "declare note 8 1\npublish 5\n17") == "ok\n"
    whole = publish_frame("rig", sequence: 0, 7988)

    (time, stream) = tasks.all(shut_down, () => read_to_end("archive"))
    expect whole.starts_with(stream.bytes()) and stream.bytes().size >= 4000
    expect stream.is_closed()
    expect 2s <= time <= 2600ms
  })
}

test "a shutdown doesn't wait for a reserved subscriber that has left" {
  with_server(tick: 10ms, () => {
    expect send("rig", "declare dump 7988 400\n") == "ok\n"
    expect send("desk", "subscribe dump radio 400\n") == "ok\n"
    _ = publish_frame("rig", sequence: 0, 7988)

    (time, _) = tasks.all(shut_down, () => {
      wait(1s)
      close("desk")
    })

    expect time < 1500ms
  })
}

test "a shutdown waits for a reserved subscriber that has paused, and refuses new messages" {
  with_server(() => {
    expect send("camera", "declare video 60000 1\n") == "ok\n"
    expect send("desk", "subscribe video cable 1\n") == "ok\n"
    var unread = List<u8>()
    for sequence in 0..4 {
      unread.extend(publish_frame("camera", u32(sequence), 60_000))
      next_tick()
    }

    expect send("camera", "publish 5\n17") == ""
    (time, stream) = tasks.all(shut_down, () => {
      wait(1s)
      expect send("camera", ".25\n") == "refused closing\n"
      wait(19s)
      read_to_end("desk")
    })

    expect stream.bytes() == unread and stream.is_closed()
    expect time < 21s
  })
}

test "a shutdown doesn't wait for a reserved subscriber once it's cut off for not reading" {
  with_server(tick: 100ms, () => {
    expect send("camera", "declare video 60000 1\n") == "ok\n"
    expect send("stalled", "subscribe video cable 1\n") == "ok\n"
    for sequence in 0..10 { _ = publish_frame("camera", u32(sequence), 60_000) }

    expect shut_down() <= 2600ms
  })
}

test "a reserved subscriber that's owed nothing doesn't make a shutdown wait for a tick" {
  with_server(tick: 1m, () => {
    expect send("rig", "declare strain 8 1\npub") == "ok\n"
    expect send("desk", "subscribe strain cable 1\n") == "ok\n"
    expect send("latecomer", "subscribe strain cable 1") == ""

    is_coming = each(true, false)
    (time, _) = tasks.all(shut_down, () => {
      wait(1s)
      if is_coming { expect send("latecomer", "\n") == "ok\n" }
    })

    expect time <= 2600ms
  })
}

data Reservation { connection: Text, expected: List<u8> }

// Adds a topic with one reserved subscriber, if the radio has room, and returns what it's owed.
fn reserve_and_publish(topic: Str, size: Size, deadline: Int) -> Reservation? {
  expect send(topic, "declare {topic} {size} 1000\n") == "ok\n"
  connection = "{topic}-desk"
  if send(connection, "subscribe {topic} radio {deadline}\n") != "ok\n" { return none }
  Reservation { connection, expected: publish_frame(topic, sequence: 0, size) }
}

test "whoever else is connected, a shutdown sends what's reserved, and then ends promptly" (
  seed: u64,
) {
  var rng = random.new(seed)
  tick = [100ms, 700ms, 2200ms][rng.below(3)]
  messages = List.filled_by(rng.below(4), _ => (rng.below(50), 1 + rng.below(20)))
  bystanders = ["subscribe log radio\n", "subscribe log radio 100000\n", "clo", "clock\n"].filter(
    _ => rng.below(2) == 0
  )

  with_server(tick, () => {
    expect send("logger", "declare log 5000 100000\n") == "ok\n"
    for at, request in bystanders {
      _ = send("bystander-{at}", request)
      if at == 0 and request.ends_with("radio\n") { _ = publish_frame("logger", sequence: 0, 5000) }
    }

    var reservations = List<Reservation>()
    for at, (size, deadline) in messages {
      if reserve_and_publish("strain-{at}", Size(size), deadline) is some(reservation) {
        reservations.push(reservation)
      }
    }

    // Reserved traffic has the whole link, which carries 20 bytes a tick.
    sending_time = tick * reservations.sum(each => each.expected.size).ceil_div(20)
    expect shut_down() <= max(sending_time, 2s) + 600ms
    for reservation in reservations {
      stream = read_to_end(reservation.connection)
      expect stream.bytes() == reservation.expected and stream.is_closed()
    }
  })
}

test "ticks that the machine missed aren't made up in a burst" {
  with_server(() => {
    expect send("logger", "declare log 1000 100\n") == "ok\n"
    expect send("archive", "subscribe log radio 100\n") == "ok\n"
    expect publish("logger", "x".repeat(1000)) == "ok 0\n"

    scenarios.main_host().pause(10s)
    wait(10s)
    expect send("timekeeper", "clock\n") == "ok 1 1000000\n"
    expect receive("archive").size == 20
    wait(1s)
    expect receive("archive").size == 20
  })
}

test "a minute of silence closes a connection that has no role, or is partway through a command" {
  with_server(() => {
    _ = send(
      "client",
      each("clock\n", "declare strain 8 5\npub", "declare strain 8 5\npublish 2\nx"),
    )
    wait(58s)
    expect not is_closed("client")
    wait(4s)
    expect is_closed("client")
  })
}

test "a subscriber that blocks a write for a minute loses its reservation" {
  with_server(() => {
    expect send("camera", "declare video 60000 1\n") == "ok\n"
    expect send("spare", "declare still 60000 1\n") == "ok\n"
    expect send("stalled", "subscribe video cable 1\n") == "ok\n"
    for i in 0..15 {
      expect send("desk-{i}", "subscribe still cable 1\n") == "ok\n"
    }

    for _ in 0..2 {
      expect publish("camera", "x".repeat(60_000)).starts_with("ok ")
      next_tick()
    }

    wait(58s)
    expect send("late", "subscribe still cable 1\n") == "refused no_room\n"
    wait(4s)
    expect send("late", "subscribe still cable 1\n") == "ok\n"
  })
}

test "a subscriber that sends anything leaves, with no reply in its stream" {
  with_server(() => {
    expect send("rig", "declare strain 8 1\n") == "ok\n"
    expect send("desk", "subscribe strain radio 1\n") == "ok\n"
    reply = write_bytes("desk", "clock\n", 200ms)
    expect reply.bytes().is_empty() and reply.is_closed()
    expect send("next", "subscribe strain radio 1\n") == "ok\n"
  })
}

test "a publisher can't also subscribe" {
  with_server(() => {
    reply = write_bytes("rig", "declare strain 8 1\nsubscribe strain radio 1\n", 200ms)
    expect reply.bytes() == "ok\nbad\n" and reply.is_closed()
  })
}

// Publishes several messages straight after one another, and returns the replies.
fn publish_burst(connection: Str, count: Size, size: Size) -> Text {
  send(connection, "publish {size}\n{"x".repeat(size)}\n".repeat(count))
}

fn wait_for_tick(tick: Int) {
  while not send("timekeeper", "clock\n").starts_with("ok {tick} ") {}
}

test "a tick of slack lets a message come one tick ahead of the pace, and no more" {
  with_server(radio: 100, () => {
    expect send("rig", "declare strain 8 10 1\n") == "ok\n"
    for (tick, reply) in [
      (2, "ok 2"),
      (10, "refused too_soon 11"),
      (11, "ok 11"),
      (20, "refused too_soon 21"),
      (23, "ok 23"),
      (32, "ok 32"),
    ] {
      wait_for_tick(tick)
      expect publish("rig", "12345678") == "{reply}\n"
    }
  })
}

test "slack lets a burst through in one tick, and silence never earns more than one" {
  with_server(radio: 100, () => {
    expect send("rig", "declare shock 88 10 30\n") == "ok\n"
    expect publish_burst("rig", 5, 88) == "ok 0\n".repeat(4) + "refused too_soon 10\n"
    wait_for_tick(10)
    expect publish_burst("rig", 2, 88) == "ok 10\nrefused too_soon 20\n"
    wait_for_tick(200)
    expect publish_burst("rig", 5, 88) == "ok 200\n".repeat(4) + "refused too_soon 210\n"
  })
}

test "a deadline has to fit a whole burst, which leaves in order" {
  with_server(radio: 100, () => {
    expect send("rig", "declare shock 88 10 30\n") == "ok\n"
    expect send("desk", "subscribe shock radio 3\n") == "refused too_tight 4\n"
    expect send("desk", "subscribe shock radio {each("4", "")}\n") == "ok\n"

    wait_for_tick(1)
    expect publish_burst("rig", 4, 88) == "ok 1\n".repeat(4)
    for sequence in 0..4 {
      next_tick()
      expect receive("desk") == frame(u32(sequence), tick: 1, "x".repeat(88))
    }
  })
}

test "another topic's deadline has to allow for a burst that hasn't come yet" {
  with_server(radio: 100, () => {
    expect send("rig", "declare shock 88 10 30\n") == "ok\n"
    expect send("desk", "subscribe shock radio 4\n") == "ok\n"
    expect send("gauge", "declare strain 38 10\n") == "ok\n"
    expect send("chart", "subscribe strain radio 1\n") == "refused too_tight 5\n"
    expect send("chart", "subscribe strain radio 5\n") == "ok\n"

    wait_for_tick(1)
    expect publish_burst("gauge", 1, 38) == "ok 1\n"
    expect publish_burst("rig", 4, 88) == "ok 1\n".repeat(4)
    for sequence in 0..4 {
      next_tick()
      expect receive("desk") == frame(u32(sequence), tick: 1, "x".repeat(88))
      expect receive("chart").is_empty()
    }

    next_tick()
    expect receive("chart") == frame(sequence: 0, tick: 1, "x".repeat(38))
  })
}

test "a little slack costs little, and none makes room for a pace that's too fast" {
  with_server(radio: 100, () => {
    expect send("rig", "declare wave 988 20 1\n") == "ok\n"
    expect send("other", "declare flood 988 9 30\n") == "ok\n"
    expect send("desk", "subscribe flood radio 1000\n") == "refused no_room\n"
    expect send("desk", "subscribe wave radio 11\n") == "ok\n"
  })
}

test "reconnecting changes neither a topic's slack nor its mark" {
  with_server(radio: 100, () => {
    expect send("rig", "declare shock 88 10 30\n") == "ok\n"
    expect send("desk", "subscribe shock radio 4\n") == "ok\n"
    expect publish_burst("rig", 4, 88) == "ok 0\n".repeat(4)
    close("rig")
    wait(100ms)
    expect send("rig", "declare shock 88 10\n") == "refused mismatch 88 10 30\n"
    expect send("rig", "declare shock 88 10 30\n") == "ok\n"
    expect publish_burst("rig", 1, 88) == "refused too_soon 10\n"
  })
}

test "a topic that's kept with no slack is only matched by none" {
  with_server(radio: 100, () => {
    expect send("rig", "declare strain 8 10\n") == "ok\n"
    expect send("desk", "subscribe strain radio 1\n") == "ok\n"
    close("rig")
    wait(100ms)
    expect send("rig", "declare strain 8 10 1\n") == "refused mismatch 8 10\n"
    expect send("rig", "declare strain 8 10 0\n") == "ok\n"
  })
}

test "a burst over 256 KiB is refused, even if its topic is taken or kept on other terms" {
  with_server(radio: 100, () => {
    expect send("rig", "declare dump 65536 10 30\n") == "refused too_bursty 29\n"
    expect send("rig", "declare dump 65536 10 29\n") == "ok\n"
    expect send("other", "declare dump 65536 10 30\n") == "refused too_bursty 29\n"

    expect send("desk", "subscribe dump radio\n") == "ok\n"
    close("rig")
    wait(100ms)
    expect send("other", "declare dump 65536 10 30\n") == "refused too_bursty 29\n"
    expect send("other", "declare exact 65524 10 40\n") == "refused too_bursty 39\n"
    expect send("other", "declare exact 65524 10 39\n") == "ok\n"
  })
}

test "slack is one number, from 0 to 1,000,000" {
  with_server(radio: 100, () => {
    expect send("a", "declare a 8 1000000 1000000\n") == "ok\n"
    reply = write_bytes("b", "declare b 8 {each("1000000 1000001", "1 -1", "1 1 1")}\n", 200ms)
    expect reply.bytes() == "bad\n" and reply.is_closed()
  })
}

test "a message that's too large, or finds no memory, uses up none of a burst" {
  with_server(() => {
    expect send("rig", "declare shock 8 10 10\n") == "ok\n"
    expect publish_burst("rig", 2, 9) == "refused too_large\n".repeat(2)
    runtime.simulate_memory_shortage(true)
    expect publish_burst("rig", 2, 8) == "refused full\n".repeat(2)
    runtime.simulate_memory_shortage(false)
    expect publish_burst("rig", 3, 8) == "ok 0\nok 0\nrefused too_soon 10\n"
  })
}

test "a shutdown sends all of an accepted burst" {
  with_server(tick: 10ms, radio: 100, () => {
    expect send("rig", "declare dump 9988 200 600\n") == "ok\n"
    expect send("desk", "subscribe dump radio 400\n") == "ok\n"
    var burst = List<u8>()
    for sequence, reply in publish_burst("rig", 4, 9988).lines() {
      tick = reply.strip_prefix("ok ")?.to_int() else panic("refused")
      burst.extend(frame(u32(sequence), u32(tick), "x".repeat(9988)))
    }

    (time, stream) = tasks.all(shut_down, () => read_to_end("desk"))
    expect burst.size == 40_000 and stream.bytes() == burst and stream.is_closed()
    expect 3850ms <= time <= 4150ms
  })
}

test "publishers that use all their slack at once each have their burst leave in time" {
  with_server(radio: 100, () => {
    for i in 0..3 {
      expect send("rig-{i}", "declare shock-{i} 38 1000 3000\n") == "ok\n"
      expect send("desk-{i}", "subscribe shock-{i} radio {[2, 5, 7][i]}\n") == "ok\n"
    }

    wait_for_tick(1)
    replies = simulate(only: [], () => tasks.map_index(3, i => publish_burst("rig-{i}", 5, 38)))
    expect replies.all(reply => reply == "ok 1\n".repeat(4) + "refused too_soon 1001\n")
    for i in 0..3 {
      wait_for_tick(1 + 2 * (i + 1))
      expect receive("desk-{i}")
        == List.filled_by(4, sequence => frame(u32(sequence), tick: 1, "x".repeat(38))).join([])
    }
  })
}

test "a large message that begins while memory is short is skipped" {
  with_server(() => {
    expect send("other", "declare shock 8 10 {each(0, 1)}\n") == "ok\n"
    expect send("rig", "declare video 60000 1\n") == "ok\n"
    expect send("desk", "subscribe video cable 1\n") == "ok\n"

    runtime.simulate_memory_shortage(true)
    expect send("rig", "publish 60000\nclock\n") == ""
    runtime.simulate_memory_shortage(false)

    rest = "\n".repeat(60_000 - 6)
    if each(true, false) {
      expect send("rig", "{rest}\npublish 4\nnext\n") == "refused full\nok 0\n"
      next_tick()
      expect receive("desk") == frame(sequence: 0, tick: 0, "next")
    } else {
      expect send("rig", "{rest}too long\n") == "bad\n"
    }
  })
}

test "a small message only needs memory once it has all arrived" {
  with_server(() => {
    expect send("rig", "declare strain 8 1 {each(0, 1)}\n") == "ok\n"
    runtime.simulate_memory_shortage(true)
    expect send("rig", "publish 5\n17") == ""
    runtime.simulate_memory_shortage(false)
    expect send("rig", ".25\n") == "ok 0\n"
  })
}

test "with `latest`, a new subscriber starts from the kept message, and without it gets nothing" {
  with_server(radio: 100, () => {
    expect send("rig", "declare valve 8 1000\n") == "ok\n"
    expect publish("rig", "open") == "ok 0\n"

    wait_for_tick(20)
    expect send("archive", "subscribe valve radio\n") == "ok\n"
    expect send("display", "subscribe valve radio 5 latest\n") == "ok\n"
    expect receive("display").is_empty()
    wait_for_tick(21)
    expect receive("display") == frame(sequence: 0, tick: 0, "open")
    wait(10s)
    expect receive("display").is_empty() and receive("archive").is_empty()
  })
}

test "a refused message doesn't replace the kept one, and the next that's accepted follows it" {
  with_server(radio: 100, () => {
    expect send("rig", "declare valve 8 10\n") == "ok\n"
    expect publish("rig", "a") == "ok 0\n"
    wait_for_tick(10)
    expect publish("rig", "b") == "ok 10\n"
    wait_for_tick(11)
    expect publish("rig", "c") == "refused too_soon 20\n"
    expect publish("rig", "123456789") == "refused too_large\n"

    wait_for_tick(12)
    expect send("display", "subscribe valve radio 5 latest\n") == "ok\n"
    wait_for_tick(20)
    expect publish("rig", "d") == "ok 20\n"
    wait(10s)
    expect receive("display")
      == frame(sequence: 1, tick: 10, "b") + frame(sequence: 2, tick: 20, "d")
  })
}

test "while nothing is kept, `latest` makes no difference" {
  with_server(radio: 100, () => {
    expect send("rig", "declare strain 488 10\n") == "ok\n"
    expect send("display", "subscribe strain radio 4 latest\n") == "refused too_tight 5\n"
    expect send("display", "subscribe strain radio 5 latest\n") == "ok\n"
    wait(10s)
    expect receive("display").is_empty()

    first = publish_frame("rig", sequence: 0, 488)
    wait(20s)
    expect receive("display") == first
  })
}

test "an unreserved subscriber is sent the kept message a tick's worth at a time" {
  with_server(radio: 100, () => {
    expect send("rig", "declare map 238 1000\n") == "ok\n"
    whole = publish_frame("rig", sequence: 0, 238)

    wait_for_tick(20)
    expect send("display", "subscribe map radio latest\n") == "ok\n"
    for part in [whole[..100], whole[100..200], whole[200..], whole[..0]] {
      next_tick()
      expect receive("display") == part
    }
  })
}

test "a kept message outlasts its publisher, but not its topic" {
  with_server(radio: 100, () => {
    expect send("rig", "declare valve 8 1000\n") == "ok\n"
    expect send("archive", "subscribe valve radio\n") == "ok\n"
    expect publish("rig", "open") == "ok 0\n"
    close("rig")
    wait(100ms)
    if each(false, true) {
      expect send("spare", "declare valve 8 1000\n") == "ok\n"
      close("spare")
    }

    expect send("display", "subscribe valve radio 5 latest\n") == "ok\n"
    next_tick()
    expect receive("display") == frame(sequence: 0, tick: 0, "open")

    close("archive")
    close("display")
    wait(100ms)
    expect send("rig", "declare valve 8 1000\n") == "ok\n"
    expect send("display", "subscribe valve radio 5 latest\n") == "ok\n"
    wait(10s)
    expect receive("display").is_empty()
  })
}

test "a topic that may be over 1,024 bytes keeps nothing, however small its messages are" {
  with_server(radio: 100, () => {
    for (topic, largest) in [("page", 1024), ("log", 1025)] {
      expect send(topic, "declare {topic} {largest} 1000\n") == "ok\n"
      expect publish(topic, "hi") == "ok 0\n"
    }

    expect send("display", "subscribe page radio latest\n") == "ok\n"
    expect send("archive", "subscribe log radio latest\n") == "ok\n"
    wait(10s)
    expect receive("display") == frame(sequence: 0, tick: 0, "hi") and receive("archive").is_empty()
  })
}

test "`latest` comes once, at the end, and after a link" {
  with_server(radio: 100, () => {
    expect send("rig", "declare valve 8 1000\n") == "ok\n"
    ending = each("latest 5", "5 latest latest", "5 last")
    reply = write_bytes("a", "subscribe valve radio {ending}\n", 200ms)
    expect reply.bytes() == "bad\n" and reply.is_closed()
    expect send("b", "subscribe valve latest\n") == "refused unknown_link\n"
    expect send("c", "subscribe pump radio 5 latest\n") == "refused unknown_topic\n"
  })
}

test "a link may be called `latest`" {
  scenarios.run(main, settings: ["--listen", "127.0.0.1:8090", "--link", "latest=100"], () => {
    expect send("rig", "declare valve 8 1000\n") == "ok\n"
    kept = frame(sequence: 0, tick_of(publish("rig", "open")), "open")

    // The kept message leaves in the next tick, so it's seen along with the reply.
    expect send("archive", "subscribe valve latest\n") == "ok\n"
    for (display, ending) in [("unreserved", "latest"), ("reserved", "5 latest")] {
      stream = write_bytes(display, "subscribe valve latest {ending}\n", 200ms).bytes()
      expect stream == concat(["ok\n", kept])
    }

    wait(1s)
    expect ["archive", "unreserved", "reserved"].all(name => receive(name).is_empty())
  })
}

test "a deadline has to fit the kept message and a burst straight after it" {
  with_server(radio: 100, () => {
    expect send("rig", "declare shock 88 10 30\n") == "ok\n"
    expect publish("rig", "") == "ok 0\n"
    expect send("display", "subscribe shock radio 4 latest\n") == "refused too_tight 5\n"

    // The offer is still good once a larger message is kept.
    kept = publish_frame("rig", sequence: 1, 88)
    wait_for_tick(50)
    expect send("display", "subscribe shock radio 5 latest\n") == "ok\n"
    expect publish_burst("rig", 4, 88) == "ok 50\n".repeat(4)

    wait_for_tick(55)
    burst = List.filled_by(4, at => frame(u32(2 + at), tick: 50, "x".repeat(88))).join([])
    expect receive("display") == kept + burst
  })
}

test "an offer that's made before the first message doesn't allow for a kept one" {
  with_server(radio: 100, () => {
    expect send("rig", "declare strain 488 10\n") == "ok\n"
    expect send("display", "subscribe strain radio 4 latest\n") == "refused too_tight 5\n"
    _ = publish_frame("rig", sequence: 0, 488)

    // The next message may now come at any moment, and both can't leave in five ticks.
    wait_for_tick(10)
    expect send("display", "subscribe strain radio 5 latest\n") == "refused too_tight 10\n"
    expect send("display", "subscribe strain radio 10 latest\n") == "ok\n"
  })
}

test "subscribers that race a message each start from the last one before them, and miss none" {
  with_server(radio: 100, () => {
    expect send("rig", "declare valve 8 1 1\n") == "ok\n"
    expect publish("rig", "shut") == "ok 0\n"

    wait_for_tick(1)
    requests = ["subscribe valve radio 5 latest\n", "subscribe valve radio latest\n"]
    replies = simulate(only: [], () => tasks.map_index(3, i => {
      if i == 2 { publish("rig", "open") } else { send("display-{i}", requests[i]) }
    }))

    expect replies == ["ok\n", "ok\n", "ok 1\n"]

    wait_for_tick(2)
    expect publish("rig", "half") == "ok 2\n"
    wait_for_tick(3)
    rest = frame(sequence: 1, tick: 1, "open") + frame(sequence: 2, tick: 2, "half")
    for i in 0..2 {
      expect [rest, frame(sequence: 0, tick: 0, "shut") + rest].has(receive("display-{i}"))
    }
  })
}

test "while memory is short, the kept message stays, and only reserved subscribers are sent it" {
  with_server(() => {
    expect send("rig", "declare valve 8 10 10\n") == "ok\n"
    expect publish("rig", "open") == "ok 0\n"

    runtime.simulate_memory_shortage(true)
    expect publish("rig", "shut") == "refused full\n"
    expect send("display", "subscribe valve cable 1 latest\n") == "ok\n"
    expect send("archive", "subscribe valve cable latest\n") == "ok\n"
    next_tick()
    expect receive("display") == frame(sequence: 0, tick: 0, "open")
      and receive("archive").is_empty()
  })
}

test "a shutdown sends a kept message that was already promised" {
  with_server(() => {
    expect send("rig", "declare page 188 1000\n") == "ok\n"
    kept = publish_frame("rig", sequence: 0, 188)
    expect send("display", "subscribe page radio 20 latest\n") == "ok\n"

    (time, stream) = tasks.all(shut_down, () => read_to_end("display"))
    expect stream.bytes() == kept and stream.is_closed()
    expect time <= 10s
  })
}

test "once a shutdown has begun, `latest` makes no difference" {
  with_server(() => {
    expect send("rig", "declare valve 8 1000\n") == "ok\n"
    expect publish("rig", "open") == "ok 0\n"
    expect send("rig", "pub") == ""

    // A deadline of 1 would be too tight for the kept message as well.
    expect send("latecomer", "subscribe valve radio {each("1", "")} latest") == ""
    (time, stream) = tasks.all(shut_down, () => {
      wait(500ms)
      write_bytes_until("latecomer", "\n", 5s, _ => false)
    })

    expect stream.bytes() == "ok\n" and stream.is_closed()
    expect time <= 2600ms
  })
}

// Writes `count` messages in one go, and returns their replies and how long those took.
fn flood(connection: Str, count: Size, payload: Str) -> (Text, Duration) {
  since = checkpoint()
  messages = "publish {payload.size}\n{payload}\n".repeat(count)
  replies = write_bytes_until(connection, messages, 30s, reply => reply.body.count("\n") == count)
  (replies.body, Duration.from_ms(checkpoint().at - since.at))
}

test "a few refusals cost no wait, and many each get their reply, and cost no later message" {
  with_server(radio: 100, () => {
    expect send("rig", "declare strain 8 1000\n") == "ok\n"
    expect send("desk", "subscribe strain radio 1\n") == "ok\n"
    expect send("rig", "publish 1\na\npublish 1\nb\npublish 1\nc\n")
      == "ok 0\n" + "refused too_soon 1000\n".repeat(2)
    expect flood("rig", 50, "x").0 == "refused too_soon 1000\n".repeat(50)

    wait(990s)
    wait_for_tick(1000)
    expect publish("rig", "d") == "ok 1000\n"
    next_tick()
    expect receive("desk") == frame(sequence: 0, tick: 0, "a") + frame(sequence: 1, tick: 1000, "d")
  })
}

// Work takes no time in a scene, so this measures how much of it refused publishers can cause.
test "publishers that keep being refused share 16,000 replies a second, whatever the reason" {
  with_server(tick: 1m, () => {
    count: Size = each(1, 12)
    (payload, reason) = each(("x", "too_soon 1000"), ("xx", "too_large"), ("x", "full"))
    for i in 0..count {
      expect send("rig-{i}", "declare f{i} 1 1000\npublish 0\n\n") == "ok\nok 0\n"
    }

    runtime.simulate_memory_shortage(reason == "full")
    share = 4800 / count
    floods = simulate(only: [], () => tasks.map_index(count, i => flood("rig-{i}", share, payload)))
    expect floods.all(((replies, _)) => replies == "refused {reason}\n".repeat(share))

    // Each has 32 refusals to spare, and a reply is seen 100 ms after it was made.
    expect floods.any(((_, time)) => time >= 100ms + 1s * (4800 - 32 * count) / 16_000 - 10ms)
  })
}

test "a publisher that's waiting for its turn holds up neither the others nor a shutdown" {
  with_server(tick: 10ms, () => {
    expect send("rig", "declare strain 8 1000\n") == "ok\n"
    for i in 0..50 {
      expect send("flooder-{i}", "declare f{i} 0 1000\n") == "ok\n"
    }

    messages = "publish 1\nx\n".repeat(400)
    _ = tasks.map_index(50, i => write_bytes_until("flooder-{i}", messages, 100ms, _ => false))

    // A turn would take 100 ms, and it takes 150 ms to see any reply.
    (replies, time) = flood("rig", 30, "x")
    expect replies.starts_with("ok ") and replies.count("too_soon") == 29 and time < 200ms
    expect shut_down() <= 2600ms
  })
}
