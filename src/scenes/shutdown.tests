// What a shutdown sends, whom it waits for, and what it refuses meanwhile.
import random
import tasks
import server/scenarios { close, wait, write_bytes_until }
import ./helpers {
  frame, next_tick, publish, publish_burst, publish_frame, read_to_end, receive, send, shut_down,
  tick_of, with_server,
}

with scenarios

data Reservation { connection: Text, expected: List<u8> }

// Adds a topic with one reserved subscriber, if the radio has room, and returns what it's owed.
fn reserve_and_publish(topic: Str, size: Size, deadline: Int) -> Reservation? {
  expect send(topic, "declare {topic} {size} 1000\n") == "ok\n"
  connection = "{topic}-desk"
  if send(connection, "subscribe {topic} radio {deadline}\n") != "ok\n" { return none }
  Reservation { connection, expected: publish_frame(topic, sequence: 0, size) }
}

test "a subscriber may wait in silence, and a shutdown first sends it what was accepted" {
  with_server(() => {
    expect send("rig", "declare strain 18 2\n") == "ok\n"
    expect send("desk", "subscribe strain radio {each("2", "")}\n") == "ok\n"
    wait(2m)
    next_tick()
    expect publish("rig", "123456789012345678") == "ok 121\n"

    _ = shut_down()
    rest = read_to_end("desk", 5s)
    expect rest.bytes() == frame(sequence: 0, tick: 121, "123456789012345678") and rest.is_closed()
  })
}

test "a shutdown ticks on until a reserved message has left, and not until its deadline" {
  with_server(tick: 10ms, () => {
    (size, deadline, sending_time) = each((7988, 400, 4s), (1988, 100_000, 1s))
    expect send("rig", "declare dump {size} {deadline}\n") == "ok\n"
    expect send("desk", "subscribe dump radio {deadline}\n") == "ok\n"
    whole = publish_frame("rig", sequence: 0, Size(size))

    // The reply to the message took 100 ms of its time.
    (time, stream) = tasks.all(shut_down, () => read_to_end("desk"))
    expect stream.bytes() == whole and stream.is_closed()
    expect sending_time - 150ms <= time <= sending_time + 150ms
  })
}

test "a shutdown sends all of an accepted burst" {
  with_server(tick: 10ms, radio: 100, () => {
    expect send("rig", "declare dump 9988 200 600\n") == "ok\n"
    expect send("desk", "subscribe dump radio 400\n") == "ok\n"
    var burst = List<u8>()
    for sequence, reply in publish_burst("rig", 4, 9988).lines() {
      burst.extend(frame(u32(sequence), tick_of(reply), "x".repeat(9988)))
    }

    (time, stream) = tasks.all(shut_down, () => read_to_end("desk"))
    expect burst.size == 40_000 and stream.bytes() == burst and stream.is_closed()
    expect 3850ms <= time <= 4150ms
  })
}

test "a shutdown sends a kept message that was already promised" {
  with_server(() => {
    expect send("rig", "declare page 188 1000\n") == "ok\n"
    kept = publish_frame("rig", sequence: 0, 188)
    expect send("display", "subscribe page radio 20 latest\n") == "ok\n"

    (time, stream) = tasks.all(shut_down, () => read_to_end("display"))
    expect stream.bytes() == kept and stream.is_closed()
    expect time <= 10s
  })
}

test "a shutdown waits for a reserved subscriber that has paused, and refuses new messages" {
  with_server(() => {
    expect send("camera", "declare video 60000 1\n") == "ok\n"
    expect send("desk", "subscribe video cable 1\n") == "ok\n"
    var unread = List<u8>()
    for sequence in 0..4 {
      unread.extend(publish_frame("camera", u32(sequence), 60_000))
      next_tick()
    }

    expect send("camera", "publish 5\n17") == ""
    (time, stream) = tasks.all(shut_down, () => {
      wait(1s)
      expect send("camera", ".25\n") == "refused closing\n"
      wait(19s)
      read_to_end("desk")
    })

    expect stream.bytes() == unread and stream.is_closed()
    expect time < 21s
  })
}

test "a shutdown doesn't wait for an idle client" {
  with_server(() => {
    expect send("rig", "declare strain 8 5\n") == "ok\n"
    expect shut_down() < 1s
  })
}

test "a shutdown doesn't wait for a reserved subscriber that has left" {
  with_server(tick: 10ms, () => {
    expect send("rig", "declare dump 7988 400\n") == "ok\n"
    expect send("desk", "subscribe dump radio 400\n") == "ok\n"
    _ = publish_frame("rig", sequence: 0, 7988)

    (time, _) = tasks.all(shut_down, () => {
      wait(1s)
      close("desk")
    })

    expect time < 1500ms
  })
}

test "a shutdown doesn't wait for a reserved subscriber once it's cut off for not reading" {
  with_server(tick: 100ms, () => {
    expect send("camera", "declare video 60000 1\n") == "ok\n"
    expect send("stalled", "subscribe video cable 1\n") == "ok\n"
    for sequence in 0..10 { _ = publish_frame("camera", u32(sequence), 60_000) }

    expect shut_down() <= 2600ms
  })
}

test "a reserved subscriber that's owed nothing doesn't make a shutdown wait for a tick" {
  with_server(tick: 1m, () => {
    expect send("rig", "declare strain 8 1\npub") == "ok\n"
    expect send("desk", "subscribe strain cable 1\n") == "ok\n"
    expect send("latecomer", "subscribe strain cable 1") == ""

    is_coming = each(true, false)
    (time, _) = tasks.all(shut_down, () => {
      wait(1s)
      if is_coming { expect send("latecomer", "\n") == "ok\n" }
    })

    expect time <= 2600ms
  })
}

test "a shutdown goes on ticking for two seconds for an unreserved backlog, and no longer" {
  with_server(() => {
    expect send("logger", "declare log 1000 100\n") == "ok\n"
    expect send("archive", "subscribe log radio\n") == "ok\n"
    page = "x".repeat(1000)
    expect publish("logger", page) == "ok 0\n"

    expect shut_down() < 3s
    expect receive("archive") == frame(sequence: 0, tick: 0, page)[..40]
  })
}

test "neither an unreserved backlog nor a half-sent message holds up a shutdown" {
  with_server(tick: 10ms, () => {
    expect send("rig", "declare dump 7988 400\n") == "ok\n"
    expect send("archive", "subscribe dump radio\n") == "ok\n"
    expect send("other", "declare note 8 1\npublish 5\n17") == "ok\n"
    whole = publish_frame("rig", sequence: 0, 7988)

    (time, stream) = tasks.all(shut_down, () => read_to_end("archive"))
    expect whole.starts_with(stream.bytes()) and stream.bytes().size >= 4000
    expect stream.is_closed()
    expect 2s <= time <= 2600ms
  })
}

test "a message that arrives after a shutdown has dismissed its subscriber is refused" {
  with_server(() => {
    expect send("rig", "declare strain 8 1\n") == "ok\n"
    expect send("desk", "subscribe strain radio {each("1", "")}\n") == "ok\n"
    expect send("rig", "publish 5\n17") == ""

    _ = tasks.all(shut_down, () => {
      rest = read_to_end("desk", 1s)
      expect rest.bytes().is_empty() and rest.is_closed()
      expect send("rig", ".25\n") == "refused closing\n"
    })
  })
}

test "once a shutdown has begun, `latest` makes no difference" {
  with_server(() => {
    expect send("rig", "declare valve 8 1000\n") == "ok\n"
    expect publish("rig", "open") == "ok 0\n"
    expect send("rig", "pub") == ""

    // A deadline of 1 would be too tight for the kept message as well.
    expect send("latecomer", "subscribe valve radio {each("1", "")} latest") == ""
    (time, stream) = tasks.all(shut_down, () => {
      wait(500ms)
      write_bytes_until("latecomer", "\n", 5s, _ => false)
    })

    expect stream.bytes() == "ok\n" and stream.is_closed()
    expect time <= 2600ms
  })
}

test "whoever else is connected, a shutdown sends what's reserved, and then ends promptly" (
  seed: u64,
) {
  var rng = random.new(seed)
  tick = [100ms, 700ms, 2200ms][rng.below(3)]
  messages = List.filled_by(rng.below(4), _ => (rng.below(50), 1 + rng.below(20)))
  bystanders = ["subscribe log radio\n", "subscribe log radio 100000\n", "clo", "clock\n"].filter(
    _ => rng.below(2) == 0
  )

  with_server(tick, () => {
    expect send("logger", "declare log 5000 100000\n") == "ok\n"
    for at, request in bystanders {
      _ = send("bystander-{at}", request)
      if at == 0 and request.ends_with("radio\n") { _ = publish_frame("logger", sequence: 0, 5000) }
    }

    var reservations = List<Reservation>()
    for at, (size, deadline) in messages {
      if reserve_and_publish("strain-{at}", Size(size), deadline) is some(reservation) {
        reservations.push(reservation)
      }
    }

    // Reserved traffic has the whole link, which carries 20 bytes a tick.
    sending_time = tick * reservations.sum(each => each.expected.size).ceil_div(20)
    expect shut_down() <= max(sending_time, 2s) + 600ms
    for reservation in reservations {
      stream = read_to_end(reservation.connection)
      expect stream.bytes() == reservation.expected and stream.is_closed()
    }
  })
}
