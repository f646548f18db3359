// Starting a subscription from its topic's kept message.
import tasks
import server/scenarios { close, wait, write_bytes }
import ../main
import ./helpers {
  frame, next_tick, publish, publish_burst, publish_frame, receive, send, tick_of, wait_for_tick,
  with_server,
}

with scenarios

test "`latest` comes once, at the end, and after a link" {
  with_server(radio: 100, () => {
    expect send("rig", "declare valve 8 1000\n") == "ok\n"
    ending = each("latest 5", "5 latest latest", "5 last")
    reply = write_bytes("a", "subscribe valve radio {ending}\n", 200ms)
    expect reply.bytes() == "bad\n" and reply.is_closed()
    expect send("b", "subscribe valve latest\n") == "refused unknown_link\n"
    expect send("c", "subscribe pump radio 5 latest\n") == "refused unknown_topic\n"
  })
}

test "a link may be called `latest`" {
  scenarios.run(main.main, settings: ["--listen", "127.0.0.1:8090", "--link", "latest=100"], () => {
    expect send("rig", "declare valve 8 1000\n") == "ok\n"
    kept = frame(sequence: 0, tick_of(publish("rig", "open")), "open")

    // The kept message leaves in the next tick, so it's seen along with the reply.
    expect send("archive", "subscribe valve latest\n") == "ok\n"
    for (display, ending) in [("unreserved", "latest"), ("reserved", "5 latest")] {
      stream = write_bytes(display, "subscribe valve latest {ending}\n", 200ms).bytes()
      expect stream == concat(["ok\n", kept])
    }

    wait(1s)
    expect ["archive", "unreserved", "reserved"].all(name => receive(name).is_empty())
  })
}

test "with `latest`, a new subscriber starts from the kept message, and without it gets nothing" {
  with_server(radio: 100, () => {
    expect send("rig", "declare valve 8 1000\n") == "ok\n"
    expect publish("rig", "open") == "ok 0\n"

    wait_for_tick(20)
    expect send("archive", "subscribe valve radio\n") == "ok\n"
    expect send("display", "subscribe valve radio 5 latest\n") == "ok\n"
    expect receive("display").is_empty()
    wait_for_tick(21)
    expect receive("display") == frame(sequence: 0, tick: 0, "open")
    wait(10s)
    expect receive("display").is_empty() and receive("archive").is_empty()
  })
}

test "while nothing is kept, `latest` makes no difference" {
  with_server(radio: 100, () => {
    expect send("rig", "declare strain 488 10\n") == "ok\n"
    expect send("display", "subscribe strain radio 4 latest\n") == "refused too_tight 5\n"
    expect send("display", "subscribe strain radio 5 latest\n") == "ok\n"
    wait(10s)
    expect receive("display").is_empty()

    first = publish_frame("rig", sequence: 0, 488)
    wait(20s)
    expect receive("display") == first
  })
}

test "an unreserved subscriber is sent the kept message a tick's worth at a time" {
  with_server(radio: 100, () => {
    expect send("rig", "declare map 238 1000\n") == "ok\n"
    whole = publish_frame("rig", sequence: 0, 238)

    wait_for_tick(20)
    expect send("display", "subscribe map radio latest\n") == "ok\n"
    for part in [whole[..100], whole[100..200], whole[200..], whole[..0]] {
      next_tick()
      expect receive("display") == part
    }
  })
}

test "a refused message doesn't replace the kept one, and the next that's accepted follows it" {
  with_server(radio: 100, () => {
    expect send("rig", "declare valve 8 10\n") == "ok\n"
    expect publish("rig", "a") == "ok 0\n"
    wait_for_tick(10)
    expect publish("rig", "b") == "ok 10\n"
    wait_for_tick(11)
    expect publish("rig", "c") == "refused too_soon 20\n"
    expect publish("rig", "123456789") == "refused too_large\n"

    wait_for_tick(12)
    expect send("display", "subscribe valve radio 5 latest\n") == "ok\n"
    wait_for_tick(20)
    expect publish("rig", "d") == "ok 20\n"
    wait(10s)
    expect receive("display")
      == frame(sequence: 1, tick: 10, "b") + frame(sequence: 2, tick: 20, "d")
  })
}

test "a kept message outlasts its publisher, but not its topic" {
  with_server(radio: 100, () => {
    expect send("rig", "declare valve 8 1000\n") == "ok\n"
    expect send("archive", "subscribe valve radio\n") == "ok\n"
    expect publish("rig", "open") == "ok 0\n"
    close("rig")
    wait(100ms)
    if each(false, true) {
      expect send("spare", "declare valve 8 1000\n") == "ok\n"
      close("spare")
    }

    expect send("display", "subscribe valve radio 5 latest\n") == "ok\n"
    next_tick()
    expect receive("display") == frame(sequence: 0, tick: 0, "open")

    close("archive")
    close("display")
    wait(100ms)
    expect send("rig", "declare valve 8 1000\n") == "ok\n"
    expect send("display", "subscribe valve radio 5 latest\n") == "ok\n"
    wait(10s)
    expect receive("display").is_empty()
  })
}

test "a topic that may be over 1,024 bytes keeps nothing, however small its messages are" {
  with_server(radio: 100, () => {
    for (topic, largest) in [("page", 1024), ("log", 1025)] {
      expect send(topic, "declare {topic} {largest} 1000\n") == "ok\n"
      expect publish(topic, "hi") == "ok 0\n"
    }

    expect send("display", "subscribe page radio latest\n") == "ok\n"
    expect send("archive", "subscribe log radio latest\n") == "ok\n"
    wait(10s)
    expect receive("display") == frame(sequence: 0, tick: 0, "hi") and receive("archive").is_empty()
  })
}

test "a deadline has to fit the kept message and a burst straight after it" {
  with_server(radio: 100, () => {
    expect send("rig", "declare shock 88 10 30\n") == "ok\n"
    expect publish("rig", "") == "ok 0\n"
    expect send("display", "subscribe shock radio 4 latest\n") == "refused too_tight 5\n"

    // The offer is still good once a larger message is kept.
    kept = publish_frame("rig", sequence: 1, 88)
    wait_for_tick(50)
    expect send("display", "subscribe shock radio 5 latest\n") == "ok\n"
    expect publish_burst("rig", 4, 88) == "ok 50\n".repeat(4)

    wait_for_tick(55)
    burst = List.filled_by(4, at => frame(u32(2 + at), tick: 50, "x".repeat(88))).join([])
    expect receive("display") == kept + burst
  })
}

test "an offer that's made before the first message doesn't allow for a kept one" {
  with_server(radio: 100, () => {
    expect send("rig", "declare strain 488 10\n") == "ok\n"
    expect send("display", "subscribe strain radio 4 latest\n") == "refused too_tight 5\n"
    _ = publish_frame("rig", sequence: 0, 488)

    // The next message may now come at any moment, and both can't leave in five ticks.
    wait_for_tick(10)
    expect send("display", "subscribe strain radio 5 latest\n") == "refused too_tight 10\n"
    expect send("display", "subscribe strain radio 10 latest\n") == "ok\n"
  })
}

test "subscribers that race a message each start from the last one before them, and miss none" {
  with_server(radio: 100, () => {
    expect send("rig", "declare valve 8 1 1\n") == "ok\n"
    expect publish("rig", "shut") == "ok 0\n"

    wait_for_tick(1)
    requests = ["subscribe valve radio 5 latest\n", "subscribe valve radio latest\n"]
    replies = simulate(only: [], () => tasks.map_index(3, i => {
      if i == 2 { publish("rig", "open") } else { send("display-{i}", requests[i]) }
    }))

    expect replies == ["ok\n", "ok\n", "ok 1\n"]

    wait_for_tick(2)
    expect publish("rig", "half") == "ok 2\n"
    wait_for_tick(3)
    rest = frame(sequence: 1, tick: 1, "open") + frame(sequence: 2, tick: 2, "half")
    for i in 0..2 {
      expect [rest, frame(sequence: 0, tick: 0, "shut") + rest].has(receive("display-{i}"))
    }
  })
}
