// Publishers that keep being refused, and have to wait for a turn.
import runtime
import tasks
import server/scenarios { checkpoint, wait, write_bytes_until }
import ./helpers { frame, next_tick, publish, receive, send, shut_down, wait_for_tick, with_server }

with scenarios

// Writes `count` messages in one go, and returns their replies and how long those took.
fn flood(connection: Str, count: Size, payload: Str) -> (Text, Duration) {
  since = checkpoint()
  messages = "publish {payload.size}\n{payload}\n".repeat(count)
  replies = write_bytes_until(connection, messages, 30s, reply => reply.body.count("\n") == count)
  (replies.body, Duration.from_ms(checkpoint().at - since.at))
}

test "a few refusals cost no wait, and many each get their reply, and cost no later message" {
  with_server(radio: 100, () => {
    expect send("rig", "declare strain 8 1000\n") == "ok\n"
    expect send("desk", "subscribe strain radio 1\n") == "ok\n"
    expect send("rig", "publish 1\na\npublish 1\nb\npublish 1\nc\n")
      == "ok 0\n" + "refused too_soon 1000\n".repeat(2)
    expect flood("rig", 50, "x").0 == "refused too_soon 1000\n".repeat(50)

    wait(990s)
    wait_for_tick(1000)
    expect publish("rig", "d") == "ok 1000\n"
    next_tick()
    expect receive("desk") == frame(sequence: 0, tick: 0, "a") + frame(sequence: 1, tick: 1000, "d")
  })
}

// Work takes no time in a scene, so this measures how much of it refused publishers can cause.
test "publishers that keep being refused share 16,000 replies a second, whatever the reason" {
  with_server(tick: 1m, () => {
    count: Size = each(1, 12)
    (payload, reason) = each(("x", "too_soon 1000"), ("xx", "too_large"), ("x", "full"))
    for i in 0..count {
      expect send("rig-{i}", "declare f{i} 1 1000\npublish 0\n\n") == "ok\nok 0\n"
    }

    runtime.simulate_memory_shortage(reason == "full")
    share = 4800 / count
    floods = simulate(only: [], () => tasks.map_index(count, i => flood("rig-{i}", share, payload)))
    expect floods.all(((replies, _)) => replies == "refused {reason}\n".repeat(share))

    // Each has 32 refusals to spare, and a reply is seen 100 ms after it was made.
    expect floods.any(((_, time)) => time >= 100ms + 1s * (4800 - 32 * count) / 16_000 - 10ms)
  })
}

test "a publisher that's waiting for its turn holds up neither the others nor a shutdown" {
  with_server(tick: 10ms, () => {
    expect send("rig", "declare strain 8 1000\n") == "ok\n"
    for i in 0..50 {
      expect send("flooder-{i}", "declare f{i} 0 1000\n") == "ok\n"
    }

    messages = "publish 1\nx\n".repeat(400)
    _ = tasks.map_index(50, i => write_bytes_until("flooder-{i}", messages, 100ms, _ => false))

    // A turn would take 100 ms, and it takes 150 ms to see any reply.
    (replies, time) = flood("rig", 30, "x")
    expect replies.starts_with("ok ") and replies.count("too_soon") == 29 and time < 200ms
    expect shut_down() <= 2600ms
  })
}
