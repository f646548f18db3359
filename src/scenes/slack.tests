// Slack: what a publisher may declare and send, and what its subscribers pay for that.
import runtime
import tasks
import server/scenarios { close, wait, write_bytes }
import ./helpers {
  frame, next_tick, publish, publish_burst, receive, send, wait_for_tick, with_server,
}

with scenarios

test "slack is one number, from 0 to 1,000,000" {
  with_server(radio: 100, () => {
    expect send("a", "declare a 8 1000000 1000000\n") == "ok\n"
    reply = write_bytes("b", "declare b 8 {each("1000000 1000001", "1 -1", "1 1 1")}\n", 200ms)
    expect reply.bytes() == "bad\n" and reply.is_closed()
  })
}

test "a burst over 256 KiB is refused, even if its topic is taken or kept on other terms" {
  with_server(radio: 100, () => {
    expect send("rig", "declare dump 65536 10 30\n") == "refused too_bursty 29\n"
    expect send("rig", "declare dump 65536 10 29\n") == "ok\n"
    expect send("other", "declare dump 65536 10 30\n") == "refused too_bursty 29\n"

    expect send("desk", "subscribe dump radio\n") == "ok\n"
    close("rig")
    wait(100ms)
    expect send("other", "declare dump 65536 10 30\n") == "refused too_bursty 29\n"
    expect send("other", "declare exact 65524 10 40\n") == "refused too_bursty 39\n"
    expect send("other", "declare exact 65524 10 39\n") == "ok\n"
  })
}

test "a tick of slack lets a message come one tick ahead of the pace, and no more" {
  with_server(radio: 100, () => {
    expect send("rig", "declare strain 8 10 1\n") == "ok\n"
    for (tick, reply) in [
      (2, "ok 2"),
      (10, "refused too_soon 11"),
      (11, "ok 11"),
      (20, "refused too_soon 21"),
      (23, "ok 23"),
      (32, "ok 32"),
    ] {
      wait_for_tick(tick)
      expect publish("rig", "12345678") == "{reply}\n"
    }
  })
}

test "slack lets a burst through in one tick, and silence never earns more than one" {
  with_server(radio: 100, () => {
    expect send("rig", "declare shock 88 10 30\n") == "ok\n"
    expect publish_burst("rig", 5, 88) == "ok 0\n".repeat(4) + "refused too_soon 10\n"
    wait_for_tick(10)
    expect publish_burst("rig", 2, 88) == "ok 10\nrefused too_soon 20\n"
    wait_for_tick(200)
    expect publish_burst("rig", 5, 88) == "ok 200\n".repeat(4) + "refused too_soon 210\n"
  })
}

test "a message that's too large, or finds no memory, uses up none of a burst" {
  with_server(() => {
    expect send("rig", "declare shock 8 10 10\n") == "ok\n"
    expect publish_burst("rig", 2, 9) == "refused too_large\n".repeat(2)
    runtime.simulate_memory_shortage(true)
    expect publish_burst("rig", 2, 8) == "refused full\n".repeat(2)
    runtime.simulate_memory_shortage(false)
    expect publish_burst("rig", 3, 8) == "ok 0\nok 0\nrefused too_soon 10\n"
  })
}

test "reconnecting changes neither a topic's slack nor its mark" {
  with_server(radio: 100, () => {
    expect send("rig", "declare shock 88 10 30\n") == "ok\n"
    expect send("desk", "subscribe shock radio 4\n") == "ok\n"
    expect publish_burst("rig", 4, 88) == "ok 0\n".repeat(4)
    close("rig")
    wait(100ms)
    expect send("rig", "declare shock 88 10\n") == "refused mismatch 88 10 30\n"
    expect send("rig", "declare shock 88 10 30\n") == "ok\n"
    expect publish_burst("rig", 1, 88) == "refused too_soon 10\n"
  })
}

test "a topic that's kept with no slack is only matched by none" {
  with_server(radio: 100, () => {
    expect send("rig", "declare strain 8 10\n") == "ok\n"
    expect send("desk", "subscribe strain radio 1\n") == "ok\n"
    close("rig")
    wait(100ms)
    expect send("rig", "declare strain 8 10 1\n") == "refused mismatch 8 10\n"
    expect send("rig", "declare strain 8 10 0\n") == "ok\n"
  })
}

test "a deadline has to fit a whole burst, which leaves in order" {
  with_server(radio: 100, () => {
    expect send("rig", "declare shock 88 10 30\n") == "ok\n"
    expect send("desk", "subscribe shock radio 3\n") == "refused too_tight 4\n"
    expect send("desk", "subscribe shock radio {each("4", "")}\n") == "ok\n"

    wait_for_tick(1)
    expect publish_burst("rig", 4, 88) == "ok 1\n".repeat(4)
    for sequence in 0..4 {
      next_tick()
      expect receive("desk") == frame(u32(sequence), tick: 1, "x".repeat(88))
    }
  })
}

test "another topic's deadline has to allow for a burst that hasn't come yet" {
  with_server(radio: 100, () => {
    expect send("rig", "declare shock 88 10 30\n") == "ok\n"
    expect send("desk", "subscribe shock radio 4\n") == "ok\n"
    expect send("gauge", "declare strain 38 10\n") == "ok\n"
    expect send("chart", "subscribe strain radio 1\n") == "refused too_tight 5\n"
    expect send("chart", "subscribe strain radio 5\n") == "ok\n"

    wait_for_tick(1)
    expect publish_burst("gauge", 1, 38) == "ok 1\n"
    expect publish_burst("rig", 4, 88) == "ok 1\n".repeat(4)
    for sequence in 0..4 {
      next_tick()
      expect receive("desk") == frame(u32(sequence), tick: 1, "x".repeat(88))
      expect receive("chart").is_empty()
    }

    next_tick()
    expect receive("chart") == frame(sequence: 0, tick: 1, "x".repeat(38))
  })
}

test "a little slack costs little, and none makes room for a pace that's too fast" {
  with_server(radio: 100, () => {
    expect send("rig", "declare wave 988 20 1\n") == "ok\n"
    expect send("other", "declare flood 988 9 30\n") == "ok\n"
    expect send("desk", "subscribe flood radio 1000\n") == "refused no_room\n"
    expect send("desk", "subscribe wave radio 11\n") == "ok\n"
  })
}

test "publishers that use all their slack at once each have their burst leave in time" {
  with_server(radio: 100, () => {
    for i in 0..3 {
      expect send("rig-{i}", "declare shock-{i} 38 1000 3000\n") == "ok\n"
      expect send("desk-{i}", "subscribe shock-{i} radio {[2, 5, 7][i]}\n") == "ok\n"
    }

    wait_for_tick(1)
    replies = simulate(only: [], () => tasks.map_index(3, i => publish_burst("rig-{i}", 5, 38)))
    expect replies.all(reply => reply == "ok 1\n".repeat(4) + "refused too_soon 1001\n")
    for i in 0..3 {
      wait_for_tick(1 + 2 * (i + 1))
      expect receive("desk-{i}")
        == List.filled_by(4, sequence => frame(u32(sequence), tick: 1, "x".repeat(38))).join([])
    }
  })
}
