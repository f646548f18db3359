// Declaring a topic, holding its publisher to its terms, and reconnecting.
import tasks
import server/scenarios { close, wait }
import ./helpers { frame, next_tick, publish, receive, send, with_server }

with scenarios

test "a message that breaks its declaration is refused, and uses up no allowance" {
  with_server(() => {
    expect send("rig", "declare strain 4 3\n") == "ok\n"
    expect publish("rig", "12345") == "refused too_large\n"
    expect publish("rig", "1\n34") == "ok 0\n"
    wait(2s)
    expect publish("rig", "") == "refused too_soon 3\n"
    wait(1s)
    expect publish("rig", "") == "ok 3\n"
  })
}

test "a topic has one publisher, however long it's silent, until it leaves" {
  with_server(() => {
    expect send("first", "declare strain 8 5\n") == "ok\n"
    wait(2m)
    expect send("second", "declare strain 8 5\n") == "refused taken\n"
    close("first")
    wait(100ms)
    expect send("second", "declare strain 16 2\n") == "ok\n"
  })
}

test "of publishers that declare a topic at once, one gets it" {
  with_server(() => {
    replies =
      simulate(only: [], () => tasks.map_index(3, i => send("rig-{i}", "declare strain 8 5\n")))
    expect replies.sorted() == ["ok\n", "refused taken\n", "refused taken\n"]
  })
}

test "while a topic has subscribers, reconnecting changes neither its terms nor its allowance" {
  with_server(() => {
    expect send("rig", "declare strain 8 100\n") == "ok\n"
    expect send("desk", "subscribe strain {each("radio", "cable")} {each("1", "")}\n") == "ok\n"
    expect publish("rig", "a") == "ok 0\n"
    close("rig")
    wait(100ms)
    expect send("rig", "declare strain 8 1\n") == "refused mismatch 8 100\n"
    expect send("rig", "declare strain 8 100\n") == "ok\n"
    expect publish("rig", "b") == "refused too_soon 100\n"

    close("rig")
    close("desk")
    wait(100ms)
    expect send("rig", "declare strain 8 1\n") == "ok\n"
  })
}

test "a subscriber's sequence numbers go on when its publisher reconnects" {
  with_server(() => {
    expect send("rig", "declare strain 8 1\n") == "ok\n"
    expect send("desk", "subscribe strain radio {each("1", "")}\n") == "ok\n"
    expect publish("rig", "a") == "ok 0\n"
    close("rig")
    next_tick()
    expect send("rig", "declare strain 8 1\n") == "ok\n"
    expect publish("rig", "b") == "ok 1\n"
    next_tick()
    expect receive("desk") == frame(sequence: 0, tick: 0, "a") + frame(sequence: 1, tick: 1, "b")
  })
}
