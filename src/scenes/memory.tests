// What's refused while memory is short. A scene has no real limit, so the amounts are checked by
// the scripts in test/.
import runtime
import server/scenarios
import ./helpers { frame, next_tick, publish, receive, send, with_server }

with scenarios

test "while memory is short, new messages are refused and use up nothing, and old ones leave" {
  with_server(() => {
    expect send("rig", "declare strain 18 1\n") == "ok\n"
    expect send("desk", "subscribe strain cable {each("1", "")}\n") == "ok\n"
    expect publish("rig", "before") == "ok 0\n"

    runtime.simulate_memory_shortage(true)
    next_tick()
    expect publish("rig", "during") == "refused full\n"
    expect receive("desk") == frame(sequence: 0, tick: 0, "before")

    runtime.simulate_memory_shortage(false)
    expect publish("rig", "after") == "ok 1\n"
    next_tick()
    expect receive("desk") == frame(sequence: 1, tick: 1, "after")
  })
}

test "a large message that begins while memory is short is skipped" {
  with_server(() => {
    expect send("other", "declare shock 8 10 {each(0, 1)}\n") == "ok\n"
    expect send("rig", "declare video 60000 1\n") == "ok\n"
    expect send("desk", "subscribe video cable 1\n") == "ok\n"

    runtime.simulate_memory_shortage(true)
    expect send("rig", "publish 60000\nclock\n") == ""
    runtime.simulate_memory_shortage(false)

    rest = "\n".repeat(60_000 - 6)
    if each(true, false) {
      expect send("rig", "{rest}\npublish 4\nnext\n") == "refused full\nok 0\n"
      next_tick()
      expect receive("desk") == frame(sequence: 0, tick: 0, "next")
    } else {
      expect send("rig", "{rest}too long\n") == "bad\n"
    }
  })
}

test "a small message only needs memory once it has all arrived" {
  with_server(() => {
    expect send("rig", "declare strain 8 1 {each(0, 1)}\n") == "ok\n"
    runtime.simulate_memory_shortage(true)
    expect send("rig", "publish 5\n17") == ""
    runtime.simulate_memory_shortage(false)
    expect send("rig", ".25\n") == "ok 0\n"
  })
}

test "while memory is short, the kept message stays, and only reserved subscribers are sent it" {
  with_server(() => {
    expect send("rig", "declare valve 8 10 10\n") == "ok\n"
    expect publish("rig", "open") == "ok 0\n"

    runtime.simulate_memory_shortage(true)
    expect publish("rig", "shut") == "refused full\n"
    expect send("display", "subscribe valve cable 1 latest\n") == "ok\n"
    expect send("archive", "subscribe valve cable latest\n") == "ok\n"
    next_tick()
    expect receive("display") == frame(sequence: 0, tick: 0, "open")
      and receive("archive").is_empty()
  })
}
