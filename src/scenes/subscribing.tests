// Who is admitted to a link, what each tick sends them, and subscribers that fall behind.
import tasks
import server/scenarios { close, wait }
import ./helpers { frame, next_tick, publish, read_to_end, receive, send, with_server }

with scenarios

test "a subscription needs a known topic and link" {
  with_server(() => {
    deadline = each("2", "")
    expect send("a", "subscribe strain radio {deadline}\n") == "refused unknown_topic\n"
    expect send("rig", "declare strain 8 2\n") == "ok\n"
    expect send("a", "subscribe strain laser {deadline}\n") == "refused unknown_link\n"
    expect send("a", "subscribe strain radio {deadline}\n") == "ok\n"
  })
}

test "a refused subscriber is offered the tightest deadline that fits, if there is one" {
  with_server(() => {
    expect send("rig", "declare strain 48 10\n") == "ok\n"
    expect send("a", "subscribe strain radio 1\n") == "refused too_tight 3\n"
    expect send("a", "subscribe strain radio 3\n") == "ok\n"
    expect send("b", "subscribe strain radio 3\n") == "refused too_tight 8\n"
    expect send("b", "subscribe strain radio 7\n") == "refused too_tight 8\n"
    expect send("b", "subscribe strain radio 8\n") == "ok\n"
    expect send("c", "subscribe strain radio 1000000\n") == "ok\n"

    // Each takes 6 bytes a tick in the long run, and the link has 20.
    expect send("d", "subscribe strain radio 1\n") == "refused no_room\n"
  })
}

test "of subscribers that want the last room at once, one gets it, until it leaves" {
  with_server(() => {
    expect send("rig", "declare strain 8 1\n") == "ok\n"
    subscribe = "subscribe strain radio 1\n"
    replies = simulate(only: [], () => tasks.map_index(3, i => send("desk-{i}", subscribe)))
    expect replies.sorted() == ["ok\n", "refused no_room\n", "refused no_room\n"]

    close("desk-{replies.find("ok\n") else panic("nobody won")}")
    wait(100ms)
    expect send("late", subscribe) == "ok\n"
  })
}

test "a subscriber gets its own topic's messages, a tick's worth at a time" {
  with_server(() => {
    expect send("rig", "declare strain 18 2\n") == "ok\n"
    expect send("other", "declare heat 18 2\n") == "ok\n"
    expect send("narrow", "subscribe strain radio 2\n") == "ok\n"
    expect send("wide", "subscribe strain cable 1\n") == "ok\n"

    next_tick()
    expect publish("rig", "123456789012345678") == "ok 1\n"
    expect publish("other", "warm") == "ok 1\n"
    expect receive("narrow").is_empty()

    whole = frame(sequence: 0, tick: 1, "123456789012345678")
    next_tick()
    expect receive("narrow") == whole[..20] and receive("wide") == whole
    next_tick()
    expect receive("narrow") == whole[20..] and receive("wide").is_empty()
  })
}

test "a bulky log fills the room that an urgent measurement leaves, even if the log came first" {
  with_server(() => {
    expect send("rig", "declare strain 3 1\n") == "ok\n"
    expect send("logger", "declare log 1000 1\n") == "ok\n"
    expect send("archive", "subscribe log radio\n") == "ok\n"
    expect send("desk", "subscribe strain radio 1\n") == "ok\n"

    next_tick()
    expect publish("logger", "all is well so far") == "ok 1\n"
    expect publish("rig", "123") == "ok 1\n"

    log = frame(sequence: 0, tick: 1, "all is well so far")
    next_tick()
    expect receive("desk") == frame(sequence: 0, tick: 1, "123") and receive("archive") == log[..5]
    next_tick()
    expect receive("archive") == log[5..25]
    next_tick()
    expect receive("archive") == log[25..]
  })
}

test "a subscriber that's briefly behind catches up, and keeps its subscription" {
  with_server(() => {
    expect send("camera", "declare video 60000 1\n") == "ok\n"
    expect send("desk", "subscribe video cable {each("1", "")}\n") == "ok\n"

    picture = "x".repeat(60_000)
    var unread = List<u8>()
    for tick in 1..=6 {
      next_tick()
      expect publish("camera", picture) == "ok {tick}\n"
      unread.extend(frame(u32(tick - 1), u32(tick), picture))
    }

    next_tick()
    expect receive("desk") == unread
    expect publish("camera", "next") == "ok 7\n"
    next_tick()
    expect receive("desk") == frame(sequence: 6, tick: 7, "next")
  })
}

test "a subscriber that stops reading delays nobody, and loses its reservation" {
  with_server(() => {
    expect send("camera", "declare video 60000 1\n") == "ok\n"
    expect send("stalled", "subscribe video cable 1\n") == "ok\n"
    expect send("desk", "subscribe video cable 1\n") == "ok\n"

    picture = "x".repeat(60_000)
    for tick in 1..=10 {
      next_tick()
      if tick > 1 {
        expect receive("desk") == frame(u32(tick - 2), u32(tick - 1), picture)
      }

      expect publish("camera", picture) == "ok {tick}\n"
    }

    // The link has room for 16 of these, and only the desk still holds one.
    for i in 0..15 {
      expect send("extra-{i}", "subscribe video cable 1\n") == "ok\n"
    }

    expect send("extra-15", "subscribe video cable 1\n") == "refused no_room\n"
    expect read_to_end("stalled", 5s).is_closed()
  })
}

test "a subscriber that blocks a write for a minute loses its reservation" {
  with_server(() => {
    expect send("camera", "declare video 60000 1\n") == "ok\n"
    expect send("spare", "declare still 60000 1\n") == "ok\n"
    expect send("stalled", "subscribe video cable 1\n") == "ok\n"
    for i in 0..15 {
      expect send("desk-{i}", "subscribe still cable 1\n") == "ok\n"
    }

    for _ in 0..2 {
      expect publish("camera", "x".repeat(60_000)).starts_with("ok ")
      next_tick()
    }

    wait(58s)
    expect send("late", "subscribe still cable 1\n") == "refused no_room\n"
    wait(4s)
    expect send("late", "subscribe still cable 1\n") == "ok\n"
  })
}
