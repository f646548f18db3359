// These tests run the real main on a simulated network and clock.
import tasks
import server/scenarios { checkpoint, close, send_sigterm, wait, write_bytes }

with scenarios

// A reply takes about 100 ms to be seen, so with ticks of a second, several commands fit in one.
fn with_server(scenario: fn()) {
  scenarios.run(main, settings: ["--listen", "127.0.0.1:8090", "--tick", "1s"], scenario)
}

// Sends text on the named connection, which stays open, and returns the reply.
fn send(connection: Str, text: Str) -> Text {
  write_bytes(connection, text, 200ms).bytes().utf8_lossy()
}

fn publish(connection: Str, payload: Str) -> Text {
  send(connection, "publish {payload.size}\n{payload}\n")
}

test "the clock counts ticks" {
  with_server(() => {
    expect send("a", "clock\n") == "ok 0 1000000\n"
    wait(30s)
    expect send("a", "clock\n") == "ok 30 1000000\n"
  })
}

test "a message that breaks its declaration is refused, and uses up no allowance" {
  with_server(() => {
    expect send("rig", "declare strain 4 3\n") == "ok\n"
    expect publish("rig", "12345") == "refused too_large\n"
    expect publish("rig", "1\n34") == "ok 0\n"
    wait(2s)
    expect publish("rig", "") == "refused too_soon 3\n"
    wait(1s)
    expect publish("rig", "") == "ok 3\n"
  })
}

test "publishing with no declaration, or with the wrong size, closes the connection" {
  with_server(() => {
    stranger = write_bytes("stranger", "publish 1\nx\n", 200ms)
    expect stranger.bytes() == "bad\n" and stranger.is_closed()

    rig = write_bytes("rig", "declare strain 4 3\npublish 1\nxy\n", 200ms)
    expect rig.bytes() == "ok\nbad\n" and rig.is_closed()
  })
}

test "a topic has one publisher, however long it's silent, until it leaves" {
  with_server(() => {
    expect send("first", "declare strain 8 5\n") == "ok\n"
    wait(2m)
    expect send("second", "declare strain 8 5\n") == "refused taken\n"
    close("first")
    wait(100ms)
    expect send("second", "declare strain 16 2\n") == "ok\n"
  })
}

test "of publishers that declare a topic at once, one gets it" {
  with_server(() => {
    replies =
      simulate(only: [], () => tasks.map_index(3, i => send("rig-{i}", "declare strain 8 5\n")))
    expect replies.sorted() == ["ok\n", "refused taken\n", "refused taken\n"]
  })
}

test "a bad line closes the connection, and frees its topic" {
  with_server(() => {
    line = each("hello", "declare other 8 5", "publish 65537", "x".repeat(300))
    reply = write_bytes("first", "declare strain 8 5\n{line}\n", 200ms)
    expect reply.bytes() == "ok\nbad\n" and reply.is_closed()
    expect send("second", "declare strain 8 5\n") == "ok\n"
  })
}

test "a shutdown doesn't wait for an idle client" {
  with_server(() => {
    expect send("rig", "declare strain 8 5\n") == "ok\n"
    since = checkpoint()
    send_sigterm()
    expect since.exit_codes() == [0]
    expect checkpoint().at - since.at < 1000
  })
}
