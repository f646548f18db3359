// These tests run the real main on a simulated network and clock.
import tasks
import server/scenarios { checkpoint, close, send_sigterm, wait, write_bytes }

with scenarios

fn with_server(scenario: fn()) {
  scenarios.run(main, settings: ["--listen", "127.0.0.1:8090"], scenario)
}

// Sends text on the named connection, which stays open, and returns the reply.
fn send(connection: Str, text: Str) -> Text {
  write_bytes(connection, text, 200ms).bytes().utf8_lossy()
}

test "a topic has one publisher, however long it's silent, until it leaves" {
  with_server(() => {
    expect send("first", "declare strain 8 5\n") == "ok\n"
    wait(2m)
    expect send("second", "declare strain 8 5\n") == "refused taken\n"
    close("first")
    wait(100ms)
    expect send("second", "declare strain 16 2\n") == "ok\n"
  })
}

test "of publishers that declare a topic at once, one gets it" {
  with_server(() => {
    replies =
      simulate(only: [], () => tasks.map_index(3, i => send("rig-{i}", "declare strain 8 5\n")))
    expect replies.sorted() == ["ok\n", "refused taken\n", "refused taken\n"]
  })
}

test "a bad line closes the connection, and frees its topic" {
  with_server(() => {
    line = each("hello", "declare other 8 5", "x".repeat(300))
    reply = write_bytes("first", "declare strain 8 5\n{line}\n", 200ms)
    expect reply.bytes() == "ok\nbad\n" and reply.is_closed()
    expect send("second", "declare strain 8 5\n") == "ok\n"
  })
}

test "a shutdown doesn't wait for an idle client" {
  with_server(() => {
    expect send("rig", "declare strain 8 5\n") == "ok\n"
    since = checkpoint()
    send_sigterm()
    expect since.exit_codes() == [0]
    expect checkpoint().at - since.at < 1000
  })
}
