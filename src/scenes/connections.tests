// What a connection may send, and when it's closed.
import server/scenarios { wait, write_bytes }
import ./helpers { frame, is_closed, receive, send, tick_of, with_server }

with scenarios

test "lines may end in CR LF, and a payload is never taken for a command or for HTTP" {
  with_server(tick: 10ms, radio: 100, () => {
    expect send("rig", "declare note 32 1\r\n") == "ok\n"
    expect send("desk", "subscribe note radio 1\r\n") == "ok\n"

    payload = "GET / HTTP/1.1\r\nclock\r\n"
    reply = send("rig", "publish 23\r\n{payload}\r\n")
    tick = tick_of(reply)
    expect reply == "ok {tick}\n" and receive("rig").is_empty()

    stream = receive("desk")
    expect stream.size == 35 and stream == frame(sequence: 0, tick, payload)
  })
}

test "a first line that looks like HTTP closes the connection with no reply" {
  with_server(tick: 10ms, radio: 100, () => {
    (line, expected) = each(("GET / HTTP/1.1", ""), ("GET /", "bad\n"))
    reply = write_bytes("browser", "{line}{each("\n", "\r\n")}", 200ms)
    expect reply.bytes() == expected and reply.is_closed()
  })
}

test "a bad line closes the connection, and frees its topic" {
  with_server(() => {
    line = each("hello", "declare other 8 5", "publish 65537", "x".repeat(300))
    reply = write_bytes("first", "declare strain 8 5\n{line}\n", 200ms)
    expect reply.bytes() == "ok\nbad\n" and reply.is_closed()
    expect send("second", "declare strain 8 5\n") == "ok\n"
  })
}

test "publishing with no declaration, or with the wrong size, closes the connection" {
  with_server(() => {
    stranger = write_bytes("stranger", "publish 1\nx\n", 200ms)
    expect stranger.bytes() == "bad\n" and stranger.is_closed()

    rig = write_bytes("rig", "declare strain 4 3\npublish 1\nxy\n", 200ms)
    expect rig.bytes() == "ok\nbad\n" and rig.is_closed()
  })
}

test "a publisher can't also subscribe" {
  with_server(() => {
    reply = write_bytes("rig", "declare strain 8 1\nsubscribe strain radio 1\n", 200ms)
    expect reply.bytes() == "ok\nbad\n" and reply.is_closed()
  })
}

test "a subscriber that sends anything leaves, with no reply in its stream" {
  with_server(() => {
    expect send("rig", "declare strain 8 1\n") == "ok\n"
    expect send("desk", "subscribe strain radio 1\n") == "ok\n"
    reply = write_bytes("desk", "clock\n", 200ms)
    expect reply.bytes().is_empty() and reply.is_closed()
    expect send("next", "subscribe strain radio 1\n") == "ok\n"
  })
}

test "a minute of silence closes a connection that has no role, or is partway through a command" {
  with_server(() => {
    _ = send(
      "client",
      each("clock\n", "declare strain 8 5\npub", "declare strain 8 5\npublish 2\nx"),
    )
    wait(58s)
    expect not is_closed("client")
    wait(4s)
    expect is_closed("client")
  })
}
