// What the scripts share: starting the built broker, whose path is in PROGRAM, and being its
// client.
import exec
import net
import tasks
import unix { SignalKind }

pub const header_size = 12
pub const largest = 65_536

pub fn read_bytes(connection: net.Conn, size: Size) -> List<u8> {
  var bytes = List<u8>()
  while bytes.size < size {
    bytes.extend(tasks.limit_waits(30s, () => connection.next()) else panic("the broker hung up"))
  }

  bytes
}

pub fn ask(connection: net.Conn, request: [u8]) -> Text {
  connection.add(request)
  var reply = List<u8>()
  while not reply.ends_with("\n") { reply.extend(read_bytes(connection, 1)) }
  reply.utf8_lossy().trim()
}

pub fn open(port: net.Port, command: Str) -> net.Conn {
  connection = net.connect("127.0.0.1", port)
  reply = ask(connection, "{command}\n")
  if reply != "ok" { panic("`{command}` got `{reply}`") }
  connection
}

pub fn wait_for_next_tick(connection: net.Conn) {
  before = ask(connection, "clock\n")
  while ask(connection, "clock\n") == before {}
}

// On a busy machine the broker misses ticks, so the time alone doesn't keep a publisher to its
// pace.
pub fn wait_until_tick(connection: net.Conn, tick: Int) {
  while tick_of(ask(connection, "clock\n").cut_last(' ').0) < tick {}
}

pub fn try_publish(connection: net.Conn, payload: [u8]) -> Text {
  ask(connection, concat(["publish {payload.size}\n", payload, "\n"]))
}

pub fn tick_of(reply: Str) -> Int {
  reply.strip_prefix("ok ")?.to_int() else panic("a message got `{reply}`")
}

// Returns the tick in which the message was accepted.
pub fn publish(connection: net.Conn, payload: [u8]) -> Int {
  tick_of(try_publish(connection, payload))
}

pub fn frame(sequence: Int, tick: Int, payload: [u8]) -> List<u8> {
  concat([u32(payload.size).be_bytes(), u32(sequence).be_bytes(), u32(tick).be_bytes(), payload])
}

pub fn check_frames(connection: net.Conn, ticks: [Int], payload: [u8]) {
  var expected = List<u8>()
  for sequence, tick in ticks { expected.extend(frame(sequence, tick, payload)) }

  if read_bytes(connection, expected.size) != expected { panic("a frame was damaged") }
}

pub fn check_first_frame(connection: net.Conn, tick: Int, payload: [u8]) {
  check_frames(connection, [tick], payload)
}

// This doesn't wait for the broker to listen.
pub fn launch_broker(port: net.Port, memory: Str, links: Str) -> exec.Child {
  program = Env.get("PROGRAM") else panic("PROGRAM isn't set")
  arguments: List<Text> = "--listen 127.0.0.1:{port} {links}".words().map(word => copy word)
  :started(server) = exec.start(exec.any_program(program, arguments), exec.Start {
    output: :pipe,
    error: :inherit,
    env: [exec.Variable { name: "STET_MEMORY", value: memory }],
  }) else panic("the broker didn't start")

  server
}

pub fn start_broker(port: net.Port, memory: Str, links: Str) -> exec.Child {
  server = launch_broker(port, memory, links)
  if Exec.stream(server, :output)?.next() is none { panic("the broker didn't start") }
  server
}

pub fn send_signal(server: exec.Child, signal: SignalKind) {
  if Exec.signal(server, signal, false) is not :done { panic("the broker has gone") }
}

pub fn stop_broker(server: exec.Child, limit: Duration, signal: SignalKind = :term) {
  if exec.stop(server, signal, limit) is not :exited(0) { panic("the broker didn't stop cleanly") }
}

pub fn with_broker<E>(
  port: net.Port,
  memory: Str,
  links: Str = "--link radio=100 --link cable=1000000",
  run_checks: fn() fails E,
) {
  server = start_broker(port, memory, links)
  run_checks()
  stop_broker(server, 10s)
}
