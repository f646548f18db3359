// What the scripts share: starting the built broker, whose path is in PROGRAM, and being its
// client.
import exec
import net
import tasks
import unix { SignalKind }

pub const header_size = 12
pub const largest = 65_536

pub fn read_bytes(connection: net.Conn, size: Size) -> List<u8> {
  var bytes = List<u8>()
  while bytes.size < size {
    bytes.extend(tasks.limit_waits(30s, () => connection.next()) else panic("the broker hung up"))
  }

  bytes
}

pub fn ask(connection: net.Conn, request: [u8]) -> Text {
  connection.add(request)
  var reply = List<u8>()
  while not reply.ends_with("\n") { reply.extend(read_bytes(connection, 1)) }
  reply.utf8_lossy().trim()
}

pub fn connect(port: net.Port) -> net.Conn { net.connect("127.0.0.1", port) }

// Connects and sends a command, which has to get `ok`.
pub fn open(port: net.Port, command: Str) -> net.Conn {
  connection = connect(port)
  reply = ask(connection, "{command}\n")
  if reply != "ok" { panic("`{command}` got `{reply}`") }
  connection
}

// `command` is given each connection's number.
pub fn open_many(port: net.Port, count: Size, command: fn(Int) -> Text) -> List<net.Conn> {
  List.filled_by(count, number => open(port, command(number)))
}

// Gives each of the topics log0, log1 and so on one subscriber, or none if there's no
// `subscription`.
pub fn subscribe_to_logs(port: net.Port, count: Size, subscription: Str?) -> List<net.Conn> {
  terms = subscription else return []
  open_many(port, count, number => "subscribe log{number} {terms}")
}

pub data Topic { publisher: net.Conn, readers: List<net.Conn>, accepted_at: List<Int> = [] }

// `terms` and `subscription` are what follows the topic's name in each command.
pub fn Topic.open(
  port: net.Port,
  name: Str,
  terms: Str,
  reader_count: Size,
  subscription: Str,
) -> Topic {
  Topic {
    publisher: open(port, "declare {name} {terms}"),
    readers: open_many(port, reader_count, _ => "subscribe {name} {subscription}"),
  }
}

// Every reader has to get each message that was accepted.
pub fn Topic.check_readers(self, payload: [u8]) {
  for reader in @readers { check_frames(reader, @accepted_at, payload) }
}

pub fn wait_for_next_tick(connection: net.Conn) {
  before = ask(connection, "clock\n")
  while ask(connection, "clock\n") == before {}
}

// On a busy machine the broker misses ticks, so the time alone doesn't keep a publisher to its
// pace.
pub fn wait_until_tick(connection: net.Conn, tick: Int) {
  while tick_of(ask(connection, "clock\n").cut_last(' ').0) < tick {}
}

pub fn filler(size: Size) -> List<u8> { List.filled(size, u8('x')) }

// Unlike a filler, this shows if its bytes are moved.
pub fn pattern(size: Size) -> List<u8> { List.filled_by(size, i => u8(i % 251)) }

// The bytes that publish a payload `count` times.
pub fn messages(count: Size, payload: [u8]) -> List<u8> {
  List.filled(count, concat(["publish {payload.size}\n", payload, "\n"])).join([])
}

// Returns the tick in which the message was accepted, or none if there was no memory for it.
pub fn try_publish(connection: net.Conn, payload: [u8]) -> Int? {
  tick_unless_full(ask(connection, messages(1, payload)))
}

fn tick_unless_full(reply: Str) -> Int? {
  if reply == "refused full" { none } else { tick_of(reply) }
}

pub fn tick_of(reply: Str) -> Int {
  reply.strip_prefix("ok ")?.to_int() else panic("a message got `{reply}`")
}

// Returns the tick in which the message was accepted.
pub fn publish(connection: net.Conn, payload: [u8]) -> Int {
  tick_of(ask(connection, messages(1, payload)))
}

// Sends `count` messages without waiting, and then reads their replies.
pub fn publish_burst(connection: net.Conn, count: Size, payload: [u8]) -> List<Int> {
  connection.add(messages(count, payload))
  read_accepted_ticks(connection, count)
}

// Reads `count` replies, and returns the tick of each message that there was memory for. The
// connection has to go on working.
pub fn read_accepted_ticks(publisher: net.Conn, count: Size) -> List<Int> {
  var replies = List<u8>()
  while replies.count(byte => byte == '\n') < count { replies.extend(read_bytes(publisher, 1)) }

  lines = replies.utf8_lossy().lines()
  if lines.size != count { panic("a publisher is out of step") }
  check_answers_clock(publisher)
  lines.filter_map(reply => tick_unless_full(reply))
}

pub fn check_answers_clock(connection: net.Conn) {
  if not ask(connection, "clock\n").starts_with("ok ") { panic("`clock` got the wrong reply") }
}

pub fn frame(sequence: Int, tick: Int, payload: [u8]) -> List<u8> {
  concat([u32(payload.size).be_bytes(), u32(sequence).be_bytes(), u32(tick).be_bytes(), payload])
}

pub fn check_frames(connection: net.Conn, ticks: [Int], payload: [u8]) {
  var expected = List<u8>()
  for sequence, tick in ticks { expected.extend(frame(sequence, tick, payload)) }

  if read_bytes(connection, expected.size) != expected { panic("a frame was damaged") }
}

pub fn check_first_frame(connection: net.Conn, tick: Int, payload: [u8]) {
  check_frames(connection, [tick], payload)
}

// All that has arrived on a connection, which has to be still open.
pub fn read_arrived(connection: net.Conn) -> List<u8> {
  var bytes = List<u8>()
  loop {
    :ok(size) = Net.read_some(connection, edit bytes, largest) else panic("the broker hung up")
    if size == 0 { return bytes }
  }
}

// The stream may skip messages and stop anywhere, but what it has is unbroken and in order.
pub fn check_some_frames(stream: [u8], ticks: [Int], payload: [u8]) {
  var rest = stream
  for sequence, tick in ticks {
    whole = frame(sequence, tick, payload)
    if whole.starts_with(rest) { return }
    if rest.starts_with(whole) { rest = rest[whole.size..] }
  }

  panic("a frame was damaged, repeated or out of order")
}

pub fn check_still_open(connection: net.Conn) {
  if Net.peek(connection) is :broken { panic("a subscriber lost its connection") }
}

// This doesn't wait for the broker to listen.
pub fn launch_broker(port: net.Port, memory: Str, links: Str) -> exec.Child {
  program = Env.get("PROGRAM") else panic("PROGRAM isn't set")
  arguments: List<Text> = "--listen 127.0.0.1:{port} {links}".words().map(word => copy word)
  :started(server) = exec.start(exec.any_program(program, arguments), exec.Start {
    output: :pipe,
    error: :inherit,
    env: [exec.Variable { name: "STET_MEMORY", value: memory }],
  }) else panic("the broker didn't start")

  server
}

pub fn start_broker(port: net.Port, memory: Str, links: Str) -> exec.Child {
  server = launch_broker(port, memory, links)
  if Exec.stream(server, :output)?.next() is none { panic("the broker didn't start") }
  server
}

pub fn send_signal(server: exec.Child, signal: SignalKind) {
  if Exec.signal(server, signal, false) is not :done { panic("the broker has gone") }
}

pub fn stop_broker(server: exec.Child, limit: Duration, signal: SignalKind = :term) {
  if exec.stop(server, signal, limit) is not :exited(0) { panic("the broker didn't stop cleanly") }
}

pub fn with_broker<E>(
  port: net.Port,
  memory: Str,
  links: Str = "--link radio=100 --link cable=1000000",
  run_checks: fn() fails E,
) {
  server = start_broker(port, memory, links)
  run_checks()
  stop_broker(server, 10s)
}
