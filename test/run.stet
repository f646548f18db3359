// Checks the built broker on real sockets and a real clock, at its largest sizes and with real
// signals. This runs in an empty folder, with the program's path in PROGRAM and a free port in
// PORT.
import exec
import net
import settings
import tasks
import ./client {
  header_size, largest, ask, check_answers_clock, check_first_frame, check_some_frames, connect,
  filler, frame, launch_broker, open, open_many, pattern, publish, publish_burst, read_bytes,
  send_signal, start_broker, stop_broker, wait_for_next_tick, with_broker,
}

fn check_fullest_link(port: net.Port) {
  camera = open(port, "declare video {largest} 1000")
  desks = open_many(port, 1000, _ => "subscribe video cable 66")

  extra = connect(port)
  if ask(extra, "subscribe video cable 1000\n") != "refused full" { panic("too many lanes") }

  payload = pattern(largest)
  tick = publish(camera, payload)
  for desk in desks { check_first_frame(desk, tick, payload) }
}

fn check_narrow_link_is_paced(port: net.Port) {
  logger = open(port, "declare log {largest} 1")
  archive = open(port, "subscribe log radio")

  // At 100 bytes a tick this takes 51 ticks, so there are 50 waits of 10 ms between them.
  payload = filler(5100 - header_size)
  start = Clock.monotonic()
  check_first_frame(archive, publish(logger, payload), payload)
  if Clock.monotonic() - start < 490ms { panic("the link ran faster than its capacity") }
}

// A kept message may arrive in the same read as the `ok`, so these connections can't use `ask`.
fn open_all_with_kept(port: net.Port, command: Str, kept: [u8]) -> List<net.Conn> {
  connections = List.filled_by(1000, _ => connect(port))
  for connection in connections { connection.add("{command}\n") }

  expected = concat(["ok\n", kept])
  for connection in connections {
    if read_bytes(connection, expected.size) != expected { panic("a kept message was damaged") }
  }

  connections
}

// The link is full of both kinds of subscriber, and the reserved ones are then sent a long burst.
fn check_kept_message_on_the_fullest_link(port: net.Port) {
  rig = open(port, "declare page 1024 1000 {253 * 1000 - 1}")
  page = pattern(1024)
  kept = frame(0, publish(rig, page), page)
  displays = open_all_with_kept(port, "subscribe page cable 1000 latest", kept)
  _ = open_all_with_kept(port, "subscribe page cable latest", kept)

  accepted_at = publish_burst(rig, 252, page)
  if accepted_at.size != 252 { panic("a message that fitted was refused") }

  var burst = List<u8>()
  for at, tick in accepted_at { burst.extend(frame(1 + at, tick, page)) }
  for display in displays {
    if read_bytes(display, burst.size) != burst { panic("a frame was damaged") }
  }
}

// Only a real socket can tell a clean end from a reset.
fn check_shutdown_sends_everything(port: net.Port) {
  server = start_broker(port, memory: "1G", links: "--link radio=20")
  rig = open(port, "declare dump 7988 400")
  desk = open(port, "subscribe dump radio 400")

  dump = filler(7988)
  start = Clock.monotonic()
  tick = publish(rig, dump)
  stop_broker(server, 30s)
  if Clock.monotonic() - start < 3990ms { panic("the link ran faster than its capacity") }

  check_first_frame(desk, tick, dump)
  if desk.next() is not none { panic("a stream went on after its last frame") }
}

// The frames leave just before their two seconds are up, and are more than the archive's system
// takes unread. Left to itself, the listener would wait two seconds more for that.
fn check_unread_bytes_dont_hold_up_a_shutdown(port: net.Port) {
  server = start_broker(port, memory: "1G", links: "--link radio=1100")
  logger = open(port, "declare log {largest} 1")
  archive = open(port, "subscribe log radio")
  page = filler(largest)
  var accepted_at = List<Int>()
  for _ in 0..3 {
    accepted_at.push(publish(logger, page))
    wait_for_next_tick(logger)
  }

  stop_broker(server, 3s)
  check_some_frames(read_bytes(archive, header_size + largest), accepted_at, page)
}

fn check_interrupt_sends_everything(port: net.Port) {
  server = start_broker(port, memory: "1G", links: "--link radio=20")
  rig = open(port, "declare dump 1988 100")
  desk = open(port, "subscribe dump radio 100")

  dump = filler(1988)
  tick = publish(rig, dump)
  stop_broker(server, 30s, signal: :int)
  check_first_frame(desk, tick, dump)
  if desk.next() is not none { panic("a stream went on after its last frame") }
}

// The message would take ten seconds to leave.
fn check_interrupt_cuts_a_shutdown_short(port: net.Port) {
  server = start_broker(port, memory: "1G", links: "--link radio=20")
  rig = open(port, "declare dump 19988 1000")
  desk = open(port, "subscribe dump radio 1000")
  _ = publish(rig, filler(19_988))

  send_signal(server, :term)
  if has_ended_within(server, 1500ms) { panic("a shutdown didn't wait for a reserved message") }
  send_signal(server, :int)
  if not has_ended_within(server, 1s) { panic("SIGINT didn't cut a shutdown short") }

  var stream = List<u8>()
  while Net.read(desk, edit stream, largest) is :ok(size) and size > 0 {}
  if stream.size >= 20_000 { panic("the link ran faster than its capacity") }
}

fn has_ended_within(server: exec.Child, time: Duration) -> Bool {
  tasks.limit_waits(time, () => exec.wait_for_end(server)) is :exited(_) | :killed(_)
}

fn check_port_is_not_shared(port: net.Port) {
  second = launch_broker(port, memory: "1G", links: "--link radio=100")
  if Exec.stream(second, :output)?.next() is not none { panic("a second broker is listening") }
  if exec.wait_for_end(second) is not :exited(1) { panic("a second broker didn't exit with 1") }

  check_answers_clock(connect(port))
}

fn main() {
  port = settings.port("PORT") else panic("PORT isn't set")
  with_broker(port, memory: "1G", () => {
    check_fullest_link(port)
    check_narrow_link_is_paced(port)
  })

  with_broker(port, memory: "2G", () => check_kept_message_on_the_fullest_link(port))
  check_shutdown_sends_everything(port)
  check_unread_bytes_dont_hold_up_a_shutdown(port)
  check_interrupt_sends_everything(port)
  check_interrupt_cuts_a_shutdown_short(port)
  with_broker(port, memory: "1G", () => check_port_is_not_shared(port))
}
