// Checks the built broker on real sockets and a real clock, at its largest sizes. This runs in an
// empty folder, with the program's path in PROGRAM and a free port in PORT.
import exec
import net
import settings
import tasks
import ./client {
  Topic, header_size, largest, ask, check_answers_clock, check_first_frame, check_frames, connect,
  filler, frame, launch_broker, messages, open, open_many, pattern, publish, publish_burst,
  read_accepted_ticks, read_bytes, send_signal, start_broker, stop_broker, try_publish,
  wait_for_next_tick, with_broker,
}

fn check_fullest_link(port: net.Port) {
  camera = open(port, "declare video {largest} 1000")
  desks = open_many(port, 1000, _ => "subscribe video cable 66")

  extra = connect(port)
  if ask(extra, "subscribe video cable 1000\n") != "refused full" { panic("too many lanes") }

  payload = pattern(largest)
  tick = publish(camera, payload)
  for desk in desks { check_first_frame(desk, tick, payload) }
}

fn check_narrow_link_is_paced(port: net.Port) {
  logger = open(port, "declare log {largest} 1")
  archive = open(port, "subscribe log radio")

  // At 100 bytes a tick this takes 51 ticks, so there are 50 waits of 10 ms between them.
  payload = filler(5100 - header_size)
  start = Clock.monotonic()
  check_first_frame(archive, publish(logger, payload), payload)
  if Clock.monotonic() - start < 490ms { panic("the link ran faster than its capacity") }
}

// Each archive has its own copy of its backlog, and at 256 KiB each they'd need all of 64 MiB.
fn check_backlogs_fit_in_memory(port: net.Port) {
  rig = open(port, "declare strain 8 1000")
  desk = open(port, "subscribe strain radio 1")
  logger = open(port, "declare log {largest} 1")
  _archives = open_many(port, 256, _ => "subscribe log radio")

  page = filler(largest)
  for _ in 0..6 {
    _ = publish(logger, page)
    wait_for_next_tick(logger)
  }

  check_first_frame(desk, publish(rig, "17.25"), "17.25")
}

// There's memory for each camera's copies, but not if the earlier ones' are still held.
fn check_sent_backlogs_are_freed(port: net.Port) {
  picture = filler(largest)
  var cameras = List<Topic>()
  for number in 0..16 {
    var camera = Topic.open(port, "video-{number}", "{largest} 1", 60, "cable")
    camera.accepted_at.push(publish(camera.publisher, picture))
    camera.check_readers(picture)
    cameras.push(camera)
  }
}

// The archives read nothing, so their frames end up in outputs and in blocked writes.
fn check_stalled_archives_give_way(port: net.Port) {
  rig = open(port, "declare strain 8 1")
  desk = open(port, "subscribe strain cable 1")
  logger = open(port, "declare log {largest} 1")
  var archives = open_many(port, 200, _ => "subscribe log cable")

  page = filler(largest)
  var accepted_at = List<Int>()
  for _ in 0..200 {
    _ = publish(logger, page)
    accepted_at.push(publish(rig, "17.25"))
    wait_for_next_tick(rig)
  }

  check_frames(desk, accepted_at, "17.25")

  // Once they've left, their memory is another's to use.
  archives.clear()
  newcomer = open(port, "subscribe log cable")
  for _ in 0..500 {
    _ = publish(logger, page)
    wait_for_next_tick(rig)
    if not read_arrived(newcomer).is_empty() { return }
  }

  panic("no unreserved message was sent once there was memory")
}

// Nobody reads until the end, nor falls far enough behind to be cut off. Each message's copies
// would fit by themselves, but not all of them together.
fn check_accepted_messages_fit_in_memory(port: net.Port) {
  interval = 35
  var cameras = List.filled_by(5, number => {
    Topic.open(port, "video-{number}", "{largest} {interval}", 100, "cable 1000")
  })

  picture = filler(largest)
  for _ in 0..10 {  // TCP holds about the first six.
    for edit camera in cameras {
      if try_publish(camera.publisher, picture) is some(tick) { camera.accepted_at.push(tick) }
    }

    for _ in 0..interval { wait_for_next_tick(cameras[0].publisher) }
  }

  if cameras[0].accepted_at.is_empty() { panic("a message that fitted was refused") }
  for camera in cameras { camera.check_readers(picture) }
}

// All that has arrived on a connection, which has to be still open.
fn read_arrived(connection: net.Conn) -> List<u8> {
  var bytes = List<u8>()
  loop {
    :ok(size) = Net.read_some(connection, edit bytes, largest) else panic("the broker hung up")
    if size == 0 { return bytes }
  }
}

// The stream may skip messages and stop anywhere, but what it has is unbroken and in order.
fn check_some_frames(stream: [u8], ticks: [Int], payload: [u8]) {
  var rest = stream
  for sequence, tick in ticks {
    whole = frame(sequence, tick, payload)
    if whole.starts_with(rest) { return }
    if rest.starts_with(whole) { rest = rest[whole.size..] }
  }

  panic("a frame was damaged, repeated or out of order")
}

fn check_logs_give_way(port: net.Port) {
  rig = open(port, "declare strain 8 1")
  desk = open(port, "subscribe strain radio 1")
  var logs = List.filled_by(300, number => Topic.open(port, "log{number}", "4096 1", 1, "radio"))
  pages = List.filled_by(300, number => number.zero_pad(4).repeat(1024).into_bytes())

  var accepted_at = List<Int>()
  for _ in 0..150 {
    accepted_at.push(publish(rig, "17.25"))
    for at, edit log in logs { log.accepted_at.push(publish(log.publisher, pages[at])) }

    wait_for_next_tick(rig)
  }

  check_frames(desk, accepted_at, "17.25")
  for at, log in logs {
    check_some_frames(read_arrived(log.readers[0]), log.accepted_at, pages[at])
  }
}

fn check_one_topic_with_both_kinds(port: net.Port) {
  rig = open(port, "declare wave 4096 1")
  desk = open(port, "subscribe wave cable 1")
  archives = open_many(port, 400, _ => "subscribe wave radio")

  wave = filler(4096)
  var accepted_at = List<Int>()
  for sequence in 0..150 {
    tick = publish(rig, wave)
    accepted_at.push(tick)
    expected = frame(sequence, tick, wave)
    if read_bytes(desk, expected.size) != expected { panic("a frame was damaged") }
  }

  for archive in archives { check_some_frames(read_arrived(archive), accepted_at, wave) }
}

// The longest burst is 21,845 empty messages, and each takes more memory in a queue than its frame.
fn check_longest_burst(port: net.Port, desk_count: Size, fits: Bool) {
  rig = open(port, "declare ping 0 45 {21_845 * 45 - 1}")
  desks = open_many(port, desk_count, _ => "subscribe ping cable 1000000")

  var accepted_at = List<Int>()
  for _ in 0..5 { accepted_at.append(publish_burst(rig, 21_845 / 5, [])) }
  if accepted_at.size < 500 or (accepted_at.size == 21_845) != fits {
    panic("{accepted_at.size} messages were accepted")
  }

  for desk in desks { check_frames(desk, accepted_at, []) }

  // The queues have given their memory back, so there's room for these copies.
  var cameras = List.filled_by(2, number => {
    Topic.open(port, "video-{number}", "{largest} 1000", 200, "cable 1000000")
  })

  wait_for_next_tick(cameras[0].publisher)
  picture = filler(largest)
  for edit camera in cameras { camera.accepted_at.push(publish(camera.publisher, picture)) }
  for camera in cameras { camera.check_readers(picture) }
}

// Nobody reads until the end, nor falls far enough behind to be cut off.
fn check_large_bursts_fit_in_memory(port: net.Port) {
  var cameras = List.filled_by(4, number => {
    Topic.open(port, "video-{number}", "50000 25 124", 100, "cable 1000")
  })

  picture = filler(50_000)
  for edit camera in cameras {
    camera.accepted_at = publish_burst(camera.publisher, 5, picture)
  }

  if cameras[0].accepted_at.size < 3 { panic("a message that fitted was refused") }

  for _ in 0..100 { wait_for_next_tick(cameras[0].publisher) }
  for camera in cameras { camera.check_readers(picture) }
}

// There's memory to read all of the cameras' messages at once, until bursts have taken it.
fn check_bursts_cost_no_publisher_its_connection(port: net.Port) {
  cameras = open_many(port, 400, number => "declare video-{number} {largest} 1")
  pings = List.filled_by(30, number => {
    Topic.open(port, "ping-{number}", "0 45 {21_845 * 45 - 1}", 1, "radio 1000000")
  })

  accepted = pings.map(ping => publish_burst(ping.publisher, 21_845, []).size)
  if accepted.sum() == 30 * 21_845 { panic("the bursts didn't fill the memory") }

  message = messages(1, filler(largest))
  for camera in cameras { camera.add(message[..message.size - 2]) }
  for camera in cameras {
    camera.add(message[message.size - 2..])
    _ = read_accepted_ticks(camera, 1)
  }
}

// The links are wide, so whole bursts are written at once, to screens that soon stop taking them.
fn check_bursts_cost_no_paused_subscriber_its_connection(port: net.Port) {
  var cameras = List.filled_by(400, number => {
    Topic.open(port, "video-{number}", "65524 1 3", 1, "cable-{number % 40} 1000")
  })

  picture = filler(65_524)
  for _ in 0..2 {  // TCP holds about the first six.
    for edit camera in cameras {
      camera.accepted_at.append(publish_burst(camera.publisher, 4, picture))
    }

    for _ in 0..4 { wait_for_next_tick(cameras[0].publisher) }
  }

  _ = tasks.sleep(3s)
  for camera in cameras { camera.check_readers(picture) }
}

// A kept message may arrive in the same read as the `ok`, so these connections can't use `ask`.
fn open_all_with_kept(port: net.Port, command: Str, kept: [u8]) -> List<net.Conn> {
  connections = List.filled_by(1000, _ => connect(port))
  for connection in connections { connection.add("{command}\n") }

  expected = concat(["ok\n", kept])
  for connection in connections {
    if read_bytes(connection, expected.size) != expected { panic("a kept message was damaged") }
  }

  connections
}

// The link is full of both kinds of subscriber, and the reserved ones are then sent a long burst.
fn check_kept_message_on_the_fullest_link(port: net.Port) {
  rig = open(port, "declare page 1024 1000 {253 * 1000 - 1}")
  page = pattern(1024)
  kept = frame(0, publish(rig, page), page)
  displays = open_all_with_kept(port, "subscribe page cable 1000 latest", kept)
  _ = open_all_with_kept(port, "subscribe page cable latest", kept)

  accepted_at = publish_burst(rig, 252, page)
  if accepted_at.size != 252 { panic("a message that fitted was refused") }

  var burst = List<u8>()
  for at, tick in accepted_at { burst.extend(frame(1 + at, tick, page)) }
  for display in displays {
    if read_bytes(display, burst.size) != burst { panic("a frame was damaged") }
  }
}

// Only a real socket can tell a clean end from a reset.
fn check_shutdown_sends_everything(port: net.Port) {
  server = start_broker(port, memory: "1G", links: "--link radio=20")
  rig = open(port, "declare dump 7988 400")
  desk = open(port, "subscribe dump radio 400")

  dump = filler(7988)
  start = Clock.monotonic()
  tick = publish(rig, dump)
  stop_broker(server, 30s)
  if Clock.monotonic() - start < 3990ms { panic("the link ran faster than its capacity") }

  check_first_frame(desk, tick, dump)
  if desk.next() is not none { panic("a stream went on after its last frame") }
}

// The frames leave just before their two seconds are up, and are more than the archive's system
// takes unread. Left to itself, the listener would wait two seconds more for that.
fn check_unread_bytes_dont_hold_up_a_shutdown(port: net.Port) {
  server = start_broker(port, memory: "1G", links: "--link radio=1100")
  logger = open(port, "declare log {largest} 1")
  archive = open(port, "subscribe log radio")
  page = filler(largest)
  var accepted_at = List<Int>()
  for _ in 0..3 {
    accepted_at.push(publish(logger, page))
    wait_for_next_tick(logger)
  }

  stop_broker(server, 3s)
  check_some_frames(read_bytes(archive, header_size + largest), accepted_at, page)
}

fn check_interrupt_sends_everything(port: net.Port) {
  server = start_broker(port, memory: "1G", links: "--link radio=20")
  rig = open(port, "declare dump 1988 100")
  desk = open(port, "subscribe dump radio 100")

  dump = filler(1988)
  tick = publish(rig, dump)
  stop_broker(server, 30s, signal: :int)
  check_first_frame(desk, tick, dump)
  if desk.next() is not none { panic("a stream went on after its last frame") }
}

// The message would take ten seconds to leave.
fn check_interrupt_cuts_a_shutdown_short(port: net.Port) {
  server = start_broker(port, memory: "1G", links: "--link radio=20")
  rig = open(port, "declare dump 19988 1000")
  desk = open(port, "subscribe dump radio 1000")
  _ = publish(rig, filler(19_988))

  send_signal(server, :term)
  if has_ended_within(server, 1500ms) { panic("a shutdown didn't wait for a reserved message") }
  send_signal(server, :int)
  if not has_ended_within(server, 1s) { panic("SIGINT didn't cut a shutdown short") }

  var stream = List<u8>()
  while Net.read(desk, edit stream, largest) is :ok(size) and size > 0 {}
  if stream.size >= 20_000 { panic("the link ran faster than its capacity") }
}

fn has_ended_within(server: exec.Child, time: Duration) -> Bool {
  tasks.limit_waits(time, () => exec.wait_for_end(server)) is :exited(_) | :killed(_)
}

fn check_port_is_not_shared(port: net.Port) {
  second = launch_broker(port, memory: "1G", links: "--link radio=100")
  if Exec.stream(second, :output)?.next() is not none { panic("a second broker is listening") }
  if exec.wait_for_end(second) is not :exited(1) { panic("a second broker didn't exit with 1") }

  check_answers_clock(connect(port))
}

fn main() {
  port = settings.port("PORT") else panic("PORT isn't set")
  with_broker(port, memory: "1G", () => {
    check_fullest_link(port)
    check_narrow_link_is_paced(port)
  })

  with_broker(port, memory: "64M", () => check_backlogs_fit_in_memory(port))
  with_broker(port, memory: "64M", () => check_stalled_archives_give_way(port))
  with_broker(port, memory: "96M", () => check_sent_backlogs_are_freed(port))
  with_broker(port, memory: "64M", () => check_accepted_messages_fit_in_memory(port))
  with_broker(port, memory: "64M", links: "--link radio=100", () => check_logs_give_way(port))
  with_broker(port, memory: "64M", links: "--link radio=100 --link cable=5000", () => {
    check_one_topic_with_both_kinds(port)
  })

  with_broker(port, memory: "1G", () => check_longest_burst(port, desk_count: 100, fits: true))
  with_broker(port, memory: "64M", links: "--link cable=200000", () => {
    check_longest_burst(port, desk_count: 400, fits: false)
  })

  with_broker(port, memory: "64M", () => check_large_bursts_fit_in_memory(port))
  with_broker(port, memory: "64M", () => check_bursts_cost_no_publisher_its_connection(port))
  cables = List.filled_by(40, number => "--link cable-{number}=1000000").join(" ")
  with_broker(port, memory: "64M", links: cables, () => {
    check_bursts_cost_no_paused_subscriber_its_connection(port)
  })

  with_broker(port, memory: "2G", () => check_kept_message_on_the_fullest_link(port))

  check_shutdown_sends_everything(port)
  check_unread_bytes_dont_hold_up_a_shutdown(port)
  check_interrupt_sends_everything(port)
  check_interrupt_cuts_a_shutdown_short(port)
  with_broker(port, memory: "1G", () => check_port_is_not_shared(port))
}
