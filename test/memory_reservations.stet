// Checks that the built broker only accepts reservations and reserved messages that it has the
// memory to serve.
import net
import settings
import tasks
import ./client {
  Topic, largest, ask, check_first_frame, connect, filler, frame, open, open_many, pattern, publish,
  read_bytes, try_publish, wait_for_next_tick, wait_until_tick, with_broker,
}

const links = "--link cable=1000000 --link radio=2000"

// Those that are refused stay connected, and so hold memory too.
data Applicants { accepted: List<net.Conn> = [], refused: List<net.Conn> = [] }

fn apply(port: net.Port, count: Size, command: Str) -> Applicants {
  var applicants = Applicants {}
  for _ in 0..count {
    connection = connect(port)
    match ask(connection, "{command}\n") {
      "ok" => applicants.accepted.push(connection)
      "refused full" => applicants.refused.push(connection)
      reply => panic("`{command}` got `{reply}`")
    }
  }

  applicants
}

fn check_later_reservations_leave_room(port: net.Port, fewest_accepted: Size) {
  camera = open(port, "declare video {largest} 50")
  var screens = apply(port, 701, "subscribe video cable 50")
  if screens.accepted.size < fewest_accepted { panic("a reservation that fitted was refused") }
  if screens.refused.first() is some(late)
      and ask(late, "subscribe video radio 1\n") != "refused full" {
    panic("a deadline was offered that there's no memory for")
  }

  picture = pattern(largest)
  for sequence in 0..5 {
    tick = publish(camera, picture)
    expected = frame(sequence, tick, picture)
    for screen in screens.accepted {
      if read_bytes(screen, expected.size) != expected { panic("a frame was damaged") }
    }

    wait_until_tick(camera, tick + 60)
  }

  screens.accepted.truncate(screens.accepted.size - 100)
  _ = tasks.sleep(200ms)
  _ = open(port, "subscribe video cable 50")
}

fn check_limit_covers_all_links(port: net.Port) {
  camera = open(port, "declare video {largest} 1000")
  screens = open_many(port, 307, number => {
    if number < 200 { "subscribe video a 1000" } else { "subscribe video b 1000" }
  })

  late = connect(port)
  for link in ["a", "b"] {
    if ask(late, "subscribe video {link} 1000\n") != "refused full" {
      panic("a topic has too many reservations")
    }
  }

  if ask(late, "subscribe video b\n") != "ok" { panic("an unreserved subscriber was refused") }

  picture = pattern(largest)
  tick = publish(camera, picture)
  for screen in screens { check_first_frame(screen, tick, picture) }
}

// Publishers that have each held a message, and smaller reservations, take all the room that's
// left.
fn check_fullest_broker_leaves_room(port: net.Port, rig_count: Size) {
  page = filler(1024)
  rigs = open_many(port, rig_count, number => "declare rig{number} 1024 100000 300000")

  for rig in rigs {
    for _ in 0..4 { _ = publish(rig, page) }
  }

  camera = open(port, "declare video {largest} 1000")
  screens = apply(port, 320, "subscribe video cable 1000")
  if screens.accepted.size < 150 { panic("a reservation that fitted was refused") }
  var latecomers = apply(port, 1300 - rig_count, "subscribe rig0 cable 1000000")
  latecomers.refused.clear()

  // The promise is about an idle broker, and a connection keeps its buffer for a second of silence.
  _ = tasks.sleep(1500ms)

  picture = filler(largest)
  tick = publish(camera, picture)
  for screen in screens.accepted { check_first_frame(screen, tick, picture) }
  if latecomers.accepted.any(desk => Net.peek(desk) is not :quiet) { panic("a desk was disturbed") }
}

// Nobody reads until the end, nor falls far enough behind to be cut off. Each message's copies
// would fit by themselves, but not all of them together.
fn check_accepted_messages_fit_in_memory(port: net.Port) {
  interval = 35
  var cameras = List.filled_by(5, number => {
    Topic.open(port, "video-{number}", "{largest} {interval}", 100, "cable 1000")
  })

  picture = filler(largest)
  for _ in 0..10 {  // TCP holds about the first six.
    for edit camera in cameras {
      if try_publish(camera.publisher, picture) is some(tick) { camera.accepted_at.push(tick) }
    }

    for _ in 0..interval { wait_for_next_tick(cameras[0].publisher) }
  }

  if cameras[0].accepted_at.is_empty() { panic("a message that fitted was refused") }
  for camera in cameras { camera.check_readers(picture) }
}

fn main() {
  port = settings.port("PORT") else panic("PORT isn't set")
  with_broker(port, memory: "64M", links, () => check_later_reservations_leave_room(port, 301))
  with_broker(port, memory: "256M", links, () => check_later_reservations_leave_room(port, 701))
  with_broker(port, memory: "64M", links: "--link a=1000000 --link b=1000000", () => {
    check_limit_covers_all_links(port)
  })

  for rig_count in [1, 650, 1300] {
    with_broker(port, memory: "64M", links, () => check_fullest_broker_leaves_room(port, rig_count))
  }

  with_broker(port, memory: "64M", () => check_accepted_messages_fit_in_memory(port))
}
