// Checks that under a small memory limit, unreserved traffic gives way on the built broker.
import net
import settings
import tasks
import ./client {
  Topic, largest, check_first_frame, check_frames, check_some_frames, check_still_open, filler,
  frame, open, open_many, publish, read_arrived, read_bytes, subscribe_to_logs, try_publish,
  wait_for_next_tick, wait_until_tick, with_broker,
}

// Each archive has its own copy of its backlog, and at 256 KiB each they'd need all of 64 MiB.
fn check_backlogs_fit_in_memory(port: net.Port) {
  rig = open(port, "declare strain 8 1000")
  desk = open(port, "subscribe strain radio 1")
  logger = open(port, "declare log {largest} 1")
  _archives = open_many(port, 256, _ => "subscribe log radio")

  page = filler(largest)
  for _ in 0..6 {
    _ = publish(logger, page)
    wait_for_next_tick(logger)
  }

  check_first_frame(desk, publish(rig, "17.25"), "17.25")
}

// There's memory for each camera's copies, but not if the earlier ones' are still held.
fn check_sent_backlogs_are_freed(port: net.Port) {
  picture = filler(largest)
  var cameras = List<Topic>()
  for number in 0..16 {
    var camera = Topic.open(port, "video-{number}", "{largest} 1", 60, "cable")
    camera.accepted_at.push(publish(camera.publisher, picture))
    camera.check_readers(picture)
    cameras.push(camera)
  }
}

// The archives read nothing, so their frames end up in outputs and in blocked writes.
fn check_stalled_archives_give_way(port: net.Port) {
  rig = open(port, "declare strain 8 1")
  desk = open(port, "subscribe strain cable 1")
  logger = open(port, "declare log {largest} 1")
  var archives = open_many(port, 200, _ => "subscribe log cable")

  page = filler(largest)
  var accepted_at = List<Int>()
  for _ in 0..200 {
    _ = publish(logger, page)
    accepted_at.push(publish(rig, "17.25"))
    wait_for_next_tick(rig)
  }

  check_frames(desk, accepted_at, "17.25")

  // Once they've left, their memory is another's to use.
  archives.clear()
  newcomer = open(port, "subscribe log cable")
  for _ in 0..500 {
    _ = publish(logger, page)
    wait_for_next_tick(rig)
    if not read_arrived(newcomer).is_empty() { return }
  }

  panic("no unreserved message was sent once there was memory")
}

fn check_logs_give_way(port: net.Port) {
  rig = open(port, "declare strain 8 1")
  desk = open(port, "subscribe strain radio 1")
  var logs = List.filled_by(300, number => Topic.open(port, "log{number}", "4096 1", 1, "radio"))
  pages = List.filled_by(300, number => number.zero_pad(4).repeat(1024).into_bytes())

  var accepted_at = List<Int>()
  for _ in 0..150 {
    accepted_at.push(publish(rig, "17.25"))
    for at, edit log in logs { log.accepted_at.push(publish(log.publisher, pages[at])) }

    wait_for_next_tick(rig)
  }

  check_frames(desk, accepted_at, "17.25")
  for at, log in logs {
    check_some_frames(read_arrived(log.readers[0]), log.accepted_at, pages[at])
  }
}

fn check_one_topic_with_both_kinds(port: net.Port) {
  rig = open(port, "declare wave 4096 1")
  desk = open(port, "subscribe wave cable 1")
  archives = open_many(port, 400, _ => "subscribe wave radio")

  wave = filler(4096)
  var accepted_at = List<Int>()
  for sequence in 0..150 {
    tick = publish(rig, wave)
    accepted_at.push(tick)
    expected = frame(sequence, tick, wave)
    if read_bytes(desk, expected.size) != expected { panic("a frame was damaged") }
  }

  for archive in archives { check_some_frames(read_arrived(archive), accepted_at, wave) }
}

// Only one message is ever half-sent, but no logger is quiet for more than a second.
fn check_steady_logs_refuse_no_sensor(port: net.Port) {
  rig = open(port, "declare strain 8 5")
  desk = open(port, "subscribe strain radio 1")
  logs = List.filled_by(500, number => Topic.open(port, "log{number}", "{largest} 50", 1, "radio"))

  page = filler(largest)
  var accepted_at = List<Int>()
  for tenth in 0..100 {
    end = Clock.monotonic() + 100ms
    accepted_at.push(publish(rig, "x"))
    for log in logs[tenth % 10 * 50..][..50] { _ = try_publish(log.publisher, page) }

    if tasks.sleep(end - Clock.monotonic()) is not :woke { return }
    wait_until_tick(rig, accepted_at[tenth] + 5)
  }

  check_frames(desk, accepted_at, "x")
  for log in logs { check_still_open(log.readers[0]) }
}

// The video needs nearly all of the memory that reservations may have.
fn check_logs_leave_room(port: net.Port, size: Size, logger_count: Size, archive_link: Str?) {
  camera = open(port, "declare video {largest} 1000")
  screens = open_many(port, 300, _ => "subscribe video cable 1000")

  loggers = open_many(port, logger_count, number => "declare log{number} {size} 1 2")
  archives = subscribe_to_logs(port, logger_count, archive_link)

  page = filler(size)
  for _ in 0..3 {
    for logger in loggers { _ = publish(logger, page) }
  }

  _ = tasks.sleep(30ms)  // The broker goes by a sample of its memory.
  picture = filler(largest)
  accepted_at = [publish(camera, picture)]
  for screen in screens { check_frames(screen, accepted_at, picture) }
  for archive in archives { check_still_open(archive) }
}

fn main() {
  port = settings.port("PORT") else panic("PORT isn't set")
  with_broker(port, memory: "64M", () => check_backlogs_fit_in_memory(port))
  with_broker(port, memory: "96M", () => check_sent_backlogs_are_freed(port))
  with_broker(port, memory: "64M", () => check_stalled_archives_give_way(port))
  with_broker(port, memory: "64M", links: "--link radio=100", () => check_logs_give_way(port))
  with_broker(port, memory: "64M", links: "--link radio=100 --link cable=5000", () => {
    check_one_topic_with_both_kinds(port)
  })

  with_broker(port, memory: "64M", () => check_steady_logs_refuse_no_sensor(port))
  for size in [5000, 20_000, largest] {
    with_broker(port, memory: "64M", () => check_logs_leave_room(port, size, 700, none))
    for link in ["radio", "cable"] {
      with_broker(port, memory: "64M", () => check_logs_leave_room(port, size, 400, link))
    }
  }
}
