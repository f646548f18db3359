// Checks that under a small memory limit, other clients don't harm a reservation on the built
// broker.
import net
import settings
import tasks
import ./client {
  Topic, largest, check_frames, filler, messages, open, open_many, publish, read_accepted_ticks,
  subscribe_to_logs, try_publish, wait_until_tick, with_broker,
}

fn check_still_open(connection: net.Conn) {
  if Net.peek(connection) is :broken { panic("a subscriber lost its connection") }
}

// Only one message is ever half-sent, but no logger is quiet for more than a second.
fn check_steady_logs_refuse_no_sensor(port: net.Port) {
  rig = open(port, "declare strain 8 5")
  desk = open(port, "subscribe strain radio 1")
  logs = List.filled_by(500, number => Topic.open(port, "log{number}", "{largest} 50", 1, "radio"))

  page = filler(largest)
  var accepted_at = List<Int>()
  for tenth in 0..100 {
    end = Clock.monotonic() + 100ms
    accepted_at.push(publish(rig, "x"))
    for log in logs[tenth % 10 * 50..][..50] { _ = try_publish(log.publisher, page) }

    if tasks.sleep(end - Clock.monotonic()) is not :woke { return }
    wait_until_tick(rig, accepted_at[tenth] + 5)
  }

  check_frames(desk, accepted_at, "x")
  for log in logs { check_still_open(log.readers[0]) }
}

// The video needs nearly all of the memory that reservations may have.
fn check_logs_leave_room(port: net.Port, size: Size, logger_count: Size, archive_link: Str?) {
  camera = open(port, "declare video {largest} 1000")
  screens = open_many(port, 300, _ => "subscribe video cable 1000")

  loggers = open_many(port, logger_count, number => "declare log{number} {size} 1 2")
  archives = subscribe_to_logs(port, logger_count, archive_link)

  page = filler(size)
  for _ in 0..3 {
    for logger in loggers { _ = publish(logger, page) }
  }

  _ = tasks.sleep(30ms)  // The broker goes by a sample of its memory.
  picture = filler(largest)
  accepted_at = [publish(camera, picture)]
  for screen in screens { check_frames(screen, accepted_at, picture) }
  for archive in archives { check_still_open(archive) }
}

// The publishers write 16 KiB each, round and round, as they would on a shared network.
fn write_interleaved(publishers: [net.Conn], bytes: [u8]) {
  for piece in bytes.chunks(16 << 10) {
    for publisher in publishers { publisher.add(piece) }
  }
}

fn check_bursts_reset_nobody(port: net.Port) {
  rig = open(port, "declare strain 488 10 30")
  desk = open(port, "subscribe strain radio 20")
  loggers = open_many(port, 1000, number => "declare log{number} 65524 10 30")

  sample = filler(488)
  var accepted_at = List<Int>()
  for _ in 0..4 { accepted_at.push(publish(rig, sample)) }

  write_interleaved(loggers, messages(4, filler(65_524)))
  for logger in loggers { _ = read_accepted_ticks(logger, 4) }
  check_frames(desk, accepted_at, sample)
}

data Crowd { count: Size, size: Size, slack: Int, subscription: Text? }

// Every publisher stops halfway through a message. Together, those would need all of the memory.
fn check_half_sent_messages_harm_nobody(port: net.Port, crowd: Crowd) {
  rig = open(port, "declare wave 20000 1")
  desk = open(port, "subscribe wave cable 1000")
  terms = "{crowd.size} 1000 {crowd.slack}"
  publishers = open_many(port, crowd.count, number => "declare log{number} {terms}")
  readers = subscribe_to_logs(port, crowd.count, crowd.subscription)

  page = filler(crowd.size)
  message = messages(1, page)
  write_interleaved(publishers, message[..message.size - 100])
  _ = tasks.sleep(100ms)

  // A large payload shares its room with other reserved topics', but never with logs.
  wave = filler(if crowd.subscription == "cable 1000" { 1024 } else { 20_000 })
  check_frames(desk, [publish(rig, wave)], wave)

  write_interleaved(publishers, message[message.size - 100..])
  accepted_at = publishers.map(publisher => read_accepted_ticks(publisher, 1))
  if accepted_at.sum(ticks => ticks.size) < 50 { panic("a message that fitted was refused") }
  for at, reader in readers {
    if crowd.subscription == "cable" {
      check_still_open(reader)
    } else {
      check_frames(reader, accepted_at[at], page)
    }
  }
}

// Each round's half-sent payloads are more than there's room for, so none may be left over.
fn check_abandoned_payloads_are_forgotten(port: net.Port) {
  page = filler(largest)
  for round in 0..3 {
    loggers = open_many(port, 200, number => "declare log{round}-{number} {largest} 1")

    _ = publish(loggers[0], page)
    write_interleaved(loggers, messages(1, page)[..100])
    for logger in loggers { Net.shutdown(logger) }
    for logger in loggers {
      if logger.next() is not none { panic("half a message got a reply") }
    }
  }
}

fn main() {
  port = settings.port("PORT") else panic("PORT isn't set")
  with_broker(port, memory: "64M", () => check_steady_logs_refuse_no_sensor(port))
  with_broker(port, memory: "64M", () => check_bursts_reset_nobody(port))
  with_broker(port, memory: "64M", () => check_abandoned_payloads_are_forgotten(port))
  for slack in [0, 1000] {
    for crowd in [
      Crowd { count: 1500, size: 40_000, slack, subscription: none },
      Crowd { count: 1500, size: largest, slack, subscription: none },
      Crowd { count: 800, size: largest, slack, subscription: "cable" },
      Crowd { count: 800, size: largest, slack, subscription: "cable 1000" },
    ] {
      with_broker(port, memory: "64M", () => check_half_sent_messages_harm_nobody(port, crowd))
    }
  }

  for size in [5000, 20_000, largest] {
    with_broker(port, memory: "64M", () => check_logs_leave_room(port, size, 700, none))
    for link in ["radio", "cable"] {
      with_broker(port, memory: "64M", () => check_logs_leave_room(port, size, 400, link))
    }
  }
}
