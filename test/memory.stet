// Checks that under a small memory limit, other clients don't harm a reservation on the built
// broker.
import net
import settings
import streams
import tasks
import ./client {
  largest, ask, check_frames, open, publish, tick_of, try_publish, wait_until_tick, with_broker,
}

fn check_log_reply(reply: Str) {
  if reply != "refused full" { _ = tick_of(reply) }
}

fn check_still_open(connection: net.Conn) {
  if Net.peek(connection) is :broken { panic("a subscriber lost its connection") }
}

// Only one message is ever half-sent, but no logger is quiet for more than a second.
fn check_steady_logs_refuse_no_sensor(port: net.Port) {
  rig = open(port, "declare strain 8 5")
  desk = open(port, "subscribe strain radio 1")
  var loggers = List<net.Conn>(), archives = List<net.Conn>()
  for number in 0..500 {
    loggers.push(open(port, "declare log{number} {largest} 50"))
    archives.push(open(port, "subscribe log{number} radio"))
  }

  page = List.filled(largest, u8('x'))
  var accepted_at = List<Int>()
  for tenth in 0..100 {
    end = Clock.monotonic() + 100ms
    accepted_at.push(publish(rig, "x"))
    for logger in loggers[tenth % 10 * 50..][..50] { check_log_reply(try_publish(logger, page)) }

    if tasks.sleep(end - Clock.monotonic()) is not :woke { return }
    wait_until_tick(rig, accepted_at[tenth] + 5)
  }

  check_frames(desk, accepted_at, "x")
  for archive in archives { check_still_open(archive) }
}

// The video needs nearly all of the memory that reservations may have.
fn check_logs_leave_room(port: net.Port, size: Size, logger_count: Size, archive_link: Str?) {
  camera = open(port, "declare video {largest} 1000")
  var screens = List<net.Conn>()
  for _ in 0..300 { screens.push(open(port, "subscribe video cable 1000")) }

  var loggers = List<net.Conn>(), archives = List<net.Conn>()
  for number in 0..logger_count {
    loggers.push(open(port, "declare log{number} {size} 1 2"))
    if archive_link is some(link) { archives.push(open(port, "subscribe log{number} {link}")) }
  }

  page = List.filled(size, u8('x'))
  for _ in 0..3 {
    for logger in loggers { _ = publish(logger, page) }
  }

  _ = tasks.sleep(30ms)  // The broker goes by a sample of its memory.
  picture = List.filled(largest, u8('x'))
  accepted_at = [publish(camera, picture)]
  for screen in screens { check_frames(screen, accepted_at, picture) }
  for archive in archives { check_still_open(archive) }
}

// The publishers take turns to write 16 KiB, as they would on a shared network.
fn write_in_turns(publishers: [net.Conn], bytes: [u8]) {
  for piece in bytes.chunks(16 << 10) {
    for publisher in publishers { publisher.add(piece) }
  }
}

fn messages(count: Size, payload: [u8]) -> List<u8> {
  List.filled(count, concat(["publish {payload.size}\n", payload, "\n"])).join([])
}

// Returns the tick of each message that there was memory for. The connection has to go on working.
fn read_replies(publisher: net.Conn, count: Size) -> List<Int> {
  var lines = streams.LineReader.new(256), accepted_at = List<Int>()
  for _ in 0..count {
    if not publisher.next_line(edit lines) { panic("a publisher lost its connection") }
    if lines.line() != "refused full" { accepted_at.push(tick_of(lines.line().utf8_lossy())) }
  }

  if not ask(publisher, "clock\n").starts_with("ok ") { panic("a publisher is out of step") }
  accepted_at
}

fn check_bursts_reset_nobody(port: net.Port) {
  rig = open(port, "declare strain 488 10 30")
  desk = open(port, "subscribe strain radio 20")
  var loggers = List<net.Conn>()
  for number in 0..1000 { loggers.push(open(port, "declare log{number} 65524 10 30")) }

  sample = List.filled(488, u8('x'))
  var accepted_at = List<Int>()
  for _ in 0..4 { accepted_at.push(publish(rig, sample)) }

  write_in_turns(loggers, messages(4, List.filled(65_524, u8('x'))))
  for logger in loggers { _ = read_replies(logger, 4) }
  check_frames(desk, accepted_at, sample)
}

data Crowd { count: Size, size: Size, slack: Int, subscription: Text? }

// Every publisher stops halfway through a message. Together, those would need all of the memory.
fn check_half_sent_messages_harm_nobody(port: net.Port, crowd: Crowd) {
  rig = open(port, "declare wave 20000 1")
  desk = open(port, "subscribe wave cable 1000")
  var publishers = List<net.Conn>(), readers = List<net.Conn>()
  for number in 0..crowd.count {
    publishers.push(open(port, "declare log{number} {crowd.size} 1000 {crowd.slack}"))
    if crowd.subscription is some(terms) {
      readers.push(open(port, "subscribe log{number} {terms}"))
    }
  }

  page = List.filled(crowd.size, u8('x'))
  message = messages(1, page)
  write_in_turns(publishers, message[..message.size - 100])
  _ = tasks.sleep(100ms)

  // A large payload shares its room with other reserved topics', but never with logs.
  wave = List.filled(if crowd.subscription == "cable 1000" { 1024 } else { 20_000 }, u8('x'))
  check_frames(desk, [publish(rig, wave)], wave)

  write_in_turns(publishers, message[message.size - 100..])
  accepted_at = publishers.map(publisher => read_replies(publisher, 1))
  if accepted_at.sum(ticks => ticks.size) < 50 { panic("a message that fitted was refused") }
  for at, reader in readers {
    if crowd.subscription == "cable" {
      check_still_open(reader)
    } else {
      check_frames(reader, accepted_at[at], page)
    }
  }
}

// Each round's half-sent payloads are more than there's room for, so none may be left over.
fn check_abandoned_payloads_are_forgotten(port: net.Port) {
  page = List.filled(largest, u8('x'))
  for round in 0..3 {
    var loggers = List<net.Conn>()
    for number in 0..200 {
      loggers.push(open(port, "declare log{round}-{number} {largest} 1"))
    }

    _ = publish(loggers[0], page)
    write_in_turns(loggers, messages(1, page)[..100])
    for logger in loggers { Net.shutdown(logger) }
    for logger in loggers {
      if logger.next() is not none { panic("half a message got a reply") }
    }
  }
}

fn main() {
  port = settings.port("PORT") else panic("PORT isn't set")
  with_broker(port, memory: "64M", () => check_steady_logs_refuse_no_sensor(port))
  with_broker(port, memory: "64M", () => check_bursts_reset_nobody(port))
  with_broker(port, memory: "64M", () => check_abandoned_payloads_are_forgotten(port))
  for slack in [0, 1000] {
    for crowd in [
      Crowd { count: 1500, size: 40_000, slack, subscription: none },
      Crowd { count: 1500, size: largest, slack, subscription: none },
      Crowd { count: 800, size: largest, slack, subscription: "cable" },
      Crowd { count: 800, size: largest, slack, subscription: "cable 1000" },
    ] {
      with_broker(port, memory: "64M", () => check_half_sent_messages_harm_nobody(port, crowd))
    }
  }

  for size in [5000, 20_000, largest] {
    with_broker(port, memory: "64M", () => check_logs_leave_room(port, size, 700, none))
    for link in ["radio", "cable"] {
      with_broker(port, memory: "64M", () => check_logs_leave_room(port, size, 400, link))
    }
  }
}
