// Checks that under a small memory limit, bursts and half-sent messages harm nobody on the built
// broker.
import net
import settings
import tasks
import ./client {
  Topic, largest, check_frames, check_still_open, filler, messages, open, open_many, publish,
  publish_burst, read_accepted_ticks, subscribe_to_logs, wait_for_next_tick, with_broker,
}

// The longest burst is 21,845 empty messages, and each takes more memory in a queue than its frame.
fn check_longest_burst(port: net.Port, desk_count: Size, fits: Bool) {
  rig = open(port, "declare ping 0 45 {21_845 * 45 - 1}")
  desks = open_many(port, desk_count, _ => "subscribe ping cable 1000000")

  var accepted_at = List<Int>()
  for _ in 0..5 { accepted_at.append(publish_burst(rig, 21_845 / 5, [])) }
  if accepted_at.size < 500 or (accepted_at.size == 21_845) != fits {
    panic("{accepted_at.size} messages were accepted")
  }

  for desk in desks { check_frames(desk, accepted_at, []) }

  // The queues have given their memory back, so there's room for these copies.
  var cameras = List.filled_by(2, number => {
    Topic.open(port, "video-{number}", "{largest} 1000", 200, "cable 1000000")
  })

  wait_for_next_tick(cameras[0].publisher)
  picture = filler(largest)
  for edit camera in cameras { camera.accepted_at.push(publish(camera.publisher, picture)) }
  for camera in cameras { camera.check_readers(picture) }
}

// Nobody reads until the end, nor falls far enough behind to be cut off.
fn check_large_bursts_fit_in_memory(port: net.Port) {
  var cameras = List.filled_by(4, number => {
    Topic.open(port, "video-{number}", "50000 25 124", 100, "cable 1000")
  })

  picture = filler(50_000)
  for edit camera in cameras {
    camera.accepted_at = publish_burst(camera.publisher, 5, picture)
  }

  if cameras[0].accepted_at.size < 3 { panic("a message that fitted was refused") }

  for _ in 0..100 { wait_for_next_tick(cameras[0].publisher) }
  for camera in cameras { camera.check_readers(picture) }
}

// There's memory to read all of the cameras' messages at once, until bursts have taken it.
fn check_bursts_cost_no_publisher_its_connection(port: net.Port) {
  cameras = open_many(port, 400, number => "declare video-{number} {largest} 1")
  pings = List.filled_by(30, number => {
    Topic.open(port, "ping-{number}", "0 45 {21_845 * 45 - 1}", 1, "radio 1000000")
  })

  accepted = pings.map(ping => publish_burst(ping.publisher, 21_845, []).size)
  if accepted.sum() == 30 * 21_845 { panic("the bursts didn't fill the memory") }

  message = messages(1, filler(largest))
  for camera in cameras { camera.add(message[..message.size - 2]) }
  for camera in cameras {
    camera.add(message[message.size - 2..])
    _ = read_accepted_ticks(camera, 1)
  }
}

// The links are wide, so whole bursts are written at once, to screens that soon stop taking them.
fn check_bursts_cost_no_paused_subscriber_its_connection(port: net.Port) {
  var cameras = List.filled_by(400, number => {
    Topic.open(port, "video-{number}", "65524 1 3", 1, "cable-{number % 40} 1000")
  })

  picture = filler(65_524)
  for _ in 0..2 {  // TCP holds about the first six.
    for edit camera in cameras {
      camera.accepted_at.append(publish_burst(camera.publisher, 4, picture))
    }

    for _ in 0..4 { wait_for_next_tick(cameras[0].publisher) }
  }

  _ = tasks.sleep(3s)
  for camera in cameras { camera.check_readers(picture) }
}

// The publishers write 16 KiB each, round and round, as they would on a shared network.
fn write_interleaved(publishers: [net.Conn], bytes: [u8]) {
  for piece in bytes.chunks(16 << 10) {
    for publisher in publishers { publisher.add(piece) }
  }
}

fn check_bursts_reset_nobody(port: net.Port) {
  rig = open(port, "declare strain 488 10 30")
  desk = open(port, "subscribe strain radio 20")
  loggers = open_many(port, 1000, number => "declare log{number} 65524 10 30")

  sample = filler(488)
  var accepted_at = List<Int>()
  for _ in 0..4 { accepted_at.push(publish(rig, sample)) }

  write_interleaved(loggers, messages(4, filler(65_524)))
  for logger in loggers { _ = read_accepted_ticks(logger, 4) }
  check_frames(desk, accepted_at, sample)
}

data Crowd { count: Size, size: Size, slack: Int, subscription: Text? }

// Every publisher stops halfway through a message. Together, those would need all of the memory.
fn check_half_sent_messages_harm_nobody(port: net.Port, crowd: Crowd) {
  rig = open(port, "declare wave 20000 1")
  desk = open(port, "subscribe wave cable 1000")
  terms = "{crowd.size} 1000 {crowd.slack}"
  publishers = open_many(port, crowd.count, number => "declare log{number} {terms}")
  readers = subscribe_to_logs(port, crowd.count, crowd.subscription)

  page = filler(crowd.size)
  message = messages(1, page)
  write_interleaved(publishers, message[..message.size - 100])
  _ = tasks.sleep(100ms)

  // A large payload shares its room with other reserved topics', but never with logs.
  wave = filler(if crowd.subscription == "cable 1000" { 1024 } else { 20_000 })
  check_frames(desk, [publish(rig, wave)], wave)

  write_interleaved(publishers, message[message.size - 100..])
  accepted_at = publishers.map(publisher => read_accepted_ticks(publisher, 1))
  if accepted_at.sum(ticks => ticks.size) < 50 { panic("a message that fitted was refused") }
  for at, reader in readers {
    if crowd.subscription == "cable" {
      check_still_open(reader)
    } else {
      check_frames(reader, accepted_at[at], page)
    }
  }
}

// Each round's half-sent payloads are more than there's room for, so none may be left over.
fn check_abandoned_payloads_are_forgotten(port: net.Port) {
  page = filler(largest)
  for round in 0..3 {
    loggers = open_many(port, 200, number => "declare log{round}-{number} {largest} 1")

    _ = publish(loggers[0], page)
    write_interleaved(loggers, messages(1, page)[..100])
    for logger in loggers { Net.shutdown(logger) }
    for logger in loggers {
      if logger.next() is not none { panic("half a message got a reply") }
    }
  }
}

fn main() {
  port = settings.port("PORT") else panic("PORT isn't set")
  with_broker(port, memory: "1G", () => check_longest_burst(port, desk_count: 100, fits: true))
  with_broker(port, memory: "64M", links: "--link cable=200000", () => {
    check_longest_burst(port, desk_count: 400, fits: false)
  })

  with_broker(port, memory: "64M", () => check_large_bursts_fit_in_memory(port))
  with_broker(port, memory: "64M", () => check_bursts_cost_no_publisher_its_connection(port))
  cables = List.filled_by(40, number => "--link cable-{number}=1000000").join(" ")
  with_broker(port, memory: "64M", links: cables, () => {
    check_bursts_cost_no_paused_subscriber_its_connection(port)
  })

  with_broker(port, memory: "64M", () => check_bursts_reset_nobody(port))
  with_broker(port, memory: "64M", () => check_abandoned_payloads_are_forgotten(port))
  for slack in [0, 1000] {
    for crowd in [
      Crowd { count: 1500, size: 40_000, slack, subscription: none },
      Crowd { count: 1500, size: largest, slack, subscription: none },
      Crowd { count: 800, size: largest, slack, subscription: "cable" },
      Crowd { count: 800, size: largest, slack, subscription: "cable 1000" },
    ] {
      with_broker(port, memory: "64M", () => check_half_sent_messages_harm_nobody(port, crowd))
    }
  }
}
