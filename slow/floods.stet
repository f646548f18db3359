// Checks that clients who keep the built broker busy don't harm a camera or its reader. It needs
// four quiet cores and a few minutes, so the gate doesn't run it:
//
//     stet build && PROGRAM=$PWD/tmp/main PORT=7400 stet run slow/floods.stet
import cores
import exec
import net
import settings
import streams
import tasks
import unix { SignalKind }
import /test/client {
  largest, filler, frame, messages, open, open_many, pattern, send_signal, start_broker,
  stop_broker, tick_of, with_broker,
}

const time_to_connect = 3s
const picture_size = 65_524

data Run { port: net.Port, start: MonotonicTime, length: Duration }

fn Run.new(port: net.Port, length: Duration) -> Run {
  Run { port, start: Clock.monotonic() + time_to_connect, length }
}

fn sleep_until(time: MonotonicTime) { _ = tasks.sleep(time - Clock.monotonic()) }

fn publish_command(size: Size) -> Text { messages(1, filler(size)).utf8_lossy() }

// Each flooder writes `command` over and over, as fast as TCP takes it, and reads its replies.
data Flood { count: Size, terms: Text = "8 100", command: Text = publish_command(1) }

fn Flood.describe(self) -> Text {
  "{@count} flooders that declared `{@terms}` and send `{@command.cut('\n').0}`"
}

fn Flood.run(self, run: Run, delay: Duration = 0s) {
  Console.print("starting {@describe()}")
  flooders = open_many(run.port, @count, number => "declare f{number} {@terms}")

  commands = @command.repeat((64 << 10).ceil_div(@command.size))
  sleep_until(run.start + delay)
  tasks.each_index(@count, at => {
    _ = tasks.limit_waits(
      run.length - delay,
      () => tasks.all(
        () => {
          while Net.write(flooders[at], commands) is :sent {}
        },
        () => if not discard_input(flooders[at]) { panic("a flooder lost its connection") },
      ),
    )
  })
}

// Reads until its time is up, and returns false if the connection ends first.
fn discard_input(connection: net.Conn) -> Bool {
  var bytes = List<u8>()
  loop {
    match Net.read(connection, edit bytes, largest) {
      :ok(_) => bytes.clear()
      :timed_out | :canceled => return true
      else => return false
    }
  }
}

// It doesn't wait for its replies.
data Camera {
  topic: Text,
  size: Size = picture_size,
  terms: Text,
  count: Size,
  period: Duration,
  deadline: Int,
  reader_count: Size = 1,
}

data Reply { text: Text, delay: Duration }

// Returns the replies, having checked that each reader got every message that was told `ok`.
fn Camera.run(self, run: Run) -> List<Reply> {
  connection = open(run.port, "declare {@topic} {@size} {@terms}")
  readers = open_many(run.port, @reader_count, _ => "subscribe {@topic} cable {@deadline}")

  picture = pattern(@size)
  times = List.filled_by(@count, at => run.start + @period * at)
  (replies, _, streams_of_ticks) = tasks.all(
    () => read_timed_replies(connection, times),
    () => send_at(connection, times, messages(1, picture)),
    () => tasks.map(readers, reader => read_frames(reader, picture, run.start + run.length + 2s)),
  )

  accepted_at = replies.filter(reply => reply.is_ok()).map(reply => tick_of(reply.text))
  if streams_of_ticks.any(ticks => ticks != accepted_at) { panic("a reader missed a message") }
  replies
}

fn Reply.is_ok(self) -> Bool { @text.starts_with("ok") }

fn send_at(connection: net.Conn, times: [MonotonicTime], message: [u8]) {
  for time in times {
    sleep_until(time)
    connection.add(message)
  }
}

fn read_timed_replies(connection: net.Conn, sent_at: [MonotonicTime]) -> List<Reply> {
  var lines = streams.LineReader.new(256), replies = List<Reply>()
  for time in sent_at {
    if not connection.next_line(edit lines) { panic("a publisher lost its connection") }
    replies.push(Reply { text: lines.line().utf8_lossy(), delay: Clock.monotonic() - time })
  }

  replies
}

// Returns each frame's tick.
fn read_frames(reader: net.Conn, payload: [u8], end: MonotonicTime) -> List<Int> {
  size = client.header_size + payload.size
  var ticks = List<Int>(), bytes = List<u8>()
  loop {
    match tasks.limit_waits(
      end - Clock.monotonic(),
      () => Net.read(reader, edit bytes, size - bytes.size),
    ) {
      :ok(_) => {}
      :timed_out | :canceled => return ticks
      else => panic("a prompt reader lost its connection")
    }

    if bytes.size < size { continue }
    tick = Int(bytes.be32(8) else panic("a frame has a header"))
    if bytes != frame(ticks.size, tick, payload) { panic("a frame was damaged") }
    ticks.push(tick)
    bytes.clear()
  }
}

// A few may be refused, where the machine made the broker miss ticks.
fn check_prompt(replies: [Reply], flood: Flood) {
  refused = replies.count(reply => not reply.is_ok())
  if refused * 50 > replies.size {
    panic("{refused} of {replies.size} messages were refused beside {flood.describe()}")
  }

  if replies.any(reply => reply.delay >= 500ms) {
    panic("a reply took half a second beside {flood.describe()}")
  }
}

fn check_punctual_camera_is_served(port: net.Port, flood: Flood) {
  camera = Camera { topic: "cam", terms: "2 6", count: 500, period: 20ms, deadline: 5 }
  run = Run.new(port, 10s)
  cores.each(2, core => if core == 0 {
    check_prompt(camera.run(run), flood)
  } else {
    flood.run(run)
  })
}

// The dump takes the whole link for over half a second, so the camera's frames come in bursts.
fn check_prompt_readers_stay(port: net.Port) {
  camera = Camera { topic: "cam", terms: "1 3", count: 3809, period: 10500us, deadline: 100 }
  dump = Camera {
    topic: "dump",
    size: largest,
    terms: "100",
    count: 38,
    period: 1050ms,
    deadline: 59,
    reader_count: 900,
  }

  flood = Flood { count: 250 }
  run = Run.new(port, 40s)
  cores.each(3, core => match core {
    0 => check_prompt(camera.run(run), flood)
    1 => _ = dump.run(run)
    else => flood.run(run)
  })
}

// The same, made likelier. The camera's whole backlog leaves during the flood, and the broker has
// to share its core. The runtime puts a task at the back of the line once it has run for a
// millisecond.
fn check_backlog_arrives(port: net.Port, flood: Flood) {
  server = start_broker(port, memory: "16G", links: "--link cable=1000000")
  camera = Camera { topic: "cam", terms: "1 3", count: 180, period: 10500us, deadline: 400 }
  dump = Camera {
    topic: "dump",
    terms: "1000 3000",
    count: 4,
    period: 0s,
    deadline: 237,
    reader_count: 900,
  }

  run = Run.new(port, 5s)
  _ = tasks.all(
    () => cores.each(3, core => match core {
      0 => _ = camera.run(run)
      1 => _ = dump.run(run)
      else => flood.run(run, delay: 2s)
    }),
    () => interrupt(server, run.start + 2s, run.start + 4500ms),
  )

  stop_broker(server, 10s)
}

fn interrupt(server: exec.Child, start: MonotonicTime, end: MonotonicTime) {
  sleep_until(start)
  while Clock.monotonic() < end {
    for (signal, time) in [(SignalKind.stop, 3ms), (SignalKind.cont, 500us)] {
      send_signal(server, signal)
      if tasks.sleep(time) is not :woke { return }
    }
  }
}

// It's dropped even though the broker is never idle, or else it would hold ever more memory.
fn check_stalled_reader_goes(port: net.Port) {
  camera = Camera { topic: "cam", terms: "1 3", count: 700, period: 10500us, deadline: 100 }
  run = Run.new(port, 8s)
  cores.each(3, core => match core {
    0 => _ = camera.run(run)
    1 => {
      sleep_until(run.start - 1s)
      stalled = open(port, "subscribe cam cable 100")
      sleep_until(run.start + 7s)

      // The reset comes once the write that it blocked has finished.
      if tasks.limit_waits(1s, () => discard_input(stalled)) { panic("a stalled reader stayed") }
    }
    else => Flood { count: 2, command: "clock\n" }.run(run)
  })
}

fn main() {
  port = settings.port("PORT") else panic("PORT isn't set")
  large = publish_command(largest)
  for flood in [
    Flood { count: 500 },
    Flood { count: 1000 },
    Flood { count: 1000, terms: "8 1" },
    Flood { count: 1000, terms: "8 1", command: large },
    Flood { count: 1000, terms: "{largest} 100", command: large },
  ] {
    with_broker(port, memory: "16G", () => check_punctual_camera_is_served(port, flood))
  }

  for _ in 0..3 {
    check_backlog_arrives(port, Flood { count: 250 })

    // These overrun nothing, but keep the broker just as busy.
    check_backlog_arrives(port, Flood { count: 250, command: "clock\n" })
  }

  with_broker(port, memory: "16G", () => check_prompt_readers_stay(port))
  with_broker(port, memory: "16G", () => check_stalled_reader_goes(port))
}
