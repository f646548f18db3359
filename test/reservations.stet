// Checks that the built broker only accepts reservations that it has the memory to serve.
import net
import settings
import tasks
import ./client { largest, ask, frame, open, publish, read_bytes, wait_until_tick, with_broker }

const links = "--link cable=1000000 --link radio=2000"

// Those that are refused stay connected, and so hold memory too.
data Applicants { accepted: List<net.Conn> = [], refused: List<net.Conn> = [] }

fn apply(port: net.Port, count: Size, command: Str) -> Applicants {
  var applicants = Applicants {}
  for _ in 0..count {
    connection = net.connect("127.0.0.1", port)
    match ask(connection, "{command}\n") {
      "ok" => applicants.accepted.push(connection)
      "refused full" => applicants.refused.push(connection)
      reply => panic("`{command}` got `{reply}`")
    }
  }

  applicants
}

fn check_later_reservations_leave_room(port: net.Port, fewest_accepted: Size) {
  camera = open(port, "declare video {largest} 50")
  var screens = apply(port, 701, "subscribe video cable 50")
  if screens.accepted.size < fewest_accepted { panic("a reservation that fitted was refused") }
  if screens.refused.first() is some(late)
      and ask(late, "subscribe video radio 1\n") != "refused full" {
    panic("a deadline was offered that there's no memory for")
  }

  picture = List.filled_by(largest, i => u8(i % 251))
  for sequence in 0..5 {
    tick = publish(camera, picture)
    expected = frame(sequence, tick, picture)
    for screen in screens.accepted {
      if read_bytes(screen, expected.size) != expected { panic("a frame was damaged") }
    }

    wait_until_tick(camera, tick + 60)
  }

  screens.accepted.truncate(screens.accepted.size - 100)
  _ = tasks.sleep(200ms)
  _ = open(port, "subscribe video cable 50")
}

fn main() {
  port = settings.port("PORT") else panic("PORT isn't set")
  with_broker(port, memory: "64M", links, () => check_later_reservations_leave_room(port, 301))
  with_broker(port, memory: "256M", links, () => check_later_reservations_leave_room(port, 701))
}
