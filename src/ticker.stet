// Drives the broker's ticks from the machine's clock.
import runtime
import tasks
import server/listener
import ./broker { Hub }

pub type TickLength = Duration where 1ms <= it <= 1m, "must be from 1ms to 1m"

pub fn run(length: TickLength) {
  began = Clock.monotonic()
  var start = began + length
  var waited = total_waiting(began)
  while tasks.sleep(start - Clock.monotonic()) is :woke {
    before = replace(edit waited, total_waiting(began))
    Hub.count_waiting(waited - before)
    Hub.tick()
    if listener.is_draining() { Hub.finish_idle_streams() }
    start += time_to_next_start(length, Clock.monotonic() - start)
  }
}

// How long the broker has spent waiting for its clients. Only while it's idle is it sure to have
// written all that TCP would take. But busy time counts a little, or a subscriber that had stopped
// would never be dropped by a broker that's never idle.
fn total_waiting(since: MonotonicTime) -> Duration {
  elapsed = Clock.monotonic() - since
  idle = runtime.read(:idle_micros) else return elapsed  // In a simulation, work takes no time.
  1us * idle + (elapsed - 1us * idle) / 50
}

// A tick that's a little late keeps the rhythm, so that the clock doesn't drift. But ticks that
// were missed altogether aren't made up, since a burst of them would overrun the real link.
fn time_to_next_start(length: TickLength, lateness: Duration) -> Duration {
  if lateness < length { length } else { lateness + length }
}

expect time_to_next_start(10ms, each(0ms, 9ms)) == 10ms
expect time_to_next_start(10ms, 55ms) == 65ms
