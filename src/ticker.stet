// Drives the broker's ticks from the machine's clock.
import tasks
import server/listener
import ./broker { Hub }

pub type TickLength = Duration where 1ms <= it <= 1m, "must be from 1ms to 1m"

pub fn run(length: TickLength) {
  var start = Clock.monotonic() + length
  while tasks.sleep(start - Clock.monotonic()) is :woke {
    Hub.tick()
    if listener.is_draining() { Hub.finish_idle_streams() }
    start += time_to_next_start(length, Clock.monotonic() - start)
  }
}

// A tick that's a little late keeps the rhythm, so that the clock doesn't drift. But ticks that
// were missed altogether aren't made up, since a burst of them would overrun the real link.
fn time_to_next_start(length: TickLength, lateness: Duration) -> Duration {
  if lateness < length { length } else { lateness + length }
}

expect time_to_next_start(10ms, each(0ms, 9ms)) == 10ms
expect time_to_next_start(10ms, 55ms) == 65ms
