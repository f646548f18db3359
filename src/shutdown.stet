// Decides when a shutdown is over. The listener can't, since it has one time limit for every
// connection, and reserved subscribers have none.
import tasks
import ./broker { Hub }

const time_for_unreserved = 2s
const time_to_close = 200ms
const check_interval = 10ms

const time_is_up = tasks.Notify.new()

// Runs `serve` until it returns, or until a shutdown has nothing more to wait for.
pub fn limit(serve: fn() -> Bool) -> Bool {
  tasks.cancel_when(() => tasks.cancel_on_wake(time_is_up, serve), keep_time)
}

fn keep_time() {
  // No connection is ended while a reserved subscriber may still be owed something.
  claim before end_connections() { last Hub.has_reservations() returned false }

  if Signal.wait_for_term() is not :stop { return }
  Hub.finish_idle_streams()  // The next tick may be a minute away.

  if tasks.sleep(time_for_unreserved) is not :woke { return }
  while Hub.has_reservations() {
    if tasks.sleep(check_interval) is not :woke { return }
  }

  end_connections()
}

fn end_connections() {
  time_is_up.wake_all()

  // Even once it's canceled, the listener lingers over a client that hasn't read its last bytes.
  if tasks.sleep(time_to_close) is :woke { tasks.quit(0) }
}
