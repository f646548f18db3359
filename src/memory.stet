// Divides the process's memory between reserved and unreserved traffic.
import net
import runtime
import server/config
import ./broker { Hub }
import ./terms { PayloadSize }

// How many bytes unreserved subscribers may have waiting, if one more message is accepted. It's
// none if there's no memory for that message's reserved subscribers.
pub fn unreserved_allowance(topic: Str, size: PayloadSize) -> Size? {
  limit = read_size(:memory_limit) else Size.largest()
  used = read_size(:memory) else 0

  // The search is only worth its time if the answer could matter. An output that the quick estimate
  // doesn't cover is in use already, and can only double.
  var needed = Hub.memory_to_publish_anything() + used, next: Size = 0
  if divide(limit, used, needed) != divide(limit, used: 0, needed: 0) {
    needed = Hub.memory_to_publish(topic, size)
    next = Hub.memory_for_largest_messages()
  }

  // This isn't enough by itself. It leaves out what connections hold, such as a blocked write.
  if not config.has_memory_for_growth(needed) { return none }
  divide(limit, used, needed, next)
}

// The same for a new unreserved subscriber's copy of a kept message. That has no reserved copies,
// and if there's no memory for it then it's missed, and not refused.
pub fn allowance_for_kept(topic: Str) -> Size { unreserved_allowance(topic, size: 0) else 0 }

// Whether to refuse a message before its payload has arrived. Bursts can fill the memory so far
// that the runtime would kill a connection for collecting one.
pub fn is_short_amid_bursts(topic: Str, size: PayloadSize) -> Bool {
  unreserved_allowance(topic, size) is none and Hub.has_slack()
}

// This is none where the runtime has no such number, as in a simulation.
fn read_size(metric: net.Metric) -> Size? { Size.of(try runtime.read(metric)) }

// Unreserved traffic gets an eighth of the limit, or half of what's spare if that's less, so it
// never takes the last of the memory. What reservations would need for their `next` messages isn't
// spare, up to 30% of the limit. A buffer can be twice the size of the bytes in it.
fn divide(limit: Size, used: Size, needed: Int, next: Size = 0) -> Size? {
  spec set_aside = min(next, limit / 100 * 30)

  claim (result is none) == (used + needed > limit / 100 * 70)
  claim if result is some(bytes) and bytes > 0 {
    2 * bytes <= limit / 8 and used + needed + set_aside + 4 * bytes <= limit / 100 * 70
  }

  claim if used + needed + set_aside <= limit / 100 * 44 and limit >= 1 << 20 {
    result == limit / 16
  }

  free = i128(limit / 100 * 70) - used - needed
  if free < 0 { return none }
  spare = max(free - min(next, limit / 100 * 30), 0)
  Size(min(limit / 8, spare / 2) / 2)
}

expect divide(limit: 1600, used: 100, needed: 100) == 100
expect divide(limit: 1600, used: 1000, needed: 80) == 10
expect divide(limit: 1600, used: 1000, needed: 120) == 0
expect divide(limit: 1600, used: 1000, needed: 121) is none
expect divide(limit: 1600, used: 1000, needed: 0, next: 80) == 10
expect divide(limit: 1600, used: 1000, needed: 0, next: 121) == 0
expect divide(limit: 1600, used: 600, needed: 0, next: each(480, 5000)) == 10
