// Divides the process's memory between reserved and unreserved traffic.
import net
import runtime
import server/config
import ./broker { Hub }
import ./memory/half_sent { HalfSent, Hold }
import ./terms { PayloadSize }

data Usage {
  limit: Size,
  used: Size,
  needed: Int,     // by reserved messages that have been accepted, and by one more
  next: Size = 0,  // by one largest message for each reservation
}

// This is none if there's plainly no memory for the message's reserved subscribers.
fn measure(topic: Str, size: PayloadSize) -> Usage? {
  limit = process_limit()
  sample = read_size(:memory) else 0

  // Some of these may be in the sample too. Other topics' payloads have too small a part to matter.
  payloads = HalfSent.total(is_reserved: true)
  used = Size.of(i128(sample) + payloads) else panic("the payloads are all in memory")

  // The search is only worth its time if the answer could matter. An output that the quick estimate
  // doesn't cover is in use already, and can only double.
  var usage = Usage { limit, used, needed: Hub.memory_to_publish_anything() + used }
  if divide(limit, used, usage.needed) != divide(limit, used: 0, needed: 0) {
    usage.needed = Hub.memory_to_publish(topic, size)
    usage.next = Hub.memory_for_largest_messages()
  }

  // This isn't enough by itself. It leaves out what connections hold, such as a blocked write.
  if config.has_memory_for_growth(usage.needed) { usage } else { none }
}

// How many bytes unreserved subscribers may have waiting, if one more message is accepted. It's
// none if there's no memory for that message's reserved subscribers.
pub fn unreserved_allowance(topic: Str, size: PayloadSize) -> Size? {
  Usage { limit, used, needed, next } = try measure(topic, size)
  divide(limit, used, needed, next)
}

// The same for a new unreserved subscriber's copy of a kept message. That has no reserved copies,
// and if there's no memory for it then it's missed, and not refused.
pub fn allowance_for_kept(topic: Str) -> Size { unreserved_allowance(topic, size: 0) else 0 }

// Sets memory aside for a payload that has yet to arrive, if there's room for it.
pub fn hold_payload(topic: Str, size: PayloadSize) -> Hold? {
  is_reserved = Hub.is_reserved(topic)
  room = try room_for_payloads(try measure(topic, size), is_reserved)
  HalfSent.add(topic, size, is_reserved, room)
}

// Reserved topics' half-sent payloads get half of what's free. Other topics' get as much again as
// unreserved subscribers do, so logs can't take the room that a reserved payload needs.
fn room_for_payloads(usage: Usage, is_reserved: Bool) -> Size? {
  spec free = usage.limit / 100 * 70 - usage.used - usage.needed

  claim if is_reserved and 0 <= free <= usage.limit { result == free / 2 }
  claim if not is_reserved and result is some(room) and room > 0 {
    room <= usage.limit / 8 and 2 * room <= free - min(usage.next, usage.limit / 100 * 30)
  }

  Usage { limit, used, needed, next } = usage
  allowance = try divide(limit, used, needed, next)
  Size.of(if is_reserved { (i128(limit / 100 * 70) - used - needed) / 2 } else { 2 * allowance })
}

pub fn process_limit() -> Size { read_size(:memory_limit) else Size.largest() }

// This is none where the runtime has no such number, as in a simulation.
fn read_size(metric: net.Metric) -> Size? { Size.of(try runtime.read(metric)) }

// Unreserved traffic gets an eighth of the limit, or half of what's spare if that's less, so it
// never takes the last of the memory. What reservations would need for their `next` messages isn't
// spare, up to 30% of the limit. A buffer can be twice the size of the bytes in it.
fn divide(limit: Size, used: Size, needed: Int, next: Size = 0) -> Size? {
  spec set_aside = min(next, limit / 100 * 30)

  claim (result is none) == (used + needed > limit / 100 * 70)
  claim if result is some(bytes) and bytes > 0 {
    2 * bytes <= limit / 8 and used + needed + set_aside + 4 * bytes <= limit / 100 * 70
  }

  claim if used + needed + set_aside <= limit / 100 * 44 and limit >= 1 << 20 {
    result == limit / 16
  }

  free = i128(limit / 100 * 70) - used - needed
  if free < 0 { return none }
  spare = max(free - min(next, limit / 100 * 30), 0)
  Size(min(limit / 8, spare / 2) / 2)
}

expect divide(limit: 1600, used: 100, needed: 100) == 100
expect divide(limit: 1600, used: 1000, needed: 80) == 10
expect divide(limit: 1600, used: 1000, needed: 120) == 0
expect divide(limit: 1600, used: 1000, needed: 121) is none
expect divide(limit: 1600, used: 1000, needed: 0, next: 80) == 10
expect divide(limit: 1600, used: 1000, needed: 0, next: 121) == 0
expect divide(limit: 1600, used: 600, needed: 0, next: each(480, 5000)) == 10
