// Answers a connection's questions about memory. It reads the process's own figures, the broker's
// estimates (memory/estimates.stet) and the payloads that are arriving (memory/half_sent.stet),
// and leaves the rules to memory/budget.stet.
import net
import runtime
import server/config
import ./broker { Hub }
import ./memory/budget { Budget }
import ./memory/half_sent { HalfSent, Hold }
import ./terms { PayloadSize }

// The check that refuses a message as `full`. Returns none if there's no memory for its reserved
// subscribers' copies, and otherwise the budget with those counted.
pub fn budget_if_message_fits(topic: Str, size: PayloadSize) -> Budget? {
  budget = draw_up_budget(topic, size)

  // The server's check isn't enough. It leaves out what connections hold, such as a blocked write.
  if config.has_memory_for_growth(budget.for_accepted) and budget.fits() { budget } else { none }
}

// The allowance for a new unreserved subscriber's copy of a kept message. That has no reserved
// copies, and if there's no memory for it then it's missed, and not refused.
pub fn allowance_for_kept(topic: Str) -> Size {
  budget = budget_if_message_fits(topic, size: 0) else return 0
  budget.unreserved_allowance()
}

// Holds memory for a payload that has yet to arrive, if there's room for it.
pub fn hold_payload(topic: Str, size: PayloadSize) -> Hold? {
  is_topic_reserved = Hub.is_topic_reserved(topic)
  budget = try budget_if_message_fits(topic, size)
  HalfSent.add(topic, size, is_topic_reserved, budget.room_for_payloads(is_topic_reserved))
}

fn draw_up_budget(topic: Str, size: PayloadSize) -> Budget {
  limit = process_limit()
  used = memory_in_use()

  // Searching the subscribers is only worth its time if memory could be short. An output that the
  // quick estimate doesn't cover is in use already, and can only double.
  most = to_size(i128(Hub.memory_to_publish_anything()) + used)
  at_worst = Budget { limit, used, for_accepted: most }
  if at_worst.is_ample() { return at_worst }

  Budget {
    limit,
    used,
    for_accepted: to_size(Hub.memory_to_publish(topic, size)),
    for_next: Hub.memory_for_largest_messages(),
  }
}

// Some of the payloads may be in the sample too. Other topics' have too small a share to matter.
fn memory_in_use() -> Size {
  sample = read_size(:memory) else 0
  to_size(i128(sample) + HalfSent.total(is_topic_reserved: true))
}

fn to_size(bytes: i128) -> Size { Size.of(bytes) else panic("the buffers are all in memory") }

pub fn process_limit() -> Size { read_size(:memory_limit) else Size.largest() }

// This is none where the runtime has no such number, as in a simulation.
fn read_size(metric: net.Metric) -> Size? { Size.of(try runtime.read(metric)) }
