// One reserved subscription, and the messages that it has yet to be sent. Each subscriber has a
// connection of its own, so a frame can be cut at any byte and resumed in a later tick at no cost.

import ./demand { Demand, Horizon, head_start, parts_per_byte, rate_covers_slack }
import ./terms { Declaration, Frame, Lead, Name, Slack, Span, SubscriberId, Tick }

pub data Message {
  frame: Frozen<Frame>,
  due: Int,          // the last tick in which the frame's final byte may leave
  slack_left: Lead,  // how much of its publisher's slack it didn't use
}

// The bytes that a message takes in a queue, apart from its frame, which the lanes share.
pub const queue_entry_size = 24

// A queue that comes down to this many messages gives back the space that it grew to.
const short_queue = 16

// When it would have been due, had it used all of the slack.
spec fn Message.soonest_due(self) -> Int { @due - @slack_left }

pub type Lane {
  pub readonly subscriber: SubscriberId,
  pub readonly topic: Name,
  pub readonly declaration: Declaration,
  pub readonly deadline: Span,
  // like its topic's, but it starts at the lane's first tick, and only later messages move it
  pub readonly mark: Int = 0,
  pub readonly queue: Deque<Message> = Deque(),
  pub readonly sent: Size = 0,  // how many bytes of the first message have left
  pub readonly unsent_size: Int = 0,
}
  claim @unsent_size == @queue.items().sum(message => message.frame.size) - @sent
  claim if @queue.size == 0 { @sent == 0 } else { @sent < @queue[0].frame.size }

  // What's queued obeyed the declaration, in its size and in its spacing.
  claim every message in @queue.items() {
    message.frame.size <= @declaration.largest_frame()
      and message.soonest_due() + @declaration.interval <= @next_allowed() + @deadline
  }

  // Only a kept message, which comes first, leaves more than the slack.
  claim every at, message in @queue.items() {
    message.slack_left <= @declaration.slack + if at == 0 { @declaration.interval } else { 0 }
  }
  claim is_spaced(@queue.items(), @declaration.interval)

spec fn is_spaced(messages: [Message], interval: Int) -> Bool {
  every later in 0..messages.size {
    every earlier in 0..later {
      messages[earlier].due <= messages[later].due
        and messages[earlier].soonest_due() + interval <= messages[later].soonest_due()
    }
  }
}

// A kept message is due as if it had arrived now. But it uses none of its publisher's allowance, so
// it leaves the whole slack and the interval that any other message would have spent.
pub fn Lane.new(
  subscriber: SubscriberId,
  topic: Name,
  declaration: Declaration,
  deadline: Span,
  kept: Frozen<Frame>?,
  now: Tick,
) -> Lane {
  proved require if kept is some(frame) { frame.size <= declaration.largest_frame() }

  var lane = Lane { subscriber, topic, declaration, deadline, mark: now }
  if kept is some(frame) {
    slack_left = declaration.slack + declaration.interval
    lane.queue.push_back(Message { frame, due: now + deadline, slack_left })
    lane.unsent_size = frame.size
  }

  lane
}

pub fn Lane.worst_case(self) -> Demand { demand.worst_case(@declaration, @deadline) }

pub fn Lane.next_due(self) -> Int? { @queue.first()?.due }

// The first tick in which another message may arrive.
pub spec fn Lane.next_allowed(self) -> Int { @mark - @declaration.slack }

// How much of the slack the next message leaves unused, if it comes as soon as it may.
spec fn Lane.unused_slack(self, now: Int) -> Slack {
  max(@declaration.slack - max(@mark - now, 0), 0)
}

fn Lane.slack_left(self, now: Tick) -> Slack {
  claim result == @unused_slack(now)

  max(@declaration.slack - (max(@mark, now) - now), 0)
}

// No message is overdue, and none arrived in the future.
pub spec fn Lane.is_on_time(self, now: Int) -> Bool {
  @next_allowed() <= now + @declaration.interval
    and every message in @queue.items() { now < message.due <= now + @deadline }
}

pub spec fn Lane.has_message_due_by(self, tick: Int) -> Bool {
  @queue.size > 0 and @queue[0].due <= tick
}

// The first message that can fall due, whether it's queued or yet to come: its unsent size, the
// ticks until it's due, and the slack that it leaves.
spec fn Lane.first_owed(self, now: Int) -> (Int, Int, Lead) {
  if @queue.size > 0 {
    (@queue[0].frame.size - @sent, @queue[0].due - now, @queue[0].slack_left)
  } else {
    (@declaration.largest_frame(), max(@next_allowed() - now, 0) + @deadline, @unused_slack(now))
  }
}

// The most that can fall due in the next `ticks`, counting what's queued and what may yet arrive.
pub spec fn Lane.owed(self, now: Int, ticks: Int) -> Int {
  claim result >= 0

  (size, delay, slack) = @first_owed(now)
  if ticks < delay {
    0
  } else {
    size * parts_per_byte + head_start(@declaration, slack) + @worst_case().rate * (ticks - delay)
  }
}

// What the lane can demand from now on. It's worse than `worst_case` if a message has been waiting.
pub fn Lane.outlook(self, now: Tick) -> Demand {
  proved require @is_on_time(now)
  claim every horizon: Horizon { result.parts_due(horizon.ticks) == @owed(now, horizon.ticks) }
  claim result.rate == @worst_case().rate

  (size, delay, slack) = if @queue.first() is some(message) {
    (message.frame.size - @sent, message.due - now, message.slack_left)
  } else {
    wait = max(max(@mark, now) - now - @declaration.slack, 0)
    (@declaration.largest_frame(), wait + @deadline, Lead(@slack_left(now)))
  }

  // The head start covers the rest of a burst, whether that's queued or yet to come.
  Demand { ..@worst_case(), burst: size * parts_per_byte + head_start(@declaration, slack), delay }
}

// The bytes that are waiting to leave, in order.
pub spec fn Lane.unsent(self) -> [u8] {
  if @queue.size == 0 { return [] }
  @queue[0].frame.value[@sent..] + frames_of(@queue.items()[1..])
}

spec fn frames_of(messages: [Message]) -> [u8] { messages.flat_map(message => message.frame.value) }

pub spec fn Lane.has_terms_of(self, other: Lane) -> Bool {
  @subscriber == other.subscriber
    and @topic == other.topic
    and @declaration == other.declaration
    and @deadline == other.deadline
}

// Whether a frame of this size that arrives now obeys the declaration.
pub spec fn Lane.allows(self, frame_size: Int, now: Int) -> Bool {
  frame_size <= @declaration.largest_frame() and now >= @next_allowed()
}

pub spec fn Lane.has_queued(self, frame: Frozen<Frame>, now: Int, before: Lane) -> Bool {
  @has_terms_of(before)
    and @mark == max(before.mark, now) + @declaration.interval
    and @unsent() == before.unsent() + frame.value
    and @queue.items().last() is some(message)
    and message.due == now + @deadline
    and message.frame == frame
    and @queue.items() == before.queue.items() + [message]
}

pub fn Lane.enqueue(edit self, frame: Frozen<Frame>, now: Tick) {
  proved require @allows(frame.size, now), @is_on_time(now)
  claim @has_queued(frame, now, old self)

  // The message was already counted among those that might arrive.
  claim every horizon: Horizon {
    @owed(now, horizon.ticks) <= (old self).owed(now, horizon.ticks)
  }

  message = Message { frame, due: now + @deadline, slack_left: @slack_left(now) }
  @unsent_size = @unsent_size.checked_add(frame.size) else panic("the queue is all in memory")
  @queue.push_back(message)
  @mark = max(@mark, now) + @declaration.interval
}

// Moves as much of the first message to `output` as fits in `room`, and returns how much that was.
pub fn Lane.send(edit self, room: Size, edit output: List<u8>) -> Size {
  proved require @queue.size > 0
  claim result == min(room, old @queue[0].frame.size - old @sent)
  claim output.size == old output.size + result
  claim output + @unsent() == old output + old @unsent()
  claim @has_sent(result, old self)

  frame = @queue[0].frame
  size = min(room, frame.size - @sent)
  output.extend(frame[@sent..@sent + size])
  @sent += size
  @unsent_size -= size
  if @sent == frame.size {
    @queue.pop_front()
    @sent = 0
    if @queue.size == short_queue { @queue.shrink_to_fit() }
  }

  size
}

// Whether only sending has happened since `before`: what's still queued has the deadline that it
// had.
pub spec fn Lane.is_remainder_of(self, before: Lane) -> Bool {
  @has_terms_of(before)
    and @mark == before.mark
    and @queue.size <= before.queue.size
    and @queue.items() == before.queue.items()[before.queue.size - @queue.size..]
}

pub spec fn Lane.has_sent(self, size: Int, before: Lane) -> Bool {
  @has_terms_of(before)
    and @mark == before.mark
    and before.queue.size > 0
    and if before.sent + size == before.queue[0].frame.size {
      @queue.items() == before.queue.items()[1..] and @sent == 0
    } else {
      @queue.items() == before.queue.items() and @sent == before.sent + size
    }
}

// Each byte that's sent comes off what's owed, from its message's deadline on.
pub proof fn sending_pays(before: Lane, after: Lane, size: Int, now: Int, ticks: Int) {
  require after.has_sent(size, before), before.is_on_time(now)
  claim if before.has_message_due_by(now + ticks) {
    after.owed(now, ticks) <= before.owed(now, ticks) - size * parts_per_byte
  } else {
    not after.has_message_due_by(now + ticks)
  }

  if after.queue.size < before.queue.size {
    spec (_, delay, slack) = before.first_owed(now)
    spec (_, next_delay, next_slack) = after.first_owed(now)
    spec declaration = before.declaration

    // The next message is due an interval later, or else it has used slack to make up for that.
    prove delay <= next_delay and next_slack + declaration.interval <= slack + (next_delay - delay)
    rate_covers_slack(declaration, slack, next_slack, next_delay - delay, frames: 1)
  }
}

// A publisher that waits earns slack, but never more than its worst case allows for.
pub proof fn waiting_adds_nothing(lane: Lane, now: Int, ticks: Int) {
  claim lane.owed(now + 1, ticks) <= lane.owed(now, ticks + 1)
  claim if not lane.has_message_due_by(now + 1 + ticks) {
    lane.owed(now + 1, ticks) <= lane.worst_case().parts_due(ticks)
  }

  spec slack = lane.unused_slack(now + 1)
  rate_covers_slack(lane.declaration, lane.unused_slack(now), slack, ticks: 1, frames: 0)
  rate_covers_slack(lane.declaration, lane.declaration.slack, slack, ticks: 0, frames: 0)
}
