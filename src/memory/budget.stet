// The rules that divide the memory limit. They work on plain numbers, which src/memory.stet reads.

// The broker aims to keep within this much of its limit.
fn ceiling(limit: Size) -> Size { limit / 100 * 70 }

// The most that's set aside for reservations' next messages, and so the most that one topic's
// reservations may need.
fn most_set_aside(limit: Size) -> Size { limit / 100 * 30 }

fn largest_unreserved_share(limit: Size) -> Size { limit / 8 }

// A little more than the most that a connection was seen to take, with its topic's kept message.
const connection_size = 24 << 10

// Whether a broker with this many clients, and nothing queued, could make one message's `copies`.
pub fn fits_idle_broker(copies: Int, clients: Int, limit: Size) -> Bool {
  claim result == (copies <= limit / 100 * 30 and clients * 24_576 + copies <= limit / 100 * 70)

  copies <= most_set_aside(limit) and i128(clients) * connection_size + copies <= ceiling(limit)
}

pub data Budget {
  limit: Size,
  used: Size,
  for_accepted: Size,  // what reserved messages will yet take, with the one that's being judged
  for_next: Size = 0,  // what one largest message for each reservation would take
}

// The claims' own account of the memory.
spec fn Budget.committed(self) -> Int { @used + @for_accepted }
spec fn Budget.set_aside(self) -> Int { min(@for_next, @limit / 100 * 30) }

pub fn Budget.fits(self) -> Bool {
  claim result == (@committed() <= @limit / 100 * 70)

  @used + @for_accepted <= ceiling(@limit)
}

fn Budget.free(self) -> Size { max(ceiling(@limit) - @used - @for_accepted, 0) }

fn Budget.spare(self) -> Size { max(@free() - min(@for_next, most_set_aside(@limit)), 0) }

// It's half of what's spare at most, so unreserved traffic never takes the last of the memory.
fn Budget.unreserved_share(self) -> Size {
  round_down_to_even(min(largest_unreserved_share(@limit), @spare() / 2))
}

fn round_down_to_even(size: Size) -> Size { size - size % 2 }

// Whether so much is spare that the unreserved share hasn't had to shrink.
pub fn Budget.is_ample(self) -> Bool {
  @fits() and @unreserved_share() == round_down_to_even(largest_unreserved_share(@limit))
}

// How many bytes unreserved subscribers may have waiting. A buffer can be twice the size of the
// bytes in it.
pub fn Budget.unreserved_allowance(self) -> Size {
  claim if result > 0 {
    2 * result <= @limit / 8 and @committed() + @set_aside() + 4 * result <= @limit / 100 * 70
  }

  claim if @committed() + @set_aside() <= @limit / 100 * 44 and @limit >= 1 << 20 {
    result == @limit / 16
  }

  @unreserved_share() / 2
}

// How many bytes the half-sent payloads of one kind of topic may hold. Each kind has its own room,
// so logs can't take what a reserved payload needs.
pub fn Budget.room_for_payloads(self, is_topic_reserved: Bool) -> Size {
  spec free = @limit / 100 * 70 - @committed()

  claim if is_topic_reserved and free >= 0 { result == free / 2 }
  claim if not is_topic_reserved and result > 0 {
    result <= @limit / 8 and 2 * result <= free - @set_aside()
  }

  if is_topic_reserved { @free() / 2 } else { @unreserved_share() }
}
