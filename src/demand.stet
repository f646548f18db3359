// The schedulability check. Sending the earliest deadline first meets every deadline, provided that
// for every n, the bytes that can fall due in the next n ticks fit in n ticks of the link.
//
// The bytes that one subscription can have due rise in steps, one for each message. The check uses
// the straight line over the tops of those steps, which makes it conservative, and quick.

import ./terms { Capacity, Declaration, Lead, Span, max_frame_size, max_span }

// Bursts and rates are in parts of a byte, and are rounded up. This number is divisible by 1 to 16,
// so most short intervals need no rounding.
pub const parts_per_byte = 720_720

pub type Rate = Int where 0 <= it <= max_frame_size * parts_per_byte
pub type Burst = Int where 0 <= it <= (1 + 2 * max_span) * max_frame_size * parts_per_byte
pub type Delay = Int where 0 <= it <= 2 * max_span

// At most `burst` falls due `delay` ticks from now, and at most `rate` in each tick after
// that.
pub data Demand { burst: Burst, delay: Delay, rate: Rate }

// The most that a subscription can demand, whenever it starts to. If it has a kept message to be
// sent, a whole burst may follow at once, and fall due in the same tick.
pub fn worst_case(declaration: Declaration, deadline: Span, has_kept: Bool = false) -> Demand {
  lead: Lead = declaration.slack + if has_kept { declaration.interval } else { 0 }
  Demand {
    burst: declaration.largest_frame() * parts_per_byte + head_start(declaration, lead),
    delay: deadline,
    rate: rate_of(declaration),
  }
}

// The burst is 1 + SLACK ÷ INTERVAL largest frames, to the next part of a byte, and slack adds
// nothing to the rate.
pub proof fn a_little_slack_costs_little(declaration: Declaration, deadline: Span) {
  spec worst = worst_case(declaration, deadline)
  spec frame = (12 + declaration.largest) * parts_per_byte
  spec interval = declaration.interval

  claim worst.delay == deadline and worst.rate == frame.ceil_div(interval)
  claim (worst.burst - 1) * interval
    < frame * (interval + declaration.slack)
    <= worst.burst * interval
}

// A kept message counts as just one more largest frame.
pub proof fn kept_message_costs_one_frame(declaration: Declaration, deadline: Span) {
  spec plain = worst_case(declaration, deadline)
  spec with_kept = worst_case(declaration, deadline, has_kept: true)

  claim with_kept.burst == plain.burst + (12 + declaration.largest) * parts_per_byte
  claim with_kept.delay == plain.delay and with_kept.rate == plain.rate
}

// How much more a publisher can send by running `slack` ticks ahead. It isn't the rate times the
// slack, which would multiply the rate's rounding.
pub fn head_start(declaration: Declaration, slack: Lead) -> Int {
  claim 0 <= result <= 2 * max_span * max_frame_size * parts_per_byte
  claim (result - 1) * declaration.interval
    < declaration.largest_frame() * parts_per_byte * slack
    <= result * declaration.interval

  (declaration.largest_frame() * parts_per_byte * slack).ceil_div(declaration.interval)
}

pub fn rate_of(declaration: Declaration) -> Rate {
  claim result * declaration.interval >= declaration.largest_frame() * parts_per_byte

  (declaration.largest_frame() * parts_per_byte).ceil_div(declaration.interval)
}

// Each tick earns a tick of slack, and each frame spends an interval of it. The rate covers that.
pub proof fn rate_covers_slack(
  declaration: Declaration,
  before: Lead,
  after: Lead,
  ticks: Int,
  frames: Int,
) {
  require ticks >= 0, after + frames * declaration.interval <= before + ticks
  claim head_start(declaration, after) + frames * declaration.largest_frame() * parts_per_byte
    <= head_start(declaration, before) + rate_of(declaration) * ticks

  spec frame = declaration.largest_frame() * parts_per_byte
  spec interval = declaration.interval
  prove frame * (after + frames * interval) <= frame * (before + ticks)
  prove frame * ticks <= rate_of(declaration) * interval * ticks
}

// A number of ticks from now, which has no upper limit.
pub spec data Horizon { ticks: Int }

pub spec fn Demand.parts_due(self, ticks: Int) -> Int {
  claim result >= 0

  if ticks < @delay { 0 } else { @burst + @rate * (ticks - @delay) }
}

pub spec fn total_due(demands: [Demand], ticks: Int) -> Int {
  demands.sum(demand => demand.parts_due(ticks))
}

pub spec fn total_rate(demands: [Demand]) -> Int { demands.sum(demand => demand.rate) }

pub spec fn fits_within(demands: [Demand], capacity: Int, ticks: Int) -> Bool {
  ticks < 0 or total_due(demands, ticks) <= capacity * parts_per_byte * ticks
}

pub spec fn is_feasible(demands: [Demand], capacity: Int) -> Bool {
  total_rate(demands) <= capacity * parts_per_byte
    and every horizon: Horizon { fits_within(demands, capacity, horizon.ticks) }
}

pub proof fn fits_alone(demand: Demand, capacity: Capacity) {
  spec supply = capacity * parts_per_byte

  claim is_feasible([demand], capacity)
    == (demand.rate <= supply and demand.burst <= supply * demand.delay)

  one_more([], demand, capacity)
}

pub fn fit(demands: [Demand], capacity: Capacity) -> Bool {
  claim result == is_feasible(demands, capacity)

  by_delay = demands.sorted_by(demand => demand.delay)
  sorted_fit(by_delay, capacity)
}

// The total only jumps at a demand's delay, and between jumps it grows no faster than the link's
// room does. So it's enough to look at the jumps.
fn sorted_fit(demands: [Demand], capacity: Capacity) -> Bool {
  proved require is_sorted_by_delay(demands)
  claim result == is_feasible(demands, capacity)

  supply = capacity * parts_per_byte
  var ticks: Delay = 0, due = 0, rate = 0
  for at, demand in demands {
    // The loop stops at the first excess, which is why these sums stay small.
    invariant 0 <= rate <= supply and 0 <= due <= supply * ticks
    invariant rate == total_rate(demands[..at]) and due == total_due(demands[..at], ticks)

    // The demands so far fit at every horizon, and not only at their jumps.
    invariant is_feasible(demands[..at], capacity)

    proof grows_linearly(demands[..at], ticks, demand.delay)
    proof one_more(demands[..at], demand, capacity)
    due += rate * (demand.delay - ticks) + demand.burst
    rate += demand.rate
    ticks = demand.delay
    if rate > supply or due > supply * ticks {
      proof part_is_feasible(demands, at + 1, capacity)
      return false
    }
  }

  true
}

spec fn is_sorted_by_delay(demands: [Demand]) -> Bool {
  every later in 0..demands.size {
    every earlier in 0..later { demands[earlier].delay <= demands[later].delay }
  }
}

proof fn grows_linearly(demands: [Demand], from: Int, to: Int) {
  require from <= to, every demand in demands { demand.delay <= from }
  claim total_due(demands, to) == total_due(demands, from) + total_rate(demands) * (to - from)

  if demands.size > 0 { grows_linearly(demands[..demands.size - 1], from, to) }
}

proof fn one_more(demands: [Demand], last: Demand, capacity: Int) {
  require is_feasible(demands, capacity), every demand in demands { demand.delay <= last.delay }
  claim is_feasible(demands + [last], capacity)
    == (total_rate(demands + [last]) <= capacity * parts_per_byte
      and fits_within(demands + [last], capacity, last.delay))

  spec all = demands + [last]
  if total_rate(all) <= capacity * parts_per_byte and fits_within(all, capacity, last.delay) {
    prove every horizon: Horizon { fits_within(all, capacity, horizon.ticks) } by {
      if horizon.ticks >= last.delay { grows_linearly(all, last.delay, horizon.ticks) }
    }
  }
}

proof fn part_is_feasible(demands: [Demand], count: Int, capacity: Int) {
  require 0 <= count <= demands.size
  claim if is_feasible(demands, capacity) { is_feasible(demands[..count], capacity) }
}
