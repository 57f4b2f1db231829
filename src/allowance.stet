// One limit, and what's left of it as its account runs.
import ./decay { Natural }
import ./tree { Id }
import ./workload { Positive }

// The part of each day that begins `opens` ticks after midnight. It may run past the next one.
pub data Window { opens: Natural, length: Positive, day: Positive }

// In each span of `period` ticks, an account may be charged `amount` of those in the window.
pub data Limit { account: Id, amount: Positive, period: Positive, window: Window? = none }

// Returns whether the window is open at a tick, and a later tick until which it stays that way.
fn Window.state_at(self, tick: Natural) -> (Bool, Natural) {
  since_opening = (tick - @opens).floor_mod(@day)
  is_open = since_opening < @length
  (is_open, tick - since_opening + if is_open { @length } else { @day })
}

// A limit as it stands until `next_change`. It's only brought up to date when it's needed, so the
// spans in which its account is idle cost nothing.
pub type Allowance {
  pub readonly limit: Limit,
  pub readonly next_change: Natural = 0,
  applies: Bool = false,
  left: Natural,
  span_end: Natural = 0,
}

pub fn Allowance.new(limit: Limit) -> Allowance { Allowance { limit, left: limit.amount } }

pub inline fn Allowance.is_used_up(self) -> Bool { @left == 0 }

// True if it holds its account, from the tick to which it last caught up until `next_change`.
pub inline fn Allowance.holds(self) -> Bool { @applies and @left == 0 }

pub inline fn Allowance.catch_up(edit self, now: Natural) {
  if now >= @next_change { @renew(now) }
}

fn Allowance.renew(edit self, now: Natural) {
  if now >= @span_end {
    @left = @limit.amount
    @span_end = now - now % @limit.period + @limit.period
  }

  (applies, until) = if @limit.window is some(window) {
    window.state_at(now)
  } else {
    (true, @span_end)
  }

  @applies = applies

  // While the window is shut, it doesn't matter how many spans go by.
  @next_change = if applies { min(until, @span_end) } else { until }
}

// Returns the most ticks that can be charged at once, from this one on.
pub inline fn Allowance.room(edit self, now: Natural) -> Natural {
  @catch_up(now)
  if @applies { min(@left, @next_change - now) } else { @next_change - now }
}

// Counts some ticks that there's room for, from this one on, and returns whether they used it up.
pub inline fn Allowance.charge(edit self, now: Natural, ticks: Positive) -> Bool {
  @catch_up(now)
  if now + ticks > @next_change or (@applies and ticks > @left) {
    panic("a turn is within its limits")
  }

  if @applies { @left -= ticks }
  @applies and @left == 0
}
