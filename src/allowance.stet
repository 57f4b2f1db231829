// One limit, and what's left of it as its account runs.
part proofs/allowance

import ./numbers { Natural, Positive }
import ./tree { Id }

// The part of each day that begins `opens` ticks after midnight. It may run past the next one.
pub data Window { opens: Natural, length: Positive, day: Positive }
  where opens < day and length <= day

// In each span of `period` ticks, an account may be charged `amount` of those in the window.
pub data Limit { account: Id, amount: Positive, period: Positive, window: Window? = none }

spec fn Window.is_open_at(self, tick: Int) -> Bool { (tick - @opens).floor_mod(@day) < @length }

pub spec fn Limit.applies_at(self, tick: Int) -> Bool {
  if @window is some(window) { window.is_open_at(tick) } else { true }
}

// How long before the run the first span begins. Spans of whole days would split a window that
// crosses midnight, so they're counted from when it opens on the evening before.
fn Limit.head_start(self) -> Natural {
  window = @window else return 0
  crosses_midnight = window.length > window.day - window.opens
  if crosses_midnight and @period % window.day == 0 { window.day - window.opens } else { 0 }
}

// The run's first span is 0.
spec fn Limit.span_at(self, tick: Int) -> Int { (tick + @head_start()).floor_div(@period) }

// How many of these ticks count against the limit in a span.
pub spec fn Limit.spent(self, ticks: [Int], span: Int) -> Int {
  ticks.count(tick => @span_at(tick) == span and @applies_at(tick))
}

// How many of these ticks are in the window that opens on the evening before a day. The run's first
// day is 0.
spec fn Window.spent(self, ticks: [Int], date: Int) -> Int {
  ticks.count(tick => 0 <= tick - ((date - 1) * @day + @opens) < @length)
}

// True unless a limit by whole days crosses midnight, and one night has more than its amount.
spec fn Limit.covers_each_night(self, ticks: [Int]) -> Bool {
  if @window is some(night)
      and night.opens + night.length > night.day
      and @period % night.day == 0 {
    every date: Int { night.spent(ticks, date) <= @amount }
  }
}

// Returns whether the window is open at a tick, and a later tick until which it stays that way.
fn Window.state_at(self, tick: Natural) -> (Bool, Natural) {
  claim result.1 > tick and every later in tick..result.1 { @is_open_at(later) == result.0 }

  since_opening = (tick - @opens).floor_mod(@day)
  is_open = since_opening < @length
  (is_open, tick - since_opening + if is_open { @length } else { @day })
}

// A limit as it stands from `since` until `next_change`. It's only brought up to date when it's
// needed, so the spans in which its account is idle cost nothing.
pub type Allowance {
  pub readonly limit: Limit,
  pub readonly since: Natural = 0,
  pub readonly next_change: Natural = 0,
  applies: Bool = false,
  left: Natural,
  span_end: Natural = 0,
  span: ProofOnly<Int> = proof_only(-1),
  // Every tick that its account has been charged.
  pub readonly charged: ProofOnly<List<Int>> = proof_only([]),
}
  // In no span is the account charged more than the amount, on the ticks where the limit applies.
  claim every span: Int { @limit.spent(@charged, span) <= @limit.amount }
  claim @limit.covers_each_night(@charged)
  claim @limit.spent(@charged, @span) == @limit.amount - @left
  claim every span: Int { span <= @span or @limit.spent(@charged, span) == 0 }
  claim @span_end == max((@span + 1) * @limit.period - @limit.head_start(), 0)
  claim @span <= @limit.span_at(@since) and @since <= @next_change
  claim every tick in @since..@next_change {
    @limit.applies_at(tick) == @applies and if @applies { @limit.span_at(tick) == @span }
  }

pub fn Allowance.new(limit: Limit) -> Allowance {
  claim result.limit == limit and result.charged.is_empty()

  Allowance { limit, left: limit.amount }
}

pub inline fn Allowance.is_used_up(self) -> Bool { @left == 0 }

// True if it holds its account, from `since` until `next_change`.
pub inline fn Allowance.holds(self) -> Bool {
  claim every tick in @since..@next_change {
    result
      == (@limit.applies_at(tick) and @limit.spent(@charged, @limit.span_at(tick)) == @limit.amount)
  }

  @applies and @left == 0
}

pub inline fn Allowance.catch_up(edit self, now: Natural) {
  if now >= @next_change { @renew(now) }
}

fn Allowance.renew(edit self, now: Natural) {
  proved require now >= @next_change
  claim @since == now and now < @next_change

  @since = now
  if now >= @span_end {
    @span = proof_only(@limit.span_at(now))
    @left = @limit.amount
    @span_end = now - (now + @limit.head_start()) % @limit.period + @limit.period
  }

  (applies, until) = if @limit.window is some(window) {
    window.state_at(now)
  } else {
    (true, @span_end)
  }

  @applies = applies

  // While the window is shut, it doesn't matter how many spans go by.
  @next_change = if applies { min(until, @span_end) } else { until }
}

// Returns the most ticks that can be charged at once, from this one on.
pub inline fn Allowance.room(edit self, now: Natural) -> Natural {
  @catch_up(now)
  if @applies { min(@left, @next_change - now) } else { @next_change - now }
}

// Counts some ticks that there's room for, from this one on, and returns whether they used it up.
pub inline fn Allowance.charge(edit self, now: Natural, ticks: Positive) -> Bool {
  require now >= @since
  claim @charged == old @charged + range_list(now, now + ticks)

  @catch_up(now)
  if now + ticks > @next_change or (@applies and ticks > @left) {
    panic("a turn is within its limits")
  }

  proof steady_ticks_count(@limit, @charged, now, ticks, @applies, @span)
  proof spans_cover_nights(@limit, @charged + range_list(now, now + ticks))
  if @applies { @left -= ticks }
  @charged = proof_only(@charged + range_list(now, now + ticks))
  @applies and @left == 0
}
