// Why a turn can be counted against a limit all at once, and why that keeps each night within it.
part of allowance

proof fn steady_ticks_count(
  limit: Limit,
  charged: [Int],
  now: Int,
  ticks: Int,
  applies: Bool,
  span: Int,
) {
  spec turn = range_list(now, now + ticks)

  require ticks > 0
  require every tick in now..now + ticks {
    limit.applies_at(tick) == applies and if applies { limit.span_at(tick) == span }
  }

  claim every other: Int {
    limit.spent(charged + turn, other)
      == limit.spent(charged, other) + if applies and other == span { ticks } else { 0 }
  }
}

proof fn spans_cover_nights(limit: Limit, charged: [Int]) {
  require every span: Int { limit.spent(charged, span) <= limit.amount }
  claim limit.covers_each_night(charged)

  if limit.window is some(night) and limit.head_start() > 0 {
    prove every date: Int { night.spent(charged, date) <= limit.amount } by {
      night_counts_in_span(limit, night, charged, date)
    }
  }
}

proof fn night_counts_in_span(limit: Limit, night: Window, charged: [Int], date: Int) {
  spec (evening, days) = ((date - 1) * night.day + night.opens, limit.period / night.day)

  require limit.window == night, limit.head_start() > 0

  claim night.spent(charged, date) <= limit.spent(charged, date.floor_div(days))

  prove every tick in evening..evening + night.length {
    limit.span_at(tick) == date.floor_div(days) and limit.applies_at(tick)
  } by {
    day_is_in_one_span(night.day, days, date, tick - evening)
  }
}

proof fn day_is_in_one_span(day: Int, days: Int, date: Int, time: Int) {
  require 0 <= time < day, days > 0
  claim (date * day + time).floor_div(days * day) == date.floor_div(days)
}
