// Why a turn can be counted against a limit all at once.
part of allowance

proof fn steady_ticks_count(
  limit: Limit,
  charged: [Int],
  now: Int,
  ticks: Int,
  applies: Bool,
  span: Int,
) {
  spec turn = range_list(now, now + ticks)

  require ticks > 0
  require every tick in now..now + ticks {
    limit.applies_at(tick) == applies and if applies { tick / limit.period == span }
  }

  claim every other: Int {
    limit.spent(charged + turn, other)
      == limit.spent(charged, other) + if applies and other == span { ticks } else { 0 }
  }
}
