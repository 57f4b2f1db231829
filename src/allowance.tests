import random
import ./model

// Runs whenever there's room, in turns that are as long as they can be. A held tick is a dot.
fn timeline(limit: Limit, start: Natural, ticks: Size) -> Text {
  var allowance = Allowance.new(limit), drawing = ""
  while drawing.size < ticks {
    now = start + drawing.size
    room = allowance.room(now)
    if room > 0 {
      _ = allowance.charge(now, room)
      drawing.add("#".repeat(room))
    } else {
      drawing.add(".".repeat(allowance.next_change - now))
    }
  }

  drawing[..ticks]
}

test "spans are counted from the start of the run, and nothing carries over" {
  limit = Limit { account: 1, amount: 2, period: 5 }
  expect timeline(limit, start: 0, 12) == "##...##...##"
  expect timeline(limit, start: each(4, 5_000_000_000_004), 8) == "###...##"
}

test "a window includes its first tick and not its last, and doesn't move the spans" {
  window = Window { opens: 3, length: 6, day: 12 }
  expect timeline(Limit { account: 1, amount: 1, period: 6, window }, start: 0, 24)
    == "####..#..#######..#..###"
}

test "a window that crosses midnight is open as the run starts, and spans of days begin with it" {
  window = Window { opens: 9, length: 6, day: 12 }
  expect timeline(Limit { account: 1, amount: 2, period: 12, window }, start: 0, 27)
    == "##.########....########...."
  expect timeline(Limit { account: 1, amount: 2, period: 24, window }, start: 0, 27)
    == "##.######......########...."
}

test "other spans don't move for a window that crosses midnight, or for one that ends at it" {
  night = Window { opens: 9, length: 6, day: 12 }
  expect timeline(Limit { account: 1, amount: 2, period: 6, window: night }, start: 0, 15)
    == "##.########.##."

  evening = Window { opens: 9, length: 3, day: 12 }
  expect timeline(Limit { account: 1, amount: 2, period: 24, window: evening }, start: 0, 24)
    == "###########.#########..."
}

test "the spans that go by while a window is shut are passed in one step" {
  window = Window { opens: 1000, length: 10, day: 2000 }
  var allowance = Allowance.new(Limit { account: 1, amount: 1, period: 2, window })
  expect allowance.room(0) == 1000
}

test "it holds just when a count of the span's ticks says so, however they're taken" (seed: u32) {
  var rng = random.new(seed)
  day = 1 + rng.below(20)
  period = each(1 + rng.below(50), day * (1 + rng.below(3)))
  (opens, length, amount) = (rng.below(day), 1 + rng.below(day), 1 + rng.below(period))
  open_times = List.filled_by(length, n => (opens + n) % day)
  limit = Limit { account: 1, amount, period, window: Window { opens, length, day } }
  var allowance = Allowance.new(limit), counts = Map<Int, Int>(), now = 0
  for _ in 0..100 {
    room = allowance.room(now)
    is_held = open_times.has(now % day) and counts.get(model.span_of(limit, now)) == amount
    expect allowance.holds() == is_held and (room == 0) == is_held
    if is_held or rng.below(5) == 0 {
      now += 1 + rng.below(3) * rng.below(20)
      continue
    }

    turn = 1 + rng.below(room)
    _ = allowance.charge(now, turn)
    for tick in now..now + turn {
      if open_times.has(tick % day) { counts.increment(model.span_of(limit, tick)) }
    }

    now += turn
  }

  expect counts.all((_, count) => count <= amount)
}
