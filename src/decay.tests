type ShortHalfLife = Int where 1 <= it <= 5000

fn remembered_ticks(use: Use, tick: Natural, half_life: HalfLife) -> F64 {
  F64(Int(use.remembered(tick, half_life))) / F64(one_tick)
}

test "use halves with each half-life" {
  use = Use.new().plus(Charge.at(0, 100))
  for halvings in 0..=20 {
    expect use.remembered(100 * halvings, 100) == one_tick >> halvings
  }

  expect use.remembered(Int.max_value(), 100) == 0
}

test "use also fades between one half-life and the next" {
  use = Use.new().plus(Charge.at(0, 100))
  expect remembered_ticks(use, 50, 100).to_fixed(4) == "0.7071"
  for tick in 0..300 {
    expect use.remembered(tick + 1, 100) < use.remembered(tick, 100)
  }
}

test "lazy decay is within 0.1% of fading a float on every tick" (
  half_life: ShortHalfLife,
  spells: List<(u8, Bool)>,
) {
  rate = F64(0.5).pow(1.0 / F64(half_life))
  var use = Use.new(), eager = 0.0, tick = 0
  for (length, is_running) in spells {
    for _ in 0..Int(length) {
      if is_running {
        use = use.plus(Charge.at(tick, half_life))
        eager += 1.0
      }

      eager *= rate
      tick += 1
    }

    // The second term is ten units in the last place, for a use that has nearly faded away.
    expect (remembered_ticks(use, tick, half_life) - eager).abs() <= eager / 1000.0 + 0.00001
  }
}

test "the largest use that the longest half-life allows can still be charged and read" {
  last_tick = max_half_life - 1
  full = Use { amount: 4 * one_tick * max_half_life, epoch: 0 }
  charged = full.plus(Charge.at(last_tick, max_half_life))
  expect charged.remembered(last_tick, max_half_life)
    == full.remembered(last_tick, max_half_life) + one_tick
}

test "a charge stays the same until its next change" (half_life: ShortHalfLife, tick: u16) {
  change = next_change(tick, half_life)
  expect change > tick
  expect Charge.at(change - 1, half_life) == Charge.at(tick, half_life)
  expect Charge.at(change, half_life) != Charge.at(tick, half_life)
}
