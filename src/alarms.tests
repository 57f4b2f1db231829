import random
import ./helpers { one_of }

test "each alarm rings once, at its tick, whether it's near or far" (seed: u32) {
  scale = each(1, 64)
  var rng = random.new(seed), alarms = Alarms.new(200 * scale, expected_owners: 3 * scale)
  var due_at = Map<Owner, Int>(), now = 0
  for _ in 0..200 {
    for _ in 0..rng.below(3) {
      owner = Owner(1 + rng.below(20))
      if due_at.has(owner) { continue }

      wait = one_of(edit rng, [0, 1, 63, 64, 255, 256, 257, rng.below(9), rng.below(900)])
        * (1 + rng.below(scale))
      alarms.set(owner, now, wait)
      due_at[owner] = now + wait
    }

    expect alarms.is_empty() == due_at.is_empty()
    expect due_at.all((_, at) => now <= alarms.next <= at)
    if due_at.is_empty() { continue }

    now = alarms.next
    var ringing = alarms.take_due()
    while ringing != nobody {
      expect due_at.swap_remove(ringing) == now
      ringing = alarms.follower(ringing)
    }

    expect alarms.next > now
  }
}

test "a long wait for a lone alarm is passed in one step" {
  var alarms = Alarms.new(longest_wait: 1 << 40, expected_owners: 1)
  alarms.set(1, now: 0, wait: 3)
  alarms.set(2, now: 0, wait: 1 << 40)
  expect alarms.take_due() == 1 and alarms.next == 1 << 40
  expect alarms.take_due() == 2 and alarms.is_empty()
}

test "a wait in the wheel is passed in a few steps, however large the wheel is" (seed: u32) {
  var rng = random.new(seed)
  var alarms = Alarms.new(longest_wait: 1 << rng.below(20), expected_owners: 1 << rng.below(20))
  var now = rng.below(1 << 20)
  for _ in 0..5 {
    wait = 1 + rng.below(alarms.slots.size - 1)
    alarms.set(1, now, wait: 0)
    alarms.set(2, now, wait)
    expect alarms.take_due() == 1

    now += wait
    var steps = 0
    while alarms.next < now {
      expect alarms.take_due() == nobody
      steps += 1
    }

    expect steps <= 2 + wait / 4096
    expect alarms.next == now and alarms.take_due() == 2 and alarms.is_empty()
  }
}
