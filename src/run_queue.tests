const half_life = 1000

fn queue_of(shares: [Shares]) -> RunQueue {
  var queue = RunQueue.new()
  for account, count in shares {
    seat = queue.add(account, count)
    queue.wake(seat)
  }

  queue
}

// Returns the seats that run, in order. Every turn is charged as the same tick, so nothing fades.
fn take_turns(edit queue: RunQueue, count: Size, tick: Size = 0) -> List<Seat> {
  List.filled_by(count, _ => {
    seat = queue.first() else panic("someone is runnable")
    queue.charge_first(Charge.at(tick, half_life), 1, true)
    seat
  })
}

test "equal siblings take turns, and a tie goes to the earlier seat" {
  var queue = queue_of([5, 5, 5])
  expect take_turns(edit queue, 6) == [0, 1, 2, 0, 1, 2]
}

test "turns follow shares" {
  var queue = queue_of([1, 3])
  expect take_turns(edit queue, 8) == [0, 1, 1, 1, 0, 1, 1, 1]
}

test "leaving and coming back doesn't jump the queue" {
  var queue = queue_of([1, 1])
  queue.charge_first(Charge.at(0, half_life), 1, false)
  queue.wake(0)
  queue.wake(0)
  expect take_turns(edit queue, 4) == [1, 0, 1, 0]
}

test "old use counts for less than new use" {
  var queue = queue_of([1])
  _ = take_turns(edit queue, 11)
  newcomer = queue.add(1, 1)
  queue.wake(newcomer)

  // Two half-lives on, the eleven ticks weigh 2.75.
  expect take_turns(edit queue, 5, tick: 2 * half_life) == [1, 1, 1, 0, 1]
}

test "a charge still breaks a tie after any number of half-lives" {
  var queue = queue_of([1, 1, 1])
  _ = take_turns(edit queue, 1)
  expect take_turns(edit queue, 3, tick: each(1, 63, 64, 126, 127, 128, 9999) * half_life)
    == [1, 2, 0]
}

test "a member who's stopped gets no turn, wherever they were, and comes back with their use" {
  var queue = queue_of([1, 1, 1, 1])
  for seat in [2, 0] { queue.stop(seat) }
  expect take_turns(edit queue, 4) == [1, 3, 1, 3]

  queue.stop(3)
  for seat in [3, 2] { queue.wake(seat) }
  expect take_turns(edit queue, 5) == [2, 2, 1, 2, 3]

  for seat in [3, 2, 1] { queue.stop(seat) }
  expect not queue.has_runnable()
}

test "stopping and waking, again and again, takes no more memory" {
  var queue = queue_of([1, 1])
  for _ in 0..100 {
    queue.stop(1)
    queue.wake(1)
  }

  expect queue.heap.size == 2
}
