import random
import ./allowance { Window }
import ./books { Books, Reading }
import ./entitlement
import ./helpers { add_clerk, add_department, departments_then_clerks, one_of, random_tree }
import ./model { Model }
import ./plain { Plain }
import ./tree { Id }

type ShortHalfLife = Int where 1 <= it <= 60

// A processor, with the books that are kept from its log.
type Server { processor: Processor, books: Books, readings: List<Reading> = [] }

fn Server.new(city: Tree, tasks: [Task], half_life: HalfLife, limits: [Limit] = []) -> Server {
  Server {
    processor: Processor.new(city, tasks, half_life, limits),
    books: Books.new(city, half_life, limits),
  }
}

fn Server.run_until(edit self, end: Natural) {
  var log = Log.new(room: 3, @processor.account_count)
  while @processor.now < end {
    @processor.run(end, edit log)
    @books.post(log)
  }

  meters = @processor.meters()
  @books.balance(meters, end)
  @readings = List.filled_by(meters.size, id => @books.reading(id, meters[id], end))
}

pub fn uses_rows(processor: Processor) -> Bool { processor.scheduler is :rows(_) }

// Makes a small tree, which may have empty departments and idle clerks, and some tasks for it.
fn random_city(seed: u32) -> (Tree, List<Task>) {
  var rng = random.new(seed)
  kinds = departments_then_clerks(1 + rng.below(5), 1 + rng.below(10))
  (city, clerks) = random_tree(edit rng, kinds, (edit draw) => 1 + draw.below(4))
  tasks = List.filled_by(rng.below(12), _ => Task {
    clerk: one_of(edit rng, clerks),
    start: rng.below(8) * 10,
    run: 1 + rng.below(8),
    sleep: rng.below(4) * rng.below(20),
    repeat: 1 + rng.below(4),
    copies: 1 + rng.below(3),
  })

  if seed % 2 == 0 { return (city, tasks) }

  // Only a pruned tree is sure to have its siblings together, as the rows need.
  (pruned, new_ids) = city.pruned_to(clerks)
  (pruned, tasks.map(task => Task { ..task, clerk: new_ids[task.clerk] else panic("it's kept") }))
}

// Makes some limits, on any accounts. A day is so short that a span may take in several, and some
// spans are whole days.
fn random_limits(city: Tree, seed: u32) -> List<Limit> {
  var rng = random.new(~seed)
  day = 2 + rng.below(40)
  List.filled_by(1 + rng.below(8), _ => {
    ticks = 1 + rng.below(one_of(edit rng, [4, 30, 150]))
    period = if rng.below(4) == 0 { ticks.round_up(day) } else { ticks }
    window = Window { opens: rng.below(day), length: 1 + rng.below(day), day }
    Limit {
      account: 1 + rng.below(city.accounts.size - 1),
      amount: 1 + rng.below(1 + rng.below(period)),
      period,
      window: if rng.below(2) == 0 { window } else { none },
    }
  })
}

fn is_close(fixed: i128, one: i128, expected: F64, tolerance: F64) -> Bool {
  (F64(Int(fixed * 1_000_000_000 / one)) / 1e9 - expected).abs() <= tolerance
}

fn fade(ticks: Int, half_life: Int) -> F64 { F64(0.5).pow(F64(ticks) / F64(half_life)) }

test "it agrees with the plain model, however often it's read" (
  seed: u32,
  half_life: ShortHalfLife,
) {
  (city, tasks) = random_city(seed)
  expect_as_modeled(city, tasks, half_life, limits: [], stride: each(1, 45))
}

test "it agrees with the plain model under limits" (seed: u32, half_life: ShortHalfLife) {
  (city, tasks) = random_city(seed)
  expect_as_modeled(city, tasks, half_life, random_limits(city, seed), stride: each(1, 45))
}

// The weight of a tick hardly ever changes here, so turns are as long as their limits allow.
test "it agrees with the plain model under limits, when turns are long" (seed: u32) {
  (city, tasks) = random_city(seed)
  long_tasks = tasks.first_items(3).map(task => Task { ..task, run: 10 * task.run })
  expect_as_modeled(city, long_tasks, 100_000, random_limits(city, seed), stride: 90)
}

fn expect_as_modeled(city: Tree, tasks: [Task], half_life: HalfLife, limits: [Limit], stride: Int) {
  var server = Server.new(city, tasks, half_life, limits)
  var plain = Model.new(city.accounts, tasks, half_life, limits)
  for end in 0..=min(model.max_half_lives * half_life, 270) by stride {
    server.run_until(end)
    while plain.now < end { plain.step() }

    expect server.readings[root].received == plain.received[root]
    expect server.processor.is_finished() == plain.is_finished()
    for id in 1..city.accounts.size {
      reading = server.readings[id]
      remembered = plain.remembered[id]
      expect reading.received == plain.received[id] and reading.held == plain.held[id]
      expect is_close(reading.entitled, entitlement.one_tick, plain.entitled[id], 1e-8)
      expect is_close(reading.remembered, decay.one_tick, remembered, remembered / 1000.0 + 1e-5)
    }
  }
}

test "entitlements are rounded to the last bit as the plain program's are" (seed: u32) {
  (city, tasks) = random_city(seed)
  var server = Server.new(city, tasks, 50), simple = Plain.new(city, tasks, 50)
  for end in 0..=300 by 60 {
    server.run_until(end)
    simple.run_until(end)
    expect server.readings.map(reading => reading.entitled)
      == simple.books.map(books => books.earned)
  }
}

test "nobody's time changes when a clerk splits their work into more tasks" (
  seed: u32,
  half_life: ShortHalfLife,
) {
  (city, others) = random_city(seed)
  clerk = city.accounts.find_last_where(account => account.kind == :clerk) else panic("it has one")
  split = each(
    Task { clerk, run: 200, copies: 1000 },
    Task { clerk, run: 1, copies: 200 },
    Task { clerk, run: 1, repeat: 200 },
  )
  limits = if each(false, true) { random_limits(city, seed) } else { [] }
  var honest = Server.new(city, others + [Task { clerk, run: 200 }], half_life, limits)
  var greedy = Server.new(city, others + [split], half_life, limits)
  for end in 0..=200 by 20 {
    honest.run_until(end)
    greedy.run_until(end)
    for id in 1..city.accounts.size {
      expect greedy.readings[id].received == honest.readings[id].received
      expect greedy.readings[id].remembered == honest.readings[id].remembered
    }
  }
}

test "a newcomer has the processor for one half-life, and then shares it" {
  var city = Tree.new()
  parks = add_department(edit city)
  regular = add_clerk(edit city, parks)
  newcomer = add_clerk(edit city, parks)
  var server = Server.new(
    city,
    [Task { clerk: regular, run: 9999 }, Task { clerk: newcomer, start: 2000, run: 9999 }],
    100,
  )

  server.run_until(2100)
  expect server.readings[newcomer].received == 100
  server.run_until(2300)
  expect server.readings[newcomer].received == 200
}

test "use fades at the set rate, and nothing overflows, however long the half-life" (seed: u32) {
  var rng = random.new(seed), city = Tree.new()
  parks = add_department(edit city, tree.max_shares)
  (ann, bob) = (add_clerk(edit city, parks), add_clerk(edit city, parks, tree.max_shares))
  half_life = min((1 << each(7..=40)) + rng.below(3) - 1, decay.max_half_life)

  // Ann has the processor to herself, and Bob's two tasks have it after her.
  (start, run, rest) = (rng.below(half_life), 4 * half_life, rng.below(3 * half_life))
  var server = Server.new(
    city,
    [
      Task { clerk: ann, start, run },
      Task { clerk: bob, start: start + run, run: run / 2, copies: 2 },
    ],
    half_life,
  )

  server.run_until(start + 2 * run + rest)
  expect server.processor.is_finished()
  for (id, ticks, ticks_since) in [
    (parks, 2 * run, rest),
    (ann, run, run + rest),
    (bob, run, rest),
  ] {
    reading = server.readings[id]
    expect reading.received == ticks
    expect (reading.entitled + entitlement.one_tick / 2) / entitlement.one_tick == ticks

    // This is the sum of what's left of each tick.
    left =
      fade(ticks_since, half_life) * (1.0 - fade(ticks, half_life)) / (fade(-1, half_life) - 1.0)
    expect (F64(Int(reading.remembered)) / F64(decay.one_tick) - left).abs() <= left / 1000.0
  }
}

// Idle accounts can move any script from the rows to the heaps, so those mustn't be far slower.
test "the heaps take a turn of any length in a step or two" (seed: u32) {
  var rng = random.new(seed)
  kinds = departments_then_clerks(1 + rng.below(3), 1 + rng.below(6))
  (city, clerks) = random_tree(edit rng, kinds, (edit draw) => 1 << draw.below(10))
  tasks = clerks.map(clerk => Task {
    clerk,
    start: rng.below(3) * rng.below(2000),
    run: 1 + rng.below(2000),
  })

  half_life = 1024 * (1 + rng.below(200))
  var heaps = HeapScheduler.new(city, half_life), workload = Workload.new(tasks, city.accounts.size)
  var log = Log.new(room: 99, city.accounts.size), woken = List<Id>()
  var limiter = Limiter.new(city, [])
  var now = 0, turn: (Id, Int, Int)? = none, steps = 0
  while heaps.has_runnable() or workload.has_sleepers() {
    if now == workload.next_wake() {
      wake_tasks(edit heaps, edit workload, proof_only(limiter), edit woken, now, edit log)
    }

    // A turn lasts until someone else is next, a task is due, or a tick's weight changes.
    clerk = if heaps.has_runnable() { heaps.next_clerk() } else { root }
    this_turn = (clerk, workload.next_wake(), decay.next_change(now, half_life))
    steps = if turn == this_turn { steps + 1 } else { 1 }
    turn = this_turn
    expect steps <= 2
    now = take_step(edit heaps, edit workload, edit limiter, now, log.horizon(), edit log)
  }
}
