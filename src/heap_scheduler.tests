import ./helpers { add_clerk, add_department, run_tick }
import ./ledger { Ledger }

fn HeapScheduler.charge_tick(
  edit self,
  edit ledger: Ledger,
  tick: Natural,
  has_more: fn(Id) -> Bool,
) {
  run_tick(edit self, tick, clerk => {
    ledger.charge(clerk, 1)
    has_more(clerk)
  })
}

test "a department's time depends on its shares, and not on how many clerks it has" {
  var city = Tree.new()
  parks = add_department(edit city, 1)
  water = add_department(edit city, 3)
  clerks = [
    add_clerk(edit city, parks, 1),
    add_clerk(edit city, parks, 4),
    add_clerk(edit city, water),
  ]

  var scheduler = HeapScheduler.new(city, decay.max_half_life), ledger = Ledger.new(city)
  for clerk in clerks { scheduler.wake(clerk) }
  for tick in 0..400 { scheduler.charge_tick(edit ledger, tick, _ => true) }
  expect ledger.ticks == [400, 100, 300, 20, 80, 300]
}

test "a clerk who stops and starts again after every tick gains nothing" {
  var city = Tree.new()
  parks = add_department(edit city)
  restarter = add_clerk(edit city, parks)
  steady = add_clerk(edit city, parks)

  var scheduler = HeapScheduler.new(city, each(1, 7, 1000)), ledger = Ledger.new(city)
  scheduler.wake(steady)
  for tick in 0..100 {
    scheduler.wake(restarter)
    scheduler.charge_tick(edit ledger, tick, clerk => clerk == steady)
  }

  expect ledger.ticks == [100, 100, 50, 50]
}

test "a department is runnable until its last clerk stops, and its use outlasts that" {
  var city = Tree.new()
  parks = add_department(edit city)
  clerks = [add_clerk(edit city, parks), add_clerk(edit city, parks)]

  var scheduler = HeapScheduler.new(city, 1)
  expect not scheduler.has_runnable()
  for clerk in clerks { scheduler.wake(clerk) }
  run_tick(edit scheduler, 0, _ => false)
  expect scheduler.has_runnable()
  run_tick(edit scheduler, 1, _ => false)
  expect not scheduler.has_runnable()
  expect scheduler.use_of(parks).remembered(2, half_life: 1)
    == decay.one_tick / 4 + decay.one_tick / 2
}

test "nobody starves when a round of turns takes hundreds of half-lives" {
  var city = Tree.new()
  parks = add_department(edit city)
  clerks = List.filled_by(300, _ => add_clerk(edit city, parks))

  var scheduler = HeapScheduler.new(city, 1), ledger = Ledger.new(city)
  for clerk in clerks { scheduler.wake(clerk) }
  for tick in 0..900 { scheduler.charge_tick(edit ledger, tick, _ => true) }
  expect clerks.all(clerk => ledger.ticks[clerk] == 3)
}

test "nobody below a held department runs, and on release it catches up by its use" {
  var city = Tree.new()
  (parks, water) = (add_department(edit city), add_department(edit city))
  (ann, bob) = (add_clerk(edit city, parks), add_clerk(edit city, parks))
  cy = add_clerk(edit city, water)

  var scheduler = HeapScheduler.new(city, decay.max_half_life), ledger = Ledger.new(city)
  for clerk in [ann, cy] { scheduler.wake(clerk) }
  for tick in 0..4 { scheduler.charge_tick(edit ledger, tick, _ => true) }
  scheduler.set_held(parks, true, has_task: false)
  scheduler.wake(bob)
  for tick in 4..10 { scheduler.charge_tick(edit ledger, tick, _ => true) }
  expect ledger.ticks == [10, 2, 8, 2, 0, 8]

  scheduler.set_held(parks, false, has_task: false)
  for tick in 10..18 { scheduler.charge_tick(edit ledger, tick, _ => true) }
  expect ledger.ticks == [18, 9, 9, 5, 4, 9]
}

test "a clerk runs only once both they and their department are released" {
  var city = Tree.new()
  parks = add_department(edit city)
  ann = add_clerk(edit city, parks)
  (first, last) = each((parks, ann), (ann, parks))

  var scheduler = HeapScheduler.new(city, 1)
  scheduler.set_held(first, true, has_task: false)
  scheduler.wake(ann)
  expect not scheduler.has_runnable()
  scheduler.set_held(last, true, has_task: last == ann)
  scheduler.set_held(first, false, has_task: first == ann)
  expect not scheduler.has_runnable()
  scheduler.set_held(last, false, has_task: last == ann)
  expect scheduler.next_clerk() == ann
}
