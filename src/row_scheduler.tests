import random
import ./heap_scheduler { HeapScheduler }
import ./helpers { add_clerk, add_department, departments_then_clerks, one_of, random_tree }

// Makes a pruned tree and lists its clerks. Some departments need more than one block.
fn random_city(edit rng: random.Rng) -> (Tree, List<Id>) {
  most_shares = one_of(edit rng, [1, 3, 100, tree.max_shares])
  most_clerks = one_of(edit rng, [4, 50, 100])
  kinds = departments_then_clerks(rng.below(4), 1 + rng.below(most_clerks))
  (city, clerks) = random_tree(edit rng, kinds, (edit draw) => 1 + draw.below(most_shares))
  (pruned, new_ids) = city.pruned_to(clerks)
  (pruned, clerks.filter_map(clerk => new_ids[clerk]))
}

fn rows_for(city: Tree, half_life: HalfLife) -> RowScheduler {
  RowScheduler.new(city, half_life) else panic("the tree suits rows")
}

fn RowScheduler.run_tick(edit self) -> Id {
  var countdowns = List<Natural>.filled(@nodes.size, 1)
  @run_for(1, edit countdowns, is_single_turn: false).0
}

// Gives an account a use that it would take too long to run up.
fn RowScheduler.preload(edit self, id: Id, amount: u64) {
  @nodes[id].amount = amount * magnification
}

// Takes random steps on both schedulers. Each clerk in `awake` has work from the start.
fn compare_with_heaps(
  edit rng: random.Rng,
  city: Tree,
  clerks: [Id],
  awake: [Id],
  has_holds: Bool = false,
) {
  half_life = max(one_of(edit rng, [1, 100, 5000, longest_half_life]), city.accounts.size)
  var fast = rows_for(city, half_life), plain = HeapScheduler.new(city, half_life)
  var countdowns = List<Natural>.filled(city.accounts.size, 0), tick = 0
  longest_burst = 1 + rng.below(30)
  for clerk in awake {
    countdowns[clerk] = 10 + rng.below(longest_burst)
    fast.wake(clerk)
    plain.wake(clerk)
  }

  for _ in 0..150 {
    if rng.below(30) == 0 {
      tick += rng.below(half_life * one_of(edit rng, [1, 25, 200]))
    }

    if tick >= fast.next_change { fast.set_time(tick) }

    for _ in 0..rng.below(3) {
      waking = one_of(edit rng, clerks)
      if countdowns[waking] > 0 { continue }

      countdowns[waking] = 1 + rng.below(longest_burst)
      fast.wake(waking)
      plain.wake(waking)
    }

    if has_holds {
      // Departments come first in the tree, and are chosen more often.
      id = 1 + rng.below(1 + rng.below(city.accounts.size - 1))
      is_held = rng.below(3) == 0
      if is_held != fast.held[id] {
        fast.set_held(id, is_held, has_task: countdowns[id] > 0)
        plain.set_held(id, is_held, has_task: countdowns[id] > 0)
      }
    }

    expect fast.has_runnable() == plain.has_runnable()
    if not plain.has_runnable() { continue }

    var expected = copy countdowns, last_chosen = root
    ticks = min(1 + rng.below(12), fast.next_change - tick)
    (clerk, ticks_left) = fast.run_for(ticks, edit countdowns, is_single_turn: false)
    if countdowns[clerk] == 0 { fast.stop(clerk) } else { expect ticks_left == 0 }

    for _ in 0..ticks - ticks_left {
      helpers.run_tick(edit plain, tick, chosen => {
        last_chosen = chosen
        expected[chosen] -= 1
        expected[chosen] > 0
      })

      tick += 1
    }

    expect clerk == last_chosen and countdowns == expected
  }

  for id in 1..city.accounts.size { expect fast.use_of(id) == plain.use_of(id) }
}

test "it chooses and charges just as the heaps do" (seed: u32) {
  var rng = random.new(seed)
  (city, clerks) = random_city(edit rng)
  compare_with_heaps(edit rng, city, clerks, awake: [])
}

test "it agrees with the heaps as accounts are held and released, even for many half-lives" (
  seed: u32,
) {
  var rng = random.new(seed)
  (city, clerks) = random_city(edit rng)
  compare_with_heaps(edit rng, city, clerks, awake: [], has_holds: true)
}

test "a row agrees with the heaps when it's full, or has just one in its last block" (seed: u32) {
  var rng = random.new(seed), city = Tree.new()
  most_shares = one_of(edit rng, [1, 3, tree.max_shares])
  parent = if rng.below(2) == 0 { root } else { add_department(edit city) }
  size = each(16, 17, 32, 33, 48, 49, 64, 65, most_members - 1, most_members)
  clerks = List.filled_by(size, _ => add_clerk(edit city, parent, 1 + rng.below(most_shares)))
  compare_with_heaps(edit rng, city, clerks, awake: clerks)
}

test "between equal shares, the least bit less use goes first" {
  var city = Tree.new()
  parks = add_department(edit city)
  clerks = List.filled_by(20, _ => add_clerk(edit city, parks, 7))

  var scheduler = rows_for(city, longest_half_life)
  amount = each(u64(0), 1 << 33, 1 << 56)
  scheduler.set_time(0)
  for seat, clerk in clerks {
    scheduler.preload(clerk, amount + u64(clerks.size - seat))
    scheduler.wake(clerk)
  }

  for clerk in reverse clerks { expect scheduler.run_tick() == clerk }
}

test "use that's been rounded away still counts against a clerk" {
  var city = Tree.new()
  parks = add_department(edit city)
  clerks = List.filled_by(3, _ => add_clerk(edit city, parks))

  var scheduler = rows_for(city, 10)
  scheduler.set_time(0)
  for clerk in clerks { scheduler.wake(clerk) }
  expect scheduler.run_tick() == clerks[0]

  scheduler.set_time(10 * each(1, 21, 64, 128, 9999))
  expect List.filled_by(3, _ => scheduler.run_tick()) == [clerks[1], clerks[2], clerks[0]]
}

test "a crowded department, an extreme half-life or scattered siblings are left to the heaps" {
  var city = Tree.new()
  parks = add_department(edit city)
  for _ in 0..most_members { _ = add_clerk(edit city, parks) }
  expect RowScheduler.new(city, city.accounts.size) is not none
  expect RowScheduler.new(city, each(city.accounts.size - 1, longest_half_life + 1)) is none

  var crowded = copy city
  _ = add_clerk(edit crowded, parks)
  expect RowScheduler.new(crowded, 9999) is none

  _ = add_department(edit city)
  expect RowScheduler.new(city, 9999) is none
}
