// Helpers for building trees, drawing at random and running the heaps.
import random
import ./decay { Charge }
import ./heap_scheduler { HeapScheduler }
import ./numbers { Natural }
import ./tree { Account, Id, Kind, Shares, Tree, root }

pub fn add_department(edit city: Tree, shares: Shares = 1, parent: Id = root) -> Id {
  city.add(Account { path: "", kind: :department, shares, parent })
}

pub fn add_clerk(edit city: Tree, parent: Id, shares: Shares = 1) -> Id {
  city.add(Account { path: "", kind: :clerk, shares, parent })
}

pub fn one_of<T: Copy>(edit rng: random.Rng, choices: [T]) -> T { choices[rng.below(choices.size)] }

// Grows a tree with an account of each of these kinds, and lists its clerks. Each goes under the
// server or under any department that came before it.
pub fn random_tree(
  edit rng: random.Rng,
  kinds: [Kind],
  draw_shares: fn(edit random.Rng) -> Shares,
) -> (Tree, List<Id>) {
  var city = Tree.new(), departments: List<Id> = [root], clerks = List<Id>()
  for kind in kinds {
    parent = one_of(edit rng, departments)
    id = city.add(Account { path: "", kind, shares: draw_shares(edit rng), parent })
    if kind == :clerk { clerks.push(id) } else { departments.push(id) }
  }

  (city, clerks)
}

pub fn departments_then_clerks(departments: Size, clerks: Size) -> List<Kind> {
  List.filled(departments, Kind.department) + List.filled(clerks, Kind.clerk)
}

// Gives one tick to a clerk. `work` runs it, and returns whether the clerk has more to run.
pub fn run_tick(edit heaps: HeapScheduler, tick: Natural, work: fn(Id) -> Bool) {
  clerk = heaps.next_clerk()
  heaps.charge(clerk, Charge.at(tick, heaps.half_life), 1, work(clerk))
}
