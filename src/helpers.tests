import ./decay { Charge }
import ./heap_scheduler { HeapScheduler }
import ./numbers { Natural }
import ./tree { Account, Id, Shares, Tree, root }

pub fn add_department(edit city: Tree, shares: Shares = 1, parent: Id = root) -> Id {
  city.add(Account { path: "", kind: :department, shares, parent })
}

pub fn add_clerk(edit city: Tree, parent: Id, shares: Shares = 1) -> Id {
  city.add(Account { path: "", kind: :clerk, shares, parent })
}

// Gives one tick to a clerk. `work` runs it, and returns whether the clerk has more to run.
pub fn run_tick(edit heaps: HeapScheduler, tick: Natural, work: fn(Id) -> Bool) {
  clerk = heaps.next_clerk()
  heaps.charge(clerk, Charge.at(tick, heaps.half_life), 1, work(clerk))
}
