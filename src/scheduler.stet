// Chooses the clerk who gets each tick, and charges them for it. It knows only whether a clerk has
// something to run, and nothing of tasks, so there's nothing to gain by starting or ending one.
import ./decay { Charge, HalfLife, Natural, Use }
import ./run_queue { RunQueue, Seat }
import ./tree { Id, Tree, root }

pub type Scheduler {
  parents: List<Id>,
  half_life: HalfLife,
  queues: List<RunQueue>,  // Each account's members. A clerk has none.
  seats: List<Seat>,       // Each account's seat in its parent's queue. The root's isn't used.
}

// True if no account has lost any of its remembered use.
spec fn keeps_all_use(before: [RunQueue], after: [RunQueue]) -> Bool {
  after.size == before.size and every id, queue in before {
    after[id].members.size == queue.members.size and every seat, member in queue.members {
      after[id].members[seat].use.exact() >= member.use.exact()
    }
  }
}

pub fn Scheduler.new(tree: Tree, half_life: HalfLife) -> Scheduler {
  var queues = List.filled(tree.accounts.size, RunQueue.new()), seats: List<Seat> = [0]
  for id in 1..tree.accounts.size {
    account = tree.accounts[id]
    seats.push(queues[account.parent].add(id, account.shares))
  }

  Scheduler { parents: tree.accounts.map(account => account.parent), half_life, queues, seats }
}

// Makes a clerk runnable, along with the departments above them.
pub fn Scheduler.wake(edit self, clerk: Id) {
  claim keeps_all_use(old @queues, @queues)

  var id = clerk
  while id != root {
    parent = @parents[id]
    @queues[parent].wake(@seats[id])
    id = parent
  }
}

pub fn Scheduler.has_runnable(self) -> Bool { @queues[root].has_runnable() }

// Gives one tick to a clerk. `work` runs it, and returns whether the clerk has more to run.
pub fn Scheduler.run_tick(edit self, tick: Natural, work: fn(Id) -> Bool) {
  claim keeps_all_use(old @queues, @queues)

  clerk = @next_clerk()
  var is_runnable = work(clerk)
  charge = Charge.at(tick, @half_life)
  var id = clerk
  while id != root {
    id = @parents[id]
    @queues[id].charge_first(charge, is_runnable)
    is_runnable = @queues[id].has_runnable()
  }
}

pub fn Scheduler.use_of(self, id: Id) -> Use {
  require id != root

  @queues[@parents[id]].members[@seats[id]].use
}

fn Scheduler.next_clerk(self) -> Id {
  var id = root
  while @queues[id].first() is some(seat) { id = @queues[id].members[seat].account }
  id
}
