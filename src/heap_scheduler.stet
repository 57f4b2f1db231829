// Chooses the clerk who gets each tick, and charges them for it. It knows only whether a clerk has
// something to run, and nothing of tasks, so there's nothing to gain by starting or ending one.
//
// Each department keeps its runnable members in a heap, which suits any tree and half-life.
import ./decay { Charge, HalfLife, Use }
import ./fairness { Standings, is_leaf, pays_for }
import ./numbers { Natural }
import ./run_queue { Member, RunQueue, Seat }
import ./tree { Id, Tree, root }

pub type HeapScheduler {
  parents: List<Id>,
  pub readonly half_life: HalfLife,
  queues: List<RunQueue>,  // Each account's members. A clerk has none.
  seats: List<Seat>,       // Each account's seat in its parent's queue. The root's isn't used.
  pub readonly held: List<Bool>,
  tree: ProofOnly<Tree>,
}
  claim seats_everyone(@tree, @queues, @seats) and @held.size == @seats.size
  claim @parents == @tree.accounts.map(account => account.parent)
  claim every id in 1..@seats.size { is_settled(@tree, @queues, @seats, @held, id) }

// True if each department's queue has just its members, in the order in which they were declared.
spec fn seats_everyone(city: Tree, queues: [RunQueue], seats: [Seat]) -> Bool {
  queues.size == city.accounts.size
    and seats.size == city.accounts.size
    and seats_so_far(city, queues, seats)
}

spec fn seats_so_far(city: Tree, queues: [RunQueue], seats: [Seat]) -> Bool {
  require seats.size <= queues.size, queues.size == city.accounts.size

  (every id in 1..seats.size {
    queues[city.accounts[id].parent].members.get(seats[id]) is some(member)
      and member.account == id
      and member.shares == city.accounts[id].shares
  })
    and (every department, queue in queues {
      every seat, member in queue.members {
        root < member.account < seats.size
          and city.accounts[member.account].parent == department
          and seats[member.account] == seat
      }
    })
    and every b in 1..seats.size {
      every a in 1..b {
        if fairness.are_siblings(city, a, b) { seats[a] < seats[b] }
      }
    }
}

spec fn member_at(city: Tree, queues: [RunQueue], seats: [Seat], id: Int) -> Member {
  require seats_everyone(city, queues, seats), root < id < seats.size

  queues[city.accounts[id].parent].members[seats[id]]
}

// True unless it's held and runnable, or is a department whose state is at odds with its members'.
spec fn is_settled(city: Tree, queues: [RunQueue], seats: [Seat], held: [Bool], id: Int) -> Bool {
  require seats_everyone(city, queues, seats), root < id < seats.size, held.size == seats.size

  if held[id] { return not member_at(city, queues, seats, id).is_runnable }

  queues[id].members.is_empty()
    or member_at(city, queues, seats, id).is_runnable
      == any member in queues[id].members { member.is_runnable }
}

pub spec fn HeapScheduler.standings(self) -> Standings {
  claim result.is_consistent()

  ids = range_list(0, @seats.size)
  Standings {
    tree: @tree,
    uses: ids.map(id => if id == root {
      0
    } else {
      member_at(@tree, @queues, @seats, id).use.exact()
    }),
    runnable: ids.map(id => id != root and member_at(@tree, @queues, @seats, id).is_runnable),
    held: @held,
  }
}

pub fn HeapScheduler.new(tree: Tree, half_life: HalfLife) -> HeapScheduler {
  claim result.standings().tree == tree and result.standings().is_fresh()
  claim result.half_life == half_life

  var queues = List.filled(tree.accounts.size, RunQueue.new()), seats: List<Seat> = [0]
  for id in 1..tree.accounts.size {
    invariant seats.size == id and queues.size == tree.accounts.size
    invariant seats_so_far(tree, queues, seats)
    invariant every queue in queues {
      every member in queue.members { member.use.amount == 0 and not member.is_runnable }
    }

    account = tree.accounts[id]
    seats.push(queues[account.parent].add(id, account.shares))
  }

  parents = tree.accounts.map(account => account.parent)
  held = List.filled(tree.accounts.size, false)
  HeapScheduler { parents, half_life, queues, seats, held, tree: proof_only(tree) }
}

// Makes a clerk runnable, along with the departments above them, up to the first who's held.
pub fn HeapScheduler.wake(edit self, clerk: Id) {
  require clerk != root and @queues[clerk].members.is_empty()
  claim is_leaf(@tree, clerk)
  claim fairness.switches(old @standings(), @standings(), clerk, not @held[clerk])

  // Everyone comes back with the use that they left with.
  claim @standings().uses == (old @standings()).uses

  var id = clerk
  while id != root and not @held[id] {
    invariant id < @seats.size and seats_everyone(@tree, @queues, @seats)
    invariant id == clerk
      or (not @held[clerk] and any member in @queues[id].members { member.is_runnable })
    invariant every other in 1..@seats.size {
      (now, was) =
        (member_at(@tree, @queues, @seats, other), member_at(@tree, old @queues, @seats, other))
      now.use == was.use
        and ((other == id and not @held[id]) or is_settled(@tree, @queues, @seats, @held, other))
        and if is_leaf(@tree, other) {
          now.is_runnable == (was.is_runnable or (other == clerk and id != clerk))
        }
    }

    parent = @parents[id]
    @queues[parent].wake(@seats[id])
    id = parent
  }
}

// Holds or releases an account. Nobody below it is touched, however many there are.
pub fn HeapScheduler.set_held(edit self, account: Id, is_held: Bool, has_task: Bool) {
  require account != root
  proved require is_leaf(@tree, account) or not has_task
  claim fairness.sets_hold(old @standings(), @standings(), account, is_held, has_task)

  @held[account] = is_held
  var id = account, has_work = has_task or @queues[account].has_runnable()
  while id != root {
    invariant id < @seats.size and seats_everyone(@tree, @queues, @seats)
    invariant id == account or (id < account and not is_leaf(@tree, id))
    invariant has_work
      == ((id == account and has_task) or any member in @queues[id].members { member.is_runnable })
    invariant every other in 1..@seats.size {
      (now, was) =
        (member_at(@tree, @queues, @seats, other), member_at(@tree, old @queues, @seats, other))
      now.use == was.use
        and (other == id or is_settled(@tree, @queues, @seats, @held, other))
        and if is_leaf(@tree, other) {
          now.is_runnable
            == if other == account and id != account {
              has_task and not is_held
            } else {
              was.is_runnable
            }
        }
    }

    spec before = @queues
    edit queue = @queues[@parents[id]]
    if has_work and not @held[id] { queue.wake(@seats[id]) } else { queue.stop(@seats[id]) }
    proof one_member_changes(@tree, before, @queues, @seats, @held, id)
    prove member_at(@tree, @queues, @seats, id).is_runnable == (has_work and not @held[id])
    prove @queues[id].members == before[id].members
    prove is_settled(@tree, @queues, @seats, @held, id)
    id = @parents[id]
    has_work = @queues[id].has_runnable()
  }
}

pub fn HeapScheduler.has_runnable(self) -> Bool {
  claim result == @standings().has_runnable_clerk()

  proof fairness.work_shows_at_the_top(@standings())
  @queues[root].has_runnable()
}

// Returns the clerk who gets the next tick.
pub fn HeapScheduler.next_clerk(self) -> Id {
  require @has_runnable()
  claim @standings().is_next(result)

  var id = root
  while @queues[id].first() is some(seat) {
    invariant id < @seats.size and (id == root or @standings().runnable[id])
    invariant every above in 1..@seats.size {
      if pays_for(@tree, above, id) { @standings().leads_with(above, @standings().uses[above]) }
    }

    id = @queues[id].members[seat].account
  }

  id
}

// Returns a number of ticks, up to `most`, that the next clerk is sure to get in a row.
pub fn HeapScheduler.longest_turn(self, clerk: Id, charge: Charge, most: Natural) -> Natural {
  require most > 0
  proved require @standings().is_next(clerk)
  claim 0 < result <= most and @standings().path_leads_for(clerk, result, charge)

  var id = clerk, turn = most
  while id != root and turn > 1 {
    invariant every other in 1..@seats.size {
      pays_for(@tree, other, id) == (pays_for(@tree, other, clerk) and other <= id)
    }

    invariant every other in id + 1..@seats.size {
      if pays_for(@tree, other, clerk) { @standings().leads_for(other, turn, charge) }
    }

    spec payer = id
    prove @standings().leads_with(id, @standings().uses[id])
    id = @parents[id]
    turn = @queues[id].lead_of_first(charge, turn)
    proof if @queues[id].first() is some(seat) { leader_is_first(self, payer, @queues[id], seat) }
    proof lead_in_queue(self, payer, turn, charge)
  }

  turn
}

// Charges the next clerk for some ticks, along with the departments above them.
pub fn HeapScheduler.charge(edit self, clerk: Id, charge: Charge, ticks: Natural, has_more: Bool) {
  require ticks > 0
  proved require @standings().is_next(clerk)
  claim fairness.charges(old @standings(), @standings(), clerk, ticks, charge)
  claim fairness.switches(old @standings(), @standings(), clerk, has_more)
  claim fairness.keeps_all_use(old @standings(), @standings())

  prove @queues[clerk].members.get(0) is none by {
    if @queues[clerk].members.get(0) is some(member) {
      prove @tree.accounts[member.account].parent == clerk
    }
  }

  var id = clerk, is_runnable = has_more
  while id != root {
    invariant id < @seats.size and seats_everyone(@tree, @queues, @seats)
    invariant every other in 0..id { @queues[other].members == (old @queues)[other].members }
    invariant id == clerk or not is_leaf(@tree, id)
    invariant is_runnable
      == if id == clerk {
        has_more
      } else {
        any member in @queues[id].members { member.is_runnable }
      }

    invariant every other in 1..@seats.size {
      pays_for(@tree, other, id) == (pays_for(@tree, other, clerk) and other <= id)
    }

    invariant every other in 1..@seats.size {
      (now, was) =
        (member_at(@tree, @queues, @seats, other), member_at(@tree, old @queues, @seats, other))
      if other > id and pays_for(@tree, other, clerk) {
        now.use.exact() == decay.charged(was.use.exact(), ticks, charge)
          and (other != clerk or now.is_runnable == has_more)
          and (other == clerk or not is_leaf(@tree, other))
      } else {
        now == was
      }
    }

    invariant every other in 1..@seats.size {
      other == id or is_settled(@tree, @queues, @seats, @held, other)
    }

    prove old @standings().leads_with(id, old @standings().uses[id])
    spec (payer, before) = (id, @queues)
    id = @parents[id]
    proof if @queues[id].first() is some(seat) {
      leader_is_first(old self, payer, @queues[id], seat)
    }

    @queues[id].charge_first(charge, ticks, is_runnable)
    proof one_member_changes(@tree, before, @queues, @seats, @held, payer)
    prove member_at(@tree, @queues, @seats, payer).use.exact()
      == decay.charged(member_at(@tree, before, @seats, payer).use.exact(), ticks, charge)
    prove member_at(@tree, before, @seats, payer) == member_at(@tree, old @queues, @seats, payer)
    prove member_at(@tree, @queues, @seats, payer).is_runnable == is_runnable
    prove is_settled(@tree, @queues, @seats, @held, payer)
    is_runnable = @queues[id].has_runnable()
  }
}

pub fn HeapScheduler.use_of(self, id: Id) -> Use {
  require id != root
  claim result.exact() == @standings().uses[id]

  @queues[@parents[id]].members[@seats[id]].use
}

// A change to one member's use or state can only unsettle them and their department.
proof fn one_member_changes(
  city: Tree,
  before: [RunQueue],
  after: [RunQueue],
  seats: [Seat],
  held: [Bool],
  id: Int,
) {
  spec parent = city.accounts[id].parent

  require seats_everyone(city, before, seats), root < id < seats.size
  require after.size == before.size, held.size == seats.size
  require every other in 0..after.size {
    other == parent or after[other].members == before[other].members
  }

  require after[parent].members.get(seats[id]) is some(member)
    and member.account == id
    and member.shares == city.accounts[id].shares
    and after[parent].members == before[parent].members.with_item_at(seats[id], member)

  claim seats_everyone(city, after, seats)
  claim every other in 1..seats.size {
    other == id or member_at(city, after, seats, other) == member_at(city, before, seats, other)
  }

  claim every other in 1..seats.size {
    if other != id and other != parent and is_settled(city, before, seats, held, other) {
      is_settled(city, after, seats, held, other)
    }
  }
}

proof fn lead_in_queue(scheduler: HeapScheduler, id: Int, ticks: Int, charge: Charge) {
  spec standings = scheduler.standings()

  require root < id < scheduler.seats.size, standings.leads_with(id, standings.uses[id])
  require run_queue.stays_ahead(
    scheduler.queues[scheduler.parents[id]].members,
    scheduler.seats[id],
    ticks,
    charge,
  )

  claim standings.leads_for(id, ticks, charge)
}

proof fn leader_is_first(scheduler: HeapScheduler, id: Int, queue: RunQueue, seat: Int) {
  spec standings = scheduler.standings()

  require root < id < scheduler.seats.size, standings.leads_with(id, standings.uses[id])
  require queue.members == scheduler.queues[scheduler.parents[id]].members
  require run_queue.is_most_deserving(queue.members, seat)

  claim seat == scheduler.seats[id]

  (first, leader) = (queue.members[seat], queue.members[scheduler.seats[id]])
  prove fairness.are_siblings(scheduler.tree, id, first.account)
    and standings.runnable[first.account]
  prove standings.uses[first.account] == first.use.exact()
    and standings.uses[id] == leader.use.exact()
  if first.account != id {
    prove fairness.is_ahead(
      scheduler.tree,
      id,
      leader.use.exact(),
      first.account,
      first.use.exact(),
    )
  }
}
