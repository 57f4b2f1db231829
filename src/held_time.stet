// How long each account has been held while it, or a clerk below it, had a task ready.
import ./numbers { Natural }
import ./tree { Id, Tree, root }

data Timer {
  parent: Id,
  ready_count: Natural = 0,  // Its members with a task ready at or below them. A ready clerk has 1.
  is_held: Bool = false,
  ticks: Natural = 0,  // Up to `since`, when it last changed.
  since: Natural = 0,
}

pub type HeldTime { timers: List<Timer> }

pub fn HeldTime.new(tree: Tree) -> HeldTime {
  HeldTime { timers: tree.accounts.map(account => Timer { parent: account.parent }) }
}

// Records that an idle clerk has a task ready from this tick on, or that a ready one is idle.
pub fn HeldTime.switch_work(edit self, clerk: Id, tick: Natural) {
  is_starting = @timers[clerk].ready_count == 0
  var id = clerk
  while id != root {
    edit timer = @timers[id]
    timer.catch_up(tick)
    timer.ready_count += if is_starting { 1 } else { -1 }
    if timer.ready_count != Int(is_starting) { return }
    id = timer.parent
  }
}

// Records that an account is held from this tick on, or that a held one is released. Returns
// whether it's now held.
pub fn HeldTime.switch_hold(edit self, id: Id, tick: Natural) -> Bool {
  edit timer = @timers[id]
  timer.catch_up(tick)
  timer.is_held = not timer.is_held
  timer.is_held
}

// Returns an account's total at a tick that's no earlier than the last change.
pub fn HeldTime.ticks(self, id: Id, tick: Natural) -> Natural { @timers[id].ticks_at(tick) }

fn Timer.ticks_at(self, tick: Natural) -> Natural {
  @ticks + if @is_held and @ready_count > 0 { tick - @since } else { 0 }
}

fn Timer.catch_up(edit self, tick: Natural) { (@ticks, @since) = (@ticks_at(tick), tick) }
