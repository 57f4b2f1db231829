// One department's members, and the order in which the runnable ones get the processor.
import ./decay { Charge, Use }
import ./tree { Id, Shares }

// A member's position among its siblings.
pub type Seat = Size

pub data Member { account: Id, shares: Shares, use: Use, is_runnable: Bool }

// A copy of what orders a member, so that sifting the heap reads no other memory.
data Entry { use: Use, shares: Shares, seat: Seat }

pub type RunQueue { pub readonly members: List<Member>, heap: Heap<Entry> }
  claim is_heap(@heap.items(), goes_before)
  // The heap has one entry for each runnable member, and none is stale.
  claim every entry in @heap.items() { is_current(entry, @members) }
  claim every seat, member in @members {
    @heap.items().count(entry => entry.seat == seat) == Int(member.is_runnable)
  }

spec fn is_current(entry: Entry, members: [Member]) -> Bool {
  members.get(entry.seat) is some(member)
    and member.is_runnable
    and member.use == entry.use
    and member.shares == entry.shares
}

// True if the member in this seat is runnable, and no runnable sibling has less use per share, or
// as much and an earlier seat.
pub spec fn is_most_deserving(members: [Member], seat: Int) -> Bool {
  members.get(seat) is some(chosen) and chosen.is_runnable and every at, other in members {
    (left, right) = (chosen.use.exact() * other.shares, other.use.exact() * chosen.shares)
    if other.is_runnable { left < right or (left == right and seat <= at) }
  }
}

fn goes_before(a: Entry, b: Entry) -> Bool {
  order = decay.compare_per_share(a.use, a.shares, b.use, b.shares)
  order < 0 or (order == 0 and a.seat < b.seat)
}

pub fn RunQueue.new() -> RunQueue { RunQueue { members: [], heap: Heap() } }

pub fn RunQueue.add(edit self, account: Id, shares: Shares) -> Seat {
  @members.push(Member { account, shares, use: Use.new(), is_runnable: false })
  @members.size - 1
}

pub fn RunQueue.has_runnable(self) -> Bool {
  claim result == any member in @members { member.is_runnable }

  not @heap.is_empty()
}

// Returns the seat of the member who runs next.
pub fn RunQueue.first(self) -> Seat? {
  claim (result is none) == every member in @members { not member.is_runnable }
  claim if result is some(seat) { is_most_deserving(@members, seat) }

  // Nobody waits behind a sibling who has equal shares and more remembered use.
  claim if result is some(seat) {
    every other in @members {
      if other.is_runnable and other.shares == @members[seat].shares {
        @members[seat].use.exact() <= other.use.exact()
      }
    }
  }

  proof order_is_valid(@heap.items())

  // Every runnable member is in the heap, and none goes before its root.
  proof heap_root_is_minimum(@heap.items(), goes_before)
  @heap.peek()?.seat
}

pub fn RunQueue.wake(edit self, seat: Seat) {
  require seat < @members.size

  // A member comes back with the use that it left with.
  claim @members
    == (old @members).with_item_at(seat, Member { ..(old @members)[seat], is_runnable: true })

  if @members[seat].is_runnable { return }

  entry = Entry { use: @members[seat].use, shares: @members[seat].shares, seat }
  @members[seat].is_runnable = true
  @heap.push(entry, goes_before)
}

// Charges the first member for a tick, whether or not it has more to run.
pub fn RunQueue.charge_first(edit self, charge: Charge, is_runnable: Bool) {
  // Nobody else is touched, so an idle member costs nothing.
  claim (old self).first() is some(seat)
    and @members == (old @members).with_item_at(seat, Member {
      ..(old @members)[seat],
      use: (old @members)[seat].use.plus(charge),
      is_runnable,
    })

  first = @heap.peek() else panic("only a runnable member is charged")
  charged = Entry { ..first, use: first.use.plus(charge) }
  @members[charged.seat].use = charged.use
  @members[charged.seat].is_runnable = is_runnable
  if is_runnable {
    proof order_is_valid(@heap.items().with_item_at(0, charged))
    @heap.replace_first(charged, goes_before)
  } else {
    prove @heap.items().count(entry => entry.seat == charged.seat) == 1
    @heap.pop(goes_before)
    prove @heap.items().count(entry => entry.seat == charged.seat) == 0
    prove every entry in @heap.items() { entry.seat != charged.seat }
  }
}

proof fn order_is_valid(entries: [Entry]) { claim is_strict_weak_order(entries, goes_before) }
