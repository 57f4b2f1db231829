// One department's members, and the order in which the runnable ones get the processor.
import ./decay { Charge, Use }
import ./numbers { Natural }
import ./tree { Id, Shares }

// A member's position among its siblings.
pub type Seat = Size

pub data Member { account: Id, shares: Shares, use: Use, is_runnable: Bool }

// A copy of what orders a member, so that sifting the heap reads no other memory.
data Entry { use: Use, shares: Shares, seat: Seat }

// A heap can only give up its root. So a member who's stopped further down leaves their entry
// behind, until it gets to the root or they're woken again.
pub type RunQueue { pub readonly members: List<Member>, heap: Heap<Entry>, has_entry: List<Bool> }
  claim is_heap(@heap.items(), goes_before) and tracks(@heap.items(), @members, @has_entry)
  claim if @heap.items().first() is some(top) { @members[top.seat].is_runnable }

// True if there's one entry for each runnable member, at most one for any other, and none is stale.
spec fn tracks(entries: [Entry], members: [Member], has_entry: [Bool]) -> Bool {
  opaque

  has_entry.size == members.size
    and (every entry in entries { is_current(entry, members) })
    and every seat, member in members {
      entries.count(entry => entry.seat == seat) == Int(has_entry[seat])
        and (has_entry[seat] or not member.is_runnable)
    }
}

spec fn is_current(entry: Entry, members: [Member]) -> Bool {
  members.get(entry.seat) is some(member)
    and member.use == entry.use
    and member.shares == entry.shares
}

// True if the member in this seat is runnable, and no runnable sibling has less use per share, or
// as much and an earlier seat.
pub spec fn is_most_deserving(members: [Member], seat: Int) -> Bool {
  members.get(seat) is some(chosen) and chosen.is_runnable and every at, other in members {
    (left, right) = (chosen.use.exact() * other.shares, other.use.exact() * chosen.shares)
    if other.is_runnable { left < right or (left == right and seat <= at) }
  }
}

// True if the member in this seat has less use per share than any runnable sibling, after each of
// these ticks but the last.
pub spec fn stays_ahead(members: [Member], seat: Int, ticks: Int, charge: Charge) -> Bool {
  members.get(seat) is some(chosen) and every at, other in members {
    if other.is_runnable and at != seat {
      decay.stays_below(
        chosen.use.exact(),
        chosen.shares,
        other.use.exact(),
        other.shares,
        ticks,
        charge,
      )
    }
  }
}

spec fn Entry.stays_ahead_of(self, other: Entry, ticks: Int, charge: Charge) -> Bool {
  decay.stays_below(@use.exact(), @shares, other.use.exact(), other.shares, ticks, charge)
}

fn goes_before(a: Entry, b: Entry) -> Bool {
  order = decay.compare_per_share(a.use, a.shares, b.use, b.shares)
  order < 0 or (order == 0 and a.seat < b.seat)
}

pub fn RunQueue.new() -> RunQueue { RunQueue { members: [], heap: Heap(), has_entry: [] } }

pub fn RunQueue.add(edit self, account: Id, shares: Shares) -> Seat {
  @members.push(Member { account, shares, use: Use.new(), is_runnable: false })
  @has_entry.push(false)
  @members.size - 1
}

pub fn RunQueue.has_runnable(self) -> Bool {
  claim result == any member in @members { member.is_runnable }

  not @heap.is_empty()
}

// Returns the seat of the member who runs next.
pub fn RunQueue.first(self) -> Seat? {
  claim (result is none) == every member in @members { not member.is_runnable }
  claim if result is some(seat) { is_most_deserving(@members, seat) }

  proof order_is_valid(@heap.items())

  // Every runnable member is in the heap, and none goes before its root.
  proof heap_root_is_minimum(@heap.items(), goes_before)
  @heap.peek()?.seat
}

// Returns a number of ticks, up to `most`, for which the first member is sure to stay first.
pub inline fn RunQueue.lead_of_first(self, charge: Charge, most: Natural) -> Natural {
  require most > 0
  claim 0 < result <= most
  claim if @first() is some(seat) { stays_ahead(@members, seat, result, charge) }

  // Whoever is second is just below the heap's root.
  entries = @heap.unordered()
  var lead = most
  for at in 1..min(entries.size, 3) {
    // A shorter lead still holds over the rivals that have been looked at.
    invariant every seen in 1..at { entries[0].stays_ahead_of(entries[seen], lead, charge) }

    (first, rival) = (entries[0], entries[at])
    lead = decay.lead_per_share(first.use, first.shares, rival.use, rival.shares, charge, lead)
    if lead == 1 { return 1 }
  }

  prove every at in 1..entries.size { entries[0].stays_ahead_of(entries[at], lead, charge) } by {
    lead_holds_below(entries, at, lead, charge)
  }

  lead
}

pub fn RunQueue.wake(edit self, seat: Seat) {
  require seat < @members.size

  // A member comes back with the use that it left with.
  claim @members
    == (old @members).with_item_at(seat, Member { ..(old @members)[seat], is_runnable: true })

  @members[seat].is_runnable = true
  if @has_entry[seat] { return }

  entry = Entry { use: @members[seat].use, shares: @members[seat].shares, seat }
  @has_entry[seat] = true
  @heap.push(entry, goes_before)
  proof root_after_push(old @heap.items(), @heap.items(), entry)
}

// Takes a member out of the running, wherever they are in the order.
pub fn RunQueue.stop(edit self, seat: Seat) {
  require seat < @members.size

  // They keep their use.
  claim @members
    == (old @members).with_item_at(seat, Member { ..(old @members)[seat], is_runnable: false })

  @members[seat].is_runnable = false
  drop_stopped(edit @heap, edit @has_entry, @members)
}

// Charges the first member for some ticks, whether or not it has more to run.
pub fn RunQueue.charge_first(edit self, charge: Charge, ticks: Natural, is_runnable: Bool) {
  // Nobody else is touched, so an idle member costs nothing.
  claim (old self).first() is some(seat)
    and @members == (old @members).with_item_at(seat, Member {
      ..(old @members)[seat],
      use: (old @members)[seat].use.plus(charge, ticks),
      is_runnable,
    })

  claim (old self).first() is some(seat)
    and @members[seat].use.exact() == decay.charged((old @members)[seat].use.exact(), ticks, charge)

  first = @heap.peek() else panic("only a runnable member is charged")
  prove is_current(first, @members) and @first() == first.seat
  charged = Entry { ..first, use: first.use.plus(charge, ticks) }
  @members[charged.seat].use = charged.use
  @members[charged.seat].is_runnable = is_runnable
  if is_runnable {
    @heap.replace_first(charged, goes_before)
    proof root_was_replaced(old self, @heap.items(), @members, charged)
  } else {
    @heap.pop(goes_before)
    @has_entry[charged.seat] = false
    proof root_was_removed(old self, @heap.items(), @members, first)
  }

  drop_stopped(edit @heap, edit @has_entry, @members)
}

// Removes entries from the root until it's a runnable member's.
inline fn drop_stopped(edit heap: Heap<Entry>, edit has_entry: [Bool], members: [Member]) {
  proved require is_heap(heap.items(), goes_before) and tracks(heap.items(), members, has_entry)
  claim is_heap(heap.items(), goes_before) and tracks(heap.items(), members, has_entry)
  claim if heap.items().first() is some(top) { members[top.seat].is_runnable }

  while heap.peek()?.seat is some(seat) and not members[seat].is_runnable {
    heap.pop(goes_before)
    has_entry[seat] = false
  }
}

// A heap's root stays ahead of any entry for as long as it stays ahead of the two just below it.
proof fn lead_holds_below(entries: [Entry], at: Int, ticks: Int, charge: Charge) {
  require is_heap(entries, goes_before), 0 < at < entries.size
  require every top in 1..min(entries.size, 3) {
    entries[0].stays_ahead_of(entries[top], ticks, charge)
  }

  decreases at
  claim entries[0].stays_ahead_of(entries[at], ticks, charge)

  if at > 2 { lead_holds_below(entries, (at - 1) / 2, ticks, charge) }
}

proof fn root_was_replaced(before: RunQueue, entries: [Entry], members: [Member], charged: Entry) {
  spec (was, seat) = (before.heap.items(), charged.seat)

  require was.size > 0, was[0].seat == seat, is_permutation(entries, was.with_item_at(0, charged))
  require is_current(charged, members), members == before.members.with_item_at(seat, members[seat])

  claim tracks(entries, members, before.has_entry)

  prove was.count(entry => entry.seat == seat) == 1
}

proof fn root_was_removed(before: RunQueue, entries: [Entry], members: [Member], first: Entry) {
  spec (was, seat) = (before.heap.items(), first.seat)

  require was.size > 0, was[0] == first, is_permutation(entries + [first], was)
  require seat < members.size, members == before.members.with_item_at(seat, members[seat])
  require not members[seat].is_runnable

  claim tracks(entries, members, before.has_entry.with_item_at(seat, false))

  prove was.count(entry => entry.seat == seat) == 1
  prove every entry in entries { entry.seat != seat }
}

// Adding an entry leaves the same member at the root, or else its own.
proof fn root_after_push(before: [Entry], after: [Entry], added: Entry) {
  require is_heap(before, goes_before), is_heap(after, goes_before)
  require is_permutation(after, before + [added])
  claim after[0].seat == added.seat or (before.size > 0 and after[0].seat == before[0].seat)

  order_is_valid(before)
  order_is_valid(after)
}

proof fn order_is_valid(entries: [Entry]) { claim is_strict_weak_order(entries, goes_before) }
