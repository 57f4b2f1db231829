// When each sleeping job wakes. Alarms for the near future are kept in a wheel, which has a slot
// for each tick and is used round and round. The rest are in a heap.
import ./numbers { Natural }

// Whom an alarm is for. Nobody has two at once.
pub type Owner = u32
pub const nobody: Owner = 0

const slots_per_word = 64
const most_slots = 1 << 18

data Alarm { at: Natural, owner: Owner }

pub type Alarms {
  // No alarm is due before this tick. There may be none at it either.
  pub readonly next: Natural,
  slots: List<Owner>,       // The first owner who's due at each tick.
  followers: List<Owner>,   // For each owner, the next one who's due at the same tick.
  filled: List<u64>,        // A bit for each slot.
  filled_words: List<u64>,  // A bit for each word of `filled` that isn't 0.
  last_in_wheel: Int,       // The wheel has no alarm after this tick.
  distant: Heap<Alarm>,
  next_distant: Natural,
}
  claim @next <= @next_distant and is_heap(@distant.items(), is_sooner)
  claim every alarm in @distant.items() { @next_distant <= alarm.at }

fn is_sooner(a: Alarm, b: Alarm) -> Bool { a.at < b.at }

// The wheel reaches as far as the longest wait, unless nearly all of its slots would be empty.
pub fn Alarms.new(longest_wait: Natural, expected_owners: Size) -> Alarms {
  reach = min(min(longest_wait, slots_per_word * expected_owners), most_slots - 1)
  size = max(1 << reach.bit_width(), 2 * slots_per_word)
  Alarms {
    next: Int.max_value(),
    slots: List.filled(size, nobody),
    followers: [],
    filled: List.filled(size / slots_per_word, u64(0)),
    filled_words: List.filled((size / slots_per_word).ceil_div(64), u64(0)),
    last_in_wheel: 0,
    distant: Heap(),
    next_distant: Int.max_value(),
  }
}

pub fn Alarms.is_empty(self) -> Bool { @next == Int.max_value() }

pub inline fn Alarms.set(edit self, owner: Owner, now: Natural, wait: Natural) {
  claim @next == min(old @next, now + wait)

  at = now + wait
  @next = min(@next, at)
  if wait < @slots.size { @put_in_wheel(owner, at) } else { @put_in_heap(owner, at) }
}

// Removes the alarms that are due, and returns one of their owners. `follower` gives the others, in
// no particular order. It has to be called at each tick that `next` names.
pub inline fn Alarms.take_due(edit self) -> Owner {
  claim @next > old @next or @is_empty()

  now = @next
  if now == @next_distant { @bring_near(now) }

  slot = now & (@slots.size - 1)
  first = replace(edit @slots[slot], nobody)
  @filled[slot >> 6] &= ~(u64(1) << (slot & 63))
  @filled_words[slot >> 12] &= ~(u64(Int(@filled[slot >> 6] == 0)) << ((slot >> 6) & 63))
  @next = @next_distant
  if @last_in_wheel > now { @next = min(@next, now + @empty_slots_from(slot)) }
  first
}

pub inline fn Alarms.follower(self, owner: Owner) -> Owner { @followers[Int(owner)] }

// Counts the empty slots from this one on, up to a few thousand.
inline fn Alarms.empty_slots_from(self, slot: Size) -> Int {
  claim result >= 0 and if @filled[slot >> 6] & (u64(1) << (slot & 63)) == 0 { result > 0 }

  next_word = ((slot >> 6) + 1) & (@filled.size - 1)
  (here, after) = (@filled[slot >> 6], @filled[next_word])
  near = (here >> (slot & 63)) | ((after <<% 1) <<% (63 - (slot & 63)))
  if near != 0 { return near.trailing_zeros() }

  max(slots_per_word * (1 + @empty_words_from(next_word)) - (slot & 63), slots_per_word)
}

// Counts the empty words from this one on, up to the end of the wheel or of 64 words.
fn Alarms.empty_words_from(self, word: Size) -> Int {
  in_sight = min(64 - (word & 63), @filled.size - word)
  min((@filled_words[word >> 6] >> (word & 63)).trailing_zeros(), in_sight)
}

inline fn Alarms.put_in_wheel(edit self, owner: Owner, at: Natural) {
  slot = at & (@slots.size - 1)
  if Int(owner) >= @followers.size { @followers.grow_to(Int(owner) + 1, nobody) }

  @followers[Int(owner)] = replace(edit @slots[slot], owner)
  @filled[slot >> 6] |= u64(1) << (slot & 63)
  @filled_words[slot >> 12] |= u64(1) << ((slot >> 6) & 63)
  @last_in_wheel = max(@last_in_wheel, at)
}

fn Alarms.put_in_heap(edit self, owner: Owner, at: Natural) {
  proved require @next <= at

  @distant.push(Alarm { at, owner }, is_sooner)
  @next_distant = min(@next_distant, at)
}

fn Alarms.bring_near(edit self, now: Natural) {
  proved require now == @next_distant
  claim @next_distant > now

  while @next_distant == now {
    alarm = @distant.pop(is_sooner) else panic("an alarm is due")
    @next_distant = @distant.peek()?.at else Int.max_value()
    @put_in_wheel(alarm.owner, now)
  }
}
