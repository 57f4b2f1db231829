// When each sleeping job wakes. Alarms for the near future are kept in a wheel, which has a slot
// for each tick and is used round and round. The rest are in a heap.
import ./numbers { Natural }

// Whom an alarm is for. Nobody has two at once.
pub type Owner = u32
pub const nobody: Owner = 0

const word_bits = 64
const most_slots = 1 << 18
const most_slots_per_owner = 64

data Alarm { at: Natural, owner: Owner }

pub type Alarms {
  // No alarm is due before this tick. There may be none at it either.
  pub readonly next: Natural,
  slots: List<Owner>,       // The first owner who's due at each tick.
  followers: List<Owner>,   // For each owner, the next one who's due at the same tick.
  filled: List<u64>,        // A bit for each slot.
  filled_words: List<u64>,  // A bit for each word of `filled` that isn't 0.
  last_in_wheel: Int,       // The wheel has no alarm after this tick.
  distant: Heap<Alarm>,
  next_distant: Natural,
}
  claim @next <= @next_distant and is_heap(@distant.items(), is_sooner)
  claim every alarm in @distant.items() { @next_distant <= alarm.at }

fn is_sooner(a: Alarm, b: Alarm) -> Bool { a.at < b.at }

// Where the bit with this index is, in `filled` or in `filled_words`.
inline fn word_of(index: Size) -> Size { index / word_bits }

inline fn place_of(index: Size) -> Size { index % word_bits }

inline fn bit_of(index: Size) -> u64 { u64(1) << place_of(index) }

// The wheel reaches as far as the longest wait, unless nearly all of its slots would be empty.
pub fn Alarms.new(longest_wait: Natural, expected_owners: Size) -> Alarms {
  reach = min(min(longest_wait, most_slots_per_owner * expected_owners), most_slots - 1)
  size = max(1 << reach.bit_width(), 2 * word_bits)
  Alarms {
    next: Int.max_value(),
    slots: List.filled(size, nobody),
    followers: [],
    filled: List.filled(size / word_bits, u64(0)),
    filled_words: List.filled((size / word_bits).ceil_div(word_bits), u64(0)),
    last_in_wheel: 0,
    distant: Heap(),
    next_distant: Int.max_value(),
  }
}

pub fn Alarms.is_empty(self) -> Bool { @next == Int.max_value() }

pub inline fn Alarms.set(edit self, owner: Owner, now: Natural, wait: Natural) {
  claim @next == min(old @next, now + wait)

  at = now + wait
  @next = min(@next, at)
  if wait < @slots.size { @put_in_wheel(owner, at) } else { @put_in_heap(owner, at) }
}

// Removes the alarms that are due, and returns one of their owners. `follower` gives the others, in
// no particular order. It has to be called at each tick that `next` names.
pub inline fn Alarms.take_due(edit self) -> Owner {
  claim @next > old @next or @is_empty()

  now = @next
  if now == @next_distant { @bring_near(now) }

  slot = now & (@slots.size - 1)
  first = replace(edit @slots[slot], nobody)
  word = word_of(slot)
  @filled[word] &= ~bit_of(slot)
  @filled_words[word_of(word)] &= ~(u64(Int(@filled[word] == 0)) << place_of(word))
  @next = @next_distant
  if @last_in_wheel > now { @next = min(@next, now + @empty_slots_from(slot)) }
  first
}

pub inline fn Alarms.follower(self, owner: Owner) -> Owner { @followers[Int(owner)] }

// Counts the empty slots from this one on, up to a few thousand.
inline fn Alarms.empty_slots_from(self, slot: Size) -> Int {
  claim result >= 0 and if @filled[word_of(slot)] & bit_of(slot) == 0 { result > 0 }

  (word, place) = (word_of(slot), place_of(slot))
  next_word = (word + 1) & (@filled.size - 1)

  // This is a word's worth of bits from the slot on. The next word's move up by
  // `word_bits - place`. That takes two shifts, since at place 0 it's a whole word, which is too
  // far for one.
  near = (@filled[word] >> place) | ((@filled[next_word] <<% 1) <<% (word_bits - 1 - place))
  if near != 0 { return near.trailing_zeros() }

  max(word_bits * (1 + @empty_words_from(next_word)) - place, word_bits)
}

// Counts the empty words from this one on, up to the end of the wheel or of one of `filled_words`.
fn Alarms.empty_words_from(self, word: Size) -> Int {
  in_sight = min(word_bits - place_of(word), @filled.size - word)
  min((@filled_words[word_of(word)] >> place_of(word)).trailing_zeros(), in_sight)
}

inline fn Alarms.put_in_wheel(edit self, owner: Owner, at: Natural) {
  slot = at & (@slots.size - 1)
  if Int(owner) >= @followers.size { @followers.grow_to(Int(owner) + 1, nobody) }

  @followers[Int(owner)] = replace(edit @slots[slot], owner)
  word = word_of(slot)
  @filled[word] |= bit_of(slot)
  @filled_words[word_of(word)] |= bit_of(word)
  @last_in_wheel = max(@last_in_wheel, at)
}

fn Alarms.put_in_heap(edit self, owner: Owner, at: Natural) {
  proved require @next <= at

  @distant.push(Alarm { at, owner }, is_sooner)
  @next_distant = min(@next_distant, at)
}

fn Alarms.bring_near(edit self, now: Natural) {
  proved require now == @next_distant
  claim @next_distant > now

  while @next_distant == now {
    alarm = @distant.pop(is_sooner) else panic("an alarm is due")
    @next_distant = @distant.peek()?.at else Int.max_value()
    @put_in_wheel(alarm.owner, now)
  }
}
