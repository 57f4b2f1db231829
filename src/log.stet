// When each clerk got work or ran out of it, and each account was held or released, in one stretch
// of time. It's passed from one core to another, so a change is packed into four bytes.
import ./numbers { Natural }
import ./tree { Id, root }

type IdBits = Int where 0 <= it < 32

// What has switched, on or off: a clerk's having a task ready, or an account's being held.
pub type Change = work(Id) | hold(Id)

// A change has its clerk's id in its low bits, and the ticks since `start` in the rest. A hold has
// the root's id there, and its account is the next in `holds`.
pub type Log {
  pub readonly start: Natural,
  id_bits: IdBits,
  full_size: Size,
  changes: List<u32>,
  holds: List<u32> = [],
}

// Makes a log with room for this many changes. It only grows if many tasks wake on its last tick.
pub fn Log.new(room: Size, account_count: Size) -> Log {
  require room > 0

  var changes = List<u32>()
  changes.reserve_exact(room)
  Log { start: 0, id_bits: account_count.bit_width(), full_size: room - room / 64, changes }
}

pub fn Log.restart(edit self, tick: Natural) {
  @start = tick
  @changes.clear()
  @holds.clear()
}

// Returns the latest tick that a change can have.
pub fn Log.horizon(self) -> Natural { @start + (Int(u32.max_value()) >> @id_bits) }

pub inline fn Log.is_full(self) -> Bool { @changes.size >= @full_size }

pub inline fn Log.add(edit self, clerk: Id, tick: Natural) {
  @changes.push(u32(((tick - @start) << @id_bits) | clerk))
}

pub inline fn Log.add_hold(edit self, account: Id, tick: Natural) {
  @add(root, tick)
  @holds.push(u32(account))
}

pub inline fn Log.replay(self, handle: fn(Change, Natural)) {
  var holds_done: Size = 0
  for packed in @changes {
    (id, tick) = (Int(packed) & ((1 << @id_bits) - 1), @start + (Int(packed) >> @id_bits))
    if id == root {
      handle(:hold(@holds[holds_done]), tick)
      holds_done += 1
    } else {
      handle(:work(id), tick)
    }
  }
}
