// Short sorted rows of keys. A row is some blocks, each of which is a vector, and its unused places
// are at the end. It's changed by working out every place afresh, which takes no branch.
part proofs/rows

pub const block_size = 16

pub type Key = u32
pub type Block = [Key; block_size]

// What's in an unused place. Adding or removing it changes nothing.
pub const no_key = Key.max_value()
pub const empty_block: Block = [no_key; block_size]

// The key in a place, counting through the blocks, as if there were zeros before and room after.
pub spec fn at(row: [Block], place: Int) -> Key {
  if place < 0 { return 0 }
  if place >= row.size * block_size { return no_key }
  row[place / block_size][place % block_size]
}

// True if a row holds just these keys, once each, and all but its first are in order. There's a key
// or `no_key` for each seat, and a key's lowest bits are its seat.
pub spec fn holds(row: [Block], keys: [Key], seat_mask: Key) -> Bool {
  opaque

  places = row.size * block_size
  keys.size <= places
    and (every place in 0..places {
      key = at(row, place)
      key == no_key or keys.get(Int(key & seat_mask)) == key
    })
    and (every seat, key in keys {
      key == no_key
        or (Int(key & seat_mask) == seat and any place in 0..places { at(row, place) == key })
    })
    and (every later in 1..places {
      at(row, later) == no_key
        or (at(row, 0) != no_key
          and at(row, 0) != at(row, later)
          and every earlier in 1..later { at(row, earlier) < at(row, later) })
    })
}

// True if a row's first key is in order too.
pub spec fn starts_with_least(row: [Block]) -> Bool { at(row, 0) <= at(row, 1) }

pub spec fn is_sorted(row: [Block]) -> Bool {
  every place in 1..row.size * block_size { at(row, place - 1) <= at(row, place) }
}

// What each change does to the places. The lemmas in proofs/rows.stet say what it does to the keys.
pub spec fn is_added(before: [Block], after: [Block], key: Key) -> Bool {
  opaque

  after.size == before.size and every place in 0..after.size * block_size {
    at(after, place) == min(at(before, place), max(at(before, place - 1), key))
  }
}

pub spec fn is_removed(before: [Block], after: [Block], key: Key) -> Bool {
  opaque

  after.size == before.size and every place in 0..after.size * block_size {
    at(after, place)
      == if at(before, place) < key { at(before, place) } else { at(before, place + 1) }
  }
}

pub spec fn is_moved_to_front(before: [Block], after: [Block], key: Key) -> Bool {
  opaque

  after.size == before.size and at(after, 0) == key and every place in 1..after.size * block_size {
    at(after, place)
      == if at(before, place - 1) < key { at(before, place - 1) } else { at(before, place) }
  }
}

pub spec fn is_first_replaced(before: [Block], after: [Block], key: Key) -> Bool {
  opaque

  after.size == before.size and every place in 0..after.size * block_size {
    at(after, place)
      == max(if place == 0 { 0 } else { at(before, place) }, min(at(before, place + 1), key))
  }
}

// Adds a key to a row that has room for it.
pub inline fn add(edit row: [Block], key: Key) {
  claim is_added(old row, row, key)

  var previous: Block = [0; block_size]
  for index, edit block in row {
    invariant previous[block_size - 1] == at(old row, index * block_size - 1)
    invariant every place in 0..index * block_size {
      at(row, place) == min(at(old row, place), max(at(old row, place - 1), key))
    }

    current = block
    lower = moved_up(previous, current)
    for k in 0..block_size { block[k] = min(current[k], max(lower[k], key)) }
    previous = current
  }
}

// Removes a key that's in the row.
pub inline fn remove(edit row: [Block], key: Key) {
  claim is_removed(old row, row, key)

  var current = row[0]
  for index in 1..row.size {
    invariant current == (old row)[index - 1]
    invariant every place in 0..(index - 1) * block_size {
      at(row, place)
        == if at(old row, place) < key { at(old row, place) } else { at(old row, place + 1) }
    }

    following = row[index]
    row[index - 1] = without(current, following, key)
    current = following
  }

  row[row.size - 1] = without(current, empty_block, key)
}

// Puts a key that's in the row ahead of the others, which stay in order.
pub inline fn move_to_front(edit row: [Block], key: Key) {
  claim if is_sorted(old row) { is_moved_to_front(old row, row, key) }

  remove(edit row, key)
  add(edit row, 0)
  row[0][0] = key
}

// Drops the first key, which needn't be the least, and adds another.
pub inline fn replace_first(edit row: [Block], key: Key) {
  claim is_first_replaced(old row, row, key)

  var current = copy row[0]
  for k in 0..block_size {
    current[k] = if k == 0 { 0 } else { current[k] }
  }

  for index in 1..row.size {
    invariant every k in 0..block_size {
      current[k] == if index == 1 and k == 0 { 0 } else { (old row)[index - 1][k] }
    }

    invariant every place in 0..(index - 1) * block_size {
      at(row, place)
        == max(if place == 0 { 0 } else { at(old row, place) }, min(at(old row, place + 1), key))
    }

    following = row[index]
    row[index - 1] = merged(current, following, key)
    current = following
  }

  row[row.size - 1] = merged(current, empty_block, key)
}

inline fn without(current: Block, following: Block, key: Key) -> Block {
  claim every k in 0..block_size {
    result[k] == if current[k] < key { current[k] } else { at([current, following], k + 1) }
  }

  var block = moved_down(current, following)
  for k in 0..block_size {
    block[k] = if current[k] < key { current[k] } else { block[k] }
  }

  block
}

inline fn merged(current: Block, following: Block, key: Key) -> Block {
  claim every k in 0..block_size {
    result[k] == max(current[k], min(at([current, following], k + 1), key))
  }

  var block = moved_down(current, following)
  for k in 0..block_size { block[k] = max(current[k], min(block[k], key)) }
  block
}

inline fn moved_down(current: Block, following: Block) -> Block {
  var block = empty_block
  for k in 0..block_size {
    block[k] = if k < block_size - 1 { current[k + 1] } else { following[0] }
  }

  block
}

inline fn moved_up(previous: Block, current: Block) -> Block {
  var block = empty_block
  for k in 0..block_size {
    block[k] = if k > 0 { current[k - 1] } else { previous[block_size - 1] }
  }

  block
}
