// Short sorted rows of keys. A row is some blocks, each of which is a vector, and its unused places
// are at the end. It's changed by working out every place afresh, which takes no branch.

pub const block_size = 16

pub type Key = u32
pub type Block = [Key; block_size]

// What's in an unused place. Adding or removing it changes nothing.
pub const no_key = Key.max_value()
pub const empty_block: Block = [no_key; block_size]

// Adds a key to a row that has room for it.
pub inline fn add(edit row: [Block], key: Key) {
  var previous: Block = [0; block_size]
  for edit block in row {
    held = block
    lower = moved_up(previous, held)
    for k in 0..block_size { block[k] = min(held[k], max(lower[k], key)) }
    previous = held
  }
}

// Removes a key that's in the row.
pub inline fn remove(edit row: [Block], key: Key) {
  var held = row[0]
  for index in 1..row.size {
    following = row[index]
    row[index - 1] = without(held, following, key)
    held = following
  }

  row[row.size - 1] = without(held, empty_block, key)
}

// Puts a key that's in the row ahead of the others, which stay in order.
pub inline fn move_to_front(edit row: [Block], key: Key) {
  remove(edit row, key)
  add(edit row, 0)
  row[0][0] = key
}

// Drops the first key, which needn't be the least, and adds another.
pub inline fn replace_first(edit row: [Block], key: Key) {
  var held = copy row[0]
  for k in 0..block_size {
    held[k] = if k == 0 { 0 } else { held[k] }
  }

  for index in 1..row.size {
    following = row[index]
    row[index - 1] = merged(held, following, key)
    held = following
  }

  row[row.size - 1] = merged(held, empty_block, key)
}

inline fn without(held: Block, following: Block, key: Key) -> Block {
  var block = moved_down(held, following)
  for k in 0..block_size {
    block[k] = if held[k] < key { held[k] } else { block[k] }
  }

  block
}

inline fn merged(held: Block, following: Block, key: Key) -> Block {
  var block = moved_down(held, following)
  for k in 0..block_size { block[k] = max(held[k], min(block[k], key)) }
  block
}

inline fn moved_down(held: Block, following: Block) -> Block {
  var block = empty_block
  for k in 0..block_size {
    block[k] = if k < block_size - 1 { held[k + 1] } else { following[0] }
  }

  block
}

inline fn moved_up(previous: Block, held: Block) -> Block {
  var block = empty_block
  for k in 0..block_size {
    block[k] = if k > 0 { held[k - 1] } else { previous[block_size - 1] }
  }

  block
}
