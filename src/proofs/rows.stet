// What each change to a row does to the keys that it holds.
part of rows

// True if this is a key that the seat could have.
pub spec fn fits(key: Key, seat: Int, keys: [Key], seat_mask: Key) -> Bool {
  0 <= seat < keys.size and key != no_key and Int(key & seat_mask) == seat
}

pub proof fn empty_holds_none(row: [Block], keys: [Key], seat_mask: Key) {
  require every block in row { block == empty_block }
  require keys.size <= row.size * block_size, every key in keys { key == no_key }
  claim holds(row, keys, seat_mask) and starts_with_least(row)
}

// What the first two places say of the whole row.
pub proof fn read_front(row: [Block], keys: [Key], seat_mask: Key) {
  spec (first, second) = (at(row, 0), at(row, 1))

  require holds(row, keys, seat_mask)

  claim first == no_key or keys.get(Int(first & seat_mask)) == first
  claim second == no_key or (keys.get(Int(second & seat_mask)) == second and second != first)
  claim first != no_key or second == no_key
  claim every seat, key in keys {
    key == no_key or (Int(key & seat_mask) == seat and (key == first or key >= second))
  }
}

proof fn has_room(row: [Block], keys: [Key], seat_mask: Key, seat: Int) {
  require holds(row, keys, seat_mask), 0 <= seat < keys.size, keys[seat] == no_key
  claim at(row, row.size * block_size - 1) == no_key

  places = row.size * block_size
  if at(row, places - 1) != no_key {
    seats = range_list(0, places).map(place => Int(at(row, place) & seat_mask)) + [seat]

    pigeonhole_in_range(seats, one => one, 0, keys.size)
  }
}

// Returns the first place, from `start` on, whose key isn't below this one.
spec fn place_for(row: [Block], key: Key, start: Int) -> Int {
  decreases max(row.size * block_size - start, 0)
  claim start <= result and at(row, result) >= key
  claim result == start or result <= row.size * block_size
  claim every place in start..result { at(row, place) < key }

  if at(row, start) >= key { start } else { place_for(row, key, start + 1) }
}

pub proof fn adding(
  before: [Block],
  after: [Block],
  keys: [Key],
  seat_mask: Key,
  seat: Int,
  key: Key,
) {
  require holds(before, keys, seat_mask), starts_with_least(before), is_added(before, after, key)
  require fits(key, seat, keys, seat_mask), keys[seat] == no_key
  claim holds(after, keys.with_item_at(seat, key), seat_mask) and starts_with_least(after)

  (places, gap) = (before.size * block_size, place_for(before, key, 0))
  has_room(before, keys, seat_mask, seat)
  prove after.size == before.size and gap < places
  prove every place in 0..places {
    at(after, place)
      == if place < gap {
        at(before, place)
      } else if place == gap {
        key
      } else {
        at(before, place - 1)
      }
  }
}

pub proof fn removing(before: [Block], after: [Block], keys: [Key], seat_mask: Key, seat: Int) {
  require 0 <= seat < keys.size, keys[seat] != no_key
  require holds(before, keys, seat_mask), starts_with_least(before)
  require is_removed(before, after, keys[seat])
  claim holds(after, keys.with_item_at(seat, no_key), seat_mask) and starts_with_least(after)

  (places, gap) = (before.size * block_size, place_for(before, keys[seat], 0))
  prove after.size == before.size and at(before, gap) == keys[seat]
  prove every place in 0..places {
    at(after, place) == at(before, if place < gap { place } else { place + 1 })
  }
}

pub proof fn moving_to_front(
  before: [Block],
  after: [Block],
  keys: [Key],
  seat_mask: Key,
  seat: Int,
) {
  require 0 <= seat < keys.size, keys[seat] != no_key
  require holds(before, keys, seat_mask), starts_with_least(before)
  require is_moved_to_front(before, after, keys[seat])
  claim holds(after, keys, seat_mask) and at(after, 0) == keys[seat]

  (places, gap) = (before.size * block_size, place_for(before, keys[seat], 0))
  prove after.size == before.size and at(before, gap) == keys[seat] and at(after, 0) == keys[seat]
  prove every place in 1..places {
    at(after, place) == at(before, if place <= gap { place - 1 } else { place })
  }
}

pub proof fn replacing_first(
  before: [Block],
  after: [Block],
  keys: [Key],
  seat_mask: Key,
  seat: Int,
  key: Key,
) {
  require holds(before, keys, seat_mask), is_first_replaced(before, after, key)
  require fits(key, seat, keys, seat_mask), fits(at(before, 0), seat, keys, seat_mask)
  claim holds(after, keys.with_item_at(seat, key), seat_mask) and starts_with_least(after)

  (places, gap) = (before.size * block_size, place_for(before, key, 1) - 1)

  prove every place in 0..places {
    at(after, place)
      == if place < gap {
        at(before, place + 1)
      } else if place == gap {
        key
      } else {
        at(before, place)
      }
  }
}
