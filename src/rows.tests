import random

fn key_at(row: [Block], place: Size) -> Key { row[place / block_size][place % block_size] }

test "a row holds what a sorted list would" (seed: u32) {
  var rng = random.new(seed), row = List.filled(1 + rng.below(3), empty_block), plain = List<Key>()
  places = row.size * block_size
  for step in 0..120 {
    key = Key(rng.below(1 << 24) * 256 + step)
    choice = rng.below(6)
    if choice < 4 and plain.size < places {
      add(edit row, key)
      plain.push(key)
    } else if plain.is_empty() {
      continue
    } else if choice == 4 {
      remove(edit row, plain.remove(rng.below(plain.size)))
    } else {
      dropped = rng.below(2) * rng.below(plain.size)
      move_to_front(edit row, plain[dropped])
      expect key_at(row, 0) == plain[dropped]
      replace_first(edit row, key)
      plain[dropped] = key
    }

    add(edit row, no_key)
    remove(edit row, no_key)
    plain.sort()
    for place in 0..places { expect key_at(row, place) == (plain.get(place) else no_key) }
  }
}
