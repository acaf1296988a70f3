// Why a pair's bit is set exactly if the pair has been added.

part of grid

proof fn setting_a_bit(was: [u64], words: [u64], place: Int) {
  require 0 <= place < 64 * was.size
  require words == was.with_item_at(place >> 6, was[place >> 6] | (u64(1) <<% (place & 63)))
  claim every bit in 0..64 * words.size { is_set(words, bit) == (is_set(was, bit) or bit == place) }
  claim (~was[place >> 6] >> (place & 63)) & 1 == if is_set(was, place) { 0 } else { 1 }
}

proof fn set_bit_means_known(grid: Grid, words: [u64], batch: [[u32]], lane: Int) {
  require grid.is_fit(), 0 <= lane < batch.size, words.size == grid.words.size
  require every key in batch { grid.covers(key) }
  require every place in 0..64 * words.size {
    is_set(words, place)
      == (is_set(grid.words, place) or any at in 0..lane { grid.place_of(batch[at]) == place })
  }

  spec place = grid.place_of(batch[lane])
  claim if place < 64 * words.size { is_set(words, place) == not is_new(batch, lane, grid.keys) }

  prove every key in grid.keys {
    if grid.place_of(key) == place { key == batch[lane] }
  } by {
    no_two_share_a_bit(grid, key, batch[lane])
  }

  prove every key in batch {
    if grid.place_of(key) == place { key == batch[lane] }
  } by {
    no_two_share_a_bit(grid, key, batch[lane])
  }
}

proof fn no_two_share_a_bit(grid: Grid, key: [u32], other: [u32]) {
  require grid.is_fit()
  require grid.covers(key), grid.covers(other), grid.place_of(key) == grid.place_of(other)
  claim key == other

  place_has_low_bits(key[0], key[key.size - 1], grid.first.bits, grid.second.bits)
  place_has_low_bits(other[0], other[key.size - 1], grid.first.bits, grid.second.bits)
  low_bits_tell_apart(key[0], other[0], grid.first.bits)
  low_bits_tell_apart(key[key.size - 1], other[key.size - 1], grid.second.bits)
}

proof fn place_has_low_bits(first: u32, second: u32, first_bits: Int, second_bits: Int) {
  require 0 <= first_bits, 0 <= second_bits, first_bits + second_bits <= most_bits

  spec place = place_for(first, second, first_bits, second_bits)
  claim place >> second_bits == first & u32((1 << first_bits) - 1)
  claim place & u32((1 << second_bits) - 1) == second & u32((1 << second_bits) - 1)
}

proof fn low_bits_tell_apart(a: u32, b: u32, bits: Int) {
  require 0 <= bits <= most_bits

  spec mask = u32((1 << bits) - 1)
  claim if a & mask == b & mask and a - b <= mask and b - a <= mask { a == b }
}
