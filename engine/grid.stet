// A set of pairs with a bit for each, for as long as the values on each side lie close together.
// That's usual in a slice, and far quicker than hashing.
//
// A pair's bit is chosen by the low bits of its values. So the grid never has to move, but only to
// get wider or taller.

part proofs/grid

import ./keys { Keys, are_fresh, includes, is_new }
import ./rows { ends_of }

// A grid of up to this many bits is always worth having, and a larger one if it's this full.
const small_bits = 21
const bits_per_pair = 128

// A bit's number has to fit in a lane.
const most_bits = 31

// The lowest and the highest value so far on one side, and how many bits tell those apart.
data Side {
  lowest: u32 = u32.max_value(),
  highest: u32 = 0,
  bits: Int where 0 <= it <= most_bits = 0,
}

pub type Grid {
  first: Side = Side {},
  second: Side = Side {},
  words: List<u64> = [0],
  // How many values each pair has, and the pairs that have been added.
  pub readonly width: ProofOnly<Int>,
  pub readonly keys: ProofOnly<Keys> = proof_only([]),
}
  claim @first.bits + @second.bits <= most_bits
  claim @width == 2 or (@second.bits == 0 and @second.highest == 0)

  // The bits that are set are those of the keys, which all lie within the sides.
  claim every key in @keys { @covers(key) and is_set(@words, @place_of(key)) }
  claim every place in 0..64 * @words.size {
    if is_set(@words, place) {
      any key in @keys { @place_of(key) == place }
    }
  }

// A relation of one column has its values first, and nothing second.
pub data Pairs { firsts: [u32], seconds: [u32] }

pub fn Grid.new(width: Size) -> Grid {
  claim result.width == width and result.keys == []

  Grid { width: proof_only(width) }
}

// Makes room for some new pairs beside the known ones, or returns false if they're too far apart.
pub inline fn Grid.admit(edit self, new: Pairs, known: Pairs) -> Bool {
  proved require new.have(@width) and known.have(@width)
  proved require includes(known.keys(), @keys) and includes(@keys, known.keys())
  claim @keys == old @keys and @width == old @width
  claim if result { @has_admitted(new) }

  @first.include(new.firsts)
  @second.include(new.seconds)
  (@first.needed() <= @first.bits and @second.needed() <= @second.bits) or @refit(known)
}

// Adds pairs that were admitted, puts the new ones' numbers in `fresh`, and returns how many.
pub simd fn Grid.claim(edit self, new: Pairs, edit fresh: [u32]) -> Size {
  proved require new.have(@width) and @has_admitted(new)
  claim result <= new.firsts.size <= fresh.size
  claim are_fresh(fresh[..result], new.keys(), new.firsts.size, old @keys)
  claim @keys == old @keys + new.keys() and @width == old @width

  spec batch = new.keys()
  spec grid = self

  // Each pair's bit is listed first, in a loop that's vectorized.
  edit places = fresh[..new.firsts.size]
  layout = Layout(new, @first, @second)
  for lane, edit place in places {
    invariant every at in 0..lane { places[at] == grid.place_of(batch[at]) }

    place = layout.place(lane)
  }

  edit words = @words[..]
  var count = 0
  for lane in 0..places.size {
    // The front of the list is reused for the new pairs' numbers, and never overtakes the lane.
    invariant 0 <= count <= lane and are_fresh(places[..count], batch, lane, grid.keys)
    invariant every at in lane..places.size { places[at] == grid.place_of(batch[at]) }
    invariant every place in 0..64 * words.size {
      is_set(words, place)
        == (is_set(grid.words, place) or any at in 0..lane { grid.place_of(batch[at]) == place })
    }

    proof set_bit_means_known(grid, words, batch, lane)
    spec was = words
    (at, shift) = (places[lane] >> 6, places[lane] & 63)
    word = words[at]
    words[at] = word | (1 << shift)
    proof setting_a_bit(was, words, places[lane])
    places[count] = u32(lane)
    count += Int((~word >> shift) & 1)
  }

  @keys = proof_only(@keys + batch)
  count
}

// Removes all the pairs, which have to be given, and keeps the grid's shape for the next.
pub fn Grid.clear(edit self, known: Pairs) {
  proved require known.have(@width) and includes(known.keys(), @keys)
  claim @keys == [] and @width == old @width

  spec keys = known.keys()
  spec grid = self
  if @words.size <= 4 * known.firsts.size {
    @words.fill(0)
  } else {
    layout = Layout(known, @first, @second)
    for lane in 0..known.firsts.size {
      invariant every done in 0..lane { @words.get(grid.place_of(keys[done]) >> 6) == 0 }

      @words[layout.place(lane) >> 6] = 0
    }
  }

  (@first, @second) = (Side { bits: @first.bits }, Side { bits: @second.bits })
  @keys = proof_only([])
}

fn Grid.refit(edit self, known: Pairs) -> Bool {
  proved require known.have(@width)
    and includes(known.keys(), @keys)
    and includes(@keys, known.keys())
  claim @keys == old @keys and @width == old @width and (not result or @is_fit())
  claim every key: List<u32> { @covers(key) == (old self).covers(key) }

  var first = max(@first.needed(), @first.bits), second = max(@second.needed(), @second.bits)
  if first + second > small_bits { (first, second) = (@first.needed(), @second.needed()) }
  if first + second
      > ((bits_per_pair * known.firsts.size).bit_width() - 1).clamp(small_bits, most_bits) {
    return false
  }

  (@first.bits, @second.bits) = (first, second)
  @words = List.filled((1 << (first + second)).ceil_div(64), u64(0))
  spec keys = known.keys()
  spec grid = self
  layout = Layout(known, @first, @second)
  for lane in 0..known.firsts.size {
    invariant every bit in 0..64 * @words.size {
      is_set(@words, bit) == any at in 0..lane { grid.place_of(keys[at]) == bit }
    }

    invariant every at in 0..lane { grid.place_of(keys[at]) < 64 * @words.size }

    place = layout.place(lane)
    prove place == grid.place_of(keys[lane])
    spec was = @words
    @words[place >> 6] |= 1 << (place & 63)
    proof setting_a_bit(was, @words, place)
  }

  true
}

// Some pairs, and how their values' low bits are joined into the numbers of their bits.
data Layout { firsts: [u32], seconds: [u32], shift: Int, mask: u32, second_mask: u32 }

inline fn Layout.new(pairs: Pairs, first: Side, second: Side) -> Layout {
  Layout {
    firsts: pairs.firsts,
    seconds: if pairs.seconds.is_empty() {
      pairs.firsts
    } else {
      pairs.seconds[..pairs.firsts.size]
    },
    shift: second.bits,
    mask: u32((1 << (first.bits + second.bits)) - 1),
    second_mask: u32((1 << second.bits) - 1),
  }
}

inline fn Layout.place(self, lane: Int) -> u32 {
  ((@firsts[lane] <<% @shift) | (@seconds[lane] & @second_mask)) & @mask
}

inline fn Side.include(edit self, values: [u32]) {
  (lowest, highest) = if values.size == 1 { (values[0], values[0]) } else { ends_of(values) }
  (@lowest, @highest) = (min(@lowest, lowest), max(@highest, highest))
}

inline fn Side.needed(self) -> Int {
  if @highest < @lowest { 0 } else { (@highest - @lowest).bit_width() }
}

// Whether there are this many values in each of the pairs.
pub spec fn Pairs.have(self, width: Int) -> Bool {
  (width == 1 and @seconds.size == 0) or (width == 2 and @seconds.size == @firsts.size)
}

pub spec fn Pairs.keys(self) -> [[u32]] {
  range_list(0, @firsts.size)
    .map(at => if at < @seconds.size { [@firsts[at], @seconds[at]] } else { [@firsts[at]] })
}

pub spec fn Grid.has_admitted(self, new: Pairs) -> Bool {
  @is_fit() and every key in new.keys() { @covers(key) }
}

// Whether each side has enough bits to tell its values apart.
spec fn Grid.is_fit(self) -> Bool {
  @first.highest - @first.lowest < 1 << @first.bits
    and @second.highest - @second.lowest < 1 << @second.bits
}

spec fn Grid.covers(self, key: [u32]) -> Bool {
  key.size == @width
    and 1 <= key.size <= 2
    and @first.lowest <= key[0] <= @first.highest
    and (key.size == 1 or @second.lowest <= key[1] <= @second.highest)
}

spec fn Grid.place_of(self, key: [u32]) -> u32 {
  place_for(key.first() else 0, key.last() else 0, @first.bits, @second.bits)
}

spec fn place_for(first: u32, second: u32, first_bits: Int, second_bits: Int) -> u32 {
  if first_bits < 0 or second_bits < 0 or first_bits + second_bits > most_bits { return 0 }
  ((first <<% second_bits) | (second & u32((1 << second_bits) - 1)))
    & u32((1 << (first_bits + second_bits)) - 1)
}

spec fn is_set(words: [u64], place: Int) -> Bool {
  0 <= place < 64 * words.size and has_bit(words[place >> 6], place & 63)
}
