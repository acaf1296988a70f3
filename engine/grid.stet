// A set of pairs with a bit for each, for as long as the values on each side lie close together.
// That's usual in a slice, and far quicker than hashing.
//
// A pair's bit is chosen by the low bits of its values. So the grid never has to move, but only to
// get wider or taller.

import ./rows { ends_of }

// A grid of up to this many bits is always worth having, and a larger one if it's this full.
const small_bits = 21
const bits_per_pair = 128

// A bit's number has to fit in a lane.
const most_bits = 31

// The lowest and the highest value so far on one side, and how many bits tell those apart.
data Side {
  lowest: u32 = u32.max_value(),
  highest: u32 = 0,
  bits: Int where 0 <= it <= most_bits = 0,
}

pub type Grid { first: Side = Side {}, second: Side = Side {}, words: List<u64> = [0] }

// A relation of one column has its values first, and nothing second.
pub data Pairs { firsts: [u32], seconds: [u32] }

pub fn Grid.new() -> Grid { Grid {} }

// Makes room for some new pairs beside the known ones, or returns false if they're too far apart.
pub inline fn Grid.admit(edit self, new: Pairs, known: Pairs) -> Bool {
  @first.include(new.firsts)
  @second.include(new.seconds)
  (@first.needed() <= @first.bits and @second.needed() <= @second.bits) or @refit(known)
}

// Adds pairs that were admitted, puts the new ones' numbers in `fresh`, and returns how many.
pub simd fn Grid.claim(edit self, new: Pairs, edit fresh: [u32]) -> Size {
  // Each pair's bit is listed first, in a loop that's vectorized.
  edit places = fresh[..new.firsts.size]
  each_place(new, @first, @second, (lane, place) => { places[lane] = place })
  edit words = @words[..]
  var count = 0
  for lane in 0..places.size {
    (at, shift) = (places[lane] >> 6, places[lane] & 63)
    word = words[at]
    words[at] = word | (1 << shift)
    places[count] = u32(lane)
    count += Int((~word >> shift) & 1)
  }

  count
}

// Removes all the pairs, which have to be given, and keeps the grid's shape for the next.
pub fn Grid.clear(edit self, known: Pairs) {
  if @words.size <= 4 * known.firsts.size {
    @words.fill(0)
  } else {
    each_place(known, @first, @second, (_, place) => { @words[place >> 6] = 0 })
  }

  (@first, @second) = (Side { bits: @first.bits }, Side { bits: @second.bits })
}

fn Grid.refit(edit self, known: Pairs) -> Bool {
  var first = max(@first.needed(), @first.bits), second = max(@second.needed(), @second.bits)
  if first + second > small_bits { (first, second) = (@first.needed(), @second.needed()) }
  if first + second
      > ((bits_per_pair * known.firsts.size).bit_width() - 1).clamp(small_bits, most_bits) {
    return false
  }

  (@first.bits, @second.bits) = (first, second)
  @words = List.filled((1 << (first + second)).ceil_div(64), u64(0))
  each_place(known, @first, @second, (_, place) => { @words[place >> 6] |= 1 << (place & 63) })
  true
}

// Visits each pair's number and its bit's.
inline fn each_place(pairs: Pairs, first: Side, second: Side, visit: fn(Int, u32)) {
  (mask, second_mask) = (u32((1 << (first.bits + second.bits)) - 1), u32((1 << second.bits) - 1))
  shift = second.bits
  seconds = if pairs.seconds.is_empty() { pairs.firsts } else { pairs.seconds[..pairs.firsts.size] }
  for lane, value in pairs.firsts {
    visit(lane, ((value <<% shift) | (seconds[lane] & second_mask)) & mask)
  }
}

inline fn Side.include(edit self, values: [u32]) {
  (lowest, highest) = if values.size == 1 { (values[0], values[0]) } else { ends_of(values) }
  (@lowest, @highest) = (min(@lowest, lowest), max(@highest, highest))
}

inline fn Side.needed(self) -> Int {
  if @highest < @lowest { 0 } else { (@highest - @lowest).bit_width() }
}
