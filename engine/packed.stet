// A column that has stopped changing, in as few bits as the spread of its values needs.
//
// Values are dealt to eight lanes, and each lane's bits run down its own words. So eight values are
// packed or unpacked by the same shifts, as one vector.

part proofs/packed

import ./rows { Extent, Span, extent_of }

const lanes = 8

// There's a spare row of words at the end, so that a value's second word is always there.
pub type Packed { extent: Extent, words: List<u32> }

pub simd fn Packed.new(values: [u32]) -> Packed {
  claim every at, value in values { result.at(at) == value }
  claim if values.size == 1 {
    every at: Int { result.at(at) == values[0] }
  }

  extent = extent_of(values)
  if extent.bits == 0 { return Packed { extent, words: [] } }

  whole = values.size / lanes
  var words = List.filled((((whole * extent.bits) >> 5) + 2) * lanes, u32(0))
  for group in 0..whole {
    // A group is joined to its words by `|`, so the bits that it goes to have to be clear.
    invariant is_clear_from(words, group * extent.bits)
    invariant every at in 0..group * lanes { stored(words, extent, at) == values[at] }

    pack(values.chunk(group, lanes), extent, group, edit words)
  }

  var last = [extent.lowest; lanes]
  last[..values.size % lanes].copy_from(values[whole * lanes..])
  prove every at in whole * lanes..values.size { last[at - whole * lanes] == values[at] }
  pack(last, extent, whole, edit words)
  Packed { extent, words }
}

// The value at a position, which every way of reading has to give.
pub spec fn Packed.at(self, at: Int) -> Int {
  if @extent.bits == 0 { @extent.lowest } else { stored(@words, @extent, at) }
}

pub inline fn Packed.get(self, at: Int) -> u32 {
  claim result == @at(at)

  if @extent.bits == 0 { return @extent.lowest }
  bit = (at >> 3) * @extent.bits
  word = (bit >> 5) * lanes + (at & (lanes - 1))
  joined = u64(@words[word]) | (u64(@words[word + lanes]) << 32)
  @extent.lowest + u32((joined >> (bit & 31)) & ((1 << @extent.bits) - 1))
}

pub inline fn Packed.prefetch(self, at: Int) {
  word = (((at >> 3) * @extent.bits) >> 5) * lanes
  @words.prefetch(word)
  @words.prefetch(word + 2 * lanes - 1)
}

// Fills `out` with the values from `start` on.
pub simd fn Packed.read(self, start: Size, edit out: [u32]) {
  claim every at, value in out { value == @at(start + at) }

  if @extent.bits == 0 { return out.fill(@extent.lowest) }
  ragged = min(-start & (lanes - 1), out.size)
  whole = (out.size - ragged) / lanes
  for at in 0..ragged { out[at] = @get(start + at) }
  for group in 0..whole {
    invariant every at in 0..ragged + group * lanes { out[at] == @at(start + at) }

    unpack(
      @words,
      @extent,
      (start + ragged) / lanes + group,
      edit out[ragged..].chunk(group, lanes),
    )
  }

  for at in ragged + whole * lanes..out.size { out[at] = @get(start + at) }
}

// Returns the first place in a sorted range whose value is at least this, or else the range's end.
pub inline fn Packed.first_at_least(self, range: Span, value: Int) -> Int {
  claim if range.start <= range.end { range.start <= result <= range.end }
  claim if every later in range.start..range.end {
    every at in range.start..later {
      if @at(later) < value { @at(at) < value }
    }
  } {
    every at in range.start..range.end { (@at(at) < value) == (at < result) }
  }

  first_where_not(range, at => @get(at) < value)
}

// Values that rise from 0. Only each one's distance from a straight line is packed.
pub type Rising { slope: Int, distances: Packed }

// A slope has this many bits of fraction.
const slope_bits = 16

// Distances wrap, so this keeps those just below the line beside those just above it.
const halfway: u32 = 1 << 31

pub fn Rising.new(take values: List<u32>) -> Rising {
  require values.size > 1
  claim every at, value in old values { result.at(at) == value }

  slope = (Int(values[values.size - 1]) << slope_bits) / (values.size - 1)
  for at, edit value in values { value -%= on_line(slope, at) }
  Rising { slope, distances: Packed(values) }
}

pub spec fn Rising.at(self, at: Int) -> Int {
  (@distances.at(at) + ((@slope * at) >> slope_bits) + halfway).floor_mod(1 << 32)
}

pub inline fn Rising.get(self, at: Int) -> u32 {
  claim result == @at(at)

  @distances.get(at) +% on_line(@slope, at)
}

pub fn Rising.read(self, start: Size, edit out: [u32]) {
  claim every at, value in out { value == @at(start + at) }

  @distances.read(start, edit out)
  for at, edit value in out { value +%= on_line(@slope, start + at) }
}

pub fn Rising.first_at_least(self, range: Span, value: Int) -> Int {
  claim if range.start <= range.end { range.start <= result <= range.end }
  claim if every later in range.start..range.end {
    every at in range.start..later {
      if @at(later) < value { @at(at) < value }
    }
  } {
    every at in range.start..range.end { (@at(at) < value) == (at < result) }
  }

  first_where_not(range, at => @get(at) < value)
}

inline fn on_line(slope: Int, at: Int) -> u32 { u32.wrap((slope * at) >> slope_bits) +% halfway }

// A binary search with no branch on what it finds.
inline fn first_where_not(range: Span, is_before: fn(Int) -> Bool) -> Int {
  var low = range.start, size = range.size()

  // The last place that was found to be before, and the last that wasn't.
  spec var yes = range.start - 1
  spec var no = range.end
  while size > 0 {
    invariant range.start <= low
      and low + size <= range.end
      and (size >= 0 or range.end < range.start)
    invariant yes >= low - 1 and (yes == range.start - 1 or (yes < range.end and is_before(yes)))
    invariant no <= low + size and (no == range.end or (no >= range.start and not is_before(no)))

    half = size >> 1
    is_early = is_before(low + half)
    spec yes = if is_early { low + half } else { yes }
    spec no = if is_early { no } else { low + half }
    low += Int(is_early) * (size - half)
    size = half
  }

  low
}

inline fn pack(values: [u32], extent: Extent, group: Int, edit words: [u32]) {
  require values.size == lanes
  proved require group >= 0 and extent.bits > 0 and is_clear_from(words, group * extent.bits)
  proved require every value in values { extent.holds(value) }
  claim is_clear_from(words, (group + 1) * extent.bits)
  claim every at in 0..group * lanes { stored(words, extent, at) == stored(old words, extent, at) }
  claim every at in group * lanes..(group + 1) * lanes {
    stored(words, extent, at) == values[at - group * lanes]
  }

  bit = group * extent.bits
  edit pair = words[(bit >> 5) * lanes..][..2 * lanes]
  shift = bit & 31
  var offsets = [u32(0); lanes], low = [u32(0); lanes], high = [u32(0); lanes]
  for k in 0..lanes { offsets[k] = values[k] - extent.lowest }
  for k in 0..lanes { low[k] = pair[k] | (offsets[k] <<% shift) }
  for k in 0..lanes { high[k] = (offsets[k] >> 1) >> (31 - shift) }
  for k in 0..lanes { pair[k] = low[k] }
  for k in 0..lanes { pair[lanes + k] = high[k] }
  proof packing_keeps_values(old words, words, offsets, extent, group)
}

inline fn unpack(words: [u32], extent: Extent, group: Int, edit out: [u32]) {
  require out.size == lanes
  claim every k, value in out {
    if group >= 0 { value == stored(words, extent, group * lanes + k) }
  }

  bit = group * extent.bits
  pair = words[(bit >> 5) * lanes..][..2 * lanes]
  (shift, mask) = (bit & 31, u32((1 << extent.bits) - 1))
  var values = [u32(0); lanes]
  for k in 0..lanes {
    values[k] = (pair[k] >> shift) | ((pair[lanes + k] <<% 1) <<% (31 - shift))
  }

  for k in 0..lanes { out[k] = (values[k] & mask) + extent.lowest }
  prove every k in 0..lanes {
    values[k] & mask == field(pair[k], pair[lanes + k], shift, extent.bits)
  } by {
    halves_give_field(pair[k], pair[lanes + k], shift, extent.bits)
  }
}

spec fn stored(words: [u32], extent: Extent, at: Int) -> Int {
  bit = (at >> 3) * extent.bits
  word = (bit >> 5) * lanes + (at & 7)
  extent.lowest + field(word_at(words, word), word_at(words, word + lanes), bit & 31, extent.bits)
}

spec fn word_at(words: [u32], at: Int) -> u32 { words.get(at) else 0 }

// Some bits of two words, from the bit `shift` of the first on.
spec fn field(low: u32, high: u32, shift: Int, bits: Int) -> u64 {
  if not (0 <= shift < 32 and 0 <= bits <= 32) { return 0 }
  ((u64(low) | (u64(high) <<% 32)) >> shift) & u64((1 << bits) - 1)
}
