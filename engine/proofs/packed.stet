// Why packing a group of values stores them, and leaves the earlier groups alone.

part of packed

// Whether each lane has only zeros from a bit to the end of that word.
spec fn is_clear_from(words: [u32], bit: Int) -> Bool {
  every k in 0..lanes { word_at(words, (bit >> 5) * lanes + k) >> (bit & 31) == 0 }
}

// Whether some words are the earlier ones, with an offset written into each lane at a bit.
spec fn is_packing(earlier: [u32], words: [u32], offsets: [u32], bit: Int) -> Bool {
  start = (bit >> 5) * lanes
  offsets.size == lanes
    and (every at in 0..start { word_at(words, at) == word_at(earlier, at) })
    and every k in 0..lanes {
      word_at(words, start + k) == word_at(earlier, start + k) | (offsets[k] <<% (bit & 31))
        and word_at(words, start + lanes + k) == spilled(offsets[k], bit & 31)
    }
}

spec fn spilled(offset: u32, shift: Int) -> u32 {
  if 0 <= shift < 32 { (offset >> 1) >> (31 - shift) } else { 0 }
}

proof fn packing_keeps_values(
  earlier: [u32],
  words: [u32],
  offsets: [u32],
  extent: Extent,
  group: Int,
) {
  require group >= 0, extent.bits > 0, is_clear_from(earlier, group * extent.bits)
  require is_packing(earlier, words, offsets, group * extent.bits)
  require every offset in offsets { offset < 1 << extent.bits }
  claim is_clear_from(words, (group + 1) * extent.bits)
  claim every at in 0..group * lanes { stored(words, extent, at) == stored(earlier, extent, at) }
  claim every at in group * lanes..(group + 1) * lanes {
    stored(words, extent, at) == extent.lowest + offsets[at - group * lanes]
  }

  spec bit = group * extent.bits
  prove every k in 0..lanes {
    word_at(words, ((bit + extent.bits) >> 5) * lanes + k) >> ((bit + extent.bits) & 31) == 0
  } by {
    rest_stays_clear(word_at(earlier, (bit >> 5) * lanes + k), offsets[k], bit & 31, extent.bits)
  }

  prove every at in 0..group * lanes {
    stored(words, extent, at) == stored(earlier, extent, at)
  } by {
    earlier_field_stays(earlier, words, offsets, bit, (at >> 3) * extent.bits, at & 7, extent.bits)
  }

  prove every at in group * lanes..(group + 1) * lanes {
    stored(words, extent, at) == extent.lowest + offsets[at - group * lanes]
  } by {
    field_reads_back(
      word_at(earlier, (bit >> 5) * lanes + (at & 7)),
      offsets[at & 7],
      bit & 31,
      extent.bits,
    )
  }
}

proof fn earlier_field_stays(
  earlier: [u32],
  words: [u32],
  offsets: [u32],
  bit: Int,
  from: Int,
  k: Int,
  bits: Int,
) {
  require is_packing(earlier, words, offsets, bit),
    0 <= k < lanes,
    0 < bits <= 32,
    0 <= from,
    from + bits <= bit

  spec word = (from >> 5) * lanes + k
  claim field(word_at(words, word), word_at(words, word + lanes), from & 31, bits)
    == field(word_at(earlier, word), word_at(earlier, word + lanes), from & 31, bits)

  if from >> 5 == bit >> 5 {
    low_word_write_misses(
      word_at(earlier, word),
      word_at(earlier, word + lanes),
      word_at(words, word + lanes),
      offsets[k],
      bit & 31,
      from & 31,
      bits,
    )
  } else if (from >> 5) + 1 == bit >> 5 {
    high_word_write_misses(
      word_at(earlier, word),
      word_at(earlier, word + lanes),
      offsets[k],
      bit & 31,
      from & 31,
      bits,
    )
  }
}

proof fn field_reads_back(low: u32, offset: u32, shift: Int, bits: Int) {
  require 0 <= shift < 32, 0 < bits <= 32, low >> shift == 0, offset < 1 << bits
  claim field(low | (offset <<% shift), spilled(offset, shift), shift, bits) == offset
}

proof fn rest_stays_clear(low: u32, offset: u32, shift: Int, bits: Int) {
  require 0 <= shift < 32, 0 < bits <= 32, low >> shift == 0, offset < 1 << bits
  claim if shift + bits < 32 { (low | (offset <<% shift)) >> (shift + bits) == 0 }
  claim if shift + bits >= 32 { spilled(offset, shift) >> (shift + bits - 32) == 0 }
}

proof fn low_word_write_misses(
  low: u32,
  high: u32,
  other: u32,
  offset: u32,
  at: Int,
  shift: Int,
  bits: Int,
) {
  require 0 <= shift < 32, 0 < bits <= 32, shift + bits <= at < 32
  claim field(low | (offset <<% at), other, shift, bits) == field(low, high, shift, bits) by {
    cases at
  }
}

proof fn high_word_write_misses(low: u32, high: u32, offset: u32, at: Int, shift: Int, bits: Int) {
  require 0 <= shift < 32, 0 < bits <= 32, 0 <= at < 32, shift + bits <= at + 32
  claim field(low, high | (offset <<% at), shift, bits) == field(low, high, shift, bits) by {
    cases at
  }
}

proof fn halves_give_field(low: u32, high: u32, shift: Int, bits: Int) {
  require 0 <= shift < 32, 0 <= bits <= 32
  claim ((low >> shift) | ((high <<% 1) <<% (31 - shift))) & u32((1 << bits) - 1)
    == field(low, high, shift, bits)
}
