// A hash table of numbers, each of which stands for a text that's kept elsewhere.

import ./spelling { shard_bits }

// How many slots `guess` compares at once.
const window = 8

// Linear probing. A slot is 0, or has a number plus one in the bits of `mask`, and the top of a
// hash in the rest. The last few slots stay empty, so that a window never runs off the end.
pub type Slots { slots: List<u32> = [], pub readonly room: Size = 0, wrap: Size = 0, mask: u32 = 0 }

pub fn Slots.empty() -> Slots { Slots {} }

// Makes a table with room for at least this many numbers, counted from 0.
pub fn Slots.new(size: Size) -> Slots {
  count = 1 << (size + size / 2).bit_width()
  Slots {
    slots: List.filled(count + window, u32(0)),
    room: count * 2 / 3,
    wrap: count - 1,
    mask: u32(count - 1),
  }
}

pub inline fn Slots.prefetch(self, hash: u64) {
  @slots.prefetch(@home(hash))
  @slots.prefetch(@home(hash) + window - 1)
}

// Returns the number that's likeliest to have this hash, without a branch. It may be any number,
// or -1.
pub inline fn Slots.guess(self, hash: u64) -> Int {
  slots = @slots[@home(hash)..][..window]
  (top, mask) = (top_of(hash), @mask)
  var matches = [u32(0); window], found = u32(0)
  for k in 0..window {
    matches[k] = if (slots[k] ^ top) & ~mask == 0 { slots[k] & mask } else { 0 }
  }

  for k in 0..window { found = max(found, matches[k]) }
  Int(found) - 1
}

pub inline fn Slots.find(self, hash: u64, is_wanted: fn(Int) -> Bool) -> Int? {
  claim if result is some(number) { is_wanted(number) }

  if @room == 0 { return none }
  slot = @slots[@probe(hash, is_wanted)]
  if slot == 0 { none } else { Int(slot & @mask) - 1 }
}

// Returns the wanted number if it's here, and otherwise adds and returns `fresh`.
pub inline fn Slots.find_or_add(
  edit self,
  hash: u64,
  fresh: Int,
  is_wanted: fn(Int) -> Bool,
) -> Int {
  require fresh < @room

  at = @probe(hash, is_wanted)
  if @slots[at] == 0 { @slots[at] = (top_of(hash) & ~@mask) | u32(fresh + 1) }
  Int(@slots[at] & @mask) - 1
}

// Replaces each number by another that's below `limit`. Nothing can be added afterward.
pub inline fn Slots.renumber(edit self, limit: u32, new_number: fn(Int) -> u32) {
  mask = @mask | u32((1 << limit.bit_width()) - 1)
  for edit slot in @slots {
    if slot != 0 {
      slot = (slot & ~mask) | (new_number(Int(slot & @mask) - 1) + 1)
    }
  }

  @mask = mask
}

inline fn Slots.probe(self, hash: u64, is_wanted: fn(Int) -> Bool) -> Int {
  var at = @home(hash)
  loop {
    slot = @slots[at]
    if slot == 0 { return at }
    if (slot ^ top_of(hash)) & ~@mask == 0 and is_wanted(Int(slot & @mask) - 1) { return at }
    at = (at + 1) & @wrap
  }
}

inline fn Slots.home(self, hash: u64) -> Int { Int(hash >> shard_bits) & @wrap }

inline fn top_of(hash: u64) -> u32 { u32(hash >> 32) }
