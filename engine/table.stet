// The facts of one relation, each kept once, in the order that they were found.
//
// A fact is a row of symbols. Rows are never moved or removed, so a row's number names its fact for
// good, and the facts that one round found are just a range of rows.

import ./problem { Problem }

// A slot keeps 32 bits of a hash, which can tell 2^32 slots apart, and a quarter of them stay
// empty.
const max_rows = 3 << 30

// How many rows ahead of an insert its slot is fetched from memory.
const lookahead = 16

pub type Table {
  pub readonly arity: Size,
  pub readonly size: Size = 0,
  pub readonly cells: List<u32> = [],
  // A hash set with linear probing. A slot is 0, or has the top half of a row's hash above the
  // row's number plus one. Its place comes from its top bits, so growing never has to read a row.
  slots: List<u64> = List.filled(8, u64(0)),
  shift: Int where 32 <= it < 64 = 61,
}

pub fn Table.new(arity: Size) -> Table { Table { arity } }

pub fn Table.row(self, number: Int) -> [u32] { @cells.chunk(number, @arity) }

// Returns the number of the row that has these values.
pub fn Table.find(self, values: [u32]) -> Int? {
  require values.size == @arity

  slot = @slots[@probe(values, hash(values))]
  if slot == 0 { none } else { row_of(slot) }
}

// Adds a row unless it's already here, and returns whether it was new.
pub fn Table.insert(edit self, values: [u32]) -> Bool fails Problem {
  require values.size == @arity

  @make_room(1)
  @insert_in_room(values)
}

// Inserts a row from the start of each of a batch's `count` equal parts, and passes the rest of the
// part to `on_new` if the row was new. It's faster than `insert`, as its cache misses overlap.
pub fn Table.insert_batch(edit self, batch: [u32], count: Size, on_new: fn([u32])) fails Problem {
  if count == 0 { return }
  width = batch.size / count
  @make_room(count)
  for at in 0..min(lookahead, count) { @prefetch(batch.chunk(at, width)[..@arity]) }
  for at in 0..count {
    if at + lookahead < count { @prefetch(batch.chunk(at + lookahead, width)[..@arity]) }
    entry = batch.chunk(at, width)
    if @insert_in_room(entry[..@arity]) { on_new(entry[@arity..]) }
  }
}

inline fn Table.prefetch(self, values: [u32]) { @slots.prefetch(Int(hash(values) >> @shift)) }

inline fn Table.insert_in_room(edit self, values: [u32]) -> Bool {
  hashed = hash(values)
  at = @probe(values, hashed)
  if @slots[at] != 0 { return false }

  for value in values { @cells.push(value) }
  @size += 1
  @slots[at] = (hashed >> 32 << 32) | u64(@size)
  true
}

// Returns the place of the slot that has this row, or else of the empty one where it belongs.
inline fn Table.probe(self, values: [u32], hashed: u64) -> Int {
  var at = Int(hashed >> @shift)
  loop {
    slot = @slots[at]
    if slot == 0 or (slot >> 32 == hashed >> 32 and @row(row_of(slot)) == values) { return at }
    at = (at + 1) & (@slots.size - 1)
  }
}

fn Table.make_room(edit self, more: Size) fails Problem {
  if @size + more > max_rows { fail :too_large }
  while (@size + more) * 4 > @slots.size * 3 { @double_slots() }
}

fn Table.double_slots(edit self) {
  var grown = List.filled(@slots.size * 2, u64(0))
  @shift -= 1
  for slot in @slots {
    if slot == 0 { continue }
    var at = Int(slot >> @shift)
    while grown[at] != 0 { at = (at + 1) & (grown.size - 1) }
    grown[at] = slot
  }

  @slots = grown
}

inline fn row_of(slot: u64) -> Int { Int(u32.wrap(slot)) - 1 }

// Symbols are small consecutive numbers, so each step folds the high bits down and mixes again.
inline fn hash(values: [u32]) -> u64 {
  var hashed = u64(0)
  for value in values {
    hashed = (hashed ^ u64(value)) *% 0x9e37_79b9_7f4a_7c15
    hashed ^= hashed >> 32
  }

  hashed *% 0xd6e8_feb8_6659_fd93
}
