// The facts of a relation that's being derived, in the order that they were found.
//
// Rows are never moved, so the facts that one round found are just a range of them.

import ./problem { Problem }
import ./rows { Rows, Span, gather }
import ./sorted_table { max_rows }
import ./spelling { mix }

// How many candidates ahead of its use a slot is fetched from memory.
const lookahead = 16

// A table of up to this many slots stays in a core's cache. It's kept sparser, for fewer
// collisions.
const cached_slots = 1 << 15

const tag_mask: u64 = 0xffff_ffff << 32

pub type GrowingTable {
  arity: Size,
  // Each has its values, its origin and its witnesses.
  pub readonly rows: Rows,
  pub readonly latest: Span = Span { start: 0, end: 0 },
  // If not, repeats are left for sorting to drop.
  checks_repeats: Bool,
  // Linear probing, where 0 is empty and a slot's top bits give its place. A row of up to two
  // values is scrambled into its slot. A longer row's slot has half of its hash above its number
  // plus one.
  slots: List<u64> = [],
  // Scratch space, for the candidates' hashes and for those that are new.
  hashes: List<u64> = [],
  fresh: List<u32> = [],
}

// Rows that may be new. The lists that `values` and `witnesses` pick have at least `count` items.
pub data Candidates {
  lists: [List<u32>],
  count: Size,
  values: [Size],
  origin: u32,
  witnesses: [Size],
}

pub fn GrowingTable.new(arity: Size, witness_count: Size, checks_repeats: Bool) -> GrowingTable {
  GrowingTable { arity, rows: Rows(arity + 1 + witness_count), checks_repeats }
}

// Makes the rows that were added since the last call the latest.
pub fn GrowingTable.end_round(edit self) { @latest = Span { start: @latest.end, end: @rows.size } }

// Gives the rows to `finish`, and then empties the table for another use of about the same size.
pub inline fn GrowingTable.drain<T: Owned, E>(edit self, finish: fn(edit Rows) -> T fails E) -> T
    fails E {
  if @slots.size > cached_slots { @slots = [] } else { @slots.fill(0) }
  result = finish(edit @rows)
  @rows.clear()
  @latest = Span { start: 0, end: 0 }
  result
}

// Adds each candidate whose values aren't here yet.
pub fn GrowingTable.insert(edit self, new: Candidates, limit: Size = max_rows) fails Problem {
  if @rows.size + new.count > limit { fail :too_large }
  count = if @checks_repeats { @choose_fresh(new) } else { new.count }
  for place, edit column in @rows.columns {
    list = new.list_for(place) else {
      column.grow_by(count, new.origin)
      continue
    }

    values = new.lists[list][..new.count]
    if count == new.count {
      column.extend(values)
    } else {
      column.grow_by(count, 0)
      gather(values, @fresh[..count], edit column[@rows.size..])
    }
  }

  @rows.size += count
}

// Returns the list that fills a column, or none if the origin does. A witness that the rule doesn't
// have repeats a value, since a close one packs best.
inline fn Candidates.list_for(self, place: Int) -> Size? {
  if place <= @values.size { return try @values.get(place) }
  @witnesses.get(place - @values.size - 1) else try @values.last()
}

// Puts the new candidates' numbers in `fresh`, and returns how many there are.
fn GrowingTable.choose_fresh(edit self, new: Candidates) -> Size {
  @make_room(@rows.size + new.count)
  @hashes.grow_to(new.count, 0)
  @fresh.grow_to(new.count, 0)
  edit hashes = @hashes[..new.count]
  if @arity <= 2 {
    scramble(new, edit hashes)
    return claim_exact(hashes, edit @slots, edit @fresh[..new.count])
  }

  hashes.fill(0)
  for list in new.values {
    for lane, edit hash in hashes { hash = mix(hash, new.lists[list][lane]) }
  }

  claim_tagged(new, hashes, @rows, edit @slots, edit @fresh)
}

// No symbol has all its bits set, and the factor is odd, so the results are distinct and never 0.
fn scramble(new: Candidates, edit hashes: [u64]) {
  if new.values.is_empty() { return hashes.fill(1) }
  firsts = new.lists[new.values[0]][..hashes.size]
  lasts = new.lists[new.values[new.values.size - 1]][..hashes.size]
  for lane, edit hash in hashes {
    hash = ((u64(firsts[lane]) << 32) | u64(lasts[lane] + 1)) *% 0x9e37_79b9_7f4a_7c15
  }
}

fn claim_exact(hashes: [u64], edit slots: [u64], edit fresh: [u32]) -> Size {
  require fresh.size == hashes.size

  shift = shift_for(slots.size)
  is_large = slots.size > cached_slots
  var count = 0
  for lane, hash in hashes {
    if is_large and hashes.get(lane + lookahead) is some(ahead) {
      slots.prefetch(Int(ahead >> shift))
    }

    // Whether a candidate is new is hard to predict, so only a collision takes a branch.
    var at = Int(hash >> shift)
    while min(slots[at], slots[at] ^ hash) != 0 { at = (at + 1) & (slots.size - 1) }
    fresh[count] = u32(lane)
    count += Int(slots[at] == 0)
    slots[at] = hash
  }

  count
}

fn claim_tagged(
  new: Candidates,
  hashes: [u64],
  rows: Rows,
  edit slots: [u64],
  edit fresh: [u32],
) -> Size {
  shift = shift_for(slots.size)
  var count = 0
  for lane, hash in hashes {
    if hashes.get(lane + lookahead) is some(ahead) {
      slots.prefetch(Int((ahead & tag_mask) >> shift))
    }

    var at = Int((hash & tag_mask) >> shift)
    while slots[at] != 0 {
      row = Int(u32.wrap(slots[at])) - 1
      if (slots[at] ^ hash) & tag_mask == 0 and repeats(new, lane, rows, fresh, row) { break }
      at = (at + 1) & (slots.size - 1)
    }

    if slots[at] != 0 { continue }
    slots[at] = (hash & tag_mask) | u64(rows.size + count + 1)
    fresh[count] = u32(lane)
    count += 1
  }

  count
}

// Whether a candidate has a row's values. A row past the last is one of the fresh candidates.
inline fn repeats(new: Candidates, lane: Int, rows: Rows, fresh: [u32], row: Int) -> Bool {
  for place, list in new.values {
    values = new.lists[list][..]
    known = if row < rows.size { rows.columns[place][row] } else { values[fresh[row - rows.size]] }
    if known != values[lane] { return false }
  }

  true
}

fn GrowingTable.make_room(edit self, size: Int) {
  wanted = max(min(4 * size, cached_slots), size + size / 2 + 8)
  if @slots.size >= wanted { return }

  var grown = List.filled(1 << (wanted - 1).bit_width(), u64(0))
  shift = shift_for(grown.size)
  mask = if @arity <= 2 { u64.max_value() } else { tag_mask }
  for slot in @slots {
    if slot == 0 { continue }
    var at = Int((slot & mask) >> shift)
    while grown[at] != 0 { at = (at + 1) & (grown.size - 1) }
    grown[at] = slot
  }

  @slots = grown
}

inline fn shift_for(slot_count: Int) -> Int { (64 - slot_count.trailing_zeros()) & 63 }
