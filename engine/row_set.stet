// Tells which candidates for a growing table are new.

import ./grid { Grid, Pairs }
import ./growing_table { Candidates }
import ./rows { Rows }
import ./spelling { mix }

// How many candidates ahead of its use a slot is fetched from memory.
const lookahead = 16

// A table of up to this many slots stays in a core's cache. It's kept sparser, for fewer
// collisions.
const cached_slots = 1 << 15

internal const tag_mask: u64 = 0xffff_ffff << 32

// Rows of one or two values are in the grid until it refuses some, and from then on in the slots.
pub type RowSet {
  grid: Grid = Grid(),
  is_hashed: Bool = false,
  // Linear probing, where 0 is empty and a slot's top bits give its place. A row of up to two
  // values is scrambled into its slot. A longer row's slot has half of its hash above its number
  // plus one.
  slots: List<u64> = [],
  hashes: List<u64> = [],
  // The numbers of the last candidates that were new.
  pub readonly fresh: List<u32> = [],
}

pub fn RowSet.new() -> RowSet { RowSet {} }

// Returns how many candidates are new. They have to be added to `rows` before the next call.
pub inline fn RowSet.claim(edit self, new: Candidates, rows: Rows) -> Size {
  @fresh.grow_to(new.count, 0)
  if not @is_hashed and 1 <= new.values.size <= 2 {
    pairs = Pairs {
      firsts: new.lists[new.values[0]][..new.count],
      seconds: if new.values.size == 2 { new.lists[new.values[1]][..new.count] } else { [] },
    }

    if @grid.admit(pairs, pairs_in(rows, new.values.size)) {
      return @grid.claim(pairs, edit @fresh)
    }

    @hash_all(rows, new.values.size)
  }

  @claim_by_hash(new, rows)
}

// Forgets the rows, and stays ready for about as many more.
pub fn RowSet.clear(edit self, rows: Rows, arity: Size) {
  if 1 <= arity <= 2 { @grid.clear(pairs_in(rows, arity)) }
  if @slots.size > cached_slots { @slots = [] } else if @is_hashed { @slots.fill(0) }
  @is_hashed = false
}

inline fn pairs_in(rows: Rows, arity: Size) -> Pairs {
  Pairs { firsts: rows.columns[0], seconds: if arity == 2 { rows.columns[1] } else { [] } }
}

fn RowSet.hash_all(edit self, rows: Rows, arity: Size) {
  @fresh.grow_to(rows.size, 0)
  places: [Size; 2] = [0, 1]
  known = Candidates {
    lists: rows.columns,
    count: rows.size,
    values: places[..arity],
    origin: 0,
    witnesses: [],
  }

  _ = @claim_by_hash(known, Rows(0))
}

fn RowSet.claim_by_hash(edit self, new: Candidates, rows: Rows) -> Size {
  @is_hashed = true
  @make_room(rows.size + new.count, new.values.size)
  @hashes.grow_to(new.count, 0)
  edit hashes = @hashes[..new.count]
  if new.values.size <= 2 {
    scramble(new, edit hashes)
    return claim_exact(hashes, edit @slots, edit @fresh[..new.count])
  }

  hashes.fill(0)
  for list in new.values {
    for lane, edit hash in hashes { hash = mix(hash, new.lists[list][lane]) }
  }

  claim_tagged(new, hashes, rows, edit @slots, edit @fresh)
}

// No symbol has all its bits set, and the factor is odd, so the results are distinct and never 0.
fn scramble(new: Candidates, edit hashes: [u64]) {
  if new.values.is_empty() { return hashes.fill(1) }
  firsts = new.lists[new.values[0]][..hashes.size]
  lasts = new.lists[new.values[new.values.size - 1]][..hashes.size]
  for lane, edit hash in hashes {
    hash = ((u64(firsts[lane]) << 32) | u64(lasts[lane] + 1)) *% 0x9e37_79b9_7f4a_7c15
  }
}

fn claim_exact(hashes: [u64], edit slots: [u64], edit fresh: [u32]) -> Size {
  require fresh.size == hashes.size

  shift = shift_for(slots.size)
  is_large = slots.size > cached_slots
  var count = 0
  for lane, hash in hashes {
    if is_large and hashes.get(lane + lookahead) is some(ahead) {
      slots.prefetch(Int(ahead >> shift))
    }

    // Whether a candidate is new is hard to predict, so only a collision takes a branch.
    var at = Int(hash >> shift)
    while min(slots[at], slots[at] ^ hash) != 0 { at = (at + 1) & (slots.size - 1) }
    fresh[count] = u32(lane)
    count += Int(slots[at] == 0)
    slots[at] = hash
  }

  count
}

fn claim_tagged(
  new: Candidates,
  hashes: [u64],
  rows: Rows,
  edit slots: [u64],
  edit fresh: [u32],
) -> Size {
  shift = shift_for(slots.size)
  var count = 0
  for lane, hash in hashes {
    if hashes.get(lane + lookahead) is some(ahead) {
      slots.prefetch(Int((ahead & tag_mask) >> shift))
    }

    var at = Int((hash & tag_mask) >> shift)
    while slots[at] != 0 {
      row = Int(u32.wrap(slots[at])) - 1
      if (slots[at] ^ hash) & tag_mask == 0 and repeats(new, lane, rows, fresh, row) { break }
      at = (at + 1) & (slots.size - 1)
    }

    if slots[at] != 0 { continue }
    slots[at] = (hash & tag_mask) | u64(rows.size + count + 1)
    fresh[count] = u32(lane)
    count += 1
  }

  count
}

// Whether a candidate has a row's values. A row past the last is one of the fresh candidates.
inline fn repeats(new: Candidates, lane: Int, rows: Rows, fresh: [u32], row: Int) -> Bool {
  for place, list in new.values {
    values = new.lists[list][..]
    known = if row < rows.size { rows.columns[place][row] } else { values[fresh[row - rows.size]] }
    if known != values[lane] { return false }
  }

  true
}

fn RowSet.make_room(edit self, size: Int, arity: Size) {
  wanted = max(min(4 * size, cached_slots), size + size / 2 + 8)
  if @slots.size >= wanted { return }

  var grown = List.filled(1 << (wanted - 1).bit_width(), u64(0))
  shift = shift_for(grown.size)
  mask = if arity <= 2 { u64.max_value() } else { tag_mask }
  for slot in @slots {
    if slot == 0 { continue }
    var at = Int((slot & mask) >> shift)
    while grown[at] != 0 { at = (at + 1) & (grown.size - 1) }
    grown[at] = slot
  }

  @slots = grown
}

inline fn shift_for(slot_count: Int) -> Int { 64 - slot_count.trailing_zeros() }
