// Tells which candidates for a growing table are new.

part proofs/row_set

import ./grid { Grid, Pairs }
import ./growing_table { Candidates }
import ./hashing { mix }
import ./keys {
  Keys, are_fresh, fresh_keys_are_enough, includes, is_new, new_means_not_yet_added, with_fresh,
}
import ./origin { Origin }
import ./rows { Rows }

// How many candidates ahead of its use a slot is fetched from memory.
const lookahead = 16

// A table of up to this many slots stays in a core's cache. It's kept sparser, for fewer
// collisions.
const cached_slots = 1 << 15

internal const tag_mask: u64 = 0xffff_ffff << 32

// Rows of one or two values are in the grid until it refuses some, and from then on in the slots.
pub type RowSet {
  grid: Grid,
  is_hashed: Bool = false,
  // Linear probing, where 0 is empty and a slot's top bits give its place. A row of up to two
  // values is scrambled into its slot. A longer row's slot has half of its hash above its number
  // plus one.
  slots: List<u64> = [],
  hashes: List<u64> = [],
  // The numbers of the last candidates that were new.
  pub readonly fresh: List<u32> = [],
}

pub fn RowSet.new(arity: Size) -> RowSet {
  claim result.holds([], arity)

  RowSet { grid: Grid(arity) }
}

// Returns how many candidates are new. They have to be added to `rows` before the next call.
pub inline fn RowSet.claim(edit self, new: Candidates, rows: Rows) -> Size {
  spec known = rows.keys(new.values.size)
  proved require rows.is_even()
    and new.values.size <= rows.columns.size
    and rows.size + new.count < 1 << 32
  proved require @holds(known, new.values.size)
  claim result <= new.count <= @fresh.size
    and are_fresh(@fresh[..result], new.keys(), new.count, known)
  claim @holds(with_fresh(known, new.keys(), @fresh[..result]), new.values.size)

  @fresh.grow_to(new.count, 0)
  if not @is_hashed and 1 <= new.values.size <= 2 {
    pairs = Pairs {
      firsts: new.lists[new.values[0]][..new.count],
      seconds: if new.values.size == 2 { new.lists[new.values[1]][..new.count] } else { [] },
    }

    prove pairs.keys() == new.keys()
    if @grid.admit(pairs, pairs_in(rows, new.values.size)) {
      count = @grid.claim(pairs, edit @fresh)
      proof fresh_keys_are_enough(@fresh[..count], new.keys(), known)
      return count
    }

    @hash_all(rows, new.values.size)
  }

  @claim_by_hash(new, rows)
}

// Forgets the rows, and stays ready for about as many more.
pub fn RowSet.clear(edit self, rows: Rows, arity: Size) {
  proved require rows.is_even() and @holds(rows.keys(arity), arity)
  claim @holds([], arity)

  if 1 <= arity <= 2 { @grid.clear(pairs_in(rows, arity)) }
  if @slots.size > cached_slots { @slots = [] } else if @is_hashed { @slots.fill(0) }
  @is_hashed = false
}

inline fn pairs_in(rows: Rows, arity: Size) -> Pairs {
  proved require rows.is_even() and 1 <= arity <= 2
  claim result.have(arity) and result.keys() == rows.keys(arity)

  Pairs { firsts: rows.columns[0], seconds: if arity == 2 { rows.columns[1] } else { [] } }
}

fn RowSet.hash_all(edit self, rows: Rows, arity: Size) {
  proved require 1 <= arity <= 2 and rows.size < 1 << 32 and slots_hold(@slots, [], arity)
  claim slots_hold(@slots, rows.keys(arity), arity)
  claim identical(@grid, old @grid) and @fresh.size >= old @fresh.size

  @fresh.grow_to(rows.size, 0)
  places: [Size; 2] = [0, 1]
  known = Candidates {
    lists: rows.columns,
    count: rows.size,
    values: places[..arity],
    origin: Origin.given(),
    witnesses: [],
  }

  prove known.keys() == rows.keys(arity)
  _count = @claim_by_hash(known, Rows(0))
  proof fresh_keys_are_enough(@fresh[.._count], known.keys(), [])
}

fn RowSet.claim_by_hash(edit self, new: Candidates, rows: Rows) -> Size {
  spec known = rows.keys(new.values.size)
  proved require rows.size + new.count < 1 << 32 and new.count <= @fresh.size
  proved require slots_hold(@slots, known, new.values.size)
  claim result <= new.count
    and @fresh.size == old @fresh.size
    and are_fresh(@fresh[..result], new.keys(), new.count, known)
  claim slots_hold(@slots, with_fresh(known, new.keys(), @fresh[..result]), new.values.size)
  claim @is_hashed and identical(@grid, old @grid)

  @is_hashed = true
  spec batch = new.keys()
  @make_room(rows.size + new.count, new.values.size)
  @hashes.grow_to(new.count, 0)
  edit hashes = @hashes[..new.count]
  if new.values.size <= 2 {
    scramble(new, edit hashes)
    return claim_exact(
      hashes,
      edit @slots,
      edit @fresh[..new.count],
      proof_only(batch),
      proof_only(known),
      proof_only(new.values.size),
    )
  }

  hashes.fill(0)
  for place, list in new.values {
    for lane, edit hash in hashes {
      invariant every at in 0..hashes.size {
        hashes[at] == mixed(batch[at][..if at < lane { place + 1 } else { place }])
      }

      prove batch[lane][place] == new.value(lane, place)
        and batch[lane][..place + 1][..place] == batch[lane][..place]
      hash = mix(hash, new.lists[list][lane])
    }
  }

  claim_tagged(new, hashes, rows, edit @slots, edit @fresh)
}

// No symbol has all its bits set, and the factor is odd, so the results are distinct and never 0.
fn scramble(new: Candidates, edit hashes: [u64]) {
  proved require hashes.size == new.count
  claim every lane, hash in hashes { hash != 0 and hash == scrambled(new.keys()[lane]) }

  if new.values.is_empty() { return hashes.fill(1) }
  firsts = new.lists[new.values[0]][..hashes.size]
  lasts = new.lists[new.values[new.values.size - 1]][..hashes.size]
  for lane, edit hash in hashes {
    invariant every at in 0..lane {
      hashes[at] != 0 and hashes[at] == scrambled_pair(firsts[at], lasts[at])
    }

    hash = ((u64(firsts[lane]) << 32) | u64(lasts[lane] + 1)) *% 0x9e37_79b9_7f4a_7c15
    proof unscrambles(u64.wrap(firsts[lane] * (1 << 32) + lasts[lane] + 1))
  }
}

fn claim_exact(
  hashes: [u64],
  edit slots: [u64],
  edit fresh: [u32],
  batch: ProofOnly<Keys>,
  known: ProofOnly<Keys>,
  width: ProofOnly<Int>,
) -> Size {
  require fresh.size == hashes.size
  proved require width <= 2
    and slots_hold(slots, known, width)
    and slots.size > 0
    and batch.size == hashes.size
  proved require every key in known + batch { key.size == width }
  proved require every lane, hash in hashes { hash != 0 and hash == scrambled(batch[lane]) }
  claim result <= fresh.size and are_fresh(fresh[..result], batch, batch.size, known)
  claim slots_hold(slots, with_fresh(known, batch, fresh[..result]), width)

  shift = shift_for(slots.size)
  is_large = slots.size > cached_slots
  var count = 0
  for lane, hash in hashes {
    invariant 0 <= count <= lane and are_fresh(fresh[..count], batch, lane, known)
    invariant slots_hold(slots, known + batch[..lane], width)

    if is_large and hashes.get(lane + lookahead) is some(ahead) {
      slots.prefetch(Int(ahead >> shift))
    }

    // Whether a candidate is new is hard to predict, so only a collision takes a branch.
    var at = Int(hash >> shift)
    while min(slots[at], slots[at] ^ hash) != 0 {
      // The search has only passed other items, so an empty slot means that the candidate is new.
      invariant 0 <= at < slots.size and every other, slot in slots {
        if is_passed(home(hash, slots.size), other, at) { slot != 0 and slot != hash }
      }

      prove slots[at] != 0 and slots[at] != hash
      proof steps_around(at, slots.size)
      at = (at + 1) & (slots.size - 1)
    }

    prove slots[at] == 0 or slots[at] == hash
    proof exact_search_is_right(slots, known + batch[..lane], batch[lane], width, at)
    fresh[count] = u32(lane)
    count += Int(slots[at] == 0)
    slots[at] = hash
  }

  proof fresh_keys_are_enough(fresh[..count], batch, known)
  count
}

fn claim_tagged(
  new: Candidates,
  hashes: [u64],
  rows: Rows,
  edit slots: [u64],
  edit fresh: [u32],
) -> Size {
  spec width = new.values.size
  spec batch = new.keys()
  spec known = rows.keys(width)
  proved require width > 2 and slots_hold(slots, known, width) and slots.size > 0
  proved require hashes.size == new.count
    and new.count <= fresh.size
    and rows.size + new.count < 1 << 32
  proved require every lane, hash in hashes { hash == mixed(batch[lane]) }
  claim result <= new.count and are_fresh(fresh[..result], batch, new.count, known)
  claim slots_hold(slots, with_fresh(known, batch, fresh[..result]), width)

  shift = shift_for(slots.size)
  var count = 0
  for lane, hash in hashes {
    invariant 0 <= count <= lane and are_fresh(fresh[..count], batch, lane, known)
    invariant slots_hold(slots, with_fresh(known, batch, fresh[..count]), width)

    if hashes.get(lane + lookahead) is some(ahead) {
      slots.prefetch(Int((ahead & tag_mask) >> shift))
    }

    spec earlier = fresh[..count]
    spec keys = with_fresh(known, batch, earlier)
    var at = Int((hash & tag_mask) >> shift)
    proof starts_in_range(hash & tag_mask, slots.size)
    while slots[at] != 0 {
      invariant 0 <= at < slots.size and every other, slot in slots {
        if is_passed(home(hash & tag_mask, slots.size), other, at) {
          slot != 0 and not stands_for(slot, batch[lane], keys)
        }
      }

      row = Int(u32.wrap(slots[at])) - 1
      proof slot_names_its_row(slots, keys, width, at)
      if (slots[at] ^ hash) & tag_mask == 0
          and repeats(new, lane, rows, fresh, row, proof_only(count)) {
        break
      }

      proof steps_around(at, slots.size)
      at = (at + 1) & (slots.size - 1)
    }

    proof if slots[at] == 0 { tagged_search_is_right(slots, keys, batch[lane], width, at) }
    prove (slots[at] == 0) == is_new(batch, lane, known) by {
      new_means_not_yet_added(earlier, batch, lane, known)
    }

    if slots[at] != 0 { continue }

    slots[at] = (hash & tag_mask) | u64(rows.size + count + 1)
    fresh[count] = u32(lane)
    count += 1
    prove with_fresh(known, batch, fresh[..count]) == keys + [batch[lane]]
  }

  count
}

// Whether a candidate has a row's values. A row past the last is one of the fresh candidates.
inline fn repeats(
  new: Candidates,
  lane: Int,
  rows: Rows,
  fresh: [u32],
  row: Int,
  count: ProofOnly<Int>,
) -> Bool {
  proved require 0 <= count <= fresh.size and 0 <= row < rows.size + count and 0 <= lane < new.count
  proved require every it in fresh[..count] { it < new.count }
  spec key = with_fresh(rows.keys(new.values.size), new.keys(), fresh[..count])[row]
  claim result == (key == new.keys()[lane])

  for place, list in new.values {
    invariant every done in 0..place { key[done] == new.value(lane, done) }

    values = new.lists[list][..]
    known = if row < rows.size { rows.columns[place][row] } else { values[fresh[row - rows.size]] }
    if known != values[lane] { return false }
  }

  true
}

fn RowSet.make_room(edit self, size: Int, arity: Size) {
  proved require size >= 0 and is_probed(@slots, mask_for(arity))
  claim @slots.size > 0 and is_probed(@slots, mask_for(arity))
  claim every slot in @slots { slot == 0 or (old @slots).has(slot) }
  claim every slot in old @slots { slot == 0 or @slots.has(slot) }

  wanted = max(min(4 * size, cached_slots), size + size / 2 + 8)
  if @slots.size >= wanted { return }

  var grown = List.filled(1 << (wanted - 1).bit_width(), u64(0))
  prove is_sized(grown.size)
  shift = shift_for(grown.size)
  mask = if arity <= 2 { u64.max_value() } else { tag_mask }
  for slot in @slots {
    if slot == 0 { continue }
    var at = Int((slot & mask) >> shift)
    proof starts_in_range(slot & mask, grown.size)
    while grown[at] != 0 {
      proof steps_around(at, grown.size)
      at = (at + 1) & (grown.size - 1)
    }

    grown[at] = slot
  }

  @slots = grown
}

inline fn shift_for(slot_count: Int) -> Int { 64 - slot_count.trailing_zeros() }

// Whether it has these keys, each of `width` values, and no others.
pub spec fn RowSet.holds(self, keys: [[u32]], width: Int) -> Bool {
  @grid.width == width
    and includes(keys, @grid.keys)
    and if @is_hashed {
      slots_hold(@slots, keys, width)
    } else {
      includes(@grid.keys, keys) and slots_hold(@slots, [], width)
    }
}
