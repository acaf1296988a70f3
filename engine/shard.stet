// A part of the hash set that keeps a table's rows distinct. The set is split by hash, so that each
// shard can check its own candidates on a core of its own.

import ./batch { Candidates, Padding, tag_of }

// How many candidates ahead of an insert its slot is fetched from memory.
const lookahead = 12

pub type Shard {
  // Linear probing. A slot is 0, or has a row's tag above its number plus one. Its place comes from
  // its top bits, so growing never has to read a row.
  slots: List<u64> = List.filled(4, u64(0)),
  shift: Int where 0 <= it < 32 = 30,
  size: Size = 0,
  // The new candidates, between `stage` and `settle`.
  pub readonly staged: List<Staged> = [],
  padding: Padding = [0; 128],
}

// A candidate that's new, and the slot that it has taken.
pub data Staged { slot: u32, candidate: u32 }

pub fn Shard.new() -> Shard { Shard {} }

pub fn Shard.find(self, tag: u32, is_wanted: fn(Int) -> Bool) -> Int? {
  slot = @slots[@probe(tag, is_wanted)]
  if slot == 0 { none } else { row_of(slot) }
}

// Adds a row that isn't here yet.
pub fn Shard.add(edit self, tag: u32, row: Int) {
  @make_room(1)
  @slots[@probe(tag, _ => false)] = slot_for(tag, row)
  @size += 1
}

// Stages each of this shard's candidates that's neither one of the table's `row_count` rows, which
// are in `cells`, nor a repeat of an earlier candidate.
pub inline fn Shard.stage(
  edit self,
  candidates: Candidates,
  number: Int,
  cells: [u32],
  arity: Size,
  row_count: Size,
) {
  // Growing later would move the slots that have been staged.
  @make_room(candidates.batches.sum(batch => batch.parts[number].size))

  // The commonest arity gets its own copy of the code, with the loops over a row unrolled.
  if arity == 2 {
    @stage_in_room(candidates, number, cells, 2, row_count)
  } else {
    @stage_in_room(candidates, number, cells, arity, row_count)
  }
}

// Gives each staged slot the row that its candidate became.
pub inline fn Shard.settle(edit self, rows: [u32]) {
  for staged in @staged {
    edit slot = @slots[staged.slot]
    slot = slot_for(tag_of(slot), rows[staged.candidate])
  }

  @size += @staged.size
  @staged.clear()
}

// A staged slot has its candidate's number, counted on from the table's last row.
inline fn Shard.stage_in_room(
  edit self,
  candidates: Candidates,
  number: Int,
  cells: [u32],
  arity: Size,
  row_count: Size,
) {
  for batch_number, batch in candidates.batches {
    part = batch.parts[number][..]
    for position, tagged in part {
      if part.get(position + lookahead) is some(ahead) {
        @slots.prefetch(@home(ahead.tag))
        batch.cells.prefetch(ahead.at * batch.width)
      }

      at = @probe(tagged.tag, row => {
        known = if row < row_count {
          cells.chunk(row, arity)
        } else {
          candidates.get(row - row_count)[..arity]
        }

        known == batch.candidate(tagged.at)[..arity]
      })

      if @slots[at] != 0 { continue }
      candidate = batch_number * candidates.stride + tagged.at
      @slots[at] = slot_for(tagged.tag, row_count + candidate)
      @staged.push(Staged { slot: u32(at), candidate: u32(candidate) })
    }
  }
}

// Returns the place of the slot that has the wanted row, or else of the empty one where it belongs.
inline fn Shard.probe(self, tag: u32, is_wanted: fn(Int) -> Bool) -> Int {
  var at = @home(tag)
  loop {
    slot = @slots[at]
    if slot == 0 or (tag_of(slot) == tag and is_wanted(row_of(slot))) { return at }
    at = (at + 1) & (@slots.size - 1)
  }
}

inline fn Shard.home(self, tag: u32) -> Int { Int(tag) >> @shift }

inline fn Shard.make_room(edit self, more: Int) {
  while (@size + more) * 4 > @slots.size * 3 { @double_slots() }
}

fn Shard.double_slots(edit self) {
  var grown = List.filled(@slots.size * 2, u64(0))
  @shift -= 1
  for slot in @slots {
    if slot == 0 { continue }
    var at = @home(tag_of(slot))
    while grown[at] != 0 { at = (at + 1) & (grown.size - 1) }
    grown[at] = slot
  }

  @slots = grown
}

inline fn slot_for(tag: u32, row: Int) -> u64 { (u64(tag) << 32) | u64(u32(row + 1)) }

inline fn row_of(slot: u64) -> Int { Int(u32.wrap(slot)) - 1 }
