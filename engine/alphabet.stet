// Sorts an interner's texts by their bytes.
//
// What's sorted is plain numbers, each with a few bytes of a text above the text's id. Those that
// tie are given the next few bytes, and sorted again.

import sorted/numbers { sort_u64s }

import ./interner { Interner }
import ./sharing { each_item, map_numbers }
import ./spelling { shard_bits, shard_count }

// About how many texts a core sorts at once. They then stay in its cache.
const part_size = 4096

// How an item's bits are used. Between its bytes and its id, it says how many bytes were left.
data Layout { id_bits: Int where 0 <= it <= 32, byte_count: Int where 0 < it < 7 }

// The items whose first keys are from `low` up to `high`.
data Keys { low: u64, high: u64 }

data Part { number: Int, keys: Keys, is_large: Bool, ids: List<u32> = [] }

// Items that are the same in their first `depth` bytes.
data Tie { start: Int, end: Int, depth: Int }

// Returns every id, in the order of the texts.
pub fn sorted_ids(interner: Interner) -> List<u32> {
  size = interner.shards.sum(shard => shard.spellings.size)
  layout = Layout.of(interner)
  shards = map_numbers(shard_count, size, shard => first_items(interner, shard, layout))

  // A shard is a random sample of the texts.
  var bounds: List<u64> = [0]
  step = part_size / shard_count
  for at in step..shards[0].size by step { bounds.push(layout.key(shards[0][at])) }
  bounds.push(u64.max_value())

  // A part is large if many texts begin alike. It goes first, so that it isn't left running alone.
  var parts = List.filled_by(bounds.size - 1, number => {
    keys = Keys { low: bounds[number], high: bounds[number + 1] }
    Part { number, keys, is_large: keys.among(shards[0], layout).size > 4 * step }
  })

  parts.sort_by(part => not part.is_large)
  each_item(edit parts, size, (_, edit part) => {
    part.ids = sorted_part(interner, shards, layout, part.keys)
  })

  parts.sort_by_int(part => part.number)

  var ids = List<u32>()
  ids.reserve_exact(size)
  for part in take parts { ids.extend(part.ids) }
  ids
}

fn Keys.among(self, items: [u64], layout: Layout) -> [u64] {
  start = items.partition_point(item => layout.key(item) < @low)
  items[start..items.partition_point(item => layout.key(item) < @high)]
}

fn Layout.of(interner: Interner) -> Layout {
  id_bits = (interner.id_limit() - 1).bit_width()
  Layout { id_bits, byte_count: min((64 - id_bits - 3) / 8, 6) }
}

inline fn Layout.item(self, id: Int, rest: [u8]) -> u64 {
  bytes = rest.load_le64_padded().swap_bytes() >> (64 - 8 * @byte_count)
  (((bytes << 3) | u64(min(rest.size, @byte_count + 1))) << @id_bits) | u64(id)
}

inline fn Layout.key(self, item: u64) -> u64 { item >> @id_bits }

inline fn Layout.id(self, item: u64) -> Int { Int(item & ((1 << @id_bits) - 1)) }

fn first_items(interner: Interner, shard: Int, layout: Layout) -> List<u64> {
  var items = List.filled_by(interner.shards[shard].spellings.size, number => {
    id = (number << shard_bits) | shard
    layout.item(id, interner.bytes(id))
  })

  sort_u64s(edit items)
  items
}

fn sorted_part(interner: Interner, shards: [List<u64>], layout: Layout, keys: Keys) -> List<u32> {
  var items = List<u64>()
  for shard in shards { items.extend(keys.among(shard, layout)) }
  for item in items { interner.prefetch(layout.id(item)) }
  var ties = List<Tie>()
  sort_and_note_ties(edit items, Tie { start: 0, end: items.size, depth: 0 }, layout, edit ties)
  while ties.pop() is some(tie) {
    for edit item in items[tie.start..tie.end] {
      item = layout.item(layout.id(item), interner.bytes(layout.id(item))[tie.depth..])
    }

    sort_and_note_ties(edit items, tie, layout, edit ties)
  }

  items.map(item => u32(layout.id(item)))
}

// No two texts are equal, so those that tie all have more bytes.
fn sort_and_note_ties(edit items: [u64], range: Tie, layout: Layout, edit ties: List<Tie>) {
  if not items[range.start..range.end].is_sorted() { sort_u64s(edit items[range.start..range.end]) }
  var start = range.start
  for end in range.start + 1..=range.end {
    if end < range.end and layout.key(items[end]) == layout.key(items[start]) { continue }
    if end - start > 1 {
      ties.push(Tie { start, end, depth: range.depth + layout.byte_count })
    }

    start = end
  }
}
