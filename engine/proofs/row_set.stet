// What the slots hold, and why a search of them finds a key exactly if it has been added.

part of row_set

// Whether the slots have an item for each of these keys, where a search will find it, and no other.
spec fn slots_hold(slots: [u64], keys: [[u32]], width: Int) -> Bool {
  if width <= 2 {
    is_probed(slots, u64.max_value())
      and (every key in keys { scrambled(key) != 0 and slots.has(scrambled(key)) })
      and every slot in slots {
        slot == 0 or any key in keys { slot == scrambled(key) }
      }
  } else {
    is_probed(slots, tag_mask)
      and (every row, key in keys { slots.has(tagged(key, row)) })
      and keys.size < 1 << 32
      and every slot in slots {
        slot == 0 or any row, key in keys { slot == tagged(key, row) }
      }
  }
}

spec fn scrambled(key: [u32]) -> u64 {
  if key.size == 0 { 1 } else { scrambled_pair(key[0], key[key.size - 1]) }
}

spec fn scrambled_pair(first: u32, last: u32) -> u64 {
  u64.wrap(first * (1 << 32) + last + 1) *% 0x9e37_79b9_7f4a_7c15
}

spec fn tagged(key: [u32], row: Int) -> u64 { (mixed(key) & tag_mask) | u64(u32.wrap(row + 1)) }

spec fn mixed(key: [u32]) -> u64 {
  last = key.last() else return 0
  mix(mixed(key[..key.size - 1]), last)
}

// Whether no slot is empty between where a search for an item starts and where the item is.
spec fn is_probed(slots: [u64], mask: u64) -> Bool {
  (slots.size == 0 or is_sized(slots.size)) and every at, slot in slots {
    slot == 0 or every other in 0..slots.size {
      if is_passed(home(slot & mask, slots.size), other, at) { slots[other] != 0 }
    }
  }
}

spec fn home(hash: u64, slot_count: Int) -> Int {
  if 0 < slot_count < 1 << 62 and 0 < slot_count.trailing_zeros() < 64 {
    hash >> (64 - slot_count.trailing_zeros())
  } else {
    0
  }
}

// Whether a search that goes from `start` to `end`, and may wrap, passes a slot before it gets
// there.
spec fn is_passed(start: Int, slot: Int, end: Int) -> Bool {
  if start <= end { start <= slot < end } else { slot >= start or slot < end }
}

spec fn is_sized(slot_count: Int) -> Bool {
  any bits in 1..62 { slot_count == 1 << bits }
}

spec fn mask_for(width: Int) -> u64 {
  if width <= 2 { u64.max_value() } else { tag_mask }
}

// Whether a long row's slot has the number of a row that has this key.
spec fn stands_for(slot: u64, key: [u32], keys: [[u32]]) -> Bool {
  keys.get(u32.wrap(slot) - 1) is some(named) and named == key
}

proof fn starts_in_range(hash: u64, slot_count: Int) {
  require is_sized(slot_count)
  claim 0 < slot_count < 1 << 62
    and 0 < slot_count.trailing_zeros() < 64
    and 0 <= home(hash, slot_count) < slot_count

  prove every bits in 1..62 {
    if slot_count == 1 << bits {
      slot_count.trailing_zeros() == bits and hash >> (64 - bits) < slot_count
    }
  }
}

proof fn steps_around(at: Int, slot_count: Int) {
  require is_sized(slot_count), 0 <= at < slot_count
  claim (at + 1) & (slot_count - 1) == if at + 1 == slot_count { 0 } else { at + 1 }
}

proof fn filling_a_slot(slots: [u64], mask: u64, at: Int, item: u64) {
  require is_probed(slots, mask),
    0 <= at < slots.size,
    item != 0,
    slots[at] == 0 or slots[at] == item
  require every other, slot in slots {
    if is_passed(home(item & mask, slots.size), other, at) { slot != 0 }
  }

  spec filled = slots.with_item_at(at, item)
  claim is_probed(filled, mask) and filled.has(item)
  claim every slot in slots { slot == 0 or filled.has(slot) }
  claim every slot in filled { slot == item or slots.has(slot) }
}

// Multiplying by the factor's inverse undoes it.
proof fn unscrambles(joined: u64) {
  spec product = joined *% 0x9e37_79b9_7f4a_7c15
  claim product *% 0xf1de_83e1_9937_733d == joined

  spec carried = joined * 0x9e37_79b9_7f4a_7c15 / (1 << 64)
  spec turns = joined * 0x957b_bf35_006e_d677 - carried * 0xf1de_83e1_9937_733d
  whole_turns_vanish(product, 0xf1de_83e1_9937_733d, joined, turns)
}

proof fn whole_turns_vanish(left: u64, right: u64, rest: u64, turns: Int) {
  require left * right == rest + turns * (1 << 64)
  claim left *% right == rest
}

proof fn scrambled_keys_differ(key: [u32], other: [u32]) {
  require key.size == other.size, key.size <= 2, scrambled(key) == scrambled(other)
  claim key == other

  if key.size > 0 {
    unscrambles(u64.wrap(key[0] * (1 << 32) + key[key.size - 1] + 1))
  }
}

proof fn exact_search_is_right(slots: [u64], keys: [[u32]], key: [u32], width: Int, at: Int) {
  spec hash = scrambled(key)

  require width <= 2,
    slots_hold(slots, keys, width),
    key.size == width,
    every it in keys { it.size == width }
  require 0 <= at < slots.size, hash != 0, slots[at] == 0 or slots[at] == hash
  require every other, slot in slots {
    if is_passed(home(hash, slots.size), other, at) { slot != 0 and slot != hash }
  }

  claim (slots[at] == 0) == not keys.has(key)
  claim slots_hold(slots.with_item_at(at, hash), keys + [key], width)

  filling_a_slot(slots, u64.max_value(), at, hash)
  prove every it in keys {
    if scrambled(it) == hash { it == key }
  } by {
    scrambled_keys_differ(it, key)
  }
}

proof fn tagged_has_both(key: [u32], row: Int) {
  require 0 <= row < (1 << 32) - 1
  claim tagged(key, row) & tag_mask == mixed(key) & tag_mask
    and u32.wrap(tagged(key, row)) == row + 1
  claim tagged(key, row) != 0 and (tagged(key, row) ^ mixed(key)) & tag_mask == 0
}

proof fn slot_names_its_row(slots: [u64], keys: [[u32]], width: Int, at: Int) {
  require width > 2, slots_hold(slots, keys, width), 0 <= at < slots.size, slots[at] != 0

  spec row = u32.wrap(slots[at]) - 1
  claim 0 <= row < keys.size and (slots[at] ^ mixed(keys[row])) & tag_mask == 0

  prove every number, key in keys {
    u32.wrap(tagged(key, number)) == number + 1
      and (tagged(key, number) ^ mixed(key)) & tag_mask == 0
  }
}

proof fn tagged_search_is_right(slots: [u64], keys: [[u32]], key: [u32], width: Int, at: Int) {
  spec start = home(mixed(key) & tag_mask, slots.size)

  require width > 2,
    slots_hold(slots, keys, width),
    keys.size < (1 << 32) - 1,
    0 <= at < slots.size,
    slots[at] == 0
  require every other, slot in slots {
    if is_passed(start, other, at) { slot != 0 and not stands_for(slot, key, keys) }
  }

  claim not keys.has(key)
  claim slots_hold(slots.with_item_at(at, tagged(key, keys.size)), keys + [key], width)

  tagged_has_both(key, keys.size)
  filling_a_slot(slots, tag_mask, at, tagged(key, keys.size))
  if keys.find(key) is some(row) and slots.find(tagged(key, row)) is some(other) {
    tagged_has_both(key, row)
  }
}
