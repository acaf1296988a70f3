// Few bits of these hashes differ, so their homes and their tops often coincide.
fn hash_for(key: u8) -> u64 { (u64(key % 5) << 61) | (u64(key % 3) << shard_bits) }

test "numbers are found as in a list, before and after they're changed" (keys: List<u8>) {
  var slots = Slots(keys.size + 1), known = List<u8>()
  for key in keys {
    number = slots.find_or_add(hash_for(key), known.size, other => known[other] == key)
    known.push_unique(key)
    expect known[number] == key
  }

  limit = each(u32(1000), u32.max_value())
  slots.renumber(limit, number => limit - 1 - u32(number))
  for key in 0..=u8(255) {
    found = slots.find(hash_for(key), other => known[limit - 1 - other] == key)
    expect found == known.find(key).map(number => limit - 1 - number)
  }
}
