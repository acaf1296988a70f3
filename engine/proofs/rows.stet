// Lemmas about the numbers that rows are sorted by, and about how rows compare.

part of rows

spec fn low_part(item: u64, bits: Int) -> u64 {
  if 0 <= bits <= 32 { item & u64((1 << bits) - 1) } else { 0 }
}

proof fn keeps_narrow_low_part(item: u32, part: u32, shift: Int, bits: Int) {
  claim if 0 <= bits <= shift < 32 {
    low_part(item | (part <<% shift), bits) == low_part(item, bits)
  }
}

proof fn keeps_wide_low_part(item: u64, part: u32, shift: Int, bits: Int) {
  claim if 0 <= bits <= shift < 64 {
    low_part(item | (u64(part) <<% shift), bits) == low_part(item, bits)
  }

  if 0 <= bits <= shift < 64 { or_keeps_low_part(item, u64(part) <<% shift, bits) }
}

proof fn or_keeps_low_part(item: u64, high: u64, bits: Int) {
  require low_part(high, bits) == 0
  claim low_part(item | high, bits) == low_part(item, bits)
}

proof fn same_keys_compare_alike(
  rows: Rows,
  left: Int,
  right: Int,
  others: Rows,
  other_left: Int,
  other_right: Int,
  start: Int,
  end: Int,
) {
  require 0 <= start,
    is_copy(rows, left, others, other_left, end),
    is_copy(rows, right, others, other_right, end)
  decreases end - start
  claim compared(rows, left, right, start, end)
    == compared(others, other_left, other_right, start, end)

  if start < end {
    same_keys_compare_alike(rows, left, right, others, other_left, other_right, start + 1, end)
  }
}

proof fn only_copies_are_same(rows: Rows, left: Int, right: Int, start: Int, end: Int) {
  decreases end - start
  claim (compared(rows, left, right, start, end) == same)
    == every column in start..end { rows.at(left, column) == rows.at(right, column) }

  if start < end { only_copies_are_same(rows, left, right, start + 1, end) }
}

proof fn ascending_rows_are_before(rows: Rows, key_count: Int, first: Int, second: Int) {
  require rows.is_ascending(key_count), 0 <= first < second < rows.size
  decreases second
  claim compared(rows, first, second, 0, key_count) == before

  if first < second - 1 {
    ascending_rows_are_before(rows, key_count, first, second - 1)
  }
}

pub proof fn has_all_is_transitive(a: Rows, b: Rows, c: Rows, width: Int) {
  require has_all(a, b, width), has_all(b, c, width)
  claim has_all(a, c, width)
}
