// Picks rows of a table as if at random, but the same ones in every run.

import ./hashing { mix }
import ./sharing { map_numbers }
import ./sorted_table { SortedTable }

// In a million rows, this many can tell a key that has one row from one that has a few.
const sample_limit = 2048

// Returns the numbers of some rows, in order. They depend only on the table's size.
pub fn sample_of(table: SortedTable) -> List<Int> {
  count = min(4 * table.size().isqrt(), sample_limit)
  var rows = List.filled_by(count, number => random_row(table, 0, number))
  rows.sort()
  rows.dedup()
  rows
}

// Returns how many rows share the key of a typical row. That's more than the rows of a typical key
// if a few keys have most of them, and those are the keys that a join mostly meets.
pub fn sampled_fanout(table: SortedTable, key: [Size]) -> F64 {
  (size, rows) = (table.size(), sample_of(table))
  if rows.size < 2 { return 1.0 }

  // A row is likely to be far out in memory, so it counts as several.
  var hashes = map_numbers(rows.size, 4 * rows.size, at => {
    var hash = u64(0)
    for column in key {
      hash = mix(hash, table.value(rows[at], table.place_of(column)))
    }

    hash
  })

  hashes.sort()
  var pairs = 0, equal_before = 0
  for at in 1..hashes.size {
    equal_before = if hashes[at] == hashes[at - 1] { equal_before + 1 } else { 0 }
    pairs += equal_before
  }

  1.0 + F64(size - 1) * F64(pairs) / F64(rows.size * (rows.size - 1) / 2)
}

pub fn random_row(table: SortedTable, seed: u64, number: Int) -> Int {
  Int(mix(mix(seed, u64(number)), 0).mul_high(u64(table.size())))
}
