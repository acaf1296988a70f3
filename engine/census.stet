// Estimates from a sample how many of a relation's rows share a key.

import ./catalog { Catalog }
import ./routes { Probe, guessed_fanout }
import ./selection { Selection }
import ./sharing { map_numbers }
import ./sorted_table { SortedTable }
import ./spelling { mix }

// In a million rows, this many can tell a key that has one row from one that has a few.
const sample_limit = 2048

// The estimates so far. A relation is only counted once it's complete, so they stay true.
pub type Census { fanouts: Map<(Selection, List<Size>), F64> = Map() }

pub fn Census.new() -> Census { Census {} }

// `growing` has the relations that are about to be derived.
pub fn Census.fanout(edit self, catalog: Catalog, growing: [Size], probe: Probe) -> F64 {
  if growing.has(probe.goal.relation) { return guessed_fanout(probe) }
  (selection, key) = (Selection.of(probe.goal), probe.key)
  table = catalog.main(catalog.number_of(selection))
  if key.is_empty() or table.size() < 2 { return F64(table.size()) }
  if key.size == table.order.size { return 1.0 }
  @fanouts.get_or_insert_by((selection, key.list()), () => sampled_fanout(table, key))
}

// Returns the numbers of some rows, in order. They depend only on the table's size.
pub fn sample_of(table: SortedTable) -> List<Int> {
  size = table.size()
  var rows = List.filled_by(
    min(4 * size.isqrt(), sample_limit),
    n => Int(mix(mix(0, u64(n)), 0).mul_high(u64(size))),
  )
  rows.sort()
  rows.dedup()
  rows
}

// Returns how many rows share the key of a typical row. That's more than the rows of a typical key
// if a few keys have most of them, and those are the keys that a join mostly meets.
fn sampled_fanout(table: SortedTable, key: [Size]) -> F64 {
  (size, rows) = (table.size(), sample_of(table))
  if rows.size < 2 { return 1.0 }

  // A row is likely to be far out in memory, so it counts as several.
  var hashes = map_numbers(rows.size, 4 * rows.size, at => {
    var hash = u64(0)
    for column in key {
      hash = mix(hash, table.value(rows[at], table.place_of(column)))
    }

    hash
  })

  hashes.sort()
  var pairs = 0, equal_before = 0
  for at in 1..hashes.size {
    equal_before = if hashes[at] == hashes[at - 1] { equal_before + 1 } else { 0 }
    pairs += equal_before
  }

  1.0 + F64(size - 1) * F64(pairs) / F64(rows.size * (rows.size - 1) / 2)
}
