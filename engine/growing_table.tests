import random

import ./hashing { mix }
import ./picks { Pick, lists_of, rows_of, symbols_of }
import ./row_set { tag_mask }

// Each row has its values, and then one witness.
fn GrowingTable.add(edit self, rows: [List<u32>], limit: Size = max_rows) {
  values: List<Size> = List.filled_by(@arity, place => place)
  lists = rows_of(rows, @arity + 1).columns
  @insert(
    Candidates { lists, count: rows.size, values, origin: Origin { code: 9 }, witnesses: [@arity] },
    limit,
  )
}

test "a table behaves like a list that skips what it already has" (batches: List<List<[Pick; 3]>>) {
  arity = each(0, 1, 2, 3)
  var table = GrowingTable(arity, 1, true), model = List<List<u32>>(), witness = u32(0)
  for batch in batches {
    var rows = List<List<u32>>()
    for row in symbols_of(batch) {
      witness += 1
      rows.push(row[..arity].list() + [witness])
      if not model.any(known => known.starts_with(row[..arity])) {
        model.push(row[..arity].list() + [9, witness])
      }
    }

    table.add(rows)
  }

  expect table.drain((edit rows) => lists_of(rows)) == model
  table.add(model.map(row => row[..arity].list() + [row[arity + 1]]))
  expect lists_of(table.rows) == model
}

test "every row is still found after the table has grown" {
  (arity, spread) = each((2, 1), (2, 1000), (3, 1))
  rows = List.filled_by(30_000, n => [u32(n % 71), u32(n / 71 * spread), 5, 5][..arity + 1].list())
  var table = GrowingTable(arity, 1, true)
  for batch in rows.chunks(600) { table.add(batch) }
  table.add(rows)
  expect table.rows.size == 30_000
}

fn tag_of(row: [u32]) -> u64 { mix(mix(mix(0, row[0]), row[1]), row[2]) & tag_mask }

test "two long rows that have the same tag are both kept" {
  var seen = Map<u64, List<u32>>(), rng = random.new(1), later: List<u32> = [0, 0, 0, 0]
  while not seen.has(tag_of(later)) {
    seen[tag_of(later)] = later
    later = List.filled_by(4, _ => u32(rng.below(1 << 30)))
  }

  rows: List<List<u32>> = [seen[tag_of(later)], later]
  var table = GrowingTable(3, 1, true)
  for batch in (rows + rows).chunks(each(1, 4)) { table.add(batch) }
  expect table.rows.columns[2] == [rows[0][2], rows[1][2]] and rows[0][2] != rows[1][2]
}

test "the latest rows are those between the ends of two rounds" {
  var table = GrowingTable(1, 1, true)
  for round in 0..3 {
    table.add([[u32(round), 0], [u32(round + 1), 0]])
    table.end_round()
  }

  expect table.latest == Span { start: 3, end: 4 }
}

// No test could really fill a table, so this one lowers the limit.
test "a full table refuses more rows" {
  var table = GrowingTable(1, 1, true)
  table.add([[1, 0], [2, 0]], limit: 2)
  expect table.add([[3, 0]], limit: 2) fails :too_large
}
