import random

import ./picks { Pick, all_keys, rows_of, symbols_of }

fn listed(table: SortedTable, width: Size, start: Int = 0) -> List<List<u32>> {
  columns = List.filled_by(width, column => {
    var values = List.filled(table.size() - start, u32(0))
    table.read(column, start, edit values)
    values
  })

  picks.lists_of(Rows { columns, size: table.size() - start })
}

fn rows_with(table: SortedTable, key: [u32]) -> List<List<u32>> {
  block = table.block_for(key[0]) else return []
  rows = block.rows_with(key)
  List.filled_by(
    rows.size(),
    at => List.filled_by(3, column => block.value(rows.start + at, column)),
  )
}

test "a table has each key's first row, and finds those that a scan does" (
  chunks: List<List<[Pick; 3]>>,
) {
  table = SortedTable.of([0, 1], chunks.map(chunk => rows_of(symbols_of(chunk), 3)))
  var expected = symbols_of(chunks.flatten()).sorted_by(row => (row[0], row[1]))
  expected.dedup_by(row => (row[0], row[1]))
  for start in 0..=expected.size { expect listed(table, 3, start) == expected[start..] }

  for key in all_keys(1) + all_keys(2) {
    expect rows_with(table, key) == expected.filter(row => row.starts_with(key))
    expect table.count_below(key[0]) == expected.count(row => row[0] < key[0])
  }
}

test "many rows are dealt into blocks, and can be sorted another way" {
  var rng = random.new(3)
  spread = each(1, 1000)
  lists = List.filled_by(12_000, _ => [u32(rng.below(300) * spread), u32(rng.below(300))].list())
  table = SortedTable.of([0, 1], lists.chunks(5000).map(chunk => rows_of(chunk, 2)))
  expected = Set.of(lists).keys().sorted()
  expect table.blocks.size > 1 and listed(table, 2, 77) == expected[77..]
  for row in 0..expected.size by 50 {
    expect [table.value(row, 0), table.value(row, 1)] == expected[row]
    expect table.count_below(expected[row][0])
      == expected.partition_point(it => it[0] < expected[row][0])
  }

  expect listed(table.reordered([1, 0]), 2) == expected.map(row => row.reversed()).sorted()
}

// No test could really fill a table, so this one lowers the limit.
test "a table of too many rows is refused" {
  block = Block(rows_of([[1], [2], [3]], 1), 1)
  expect SortedTable([0], [block], limit: 3).size() == 3
  expect SortedTable([0], [block], limit: 2) fails :too_large
}
