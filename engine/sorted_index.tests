import random

import ./picks { Pick, all_keys, rows_of, symbols_of }

test "an index finds the rows that a scan does" (picks: List<[Pick; 3]>, are_close: Bool) {
  lists = symbols_of(picks).filter(row => not are_close or 1 <= row[0] <= 2)
  sorted = Set.of(lists).keys().sorted()
  index = if each(true, false) or lists.is_empty() {
    SortedIndex(SortedTable.of([0, 1, 2], [rows_of(lists, 3)]), true, 4)
  } else {
    SortedIndex.of_rows(rows_of(sorted, 3), true, 4)
  }

  expect index.columns[2] == sorted.map(row => row[2])

  key_size = each(0..=3)
  keys = all_keys(key_size)
  columns = rows_of(keys, key_size).columns
  var starts = List.filled(keys.size, u32(0)), ends = List.filled(keys.size, u32(0))
  index.seek(key_size, place => columns[place], edit starts, edit ends)
  for lane, key in keys {
    expect sorted[starts[lane]..ends[lane]] == sorted.filter(row => row.starts_with(key))
  }
}

test "a large index is built in chunks" {
  step = each(3, 1000)
  lists = List.filled_by(20_000, n => [u32(n / 2 * step), u32(n)].list())
  index = SortedIndex(SortedTable.of([0, 1], [rows_of(lists, 2)]), true, 4)
  values = List.filled_by(20_000, n => u32(n / 2 * step + n % 2))
  var starts = List.filled(values.size, u32(0)), ends = List.filled(values.size, u32(0))
  index.seek(1, _ => values, edit starts, edit ends)
  for n in 0..values.size by 2 {
    expect index.columns[1][starts[n]..ends[n]] == [u32(n), u32(n + 1)]
    expect starts[n + 1] == ends[n + 1]
  }
}

// The values are too far apart for a bucket each, and few buckets are empty.
test "every row of a large index is found, wherever its bucket is" {
  var rng = random.new(2)
  values = Set.of(List.filled_by(40_000, _ => u32(rng.below(1 << 20)))).keys().sorted()
  table = SortedTable.of([0], [Rows { columns: [values], size: values.size }])
  index = SortedIndex(table, true, each(1, 4))
  var starts = List.filled(values.size, u32(0)), ends = List.filled(values.size, u32(0))
  index.seek(1, _ => values, edit starts, edit ends)
  expect starts == List.filled_by(values.size, row => u32(row))
  expect ends == starts.map(start => start + 1)
}

test "a limit leaves the rows of a key that pass a comparison" (picks: List<[Pick; 3]>) {
  sorted = Set.of(symbols_of(picks)).keys().sorted()
  key_size = each(0..=2)
  index = SortedIndex(SortedTable.of([0, 1, 2], [rows_of(sorted, 3)]), key_size > 0, 4)
  keys = all_keys(key_size + 1)
  columns = rows_of(keys, key_size + 1).columns
  for operator in Operator.all.filter(it => it != :unequal) {
    var starts = List.filled(keys.size, u32(0)), ends = List.filled(keys.size, u32(0))
    index.seek(key_size, place => columns[place], edit starts, edit ends)
    limit(index.columns[key_size], operator, columns[key_size], edit starts, edit ends)
    for lane, key in keys {
      expect sorted[starts[lane]..ends[lane]] == sorted.filter(row => {
        row.starts_with(key[..key_size])
          and operator.holds("{row[key_size]}", "{key[key_size]}", :as_numbers)
      })
    }
  }
}
