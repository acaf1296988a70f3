import ./picks { Pick, lists_of, rows_of, symbols_of }

test "rows are sorted as lists would be, and the first of each key is kept" (
  picks: List<[Pick; 3]>,
) {
  key_count = each(0, 1, 2, 3)
  var rows = rows_of(symbols_of(picks), 3)
  var expected = symbols_of(picks).sorted_by(row => row[..key_count].list())
  rows.sort(key_count)
  expect lists_of(rows) == expected

  expected.dedup_by(row => row[..key_count].list())
  rows.drop_repeats(key_count)
  expect lists_of(rows) == expected
}

test "keys that just fill a narrow or a wide number are sorted" {
  bits = each(12, 13, 14, 15, 29, 30, 31, 32)
  top = u32((1 << bits) - 1)
  lists = List.filled_by(
    each(4, 16, 32),
    n => [if n % 3 == 0 { top } else { 0 }, top - u32(n % 2) * top].list(),
  )
  var rows = rows_of(lists, 2)
  rows.sort(2)
  expect lists_of(rows) == lists.sorted()
}

test "a repeat is found wherever it is, even between two pages of comparisons" {
  repeated = each(0, 254, 255, 256, 257, 511, 512, 598)
  var rows = rows_of(List.filled_by(600, n => [7, u32(n - Int(n > repeated))].list()), 2)
  rows.drop_repeats(2)
  expect rows.columns[1] == List.filled_by(599, n => u32(n))
}
