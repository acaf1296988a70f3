import ./picks { rows_of }

test "slices cover every value once, and only one value can make a slice too large" (
  lists: [List<[u8; 2]>; 2],
) {
  tables = lists.map(
    rows => SortedTable.of(
      [0, 1],
      [rows_of(rows.map(row => [u32(row[0] % 16), u32(row[1])].list()), 2)],
    )
  )
  seeds: List<read SortedTable> = [tables[0], tables[1]]
  step = each(1, 3)
  bounds = share_bounds(seeds, step)
  var covered = all_values.start
  for share in 1..bounds.size {
    expect covered == bounds[share - 1]
    while covered < bounds[share] {
      slice = first_slice(seeds, Span { start: covered, end: bounds[share] }, step)
      expect slice.start == covered and covered < slice.end <= bounds[share]
      expect slice.size() == 1 or tables.all(table => table.rows_in(slice).size() <= step)
      covered = slice.end
    }
  }

  expect covered == all_values.end
}
