// Close values give a directory a bucket for each, and distant ones have to share buckets.
table Pick    | symbol: u32 {
  zero        | 0
  one         | 1
  two         | 2
  far         | 1000
  next_to_far | 1001
  highest     | 0xffff_ffff
}

type Step = add([Pick; 3]) | catch_up | complete

fn rows_with(index: Index, key: [u32]) -> List<Int> {
  var rows = List<Int>()
  for run in 0..index.run_count() {
    span = index.matches(run, position => key[position])
    for at in span.start..span.end { rows.push(index.row_at(at)) }
  }

  rows
}

test "an index finds the rows that a scan does, in order" (steps: List<Step>) {
  choices: List<List<Size>> = [[0], [2], [1, 0], [0, 1, 2]]
  columns = choices[each(0..4)]
  var table = Table(3), index = Index(3, columns)
  for step in steps {
    match step {
      :add(picks) => _ = table.insert(picks.map(pick => pick.symbol))
      :catch_up => index.extend_to(table, table.size)
      :complete => index.complete(table)
    }
  }

  index.extend_to(table, table.size)
  rows = List.filled_by(table.size, row => row)
  for at in rows { expect index.entry(at)[..3] == table.row(index.row_at(at)) }

  var keys: List<List<u32>> = [[]]
  for _ in columns {
    keys = keys.flat_map(key => Pick.all.map(pick => key + [pick.symbol]))
  }

  for key in keys {
    expect rows_with(index, key)
      == rows.filter(row => columns.map(column => table.row(row)[column]) == key)
  }
}

test "an index that grows a row at a time keeps few runs, and one when it's complete" {
  var table = Table(2), index = Index(2, [1])
  for n in 0..1000 {
    _ = table.insert([u32(n), u32(n * 7 % 100)])
    index.extend_to(table, table.size)
    expect index.run_count() <= 10
  }

  expected = List.filled_by(10, n => 1 + 100 * n)
  expect rows_with(index, [7]) == expected
  index.complete(table)
  expect index.run_count() == 1 and rows_with(index, [7]) == expected
}

test "rows from the end onward are left out" {
  var table = Table(2), index = Index(2, [0])
  for n in 0..4 { _ = table.insert([9, u32(n)]) }
  index.extend_to(table, 3)
  expect rows_with(index, [9]) == [0, 1, 2]
}
