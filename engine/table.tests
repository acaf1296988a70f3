type Small = u32 where it < 6

test "a table behaves like a list that skips what it already has" (rows: List<[Small; 3]>) {
  arity = each(0, 1, 2, 3)
  var table = Table(arity), model = List<List<u32>>()
  for row in rows {
    values = row[..arity].map(value => u32(value))
    expect table.find(values) == model.find(values)
    expect table.insert(values) == not model.has(values)
    model.push_unique(values)
  }

  expect List.filled_by(table.size, number => table.row(number).list()) == model
}

test "a batch reports its new rows alone, even if it repeats itself" {
  var table = Table(1), reported = List<u32>()
  _ = table.insert([7])
  table.insert_batch([5, 100, 7, 101, 5, 102, 6, 103], 4, rest => reported.extend(rest))
  expect table.cells == [7, 5, 6] and reported == [100, 103]
}

test "every row is still found after the table has grown" {
  var table = Table(2), batch = List<u32>()
  for n in 0..5000 { batch.extend([u32(n % 71), u32(n / 71)]) }
  for part in batch.chunks(600) {
    table.insert_batch(part, part.size / 2, _ => {})
  }

  table.insert_batch(batch, 5000, _ => {})
  expect table.size == 5000
  for n in 0..5000 { expect table.find([u32(n % 71), u32(n / 71)]) == n }
}

test "two rows whose hashes share their top half are both kept" {
  var seen = Map<u64, u32>(), value = u32(0)
  while not seen.has(hash([value]) >> 32) {
    seen[hash([value]) >> 32] = value
    value += 1
  }

  earlier = seen[hash([value]) >> 32]
  var table = Table(1)
  expect table.insert([earlier]) and table.insert([value])
  expect table.find([earlier]) == 0 and table.find([value]) == 1
}

// No test could really fill a table, so this one only says that it's full.
test "a full table refuses more rows" {
  var table = Table { arity: 1, size: max_rows }
  expect table.insert([1]) fails :too_large
}
