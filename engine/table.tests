type Small = u32 where it < 6

test "a table behaves like a list that skips what it already has" (rows: List<[Small; 3]>) {
  arity = each(0, 1, 2, 3)
  var table = Table(arity), model = List<List<u32>>()
  for row in rows {
    values = row[..arity].map(value => u32(value))
    expect table.find(values) == model.find(values)
    expect table.insert(values) == not model.has(values)
    model.push_unique(values)
  }

  expect List.filled_by(table.size, number => table.row(number).list()) == model
}

// Each candidate has `width` cells.
fn batch_of(cells: [u32], arity: Size, width: Size) -> Batch {
  var batch = Batch()
  batch.reset(width)
  for candidate in cells.chunks(width) { batch.add(arity, at => candidate[at]) }
  batch
}

test "a batch reports its new rows alone, even if it repeats itself" {
  var table = Table(1), reported = List<u32>()
  _ = table.insert([7])
  table.insert_batches(
    [batch_of([5, 100, 7, 101, 5, 102, 6, 103], 1, 2)],
    rest => reported.extend(rest),
  )
  expect table.cells == [7, 5, 6] and reported == [100, 103]
}

test "a row that several machines find at once is kept once, with its first premises" {
  var table = Table(1), reported = List<u32>()
  batches = [
    batch_of([5, 100], 1, 2),
    batch_of([], 1, 2),
    batch_of([6, 101, 5, 102, 7, 103], 1, 2),
    batch_of([7, 104], 1, 2),
  ]
  table.insert_batches(batches, rest => reported.extend(rest))
  expect table.cells == [5, 6, 7] and reported == [100, 101, 103]
  expect table.find([6]) == 1 and table.find([7]) == 2
}

test "every row is still found after the table has grown" {
  var table = Table(2), batch = List<u32>()
  for n in 0..5000 { batch.extend([u32(n % 71), u32(n / 71)]) }
  for part in batch.chunks(600) {
    table.insert_batches([batch_of(part, 2, 2)], _ => {})
  }

  table.insert_batches([batch_of(batch, 2, 2)], _ => {})
  expect table.size == 5000
  for n in 0..5000 { expect table.find([u32(n % 71), u32(n / 71)]) == n }
}

fn tag_and_shard(value: u32) -> (u32, Int) {
  hashed = hash(1, _ => value)
  (tag_of(hashed), shard_of(hashed))
}

test "two rows that have the same tag and shard are both kept" {
  var seen = Map<(u32, Int), u32>(), value = u32(0)
  while not seen.has(tag_and_shard(value)) {
    seen[tag_and_shard(value)] = value
    value += 1
  }

  earlier = seen[tag_and_shard(value)]
  var table = Table(1)
  if each(false, true) {
    table.insert_batches([batch_of([earlier, value, earlier], 1, 1)], _ => {})
  } else {
    expect table.insert([earlier]) and table.insert([value])
  }

  expect table.size == 2
  expect table.find([earlier]) == 0 and table.find([value]) == 1
}

// No test could really fill a table, so this one only says that it's full.
test "a full table refuses more rows" {
  var table = Table { arity: 1, size: max_rows }
  expect table.insert([1]) fails :too_large
}
