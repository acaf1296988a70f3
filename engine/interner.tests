fn ids_of(edit interner: Interner, texts: [Text]) -> List<u32> {
  tickets = texts.map(text => interner.enqueue(text))
  interner.settle()
  tickets.map(ticket => interner.id_of(ticket))
}

test "two texts get the same id only if they're equal" (queues: List<List<Text>>) {
  var interner = Interner(), ids = List<u32>()
  for texts in queues + queues { ids.append(ids_of(edit interner, texts)) }
  texts = (queues + queues).flatten()
  for at, text in texts { expect ids.find(ids[at]) == texts.find(text) }
}

test "texts that differ only by zeros at their ends are told apart" {
  var interner = Interner()
  texts = List.filled_by(20, size => "\0".repeat(size))
  expect Set.of(ids_of(edit interner, texts)).size == 20
}

test "ids last as the tables grow" {
  var interner = Interner()
  texts = List.filled_by(3000, n => "parcel {n}".repeat(1 + n % 3))
  ids = texts.chunks(70).list().flat_map(queue => ids_of(edit interner, queue))
  expect Set.of(ids).size == 3000 and ids_of(edit interner, texts) == ids
}

// No test could really fill a shard, so this one lowers the limit.
test "a text that can't be numbered is refused" {
  var interner = Interner()
  for n in 0..=shard_count * 3 { _ = interner.enqueue("{n}") }
  expect interner.settle(limit: 4) fails :too_large
}
