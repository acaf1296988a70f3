fn ids_of(edit interner: Interner, texts: [Text]) -> List<u32> {
  tickets = texts.map(text => interner.enqueue(text))
  interner.settle()
  tickets.map(ticket => interner.id_of(ticket))
}

test "two texts get the same id only if they're equal" (queues: List<List<Text>>) {
  var interner = Interner(), ids = List<u32>()
  for texts in queues + queues { ids.append(ids_of(edit interner, texts)) }
  texts = (queues + queues).flatten()
  for at, text in texts { expect ids.find(ids[at]) == texts.find(text) }
}

test "texts that differ only by zeros at their ends are told apart" {
  var interner = Interner()
  texts = List.filled_by(20, size => "\0".repeat(size))
  expect Set.of(ids_of(edit interner, texts)).size == 20
}

test "ids last as the tables grow" {
  var interner = Interner()
  texts = List.filled_by(3000, n => "parcel {n}")
  ids = texts.chunks(70).list().flat_map(queue => ids_of(edit interner, queue))
  expect Set.of(ids).size == 3000 and ids_of(edit interner, texts) == ids
}

// No test could really fill a shard, so this one only says that it's full.
test "a text that can't be numbered is refused" {
  var interner = Interner()
  for edit shard in interner.shards { shard.size = (1 << spelling.number_bits) - 1 }
  expect ids_of(edit interner, ["one more"]) fails :too_large
}
