fn check_symbols(texts: [Text]) {
  var interner = Interner()
  tickets = texts.map(text => interner.enqueue(text))
  interner.settle()
  ids = tickets.map(ticket => interner.id_of(ticket))
  (symbols, symbol_of) = Symbols.of(interner)

  in_order = Set.of(texts.sorted())
  for at, text in texts {
    symbol = symbol_of[ids[at]]
    expect in_order.position(text) == Int(symbol)
    expect symbols.find(text) == symbol and symbols.text(symbol) == text
    expect (symbols.find("{text}?") is none) == not in_order.has("{text}?")
  }
}

test "symbols are numbered in the order of their texts" (texts: List<Text>) { check_symbols(texts) }

test "a text comes before those that it's the start of, even if they go on with zeros" {
  check_symbols(List.filled_by(80, n => "\0".repeat(n / 2) + "a".repeat(n % 2)).reversed())
}

test "many texts are sorted in parts, even if most begin alike" {
  start = each("", "the long meadow by the river ")
  check_symbols(
    List.filled_by(10_000, n => "{if n % 9 == 0 { "" } else { start }}{n * 7919 % 10_007}")
  )
}

// Returns two texts that the slots of a small table can't tell apart: they have the same shard, the
// same home and the same top.
fn twins(start: Str) -> (Text, Text) {
  var seen = Map<u64, Text>(), number = 0
  loop {
    text = "{start}{number.zero_pad(8)}"
    hash = if text.size > spelling.longest_short {
      spelling.hash_of_long(text.bytes)
    } else {
      spelling.hash_of_short(spelling.short(text.bytes))
    }

    if seen.put(hash & 0xffff_fffe_0000_003f, text) is some(twin) { return (twin, text) }
    number += 1
  }
}

test "a text isn't taken for another whose hash is alike" {
  set_time_limit(120s)
  (known, stranger) = twins(each("lot ", "Parish of Saint Mary, lot "))
  var interner = Interner()
  _ = interner.enqueue(known)
  interner.settle()
  (symbols, _) = Symbols.of(interner)
  expect symbols.guess(stranger) == 0 and symbols.find(stranger) is none

  // Both are loaded, whether or not one is already known.
  var later = copy interner
  ticket = later.enqueue(stranger)
  later.settle()
  expect later.bytes(later.id_of(ticket)) == stranger.bytes
  check_symbols([known, stranger])
}
