fn check_symbols(texts: [Text]) {
  var interner = Interner()
  tickets = texts.map(text => interner.enqueue(text))
  interner.settle()
  ids = tickets.map(ticket => interner.id_of(ticket))
  (symbols, symbol_of) = Symbols.of(interner)

  in_order = Set.of(texts.sorted())
  for at, text in texts {
    symbol = symbol_of[ids[at]]
    expect in_order.position(text) == Int(symbol)
    expect symbols.find(text) == symbol and symbols.text(symbol) == text
    expect (symbols.find("{text}?") is none) == not in_order.has("{text}?")
  }
}

test "symbols are numbered in the order of their texts" (texts: List<Text>) { check_symbols(texts) }

test "a text comes before those that it's the start of, even if they go on with zeros" {
  check_symbols(List.filled_by(80, n => "\0".repeat(n / 2) + "a".repeat(n % 2)).reversed())
}

test "many texts are sorted in parts, even if most begin alike" {
  start = each("", "the long meadow by the river ")
  check_symbols(
    List.filled_by(10_000, n => "{if n % 9 == 0 { "" } else { start }}{n * 7919 % 10_007}")
  )
}
