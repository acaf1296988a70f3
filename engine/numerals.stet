// Reads and compares symbols as numbers, in a time that doesn't depend on how long they are.

import ./number { Number }
import ./symbols { Symbols }

// A text of up to this many bytes is read each time that it's needed.
const longest_reread = 100

// A long number may be in a million rows, so it's read just once, and ranked among the others.
pub type Numerals { pub readonly symbols: read Symbols, long: Map<u32, Numeral>? }

// A long one's rank is how many long ones are below it.
pub type Numeral { number: Number, rank: Size? = none }

pub fn Numerals.new(symbols: read Symbols) -> Numerals {
  var found = List<(u32, Number)>()
  for symbol in 0..symbols.size() {
    text = symbols.bytes(symbol)
    if text.size > longest_reread and Number.of(text) is some(it) { found.push((u32(symbol), it)) }
  }

  found.sort_with((left, right) => left.1.is_below(right.1))
  var long = Map<u32, Numeral>(), rank = 0
  for at, (symbol, number) in found {
    if found[rank].1.is_below(number) { rank = at }
    long[symbol] = Numeral { number, rank }
  }

  Numerals { symbols, long }
}

// For a run that reads no symbol as a number, and so needn't pay for a pass over them.
pub fn Numerals.unread(symbols: read Symbols) -> Numerals { Numerals { symbols, long: none } }

pub inline fn Numerals.get(self, symbol: u32) -> Numeral? {
  text = @symbols.bytes(symbol)
  if text.size > longest_reread and @long is some(long) { return try long.get(symbol) }
  Numeral { number: try Number.of(text) }
}

pub inline fn Numeral.is_below(self, other: Numeral) -> Bool {
  if @rank is some(own) and other.rank is some(rank) {
    own < rank
  } else {
    @number.is_below(other.number)
  }
}
