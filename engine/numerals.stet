// Reads symbols as numbers, in a time that doesn't depend on how long they are.

import ./number { Number }
import ./symbols { Symbols }

// Reading a text of up to this many bytes again costs about as much as looking it up.
const longest_reread = 40

// A long number may be in a million rows, so it's read just once.
pub type Numerals { pub readonly symbols: read Symbols, long: Map<u32, Number>? }

pub fn Numerals.new(symbols: read Symbols) -> Numerals {
  var long = Map<u32, Number>()
  for symbol in 0..symbols.size() {
    text = symbols.bytes(symbol)
    if text.size > longest_reread and Number.of(text) is some(it) { long[u32(symbol)] = it }
  }

  Numerals { symbols, long }
}

// For a run that reads no symbol as a number, and so needn't pay for a pass over them.
pub fn Numerals.unread(symbols: read Symbols) -> Numerals { Numerals { symbols, long: none } }

pub inline fn Numerals.number(self, symbol: u32) -> Number? {
  text = @symbols.bytes(symbol)
  if text.size > longest_reread and @long is some(long) {
    try long.get(symbol)
  } else {
    Number.of(text)
  }
}
