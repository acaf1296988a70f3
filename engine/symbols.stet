// Numbers each distinct text from 0, so that the machine only ever handles small integers.

import ./problem { Problem }

pub type Symbols { texts: Set<Text> = Set() }

pub fn Symbols.new() -> Symbols { Symbols {} }

pub fn Symbols.intern(edit self, text: Str) -> u32 fails Problem {
  if @find(text) is some(symbol) { return symbol }
  symbol = u32.of(@texts.size) else fail :too_large
  @texts.add(text)
  symbol
}

pub fn Symbols.find(self, text: Str) -> u32? { u32(try @texts.position(text)) }

pub fn Symbols.text(self, symbol: u32) -> Str { @texts.key_at(symbol) }
