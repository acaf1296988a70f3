// Numbers each distinct text from 0, so that the machine only ever handles small integers.
//
// Symbols are in the order of their texts. So facts that are sorted by symbol are ready to be
// listed, and names that are alike, as a town's parcels usually are, lie near each other in memory.

import ./alphabet { sorted_ids }
import ./interner { Interner }
import ./sharing { each_chunk, each_item }
import ./slots { Slots }
import ./spelling { Spelling, shard_bits, shard_of }

pub type Symbols {
  spellings: List<Spelling>,
  // Each shard has one of each of these.
  slots: List<Slots>,
  long_texts: List<List<u8>>,
}

// Also returns the symbol that each of the interner's ids became. Nothing may be queued.
pub fn Symbols.of(take interner: Interner) -> (Symbols, List<u32>) {
  ids = sorted_ids(interner)
  (symbol_of, spellings) = sharing.both(
    ids.size,
    () => inverse_of(ids, interner.id_limit()),
    () => spellings_of(ids, interner),
  )

  var (slots, long_texts) = interner.into_parts()
  each_item(edit slots, ids.size, (shard, edit table) => {
    table.renumber(u32(ids.size), number => symbol_of[(number << shard_bits) | shard])
  })

  (Symbols { spellings, slots, long_texts }, symbol_of)
}

fn inverse_of(ids: [u32], id_limit: Int) -> List<u32> {
  var symbol_of = List.filled(id_limit, u32(0))
  for symbol, id in ids {
    if ids.get(symbol + 16) is some(ahead) { symbol_of.prefetch(ahead) }
    symbol_of[id] = u32(symbol)
  }

  symbol_of
}

fn spellings_of(ids: [u32], interner: Interner) -> List<Spelling> {
  var spellings = List<Spelling>.filled(ids.size, [0; 16])
  each_chunk(edit spellings, (start, edit chunk) => {
    for at, edit spelled in chunk { spelled = interner.spelling(ids[start + at]) }
  })

  spellings
}

pub fn Symbols.size(self) -> Size { @spellings.size }

pub fn Symbols.find(self, text: Str) -> u32? {
  // A text is never taken for another.
  claim if result is some(symbol) { symbol < @size() and @spelled(symbol) == text.bytes }

  if text.size > spelling.longest_short {
    hash = spelling.hash_of_long(text.bytes)
    return u32(try @slots[shard_of(hash)].find(hash, symbol => @bytes(symbol) == text.bytes))
  }

  short = spelling.short(text.bytes)
  hash = spelling.hash_of_short(short)
  found = try @slots[shard_of(hash)].find(
    hash,
    symbol => spelling.are_same(spelling.words_of(@spellings[symbol]), short),
  )
  prove spelling.words_of(@spellings[found]) == short
  u32(found)
}

pub inline fn Symbols.text(self, symbol: u32) -> Str {
  @bytes(symbol).utf8() else panic("it came from a text")
}

// Returns the symbol that a text probably has, without waiting for memory to confirm it.
pub fn Symbols.guess(self, text: Str) -> u32? {
  hash = if text.size > spelling.longest_short {
    spelling.hash_of_long(text.bytes)
  } else {
    spelling.hash_of_short(spelling.short(text.bytes))
  }

  symbol = u32(try @slots[shard_of(hash)].find(hash, _ => true))
  @prefetch(symbol)
  symbol
}

pub inline fn Symbols.prefetch(self, symbol: u32) { @spellings.prefetch(symbol) }

// Fetches these symbols' texts from memory all at once, and not one after another.
pub fn Symbols.prefetch_texts(self, symbols: [u32]) {
  for symbol in symbols { @prefetch(symbol) }
  for symbol in symbols {
    words = spelling.words_of(@spellings[symbol])
    if words.is_long() { @long_texts[words.shard()].prefetch(words.start()) }
  }
}

pub inline fn Symbols.bytes(self, symbol: Int) -> [u8] {
  claim result == @spelled(symbol)

  shard = spelling.words_of(@spellings[symbol]).shard()
  spelling.bytes_of(@spellings[symbol], @long_texts[shard])
}

// A symbol's bytes, for claims, which can't call what might panic.
pub spec fn Symbols.spelled(self, symbol: Int) -> [u8] {
  spelled = @spellings.get(symbol) else return []
  if spelled[15] <= spelling.longest_short { return spelled[..spelled[15]] }
  words = spelling.words_of(spelled)
  size = Int(words.second & ((1 << 56) - 1))
  @long_texts.get(words.shard())?.slice(words.start(), words.start() + size) else []
}
