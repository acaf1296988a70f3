// Reads and compares symbols as numbers, in a time that doesn't depend on how long they are.

import ./number { Number, is_number, numbers_compare_by_value, value_of }
import ./symbols { Symbols }

// A text of up to this many bytes is read each time that it's needed.
const longest_reread = 100

// No text has this many bytes, so every number is a whole one in units of this decimal place.
const most_places = 1 << 56

pub type Numerals { pub readonly symbols: read Symbols, pub readonly ranking: Ranking }
  claim if @ranking is :long(long) { has_long_numbers(long, @symbols) and are_ranked(long) }
  claim if @ranking is :all(ranks) { are_ranks(ranks, @symbols) }

// Which numbers have been read ahead, and ranked among each other.
pub type Ranking =
  | nothing
  | long(Map<u32, Numeral>)
  // Each symbol has its rank from 1 here, or 0 if it isn't a number.
  | all(List<u32>)

// A long one's rank is how many long ones are below it.
pub type Numeral { number: Number, rank: Size? = none }

data Found { symbol: u32, number: Number }

// For a run that reads no symbol as a number, and so needn't pay for a pass over them.
pub fn Numerals.ranking_nothing(symbols: read Symbols) -> Numerals {
  Numerals { symbols, ranking: :nothing }
}

// A long number may be in a million rows, so this reads it just once.
pub fn Numerals.ranking_long(symbols: read Symbols) -> Numerals {
  var found = numbers_over(longest_reread, symbols)
  sort_by_worth(edit found)
  Numerals { symbols, ranking: :long(ranked(found)) }
}

// For when even the short numbers are each in many rows.
pub fn Numerals.ranking_all(symbols: read Symbols) -> Numerals {
  var found = numbers_over(0, symbols)
  sort_by_worth(edit found)
  all = ranked(found)
  ranks = List.filled_by(symbols.size(), symbol => {
    if all.get(u32(symbol))?.rank is some(rank) { u32(rank + 1) } else { 0 }
  })

  Numerals { symbols, ranking: :all(ranks) }
}

// Returns the numbers whose texts have more than this many bytes.
fn numbers_over(size: Size, symbols: read Symbols) -> List<Found> {
  claim every it in result { is_read_from(it.number, symbols.spelled(it.symbol)) }
  claim every symbol in 0..symbols.size() {
    if symbols.spelled(symbol).size > size and is_number(symbols.spelled(symbol)) {
      any it in result { it.symbol == symbol }
    }
  }

  var found = List<Found>()
  for symbol in 0..symbols.size() {
    text = symbols.bytes(symbol)
    if text.size > size and Number.of(text) is some(number) {
      found.push(Found { symbol: u32(symbol), number })
    }
  }

  found
}

fn sort_by_worth(edit found: [Found]) {
  proved require every it in found { it.number.has_places(most_places) }
  claim is_permutation(found, old found) and is_in_order(found)

  prove every left in found {
    every right in found {
      left.number.is_below(right.number) == (worth(left.number) < worth(right.number))
    }
  } by {
    numbers_compare_by_value(left.number, right.number, most_places)
  }

  found.sort_with((left, right) => left.number.is_below(right.number))
}

fn ranked(found: [Found]) -> Map<u32, Numeral> {
  proved require is_in_order(found), every it in found { it.number.has_places(most_places) }
  claim are_ranked(result) and every it in found { result.has(it.symbol) }
  claim every symbol, numeral in result {
    any it in found { it.symbol == symbol and identical(it.number, numeral.number) }
  }

  var long = Map<u32, Numeral>(), rank = 0
  for at, it in found {
    invariant 0 <= rank <= at
      and (at == 0 or (rank < at and worth(found[rank].number) == worth(found[at - 1].number)))
    invariant every earlier in 0..rank { worth(found[earlier].number) < worth(found[rank].number) }
    invariant every done in found[..at] { long.has(done.symbol) }
    invariant every symbol, numeral in long {
      is_first_of(numeral, found) and any done in found {
        done.symbol == symbol and identical(done.number, numeral.number)
      }
    }

    proof numbers_compare_by_value(found[rank].number, it.number, most_places)
    if found[rank].number.is_below(it.number) { rank = at }
    long[it.symbol] = Numeral { number: it.number, rank }
  }

  long
}

pub inline fn Numerals.get(self, symbol: u32) -> Numeral? {
  claim (result is not none) == is_number(@symbols.spelled(symbol))
  claim if result is some(it) { @is_numeral_for(symbol, it) }

  text = @symbols.bytes(symbol)
  if text.size > longest_reread and @ranking is :long(long) { return try long.get(symbol) }
  Numeral { number: try Number.of(text) }
}

pub inline fn Numeral.is_below(self, other: Numeral) -> Bool {
  if @rank is some(own) and other.rank is some(rank) {
    own < rank
  } else {
    @number.is_below(other.number)
  }
}

// Numerals are ordered just as their texts' values are, whether or not they're ranked.
pub proof fn numerals_compare_by_value(
  numerals: Numerals,
  left_symbol: u32,
  left: Numeral,
  right_symbol: u32,
  right: Numeral,
) {
  require numerals.is_numeral_for(left_symbol, left), numerals.is_numeral_for(right_symbol, right)
  claim left.is_below(right) == (numerals.value(left_symbol) < numerals.value(right_symbol))

  numbers_compare_by_value(left.number, right.number, most_places)
}

// The exact value of a symbol that's a number.
pub spec fn Numerals.value(self, symbol: u32) -> Int {
  value_of(@symbols.spelled(symbol), most_places)
}

pub spec fn Numerals.is_numeral_for(self, symbol: u32, numeral: Numeral) -> Bool {
  is_read_from(numeral.number, @symbols.spelled(symbol))
    and (numeral.rank is none
      or (@ranking is :long(long) and long.get(symbol) is some(it) and identical(it, numeral)))
}

spec fn worth(number: Number) -> Int { number.value(most_places) }

spec fn is_read_from(number: Number, text: [u8]) -> Bool {
  is_number(text)
    and number.has_places(most_places)
    and worth(number) == value_of(text, most_places)
}

spec fn is_long_number(text: [u8]) -> Bool { text.size > longest_reread and is_number(text) }

spec fn has_long_numbers(long: Map<u32, Numeral>, symbols: Symbols) -> Bool {
  (every symbol, it in long { is_read_from(it.number, symbols.spelled(symbol)) })
    and every symbol: u32 {
      if is_long_number(symbols.spelled(symbol)) { long.has(symbol) }
    }
}

spec fn are_ranked(long: Map<u32, Numeral>) -> Bool {
  every _, left in long {
    every _, right in long {
      left.rank is some(own)
        and right.rank is some(rank)
        and (own < rank) == (worth(left.number) < worth(right.number))
    }
  }
}

spec fn are_ranks(ranks: [u32], symbols: Symbols) -> Bool {
  (every symbol, rank in ranks { (rank > 0) == is_number(symbols.spelled(symbol)) })
    and every left, own in ranks {
      every right, rank in ranks {
        if own > 0 and rank > 0 {
          (own < rank)
            == (value_of(symbols.spelled(left), most_places)
              < value_of(symbols.spelled(right), most_places))
        }
      }
    }
}

spec fn is_in_order(found: [Found]) -> Bool {
  every later in 0..found.size {
    every at in 0..later { worth(found[at].number) <= worth(found[later].number) }
  }
}

// Whether a numeral's rank is the first position that has its value.
spec fn is_first_of(numeral: Numeral, found: [Found]) -> Bool {
  numeral.rank is some(rank)
    and rank < found.size
    and worth(found[rank].number) == worth(numeral.number)
    and every at in 0..rank { worth(found[at].number) < worth(numeral.number) }
}
