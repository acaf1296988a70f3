// Finds the rows that have the greatest or the least value in their group.

import ./comparing { Way }
import ./numerals { Numeral, Numerals }
import ./rows { Rows }

pub type Extreme = greatest | least

// Rows that agree in their first `group_size` columns are a group, and compete by the next column.
pub data Contest { extreme: Extreme, way: Way, group_size: Size }

internal fn Extreme.among(self, value: Str, listed: [Text], way: Way) -> Text {
  group = if listed.is_empty() { "" } else { " for {listed.join(", ")}" }
  "{value} is {@name}{way.suffix()}{group}"
}

// A value that takes part. It has a numeral if the contest is as numbers.
type Entry { symbol: u32, numeral: Numeral? }

// Returns the rows that win, with their columns in `order`. A group's rows have to be together.
internal fn Contest.winning_rows(self, take rows: Rows, order: [Size], numerals: Numerals) -> Rows {
  rows.pick(@winners(rows, numerals))
  Rows { size: rows.size, columns: order.map(column => rows.columns[column].take()) }
}

// Returns the positions of the rows that no other in their group beats.
fn Contest.winners(self, rows: Rows, numerals: Numerals) -> List<u32> {
  var winners = List<u32>(), start = 0
  while start < rows.size {
    end = group_end(rows, start, @group_size)
    @add_best(rows.columns[@group_size][..end], start, numerals, edit winners)
    start = end
  }

  winners
}

fn group_end(rows: Rows, start: Size, group_size: Size) -> Size {
  var end = start + 1
  while end < rows.size and rows.columns[..group_size].all(it => it[end] == it[start]) { end += 1 }
  end
}

// Adds the positions of the best values from `start` on.
fn Contest.add_best(self, values: [u32], start: Size, numerals: Numerals, edit winners: List<u32>) {
  earlier = winners.size
  var best: Entry? = none
  for row in start..values.size {
    entry = @entry(values[row], numerals) else continue
    if best is some(leader) {
      if @beats(leader, entry) { continue }
      if @beats(entry, leader) { winners.truncate(earlier) }
    }

    best = entry
    winners.push(u32(row))
  }
}

inline fn Contest.entry(self, symbol: u32, numerals: Numerals) -> Entry? {
  if @way is :as_text { return Entry { symbol, numeral: none } }
  Entry { symbol, numeral: try numerals.get(symbol) }
}

inline fn Contest.beats(self, entry: Entry, other: Entry) -> Bool {
  if @extreme is :greatest { other.is_below(entry) } else { entry.is_below(other) }
}

// Symbols are in the order of their texts.
inline fn Entry.is_below(self, other: Entry) -> Bool {
  if @numeral is some(own) and other.numeral is some(numeral) {
    own.is_below(numeral)
  } else {
    @symbol < other.symbol
  }
}
