// Finds the rows that have the greatest or the least value in their group.

import ./comparing { Way }
import ./number { is_number }
import ./numerals { Numeral, Numerals, numerals_compare_by_value }
import ./rows { Rows, is_copy }

pub type Extreme = greatest | least

// A rule's choice, with numbers in place of its variables' names. Each way of meeting the rule is a
// candidate, whose row begins with the values of the listed variables and then that of the chosen
// one. Rows that agree in the listed ones are a group, and compete by the next column.
pub data Contest { extreme: Extreme, way: Way, listed: List<Size>, chosen: Size }

internal fn Extreme.among(self, value: Str, listed: [Text], way: Way) -> Text {
  group = if listed.is_empty() { "" } else { " for {listed.join(", ")}" }
  "{value} is {@name}{way.suffix()}{group}"
}

// A value that takes part. It's compared by its numeral if it has one, and otherwise by its rank.
type Score { symbol: u32, rank: u32 = 0, numeral: Numeral? = none }

// Returns the positions of the rows that no other in their group beats. A group's rows have to be
// together.
internal fn Contest.winners(self, rows: Rows, numerals: Numerals) -> List<u32> {
  require rows.is_even(), @listed.size < rows.columns.size

  // A row is passed over only for a strictly better one in its group, or for not being a number.
  claim every row: u32 {
    if row < rows.size and @should_win(rows, row, numerals) { result.has(row) }
  }

  // And then it always is.
  claim if are_grouped(rows, @listed.size) {
    every row in result { row < rows.size and @should_win(rows, row, numerals) }
  }

  var winners = List<u32>(), start = 0
  while start < rows.size {
    invariant start == 0
      or start == rows.size
      or not is_copy(rows, start - 1, rows, start, @listed.size)
    invariant if are_grouped(rows, @listed.size) {
      every row in winners { row < start and @should_win(rows, row, numerals) }
    }

    end = group_end(rows, start, @listed.size)
    @add_best(rows.columns[@listed.size][..end], start, numerals, edit winners)
    start = end
  }

  winners
}

fn group_end(rows: Rows, start: Size, group_size: Size) -> Size {
  proved require rows.is_even(), group_size <= rows.columns.size, start < rows.size
  claim start < result <= rows.size
  claim every row in start..result { is_copy(rows, start, rows, row, group_size) }
  claim result == rows.size or not is_copy(rows, start, rows, result, group_size)

  var end = start + 1
  while end < rows.size and rows.columns[..group_size].all(it => it[end] == it[start]) { end += 1 }
  end
}

// Adds the positions of the best values from `start` on.
fn Contest.add_best(self, values: [u32], start: Size, numerals: Numerals, edit winners: List<u32>) {
  claim every row: u32 {
    winners.has(row)
      == ((old winners).has(row) or @is_best(values, start, values.size, row, numerals))
  }

  earlier = winners.size
  var best: Score? = none
  for row in start..values.size {
    invariant earlier <= winners.size and winners[..earlier] == old winners

    // The rows that this has added are the best so far, and the leader ties with them.
    invariant every it: u32 {
      winners[earlier..].has(it) == @is_best(values, start, row, it, numerals)
    }

    invariant if best is some(leader) {
      @is_score(leader, numerals) and any it in start..row {
        values[it] == leader.symbol and @is_best(values, start, row, it, numerals)
      }
    } else {
      every it in start..row { not @takes_part(values[it], numerals) }
    }

    score = @score(values[row], numerals) else continue
    if best is some(leader) {
      proof scores_compare_by_merit(self, leader, score, numerals)
      if @beats(leader, score) { continue }
      if @beats(score, leader) { winners.truncate(earlier) }
    }

    best = score
    winners.push(u32(row))
  }
}

// Whether a value can't win in a group that has another.
internal inline fn Contest.loses(self, symbol: u32, other: u32, numerals: Numerals) -> Bool {
  claim result == (not @takes_part(symbol, numerals) or @is_better(other, symbol, numerals))

  own = @score(symbol, numerals) else return true
  rival = @score(other, numerals) else return false
  proof scores_compare_by_merit(self, rival, own, numerals)
  @beats(rival, own)
}

inline fn Contest.score(self, symbol: u32, numerals: Numerals) -> Score? {
  claim (result is not none) == @takes_part(symbol, numerals)
  claim if result is some(it) { it.symbol == symbol and @is_score(it, numerals) }

  // Symbols are in the order of their texts.
  if @way is :as_text { return Score { symbol, rank: symbol } }
  if numerals.ranking is :all(ranks) {
    return if ranks[symbol] > 0 { Score { symbol, rank: ranks[symbol] } } else { none }
  }

  Score { symbol, numeral: try numerals.get(symbol) }
}

inline fn Contest.beats(self, score: Score, other: Score) -> Bool {
  if @extreme is :greatest { other.is_below(score) } else { score.is_below(other) }
}

inline fn Score.is_below(self, other: Score) -> Bool {
  if @numeral is some(own) and other.numeral is some(numeral) {
    own.is_below(numeral)
  } else {
    @rank < other.rank
  }
}

// Whether a row takes part, and none with the same listed values has a strictly better one.
spec fn Contest.should_win(self, rows: Rows, row: Int, numerals: Numerals) -> Bool {
  own = rows.at(row, @listed.size)
  @takes_part(own, numerals) and every other in 0..rows.size {
    if is_copy(rows, row, rows, other, @listed.size) {
      not @is_better(rows.at(other, @listed.size), own, numerals)
    }
  }
}

spec fn Contest.is_best(
  self,
  values: [u32],
  start: Int,
  end: Int,
  row: Int,
  numerals: Numerals,
) -> Bool {
  0 <= start <= row < end <= values.size
    and @takes_part(values[row], numerals)
    and every other in start..end { not @is_better(values[other], values[row], numerals) }
}

spec fn Contest.takes_part(self, symbol: u32, numerals: Numerals) -> Bool {
  @way == :as_text or is_number(numerals.symbols.spelled(symbol))
}

spec fn Contest.is_better(self, symbol: u32, other: u32, numerals: Numerals) -> Bool {
  gain = if @way == :as_text {
    Int(symbol) - other
  } else {
    numerals.value(symbol) - numerals.value(other)
  }

  @takes_part(symbol, numerals) and if @extreme == :greatest { gain > 0 } else { gain < 0 }
}

// Whether no row of one group lies between two of another.
spec fn are_grouped(rows: Rows, group_size: Int) -> Bool {
  every last in 0..rows.size {
    every first in 0..last {
      if is_copy(rows, first, rows, last, group_size) {
        every row in first..last { is_copy(rows, first, rows, row, group_size) }
      }
    }
  }
}

spec fn Contest.is_score(self, score: Score, numerals: Numerals) -> Bool {
  if @way == :as_text { return score.numeral is none and score.rank == score.symbol }
  if numerals.ranking is :all(ranks) {
    score.numeral is none and score.rank > 0 and ranks.get(score.symbol) == score.rank
  } else {
    score.numeral is some(it) and numerals.is_numeral_for(score.symbol, it)
  }
}

proof fn scores_compare_by_merit(contest: Contest, score: Score, other: Score, numerals: Numerals) {
  require contest.is_score(score, numerals), contest.is_score(other, numerals)
  claim contest.beats(score, other) == contest.is_better(score.symbol, other.symbol, numerals)

  if score.numeral is some(left) and other.numeral is some(right) {
    numerals_compare_by_value(numerals, score.symbol, left, other.symbol, right)
  }
}
