import random

import ./comparing { Operator }
import ./interner { Interner }
import ./picks { rows_of }
import ./symbols { Symbols }

// Returns the rows that win. Each has a group and a value.
fn winning(contest: Contest, entries: [(Text, Text)]) -> List<(Text, Text)> {
  require contest.listed.size == 1

  var interner = Interner()
  for text in entries.flat_map(((group, value)) => [group, value].list()) {
    _ = interner.enqueue(text)
  }

  interner.settle()
  (symbols, _) = Symbols.of(interner)
  rows = entries.map(((group, value)) => [group, value].filter_map(text => symbols.find(text)))
  contest.winners(rows_of(rows, 2), Numerals.ranking_long(symbols)).map(row => entries[row])
}

test "each group keeps all that tie for its best value" {
  entries: List<(Text, Text)> = [
    ("a", "010.0"),
    ("a", "9"),
    ("a", "1,200"),
    ("a", "10"),
    ("b", "unknown"),
    ("c", "-1"),
  ]
  (extreme, way, expected) = each(
    (Extreme.greatest, Way.as_numbers, "010.0 10 -1"),
    (Extreme.least, Way.as_numbers, "9 -1"),
    (Extreme.greatest, Way.as_text, "9 unknown -1"),
    (Extreme.least, Way.as_text, "010.0 unknown -1"),
  )

  winners = winning(Contest { extreme, way, listed: [0], chosen: 1 }, entries)
  expect winners.map(((_, value)) => value).join(" ") == expected
}

// The zeros make some too long to be read twice, and some just short enough.
test "a row wins unless a comparison would put it behind another of its group" (
  extreme: Extreme,
  way: Way,
  seed: u64,
) {
  var rng = random.new(seed)
  pieces: List<Text> = ["0", "1", "9", ".", "-", "0".repeat(98)]
  entries = List
    .filled_by(rng.below(30), _ => {
      ("{rng.below(4)}", List.filled_by(rng.below(5), _ => pieces[rng.below(6)]).join(""))
    })
    .sorted_by(((group, _)) => group)

  better = if extreme is :greatest { Operator.greater } else { Operator.less }
  expected = entries.filter(((group, value)) => {
    Operator.equal.holds(value, value, way)
      and not entries.any(((its_group, it)) => its_group == group and better.holds(it, value, way))
  })

  expect winning(Contest { extreme, way, listed: [0], chosen: 1 }, entries) == expected
}

test "long numbers tie and differ as their values do, whatever order their texts are in" {
  zeros = "0".repeat(200)
  entries: List<(Text, Text)> = [
    ("a", "1.{zeros}1"),
    ("a", "01.{zeros}2"),
    ("a", "1.{zeros}20"),
    ("a", "1"),
    ("b", "-{zeros}5"),
    ("b", "-5"),
    ("b", "-4.{zeros}"),
    ("b", "9{zeros}x"),
  ]

  (extreme, expected) = each((Extreme.greatest, [1, 2, 6]), (Extreme.least, [3, 4, 5]))
  expect winning(Contest { extreme, way: :as_numbers, listed: [0], chosen: 1 }, entries)
    == expected.map(row => entries[row])
}
