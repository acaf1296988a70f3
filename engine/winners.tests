import random

import ./comparing { Operator, Way }
import ./contest { Extreme }
import ./interner { Interner }
import ./orders { order_from }
import ./picks { rows_of }
import ./sorted_table { blocks_of }
import ./symbols { Symbols }

// Some are the same number, some are none, and one is too long to be read twice.
const texts: List<Text> = [
  "",
  "-0",
  "-1",
  "0",
  "010.0",
  "1,200",
  "10",
  "9",
  "9.5",
  "p",
  "{"0".repeat(100)}10",
]

fn symbols_of_texts() -> Symbols {
  var interner = Interner()
  for text in texts { _ = interner.enqueue(text) }
  interner.settle()
  Symbols.of(interner).0
}

// Each row has four values and a witness. Each first value gets a block, as if it were a slice.
fn table_of(rows: [List<u32>], order: [Size]) -> SortedTable {
  var blocks = List<Block>()
  for first in 0..texts.size {
    own = rows.filter(row => row[order[0]] == first)
    var stored = rows_of(own.map(row => order.map(column => row[column]) + [row[4]]), 5)
    blocks.append(blocks_of(edit stored, 4))
  }

  SortedTable(order, blocks)
}

fn rows_in(table: SortedTable) -> List<List<u32>> {
  places = plain_order(4).map(column => table.place_of(column)) + [4]
  List.filled_by(table.size(), row => places.map(place => table.value(row, place)))
}

test "a table keeps just the rows that none beats, however it's stored and at any pace" (
  extreme: Extreme,
  way: Way,
  seed: u64,
) {
  set_time_limit(120s)
  var rng = random.new(seed)
  (symbols, size) = (symbols_of_texts(), rng.below(4))
  limits = List.filled_by(5, _ => rng.between(1, texts.size))
  rows = List.filled_by(rng.below(80), _ => limits.map(limit => u32(rng.below(limit))))
  table = table_of(rows, order_from([rng.below(4)], 4))

  better = if extreme is :greatest { Operator.greater } else { Operator.less }
  all = rows_in(table)
  expected = all.filter(row => {
    value = symbols.text(row[size])
    Operator.equal.holds(value, value, way) and not all.any(other => {
      other[..size] == row[..size] and better.holds(symbols.text(other[size]), value, way)
    })
  })

  contest = Contest { extreme, way, listed: plain_order(size), chosen: size }
  for (large_group, rows_worth_ranking) in [(0.0, 0), (0.0, 1000), (1000.0, 0), (1000.0, 1000)] {
    pace = Pace { leader_limit: 1 + rng.below(8), large_group, rows_worth_ranking }
    expect rows_in(winners_in(table, contest, Numerals.ranking_long(symbols), pace)) == expected
  }
}
