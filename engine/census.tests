import ./clause { Goal }
import ./picks { rows_of }

test "a sample tells keys that have few rows from those that have many" {
  rows = List.filled_by(20_000, n => [u32(n / 2), u32(n / 400), u32(n % 2)].list())
  catalog = Catalog([SortedTable.of([0, 1, 2], [rows_of(rows, 3)])])
  var census = Census()
  goal = Goal { relation: 0, operands: [:variable(0), :variable(1), :variable(2)] }
  expect census.fanout(catalog, [], Probe { goal, key: [] }) == 20_000.0
    and census.fanout(catalog, [], Probe { goal, key: [0, 1, 2] }) == 1.0
  expect 1.0 <= census.fanout(catalog, [], Probe { goal, key: [0] }) < 4.0
  expect 300.0 < census.fanout(catalog, [], Probe { goal, key: [1] }) < 500.0
  expect 150.0 < census.fanout(catalog, [], Probe { goal, key: [1, 2] }) < 250.0
}
