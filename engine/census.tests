import ./clause { Goal }
import ./picks { rows_of }

test "a sample tells keys that have few rows from those that have many" {
  rows = List.filled_by(20_000, n => [u32(n / 2), u32(n / 400), u32(n % 2)].list())
  catalog = Catalog([SortedTable.of([0, 1, 2], [rows_of(rows, 3)])])
  var census = Census()
  goal = Goal { relation: 0, operands: [:variable(0), :variable(1), :variable(2)] }
  expect census.fanout(catalog, [], Probe { goal, key: [] }) == 20_000.0
    and census.fanout(catalog, [], Probe { goal, key: [0, 1, 2] }) == 1.0
  expect 1.0 <= census.fanout(catalog, [], Probe { goal, key: [0] }) < 4.0
  expect 300.0 < census.fanout(catalog, [], Probe { goal, key: [1] }) < 500.0
  expect 150.0 < census.fanout(catalog, [], Probe { goal, key: [1, 2] }) < 250.0
}

test "a sample tells a narrow range from a wide one" {
  entries = List.filled_by(20_000, n => [u32(n)].list())
  volumes = List.filled_by(200, n => [u32(100 * n), u32(100 * n + 99)].list())
  catalog = Catalog([
    SortedTable.of([0], [rows_of(entries, 1)]),
    SortedTable.of([0, 1], [rows_of(volumes, 2)]),
  ])
  goal = Goal { relation: 0, operands: [:variable(0)] }
  sources = [goal, Goal { relation: 1, operands: [:variable(1), :variable(2)] }]
  bounds = [
    Bound { constraint: 0, column: 0, operator: :at_least, variable: 1 },
    Bound { constraint: 1, column: 0, operator: :at_most, variable: 2 },
  ]

  var census = Census()
  expect 70.0 < census.fanout(catalog, [], Probe { goal, bounds, sources }) < 130.0
  expect 8000.0
    < census.fanout(catalog, [], Probe { goal, bounds: bounds[..1], sources })
    < 12_000.0
}
