// Copies the facts of a complete relation that pass a condition's filters.
//
// The condition's loops read that copy, and are planned by its size. So a filter is the same to a
// rule as having fewer facts, and no search has to step over rows that fail one.

import ./chunks { map_chunks }
import ./clause { Constraint, Goal, Operand }
import ./orders { place_in }
import ./problem { Problem }
import ./rows { Rows, Span, all_values }
import ./sampling { sample_of }
import ./sorted_table { SortedTable }
import ./symbols { Symbols }

// A relation is sorted to find a range that has fewer than one in this many of its rows.
const narrow_ratio = 8

// A variable in these filters is the number of a column, so conditions that are alike share a copy.
pub data Selection { relation: Size, filters: List<Constraint> = [] }

pub fn Selection.of(goal: Goal) -> Selection {
  filters = goal.filters.map(it => Constraint {
    ..it,
    left: column_for(it.left, goal),
    right: column_for(it.right, goal),
  })

  Selection { relation: goal.relation, filters }
}

// Whether it's the relation itself, and needs no copy.
pub inline fn Selection.is_whole(self) -> Bool { @filters.is_empty() }

fn column_for(operand: Operand, goal: Goal) -> Operand {
  if operand is not :variable(_) { return operand }
  :variable(goal.operands.find(operand) else panic("a goal has its filters' variables"))
}

// Returns the column whose range has the fewest rows, if they're few enough to be worth sorting
// for.
pub fn Selection.narrow_column(self, table: SortedTable, constants: [u32]) -> Size? {
  sample = sample_of(table)
  counts = List.filled_by(table.order.size, column => {
    (values, place) = (@values_in(column, constants), table.place_of(column))
    if values == all_values { return sample.size }
    sample.count(row => values.start <= table.value(row, place) < values.end)
  })

  column = try counts.find_min_by(count => count)
  if counts[column] * narrow_ratio < sample.size { column } else { none }
}

// Returns the facts that pass, stored in `order`. It reads just the rows whose first value could.
pub fn Selection.copy_from(
  self,
  table: SortedTable,
  order: [Size],
  constants: [u32],
  symbols: Symbols,
) -> SortedTable fails Problem {
  range = table.rows_in(@values_in(table.order[0], constants))
  chunks = map_chunks(range, span => {
    var rows = table.unpacked(span, order)
    for it in @filters {
      var lanes = List.filled(rows.size, u32(0))
      lefts = side_of(it.left, rows, order, constants)
      count = it.operator.passing(
        lefts,
        side_of(it.right, rows, order, constants),
        it.way,
        symbols,
        edit lanes,
      )
      rows.pick(lanes[..count])
    }

    rows
  })

  SortedTable.of(order, chunks)
}

fn side_of(operand: Operand, rows: Rows, order: [Size], constants: [u32]) -> List<u32> {
  match operand {
    :variable(column) => rows.columns[place_in(order, column)]
    :constant(number) => List.filled(rows.size, constants[number])
    :anything => panic("a valid comparison has no blank")
  }
}

// Returns a range that has each symbol that could pass in a column.
fn Selection.values_in(self, column: Size, constants: [u32]) -> Span {
  var values = copy all_values
  for it in @filters {
    if it.way is :as_text and it.seen_from(column) is some((operator, :constant(number))) {
      values = values.overlap(operator.range_for(constants[number]))
    }
  }

  values
}
