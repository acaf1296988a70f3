import ./interner { Interner }
import ./picks { rows_of }
import ./comparing

fn filter(column: Size, operator: comparing.Operator, constant: Size) -> Constraint {
  Constraint { left: :variable(column), operator, right: :constant(constant), way: :as_text }
}

// The second column falls as the first rises, and the third alternates.
fn numbered_table(size: Size) -> SortedTable {
  rows = List.filled_by(size, n => [u32(n), u32(size - n), u32(n % 2)].list())
  SortedTable.of([0, 1, 2], [rows_of(rows, 3)])
}

test "a relation is only sorted for a range that has few of its rows" {
  table = numbered_table(10_000)
  (filters, expected) = each<(List<Constraint>, Size?)>(
    ([filter(2, :less, 0), filter(1, :less, 1)], some(1)),
    ([filter(2, :less, 0), filter(1, :greater, 1)], none),
    ([filter(1, :unequal, 1)], none),
  )

  expect Selection { relation: 0, filters }.narrow_column(table, [1, 100]) == expected
}

test "a copy has just the facts that pass, whichever table it's taken from" {
  set_time_limit(120s)
  source = numbered_table(70_000).reordered(each([0, 1, 2], [1, 0, 2]))
  selection = Selection {
    relation: 0,
    filters: [filter(1, :at_most, 0), filter(1, :greater, 1), filter(2, :unequal, 2)],
  }

  (symbols, _) = Symbols.of(Interner())
  table = selection.copy_from(source, [0, 1, 2], [69_000, 10, 1], symbols)
  expect table.column(0, Span { start: 0, end: table.size() })
    == List.filled_by(34_495, n => u32(1000 + 2 * n))
}
