// Cuts the values of a stratum's pivot into ranges, by the rows of the tables that it starts from.
// The cuts depend only on the facts, and not on how many cores there are.

import ./rows { Span }
import ./sorted_table { SortedTable }

pub const all_values = Span { start: 0, end: 1 << 32 }

// There are enough shares that the cores finish at about the same time.
const share_count = 64

// Returns where each share begins and where the last ends. A share is what one core takes at once.
pub fn share_bounds(seeds: [read SortedTable], fewest_rows: Size) -> List<Int> {
  require fewest_rows > 0

  step = max(seeds.sum(table => table.size()) / share_count, fewest_rows)
  var bounds: List<Int> = [all_values.start, all_values.end]
  for table in seeds {
    for row in step..table.size() by step { bounds.push(table.value(row, 0)) }
  }

  bounds.sort()
  bounds.dedup()
  bounds
}

// Returns the first slice of some values. It has at most `step` rows of each table, or one value.
pub fn first_slice(seeds: [read SortedTable], values: Span, step: Size) -> Span {
  var end = values.end
  for table in seeds {
    row = table.count_below(values.start) + step
    if row < table.size() {
      end = min(end, max(Int(table.value(row, 0)), values.start + 1))
    }
  }

  Span { start: values.start, end }
}
