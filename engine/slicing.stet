// Cuts the values of a stratum's pivot into ranges, by the rows of the tables that it starts from.
// The cuts depend only on the facts, and not on how many cores there are.

import ./rows { Span, all_values }
import ./sorted_table { SortedTable }

// There are enough shares that the cores finish at about the same time.
const share_count = 64

// Returns where each share begins and where the last ends. A share is what one core takes at once.
pub fn share_bounds(seeds: [read SortedTable], fewest_rows: Size) -> List<Int> {
  require fewest_rows > 0

  // Each value is in exactly one share.
  claim divides(all_values, result)

  step = max(seeds.sum(table => table.size()) / share_count, fewest_rows)
  var bounds: List<Int> = [all_values.start, all_values.end]
  for table in seeds {
    invariant has_ends(bounds, all_values)

    for row in step..table.size() by step { bounds.push(table.value(row, 0)) }
  }

  bounds.sort()
  prove has_ends(bounds, all_values)
  bounds.dedup()
  prove has_ends(bounds, all_values)
  bounds
}

// Returns the first slice of some values. It has at most `step` rows of each table, or one value.
pub fn first_slice(seeds: [read SortedTable], values: Span, step: Size) -> Span {
  claim result.start == values.start and result.end <= values.end
  claim if values.start < values.end { result.start < result.end }

  var end = values.end
  for table in seeds {
    row = table.count_below(values.start) + step
    if row < table.size() {
      end = min(end, max(Int(table.value(row, 0)), values.start + 1))
    }
  }

  Span { start: values.start, end }
}

// Whether these bounds cut a range into pieces, none of which is empty.
pub spec fn divides(whole: Span, bounds: [Int]) -> Bool {
  bounds.size > 0
    and bounds[0] == whole.start
    and bounds[bounds.size - 1] == whole.end
    and every at in 1..bounds.size { bounds[at - 1] < bounds[at] }
}

spec fn has_ends(bounds: [Int], whole: Span) -> Bool {
  bounds.has(whole.start)
    and bounds.has(whole.end)
    and every bound in bounds { whole.start <= bound <= whole.end }
}

// No value falls between two pieces, or in both.
pub proof fn each_value_is_in_one_piece(whole: Span, bounds: [Int], value: Int) {
  require divides(whole, bounds), whole.start <= value < whole.end
  claim any at in 1..bounds.size { bounds[at - 1] <= value < bounds[at] }
  claim every later in 1..bounds.size {
    every at in 1..later { not (bounds[later - 1] <= value < bounds[at]) }
  }
}
