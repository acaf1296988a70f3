// Sorted rows, unpacked for a rule's inner loops, which look up many keys at once.

import cpu/simd

import ./comparing { Operator }
import ./directory { Buckets, is_rising }
import ./rows { Rows, Span }
import ./sharing { each_chunk }
import ./sorted_table { SortedTable }

pub type SortedIndex {
  pub readonly size: Size,
  // In the table's order. The first may be left empty if the directory says all that a lookup
  // needs.
  pub readonly columns: List<List<u32>>,
  buckets: Buckets = Buckets(0, 0, 1),
  // It ends with an empty bucket, for the values that are outside all the others.
  starts: List<u32> = [0, 0, 0],
}

// Only a keyed index can be searched. It has up to `buckets_per_row` times as many buckets as rows.
pub fn SortedIndex.new(table: SortedTable, is_keyed: Bool, buckets_per_row: Size) -> SortedIndex {
  var index = SortedIndex { size: table.size(), columns: [] }
  if is_keyed and table.size() > 0 {
    highest = table.blocks[table.blocks.size - 1].highest
    index.buckets = Buckets(table.blocks[0].lowest(), highest, buckets_per_row * table.size())
    index.starts = starts_of(table, index.buckets)
  }

  for place in 0..table.order.size {
    is_implied = place == 0 and is_keyed and index.buckets.shift == 0
    var values = List.filled(if is_implied { 0 } else { table.size() }, u32(0))
    each_chunk(edit values, (start, edit chunk) => table.read(place, start, edit chunk))
    index.columns.push(values)
  }

  index
}

// The same, for sorted rows that are too few to be worth packing first.
pub fn SortedIndex.of_rows(take rows: Rows, is_keyed: Bool, buckets_per_row: Size) -> SortedIndex {
  require rows.size > 0

  size = rows.size
  if not is_keyed { return SortedIndex { size, columns: take rows.columns } }
  buckets = Buckets(rows.columns[0][0], rows.columns[0][size - 1], buckets_per_row * size)
  var starts = List.filled(buckets.count + 2, u32(0))
  buckets.find_starts(rows.columns[0], 0, 0, edit starts)
  SortedIndex { size, columns: take rows.columns, buckets, starts }
}

// Finds the rows that begin with each key, where `key` gives a column of keys' values.
pub inline fn SortedIndex.seek(
  self,
  key_size: Size,
  key: fn(Int) -> [u32],
  edit starts: [u32],
  edit ends: [u32],
) {
  if key_size == 0 {
    starts.fill(0)
    return ends.fill(u32(@size))
  }

  @find_buckets(key(0), edit starts, edit ends)
  for place in Int(@buckets.shift == 0)..key_size {
    narrow(@columns[place], key(place), edit starts, edit ends)
  }
}

simd fn SortedIndex.find_buckets(self, values: [u32], edit starts: [u32], edit ends: [u32]) {
  require starts.size == values.size, ends.size == values.size

  simd.enable_gathers()

  // A value below the lowest wraps to one above the highest.
  (lowest, shift, count) = (@buckets.lowest, @buckets.shift, u32(@buckets.count))
  (firsts, lasts) = (@starts[..Int(count) + 1], @starts[1..Int(count) + 2])
  whole = values.size / 8
  for group in 0..whole {
    var buckets = [u32(0); 8], found = [u32(0); 8]
    for k in 0..8 {
      buckets[k] = min((values.chunk(group, 8)[k] -% lowest) >> shift, count)
    }

    for k in 0..8 { found[k] = firsts[Int(buckets[k])] }
    for k in 0..8 { starts.chunk(group, 8)[k] = found[k] }
    for k in 0..8 { found[k] = lasts[Int(buckets[k])] }
    for k in 0..8 { ends.chunk(group, 8)[k] = found[k] }
  }

  for lane in whole * 8..values.size {
    bucket = min(Int(values[lane] -% lowest) >> shift, count)
    (starts[lane], ends[lane]) = (firsts[bucket], lasts[bucket])
  }
}

// Narrows each range, which is sorted by the column, to the rows that have its value there.
fn narrow(column: [u32], values: [u32], edit starts: [u32], edit ends: [u32]) {
  require starts.size == values.size, ends.size == values.size

  for lane, value in values {
    (start, end) = (starts[lane], ends[lane])
    if start == end { continue }
    if end - start == 1 {
      ends[lane] = start + u32(Int(column[start] == value))
      continue
    }

    first = start + column[start..end].partition_point(it => it < value)
    starts[lane] = u32(first)
    ends[lane] = u32(first + column[first..end].partition_point(it => it == value))
  }
}

// The same, for the rows that pass as text with the lane's value on their right.
pub fn limit(
  column: [u32],
  operator: Operator,
  values: [u32],
  edit starts: [u32],
  edit ends: [u32],
) {
  require starts.size == values.size, ends.size == values.size, operator != :unequal
  claim every lane, value in values {
    is_limited(
      span_at(starts, ends, lane),
      span_at(old starts, old ends, lane),
      column,
      operator,
      value,
    )
  }

  for lane, value in values {
    rows =
      rows_within(column, Span { start: starts[lane], end: ends[lane] }, operator.range_for(value))
    (starts[lane], ends[lane]) = (u32(rows.start), u32(rows.end))
  }
}

// Returns those of some sorted rows whose values are in a range. Most ranges are open at one end,
// so each end is looked at before it's searched for.
pub inline fn rows_within(column: [u32], rows: Span, values: Span) -> Span {
  claim if 0 <= rows.start <= rows.end <= column.size and is_rising(column[rows.start..rows.end]) {
    rows.start <= result.start <= result.end <= rows.end and every row in rows.start..rows.end {
      (result.start <= row < result.end) == (values.start <= column[row] < values.end)
    }
  }

  var (start, end) = (rows.start, rows.end)
  if start < end and column[start] < values.start {
    start += column[start..end].partition_point(it => it < values.start)
  }

  if start < end and column[end - 1] >= values.end {
    end = start + column[start..end].partition_point(it => it < values.end)
  }

  Span { start, end }
}

fn starts_of(table: SortedTable, buckets: Buckets) -> List<u32> {
  var starts = List.filled(buckets.count + 2, u32(0))
  each_chunk(edit starts, (first, edit chunk) => {
    start = table.count_below(buckets.lowest + (first << buckets.shift))
    end = table.count_below(buckets.lowest + ((first + chunk.size) << buckets.shift))
    buckets.find_starts(table.column(0, Span { start, end }), start, first, edit chunk)
  })

  starts
}

spec fn span_at(starts: [u32], ends: [u32], lane: Int) -> Span {
  Span { start: starts.get(lane) else 0, end: ends.get(lane) else 0 }
}

// Whether `kept` has just those of some rows that pass, if they're sorted.
spec fn is_limited(kept: Span, rows: Span, column: [u32], operator: Operator, value: u32) -> Bool {
  not (0 <= rows.start <= rows.end <= column.size and is_rising(column[rows.start..rows.end]))
    or (rows.start <= kept.start <= kept.end <= rows.end and every row in rows.start..rows.end {
      (kept.start <= row < kept.end) == operator.relates(column[row], value)
    })
}
