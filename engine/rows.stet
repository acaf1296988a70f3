// Rows of symbols, kept a column at a time so that loops over them are simple.

import cpu/simd
import sorted/numbers { sort_u32s, sort_u64s }

// Each column has `size` values.
pub data Rows { columns: List<List<u32>>, size: Size = 0 }

// A range of rows or of values.
pub data Span { start: Int, end: Int }

// What some values take: each is `lowest` plus a number of this many bits.
pub data Extent { lowest: u32, bits: Int where 0 <= it <= 32 }

pub fn Span.size(self) -> Int { @end - @start }

pub fn Rows.new(width: Size) -> Rows { Rows { columns: List.filled(width, List<u32>()) } }

pub fn Rows.row(self, number: Int) -> List<u32> { @columns.map(column => column[number]) }

pub fn Rows.clear(edit self) {
  for edit column in @columns { column.clear() }
  @size = 0
}

pub fn Rows.extend(edit self, other: Rows, rows: Span) {
  for number, edit column in @columns { column.extend(other.columns[number][rows.start..rows.end]) }
  @size += rows.size()
}

// Keeps the rows that have these numbers, in this order.
pub fn Rows.pick(edit self, numbers: [u32]) {
  var spare = List<u32>()
  for edit column in @columns {
    spare.grow_to(numbers.size, 0)
    spare.truncate(numbers.size)
    gather(column, numbers, edit spare)
    swap(edit column, edit spare)
  }

  @size = numbers.size
}

// Sorts by the first `key_count` columns. Rows that tie keep their order.
//
// As many columns as fit are squeezed into one number above the row's own, and those numbers are
// sorted. If there are more columns, the last ones go first.
pub fn Rows.sort(edit self, key_count: Size) {
  if @size < 2 or not has_neighbors(self, key_count, after) { return }
  extents = @columns[..key_count].map(column => extent_of(column))
  row_bits = (@size - 1).bit_width()
  var end = key_count
  while end > 0 {
    var start = end, bits = row_bits
    while start > 0 and bits + extents[start - 1].bits <= 64 {
      start -= 1
      bits += extents[start].bits
    }

    @pick(
      if bits <= 32 {
        narrow_order(@columns[start..end], extents[start..end], row_bits)
      } else {
        wide_order(@columns[start..end], extents[start..end], row_bits)
      }
    )

    end = start
  }
}

// Keeps only the first of any neighbors that agree in their first `key_count` columns.
pub fn Rows.drop_repeats(edit self, key_count: Size) {
  if @size < 2 or not has_neighbors(self, key_count, same) { return }
  var orders = List.filled(@size - 1, same), kept = List.filled(@size, u32(0)), count = 1
  compare_neighbors(self, key_count, 0, edit orders)
  for row, order in orders {
    kept[count] = u32(row + 1)
    count += Int(order != same)
  }

  @pick(kept[..count])
}

const before: u32 = 0
const same: u32 = 1
const after: u32 = 2

// Whether any row compares with the next in this way.
simd fn has_neighbors(rows: Rows, key_count: Size, wanted: u32) -> Bool {
  var page = [same; 256]
  for start in 0..rows.size - 1 by page.size {
    edit orders = page[..min(page.size, rows.size - 1 - start)]
    compare_neighbors(rows, key_count, start, edit orders)
    var found = u32(0)
    for order in orders {
      found |= if order == wanted { 1 } else { 0 }
    }

    if found != 0 { return true }
  }

  false
}

// Says how each row from `start` on compares with the next.
inline fn compare_neighbors(rows: Rows, key_count: Size, start: Int, edit orders: [u32]) {
  for edit order in orders { order = same }
  for column in reverse rows.columns[..key_count] {
    (lefts, rights) = (column[start..][..orders.size], column[start + 1..][..orders.size])
    for row, edit order in orders {
      order = if lefts[row] < rights[row] {
        before
      } else if lefts[row] > rights[row] {
        after
      } else {
        order
      }
    }
  }
}

simd fn narrow_order(columns: [List<u32>], extents: [Extent], row_bits: Int) -> List<u32> {
  var items = List.filled_by(columns[0].size, row => u32(row)), shift = row_bits
  for number, column in reverse columns {
    if extents[number].bits == 0 { continue }
    (values, lowest) = (column[..items.size], extents[number].lowest)
    for row, edit item in items { item |= (values[row] - lowest) << shift }
    shift += extents[number].bits
  }

  sort_u32s(edit items)
  mask = u32((1 << row_bits) - 1)
  for edit item in items { item &= mask }
  items
}

simd fn wide_order(columns: [List<u32>], extents: [Extent], row_bits: Int) -> List<u32> {
  var items = List.filled_by(columns[0].size, row => u64(row)), shift = row_bits
  for number, column in reverse columns {
    if extents[number].bits == 0 { continue }
    (values, lowest) = (column[..items.size], extents[number].lowest)

    // Any 32 bits can be moved this far with no check, and that loop is vectorized.
    if 0 <= shift <= 32 {
      for row, edit item in items { item |= u64(values[row] - lowest) << shift }
    } else {
      for row, edit item in items { item |= u64(values[row] - lowest) << shift }
    }

    shift += extents[number].bits
  }

  sort_u64s(edit items)
  mask = u32((1 << row_bits) - 1)
  items.map(item => u32.wrap(item) & mask)
}

pub fn extent_of(values: [u32]) -> Extent {
  if values.is_empty() { return Extent { lowest: 0, bits: 0 } }
  (lowest, highest) = ends_of(values)
  Extent { lowest, bits: (highest - lowest).bit_width() }
}

// Returns the lowest value and the highest.
pub simd fn ends_of(values: [u32]) -> (u32, u32) {
  var lowest = u32.max_value(), highest = u32(0)
  for value in values {
    (lowest, highest) = (min(lowest, value), max(highest, value))
  }

  (lowest, highest)
}

pub simd fn gather(values: [u32], places: [u32], edit out: [u32]) {
  require out.size == places.size

  simd.enable_gathers()
  whole = places.size / 8
  for group in 0..whole {
    var at = [u32(0); 8], found = [u32(0); 8]
    for k in 0..8 { at[k] = places.chunk(group, 8)[k] }
    for k in 0..8 { found[k] = values[Int(at[k])] }
    for k in 0..8 { out.chunk(group, 8)[k] = found[k] }
  }

  for lane in whole * 8..places.size { out[lane] = values[places[lane]] }
}
