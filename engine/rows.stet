// Rows of symbols, kept a column at a time so that loops over them are simple.

part proofs/rows

import cpu/simd
import sorted/numbers { sort_u32s, sort_u64s }

// Each column has `size` values.
pub data Rows { columns: List<List<u32>>, size: Size = 0 }

// A range of rows or of values.
pub data Span { start: Int, end: Int }

pub const all_values = Span { start: 0, end: 1 << 32 }

// What some values take: each is `lowest` plus a number of this many bits.
pub data Extent { lowest: u32, bits: Int where 0 <= it <= 32 }

pub fn Span.size(self) -> Int { @end - @start }

pub fn Span.overlap(self, other: Span) -> Span {
  start = max(@start, other.start)
  Span { start, end: max(start, min(@end, other.end)) }
}

pub fn Rows.new(width: Size) -> Rows { Rows { columns: List.filled(width, List<u32>()) } }

pub fn Rows.row(self, number: Int) -> List<u32> { @columns.map(column => column[number]) }

// Whether each column has a value for each row, and no more.
pub fn Rows.is_even(self) -> Bool { @columns.all(column => column.size == @size) }

pub fn Rows.clear(edit self) {
  for edit column in @columns { column.clear() }
  @size = 0
}

pub fn Rows.extend(edit self, other: Rows, rows: Span) {
  for number, edit column in @columns { column.extend(other.columns[number][rows.start..rows.end]) }
  @size += rows.size()
}

// Keeps the rows that have these numbers, in this order.
pub fn Rows.pick(edit self, numbers: [u32]) {
  claim @is_even() and @size == numbers.size and @columns.size == old @columns.size
  claim every at, number in numbers { is_copy(self, at, old self, number, @columns.size) }

  var spare = List<u32>()
  for edit column in @columns {
    spare.grow_to(numbers.size, 0)
    spare.truncate(numbers.size)
    gather(column, numbers, edit spare)
    swap(edit column, edit spare)
  }

  @size = numbers.size
}

// Sorts by the first `key_count` columns. Rows that tie keep their order.
//
// As many columns as fit are squeezed into one number above the row's own, and those numbers are
// sorted. If there are more columns, the last ones go first.
pub fn Rows.sort(edit self, key_count: Size) {
  require @is_even(), @size <= 1 << 32

  // No row is lost or made up. That they're in order is checked when repeats are dropped.
  claim @is_even() and @size == old @size and @columns.size == old @columns.size
  claim has_all(self, old self, @columns.size) and has_all(old self, self, @columns.size)

  if @size < 2 or not has_neighbors(self, key_count, after) { return }
  extents = @columns[..key_count].map(column => extent_of(column))
  row_bits = (@size - 1).bit_width()
  var end = key_count
  while end > 0 {
    invariant @is_even() and @size == old @size and @columns.size == old @columns.size
    invariant has_all(self, old self, @columns.size) and has_all(old self, self, @columns.size)

    var start = end, bits = row_bits
    while start > 0 and bits + extents[start - 1].bits <= 64 {
      invariant 0 <= start <= end and (start < end or bits == row_bits)

      start -= 1
      bits += extents[start].bits
    }

    numbers = if bits <= 32 {
      narrow_order(@columns[start..end], extents[start..end], row_bits)
    } else {
      wide_order(@columns[start..end], extents[start..end], row_bits)
    }

    prove start < end and is_shuffle(numbers, @size)
    spec was = self
    @pick(numbers)
    prove has_all(was, self, @columns.size)
    prove has_all(self, was, @columns.size)
    end = start
  }
}

// Keeps only the first of any neighbors that agree in their first `key_count` columns, which the
// rows have to be sorted by.
pub fn Rows.drop_repeats(edit self, key_count: Size) {
  require @is_even(), key_count <= @columns.size
  claim @is_even() and @columns.size == old @columns.size

  // No key is left twice, none is lost, and no row is made up.
  claim @is_ascending(key_count)
  claim has_all(self, old self, key_count) and has_all(old self, self, @columns.size)

  if @size < 2 or not has_neighbors(self, key_count, same) { return }
  var orders = List.filled(@size - 1, same), kept = List.filled(@size, u32(0)), count = 1
  compare_neighbors(self, key_count, 0, edit orders)
  if orders.has(after) { panic("the rows aren't sorted") }
  for row, order in orders {
    invariant 1 <= count <= row + 1 and kept.size == @size
    invariant every at in 0..count { kept[at] <= row }

    invariant every done in 0..=row {
      any at in 0..count { is_copy(self, kept[at], self, done, key_count) }
    }

    proof same_keys_compare_alike(self, kept[count - 1], row + 1, self, row, row + 1, 0, key_count)
    proof only_copies_are_same(self, row, row + 1, 0, key_count)
    kept[count] = u32(row + 1)
    count += Int(order != same)
  }

  spec was = self
  @pick(kept[..count])
  prove every at in 1..count { compared(self, at - 1, at, 0, key_count) == before } by {
    same_keys_compare_alike(self, at - 1, at, was, kept[at - 1], kept[at], 0, key_count)
  }
}

const before: u32 = 0
const same: u32 = 1
const after: u32 = 2

// Whether any row compares with the next in this way, or in a later one of the three.
simd fn has_neighbors(rows: Rows, key_count: Size, least: u32) -> Bool {
  claim result or every row in 1..rows.size { compared(rows, row - 1, row, 0, key_count) < least }

  var page = [same; 256]
  for start in 0..rows.size - 1 by page.size {
    edit orders = page[..min(page.size, rows.size - 1 - start)]
    compare_neighbors(rows, key_count, start, edit orders)
    var found = u32(0)
    for at, order in orders {
      invariant found != 0 or every done in 0..at { orders[done] < least }

      found |= if order >= least { 1 } else { 0 }
    }

    if found != 0 { return true }
    prove every row in start + 1..start + 1 + orders.size {
      orders[row - start - 1] == compared(rows, row - 1, row, 0, key_count)
    }
  }

  false
}

// Says how each row from `start` on compares with the next.
inline fn compare_neighbors(rows: Rows, key_count: Size, start: Int, edit orders: [u32]) {
  claim every at, order in orders {
    order == compared(rows, start + at, start + at + 1, 0, key_count)
  }

  for edit order in orders { order = same }
  for place, column in reverse rows.columns[..key_count] {
    invariant every at, order in orders {
      order == compared(rows, start + at, start + at + 1, place, key_count)
    }

    (lefts, rights) = (column[start..][..orders.size], column[start + 1..][..orders.size])
    for row, edit order in orders {
      order = if lefts[row] < rights[row] {
        before
      } else if lefts[row] > rights[row] {
        after
      } else {
        order
      }
    }
  }
}

simd fn narrow_order(columns: [List<u32>], extents: [Extent], row_bits: Int) -> List<u32> {
  proved require 0 <= row_bits <= 32 and columns.size > 0 and columns[0].size <= 1 << row_bits
  claim is_shuffle(result, columns[0].size)

  var items = List.filled_by(columns[0].size, row => u32(row)), shift = row_bits
  for number, column in reverse columns {
    invariant every at, it in items { low_part(it, row_bits) == at }

    if extents[number].bits == 0 { continue }
    (values, lowest) = (column[..items.size], extents[number].lowest)
    for row, edit item in items {
      proof keeps_narrow_low_part(item, values[row] -% lowest, shift, row_bits)
      item |= (values[row] - lowest) << shift
    }

    shift += extents[number].bits
  }

  sort_u32s(edit items)
  mask = u32((1 << row_bits) - 1)
  spec sorted = items
  for row, edit item in items {
    invariant every at in 0..row { items[at] == low_part(sorted[at], row_bits) }

    item &= mask
  }

  items
}

simd fn wide_order(columns: [List<u32>], extents: [Extent], row_bits: Int) -> List<u32> {
  proved require 0 <= row_bits <= 32 and columns.size > 0 and columns[0].size <= 1 << row_bits
  claim is_shuffle(result, columns[0].size)

  var items = List.filled_by(columns[0].size, row => u64(row)), shift = row_bits
  for number, column in reverse columns {
    invariant every at, it in items { low_part(it, row_bits) == at }

    if extents[number].bits == 0 { continue }
    (values, lowest) = (column[..items.size], extents[number].lowest)

    // Any 32 bits can be moved this far with no check, and that loop is vectorized.
    if 0 <= shift <= 32 {
      for row, edit item in items {
        proof keeps_wide_low_part(item, values[row] -% lowest, shift, row_bits)
        item |= u64(values[row] - lowest) << shift
      }
    } else {
      for row, edit item in items {
        proof keeps_wide_low_part(item, values[row] -% lowest, shift, row_bits)
        item |= u64(values[row] - lowest) << shift
      }
    }

    shift += extents[number].bits
  }

  sort_u64s(edit items)
  mask = u32((1 << row_bits) - 1)
  prove every it in items { u32.wrap(it) & mask == low_part(it, row_bits) }

  items.map(item => u32.wrap(item) & mask)
}

pub fn extent_of(values: [u32]) -> Extent {
  claim every value in values { result.holds(value) }

  if values.is_empty() { return Extent { lowest: 0, bits: 0 } }
  (lowest, highest) = ends_of(values)
  Extent { lowest, bits: (highest - lowest).bit_width() }
}

// Returns the lowest value and the highest.
pub simd fn ends_of(values: [u32]) -> (u32, u32) {
  claim every value in values { result.0 <= value <= result.1 }
  claim if values.size > 0 { values.has(result.0) and values.has(result.1) }

  var lowest = u32.max_value(), highest = u32(0)
  for at, value in values {
    invariant if at == 0 {
      lowest == u32.max_value() and highest == 0
    } else {
      values.has(lowest) and values.has(highest)
    }

    (lowest, highest) = (min(lowest, value), max(highest, value))
  }

  (lowest, highest)
}

// Lists the places below `count` that pass, for `gather` or `Rows.pick`, and returns how many there
// are.
pub inline fn select(count: Size, passes: fn(Int) -> Bool, edit places: [u32]) -> Size {
  var kept = 0
  for place in 0..count {
    places[kept] = u32(place)
    kept += Int(passes(place))
  }

  kept
}

pub simd fn gather(values: [u32], places: [u32], edit out: [u32]) {
  require out.size == places.size

  claim is_gathered(out, values, places)

  simd.enable_gathers()
  whole = places.size / 8
  for group in 0..whole {
    var at = [u32(0); 8], found = [u32(0); 8]
    for k in 0..8 { at[k] = places.chunk(group, 8)[k] }
    for k in 0..8 { found[k] = values[Int(at[k])] }
    for k in 0..8 { out.chunk(group, 8)[k] = found[k] }
  }

  for lane in whole * 8..places.size { out[lane] = values[places[lane]] }
}

pub spec fn Extent.holds(self, value: u32) -> Bool { 0 <= value - @lowest < 1 << @bits }

pub spec fn Rows.at(self, row: Int, column: Int) -> u32 { @columns.get(column)?.get(row) else 0 }

// Each row's first `width` values.
pub spec fn Rows.keys(self, width: Int) -> [[u32]] {
  range_list(0, @size).map(row => range_list(0, max(width, 0)).map(column => @at(row, column)))
}

// Whether two rows have the same values in their first `width` columns.
pub spec fn is_copy(rows: Rows, row: Int, others: Rows, other: Int, width: Int) -> Bool {
  every column in 0..width { rows.at(row, column) == others.at(other, column) }
}

// Whether each of the wanted rows is among some rows, going by their first `width` columns.
pub spec fn has_all(rows: Rows, wanted: Rows, width: Int) -> Bool {
  every other in 0..wanted.size {
    any row in 0..rows.size { is_copy(rows, row, wanted, other, width) }
  }
}

// Whether each row is before the next, by its first `key_count` columns.
pub spec fn Rows.is_ascending(self, key_count: Int) -> Bool {
  every row in 1..@size { compared(self, row - 1, row, 0, key_count) == before }
}

// How two rows compare, by the columns from `start` up to `end`.
spec fn compared(rows: Rows, left: Int, right: Int, start: Int, end: Int) -> u32 {
  decreases end - start
  claim result <= after

  if start >= end { return same }
  if rows.at(left, start) < rows.at(right, start) { return before }
  if rows.at(left, start) > rows.at(right, start) { return after }
  compared(rows, left, right, start + 1, end)
}

spec fn is_gathered(out: [u32], values: [u32], places: [u32]) -> Bool {
  out.size == places.size
    and every at, place in places { place < values.size and out[at] == values[place] }
}

// Whether these are the numbers below `size`, in any order.
spec fn is_shuffle(numbers: [u32], size: Int) -> Bool {
  numbers.size == size and (every number in numbers { number < size }) and every wanted in 0..size {
    any number in numbers { number == wanted }
  }
}

// The harm, which doesn't mention an order: no two rows have the same key, however far apart.
pub proof fn ascending_rows_differ(rows: Rows, key_count: Int, first: Int, second: Int) {
  require rows.is_ascending(key_count), 0 <= first < second < rows.size
  claim not is_copy(rows, first, rows, second, key_count)

  ascending_rows_are_before(rows, key_count, first, second)
}

// Rows that agree before a column are sorted by it.
pub proof fn column_rises(rows: Rows, key_count: Int, column: Int) {
  require rows.is_ascending(key_count), column == 0 or 0 <= column < key_count
  claim every later in 0..rows.size {
    every row in 0..later {
      if is_copy(rows, row, rows, later, column) { rows.at(row, column) <= rows.at(later, column) }
    }
  }

  prove every later in 0..rows.size {
    every row in 0..later {
      if is_copy(rows, row, rows, later, column) { rows.at(row, column) <= rows.at(later, column) }
    }
  } by {
    ascending_rows_are_before(rows, key_count, row, later)
  }
}
