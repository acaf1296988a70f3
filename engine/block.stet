// Some sorted rows, packed. Since they're neighbors, each column's values are usually close.

part proofs/block

import ./directory { Buckets, Shift, is_rising }
import ./packed { Packed, Rising }
import ./rows { Rows, Span, column_rises }

// The first column keeps only the low bits that a value's bucket doesn't give.
pub type Block {
  pub readonly size: Size,
  pub readonly highest: u32,
  buckets: Buckets,
  starts: Rising,
  columns: List<Packed>,
  // The rows that it was made from, which every way of reading it has to give back.
  pub readonly rows: ProofOnly<Rows>,
  pub readonly key_count: Size,
}
  claim @size == @rows.size and @size > 0 and @rows.is_ascending(@key_count)
  claim every row in 0..@size { @buckets.lowest <= @rows.at(row, 0) <= @highest }
  claim @buckets.count == ((@highest - @buckets.lowest) >> @buckets.shift) + 1
  claim @columns.size == @rows.columns.size and @columns.size > 0
  claim every column in 1..@columns.size {
    every row in 0..@size { @columns[column].at(row) == @rows.at(row, column) }
  }
  claim every row in 0..@size { @columns[0].at(row) == low_part(@buckets, @rows.at(row, 0)) }
  claim every bucket in 0..=@buckets.count {
    0 <= @starts.at(bucket) <= @size and every row in 0..@size {
      (row < @starts.at(bucket)) == (high_part(@buckets, @rows.at(row, 0)) < bucket)
    }
  }

// The rows have to be sorted by their first `key_count` columns, with no key twice.
pub fn Block.new(rows: Rows, key_count: Size) -> Block {
  require rows.size > 0, rows.is_even()
  proved require rows.is_ascending(key_count)
  claim identical(result.rows, rows) and result.key_count == key_count

  leading = rows.columns[0][..]
  prove is_rising(leading)
  highest = leading[rows.size - 1]
  buckets = Buckets(leading[0], highest, 2 * rows.size)
  var starts = List.filled(buckets.count + 1, u32(0))
  buckets.find_starts(leading, 0, 0, edit starts)

  columns = List.filled_by(rows.columns.size, number => {
    if number > 0 { return Packed(rows.columns[number]) }
    low_column(leading, buckets)
  })

  Block {
    size: rows.size,
    highest,
    buckets,
    starts: Rising(starts),
    columns,
    rows: proof_only(rows),
    key_count,
  }
}

fn low_column(values: [u32], buckets: Buckets) -> Packed {
  claim every row, value in values { result.at(row) == low_part(buckets, value) }

  if buckets.shift == 0 { return Packed([0]) }
  Packed(values.map(value => u32(low_bits(buckets, value))))
}

pub fn Block.lowest(self) -> u32 { @buckets.lowest }

// Returns the rows whose first columns have these values.
pub fn Block.rows_with(self, key: [u32]) -> Span {
  claim if key.size <= @key_count {
    every row in 0..@size { (result.start <= row < result.end) == @begins_with(row, key) }
  }

  @rows_by(key.size, place => key[place])
}

// Returns the row that has a key, given that no two rows have the same.
pub inline fn Block.find(self, key_size: Size, key: fn(Int) -> u32) -> Int? {
  claim if 0 < key_size <= @key_count and result is some(row) {
    0 <= row < @size and every place in 0..key_size { @rows.at(row, place) == key(place) }
  }

  claim if 0 < key_size <= @key_count and result is none {
    every row in 0..@size {
      any place in 0..key_size { @rows.at(row, place) != key(place) }
    }
  }

  last = key_size - 1
  rows = @rows_by(max(last, 1), key)
  if last == 0 {
    return if rows.size() > 0 { rows.start } else { none }
  }

  proof next_column_rises(self, rows, last)
  row = @columns[last].first_at_least(rows, key(last))
  if row < rows.end and @columns[last].get(row) == key(last) { row } else { none }
}

inline fn Block.rows_by(self, key_size: Size, key: fn(Int) -> u32) -> Span {
  require key_size > 0
  claim if key_size <= @key_count {
    0 <= result.start <= result.end <= @size and every row in 0..@size {
      (result.start <= row < result.end)
        == every place in 0..key_size { @rows.at(row, place) == key(place) }
    }
  }

  if not (@lowest() <= key(0) <= @highest) { return Span { start: 0, end: 0 } }
  var rows = @rows_starting(key(0))
  for place in 1..key_size {
    invariant if key_size <= @key_count {
      0 <= rows.start <= rows.end <= @size and every row in 0..@size {
        (rows.start <= row < rows.end)
          == every done in 0..place { @rows.at(row, done) == key(done) }
      }
    }

    proof next_column_rises(self, rows, place)
    rows = narrowed(@columns[place], rows, key(place))
  }

  rows
}

inline fn Block.rows_starting(self, value: u32) -> Span {
  proved require @lowest() <= value <= @highest
  claim 0 <= result.start <= result.end <= @size
  claim every row in 0..@size {
    (result.start <= row < result.end) == (@rows.at(row, 0) == value)
  }

  proof parts_keep_order(self, value)
  rows = @bucket(@buckets.number(value))
  prove every row in 0..@size {
    (rows.start <= row < rows.end) == (@bucket_at(row) == high_part(@buckets, value))
  }

  prove rows.start <= rows.end and is_rising_in(@columns[0], rows)
  if @buckets.shift == 0 { rows } else { narrowed(@columns[0], rows, low_bits(@buckets, value)) }
}

// Starts to fetch the first rows that have this first value from memory.
pub fn Block.prefetch(self, value: u32) {
  if not (@lowest() <= value <= @highest) { return }
  row = @starts.get(@buckets.number(value))
  for column in @columns { column.prefetch(row) }
}

// Returns how many rows have a first value below this one.
pub fn Block.count_below(self, value: Int) -> Int {
  claim 0 <= result <= @size
    and every row in 0..@size { (row < result) == (@rows.at(row, 0) < value) }

  if value <= @lowest() { return 0 }
  if value > @highest { return @size }
  proof parts_keep_order(self, value)
  @columns[0].first_at_least(@bucket(@buckets.number(value)), low_bits(@buckets, value))
}

pub inline fn Block.value(self, row: Int, column: Size) -> u32 {
  claim if 0 <= row < @size { result == @rows.at(row, column) }

  if column > 0 { @columns[column].get(row) } else { @first_value(row) }
}

// Fills `out` with a column's values from the row `start` on.
pub fn Block.read(self, column: Size, start: Size, edit out: [u32]) {
  require start + out.size <= @size
  claim every at, value in out { value == @rows.at(start + at, column) }

  if column > 0 { return @columns[column].read(start, edit out) }
  if out.is_empty() { return }

  // Each bucket's number is written where it starts, and then carried down over its rows.
  proof parts_keep_order(self, @lowest())
  first = @bucket_of(start)
  var starts = List.filled(@bucket_of(start + out.size - 1) - first, u32(0))
  @starts.read(first + 1, edit starts)
  out.fill(0)
  for number, at in starts {
    invariant every row, mark in out {
      mark <= @bucket_at(start + row) - first
        and (row == 0
          or @bucket_at(start + row) == @bucket_at(start + row - 1)
          or @bucket_at(start + row) - first > number
          or mark == @bucket_at(start + row) - first)
    }

    out[at - start] = u32(number + 1)
  }

  spec marks = out
  var number = u32(0)
  for row, edit value in out {
    invariant number == if row == 0 { 0 } else { @bucket_at(start + row - 1) - first }
    invariant every at in 0..out.size {
      out[at] == if at < row { @bucket_at(start + at) - first } else { marks[at] }
    }

    number = max(number, value)
    value = number
  }

  var lows = List.filled(if @buckets.shift > 0 { out.size } else { 0 }, u32(0))
  @columns[0].read(start, edit lows)
  join_bits(u32(@lowest() + (first << @buckets.shift)), @buckets.shift, lows, edit out)
}

pub fn Block.column(self, column: Size) -> List<u32> {
  var values = List.filled(@size, u32(0))
  @read(column, 0, edit values)
  values
}

// Returns the rows that have these numbers, with all of their columns.
pub fn Block.picked(self, numbers: [u32]) -> Rows {
  var rows = Rows { size: @size, columns: List.filled_by(@columns.size, column => @column(column)) }
  rows.pick(numbers)
  rows
}

simd fn join_bits(base: u32, shift: Shift, lows: [u32], edit numbers: [u32]) {
  claim every at, value in numbers {
    value == base + ((old numbers)[at] << shift) + (lows.get(at) else 0)
  }

  for edit value in numbers { value = base + (value << shift) }
  for at, edit value in numbers[..lows.size] { value += lows[at] }
}

fn Block.first_value(self, row: Int) -> u32 {
  claim if 0 <= row < @size { result == @rows.at(row, 0) }

  u32(@lowest() + (@bucket_of(row) << @buckets.shift) + @columns[0].get(row))
}

fn Block.bucket_of(self, row: Int) -> Int {
  claim if 0 <= row < @size { result == high_part(@buckets, @rows.at(row, 0)) }

  @starts.first_at_least(Span { start: 1, end: @buckets.count }, row + 1) - 1
}

inline fn Block.bucket(self, number: Int) -> Span {
  Span { start: @starts.get(number), end: @starts.get(number + 1) }
}

inline fn low_bits(buckets: Buckets, value: Int) -> Int {
  (value - buckets.lowest) & ((1 << buckets.shift) - 1)
}

inline fn narrowed(column: Packed, rows: Span, value: Int) -> Span {
  claim if rows.start <= rows.end and is_rising_in(column, rows) {
    rows.start <= result.start <= result.end <= rows.end and every row in rows.start..rows.end {
      (result.start <= row < result.end) == (column.at(row) == value)
    }
  }

  start = column.first_at_least(rows, value)
  Span { start, end: column.first_at_least(Span { start, end: rows.end }, value + 1) }
}

spec fn high_part(buckets: Buckets, value: Int) -> Int { (value - buckets.lowest) >> buckets.shift }

spec fn low_part(buckets: Buckets, value: Int) -> Int {
  (value - buckets.lowest) & ((1 << buckets.shift) - 1)
}

spec fn Block.bucket_at(self, row: Int) -> Int { high_part(@buckets, @rows.at(row, 0)) }

pub spec fn Block.begins_with(self, row: Int, key: [u32]) -> Bool {
  every place, value in key { @rows.at(row, place) == value }
}

spec fn is_rising_in(column: Packed, rows: Span) -> Bool {
  every later in rows.start..rows.end {
    every row in rows.start..later { column.at(row) <= column.at(later) }
  }
}
