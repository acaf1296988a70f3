// A table's rows, sorted by some of their columns, so that those with one key lie together.
//
// A table grows in every round, and sorting all of it each time would take quadratic time. So an
// index is a few sorted runs, each for a range of rows, and each over twice as long as the next.

import ./table { Table }

pub type Index {
  arity: Size,
  // The columns that make up the key.
  columns: List<Size>,
  // Each entry is a row's values and then its number, so a loop never has to visit the table. A run
  // has the same range of entries as of rows, and rows with equal keys stay in order.
  pub readonly entries: List<u32> = [],
  runs: List<Run> = [],
}

// A range of rows or of entries.
pub data Span { start: Int, end: Int }

// A run's directory replaces most of a binary search by one lookup. An entry is in bucket
// `(value - lowest) >> shift`, by the first value of its key, and `starts` says where each begins.
type Run { rows: Span, lowest: Int, shift: Int where 0 <= it <= 32, starts: List<u32> }

pub fn Index.new(arity: Size, take columns: List<Size>) -> Index {
  require columns.size > 0, columns.all(column => column < arity)

  Index { arity, columns }
}

pub fn Index.run_count(self) -> Size { @runs.size }

// Adds the table's rows below `end` that aren't here yet.
pub fn Index.extend_to(edit self, table: Table, end: Int) {
  var start = @row_count()
  if start >= end { return }
  while @runs.last() is some(last) and last.rows.end - last.rows.start <= 2 * (end - start) {
    start = last.rows.start
    _ = @runs.pop()
  }

  @add_run(table, Span { start, end })
}

// Puts all of a table that has stopped growing in one run, which is the quickest to search.
pub fn Index.complete(edit self, table: Table) {
  if @runs.size <= 1 and @row_count() == table.size { return }
  @runs.clear()
  @add_run(table, Span { start: 0, end: table.size })
}

// Returns the entries of one run that have a key, which is given as a function of its positions.
pub inline fn Index.matches(self, run_number: Int, key: fn(Int) -> u32) -> Span {
  run = @runs[run_number]
  offset = Int(key(0)) - run.lowest
  bucket = offset >> run.shift
  if offset < 0 or bucket >= run.starts.size - 1 { return Span { start: 0, end: 0 } }

  var span = Span { start: run.starts[bucket], end: run.starts[bucket + 1] }

  // With no shift, a bucket has only one first value.
  for position in Int(run.shift == 0)..@columns.size {
    value = Int(key(position))
    span.start = @first_at_least(span, @columns[position], value)
    span.end = @first_at_least(span, @columns[position], value + 1)
  }

  span
}

pub fn Index.entry(self, at: Int) -> [u32] { @entries.chunk(at, @arity + 1) }

pub fn Index.row_at(self, at: Int) -> Int { @entries[at * (@arity + 1) + @arity] }

fn Index.row_count(self) -> Int { @runs.last()?.rows.end else 0 }

inline fn Index.first_at_least(self, span: Span, column: Size, value: Int) -> Int {
  var low = span.start, high = span.end
  while low < high {
    middle = (low + high) / 2
    if @entries[middle * (@arity + 1) + column] < value { low = middle + 1 } else { high = middle }
  }

  low
}

// Sorts a range of rows into a run, in place of any entries that they had.
fn Index.add_run(edit self, table: Table, rows: Span) {
  var order = List.filled_by(rows.end - rows.start, n => u32(rows.start + n))
  for column in reverse @columns { order.sort_by_int(row => table.row(row)[column]) }

  @entries.truncate(rows.start * (@arity + 1))
  for row in order {
    @entries.extend(table.row(row))
    @entries.push(row)
  }

  @runs.push(@directory(rows))
}

fn Index.directory(self, rows: Span) -> Run {
  column = @columns[0]
  lowest = Int(@entry(rows.start)[column])
  range = Int(@entry(rows.end - 1)[column]) - lowest
  var shift = 0
  while range >> shift >= 4 * (rows.end - rows.start) { shift += 1 }

  var starts = List<u32>()
  for at in rows.start..rows.end {
    starts.grow_to(((Int(@entry(at)[column]) - lowest) >> shift) + 1, u32(at))
  }

  starts.push(u32(rows.end))
  Run { rows, lowest, shift, starts }
}
