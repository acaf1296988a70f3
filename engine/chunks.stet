// Cuts many rows into chunks, which is how `SortedTable.of` takes them.

import ./rows { Rows, Span }
import ./sharing { map_numbers }

// How many rows a core makes or deals at once.
pub const chunk_size = 1 << 15

// Returns what `make` gives for each piece of a range of rows.
pub inline fn map_chunks(range: Span, make: pure fn(Span) -> Rows) -> List<Rows> {
  map_numbers(range.size().ceil_div(chunk_size), range.size(), number => {
    start = range.start + number * chunk_size
    make(Span { start, end: min(start + chunk_size, range.end) })
  })
}

// Copies some columns of a range of rows.
pub fn chunks_of(rows: Rows, range: Span, columns: [Size]) -> List<Rows> {
  map_chunks(range, span => Rows {
    size: span.size(),
    columns: columns.map(column => copy rows.columns[column][span.start..span.end]),
  })
}
