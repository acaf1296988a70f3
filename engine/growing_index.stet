// An index on a relation that's still being derived.
//
// The relation grows in every round, and sorting all of it each time would take quadratic time. So
// the index is a few sorted runs, each for a range of rows. The last round's rows are a run by
// themselves, and of the others each is over twice as long as the next.

import ./problem { Problem }
import ./rows { Rows, Span }
import ./sorted_index { SortedIndex }
import ./sorted_table { SortedTable, chunks_of }

// A run is soon replaced, so its directory is kept quick to build.
const buckets_per_row = 4

pub type GrowingIndex {
  // The columns of the rows that it's sorted by.
  places: List<Size>,
  is_keyed: Bool,
  pub readonly runs: List<Run> = [],
}

pub data Run { rows: Span, index: SortedIndex }

pub fn GrowingIndex.new(take places: List<Size>, is_keyed: Bool) -> GrowingIndex {
  GrowingIndex { places, is_keyed }
}

pub fn GrowingIndex.clear(edit self) { @runs.clear() }

// Brings the index up to the end of the last round's rows.
pub fn GrowingIndex.catch_up(edit self, rows: Rows, latest: Span) fails Problem {
  covered = @runs.last()?.rows.end else 0
  if covered == latest.end { return }

  // The rows before the latest that have no run, or else the last run, may absorb some more runs.
  var start = if covered < latest.start { covered } else { @runs.last()?.rows.start else 0 }
  var kept = @runs.count(run => run.rows.end <= start)
  while kept > 0 and @runs[kept - 1].rows.size() <= 2 * (latest.start - start) {
    kept -= 1
    start = @runs[kept].rows.start
  }

  if covered < latest.start or kept < @runs.size - 1 {
    @runs.truncate(kept)
    @add_run(rows, Span { start, end: latest.start })
  }

  if latest.size() > 0 { @add_run(rows, latest) }
}

fn GrowingIndex.add_run(edit self, rows: Rows, range: Span) fails Problem {
  var chunks = chunks_of(rows, range, @places)
  index = if chunks.size == 1 {
    chunks[0].sort(@places.size)
    SortedIndex.of_rows(chunks.remove(0), @is_keyed, buckets_per_row)
  } else {
    SortedIndex(SortedTable.of(@places, chunks), @is_keyed, buckets_per_row)
  }

  @runs.push(Run { rows: range, index })
}
