// An index on a relation that's still being derived.
//
// The relation grows in every round, and sorting all of it each time would take quadratic time. So
// the index is a few sorted runs, each for a range of rows. The last round's rows are a run by
// themselves, and of the others each is over twice as long as the next.

import ./chunks { chunks_of }
import ./problem { Problem }
import ./rows { Rows, Span }
import ./sorted_index { SortedIndex }
import ./sorted_table { SortedTable }

// A run is soon replaced, so its directory is kept quick to build.
const buckets_per_row = 4

pub type GrowingIndex {
  // The columns of the rows that it's sorted by.
  places: List<Size>,
  is_keyed: Bool,
  pub readonly runs: List<Run> = [],
}
  // The runs follow one another from the first row, so no row is in two.
  claim every at, run in @runs {
    run.rows.start == end_of(@runs[..at]) and run.rows.start < run.rows.end
  }

pub data Run { rows: Span, index: SortedIndex }

pub fn GrowingIndex.new(take places: List<Size>, is_keyed: Bool) -> GrowingIndex {
  GrowingIndex { places, is_keyed }
}

pub fn GrowingIndex.clear(edit self) { @runs.clear() }

// Brings the index up to the end of the last round's rows.
pub fn GrowingIndex.catch_up(edit self, rows: Rows, latest: Span) fails Problem {
  require 0 <= latest.start <= latest.end
  require (@runs.last()?.rows.end else 0) <= latest.start or @runs.last()?.rows == latest
  claim if succeeds { @is_up_to(latest) }

  covered = @runs.last()?.rows.end else 0
  if covered == latest.end { return }

  // The rows before the latest that have no run, or else the last run, may absorb some more runs.
  var kept = if covered < latest.start { @runs.size } else { max(@runs.size - 1, 0) }
  var start = @runs.get(kept)?.rows.start else covered
  while kept > 0 and @runs[kept - 1].rows.size() <= 2 * (latest.start - start) {
    // The new run will begin where those that are kept end.
    invariant 0 <= kept <= @runs.size and start == end_of(@runs[..kept])

    kept -= 1
    start = @runs[kept].rows.start
  }

  if covered < latest.start or kept < @runs.size - 1 {
    @runs.truncate(kept)
    @add_run(rows, Span { start, end: latest.start })
  }

  if latest.size() > 0 { @add_run(rows, latest) }
}

fn GrowingIndex.add_run(edit self, rows: Rows, range: Span) fails Problem {
  proved require range.start == end_of(@runs) and range.start < range.end
  claim if succeeds { @runs.size > 0 and @runs[@runs.size - 1].rows == range }

  var chunks = chunks_of(rows, range, @places)
  index = if chunks.size == 1 {
    chunks[0].sort(@places.size)
    SortedIndex.of_rows(chunks.remove(0), @is_keyed, buckets_per_row)
  } else {
    SortedIndex(SortedTable.of(@places, chunks), @is_keyed, buckets_per_row)
  }

  @runs.push(Run { rows: range, index })
}

// Whether the runs end with the last round's rows, which are in a run by themselves.
pub spec fn GrowingIndex.is_up_to(self, latest: Span) -> Bool {
  end_of(@runs) == latest.end and (latest.start == latest.end or @runs.last()?.rows == latest)
}

spec fn end_of(runs: [Run]) -> Int { runs.last()?.rows.end else 0 }

// No run has rows from both before the last round and in it, and each row until its end has a run.
pub proof fn runs_keep_rounds_apart(index: GrowingIndex, latest: Span) {
  require index.is_up_to(latest)
  claim every run in index.runs { run.rows.end <= latest.start or run.rows == latest }
  claim every row in 0..latest.end {
    any run in index.runs { run.rows.start <= row < run.rows.end }
  }

  claim every later, run in index.runs {
    every at in 0..later { index.runs[at].rows.end <= run.rows.start }
  }
}
