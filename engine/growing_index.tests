import ./picks { rows_of }

// Each row's first value is its number.
fn numbered_rows(size: Size) -> Rows {
  rows_of(List.filled_by(size, n => [u32(n), u32(n * 7 % 100)].list()), 2)
}

fn numbers_in(runs: [Run]) -> List<u32> { runs.flat_map(run => run.index.columns[1]).sorted() }

data Round { added: Int where 0 <= it < 20, is_needed: Bool }

test "the runs have each earlier row and each latest one, apart, and no later row" (
  rounds: List<Round>,
) {
  rows = numbered_rows(rounds.sum(round => Int(round.added)) + 5)
  var index = GrowingIndex([1, 0], true), latest = Span { start: 0, end: 0 }
  for round in rounds {
    latest = Span { start: latest.end, end: latest.end + round.added }
    if not round.is_needed { continue }
    index.catch_up(rows, latest)
    index.catch_up(rows, latest)
    earlier = index.runs.filter(run => run.rows.end <= latest.start)
    expect numbers_in(earlier) == rows.columns[0][..latest.start]
    expect numbers_in(index.runs) == rows.columns[0][..latest.end]
  }
}

test "an index that grows a row at a time keeps few runs" {
  rows = numbered_rows(1000)
  var index = GrowingIndex([1, 0], true)
  for n in 0..1000 {
    index.catch_up(rows, Span { start: n, end: n + 1 })
    expect index.runs.size <= 10
  }

  expect numbers_in(index.runs) == rows.columns[0]
}

test "a run may be of many chunks" {
  rows = numbered_rows(40_000)
  var index = GrowingIndex([1, 0], true)
  index.catch_up(rows, Span { start: 0, end: rows.size })
  expect index.runs[0].index.columns[1][..400] == List.filled_by(400, n => u32(100 * n))
}
