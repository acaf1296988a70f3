// The facts of a relation that's being derived, in the order that they were found.
//
// Rows are never moved, so the facts that one round found are just a range of them.

import ./problem { Problem }
import ./row_set { RowSet }
import ./rows { Rows, Span, gather }
import ./sorted_table { max_rows }

pub type GrowingTable {
  arity: Size,
  // Each has its values, its origin and its witnesses.
  pub readonly rows: Rows,
  pub readonly latest: Span = Span { start: 0, end: 0 },
  // If not, repeats are left for sorting to drop.
  checks_repeats: Bool,
  seen: RowSet = RowSet(),
}

// Rows that may be new. The lists that `values` and `witnesses` pick have at least `count` items.
pub data Candidates {
  lists: [List<u32>],
  count: Size,
  values: [Size],
  origin: u32,
  witnesses: [Size],
}

pub fn GrowingTable.new(arity: Size, witness_count: Size, checks_repeats: Bool) -> GrowingTable {
  GrowingTable { arity, rows: Rows(arity + 1 + witness_count), checks_repeats }
}

// Makes the rows that were added since the last call the latest.
pub fn GrowingTable.end_round(edit self) { @latest = Span { start: @latest.end, end: @rows.size } }

// Gives the rows to `finish`, and then empties the table for another use of about the same size.
pub inline fn GrowingTable.drain<T: Owned, E>(edit self, finish: fn(edit Rows) -> T fails E) -> T
    fails E {
  if @checks_repeats { @seen.clear(@rows, @arity) }
  result = finish(edit @rows)
  @rows.clear()
  @latest = Span { start: 0, end: 0 }
  result
}

// Adds each candidate whose values aren't here yet.
pub fn GrowingTable.insert(edit self, new: Candidates, limit: Size = max_rows) fails Problem {
  if @rows.size + new.count > limit { fail :too_large }
  count = if @checks_repeats { @seen.claim(new, @rows) } else { new.count }
  for place, edit column in @rows.columns {
    list = new.list_for(place) else {
      column.grow_by(count, new.origin)
      continue
    }

    values = new.lists[list][..new.count]
    if count == new.count {
      column.extend(values)
    } else {
      column.grow_by(count, 0)
      gather(values, @seen.fresh[..count], edit column[@rows.size..])
    }
  }

  @rows.size += count
}

// Returns the list that fills a column, or none if the origin does. A witness that the rule doesn't
// have repeats a value, since a close one packs best.
inline fn Candidates.list_for(self, place: Int) -> Size? {
  if place <= @values.size { return try @values.get(place) }
  @witnesses.get(place - @values.size - 1) else try @values.last()
}
