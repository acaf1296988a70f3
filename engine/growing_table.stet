// The facts of a relation that's being derived, in the order that they were found.
//
// Rows are never moved, so the facts that one round found are just a range of them.

import ./keys { are_distinct, fresh_keys_are_enough, includes, with_fresh }
import ./origin { Origin, part_at, row_width }
import ./problem { Problem }
import ./row_set { RowSet }
import ./rows { Rows, Span, gather }
import ./sorted_table { max_rows }

pub type GrowingTable {
  arity: Size,
  // They're laid out as origin.stet says.
  pub readonly rows: Rows,
  pub readonly latest: Span = Span { start: 0, end: 0 },
  // If not, repeats are left for sorting to drop.
  checks_repeats: Bool,
  seen: RowSet,
}
  claim @rows.is_even()
  claim if @checks_repeats { @seen.holds(@rows.keys(@arity), @arity) }

  // No fact is in two rows, so none is new in two rounds.
  claim if @checks_repeats { are_distinct(@rows.keys(@arity)) }

// Rows that may be new. The lists that `values` and `witnesses` pick have at least `count` items.
pub data Candidates {
  lists: [List<u32>],
  count: Size,
  values: [Size],
  origin: Origin,
  witnesses: [Size],
}

pub fn GrowingTable.new(arity: Size, witness_count: Size, checks_repeats: Bool) -> GrowingTable {
  rows = Rows(row_width(arity, witness_count))
  GrowingTable { arity, rows, checks_repeats, seen: RowSet(arity) }
}

// Makes the rows that were added since the last call the latest.
pub fn GrowingTable.end_round(edit self) { @latest = Span { start: @latest.end, end: @rows.size } }

// Gives the rows to `finish`, and then empties the table for another use of about the same size.
pub inline fn GrowingTable.drain<T: Owned, E>(edit self, finish: fn(edit Rows) -> T fails E) -> T
    fails E {
  if @checks_repeats { @seen.clear(@rows, @arity) }
  @latest = Span { start: 0, end: 0 }
  result = finish(edit @rows) catch problem {
    @rows.clear()
    fail problem
  }

  @rows.clear()
  result
}

// Adds each candidate whose values aren't here yet.
pub fn GrowingTable.insert(edit self, new: Candidates, limit: Size = max_rows) fails Problem {
  require new.values.size == @arity, @arity < @rows.columns.size, limit <= max_rows
  spec known = old @rows.keys(@arity)

  // No fact is dropped as a repeat unless it is one, and none is made up or moved.
  claim if succeeds { includes(@rows.keys(@arity), new.keys()) }
  claim includes(known + new.keys(), @rows.keys(@arity)) and known.is_prefix_of(@rows.keys(@arity))

  if @rows.size + new.count > limit { fail :too_large }
  count = if @checks_repeats { @seen.claim(new, @rows) } else { new.count }
  spec fresh = if @checks_repeats {
    @seen.fresh[..count]
  } else {
    range_list(0, count).map(lane => u32(lane))
  }

  append(edit @rows, new, count, @seen.fresh, proof_only(fresh))
  proof if @checks_repeats { fresh_keys_are_enough(fresh, new.keys(), known) }
}

// Adds all the candidates if there are `count` of them, and otherwise the first that `fresh` lists.
inline fn append(
  edit rows: Rows,
  new: Candidates,
  count: Size,
  fresh: [u32],
  lanes: ProofOnly<List<u32>>,
) {
  proved require rows.is_even() and new.values.size < rows.columns.size and lanes.size == count
  proved require every at, lane in lanes {
    lane < new.count and if count == new.count { lane == at } else { fresh.get(at) == lane }
  }

  claim rows.is_even()
  claim rows.keys(new.values.size)
    == with_fresh((old rows).keys(new.values.size), new.keys(), lanes)

  for place, edit column in rows.columns {
    invariant every done in 0..place {
      rows.columns[done].size == rows.size + count
        and (old rows).columns[done].is_prefix_of(rows.columns[done])
    }

    invariant every done in 0..min(place, new.values.size) {
      every at, lane in lanes { rows.columns[done][rows.size + at] == new.value(lane, done) }
    }

    list = new.list_for(place) else {
      column.grow_by(count, new.origin.code)
      continue
    }

    values = new.lists[list][..new.count]
    if count == new.count {
      column.extend(values)
    } else {
      column.grow_by(count, 0)
      gather(values, fresh[..count], edit column[rows.size..])
    }
  }

  rows.size += count
  spec width = new.values.size
  prove every row in 0..old rows.size { rows.keys(width)[row] == (old rows).keys(width)[row] }
}

// Returns the list that fills a column, or none if the origin does. A witness that the rule doesn't
// have repeats a value, since a close one packs best.
inline fn Candidates.list_for(self, place: Int) -> Size? {
  match part_at(place, @values.size) {
    :value(at) => @values[at]
    :origin => none
    :witness(at) => @witnesses.get(at) else try @values.last()
  }
}

pub spec fn Candidates.value(self, lane: Int, place: Int) -> u32 {
  @lists.get(@values.get(place) else -1)?.get(lane) else 0
}

pub spec fn Candidates.keys(self) -> [[u32]] {
  range_list(0, @count).map(lane => range_list(0, @values.size).map(place => @value(lane, place)))
}
