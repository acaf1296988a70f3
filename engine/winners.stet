// Finds the winners among a choice's candidates, once they're complete or else in each round.
//
// A complete table of them may be far larger than the facts that it came from, so it's never
// unpacked as a whole. It's sifted by entries, each of which is just a candidate's group and value.

import ./block { Block }
import ./chunks { map_chunks }
import ./contest { Contest }
import ./hashing { mix }
import ./numerals { Numerals }
import ./orders { place_in, plain_order }
import ./pace { Pace }
import ./problem { Problem }
import ./rows { Rows, Span, select }
import ./sampling { sampled_fanout }
import ./sharing { map_numbers }
import ./sorted_index { SortedIndex }
import ./sorted_table { SortedTable }

// Each share remembers every group that it meets, so there are only a few.
const share_count = 8

// The entries of small groups are sorted in up to this many passes over the table.
const pass_limit = 4

const buckets_per_row = 4

// What's needed to sift one table. `places` says where its rows have the columns of their entries.
data Sieve { contest: read Contest, places: List<Size>, numerals: read Numerals, pace: Pace }

// Returns the winners among the rows that a round found, whose columns are in `order`. No later
// round can beat them, for the reason that `rivals_of` in strata.stet gives.
pub fn winners_of_round(
  stored: Rows,
  latest: Span,
  order: [Size],
  contest: Contest,
  numerals: Numerals,
) -> Rows {
  columns = List.filled_by(order.size, column => {
    copy stored.columns[place_in(order, column)][latest.start..latest.end]
  })

  var rows = Rows { size: latest.size(), columns }
  rows.sort(contest.listed.size)
  rows.pick(contest.winners(rows, numerals))
  Rows { size: rows.size, columns: order.map(column => rows.columns[column].take()) }
}

// Returns the rows of a complete table that win, with their origins and witnesses.
pub fn winners_in(
  take table: SortedTable,
  contest: Contest,
  numerals: Numerals,
  pace: Pace,
) -> SortedTable fails Problem {
  ranked = if contest.way is :as_numbers
      and table.size() >= pace.rows_worth_ranking * numerals.symbols.size() {
    some(Numerals.ranking_all(numerals.symbols))
  } else {
    none
  }

  // Entries are sorted and sought by their first column, so that's the one with the most values.
  group = plain_order(contest.listed.size)
  columns = group.sorted_by(column => sampled_fanout(table, [column])) + [contest.listed.size]
  places = columns.map(column => table.place_of(column))
  sieve = Sieve { contest, places, numerals: ranked else numerals, pace }

  // A table that's sorted by one listed column has the others next, so a block has whole groups.
  if table.order[0] < contest.listed.size { return sieve.within_blocks(table) }
  if group.size > 0 and sampled_fanout(table, group) < pace.large_group {
    sieve.among_small_groups(table)
  } else {
    sieve.among_large_groups(table)
  }
}

fn Sieve.within_blocks(self, take table: SortedTable) -> SortedTable fails Problem {
  table.filtered((block, _) => @contest.winners(entries_in(block, @places), @numerals))
}

fn entries_in(block: Block, places: [Size]) -> Rows {
  Rows { size: block.size, columns: places.map(place => block.column(place)) }
}

// Finds each group's best entries, and then looks each row up among those.
fn Sieve.among_large_groups(self, take table: SortedTable) -> SortedTable fails Problem {
  step = max(table.blocks.size.ceil_div(share_count), 1)
  leaders = map_numbers(table.blocks.size.ceil_div(step), table.size(), share => {
    @leaders_in(table.blocks[share * step..].first_items(step))
  })

  best = SortedIndex(@best_of(leaders), true, buckets_per_row)
  table.filtered((block, _) => {
    (starts, ends) = found_in(best, entries_in(block, @places), @places.size)
    rows_where(block.size, row => starts[row] < ends[row])
  })
}

// Returns the entries that win, given each share's leaders.
fn Sieve.best_of(self, take leaders: List<Rows>) -> SortedTable fails Problem {
  places = plain_order(@places.size)
  if @contest.listed.size > 0 {
    return Sieve { ..self, places }.within_blocks(SortedTable.of(places, leaders))
  }

  // With nothing listed there's one group, which a table would divide among its blocks by value.
  var all = Rows(places.size)
  for rows in leaders { all.extend(rows, Span { start: 0, end: rows.size }) }
  all.pick(@contest.winners(all, @numerals))
  SortedTable.of(places, [all])
}

// Returns the entries in some blocks that are best there, and some that aren't.
fn Sieve.leaders_in(self, blocks: [Block]) -> Rows {
  var leaders = Rows(@places.size), limit = copy @pace.leader_limit
  var known: SortedIndex? = none

  // Values often rise with the rows. Out of order, few blocks have a group's best so far.
  for number in scrambled(blocks.size) {
    if leaders.size > limit {
      @thin_out(edit leaders)
      leaders.sort(leaders.columns.size)
      leaders.drop_repeats(leaders.columns.size)
      limit = max(limit, 4 * leaders.size)
      if leaders.size > 0 { known = SortedIndex.of_rows(leaders, true, buckets_per_row) }
    }

    var entries = entries_in(blocks[number], @places)
    @thin_out(edit entries)
    if known is some(index) { @drop_outdone(edit entries, index) }
    leaders.extend(entries, Span { start: 0, end: entries.size })
  }

  leaders
}

fn scrambled(count: Size) -> List<Int> {
  List.filled_by(count, number => number).sorted_by(number => mix(0, u64(number)))
}

// Drops each entry that its group's first in an index equals or beats.
fn Sieve.drop_outdone(self, edit entries: Rows, known: SortedIndex) {
  (starts, ends) = found_in(known, entries, @contest.listed.size)
  (values, leading) =
    (entries.columns[@contest.listed.size][..], known.columns[@contest.listed.size][..])
  kept = rows_where(entries.size, row => {
    if starts[row] == ends[row] { return true }
    leader = leading[starts[row]]
    values[row] != leader and not @contest.loses(values[row], leader, @numerals)
  })

  entries.pick(kept)
}

// Returns where each entry's first `width` columns start and end in an index.
fn found_in(index: SortedIndex, entries: Rows, width: Size) -> (List<u32>, List<u32>) {
  var starts = List.filled(entries.size, u32(0)), ends = copy starts
  index.seek(width, place => entries.columns[place][..], edit starts, edit ends)
  (starts, ends)
}

// Drops each entry that repeats the one before, or that another of them beats.
fn Sieve.thin_out(self, edit entries: Rows) {
  changes = changes_in(entries, entries.columns.size)
  if changes.has(0) {
    entries.pick(rows_where(entries.size, row => changes[row] != 0))
  }

  entries.sort(@contest.listed.size)
  if changes_in(entries, @contest.listed.size).has(0) {
    entries.pick(@contest.winners(entries, @numerals))
  }
}

// Returns 0 for just the rows that agree with the one before in their first `width` columns.
fn changes_in(rows: Rows, width: Size) -> List<u32> {
  var changes = List.filled(rows.size, u32(0))
  changes[0] = 1
  for column in rows.columns[..width] {
    (earlier, later) = (column[..rows.size - 1], column[1..rows.size])
    for row, edit change in changes[1..] { change |= earlier[row] ^ later[row] }
  }

  changes
}

// A core would seldom meet a group twice. So all the entries are sorted, with their rows' numbers,
// a few groups at a time.
fn Sieve.among_small_groups(self, take table: SortedTable) -> SortedTable fails Problem {
  entry_places = plain_order(@places.size)
  passes = min(table.size().ceil_div(share_count * @pace.leader_limit), pass_limit)
  var wins = List.filled(table.size(), false)
  for pass in 0..passes {
    sorted = SortedTable.of(
      plain_order(@places.size + 1),
      @numbered_entries(table, u32(pass), u32(passes)),
    )
    winners = map_numbers(sorted.blocks.size, sorted.size(), at => {
      numbers = sorted.blocks[at].column(@places.size)
      entries = entries_in(sorted.blocks[at], entry_places)
      @contest.winners(entries, @numerals).map(row => numbers[row])
    })

    for numbers in winners {
      for number in numbers { wins[number] = true }
    }
  }

  table.filtered((block, first_row) => rows_where(block.size, row => wins[first_row + row]))
}

// Returns the entries of the groups that are in one pass, each followed by its row's number.
fn Sieve.numbered_entries(self, table: SortedTable, pass: u32, passes: u32) -> List<Rows> {
  map_chunks(table.all_rows(), span => {
    columns = @places.map(place => table.column(place, span))
    rows = rows_where(span.size(), row => columns[0][row] % passes == pass)
    var kept = columns.map(column => rows.map(row => column[row]))
    kept.push(rows.map(row => u32(span.start + row)))
    Rows { size: rows.size, columns: kept }
  })
}

inline fn rows_where(count: Size, passes: fn(Int) -> Bool) -> List<u32> {
  var rows = List.filled(count, u32(0))
  rows.truncate(select(count, passes, edit rows))
  rows
}
