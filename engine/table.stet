// The facts of one relation, each kept once, in the order that they were added.
//
// A fact is a row of symbols. Rows are never moved or removed, so a row's number names its fact for
// good, and the facts that one round found are just a range of rows.

import ./batch { Batch, Candidates, hash, shard_count, shard_of, tag_of }
import ./problem { Problem }
import ./shard { Shard }

// A slot keeps 32 bits of a hash, which can tell 2^32 slots apart, and a quarter of them stay
// empty.
const max_rows = 3 << 30

// No row has this number.
const not_new: u32 = 0xffff_ffff

// Fewer candidates than this aren't worth waking other cores for.
const parallel_minimum = 2048

pub type Table {
  pub readonly arity: Size,
  pub readonly size: Size = 0,
  pub readonly cells: List<u32> = [],
  shards: List<Shard> = List.filled(shard_count, Shard()),
  // Scratch space, for the row that each candidate becomes.
  new_rows: List<u32> = [],
}

pub fn Table.new(arity: Size) -> Table { Table { arity } }

pub fn Table.row(self, number: Int) -> [u32] { @cells.chunk(number, @arity) }

// Returns the number of the row that has these values.
pub fn Table.find(self, values: [u32]) -> Int? {
  require values.size == @arity

  hashed = hash(@arity, column => values[column])
  @shards[shard_of(hashed)].find(tag_of(hashed), row => @row(row) == values)
}

// Adds a row unless it's already here, and returns whether it was new.
pub fn Table.insert(edit self, values: [u32]) -> Bool fails Problem {
  require values.size == @arity

  if @find(values) is not none { return false }
  @check_room(1)
  hashed = hash(@arity, column => values[column])
  @shards[shard_of(hashed)].add(tag_of(hashed), @size)
  @cells.extend(values)
  @size += 1
  true
}

// Inserts each candidate whose row is new, and gives its premises to `keep`.
//
// The shards say which are new, in parallel. But rows are added in the batches' order, since facts
// that were found together are likely to be joined with neighboring entries in the next round.
pub fn Table.insert_batches(edit self, batches: [Batch], keep: fn([u32])) fails Problem {
  candidates = Candidates(batches)
  @check_room(candidates.count())

  is_large = candidates.count() >= parallel_minimum
  (arity, size) = (@arity, @size)
  cells = @cells[..]
  each_shard(
    edit @shards,
    is_large,
    (number, edit shard) => shard.stage(candidates, number, cells, arity, size),
  )

  @append_staged(candidates, keep)
  new_rows = @new_rows[..]
  each_shard(edit @shards, is_large, (_, edit shard) => shard.settle(new_rows))
}

// Adds a row for each candidate that a shard has staged, and notes its number in `new_rows`.
fn Table.append_staged(edit self, candidates: Candidates, keep: fn([u32])) {
  @new_rows.clear()
  @new_rows.grow_to(candidates.count(), not_new)
  for shard in @shards {
    for staged in shard.staged { @new_rows[staged.candidate] = 0 }
  }

  for number, batch in candidates.batches {
    for at, edit row in @new_rows[number * candidates.stride..][..batch.size] {
      if row == not_new { continue }
      candidate = batch.candidate(at)
      for value in candidate[..@arity] { @cells.push(value) }
      keep(candidate[@arity..])
      row = u32(@size)
      @size += 1
    }
  }
}

inline fn each_shard(edit shards: [Shard], in_parallel: Bool, visit: pure fn(Int, edit Shard)) {
  if in_parallel {
    shards.parallel_each(visit)
  } else {
    for number, edit shard in shards { visit(number, edit shard) }
  }
}

fn Table.check_room(self, more: Int) fails Problem {
  if @size + more > max_rows { fail :too_large }
}
