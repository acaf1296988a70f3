// Facts that a rule has found, on their way into a table. Until the table has said whether one is
// new, it's a candidate.

// The number of shards is fixed, so that rows get the same numbers on any number of cores.
pub const shard_count = 8

// Keeps neighbors in a list off each other's cache lines, when different cores write to them.
pub type Padding = [u8; 128]

pub type Batch {
  pub readonly size: Size = 0,
  // Each candidate has `width` cells: its values, and then its premises.
  pub readonly cells: List<u32> = [],
  pub readonly width: Size = 0,
  // The candidates that belong to each shard.
  pub readonly parts: [List<Tagged>; shard_count],
  padding: Padding = [0; 128],
}

// The top half of a candidate's hash, and its place in the batch.
pub data Tagged { tag: u32, at: u32 }

// Numbers the candidates of several batches, each of which has at most `stride`.
pub data Candidates { batches: [Batch], stride: Size }

// Symbols are small consecutive numbers, so each step folds the high bits down and mixes again.
pub inline fn hash(arity: Size, value: fn(Int) -> u32) -> u64 {
  var hashed = u64(0)
  for column in 0..arity {
    hashed = (hashed ^ u64(value(column))) *% 0x9e37_79b9_7f4a_7c15
    hashed ^= hashed >> 32
  }

  hashed *% 0xd6e8_feb8_6659_fd93
}

pub inline fn tag_of(hashed: u64) -> u32 { u32(hashed >> 32) }

// The shard comes from the bits just below the tag.
pub inline fn shard_of(hashed: u64) -> Int { (Int(u32.wrap(hashed)) * shard_count) >> 32 }

pub fn Batch.new() -> Batch { Batch { parts: [List<Tagged>(); shard_count] } }

// Empties the batch, for candidates that each have this many values and premises in all.
pub fn Batch.reset(edit self, cell_count: Size) {
  for edit part in @parts { part.clear() }
  @size = 0
  @cells.clear()
  @width = cell_count
}

// Adds a candidate, where `cell` gives its values and then its premises.
pub inline fn Batch.add(edit self, arity: Size, cell: fn(Int) -> u32) {
  hashed = hash(arity, cell)
  @parts[shard_of(hashed)].push(Tagged { tag: tag_of(hashed), at: u32(@size) })
  for at in 0..@width { @cells.push(cell(at)) }
  @size += 1
}

pub fn Batch.candidate(self, at: Int) -> [u32] { @cells.chunk(at, @width) }

pub fn Candidates.new(batches: [Batch]) -> Candidates {
  var stride = 0
  for batch in batches { stride = max(stride, batch.size) }
  Candidates { batches, stride }
}

// Includes the numbers that shorter batches leave unused.
pub fn Candidates.count(self) -> Int { @batches.size * @stride }

pub fn Candidates.get(self, number: Int) -> [u32] {
  @batches[number / @stride].candidate(number % @stride)
}
