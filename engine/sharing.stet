// Decides when work is worth sharing among the cores. The answers are the same either way.

import parallel

// Fewer rows or texts than this aren't worth waking other cores for.
pub const parallel_minimum = 4096

// Visits each item. `work` is about how many rows or texts all the visits will handle.
pub inline fn each_item<T: Any, E>(edit items: [T], work: Int, visit: pure fn(Int, edit T) fails E)
    fails E {
  if work >= parallel_minimum {
    items.parallel_each(visit)
  } else {
    for number, edit item in items { visit(number, edit item) }
  }
}

// Returns what `make` gives for each number below `count`.
pub inline fn map_numbers<T: Owned, E>(
  count: Int,
  work: Int,
  make: pure fn(Int) -> T fails E,
) -> List<T> fails E {
  if work >= parallel_minimum {
    parallel.filled_by(count, make)
  } else {
    List.filled_by(count, make)
  }
}

// Visits each chunk of a list, along with where it starts.
pub inline fn each_chunk<T: Any>(edit items: [T], visit: pure fn(Int, edit [T])) {
  if items.size > 2 * parallel_minimum {
    items.parallel_chunks(2 * parallel_minimum, visit)
  } else {
    visit(0, edit items)
  }
}

pub inline fn both<A: Owned, B: Owned>(
  work: Int,
  first: pure fn() -> A,
  second: pure fn() -> B,
) -> (A, B) {
  if work >= parallel_minimum { parallel.both_complete(first, second) } else { (first(), second()) }
}
