// Replaces most of a binary search of a sorted column by one lookup.
//
// Values are put in buckets by their high bits, and a list of starts says where each bucket begins,
// and then where the last one ends. With no shift, a bucket has only one value.

pub type Shift = Int where 0 <= it < 32

pub data Buckets { lowest: u32, shift: Shift, count: Size }

// Makes at most `limit` buckets, or else two, for the values from `lowest` to `highest`.
pub fn Buckets.new(lowest: u32, highest: u32, limit: Int) -> Buckets {
  require lowest <= highest, limit > 0

  range = Int(highest - lowest)
  var shift = 0
  while range >> shift >= max(limit, 2) { shift += 1 }
  Buckets { lowest, shift, count: (range >> shift) + 1 }
}

// The number is out of range for a value that's outside all the buckets.
pub inline fn Buckets.number(self, value: Int) -> Int { (value - @lowest) >> @shift }

// Fills in the starts of the buckets from `first` on. All of the sorted values are in those
// buckets, and they lie from `offset` on in their column.
pub simd fn Buckets.find_starts(self, values: [u32], offset: Int, first: Int, edit starts: [u32]) {
  var next = u32(offset + values.size)
  starts.fill(next)
  (base, shift) = (@lowest + (first << @shift), @shift)
  var row = next
  for value in reverse values {
    row -= 1
    starts[(value - base) >> shift] = row
  }

  // An empty bucket starts where the next one does.
  for edit start in reverse starts {
    next = min(next, start)
    start = next
  }
}
