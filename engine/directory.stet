// Replaces most of a binary search of a sorted column by one lookup.
//
// Values are put in buckets by their high bits, and a list of starts says where each bucket begins,
// and then where the last one ends. With no shift, a bucket has only one value.

pub data Buckets { lowest: u32, shift: Int where 0 <= it <= 32, count: Size }

// Makes at most `limit` buckets for the values from `lowest` to `highest`.
pub fn Buckets.new(lowest: u32, highest: u32, limit: Int) -> Buckets {
  require lowest <= highest, limit > 0

  range = Int(highest - lowest)
  var shift = 0
  while range >> shift >= limit { shift += 1 }
  Buckets { lowest, shift, count: (range >> shift) + 1 }
}

// The number is out of range for a value that's outside all the buckets.
pub inline fn Buckets.number(self, value: Int) -> Int { (value - @lowest) >> @shift }

// Fills in the starts of the buckets from `first` on. All of the sorted values are in those
// buckets, and they lie from `offset` on in their column.
pub fn Buckets.find_starts(self, values: [u32], offset: Int, first: Int, edit starts: [u32]) {
  var next = u32(offset + values.size)
  starts.fill(next)
  for at, value in reverse values { starts[@number(value) - first] = u32(offset + at) }
  for edit start in reverse starts {
    next = min(next, start)
    start = next
  }
}
