// Replaces most of a binary search of a sorted column by one lookup.
//
// Values are put in buckets by their high bits, and a list of starts says where each bucket begins,
// and then where the last one ends. With no shift, a bucket has only one value.

pub type Shift = Int where 0 <= it < 32

pub data Buckets { lowest: u32, shift: Shift, count: Size }

// Makes at most `limit` buckets, or else two, for the values from `lowest` to `highest`.
pub fn Buckets.new(lowest: u32, highest: u32, limit: Int) -> Buckets {
  require lowest <= highest, limit > 0
  claim result.lowest == lowest and result.count == ((highest - lowest) >> result.shift) + 1

  range = Int(highest - lowest)
  var shift = 0
  while range >> shift >= max(limit, 2) { shift += 1 }
  Buckets { lowest, shift, count: (range >> shift) + 1 }
}

// The number is out of range for a value that's outside all the buckets.
pub inline fn Buckets.number(self, value: Int) -> Int { (value - @lowest) >> @shift }

// Fills in the starts of the buckets from `first` on. All of the sorted values are in those
// buckets, and they lie from `offset` on in their column.
pub simd fn Buckets.find_starts(self, values: [u32], offset: Int, first: Int, edit starts: [u32]) {
  // A row comes before a bucket's start exactly if it's in an earlier bucket.
  claim if is_rising(values) {
    are_starts(starts, values, @lowest + (first << @shift), @shift, offset)
  }

  var next = u32(offset + values.size)
  starts.fill(next)
  (base, shift) = (@lowest + (first << @shift), @shift)
  var row = next
  for at, value in reverse values {
    invariant every done in at..values.size {
      0 <= (values[done] - base) >> shift < starts.size
        and starts[(values[done] - base) >> shift] <= offset + done
    }

    invariant every bucket, start in starts {
      start == next
        or (offset + at <= start < next and (values[start - offset] - base) >> shift == bucket)
    }

    row -= 1
    starts[(value - base) >> shift] = row
  }

  prove if is_rising(values) {
    every later in 0..values.size {
      every at in 0..later {
        (values[at] - base) >> shift <= (values[later] - base) >> shift
      }
    }
  }

  // An empty bucket starts where the next one does.
  for bucket, edit start in reverse starts {
    invariant if is_rising(values) { is_start(next, bucket, values, base, shift, offset) }

    next = min(next, start)
    start = next
  }
}

pub spec fn is_rising(values: [u32]) -> Bool {
  every later in 0..values.size {
    every at in 0..later { values[at] <= values[later] }
  }
}

pub spec fn are_starts(starts: [u32], values: [u32], base: Int, shift: Shift, offset: Int) -> Bool {
  every bucket, start in starts { is_start(start, bucket, values, base, shift, offset) }
}

spec fn is_start(
  start: Int,
  bucket: Int,
  values: [u32],
  base: Int,
  shift: Shift,
  offset: Int,
) -> Bool {
  offset <= start <= offset + values.size
    and every at, value in values { (offset + at < start) == ((value - base) >> shift < bucket) }
}
