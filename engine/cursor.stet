// An inner loop's place among the rows that each of its lanes has found.

// Up to this many rows for a lane are written as one vector, with no branch on how many there are.
pub const spare_lanes = 8

pub type Cursor {
  // The rows that each lane has left, and where this sweep over the lanes stops among them.
  pub starts: List<u32> = [],
  pub ends: List<u32> = [],
  stops: List<u32> = [],
  // Where the sweep has got to, and how many rows the next one may take from each lane.
  lane: Size = 0,
  quota: Int = 0,
}

// The next rows, and the lane that found each. Both have `spare_lanes` beyond the limit.
pub data Picked { lanes: List<u32> = [], rows: List<u32> = [] }

pub fn Cursor.new() -> Cursor { Cursor {} }

// Makes room for `starts` and `ends` to be filled in, and then swept.
pub fn Cursor.reset(edit self, count: Size) {
  for_lanes(edit @starts, count)
  for_lanes(edit @ends, count)
  (@lane, @quota) = (0, 1)
}

// Leaves no rows.
pub fn Cursor.close(edit self) {
  @starts.clear()
  @ends.clear()
  @lane = 0
}

// Picks up to `limit` of the rows that are left, and returns how many.
pub fn Cursor.pick_all(edit self, limit: Size, edit picked: Picked) -> Size {
  if @lane == @starts.size { return 0 }
  expand(edit @starts, @ends, edit @lane, limit, edit picked.lanes, edit picked.rows)
}

// Picks each lane's first row, and no more afterward.
pub fn Cursor.pick_firsts(edit self, edit picked: Picked) -> Size {
  (starts, ends) = (@starts[..], @ends[..@starts.size])
  edit lanes = picked.lanes[..]
  edit rows = picked.rows[..]
  var count = 0
  for lane, start in starts {
    (lanes[count], rows[count]) = (u32(lane), start)
    count += Int(start < ends[lane])
  }

  @close()
  count
}

// Picks rows for lanes that may need only one that works. The first sweep takes one from each lane,
// and each later one twice as many, so at most half of a lane's rows are tried in vain.
pub fn Cursor.pick_some(
  edit self,
  limit: Size,
  is_satisfied: fn(Int) -> Bool,
  edit picked: Picked,
) -> Size {
  if @quota > 1 and @lane < @starts.size {
    count = expand(edit @starts, @stops, edit @lane, limit, edit picked.lanes, edit picked.rows)
    if count > 0 { return count }
  }

  for_lanes(edit @stops, @starts.size)
  for lane, edit stop in @stops {
    stop = if is_satisfied(lane) {
      @starts[lane]
    } else {
      u32(min(@starts[lane] + @quota, @ends[lane]))
    }
  }

  (@lane, @quota) = (0, min(2 * @quota, 1 << 32))
  expand(edit @starts, @stops, edit @lane, limit, edit picked.lanes, edit picked.rows)
}

inline fn for_lanes(edit list: List<u32>, count: Size) {
  list.grow_to(count, 0)
  list.truncate(count)
}

// Lists the rows from each start to its stop, from the lane `at` on, and moves the starts past
// them.
simd fn expand(
  edit starts: [u32],
  stops: [u32],
  edit at: Size,
  limit: Size,
  edit lanes: [u32],
  edit rows: [u32],
) -> Size {
  require stops.size == starts.size, lanes.size >= limit + spare_lanes, rows.size == lanes.size

  var count = 0
  for lane in at..starts.size {
    start = starts[lane]
    size = Int(stops[lane]) - start
    if size <= spare_lanes and count + size <= limit {
      // The rows past the lane's last may wrap, and are never read.
      for k in 0..spare_lanes { lanes[count + k] = u32(lane) }
      for k in 0..spare_lanes { rows[count + k] = start +% u32(k) }
      starts[lane] = stops[lane]
      count += size
      continue
    }

    taken = min(size, limit - count)
    lanes[count..count + taken].fill(u32(lane))
    for k, edit row in rows[count..count + taken] { row = start + u32(k) }
    starts[lane] = start + u32(taken)
    count += taken
    if taken < size {
      at = lane
      return count
    }
  }

  at = starts.size
  count
}
