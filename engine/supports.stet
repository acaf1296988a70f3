// Records how each of a relation's rows was first derived.
//
// Rows arrive in long stretches from one rule, so the rule is stored once for each stretch, and a
// fact costs just four bytes for each premise.

pub type Supports { stretches: List<Stretch> = [], premises: List<u32> = [] }

// The rows from `first_row` up to the next stretch, whose premises begin at `offset`.
type Stretch { first_row: Int, rule: Size, premise_count: Size, offset: Size }

// A rule, and the row that matched each of its `when` conditions.
pub data Support { rule: Size, premises: [u32] }

pub fn Supports.new() -> Supports { Supports {} }

// Says which rule derives the rows from `first_row` on.
pub fn Supports.begin(edit self, first_row: Int, rule: Size, premise_count: Size) {
  if @stretches.last()?.first_row == first_row { _ = @stretches.pop() }
  if @stretches.last()?.rule != rule {
    @stretches.push(Stretch { first_row, rule, premise_count, offset: @premises.size })
  }
}

// Records the premises of the next row.
pub inline fn Supports.add(edit self, premises: [u32]) {
  for row in premises { @premises.push(row) }
}

// Returns none for a given fact, as those come before any that are derived.
pub fn Supports.of(self, row: Int) -> Support? {
  stretch = try @stretches.get(@stretches.partition_point(it => it.first_row <= row) - 1)
  premises = @premises[stretch.offset..].chunk(row - stretch.first_row, stretch.premise_count)
  Support { rule: stretch.rule, premises }
}
