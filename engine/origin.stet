// How a derived relation's row says where its fact came from.
//
// The row has the fact's values, then its origin, and then the witnesses of the clause that derived
// it. That's enough to find the fact's premises.

// A fact was either given, or derived by one of its relation's clauses. A given one sorts first,
// and then the clauses in their order.
pub data Origin { code: u32 }

pub Origin is Ordered

pub fn Origin.given() -> Origin { Origin { code: 0 } }

// For the clause at this position among its relation's.
pub fn Origin.of_clause(position: Size) -> Origin {
  claim result.clause() == position and result != Origin.given()

  Origin { code: u32(position + 1) }
}

// Returns that position, or none if the fact was given.
pub fn Origin.clause(self) -> Size? { Size.of(Int(@code) - 1) }

// What a row has in one place.
pub type Part = value(Int) | origin | witness(Int)

pub inline fn origin_place(arity: Size) -> Size { arity }

pub inline fn witness_place(arity: Size, witness: Size) -> Size {
  origin_place(arity) + 1 + witness
}

pub inline fn row_width(arity: Size, witness_count: Size) -> Size {
  witness_place(arity, witness_count)
}

pub inline fn part_at(place: Int, arity: Size) -> Part {
  if place < origin_place(arity) { return :value(place) }
  if place == origin_place(arity) { :origin } else { :witness(place - witness_place(arity, 0)) }
}
