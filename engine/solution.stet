// The final facts of a run, and the questions that can be asked of them.

import ./database { Database }
import ./evaluation { Work }
import ./problem { Problem }
import ./rules { Relation }
import ./schema { Schema }
import ./symbols { Symbols }
import ./validation { check_arity }

// Every fact that was given or derived. A question fails if its relation is one that no rule or
// fact mentions, or has the wrong arity.
pub type Solution {
  internal schema: Schema,
  internal symbols: Symbols,
  internal database: Database,
  pub work: Work,
}

pub fn Solution.count(self, relation: Relation) -> Size fails Problem {
  @database.tables[@number(relation)].size
}

pub fn Solution.has(self, relation: Relation, values: [Str]) -> Bool fails Problem {
  @row_of(relation, values) is not none
}

// Visits each of a relation's facts without copying its values, in no particular order.
pub fn Solution.each<E>(self, relation: Relation, visit: fn([Str]) fails E) fails Problem | E {
  table = @database.tables[@number(relation)]
  var values = List<Str>()
  for row in 0..table.size {
    values.clear()
    for symbol in table.row(row) { values.push(@symbols.text(symbol)) }
    visit(values)
  }
}

fn Solution.number(self, relation: Relation) -> Size fails Problem {
  @schema.find(relation) else fail :unknown_relation(relation.name)
}

fn Solution.row_of(self, relation: Relation, values: [Str]) -> Int? fails Problem {
  table = @database.tables[@number(relation)]
  check_arity(relation, values.size)
  var row = List<u32>()
  for value in values { row.push(try @symbols.find(value)) }
  table.find(row)
}
