// The facts that a run starts from.

import ./problem { Problem }
import ./rules { Relation }
import ./schema { Schema }
import ./symbols { Symbols }
import ./table { Table }
import ./validation { check_arity }

pub type Facts {
  internal schema: Schema = Schema(),
  internal symbols: Symbols = Symbols(),
  internal tables: List<Table> = [],
}

pub fn Facts.new() -> Facts { Facts {} }

// Adds a fact, unless it's already here. If the arity is wrong, it fails and changes nothing.
pub fn Facts.add(edit self, relation: Relation, values: [Str]) fails Problem {
  check_arity(relation, values.size)
  number = @schema.add(relation)
  if number == @tables.size { @tables.push(Table(relation.arity)) }
  row = values.map(value => @symbols.intern(value))
  _ = @tables[number].insert(row)
}
