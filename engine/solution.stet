// The final facts of a run, and the questions that can be asked of them.

import ./bytecode { IndexShape }
import ./database { Database }
import ./derivation { Derivation, Place, trace_back }
import ./evaluation { Work }
import ./problem { Problem }
import ./rules { Atom, Relation, Rule, Term }
import ./schema { Schema }
import ./supports { Supports }
import ./symbols { Symbols }
import ./validation { check_arity }

// Every fact that was given or derived. A question fails if its relation is one that no rule or
// fact mentions, or has the wrong arity.
pub type Solution {
  internal rules: List<Rule>,
  internal schema: Schema,
  internal symbols: Symbols,
  internal database: Database,
  internal supports: List<Supports>,
  pub work: Work,
}

pub fn Solution.count(self, relation: Relation) -> Size fails Problem {
  @database.tables[@number(relation)].size
}

pub fn Solution.has(self, relation: Relation, values: [Str]) -> Bool fails Problem {
  @row_of(relation, values) is not none
}

// Returns the values of each fact that matches the pattern, sorted by their text.
//
// The first question that gives values for a set of columns builds an index on them, unless the
// rules did. Later ones then take time in proportion to their answers.
pub fn Solution.find(edit self, pattern: Atom) -> List<List<Text>> fails Problem {
  relation = @number(pattern.relation)
  check_arity(pattern.relation, pattern.terms.size)

  var columns = List<Size>(), key = List<u32>()
  for column, term in pattern.terms {
    :value(value) = term else continue
    symbol = @symbols.find(value) else return []
    columns.push(column)
    key.push(symbol)
  }

  var found = List<List<Text>>()
  for row in @database.rows_with(IndexShape { relation, columns }, key) {
    symbols = @database.tables[relation].row(row)
    if repeats_agree(pattern.terms, symbols) { found.push(@texts(symbols)) }
  }

  found.sorted()
}

// Returns one derivation of a fact, or none if it doesn't hold.
pub fn Solution.why(self, relation: Relation, values: [Str]) -> Derivation? fails Problem {
  row = try @row_of(relation, values)
  trace_back(self, Place { relation: @number(relation), row })
}

// Visits each of a relation's facts without copying its values, in no particular order.
pub fn Solution.each<E>(self, relation: Relation, visit: fn([Str]) fails E) fails Problem | E {
  table = @database.tables[@number(relation)]
  var values = List<Str>()
  for row in 0..table.size {
    values.clear()
    for symbol in table.row(row) { values.push(@symbols.text(symbol)) }
    visit(values)
  }
}

fn Solution.number(self, relation: Relation) -> Size fails Problem {
  @schema.find(relation) else fail :unknown_relation(relation.name)
}

fn Solution.row_of(self, relation: Relation, values: [Str]) -> Int? fails Problem {
  table = @database.tables[@number(relation)]
  check_arity(relation, values.size)
  var row = List<u32>()
  for value in values { row.push(try @symbols.find(value)) }
  table.find(row)
}

internal fn Solution.texts(self, symbols: [u32]) -> List<Text> {
  symbols.map(symbol => Text(@symbols.text(symbol)))
}

// Whether each variable has one value in all of its columns.
fn repeats_agree(terms: [Term], symbols: [u32]) -> Bool {
  for column, term in terms {
    if term is :variable(_)
        and terms.find(term) is some(first)
        and symbols[first] != symbols[column] {
      return false
    }
  }

  true
}
