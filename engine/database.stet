// All that the machine reads: each relation's table, the indexes, and what the last round found.

import ./bytecode { IndexShape, Window }
import ./index { Index, Span }
import ./table { Table }

pub data Database {
  tables: List<Table>,
  // For each relation, the rows that the last round found. Rows past them are this round's.
  latest: List<Span>,
  shapes: List<IndexShape> = [],
  indexes: List<Index> = [],
}

pub fn Database.new(take tables: List<Table>, shapes: [IndexShape]) -> Database {
  var database = Database {
    latest: tables.map(table => Span { start: 0, end: table.size }),
    tables,
  }

  for shape in shapes { _ = database.add_index(shape) }
  database
}

// Returns the index's number. It stays empty until it's prepared.
fn Database.add_index(edit self, shape: IndexShape) -> Size {
  @indexes.push(Index(@tables[shape.relation].arity, shape.columns))
  @shapes.push(shape)
  @indexes.size - 1
}

// Brings an index up to the end of the last round.
pub fn Database.prepare_index(edit self, number: Size, is_complete: Bool) {
  relation = @shapes[number].relation
  if is_complete {
    @indexes[number].complete(@tables[relation])
  } else {
    @indexes[number].extend_to(@tables[relation], @latest[relation].end)
  }
}

// Makes the rows that were added since the last call the relation's latest.
pub fn Database.end_round(edit self, relation: Size) {
  @latest[relation] = Span { start: @latest[relation].end, end: @tables[relation].size }
}

pub fn Database.rows(self, relation: Size, window: Window) -> Span {
  latest = @latest[relation]
  match window {
    :latest => latest
    :earlier => Span { start: 0, end: latest.start }
    :all => Span { start: 0, end: latest.end }
  }
}
