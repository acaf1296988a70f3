// Each complete relation's table, and the copies in other orders that have been needed.

import ./problem { Problem }
import ./sorted_table { SortedTable }

// A relation's first table is its main one, which also says how each fact was derived.
pub type Catalog { pub readonly tables: List<List<SortedTable>> }

pub fn Catalog.new(take main_tables: List<SortedTable>) -> Catalog {
  var tables = List<List<SortedTable>>()
  for table in take main_tables { tables.push([table]) }
  Catalog { tables }
}

pub inline fn Catalog.main(self, relation: Size) -> read SortedTable { @tables[relation][0] }

// Returns the position among a relation's tables of one that has this order, which it may build.
pub fn Catalog.sort_by(edit self, relation: Size, order: [Size]) -> Size fails Problem {
  if @tables[relation].find_where(table => table.order == order) is some(found) { return found }
  table = @main(relation).reordered(order)
  @tables[relation].push(table)
  @tables[relation].size - 1
}

// Returns the order that has some columns first, and then the rest as they are in the relation.
pub fn order_from(first: [Size], arity: Size) -> List<Size> {
  var order = copy first
  for column in 0..arity { order.push_unique(column) }
  order
}
