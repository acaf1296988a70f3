// Each complete relation's table, and the copies and indexes of it that have been needed.

import ./bytecode { Shape }
import ./problem { Problem }
import ./sorted_index { SortedIndex }
import ./sorted_table { SortedTable }

// An index is searched millions of times, so it's worth a bucket for each value if they're this
// close.
const buckets_per_row = 64

pub type Catalog {
  // A relation's first table is its main one, which also says how each fact was derived.
  pub readonly tables: List<List<SortedTable>>,
  pub readonly indexes: List<Indexed> = [],
}

pub data Indexed { shape: Shape, index: SortedIndex }

pub fn Catalog.new(take main_tables: List<SortedTable>) -> Catalog {
  var tables = List<List<SortedTable>>()
  for table in take main_tables { tables.push([table]) }
  Catalog { tables }
}

pub inline fn Catalog.main(self, relation: Size) -> read SortedTable { @tables[relation][0] }

// Returns the position among a relation's tables of one that has this order, which it may build.
pub fn Catalog.sort_by(edit self, relation: Size, order: [Size]) -> Size fails Problem {
  if @tables[relation].find_where(table => table.order == order) is some(found) { return found }
  table = @main(relation).reordered(order)
  @tables[relation].push(table)
  @tables[relation].size - 1
}

// Builds what a shape needs, and returns its position among the relation's tables or the indexes.
pub fn Catalog.prepare(edit self, shape: Shape) -> Size fails Problem {
  if @indexes.find_where(it => it.shape == shape) is some(found) { return found }
  sorted = @sort_by(shape.relation, shape.order)
  if shape.access is :scan { return sorted }
  index = SortedIndex(@tables[shape.relation][sorted], shape.access is :keyed, buckets_per_row)
  @indexes.push(Indexed { shape, index })
  @indexes.size - 1
}

// Frees all but a relation's main table.
pub fn Catalog.release(edit self, relation: Size) {
  @tables[relation].truncate(1)
  @indexes.retain(it => it.shape.relation != relation)
}

// Removes a relation's given facts. It has no table until it has been derived, and `set_main`
// called.
pub fn Catalog.take_in_order(edit self, relation: Size, order: [Size]) -> SortedTable
    fails Problem {
  table = @tables[relation].remove(0)
  if table.order == order { table } else { table.reordered(order) }
}

pub fn Catalog.set_main(edit self, relation: Size, take table: SortedTable) {
  @tables[relation] = [table]
}

// Whether an order has these columns first, in any order.
pub fn begins_with(order: [Size], columns: [Size]) -> Bool {
  order[..columns.size].all(column => columns.has(column))
}

// Returns the order that has some columns first, and then the rest as they are in the relation.
pub fn order_from(first: [Size], arity: Size) -> List<Size> {
  claim first.is_prefix_of(result)

  var order = copy first
  for column in 0..arity { order.push_unique(column) }
  order
}
