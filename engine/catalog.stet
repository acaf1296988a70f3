// Each complete relation's table, and the copies and indexes of it that have been needed.

import ./bytecode { Shape }
import ./orders { order_from }
import ./origin { Origin }
import ./problem { Problem }
import ./selection { Selection }
import ./sorted_index { SortedIndex }
import ./sorted_table { SortedTable }
import ./symbols { Symbols }

// An index is searched millions of times, so it's worth a bucket for each value if they're this
// close.
const buckets_per_row = 64

pub type Catalog {
  // A relation's first table is its main one, which also says how each fact was derived.
  pub readonly tables: List<List<SortedTable>>,
  pub readonly indexes: List<Indexed> = [],
  // A rule that ran ahead has its witnesses in a table of its own, by its relation and its origin.
  pub readonly witnessed: Map<(Size, Origin), SortedTable> = Map(),
  // While a stratum runs, its filtered copies follow the relations in `tables`, in this order.
  selections: Set<Selection> = Set(),
}

pub data Indexed { shape: Shape, index: SortedIndex }

pub fn Catalog.new(take main_tables: List<SortedTable>) -> Catalog {
  var tables = List<List<SortedTable>>()
  for table in take main_tables { tables.push([table]) }
  Catalog { tables }
}

pub inline fn Catalog.main(self, relation: Size) -> read SortedTable { @tables[relation][0] }

// Returns the position among a relation's tables of one that has this order, which it may build.
pub fn Catalog.sort_by(edit self, relation: Size, order: [Size]) -> Size fails Problem {
  if @tables[relation].find_where(table => table.order == order) is some(found) { return found }
  table = @main(relation).reordered(order)
  @tables[relation].push(table)
  @tables[relation].size - 1
}

// Copies the facts that a selection keeps, if it drops any and that hasn't been done.
pub fn Catalog.select(edit self, selection: Selection, constants: [u32], symbols: Symbols)
    fails Problem {
  if selection.is_whole() or @selections.has(selection) { return }
  table = @filtered(selection, constants, symbols)
  @tables.push([table])
  @selections.add(selection)
}

fn Catalog.filtered(
  edit self,
  selection: Selection,
  constants: [u32],
  symbols: Symbols,
) -> SortedTable fails Problem {
  relation = selection.relation
  order = copy @main(relation).order
  sorted = if selection.narrow_column(@main(relation), constants) is some(column) {
    @sort_by(relation, order_from([column], order.size))
  } else {
    0
  }

  selection.copy_from(@tables[relation][sorted], order, constants, symbols)
}

// Returns the number that a selection's tables have, as if it were a relation.
pub fn Catalog.number_of(self, selection: Selection) -> Size {
  if selection.is_whole() { return selection.relation }
  @tables.size - @selections.size + (@selections.position(selection) else panic("it was selected"))
}

pub fn Catalog.release_selections(edit self) {
  if @selections.is_empty() { return }
  @tables.truncate(@tables.size - @selections.size)
  @selections.clear()
  @indexes.retain(it => it.shape.selection().is_whole())
}

// Builds what a shape needs, and returns its position among its selection's tables or the indexes.
pub fn Catalog.prepare(edit self, shape: Shape) -> Size fails Problem {
  if @indexes.find_where(it => it.shape == shape) is some(found) { return found }
  number = @number_of(shape.selection())
  sorted = @sort_by(number, shape.order)
  if shape.access is :scan { return sorted }
  index = SortedIndex(@tables[number][sorted], shape.access is :keyed, buckets_per_row)
  @indexes.push(Indexed { shape, index })
  @indexes.size - 1
}

// Frees all but a relation's main table.
pub fn Catalog.release(edit self, relation: Size) {
  @tables[relation].truncate(1)
  @indexes.retain(it => it.shape.relation != relation)
}

// Removes a relation's facts. It has no table until `set_main` is called.
pub fn Catalog.take_in_order(edit self, relation: Size, order: [Size]) -> SortedTable
    fails Problem {
  table = @tables[relation].remove(0)
  if table.order == order { table } else { table.reordered(order) }
}

pub fn Catalog.set_main(edit self, relation: Size, take table: SortedTable) {
  @tables[relation] = [table]
}

pub fn Catalog.keep_witnesses(edit self, relation: Size, origin: Origin, take table: SortedTable) {
  @witnessed[(relation, origin)] = table
}
