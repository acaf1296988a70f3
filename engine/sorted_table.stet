// The facts of a complete relation, each kept once, sorted and packed.

import ./block { Block }
import ./chunks { chunk_size, chunks_of, map_chunks }
import ./directory { Buckets }
import ./orders { place_in, plain_order }
import ./problem { Problem }
import ./rows {
  Rows, Span, ascending_rows_differ, ends_of, has_all, has_all_is_transitive, is_copy,
}
import ./sharing { each_item, map_numbers }

// An index numbers rows in 32 bits.
pub const max_rows = 0xffff_ffff

// Rows are dealt into blocks of about this many, which a core can sort in its cache.
const block_size = 1024

// The most piles that a chunk's rows are dealt into.
const pile_limit = 1024

// A row has the relation's columns in `order`, and then any others that its owner keeps. Rows that
// have the same first value are in the same block.
pub type SortedTable {
  pub readonly order: List<Size>,
  pub readonly blocks: List<Block>,
  // Each block's first row, and then the number of rows.
  pub readonly first_rows: List<Int>,
  // Each block's highest first value.
  highests: List<u32>,
}
  claim every block in @blocks { block.key_count == @order.size }
  claim every later, block in @blocks {
    every at in 0..later { @blocks[at].highest < block.lowest() }
  }
  claim @order.size > 0 or @blocks.size <= 1
  claim @highests == @blocks.map(block => block.highest)
  claim @first_rows.size == @blocks.size + 1 and @first_rows[0] == 0
  claim every at, block in @blocks { @first_rows[at + 1] == @first_rows[at] + block.size }

// The blocks' first values have to rise from each to the next, or a fact could be in two.
pub fn SortedTable.new(
  order: [Size],
  take blocks: List<Block>,
  limit: Size = max_rows,
) -> SortedTable fails Problem {
  require blocks.all(block => block.key_count == order.size), order.size > 0 or blocks.size <= 1
  require every at in 1..blocks.size { blocks[at - 1].highest < blocks[at].lowest() }
  claim if succeeds {
    result.order == order and identical(result.blocks, old blocks)
  }

  var first_rows: List<Int> = [0]
  for number, block in blocks { first_rows.push(first_rows[number] + block.size) }
  if first_rows[blocks.size] > limit { fail :too_large }
  SortedTable { order, highests: blocks.map(block => block.highest), blocks, first_rows }
}

// Sorts rows whose columns are already in `order`. Of those that repeat, it keeps the first.
pub fn SortedTable.of(order: [Size], take chunks: List<Rows>) -> SortedTable fails Problem {
  SortedTable(order, sorted_blocks(order.size, chunks))
}

// The same, for rows that will be just a part of a table. It may leave them in another order.
pub fn blocks_of(edit rows: Rows, arity: Size) -> List<Block> fails Problem {
  if rows.size == 0 { return [] }
  if rows.size <= chunk_size { return [sorted_block(arity, edit rows)] }
  columns = plain_order(rows.columns.size)
  chunks = chunks_of(rows, Span { start: 0, end: rows.size }, columns)
  rows = Rows(columns.size)
  sorted_blocks(arity, chunks)
}

fn sorted_blocks(arity: Size, take chunks: List<Rows>) -> List<Block> fails Problem {
  chunks.retain(chunk => chunk.size > 0)
  size = chunks.sum(chunk => chunk.size)
  if size == 0 { return [] }

  // Rows that have no values all repeat the first, whatever their first column is used for.
  if arity == 0 or (chunks.size == 1 and size <= block_size) {
    return [sorted_block(arity, edit chunks[0])]
  }

  var lowest = u32.max_value(), highest = u32(0)
  for (low, high) in map_numbers(chunks.size, size, at => ends_of(chunks[at].columns[0])) {
    (lowest, highest) = (min(lowest, low), max(highest, high))
  }

  piles = Buckets(lowest, highest, min(size.ceil_div(block_size), pile_limit))
  var dealt = List<Dealt>()
  for rows in take chunks { dealt.push(Dealt { rows }) }
  each_item(edit dealt, size, (_, edit chunk) => chunk.deal(piles))

  var blocks = List<Block>()
  for block in take map_numbers(piles.count, size, pile => block_of(arity, dealt, pile)) {
    if take block is some(it) { blocks.push(it) }
  }

  blocks
}

pub fn SortedTable.size(self) -> Size { @first_rows[@blocks.size] }

pub fn SortedTable.all_rows(self) -> Span { Span { start: 0, end: @size() } }

// Returns the only block that could have rows with this first value.
pub inline fn SortedTable.block_for(self, value: u32) -> read Block? {
  claim if result is some(found) {
    any block in @blocks { identical(block, found) }
  }

  claim every block in @blocks {
    if block.lowest() <= value <= block.highest {
      result is some(found) and identical(found, block)
    }
  }

  prove every later in 0..@highests.size {
    every at in 0..later { @highests[at] < @highests[later] }
  }

  try @blocks.get(@highests.partition_point(highest => highest < value))
}

// Returns a fact's block, and its row there. The symbols are in the relation's own order.
pub fn SortedTable.find(self, symbols: [u32]) -> (read Block, Int)? {
  spec key = @in_order(symbols)
  spec fits = symbols.size == @order.size and every column in @order { column < symbols.size }

  // A fact is found if it's here, and otherwise it isn't.
  claim if fits and result is some((block, row)) {
    (any it in @blocks { identical(it, block) })
      and 0 <= row < block.size
      and block.begins_with(row, key)
  }

  claim if fits and result is none {
    every block in @blocks {
      every row in 0..block.size { not block.begins_with(row, key) }
    }
  }

  if symbols.is_empty() { return (try @blocks.first(), 0) }
  block = try @block_for(symbols[@order[0]])
  (block, try block.find(symbols.size, place => symbols[@order[place]]))
}

// Returns how many rows have a first value below this one.
pub fn SortedTable.count_below(self, value: Int) -> Int {
  number = @highests.partition_point(highest => highest < value)
  @first_rows[number] + (@blocks.get(number)?.count_below(value) else 0)
}

// Returns the rows whose first values are in a range.
pub fn SortedTable.rows_in(self, values: Span) -> Span {
  Span { start: @count_below(values.start), end: @count_below(values.end) }
}

pub fn SortedTable.value(self, row: Int, column: Size) -> u32 {
  claim if 0 <= row < @size() { @has_value(row, column, result) }

  number = @block_with(row)
  @blocks[number].value(row - @first_rows[number], column)
}

// Fills `out` with a column's values from the row `start` on.
pub fn SortedTable.read(self, column: Size, start: Int, edit out: [u32]) {
  claim every at, value in out { @has_value(start + at, column, value) }

  var number = @block_with(start), done = 0
  while done < out.size {
    count = min(out.size - done, @first_rows[number + 1] - start - done)
    @blocks[number].read(column, start + done - @first_rows[number], edit out[done..done + count])
    done += count
    number += 1
  }
}

pub fn SortedTable.column(self, column: Size, rows: Span) -> List<u32> {
  var values = List.filled(rows.size(), u32(0))
  @read(column, rows.start, edit values)
  values
}

// Returns some rows with just these of the relation's columns.
pub fn SortedTable.unpacked(self, rows: Span, columns: [Size]) -> Rows {
  Rows { size: rows.size(), columns: columns.map(column => @column(@place_of(column), rows)) }
}

// Returns the same facts, sorted by their columns in another order, and with no other columns.
pub fn SortedTable.reordered(self, order: [Size]) -> SortedTable fails Problem {
  SortedTable.of(order, map_chunks(@all_rows(), rows => @unpacked(rows, order)))
}

// Keeps the rows that `choose` lists, given each block and the number of its first row.
pub fn SortedTable.filtered(take self, choose: pure fn(Block, Int) -> List<u32>) -> SortedTable
    fails Problem {
  (order, size, first_rows) = (copy @order, @size(), copy @first_rows)
  var blocks = List<Block?>()
  for block in take @blocks { blocks.push(block) }
  each_item(edit blocks, size, (number, edit block) => {
    some(whole) = block else panic("each is visited once")
    kept = choose(whole, first_rows[number])
    if kept.size == whole.size { return }
    if kept.is_empty() {
      block = none
      return
    }

    var rows = whole.picked(kept)
    block = sorted_block(order.size, edit rows)
  })

  var left = List<Block>()
  for block in take blocks {
    if take block is some(it) { left.push(it) }
  }

  SortedTable(order, left)
}

// Returns where a row has one of the relation's columns.
pub fn SortedTable.place_of(self, column: Size) -> Size { place_in(@order, column) }

fn SortedTable.block_with(self, row: Int) -> Int {
  @first_rows.partition_point(first => first <= row) - 1
}

// A chunk of rows, grouped by pile.
type Dealt { rows: Rows, starts: List<u32> = [] }

fn Dealt.deal(edit self, piles: Buckets) {
  leading = @rows.columns[0][..]
  var starts = List.filled(piles.count + 2, u32(0))
  for value in leading { starts[piles.number(value) + 2] += 1 }
  for pile in 2..starts.size { starts[pile] += starts[pile - 1] }

  var order = List.filled(leading.size, u32(0))
  for row, value in leading {
    edit next = starts[piles.number(value) + 1]
    order[next] = u32(row)
    next += 1
  }

  @rows.pick(order)
  @starts = starts
}

fn Dealt.pile(self, number: Int) -> Span {
  Span { start: @starts[number], end: @starts[number + 1] }
}

fn block_of(arity: Size, dealt: [Dealt], pile: Int) -> Block? fails Problem {
  size = dealt.sum(chunk => chunk.pile(pile).size())
  if size == 0 { return none }
  if size > max_rows { fail :too_large }

  var rows = Rows(dealt[0].rows.columns.size)
  for edit column in rows.columns { column.reserve_exact(size) }
  for chunk in dealt { rows.extend(chunk.rows, chunk.pile(pile)) }
  sorted_block(arity, edit rows)
}

fn sorted_block(arity: Size, edit rows: Rows) -> Block {
  // No fact is lost, and no row is made up.
  claim has_all(result.rows, old rows, arity)
    and has_all(old rows, result.rows, old rows.columns.size)

  rows.sort(arity)
  spec sorted = rows
  rows.drop_repeats(arity)
  proof has_all_is_transitive(rows, sorted, old rows, arity)
  Block(rows, arity)
}

// A fact's symbols, as the table stores them.
pub spec fn SortedTable.in_order(self, symbols: [u32]) -> [u32] {
  @order.map(column => symbols.get(column) else 0)
}

// No fact appears twice in a table, whether in one block or in two.
pub proof fn no_fact_is_kept_twice(
  table: SortedTable,
  block: Size,
  row: Size,
  other_block: Size,
  other_row: Size,
) {
  require block < table.blocks.size and row < table.blocks[block].size
  require other_block < table.blocks.size and other_row < table.blocks[other_block].size
  require (block, row) != (other_block, other_row)
  claim not is_copy(
    table.blocks[block].rows,
    row,
    table.blocks[other_block].rows,
    other_row,
    table.order.size,
  )

  if block == other_block {
    ascending_rows_differ(
      table.blocks[block].rows,
      table.order.size,
      min(row, other_row),
      max(row, other_row),
    )
  }
}

// Whether a row of the table, counted through all of its blocks, has this value in a column.
pub spec fn SortedTable.has_value(self, row: Int, column: Int, value: u32) -> Bool {
  any at, block in @blocks {
    0 <= row - @first_rows[at] < block.size
      and block.rows.at(row - @first_rows[at], column) == value
  }
}
