// The final facts of a run, and the questions that can be asked of them.

import ./block { Block }
import ./catalog { Catalog }
import ./clause { Rulebook }
import ./derivation { Derivation, trace_back }
import ./evaluation { Work }
import ./orders { order_from, plain_order }
import ./problem { Problem }
import ./rows { Span }
import ./rules { Atom, Comparison, Relation, Term }
import ./schema { Schema }
import ./sharing { map_numbers }
import ./sorted_table { SortedTable }
import ./symbols { Symbols }
import ./validation { check_arity, check_comparison }

// How many rows `each` unpacks at once.
const page_size = 1024

// A whole relation is listed this many blocks at a time, so that it's never held twice.
const blocks_at_once = 16

// Every fact that was given or derived. A question fails if its relation is one that no rule or
// fact mentions, or has the wrong arity.
pub type Solution {
  internal book: Rulebook,
  // The symbol of each of the book's constants.
  internal constants: List<u32>,
  internal schema: Schema,
  internal symbols: Symbols,
  internal catalog: Catalog,
  pub work: Work,
}

pub fn Solution.count(self, relation: Relation) -> Size fails Problem {
  @catalog.main(@number(relation)).size()
}

pub fn Solution.has(self, relation: Relation, values: [Str]) -> Bool fails Problem {
  @held_fact(relation, values) is not none
}

// Returns the values of each fact that matches the pattern and meets the comparisons, sorted by
// their text.
//
// The first question that gives values for a set of columns sorts the relation by them, unless it
// already is. Later ones then take time in proportion to the facts that match their pattern.
pub fn Solution.find(edit self, pattern: Atom, comparisons: [Comparison] = []) -> List<List<Text>>
    fails Problem {
  relation = @number(pattern.relation)
  check_arity(pattern.relation, pattern.terms.size)
  for comparison in comparisons { check_comparison(comparison, [copy pattern], none) }

  key_size = pattern.terms.count(term => term is :value(_))
  sorted = @catalog.tables[relation].find_where(
    table => suits(table.order, pattern.terms, key_size)
  ) else @catalog.sort_by(relation, order_for(pattern.terms))
  table = @catalog.tables[relation][sorted]
  if key_size == 0 { return @find_in_all(table, pattern.terms, comparisons) }

  var key = List<u32>()
  for column in table.order[..key_size] {
    :value(value) = pattern.terms[column] else panic("the order suits the pattern")
    if key.is_empty() { @prefetch_rows(table, value) }
    key.push(@symbols.find(value) else return [])
  }

  block = table.block_for(key[0]) else return []
  @find_in(table, block, block.rows_with(key), key, pattern.terms, comparisons)
}

// Returns one derivation of a fact, or none if it doesn't hold.
pub fn Solution.why(self, relation: Relation, values: [Str]) -> Derivation? fails Problem {
  trace_back(self, @number(relation), try @held_fact(relation, values))
}

// Visits each of a relation's facts without copying its values, in no particular order.
pub fn Solution.each<E>(self, relation: Relation, visit: fn([Str]) fails E) fails Problem | E {
  table = @catalog.main(@number(relation))
  var values = List<Str>()
  var page = List.filled(relation.arity * min(page_size, table.size()), u32(0))
  for start in 0..table.size() by page_size {
    size = min(page_size, table.size() - start)
    for place, column in table.order { table.read(place, start, edit page.chunk(column, size)) }
    for row in 0..size {
      values.clear()
      for column in 0..relation.arity { values.push(@symbols.text(page[column * size + row])) }
      visit(values)
    }
  }
}

fn Solution.number(self, relation: Relation) -> Size fails Problem {
  @schema.find(relation) else fail :unknown_relation(relation.name)
}

// Returns a fact's symbols, if it holds.
fn Solution.held_fact(self, relation: Relation, values: [Str]) -> List<u32>? fails Problem {
  table = @catalog.main(@number(relation))
  check_arity(relation, values.size)
  if table.order.first() is some(column) { @prefetch_rows(table, values[column]) }
  var symbols = List<u32>()
  for value in values { symbols.push(try @symbols.find(value)) }
  if table.find(symbols) is none { none } else { symbols }
}

// A question mostly waits for memory, so its rows are fetched while its first value is confirmed.
inline fn Solution.prefetch_rows(self, table: SortedTable, value: Str) {
  symbol = @symbols.guess(value) else return
  if table.block_for(symbol) is some(block) { block.prefetch(symbol) }
}

fn Solution.find_in_all(
  self,
  table: SortedTable,
  terms: [Term],
  comparisons: [Comparison],
) -> List<List<Text>> {
  var found = List<List<Text>>()
  if repeated_columns(terms).is_empty() and comparisons.is_empty() {
    found.reserve_exact(table.size())
  }

  for blocks in table.blocks.chunks(blocks_at_once) {
    parts = map_numbers(blocks.size, table.size(), number => {
      rows = Span { start: 0, end: blocks[number].size }
      @find_in(table, blocks[number], rows, [], terms, comparisons)
    })

    for part in take parts { found.append(part) }
  }

  found
}

// Spells out those of a block's rows that match, given that they begin with the key.
fn Solution.find_in(
  self,
  table: SortedTable,
  block: Block,
  rows: Span,
  key: [u32],
  terms: [Term],
  comparisons: [Comparison],
) -> List<List<Text>> {
  size = rows.size()
  var cells = List.filled(terms.size * size, u32(0))
  for place, column in table.order {
    edit symbols = cells.chunk(column, size)
    if place < key.size {
      symbols.fill(key[place])
    } else {
      block.read(place, rows.start, edit symbols)
    }
  }

  @symbols.prefetch_texts(cells)
  repeats = repeated_columns(terms)
  var found = List<List<Text>>()
  found.reserve_exact(if repeats.is_empty() and comparisons.is_empty() { size } else { 0 })
  for row in 0..size {
    if repeats.all(((first, again)) => cells[first * size + row] == cells[again * size + row])
        and comparisons.all(it => @meets(it, terms, column => cells[column * size + row])) {
      found.push(
        List.filled_by(terms.size, column => Text(@symbols.text(cells[column * size + row])))
      )
    }
  }

  found
}

// Whether a comparison holds of a fact that matches the terms.
fn Solution.meets(self, comparison: Comparison, terms: [Term], symbol_in: fn(Int) -> u32) -> Bool {
  left = @text_of(comparison.left, terms, symbol_in)
  comparison.operator.holds(left, @text_of(comparison.right, terms, symbol_in), comparison.way)
}

fn Solution.text_of(self, side: Term, terms: [Term], symbol_in: fn(Int) -> u32) -> Str {
  if side is :value(value) { return value }
  @symbols.text(symbol_in(terms.find(side) else panic("the pattern has the variable")))
}

// Whether the facts that match lie together in this order, sorted by their columns in turn.
fn suits(order: [Size], terms: [Term], key_size: Size) -> Bool {
  order[..key_size].all(column => terms[column] is :value(_)) and order[key_size..].is_sorted()
}

fn order_for(terms: [Term]) -> List<Size> {
  order_from(plain_order(terms.size).filter(column => terms[column] is :value(_)), terms.size)
}

// Pairs each column whose variable has come before with the first that has it.
fn repeated_columns(terms: [Term]) -> List<(Int, Int)> {
  var repeats = List<(Int, Int)>()
  for column, term in terms {
    if term is :variable(_) and terms[..column].find(term) is some(first) {
      repeats.push((first, column))
    }
  }

  repeats
}
