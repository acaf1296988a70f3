// Estimates from a sample how many of a relation's rows share a key, or are in a range.

import ./catalog { Catalog }
import ./clause { Goal }
import ./nest { Bound }
import ./routes { Probe, guessed_fanout, guessed_share }
import ./rows { Span, all_values }
import ./sampling { random_row, sample_of, sampled_fanout }
import ./selection { Selection }
import ./sorted_index { rows_within }
import ./sorted_table { SortedTable }

// How many ranges are tried on a sample.
const range_count = 256

// The estimates so far. A relation is only counted once it's complete, so they stay true.
pub type Census {
  fanouts: Map<(Selection, List<Size>), F64> = Map(),
  shares: Map<(Goal, List<Bound>, List<Goal>), F64> = Map(),
}

pub fn Census.new() -> Census { Census {} }

// `growing` has the relations that are about to be derived.
pub fn Census.fanout(edit self, catalog: Catalog, growing: [Size], probe: Probe) -> F64 {
  if growing.has(probe.goal.relation) { return guessed_fanout(probe) }
  rows = @rows_per_key(catalog, probe.goal, probe.key)
  if probe.bounds.is_empty() { return rows }

  sources = probe.bounds.map(bound => source_of(bound, probe))
  if sources.any(goal => growing.has(goal.relation)) { return rows * guessed_share(probe.bounds) }
  key = (copy probe.goal, probe.bounds.list(), copy sources)
  rows
    * @shares.get_or_insert_by(key, () => sampled_share(catalog, probe.goal, probe.bounds, sources))
}

fn table_for(goal: Goal, catalog: Catalog) -> read SortedTable {
  catalog.main(catalog.number_of(Selection.of(goal)))
}

fn Census.rows_per_key(edit self, catalog: Catalog, goal: Goal, key: [Size]) -> F64 {
  table = table_for(goal, catalog)
  if key.is_empty() or table.size() < 2 { return F64(table.size()) }
  if key.size == table.order.size { return 1.0 }
  @fanouts.get_or_insert_by((Selection.of(goal), key.list()), () => sampled_fanout(table, key))
}

// A range's two ends usually come from one fact, so it prefers a goal that has both.
fn source_of(bound: Bound, probe: Probe) -> Goal {
  probe.sources
      .filter(goal => goal.mentions(bound.variable))
      .max_by(goal => probe.bounds.count(it => goal.mentions(it.variable)))
    else panic("some goal gave the variable its value")
}

// Returns the share of a goal's rows that are within the bounds that typical rows of the sources
// set.
fn sampled_share(catalog: Catalog, goal: Goal, bounds: [Bound], sources: [Goal]) -> F64 {
  table = table_for(goal, catalog)
  if table.size() == 0 or sources.any(it => table_for(it, catalog).size() == 0) { return 0.0 }
  values = sample_of(table).map(row => table.value(row, table.place_of(bounds[0].column))).sorted()

  var ranges = List.filled(range_count, all_values)
  for at, bound in bounds {
    source = table_for(sources[at], catalog)
    column = sources[at].operands.find(:variable(bound.variable)) else panic("its source has it")
    seed = u64(1 + (sources.find(sources[at]) else panic("it's one of them")))
    for number, edit range in ranges {
      value = source.value(random_row(source, seed, number), source.place_of(column))
      range = range.overlap(bound.operator.range_for(value))
    }
  }

  // A range is taken to have a little, even if the sample missed it.
  found =
    ranges.sum(range => rows_within(values, Span { start: 0, end: values.size }, range).size())
  F64(max(found, 1)) / F64(range_count * values.size)
}
