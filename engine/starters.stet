// Weighs the ways to run a rule that reads nothing of its own stratum.
//
// It usually runs in each slice, from a condition that has the pivot. But its head may have a value
// there, or that condition may be a slow place to start. Then it runs ahead, by a plan of its own,
// so that the stratum keeps its slices. A pivot here is a column of the rule's head.

import ./bytecode { Routine, Window }
import ./clause { Clause, Rulebook, witness_counts }
import ./compiler { Compiler }
import ./pivots { pivot_of }
import ./routes { Probe, Route, route_from, sorting_cost }

// How much slower a rule's loops are with no pivot, since they then get one core and miss its
// cache. A recursive stratum loses that in all of its rounds, which aren't otherwise counted.
pub const unsliced_penalty = 4.0
pub const unsliced_recursion_penalty = 50.0

// A choice's listed variables come first in its helper, so they'd win any tie for the pivot. But
// one with only a few values makes slices that are far too large, so this has it lose.
const few_values = 64.0
const few_values_penalty = 1.01

// A fact that's derived ahead is sorted for its own table, and again for the slices.
const handover_cost = 2.0 * sorting_cost

// Every fact of a relation has room for as many witnesses as any of them needs. So the rules with
// the most run ahead, and keep their own, if they find less than this share of the starting facts.
const minor_share = 0.25

// A relation that's stored by a column with fewer values than this is sorted on fewer cores.
const fewest_pivot_values = 4.0

pub type Starter {
  pub readonly member: Size,
  pub readonly clause: read Clause,
  // One from each of its conditions.
  routes: List<Route>,
  has_choice: Bool,
  ahead_cost: F64 = F64.infinity(),
  would_widen_rows: Bool = false,
}

// A rule's outer loop, and the column that its table has to be sorted by if it isn't already.
data Start { outer: Size, sorted_by: Size?, cost: F64 }

// `orders` says how each relation's columns are stored.
pub fn Starter.new(
  member: Size,
  clause: read Clause,
  book: Rulebook,
  orders: [List<Size>],
  fanout: fn(Probe) -> F64,
) -> Starter {
  routes = List.filled_by(clause.present.size, outer => route_from(clause, outer, orders, fanout))
  Starter { member, clause, routes, has_choice: book.criteria.has(clause.rule) }
}

// Lets a stratum's starters run ahead, given its other clauses and how many facts it's given.
pub fn weigh_running_ahead(
  edit starters: [Starter],
  recursive: [read Clause],
  given: Size,
  orders: [List<Size>],
  fanout: fn(Probe) -> F64,
) {
  var matches = Map<(Size, Size), F64>()
  for it in starters {
    matches.get_or_insert((it.member, it.clause.witnesses.size), 0.0) += it.matches()
  }

  (total, room) = (F64(given) + matches.values().sum(), witness_counts(recursive))
  for edit it in starters {
    own = it.cost_inside(it.own_pivot(orders, fanout), unsliced_penalty, orders, fanout)
    it.ahead_cost = own + it.matches() * handover_cost

    width = it.clause.witnesses.size
    if width <= (room.get(it.clause.head.relation) else 0) { continue }
    var as_wide = 0.0
    for (member, count), found in matches {
      if member == it.member and count >= width { as_wide += found }
    }

    it.would_widen_rows = as_wide < minor_share * total
  }
}

// Whether nearly all of a stratum's facts would have the few values that some rules write in its
// pivots, so that slicing it would gain nothing.
pub fn are_crowded(pivots: [Size], starters: [Starter], given: Size) -> Bool {
  var written = Set<Size>(), others = F64(given)
  for it in starters {
    if it.clause.head.operands[pivots[it.member]] is :constant(number) {
      written.add(number)
    } else {
      others += it.matches()
    }
  }

  written.size > 0 and F64(written.size) + others < fewest_pivot_values
}

// What the rule costs if its stratum has this pivot. `penalty` is for having none.
pub fn Starter.cost(
  self,
  pivot: Size?,
  penalty: F64,
  orders: [List<Size>],
  fanout: fn(Probe) -> F64,
) -> F64 {
  if @runs_ahead(pivot, orders, fanout) {
    @ahead_cost
  } else {
    @cost_inside(pivot, penalty, orders, fanout)
  }
}

pub fn Starter.runs_ahead(
  self,
  pivot: Size?,
  orders: [List<Size>],
  fanout: fn(Probe) -> F64,
) -> Bool {
  @would_widen_rows
    or (pivot is not none and @ahead_cost < @cost_inside(pivot, unsliced_penalty, orders, fanout))
}

// Returns the pivot that the rule would have if it were alone.
pub fn Starter.own_pivot(self, orders: [List<Size>], fanout: fn(Probe) -> F64) -> Size? {
  var choices: List<Size?> =
    List.filled_by(@clause.head.operands.size, column => some(Size(column)))
  choices.push(none)
  choices.min_by(pivot => @cost_inside(pivot, unsliced_penalty, orders, fanout))
    else panic("there's always the choice of no pivot")
}

pub fn Starter.compile(
  self,
  edit compiler: Compiler,
  pivot: Size?,
  penalty: F64,
  orders: [List<Size>],
  fanout: fn(Probe) -> F64,
) -> Routine {
  all = List<Window>.filled(@clause.present.size, :all)
  start = @best_start(pivot, penalty, orders, fanout) else return compiler.compile(@clause, all, [])
  compiler.compile(@clause, all, @routes[start.outer].order, start.sorted_by)
}

// About how many times its conditions are met.
fn Starter.matches(self) -> F64 { @routes.min_by(route => route.loops)?.matches else 1.0 }

// A rule with no conditions counts as reading one row.
fn Starter.cost_inside(
  self,
  pivot: Size?,
  penalty: F64,
  orders: [List<Size>],
  fanout: fn(Probe) -> F64,
) -> F64 {
  @best_start(pivot, penalty, orders, fanout)?.cost
    else if pivot is none { penalty } else { F64.infinity() }
}

// With a pivot, the outer loop has to have its variable, so that it can read just one slice. A rule
// has no start if it has no conditions, or has a value in the pivot.
fn Starter.best_start(
  self,
  pivot: Size?,
  penalty: F64,
  orders: [List<Size>],
  fanout: fn(Probe) -> F64,
) -> Start? {
  var starts = List<Start>()
  for outer, route in @routes {
    head_column = pivot else {
      starts.push(Start { outer, sorted_by: none, cost: route.loops * penalty + route.indexes })
      continue
    }

    goal = @clause.present[outer]
    variable = try pivot_of(@clause, head_column)
    column = goal.operands.find(:variable(variable)) else continue
    var start = Start { outer, sorted_by: none, cost: route.loops + route.indexes }
    if goal.operands[orders[goal.relation][0]] != :variable(variable) {
      start.sorted_by = column
      start.cost += fanout(Probe { goal }) * sorting_cost
    }

    if @has_choice and fanout(Probe { goal, key: [column] }) * few_values > fanout(Probe { goal }) {
      start.cost *= few_values_penalty
    }

    starts.push(start)
  }

  try starts.min_by(start => start.cost)
}
