// A starter is a rule that reads nothing of its own stratum, and so gives it facts to start from.
// This estimates what each way of starting its loops would cost, and strategy.stet picks one.

import ./bytecode { Routine, Window }
import ./clause { Clause, Rulebook }
import ./compiler { Compiler }
import ./pivots { pivot_of }
import ./routes { Probe, Route, route_from, sorting_cost }

// A choice's listed variables come first in its helper, so they'd win any tie for the pivot. But
// one with only a few values makes slices that are far too large, so this has it lose.
const few_values = 64.0
const few_values_penalty = 1.01

pub type Starter {
  pub readonly member: Size,
  pub readonly clause: read Clause,
  // One from each of its conditions.
  routes: List<Route>,
  // For each column of its head, the cheapest start with that as the pivot, if there's any.
  pub readonly sliced: List<Start?>,
}

pub data Start {
  // The column of the head that the rule is sliced by.
  pivot: Size? = none,
  // The condition of its outer loop, unless it has no conditions.
  outer: Size?,
  // The column that the outer loop's table has to be sorted by, if it isn't already.
  sorted_by: Size? = none,
  cost: F64,
}

// Returns a stratum's starters. `orders` says how each relation that they read is stored.
pub fn starters_of(
  relations: [Size],
  book: Rulebook,
  orders: [List<Size>],
  fanout: fn(Probe) -> F64,
) -> List<Starter> {
  var starters = List<Starter>()
  for member, relation in relations {
    for clause in book.deriving(relation) {
      if clause.reads_any(relations) { continue }
      has_choice = book.as_written(clause).contest is not none
      routes =
        List.filled_by(clause.present.size, outer => route_from(clause, outer, orders, fanout))
      sliced = List.filled_by(clause.head.operands.size, pivot => {
        sliced_start(clause, pivot, routes, has_choice, orders, fanout)
      })

      starters.push(Starter { member, clause, routes, sliced })
    }
  }

  starters
}

// The outer loop has to have the pivot's variable, so that it can read just one slice. So there's
// no start if the head has a value there.
fn sliced_start(
  clause: Clause,
  pivot: Size,
  routes: [Route],
  has_choice: Bool,
  orders: [List<Size>],
  fanout: fn(Probe) -> F64,
) -> Start? {
  variable = try pivot_of(clause, pivot)
  var starts = List<Start>()
  for outer, route in routes {
    goal = clause.present[outer]
    column = goal.operands.find(:variable(variable)) else continue
    var start = Start { pivot, outer, cost: route.cost() }
    if goal.operands[orders[goal.relation][0]] != :variable(variable) {
      start.sorted_by = column
      start.cost += fanout(Probe { goal }) * sorting_cost
    }

    if has_choice and fanout(Probe { goal, key: [column] }) * few_values > fanout(Probe { goal }) {
      start.cost *= few_values_penalty
    }

    starts.push(start)
  }

  try starts.min_by(start => start.cost)
}

// Returns the cheapest start with no pivot, if that makes the loops `penalty` times as slow.
pub fn Starter.unsliced(self, penalty: F64) -> Start {
  // A rule with no conditions counts as reading one row.
  route = @routes.min_by(it => it.cost(penalty)) else return Start { outer: none, cost: penalty }
  Start { outer: route.order[0], cost: route.cost(penalty) }
}

// About how many times its conditions are met.
pub fn Starter.matches(self) -> F64 { @routes.min_by(route => route.loops)?.matches else 1.0 }

pub fn Starter.compile(self, start: Start, edit compiler: Compiler) -> Routine {
  all = List<Window>.filled(@clause.present.size, :all)
  outer = start.outer else return compiler.compile(@clause, all, [])
  compiler.compile(@clause, all, @routes[outer].order, start.sorted_by)
}
