// Chooses the order of a rule's loops, and estimates what it will cost.
//
// The estimates come from `fanout`, which says about how many of a condition's rows a probe finds.

import ./clause { Clause, Goal, Variable }
import ./nest { Bound, Level, bounds_on, levels_of, side_count }
import ./orders { begins_with }

// What it costs to index a row that's already in order, and to sort one, against 1 to visit it.
const indexing_cost = 0.5
pub const sorting_cost = 5.0

// The share of rows that's assumed to pass a loop's tests. It's a guess, but any share below 1 has
// them made as far out as they can be.
const pass_rate = 0.25

// A lookup of the rows that share their values in some columns. With no columns, that's all of
// them. It may also have bounds, whose variables get their values from some of the `sources`.
pub data Probe { goal: read Goal, key: [Size] = [], bounds: [Bound] = [], sources: [Goal] = [] }

// `order` has the positions of the `when` conditions, outermost first. `loops` is the cost of
// running them, and `indexes` of building what the inner ones need. `matches` is how many rows get
// through them all.
pub data Route { order: List<Size>, loops: F64, indexes: F64, matches: F64 = 0.0 }

// What it costs in all, if its loops are `penalty` times as slow as they could be.
pub fn Route.cost(self, penalty: F64 = 1.0) -> F64 { @loops * penalty + @indexes }

// After the outer loop, it always takes the condition that leaves the fewest rows, or one that has
// all the variables. Ties keep the rule's own order.
pub fn loop_order(clause: Clause, outer: Size, fanout: fn(Probe) -> F64) -> List<Size> {
  // Each condition gets one loop.
  claim result.size == clause.present.size and result[0] == outer
  claim every position: Size {
    if position < clause.present.size { result.has(position) }
  }

  var left: List<Size> = List.filled_by(clause.present.size, position => position)
  var order: List<Size> = [left.remove(outer)]
  var known = Set.of(clause.present[outer].variables())
  while left.size > 1 {
    invariant every position: Size {
      if position < clause.present.size { order.has(position) or left.has(position) }
    }

    rows = left.map(position => {
      goal = clause.present[position]
      key = goal.known_columns(variable => known.has(variable))
      bounds = bounds_on(goal, clause, variable => known.has(variable))
      found = fanout(Probe { goal, key, bounds, sources: clause.present })
      is_needed = goal.variables()
        .any(it => not known.has(it) and is_used_beyond(clause, position, it, bounds))
      if not is_needed { return min(found, 0.5) }

      // No two lanes can then find the same row, however many rows one of them finds.
      if clause.is_covered_by(goal) { min(found, 1.0) } else { found }
    })

    at = rows.find_min_by(row_count => row_count) else panic("some conditions are left")
    known.extend(clause.present[left[at]].variables())
    order.push(left.remove(at))
  }

  order + left
}

// `orders` says how each relation's columns are stored.
pub fn route_from(
  clause: Clause,
  outer: Size,
  orders: [List<Size>],
  fanout: fn(Probe) -> F64,
) -> Route {
  var route = Route { order: loop_order(clause, outer, fanout), loops: 0.0, indexes: 0.0 }
  levels = levels_of(clause, route.order)
  var known = Set<Variable>(), rows = 1.0, search_start = 0, search_end = -1

  // How many rows a search would visit for one lane if it never stopped, and how many would match.
  var visits = 0.0, matches = 0.0
  for depth, level in levels {
    goal = clause.present[level.condition]
    key = goal.known_columns(variable => known.has(variable))
    size = fanout(Probe { goal })
    found = fanout(Probe { goal, key, bounds: level.bounds, sources: clause.present })
    known.extend(level.loaded)
    if depth == 0 {
      route.loops += size
    } else {
      // A sort for a range isn't counted, or reading all the rows would often be chosen over it.
      needs_sort = level.bounds.is_empty() and not begins_with(orders[goal.relation], key)
      route.indexes += size * if needs_sort { sorting_cost } else { indexing_cost }
    }

    if depth <= search_end {
      matches *= found * chance_of_match(clause, levels[..depth], goal, key, fanout)
      visits += matches
    } else if level.needed_until is some(end) {
      (search_start, search_end, visits, matches) = (depth, end, found, found)
    } else {
      rows *= found
      route.loops += rows
      has_repeats = key.size + level.loaded.size < goal.operands.size
      if has_repeats or level.absences.size + level.constraints.size > 0 { rows *= pass_rate }
    }

    if depth == search_end {
      may_be_late = levels[search_start..=depth].any(it => tests_an_order(it, clause))
      route.loops += rows * visits
        / if may_be_late { matches.clamp(1.0, 1.0 / pass_rate) } else { max(matches, 1.0) }
      rows *= min(matches, 1.0)
    }
  }

  route.matches = rows
  route
}

// The rows that fail such a test tend to lie together, so a search can't count on an early match.
fn tests_an_order(level: Level, clause: Clause) -> Bool {
  level.constraints.any(position => clause.constraints[position].operator != :unequal)
}

// Estimates how often a lookup finds anything, from how many keys there are and how many distinct
// values the loops around it supply.
fn chance_of_match(
  clause: Clause,
  outer: [Level],
  goal: Goal,
  key: [Size],
  fanout: fn(Probe) -> F64,
) -> F64 {
  var supplied = 1.0
  for level in outer {
    source = clause.present[level.condition]
    for column, operand in source.operands {
      if operand is :variable(it) and level.loaded.has(it) and goal.mentions(it) {
        supplied = max(supplied, key_count(source, [column], fanout))
      }
    }
  }

  min(key_count(goal, key, fanout) / supplied, 1.0)
}

fn key_count(goal: Goal, key: [Size], fanout: fn(Probe) -> F64) -> F64 {
  fanout(Probe { goal }) / max(fanout(Probe { goal, key }), 1.0)
}

// What's assumed of a relation whose rows aren't known.
pub fn guessed_fanout(probe: Probe) -> F64 {
  key_size = probe.key.size
  rows = if key_size == probe.goal.operands.size {
    1.0
  } else if key_size == 0 {
    1_000_000.0
  } else {
    16.0 / F64(key_size) + 1.0
  }

  rows * guessed_share(probe.bounds)
}

// What's assumed of the rows that are within some bounds.
pub fn guessed_share(bounds: [Bound]) -> F64 { pass_rate.powi(side_count(bounds)) }

fn is_used_beyond(clause: Clause, position: Size, variable: Variable, bounds: [Bound]) -> Bool {
  if clause.head.mentions(variable) or clause.absent.any(goal => goal.mentions(variable)) {
    return true
  }

  for at, it in clause.constraints {
    if it.mentions(variable) and not bounds.any(bound => bound.constraint == at) { return true }
  }

  for other, goal in clause.present {
    if other != position and goal.mentions(variable) { return true }
  }

  false
}
