// What happens at each depth, once the order of a rule's loops has been chosen.

import ./clause { Clause, Goal, Variable }
import ./comparing { Operator }

pub data Level {
  // The position of its `when` condition.
  condition: Size,
  // The variables that first get their values here.
  loaded: List<Variable>,
  // The positions of the `unless` conditions that can first be tested here.
  absences: List<Size>,
  // Its loop seeks the rows within these bounds, and then tests the constraints at these positions.
  bounds: List<Bound> = [],
  constraints: List<Size> = [],
  // The first depth, if any, after which nothing uses what's been loaded from here on.
  needed_until: Size? = none,
}

// A constraint that limits a goal's column by a variable that's already known.
pub data Bound { constraint: Size, column: Size, operator: Operator, variable: Variable }

// `order` has the positions of the `when` conditions, outermost first.
pub fn levels_of(clause: Clause, order: [Size]) -> List<Level> {
  claim result.size == order.size
    and every depth, level in result { level.condition == order[depth] }

  // A variable that's in the head is used after the last loop.
  var loaded_at = List<Size?>.filled(clause.variable_count, none)
  var last_use = List.filled(clause.variable_count, 0)
  for variable in clause.head.variables() { last_use[variable] = order.size }

  var levels = List<Level>()
  for depth, condition in order {
    bounds = bounds_on(clause.present[condition], clause, it => loaded_at[it] is not none)
    var level = Level { condition, loaded: [], absences: [], bounds }
    for variable in clause.present[condition].variables() {
      last_use[variable] = max(last_use[variable], depth)
      if loaded_at[variable] is not none { continue }
      loaded_at[variable] = depth
      level.loaded.push(variable)
    }

    levels.push(level)
  }

  for position, goal in clause.absent {
    depth = place_test(goal.variables(), loaded_at, edit last_use) else continue
    levels[depth].absences.push(position)
  }

  for position, constraint in clause.constraints {
    depth = place_test(constraint.variables(), loaded_at, edit last_use) else continue
    if levels[depth].bounds.any(bound => bound.constraint == position) { continue }
    levels[depth].constraints.push(position)
  }

  for depth in 0..levels.size {
    levels[depth].needed_until = end_of_need(levels, depth, last_use)
  }

  levels
}

// Returns the bounds on one column, since an index is only sorted by the one after its key. A
// column that's bounded on both sides is preferred.
pub fn bounds_on(goal: Goal, clause: Clause, is_known: fn(Variable) -> Bool) -> List<Bound> {
  var best = List<Bound>()
  for column, operand in goal.operands {
    :variable(own) = operand else continue
    if is_known(own) { continue }
    var bounds = List<Bound>()
    for constraint, it in clause.constraints {
      if it.is_range()
          and it.seen_from(own) is some((operator, :variable(variable)))
          and is_known(variable) {
        bounds.push(Bound { constraint, column, operator, variable })
      }
    }

    if side_count(bounds) > side_count(best) { best = bounds }
  }

  best
}

pub fn side_count(bounds: [Bound]) -> Int {
  Int(bounds.any(it => not it.operator.if_below)) + Int(bounds.any(it => not it.operator.if_above))
}

// Returns the first depth at which some variables all have values, and notes that they're used
// there.
fn place_test(variables: [Variable], loaded_at: [Size?], edit last_use: [Int]) -> Size? {
  depth = try variables.filter_map(variable => loaded_at[variable]).max()
  for variable in variables { last_use[variable] = max(last_use[variable], depth) }
  depth
}

fn end_of_need(levels: [Level], start: Size, last_use: [Int]) -> Size? {
  var reach = start
  for depth in start..levels.size {
    for variable in levels[depth].loaded { reach = max(reach, last_use[variable]) }
    if reach <= depth { return depth }
  }

  none
}
