// What happens at each depth, once the order of a rule's loops has been chosen.

import ./clause { Clause, Variable }

pub data Level {
  // The position of its `when` condition.
  condition: Size,
  // The variables that first get their values here.
  loaded: List<Variable>,
  // The positions of the `unless` conditions that can first be tested here.
  absences: List<Size>,
  // The same, for the constraints.
  constraints: List<Size> = [],
  // The first depth, if any, after which nothing uses what's been loaded from here on.
  needed_until: Size? = none,
}

// `order` has the positions of the `when` conditions, outermost first.
pub fn levels_of(clause: Clause, order: [Size]) -> List<Level> {
  claim result.size == order.size
    and every depth, level in result { level.condition == order[depth] }

  // A variable that's in the head is used after the last loop.
  var loaded_at = List<Size?>.filled(clause.variable_count, none)
  var last_use = List.filled(clause.variable_count, 0)
  for variable in clause.head.variables() { last_use[variable] = order.size }

  var levels = List<Level>()
  for depth, condition in order {
    var level = Level { condition, loaded: [], absences: [] }
    for variable in clause.present[condition].variables() {
      last_use[variable] = max(last_use[variable], depth)
      if loaded_at[variable] is not none { continue }
      loaded_at[variable] = depth
      level.loaded.push(variable)
    }

    levels.push(level)
  }

  for position, goal in clause.absent {
    depth = place_test(goal.variables(), loaded_at, edit last_use) else continue
    levels[depth].absences.push(position)
  }

  for position, constraint in clause.constraints {
    depth = place_test(constraint.variables(), loaded_at, edit last_use) else continue
    levels[depth].constraints.push(position)
  }

  for depth in 0..levels.size {
    levels[depth].needed_until = end_of_need(levels, depth, last_use)
  }

  levels
}

// Returns the first depth at which some variables all have values, and notes that they're used
// there.
fn place_test(variables: [Variable], loaded_at: [Size?], edit last_use: [Int]) -> Size? {
  depth = try variables.filter_map(variable => loaded_at[variable]).max()
  for variable in variables { last_use[variable] = max(last_use[variable], depth) }
  depth
}

fn end_of_need(levels: [Level], start: Size, last_use: [Int]) -> Size? {
  var reach = start
  for depth in start..levels.size {
    for variable in levels[depth].loaded { reach = max(reach, last_use[variable]) }
    if reach <= depth { return depth }
  }

  none
}
