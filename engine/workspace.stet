// What the machine reads and writes, besides its registers.

import ./bytecode { Lookup, Shape }
import ./catalog { Catalog }
import ./growing_index { GrowingIndex, runs_keep_rounds_apart }
import ./growing_table { GrowingTable }
import ./orders { place_in }
import ./plan { Plan }
import ./problem { Problem }
import ./rows { Rows, Span }
import ./sorted_index { SortedIndex }
import ./sorted_table { SortedTable }
import ./symbols { Symbols }

// The relations that a stratum reads and that are complete. Each shape has its place in the
// catalog.
pub data Inputs {
  catalog: read Catalog,
  shapes: [Shape],
  places: [Size],
  constants: [u32],
  symbols: read Symbols,
}

// The relations that a stratum derives. It has a table for each member, and an index for each
// shape.
pub data Workspace {
  tables: List<GrowingTable>,
  indexes: List<GrowingIndex>,
  // What an outer loop reads in place of a member's rows, if its shape has a contest.
  winners: Rows = Rows(0),
}

pub fn Inputs.table(self, shape: Size) -> read SortedTable {
  @catalog.tables[@catalog.number_of(@shapes[shape].selection())][@places[shape]]
}

pub fn Workspace.new(plan: Plan) -> Workspace {
  tables =
    plan.members.map(it => GrowingTable(it.order.size, it.witness_count, plan.checks_repeats))
  indexes = plan.shapes.map(shape => {
    member = shape.member else return GrowingIndex([], false)
    places = shape.order.map(column => place_in(plan.members[member].order, column))
    GrowingIndex(places, shape.access is :keyed)
  })

  Workspace { tables, indexes }
}

// Brings a shape's index up to the end of the last round, if it's one that grows.
pub inline fn Workspace.prepare(edit self, number: Size, shape: Shape) fails Problem {
  claim if succeeds and shape.member is some(member) and shape.access is not :scan {
    @indexes[number].is_up_to(@tables[member].latest)
  }

  if shape.member is some(member) and shape.access is not :scan {
    @indexes[number].catch_up(@tables[member].rows, @tables[member].latest)
  }
}

// Returns one of the sorted runs that a lookup sees. A complete relation has just one.
pub inline fn Workspace.run_of(
  self,
  inputs: Inputs,
  lookup: Lookup,
  number: Int,
) -> read SortedIndex? {
  member = inputs.shapes[lookup.shape].member else {
    return if number == 0 {
      inputs.catalog.indexes[inputs.places[lookup.shape]].index
    } else {
      none
    }
  }

  run = try @indexes[lookup.shape].runs.get(number)
  if lookup.window is :earlier and run.rows.end > @tables[member].latest.start { return none }
  run.index
}

// An inner loop takes runs from number 0 until there's none. They have each row of its window, and
// no other, so nothing that the current round has found.
pub proof fn a_loop_sees_just_its_window(
  workspace: Workspace,
  inputs: Inputs,
  lookup: Lookup,
  member: Size,
) {
  require lookup.shape < inputs.shapes.size and inputs.shapes[lookup.shape].member == member
  require lookup.shape < workspace.indexes.size and member < workspace.tables.size
  require workspace.indexes[lookup.shape].is_up_to(workspace.tables[member].latest)
  require lookup.window != :latest

  spec runs = workspace.indexes[lookup.shape].runs
  spec latest = workspace.tables[member].latest
  spec end = if lookup.window == :earlier { latest.start } else { latest.end }

  claim every number, run in runs {
    if workspace.run_of(inputs, lookup, number) is some(index) {
      identical(index, run.index) and run.rows.end <= end
    } else {
      run.rows.start >= end
    }
  }

  claim workspace.run_of(inputs, lookup, runs.size) is none

  runs_keep_rounds_apart(workspace.indexes[lookup.shape], latest)
}
