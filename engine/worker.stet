// Semi-naive evaluation of one stratum, in rounds, until a round finds nothing new.

import ./block { Block }
import ./bytecode { Routine }
import ./clause { given_origin }
import ./growing_table { Candidates }
import ./machine { Machine }
import ./plan { Plan }
import ./problem { Problem }
import ./rows { Span }
import ./sorted_table { SortedTable, blocks_of }
import ./workspace { Inputs, Workspace }

// What a worker has derived: the blocks of each of the stratum's members, in order.
pub data Harvest { blocks: List<List<Block>>, rounds: Int = 0, matches: Int = 0 }

// `given` has each member's given facts, in the order that the plan stores it in.
pub data Job {
  plan: read Plan,
  inputs: Inputs,
  given: [SortedTable],
  lane_limit: Size where it > 0,
}

pub type Worker { machine: Machine, workspace: Workspace, pub harvest: Harvest }

pub fn Worker.new(job: Job) -> Worker {
  Worker {
    machine: Machine(job.lane_limit),
    workspace: Workspace(job.plan),
    harvest: Harvest { blocks: job.plan.members.map(_ => List<Block>()) },
  }
}

pub fn Worker.derive(edit self, job: Job) fails Problem {
  for member, table in job.given {
    @add_given(member, table, Span { start: 0, end: table.size() }, job.lane_limit)
  }

  for routine in job.plan.once {
    size = if routine.loop_count > 0 { job.inputs.table(routine.shapes[0]).size() } else { 0 }
    @run(routine, Span { start: 0, end: size }, job.inputs)
  }

  @harvest.rounds = @run_rounds(job)
  for edit index in @workspace.indexes { index.clear() }
  for member, edit table in @workspace.tables {
    arity = job.plan.members[member].order.size
    @harvest.blocks[member].append(table.drain((edit rows) => blocks_of(edit rows, arity)))
  }
}

// To the first round, the given facts are as new as those that were just derived.
fn Worker.run_rounds(edit self, job: Job) -> Int fails Problem {
  var rounds = 0
  loop {
    for edit table in @workspace.tables { table.end_round() }
    var had_input = false
    for routine in job.plan.each_round {
      driver = job.plan.shapes[routine.shapes[0]].member else panic("a member drives the routine")
      latest = copy @workspace.tables[driver].latest
      if latest.size() == 0 { continue }
      had_input = true
      @run(routine, latest, job.inputs)
    }

    if not had_input { return rounds }
    rounds += 1
  }
}

inline fn Worker.run(edit self, routine: Routine, outer: Span, inputs: Inputs) fails Problem {
  for shape in routine.shapes { @workspace.prepare(shape, inputs.shapes[shape]) }
  @harvest.matches += @machine.run(routine, outer, inputs, edit @workspace)
}

fn Worker.add_given(edit self, member: Size, table: SortedTable, rows: Span, lane_limit: Size)
    fails Problem {
  require lane_limit > 0

  for start in rows.start..rows.end by lane_limit {
    count = min(lane_limit, rows.end - start)
    places: List<Size> = List.filled_by(table.order.size, place => place)
    lists = places.map(place => table.column(place, Span { start, end: start + count }))
    @workspace.tables[member].insert(Candidates {
      lists,
      count,
      values: places,
      origin: given_origin,
      witnesses: [],
    })
  }
}
