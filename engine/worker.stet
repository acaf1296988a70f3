// Semi-naive evaluation of one stratum, in rounds, until a round finds nothing new.
//
// A worker takes a slice through all of its rounds before it starts the next. A slice is small, so
// its facts are checked for repeats, sorted and packed while they're in the core's cache.

import ./block { Block }
import ./bytecode { Routine }
import ./growing_table { Candidates }
import ./machine { Machine }
import ./numerals { Numerals }
import ./orders { plain_order }
import ./origin { Origin }
import ./pace { Pace }
import ./plan { Plan }
import ./problem { Problem }
import ./rows { Span, all_values }
import ./sharing { map_numbers }
import ./slicing { first_slice, share_bounds }
import ./sorted_table { SortedTable, blocks_of }
import ./winners { winners_of_round }
import ./workspace { Inputs, Workspace }

pub data Job {
  plan: read Plan,
  inputs: Inputs,
  stocks: [Stock],
  numerals: read Numerals,
  pace: Pace,
}

// Facts that a member starts with, in the order that the plan stores it in. They were given, or
// else derived by a rule that ran ahead.
pub data Stock { member: Size, origin: Origin, table: SortedTable }

// What gives a slice its first facts.
type Source = stock(read Stock) | routine(read Routine)

// What a worker has derived for some values of the pivot: the blocks of each of the stratum's
// members, in order. `rounds` is the most that any slice took.
pub data Harvest {
  values: ProofOnly<Span>,
  blocks: List<List<Block>>,
  rounds: Int = 0,
  visits: Int = 0,
  matches: Int = 0,
}

type Worker { machine: Machine, workspace: Workspace, harvest: Harvest }

// A fact is explained by the first source that has it. So a member's given facts come first, and
// then its rules in their own order.
fn Job.sources(self) -> List<Source> {
  var sources = List<Source>()
  sources.reserve_exact(@stocks.size + @plan.once.size)
  for stock in @stocks {
    if stock.table.size() > 0 { sources.push(:stock(stock)) }
  }

  for routine in @plan.once { sources.push(:routine(routine)) }
  if @plan.ahead.is_empty() { return sources }
  sources.sort_by(source => match source {
    :stock(it) => it.origin
    :routine(it) => it.origin
  })

  sources
}

// A rule with no conditions starts from no table.
fn Job.table_of(self, source: Source) -> read SortedTable? {
  match source {
    :stock(it) => it.table
    :routine(it) => if it.loop_count > 0 { @inputs.table(it.shapes[0]) } else { none }
  }
}

fn Job.seeds(self, sources: [Source]) -> List<read SortedTable> {
  sources.filter_map(it => @table_of(it))
}

// Derives the whole stratum, in shares that are each for one core.
pub fn Job.derive_all(self) -> List<Harvest> fails Problem {
  // The shares follow one another from the first value to the last.
  claim if succeeds {
    result.size > 0 and result[0].values.start == all_values.start
  }

  claim if succeeds {
    every at, it in result {
      next = if at + 1 < result.size { result[at + 1].values.start } else { all_values.end }
      it.values.start < it.values.end and it.values.end == next
    }
  }

  claim if succeeds and not @plan.is_sliced { result.size == 1 }

  sources = @sources()
  bounds = if @plan.is_sliced {
    share_bounds(@seeds(sources), @pace.first_step)
  } else {
    [all_values.start, all_values.end].list()
  }

  // A share may derive any number of facts, so each counts as plenty of work.
  harvests = map_numbers(bounds.size - 1, sharing.parallel_minimum * (bounds.size - 2), share => {
    @derive(Span { start: bounds[share], end: bounds[share + 1] }, sources)
  })

  prove every at, it in harvests {
    it.values.start == bounds[at] and it.values.end == bounds[at + 1]
  }

  harvests
}

// Derives the facts whose pivots have these values. Without a pivot, that has to be all values.
fn Job.derive(self, values: Span, all_sources: [Source]) -> Harvest fails Problem {
  claim if succeeds { result.values == values }

  // Each of the values is in one slice, and the slices are taken in order.
  claim if succeeds {
    every value in values.start..values.end {
      any Worker.derive_slice(_, _, slice, _) returned _ { slice.start <= value < slice.end }
    }
  }

  claim before Worker.derive_slice(_, _, slice, _) {
    values.start <= slice.start < slice.end <= values.end
      and (@plan.is_sliced or slice == values)
      and every Worker.derive_slice(_, _, earlier, _) returned _ { earlier.end <= slice.start }
  }

  var worker = Worker {
    machine: Machine(@pace.lane_limit),
    workspace: Workspace(@plan),
    harvest: Harvest { values: proof_only(values), blocks: @plan.members.map(_ => List<Block>()) },
  }

  // There may be thousands of small rules, and most then have nothing for these slices.
  sources =
    all_sources.filter(it => values == all_values or @table_of(it)?.rows_in(values).size() != 0)
  seeds = @seeds(sources)
  var left = copy values, step = @pace.first_step
  while left.size() > 0 {
    invariant @plan.is_sliced or left.start == values.start or left.start == values.end

    slice = if @plan.is_sliced { first_slice(seeds, left, step) } else { copy left }
    found = worker.derive_slice(self, slice, sources)
    step = (step * @pace.slice_size / max(found, 1)).clamp(1, min(4 * step, 8 * @pace.slice_size))
    left.start = slice.end
  }

  worker.harvest.visits = worker.machine.visits
  take worker.harvest
}

// Returns how many facts the slice has.
fn Worker.derive_slice(edit self, job: Job, slice: Span, sources: [Source]) -> Int fails Problem {
  for source in sources {
    rows = job.table_of(source)?.rows_in(slice) else Span { start: 0, end: 0 }
    match source {
      :stock(stock) => @add_stock(stock, rows, job.pace.lane_limit)
      :routine(routine) => @run(routine, rows, job.inputs)
    }
  }

  @harvest.rounds = max(@harvest.rounds, @run_rounds(job))
  found = @workspace.tables.sum(table => table.rows.size)
  for edit index in @workspace.indexes { index.clear() }
  for member, edit table in @workspace.tables {
    arity = job.plan.members[member].order.size
    blocks = table.drain((edit rows) => blocks_of(edit rows, arity))

    // Such a fact would have missed the joins with those of its own slice.
    if blocks.any(block => block.lowest() < slice.start or block.highest >= slice.end) {
      panic("a fact was derived in another's slice")
    }

    @harvest.blocks[member].append(blocks)
  }

  found
}

// To the first round, the given facts are as new as those that were just derived.
fn Worker.run_rounds(edit self, job: Job) -> Int fails Problem {
  var rounds = 0
  loop {
    for edit table in @workspace.tables { table.end_round() }
    var had_input = false
    for routine in job.plan.each_round {
      shape = job.plan.shapes[routine.shapes[0]]
      driver = shape.member else panic("a member drives the routine")
      var latest = copy @workspace.tables[driver].latest
      if latest.size() == 0 { continue }
      had_input = true
      if shape.contest is some(contest) {
        rows = @workspace.tables[driver].rows
        @workspace.winners = winners_of_round(rows, latest, shape.order, contest, job.numerals)
        latest = Span { start: 0, end: @workspace.winners.size }
      }

      @run(routine, latest, job.inputs)
    }

    if not had_input { return rounds }
    rounds += 1
  }
}

inline fn Worker.run(edit self, routine: Routine, outer: Span, inputs: Inputs) fails Problem {
  for shape in routine.shapes { @workspace.prepare(shape, inputs.shapes[shape]) }
  @harvest.matches += @machine.run(routine, outer, inputs, edit @workspace)
}

fn Worker.add_stock(edit self, stock: Stock, rows: Span, lane_limit: Size) fails Problem {
  require lane_limit > 0

  for start in rows.start..rows.end by lane_limit {
    count = min(lane_limit, rows.end - start)
    places = plain_order(stock.table.order.size)
    lists = places.map(place => stock.table.column(place, Span { start, end: start + count }))
    @workspace.tables[stock.member].insert(Candidates {
      lists,
      count,
      values: places,
      origin: stock.origin,
      witnesses: [],
    })
  }
}
