// The register machine.

import ./bytecode { Lookup, Loop, Output, Register, Routine, Search, Test, start_address }
import ./cursor { Cursor, Picked, spare_lanes }
import ./growing_table { Candidates }
import ./problem { Problem }
import ./rows { Span, gather, select }
import ./sorted_index { SortedIndex, limit }
import ./workspace { Inputs, Workspace }

pub type Machine {
  // The most lanes that a loop fills at once, and how many the registers have now.
  lane_limit: Size where it > 0,
  count: Size = 0,
  // A register may be longer than its lanes, and is only made longer when it has to be.
  registers: List<List<u32>> = [],
  spare: List<u32> = [],
  // The rows that the outer loop has left.
  scanned: Span = Span { start: 0, end: 0 },
  loops: List<LoopState> = [],
  picked: Picked = Picked {},
  probe: Cursor = Cursor(),
  // How many rows its loops have read, in all the routines that it has run.
  pub readonly visits: Int = 0,
}

// `is_over` is for the search that begins with the loop, if any, and has an item for each lane.
type LoopState {
  lane_count: Size = 0,
  run: Int = 0,
  cursor: Cursor = Cursor(),
  is_over: List<Bool> = [],
}

pub fn Machine.new(lane_limit: Size) -> Machine {
  require lane_limit > 0

  room = List.filled(lane_limit + spare_lanes, u32(0))
  Machine { lane_limit, picked: Picked { lanes: room, rows: room } }
}

// Adds what a routine finds to the workspace, and returns the number of matches. Its outer loop
// reads the rows `outer`, and its indexes must have been prepared.
pub fn Machine.run(
  edit self,
  routine: Routine,
  outer: Span,
  inputs: Inputs,
  edit workspace: Workspace,
) -> Int fails Problem {
  @registers.grow_to(routine.register_count, [])
  @loops.grow_to(routine.loop_count, LoopState {})
  (@count, @scanned) = (1, outer)
  var address = start_address, matches = 0
  loop {
    op = routine.code[address]
    address += 1
    match op {
      :halt => return matches
      :constant(register, number) => @lanes_of(register).fill(inputs.constants[number])
      :open(over) => @open(over)
      :next(over) => {
        if over.cursor == 0 {
          @scan(over, inputs, workspace)
        } else {
          @advance(over, inputs, workspace)
        }

        @visits += @count
        if @count == 0 { address = over.on_end }
      }
      :begin_search(search) => @begin_search(search)
      :check(test, live, otherwise) => {
        @keep(@passing(test, inputs, workspace), live)
        if @count == 0 { address = otherwise }
      }
      :emit(output, then) => {
        workspace.tables[output.member].insert(Candidates {
          lists: @registers,
          count: @count,
          values: output.values,
          origin: routine.origin,
          witnesses: output.witnesses,
        })

        matches += @count
        address = then
      }
    }
  }
}

inline fn Machine.open(edit self, over: Loop) {
  edit state = @loops[over.cursor]
  (state.lane_count, state.run) = (@count, -1)
  state.cursor.close()
}

// The outer loop starts from one lane, so all that it keeps is the number of that lane.
fn Machine.scan(edit self, over: Loop, inputs: Inputs, workspace: Workspace) {
  start = @scanned.start
  @count = min(@scanned.size(), if over.takes_one { 1 } else { @lane_limit })
  if over.searches.any(search => @loops[search.number].is_over[0]) { @count = 0 }
  if @count == 0 { return }
  @scanned.start = if over.takes_one { @scanned.end } else { start + @count }

  for move in over.kept { @lanes_of(move.into).fill(0) }
  count = @count
  shape = inputs.shapes[over.lookup.shape]
  for move in over.loaded {
    edit lanes = @lanes_of(move.into)
    if shape.member is some(member) {
      rows = if shape.contest is none { workspace.tables[member].rows } else { workspace.winners }
      lanes.copy_from(rows.columns[move.from][start..start + count])
    } else {
      inputs.table(over.lookup.shape).read(move.from, start, edit lanes)
    }
  }
}

// Fills an inner loop's registers with its next rows, from the first run that has any left.
fn Machine.advance(edit self, over: Loop, inputs: Inputs, workspace: Workspace) {
  @count = if @loops[over.cursor].run < 0 { 0 } else { @pick(over) }
  while @count == 0 {
    edit state = @loops[over.cursor]
    index = workspace.run_of(inputs, over.lookup, state.run + 1) else return
    state.run += 1
    seek(index, over.lookup, @registers, state.lane_count, edit state.cursor)
    @count = @pick(over)
  }

  index = workspace.run_of(inputs, over.lookup, @loops[over.cursor].run) else panic("it has rows")
  for move in over.kept { @copy_picked(move.from, move.into) }
  for move in over.loaded {
    edit register = @registers[move.into]
    register.grow_to(@count, 0)
    gather(index.columns[move.from], @picked.rows[..@count], edit register[..@count])
  }
}

inline fn Machine.pick(edit self, over: Loop) -> Size {
  if over.takes_one { return @loops[over.cursor].cursor.pick_firsts(edit @picked) }
  if over.searches.is_empty() {
    return @loops[over.cursor].cursor.pick_all(@lane_limit, edit @picked)
  }

  var cursor = replace(edit @loops[over.cursor].cursor, Cursor())
  count = cursor.pick_some(
    @lane_limit,
    lane => over.searches.any(
      search => @loops[search.number].is_over[@registers[search.register][lane]]
    ),
    edit @picked,
  )

  @loops[over.cursor].cursor = cursor
  count
}

fn Machine.begin_search(edit self, search: Search) {
  for lane, edit number in @lanes_of(search.register) { number = u32(lane) }
  edit is_over = @loops[search.number].is_over
  is_over.clear()
  is_over.grow_to(@count, false)
}

// Picks the lanes that pass a test, and returns how many there are.
fn Machine.passing(edit self, test: Test, inputs: Inputs, workspace: Workspace) -> Size {
  match test {
    :equal(left, right) => {
      (lefts, rights) = (@registers[left][..@count], @registers[right][..@count])
      select(@count, lane => lefts[lane] == rights[lane], edit @picked.lanes)
    }
    :compare(left, operator, right, way) => {
      (lefts, rights) = (@registers[left][..@count], @registers[right][..@count])
      operator.passing(lefts, rights, way, inputs.symbols, edit @picked.lanes)
    }
    :absent(lookup) => {
      index = workspace.run_of(inputs, lookup, 0) else panic("what's negated is complete")
      seek(index, lookup, @registers, @count, edit @probe)
      (starts, ends) = (@probe.starts[..@count], @probe.ends[..@count])
      select(@count, lane => starts[lane] == ends[lane], edit @picked.lanes)
    }
    :first(search) => {
      began = @registers[search.register][..@count]
      edit is_over = @loops[search.number].is_over[..]
      select(@count, lane => not replace(edit is_over[began[lane]], true), edit @picked.lanes)
    }
  }
}

// Leaves some registers with just the first `count` lanes that were picked.
inline fn Machine.keep(edit self, count: Size, live: [Register]) {
  if count == replace(edit @count, count) { return }
  for register in live { @copy_picked(register, register) }
}

inline fn Machine.copy_picked(edit self, from: Register, into: Register) {
  @spare.grow_to(@count, 0)
  gather(@registers[from], @picked.lanes[..@count], edit @spare[..@count])
  swap(edit @spare, edit @registers[into])
}

// Returns a register's lanes, to be filled.
inline fn Machine.lanes_of(edit self, register: Register) -> edit [u32] {
  @registers[register].grow_to(@count, 0)
  @registers[register][..@count]
}

inline fn seek(
  index: SortedIndex,
  lookup: Lookup,
  registers: [List<u32>],
  count: Size,
  edit cursor: Cursor,
) {
  key = lookup.key[..]
  cursor.reset(count)
  index.seek(
    key.size,
    place => registers[key[place]][..count],
    edit cursor.starts,
    edit cursor.ends,
  )

  for (operator, register) in lookup.limits {
    limit(
      index.columns[key.size],
      operator,
      registers[register][..count],
      edit cursor.starts,
      edit cursor.ends,
    )
  }
}
