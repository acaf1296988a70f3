// The register machine.
//
// It only reads the database. It pauses when it has a batch of facts, so that its caller can insert
// them, and then carries on. So a rule that finds the same facts many times needs no more memory.

import ./bytecode { Address, Lookup, Register, Routine, start_address }
import ./database { Database }
import ./index { Index, Span }

// A batch stays in the processor's cache, and is long enough for its inserts to overlap.
const batch_size = 512

pub type Machine {
  registers: List<u32>,
  cursors: List<Cursor> = [],
  address: Address = start_address,
  // What the last call of `resume` emitted, and how many times.
  pub readonly output: List<u32> = [],
  pub readonly emitted: Size = 0,
}

// A loop's place. A seek also has the next run to search, and the row where its window ends.
type Cursor { at: Int = 0, end: Int = 0, next_run: Int = 0, row_limit: Int = 0 }

pub type Pause = halted | batch_full

pub fn Machine.new(take constants: List<u32>) -> Machine { Machine { registers: constants } }

pub fn Machine.start(edit self, routine: Routine) {
  @registers.grow_to(routine.register_count, 0)
  @cursors.grow_to(routine.condition_count, Cursor {})
  @address = start_address
}

// Runs the routine that was started, whose indexes must have been prepared.
pub fn Machine.resume(edit self, routine: Routine, database: Database) -> Pause {
  @output.clear()
  @emitted = 0
  edit registers = @registers[..]
  edit cursors = @cursors[..]
  code = routine.code[..]
  var address = @address
  loop {
    op = code[address]
    address += 1
    match op {
      :halt => return :halted
      :scan(over) => {
        rows = database.rows(over.relation, over.window)
        cursors[over.cursor] = Cursor { at: rows.start, end: rows.end }
      }
      :next_row(over) => {
        edit cursor = cursors[over.cursor]
        if cursor.at < cursor.end {
          row = database.tables[over.relation].row(cursor.at)
          load(edit registers, over.into, row)
          registers[over.into + row.size] = u32(cursor.at)
          cursor.at += 1
        } else {
          address = over.on_end
        }
      }
      :seek(over, _) => cursors[over.cursor] = Cursor {
        row_limit: database.rows(over.relation, over.window).end,
      }
      :next_entry(over, lookup) => {
        index = database.indexes[lookup.index]
        if cursors[over.cursor].advance(index, lookup, registers) is some(at) {
          load(edit registers, over.into, index.entry(at))
        } else {
          address = over.on_end
        }
      }
      :check_equal(left, right, otherwise) => if registers[left] != registers[right] {
        address = otherwise
      }
      :check_absent(lookup, otherwise) => if has_key(
        database.indexes[lookup.index],
        lookup,
        registers,
      ) {
        address = otherwise
      }
      :check_empty(relation, otherwise) => if database.tables[relation].size > 0 {
        address = otherwise
      }
      :emit(operands, then) => {
        for register in operands { @output.push(registers[register]) }
        @emitted += 1
        address = then
        if @emitted == batch_size {
          @address = address
          return :batch_full
        }
      }
    }
  }
}

// Returns the place of the next entry that has the key and is in the cursor's window.
inline fn Cursor.advance(edit self, index: Index, lookup: Lookup, registers: [u32]) -> Int? {
  while @at == @end {
    if @next_run == index.run_count() { return none }
    span = index.matches(@next_run, position => registers[lookup.key[position]])
    (@at, @end) = (span.start, span.end)
    @next_run += 1
  }

  // A key's rows come in order, so the first that's past the window ends the loop.
  if index.row_at(@at) >= @row_limit { return none }
  @at += 1
  @at - 1
}

inline fn has_key(index: Index, lookup: Lookup, registers: [u32]) -> Bool {
  for run in 0..index.run_count() {
    span = index.matches(run, position => registers[lookup.key[position]])
    if span.start < span.end { return true }
  }

  false
}

inline fn load(edit registers: [u32], into: Register, values: [u32]) {
  for offset, value in values { registers[into + offset] = value }
}
