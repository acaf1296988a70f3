// The register machine.
//
// It only reads the database. It pauses when it has a batch of facts, so that its caller can insert
// them, and then carries on. So a rule that finds the same facts many times needs no more memory.

import ./batch { Batch }
import ./bytecode { Address, Lookup, Register, Routine, halt_address, start_address }
import ./database { Database }
import ./index { Index, Span }

pub type Machine {
  registers: List<u32>,
  cursors: List<Cursor> = [],
  address: Address = halt_address,
  // The rows of the outer loop that this machine was dealt.
  part: Span = Span { start: 0, end: 0 },
}

// A loop's place. A seek also has the next run to search, and the row where its window ends.
type Cursor { at: Int = 0, end: Int = 0, next_run: Int = 0, row_limit: Int = 0 }

pub fn Machine.new(constants: [u32]) -> Machine { Machine { registers: constants } }

pub fn Machine.start(edit self, routine: Routine, part: Span) {
  @registers.grow_to(routine.register_count, 0)
  @cursors.grow_to(routine.condition_count, Cursor {})
  @address = start_address
  @part = part

  // The spare room keeps another machine's registers and cursors off these cache lines.
  @registers.reserve(64)
  @cursors.reserve(8)
}

pub fn Machine.has_halted(self) -> Bool { @address == halt_address }

// Runs the routine that was started, until it halts or has put `batch_size` facts in the batch. Its
// indexes must have been prepared.
pub fn Machine.resume(
  edit self,
  routine: Routine,
  database: Database,
  edit batch: Batch,
  batch_size: Size,
) {
  arity = database.tables[routine.head].arity
  batch.reset(arity + routine.condition_count)
  edit registers = @registers[..]
  edit cursors = @cursors[..]
  code = routine.code[..]
  var address = @address
  loop {
    op = code[address]
    address += 1
    match op {
      :halt => {
        @address = halt_address
        return
      }
      :scan(over) => {
        rows = database.rows(over.relation, over.window)
        cursors[over.cursor] = Cursor { at: rows.start, end: rows.end }
      }
      :scan_part(over) => cursors[over.cursor] = Cursor { at: @part.start, end: @part.end }
      :next_row(over) => {
        edit cursor = cursors[over.cursor]
        if cursor.at < cursor.end {
          row = database.tables[over.relation].row(cursor.at)
          load(edit registers, over.into, row)
          registers[over.into + row.size] = u32(cursor.at)
          cursor.at += 1
        } else {
          address = over.on_end
        }
      }
      :seek(over, _) => cursors[over.cursor] = Cursor {
        row_limit: database.rows(over.relation, over.window).end,
      }
      :next_entry(over, lookup) => {
        index = database.indexes[lookup.index]
        if cursors[over.cursor].advance(index, lookup, registers) is some(at) {
          load(edit registers, over.into, index.entry(at))
        } else {
          address = over.on_end
        }
      }
      :check_equal(left, right, otherwise) => if registers[left] != registers[right] {
        address = otherwise
      }
      :check_absent(lookup, otherwise) => {
        if has_key(database.indexes[lookup.index], lookup, registers) { address = otherwise }
      }
      :check_empty(relation, otherwise) => if database.tables[relation].size > 0 {
        address = otherwise
      }
      :emit(operands, then) => {
        batch.add(arity, at => registers[operands[at]])
        address = then
        if batch.size == batch_size {
          @address = address
          return
        }
      }
    }
  }
}

// Returns the place of the next entry that has the key and is in the cursor's window.
inline fn Cursor.advance(edit self, index: Index, lookup: Lookup, registers: [u32]) -> Int? {
  while @at == @end {
    if @next_run == index.run_count() { return none }
    span = index.matches(@next_run, position => registers[lookup.key[position]])
    (@at, @end) = (span.start, span.end)
    @next_run += 1
  }

  // A key's rows come in order, so the first that's past the window ends the loop.
  if index.row_at(@at) >= @row_limit { return none }
  @at += 1
  @at - 1
}

inline fn has_key(index: Index, lookup: Lookup, registers: [u32]) -> Bool {
  for run in 0..index.run_count() {
    span = index.matches(run, position => registers[lookup.key[position]])
    if span.start < span.end { return true }
  }

  false
}

inline fn load(edit registers: [u32], into: Register, values: [u32]) {
  for offset, value in values { registers[into + offset] = value }
}
