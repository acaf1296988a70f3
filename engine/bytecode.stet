// The machine's instructions.
//
// A routine runs one rule, as a nest of loops with one for each `when` condition. A loop loads each
// row's values and then its number into consecutive registers. Every jump goes back: to a loop, for
// its next row, or to the `halt` at address 0.

import ./schema { Schema }

pub type Register = Size
pub type Address = Size

pub const halt_address = 0
pub const start_address = 1

// Which of a relation's facts a loop sees: those that the last round found, those from before it,
// or both. No loop sees what the current round finds.
pub type Window = latest | earlier | all

pub type Op =
  | halt
  // Points a cursor at a range of a table's rows.
  | scan(Loop)
  // The same, but just at the part of those rows that this machine was dealt.
  | scan_part(Loop)
  // Loads a scan's next row, or jumps if there's none.
  | next_row(Loop)
  // Points a cursor at the entries of an index that have a key.
  | seek(Loop, Lookup)
  // Loads a seek's next entry, or jumps if there's none.
  | next_entry(Loop, Lookup)
  // Each of these three jumps to its address unless its test passes.
  | check_equal(Register, Register, Address)
  | check_absent(Lookup, Address)
  | check_empty(Size, Address)
  // Outputs the registers, which hold the head's values and then the row that each condition
  // matched, and jumps.
  | emit(List<Register>, Address)

pub data Loop { cursor: Size, relation: Size, window: Window, into: Register, on_end: Address }
pub data Lookup { index: Size, key: List<Register> }

// An index that some routine needs: a relation, sorted by some of its columns.
pub data IndexShape { relation: Size, columns: List<Size> }

pub data Routine {
  // The rule's position in the list that was compiled.
  rule: Size,
  head: Size,
  // The relation whose latest facts the outer loop reads, if the rule is recursive.
  driver: Size?,
  // The outer loop, if several machines can each take a part of its rows.
  split: Loop?,
  code: List<Op>,
  indexes: List<Size>,
  register_count: Size,
  // The number of `when` conditions. Each has a cursor, and gives each new fact a premise.
  condition_count: Size,
}

// Returns a line for each instruction, with its address.
pub fn Routine.listing(self, schema: Schema, shapes: [IndexShape]) -> List<Text> {
  List.filled_by(@code.size, address => "{address} {describe(@code[address], schema, shapes)}")
}

fn describe(op: Op, schema: Schema, shapes: [IndexShape]) -> Text {
  match op {
    :halt => "halt"
    :scan(it) => "scan c{it.cursor} {it.window} {schema.relations[it.relation].name}"
    :scan_part(it) => "scan c{it.cursor} part of {it.window} {schema.relations[it.relation].name}"
    :seek(it, lookup) => "seek c{it.cursor} {it.window} {describe_lookup(lookup, schema, shapes)}"
    :next_row(it) | :next_entry(it, _) => {
      last = it.into + schema.relations[it.relation].arity
      "next c{it.cursor} into r{it.into}..r{last} else {it.on_end}"
    }
    :check_equal(left, right, otherwise) => "equal r{left} r{right} else {otherwise}"
    :check_absent(lookup, otherwise) =>
      "absent {describe_lookup(lookup, schema, shapes)} else {otherwise}"
    :check_empty(relation, otherwise) => "empty {schema.relations[relation].name} else {otherwise}"
    :emit(registers, then) => "emit {registers.map(number => "r{number} ").join("")}then {then}"
  }
}

fn describe_lookup(lookup: Lookup, schema: Schema, shapes: [IndexShape]) -> Text {
  shape = shapes[lookup.index]
  relation = schema.relations[shape.relation]
  var columns = List<Text>.filled(relation.arity, "_")
  for position, column in shape.columns { columns[column] = "r{lookup.key[position]}" }
  "{relation.name}({columns.join(", ")})"
}
