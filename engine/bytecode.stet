// The machine's instructions.
//
// A routine runs one rule, as a nest of loops with one for each `when` condition. A register holds
// a column of values, and each instruction works on all of its lanes, so one pass of a loop handles
// many rows. Every jump goes back: to a loop, for its next rows, or to the `halt` at address 0.

import ./clause { Constraint, Operand }
import ./comparing { Operator, Way }
import ./contest { Contest }
import ./origin { Origin }
import ./printing { on_one_line }
import ./schema { Schema }
import ./selection { Selection }

pub type Register = Size
pub type Address = Size

pub const halt_address = 0
pub const start_address = 1

// Which of a relation's facts a loop sees: those that the last round found, those from before it,
// or both. No loop sees what the current round finds.
pub type Window = latest | earlier | all

pub type Op =
  | halt
  | constant(Register, Size)
  // Starts a loop for the present lanes.
  | open(Loop)
  // Fills a loop's registers with its next rows, or jumps if there are none.
  | next(Loop)
  | begin_search(Search)
  // Drops the lanes that fail a test from the registers, and jumps if none is left.
  | check(Test, List<Register>, Address)
  // Outputs each lane's fact, and jumps.
  | emit(Output, Address)

pub type Test =
  | equal(Register, Register)
  | compare(Register, Operator, Register, Way)
  | absent(Lookup)
  // Passes the first lane to get here from each of the search's, which is then over.
  | first(Search)

// Some loops whose values nothing later uses, so that one match is as good as all of them. The
// register says which of the lanes that began the search each lane came from.
pub data Search { number: Size, register: Register }

pub data Loop {
  cursor: Size,
  lookup: Lookup,
  // Whether one row for each lane is enough.
  takes_one: Bool,
  // The searches that it's part of.
  searches: List<Search>,
  // A lane for each row gets these from the lane that found the row, and these from the row itself.
  kept: List<Move>,
  loaded: List<Move>,
  on_end: Address,
}

// `from` is a register, or a place in a shape's order.
pub data Move { into: Register, from: Size }

// The limits are on the column that follows the key, which goes on the left of each operator.
pub data Lookup {
  shape: Size,
  window: Window,
  key: List<Register>,
  limits: List<(Operator, Register)> = [],
}

// A relation as some routine needs it, with its columns in an order. `member` is its position in
// the stratum, if it's still being derived. If it isn't, the shape has only the facts that pass its
// filters. With a contest, a scan reads only the winners.
pub data Shape {
  relation: Size,
  member: Size?,
  order: List<Size>,
  access: Access,
  filters: List<Constraint> = [],
  contest: Contest? = none,
}

pub fn Shape.selection(self) -> Selection { Selection { relation: @relation, filters: @filters } }

// An outer loop scans. An inner one uses an index, and reads all of it if it has no key.
pub type Access = scan | keyed | whole

// The values are in the order that the stratum's member is stored in.
pub data Output { member: Size, values: List<Register>, witnesses: List<Register> }

pub data Routine {
  // The rule's position in the list that was compiled, and the relation that this derives for it.
  rule: Size,
  head: Size,
  origin: Origin,
  code: List<Op>,
  // The shapes that it reads. The first is its outer loop's, if it has one.
  shapes: List<Size>,
  register_count: Size,
  // Each loop has a cursor, and there are no more searches than loops.
  loop_count: Size,
}

// The window of each loop, outermost first.
pub spec fn windows_in(code: [Op]) -> [Window] {
  code.flat_map(op => if op is :next(it) { [it.lookup.window] } else { [] })
}

// Returns a line for each instruction, with its address.
pub fn Routine.listing(self, schema: Schema, shapes: [Shape]) -> List<Text> {
  List.filled_by(@code.size, address => {
    on_one_line("{address} {describe(@code[address], schema, shapes)}")
  })
}

fn describe(op: Op, schema: Schema, shapes: [Shape]) -> Text {
  match op {
    :halt => "halt"
    :constant(register, number) => "set r{register} to k{number}"
    :open(it) => {
      verb = if shapes[it.lookup.shape].access is :scan { "scan" } else { "seek" }
      amount = if it.takes_one { "one of " } else { "" }
      "{verb} c{it.cursor} {amount}{it.lookup.window} {describe_lookup(it.lookup, schema, shapes)}"
    }
    :next(it) => {
      order = shapes[it.lookup.shape].order
      kept = it.kept.map(move => "r{move.into}=r{move.from} ")
      loaded = it.loaded.map(move => "r{move.into}=[{order[move.from]}] ")
      "next c{it.cursor} {(kept + loaded).join("")}else {it.on_end}"
    }
    :begin_search(it) => "begin s{it.number} in r{it.register}"
    :check(test, _, otherwise) => match test {
      :equal(left, right) => "equal r{left} r{right} else {otherwise}"
      :compare(left, operator, right, way) =>
        "compare {operator.between("r{left}", "r{right}", way)} else {otherwise}"
      :absent(lookup) => "absent {describe_lookup(lookup, schema, shapes)} else {otherwise}"
      :first(it) => "first of s{it.number} in r{it.register} else {otherwise}"
    }
    :emit(it, then) => {
      witnesses = if it.witnesses.is_empty() { "" } else { "by {names_of(it.witnesses)}" }
      "emit {names_of(it.values)}{witnesses}then {then}"
    }
  }
}

fn names_of(registers: [Register]) -> Text { registers.map(number => "r{number} ").join("") }

fn describe_lookup(lookup: Lookup, schema: Schema, shapes: [Shape]) -> Text {
  shape = shapes[lookup.shape]
  relation = schema.relations[shape.relation]
  var tests = shape.filters.map(
    it => it.operator.between(describe_side(it.left), describe_side(it.right), it.way)
  )
  for (operator, register) in lookup.limits {
    tests.push(operator.between("[{shape.order[lookup.key.size]}]", "r{register}", :as_text))
  }

  if shape.contest is some(it) {
    group = List.filled_by(it.listed.size, column => "[{column}]")
    tests.push(it.extreme.among("[{it.listed.size}]", group, it.way))
  }

  suffix = if tests.is_empty() { "" } else { " where {tests.join(" and ")}" }
  if shape.access is :scan { return "{relation.name}{suffix}" }
  var columns = List<Text>.filled(relation.arity, "_")
  for place, register in lookup.key { columns[shape.order[place]] = "r{register}" }
  "{relation.name}({columns.join(", ")}){suffix}"
}

fn describe_side(operand: Operand) -> Text {
  match operand {
    :variable(column) => "[{column}]"
    :constant(number) => "k{number}"
    :anything => "_"
  }
}
