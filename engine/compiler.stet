// Turns one rule into a routine of nested loops.

import ./bytecode { Address, IndexShape, Lookup, Loop, Op, Register, Routine, Window, halt_address }
import ./rules { Atom, Rule, Term }
import ./schema { Schema }
import ./validation { is_bound }

// What all of a program's routines share. The constants are in the first registers, in order.
pub type Compiler {
  pub readonly schema: Schema,
  pub readonly constants: Set<Text>,
  pub readonly shapes: Set<IndexShape> = Set(),
}

// A routine that's partly written.
type Draft {
  code: List<Op> = [:halt],
  split: Loop? = none,
  indexes: List<Size> = [],
  register_count: Size,
  // Where each variable's value is, once a loop has loaded it.
  variables: Map<Text, Register> = Map(),
  // The positions of the conditions that have no code yet.
  present_left: List<Size>,
  absent_left: List<Size>,
  // Where to go when a condition fails: to the innermost loop whose next row could make it pass.
  on_failure: Address = halt_address,
  // Where to go after a fact is found: to the innermost loop whose next row could give another.
  on_success: Address = halt_address,
}

pub fn Compiler.new(rules: [Rule], take schema: Schema) -> Compiler {
  var constants = Set<Text>()
  for rule in rules {
    for atom in [rule.head] + rule.present + rule.absent {
      for term in atom.terms {
        if term is :value(value) { constants.add(value) }
      }
    }
  }

  Compiler { schema, constants }
}

// Compiles a valid rule, with a window for each `when` condition. If one is `latest`, that's the
// outer loop, so the work is in proportion to what the last round found.
pub fn Compiler.compile(edit self, rule: Rule, number: Size, windows: [Window]) -> Routine {
  require windows.size == rule.present.size, windows.count(window => window == :latest) <= 1
  require rule.head.terms.all(term => is_bound(rule, term))
  require rule.absent.all(atom => atom.terms.all(term => term is :anything or is_bound(rule, term)))

  var draft = Draft {
    register_count: @constants.size,
    present_left: List.filled_by(rule.present.size, position => position),
    absent_left: List.filled_by(rule.absent.size, position => position),
  }

  var row_registers = List<Register>.filled(rule.present.size, 0)
  @add_ready_absences(edit draft, rule)
  while draft.next_condition(rule, windows) is some(position) {
    row_registers[position] = @add_loop(edit draft, rule, position, windows[position])
  }

  head_registers =
    rule.head.terms.map(term => @register(draft, term) else panic("the head is bound"))
  draft.code.push(:emit(head_registers + row_registers, draft.on_success))

  Routine {
    rule: number,
    head: @schema.number(rule.head.relation),
    driver: windows.find(:latest).map(position => @schema.number(rule.present[position].relation)),
    split: draft.split,
    code: draft.code,
    indexes: draft.indexes,
    register_count: draft.register_count,
    condition_count: rule.present.size,
  }
}

// Chooses the next loop. After the latest facts it prefers a mere test, then a join, and then an
// atom with constants, and it leaves a cross product for last. Ties keep the rule's own order.
fn Draft.next_condition(self, rule: Rule, windows: [Window]) -> Size? {
  try @present_left.min_by(position => {
    atom = rule.present[position]
    is_join = variables_of(atom).any(name => @variables.has(name))
    has_constant = atom.terms.any(term => term is :value(_))
    (windows[position] != :latest, not @unloaded(atom).is_empty(), not is_join, not has_constant)
  })
}

// Writes the loop for one condition, and the tests that its row makes possible. Returns the
// register that gets the row's number.
fn Compiler.add_loop(
  edit self,
  edit draft: Draft,
  rule: Rule,
  position: Size,
  window: Window,
) -> Register {
  atom = rule.present[position]
  loaded = draft.unloaded(atom)
  is_outermost = draft.present_left.size == rule.present.size
  draft.present_left.retain(other => other != position)

  into = draft.register_count
  draft.register_count += atom.terms.size + 1
  over = Loop {
    cursor: position,
    relation: @schema.number(atom.relation),
    window,
    into,
    on_end: draft.on_failure,
  }

  // The outer loop runs only once, and one pass over its rows costs less than sorting them.
  key_columns = if is_outermost { List<Size>() } else { @known_columns(draft, atom) }
  if key_columns.is_empty() {
    draft.code.extend([:scan(over), :next_row(over)])
  } else {
    lookup = @lookup(edit draft, atom, key_columns)
    draft.code.extend([:seek(over, lookup), :next_entry(over, lookup)])
  }

  next = draft.code.size - 1
  for column, term in atom.terms {
    if key_columns.has(column) { continue }
    if @register(draft, term) is some(known) {
      draft.code.push(:check_equal(into + column, known, next))
    } else if term is :variable(name) {
      draft.variables[name] = into + column
    }
  }

  draft.on_failure = next
  @add_ready_absences(edit draft, rule)

  // If nothing further uses this row's values, one row that passes is as good as all of them.
  if loaded.any(name => mentions(rule.head, name)) {
    draft.on_success = next
  } else if not loaded.any(name => draft.still_needs(rule, name)) {
    draft.on_failure = over.on_end
  }

  // An outer loop that stops at its first row isn't split, as every part would do the same work.
  if is_outermost and draft.on_failure == next {
    draft.code[next - 1] = :scan_part(over)
    draft.split = over
  }

  into + atom.terms.size
}

// Writes the test for each `unless` condition whose variables have all been loaded.
fn Compiler.add_ready_absences(edit self, edit draft: Draft, rule: Rule) {
  ready = draft.absent_left.filter(position => draft.unloaded(rule.absent[position]).is_empty())
  draft.absent_left.retain(position => not ready.has(position))
  for position in ready {
    atom = rule.absent[position]
    columns = @known_columns(draft, atom)
    op: Op = if columns.is_empty() {
      :check_empty(@schema.number(atom.relation), draft.on_failure)
    } else {
      :check_absent(@lookup(edit draft, atom, columns), draft.on_failure)
    }

    draft.code.push(op)
  }
}

fn Compiler.lookup(edit self, edit draft: Draft, atom: Atom, columns: [Size]) -> Lookup {
  shape = IndexShape { relation: @schema.number(atom.relation), columns }
  @shapes.add(shape)
  index = @shapes.position(shape) else panic("the shape was just added")
  draft.indexes.push_unique(index)
  Lookup { index, key: atom.terms.filter_map(term => @register(draft, term)) }
}

fn Compiler.known_columns(self, draft: Draft, atom: Atom) -> List<Size> {
  var columns = List<Size>()
  for column, term in atom.terms {
    if @register(draft, term) is not none { columns.push(column) }
  }

  columns
}

// Returns the register that has a term's value, if one does so far.
fn Compiler.register(self, draft: Draft, term: Term) -> Register? {
  match term {
    :variable(name) => try draft.variables.get(name)
    :value(value) => try @constants.position(value)
    :anything => none
  }
}

fn Draft.unloaded(self, atom: Atom) -> List<Text> {
  variables_of(atom).filter(name => not @variables.has(name))
}

fn Draft.still_needs(self, rule: Rule, name: Str) -> Bool {
  @present_left.any(position => mentions(rule.present[position], name))
    or @absent_left.any(position => mentions(rule.absent[position], name))
}

fn mentions(atom: Atom, name: Str) -> Bool { atom.terms.has(:variable(name)) }

fn variables_of(atom: Atom) -> List<Text> {
  atom.terms.filter_map(term => if term is :variable(name) { name } else { none })
}
