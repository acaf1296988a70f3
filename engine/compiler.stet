// Turns one rule into a routine of nested loops.

import ./bytecode {
  Access, Address, Lookup, Loop, Move, Op, Output, Register, Routine, Search, Shape, Test, Window,
  halt_address, windows_in,
}
import ./clause { Clause, Constraint, Goal, Operand, Variable }
import ./nest { Bound, Level, levels_of }
import ./orders { begins_with, order_from }
import ./selection { Selection }

// What the routines of one stratum share.
pub type Compiler {
  // The stratum's relations, each with the order that its columns will be stored in.
  members: Map<Size, [Size]>,
  // The order that any other relation's columns are stored in.
  orders: [List<Size>],
  pub readonly shapes: Set<Shape> = Set(),
}

// A routine that's partly written.
type Draft {
  code: List<Op> = [:halt],
  shapes: List<Size> = [],
  register_count: Size = 0,
  // Where each variable's value is, once a loop has loaded it.
  variables: List<Register?>,
  // The searches that have begun and not ended, each with the depth where it does.
  searches: List<(Search, Size)> = [],
  // Where to go for more lanes: to the innermost loop.
  on_empty: Address = halt_address,
}

pub fn Compiler.new(take members: Map<Size, [Size]>, orders: [List<Size>]) -> Compiler {
  Compiler { members, orders }
}

// Compiles a valid rule, with a window for each `when` condition, and with its loops in `order`. If
// one is `latest`, that's the outer loop, so the work is in proportion to what the last round
// found. The outer loop reads its relation as it's stored, unless it's to be `sorted_by` a column.
pub fn Compiler.compile(
  edit self,
  clause: Clause,
  windows: [Window],
  order: [Size],
  sorted_by: Size? = none,
) -> Routine {
  require clause.is_valid(), windows.size == clause.present.size, order.size == windows.size
  require order.all(position => windows[position] != :latest or position == order[0])

  // There's a loop for each condition, and it has that condition's window.
  claim windows_in(result.code) == order.map(position => windows[position])

  var draft = Draft { variables: List.filled(clause.variable_count, none) }
  draft.add_comparisons(clause.constraints.filter(it => it.variables().is_empty()))
  for goal in clause.absent {
    invariant windows_in(draft.code) == []

    if goal.variables().is_empty() { @add_absence(edit draft, goal) }
  }

  for depth, level in levels_of(clause, order) {
    invariant windows_in(draft.code) == order[..depth].map(position => windows[position])

    (goal, window) = (clause.present[level.condition], windows[level.condition])

    // The outer loop runs only once, and one pass over its rows costs less than indexing them.
    lookup = if depth == 0 {
      @scan(edit draft, goal, window, sorted_by)
    } else {
      @lookup(edit draft, goal, window, level.bounds)
    }

    // A complete relation's shape has already been filtered.
    shape = @shapes.key_at(lookup.shape)
    var tests = level.constraints.map(position => clause.constraints[position])
    if shape.member is not none { tests.extend(goal.filters) }
    draft.add_loop(goal, level, depth, lookup, shape.order, is_compared: tests.size > 0)
    draft.add_comparisons(tests)
    for position in level.absences {
      invariant windows_in(draft.code) == order[..depth + 1].map(it => windows[it])

      @add_absence(edit draft, clause.absent[position])
    }

    draft.end_search(depth)
  }

  @add_emit(edit draft, clause)
  Routine {
    rule: clause.rule,
    head: clause.head.relation,
    origin: clause.origin,
    code: draft.code,
    shapes: draft.shapes,
    register_count: draft.register_count,
    loop_count: order.size,
  }
}

fn Compiler.order_of(self, relation: Size) -> [Size] {
  @members.get(relation) else @orders[relation]
}

fn Compiler.add_emit(self, edit draft: Draft, clause: Clause) {
  claim windows_in(draft.code) == windows_in(old draft.code)

  head = clause.head
  output = Output {
    member: @members.position(head.relation) else panic("a rule's head is in its stratum"),
    values: @order_of(head.relation).map(column => draft.register_for(head.operands[column])),
    witnesses: clause.witnesses.map(variable => draft.register_for(:variable(variable))),
  }

  draft.code.push(:emit(output, draft.on_empty))
}

fn Compiler.add_absence(edit self, edit draft: Draft, goal: Goal) {
  claim windows_in(draft.code) == windows_in(old draft.code)

  test = Test.absent(@lookup(edit draft, goal, :all, []))
  draft.add_check(test, [])
}

fn Compiler.scan(
  edit self,
  edit draft: Draft,
  goal: Goal,
  window: Window,
  sorted_by: Size?,
) -> Lookup {
  claim result.window == window
  claim windows_in(draft.code) == windows_in(old draft.code)

  order = if sorted_by is some(column) {
    order_from([column], goal.operands.size)
  } else {
    copy @order_of(goal.relation)
  }

  shape = @shape(goal, order, :scan)
  draft.shapes.insert(0, shape)
  Lookup { shape, window, key: [] }
}

// Looks a goal up by all of its columns that have values so far, and by any bounds on one more.
fn Compiler.lookup(
  edit self,
  edit draft: Draft,
  goal: Goal,
  window: Window,
  bounds: [Bound],
) -> Lookup {
  claim result.window == window
  claim windows_in(draft.code) == windows_in(old draft.code)

  known = goal.known_columns(variable => draft.variables[variable] is not none)
  stored = @order_of(goal.relation)
  bounded = bounds.first_items(1).map(bound => bound.column)
  order = if begins_with(stored, known) and stored[known.size..].starts_with(bounded) {
    copy stored
  } else {
    order_from(known + bounded, stored.size)
  }

  shape = @shape(goal, order, if known.is_empty() { :whole } else { :keyed })
  draft.shapes.push_unique(shape)
  Lookup {
    shape,
    window,
    key: order[..known.size].map(column => draft.register_for(goal.operands[column])),
    limits: bounds.map(it => (it.operator, draft.register_for(:variable(it.variable)))),
  }
}

fn Compiler.shape(edit self, goal: Goal, order: [Size], access: Access) -> Size {
  member = @members.position(goal.relation).map(at => Size(at))
  var shape = Shape { relation: goal.relation, member, order, access, contest: goal.contest }
  if member is none { shape.filters = Selection.of(goal).filters }
  @shapes.add(shape)
  @shapes.position(shape) else panic("the shape was just added")
}

// Writes the loop for one condition, and the tests of the columns that weren't in its key.
fn Draft.add_loop(
  edit self,
  goal: Goal,
  level: Level,
  depth: Size,
  lookup: Lookup,
  order: [Size],
  is_compared: Bool,
) {
  claim windows_in(@code) == windows_in(old @code) + [lookup.window]

  has_tests =
    is_compared or level.absences.size > 0 or lookup.key.size + level.loaded.size < order.size
  takes_one = level.needed_until == depth and not has_tests
  if not takes_one and level.needed_until is some(end) { @begin_search(depth, end) }

  searches = @searches.map(((search, _)) => search)
  kept = @keep_registers()
  var loaded = List<Move>(), tested = List<(Register, Operand)>()
  for place in lookup.key.size..order.size {
    into = @new_register()
    loaded.push(Move { into, from: place })
    match goal.operands[order[place]] {
      :variable(it) if @variables[it] is none => @variables[it] = into
      operand => tested.push((into, operand))
    }
  }

  over = Loop { cursor: depth, lookup, takes_one, searches, kept, loaded, on_end: @on_empty }
  @code.extend([:open(over), :next(over)])
  @on_empty = @code.size - 1
  while tested.pop() is some((register, operand)) {
    invariant windows_in(@code) == windows_in(old @code) + [lookup.window]

    test = Test.equal(register, @register_for(operand))
    @add_check(test, tested.map(((untested, _)) => untested))
  }
}

fn Draft.add_comparisons(edit self, constraints: [Constraint]) {
  claim windows_in(@code) == windows_in(old @code)

  for it in constraints {
    test = Test.compare(@register_for(it.left), it.operator, @register_for(it.right), it.way)
    @add_check(test, [])
  }
}

// A search that would end with the one around it adds nothing.
fn Draft.begin_search(edit self, depth: Size, end: Size) {
  if @searches.last()?.1 == end { return }
  search = Search { number: depth, register: @new_register() }
  @code.push(:begin_search(search))
  @searches.push((search, end))
}

fn Draft.end_search(edit self, depth: Size) {
  claim windows_in(@code) == windows_in(old @code)

  if @searches.last()?.1 == depth and @searches.pop() is some((search, _)) {
    @add_check(:first(search), [])
  }
}

// A test drops lanes from the variables and the searches, and from any other registers given.
fn Draft.add_check(edit self, take test: Test, others: [Register]) {
  claim windows_in(@code) == windows_in(old @code)

  live =
    @variables.filter_map(register => register) + @searches.map(((search, _)) => search.register)
  @code.push(:check(test, live + others, @on_empty))
}

// Gives the variables and the searches new registers, since a new loop has lanes of its own.
fn Draft.keep_registers(edit self) -> List<Move> {
  var kept = List<Move>()
  for edit register in @variables {
    from = register else continue
    register = @register_count + kept.size
    kept.push(Move { into: @register_count + kept.size, from })
  }

  for edit entry in @searches {
    kept.push(Move { into: @register_count + kept.size, from: entry.0.register })
    entry.0.register = @register_count + kept.size - 1
  }

  @register_count += kept.size
  kept
}

// A constant's register is only good until the next test or loop.
fn Draft.register_for(edit self, operand: Operand) -> Register {
  claim windows_in(@code) == windows_in(old @code)

  match operand {
    :variable(it) => @variables[it] else panic("a valid rule gives each variable a value")
    :constant(number) => {
      register = @new_register()
      @code.push(:constant(register, number))
      register
    }
    :anything => panic("a valid rule's head has no blank")
  }
}

fn Draft.new_register(edit self) -> Register {
  @register_count += 1
  @register_count - 1
}
