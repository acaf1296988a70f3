// Rules with numbers in place of their names, which is how the engine reads them.

import ./comparing { Operator, Way }
import ./contest { Contest }
import ./origin { Origin }
import ./rules { Atom, Choice, Comparison, Rule, Term }
import ./schema { Schema }

pub type Variable = Size

// Only an `unless` has `anything`. In a `when`, each is a variable of its own.
pub type Operand = variable(Variable) | constant(Size) | anything

pub data Goal {
  relation: Size,
  operands: List<Operand>,
  // The filters of a `when` are the comparisons that can be made on its facts alone.
  filters: List<Constraint> = [],
  // With a contest, it matches only the facts that win.
  contest: Contest? = none,
}

pub data Constraint { left: Operand, operator: Operator, right: Operand, way: Way }

pub data Clause {
  name: Text,
  // The rule's position in the list that was compiled, and the origin of the facts that it derives.
  rule: Size,
  origin: Origin,
  head: Goal,
  present: List<Goal>,
  absent: List<Goal>,
  // The comparisons that are no condition's filter.
  constraints: List<Constraint>,
  // Its rule's choice, until that's split off into a helper and a goal that reads the winners.
  contest: Contest?,
  variable_count: Size,
  // The variables that aren't in the head. A fact keeps their values, and so its premises.
  witnesses: List<Variable>,
}

pub data Rulebook {
  // The clauses that derive each relation, in the order that they were given.
  clauses: List<List<Clause>>,
  constants: Set<Text> = Set(),
  // Each rule's comparisons, in the order written.
  comparisons: List<List<Constraint>> = [],
  // The relations from this one on are helpers, each with one clause that was split from a rule.
  first_helper: Size,
  // The clause that each such rule had at first, by the rule's position.
  written: Map<Size, Clause> = Map(),
}

pub fn Rulebook.new(rules: [Rule], schema: Schema) -> Rulebook {
  count = schema.relations.size
  var book = Rulebook { clauses: List.filled(count, List<Clause>()), first_helper: count }
  for number, rule in rules {
    var numbering = Numbering { aliases: aliases_in(rule.comparisons) }
    head = numbering.goal(rule.head, schema, edit book.constants, is_present: false)
    head_count = numbering.count
    var present =
      rule.present.map(atom => numbering.goal(atom, schema, edit book.constants, is_present: true))
    absent =
      rule.absent.map(atom => numbering.goal(atom, schema, edit book.constants, is_present: false))
    comparisons = rule.comparisons.map(it => Constraint {
      left: numbering.operand(it.left, edit book.constants, is_present: false),
      operator: it.operator,
      right: numbering.operand(it.right, edit book.constants, is_present: false),
      way: it.way,
    })

    contest = rule.choices.first().map(choice => numbering.contest(choice))
    constraints = share_out(comparisons, edit present)
    book.comparisons.push(comparisons)
    witnesses: List<Variable> = List.filled_by(numbering.count - head_count, at => head_count + at)
    book.clauses[head.relation].push(Clause {
      name: rule.name,
      rule: number,
      origin: Origin.of_clause(book.clauses[head.relation].size),
      head,
      present,
      absent,
      constraints,
      contest,
      variable_count: numbering.count,
      witnesses,
    })
  }

  book
}

// Makes each comparison a filter of all the goals that have its variables, and returns the rest.
fn share_out(comparisons: [Constraint], edit goals: [Goal]) -> List<Constraint> {
  // None is lost, unless it says that something equals itself as text, and none is made up.
  claim every it: Constraint {
    (result.has(it) or any goal in goals { goal.filters.has(it) })
      == (comparisons.has(it)
        and not (it.operator == :equal and it.way == :as_text and it.left == it.right))
  }

  // The joins already see to these.
  needed = comparisons.filter(it => not it.is_identity())
  for at, edit goal in goals {
    invariant every done in 0..at {
      every it in goals[done].filters { needed.has(it) }
    }

    goal.filters = needed.filter(it => goal.can_filter_by(it))
  }

  needed.filter(it => not goals.any(goal => goal.filters.has(it)))
}

fn Goal.can_filter_by(self, constraint: Constraint) -> Bool {
  variables = constraint.variables()
  variables.size > 0 and variables.all(it => @mentions(it))
}

// Whether it holds of just a range of symbols on one side, given the other.
pub fn Constraint.is_range(self) -> Bool { @way == :as_text and @operator != :unequal }

fn Constraint.is_identity(self) -> Bool {
  @operator == :equal and @way == :as_text and @left == @right
}

// Returns no clauses for a relation that only the facts mention.
pub fn Rulebook.deriving(self, relation: Size) -> [Clause] {
  if relation < @clauses.size { @clauses[relation] } else { [] }
}

// Returns the clause that derived a relation's fact, or none if it was given.
pub fn Rulebook.clause_for(self, relation: Size, origin: Origin) -> read Clause? {
  @clauses[relation][try origin.clause()]
}

pub fn Rulebook.is_helper(self, relation: Size) -> Bool {
  @first_helper <= relation < @clauses.size
}

// Returns the clause that has a rule's own conditions and choice, given any that was split from it.
pub fn Rulebook.as_written(self, clause: read Clause) -> read Clause {
  @written.get(clause.rule) else clause
}

// Whether any rule chooses as numbers. Those with choices have to have been split.
pub fn Rulebook.chooses_numbers(self) -> Bool {
  @written.any((_, clause) => clause.contest?.way == :as_numbers)
}

// Returns the most witnesses that these clauses have, for each relation that they derive.
pub fn witness_counts(clauses: [read Clause]) -> Map<Size, Size> {
  var counts = Map<Size, Size>()
  for clause in clauses {
    edit count = counts.get_or_insert(clause.head.relation, 0)
    count = max(count, clause.witnesses.size)
  }

  counts
}

// Whether its `when` conditions give a value to all that needs one.
pub fn Clause.is_valid(self) -> Bool {
  needed = @head.variables()
    + @absent.flat_map(goal => goal.variables())
    + @constraints.flat_map(it => it.variables())
  not @head.operands.has(:anything) and needed.all(it => @present.any(goal => goal.mentions(it)))
}

// Whether one of its `when` conditions is about one of these relations.
pub fn Clause.reads_any(self, relations: [Size]) -> Bool {
  @present.any(goal => relations.has(goal.relation))
}

// Whether a goal has all of the clause's variables.
pub fn Clause.is_covered_by(self, goal: Goal) -> Bool { @present.all(other => goal.covers(other)) }

pub fn Goal.covers(self, other: Goal) -> Bool { other.variables().all(it => @mentions(it)) }

pub fn Goal.mentions(self, variable: Variable) -> Bool { @operands.has(:variable(variable)) }

pub fn Goal.variables(self) -> List<Variable> {
  claim every it: Variable { result.has(it) == @mentions(it) }

  @operands.filter_map(operand => if operand is :variable(it) { it } else { none })
}

// Returns the columns that have a constant or a known variable.
pub fn Goal.known_columns(self, is_known: fn(Variable) -> Bool) -> List<Size> {
  var columns = List<Size>()
  for column, operand in @operands {
    if operand is :constant(_) or (operand is :variable(it) and is_known(it)) {
      columns.push(column)
    }
  }

  columns
}

pub fn Constraint.mentions(self, variable: Variable) -> Bool {
  @left == :variable(variable) or @right == :variable(variable)
}

// Returns the operator and the other side, as they'd be with the variable on the left.
pub fn Constraint.seen_from(self, variable: Variable) -> (Operator, Operand)? {
  if @left == :variable(variable) { return (@operator, @right) }
  if @right == :variable(variable) { (@operator.flipped(), @left) } else { none }
}

pub fn Constraint.variables(self) -> List<Variable> {
  [@left, @right].filter_map(operand => if operand is :variable(it) { it } else { none })
}

// Variables that are equal as text are one variable, so their conditions are joined like any
// others. Returns the name that stands for each of them.
fn aliases_in(comparisons: [Comparison]) -> Map<Text, Text> {
  var aliases = Map<Text, Text>()
  for it in comparisons {
    if it.operator != :equal or it.way != :as_text { continue }
    (:variable(left), :variable(right)) = (it.left, it.right) else continue
    kept = copy aliases.get_or_insert(left, left)
    merged = copy aliases.get_or_insert(right, right)
    for _, edit alias in aliases {
      if alias == merged { alias = kept }
    }
  }

  aliases
}

type Numbering { aliases: Map<Text, Text>, named: Map<Text, Variable> = Map(), count: Size = 0 }

fn Numbering.goal(
  edit self,
  atom: Atom,
  schema: Schema,
  edit constants: Set<Text>,
  is_present: Bool,
) -> Goal {
  operands = atom.terms.map(term => @operand(term, edit constants, is_present))
  Goal { relation: schema.number(atom.relation), operands }
}

fn Numbering.operand(
  edit self,
  term: Term,
  edit constants: Set<Text>,
  is_present: Bool,
) -> Operand {
  match term {
    :variable(name) => Operand.variable(@number(name))
    :value(value) => {
      constants.add(value)
      Operand.constant(constants.position(value) else panic("it was just added"))
    }
    :anything => if is_present { Operand.variable(@fresh()) } else { Operand.anything }
  }
}

fn Numbering.contest(edit self, choice: Choice) -> Contest {
  listed = choice.for_each.map(term => @variable(term))
  Contest { extreme: choice.extreme, way: choice.way, listed, chosen: @variable(choice.term) }
}

fn Numbering.variable(edit self, term: Term) -> Variable {
  :variable(name) = term else panic("a valid choice has only variables")
  @number(name)
}

fn Numbering.number(edit self, written: Str) -> Variable {
  name = Text(@aliases.get(written) else written)
  if not @named.has(name) { @named[name] = @fresh() }
  @named[name]
}

fn Numbering.fresh(edit self) -> Variable {
  @count += 1
  @count - 1
}
