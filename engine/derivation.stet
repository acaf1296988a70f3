// Why a fact holds, as steps that a person can check one at a time.

import ./block { Block }
import ./clause { Clause, Goal, Operand }
import ./contest { Contest }
import ./hashing { mix }
import ./origin { Origin, origin_place, witness_place }
import ./printing { on_one_line }
import ./rules { Atom, Choice, Comparison, Relation, Term }
import ./slots { Slots }
import ./solution { Solution }

// The last step is the fact that was asked about. It's a list and not a tree, since a fact may be
// used many times, and a tree could then be exponentially larger.
pub data Derivation { steps: List<Step> }

pub data Step { fact: Fact, reason: Reason }
pub data Fact { relation: Relation, values: List<Text> }
pub type Reason = given | derived(Inference)

pub data Inference {
  rule: Text,
  // For each of the rule's `when` conditions, the position of the earlier step that meets it.
  premises: List<Size>,
  // The rule's `unless` conditions with their variables filled in. No fact matches any of them.
  absent: List<Atom>,
  // The rule's comparisons with their variables filled in, in the order written. They all hold.
  comparisons: List<Comparison> = [],
  // The rule's choice with its variables filled in. No way of meeting the rule has a better value.
  choice: Choice? = none,
}

// The steps so far, and the facts whose premises are still being explained. It keeps its own stack,
// since a chain of premises can be as long as the number of rounds.
type Tracer {
  steps: List<Step> = [],
  // Finds a fact's step. Each step has a key, which is its relation and then its symbols.
  slots: Slots = Slots(40),
  keys: List<u32> = [],
  key_starts: List<Size> = [0],
  pending: List<Pending> = [],
  // The values of the variables of each pending fact's clause.
  bindings: List<u32> = [],
}

// Its clause is as the rule was written, with no helpers.
type Pending { clause: read Clause, first_binding: Size, premises: List<Size> }

// Follows the recorded witnesses back from a fact that holds. It ends because a premise is older
// than what it supports.
internal fn trace_back(solution: Solution, relation: Size, symbols: [u32]) -> Derivation {
  var tracer = Tracer {}, key = List<u32>()
  tracer.steps.reserve(32)
  tracer.keys.reserve(96)
  tracer.key_starts.reserve(32)
  tracer.begin(solution, [u32(relation)].list() + symbols)
  while tracer.pending.last() is some(top) {
    clause = top.clause
    bindings = tracer.bindings[top.first_binding..]
    if clause.present.get(top.premises.size) is some(premise) {
      fill_in(premise, bindings, solution, edit key)
      if tracer.step_for(key) is some(step) {
        tracer.use(step)
      } else {
        tracer.begin(solution, key)
      }
    } else {
      fill_in(clause.head, bindings, solution, edit key)
      absent = clause.absent.map(goal => atom_for(goal, bindings, solution))
      comparisons = solution.book.comparisons[clause.rule].map(it => {
        left = term_for(it.left, bindings, solution)
        Comparison(left, it.operator, term_for(it.right, bindings, solution), it.way)
      })

      choice = clause.contest.map(it => choice_for(it, bindings, solution))
      done = tracer.pending.pop() else panic("it was the last")
      tracer.bindings.truncate(done.first_binding)
      tracer.finish(solution, key, :derived(Inference {
        rule: clause.name,
        premises: take done.premises,
        absent,
        comparisons,
        choice,
      }))
    }
  }

  Derivation { steps: take tracer.steps }
}

// Adds a given fact's step, or makes a derived one pending.
fn Tracer.begin(edit self, solution: read Solution, key: [u32]) {
  from solution

  (relation, symbols) = (Int(key[0]), key[1..])
  if solution.book.deriving(relation).is_empty() { return @finish(solution, key, :given) }

  (block, row) = solution.catalog.main(relation).find(symbols) else panic("a premise holds")
  origin = Origin { code: block.value(row, origin_place(symbols.size)) }
  clause = solution.book.clause_for(relation, origin) else return @finish(solution, key, :given)

  first_binding = @bindings.size
  @bindings.grow_by(clause.variable_count, 0)
  for column, operand in clause.head.operands {
    if operand is :variable(it) { @bindings[first_binding + it] = symbols[column] }
  }

  (home, at) = if solution.catalog.witnessed.get((relation, origin)) is some(table) {
    table.find(symbols) else panic("its rule derived it")
  } else {
    (block, row)
  }

  bind_witnesses(solution, clause, home, at, edit @bindings[first_binding..])
  @pending.push(Pending { clause: solution.book.as_written(clause), first_binding, premises: [] })
}

// A fact's row has some of its rule's witnesses, and the helpers' facts that it rests on have the
// rest.
fn bind_witnesses(
  solution: Solution,
  clause: Clause,
  block: Block,
  row: Int,
  edit bindings: [u32],
) {
  for at, witness in clause.witnesses {
    bindings[witness] = block.value(row, witness_place(clause.head.operands.size, at))
    solution.symbols.prefetch(bindings[witness])
  }

  for goal in clause.present {
    if not solution.book.is_helper(goal.relation) { continue }
    symbols = goal.variables().map(it => bindings[it])
    (home, at) = solution.catalog.main(goal.relation).find(symbols) else panic("a premise holds")

    // allow(may-not-terminate): a rule's helpers make a tree.
    bind_witnesses(solution, solution.book.clauses[goal.relation][0], home, at, edit bindings)
  }
}

fn Tracer.finish(edit self, solution: Solution, key: [u32], take reason: Reason) {
  values = key[1..].map(symbol => Text(solution.symbols.text(symbol)))
  @steps.push(Step { fact: Fact { relation: solution.schema.relations[key[0]], values }, reason })
  @keys.extend(key)
  @key_starts.push(@keys.size)

  var first_unlisted = @steps.size - 1
  if @steps.size > @slots.room { (@slots, first_unlisted) = (Slots(2 * @steps.size), 0) }
  for step in first_unlisted..@steps.size {
    _ = @slots.find_or_add(hash_of(@key(step)), step, _ => false)
  }

  @use(@steps.size - 1)
}

// Makes a step the next premise of the fact that's waiting for it, if any.
fn Tracer.use(edit self, step: Size) {
  if edit @pending.last() is some(waiting) { waiting.premises.push(step) }
}

fn Tracer.step_for(self, key: [u32]) -> Size? {
  try @slots.find(hash_of(key), step => @key(step) == key)
}

fn Tracer.key(self, step: Int) -> [u32] { @keys[@key_starts[step]..@key_starts[step + 1]] }

fn hash_of(key: [u32]) -> u64 {
  var hash = u64(0)
  for number in key { hash = mix(hash, number) }
  hash
}

// Writes the key of the fact that a head or a `when` stands for.
fn fill_in(goal: Goal, bindings: [u32], solution: Solution, edit key: List<u32>) {
  key.clear()
  key.push(u32(goal.relation))
  for operand in goal.operands {
    key.push(symbol_of(operand, bindings, solution) else panic("only an `unless` has a blank"))
  }
}

fn atom_for(goal: Goal, bindings: [u32], solution: Solution) -> Atom {
  terms = goal.operands.map(operand => term_for(operand, bindings, solution))
  Atom { relation: solution.schema.relations[goal.relation], terms }
}

fn choice_for(contest: Contest, bindings: [u32], solution: Solution) -> Choice {
  Choice {
    extreme: contest.extreme,
    term: term_for(:variable(contest.chosen), bindings, solution),
    for_each: contest.listed.map(it => term_for(:variable(it), bindings, solution)),
    way: contest.way,
  }
}

fn term_for(operand: Operand, bindings: [u32], solution: Solution) -> Term {
  symbol = symbol_of(operand, bindings, solution) else return :anything
  :value(solution.symbols.text(symbol))
}

inline fn symbol_of(operand: Operand, bindings: [u32], solution: Solution) -> u32? {
  match operand {
    :variable(it) => bindings[it]
    :constant(it) => solution.constants[it]
    :anything => none
  }
}

Fact is Shown {
  fn text(self) -> Text { @relation.of(@values.map(value => Term.value(value))).text() }
}

// A line for each step, numbered from 1.
Derivation is Shown {
  fn text(self) -> Text {
    List
      .filled_by(@steps.size, at => "{at + 1}. {@steps[at].fact}: {describe(@steps[at].reason)}")
      .join("\n")
  }
}

fn describe(reason: Reason) -> Text {
  :derived(inference) = reason else return "given"
  var grounds = inference.premises.map(at => "{at + 1}")
    + inference.absent.map(atom => "no {atom}")
    + inference.comparisons.map(it => it.text())
  if inference.choice is some(choice) { grounds.push(choice.text()) }
  rule = on_one_line(inference.rule)
  if grounds.is_empty() { rule } else { "{rule}, from {grounds.join(" and ")}" }
}
