// Splits a rule whose nested loops would do the same work over and over.
//
// In `at_risk(x) if town(x, t), town(y, t), disputed(y)`, any order of loops pairs the parcels of a
// town. But only the last two conditions use `y`, so they become `helper(t)`, which is derived like
// any relation, and the rule reads that in their place.
//
// A rule with a choice is split too. Its helper has all of its conditions, and the choice's
// variables in its head, and the rule reads just those of the helper's facts that win.

import ./clause { Clause, Constraint, Goal, Operand, Rulebook, Variable }
import ./contest { Contest }
import ./nest { bounds_on }
import ./origin { Origin }
import ./rules { Relation }
import ./schema { Schema }

// A helper's relation has just the one clause.
const helper_origin = Origin.of_clause(0)

// A choice needs its helper, and any other only saves work.
pub type Purpose = choosing | saving_work

// Splits a stratum's rules, and returns the strata that then have to run, in order. A helper that
// reads the stratum joins it, and any other goes before it.
pub fn with_helpers(
  stratum: [Size],
  purpose: Purpose,
  edit book: Rulebook,
  edit schema: Schema,
) -> List<List<Size>> {
  var earlier = List<List<Size>>(), members = Set.of(stratum)
  for relation in stratum {
    for at in 0..book.clauses[relation].size {
      loop {
        number = book.clauses.size
        (helper, rest) = next_split(book.clauses[relation][at], purpose, members, number) else break
        if helper.present.any(goal => members.has(goal.relation)) {
          members.add(number)
        } else {
          earlier.push([number])
        }

        schema.add_hidden(Relation("helper {number}", helper.head.operands.size))
        whole = replace(edit book.clauses[relation][at], rest)
        if not book.written.has(whole.rule) { book.written[whole.rule] = whole }
        book.clauses.push([helper])
      }
    }
  }

  earlier + [members.keys()]
}

// Returns a helper for the relation `number` and what's left of the clause, if it needs one.
fn next_split(
  clause: Clause,
  purpose: Purpose,
  stratum: Set<Size>,
  number: Size,
) -> (Clause, Clause)? {
  match purpose {
    :choosing => split_for_contest(clause, try clause.contest, number)
    :saving_work => split(clause, try local_variables(clause, stratum), number)
  }
}

// Returns a clause for the relation `number`, whose facts are the candidates in a rule's contest,
// and one that derives the rule's head from the winners.
fn split_for_contest(clause: Clause, contest: Contest, number: Size) -> (Clause, Clause) {
  // The candidates meet all of the rule's conditions, and only the winners derive its head.
  claim result.0.present == clause.present and result.0.absent == clause.absent
  claim result.0.constraints == clause.constraints and result.1.head == clause.head
  claim result.1.present == [Goal { ..result.0.head, contest }]

  // A candidate begins with its group and its value, and has all that the head needs.
  claim (contest.listed + [contest.chosen])
    .map(it => Operand.variable(it))
    .is_prefix_of(result.0.head.operands)
  claim every it: Variable {
    if clause.head.mentions(it) { result.0.head.mentions(it) }
  }

  var head = Goal { relation: number, operands: contest.listed.map(it => Operand.variable(it)) }
  head.operands.push(:variable(contest.chosen))
  for it in clause.head.variables() { head.operands.push_unique(:variable(it)) }

  witnesses = clause.witnesses.filter(it => not head.mentions(it))
  rest = Clause {
    ..clause,
    present: [Goal { ..head, contest }],
    absent: [],
    constraints: [],
    contest: none,
    witnesses: clause.witnesses.filter(it => head.mentions(it)),
  }

  (Clause { ..clause, origin: helper_origin, head, contest: none, witnesses }, rest)
}

// Returns some witnesses that can be dealt with by themselves: one condition has all the variables
// of the conditions that use them. So their helper has no more facts than that one's relation.
// If one has all of the rule's variables, a pass over its rows is already enough.
fn local_variables(clause: Clause, stratum: Set<Size>) -> List<Variable>? {
  if clause.present.any(goal => clause.is_covered_by(goal)) { return none }

  conditions = clause.present + clause.absent
  for widest in clause.present {
    outside = conditions.filter(goal => not widest.covers(goal))
    own = widest.variables().filter(it => not is_used(it, outside))
    locals = clause.witnesses.filter(it => own.has(it))
    if is_worth_splitting(clause, own, locals) { return locals }
  }

  // In `a(x) if b(x), c(y), d(z), x < y, y < z`, a search for `y` would step over each that has no
  // `z`. So the last link of such a chain becomes a helper, with the condition that it hangs from.
  for widest in clause.present {
    for last in clause.present.filter(goal => not stratum.has(goal.relation)) {
      if not is_one_seek(last, widest, clause) { continue }
      outside = conditions.filter(goal => goal != last and not widest.covers(goal))
      locals = clause.witnesses.filter(
        it => (widest.mentions(it) or last.mentions(it)) and not is_used(it, outside)
      )
      (inside, left) = divided(clause.present, locals)
      if inside.has(widest) and left.size > 0 { return locals }
    }
  }

  none
}

// Whether one seek says if a goal has a row for a row of another, and nothing else needs that row:
// its other variables are witnesses that only it has, and just one of them is compared, by a range.
fn is_one_seek(goal: Goal, from: Goal, clause: Clause) -> Bool {
  own = goal.variables().filter(it => not from.mentions(it))
  bounds = bounds_on(goal, clause, it => from.mentions(it))
  bounds.size > 0
    and bounds.size == clause.constraints.count(it => own.any(variable => it.mentions(variable)))
    and own.all(it => clause.witnesses.has(it))
    and divided(clause.present + clause.absent, own).0.size == 1
}

// `own` has the variables that only one goal and those that it covers use, and `locals` has those
// that are witnesses.
fn is_worth_splitting(clause: Clause, own: [Variable], locals: [Variable]) -> Bool {
  compared = locals.filter(it => is_compared(it, clause.constraints))

  // A search for a value to compare would step over the rows that fail the other conditions.
  if compared.size > 0 and divided(clause.present + clause.absent, locals).0.size > 1 {
    return true
  }

  // A helper would read all the rows, where a loop can seek just those in range.
  ranges = clause.constraints.filter(it => it.is_range())
  locals.size > compared.size and not own.any(it => is_compared(it, ranges))
}

// Returns a clause for the relation `number`, which has the conditions that use some witnesses, and
// what's left of the clause. Both keep its numbers for variables.
fn split(clause: Clause, locals: [Variable], number: Size) -> (Clause, Clause) {
  // No condition is lost or made up, but for the one that reads the helper.
  claim result.1.head == clause.head and result.1.present.first() == result.0.head
  claim is_divided(clause.present, result.0.present, result.1.present[1..])
  claim is_divided(clause.absent, result.0.absent, result.1.absent)
  claim is_divided(clause.constraints, result.0.constraints, result.1.constraints)

  // The helper passes on each variable that both parts use, so they can't give it different values.
  claim every it: Variable {
    if is_used(it, result.0.present)
        and (is_used(it, [clause.head].list() + result.1.present[1..] + result.1.absent)
          or is_compared(it, result.1.constraints)) {
      result.0.head.mentions(it)
    }
  }

  (present, present_left) = divided(clause.present, locals)
  (absent, absent_left) = divided(clause.absent, locals)
  constraints = clause.constraints.filter(it => is_within(it, present))
  constraints_left = clause.constraints.filter(it => not is_within(it, present))
  head =
    head_for(number, present, [clause.head].list() + present_left + absent_left, constraints_left)
  witnesses = locals.filter(it => not head.mentions(it))
  helper = Clause { ..clause, origin: helper_origin, head, present, absent, constraints, witnesses }
  rest = Clause {
    ..clause,
    present: [head].list() + present_left,
    absent: absent_left,
    constraints: constraints_left,
    witnesses: clause.witnesses.filter(it => not witnesses.has(it)),
  }

  (helper, rest)
}

// Returns the goals that use any of these variables, and the rest.
fn divided(goals: [Goal], variables: [Variable]) -> (List<Goal>, List<Goal>) {
  (
    goals.filter(goal => variables.any(it => goal.mentions(it))),
    goals.filter(goal => not variables.any(it => goal.mentions(it))),
  )
}

fn head_for(relation: Size, own: [Goal], others: [Goal], constraints: [Constraint]) -> Goal {
  claim every it: Variable {
    result.mentions(it)
      == (is_used(it, own) and (is_used(it, others) or is_compared(it, constraints)))
  }

  variables = own.flat_map(goal => goal.variables())
  prove every it: Variable { variables.has(it) == is_used(it, own) }
  shared =
    Set.of(variables).keys().filter(it => is_used(it, others) or is_compared(it, constraints))
  prove every it: Variable {
    shared.has(it) == (variables.has(it) and (is_used(it, others) or is_compared(it, constraints)))
  }

  Goal { relation, operands: shared.map(it => Operand.variable(it)) }
}

fn is_used(variable: Variable, goals: [Goal]) -> Bool { goals.any(goal => goal.mentions(variable)) }

fn is_compared(variable: Variable, constraints: [Constraint]) -> Bool {
  constraints.any(it => it.mentions(variable))
}

fn is_within(constraint: Constraint, goals: [Goal]) -> Bool {
  constraint.variables().all(it => is_used(it, goals))
}

spec fn is_divided<T: Equal + Copy>(whole: [T], part: [T], rest: [T]) -> Bool {
  every it: T { whole.has(it) == (part.has(it) or rest.has(it)) }
}
