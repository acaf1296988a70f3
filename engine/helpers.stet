// Splits a rule whose nested loops would do the same work over and over.
//
// In `at_risk(x) if town(x, t), town(y, t), disputed(y)`, any order of loops pairs the parcels of a
// town. But only the last two conditions use `y`, so they become `helper(t)`, which is derived like
// any relation, and the rule reads that in their place.

import ./clause { Clause, Goal, Operand, Rulebook, Variable }
import ./rules { Relation }
import ./schema { Schema }

// Splits a stratum's rules, and returns the strata that then have to run, in order. A helper that
// reads the stratum joins it, and any other goes before it.
pub fn with_helpers(stratum: [Size], edit book: Rulebook, edit schema: Schema) -> List<List<Size>> {
  var earlier = List<List<Size>>(), members = Set.of(stratum)
  for relation in stratum {
    for at in 0..book.clauses[relation].size {
      while local_variables(book.clauses[relation][at]) is some(locals) {
        number = book.clauses.size
        (helper, rest) = split(book.clauses[relation][at], locals, number)
        if helper.present.any(goal => members.has(goal.relation)) {
          members.add(number)
        } else {
          earlier.push([number])
        }

        schema.add_hidden(Relation("helper {number}", helper.head.operands.size))
        whole = replace(edit book.clauses[relation][at], rest)
        if not book.written.has(whole.rule) { book.written[whole.rule] = whole }
        book.clauses.push([helper])
      }
    }
  }

  earlier + [members.keys()]
}

// Returns some witnesses that can be dealt with by themselves: one condition has all the variables
// of the conditions that use them. So their helper has no more facts than that one's relation.
// If one has all of the rule's variables, a pass over its rows is already enough.
fn local_variables(clause: Clause) -> List<Variable>? {
  if clause.present.any(goal => clause.is_covered_by(goal)) { return none }

  conditions = clause.present + clause.absent
  for widest in clause.present {
    outside = conditions.filter(goal => not widest.covers(goal))
    locals = clause.witnesses.filter(it => {
      widest.mentions(it) and not outside.any(goal => goal.mentions(it))
    })

    if not locals.is_empty() { return locals }
  }

  none
}

// Returns a clause for the relation `number`, which has the conditions that use some witnesses, and
// what's left of the clause. Both keep its numbers for variables.
fn split(clause: Clause, locals: [Variable], number: Size) -> (Clause, Clause) {
  present = clause.present.filter(goal => uses_any(goal, locals))
  shared =
    Set.of(present.flat_map(goal => goal.variables())).keys().filter(it => not locals.has(it))
  head = Goal { relation: number, operands: shared.map(it => Operand.variable(it)) }
  helper = Clause {
    ..clause,
    origin: 1,
    head,
    present,
    absent: clause.absent.filter(goal => uses_any(goal, locals)),
    witnesses: locals,
  }

  rest = Clause {
    ..clause,
    present: [head].list() + clause.present.filter(goal => not uses_any(goal, locals)),
    absent: clause.absent.filter(goal => not uses_any(goal, locals)),
    witnesses: clause.witnesses.filter(it => not locals.has(it)),
  }

  (helper, rest)
}

fn uses_any(goal: Goal, variables: [Variable]) -> Bool { variables.any(it => goal.mentions(it)) }
