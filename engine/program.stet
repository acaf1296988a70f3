// Compiles a list of rules into plans, in the order that they have to run.

import ./clause { Rulebook }
import ./evaluation { evaluate }
import ./facts { Facts }
import ./helpers { with_helpers }
import ./orders { plain_order }
import ./plan { Plan }
import ./problem { Problem }
import ./routes { guessed_fanout }
import ./rules { Rule, Term }
import ./schedule { can_run_in_order, is_schedule }
import ./schema { Schema }
import ./solution { Solution }
import ./strata { stratify, stratum_of }
import ./validation { check_rule }

// Rules that have been checked and compiled. One program can be run on any number of sets of facts.
pub type Program {
  rules: List<Rule>,
  internal readonly book: Rulebook,
  internal readonly schema: Schema,
  // One for each stratum.
  internal readonly plans: List<Plan>,
  // For each stratum, the relations that it reads and no later one does.
  internal last_read_by: List<List<Size>>,
}
  claim is_schedule(@plans, @book)
  claim @schema.is_for(@rules)

// Fails if a rule is malformed, or depends on its own negation.
pub fn Program.new(rules: [Rule]) -> Program fails Problem {
  // The rules' order is always checked.
  claim if succeeds { stratify(rules, _) returned _ }

  compiled(rules, has_helpers: true)
}

// Without the helpers that save work, the facts are the same, and tests can reach deeper nests of
// loops.
pub fn compiled(rules: [Rule], has_helpers: Bool) -> Program fails Problem {
  claim if succeeds { stratify(rules, _) returned _ }

  for rule in rules { check_rule(rule) }
  var schema = Schema.of(rules)
  order = stratify(rules, schema)

  // There can't be more strata than relations.
  var strata = List.filled(schema.relations.size, List<Size>())
  for rule in rules {
    strata[stratum_of(rule.head, order)].push_unique(schema.number(rule.head.relation))
  }

  strata.retain(relations => not relations.is_empty())

  var book = Rulebook(rules, schema)
  strata = strata.flat_map(relations => with_helpers(relations, :choosing, edit book, edit schema))
  if has_helpers {
    strata =
      strata.flat_map(relations => with_helpers(relations, :saving_work, edit book, edit schema))
  }

  var orders = schema.relations.map(relation => plain_order(relation.arity))
  plans = strata.map(relations => {
    // Running ahead only pays for some sizes of relation, and those aren't known yet.
    plan = Plan(relations, book, orders, guessed_fanout, given: 0, may_run_ahead: false)
    for member in plan.members { orders[member.relation] = member.order }
    plan
  })

  if not can_run_in_order(plans, book) { panic("the plans are out of order") }
  Program { rules, book, schema, last_read_by: last_reads(plans), plans }
}

fn last_reads(plans: [Plan]) -> List<List<Size>> {
  var last_readers = Map<Size, Size>(), reads = List.filled(plans.size, List<Size>())
  for number, plan in plans {
    for shape in plan.shapes { last_readers[shape.relation] = number }
  }

  for relation, number in last_readers { reads[number].push(relation) }
  reads
}

// Derives everything that follows from the facts. It fails if they give one of the rules' relations
// a different arity, or have a relation that no rule mentions and that they don't allow.
pub fn Program.run(self, take facts: Facts) -> Solution fails Problem {
  // No facts are accepted that the rules would ignore, unless the caller has allowed them.
  claim if succeeds {
    every name: Text {
      if (old facts).schema.has(name) and not (old facts).allowed.has(name) {
        any rule in @rules { rule.mentions(name) }
      }
    }
  }

  evaluate(self, facts)
}

// Returns the bytecode as text, for a person to read. A run on more than a few facts compiles each
// stratum again, and may put its loops in another order, or run some of its rules ahead.
pub fn Program.listing(self) -> Text {
  var lines = List<Text>()
  for number, constant in @book.constants.keys() {
    lines.push("k{number} = {Term.value(constant)}")
  }

  for number, plan in @plans {
    for (when, routines) in [("once", plan.once[..]), ("each round", plan.each_round[..])] {
      for routine in routines {
        head = @schema.relations[routine.head].name
        part = if @book.is_helper(routine.head) { "{head} of " } else { "" }
        lines.push("stratum {number}, {when}: {part}{@rules[routine.rule]}")
        lines.append(routine.listing(@schema, plan.shapes).map(line => "  {line}"))
      }
    }
  }

  lines.join("\n")
}
