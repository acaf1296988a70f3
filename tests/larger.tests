// Compares the package with the plain evaluator, on inputs of hundreds or thousands of facts.

import fixpoint { Facts, Program, Relation, Rule, Solution }
import random { Rng }

import ../demo/land
import ./made_up { Registry, clerks_rule }
import ./model { Assignment, Known }
import ./notation
import ./plain
import ./samples { Sample, at_any_pace, listed, relations, sample, with_choices, with_comparisons }

// Some are the start of others, some are long, and some aren't ASCII.
fn any_value(edit rng: Rng) -> Text {
  starts: List<Text> = ["", "p", "é", "\0", "North Field ", "the long meadow by the river "]
  "{starts[rng.below(starts.size)]}{rng.below(3)}".repeat(rng.below(3))
}

fn check_against_plain(it: Sample, edit solution: Solution, asked: [Relation]) {
  known = plain.final_facts(it.rules, it.known())
  expected = known.keys().sorted()
  expect listed(solution, asked) == expected

  // Each question is about a few of the facts, to keep the test quick.
  for at in 0..expected.size by 1 + expected.size / 20 {
    fact = expected[at]
    relation = Relation(fact[0], fact.size - 1)
    pattern = relation.of(List.filled_by(relation.arity, column => {
      if (at >> column) & 1 == 1 { :value(fact[column + 1]) } else { :anything }
    }))

    matched = expected.filter(other => model.fits(pattern, Map(), other))
    expect solution.find(pattern) == matched.map(other => other[1..].list())
    check_derivation(it, solution, fact, known)
  }
}

fn check_derivation(it: Sample, solution: Solution, goal: [Text], known: Known) {
  relation = Relation(goal[0], goal.size - 1)
  steps = solution.why(relation, goal[1..].map(value => value[..]))?.steps else panic("it holds")
  facts = steps.map(step => [step.fact.relation.name].list() + step.fact.values)
  expect facts[facts.size - 1] == goal and Set.of(facts).size == facts.size
  for at, step in steps {
    expect known.has(facts[at]) and (step.reason is :given) == it.given.has(facts[at])
    :derived(inference) = step.reason else continue
    rule = it.rules.first_where(rule => rule.name == inference.rule) else panic("no such rule")
    var assignment: Assignment = Map()
    for position, atom in rule.present {
      assignment = plain.extended(assignment, atom, facts[..at][inference.premises[position]])
        else panic("a premise doesn't meet its condition")
    }

    expect model.fits(rule.head, assignment, facts[at])
    expect not rule.absent.any(atom => model.is_matched(atom, assignment, known))
    expect inference.comparisons == model.filled_in(rule, assignment)
    expect inference.comparisons.all(comparison => model.holds(comparison, assignment))
    expect inference.choice == model.shown_choice(rule, assignment)
    expect rule.choices.is_empty() or plain.kept_ways(rule, known).has(assignment)
  }
}

test "random rules on a few hundred facts give the plain evaluator's answers" (seed: u64) {
  set_time_limit(120s)
  var rng = random.new(seed)
  var it = sample(edit rng, any_negation: false)

  // A product of four conditions would keep the plain evaluator busy for minutes.
  it.rules.retain(rule => rule.present.size <= 2)
  values = samples.values + List.filled_by(rng.below(16), _ => any_value(edit rng))
  for relation in relations {
    for _ in 0..rng.below(40) {
      fact = List.filled_by(relation.arity, _ => values[rng.below(values.size)])
      it.given.push([relation.name].list() + fact)
    }
  }

  var solution = at_any_pace(it, edit rng)
  check_against_plain(it, edit solution, relations)
}

test "long rules, and rules on many columns, give the plain evaluator's answers" (seed: u64) {
  set_time_limit(120s)
  var rng = random.new(seed)
  for _ in 0..6 {
    for (it, asked) in [
      (samples.branching_sample(edit rng), relations[..]),
      (samples.wide_sample(edit rng), samples.wide_relations[..]),
    ] {
      var solution = at_any_pace(it, edit rng)
      check_against_plain(it, edit solution, asked)
    }
  }
}

test "long rules, and rules on many columns, give its answers with comparisons too" (seed: u64) {
  set_time_limit(120s)
  var rng = random.new(seed)
  for _ in 0..3 {
    tree = Sample { rules: [samples.tree_rule(edit rng)], given: samples.hub_facts(6, edit rng) }
    for (plain_sample, asked) in [
      (samples.branching_sample(edit rng), relations[..]),
      (samples.wide_sample(edit rng), samples.wide_relations[..]),
      (tree, relations[..]),
    ] {
      it = with_comparisons(plain_sample, edit rng)
      var solution = at_any_pace(it, edit rng)
      check_against_plain(it, edit solution, asked)
    }
  }
}

// Few rules above compare variables of different conditions, and fewer on more than a few values.
test "conditions that are joined by comparisons give the plain evaluator's answers" (seed: u64) {
  set_time_limit(120s)
  var rng = random.new(seed)
  for _ in 0..8 {
    it = samples.ranging_sample(edit rng)
    var solution = at_any_pace(it, edit rng)
    check_against_plain(it, edit solution, relations)
  }
}

test "long rules, and rules on many columns, give its answers with choices too" (seed: u64) {
  set_time_limit(120s)
  var rng = random.new(seed)
  tree = Sample { rules: [samples.tree_rule(edit rng)], given: samples.hub_facts(6, edit rng) }
  for (plain_sample, asked) in [
    (with_comparisons(samples.branching_sample(edit rng), edit rng), relations[..]),
    (with_comparisons(samples.wide_sample(edit rng), edit rng), samples.wide_relations[..]),
    (tree, relations[..]),
    (samples.ranging_sample(edit rng), relations[..]),
  ] {
    it = with_choices(plain_sample, edit rng)
    var solution = at_any_pace(it, edit rng)
    check_against_plain(it, edit solution, asked)
  }
}

// A derivation's choice is checked against the final facts, so one that was made too early shows.
test "a recursive rule with a choice gives the plain evaluator's answers" (seed: u64) {
  set_time_limit(120s)
  var rng = random.new(seed)
  for _ in 0..4 {
    it = samples.recursive_choice_sample(edit rng)
    var solution = at_any_pace(it, edit rng)
    check_against_plain(it, edit solution, relations)
  }
}

// There are enough that they fill several blocks, and are shared among the cores.
test "a choice among thousands of facts gives its answers, whichever column they're sorted by" {
  set_time_limit(120s)
  var rng = random.new(3)
  given = List.filled_by(5000, n => ["area", "p{n}", "t{rng.below(700)}", "{rng.below(12)}"].list())
  choice = "A is {each("greatest as numbers for T", "least for T", "greatest as numbers", "least for A T")}"
  it = Sample { rules: [notation.rule("top P if area P T A, {choice}")], given }
  asked = [Relation("area", 3), Relation("top", 1)]
  expect listed(Program(it.rules).run(it.facts()), asked)
    == plain.final_facts(it.rules, it.known()).keys().sorted()
}

test "a small registry gives the plain evaluator's answers" {
  set_time_limit(120s)
  var rng = random.new(7)
  registry = Registry(towns: 3, generations: 7, edit rng)
  given = registry.shuffled_records(edit rng).map(record => {
    line = registry.spell(record)
    [line.kind.name, line.first, line.second]
      .filter(text => not text.is_empty())
      .map(text => Text(text))
  })

  it = Sample { rules: land.rules() + [clerks_rule()], given }
  var solution = if each(false, true) {
    at_any_pace(it, edit rng)
  } else {
    Program(it.rules).run(it.facts())
  }

  atoms = it.rules.flat_map(rule => [rule.head].list() + rule.present + rule.absent)
  check_against_plain(it, edit solution, Set.of(atoms.map(atom => atom.relation)).keys())
}
