// Checks the package's promises on random rules and facts, through its public calls.

import fixpoint { Fact, Inference, NegationCycle, Program, Relation, Rule, Solution, Step, Term }
import random

import ./model { Known }
import ./outcomes { refusal }
import ./samples {
  Sample, at_any_pace, compared_values, entangled_sample, listed, random_atom, random_comparison,
  relations, sample, values, with_choices, with_comparisons,
}

test "the final facts are the model's, each once" (seed: u64) {
  var rng = random.new(seed)
  for _ in 0..5 {
    it = sample(edit rng, any_negation: false)
    expected = model.final_facts(it.rules, it.known(), values).keys().sorted()
    expect listed(Program(it.rules).run(it.facts())) == expected
    expect listed(at_any_pace(it, edit rng)) == expected
  }
}

test "relations that are derived from each other have the model's facts, and derivations" (
  seed: u64,
) {
  set_time_limit(120s)
  var rng = random.new(seed)
  for _ in 0..10 {
    it = entangled_sample(edit rng)
    known = model.final_facts(it.rules, it.known(), values)
    expect listed(Program(it.rules).run(it.facts())) == known.keys().sorted()

    solution = at_any_pace(it, edit rng)
    expect listed(solution) == known.keys().sorted()
    check_derivations(it, solution, known, rng.sample(known.keys(), min(known.size, 10)))
  }
}

test "a fact that doesn't follow isn't held, counted or explained" (seed: u64) {
  var rng = random.new(seed)
  it = sample(edit rng, any_negation: false)
  known = model.final_facts(it.rules, it.known(), values)
  solution = at_any_pace(it, edit rng)
  for relation in Set.of(known.map(fact => Relation(fact[0], fact.size - 1))) {
    expect solution.count(relation) == known.count(fact => fact[0] == relation.name)
    for number in 0..values.size.pow(relation.arity) {
      fact =
        List.filled_by(relation.arity, at => values[number / values.size.pow(at) % values.size])
      asked = fact.map(value => value[..])
      holds = known.has([relation.name].list() + fact)
      expect solution.has(relation, asked) == holds
      expect (solution.why(relation, asked) is not none) == holds
    }
  }
}

test "rules are refused exactly when one depends on its own negation" (seed: u64) {
  var rng = random.new(seed)
  for _ in 0..5 {
    it = sample(edit rng, any_negation: true)
    if it.rules.first_where(rule => model.depends_on_own_negation(it.rules, rule)) is some(rule) {
      expect Program(it.rules) fails :negation_cycle(NegationCycle { rule: rule.name, .. })
    } else {
      expected = model.final_facts(it.rules, it.known(), values).keys().sorted()
      expect listed(Program(it.rules).run(it.facts())) == expected
    }
  }
}

test "the order of rules, conditions and facts doesn't matter" (seed: u64) {
  var rng = random.new(seed)
  var it = sample(edit rng, any_negation: false)
  expected = listed(Program(it.rules).run(it.facts()))
  for _ in 0..5 {
    rng.shuffle(edit it.rules)
    rng.shuffle(edit it.given)
    for edit rule in it.rules {
      rng.shuffle(edit rule.present)
      rng.shuffle(edit rule.absent)
    }

    expect listed(Program(it.rules).run(it.facts())) == expected
  }
}

test "a pattern finds the facts that the model matches" (seed: u64) {
  var rng = random.new(seed)
  it = sample(edit rng, any_negation: false)
  var solution = Program(it.rules).run(it.facts())
  facts = listed(solution)
  for relation in it.rules
      .flat_map(rule => [rule.head].list() + rule.present)
      .map(atom => atom.relation) {
    pattern = random_atom(
      edit rng,
      relation,
      [:variable("X"), :variable("Y"), :value("p"), :value("q")],
      0.2,
    )
    assignments = model.assignments(Rule("pattern", pattern).when(pattern), values)
    matched =
      facts.filter(fact => assignments.any(assignment => model.fits(pattern, assignment, fact)))
    expect solution.find(pattern) == matched.map(fact => fact[1..].list())
  }
}

fn flattened(fact: Fact) -> List<Text> { [fact.relation.name].list() + fact.values }

// Whether some values for the rule's variables turn it into this inference, given the final facts.
fn follows(rule: Rule, fact: Fact, inference: Inference, earlier: [Step], known: Known) -> Bool {
  if inference.premises.size != rule.present.size { return false }
  in_use = Set.of(inference.premises.flat_map(at => earlier[at].fact.values)).keys()
  model.assignments(rule, in_use).any(assignment => {
    for at, atom in rule.present {
      if not model.fits(atom, assignment, flattened(earlier[inference.premises[at]].fact)) {
        return false
      }
    }

    absent = rule.absent.map(atom => atom.relation.of(atom.terms.map(term => {
      if model.value_of(term, assignment) is some(value) {
        Term.value(value)
      } else {
        Term.anything
      }
    })))

    model.fits(rule.head, assignment, flattened(fact))
      and inference.absent == absent
      and inference.comparisons == model.filled_in(rule, assignment)
      and inference.comparisons.all(it => model.holds(it, assignment))
      and not absent.any(atom => model.is_matched(atom, assignment, known))
      and inference.choice == model.shown_choice(rule, assignment)
      and (rule.choices.is_empty()
        or model.is_kept(rule, assignment, model.ways(rule, known, compared_values[..values.size])))
  })
}

test "every fact has a derivation whose steps all check" (seed: u64) {
  var rng = random.new(seed)
  it = sample(edit rng, any_negation: false)
  solution = if rng.chance(0.5) {
    Program(it.rules).run(it.facts())
  } else {
    at_any_pace(it, edit rng)
  }

  known = model.final_facts(it.rules, it.known(), values)
  check_derivations(it, solution, known, known.keys())
}

fn check_derivations(it: Sample, solution: Solution, known: Known, facts: [List<Text>]) {
  for fact in facts {
    steps = solution.why(Relation(fact[0], fact.size - 1), fact[1..].map(value => value[..]))?.steps
      else panic("it holds")
    expect flattened(steps[steps.size - 1].fact) == fact
    expect Set.of(steps.map(step => flattened(step.fact))).size == steps.size
    for at, step in steps {
      expect (step.reason is :given) == it.given.has(flattened(step.fact))
      :derived(inference) = step.reason else continue
      rule = it.rules.first_where(rule => rule.name == inference.rule) else panic("no such rule")
      expect follows(rule, step.fact, inference, steps[..at], known)
    }
  }
}

test "rules with comparisons have the model's facts, and derivations that check" (seed: u64) {
  set_time_limit(120s)
  var rng = random.new(seed)
  for _ in 0..5 {
    var it = any_sample(edit rng)
    known = model.final_facts(it.rules, it.known(), compared_values[..values.size])
    expect listed(Program(it.rules).run(it.facts())) == known.keys().sorted()

    rng.shuffle(edit it.rules)
    rng.shuffle(edit it.given)
    for edit rule in it.rules {
      rng.shuffle(edit rule.present)
      rng.shuffle(edit rule.comparisons)
    }

    solution = at_any_pace(it, edit rng)
    expect listed(solution) == known.keys().sorted()
    check_derivations(it, solution, known, rng.sample(known.keys(), min(known.size, 20)))
  }
}

test "comparisons don't change which rules are refused for negation" (seed: u64) {
  var rng = random.new(seed)
  it = sample(edit rng, any_negation: true)
  comparing = with_comparisons(it, edit rng)
  expect refusal(() => Program(comparing.rules)) == refusal(() => Program(it.rules))
}

test "a question's comparisons drop just the answers that a rule's would" (seed: u64) {
  var rng = random.new(seed)
  it = with_comparisons(sample(edit rng, any_negation: false), edit rng)
  for relation in it.rules.map(rule => rule.head.relation) {
    pattern = random_atom(
      edit rng,
      relation,
      [:variable("X"), :variable("Y"), :variable("Z"), :value("9")],
      0.0,
    )
    usable = pattern.terms.filter(term => term is :variable(_))
    comparisons = List.filled_by(rng.between(1, 2), _ => random_comparison(edit rng, usable))
    head = Relation("asked", relation.arity).of(pattern.terms)
    asked = Rule { name: "asked", head, present: [pattern], comparisons }
    var solution = at_any_pace(Sample { ..it, rules: it.rules + [asked] }, edit rng)
    kept = solution.find(head)
    expect solution.find(pattern, comparisons) == kept
    expect solution.find(pattern).filter(answer => kept.has(answer)) == kept
  }
}

fn any_sample(edit rng: random.Rng) -> Sample {
  plain = if rng.chance(0.5) {
    sample(edit rng, any_negation: false)
  } else {
    entangled_sample(edit rng)
  }

  with_comparisons(plain, edit rng)
}

test "rules with choices have the model's facts in any order, and derivations that check" (
  seed: u64,
) {
  set_time_limit(120s)
  var rng = random.new(seed)
  for _ in 0..5 {
    var it = with_choices(any_sample(edit rng), edit rng)
    known = model.final_facts(it.rules, it.known(), compared_values[..values.size])
    expect listed(Program(it.rules).run(it.facts())) == known.keys().sorted()

    rng.shuffle(edit it.rules)
    rng.shuffle(edit it.given)
    for edit rule in it.rules { rng.shuffle(edit rule.present) }
    solution = at_any_pace(it, edit rng)
    expect listed(solution) == known.keys().sorted()
    check_derivations(it, solution, known, rng.sample(known.keys(), min(known.size, 20)))
  }
}

test "a choice is refused exactly when its rule could change it" (seed: u64) {
  var rng = random.new(seed)
  for _ in 0..5 {
    rules = with_choices(any_sample(edit rng), edit rng, any_recursion: true).rules
    if rules.first_where(rule => model.could_change_own_choice(rules, rule)) is some(rule) {
      expect Program(rules) fails :choice_cycle(NegationCycle { rule: rule.name, .. })
    } else {
      expect Program(rules) succeeds
    }
  }
}
