// Random rules and facts. There are few relations, variables and values, so that they often meet.

import fixpoint {
  Atom, Choice, Comparison, Extreme, Facts, Operator, Relation, Rule, Solution, Term, Way,
}
import random { Rng }

import ../engine/evaluation { evaluate }
import ../engine/pace { Pace }
import ../engine/program { compiled }
import ./model { Known }

pub const values: List<Text> = ["p", "q", "r", "s"]

pub const relations: List<Relation> = [
  Relation("a", 2),
  Relation("b", 1),
  Relation("c", 2),
  Relation("d", 3),
  Relation("e", 0),
  Relation("f", 2),
  Relation("g", 4),
]

const variables: List<Term> = [:variable("X"), :variable("Y"), :variable("Z")]

pub data Sample { rules: List<Rule>, given: List<List<Text>> }

// Unless `any_negation` is set, a rule only reads relations that are no later in the list than its
// head, and only negates earlier ones, so the rules are never refused.
pub fn sample(edit rng: Rng, any_negation: Bool) -> Sample {
  var rules = List<Rule>(), given = List<List<Text>>()
  for _ in 0..rng.between(2, 7) { rules.push(random_rule(edit rng, any_negation)) }
  for relation in relations {
    for _ in 0..rng.below(2 + 2 * relation.arity) {
      given.push(
        [relation.name].list() + List.filled_by(relation.arity, _ => pick(edit rng, values))
      )
    }
  }

  for number, edit rule in rules { rule.name = "rule {number}" }
  Sample { rules, given }
}

// Rules whose relations are all derived from each other. Nearly all pass one variable on unchanged,
// in a column that differs by relation, so the stratum is often sliced, and often only just can't
// be.
pub fn entangled_sample(edit rng: Rng) -> Sample {
  var it = sample(edit rng, any_negation: false)
  members = rng.sample(relations.filter(relation => relation.arity > 1), rng.between(2, 3))
  others = relations.filter(relation => not members.has(relation))
  columns = members.map(member => rng.below(member.arity))
  it.rules = List.filled_by(members.size + rng.below(4), number => {
    // The first rules make a ring, and the rest may read no member.
    var read = List.filled_by(rng.below(2), _ => rng.below(members.size))
    if number < members.size { read.push((number + 1) % members.size) }

    var present = read.map(at => passing_atom(edit rng, members[at], columns[at], variables))
    present.push(random_atom(edit rng, pick(edit rng, others), variables, 0.1))
    rng.shuffle(edit present)

    bound = present.flat_map(atom => atom.terms).filter(term => term is :variable(_))
    own = number % members.size
    head = passing_atom(edit rng, members[own], columns[own], bound)
    absent = List.filled_by(Int(rng.chance(0.2)), _ => {
      random_atom(edit rng, pick(edit rng, others), bound, 0.2)
    })

    Rule { name: "rule {number}", head, present, absent }
  })

  it
}

fn passing_atom(edit rng: Rng, relation: Relation, column: Int, usable: [Term]) -> Atom {
  var atom = random_atom(edit rng, relation, usable, 0.0)
  if usable.has(variables[0]) and rng.chance(0.95) { atom.terms[column] = variables[0] }
  atom
}

// One long rule whose conditions branch like a tree from its head's variable, so that searches for
// one match lie inside each other.
pub fn branching_sample(edit rng: Rng) -> Sample {
  edges = relations.filter(relation => relation.arity == 2)
  var rule = Rule("branches", Relation("b", 1).of([:variable("0")])), path: List<Int> = [0]
  for node in 1..=rng.between(4, 10) {
    while path.size > 1 and rng.chance(0.35) { path.truncate(path.size - 1) }
    terms: List<Term> = [:variable("{path[path.size - 1]}"), :variable("{node}")]
    rule = rule.when(pick(edit rng, edges).of(terms))
    path.push(node)
  }

  given = List.filled_by(rng.between(10, 24), _ => {
    [pick(edit rng, edges).name, "{rng.below(5)}", "{rng.below(5)}"].list()
  })

  Sample { rules: [rule], given }
}

// A rule whose conditions make one or more trees, and whose head has the variables of one of them.
// So it can't derive many more facts than it's given. It's often recursive.
pub fn tree_rule(edit rng: Rng) -> Rule {
  (a, b, c, f) = (relations[0], relations[1], relations[2], relations[5])
  var present = List<Atom>(), absent = List<Atom>(), nodes: List<Term> = [:variable("0")]
  for number in 1..=rng.between(2, 5) {
    node = Term.variable("{number}")
    other = if rng.chance(0.85) { pick(edit rng, nodes) } else { Term.variable("root {number}") }
    var terms: List<Term> = [node, other]
    rng.shuffle(edit terms)
    present.push(pick(edit rng, [a, c, f]).of(terms))
    nodes.extend(terms)
    match rng.below(6) {
      0 => present.push(b.of([node]))
      1 => absent.push(a.of([node, pick(edit rng, [other, Term.anything])]))
      2 => absent.push(a.of([:anything, node]))
      else => {}
    }
  }

  terms = pick(edit rng, present).terms
  head = if terms.size == 2 and rng.chance(0.5) { f.of(terms) } else { b.of([terms[0]]) }
  rng.shuffle(edit present)
  Rule { name: "tree", head, present, absent }
}

// Facts for `tree_rule`. Each has one of a few hubs, as a parcel has its town.
pub fn hub_facts(parcel_count: Size, edit rng: Rng) -> List<List<Text>> {
  var given = List<List<Text>>()
  for relation in relations.filter(relation => 1 <= relation.arity <= 2) {
    (share, hub_count, reversed) = (rng.float(), rng.between(1, 3), pick(edit rng, [0.0, 0.5, 1.0]))
    for parcel in 0..parcel_count {
      if not rng.chance(share) { continue }
      var pair: List<Text> = ["p{parcel}", "hub {rng.below(hub_count)}"]
      if rng.chance(reversed) { pair.reverse() }
      given.push([relation.name].list() + pair[..relation.arity])
    }
  }

  given
}

// A recursive rule with a choice, whose other conditions hang from listed variables or from
// nothing. Its facts make chains, so that a group is often reached again in a later round.
pub fn recursive_choice_sample(edit rng: Rng) -> Sample {
  (a, c, d, f) = (relations[0], relations[2], relations[3], relations[5])
  usable = List.filled_by(6, number => Term.variable("V{number}"))
  var present = List.filled_by(rng.between(1, 2), _ => f.of(rng.sample(usable[..4], 2)))
  for _ in 0..rng.between(1, 3) {
    relation = pick(edit rng, [a, c, d])
    present.push(relation.of(rng.sample(usable, relation.arity)))
  }

  bound = present.flat_map(atom => atom.terms)
  var rule = Rule { name: "chain", head: f.of(rng.sample(Set.of(bound).keys(), 2)), present }
  if rng.chance(0.3) { rule = rule.provided(random_comparison(edit rng, bound)) }
  if rng.chance(0.2) { rule = rule.unless(random_atom(edit rng, a, bound, 0.0)) }
  rule =
    rule.choosing(pick(edit rng, Extreme.all), bound[bound.size - 1], [], pick(edit rng, Way.all))
  while model.could_change_own_choice([rule], rule) {
    rule.choices[0].for_each.push(pick(edit rng, bound[..bound.size - 1]))
  }

  var given = List<List<Text>>()
  for (relation, count) in [(a, 10), (c, 10), (d, 16), (f, 3)] {
    for _ in 0..count {
      fact = List.filled_by(relation.arity, _ => pick(edit rng, compared_values[..6]))
      given.push([relation.name].list() + fact)
    }
  }

  Sample { rules: [rule], given }
}

pub const wide_relations: List<Relation> = [Relation("u", 5), Relation("v", 7), Relation("w", 6)]

// Rules on relations that have many columns. There are only two values, so that long keys match.
pub fn wide_sample(edit rng: Rng) -> Sample {
  usable = List.filled_by(6, number => Term.variable("V{number}"))
  rules = List.filled_by(rng.between(2, 4), number => {
    head = rng.between(1, 2)
    present = List.filled_by(rng.between(1, 3), _ => {
      random_atom(edit rng, pick(edit rng, wide_relations[..head + 1]), usable, 0.05)
    })

    bound = present.flat_map(atom => atom.terms).filter(term => term is :variable(_))
    absent = List.filled_by(rng.below(2), _ => random_atom(edit rng, wide_relations[0], bound, 0.1))
    head_atom = random_atom(edit rng, wide_relations[head], bound, 0.0)
    Rule { name: "rule {number}", head: head_atom, present, absent }
  })

  given = List.filled_by(rng.between(30, 90), _ => {
    relation = pick(edit rng, wide_relations)
    [relation.name].list() + List.filled_by(relation.arity, _ => pick(edit rng, values[..2]))
  })

  Sample { rules, given }
}

// A sample's rules needn't mention all of its relations.
pub fn Sample.facts(self) -> Facts {
  var facts = Facts()
  for fact in @given {
    relation = Relation(fact[0], fact.size - 1)
    facts.add(relation, fact[1..].map(value => value[..]))
    facts.allow([relation])
  }

  facts
}

pub fn Sample.known(self) -> Known { Set.of(@given) }

// At the usual pace, these few facts would never be planned for, be sliced, or fill the machine's
// lanes. Half the time no rule is split, which keeps its searches inside each other.
pub fn at_any_pace(it: Sample, edit rng: Rng) -> Solution {
  pace = Pace {
    lane_limit: 1 + rng.below(12),
    slice_size: 1 + rng.below(8),
    first_step: 1 + rng.below(4),
    small_size: rng.below(8),
    leader_limit: 1 + rng.below(4),
    large_group: pick(edit rng, [0.0, 1000.0]),
    rows_worth_ranking: rng.below(3),
  }

  evaluate(compiled(it.rules, has_helpers: rng.chance(0.5)), it.facts(), pace)
}

// Returns the facts in a sorted list, where one that appeared twice would show.
pub fn listed(solution: Solution, asked: [Relation] = relations) -> List<List<Text>> {
  var facts = List<List<Text>>()
  for relation in asked {
    solution.each(
      relation,
      found => facts.push([relation.name].list() + found.map(value => Text(value))),
    ) catch :unknown_relation(_) {}
  }

  facts.sorted()
}

fn random_rule(edit rng: Rng, any_negation: Bool) -> Rule {
  head = rng.below(relations.size)
  readable = if any_negation { relations[..] } else { relations[..head + 1] }
  negatable = if any_negation { relations[..] } else { relations[..head] }

  present = List.filled_by(pick(edit rng, [0, 1, 2, 2, 2, 3, 3, 4]), _ => {
    relation = if rng.chance(0.3) { relations[head] } else { pick(edit rng, readable) }
    random_atom(edit rng, relation, variables, 0.1)
  })

  bound = present.flat_map(atom => atom.terms).filter(term => term is :variable(_))
  absent_count = if negatable.is_empty() { 0 } else { pick(edit rng, [0, 0, 0, 0, 1, 1, 2]) }
  absent = List.filled_by(absent_count, _ => {
    relation = pick(edit rng, negatable)
    random_atom(edit rng, relation, bound, 0.2)
  })

  Rule { name: "", head: random_atom(edit rng, relations[head], bound, 0.0), present, absent }
}

pub fn random_atom(
  edit rng: Rng,
  relation: Relation,
  usable: [Term],
  anything_chance: F64,
) -> Atom {
  relation.of(List.filled_by(relation.arity, _ => {
    if rng.chance(anything_chance) {
      Term.anything
    } else if usable.is_empty() or rng.chance(0.1) {
      Term.value(pick(edit rng, values))
    } else {
      pick(edit rng, usable)
    }
  }))
}

// Two of the first four are the same number, and another is none. The rest are in no fact.
pub const compared_values: List<Text> = ["10", "9", "010.0", "p", "-1", "9.5", "", "11", "z"]

// Gives most rules some comparisons, and puts the first of `compared_values` in place of `values`.
pub fn with_comparisons(take it: Sample, edit rng: Rng) -> Sample {
  for edit fact in it.given {
    for edit value in fact[1..] { value = renamed(value) }
  }

  for edit rule in it.rules {
    rename_values(edit rule.head)
    for edit atom in rule.present { rename_values(edit atom) }
    for edit atom in rule.absent { rename_values(edit atom) }
    bound = rule.present.flat_map(atom => atom.terms).filter(term => term is :variable(_))
    rule.comparisons =
      List.filled_by(pick(edit rng, [0, 1, 1, 1, 2, 2, 3]), _ => random_comparison(edit rng, bound))
  }

  it
}

// Gives most rules a choice, and keeps a few of their comparisons. Unless `any_recursion` is set,
// the choices are never refused.
pub fn with_choices(take it: Sample, edit rng: Rng, any_recursion: Bool = false) -> Sample {
  rules = copy it.rules
  for edit rule in it.rules {
    rule.comparisons.retain(_ => rng.chance(0.4))
    bound = rule.present.flat_map(atom => atom.terms).filter(term => term is :variable(_))
    if bound.is_empty() or rng.chance(0.2) { continue }
    rule.choices.push(Choice {
      extreme: pick(edit rng, Extreme.all),
      term: pick(edit rng, bound),
      for_each: List.filled_by(rng.below(4), _ => pick(edit rng, bound)),
      way: pick(edit rng, Way.all),
    })

    if not any_recursion and model.could_change_own_choice(rules, rule) { rule.choices.clear() }
  }

  it
}

fn renamed(value: Text) -> Text {
  if values.find(value) is some(at) { compared_values[at] } else { value }
}

fn rename_values(edit atom: Atom) {
  for edit term in atom.terms {
    if term is :value(value) { term = :value(renamed(value)) }
  }
}

// Rules whose conditions share few variables and are mostly joined by comparisons. They're often
// recursive.
pub fn ranging_sample(edit rng: Rng) -> Sample {
  usable = List.filled_by(7, number => Term.variable("V{number}"))
  rules = List.filled_by(rng.between(1, 2), number => {
    present = List.filled_by(rng.between(2, 3), _ => {
      random_atom(edit rng, pick(edit rng, relations[..4]), usable, 0.05)
    })

    variables_of = present.map(atom => atom.terms.filter(term => term is :variable(_)))
    bound = variables_of.flatten()
    comparisons = List.filled_by(rng.between(1, 3), _ => {
      var it = random_comparison(edit rng, bound)
      sides = rng.sample(variables_of, 2)
      if rng.chance(0.7) and sides.all(side => side.size > 0) {
        (it.left, it.right) = (pick(edit rng, sides[0]), pick(edit rng, sides[1]))
      }

      it
    })

    absent =
      List.filled_by(Int(rng.chance(0.2)), _ => random_atom(edit rng, relations[5], bound, 0.2))
    head = random_atom(edit rng, pick(edit rng, relations[..3]), bound, 0.0)
    Rule { name: "rule {number}", head, present, absent, comparisons }
  })

  in_use = rng.sample(compared_values, rng.between(3, 6))
  given = List.filled_by(rng.between(15, 40), _ => {
    relation = pick(edit rng, relations[..6])
    [relation.name].list() + List.filled_by(relation.arity, _ => pick(edit rng, in_use))
  })

  Sample { rules, given }
}

// `usable` has the variables that have values.
pub fn random_comparison(edit rng: Rng, usable: [Term]) -> Comparison {
  way: Way = if rng.chance(0.3) { :as_numbers } else { :as_text }
  written = compared_values.filter(value => way is :as_text or model.is_number(value))
  var sides = List.filled_by(2, side => {
    if usable.is_empty() or rng.chance([0.05, 0.4][side]) {
      Term.value(pick(edit rng, written))
    } else {
      pick(edit rng, usable)
    }
  })

  rng.shuffle(edit sides)
  Comparison(sides[0], pick(edit rng, Operator.all), sides[1], way)
}

fn pick<T: Copy>(edit rng: Rng, items: [T]) -> T { items[rng.below(items.size)] }
