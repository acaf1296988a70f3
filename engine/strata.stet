// Decides the order in which relations are completed.
//
// A stratum is a group of relations that all depend on each other, and so have to be derived
// together. Strata are numbered in the order that they run.

import graph { Components, Graph }

import ./problem { NegationCycle, Problem }
import ./rules { Atom, Relation, Rule }
import ./schema { Schema }

// The stratum of each relation, by its name.
pub type Strata = Map<Text, Int>

// Fails if a rule depends on its own negation, since no order could then complete a relation before
// its absence is relied on. A choice relies on the absence of a better value.
pub fn stratify(rules: [Rule], schema: Schema) -> Strata fails Problem {
  claim if succeeds {
    every rule in rules { runs_after_its_conditions(rule, result) }
  }

  needs = dependencies(rules, schema)
  components = needs.strongly_connected_components()
  if first_cycle(rules, schema, needs, components, rule => rule.absent) is some(cycle) {
    fail :negation_cycle(cycle)
  }

  if first_cycle(rules, schema, needs, components, rivals_of) is some(cycle) {
    fail :choice_cycle(cycle)
  }

  var strata = Map<Text, Int>()
  for number, relation in schema.relations { strata[relation.name] = components.labels[number] }

  // The library doesn't prove the order of its components, so it's checked here.
  if not rules.all(rule => is_in_order(rule, strata)) { panic("the strata are out of order") }
  strata
}

fn is_in_order(rule: Rule, strata: Strata) -> Bool {
  own = stratum_of(rule.head, strata)
  rule.present.all(atom => stratum_of(atom, strata) <= own)
    and rule.absent.all(atom => stratum_of(atom, strata) < own)
    and rivals_of(rule).all(atom => stratum_of(atom, strata) < own)
}

pub fn stratum_of(atom: Atom, strata: Strata) -> Int { strata[atom.relation.name] }

// Returns a graph with an edge from each rule's head to each relation in its conditions.
fn dependencies(rules: [Rule], schema: Schema) -> Graph {
  var needs = List.filled(schema.relations.size, List<Int>())
  for rule in rules {
    edit needed = needs[schema.number(rule.head.relation)]
    for atom in rule.present { needed.push(schema.number(atom.relation)) }
    for atom in rule.absent { needed.push(schema.number(atom.relation)) }
  }

  Graph.of_lists(needs)
}

// Returns the first rule that needs one of its `awaited` conditions to be complete, though that
// depends on the rule's own head.
fn first_cycle(
  rules: [Rule],
  schema: Schema,
  needs: Graph,
  components: Components,
  awaited: fn(Rule) -> List<Atom>,
) -> NegationCycle? {
  for rule in rules {
    head = schema.number(rule.head.relation)
    for atom in awaited(rule) {
      start = schema.number(atom.relation)
      if components.labels[start] != components.labels[head] { continue }

      path = path_between(needs, start, head).map(number => schema.relations[number].name)
      return NegationCycle { rule: rule.name, path }
    }
  }

  none
}

// Returns the `when` conditions where one more fact could bring a better value for a rule's choice.
// Those have the chosen variable, or one that's linked to it by variables that aren't listed.
//
// This is why a recursive choice is safe. `stratify` has these conditions complete before the rule
// runs, so only the others can be recursive, and those treat all of a group's values alike. A round
// that finds any of the group's values therefore finds the best too. So each round's candidates can
// compete by themselves, and no later round beats a winner that has already been used.
fn rivals_of(rule: Rule) -> List<Atom> {
  choice = rule.choices.first() else return []
  if choice.for_each.has(choice.term) { return [] }

  links = (rule.present + rule.absent).map(atom => atom.terms)
    + rule.comparisons.map(it => [it.left, it.right].list())
  var linked = Set.of([choice.term]), followed = 0
  while followed < linked.size {
    terms = links.filter(link => link.has(linked.key_at(followed))).flatten()
    linked.extend(terms.filter(term => term is :variable(_) and not choice.for_each.has(term)))
    followed += 1
  }

  rule.present.filter(atom => atom.terms.any(term => linked.has(term)))
}

fn path_between(needs: Graph, start: Size, goal: Size) -> List<Int> {
  if start == goal { return [start] }
  needs.shortest_path(start, node => node == goal)
    else panic("a component's members reach each other")
}

// Whether nothing that a rule reads is derived after it, and all that it needs to be absent is
// complete before it.
spec fn runs_after_its_conditions(rule: Rule, strata: Strata) -> Bool {
  own = rank(rule.head, strata)
  (every atom in rule.present { rank(atom, strata) <= own })
    and every atom in rule.absent { rank(atom, strata) < own }
}

spec fn rank(atom: Atom, strata: Strata) -> Int { strata.get(atom.relation.name) else -1 }

// The harm, stated without strata: a ring of rules, each of which reads the next one's head, until
// the last needs the first one's head to be absent.
spec fn is_negation_ring(ring: [Rule]) -> Bool {
  ring.size > 0 and is_chain(ring) and mentions(ring[ring.size - 1].absent, ring[0].head.relation)
}

spec fn is_chain(chain: [Rule]) -> Bool {
  every i in 1..chain.size {
    mentions(chain[i - 1].present, chain[i].head.relation)
      or mentions(chain[i - 1].absent, chain[i].head.relation)
  }
}

spec fn mentions(atoms: [Atom], relation: Relation) -> Bool {
  any atom in atoms { atom.relation.name == relation.name }
}

// No order suits such a ring. So by its claim, `stratify` never accepts rules that include one.
pub proof fn negation_ring_has_no_order(ring: [Rule], strata: Strata) {
  require is_negation_ring(ring)
  claim not every rule in ring { runs_after_its_conditions(rule, strata) }

  if every rule in ring { runs_after_its_conditions(rule, strata) } {
    chain_never_rises(ring, strata, ring.size - 1)
  }
}

proof fn chain_never_rises(chain: [Rule], strata: Strata, at: Int) {
  require 0 <= at < chain.size, is_chain(chain)
  require every rule in chain { runs_after_its_conditions(rule, strata) }
  claim rank(chain[at].head, strata) <= rank(chain[0].head, strata)

  if at > 0 { chain_never_rises(chain, strata, at - 1) }
}
