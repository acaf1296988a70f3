// A plain evaluator, for inputs that are too large for the model to try every value. It joins each
// rule's conditions in order, on texts, until nothing is new. It shares no code with the package.

import fixpoint { Atom, Rule }

import ./model { Assignment, Known }

// The facts of each relation, and those that have a given value in a given column.
type Filed { all: Map<Text, List<List<Text>>>, by_value: Map<(Text, Int, Text), List<List<Text>>> }

pub fn final_facts(rules: [Rule], given: Known) -> Known {
  var known = copy given
  for group in model.in_order(rules) {
    loop {
      size_before = known.size
      filed = Filed.of(known)
      for rule in group { known.extend(consequences(rule, filed)) }
      if known.size == size_before { break }
    }
  }

  known
}

fn Filed.of(known: Known) -> Filed {
  var filed = Filed { all: Map(), by_value: Map() }
  for fact in known {
    filed.all.get_or_insert(fact[0], []).push(fact)
    for column, value in fact[1..] {
      filed.by_value.get_or_insert((fact[0], column, value), []).push(fact)
    }
  }

  filed
}

fn consequences(rule: Rule, filed: Filed) -> List<List<Text>> {
  chosen(rule, filed).map(it => {
    [rule.head.relation.name].list() + rule.head.terms.filter_map(term => model.value_of(term, it))
  })
}

// Returns the ways of meeting a rule that its choice keeps, given all the facts.
pub fn kept_ways(rule: Rule, known: Known) -> List<Assignment> { chosen(rule, Filed.of(known)) }

fn chosen(rule: Rule, filed: Filed) -> List<Assignment> {
  matches = ways(rule, filed)
  choice = rule.choices.first() else return matches
  var kept = List<Assignment>()
  for _, group in matches.group_by(
    it => choice.for_each.filter_map(term => model.value_of(term, it))
  ) {
    // One way for each value is enough to compare with.
    rivals = Map.of(group, it => (model.value_of(choice.term, it) else "", copy it)).values()
    kept.append(group.filter(it => model.is_kept(rule, it, rivals)))
  }

  kept
}

fn ways(rule: Rule, filed: Filed) -> List<Assignment> {
  var matches: List<Assignment> = [Map()]
  for atom in rule.present {
    matches = matches.flat_map(so_far => filed.extensions(atom, so_far))
  }

  matches.retain(it => rule.absent.all(atom => filed.extensions(atom, it).is_empty()))
  matches.retain(it => rule.comparisons.all(comparison => model.holds(comparison, it)))
  matches
}

// Returns each way to extend an assignment so that the atom matches a fact.
fn Filed.extensions(self, atom: Atom, so_far: Assignment) -> List<Assignment> {
  for column, term in atom.terms {
    :variable(name) = term else continue
    value = so_far.get(name) else continue
    facts = @by_value.get((atom.relation.name, column, value)) else return []
    return facts.filter_map(fact => extended(so_far, atom, fact))
  }

  facts = @all.get(atom.relation.name) else return []
  facts.filter_map(fact => extended(so_far, atom, fact))
}

pub fn extended(so_far: Assignment, atom: Atom, fact: [Text]) -> Assignment? {
  if fact[0] != atom.relation.name { return none }
  var assignment = copy so_far
  for column, term in atom.terms {
    if term is :variable(name) and not assignment.has(name) { assignment[name] = fact[column + 1] }
  }

  if model.fits(atom, assignment, fact) { assignment } else { none }
}
