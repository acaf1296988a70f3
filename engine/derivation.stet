// Why a fact holds, as steps that a person can check one at a time.

import ./rules { Atom, Relation, Rule, Term }
import ./solution { Solution }

// The last step is the fact that was asked about. It's a list and not a tree, since a fact may be
// used many times, and a tree could then be exponentially larger.
pub data Derivation { steps: List<Step> }

pub data Step { fact: Fact, reason: Reason }
pub data Fact { relation: Relation, values: List<Text> }
pub type Reason = given | derived(Inference)

pub data Inference {
  rule: Text,
  // For each of the rule's `when` conditions, the position of the earlier step that meets it.
  premises: List<Size>,
  // The rule's `unless` conditions with their variables filled in. No fact matches any of them.
  absent: List<Atom>,
}

// Where a fact is stored.
internal data Place { relation: Size, row: Int }

// Follows the recorded supports back from a fact. It keeps its own stack, since a chain of premises
// can be as long as the number of rounds. It ends because a premise is older than what it supports.
internal fn trace_back(solution: Solution, goal: Place) -> Derivation {
  var steps = List<Step>(), positions = Map<Place, Size>(), pending: List<Place> = [goal]
  while pending.last() is some(place) {
    premises = premises_of(solution, place)
    if premises.first_where(premise => not positions.has(premise)) is some(unexplained) {
      pending.push(unexplained)
      continue
    }

    reason: Reason = if rule_of(solution, place) is some(rule) {
      :derived(inference(rule, premises.map(premise => positions[premise]), steps))
    } else {
      :given
    }

    positions[place] = steps.size
    steps.push(Step { fact: fact_at(solution, place), reason })
    _ = pending.pop()
  }

  Derivation { steps }
}

fn rule_of(solution: Solution, place: Place) -> read Rule? {
  solution.rules[(try solution.supports[place.relation].of(place.row)).rule]
}

fn premises_of(solution: Solution, place: Place) -> List<Place> {
  support = solution.supports[place.relation].of(place.row) else return []
  conditions = solution.rules[support.rule].present
  List.filled_by(conditions.size, at => Place {
    relation: solution.schema.number(conditions[at].relation),
    row: support.premises[at],
  })
}

fn fact_at(solution: Solution, place: Place) -> Fact {
  symbols = solution.database.tables[place.relation].row(place.row)
  Fact { relation: solution.schema.relations[place.relation], values: solution.texts(symbols) }
}

fn inference(rule: Rule, premises: [Size], steps: [Step]) -> Inference {
  var values = Map<Text, Text>()
  for at, atom in rule.present {
    for column, term in atom.terms {
      if term is :variable(name) { values[name] = steps[premises[at]].fact.values[column] }
    }
  }

  absent = rule.absent.map(atom => atom.relation.of(atom.terms.map(term => {
    if term is :variable(name) { Term.value(values[name]) } else { term }
  })))

  Inference { rule: rule.name, premises, absent }
}

Fact is Shown {
  fn text(self) -> Text { @relation.of(@values.map(value => Term.value(value))).text() }
}

// A line for each step, numbered from 1.
Derivation is Shown {
  fn text(self) -> Text {
    List
      .filled_by(@steps.size, at => "{at + 1}. {@steps[at].fact}: {describe(@steps[at].reason)}")
      .join("\n")
  }
}

fn describe(reason: Reason) -> Text {
  :derived(inference) = reason else return "given"
  grounds = inference.premises.map(at => "{at + 1}") + inference.absent.map(atom => "no {atom}")
  if grounds.is_empty() { inference.rule } else { "{inference.rule}, from {grounds.join(" and ")}" }
}
