// The language that callers write rules in.

import ./comparing { Operator, Way }
import ./contest { Extreme }
import ./printing { on_one_line, quoted }

// A named set of facts, each of which has `arity` values.
pub data Relation { name: Text, arity: Size }

// Within a rule, a variable stands for the same value wherever it appears. Each `anything` matches
// any value, whatever the others match.
pub type Term = variable(Text) | value(Text) | anything

// A pattern for the facts of one relation, such as `split(parent, "P-7")`.
pub data Atom { relation: Relation, terms: List<Term> }

// A test of two values, such as `date < "1990-05-01"`. It never gives a variable its value.
pub data Comparison { left: Term, operator: Operator, right: Term, way: Way }

// Of the ways to meet a rule that agree on the terms in `for_each`, this keeps all those that have
// the greatest or the least value of `term`.
pub data Choice { extreme: Extreme, term: Term, for_each: List<Term>, way: Way }

// The head is a fact whenever every atom in `present` matches a fact, none in `absent` does, all
// the comparisons hold, and any choice keeps it. The name is what derivations and refusals call the
// rule.
pub data Rule {
  name: Text,
  head: Atom,
  present: List<Atom> = [],
  absent: List<Atom> = [],
  comparisons: List<Comparison> = [],
  // A rule that has more than one is refused.
  choices: List<Choice> = [],
}

pub fn Relation.new(name: Str, arity: Size) -> Relation { Relation { name, arity } }

pub fn Relation.of(self, terms: [Term]) -> Atom { Atom { relation: self, terms } }

pub fn Comparison.new(
  take left: Term,
  operator: Operator,
  take right: Term,
  way: Way = :as_text,
) -> Comparison {
  Comparison { left, operator, right, way }
}

pub fn Rule.new(name: Str, take head: Atom) -> Rule { Rule { name, head } }

// Adds the condition that some fact matches the atom.
pub fn Rule.when(take self, take atom: Atom) -> Rule {
  @present.push(atom)
  self
}

// Adds the condition that no fact matches the atom, once its relation is complete.
pub fn Rule.unless(take self, take atom: Atom) -> Rule {
  @absent.push(atom)
  self
}

// Adds the condition that the comparison holds.
pub fn Rule.provided(take self, take comparison: Comparison) -> Rule {
  @comparisons.push(comparison)
  self
}

// Keeps only the ways of meeting the rule that have the greatest or the least value of a variable,
// for each combination of some others. As numbers, a value that isn't one takes no part.
pub fn Rule.choosing(
  take self,
  extreme: Extreme,
  take term: Term,
  for_each: [Term],
  way: Way = :as_text,
) -> Rule {
  @choices.push(Choice { extreme, term, for_each, way })
  self
}

pub spec fn Rule.mentions(self, name: Text) -> Bool {
  @head.relation.name == name
    or (any atom in @present { atom.relation.name == name })
    or any atom in @absent { atom.relation.name == name }
}

Term is Shown {
  fn text(self) -> Text {
    match self {
      :variable(name) => on_one_line(name)
      :value(value) => quoted(value)
      :anything => "_"
    }
  }
}

Atom is Shown {
  fn text(self) -> Text {
    "{on_one_line(@relation.name)}({@terms.map(term => term.text()).join(", ")})"
  }
}

Comparison is Shown {
  fn text(self) -> Text { @operator.between(@left.text(), @right.text(), @way) }
}

Choice is Shown {
  fn text(self) -> Text {
    @extreme.among(@term.text(), @for_each.map(it => it.text()), @way)
  }
}

Rule is Shown {
  fn text(self) -> Text {
    conditions = @present.map(atom => atom.text())
      + @absent.map(atom => "not {atom}")
      + @comparisons.map(it => it.text())
      + @choices.map(it => it.text())
    if conditions.is_empty() { @head.text() } else { "{@head} if {conditions.join(", ")}" }
  }
}
