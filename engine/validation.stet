// The checks that can be made on one rule or question, without looking at the others.

import ./comparing { Way }
import ./number { Number, is_number }
import ./problem { ArityMismatch, BadChoice, BadComparison, Fault, Problem, UnboundTerm }
import ./rules { Atom, Comparison, Relation, Rule, Term }

pub fn check_arity(relation: Relation, found: Size) fails Problem {
  claim fails == (found != relation.arity)

  if found != relation.arity {
    fail :wrong_arity(ArityMismatch { relation: relation.name, expected: relation.arity, found })
  }
}

// Refuses a rule that has an atom of the wrong size, or a term that needs a value and has none.
pub fn check_rule(rule: Rule) fails Problem {
  check_arity(rule.head.relation, rule.head.terms.size)
  for atom in rule.present { check_arity(atom.relation, atom.terms.size) }
  for atom in rule.absent { check_arity(atom.relation, atom.terms.size) }

  for term in rule.head.terms { check_bound(rule, term) }
  for atom in rule.absent {
    for term in atom.terms {
      if term is not :anything { check_bound(rule, term) }
    }
  }

  for comparison in rule.comparisons { check_comparison(comparison, rule.present, rule.name) }
  check_choices(rule)
}

fn check_choices(rule: Rule) fails Problem {
  claim succeeds
    == (rule.choices.size <= 1 and every choice in rule.choices {
      is_supplied(choice.term, rule.present)
        and every term in choice.for_each { is_supplied(term, rule.present) }
    })

  if rule.choices.size > 1 { fail :two_choices(rule.name) }
  choice = rule.choices.first() else return
  for term in [choice.term].list() + choice.for_each {
    if term is not :variable(_) or not is_bound(rule, term) {
      fail :bad_choice(BadChoice { rule: rule.name, term: term.text() })
    }
  }
}

fn check_bound(rule: Rule, term: Term) fails Problem {
  if not is_bound(rule, term) {
    fail :unbound_term(UnboundTerm { rule: rule.name, term: term.text() })
  }
}

// Whether a term has one value once the rule's `when` conditions have matched.
pub fn is_bound(rule: Rule, term: Term) -> Bool {
  match term {
    :variable(_) => rule.present.any(atom => atom.terms.has(term))
    :value(_) => true
    :anything => false
  }
}

// `sources` are the atoms that give values to variables: a rule's `when` conditions, or a
// question's pattern.
pub fn check_comparison(comparison: Comparison, sources: [Atom], rule: Str?) fails Problem {
  claim succeeds
    == (can_be_compared(comparison.left, comparison.way, sources)
      and can_be_compared(comparison.right, comparison.way, sources))

  for term in [comparison.left, comparison.right] {
    fault: Fault = match term {
      :anything => :anything
      :variable(_) if not sources.any(atom => atom.terms.has(term)) => :unbound
      :value(value) if comparison.way is :as_numbers and Number.of(value) is none => :not_a_number
      else => continue
    }

    fail :bad_comparison(BadComparison { rule, term: term.text(), fault })
  }
}

spec fn can_be_compared(term: Term, way: Way, sources: [Atom]) -> Bool {
  match term {
    :variable(_) => any atom in sources { atom.terms.has(term) }
    :value(value) => way == :as_text or is_number(value.bytes)
    :anything => false
  }
}

spec fn is_supplied(term: Term, sources: [Atom]) -> Bool {
  term is :variable(_) and any atom in sources { atom.terms.has(term) }
}
