// The checks that can be made on one rule, without looking at the others.

import ./problem { ArityMismatch, Problem, UnboundTerm }
import ./rules { Atom, Relation, Rule, Term }

pub fn check_arity(relation: Relation, found: Size) fails Problem {
  claim fails == (found != relation.arity)

  if found != relation.arity {
    fail :wrong_arity(ArityMismatch { relation: relation.name, expected: relation.arity, found })
  }
}

// Refuses a rule that has an atom of the wrong size, or a term that needs a value and has none.
pub fn check_rule(rule: Rule) fails Problem {
  check_arity(rule.head.relation, rule.head.terms.size)
  for atom in rule.present { check_arity(atom.relation, atom.terms.size) }
  for atom in rule.absent { check_arity(atom.relation, atom.terms.size) }

  for term in rule.head.terms { check_bound(rule, term) }
  for atom in rule.absent {
    for term in atom.terms {
      if term is not :anything { check_bound(rule, term) }
    }
  }
}

fn check_bound(rule: Rule, term: Term) fails Problem {
  if not is_bound(rule, term) {
    fail :unbound_term(UnboundTerm { rule: rule.name, term: term.text() })
  }
}

// Whether a term has one value once the rule's `when` conditions have matched.
pub fn is_bound(rule: Rule, term: Term) -> Bool {
  match term {
    :variable(_) => rule.present.any(atom => atom.terms.has(term))
    :value(_) => true
    :anything => false
  }
}
