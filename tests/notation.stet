// A short way for tests and scripts to write facts and rules.
//
// A fact is its relation and then its values, as in "split Farm Plot".
//
// A rule is written as "path X Z if path X Y, edge Y Z, not closed Z". A word that begins with a
// capital is a variable, and "_" is anything. 'E1 is the value E1. A comparison is written as
// "X < 10", or as "X < 10 as numbers". A choice is written as "D is greatest for P Q", or as
// "D is least as numbers".

import fixpoint { Atom, Comparison, Extreme, Facts, Operator, Relation, Rule, Term, Way }

pub data Unreadable { text: Text }

pub fn facts_of(lines: [Text]) -> Facts {
  var facts = Facts()
  for line in lines { add_fact(edit facts, line) }
  facts
}

// The same, for facts that the rules needn't mention.
pub fn allowed_facts_of(lines: [Text]) -> Facts {
  var facts = facts_of(lines)
  facts.allow(lines.map(line => relation_of(line)))
  facts
}

pub fn add_fact(edit facts: Facts, line: Str) {
  facts.add(relation_of(line), line.words().list()[1..])
}

fn relation_of(text: Str) -> Relation {
  name = text.words().first() else fail Unreadable { text }
  Relation(name, text.words().count() - 1)
}

pub fn named(name: Str, text: Str) -> Rule { Rule { ..rule(text), name } }

// The rule is named by its text.
pub fn rule(text: Str) -> Rule {
  (head, body) = text.cut_text(" if ")
  var built = Rule(text, atom(head))
  conditions = body else return built
  for condition in conditions.split(',') {
    built = if condition.trim().strip_prefix("not ") is some(negated) {
      built.unless(atom(negated))
    } else if Operator.all.any(it => condition.contains(" {it.sign} ")) {
      built.provided(comparison(condition))
    } else if condition.contains(" is ") {
      with_choice(built, condition)
    } else {
      built.when(atom(condition))
    }
  }

  built
}

pub fn atom(text: Str) -> Atom { relation_of(text).of(text.words().list()[1..].map(term)) }

pub fn comparison(text: Str) -> Comparison {
  words = text.words().list()
  [left, sign, right, ..] = words else fail Unreadable { text }
  operator = Operator.all.first_where(it => it.sign == sign) else fail Unreadable { text }
  Comparison(term(left), operator, term(right), way_of(text))
}

fn with_choice(take built: Rule, text: Str) -> Rule {
  (chosen, listed) = text.cut_text(" for ")
  words = chosen.words().list()
  [variable, "is", name, ..] = words else fail Unreadable { text }
  extreme = Extreme.from_name(name) else fail Unreadable { text }
  built.choosing(extreme, term(variable), (listed else "").words().map(term), way_of(chosen))
}

fn way_of(text: Str) -> Way {
  if text.ends_with(" as numbers") { :as_numbers } else { :as_text }
}

pub fn term(word: Str) -> Term {
  if word == "_" {
    :anything
  } else if word.get(0) is some('A'..='Z') {
    :variable(word)
  } else {
    :value(word.trim_prefix("'"))
  }
}
