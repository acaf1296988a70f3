// A short way for tests and scripts to write facts and rules.
//
// A fact is its relation and then its values, as in "split Farm Plot".
//
// A rule is written as "path X Z if path X Y, edge Y Z, not closed Z". A word that begins with a
// capital is a variable, and "_" is anything. 'E1 is the value E1. A comparison is written as
// "X < 10", or as "X < 10 as numbers". A choice is written as "D is greatest for P Q", or as
// "D is least as numbers".

import fixpoint { Atom, Comparison, Extreme, Facts, Operator, Relation, Rule, Term }

pub fn facts_of(lines: [Text]) -> Facts {
  var facts = Facts()
  for line in lines { add_fact(edit facts, line) }
  facts
}

// The same, for facts that the rules needn't mention.
pub fn allowed_facts_of(lines: [Text]) -> Facts {
  var facts = facts_of(lines)
  facts.allow(lines.map(line => relation_of(line.words().list())))
  facts
}

pub fn add_fact(edit facts: Facts, line: Str) {
  words = line.words().list()
  facts.add(relation_of(words), words[1..])
}

fn relation_of(words: [Str]) -> Relation { Relation(words[0], words.size - 1) }

pub fn named(name: Str, text: Str) -> Rule { Rule { ..rule(text), name } }

// The rule is named by its text.
pub fn rule(text: Str) -> Rule {
  (head, body) = text.cut_text(" if ")
  var built = Rule(text, atom(head))
  conditions = body else return built
  for condition in conditions.split(',') {
    built = if condition.trim().strip_prefix("not ") is some(negated) {
      built.unless(atom(negated))
    } else if Operator.all.any(it => condition.contains(" {it.sign} ")) {
      built.provided(comparison(condition))
    } else if condition.contains(" is ") {
      with_choice(built, condition)
    } else {
      built.when(atom(condition))
    }
  }

  built
}

pub fn atom(text: Str) -> Atom {
  words = text.words().list()
  relation_of(words).of(words[1..].map(term))
}

pub fn comparison(text: Str) -> Comparison {
  words = text.words().list()
  operator = Operator.all.first_where(it => it.sign == words[1]) else panic("there's no such sign")
  Comparison(
    term(words[0]),
    operator,
    term(words[2]),
    if words.size > 3 { :as_numbers } else { :as_text },
  )
}

fn with_choice(take built: Rule, text: Str) -> Rule {
  (chosen, listed) = text.cut_text(" for ")
  words = chosen.words().list()
  built.choosing(
    Extreme.from_name(words[2]) else panic("there's no such extreme"),
    term(words[0]),
    for_each: (listed else "").words().map(term),
    if words.size > 3 { :as_numbers } else { :as_text },
  )
}

pub fn term(word: Str) -> Term {
  if word == "_" {
    :anything
  } else if word[0] is 'A'..='Z' {
    :variable(word)
  } else {
    :value(word.trim_prefix("'"))
  }
}
