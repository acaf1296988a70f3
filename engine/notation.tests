// A short way for tests to write rules, as in "path X Z if path X Y, edge Y Z, not closed Z".
// A word that begins with a capital is a variable, and "_" is anything. A comparison is
// written as "X < 10", or as "X < 10 as numbers". 'E1 is the value E1. A choice is written as
// "D is greatest for P Q", or as "D is least as numbers".

import ./comparing { Operator }
import ./contest { Extreme }
import ./facts { Facts }
import ./program { Program }
import ./rules { Atom, Comparison, Relation, Rule, Term }
import ./solution { Solution }

// Runs rules on facts such as "edge a b", which the rules needn't mention.
pub fn solve(rules: [Str], given: [Str]) -> Solution {
  var facts = Facts()
  for text in given {
    words = text.words().list()
    relation = Relation(words[0], words.size - 1)
    facts.add(relation, words[1..])
    facts.allow([relation])
  }

  Program(rules.map(rule)).run(facts)
}

// The rule is named by its text.
pub fn rule(text: Str) -> Rule {
  (head, body) = text.cut_text(" if ")
  var built = Rule(text, atom(head))
  conditions = body else return built
  for condition in conditions.split(',') {
    built = if condition.trim().strip_prefix("not ") is some(negated) {
      built.unless(atom(negated))
    } else if Operator.all.any(it => condition.contains(" {it.sign} ")) {
      built.provided(comparison(condition))
    } else if condition.contains(" is ") {
      with_choice(built, condition)
    } else {
      built.when(atom(condition))
    }
  }

  built
}

// Whether `Program` would accept a rule. Tests that go around it have to check that themselves.
pub fn is_accepted(text: Str) -> Bool {
  _ = Program([rule(text)]) catch _ { return false }
  true
}

pub fn atom(text: Str) -> Atom {
  words = text.words().list()
  Relation(words[0], words.size - 1).of(words[1..].map(term))
}

pub fn comparison(text: Str) -> Comparison {
  words = text.words().list()
  operator = Operator.all.first_where(it => it.sign == words[1]) else panic("there's no such sign")
  Comparison(
    term(words[0]),
    operator,
    term(words[2]),
    if words.size > 3 { :as_numbers } else { :as_text },
  )
}

fn with_choice(take built: Rule, text: Str) -> Rule {
  (chosen, listed) = text.cut_text(" for ")
  words = chosen.words().list()
  built.choosing(
    Extreme.from_name(words[2]) else panic("there's no such extreme"),
    term(words[0]),
    for_each: (listed else "").words().map(term),
    if words.size > 3 { :as_numbers } else { :as_text },
  )
}

fn term(word: Str) -> Term {
  if word == "_" {
    :anything
  } else if word[0] is 'A'..='Z' {
    :variable(word)
  } else {
    :value(word.trim_prefix("'"))
  }
}
