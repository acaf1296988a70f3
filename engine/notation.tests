// A short way for tests to write rules, as in "path X Z if path X Y, edge Y Z, not closed Z".
// A word that begins with a capital is a variable, and "_" is anything.

import ./facts { Facts }
import ./program { Program }
import ./rules { Atom, Relation, Rule, Term }
import ./solution { Solution }

// Runs rules on facts such as "edge a b".
pub fn solve(rules: [Str], given: [Str]) -> Solution {
  var facts = Facts()
  for text in given {
    words = text.words().list()
    facts.add(Relation(words[0], words.size - 1), words[1..])
  }

  Program(rules.map(rule)).run(facts)
}

// The rule is named by its text.
pub fn rule(text: Str) -> Rule {
  (head, body) = text.cut_text(" if ")
  var built = Rule(text, atom(head))
  conditions = body else return built
  for condition in conditions.split(',') {
    built = if condition.trim().strip_prefix("not ") is some(negated) {
      built.unless(atom(negated))
    } else {
      built.when(atom(condition))
    }
  }

  built
}

// Whether `Program` would accept a rule. Tests that go around it have to check that themselves.
pub fn is_accepted(text: Str) -> Bool {
  _ = Program([rule(text)]) catch _ { return false }
  true
}

pub fn atom(text: Str) -> Atom {
  words = text.words().list()
  Relation(words[0], words.size - 1).of(words[1..].map(term))
}

fn term(word: Str) -> Term {
  if word == "_" {
    :anything
  } else if word[0] is 'A'..='Z' {
    :variable(word)
  } else {
    :value(word)
  }
}
