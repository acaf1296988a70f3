// Asks about a relation that fills many pages, blocks and chunks, and that's stored with its
// columns in another order, and compares each answer with a plain list's.

import fixpoint { Comparison, Facts, Program, Relation, Rule, Solution, Term }
import random

import ./samples { listed }

const first_deed = Relation("first_deed", 3)
const deed = Relation("deed", 3)
const next = Relation("next", 2)

fn random_deeds() -> List<List<Text>> {
  var rng = random.new(5)
  List.filled_by(40_000, _ => List.filled_by(3, _ => "{rng.below(60)}"))
}

// Nothing is ever next, but the recursive rule leaves just one column to be stored first.
fn stored_by(column: Size, deeds: [List<Text>]) -> Solution {
  terms: List<Term> = [:variable("a"), :variable("b"), :variable("c")]
  var later: List<Term> = [:variable("x"), :variable("x"), :variable("x")]
  later[column] = terms[column]
  rules = [
    Rule("first", deed.of(terms)).when(first_deed.of(terms)),
    Rule("later", deed.of(later)).when(deed.of(terms)).when(next.of([:anything, :variable("x")])),
  ]

  var facts = Facts()
  for values in deeds { facts.add(first_deed, values.map(value => value[..])) }
  Program(rules).run(facts)
}

fn matches(terms: [Term], values: [Text]) -> Bool {
  for column, term in terms {
    if term is :value(value) and value != values[column] { return false }
    if term is :variable(_) and values[terms.find(term) else column] != values[column] {
      return false
    }
  }

  true
}

test "each fact of a large relation is visited once, and found by any pattern that it matches" {
  set_time_limit(120s)
  deeds = random_deeds()
  expected = Set.of(deeds).keys().sorted()
  var solution = stored_by(each(0, 1, 2), deeds)
  expect listed(solution, [deed]).map(fact => fact[1..].list()) == expected

  choices: List<Term> = [:anything, :variable("same"), :value("7")]
  for number in 0..27 {
    terms = [choices[number % 3], choices[number / 3 % 3], choices[number / 9]]
    expect solution.find(deed.of(terms)) == expected.filter(values => matches(terms, values))
  }
}

test "a comparison drops the same facts from a large relation, however it's stored" {
  set_time_limit(120s)
  deeds = random_deeds()
  var solution = stored_by(each(0, 1, 2), deeds)
  (a, c) = (Term.variable("a"), Term.variable("c"))
  comparisons = [Comparison(a, :less, c, :as_numbers), Comparison(c, :at_most, :value("4-"))]
  for middle in [Term.anything, Term.value("7")] {
    pattern = deed.of([a, middle, c])
    expected = solution.find(pattern).filter(values => {
      (values[0].to_int() else 0) < (values[2].to_int() else 0) and values[2] <= "4-"
    })

    expect solution.find(pattern, comparisons) == expected and expected.size > 0
  }
}
