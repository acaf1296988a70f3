// Comparisons as clerks use them, with answers that were worked out by hand.

import fixpoint { BadComparison, Comparison, Facts, Fault, Program, Relation, Rule, Solution, Term }
import random

import ../engine/notation { atom, comparison, solve }
import ./samples { Sample, compared_values, random_comparison }
import ./model

const area = Relation("area", 1)
const x = Term.variable("x")

fn areas(values: [Text]) -> Facts {
  Sample { rules: [], given: values.map(value => ["area", value].list()) }.facts()
}

// Returns the areas that a comparison leaves.
fn kept(values: [Text], it: Comparison) -> List<Text> {
  var solution = Program([]).run(areas(values))
  solution.find(area.of([x]), [it]).flatten()
}

test "values are compared as numbers or as text" {
  values: List<Text> = ["9", "10", "010.0", "-3", "-0", "1,200", ""]
  ten = Term.value("10")
  expect kept(values, Comparison(x, :less, ten, :as_numbers)) == ["-0", "-3", "9"]
  expect kept(values, Comparison(x, :unequal, ten, :as_numbers)) == ["-0", "-3", "9"]
  expect kept(values, Comparison(x, :equal, ten, :as_numbers)) == ["010.0", "10"]
  expect kept(values, Comparison(x, :less, ten)) == ["", "-0", "-3", "010.0", "1,200"]
}

test "numbers are compared exactly" {
  (value, text) = each(
    ("9007199254740993", "x > 9007199254740992"),
    ("0.1", "x < 0.10000000000000000001"),
    ("-10", "x < -9.5"),
    ("-0", "x = 0"),
  )

  expect kept([value], Comparison { ..comparison("{text} as numbers"), left: x }) == [value]
}

test "a value that isn't a number doesn't even equal itself as one" {
  expect kept(["+5", " 5", ".5", "5.", "1e3", "5"], Comparison(x, :equal, x, :as_numbers)) == ["5"]
}

test "a comparison keeps the values that the model does, whatever else is there" (
  others: List<Text>,
  seed: u64,
) {
  var rng = random.new(seed)
  numerals = List.filled_by(20, _ => {
    List.filled_by(rng.between(1, 5), _ => ["0", "0", "1", "9", ".", "-"][rng.below(6)]).join("")
  })

  values = Set.of(compared_values + numerals + others).keys().sorted()
  for _ in 0..5 {
    var it = random_comparison(edit rng, [x])
    value = numerals[rng.below(numerals.size)]
    if rng.chance(0.5) and model.is_number(value) { it.right = :value(value) }
    expect kept(values, it) == values.filter(one => model.holds(it, Map.of_pairs([("x", one)])))
  }
}

fn refusal_of_question(pattern: Str, text: Str) -> Text {
  var solution = solve([], ["b p"])
  _ = solution.find(atom(pattern), [comparison(text)]) catch problem { return "{problem}" }
  "accepted"
}

test "a question is refused if a side could have no value, even if nothing matches it" {
  expect refusal_of_question(each("b X", "b unknown"), "Y < 5")
    == "in a question, a comparison has Y, which nothing in the pattern gives a value to"
  expect refusal_of_question("b _", "5 != _")
    == "in a question, a comparison has _, which stands for any value"
  expect refusal_of_question("b X", "X < ten as numbers")
    == `in a question, a comparison has "ten", which isn't a number`
  expect refusal_of_question("b X", "X < ten") == "accepted"
}
