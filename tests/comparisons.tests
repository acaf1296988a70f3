// Comparisons as clerks use them, with answers that were worked out by hand.

import fixpoint {
  BadComparison, Comparison, Facts, Fault, Operator, Program, Relation, Rule, Solution, Term,
}
import random

import ./notation { atom, comparison, named, rule }
import ./outcomes { refusal, solve, solve_rules }
import ./samples { Sample, compared_values, random_comparison }
import ./model

const area = Relation("area", 1)
const x = Term.variable("x")

fn areas(values: [Text]) -> Facts {
  Sample { rules: [], given: values.map(value => ["area", value].list()) }.facts()
}

// Returns the areas that a comparison leaves, which have to be the same in a question and a rule.
fn kept(values: [Text], it: Comparison) -> List<Text> {
  head = Relation("kept", 1).of([x])
  var solution = Program([Rule("kept", head).when(area.of([x])).provided(it)]).run(areas(values))
  found = solution.find(area.of([x]), [it])
  expect solution.find(head) == found
  found.flatten()
}

test "values are compared as numbers or as text" {
  values: List<Text> = ["9", "10", "010.0", "-3", "-0", "1,200", ""]
  ten = Term.value("10")
  expect kept(values, Comparison(x, :less, ten, :as_numbers)) == ["-0", "-3", "9"]
  expect kept(values, Comparison(x, :unequal, ten, :as_numbers)) == ["-0", "-3", "9"]
  expect kept(values, Comparison(x, :equal, ten, :as_numbers)) == ["010.0", "10"]
  expect kept(values, Comparison(x, :less, ten)) == ["", "-0", "-3", "010.0", "1,200"]
}

test "numbers are compared exactly" {
  (value, text) = each(
    ("9007199254740993", "x > 9007199254740992"),
    ("0.1", "x < 0.10000000000000000001"),
    ("-10", "x < -9.5"),
    ("-0", "x = 0"),
  )

  expect kept([value], Comparison { ..comparison("{text} as numbers"), left: x }) == [value]
}

test "a value that isn't a number doesn't even equal itself as one" {
  expect kept(["+5", " 5", ".5", "5.", "1e3", "5"], Comparison(x, :equal, x, :as_numbers)) == ["5"]
}

test "a comparison keeps the values that the model does, whatever else is there" (
  others: List<Text>,
  seed: u64,
) {
  var rng = random.new(seed)
  numerals = List.filled_by(20, _ => {
    List.filled_by(rng.between(1, 5), _ => ["0", "0", "1", "9", ".", "-"][rng.below(6)]).join("")
  })

  values = Set.of(compared_values + numerals + others).keys().sorted()
  for _ in 0..5 {
    var it = random_comparison(edit rng, [x])
    value = numerals[rng.below(numerals.size)]
    if rng.chance(0.5) and model.is_number(value) { it.right = :value(value) }
    expect kept(values, it) == values.filter(one => model.holds(it, Map.of_pairs([("x", one)])))
  }
}

test "a question is refused if a side could have no value, even if nothing matches it" {
  unbound = "in a question, a comparison has Y, which nothing in the pattern gives a value to"
  (pattern, text, expected) = each(
    ("b X", "Y < 5", unbound),
    ("b unknown", "Y < 5", unbound),
    ("b _", "5 != _", "in a question, a comparison has _, which stands for any value"),
    ("b X", "X < ten as numbers", `in a question, a comparison has "ten", which isn't a number`),
    ("b X", "X < ten", "accepted"),
  )

  var solution = solve([], ["b p"])
  expect refusal(() => solution.find(atom(pattern), [comparison(text)])) == expected
}

test "a rule is refused if a side could have no value" {
  (text, term, fault) = each(
    ("a X if b X, X < Y", "Y", Fault.unbound),
    ("a X if b X, Y = X", "Y", Fault.unbound),
    ("a X if b X _, X != _", "_", Fault.anything),
    ("a X if b X, X < ten as numbers", `"ten"`, Fault.not_a_number),
  )

  expect Program([rule(text)]) fails :bad_comparison(BadComparison { rule: text, term, fault })
}

test "a refusal names the rule and the term" {
  expect refusal(() => Program([named("late", "a X if b X, X < Y")]))
    == `in the rule "late", a comparison has Y, which no condition that needs a fact gives a value to`

  late = named("late", each("a Y if b X, Y = X", "a X if b X, not c Y, Y = X"))
  expect refusal(() => Program([late])) == `in the rule "late", no condition gives Y a value`
}

test "a rule may compare two written values, and have nothing else" {
  (yes, text) = (Relation("a", 1), "a yes if 9 < 10")
  expect solve([text], []).count(yes) == 0
  expect "{try solve(["{text} as numbers"], []).why(yes, ["yes"])}"
    == `1. a("yes"): a yes if 9 < 10 as numbers, from "9" < "10" as numbers`
}

fn farm(sign: Str) -> Solution {
  rules = [
    named("own", "bears P N D if noted P N D"),
    named("passed", "bears C N E if bears P N D, cut P C E, D {sign} E"),
  ]

  solve_rules(rules, [
    "cut Farm Plot 1990-05-01",
    "cut Plot Garden 2001-07-01",
    "noted Farm way 1985-02-11",
    "noted Farm lease 1990-05-01",
    "noted Farm mortgage 1995-03-01",
    "noted Plot drain 1999-01-01",
  ])
}

fn found(edit solution: Solution, pattern: Str, comparisons: [Str] = []) -> List<Text> {
  solution.find(atom(pattern), comparisons.map(comparison)).map(values => values.join(" "))
}

const borne: List<Text> = [
  "Farm lease 1990-05-01",
  "Farm mortgage 1995-03-01",
  "Farm way 1985-02-11",
  "Garden drain 2001-07-01",
  "Garden way 2001-07-01",
  "Plot drain 1999-01-01",
  "Plot way 1990-05-01",
]

test "a plot bears only the notes from before it was cut off" {
  var before = farm("<"), until = farm("<=")
  expect found(edit before, "bears _ _ _") == borne
  expect found(edit until, "bears _ _ _")
    == (borne + ["Garden lease 2001-07-01", "Plot lease 1990-05-01"]).sorted()
  expect "{try before.why(Relation("bears", 3), ["Plot", "way", "1990-05-01"])}" == """
    1. noted("Farm", "way", "1985-02-11"): given
    2. bears("Farm", "way", "1985-02-11"): own, from 1
    3. cut("Farm", "Plot", "1990-05-01"): given
    4. bears("Plot", "way", "1990-05-01"): passed, from 2 and 3 and "1985-02-11" < "1990-05-01"
    """
}

test "a question can ask as of a date that no fact has" {
  var solution = farm("<")
  early: List<Text> = ["Farm lease 1990-05-01", "Farm way 1985-02-11", "Plot way 1990-05-01"]
  expect found(edit solution, "bears P N D", ["D <= 1994-12-31"]) == early
  expect found(edit solution, "bears P N D", ["D > 1994-12-31"])
    == borne.filter(it => not early.has(it))
  expect found(edit solution, "bears P N D", ["D = 1994-12-31"]) == []
  expect found(edit solution, "bears P N D", ["D != 1994-12-31"]) == borne
}

test "a piece isn't its own sibling" {
  (sign, pairs) = each(("!=", "B C, C B"), ("<", "B C"))
  var solution = solve(
    ["sibling X Y if split P X, split P Y, X {sign} Y"],
    ["split A B", "split A C", "split D E"],
  )
  expect found(edit solution, "sibling _ _").join(", ") == pairs
}

test "charges of the same day are both first" {
  rules = [
    "outranked P N if charge P N D, charge P _ E, E < D",
    "first P N if charge P N _, not outranked P N",
  ]
  var solution = solve(each(rules.list(), rules.reversed()), [
    "charge P bank 2001-01-05",
    "charge P aunt 2001-01-05",
    "charge P fund 2003-09-09",
    "charge Q fund 2004-01-01",
  ])

  expect found(edit solution, "first _ _") == ["P aunt", "P bank", "Q fund"]
  derivation = try solution.why(Relation("outranked", 2), ["P", "fund"])
  expect "{derivation}".ends_with(`"2001-01-05" < "2003-09-09"`)
}

test "comparisons are shown last, in the order written" {
  it = named("late", "a X if X < 10 as numbers, not c X, b X Y, 1985 < Y")
  expect "{it}" == `a(X) if b(X, Y), not c(X), X < "10" as numbers, "1985" < Y`

  solution = solve_rules([it], ["b 9 1990"])
  expect "{try solution.why(Relation("a", 1), ["9"])}".lines()[1]
    == `2. a("9"): late, from 1 and no c("9") and "9" < "10" as numbers and "1985" < "1990"`
}
