// Runs rules that have a choice at full size, and times each beside the same rule with the choice's
// variables in its head. It fails if an answer is wrong, or if a run visits too many rows.

import fixpoint { Extreme, Facts, Program, Relation, Rule, Solution, Term, Way }

import ../tests/checks { check }

const area = Relation("area", 3)
const largest = Relation("largest", 2)

const t = Term.variable("t")
const p = Term.variable("p")
const a = Term.variable("a")

const million = 1_000_000

fn main() {
  districts()
  small_groups()
  long_numbers()
  chain()
}

fn best_area(extreme: Extreme, for_each: [Term], way: Way) -> Rule {
  Rule("largest", largest.of([t, p])).when(area.of([t, p, a])).choosing(extreme, a, for_each, way)
}

fn districts() {
  var facts = Facts()
  for n in 0..million { facts.add(area, ["D{n % 10}", "P{n}", "{n}"]) }
  for (extreme, first) in [(Extreme.greatest, 999_990), (Extreme.least, 0)] {
    var solution = checked_run("ten districts", best_area(extreme, [t], :as_numbers), facts, 10)
    expected = List.filled_by(10, k => ["D{k}", "P{first + k}"].list())
    check("each district's parcel", solution.find(largest.of([t, p])) == expected)
  }

  for way in Way.all {
    solution = checked_run("one group", best_area(:greatest, [], way), facts, 1)
    check("the largest of all", solution.has(largest, ["D9", "P999999"]))
    _ = checked_run("all win", best_area(:greatest, [p], way), facts, million)
  }
}

// The group isn't the column that the facts are stored by.
fn small_groups() {
  var facts = Facts()
  for n in 0..million { facts.add(area, ["D{n}", "P{n % 250_000}", "{n}.5"]) }
  solution = checked_run("groups of four", best_area(:least, [p], :as_numbers), facts, 250_000)
  solution.each(largest, values => check("a parcel's district", values[0][1..] == values[1][1..]))
}

// Each group has two numbers that differ after a million digits, which can't be read again for
// each.
fn long_numbers() {
  (named, spelled) = (Relation("named", 3), Relation("spelled", 2))
  var facts = Facts()
  facts.add(spelled, ["high", "1.{"0".repeat(million)}2"])
  facts.add(spelled, ["low", "1.{"0".repeat(million)}1"])
  for n in 0..million {
    facts.add(named, ["D{n / 2}", "P{n}", ["high", "low"][n % 2]])
  }

  rule = Rule("largest", largest.of([t, p]))
    .when(named.of([t, p, :variable("name")]))
    .when(spelled.of([:variable("name"), a]))
    .choosing(:greatest, a, for_each: [t], :as_numbers)
  solution = checked_run("long numbers", rule, facts, million / 2)
  check("the higher number", solution.has(largest, ["D7", "P14"]))
}

// Each step has two ways on, and the later one skips a parcel.
fn chain() {
  (held, sold) = (Relation("held", 1), Relation("sold", 3))
  var facts = Facts()
  facts.add(held, ["P0"])
  for n in 0..million / 2 {
    for step in 1..=2 { facts.add(sold, ["P{n}", "P{n + step}", "{step}"]) }
  }

  rule = Rule("held", held.of([t]))
    .when(held.of([p]))
    .when(sold.of([p, t, a]))
    .choosing(:greatest, a, for_each: [p], :as_numbers)
  solution = checked_run("a chain", rule, facts, million / 4 + 1)
  check("the chain's end", solution.has(held, ["P500000"]) and not solution.has(held, ["P499999"]))
}

fn checked_run(name: Str, rule: Rule, facts: Facts, count: Int) -> Solution {
  (solution, time) = timed([copy rule], facts)
  (_, plain_time) = timed(with_wider_head(rule), facts)
  (found, visits) = (solution.count(rule.head.relation), solution.work.visits)
  Console.print(
    "{name}, {rule.choices[0]}: {visits.with_commas()} rows in {time.ms()} ms, against {plain_time.ms()} ms"
  )
  check("the count of {name}", found == count)
  check("the visits of {name}", visits < 10 * million)
  solution
}

// A recursive rule needs another, to feed its results back.
fn with_wider_head(rule: Rule) -> List<Rule> {
  terms = Set.of(rule.choices[0].for_each + [rule.choices[0].term] + rule.head.terms).keys()
  head = Relation("wider", terms.size).of(terms)
  var rules: List<Rule> = [Rule { ..rule, head, choices: [] }]
  if rule.present.any(atom => atom.relation == rule.head.relation) {
    rules.push(Rule("back", rule.head).when(head))
  }

  rules
}

fn timed(rules: [Rule], take facts: Facts) -> (Solution, Duration) {
  start = Clock.monotonic()
  solution = Program(rules).run(facts)
  (solution, Clock.monotonic() - start)
}
