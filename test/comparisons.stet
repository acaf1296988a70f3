// Runs rules that compare values at full size. It fails if a count or a derivation is wrong, or if
// a run visits too many rows.

import fixpoint { Comparison, Facts, Operator, Program, Relation, Rule, Solution, Term }

import ../tests/checks { check }

const entry = Relation("entry", 1)
const volume = Relation("volume", 3)
const lodged = Relation("lodged", 2)
const town = Relation("town", 2)
const disputed = Relation("disputed", 2)
const area = Relation("area", 2)

const e = Term.variable("e")
const f = Term.variable("f")
const t = Term.variable("t")
const x = Term.variable("x")
const y = Term.variable("y")
const d = Term.variable("d")

const million = 1_000_000

fn main() {
  volumes()
  offices()
  disputes()
  areas()
}

fn name(number: Int) -> Text { "E{number.zero_pad(7)}" }

fn volumes() {
  var facts = Facts()
  for n in 0..million { facts.add(entry, [name(n)]) }
  for n in 0..10_000 {
    facts.add(volume, ["V{n}", name(100 * n), name(100 * n + 99)])
  }

  (v, low, high) = (Term.variable("v"), Term.variable("low"), Term.variable("high"))
  filed = Rule("filed", Relation("filed", 2).of([e, v]))
    .when(volume.of([v, low, high]))
    .when(entry.of([e]))
    .provided(Comparison(low, :at_most, e))
    .provided(Comparison(e, :at_most, high))
  for rule in in_each_order(filed) {
    checked_run(rule, copy facts, million, 20 * million).each(filed.head.relation, values => {
      check("an entry's volume", name(values[1][1..].to_int() else -1)[3..] == values[0][1..6])
    })
  }
}

fn offices() {
  var facts = Facts()
  for n in 0..million { facts.add(lodged, ["office {n % 4}", name(n)]) }
  for operator in [Operator.less, Operator.greater] {
    overtaken = Rule("overtaken", Relation("overtaken", 1).of([e]))
      .when(lodged.of([t, e]))
      .when(lodged.of([t, f]))
      .provided(Comparison(e, operator, f))
    for rule in in_each_order(overtaken) {
      _ = checked_run(rule, copy facts, 999_996, 20 * million)
    }
  }
}

fn disputes() {
  var facts = Facts()
  for n in 0..160_000 {
    facts.add(town, [name(n), "town {n / 40_000}"])
    if n < 80_000 { facts.add(disputed, [name(n), "2019-06-01"]) }
  }

  facts.add(disputed, [name(39_999), "2021-06-01"])
  for (since, count) in [("2020-01-01", 40_000), ("2019-01-01", 80_000)] {
    at_risk = Rule("at risk", Relation("at_risk", 1).of([x]))
      .when(town.of([x, t]))
      .when(town.of([y, t]))
      .when(disputed.of([y, d]))
      .provided(Comparison(d, :at_least, :value(since)))
    for rule in in_each_order(at_risk) {
      solution = checked_run(rule, copy facts, count, 5 * million)
      if count > 40_000 { continue }
      for n in 0..count {
        derivation =
          solution.why(rule.head.relation, [name(n)]) else panic("its town has a dispute")
        check("a dispute's date", "{derivation}".ends_with(`"2021-06-01" >= "2020-01-01"`))
      }
    }
  }
}

// The limit is a long way of writing a little over a thousand.
fn areas() {
  var facts = Facts()
  for n in 0..million { facts.add(area, [name(n), "{n / 10}.{n % 10}"]) }
  comparison = Comparison(d, :less, :value("1000.{"0".repeat(1000)}1"), :as_numbers)
  small = Rule("small", Relation("small", 2).of([x, d])).when(area.of([x, d])).provided(comparison)
  var solution = checked_run(small, facts, 10_001, million)

  start = Clock.monotonic()
  answers = solution.find(area.of([x, d]), [comparison])
  Console.print("small: asked of a million areas in {(Clock.monotonic() - start).ms()} ms")
  check("a question's answers", answers == solution.find(small.head))
}

// For up to three conditions, the rotations and their reverses are all the orders.
fn in_each_order(take rule: Rule) -> List<Rule> {
  var rules = List<Rule>()
  for _ in 0..rule.present.size {
    rule.present.rotate_left(1)
    rules.push_unique(rule)
    rules.push_unique(Rule {
      ..rule,
      present: rule.present.reversed(),
      comparisons: rule.comparisons.reversed(),
    })
  }

  rules
}

fn checked_run(rule: Rule, take facts: Facts, count: Int, visit_limit: Int) -> Solution {
  start = Clock.monotonic()
  solution = Program([copy rule]).run(facts)
  (found, visits) = (solution.count(rule.head.relation), solution.work.visits)
  Console.print(
    "{rule.name}: derived {found.with_commas()} facts from {visits.with_commas()} rows, in {(Clock.monotonic() - start).ms()} ms"
  )
  check("the count of {rule.name}", found == count)
  check("the visits of {rule.name}", visits < visit_limit)
  solution
}
