// Runs rules on half a million facts that have four values each, most of them long names. It fails
// if any fact is missing, repeated or made up, or if a name is taken for one that's like it.

import fixpoint { Facts, Program, Relation, Rule, Solution, Term }

import ../tests/checks { check, check_equal }

// A lot, who sold it, who bought it, and the book that the sale is in.
const deed = Relation("deed", 4)

// A lot, an owner, and a later owner. One is derived in slices, and the other can't be.
const passed = Relation("passed", 3)
const related = Relation("related", 3)

const lot_count = 125_000
const sales_each = 4

fn main() {
  var facts = Facts()
  for sale in 0..sales_each {
    for lot in 0..lot_count {
      facts.add(deed, [lot_name(lot), owner(lot, sale), owner(lot, sale + 1), book(lot, sale)])
    }
  }

  var solution = Program(rules()).run(facts)
  for lot in 0..lot_count { check_lot(edit solution, lot) }
  for n in 0..4 * lot_count { check_stranger(edit solution, n) }

  // With these counts, there's no room for a fact that wasn't asked about.
  pairs = lot_count * (sales_each + 1) * sales_each
  for (relation, size) in [(deed, lot_count * sales_each), (passed, pairs / 2), (related, pairs)] {
    check_equal(relation.name, size, solution.count(relation))
  }
}

fn rules() -> List<Rule> {
  (lot, a, b, c) =
    (Term.variable("lot"), Term.variable("a"), Term.variable("b"), Term.variable("c"))

  [
    Rule("sale", passed.of([lot, a, b])).when(deed.of([lot, a, b, :anything])),
    Rule("resale", passed.of([lot, a, c]))
      .when(passed.of([lot, a, b]))
      .when(deed.of([lot, b, c, :anything])),
    Rule("forward", related.of([lot, a, b])).when(passed.of([lot, a, b])),

    // The lot comes from another condition, and the owners change places, so there's no pivot.
    Rule("backward", related.of([lot, b, a]))
      .when(related.of([:anything, a, b]))
      .when(passed.of([lot, a, b])),
  ]
}

fn lot_name(lot: Int) -> Text { "Parish of Saint Mary, lot {lot}" }

// No two lots share an owner. Some names are short, and some long.
fn owner(lot: Int, turn: Int) -> Text { "{"heir of ".repeat(turn % 3)}{turn}/{lot}" }

fn book(lot: Int, sale: Int) -> Text { "book {(lot + sale) % 300}" }

fn check_lot(edit solution: Solution, lot: Int) {
  name = lot_name(lot)
  deeds = List.filled_by(sales_each, sale => {
    [name, owner(lot, sale), owner(lot, sale + 1), book(lot, sale)].list()
  })

  found = solution.find(deed.of([:value(name), :anything, :anything, :anything]))
  check(deed.name, found == deeds.sorted(), [name])
  for first in 0..=sales_each {
    for second in 0..=sales_each {
      values: [Str; 3] = [name, owner(lot, first), owner(lot, second)]
      check(passed.name, solution.has(passed, values) == (first < second), values)
      check(related.name, solution.has(related, values) == (first != second), values)
    }
  }

  // The given facts in a derivation are the lot's deeds.
  if lot % 50 != 0 { return }
  values: [Str; 3] = [name, owner(lot, sales_each), owner(lot, 0)]
  steps = solution.why(related, values)?.steps else []
  given = steps.filter(step => step.reason is :given).map(step => step.fact.values)
  check(related.name, given == deeds, values)
}

// So many strangers are tried that some have hashes like a real lot's.
fn check_stranger(edit solution: Solution, number: Int) {
  name = "Parish of Saint Anne, lot {number}"
  check(deed.name, solution.find(deed.of([:value(name), :anything, :anything, :anything])) == [], [
    name,
  ])
}
