// Checks that a run's work is in proportion to its facts, by counting the rows that it visits.

import fixpoint { Comparison, Extreme, Operator, Program, Relation, Rule, Way }
import random

import ./notation { rule }
import ./outcomes { solve, solve_rules }
import ./samples { Sample, hub_facts, tree_rule }

// Parcels that are dealt between two towns, and some more facts about each.
fn two_towns(parcel_count: Size, more: fn(Int) -> List<Text>) -> List<Text> {
  List.filled_by(parcel_count, n => ["town p{n} t{n % 2}"].list() + more(n)).flatten()
}

test "a town isn't searched again for each of its parcels" {
  given = two_towns(2000, n => if n % 2 == 0 { ["disputed p{n}"] } else { [] })
  solution = solve(["at_risk X if town X T, town Y T, disputed Y"], given)
  expect solution.count(Relation("at_risk", 1)) == 1000
  expect solution.work.visits <= 5 * given.size
}

test "a town's parcels aren't listed again for each one that a round found there" {
  given = two_towns(2000, n => if n == 0 { ["flooded p0"] } else { [] })
  solution = solve(["flooded Y if flooded X, town X T, town Y T"], given)
  expect solution.count(Relation("flooded", 1)) == 1000
  expect solution.work.visits <= 5 * given.size
}

test "a rule whose conditions make a tree reads each fact only a few times for each" (seed: u64) {
  set_time_limit(120s)
  var rng = random.new(seed)
  for _ in 0..5 {
    it = Sample { rules: [tree_rule(edit rng)], given: hub_facts(300, edit rng) }
    work = Program(it.rules).run(it.facts()).work
    expect work.visits <= 3 * it.rules[0].present.size * (it.given.size + work.derived)
  }
}

// So many parcels drain to the river that a lookup seems to cost more than listing the low ones.
test "a round's facts aren't paired with a whole relation, when a lookup would do" {
  given = two_towns(2000, n => {
    var more: List<Text> = ["drains river p{n}", "drains p{n} p{n + 2}"]
    if n % 4 == 0 { more.push("low p{n}") }
    more
  })

  solution = solve(["wet Y if wet X, drains X Y, low Y"], given + ["wet river"])
  expect solution.count(Relation("wet", 1)) == 501
  expect solution.work.visits <= 5 * given.size
}

test "a town's parcels aren't paired before an `unless` drops nearly all of one side" {
  given = two_towns(2000, n => if n > 0 { ["owned p{n}"] } else { [] })
  solution = solve(["may_claim X Y if town X T, town Y T, not owned Y"], given)
  expect solution.count(Relation("may_claim", 2)) == 1000
  expect solution.work.visits <= 5 * given.size
}

// Each way of writing it leaves just the first parcel, for one side of the pair.
test "a test that drops most of one side is made before the pairing, in any order" {
  side = each("town Y T, not owned Y", "town Y T, free Y", "use Y T none", "heir Y Y T")
  other = each("town X T", "owned X")
  head = each("pair X Y", "pair Y X")
  given = two_towns(600, n => {
    if n == 0 { return ["free p0", "use p0 t0 none", "heir p0 p0 t0"] }
    ["owned p{n}", "use p{n} t{n % 2} farm", "heir p{n} p{n - 1} t{n % 2}"]
  })

  for conditions in ["{side}, {other}", "{other}, {side}"] {
    work = solve(["{head} if {conditions}"], given).work
    expect work.derived == if other == "owned X" { 599 } else { 300 }
    expect work.visits <= 2 * given.size
  }
}

test "two conditions that `=` joins are as quick as two that share a variable" {
  given = two_towns(2000, n => ["owner p{n} o{n}"])
  solution = solve(["lives O T if town X T, owner Y O, X = Y"], given)
  expect solution.count(Relation("lives", 2)) == 2000
  expect solution.work.visits <= 5 * given.size
}

test "a comparison goes into the helper that has its variable" {
  (since, count) = each(("2020-01-01", 1000), ("2019-01-01", 2000))
  given = two_towns(2000, n => ["disputed p{n} 2019-06-01"]) + ["disputed p1998 2021-06-01"]
  solution = solve(["at_risk X if town X T, town Y U, disputed Y D, D >= {since}, T = U"], given)
  expect solution.count(Relation("at_risk", 1)) == count
  expect solution.work.visits <= 5 * given.size
}

// Each parcel has its own number, and a date that falls as that rises.
fn dated_parcels(count: Size) -> List<Text> {
  two_towns(count, n => ["dated p{n} d{(count - n).zero_pad(4)} {n}", "next p{n} p{n + 1}"])
}

test "the rows outside a written range aren't visited" {
  (text, derived) = each(
    ("a P if dated P D _, D < d0011", 10),
    ("a P if dated P D _, d1000 < D, D <= d1010", 10),
    ("a P if dated P D _, D > d1010, D < d1000", 0),
    ("a P if dated P _ N, N < 10 as numbers", 10),
    ("a P T if town P T, dated P D _, D <= d0010", 10),
    ("a if dated _ D _, D > d1000", 1),
    ("a Q if next P Q, dated P D _, D = d0500", 1),
  )

  work = solve([text], dated_parcels(2000)).work
  expect work.derived == derived and work.visits <= 4 * max(derived, 1)
}

test "a recursive relation starts from just the rows in range" {
  rules = ["late P D if dated P D _, D < d0005", "late Q D if late P D, next P Q"]
  work = solve(rules, dated_parcels(2000)).work
  expect work.derived == 2 + 3 + 4 + 5 and work.visits <= 3 * work.derived
}

fn entry(number: Int) -> Text { "E{number.zero_pad(7)}" }

// Entries that are dealt to four offices, and filed in volumes of a hundred.
fn entries(count: Size) -> List<Text> {
  var given = List<Text>()
  for n in 0..count {
    given.extend(["entry {entry(n)}", "lodged office{n % 4} {entry(n)}"])
    if n % 100 == 0 { given.push("volume V{n / 100} {entry(n)} {entry(n + 99)}") }
  }

  given
}

// Returns the most rows that a rule visits, with its `when` conditions in either order.
fn most_visits(text: Str, given: [Text], derived: Int) -> Int {
  var it = rule(text), most = 0
  for _ in 0..2 {
    work = solve_rules([it], given).work
    expect work.derived == derived
    most = max(most, work.visits)
    it.present.reverse()
    it.comparisons.reverse()
  }

  most
}

test "a search for a later or an earlier entry stops at the first" {
  text = "overtaken E if lodged T E, lodged T F, E {each("<", ">")} F"
  expect most_visits(text, entries(2000), derived: 1996) == 2000 + 1996
}

test "a volume reads just its own entries, whichever condition comes first" {
  (head, source, derived) = each(
    ("filed E V", "entry E", 5000),
    ("filed E", "entry E", 5000),
    ("filed E V T", "lodged T E", 5000),
    ("used V", "entry E", 50),
  )

  text = "{head} if volume V L H, {source}, L <= E, E <= H"
  expect most_visits(text, entries(5000), derived) <= 2 * 50 + derived
}

test "a range that a fact gives is sought, even if its relation has to be sorted for that" {
  given = entries(5000) + ["since {entry(4990)}"]
  expect most_visits("recent E T if since S, lodged T E, E >= S", given, derived: 10) == 1 + 10
}

// A town has a thousand parcels, and a parcel has one next.
test "a range goes before a join only if it leaves fewer rows" {
  (join, width, derived) = each(("town P T", 1, 2000), ("next Q P", 5000, 1999))
  asked = List.filled_by(2000, n => {
    (low, high) = (max(2000 - n - width, 0), 2000 - n + width)
    "asked p{n} t{n % 2} d{low.zero_pad(4)} d{high.zero_pad(4)}"
  })

  text = "hit Q T P N if asked Q T L H, {join}, dated P D N, L <= D, D <= H"
  expect most_visits(text, dated_parcels(2000) + asked, derived) <= 5 * 2000
}

test "a range is sought in a relation whose other columns the rule leaves out" {
  given = entries(5000) + ["since {entry(4990)}", "office office2"]
  expect most_visits("recent E if since S, lodged _ E, E >= S", given, derived: 10) == 1 + 10
  expect most_visits("recent E if since S, lodged T E, office T, E >= S", given, derived: 3) <= 20
}

// Only the first half of the entries pass, so a search that tried the rest would be in vain.
test "a search doesn't step over the rows that fail another condition" {
  more = each(
    "F < 'E0001000",
    "size F N, N < 1000 as numbers",
    "size F N, N < 1000 as numbers, N != x",
    "not late F",
  )
  given = entries(2000)
    + List.filled_by(2000, n => "size {entry(n)} {n}")
    + List.filled_by(1000, n => "late {entry(1000 + n)}")
  text = "overtaken E if lodged T E, lodged T F, E < F, {more}"
  expect most_visits(text, given, derived: 996) <= 4 * 2000
}

test "a rule whose conditions make a tree stays quick when its variables are compared with values" (
  seed: u64,
) {
  set_time_limit(120s)
  var rng = random.new(seed)
  for _ in 0..5 {
    var it = Sample { rules: [tree_rule(edit rng)], given: hub_facts(300, edit rng) }
    for edit fact in it.given {
      for edit value in fact[1..] { value = value.trim_prefix("p").replace("hub ", "15") }
    }

    variables = it.rules[0].present.flat_map(atom => atom.terms)
    for _ in 0..rng.between(1, 3) {
      (variable, value) = (variables[rng.below(variables.size)], "{rng.below(300)}")
      it.rules[0].comparisons.push(
        Comparison(variable, Operator.all[rng.below(6)], :value(value), Way.all[rng.below(2)])
      )
    }

    work = Program(it.rules).run(it.facts()).work
    expect work.visits <= 3 * it.rules[0].present.size * (it.given.size + work.derived)
  }
}

test "a chain of comparisons stays quick when its far end is compared with a value" {
  text = "twice E if lodged T E, lodged T F, lodged T G, E < F, F < G, G < 'E0001000"
  expect most_visits(text, entries(2000), derived: 992) <= 4 * 2000
}

test "a choice visits about as many rows as having its variables in the head would" (seed: u64) {
  set_time_limit(120s)
  var rng = random.new(seed)
  it = Sample { rules: [tree_rule(edit rng)], given: hub_facts(12, edit rng) }
  variables = it.rules[0].present.flat_map(atom => atom.terms)
  (chosen, listed) = (variables[rng.below(variables.size)], rng.sample(variables, rng.below(3)))
  terms = listed + [chosen] + it.rules[0].head.terms
  plain = Rule { ..it.rules[0], head: Relation("wider", terms.size).of(terms) }
  choosing = Rule {
    ..plain,
    head: Relation("best", it.rules[0].head.terms.size).of(it.rules[0].head.terms),
  }.choosing(Extreme.all[rng.below(2)], chosen, listed)

  // The winners are read once more.
  work = Program([plain]).run(it.facts()).work
  expect Program([choosing]).run(it.facts()).work.visits <= work.visits + work.derived
}
