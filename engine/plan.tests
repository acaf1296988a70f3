import random

import ../tests/notation { rule }
import ../tests/outcomes { accepted }
import ./orders { plain_order }
import ./program { Program }
import ./schema { Schema }

const descent: List<Text> = [
  "descends C P if became P C",
  "descends C A if descends P A, became P C",
  "heir C A if descends C A, present C",
]

test "a stratum is stored by its pivot, and the next is sliced the way that it's stored" {
  plans = Program(descent.map(text => rule(text))).plans
  expect plans.map(plan => plan.is_sliced) == [true, true]
  expect plans.map(plan => plan.members[0].order) == [[1, 0], [1, 0]]
  expect plans.map(plan => plan.checks_repeats) == [true, false]
}

test "a table that a slice starts from is sorted by the pivot" {
  plan =
    Program([rule("bears L N if noted L N"), rule("bears C N if bears P N, became P C")]).plans[0]
  expect plan.shapes[plan.once[0].shapes[0]].order == [1, 0]
}

test "a stratum with no pivot isn't sliced" {
  expect not Program([rule("path X Z if path X Y, path Y Z")]).plans[0].is_sliced
}

// The parcels of one town are neighbors, and each became the next.
fn fanout_in_towns(relation: Size, key: [Size]) -> F64 {
  if key.is_empty() { 1_000_000.0 } else if relation == 1 and key == [1] { 440.0 } else { 1.0 }
}

fn planned(text: Str, fanout: fn(Size, [Size]) -> F64) -> List<Text> {
  require accepted(text) is some(it) and it.present.all(atom => atom.relation != it.head.relation)

  rules = [rule(text)]
  schema = Schema.of(rules)
  orders = schema.relations.map(relation => plain_order(relation.arity))
  plan = Plan(
    [0],
    Rulebook(rules, schema),
    orders,
    probe => fanout(probe.goal.relation, probe.key),
    given: 0,
    may_run_ahead: false,
  )
  plan.once[0].listing(schema, plan.shapes).filter(line => line.contains(" all "))
}

test "the parcels of a town aren't paired, though the rule would have them be" {
  expect planned("kept T A B if town A T, town B T, became A B", fanout_in_towns)
    == ["1 scan c0 all town", "3 seek c1 all became(r0, _)", "5 seek c2 one of all town(r4, r2)"]
}

test "a rule starts from a small relation, even if that leaves it no pivot" {
  lines = planned("far Z if edge X Y, edge Y Z, start X", (relation, key) => {
    if relation == 2 { 1.0 } else if key.is_empty() { 1_000_000.0 } else { 100.0 }
  })

  expect lines[0] == "1 scan c0 all start"
}

test "a rule starts from the far end of a search only if the search would soon succeed" {
  (start_count, outer) = each((2000.0, "start"), (50_000.0, "edge"))
  lines = planned(
    "far W if start X, edge X Y, edge Y Z, edge Z W",
    (relation, key) => match key.size {
      0 => if relation == 1 { start_count } else { 2_000_000.0 }
      1 if relation != 1 => 20.0
      else => 1.0
    },
  )

  expect lines[0] == "1 scan c0 all {outer}"
}

// It doesn't read `d`. Its head may have values, or variables that any of its conditions supply.
fn starting_rule(edit rng: random.Rng) -> Text {
  var words: List<Text> = ["crown"], conditions = List<Text>()
  for number in 0..rng.below(5) {
    pair = List.filled_by(2, _ => "V{rng.below(4)}")
    conditions.push("r{number} {pair.join(" ")}")
    words.append(pair)
  }

  head = "d {words[rng.below(words.size)]} {words[rng.below(words.size)]}"
  if conditions.is_empty() { head } else { "{head} if {conditions.join(", ")}" }
}

test "rules that don't read a recursion never stop it from being sliced, whatever they read" (
  seed: u64,
) {
  var rng = random.new(seed)
  var texts = List.filled_by(rng.between(1, 3), _ => starting_rule(edit rng))
  texts.push("d C A if d P A, became P C")

  // The recursion has many ancestors to start from, which are either given or derived.
  given = rng.below(2) * 1000
  if given == 0 { texts.push("d C P if became P C") }
  rules = texts.map(text => rule(text))
  schema = Schema.of(rules)
  sizes = schema.relations.map(_ => 10.0.powi(rng.between(2, 7)))
  shares = schema.relations.map(_ => 0.1.powi(rng.below(8)))
  orders = schema.relations.map(relation => plain_order(relation.arity))
  plan = Plan([0], Rulebook(rules, schema), orders, probe => {
    (size, share) = (sizes[probe.goal.relation], shares[probe.goal.relation])
    [size, max(size * share, 1.0), 1.0][probe.key.size]
  }, given, may_run_ahead: true)

  expect plan.is_sliced and plan.members[0].order == [1, 0]
}

test "a recursion isn't stored by a column that has just one value" {
  rules = [rule("d P crown if granted P"), rule("d C A if d P A, became P C")]
  schema = Schema.of(rules)
  orders = schema.relations.map(relation => plain_order(relation.arity))
  given = each(0, 1000)
  plan = Plan([0], Rulebook(rules, schema), orders, _ => 1000.0, given, may_run_ahead: true)
  expect plan.is_sliced == (given > 0) and plan.ahead.size == Int(given > 0)
}
