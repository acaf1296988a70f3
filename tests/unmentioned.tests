// Facts under a relation that no rule mentions, which is usually a misspelled one.

import fixpoint { Facts, Program, Relation, Rule, Work }
import random

import ../demo/land
import ./notation { atom, comparison, facts_of, rule }
import ./outcomes { refusal }
import ./samples { listed, relations, sample }

fn refused_for(name: Str) -> Text { "there are facts under \"{name}\", which no rule mentions" }

test "a misspelled release is refused, and of several relations the first is named" {
  var facts = facts_of(["parcel Farm", "noted Farm mortgage", "relased Farm mortgage"])
  expect refusal(() => Program(land.rules()).run(facts)) == refused_for("relased")
  facts.add(Relation("area", 2), ["Farm", "9"])
  expect refusal(() => Program(land.rules()).run(facts)) == refused_for("area")
}

test "a misspelled absence is noticed once there are facts under the right name" {
  rules = [rule("bears L N if noted L N, not relased L N")]
  expect refusal(() => Program(rules)
      .run(facts_of(["noted Farm mortgage", "released Farm mortgage"])))
    == refused_for("released")
  expect Program(rules).run(facts_of(["noted Farm mortgage"])).has(land.bears, ["Farm", "mortgage"])
}

test "an allowed relation keeps its facts, and allowing any other changes nothing" {
  (area, unused) = (Relation("area", 2), Relation("unused", 1))
  release = each("relased", "released")
  var facts =
    facts_of(["parcel Farm", "noted Farm mortgage", "{release} Farm mortgage", "area Farm 9"])
  facts.allow([area, land.noted, unused])
  if release == "relased" {
    expect refusal(() => Program(land.rules()).run(facts)) == refused_for("relased")
    return
  }

  var solution = Program(land.rules()).run(facts)
  expect solution.count(land.in_force) == 0
  expect solution.find(area.of([:anything, :anything])) == [["Farm", "9"]]
  expect solution.count(unused) fails :unknown_relation(_)
}

test "relations are allowed by name, before or after their facts, and each call adds more" {
  var facts = facts_of(["b p", "area p 9"])
  facts.allow([Relation("area", 5), Relation("b", 5), Relation("town", 2)])
  facts.allow([Relation("owner", 2)])
  facts.add(Relation("town", 2), ["p", "t"])
  facts.add(Relation("owner", 2), ["p", "o"])
  expect refusal(() => Program([rule("a X if b X")]).run(facts)) == "accepted"
}

test "a program with no rules does no work, and a relation is allowed for just one set of facts" {
  (program, area) = (Program([]), Relation("area", 2))
  lines: List<Text> = ["area Farm 9", "area Farm 9", "area Plot 10"]
  var facts = facts_of(lines)
  facts.allow([area])
  var solution = program.run(facts)
  expect solution.work == Work { rounds: 0, matches: 0, derived: 0, visits: 0 }
  expect solution.count(area) == 2
  expect solution.find(atom("area P A"), [comparison("A > 9 as numbers")]) == [["Plot", "10"]]
  expect program.run(facts_of(lines)) fails :unmentioned_relation("area")
}

test "a wrong arity is refused first, and a fact that was refused isn't under any relation" {
  expect refusal(() => Program([rule("a X if b X")]).run(facts_of(["area p 9", "b p q"])))
    == "b takes 1 value, not 2"

  var facts = Facts()
  expect facts.add(Relation("area", 2), ["p"]) fails :wrong_arity(_)
  expect refusal(() => Program([]).run(facts)) == "accepted"
}

test "the first by bytes is named, and a space in its name shows" {
  var facts = Facts()
  for name in ["é", "b", "Z ", "a"] { facts.add(Relation(name, 0), []) }
  expect refusal(() => Program([]).run(facts)) == refused_for("Z ")
}

test "a run is refused exactly if it has facts that are neither mentioned nor allowed" (seed: u64) {
  var rng = random.new(seed)
  var it = sample(edit rng, any_negation: false)
  it.rules.truncate(rng.below(5))
  rng.shuffle(edit it.given)
  allowed = relations.filter(_ => rng.chance(0.6))
  var facts = facts_of(it.given.map(fact => fact.join(" ")))
  facts.allow(allowed)

  atoms =
    it.rules.flat_map(each_rule => [each_rule.head].list() + each_rule.present + each_rule.absent)
  known = (atoms.map(atom => atom.relation) + allowed).map(relation => relation.name)
  if it.given.sorted().first_where(fact => not known.has(fact[0])) is some(fact) {
    expect refusal(() => Program(it.rules).run(facts)) == refused_for(fact[0])
  } else {
    expect listed(Program(it.rules).run(facts)) == listed(Program(it.rules).run(it.facts()))
  }
}
