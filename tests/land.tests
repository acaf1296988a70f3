// The demo's rules, on histories in which names are kept and used again.

import fixpoint { Facts, Program, Relation, Solution }
import random

import ../demo/land

// Each line is a record such as "split Farm Plot". Every parcel that's named is recorded as one.
fn solved(lines: [Text]) -> Solution {
  var facts = Facts()
  for line in lines {
    words = line.words().list()
    facts.add(Relation(words[0], 2), words[1..])
    facts.add(land.parcel, [words[1]])
    if words[0] == "split" or words[0] == "merged" { facts.add(land.parcel, [words[2]]) }
  }

  Program(land.rules()).run(facts)
}

fn facts_of(solution: Solution, relation: Relation) -> List<Text> {
  var found = List<Text>()
  solution.each(relation, values => found.push(values.join(" ")))
  found.sorted()
}

const kept_name: List<Text> = ["split Farm Farm", "split Farm Plot", "noted Farm way"]

test "a parcel that's one of its own pieces is still present" {
  solution = solved(kept_name)
  expect facts_of(solution, land.present) == ["Farm", "Plot"]
  expect facts_of(solution, land.present_heir) == ["Farm Farm", "Plot Farm"]
  expect facts_of(solution, land.in_force) == ["Farm way", "Plot way"]
  expect solution.count(land.untraced) == 0
}

test "a parcel that kept its name through a split is replaced by a merger into another" {
  solution = solved(kept_name + ["merged Farm Estate"])
  expect facts_of(solution, land.present) == ["Estate", "Plot"]
  expect facts_of(solution, land.in_force) == ["Estate way", "Plot way"]
  expect solution.count(land.untraced) == 0
}

test "a parcel that another is merged into is still present, with the notes of both" {
  solution =
    solved(["merged Farm Farm", "merged Strip Farm", "noted Farm way", "noted Strip water"])
  expect facts_of(solution, land.present) == ["Farm"]
  expect facts_of(solution, land.in_force) == ["Farm water", "Farm way"]
  expect solution.count(land.untraced) == 0
}

test "parcels that lead only to each other are untraced" {
  solution =
    solved(["split Farm A", "split Farm B", "merged A Farm", "merged B Farm", "noted Farm way"])
  expect solution.count(land.present) == 0
  expect facts_of(solution, land.untraced) == ["A", "B", "Farm"]
}

test "a piece that was never recorded isn't present, so its parent is untraced" {
  var facts = Facts()
  facts.add(land.parcel, ["Farm"])
  facts.add(land.split, ["Farm", "Plot"])
  facts.add(land.noted, ["Farm", "way"])
  solution = Program(land.rules()).run(facts)
  expect solution.count(land.present) == 0 and solution.count(land.in_force) == 0
  expect facts_of(solution, land.untraced) == ["Farm"]
  expect facts_of(solution, land.bears) == ["Farm way", "Plot way"]
}

test "if a name comes back and a third piece is left, that's the heir of them all" {
  solution = solved([
    "split Farm A", "split Farm B", "split Farm C", "merged A Farm", "merged B Farm",
    "noted A water",
  ])
  expect facts_of(solution, land.present) == ["C"]
  expect facts_of(solution, land.present_heir) == ["C A", "C B", "C Farm"]
  expect facts_of(solution, land.in_force) == ["C water"]
  expect solution.count(land.untraced) == 0
}

test "a note that's released on one side of a merger comes through the other" {
  lines: List<Text> = [
    "split Farm A", "split Farm B", "merged A Lot", "merged B Lot", "noted Farm way",
    "released A way",
  ]
  solution = solved(lines)
  expect facts_of(solution, land.in_force) == ["Lot way"]

  steps = (try solution.why(land.bears, ["Lot", "way"])).steps
  named = steps.flat_map(step => step.fact.values)
  expect steps.size == 8 and named.has("B") and not named.has("A")
  expect solved(lines + ["released B way"]).count(land.in_force) == 0
}

// One parcel that went into another.
data Change { is_split: Bool, from: Int, to: Int }

const parcel_count = 5

// There are so few names that they're often kept, and often come back.
fn random_changes(edit rng: random.Rng) -> List<Change> {
  List.filled_by(rng.below(9), _ => Change {
    is_split: rng.chance(0.5),
    from: rng.below(parcel_count),
    to: rng.below(parcel_count),
  })
}

// Each parcel has a note of its own, which has its name.
fn solved_history(changes: [Change]) -> Solution {
  solved(
    changes.map(it => "{if it.is_split { "split" } else { "merged" }} {it.from} {it.to}")
      + List.filled_by(parcel_count, parcel => "noted {parcel} {parcel}")
  )
}

test "no parcel or note drops out of any history unless it's listed as untraced" (seed: u64) {
  var rng = random.new(seed)
  var solution = solved_history(random_changes(edit rng))
  for number in 0..parcel_count {
    name = "{number}"
    has_heir = solution.find(land.present_heir.of([:anything, :value(name)])).size > 0
    is_traced = solution.has(land.present, [name]) or has_heir
    expect (solution.find(land.in_force.of([:anything, :value(name)])).size > 0) == is_traced
    expect solution.has(land.untraced, [name]) == not is_traced
  }
}

test "a parcel is present unless it's split without keeping its name, or merged into another" (
  seed: u64,
) {
  var rng = random.new(seed)
  changes = random_changes(edit rng)
  solution = solved_history(changes)
  for number in 0..parcel_count {
    own = changes.filter(it => it.from == number)
    pieces = own.filter(it => it.is_split).map(it => it.to)
    is_replaced = (pieces.size > 0 and not pieces.has(number))
      or own.any(it => not it.is_split and it.to != number)
    expect solution.has(land.present, ["{number}"]) == not is_replaced
  }
}
