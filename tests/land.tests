// The demo's rules, on histories in which names are kept and used again.

import fixpoint { Program, Solution }
import random

import ../demo/land
import ./notation { facts_of }
import ./outcomes { answers }

// Runs the demo's rules, with every parcel that the lines name recorded as one.
fn traced(lines: [Text]) -> Solution {
  parcels = lines.flat_map(line => {
    words = line.words().list()
    count = if words[0] == "split" or words[0] == "merged" { 2 } else { 1 }
    words[1..=count].map(name => "parcel {name}")
  })

  Program(land.rules()).run(facts_of(lines + parcels))
}

const kept_name: List<Text> = ["split Farm Farm", "split Farm Plot", "noted Farm way"]

test "a parcel that's one of its own pieces is still present" {
  solution = traced(kept_name)
  expect answers(solution, land.present) == ["Farm", "Plot"]
  expect answers(solution, land.present_heir) == ["Farm Farm", "Plot Farm"]
  expect answers(solution, land.in_force) == ["Farm way", "Plot way"]
  expect solution.count(land.untraced) == 0
}

test "a parcel that kept its name through a split is replaced by a merger into another" {
  solution = traced(kept_name + ["merged Farm Estate"])
  expect answers(solution, land.present) == ["Estate", "Plot"]
  expect answers(solution, land.in_force) == ["Estate way", "Plot way"]
  expect solution.count(land.untraced) == 0
}

test "a parcel that another is merged into is still present, with the notes of both" {
  solution =
    traced(["merged Farm Farm", "merged Strip Farm", "noted Farm way", "noted Strip water"])
  expect answers(solution, land.present) == ["Farm"]
  expect answers(solution, land.in_force) == ["Farm water", "Farm way"]
  expect solution.count(land.untraced) == 0
}

test "parcels that lead only to each other are untraced" {
  solution =
    traced(["split Farm A", "split Farm B", "merged A Farm", "merged B Farm", "noted Farm way"])
  expect solution.count(land.present) == 0
  expect answers(solution, land.untraced) == ["A", "B", "Farm"]
}

test "a piece that was never recorded isn't present, so its parent is untraced" {
  facts = facts_of(["parcel Farm", "split Farm Plot", "noted Farm way"])
  solution = Program(land.rules()).run(facts)
  expect solution.count(land.present) == 0 and solution.count(land.in_force) == 0
  expect answers(solution, land.untraced) == ["Farm"]
  expect answers(solution, land.bears) == ["Farm way", "Plot way"]
}

test "if a name comes back and a third piece is left, that's the heir of them all" {
  solution = traced([
    "split Farm A", "split Farm B", "split Farm C", "merged A Farm", "merged B Farm",
    "noted A water",
  ])
  expect answers(solution, land.present) == ["C"]
  expect answers(solution, land.present_heir) == ["C A", "C B", "C Farm"]
  expect answers(solution, land.in_force) == ["C water"]
  expect solution.count(land.untraced) == 0
}

test "a note that's released on one side of a merger comes through the other" {
  lines: List<Text> = [
    "split Farm A", "split Farm B", "merged A Lot", "merged B Lot", "noted Farm way",
    "released A way",
  ]
  solution = traced(lines)
  expect answers(solution, land.in_force) == ["Lot way"]

  steps = (try solution.why(land.bears, ["Lot", "way"])).steps
  named = steps.flat_map(step => step.fact.values)
  expect steps.size == 8 and named.has("B") and not named.has("A")
  expect traced(lines + ["released B way"]).count(land.in_force) == 0
}

// One parcel that went into another.
data Change { is_split: Bool, from: Int, to: Int }

const parcel_count = 5

// There are so few names that they're often kept, and often come back.
fn random_changes(edit rng: random.Rng) -> List<Change> {
  List.filled_by(rng.below(9), _ => Change {
    is_split: rng.chance(0.5),
    from: rng.below(parcel_count),
    to: rng.below(parcel_count),
  })
}

// Each parcel has a note of its own, which has its name.
fn traced_history(changes: [Change]) -> Solution {
  traced(
    changes.map(it => "{if it.is_split { "split" } else { "merged" }} {it.from} {it.to}")
      + List.filled_by(parcel_count, parcel => "noted {parcel} {parcel}")
  )
}

test "no parcel or note drops out of any history unless it's listed as untraced" (seed: u64) {
  var rng = random.new(seed)
  var solution = traced_history(random_changes(edit rng))
  for number in 0..parcel_count {
    name = "{number}"
    has_heir = solution.find(land.present_heir.of([:anything, :value(name)])).size > 0
    is_traced = solution.has(land.present, [name]) or has_heir
    expect (solution.find(land.in_force.of([:anything, :value(name)])).size > 0) == is_traced
    expect solution.has(land.untraced, [name]) == not is_traced
  }
}

test "a parcel is present unless it's split without keeping its name, or merged into another" (
  seed: u64,
) {
  var rng = random.new(seed)
  changes = random_changes(edit rng)
  solution = traced_history(changes)
  for number in 0..parcel_count {
    own = changes.filter(it => it.from == number)
    pieces = own.filter(it => it.is_split).map(it => it.to)
    is_replaced = (pieces.size > 0 and not pieces.has(number))
      or own.any(it => not it.is_split and it.to != number)
    expect solution.has(land.present, ["{number}"]) == not is_replaced
  }
}
