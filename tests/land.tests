// The demo's rules, on histories in which names are kept and used again.

import fixpoint { Facts, Program, Relation, Solution }

import ../demo/land

const untraced = Relation("untraced", 1)

// Each line is a record such as "split Farm Plot". Every parcel that's named is recorded as one.
fn solved(lines: [Text]) -> Solution {
  var facts = Facts()
  for line in lines {
    words = line.words().list()
    facts.add(Relation(words[0], 2), words[1..])
    facts.add(land.parcel, [words[1]])
    if words[0] == "split" or words[0] == "merged" { facts.add(land.parcel, [words[2]]) }
  }

  Program(land.rules()).run(facts)
}

fn facts_of(solution: Solution, relation: Relation) -> List<Text> {
  var found = List<Text>()
  solution.each(relation, values => found.push(values.join(" ")))
  found.sorted()
}

const kept_name: List<Text> = ["split Farm Farm", "split Farm Plot", "noted Farm way"]

test "a parcel that's one of its own pieces is still present" {
  solution = solved(kept_name)
  expect facts_of(solution, land.present) == ["Farm", "Plot"]
  expect facts_of(solution, land.present_heir) == ["Farm Farm", "Plot Farm"]
  expect facts_of(solution, land.in_force) == ["Farm way", "Plot way"]
  expect solution.count(untraced) == 0
}

test "a parcel that kept its name through a split is replaced by a merger into another" {
  solution = solved(kept_name + ["merged Farm Estate"])
  expect facts_of(solution, land.present) == ["Estate", "Plot"]
  expect facts_of(solution, land.in_force) == ["Estate way", "Plot way"]
  expect solution.count(untraced) == 0
}

test "a parcel that another is merged into is still present, with the notes of both" {
  solution =
    solved(["merged Farm Farm", "merged Strip Farm", "noted Farm way", "noted Strip water"])
  expect facts_of(solution, land.present) == ["Farm"]
  expect facts_of(solution, land.in_force) == ["Farm water", "Farm way"]
  expect solution.count(untraced) == 0
}

test "parcels that lead only to each other are untraced" {
  solution =
    solved(["split Farm A", "split Farm B", "merged A Farm", "merged B Farm", "noted Farm way"])
  expect solution.count(land.present) == 0
  expect facts_of(solution, untraced) == ["A", "B", "Farm"]
}
