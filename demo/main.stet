// Traces a made-up farm through two splits and a merger.

import fixpoint { Facts, Program, Rule, Term }

import ./land

fn records() -> Facts {
  var facts = Facts()
  for name in [
    "Old Farm", "North Field", "South Field", "Mill Lot", "Riverside", "Wharf", "Orchard",
  ] {
    facts.add(land.parcel, [name])
  }

  facts.add(land.split, ["Old Farm", "North Field"])
  facts.add(land.split, ["Old Farm", "South Field"])
  facts.add(land.merged, ["South Field", "Riverside"])
  facts.add(land.merged, ["Mill Lot", "Riverside"])
  facts.add(land.split, ["Riverside", "Wharf"])
  facts.add(land.split, ["Riverside", "Orchard"])
  facts.add(land.noted, ["Old Farm", "right of way"])
  facts.add(land.noted, ["Mill Lot", "water rights"])
  facts.add(land.released, ["Orchard", "right of way"])
  facts
}

fn main() {
  var solution = Program(land.rules()).run(records())

  Console.print("Present parcels that descend from Old Farm:")
  for heir in solution.find(land.present_heir.of([:anything, :value("Old Farm")])) {
    Console.print("  {heir[0]}")
  }

  Console.print("\nNotes in force:")
  for entry in solution.find(land.in_force.of([:anything, :anything])) {
    Console.print("  {entry[0]}: {entry[1]}")
  }

  untraced = solution.find(land.untraced.of([:anything])).flatten()
  Console.print(
    "\nUntraced parcels: {if untraced.is_empty() { "none" } else { untraced.join(", ") }}"
  )

  if solution.why(land.in_force, ["Wharf", "right of way"]) is some(derivation) {
    Console.print("\nWhy Wharf has the right of way:\n{derivation}")
  }

  // Whether a note is in force already depends on whether it was released.
  terms: List<Term> = [:variable("land"), :variable("note")]
  lapse = Rule("lapse", land.released.of(terms))
    .when(land.noted.of(terms))
    .unless(land.in_force.of(terms))
  _ = Program(land.rules() + [lapse]) catch problem { Console.print("\nRefused: {problem}") }
}
