// A land registry's relations and rules.

import fixpoint { Comparison, Relation, Rule, Term }

// What the clerks record.
pub const parcel = Relation("parcel", 1)
pub const split = Relation("split", 2)        // A parcel, and one of its pieces.
pub const merged = Relation("merged", 2)      // A parcel, and the one that it was merged into.
pub const noted = Relation("noted", 2)        // A parcel, and a note that was recorded on it.
pub const released = Relation("released", 2)  // A parcel, and a note that was lifted from it.

// What the rules derive.
pub const became = Relation("became", 2)
pub const descends = Relation("descends", 2)  // A parcel, and an older one.
pub const replaced = Relation("replaced", 1)
pub const present = Relation("present", 1)
pub const present_heir = Relation("present_heir", 2)  // A present parcel, and an older one.
pub const untraced = Relation("untraced", 1)          // A parcel that leads to no present one.
pub const bears = Relation("bears", 2)                // A parcel of any age, and a note.
pub const in_force = Relation("in_force", 2)          // A present parcel, and a note.

pub fn rules() -> List<Rule> {
  parent = Term.variable("parent")
  child = Term.variable("child")
  ancestor = Term.variable("ancestor")
  land = Term.variable("land")
  note = Term.variable("note")

  [
    Rule("by a split", became.of([parent, child])).when(split.of([parent, child])),
    Rule("by a merger", became.of([parent, child])).when(merged.of([parent, child])),
    Rule("direct descent", descends.of([child, parent])).when(became.of([parent, child])),
    Rule("further descent", descends.of([child, ancestor]))
      .when(descends.of([parent, ancestor]))
      .when(became.of([parent, child])),
    Rule("split into others", replaced.of([land]))
      .when(split.of([land, :anything]))
      .unless(split.of([land, land])),
    Rule("merged into another", replaced.of([parent]))
      .when(merged.of([parent, child]))
      .provided(Comparison(parent, :unequal, child)),
    Rule("never replaced", present.of([land])).when(parcel.of([land])).unless(replaced.of([land])),
    Rule("present heir", present_heir.of([land, ancestor]))
      .when(descends.of([land, ancestor]))
      .when(present.of([land])),
    Rule("no present heir", untraced.of([land]))
      .when(parcel.of([land]))
      .unless(present.of([land]))
      .unless(present_heir.of([:anything, land])),
    Rule("own note", bears.of([land, note]))
      .when(noted.of([land, note]))
      .unless(released.of([land, note])),
    Rule("inherited note", bears.of([child, note]))
      .when(bears.of([parent, note]))
      .when(became.of([parent, child]))
      .unless(released.of([child, note])),
    Rule("note in force", in_force.of([land, note]))
      .when(bears.of([land, note]))
      .when(present.of([land])),
  ]
}
