// Finds how a stratum can be cut into slices that are derived separately.
//
// In `descends(child, old) if descends(parent, old), became(parent, child)`, `old` passes unchanged
// from the recursive condition to the head. So the facts about one old parcel never depend on those
// about another, and that column is a pivot. Each range of its values is a slice.

import ./clause { Clause, Rulebook, Variable }

// Returns each choice of pivots, which has a column for each of the stratum's relations.
pub fn pivot_choices(relations: [Size], book: Rulebook) -> List<List<Size>> {
  var choices = List<List<Size>>()
  for column in 0..book.deriving(relations[0])[0].head.operands.size {
    if pivots_from(column, relations, book) is some(pivots) { choices.push(pivots) }
  }

  choices
}

// Returns the variable that a rule's head has in a column, unless it has a constant there.
pub fn pivot_of(clause: Clause, column: Size) -> Variable? {
  if clause.head.operands[column] is :variable(it) { it } else { none }
}

// Follows one of the first relation's columns through the recursive conditions, which lead to all
// the other relations.
fn pivots_from(first: Size, relations: [Size], book: Rulebook) -> List<Size>? {
  members = Set.of(relations)
  var pivots = Map.of_pairs([(relations[0], first)]), followed = 0
  while followed < pivots.size {
    relation = pivots.key_at(followed)
    followed += 1
    for clause in book.deriving(relation) {
      variable = try pivot_of(clause, pivots[relation])
      for goal in clause.present {
        if not members.has(goal.relation) { continue }
        column = pivots.get_or_insert(goal.relation, try goal.operands.find(:variable(variable)))
        if goal.operands[column] != :variable(variable) { return none }
      }
    }
  }

  relations.map(relation => pivots[relation])
}
