// Finds how a stratum can be cut into slices that are derived separately.
//
// In `descends(child, old) if descends(parent, old), became(parent, child)`, `old` passes unchanged
// from the recursive condition to the head. So the facts about one old parcel never depend on those
// about another, and that column is a pivot. Each range of its values is a slice. A rule that reads
// nothing of the stratum has no say in this, since its facts can be dealt to the slices afterward.

import ./clause { Clause, Goal, Rulebook, Variable }

// Returns each choice of pivots, which has a column for each of the stratum's relations.
pub fn pivot_choices(relations: [Size], book: Rulebook) -> List<List<Size>> {
  claim every pivots in result { are_pivots(pivots, relations, book) }

  var choices = List<List<Size>>()
  for column in 0..book.deriving(relations[0])[0].head.operands.size {
    if pivots_from(column, relations, book) is some(pivots) { choices.push(pivots) }
  }

  choices
}

// Returns the variable that a rule's head has in a column, unless it has a constant there.
pub fn pivot_of(clause: Clause, column: Size) -> Variable? {
  if clause.head.operands[column] is :variable(it) { it } else { none }
}

// Follows one of the first relation's columns through the recursive conditions, which lead to all
// the other relations.
fn pivots_from(first: Size, relations: [Size], book: Rulebook) -> List<Size>? {
  claim if result is some(columns) { are_pivots(columns, relations, book) }

  members = Set.of(relations)
  var pivots = Map.of_pairs([(relations[0], first)]), followed = 0
  while followed < pivots.size {
    invariant 0 <= followed <= pivots.size
    invariant every at in 0..followed {
      every done in book.deriving(pivots.key_at(at)) {
        is_followed(done, pivots.key_at(at), pivots, relations)
      }
    }

    relation = pivots.key_at(followed)
    followed += 1
    for number, clause in book.deriving(relation) {
      invariant followed <= pivots.size and pivots.key_at(followed - 1) == relation
      invariant every at in 0..followed - 1 {
        every done in book.deriving(pivots.key_at(at)) {
          is_followed(done, pivots.key_at(at), pivots, relations)
        }
      }

      invariant every done in book.deriving(relation)[..number] {
        is_followed(done, relation, pivots, relations)
      }

      if not clause.present.any(goal => members.has(goal.relation)) { continue }
      variable = try pivot_of(clause, pivots[relation])
      spec before = pivots
      for position, goal in clause.present {
        invariant extends(pivots, before)
        invariant every done in clause.present[..position] {
          has_pivot(done, variable, pivots, relations)
        }

        if not members.has(goal.relation) { continue }
        column = pivots.get_or_insert(goal.relation, try goal.operands.find(:variable(variable)))
        if goal.operands[column] != :variable(variable) { return none }
      }
    }
  }

  relations.map(relation => pivots[relation])
}

// Whether each condition that reads a stratum has a variable in its pivot, and its rule's head has
// the same one in its own.
pub spec fn are_pivots(columns: [Size], relations: [Size], book: Rulebook) -> Bool {
  columns.size == relations.size and every member, relation in relations {
    every clause in book.deriving(relation) {
      every goal in clause.present {
        every other in 0..relations.size {
          if goal.relation == relations[other] {
            clause.head.operands.get(columns[member]) is some(:variable(it))
              and goal.operands.get(columns[other]) == :variable(it)
          }
        }
      }
    }
  }
}

spec fn is_followed(
  clause: Clause,
  relation: Size,
  pivots: Map<Size, Size>,
  relations: [Size],
) -> Bool {
  (every goal in clause.present { not relations.has(goal.relation) })
    or (pivots.get(relation) is some(column)
      and clause.head.operands.get(column) is some(:variable(it))
      and every goal in clause.present { has_pivot(goal, it, pivots, relations) })
}

spec fn has_pivot(
  goal: Goal,
  variable: Variable,
  pivots: Map<Size, Size>,
  relations: [Size],
) -> Bool {
  not relations.has(goal.relation)
    or (pivots.get(goal.relation) is some(column)
      and goal.operands.get(column) == :variable(variable))
}

spec fn extends(later: Map<Size, Size>, earlier: Map<Size, Size>) -> Bool {
  later.size >= earlier.size
    and (every at in 0..earlier.size { later.key_at(at) == earlier.key_at(at) })
    and every relation: Size {
      if earlier.has(relation) { later.get(relation) == earlier.get(relation) }
    }
}

// Whatever values a rule's variables take, the fact that it derives has the same pivot as each of
// its premises in the stratum. So a slice needs no fact from another.
pub proof fn premises_are_in_the_slice(
  columns: [Size],
  relations: [Size],
  book: Rulebook,
  member: Size,
  clause: Clause,
  other: Size,
  goal: Goal,
  bindings: [u32],
) {
  require are_pivots(columns, relations, book), member < relations.size, other < relations.size
  require book.deriving(relations[member]).has(clause)
  require clause.present.has(goal), goal.relation == relations[other]
  claim value_in(goal, columns[other], bindings) == value_in(clause.head, columns[member], bindings)
}

spec fn value_in(goal: Goal, column: Size, bindings: [u32]) -> u32? {
  if goal.operands.get(column) is some(:variable(it)) { bindings.get(it) } else { none }
}
