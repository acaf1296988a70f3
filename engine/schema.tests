import ../tests/notation { rule }
import ./problem { ArityMismatch }

test "relations are numbered as they're first mentioned" {
  schema = Schema.of([rule("a X if b X X, not c"), rule("b X X if a X")])
  expect schema.relations == [Relation("a", 1), Relation("b", 2), Relation("c", 0)]
  expect schema.number(Relation("c", 0)) == 2 and schema.find(Relation("d", 1)) is none
}

test "one name can't have two arities" {
  expect Schema.of([rule("a X if b X"), rule("c X if a X, not b X X")]) fails :wrong_arity(
    ArityMismatch { relation: "b", expected: 1, found: 2 }
  )
}
