test "a fact with the wrong arity is refused, and changes nothing" {
  var facts = Facts()
  facts.add(Relation("split", 2), ["a", "b"])
  before = facts
  expect facts.add(Relation("split", 2), ["c"]) fails :wrong_arity(_)
  expect facts.add(Relation("split", 1), ["c"]) fails :wrong_arity(_)
  expect facts.add(Relation("note", 2), ["c"]) fails :wrong_arity(_)
  expect facts == before
}
