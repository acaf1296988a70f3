import ./notation { solve }

test "a question tells a missing fact from a misspelled relation" {
  solution = solve(["a X if b X, not c X"], ["b p", "other q"])
  expect solution.has(Relation("a", 1), ["p"]) and solution.has(Relation("other", 1), ["q"])
  expect not solution.has(Relation("a", 1), ["q"]) and not solution.has(Relation("a", 1), ["new"])
  expect solution.count(Relation("c", 1)) == 0
  expect solution.count(Relation("d", 1)) fails :unknown_relation("d")
  expect solution.count(Relation("a", 2)) fails :wrong_arity(_)
  expect solution.has(Relation("a", 1), ["new", "p"]) fails :wrong_arity(_)
}

data Stop {}

test "a visit that fails ends the walk" {
  var visits = 0
  expect solve([], ["a p", "a q"]).each(Relation("a", 1), _ => {
    visits += 1
    fail Stop {}
  }) fails Stop {}

  expect visits == 1
}
