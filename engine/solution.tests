import ../tests/notation { atom }
import ../tests/outcomes { solve }

test "a question tells a missing fact from a misspelled relation" {
  solution = solve(["a X if b X, not c X"], ["b p", "other q"])
  expect solution.has(Relation("a", 1), ["p"]) and solution.has(Relation("other", 1), ["q"])
  expect not solution.has(Relation("a", 1), ["q"]) and not solution.has(Relation("a", 1), ["new"])
  expect solution.count(Relation("c", 1)) == 0
  expect solution.count(Relation("d", 1)) fails :unknown_relation("d")
  expect solution.count(Relation("a", 2)) fails :wrong_arity(_)
  expect solution.has(Relation("a", 1), ["new", "p"]) fails :wrong_arity(_)
}

test "a pattern finds its facts, in the order of their text" {
  var solution = solve([], ["edge c a", "edge b b", "edge a c", "edge a b"])
  expect solution.find(atom("edge a _")) == [["a", "b"], ["a", "c"]]
  expect solution.find(atom("edge X b")) == [["a", "b"], ["b", "b"]]
  expect solution.find(atom("edge X X")) == [["b", "b"]]
  expect solution.find(atom("edge _ _")).size == 4
  expect solution.find(atom("edge new _")).is_empty()
  expect solution.find(Relation("edge", 2).of([:anything])) fails :wrong_arity(_)
}

test "questions about the same columns share an index" {
  var solution = solve([], ["edge a b", "edge b c"])
  for text in ["edge a _", "edge b X", "edge _ c"] { expect solution.find(atom(text)).size == 1 }
  expect solution.catalog.tables[0].size == 2
}

data Stop {}

test "a visit that fails ends the walk" {
  var visits = 0
  expect solve([], ["a p", "a q"]).each(Relation("a", 1), _ => {
    visits += 1
    fail Stop {}
  }) fails Stop {}

  expect visits == 1
}
