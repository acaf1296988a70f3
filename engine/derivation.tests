import ../tests/notation { named, rule }
import ../tests/outcomes { solve, solve_rules }
import ./facts { Facts }
import ./program { Program }
import ./rules { Rule }

test "a derivation names its rules, its premises and what was absent" {
  solution = solve(
    ["near a", "near Y if near X, edge X Y, not shut X Y _"],
    ["edge a b", "edge a c", "edge b c", "shut a c today"],
  )

  expect "{try solution.why(Relation("near", 1), ["c"])}" == """
    1. near("a"): near a
    2. edge("a", "b"): given
    3. near("b"): near Y if near X, edge X Y, not shut X Y _, from 1 and 2 and no shut("a", "b", _)
    4. edge("b", "c"): given
    5. near("c"): near Y if near X, edge X Y, not shut X Y _, from 3 and 4 and no shut("b", "c", _)
    """

  expect solution.why(Relation("near", 1), ["today"]) is none
}

test "a fact that's both given and derivable is explained as given" {
  solution = solve(["a X if b X"], ["a p", "b p"])
  expect "{try solution.why(Relation("a", 1), ["p"])}" == `1. a("p"): given`
}

test "two rules that share a name each explain their own facts" {
  texts = ["gone P if split P _", "gone P if merged P Q, P != Q"]
  solution = solve_rules(texts.map(text => named("gone", text)), ["split A B", "merged C D"])
  gone = Relation("gone", 1)
  expect "{try solution.why(gone, ["A"])}".ends_with(`2. gone("A"): gone, from 1`)
  expect "{try solution.why(gone, ["C"])}".ends_with(`2. gone("C"): gone, from 1 and "C" != "D"`)
}

// As a tree, this derivation would have 2^20,000 leaves.
test "a long derivation that uses each fact twice lists it once" {
  var facts = Facts()
  for n in 0..20_000 { facts.add(Relation("edge", 2), ["{n}", "{n + 1}"]) }
  solution = Program([rule("near 0"), rule("near Y if near X, near X, edge X Y")]).run(facts)
  expect (try solution.why(Relation("near", 1), ["20000"])).steps.size == 40_001
}

// Such a value is what's left of a line that ended in CR LF and was split at the LF.
test "a carriage return in a value, or a line break in a rule's name, stays inside its step" {
  var facts = Facts()
  facts.add(Relation("split", 2), ["Farm", "Field\r"])
  gone = named("by a split\nor a merger", "gone X if split X _")
  solution = Program([gone]).run(facts)
  expect "{try solution.why(Relation("gone", 1), ["Farm"])}".lines()
    == [`1. split("Farm", "Field\r"): given`, `2. gone("Farm"): by a split\nor a merger, from 1`]
}
