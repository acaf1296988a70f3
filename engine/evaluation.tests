import ../tests/notation { rule }
import ../tests/outcomes { answers, solve }
import ./chunks { chunk_size }
import ./rules { Relation }

// A chain of `length` edges.
fn chain(length: Size) -> Facts {
  var facts = Facts()
  for n in 0..length { facts.add(Relation("edge", 2), ["{n}", "{n + 1}"]) }
  facts
}

const linear: List<Text> = ["path X Y if edge X Y", "path X Z if path X Y, edge Y Z"]

test "recursion ends on a cycle, and lists each fact once" {
  solution = solve(
    ["path X Y if edge X Y", "path X Z if path X Y, edge Y Z"],
    ["edge a b", "edge b a", "edge a b", "edge b c"],
  )
  expect answers(solution, Relation("path", 2)) == ["a a", "a b", "a c", "b a", "b b", "b c"]
  expect solution.count(Relation("edge", 2)) == 3
}

test "a negation waits for a recursive relation, even if its rule comes first" {
  solution = solve(
    ["far X if edge X _, not near X", "near Y if near X, edge X Y"],
    ["near a", "edge a b", "edge b c", "edge c d", "edge x a"],
  )

  expect answers(solution, Relation("far", 1)) == ["x"]
}

test "two relations can be derived from each other" {
  solution = solve(
    ["odd Y if even X, edge X Y", "even Y if odd X, edge X Y", "even a"],
    ["edge a b", "edge b c", "edge c d"],
  )

  expect answers(solution, Relation("even", 1)) == ["a", "c"]
    and answers(solution, Relation("odd", 1)) == ["b", "d"]
}

test "a relation can have no columns, and a rule can have no conditions" {
  solution = solve(["quiet if not alarm", "open", "loud if alarm", "ok if quiet, open"], [])
  expect solution.has(Relation("ok", 0), []) and not solution.has(Relation("loud", 0), [])
}

test "a round doesn't repeat the work of the rounds before it" {
  work = Program(linear.map(text => rule(text))).run(chain(40)).work

  // Each path is read once, and so is the edge that it was found by.
  expect work == Work { rounds: 40, matches: 40 * 41 / 2, derived: 40 * 41 / 2, visits: 40 * 41 }
}

// There's one match for each edge, and one for each choice of three of the 41 nodes.
test "a rule with two recursive conditions joins each pair of facts once" {
  work = Program([rule("path X Y if edge X Y"), rule("path X Z if path X Y, path Y Z")])
    .run(chain(40)).work
  (matches, derived) = (40 + 41 * 40 * 39 / 6, 40 * 41 / 2)

  // Each path drives both of the rule's routines.
  expect work == Work { rounds: 7, matches, derived, visits: matches + 2 * derived }
}

test "facts can't give one of the rules' relations another arity" {
  expect solve(["a X if b X"], ["b p q"]) fails :wrong_arity(_)
}

// Its rows begin with the rule that found them, and there are too many to be sorted as one block.
test "a fact with no values appears once, however many rules find it" {
  solution = Program(List.filled(chunk_size + 1, rule("open"))).run(Facts())
  expect solution.count(Relation("open", 0)) == 1
}

// There are enough facts that the strata are planned for them.
fn with_chain(texts: [Str], more: [Text]) -> Solution {
  edges = List.filled_by(300, n => "edge {n} {n + 1}")
  solve(linear.map(text => text[..]) + texts, edges + more)
}

test "a rule that runs ahead of its stratum feeds the recursion, and explains its own facts" {
  (crown, grant, shown) = each(
    ("path crown P if granted P", "granted 0", `granted("0")`),
    ("path crown P if granted P _ _", "granted 0 1900 ann", `granted("0", "1900", "ann")`),
  )

  solution = with_chain([crown], [grant])
  expect solution.count(Relation("path", 2)) == 300 * 301 / 2 + 301
  expect "{try solution.why(Relation("path", 2), ["crown", "1"])}" == """
    1. {shown}: given
    2. path("crown", "0"): {crown}, from 1
    3. edge("0", "1"): given
    4. path("crown", "1"): {linear[1]}, from 2 and 3
    """
}

fn reason_for(solution: Solution, values: [Str]) -> Text {
  steps = solution.why(Relation("path", 2), values)?.steps else panic("it holds")
  if steps[steps.size - 1].reason is :derived(inference) { inference.rule } else { "given" }
}

test "a fact is explained as given, or else by its first rule, whichever of them run ahead" {
  solution = with_chain(
    ["path 0 1", "path a b", "path c d", "path X Y if link X Y"],
    ["path a b", "link c d"],
  )
  expect reason_for(solution, ["0", "1"]) == linear[0]
  expect reason_for(solution, ["a", "b"]) == "given"
  expect reason_for(solution, ["c", "d"]) == "path c d"
}
