import ../tests/notation { rule }

fn strata_of(texts: [Str]) -> Strata {
  rules = texts.map(rule)
  stratify(rules, Schema.of(rules))
}

test "relations that depend on each other share a stratum, after those that they read" {
  strata = strata_of(["rest if all, not odd", "odd if even, step", "even if odd, step"])
  expect strata["step"] < strata["odd"] < strata["rest"] and strata["odd"] == strata["even"]
}

test "a rule that needs its own head to be absent is refused" {
  expect strata_of(["a if not a"]) fails :negation_cycle(NegationCycle {
    rule: "a if not a",
    path: ["a"],
  })
}

test "a refusal names the relations that lead back to the rule" {
  expect strata_of(["c if d, a", "b if c", "a if e, not b", "d if e"]) fails :negation_cycle(
    NegationCycle { rule: "a if e, not b", path: ["b", "c", "a"] }
  )
}

test "two negations don't cancel out" {
  expect strata_of(["a if not b", "b if not a"]) fails :negation_cycle(_)
}
