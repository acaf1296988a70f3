import ../tests/notation { atom, rule }

test "a rule is accepted if its conditions give every variable a value" {
  text = each("a X if b X _", "a X v if not c X _ w, b X", "a v", "a if not b _")
  expect check_rule(rule(text)) succeeds
}

test "a term that nothing gives a value to is refused" {
  (text, term) = each(
    ("a X Y if b X", "Y"),
    ("a X if not b X", "X"),
    ("a X if b X, not c X Y", "Y"),
    ("a _ if b _", "_"),
  )

  expect check_rule(rule(text)) fails :unbound_term(UnboundTerm { rule: text, term })
}

test "an atom with the wrong number of terms is refused, wherever it is" {
  short = Relation("split", 2).of([:value("p")])
  wrong =
    each(Rule("r", short), Rule("r", atom("a")).when(short), Rule("r", atom("a")).unless(short))
  expect check_rule(wrong) fails :wrong_arity(ArityMismatch {
    relation: "split",
    expected: 2,
    found: 1,
  })
}
