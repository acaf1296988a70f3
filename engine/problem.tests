fn message(problem: Problem) -> Text { "{problem}" }

expect message(:wrong_arity(ArityMismatch { relation: "parcel", expected: 1, found: 2 }))
  == "parcel takes 1 value, not 2"

expect message(:unbound_term(UnboundTerm { rule: "heir", term: "child" }))
  == `in the rule "heir", no condition gives child a value`

expect message(:unknown_relation("splat")) == "no rule or fact mentions splat"
