// The reasons that the package refuses rules, facts and questions.

pub type Problem = wrong_arity(ArityMismatch) | unbound_term(UnboundTerm)

// A relation was used with two different numbers of values.
pub data ArityMismatch { relation: Text, expected: Size, found: Size }

// A rule's head, or something that it needs to be absent, has a term that none of its `when`
// conditions gives a value to. The rule would then speak of every possible text.
pub data UnboundTerm { rule: Text, term: Text }

Problem is Shown {
  fn text(self) -> Text {
    match self {
      :wrong_arity(it) =>
        "{it.relation} takes {it.expected.with_noun("value", "values")}, not {it.found}"
      :unbound_term(it) => "in the rule \"{it.rule}\", no condition gives {it.term} a value"
    }
  }
}
