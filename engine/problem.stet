// The reasons that the package refuses rules, facts and questions.

import ./printing { on_one_line, quoted }

pub type Problem =
  | wrong_arity(ArityMismatch)
  | unbound_term(UnboundTerm)
  | bad_comparison(BadComparison)
  // The rule with this name has more than one choice.
  | two_choices(Text)
  | bad_choice(BadChoice)
  | negation_cycle(NegationCycle)
  // A rule's own results could bring a better value than the one that it chose.
  | choice_cycle(NegationCycle)
  // A question named a relation that no rule or fact does. It's probably misspelled, and "no facts"
  // would be a misleading answer.
  | unknown_relation(Text)
  // There are facts under a relation that no rule mentions, and that wasn't allowed. It's probably
  // misspelled, and the rules would ignore them.
  | unmentioned_relation(Text)
  // Facts and values are numbered in 32 bits.
  | too_large

// A relation was used with two different numbers of values.
pub data ArityMismatch { relation: Text, expected: Size, found: Size }

// A rule's head, or something that it needs to be absent, has a term that none of its `when`
// conditions gives a value to. The rule would then speak of every possible text.
pub data UnboundTerm { rule: Text, term: Text }

// One side of a comparison could never have a value to compare. A question's has no rule.
pub data BadComparison { rule: Text?, term: Text, fault: Fault }

pub type Fault = anything | unbound | not_a_number

// A rule's choice has a term that isn't a variable of one of its `when` conditions.
pub data BadChoice { rule: Text, term: Text }

// A rule needs the first relation of `path` to be absent, or to have no better value for its
// choice. Each relation there depends on the next, and the last is the rule's own head.
pub data NegationCycle { rule: Text, path: List<Text> }

Problem is Shown {
  fn text(self) -> Text {
    sentence: Text = match self {
      :wrong_arity(it) =>
        "{it.relation} takes {it.expected.with_noun("value", "values")}, not {it.found}"
      :unbound_term(it) => "in the rule \"{it.rule}\", no condition gives {it.term} a value"
      :bad_comparison(it) => it.sentence()
      :two_choices(rule) => "the rule \"{rule}\" has more than one choice"
      :bad_choice(it) => "in the rule \"{it.rule}\", the choice has {it.term}, which isn't a variable that a condition needing a fact gives a value to"
      :negation_cycle(it) =>
        "the rule \"{it.rule}\" depends on its own negation, through {it.path.join(", ")}"
      :choice_cycle(it) => "the rule \"{it.rule}\" could change its own choice, and so depends on its own negation, through {it.path.join(", ")}"
      :unknown_relation(name) => "no rule or fact mentions {name}"
      :unmentioned_relation(name) => "there are facts under {quoted(name)}, which no rule mentions"
      :too_large => "there are too many facts or values to number in 32 bits"
    }

    on_one_line(sentence)
  }
}

fn BadComparison.sentence(self) -> Text {
  (place, source) = if @rule is some(name) {
    ("the rule \"{name}\"", "no condition that needs a fact")
  } else {
    (Text("a question"), "nothing in the pattern")
  }

  reason: Text = match @fault {
    :anything => "stands for any value"
    :unbound => "{source} gives a value to"
    :not_a_number => "isn't a number"
  }

  "in {place}, a comparison has {@term}, which {reason}"
}
