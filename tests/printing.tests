// Whatever is in the names and values, what's printed has to read as what it stands for.

import fixpoint { Comparison, Facts, Program, Relation, Rule, Term }

const awkward: List<Text> = [
  "\n",
  "\r",
  "\t",
  "\0",
  "\u{1b}",
  "\u{85}",
  "\u{2028}",
  "\u{202e}",
  `\`,
  `"`,
  "n",
  `u{1b}`,
  "é",
]

// Returns each kind of text that the package prints, with `name` in every place that takes one.
fn printed(name: Str) -> List<Text> {
  (given, derived) = (Relation("given {name}", 1), Relation("derived {name}", 1))
  (variable, value) = (Term.variable(name), Term.value(name))
  rule = Rule(name, derived.of([variable]))
    .when(given.of([variable]))
    .when(given.of([value]))
    .unless(Relation(name, 1).of([value]))
    .provided(Comparison(variable, :at_most, value))
    .choosing(:least, variable, for_each: [variable])

  var facts = Facts()
  facts.add(given, [name])
  program = Program([rule])
  var solution = program.run(facts)
  derivation = solution.why(derived, [name]) else panic("it follows")

  var texts: List<Text> = ["{rule}", program.listing(), "{derivation}"]
  _ = solution.count(Relation("unknown {name}", 1)) catch problem { texts.push("{problem}") }
  _ = solution.has(given, []) catch problem { texts.push("{problem}") }
  _ = Program([]).run(facts) catch problem { texts.push("{problem}") }
  for side in [variable, Term.value("not {name}")] {
    comparison = Comparison(side, :less, :value("1"), :as_numbers)
    _ = solution.find(given.of([value]), [comparison]) catch problem { texts.push("{problem}") }
  }

  for refused in [
    Rule(name, rule.head),
    rule.unless(rule.head),
    rule.provided(Comparison(value, :less, :anything)),
    rule.choosing(:least, variable, for_each: []),
    Rule { ..rule, choices: [] }.choosing(:least, value, for_each: []),
    Rule { ..rule, choices: [] }.when(rule.head).choosing(:least, variable, for_each: []),
  ] {
    _ = Program([refused]) catch problem { texts.push("{problem}") }
  }

  texts
}

test "no name or value adds a line to what's printed, or steers a terminal" (rest: Text) {
  line_counts = printed("plain").map(text => text.count("\n"))
  for start in awkward {
    texts = printed("{start}{rest}")
    expect texts.map(text => text.count("\n")) == line_counts
    expect texts.all(text => text.char_list().all(it => it == '\n' or not it.is_unsafe_to_print()))
  }
}

test "different values print differently" {
  values = awkward + awkward.flat_map(first => awkward.map(second => "{first}{second}"))
  expect Set.of(values.map(value => Term.value(value).text())).size == values.size
}
