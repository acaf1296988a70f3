// Whatever is in the names and values, what's printed has to read as what it stands for.

import fixpoint { Comparison, Facts, Program, Relation, Rule, Term }
import unicode

const awkward: List<Text> = [
  "\n",
  "\r",
  "\t",
  "\0",
  "\u{1b}",
  "\u{85}",
  "\u{2028}",
  "\u{202e}",
  "\u{feff}",
  `\`,
  `"`,
  "n",
  `u{1b}`,
  "é",
]

// Returns each kind of text that the package prints, with `name` in every place that takes one.
fn printed(name: Str) -> List<Text> {
  (given, derived) = (Relation("given {name}", 1), Relation("derived {name}", 1))
  (variable, value) = (Term.variable(name), Term.value(name))
  rule = Rule(name, derived.of([variable]))
    .when(given.of([variable]))
    .when(given.of([value]))
    .unless(Relation(name, 1).of([value]))
    .provided(Comparison(variable, :at_most, value))
    .choosing(:least, variable, for_each: [variable])

  var facts = Facts()
  facts.add(given, [name])
  program = Program([rule])
  var solution = program.run(facts)
  derivation = solution.why(derived, [name]) else panic("it follows")

  var texts: List<Text> = ["{rule}", program.listing(), "{derivation}"]
  _ = solution.count(Relation("unknown {name}", 1)) catch problem { texts.push("{problem}") }
  _ = solution.has(given, []) catch problem { texts.push("{problem}") }
  _ = Program([]).run(facts) catch problem { texts.push("{problem}") }
  for side in [variable, Term.value("not {name}")] {
    comparison = Comparison(side, :less, :value("1"), :as_numbers)
    _ = solution.find(given.of([value]), [comparison]) catch problem { texts.push("{problem}") }
  }

  for refused in [
    Rule(name, rule.head),
    rule.unless(rule.head),
    rule.provided(Comparison(value, :less, :anything)),
    rule.choosing(:least, variable, for_each: []),
    Rule { ..rule, choices: [] }.choosing(:least, value, for_each: []),
    Rule { ..rule, choices: [] }.when(rule.head).choosing(:least, variable, for_each: []),
  ] {
    _ = Program([refused]) catch problem { texts.push("{problem}") }
  }

  texts
}

test "no name or value adds a line to what's printed, or steers a terminal" (rest: Text) {
  line_counts = printed("plain").map(text => text.count("\n"))
  for start in awkward {
    texts = printed("{start}{rest}")
    expect texts.map(text => text.count("\n")) == line_counts
    expect texts.all(text => text.char_list().all(it => it == '\n' or not it.is_unsafe_to_print()))
  }
}

test "different values print differently" {
  values = awkward + awkward.flat_map(first => awkward.map(second => "{first}{second}"))
  expect Set.of(values.map(value => Term.value(value).text())).size == values.size
}

test "a mark that doesn't show is escaped, and a question returns it as it was given" {
  (name, shown) = each(
    ("\u{feff}Farm", `\u{feff}Farm`),
    ("Fa\u{200b}rm", `Fa\u{200b}rm`),
    ("Fa\u{ad}rm", `Fa\u{ad}rm`),
    ("Pré", "Pré"),
  )

  (noted, named) = (Relation("noted", 2), Relation(name, 0))
  var facts = Facts()
  facts.add(noted, [name, "way"])
  var solution =
    Program([Rule(name, named.of([])).when(noted.of([:anything, :anything]))]).run(facts)
  expect "{try solution.why(noted, [name, "way"])}" == "1. noted(\"{shown}\", \"way\"): given"
  expect "{try solution.why(named, [])}".ends_with("2. {shown}(): {shown}, from 1")
  expect solution.find(noted.of([:anything, :anything])) == [[name, "way"]]
}

test "each format character is escaped wherever a name or a value is printed" {
  set_time_limit(120s)
  marks = (try unicode.category_ranges("Cf")).chunks(2)
    .list()
    .flat_map(ends => { List.filled_by(ends[1] - ends[0] + 1, at => ends[0] + at) })

  expect marks.size >= 170
  with_control = printed("a\u{1b}b")
  for mark in marks {
    expect printed("a{try Char.of(u32(mark))}b")
      == with_control.map(text => text.replace(`{1b}`, "\{{mark.hex(1)}}"))
  }
}
