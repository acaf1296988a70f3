// Choices as clerks use them, with answers that were worked out by hand.

import fixpoint { BadChoice, Choice, NegationCycle, Program, Relation, Rule }

import ../demo/land
import ./notation { named, rule }
import ./outcomes { refusal, solve_rules }

const transfers: List<Text> = [
  "transfer P Ann 1990-05-01",
  "transfer P Bo 2003-09-09",
  "transfer P Cy 2003-09-09",
  "transfer Q Ann 1985-02-11",
]

const areas: List<Text> = [
  "area D1 A 9", "area D1 B 10", "area D1 C 010.0", "area D1 D 1,200", "area D2 E unknown",
]

fn latest(more: Str) -> Rule { named("latest", "owner P O if transfer P O D, {more}") }

fn largest(choice: Str) -> Rule { rule("largest T P if area T P A, A is {choice}") }

// Returns the facts of the first rule's relation.
fn derived(rules: [Rule], lines: [Text]) -> Text {
  var solution = solve_rules(rules, lines)
  relation = rules[0].head.relation
  found = solution.find(relation.of(List.filled(relation.arity, :anything)))
  found.map(values => values.join(" ")).join(", ")
}

test "the present owners are all those of a parcel's latest transfer" {
  expect derived([latest("D is greatest for P")], transfers) == "P Bo, P Cy, Q Ann"
  expect derived([latest("D is least for P")], transfers) == "P Ann, Q Ann"
  expect derived([latest("D is greatest")], transfers) == "P Bo, P Cy"
}

test "a transfer that's too late or void takes no part" {
  condition = each("D <= 2000-12-31", "not void P D")
  expect derived([latest("{condition}, D is greatest for P")], transfers + ["void P 2003-09-09"])
    == "P Ann, Q Ann"
}

test "the largest parcel is found as numbers or as text" {
  expect derived([largest("greatest as numbers for T")], areas) == "D1 B, D1 C"
  expect derived([largest("greatest for T")], areas) == "D1 A, D2 E"
  expect derived([largest("least as numbers")], areas) == "D1 A"
}

test "given facts and other rules aren't part of a choice" {
  rules = [latest("D is greatest for P"), rule("owner P O if heir P O")]
  expect derived(each(rules.list(), rules.reversed()), transfers + ["owner P Di", "heir Q Ed"])
    == "P Bo, P Cy, P Di, Q Ann, Q Ed"
}

test "a relation's other rules may be recursive, or have choices of their own" {
  rules = [
    latest("D is greatest for P"),
    rule("owner P O if transfer P O D, D is least"),
    rule("owner C O if owner P O, cut P C"),
  ]

  expect derived(rules, transfers + ["cut P R"]) == "P Bo, P Cy, Q Ann, R Bo, R Cy"
}

test "an `unless` finds what neither of a relation's choices kept" {
  rest = rule("rest P if area T P _, not pick T P")
  picks =
    ["greatest", "least"].map(it => rule("pick T P if area T P A, A is {it} as numbers for T"))
  lines: List<Text> = [
    "area D1 A 9", "area D1 B 10", "area D1 C 9.5", "area D1 D 1,200", "area D2 E 7",
  ]
  expect derived(picks + [rest], lines) == "D1 A, D1 B, D2 E"
  expect derived([rest].list() + picks, lines) == "C, D"
}

test "a choice's variables needn't be in the head, and may repeat" {
  (text, expected) = each(
    ("a O if transfer P O D, D is least for P", "Ann"),
    ("a D if transfer _ O D, D is least for O O", "1985-02-11, 2003-09-09"),
    ("a yes if transfer _ _ D, D is least", "yes"),
    ("a yes if transfer _ _ D, D is least as numbers", ""),
    ("a yes if nothing D, D is least", ""),
    ("a P if area _ P A, A is greatest as numbers for A", "A, B, C"),
    ("a P if area T P A, area U _ B, T = U, A = B, B is least for U", "C, E"),
  )

  expect derived([rule(text)], transfers + areas) == expected
}

test "listed values that are equal only as numbers are different groups" {
  expect derived([rule("a N if b G N, N is greatest as numbers for G")], ["b 10 1", "b 010.0 2"])
    == "1, 2"
}

test "a printed rule shows its choice last, and a listing shows where it's made" {
  it = rule("a X if A is greatest as numbers for T X, b X T A, A != 7")
  expect "{it}" == `a(X) if b(X, T, A), A != "7", A is greatest as numbers for T, X`
  expect "{latest("D is least")}" == "owner(P, O) if transfer(P, O, D), D is least"
  expect Program([it])
    .listing()
    .contains("scan c0 all helper 2 where [2] is greatest as numbers for [0], [1]")
}

fn last_step(it: Rule, lines: [Text], values: [Str]) -> Text {
  derivation = solve_rules([copy it], lines).why(it.head.relation, values) else panic("it holds")
  "{derivation}".cut_last('\n').1 else panic("it has a premise")
}

test "a derivation shows a choice with its values, and a caller can inspect it" {
  solution = solve_rules([latest("D is greatest for P")], transfers)
  derivation = try solution.why(Relation("owner", 2), ["P", "Bo"])
  expect "{derivation}" == """
    1. transfer("P", "Bo", "2003-09-09"): given
    2. owner("P", "Bo"): latest, from 1 and "2003-09-09" is greatest for "P"
    """

  :derived(inference) = derivation.steps[1].reason else panic("it isn't given")
  expect inference.choice == Choice {
    extreme: :greatest,
    term: :value("2003-09-09"),
    for_each: [:value("P")],
    way: :as_text,
  }
}

test "a step shows its choice last, and leaves out what it doesn't have" {
  expect last_step(latest("D is greatest for P, D <= 2000-12-31"), transfers, ["P", "Ann"])
    .ends_with(`from 1 and "1990-05-01" <= "2000-12-31" and "1990-05-01" is greatest for "P"`)
  expect last_step(largest("greatest as numbers for T"), areas, ["D1", "C"])
    .ends_with(`from 1 and "010.0" is greatest as numbers for "D1"`)
  expect last_step(largest("least as numbers"), areas, ["D1", "A"])
    .ends_with(`from 1 and "9" is least as numbers`)
  expect last_step(rule("a if b T U N, N is greatest as numbers for T U"), ["b D1 way 10"], [])
    .ends_with(`from 1 and "10" is greatest as numbers for "D1", "way"`)
}

test "a fact is explained by a way that was chosen, and not by one that was passed over" {
  (extreme, date) = each(("greatest", "2010-01-01"), ("least", "1990-05-01"))
  lines = transfers + ["transfer P Ann 2010-01-01", "transfer P Ann 2000-01-01"]
  solution = solve_rules([latest("D is {extreme} for P")], lines)
  expect (try solution.why(Relation("owner", 2), ["P", "Ann"])).steps[0].fact.values[2] == date
}

test "a choice is refused if a term isn't a variable that has a value" {
  (choice, term) = each(
    ("Z is greatest for X", "Z"),
    ("Y is greatest for Z", "Z"),
    ("_ is greatest", "_"),
    ("Y is greatest for 'P", `"P"`),
    ("5 is greatest as numbers", `"5"`),
    ("Y is greatest for X _", "_"),
  )

  text = "a X if b X Y{each("", ", c _ 5 'P")}, {choice}"
  expect Program([rule(text)]) fails :bad_choice(BadChoice { rule: text, term })
  expect refusal(() => Program([named("best", text)]))
    == "in the rule \"best\", the choice has {term}, which isn't a variable that a condition needing a fact gives a value to"
}

test "a rule with two choices is refused" {
  best = named("best", "a X if b X Y, Y is greatest, {each("X is least", "Y is greatest")}")
  expect refusal(() => Program([best])) == `the rule "best" has more than one choice`
}

test "a rule is refused if its own results could bring a better value" {
  expect refusal(() => Program([named("best", "mark Y N if mark X N, edge X Y, N is least for Y")]))
    == `the rule "best" could change its own choice, and so depends on its own negation, through mark`

  best = "best X if bid X, X is greatest"
  expect Program([rule("bid Y if best X, raise X Y"), rule(best)]) fails :choice_cycle(
    NegationCycle { rule: best, path: ["bid", "best"] }
  )
}

test "a rule is refused for its comparisons, then for two choices, and then for a choice's terms" {
  (more, expected) = each(
    ("X < Z, W is greatest, Y is least", "a comparison has Z"),
    ("W is greatest, Y is least", "has more than one choice"),
    ("W is greatest", "the choice has W"),
  )

  expect refusal(() => Program([named("bad", "a X if b X Y, {more}")])).contains(expected)
}

test "a later rule is refused for its `unless` before an earlier one is for its choice" {
  best = named("best", "mark Y N if mark X N, edge X Y, N is least for Y")
  looping = named("loop", "a x if not a y")
  expect refusal(() => Program([best, looping]))
    == `the rule "loop" depends on its own negation, through a`
  expect Program([best]) fails :choice_cycle(_)
}

test "a recursive rule may choose among facts that its recursion only selects" {
  (text, expected) = each(
    ("held Y N if held X N, sold X Y D, D is greatest for X", "a way, c way, d way, e way"),
    ("held Y N if held X N, sold X Y D, D is least for X N", "a way, b way, f way"),
    (
      "held Y N if held X N, held X _, sold X Y D, D is least for X Y",
      "a way, b way, c way, d way, e way, f way",
    ),
  )

  sales: List<Text> = [
    "sold a b 1", "sold a c 2", "sold b f 3", "sold c d 4", "sold c e 4", "sold d a 5",
  ]
  expect derived([rule(text)], sales + ["held a way"]) == expected
}

test "a choice that writes a value in its head feeds a large recursion, and explains it" {
  grant = "descends P 'Crown if granted P D O, not revoked P, D is least as numbers"
  descent = land.rules().filter(it => it.head.relation == land.descends)
  lines = List.filled_by(300, n => "became P{n} P{n + 1}")
    + ["granted P100 1900 Ann", "granted P200 1850 Bo", "granted P0 1800 Cy", "revoked P0"]
  solution = solve_rules(descent + [named("first grant", grant)], lines)
  expect solution.count(land.descends) == 45_251
  expect not solution.has(land.descends, ["P100", "Crown"])

  derivation = try solution.why(land.descends, ["P201", "Crown"])
  expect derivation.steps.size == 4
  expect "{derivation}".lines()[1]
    == `2. descends("P200", "Crown"): first grant, from 1 and no revoked("P200") and "1850" is least as numbers`
}

test "a chain of title can go from each transfer to the next" {
  next = named("next", "title P E if title P D, transfer P _ E, D < E, E is least for P D")

  lines = transfers + ["title P 1900-01-01", "transfer P Di 2010-01-01"]
  expect "{try solve_rules([next], lines).why(Relation("title", 2), ["P", "2003-09-09"])}" == """
    1. title("P", "1900-01-01"): given
    2. transfer("P", "Ann", "1990-05-01"): given
    3. title("P", "1990-05-01"): next, from 1 and 2 and "1900-01-01" < "1990-05-01" and "1990-05-01" is least for "P", "1900-01-01"
    4. transfer("P", "Bo", "2003-09-09"): given
    5. title("P", "2003-09-09"): next, from 3 and 4 and "1990-05-01" < "2003-09-09" and "2003-09-09" is least for "P", "1990-05-01"
    """
}

test "a recursive condition can't be linked to the chosen value by a variable that isn't listed" {
  link =
    each("sold X Y D", "sold X Z _, sold Z Y D", "sold Z Y D, X < Z", "sold Y _ D, not void X D")
  text = "held Y if held X, {link}, D is greatest for Y"
  expect Program([rule(text)]) fails :choice_cycle(_)
  expect Program([rule("{text} X")]) succeeds
}
