// Runs some rules beside others that should cost about as much, each in a process of its own. It
// fails if an answer is wrong, or if the first take too much more memory or processor time.

import exec
import fixpoint { Facts, Program, Relation, Rule, Solution, Way }
import unix { Process }

import ../tests/checks { check, check_equal }
import ../tests/notation { add_fact, rule, term }

// A run that seems too costly is tried again, since other scripts share the machine.
const attempts = 5

// The last rule's relation has to have `count` facts, if that's known, and `sample` among them.
data Trial {
  name: Text,
  records: Records,
  rules: List<Rule>,
  count: Int?,
  sample: List<Text> = [],
  // The rules that it's measured against, and how many times their costs it may take.
  yardstick: List<Rule>,
  time_limit: F64 = 3.0,
  memory_limit: F64 = 2.0,
}

// Parcels in ten towns with half as many residents, or in chains of 500.
type Records = residents(Int) | chains(Int)

data Cost { ms: Int, processor_ms: Int, megabytes: Int }

fn main() {
  all = choice_trials() + small_rule_trials()
  if Env.args() is [number, side] {
    return run(all[number.to_int() else panic("it's a number")], is_yardstick: side == "yardstick")
  }

  var failures = 0
  for number, trial in all { failures += Int(not is_cheap(number, trial)) }
  check("the costs of {failures} of {all.size} trials", failures == 0)
}

fn choice_trials() -> List<Trial> {
  told = rule("told O P if lives O T, town P T, area P A")
  heir = rule("heir P O if descends P O, town O T, area O A")
  var trials: List<Trial> = [
    choice_trial(:residents(40_000), told, "T", :as_numbers, 20_000, ["O0 P39020", "O3 P23993"]),
    choice_trial(:residents(40_000), told, "T", :as_text, 20_000),
    choice_trial(:chains(100_000), heir, "T", :as_numbers, 2136),
  ]

  // These ways could as well be stored by their ten towns.
  largest = rule("largest A O if town P T, lives O T, area P A")
  trials.push(choice_trial(:residents(20_000), largest, "T", :as_numbers, 10_000))

  // A choice is as cheap whatever it lists, be it one group, a few, or one for each way.
  for (records, plain) in [(Records.residents(20_000), told), (Records.chains(40_000), heir)] {
    for listed in ["", "T", "O", "P", "T O", "T P", "O P", "P A"] {
      trials.push(choice_trial(records, plain, listed, :as_numbers))
    }
  }

  trials
}

// It's measured against the same rule with the choice's variables in its head.
fn choice_trial(
  records: Records,
  plain: Rule,
  listed: Str,
  way: Way,
  count: Int? = none,
  sample: [Text] = [],
) -> Trial {
  (for_each, area) = (listed.words().map(term), term("A"))
  choosing = plain.choosing(:greatest, area, for_each, way)
  terms = Set.of(plain.head.terms + for_each + [area]).keys()
  wide = Relation("wide", terms.size).of(terms)
  first = if records is :chains(_) { descent() } else { [] }
  var yardstick = first + [Rule { ..plain, head: wide }]

  // If the list settles the area, every way wins, and the rule's own facts are as many again.
  if plain.present.last()?.terms.any(it => for_each.has(it)) == true {
    yardstick.push(Rule("all win", plain.head).when(wide))
  }

  Trial { name: "{choosing}", records, rules: first + [choosing], count, sample, yardstick }
}

fn small_rule_trials() -> List<Trial> {
  crown = rule("descends P 'Crown if granted P")
  [
    small_rule_trial(100_000, descent(), [crown], 24_950_500, ["P1 Crown"]),
    small_rule_trial(100_000, descent(), [rule("descends a b")], 24_950_001, ["a b"]),
  ] + other_small_rule_trials()
}

// The 40,000 parcels have 9,980,000 descents.
fn other_small_rule_trials() -> List<Trial> {
  heirs = descent() + [rule("heir P O if descends P O")]
  values = List.filled_by(2000, n => rule("descends a 'P{20 * n}"))

  witnessed = rule("descends P O if deed P O A B C D")
  [
    (descent(), values, 2000),
    (descent(), [witnessed].list(), 80),
    (heirs, [rule("heir a b")].list(), 1),
    (heirs, [rule("heir P O if deed P O A B C D")].list(), 80),
  ].map(((rules, added, more)) => small_rule_trial(40_000, rules, added, 9_980_000 + more))
}

// Some rules that add little are measured against the run without them.
fn small_rule_trial(
  parcels: Int,
  rules: [Rule],
  added: [Rule],
  count: Int,
  sample: [Text] = [],
) -> Trial {
  Trial {
    name: "adding {added[0]}",
    records: :chains(parcels),
    rules: rules + added,
    count,
    sample,
    yardstick: rules,
    time_limit: 1.5,
    memory_limit: 1.5,
  }
}

fn descent() -> List<Rule> {
  [rule("descends C P if became P C"), rule("descends C O if descends P O, became P C")]
}

fn is_cheap(number: Int, trial: Trial) -> Bool {
  for _ in 0..attempts {
    (cost, usual) = (measured(number, "rules"), measured(number, "yardstick"))
    Console.print("{trial.name}: {cost}, against {usual}")
    if F64(cost.processor_ms) <= trial.time_limit * F64(usual.processor_ms)
        and F64(cost.megabytes) <= trial.memory_limit * F64(usual.megabytes) {
      return true
    }
  }

  Console.print("TOO COSTLY: {trial.name}")
  false
}

fn measured(number: Int, side: Str) -> Cost {
  :ok(program) = Process.program_path() else panic("a script has a file")
  output = exec.output(exec.any_command([program, "{number}", side]), timeout: 5m)
  figures = output.words().map(word => word.to_int() else panic("it prints numbers"))
  Cost { ms: figures[0], processor_ms: figures[1], megabytes: figures[2] }
}

// Prints what the run cost, for `measured` to read.
fn run(trial: Trial, is_yardstick: Bool) {
  var facts = trial.records.facts()
  facts.allow([
    Relation("town", 2),
    Relation("area", 2),
    Relation("granted", 1),
    Relation("deed", 6),
  ])
  (start, (before, _)) = (Clock.monotonic(), usage())
  solution = Program(if is_yardstick { trial.yardstick } else { trial.rules }).run(facts)
  (time, (after, peak)) = (Clock.monotonic() - start, usage())
  if not is_yardstick { check_answers(trial, solution) }
  Console.print("{time.ms()} {(after - before) / 1000} {peak >> 20}")
}

// Returns the microseconds of processor time so far, and the most bytes of memory.
fn usage() -> (Int, Int) {
  :ok(user, system, peak) = Process.resource_usage() else panic("a process has a usage")
  (user + system, peak)
}

fn check_answers(trial: Trial, solution: Solution) {
  relation = trial.rules[trial.rules.size - 1].head.relation
  if trial.count is some(count) {
    check_equal("the count of {trial.name}", count, solution.count(relation))
  }

  for fact in trial.sample {
    check(fact, solution.why(relation, fact.words().list()) is not none)
  }
}

fn Records.facts(self) -> Facts {
  var facts = Facts()
  add_fact(edit facts, "granted P0")
  match self {
    :residents(count) => for n in 0..count {
      add_parcel(edit facts, n, town: n % 10)
      if n < count / 2 { add_fact(edit facts, "lives O{n} T{n % 10}") }
    }
    :chains(count) => for n in 0..count {
      add_parcel(edit facts, n, town: n / 500 % 10)
      if n % 500 != 499 { add_fact(edit facts, "became P{n} P{n + 1}") }
      if n % 500 == 0 { add_fact(edit facts, "deed P{n} P{n} 1900 Ann Bo sale") }
    }
  }

  facts
}

fn add_parcel(edit facts: Facts, number: Int, town: Int) {
  add_fact(edit facts, "town P{number} T{town}")
  add_fact(edit facts, "area P{number} {number * 7919 % 1_000_003}")
}

Cost is Shown {
  fn text(self) -> Text {
    "{@ms} ms ({@processor_ms} on all cores) and {@megabytes} MB"
  }
}
