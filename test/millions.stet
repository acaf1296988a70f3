// Times the package on millions of facts, and checks each count against one that's worked out
// separately. It fails if any count is wrong.

import fixpoint { Facts, Program, Relation, Rule, Solution, Term }
import random

import ../demo/land
import ../tests/checks { check_equal }
import ../tests/made_up { Registry }

const edge = Relation("edge", 2)
const path = Relation("path", 2)
const reached = Relation("reached", 1)

const x = Term.variable("x")
const y = Term.variable("y")
const z = Term.variable("z")

fn main() {
  land_registry(towns: 2500, generations: 14)
  deep_chain(1_000_000)
  doubling(chain_count: 40_000, length: 16)
  dense(1000)
  scattered(1_000_000)
  any_walk(nodes: 2000, edges_each: 200)
  cities(1_000_000)
  tiny(10_000)
}

fn land_registry(towns: Size, generations: Size) {
  var rng = random.new(1)
  registry = Registry(towns, generations, edit rng)

  start = Clock.monotonic()
  facts = facts_in(registry)
  Console.print("registry: loaded {registry.size().with_commas()} parcels in {since(start)}")
  var solution = timed_run("registry", land.rules(), facts)

  expected = counts_in(registry)
  check_equal("descends", expected.descents, solution.count(land.descends))
  check_equal("present_heir", expected.heirs, solution.count(land.present_heir))
  check_equal("in_force", expected.notes, solution.count(land.in_force))

  asked = Clock.monotonic()
  var answers = 0
  for number in 0..registry.size() {
    answers += solution.find(land.present_heir.of([:anything, :value("P-{number}")])).size
  }

  Console.print("registry: listed every parcel's present heirs in {since(asked)}")
  check_equal("answers", expected.heirs, answers)
  check_derivations(edit solution, registry)
}

// Only a built program uses threads, so this checks that they keep each fact with its own premises.
// The given facts in a descent's derivation have to be a line of parents that leads to the heir.
fn check_derivations(edit solution: Solution, registry: Registry) {
  for ancestor in 0..registry.size() by 97 {
    for heir in solution.find(land.present_heir.of([:anything, :value("P-{ancestor}")])) {
      derivation = solution.why(land.descends, [heir[0], heir[1]]) else panic("an heir descends")
      var so_far = ancestor
      for step in derivation.steps {
        if step.reason is not :given { continue }
        check_equal("parent", so_far, number_of(step.fact.values[0]))
        so_far = number_of(step.fact.values[1])
      }

      check_equal("heir", number_of(heir[0]), so_far)
    }
  }
}

fn number_of(parcel: Str) -> Int {
  parcel.trim_prefix("P-").to_int() else panic("a parcel has a number")
}

// Every tenth parcel has a note. The registry's towns and releases are left out.
fn facts_in(registry: Registry) -> Facts {
  var facts = Facts()
  for number in 0..registry.size() {
    parents = registry.parents(number)
    name = "P-{number}"
    facts.add(land.parcel, [name])
    if number % 10 == 0 { facts.add(land.noted, [name, "note {number}"]) }
    for parent in parents {
      facts.add(if parents.size == 1 { land.split } else { land.merged }, ["P-{parent}", name])
    }
  }

  facts
}

data Counts { descents: Int = 0, heirs: Int = 0, notes: Int = 0 }

// Walks back from each parcel, without the package.
fn counts_in(registry: Registry) -> Counts {
  var counts = Counts {}, last_seen_from = List.filled(registry.size(), -1)
  for number in 0..registry.size() {
    is_present = registry.is_present(number)
    var pending: List<Int> = [number]
    while pending.pop() is some(ancestor) {
      if last_seen_from[ancestor] == number { continue }
      last_seen_from[ancestor] = number
      pending.extend(registry.parents(ancestor))
      counts.descents += Int(ancestor != number)
      counts.heirs += Int(is_present and ancestor != number)
      counts.notes += Int(is_present and ancestor % 10 == 0)
    }
  }

  counts
}

// Each round finds one fact, and the last one's derivation is as long as the chain.
fn deep_chain(length: Size) {
  var facts = chains(1, length)
  facts.add(reached, ["0/0"])
  step = Rule("step", reached.of([y])).when(reached.of([x])).when(edge.of([x, y]))
  solution = timed_run("deep chain", [step], facts)
  check_equal("reached", length + 1, solution.count(reached))

  start = Clock.monotonic()
  steps = solution.why(reached, ["0/{length}"])?.steps.size else 0
  Console.print("deep chain: explained the last fact in {since(start)}")
  check_equal("steps", 2 * length + 1, steps)
}

// The rule reads its own relation twice, so that relation's indexes grow in every round.
fn doubling(chain_count: Size, length: Size) {
  join = Rule("join", path.of([x, z])).when(path.of([x, y])).when(path.of([y, z]))
  solution = timed_run("doubling", [first_step(), join], chains(chain_count, length))
  check_equal("path", chain_count * length * (length + 1) / 2, solution.count(path))
}

// Every node reaches every other, and each path is found twenty times.
fn dense(nodes: Size) {
  var facts = Facts()
  for node in 0..nodes {
    for n in 1..=20 { facts.add(edge, ["{node}", "{(node + n * n) % nodes}"]) }
  }

  step = Rule("step", path.of([x, z])).when(path.of([x, y])).when(edge.of([y, z]))
  check_equal("path", nodes * nodes, timed_run("dense", [first_step(), step], facts).count(path))
}

// The names are long and say nothing of which nodes are near each other, and there's one search.
fn scattered(nodes: Size) {
  names = List.filled_by(nodes, n => "registry/parcel/{(u64(n) *% 0x9e37_79b9_7f4a_7c15).hex(16)}")
  start = Clock.monotonic()
  var facts = Facts()
  facts.add(reached, [names[0]])
  for node in 0..nodes {
    for n in 1..=3 {
      facts.add(edge, [names[node], names[(3 * node + n) % nodes]])
    }
  }

  Console.print("scattered: loaded {(3 * nodes).with_commas()} edges in {since(start)}")
  step = Rule("step", reached.of([y])).when(reached.of([x])).when(edge.of([x, y]))
  check_equal("reached", nodes, timed_run("scattered", [step], facts).count(reached))
}

// One walk from each node is enough, though there are millions.
fn any_walk(nodes: Size, edges_each: Size) {
  var facts = Facts()
  for node in 0..nodes {
    for n in 1..=edges_each { facts.add(edge, ["{node}", "{(node + n) % nodes}"]) }
  }

  walk = Rule("walk", reached.of([x]))
    .when(edge.of([x, y]))
    .when(edge.of([y, z]))
    .when(edge.of([z, :variable("w")]))
    .when(edge.of([:variable("w"), :anything]))
  check_equal("reached", nodes, timed_run("any walk", [walk], facts).count(reached))
}

// Each parcel is in one of four cities, and only the last parcel is disputed.
fn cities(parcels: Size) {
  (in_city, disputed) = (Relation("in_city", 2), Relation("disputed", 1))
  var facts = Facts()
  for number in 0..parcels { facts.add(in_city, ["P-{number}", "city {number % 4}"]) }
  facts.add(disputed, ["P-{parcels - 1}"])

  at_risk = Rule("at risk", reached.of([x]))
    .when(in_city.of([x, z]))
    .when(in_city.of([y, z]))
    .when(disputed.of([y]))
  solution = timed_run("cities", [at_risk], facts)
  check_equal("reached", parcels / 4, solution.count(reached))
  for number in 3..parcels by 4000 {
    derivation = solution.why(reached, ["P-{number}"]) else panic("its city has a dispute")
    check_equal("neighbor", parcels - 1, number_of(derivation.steps[1].fact.values[0]))
  }
}

// What a run costs when there's almost nothing to do.
fn tiny(runs: Size) {
  program = Program(land.rules())
  start = Clock.monotonic()
  for _ in 0..runs {
    var facts = Facts()
    for name in ["Farm", "Field", "Yard", "Wharf"] { facts.add(land.parcel, [name]) }
    facts.add(land.split, ["Farm", "Field"])
    facts.add(land.split, ["Farm", "Yard"])
    facts.add(land.merged, ["Field", "Wharf"])
    facts.add(land.noted, ["Farm", "right of way"])
    var solution = program.run(facts)
    check_equal("in_force", 2, solution.find(land.in_force.of([:anything, :anything])).size)
  }

  Console.print("tiny: {runs.with_commas()} runs on 8 facts in {since(start)}")
}

fn first_step() -> Rule { Rule("first step", path.of([x, y])).when(edge.of([x, y])) }

fn chains(count: Size, length: Size) -> Facts {
  var facts = Facts()
  for chain in 0..count {
    for n in 0..length { facts.add(edge, ["{chain}/{n}", "{chain}/{n + 1}"]) }
  }

  facts
}

fn timed_run(name: Str, rules: [Rule], take facts: Facts) -> Solution {
  start = Clock.monotonic()
  solution = Program(rules).run(facts)
  work = solution.work
  Console.print(
    "{name}: derived {work.derived.with_commas()} facts from {work.matches.with_commas()} matches in {work.rounds.with_commas()} rounds, in {since(start)}"
  )
  solution
}

fn since(start: MonotonicTime) -> Text { "{(Clock.monotonic() - start).ms()} ms" }
