// Runs the same rules and facts on fewer and fewer cores. It fails if anything that a caller can
// see differs: the work, the order in which facts are visited, or the derivations that are kept.

import cores
import fixpoint { Comparison, Facts, Program, Relation, Rule, Solution, Term }
import io
import random
import sha256 { Sha256 }

import ../demo/land
import ../tests/checks { check }
import ../tests/made_up { Registry, clerks_rule }

const kin = Relation("kin", 2)
const eldest = Relation("eldest", 2)

fn main() {
  most = cores.count()
  if most == 1 and Env.get("SKIP_FILE") is some(file) {
    return io.save("{file}", "there's only one core")
  }

  var rng = random.new(1)
  registry = Registry(towns: 150, generations: 12, edit rng)
  lines = registry.shuffled_records(edit rng).map(record => registry.spell(record))
  expected = observe(lines)

  // The most is tried again too, since threads may take the work in another order each time.
  for count in Set.of([most, min(most, 3), min(most, 2), 1]) {
    cores.at_most(count)
    for what, digest in observe(lines) {
      check("{what} on {count} cores", digest == expected[what])
    }
  }
}

// The registry's rules are all derived in slices, with one rule that runs ahead, and kin can't be.
// Of those with helpers, one has a filter and a range, and two have choices, of which one is made
// in each round.
fn rules() -> List<Rule> {
  (a, b) = (Term.variable("a"), Term.variable("b"))
  land.rules() + [
    clerks_rule(),
    Rule("from the Crown", land.descends.of([a, :value("Crown")])).when(land.noted.of([a, b])),
    Rule("heirs are kin", kin.of([a, b])).when(land.present_heir.of([a, b])),
    Rule("kin both ways", kin.of([b, a])).when(kin.of([a, b])),
    Rule("in a town with a note", Relation("near_a_note", 1).of([a]))
      .when(made_up.in_town.of([a, :variable("town")]))
      .when(made_up.in_town.of([b, :variable("town")]))
      .when(land.bears.of([b, :anything])),
    Rule("before an early note", Relation("before_a_note", 1).of([a]))
      .when(made_up.in_town.of([a, :variable("town")]))
      .when(made_up.in_town.of([b, :variable("town")]))
      .when(land.bears.of([b, :variable("note")]))
      .provided(Comparison(a, :less, b))
      .provided(Comparison(:variable("note"), :less, :value("right of way/0020000"))),
    Rule("last heir", Relation("last_heir", 1).of([a]))
      .when(land.descends.of([a, b]))
      .choosing(:greatest, a, for_each: [b]),
    Rule("heads a line", eldest.of([a, a])).when(land.noted.of([a, :anything])),
    Rule("eldest line", eldest.of([b, :variable("first")]))
      .when(eldest.of([a, :variable("first")]))
      .when(land.became.of([a, b]))
      .choosing(:least, b, for_each: [a]),
  ]
}

// Returns a digest of each thing that can be seen of a run.
fn observe(lines: [made_up.Line]) -> Map<Text, [u8; 32]> {
  var facts = Facts()
  for line in lines { line.add_to(edit facts) }
  solution = Program(rules()).run(facts)

  var digests = Map<Text, [u8; 32]>()
  digests["work"] = sha256.sha256("{solution.work}")
  for relation in Set.of(rules().map(rule => rule.head.relation)).keys() + [land.split] {
    var order = Sha256(), derivations = Sha256(), visits = 0
    solution.each(relation, values => {
      order.add("{values}\n")
      if visits % 37 == 0 {
        derivations.add("{solution.why(relation, values) else panic("it holds")}\n")
      }

      visits += 1
    })

    digests["the order of {relation.name}"] = order.digest()
    digests["the derivations of {relation.name}"] = derivations.digest()
  }

  digests
}
