# fixpoint

A Stet package that runs recursive rules over facts until nothing new follows, and says why each fact holds. It was made for tracing parcels of land through splits and mergers, but the relations and rules are yours.

Add it to a project with `stet add PATH/TO/fixpoint registry/fixpoint`, and then:

```stet
import registry/fixpoint { Facts, Program, Relation, Rule, Term }

const became = Relation("became", 2)
const descends = Relation("descends", 2)
const heir = Relation("heir", 2)

fn main() {
  (a, b, c) = (Term.variable("a"), Term.variable("b"), Term.variable("c"))
  program = Program([
    Rule("direct descent", descends.of([b, a])).when(became.of([a, b])),
    Rule("further descent", descends.of([c, a])).when(descends.of([b, a])).when(became.of([b, c])),
    Rule("still exists", heir.of([b, a])).when(descends.of([b, a])).unless(became.of([b, :anything])),
  ])

  var facts = Facts()
  facts.add(became, ["Farm", "Field"])
  facts.add(became, ["Farm", "Yard"])
  facts.add(became, ["Field", "Wharf"])

  var solution = program.run(facts)
  for found in solution.find(heir.of([:anything, :value("Farm")])) { Console.print(found[0]) }
  if solution.why(heir, ["Wharf", "Farm"]) is some(derivation) { Console.print("{derivation}") }
}
```
```text
Wharf
Yard
1. became("Farm", "Field"): given
2. descends("Field", "Farm"): direct descent, from 1
3. became("Field", "Wharf"): given
4. descends("Wharf", "Farm"): further descent, from 2 and 3
5. heir("Wharf", "Farm"): still exists, from 4 and no became("Wharf", _)
```

demo/ is a fuller registry, with notes that are inherited and released. Its rules are in demo/land.stet. Build it with `stet build demo/main.stet -o tmp/demo`, and run `tmp/demo`.

## Calls
| Call | What it does |
|-|-|
| `Relation(name, arity).of(terms)` | Makes a pattern. A term is `:variable(name)`, `:value(text)` or `:anything`. |
| `Rule(name, head).when(…).unless(…)` | Builds a rule, with any number of each kind of condition. |
| `Program(rules)` | Checks and compiles rules. It refuses a rule that depends on its own negation, or whose head or `unless` has a variable that no `when` has. |
| `program.listing()` | Returns the bytecode as text. |
| `facts.add(relation, values)` | Adds a given fact. |
| `program.run(facts)` | Derives everything that follows, and returns a Solution. |
| `solution.has(relation, values)`, `count(relation)` | Tests for a fact, or counts a relation's. |
| `solution.find(pattern)` | Returns the matching facts, sorted. The first question about a set of columns may build an index. |
| `solution.each(relation, visit)` | Visits a relation's facts without copying them. |
| `solution.why(relation, values)` | Returns one derivation, as steps that you can print or inspect. |
| `solution.work` | Counts the run's rounds, matches and derived facts. |

A refusal is a `Problem`, which prints as a sentence.

## How it works
The code is in engine/. Relations that depend on each other form a stratum, and strata run in order (strata.stet). Each rule becomes bytecode with a loop for each `when` (compiler.stet, bytecode.stet), which a register machine runs (machine.stet). A recursive rule's outer loop reads only the facts from the round before, and its inner loops seek in sorted indexes (index.stet). Several machines share the outer loop (crew.stet). A hash set drops repeats (table.stet), and each new fact keeps the row numbers of its premises (supports.stet).

Loops are ordered by which variables have values, and not by the sizes of relations. Where that leaves a choice they follow your order, so write the most selective condition first.

## Speed
test/millions.stet prints these, here for a four-core virtual machine. One core takes about twice as long.

| Workload | Facts derived | Time |
|-|-|-|
| The demo's rules on 1.1 million parcels | 23.4 million | 2.4 s, after 1.2 s to load, in about 1 GB |
| A chain that takes a million rounds | 1 million | 0.4 s |
| A rule that joins its own relation to itself | 5.4 million | 1.9 s |
| A dense graph, where each fact is found 20 times | 1 million | 0.6 s |

## How sure it is
**Checked each time that rules are compiled:** every relation that a rule needs to be absent is in an earlier stratum than the rule, and nothing that it reads is in a later one. It's proved that the check can't be skipped, and that rules which depend on their own negation can never pass it. That the strata then run in that order is only tested.

**Proved:** the ranges of facts that are chosen for a recursive rule's loops cover each combination of facts exactly once if it includes a fact from the last round, and otherwise not at all. Finding which conditions are recursive, and keeping to those ranges, is only tested.

**Tested,** on random rules and facts against a brute-force model (tests/):
- The final facts are exactly those that follow, and none appears twice.
- They're the same in any order of rules, conditions and facts.
- Rules are refused for negation only if one does depend on its own.
- Every fact has a derivation whose steps all check.

test/millions.stet also checks the counts and a sample of derivations at full size, on real threads. Indexing and arithmetic inside the engine are checked at run time, so a bug there would panic.
