# fixpoint

A Stet package that runs recursive rules over facts until nothing new follows, and says why each fact holds. It was made for tracing parcels of land through splits and mergers, but the relations and rules are yours.

Add it to a project with `stet add PATH/TO/fixpoint registry/fixpoint`, and then:

```stet
import registry/fixpoint { Facts, Program, Relation, Rule, Term }

const became = Relation("became", 2)
const descends = Relation("descends", 2)
const heir = Relation("heir", 2)

fn main() {
  (a, b, c) = (Term.variable("a"), Term.variable("b"), Term.variable("c"))
  program = Program([
    Rule("direct descent", descends.of([b, a])).when(became.of([a, b])),
    Rule("further descent", descends.of([c, a])).when(descends.of([b, a])).when(became.of([b, c])),
    Rule("still exists", heir.of([b, a])).when(descends.of([b, a])).unless(became.of([b, :anything])),
  ])

  var facts = Facts()
  facts.add(became, ["Farm", "Field"])
  facts.add(became, ["Farm", "Yard"])
  facts.add(became, ["Field", "Wharf"])

  var solution = program.run(facts)
  for found in solution.find(heir.of([:anything, :value("Farm")])) { Console.print(found[0]) }
  if solution.why(heir, ["Wharf", "Farm"]) is some(derivation) { Console.print("{derivation}") }
}
```
```text
Wharf
Yard
1. became("Farm", "Field"): given
2. descends("Field", "Farm"): direct descent, from 1
3. became("Field", "Wharf"): given
4. descends("Wharf", "Farm"): further descent, from 2 and 3
5. heir("Wharf", "Farm"): still exists, from 4 and no became("Wharf", _)
```

demo/ is a fuller registry, with notes that are inherited and released. Its rules are in demo/land.stet. Build it with `stet build demo/main.stet -o tmp/demo`, and run `tmp/demo`.

## Calls
| Call | What it does |
|-|-|
| `Relation(name, arity).of(terms)` | Makes a pattern. A term is `:variable(name)`, `:value(text)` or `:anything`. |
| `Rule(name, head).when(…).unless(…)` | Builds a rule, with any number of each kind of condition. |
| `Program(rules)` | Checks and compiles rules. It refuses a rule that depends on its own negation, or whose head or `unless` has a variable that no `when` has. |
| `program.listing()` | Returns the bytecode as text. A run on more than a few facts may order the loops differently. |
| `facts.add(relation, values)` | Adds a given fact. |
| `program.run(facts)` | Derives everything that follows, and returns a Solution. |
| `solution.has(relation, values)`, `count(relation)` | Tests for a fact, or counts a relation's. |
| `solution.find(pattern)` | Returns the matching facts, sorted. The first question about a set of columns may sort the relation by them. |
| `solution.each(relation, visit)` | Visits a relation's facts without copying them. |
| `solution.why(relation, values)` | Returns one derivation, as steps that you can print or inspect. |
| `solution.work` | Counts the run's rounds, matches and derived facts. |

A refusal is a `Problem`, which prints as a sentence.

## How it works
The code is in engine/.
- **Loading.** Values are queued, and looked up on all cores (interner.stet). A run numbers them in the order of their texts (symbols.stet), so facts that are sorted by number are sorted by text too.
- **Planning.** Relations that depend on each other form a stratum, and strata run in order (strata.stet). Just before one runs, its loops are ordered from a sample of the facts (census.stet, routes.stet, plan.stet), so you can write conditions in any order.
- **Running.** Each rule becomes bytecode with a loop for each `when` (compiler.stet, bytecode.stet). A register machine runs it, with a column of values in each register (machine.stet). A recursive rule's outer loop reads only the facts from the round before (worker.stet), and its inner loops seek in sorted indexes (sorted_index.stet).
- **Slices.** If recursion passes a column on unchanged, as descent does the ancestor, each range of its values is derived by itself, in one core's cache (pivots.stet, slicing.stet). Otherwise the stratum's rounds run on one core.
- **Storing.** A complete relation is sorted, and packed into a few bytes a fact (sorted_table.stet, block.stet). Each fact keeps its rule and the values that the rule's head leaves out, and `why` finds its premises from those (derivation.stet).

## Speed
These are for a four-core virtual machine, and can be a quarter longer when its host is busy. test/registry.stet times a whole registry of 1.1 million parcels:

| Part | Time |
|-|-|
| Load 3.7 million facts, in no order | 175 ms |
| Derive 24.6 million more | 205 ms |
| Find the present heirs of 100,000 parcels | 75 ms |
| Find the notes in force on 50,000 | 45 ms |
| Explain 10,000 descents | 40 ms |
| List all 309,000 notes in force | 10 ms |
| All of it | 0.55 s, or 1.3 s on one core |

Its peak is 192 MB, which includes its own records and the answers. test/millions.stet times some other shapes of work:

| Workload | Facts derived | Time |
|-|-|-|
| A chain that takes a million rounds | 1 million | 0.2 s |
| A rule that joins its own relation to itself | 5.4 million | 0.8 s |
| A dense graph, where each fact is found 20 times | 1 million | 0.03 s |
| One search among a million long, unrelated names | 1 million | 0.2 s, after 0.25 s to load |
| The demo's rules on 8 facts | 18 | 19 µs |

## How sure it is
**Checked each time that rules are compiled:** every relation that a rule needs to be absent is in an earlier stratum than the rule, and nothing that it reads is in a later one. It's proved that the check can't be skipped, and that rules which depend on their own negation can never pass it. That the strata then run in that order is only tested.

**Proved:** the ranges of facts that are chosen for a recursive rule's loops cover each combination of facts exactly once if it includes a fact from the last round, and otherwise not at all. Finding which conditions are recursive, and keeping to those ranges, is only tested.

**Tested,** on random rules and facts against a brute-force model (tests/):
- The final facts are exactly those that follow, and none appears twice.
- They're the same in any order of rules, conditions and facts.
- Rules are refused for negation only if one does depend on its own.
- Every fact has a derivation whose steps all check.

Larger inputs are compared with a plain evaluator. That slices can be derived separately, and that sorting and packing lose nothing, is only tested.

test/registry.stet checks every answer that it asks for at full size, on real threads, and test/millions.stet checks counts and a sample of derivations. Indexing and arithmetic inside the engine are checked at run time, so a bug there would panic.
