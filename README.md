# fixpoint

A Stet package that runs recursive rules over facts until nothing new follows, and says why each fact holds. It was made for tracing parcels of land through splits and mergers, but the relations and rules are yours.

Add it to a project with `stet add PATH/TO/fixpoint registry/fixpoint`, and then:

```stet
import registry/fixpoint { Facts, Program, Relation, Rule, Term }

const became = Relation("became", 2)
const descends = Relation("descends", 2)
const heir = Relation("heir", 2)

fn main() {
  (a, b, c) = (Term.variable("a"), Term.variable("b"), Term.variable("c"))
  program = Program([
    Rule("direct descent", descends.of([b, a])).when(became.of([a, b])),
    Rule("further descent", descends.of([c, a])).when(descends.of([b, a])).when(became.of([b, c])),
    Rule("still exists", heir.of([b, a])).when(descends.of([b, a])).unless(became.of([b, :anything])),
  ])

  var facts = Facts()
  facts.add(became, ["Farm", "Field"])
  facts.add(became, ["Farm", "Yard"])
  facts.add(became, ["Field", "Wharf"])

  var solution = program.run(facts)
  for found in solution.find(heir.of([:anything, :value("Farm")])) { Console.print(found[0]) }
  if solution.why(heir, ["Wharf", "Farm"]) is some(derivation) { Console.print("{derivation}") }
}
```
```text
Wharf
Yard
1. became("Farm", "Field"): given
2. descends("Field", "Farm"): direct descent, from 1
3. became("Field", "Wharf"): given
4. descends("Wharf", "Farm"): further descent, from 2 and 3
5. heir("Wharf", "Farm"): still exists, from 4 and no became("Wharf", _)
```

demo/ is a fuller registry, with notes that are inherited and released. Its rules are in demo/land.stet. Build it with `stet build demo/main.stet -o tmp/demo`, and run `tmp/demo`.

In the demo, a parcel is replaced only if it's split and isn't one of its own pieces, or is merged into another parcel. Every other recorded parcel is present. A parcel that isn't present and has no present heir is listed in `untraced`.

The demo's records have no dates, so **a name that's used again can mislead,** whether it's a parcel's or a note's:
- If Farm is split in two and the pieces are merged back into Farm, all three count as replaced. They're untraced, and their notes are in force nowhere. If there was a third piece, that's their heir, and the new Farm is missing without being listed.
- A parcel that keeps its name passes all of its notes to all of its pieces, even a note that came after the split.
- A release also cancels a later note of the same name on that parcel. Give each note its own name.

## Comparisons
A rule or a question may compare two variables or values, by `:equal`, `:unequal`, `:less`, `:at_most`, `:greater` or `:at_least`. Each comparison is made in one of two ways:
- **As text,** which is the default. That's the byte order that answers are sorted in, and it suits dates such as 1990-05-01. There's no calendar, and "10" is less than "9".
- **As numbers.** A number is an optional `-`, some digits, and optionally a point and some more. It may have any length, and is compared exactly. "010.0" equals "10", though they stay different values in facts. If either side isn't a number, the comparison doesn't hold, not even `:unequal`.

So a value such as "1,200" silently fails every comparison as numbers. To list those, use the fact that only a number equals itself as one, as the last two rules do here:

```stet
import registry/fixpoint { Comparison, Facts, Program, Relation, Rule, Term }

const noted = Relation("noted", 3)
const cut = Relation("cut", 3)
const bears = Relation("bears", 3)
const area = Relation("area", 2)
const number = Relation("number", 1)
const misread = Relation("misread", 2)

fn main() {
  (p, c, n) = (Term.variable("p"), Term.variable("c"), Term.variable("n"))
  (d, e, a) = (Term.variable("d"), Term.variable("e"), Term.variable("a"))
  program = Program([
    Rule("own", bears.of([p, n, d])).when(noted.of([p, n, d])),
    Rule("passed", bears.of([c, n, e]))
      .when(bears.of([p, n, d]))
      .when(cut.of([p, c, e]))
      .provided(Comparison(d, :less, e)),
    Rule("a number", number.of([a]))
      .when(area.of([:anything, a]))
      .provided(Comparison(a, :equal, a, :as_numbers)),
    Rule("not a number", misread.of([p, a])).when(area.of([p, a])).unless(number.of([a])),
  ])

  var facts = Facts()
  facts.add(noted, ["Farm", "way", "1985-02-11"])
  facts.add(noted, ["Farm", "mortgage", "1995-03-01"])
  facts.add(cut, ["Farm", "Plot", "1990-05-01"])
  facts.add(area, ["Farm", "1,200"])
  facts.add(area, ["Plot", "9.5"])

  var solution = program.run(facts)
  as_of = Comparison(d, :at_most, :value("1994-12-31"))
  for found in solution.find(bears.of([p, n, d]), [as_of]) { Console.print(found.join(" ")) }
  for found in solution.find(misread.of([p, a])) { Console.print("not a number: {found[1]}") }
  if solution.why(bears, ["Plot", "way", "1990-05-01"]) is some(derivation) {
    Console.print("{derivation}")
  }
}
```
```text
Farm way 1985-02-11
Plot way 1990-05-01
not a number: 1,200
1. noted("Farm", "way", "1985-02-11"): given
2. bears("Farm", "way", "1985-02-11"): own, from 1
3. cut("Farm", "Plot", "1990-05-01"): given
4. bears("Plot", "way", "1990-05-01"): passed, from 2 and 3 and "1985-02-11" < "1990-05-01"
```

A comparison is refused if it has `:anything`, a variable that no `when` or pattern gives a value to, or a written value that isn't a number when it compares numbers. A step's `Inference` has its `comparisons` with their values filled in.

## Choices
A rule may keep only the greatest or the least value of a variable, for each combination of some others. It compares as text or as numbers, just as a comparison does:

```stet
import registry/fixpoint { Facts, Program, Relation, Rule, Term }

const transfer = Relation("transfer", 3)
const owner = Relation("owner", 2)
const area = Relation("area", 2)
const largest = Relation("largest", 1)

fn main() {
  (p, o) = (Term.variable("p"), Term.variable("o"))
  (d, a) = (Term.variable("d"), Term.variable("a"))
  program = Program([
    Rule("latest", owner.of([p, o]))
      .when(transfer.of([p, o, d]))
      .choosing(:greatest, d, for_each: [p]),
    Rule("largest", largest.of([p]))
      .when(area.of([p, a]))
      .choosing(:greatest, a, for_each: [], :as_numbers),
  ])

  var facts = Facts()
  facts.add(transfer, ["Farm", "Ann", "1990-05-01"])
  facts.add(transfer, ["Farm", "Bo", "2003-09-09"])
  facts.add(transfer, ["Farm", "Cy", "2003-09-09"])
  facts.add(transfer, ["Plot", "Ann", "1985-02-11"])
  facts.add(area, ["Farm", "10"])
  facts.add(area, ["Plot", "9"])

  var solution = program.run(facts)
  for found in solution.find(owner.of([p, o])) { Console.print(found.join(" ")) }
  for found in solution.find(largest.of([p])) { Console.print("largest: {found[0]}") }
  if solution.why(owner, ["Farm", "Bo"]) is some(derivation) { Console.print("{derivation}") }
}
```
```text
Farm Bo
Farm Cy
Plot Ann
largest: Farm
1. transfer("Farm", "Bo", "2003-09-09"): given
2. owner("Farm", "Bo"): latest, from 1 and "2003-09-09" is greatest for "Farm"
```

- The choice is among the ways of meeting all of the rule's conditions, absences and comparisons. So adding `d <= "2000-12-31"` gives the owners as of that date. Given facts and the relation's other rules aren't part of it.
- All that tie are kept, including "10" and "010.0" as numbers. As numbers, a value such as "1,200" takes no part, and derives nothing.
- The list may be empty, and none of the variables need be in the head.
- A step's `Inference` has its `choice` with the values filled in.

A rule is refused if it has two choices, or if its choice has a term that isn't a variable of one of its `when` conditions.

**A recursive rule may have a choice, unless its own results could bring a better value.** Keeping a value needs a better one to be absent, so such a rule would depend on its own negation. It's refused if a condition that depends on its head has an unlisted variable that's the chosen one, or is linked to that through other conditions, absences or comparisons by unlisted variables. Take `held(y) if held(x), sold(x, y, d)`. With the greatest d for each x, it follows each latest sale, and is accepted. For each y it's refused, since a new `held(x)` could bring a later sale to y. There, derive all the candidates first, and choose among them in a rule for another relation.

## Calls
| Call | What it does |
|-|-|
| `Relation(name, arity).of(terms)` | Makes a pattern. A term is `:variable(name)`, `:value(text)` or `:anything`. |
| `Comparison(left, operator, right, way)` | Makes a comparison of two terms. The way is `:as_text` or `:as_numbers`, and may be left out. |
| `Rule(name, head).when(…).unless(…).provided(…)` | Builds a rule, with any number of each kind of condition. |
| `rule.choosing(extreme, variable, for_each, way)` | Gives a rule its choice. The extreme is `:greatest` or `:least`, and the way may be left out. |
| `Program(rules)` | Checks and compiles rules. It refuses a rule that depends on its own negation, or whose head, `unless`, comparison or choice has a variable that no `when` has. |
| `program.listing()` | Returns the bytecode as text. A run on more than a few facts may order the loops differently, and run some rules ahead. |
| `facts.add(relation, values)` | Adds a given fact. |
| `facts.allow(relations)` | Lets these relations have facts though no rule mentions them. Questions find those facts as usual. |
| `program.run(facts)` | Derives everything that follows, and returns a Solution. It refuses facts under a relation that no rule mentions, unless that's allowed. |
| `solution.has(relation, values)`, `count(relation)` | Tests for a fact, or counts a relation's. |
| `solution.find(pattern, comparisons)` | Returns the matching facts, sorted. The comparisons may be left out. The first question about a set of columns may sort the relation by them. |
| `solution.each(relation, visit)` | Visits a relation's facts without copying them. |
| `solution.why(relation, values)` | Returns one derivation, as steps that you can print or inspect. |
| `solution.work` | Counts the run's rounds, the rows that its loops visited, its matches and its derived facts. |

A refusal is a `Problem`, which prints as a sentence.

### Misspellings
A release that's recorded under "relased" stops the run: `there are facts under "relased", which no rule mentions`. Of several such relations, it names the first by bytes. These mistakes still go unnoticed:
- **A relation that's misspelled in a rule,** if the right name has no facts, is allowed, or is in another rule or condition too. The misspelled one is just empty, so `not relased(l, n)` always holds. If it's a rule's head, its results go under the wrong name.
- **Facts under the wrong relation,** if a rule mentions that one or it's allowed.
- **A misspelled value.** A note on "Farm " with a trailing space isn't on "Farm", and nor is one on "farm". A derivation shows marks such as a byte order mark or a zero-width space, as in `"\u{feff}Farm"`, but letters that look alike still print alike, as do the two ways to encode "é".

## How it works
The code is in engine/, and the lemmas for its longer proofs are in engine/proofs/.
- **Loading.** Values are queued, and looked up on all cores (interner.stet). A run numbers them in the order of their texts (symbols.stet), so facts that are sorted by number are sorted by text too.
- **Planning.** Relations that depend on each other form a stratum, and strata run in order (strata.stet). Just before one runs, its loops are ordered from a sample of the facts (census.stet, routes.stet, plan.stet), so you can write conditions in any order.
- **Helpers.** If some conditions use a variable that the rest of their rule doesn't, and one of them has all their variables, they're split off and derived as a hidden relation (helpers.stet). So "in a town that has a disputed parcel" is worked out once for each town, and not for each of its parcels.
- **Running.** Each rule becomes bytecode with a loop for each `when` (compiler.stet, bytecode.stet). A register machine runs it, with a column of values in each register (machine.stet). A recursive rule's outer loop reads only the facts from the round before (worker.stet), and its inner loops seek in sorted indexes (sorted_index.stet).
- **Comparing.** A comparison within one condition is its filter, and a complete relation's facts that pass are copied before any loop reads them (selection.stet). As text, `=` between variables is a join, and `<`, `<=`, `>` or `>=` between conditions is a seek for a range in an inner loop's index (nest.stet). Any other is a test in the loop (comparing.stet, number.stet).
- **Choosing.** A rule with a choice gets a helper that has the choice's variables in its head, and reads only the helper's winners (contest.stet). Its losers are dropped a block at a time once it's complete (winners.stet), or passed over among each round's new facts if the rule is recursive. Long numbers are read and ranked once for the whole run, and so are short ones for a helper that has many facts for each value (numerals.stet).
- **Slices.** If recursion passes a column on unchanged, as descent does the ancestor, each range of its values is derived by itself, in one core's cache (pivots.stet, slicing.stet). Otherwise the stratum's rounds run on one core. A rule that reads nothing of its own stratum has no say in that. If it doesn't fit the slices, it runs ahead by itself, and they start from its results as from given facts (starters.stet).
- **Storing.** A complete relation is sorted, and packed into a few bytes a fact (sorted_table.stet, block.stet). Each fact keeps its rule and the values that the rule's head leaves out, and `why` finds its premises from those (derivation.stet).

## Speed
These are for a four-core virtual machine, and can be a quarter longer when its host is busy. test/registry.stet times a whole registry of 1.1 million parcels:

| Part | Time |
|-|-|
| Load 3.7 million facts, in no order | 175 ms |
| Derive 25.6 million more | 240 ms |
| Find the present heirs of 100,000 parcels | 75 ms |
| Find the notes in force on 50,000 | 45 ms |
| Explain 10,000 descents | 40 ms |
| List all 309,000 notes in force | 10 ms |
| All of it | 0.6 s, or 1.4 s on one core |

Its peak is 192 MB, which includes its own records and the answers. test/millions.stet times some other shapes of work:

| Workload | Facts derived | Time |
|-|-|-|
| A chain that takes a million rounds | 1 million | 0.2 s |
| A rule that joins its own relation to itself | 5.4 million | 0.8 s |
| A dense graph, where each fact is found 20 times | 1 million | 0.03 s |
| One search among a million long, unrelated names | 1 million | 0.2 s, after 0.25 s to load |
| Which of a million parcels are in a city that has a dispute | 250,000 | 0.03 s |
| The demo's rules on 8 facts | 20 | 15 µs |

**A recursion that runs on one core takes about ten times the memory,** since its facts aren't packed until it ends. For 25 million descents, that's 1.1 GB and 1.6 s, where slices take 0.11 GB and 0.3 s. It happens if no column is passed on unchanged by all of the recursive rules, as with `kin(b, a) if kin(a, b)`, or one that has a written value there. It also happens if nearly all the facts have the same few values in that column, or follow from a few hundred starting facts.

A rule that doesn't depend on its own relation costs about what its own work and giving its results as facts would. So `descends(p, "Crown") if granted(p)` adds almost nothing to those descents. The exception is memory for the values that its head leaves out. If it finds over a quarter of the facts that its stratum starts from, every fact of its relation gets room for them, at up to a few bytes each.

Some rules still take time in the square of their facts. If `work.visits` is far above the number of facts, give part of the rule a relation of its own. The usual causes are:
- A head whose variables come from opposite ends of a join on a value that many facts share, as in "these two notes are in the same town". Derive each town's notes first.
- Conditions that make a ring, or a lookup in the rule's own relation by a value that many of its facts share. The planner has to guess how many a growing relation has.
- Thousands of rules that each pick a constant from one large relation, which is read once for each, or thousands of relations that all depend on each other.

test/comparisons.stet times rules that compare:

| Workload | Rows visited | Time |
|-|-|-|
| File a million entries in 10,000 volumes, by their ranges | 1.01 million | 0.04 s |
| Which of a million entries has a later one in its office | 2 million | 0.05 s |
| Which of 160,000 parcels are in a town with a recent dispute | 200,000 | 0.01 s |
| Which of a million areas are below a limit, as numbers | 10,001 | 0.06 s |

A comparison with a written value costs a complete relation one pass or one sort, and a copy of the facts that pass. Like an index, that isn't counted in `work.visits`. These comparisons are still slow:
- One as numbers, or `!=`, between the variables of two conditions. It's tried on each pair of rows that the other conditions allow, unless an example ends the search. To seek numbers by a range, pad them to one width and compare them as text.
- Bounds on two columns of one condition, since a loop seeks only one and tests the other. Finding each entry's volume is quick because the volumes go first, and they can't if the entries are in the rule's own recursion.
- A search for one example through a ring of conditions, through several comparisons that aren't a chain of ranges, or in the rule's own recursive relation. It's only quick while examples turn up early, which any added condition or comparison can change.
- A range in which many rows differ only in columns that the rule leaves out, since each is visited. Derive a relation without those columns first.
- Hundreds of rules for one relation that each keep most of a large one by a different comparison, since each gets a copy.
- A question's comparisons, which are tried on every fact that matches its pattern.

A helper reads all the rows that pass its filters, even if the rest of its rule needs only a range of them.

test/choices.stet times rules that choose among a million facts, beside the same rules with the choice's variables in their heads:

| Workload, as numbers | Rows visited | Time | With them in the head |
|-|-|-|-|
| The largest parcel in each of ten districts | 1 million | 0.08 s | 0.07 s |
| The largest of all | 1 million | 0.09 s | 0.07 s |
| Each is alone in its group, so all win | 2 million | 0.11 s | 0.07 s |
| The greater of two numbers of a million digits, 500,000 times | 2.5 million | 0.08 s | 0.06 s |
| A recursive chain of 250,000 choices | 1 million | 0.23 s | 0.23 s |

test/costs.stet does the same for rules that have far more ways than facts:

| Workload, as numbers | Ways | Cost | With them in the head |
|-|-|-|-|
| Tell each of 20,000 residents the largest parcel in their town | 80 million | 0.6 s, 0.31 GB | 0.4 s, 0.31 GB |
| The heirs of each town's largest parcel | 25 million | 0.55 s, 0.32 GB | 0.45 s, 0.32 GB |

A choice finds all of its ways before it drops those that lost, so it takes about that rule's memory, and from one to two times its time. Two kinds cost more:
- If most of the ways win, deriving the head from them costs what a second rule would.
- If there are millions of groups with only a few ways each, it can take two or three times the time and the memory.

If that rule would be one of the slow kinds, so is the choice. Finding the next entry after each, for one, tries all the later ones.

## How sure it is
Parts of the engine are proved, and the whole is tested. That you get exactly the facts that follow isn't proved, since the machine, its indexes and most of the compiler have no claims. `stet prove --list-claims` lists the claims. They don't rule out a panic, or say that a run ends.

### Proved
Each proof is about one step of a run, and what that step does with what it's given. That the steps are put together properly is only tested. In particular, these are only tested:
- that your rules keep their conditions, comparisons and choices when they're turned into the engine's own form, and that every rule and question goes through the checks that refuse a bad one
- that each value gets one number as it's loaded, and that those numbers are in the order of the texts, which comparisons and choices as text rely on in a rule
- that the machine follows the bytecode, and runs rounds until nothing is new
- that a question returns the stored facts that match it, each once
- what a derivation shows, and the sentence in a refusal.

"How it works" explains strata, helpers and slices. The numbered checks are listed under "Checked at run time".

**Facts**

| What's proved | What's only tested |
|-|-|
| **No fact is stored twice** in a complete relation. This rests on checks 1 and 2. | |
| **While a relation is derived, a fact is dropped as a repeat only if it is one.** Where repeats are looked for, no fact is new twice. | That they're looked for in every recursive stratum. |
| **Sorting a block of facts and dropping its repeats loses no fact,** and makes none up. | Dividing a relation into blocks, sorting it by other columns, and that a given fact wins over a derived copy. |
| **Packing facts changes no value,** and looking up a whole fact finds it exactly if it's stored. | The lookups that a rule's loops make. |
| **A value written in a question or a rule is never mistaken for another,** however long it is. | That every value that was loaded is found. |
| **When a batch of loaded values is stored, each goes to the row and column that it was queued for.** | Queuing them. |

**Rules**

| What's proved | What's only tested |
|-|-|
| **Rules that depend on their own negation through an `unless` are never accepted.** This rests on check 3. | That they get a `Problem` and not a panic, and that other rules are accepted. |
| **A run never accepts facts under a relation that no rule mentions,** unless it's allowed, and that check refuses no others. | That `add` and `allow` note each relation that they're given, and that the refusal names the first. |
| **No stratum starts until all that it needs to be absent, or reads from another, has been derived,** and none is left out. This rests on check 3. | |
| **A round of a recursive rule is planned to try each combination of facts once** if one of them is from the last round, and otherwise not at all. | That the round follows that plan, with indexes that have the right facts. |
| **Each value is in exactly one slice,** and a fact is in the same slice as the facts of its stratum that it follows from. | That a slice starts from all of its own facts, including those of rules that ran ahead, and that every slice's results are kept. |
| **Splitting a helper from a rule loses no condition or comparison,** and the helper passes on each variable that its `when` conditions share with the rest. | That the two parts then take the rule's place, and that this saves work. |

**Comparisons and choices**

| What's proved | What's only tested |
|-|-|
| **In a question, comparing two values gives the right answer from those two alone.** Text goes by its bytes. Numbers go by their exact values, however long, and nothing holds if either isn't a number. | That a rule's comparisons, which use other code, give the same answers. |
| **A comparison is refused exactly if** a side is `:anything`, has no value, or is a written value that should be a number and isn't. | |
| **Sharing a rule's comparisons among its conditions loses none,** except one that says that something equals itself as text. | That `=` as text becomes a join, and that each comparison is made on the right columns. |
| **Seeking a range by `<`, `<=`, `>` or `>=` finds just the rows that pass,** if they're sorted. | That they are sorted. |
| **Among the candidates that it's given, a choice passes one over only for a strictly better one with the same listed values,** or because it isn't a number when it has to be. It passes over all of those, if candidates with the same listed values come together. Numbers go by their exact values, however long. | That it's given the candidates together, with the best among them, even in a recursive rule. That when they're judged in parts, just the winners of the whole are kept. That the rule then derives facts from just the winners. |
| **The helper that finds a choice's candidates has all of the rule's conditions,** and the variables of the choice and the head. | That it and the rest of the rule then take the rule's place. |
| **A rule's choice is refused as malformed exactly if** there's more than one, or a term isn't a variable of a `when`. | That a recursive rule is refused if it could change its own choice, and that others are accepted. |

### Checked at run time
A check that failed would panic, and not give a wrong answer.
1. Each block's rows are in order once they've been sorted.
2. A table's blocks don't overlap.
3. When rules are compiled, the order of the strata is checked, both on the rules and on their plans.
4. Each fact that a slice derives lies inside that slice.

Indexing and arithmetic are checked too, wherever the compiler can't prove them safe.

### Tested
On random rules and facts, against a brute-force model (tests/agreement.tests):
- The final facts are exactly those that follow, and none appears twice. A fact that doesn't follow isn't held or explained.
- They're the same in any order of rules, conditions and facts.
- Rules are refused for negation only if one does depend on its own.
- Every fact has a derivation whose steps all check.
- All of that holds with comparisons, which the model makes in its own way. Each that a derivation shows is true, and a question's drop just the answers that a rule's would.
- It holds with choices too, in recursive rules as well. No way of meeting the rule from the final facts beats a choice that a derivation shows.

tests/effort.tests limits the rows visited by random rules whose conditions make a tree, and whose head's variables are all in one of them, with and without comparisons with values. It also limits them for some ranges and searches, and for choices. tests/printing.tests checks that no name or value adds a line to what's printed, and that each format character is escaped.

tests/land.tests checks on random histories that each of the demo's parcels is present, has a present heir or is untraced.

Larger inputs, long rules and relations of up to seven columns are compared with a plain evaluator. The limits near 2^32 are only tested with lowered limits.

The scripts in test/ run at full size, on real threads:
- registry.stet checks every answer that it asks for, and millions.stet checks counts and a sample of derivations.
- deeds.stet checks each of 500,000 facts of four values and all that follows from them, and asks for as many long names that aren't there.
- comparisons.stet checks counts and rows visited, with the conditions in every order.
- choices.stet checks counts, answers and rows visited. It prints its times, and doesn't check them.
- costs.stet fails if a choice takes over three times the processor time, or twice the memory, of having its variables in the head. It tries each kind of list. It also fails if adding a small rule makes a run take over one and a half times either.
- cores.stet checks that the work, the order of `each` and a sample of derivations are the same on one, two, three and all cores. It's skipped on a machine that has only one.
