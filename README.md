# fixpoint

This Stet package traces parcels of land through splits and mergers. It tells a registry's clerks which present parcels descend from an old one, which notes they inherit, and why.

You give it facts, such as "Farm became Field", and rules, which may be recursive. It derives every fact that follows, even if there are millions, and keeps one derivation of each that you can check by hand. The relations and rules are yours, so they needn't be about land.

## Finding an old parcel's heirs and their notes
Add the package to your project with `stet add PATH/TO/fixpoint registry/fixpoint`. In this program, Farm is split into Field and Yard, and then Field and Mill are merged into Wharf.

```stet
import registry/fixpoint { Facts, Program, Relation, Rule, Term }

const became = Relation("became", 2)      // A parcel, and one that it was split or merged into.
const noted = Relation("noted", 2)        // A parcel, and a note that was recorded on it.
const descends = Relation("descends", 2)  // A parcel, and an older one.
const heir = Relation("heir", 2)          // A present parcel, and an older one.
const bears = Relation("bears", 2)        // A parcel, and a note that's its own or inherited.

fn main() {
  (a, b, c) = (Term.variable("a"), Term.variable("b"), Term.variable("c"))
  n = Term.variable("n")
  program = Program([
    Rule("direct descent", descends.of([b, a])).when(became.of([a, b])),
    Rule("further descent", descends.of([c, a])).when(descends.of([b, a])).when(became.of([b, c])),
    Rule("still exists", heir.of([b, a])).when(descends.of([b, a])).unless(became.of([b, :anything])),
    Rule("own note", bears.of([a, n])).when(noted.of([a, n])),
    Rule("inherited note", bears.of([b, n])).when(bears.of([a, n])).when(became.of([a, b])),
  ])

  var facts = Facts()
  facts.add(became, ["Farm", "Field"])
  facts.add(became, ["Farm", "Yard"])
  facts.add(became, ["Field", "Wharf"])
  facts.add(became, ["Mill", "Wharf"])
  facts.add(noted, ["Farm", "right of way"])
  facts.add(noted, ["Mill", "water rights"])

  var solution = program.run(facts)
  for found in solution.find(heir.of([:anything, :value("Farm")])) {
    notes = solution.find(bears.of([:value(found[0]), :anything])).map(it => it[1])
    Console.print("{found[0]}: {notes.join(", ")}")
  }

  if solution.why(bears, ["Wharf", "right of way"]) is some(derivation) {
    Console.print("{derivation}")
  }
}
```
It prints Farm's two present heirs with their notes, and then why Wharf has the right of way.
```text
Wharf: right of way, water rights
Yard: right of way
1. noted("Farm", "right of way"): given
2. bears("Farm", "right of way"): own note, from 1
3. became("Farm", "Field"): given
4. bears("Field", "right of way"): inherited note, from 2 and 3
5. became("Field", "Wharf"): given
6. bears("Wharf", "right of way"): inherited note, from 4 and 5
```

A rule has a name and a *head*. The head becomes a fact whenever each `when` condition matches a fact and no `unless` does. You can write rules and conditions in any order, and the name is only a label, which two rules may share. Every value is a text.

### The demo
demo/land.stet has a fuller set of rules that you can start from. To see them work, run `stet build demo/main.stet -o tmp/demo`, and then `tmp/demo`.

There, a note passes to every piece of a split and to the result of a merger, and stops at a parcel that it's released from. A recorded parcel is present unless it's split and isn't one of its own pieces, or is merged into another. One that isn't present and has no present heir is listed in `untraced`.

These records have no dates, so **a name that's used again can mislead.**
- If Farm is split in two and the pieces are merged back into Farm, all three count as replaced. They're untraced, and their notes are in force nowhere. If there was a third piece, that's their heir, and the new Farm is missing without being listed.
- A parcel that keeps its name passes all of its notes to all of its pieces, even a note that came after the split.
- A release also cancels a later note of the same name on that parcel, so give each note its own name.

## Calls
| Call | What it does |
|-|-|
| `Relation(name, arity).of(terms)` | Makes a pattern. A term is `:variable(name)`, `:value(text)` or `:anything`, which matches any value. |
| `Comparison(left, operator, right, way)` | Makes a comparison of two terms. The way may be left out. |
| `Rule(name, head).when(…).unless(…).provided(…)` | Builds a rule, with any number of each kind of condition. |
| `rule.choosing(extreme, variable, for_each, way)` | Gives a rule its choice. The way may be left out. |
| `Program(rules)` | Checks and compiles the rules. |
| `program.listing()` | Returns the bytecode as text. A run on more than a few facts may plan the rules differently. |
| `facts.add(relation, values)` | Adds a given fact. |
| `facts.allow(relations)` | Lets these relations have facts, and be asked about, though no rule mentions them. |
| `program.run(facts)` | Derives everything that follows, and returns a Solution. |
| `solution.has(relation, values)`, `count(relation)` | Tests for a fact, or counts a relation's facts. |
| `solution.find(pattern, comparisons)` | Returns the matching facts, sorted by their bytes, so "P-10" comes before "P-9". The comparisons may be left out. |
| `solution.each(relation, visit)` | Visits a relation's facts without copying them. |
| `solution.why(relation, values)` | Returns one derivation, as steps that you can print or inspect. Each shows its absences, comparisons and choice with their values. |
| `solution.work` | Counts the run's rounds, the rows that it visited, its matches and its derived facts. |

### Comparisons
A rule or a question may compare two terms by `:equal`, `:unequal`, `:less`, `:at_most`, `:greater` or `:at_least`. For example, `.provided(Comparison(date, :at_most, :value("1994-12-31")))` leaves out later records. There are two ways to compare, and there's no calendar or arithmetic.
- `:as_text` is the default, and goes by bytes. It suits dates such as 1990-05-01, but "10" is less than "9".
- `:as_numbers` is exact at any length, so "010.0" equals "10". A number is an optional `-`, some digits, and optionally a point and some more digits.

**A value such as "1,200" silently fails every comparison as numbers,** even `:unequal`. Only a number equals itself as one, so you can derive the values that do, and list the rest with an `unless`.

### Choices
A rule may keep only the `:greatest` or the `:least` value of a variable, for each combination of the variables that it lists, which may be none. This one finds the owner in each parcel's latest transfer:

```stet fragment
Rule("latest", owner.of([parcel, person]))
  .when(transfer.of([parcel, person, date]))
  .choosing(:greatest, date, for_each: [parcel])
```

The choice is among the *ways* of meeting all of that rule's conditions, so given facts and the relation's other rules aren't part of it. Its variables needn't be in the head. It compares as a comparison does, and keeps all that tie. As numbers, a value such as "1,200" takes no part.

### Refusals
A refusal is a `Problem`, which prints as a sentence. The package refuses:
- a rule whose head, `unless`, comparison or choice has a variable that no `when` has
- a comparison that has `:anything`, a variable that isn't in its question's pattern, or a written value that should be a number and isn't
- a rule that has two choices, or a choice of anything but variables
- a rule that depends on its own negation
- a recursive rule whose own results could bring a better value for its choice
- facts under a relation that no rule mentions, such as "relased", unless you allow it. Of several such relations, it names the first by bytes.

A better value could come if a condition that depends on the rule's head has an unlisted variable that's the chosen one, or that other conditions link to it by unlisted variables. So `held(y) if held(x), sold(x, y, d)` may choose the greatest d for each x, but not for each y, since a new `held(x)` could bring a later sale to y. There, derive all the candidates first, and choose among them in a rule for another relation.

## Limits

### Mistakes that go unnoticed
- A relation that's misspelled in a rule is just empty, so `not relased(l, n)` always holds, and a misspelled head puts its results under the wrong name. Nothing is refused if the right name has no facts, is allowed, or is mentioned elsewhere too.
- Facts under the wrong relation are accepted if a rule mentions that one or it's allowed.
- A misspelled value is another value, so a note on "Farm " or "farm" isn't on "Farm". A derivation shows hidden marks, as in `"\u{feff}Farm"`, but letters that look alike still print alike, as do the two ways to encode "é".

### Speed and memory
On four cores, test/registry.stet loads 3.7 million facts about 1.1 million parcels, derives 25.6 million more, and answers 160,000 questions, all in about 0.6 s and 200 MB. On one core it takes 1.4 s. The other scripts in test/ print times for other kinds of work.

The kinds of rule below are much slower, and some take time in the square of their facts. If `work.visits` is far above the number of facts, give part of the rule a relation of its own.

**These joins are slow:**
- A head takes its variables from opposite ends of a join on a value that many facts share, as in "these two notes are in the same town". Derive each town's notes first.
- The conditions make a ring, or look up the rule's own relation by a value that many of its facts share.
- Thousands of rules each pick a value from one large relation, or thousands of relations all depend on each other.

**A recursion that runs on one core takes about ten times the memory.** For 25 million descents, that's 1.1 GB and 1.6 s instead of 0.11 GB and 0.3 s. It happens unless all the recursive rules pass some column on unchanged, as descent does the ancestor. `kin(b, a) if kin(a, b)` doesn't, and nor does a rule that writes a value there. It also happens if nearly all the facts have the same few values in that column, or follow from a few hundred starting facts.

**A rule that isn't recursive** adds only about its own work and the cost of giving its results as facts. But if it finds over a quarter of the facts that its relation or recursion starts from, every fact of its relation gets a few bytes for each value that its head leaves out.

**These comparisons are slow:**
- One as numbers, or `!=`, between two conditions is tried on each pair of rows, unless one example is enough. To seek numbers by a range, pad them to one width and compare them as text.
- Of bounds on two columns of one condition, only one is sought. Finding the volume whose range has each entry is quick only because the volumes can go first, which they can't if the entries are in the rule's own recursion.
- A search for one example is quick only by luck if it goes through a ring of conditions, several comparisons that aren't a chain of ranges, or the rule's own relation. Any added condition or comparison can end that luck.
- Each row in a range is visited, even if many differ only in columns that the rule leaves out. Derive a relation without those columns first.
- A comparison with a written value costs a pass or a sort, and a copy of the facts that pass. So hundreds of rules for one relation, each keeping most of a large one, make hundreds of copies.
- Conditions that the engine splits off as a helper read all the rows that pass their own comparisons, even if the rest of the rule needs only a range.
- A question's comparisons are tried on every fact that matches its pattern. The first question about a set of columns may also sort the relation by them.

**A choice finds all of its ways before it drops the losers.** So it takes about the memory of the same rule with the choice's variables in its head, and one to two times its time. If that rule would be slow, so is the choice, as when finding the next entry after each tries all the later ones. If most ways win, deriving the head costs what a second rule would. Millions of groups with a few ways each can take two or three times the time and the memory.

## What's proved, and what's only tested
Parts of the engine are proved, and the whole is tested. **That you get exactly the facts that follow, in any order of rules, and that each has a right derivation, is only tested.** Each proof is about one step of a run and what that step is given. None says that the steps are put together properly, rules out a panic, or says that a run ends. `stet prove --list-claims` lists the claims.

A *stratum* is a group of relations that are derived together, a *slice* is a part of one that's derived by itself, and a *helper* is a hidden relation for a part of a rule.

| This is proved | It's only tested that |
|-|-|
| No fact is stored twice in a complete relation. This rests on checks 1 and 2 below. | A question returns the stored facts that match it, each once. |
| A fact that's being derived is dropped as a repeat only if it is one. Where repeats are looked for, no fact is new twice. | They're looked for in every recursive stratum. |
| Sorting a block of facts and dropping its repeats loses no fact, and makes none up. | Dividing a relation into blocks or sorting it by other columns does the same, and a given fact wins over a derived copy. |
| Packing facts changes no value, and looking up a whole fact finds it exactly if it's stored. | The lookups in a rule's loops are right. |
| A value that's written in a question or a rule is never mistaken for another. | Each loaded value is found and gets one number, in the order of the texts, which a rule's comparisons and choices as text rely on. |
| Each loaded value is stored in the row and column that it was queued for. | It was queued for the right ones. |
| Rules that depend on their own negation through an `unless` are never accepted. This rests on check 3. | They get a `Problem` and not a panic, other rules are accepted, and each refusal has the right sentence. |
| A run never accepts facts under a relation that's neither mentioned nor allowed, and that check refuses no others. | `add` and `allow` note each relation, and the refusal names the first. |
| No stratum is left out, or starts before all that it needs to be absent or reads from another is derived. This rests on check 3. | Rules keep their conditions, comparisons and choices when they're put in the engine's own form. |
| A round is planned to try each combination of facts once if one of them is from the last round, and otherwise not at all. | The machine follows that plan with the right indexes, and runs rounds until nothing is new. |
| Each value is in exactly one slice, and a fact is in the same slice as the facts of its stratum that it follows from. | A slice starts from all of its own facts, including any that were derived ahead, and every slice's results are kept. |
| Splitting a helper from a rule loses no condition or comparison, and the helper passes on each variable that its `when` conditions share with the rest. A choice's helper has all the conditions, and the variables of the choice and the head. | The two parts then take the rule's place, and splitting saves work. |
| In a question, comparing two values gives the right answer from those two alone, as text or as numbers of any length. | A rule's comparisons, which use other code, give the same answers. |
| A comparison is refused exactly if a side is `:anything`, has no value, or is written and should be a number but isn't. A choice is refused as malformed exactly if there's more than one, or a term isn't a variable of a `when`. | Every rule and question goes through these checks, and a recursive rule is refused just if it could change its own choice. |
| Sharing a rule's comparisons among its conditions loses none, except that something equals itself as text. | `=` as text becomes a join, and each comparison is made on the right columns. |
| Seeking a range by `<`, `<=`, `>` or `>=` finds just the rows that pass, if they're sorted. | They are sorted. |
| Among the candidates that it's given, a choice passes one over only for a strictly better one with the same listed values, or for not being a number when it has to be. It passes over all of those if each group's candidates come together. | They do come together, with the best among them, even in a recursive rule. Sifting them in parts keeps just the winners, and the rule derives facts from just those. |

These are checked on every run or compilation, and a check that failed would panic and not give a wrong answer. So would any index or sum that's out of range.
1. Each block's rows are in order once they've been sorted.
2. A table's blocks don't overlap.
3. The strata are in order, going by the rules and by their plans.
4. Each fact that a slice derives lies inside that slice.

## For programmers of the engine
fixpoint.stet lists what callers can use. The code is in engine/, and the lemmas for its longer proofs are in engine/proofs/.
- **Loading.** Values are looked up on all cores (interner.stet), and numbered in the order of their texts (symbols.stet).
- **Splitting.** Rules are put in strata (strata.stet), and helpers are split from them, for choices and to save work (helpers.stet).
- **Planning.** Just before a stratum runs, a sample of the facts (census.stet) says what each order of loops would cost (routes.stet, starters.stet). strategy.stet then decides which columns slice it (pivots.stet) and which rules run ahead of the slices, and plan.stet builds the plan. The sizes that tune a run are in pace.stet.
- **Running.** Each rule becomes bytecode with a loop for each `when` (compiler.stet), for a machine that has a column of values in each register (machine.stet). A recursive rule's outer loop reads only the last round's facts (worker.stet), and inner loops seek in sorted indexes (sorted_index.stet).
- **Comparing.** A comparison within one condition filters its relation first (selection.stet). One between conditions is a join, a seek for a range (nest.stet), or else a test in the loop (comparing.stet).
- **Choosing.** A choice becomes a contest (contest.stet) among its helper's facts, whose losers are dropped once it's complete, or in each round (winners.stet).
- **Storing.** A complete relation is sorted and packed (sorted_table.stet, block.stet). Each fact keeps its rule and the values that the head leaves out (origin.stet), from which `why` finds its premises (derivation.stet).

### Tests
Run `stet prove`, and then `stet test --scripts`.
- tests/agreement.tests compares the facts, refusals and derivations of random rules with a brute-force model, including comparisons and choices. tests/larger.tests compares larger inputs, long rules and up to seven columns with a plain evaluator. The limits near 2^32 are only tested with lowered limits.
- tests/effort.tests limits the rows that many kinds of rule visit, tests/printing.tests checks what's escaped, and tests/land.tests runs the demo's rules on random histories.
- The scripts in test/ check answers or counts at full size, on real threads. cores.stet checks that fewer cores change nothing, unless there's only one. Only costs.stet checks time and memory. It allows a choice three times the processor time and twice the memory of the rule that it's compared with, and a run with a small rule added one and a half times each.

Tests write their rules and facts with tests/notation.stet, and run them with tests/outcomes.tests. The scripts share tests/checks.stet, and the registry in tests/made_up.stet.
