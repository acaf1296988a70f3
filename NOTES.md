# Notes

## Open questions
- SPEC.md doesn't say what a fact holds. Here every value is a text, and values are only ever
  compared for equality, byte by byte. So there's no arithmetic and no "earlier than", and "P-07"
  and "p-7" are different parcels. Should rules be able to compare dates?
- SPEC.md doesn't say whether facts arrive after a run. Here a run starts from the given facts and
  finishes, so a new split means a new run.
- SPEC.md wants millions of facts quickly, and doesn't say from which rules. Nested loops still take
  time in the square of the facts for the kinds that README.md lists under Speed, and the caller has
  to rewrite those. Should the package plan again between rounds, and split more kinds of rule?

## Rules that must always hold
1. I get every fact that follows from my facts and rules, and no other.
2. The final facts are the same whatever order I gave the rules in.
3. No fact appears twice.
4. A rule that needs something to be absent runs only after that relation is complete.
5. Rules that depend on their own negation are refused, and other recursive rules aren't.
6. Every fact has a derivation that I can check by hand, which ends in facts that I gave.
7. Each round starts only from the facts that the round before found, so millions come quickly.

## Other rules
- A relation is known by its name. Using one name with two arities is refused, in rules, facts and
  questions.
- A relation may have both given and derived facts. A fact that's both is explained as given.
- Giving a fact twice is the same as giving it once, though each copy takes memory until the run.
- A relation that rules mention and nothing supplies is empty. A question about one that neither
  rules nor facts mention is refused, since it's probably misspelled.
- Rules are refused by relation, not by value: `a("x") unless a("y")` depends on its own negation.
- A head can't have `:anything`. In an `unless`, it means that no value at all may be there.
- A rule's name is only a label, and two rules may share one.
- If a fact has several derivations, which one is kept can depend on the order of rules and facts,
  but not on the number of cores. The same goes for the order in which `each` visits facts.
- `work.matches` and `work.visits` depend on how the loops were ordered, and so on the facts as well
  as the rules. They and `work.rounds` include the work of a rule's helpers, which the listing shows.
  `work.derived` doesn't, and no question or derivation has a helper's facts.
- `find` sorts by the bytes of each value in turn, so "P-10" comes before "P-9".
- In anything that's printed, line breaks, other control characters and marks that reorder text are
  escaped, as `\r` or `\u{1b}`. The values that questions return are as they were given.
- A run has no limit but memory and 32-bit numbering: about 4.2 billion facts in a relation, and as
  many distinct values. Past those counts it fails with `too_large`, if memory lasts that long.
  Values are numbered in batches, so that failure may come from a later `add`, or from the run.
- In the demo, a note passes to every piece of a split and to the result of a merger, and stops at a
  parcel that it's released from.
