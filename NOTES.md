# Notes

## Open questions
- Does rule 11 also fix which derivation is kept, when a fact has several that are right? Here it
  doesn't, for a relation of more than a few facts that has a rule that runs ahead, or for the
  relations that follow from it. Their facts are found in another order, which is what saves the
  memory. A given fact is still explained as given, and a rule that runs ahead keeps its turn.

## Rules that must always hold
1. I get every fact that follows from my facts and rules, and no other.
2. The final facts are the same whatever order I gave the rules in.
3. No fact appears twice.
4. A rule that needs something to be absent runs only after that relation is complete.
5. Rules that depend on their own negation are refused, and other recursive rules aren't.
6. Every fact has a derivation that I can check by hand, which ends in facts that I gave. Each
   comparison and choice that it shows is true.
7. Each round starts only from the facts that the round before found, so millions come quickly.
8. A comparison's result depends only on its two values and its way of comparing, never on the other
   facts or the order that anything was given in.
9. Adding a comparison to a question only drops answers, and drops exactly those that a rule with
   that comparison would.
10. A choice passes a value over only for a strictly better one with the same listed values, or
    because it isn't a number when it has to be.
11. Rules without a choice keep their answers, derivations and speed.
12. In the demo, each recorded parcel is present, has a present heir, or is listed as untraced.
13. A run never accepts facts that no rule mentions unless I've allowed their relation.

## Other rules
- Every value is a text, and facts are the same only if their bytes are. So "P-07" and "p-7" are
  different parcels, and "010.0" and "10" are different values, though they're equal as numbers.
- Dates are compared as text. There's no calendar and no arithmetic.
- Facts don't arrive after a run, so a new entry means a new run.
- A comparison never gives a variable its value, even with `=`, and has no part in which rules are
  refused for negation.
- A question's comparisons are checked even if its pattern matches nothing.
- A rule whose head or `unless` has an unbound variable is refused for that, before its comparisons
  are looked at.
- A printed rule has its comparisons after its other conditions, in the order written, and then its
  choice, as in `d is greatest for p`.
- A rule whose own results could bring a better value for its choice is refused, by its shape and
  whatever the facts are.
- A choice's listed values agree only if their bytes do, even when it chooses as numbers.
- A choice may list a variable twice, or list the one that it chooses by, and then all its ways tie.
- A rule's choices are checked after its comparisons. Two are refused even if they're the same, and
  before their terms are looked at. Rules that depend on their own negation through an `unless` are
  refused for that, before any is for a choice that it could change.
- A rule of one of README.md's slow kinds that was quick only by luck needn't stay quick when a
  comparison is added.
- A relation is known by its name. Using one name with two arities is refused, in rules, facts and
  questions.
- A relation may have both given and derived facts. A fact that's both is explained as given.
- Giving a fact twice is the same as giving it once, though each copy takes memory until the run.
- A relation that rules mention and nothing supplies is empty. A question about one that neither
  rules nor facts mention is refused, since it's probably misspelled.
- A relation is allowed by its name, whatever arity it's listed with, and for just those facts. One
  that's allowed and has no facts is still unknown to a question.
- Facts that give a rule's relation another arity are refused for that, before any relation is for
  not being mentioned.
- Rules are refused by relation, not by value: `a("x") unless a("y")` depends on its own negation.
- A head can't have `:anything`. In an `unless`, it means that no value at all may be there.
- A rule's name is only a label, and two rules may share one.
- If a fact has several derivations, which one is kept can depend on the order of rules and facts,
  but not on the number of cores. The same goes for the order in which `each` visits facts.
- `work.matches` and `work.visits` depend on how the loops were ordered, and so on the facts as well
  as the rules. They and `work.rounds` include the work of a rule's helpers, which the listing shows.
  `work.derived` doesn't, and no question or derivation has a helper's facts.
- `work.visits` leaves out sorting, indexing, filtering a complete relation, and the passes in which a
  choice compares its values. A rule with a choice always has a helper, which finds those values.
- `find` sorts by the bytes of each value in turn, so "P-10" comes before "P-9".
- In anything that's printed, line breaks, other control characters and Unicode's format characters
  (category Cf) are escaped, as `\r`, `\u{1b}` or `\u{feff}`. The values that questions return are
  as they were given. So are the names in a bare record, such as a `Relation` or an `Inference`, that
  a caller prints in Stet's own form.
- A run has no limit but memory and 32-bit numbering: about 4.2 billion facts in a relation, and as
  many distinct values. Past those counts it fails with `too_large`, if memory lasts that long.
  Values are numbered in batches, so that failure may come from a later `add`, or from the run.
- In the demo, a note passes to every piece of a split and to the result of a merger, and stops at a
  parcel that it's released from.
- In the demo, only a parcel that's recorded in `parcel` can be present or untraced. One that keeps
  its name descends from itself, and is its own present heir while it's present.
