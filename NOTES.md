# Notes

## Rules that must always hold
1. I get every fact that follows from my facts and rules, each just once, and no other.
2. The final facts are the same whatever order I gave the rules in.
3. A rule that needs something to be absent runs only after that relation is complete.
4. Rules that depend on their own negation are refused, and other recursive rules aren't.
5. Every fact has a derivation that I can check by hand, which ends in facts that I gave. Each
   comparison and choice that it shows is true.
6. Each round starts only from the facts that the round before found, so millions come quickly.
7. A comparison's result depends only on its two values and its way of comparing. So adding one to a
   question only drops answers, and drops exactly those that a rule with that comparison would.
8. A choice passes a value over only for a strictly better one with the same listed values, or
   because it isn't a number when it has to be.
9. A run never accepts facts that no rule mentions unless I've allowed their relation.
10. In the demo, each recorded parcel is present, has a present heir, or is listed as untraced.

## Other rules

### Facts and relations
- Values are the same only if their bytes are, even a choice's listed values when it chooses as
  numbers.
- A relation is known by its name. Using one name with two arities is refused, in rules, facts and
  questions.
- Giving a fact twice is the same as giving it once, though each copy takes memory until the run.
- Facts don't arrive after a run, so a new entry means a new run.
- A relation is allowed by its name, whatever arity it's listed with, and for just that set of facts.
- A question about a relation that neither rules nor facts mention is refused, even if it's allowed,
  since it's probably misspelled.
- A run has no limit but memory and 32-bit numbering: about 4.2 billion facts in a relation, and as
  many distinct values. Past those counts it fails with `too_large`, if memory lasts that long.
  Values are numbered in batches, so that failure may come from a later `add`, or from the run.

### Refusals
- Rules are refused by their shape and their relations, whatever the facts or the values are. So
  `a("x") if not a("y")` depends on its own negation, and no comparison changes which rules are
  refused for an `unless`.
- A head can't have `:anything`, and a comparison never gives a variable its value, even with `=`.
- A rule's head and `unless` conditions are checked first, then its comparisons, and then its
  choices. Two choices are refused even if they're the same, and before their terms are looked at.
- Rules that depend on their own negation through an `unless` are refused for that, before any is
  for a choice that it could change.
- Facts that give a rule's relation another arity are refused for that, before any relation is for
  not being mentioned.
- A question's comparisons are checked even if its pattern matches nothing.

### Answers
- A relation may have both given and derived facts. A fact that's both is explained as given.
- A choice may list a variable twice. If it lists the one that it chooses by, each group's ways tie.
- If a fact has several derivations, which one is kept can depend on the order of rules and facts,
  but not on the number of cores. The same goes for the order in which `each` visits facts.
- `work.matches` and `work.visits` depend on how the loops were ordered, and so on the facts as well
  as the rules. `work.visits` leaves out sorting, indexing, filtering a complete relation, and the
  passes in which a choice compares its values.
- The listing shows a rule's helpers, and `work.rounds`, `work.matches` and `work.visits` include
  their work. `work.derived` doesn't, and no question or derivation has a helper's facts.

### Printing
- A printed rule has its comparisons after its other conditions, in the order written, and then its
  choice, as in `d is greatest for p`.
- In anything that's printed, line breaks, other control characters and Unicode's format characters
  (category Cf) are escaped, as `\r`, `\u{1b}` or `\u{feff}`. The values that questions return are
  as they were given. So are the names in a bare record, such as a `Relation` or an `Inference`, that
  a caller prints in Stet's own form.

### The demo
- Only a parcel that's recorded in `parcel` can be present or untraced.
- A parcel that keeps its name descends from itself, and is its own present heir while it's present.
