# Notes

## Open questions
- SPEC.md doesn't say what a fact holds. Here every value is a text, and values are only ever
  compared for equality, byte by byte. So there's no arithmetic and no "earlier than", and "P-07"
  and "p-7" are different parcels. Should rules be able to compare dates?
- SPEC.md doesn't say whether facts arrive after a run. Here a run starts from the given facts and
  finishes, so a new split means a new run.

## Rules that must always hold
1. I get every fact that follows from my facts and rules, and no other.
2. The final facts are the same whatever order I gave the rules in.
3. No fact appears twice.
4. A rule that needs something to be absent runs only after that relation is complete.
5. Rules that depend on their own negation are refused, and other recursive rules aren't.
6. Every fact has a derivation that I can check by hand, which ends in facts that I gave.
7. Each round starts only from the facts that the round before found, so millions come quickly.
