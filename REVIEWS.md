# Reviews

## 2027-01-07, at 93643f0
I found no wrong answer, lost fact or panic, and one bug in time and memory.

### What I tried
All of it was through the public calls, from a built program on four cores.
- About 11,800 random programs, against an evaluator written for this review. They had recursion,
  absences, comparisons and choices, in shuffled order, and about 1,250 had a recursive choice. The
  values had many ties, "-0", empty texts, and numbers on both sides of 100 bytes. The facts, their
  order, a question with a comparison, and a sample of derivations all agreed, as did 122 refusals.
- About 6,600 random rules with a choice on a registry of 40,000 parcels. Each that took over 150 ms
  was timed beside the same rule with the choice's variables in its head.
- A million ties, a million numbers of over 120 digits, 5,000 choices in a chain, 1,000 recursive
  rules with choices, a rule of 60 conditions, empty relations, and control characters in what's
  printed.

### Bugs
**1. A choice can take 13 to 22 times as long as having its variables in the head, and 8 to 12 times
the memory.**

The input tells each resident the largest parcel in their town. For each i below N there are the
facts town(Pi, Tk) and area(Pi, i × 7919 mod 1,000,003), where k is the last digit of i. For each i
below N / 2 there's lives(Oi, Tk). The rule is `told(o, p) if lives(o, t), town(p, t), area(p, a)`,
with the greatest a as numbers for each t.

It should cost about as much as `wide(o, p, t, a)` with the same conditions and no choice. The ticket
says "A choice takes about as long as having its variables in the head would", and README.md that it
"takes about that rule's memory too". The answers have the right count, and both rules visit about
the same number of rows, so `work.visits` gives no warning. But:

| N | With the choice | With them in the head |
|-|-|-|
| 20,000 | 1.5 s, 0.7 GB | 0.2 s, 0.1 GB |
| 40,000 | 6.1 to 8.4 s, 2.7 GB | 0.5 to 0.6 s, 0.3 GB |
| 80,000 | 39 s, 10.1 GB | 1.7 s, 0.8 GB |

At 40,000 it's as slow as text, and `wide(t, a, o, p)` is as quick as the other order.

That rule is of a slow kind even without its choice, but the gap shows in others too. Take 100,000
parcels in 200 chains of 500, with became(Pi, Pi+1) within each chain, the same areas, chain c in
town T(c mod 10), and the demo's two rules for `descends`. Those alone take 0.44 s and 0.13 GB. Add
`heir(p, o) if descends(p, o), town(o, t), area(o, a)`, with the greatest a as numbers for each t,
and the run takes 1.7 s and 1.0 GB. With t and a in the head instead, it takes 0.6 s and 0.33 GB.

### For the owner to decide
README.md or NOTES.md names each of these, so they aren't counted as bugs, but they could hurt a clerk.
- **"The next one" or "the last one before", as a choice, takes memory in the square of the facts.**
  `next(a, b) if entry(a, d), entry(b, e), d < e`, with the least e for each a, takes 11 s and 5.5 GB
  for just 30,000 entries. Filing 200,000 entries in 2,000 volumes, by the greatest start that's at
  most the entry, takes 5 s and 4 GB. Nothing limits a run but memory, so a few times as many would
  use up the caller's machine. Both are natural uses of a choice.
- **A badly typed value changes who wins, with no warning.** Among the areas "9", "1,200", "1200 "
  and "+50", the greatest as numbers is "9". A district whose only area is ".5" has no largest
  parcel. As text, a transfer dated "unknown" is later than "2020-01-01", and "2003-9-9" is later
  than "2003-10-01", so the wrong person is the present owner. The derivation doesn't show what was
  passed over.
- **The latest transfer can't be chosen if any transfer follows from an owner.** Adding
  `transfer(p, o, d) if owner(p, x), heir(x, o, d)` to the ticket's first case has it refused. That's
  the open question in NOTES.md.
- **Two other slow kinds are as README.md says.** "A parcel with a larger one in its district", as
  numbers, visits 72 million rows for 40,000 parcels, in 0.8 s. A thousand rules that each pick one
  district from a million areas take 4.5 s, where one choice for each district takes 0.08 s.
