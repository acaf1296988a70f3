# Reviews

## 2027-01-07, at 93643f0
I found no wrong answer, lost fact or panic, and one bug in time and memory.

### What I tried
All of it was through the public calls, from a built program on four cores.
- About 11,800 random programs, against an evaluator written for this review. They had recursion,
  absences, comparisons and choices, in shuffled order, and about 1,250 had a recursive choice. The
  values had many ties, "-0", empty texts, and numbers on both sides of 100 bytes. The facts, their
  order, a question with a comparison, and a sample of derivations all agreed, as did 122 refusals.
- About 6,600 random rules with a choice on a registry of 40,000 parcels. Each that took over 150 ms
  was timed beside the same rule with the choice's variables in its head.
- A million ties, a million numbers of over 120 digits, 5,000 choices in a chain, 1,000 recursive
  rules with choices, a rule of 60 conditions, empty relations, and control characters in what's
  printed.

### Bugs
**1. A choice can take 13 to 22 times as long as having its variables in the head, and 8 to 12 times
the memory.**

The input tells each resident the largest parcel in their town. For each i below N there are the
facts town(Pi, Tk) and area(Pi, i × 7919 mod 1,000,003), where k is the last digit of i. For each i
below N / 2 there's lives(Oi, Tk). The rule is `told(o, p) if lives(o, t), town(p, t), area(p, a)`,
with the greatest a as numbers for each t.

It should cost about as much as `wide(o, p, t, a)` with the same conditions and no choice. The ticket
says "A choice takes about as long as having its variables in the head would", and README.md that it
"takes about that rule's memory too". The answers have the right count, and both rules visit about
the same number of rows, so `work.visits` gives no warning. But:

| N | With the choice | With them in the head |
|-|-|-|
| 20,000 | 1.5 s, 0.7 GB | 0.2 s, 0.1 GB |
| 40,000 | 6.1 to 8.4 s, 2.7 GB | 0.5 to 0.6 s, 0.3 GB |
| 80,000 | 39 s, 10.1 GB | 1.7 s, 0.8 GB |

At 40,000 it's as slow as text, and `wide(t, a, o, p)` is as quick as the other order.

That rule is of a slow kind even without its choice, but the gap shows in others too. Take 100,000
parcels in 200 chains of 500, with became(Pi, Pi+1) within each chain, the same areas, chain c in
town T(c mod 10), and the demo's two rules for `descends`. Those alone take 0.44 s and 0.13 GB. Add
`heir(p, o) if descends(p, o), town(o, t), area(o, a)`, with the greatest a as numbers for each t,
and the run takes 1.7 s and 1.0 GB. With t and a in the head instead, it takes 0.6 s and 0.33 GB.

### For the owner to decide
README.md or NOTES.md names each of these, so they aren't counted as bugs, but they could hurt a clerk.
- **"The next one" or "the last one before", as a choice, takes memory in the square of the facts.**
  `next(a, b) if entry(a, d), entry(b, e), d < e`, with the least e for each a, takes 11 s and 5.5 GB
  for just 30,000 entries. Filing 200,000 entries in 2,000 volumes, by the greatest start that's at
  most the entry, takes 5 s and 4 GB. Nothing limits a run but memory, so a few times as many would
  use up the caller's machine. Both are natural uses of a choice.
- **A badly typed value changes who wins, with no warning.** Among the areas "9", "1,200", "1200 "
  and "+50", the greatest as numbers is "9". A district whose only area is ".5" has no largest
  parcel. As text, a transfer dated "unknown" is later than "2020-01-01", and "2003-9-9" is later
  than "2003-10-01", so the wrong person is the present owner. The derivation doesn't show what was
  passed over.
- **The latest transfer can't be chosen if any transfer follows from an owner.** Adding
  `transfer(p, o, d) if owner(p, x), heir(x, o, d)` to the ticket's first case has it refused. That's
  the open question in NOTES.md.
- **Two other slow kinds are as README.md says.** "A parcel with a larger one in its district", as
  numbers, visits 72 million rows for 40,000 parcels, in 0.8 s. A thousand rules that each pick one
  district from a million areas take 4.5 s, where one choice for each district takes 0.08 s.

## 2027-01-07, at 33036ad
I found no new bug. The code hasn't changed since the review above, so its bug is still open.

### What I tried
This time it was mostly large inputs, rules without a choice, loading, and the calls around a run.
All of it was from another project that had added the package, on four cores.
- 550 random programs on 3,000 to 710,000 facts, against an evaluator written for this review. They
  had mutual recursion, absences, comparisons, choices, repeated facts, up to four columns, and
  values that most facts share. Every relation, question and sampled derivation agreed.
- 56 of those had no choice, and were also run on one core, and at a1497db, before there were
  choices. Their answers, derivations, order of `each` and visits were the same, and the two versions
  took about the same time.
- Rows visited by about 24,000 random rules whose conditions make a tree, with and without a range,
  and by 31,000 with rings or wider heads, in four orders each. The few trees that were slow searched
  their own recursive relation. Order made a large difference only to such rules, and to two rings.
- A million names in each of nine patterns, 400 columns, a derivation of two million steps, a chain
  of 10,000 parcels, a ring of 5,000, and a split or a merger of a million. Programs of 80,000 rules
  took about a second, except when each joined its own two relations for one head. That took 4 s for
  20,000 rules, and I stopped it at 40 s for 80,000.
- Facts, programs and solutions as constants, facts that were copied or added to after a run or a
  refusal, eight runs at once, a run after one that was stopped, and README.md's three examples.

### For the owner to decide
README.md, NOTES.md or the demo's rules allow each of these, but they could hurt a clerk.
- **A misspelled relation in the facts is ignored, with no warning.** With the demo's rules and
  parcel(Farm), noted(Farm, mortgage) and relased(Farm, mortgage), the mortgage is still in force.
  Only a question's spelling is checked.
- **So is a name that only looks the same.** A mortgage noted on "Farm " with a trailing space isn't
  in force on "Farm", and the same goes for "Pré" with its accent encoded the other way. A byte order
  mark or a zero-width space is printed unescaped, so a derivation doesn't show it.
- **In the demo, a parcel that keeps its name through a change stops existing.** With
  split(Farm, Farm) and split(Farm, Plot), Farm's right of way is in force on Plot alone. If Farm is
  split in two and the pieces are merged back into Farm, it's in force nowhere.
- **In the demo, a release also cancels a later note with the same text.** If Plot is released from
  Farm's "mortgage", and then has a "mortgage" of its own, none is in force. Each note needs its own
  name.
- **A recursive rule with a range can take minutes, even when its first example is enough.**
  `late(b) if late(a), entry(a, o), entry(b, o), a < b`, from the first entry in each of ten offices,
  takes 2 s for 100,000 entries and 34 s for 400,000. With another relation as its head, it finds as
  many facts in 0.03 s.
- **"Owners who have land in two towns" is a ring, though it doesn't look like one.**
  `r(o) if owns(o, p), owns(o, q), town(p, t), town(q, u), t < u` visits 1.2 billion rows in 8.5 s for
  200,000 parcels, if one owner has a fifth of them. Deriving each owner's towns first takes 0.05 s
  for 400,000.
- **One more rule can take nine times the memory.** The demo's two rules for `descends`, on 200 chains
  of 500 parcels, take 0.4 s and 0.12 GB. Adding a rule with no conditions for descends("a", "b")
  makes that 1.9 s and 1.2 GB. README.md says only that such a stratum runs on one core.

A caller can limit a slow run's time with `tasks.isolated` and a CPU limit, which README.md doesn't
mention. I tried that on a small one, and it stopped on time.
