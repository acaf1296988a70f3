Present parcels that descend from Old Farm:
  North Field
  Orchard
  Wharf

Notes in force:
  North Field: right of way
  Orchard: water rights
  Wharf: right of way
  Wharf: water rights

Untraced parcels: none

Why Wharf has the right of way:
1. noted("Old Farm", "right of way"): given
2. bears("Old Farm", "right of way"): own note, from 1 and no released("Old Farm", "right of way")
3. split("Old Farm", "South Field"): given
4. became("Old Farm", "South Field"): by a split, from 3
5. bears("South Field", "right of way"): inherited note, from 2 and 4 and no released("South Field", "right of way")
6. merged("South Field", "Riverside"): given
7. became("South Field", "Riverside"): by a merger, from 6
8. bears("Riverside", "right of way"): inherited note, from 5 and 7 and no released("Riverside", "right of way")
9. split("Riverside", "Wharf"): given
10. became("Riverside", "Wharf"): by a split, from 9
11. bears("Wharf", "right of way"): inherited note, from 8 and 10 and no released("Wharf", "right of way")
12. parcel("Wharf"): given
13. present("Wharf"): never replaced, from 12 and no replaced("Wharf")
14. in_force("Wharf", "right of way"): note in force, from 11 and 13

Refused: the rule "own note" depends on its own negation, through released, in_force, bears
