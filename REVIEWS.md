# Reviews

## 2027-01-06, of commit 59b2573
One bug was found.

### Bug: with preferences, a fit can give a colour that's past the limit
```stet
var problem = Problem<Text>(["a", "b", "c", "d", "e"])
for (x, y) in [("a", "b"), ("a", "c"), ("a", "d"), ("b", "d"), ("b", "e"), ("d", "e")] {
  problem.add_conflict(x, y)
}

problem.restrict("c", [0, 1])
problem.restrict("e", [0, 1])
problem.prefer("b", 0)
problem.prefer("e", 1)
outcome = problem.fit(limit: 3)
```
**The right answer** has only the colours 0, 1 and 2, as in a 1, b 0, c 0, d 2, e 1. NOTES.md says: "With a limit of n, and no restriction that names a colour outside 0 to n - 1, every colour given is from 0 to n - 1." README.md promises the same. Nothing here names a colour but 0 or 1.

**The program gave** a 1, b 0, c 0, **d 3**, e 1, at a cost of 0 and marked cheapest. It did so with budgets of 0, 100,000 and the largest Int. A compiler with three registers would be told to use r3, with no warning.

It's rare: 9 of 400,000 random problems of 3 to 12 items with restrictions and preferences showed it, at limits of 3 and 4. It wasn't seen without preferences, or without restrictions. Restricting every item to colours below the limit avoids it.

### For the owner to decide
The spec or the notes allow these, so they aren't counted as bugs, but each could hurt a user.

1. **Should the search's memory have a limit?** NOTES.md's example is 525 MB for 40,000 items. A problem of the same size took **5 GB** and 22 s in `solve(160_000)`, and doubling the size quadruples both. Its items, in the order added, are:
   - a hub, restricted to the colours from -2 to 20,000
   - 20,000 neighbours of the hub, fixed to 1, 2, and so on up to 20,000
   - 20,000 more neighbours of the hub, restricted to 0 and 1
   - two more, which conflict with each other too, and are restricted to -1 and -2
   - a lone item fixed to 0, three unrestricted items that conflict with all of the second 20,000, and another lone item fixed to 0
2. **Should a budget bound the time more closely?** A step can take time in proportion to the items, as README.md says. Restrict item 0 to the colours from 1 to 24,999, and let each item i from 1 to 24,999 conflict with it and be restricted to i and 25,000 + i. `solve(0)` took 0.04 s, and `solve(25_000)` took 7 s to give the same count.
3. **Should fitting see through ties between fixed colours?** Take 30 items with no conflicts, each fixed to its own colour, and a limit of 15. Plainly 15 have to be left out, but a run with the largest budget was stopped unfinished after 30 s. With 20 items and a limit of 10, the quick pass had the least cost, and marking it cheapest took 1 s.

### What else was tried
All of it went through a caller that isn't committed.
- 30,000 random problems of up to 8 items were solved and fitted at seven budgets, and compared with a separate exact model. They had preferences, essential items, empty lists, repeated colours, the least and greatest Ints as colours, tied costs, costs of a billion, and limits from 0 to the largest Int. Every answer was right, and the same in a second run.
- 6,000 problems of 8 to 25 items were run with and without their preferences, at budgets up to 500. Preferences never raised a count or a cost, or lost an answer.
- 21 shapes were timed at 25,000 and 100,000 items, including hubs, long lists, a colour for each item, intervals and many essential items. The quick passes took at most 1.3 s. One shape, like that of question 2, has no time at 100,000, since its run was stopped after 100 s. Dense problems of 2,000 items took under 1 s.
- NOTES.md says that the dearest left-out item needn't get the room that a wish makes. A search of 60,000 small problems found no case where a cheaper one got it.
- Each thing that README.md calls proved was read against its claims. They limit how many colours a fit has, but not which, and so they permit the bug above. `prefer` is proved for Int items only, though README.md implied Texts too.
