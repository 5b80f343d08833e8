# Reviews
The bugs below are fixed, and the owner has settled the questions. README.md says what holds today.

## 2027-01-06, a second review, of commit 9694fd3
One new bug was found, which is about time. The first review's bug is still open, and reaches further than that review saw.

### Bug, known already: a fit's colour can be past the limit with no restrictions at all
```stet
var problem = Problem<Int>([0, 1, 2, 3, 4, 5, 6, 7])
for (x, y) in [(0, 1), (0, 3), (1, 4), (1, 5), (2, 5), (2, 6), (2, 7), (3, 5), (4, 6), (4, 7), (6, 7)] {
  problem.add_conflict(x, y)
}

for (item, colour) in [(0, 3), (1, 2), (4, 0), (5, 3)] { problem.prefer(item, colour) }
outcome = problem.fit(budget: 1000, limit: 3)
```
**The right answer** has only the colours 0, 1 and 2, as in 1, 0, 1, 0, 1, 2, 0, 2. NOTES.md and README.md make an exception for a restriction outside that range, but a preference isn't a restriction.

**The program gave** **3**, 2, 0, 0, 0, **3**, 2, **3**, marked cheapest, and the same with budgets of 0 and the largest Int. A school that has cut four sittings to three, and prefers last year's, would get exams in the sitting that's gone.

It showed in 6 of 200,000 unrestricted problems of 8 to 14 items, each with a hidden colouring of 3 colours and random preferences from 0 to 3. Without restrictions, it wasn't seen when every preference was below the limit. Restricting every item to the range still avoids it.

### Bug: fixing one item in each of a few separate blocks takes fitting from milliseconds to minutes
Put copies of README.md's five-item spilling example in one problem, with no conflicts between the copies. Each keeps its costs, its essential `address`, and its `sum` fixed to 0. Call `fit(budget: Int.max_value(), limit: 3)`. A compiler would have this for a function with several loops.

**The right answer** is a cost of 100 for each copy, marked cheapest, within seconds. One copy alone is shown to cost at least 100 in under a millisecond, and the quick pass already has that total.

**The program took:**

| Copies | As in README.md | Without the calls of `fix` |
|-|-|-|
| 10 | 0.3 s | under 1 ms |
| 12 | 3 s | 1 ms |
| 14 | 29 s | not run |
| 20 | stopped unfinished after 5 minutes | 3 ms |

Each copy triples the time, so 20 would take hours. A plainer case is separate groups of four items that all conflict, with the first of each fixed to 0, and the same call. Ten groups took 37 s, and twelve were stopped after 5 minutes. Without the fixes, a budget of 0 marks them cheapest.

SPEC.md says that exact search can take exponential time, so the owner may accept this. It's counted because the input is small and ordinary, and README.md's only warning at this size is about tangled problems. Unlike the first review's question 3, no fixed colours compete for the limit. A budget of a million returns in about 0.2 s, with the right cost but no mark of cheapest.

### For the owner to decide
The spec, the ticket or the notes allow these.

1. **Should preferences that are already a whole colouring be used as one?** A problem of 200 items and 8,952 conflicts was solved in 20 colours with a budget of 100,000, and each item was made to prefer its colour. Then ten conflicts were dropped, and the rest were added in another order, so the old answer was still valid. In eight such tries, the same budget gave from 16 to 26 colours, and three were worse than the old answer. The one with **26 colours** left only 42 items where they had been. A school that gives last year's timetable may get a longer one, with most exams moved.
2. **Should solving notice when part of a clique is short of colours?** Take 14 items that all conflict. Restrict 13 of them to the colours 0 to 11, and the last to 0 to 23. `solve(0)` says at once that it's impossible. Now add 12 items with no conflicts, fixed to 0, 1 and so on up to 11. A million steps give `:not_found`, and the largest budget was stopped after 2 minutes.

### What else was tried
All of it went through an importing program that isn't committed, and found nothing wrong.
- Items that are records, variants, tuples, lists, optionals including none, bytes, and Texts that are empty or differ only in how an accent is written.
- Changing a problem after copying it, four tasks fitting one problem, and 50,001 items inside an importer's own `stet test`.
- 300,000 items and colours that are multiples of 2^12, 2^32 or 2^44, to upset hashing. Each quick pass took under 0.6 s.
- 1,500 problems of 30 to 80 items, solved and fitted with and without preferences, at budgets up to 5,000. Preferences never raised a count or a cost, or lost an answer.
- 240,000 problems of 3 to 6 items, of which one is very dear. The quick pass left it out where the cheapest fit keeps it in only 6, all with essential items.
- Fitting 100 separate rings of five, and 100 overlapping intervals, to the end. Each took under a second. At 300, the rings took 7 s, and the intervals were stopped after 10 s.

## 2027-01-06, of commit 59b2573
One bug was found.

### Bug: with preferences, a fit can give a colour that's past the limit
```stet
var problem = Problem<Text>(["a", "b", "c", "d", "e"])
for (x, y) in [("a", "b"), ("a", "c"), ("a", "d"), ("b", "d"), ("b", "e"), ("d", "e")] {
  problem.add_conflict(x, y)
}

problem.restrict("c", [0, 1])
problem.restrict("e", [0, 1])
problem.prefer("b", 0)
problem.prefer("e", 1)
outcome = problem.fit(limit: 3)
```
**The right answer** has only the colours 0, 1 and 2, as in a 1, b 0, c 0, d 2, e 1. NOTES.md says: "With a limit of n, and no restriction that names a colour outside 0 to n - 1, every colour given is from 0 to n - 1." README.md promises the same. Nothing here names a colour but 0 or 1.

**The program gave** a 1, b 0, c 0, **d 3**, e 1, at a cost of 0 and marked cheapest. It did so with budgets of 0, 100,000 and the largest Int. A compiler with three registers would be told to use r3, with no warning.

It's rare: 9 of 400,000 random problems of 3 to 12 items with restrictions and preferences showed it, at limits of 3 and 4. It wasn't seen without preferences, or without restrictions. Restricting every item to colours below the limit avoids it.

### For the owner to decide
The spec or the notes allow these, so they aren't counted as bugs, but each could hurt a user.

1. **Should the search's memory have a limit?** NOTES.md's example is 525 MB for 40,000 items. A problem of the same size took **5 GB** and 22 s in `solve(160_000)`, and doubling the size quadruples both. Its items, in the order added, are:
   - a hub, restricted to the colours from -2 to 20,000
   - 20,000 neighbours of the hub, fixed to 1, 2, and so on up to 20,000
   - 20,000 more neighbours of the hub, restricted to 0 and 1
   - two more, which conflict with each other too, and are restricted to -1 and -2
   - a lone item fixed to 0, three unrestricted items that conflict with all of the second 20,000, and another lone item fixed to 0
2. **Should a budget bound the time more closely?** A step can take time in proportion to the items, as README.md says. Restrict item 0 to the colours from 1 to 24,999, and let each item i from 1 to 24,999 conflict with it and be restricted to i and 25,000 + i. `solve(0)` took 0.04 s, and `solve(25_000)` took 7 s to give the same count.
3. **Should fitting see through ties between fixed colours?** Take 30 items with no conflicts, each fixed to its own colour, and a limit of 15. Plainly 15 have to be left out, but a run with the largest budget was stopped unfinished after 30 s. With 20 items and a limit of 10, the quick pass had the least cost, and marking it cheapest took 1 s.

### What else was tried
All of it went through a caller that isn't committed.
- 30,000 random problems of up to 8 items were solved and fitted at seven budgets, and compared with a separate exact model. They had preferences, essential items, empty lists, repeated colours, the least and greatest Ints as colours, tied costs, costs of a billion, and limits from 0 to the largest Int. Every answer was right, and the same in a second run.
- 6,000 problems of 8 to 25 items were run with and without their preferences, at budgets up to 500. Preferences never raised a count or a cost, or lost an answer.
- 21 shapes were timed at 25,000 and 100,000 items, including hubs, long lists, a colour for each item, intervals and many essential items. The quick passes took at most 1.3 s. One shape, like that of question 2, has no time at 100,000, since its run was stopped after 100 s. Dense problems of 2,000 items took under 1 s.
- NOTES.md says that the dearest left-out item needn't get the room that a wish makes. A search of 60,000 small problems found no case where a cheaper one got it.
- Each thing that README.md calls proved was read against its claims. They limit how many colours a fit has, but not which, and so they permit the bug above. `prefer` is proved for Int items only, though README.md implied Texts too.
