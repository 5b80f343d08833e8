# colouring
This Stet package gives conflicting items different colours, using as few as it can. A compiler would assign registers this way, and a school would timetable exams. A quick pass (DSATUR) gives a first answer, and an exact search can improve it within a budget of steps. When the colours run short, [fitting](#fitting) finds the cheapest items to leave out.

## Getting started
In your project, run `stet add DIR local/colouring`, where DIR is this folder. Put this in src/main.stet, and run it with `stet run src/main.stet`:

```stet
import local/colouring { Problem }

fn main() {
  var problem = Problem<Text>(["art", "maths", "physics"])
  problem.add_conflict("maths", "physics")
  problem.add_conflict("art", "physics")
  problem.fix("maths", 0)
  problem.restrict("art", [1, 3])

  match problem.solve(budget: 100_000) {
    :coloured(found) => {
      for exam, colour in found.colours { Console.print("{exam}: {colour}") }
      Console.print("{found.colour_count} colours, minimal: {found.is_minimal}")
    }
    :not_found => Console.print("none found, but a bigger budget might find one")
    :impossible => Console.print("there is no colouring")
  }
}
```
```text
art: 1
maths: 0
physics: 2
3 colours, minimal: true
```
demo/main.stet is a longer example.

`solve` returns one of three outcomes:
- `:coloured(found)` has each item's colour in `found.colours`. `colour_count` is how many different colours that is, and `is_minimal` is true if it's been shown that no colouring has fewer. `lower_bound` is a count that no colouring can beat.
- `:not_found` means that the budget ran out, and a colouring may still exist. This only happens when items are restricted.
- `:impossible` means that there is no colouring.

A step of the budget gives one item a colour. The default budget of 0 makes just the quick pass, and a bigger one never gives a worse answer. Exact search can take exponential time, so choose a budget by how long you can wait.

## Describing a problem
An item is any value that could be a Map's key, and a colour is any Int.

| Call | What it does |
|-|-|
| `Problem<Item>(items)`, `add_item(item)` | Adds items. Each may have any colour until it's restricted. |
| `add_conflict(a, b)` | Says that two items need different colours. |
| `fix(item, colour)`, `restrict(item, colours)` | Restricts an item's colours. Its earlier restrictions still hold. |
| `prefer(item, colour)` | Says which colour an item would like, in place of any earlier wish. |
| `set_cost(item, cost)` | Sets what it costs to leave an item out of a fit, from 1 to 1,000,000,000. It's 1 at first. |
| `mark_essential(item)` | Says that a fit may never leave an item out. |
| `has_item`, `has_conflict`, `allows`, `preference_of`, `cost_of`, `is_essential` | Read the problem back. |

Naming an unknown item, making an item conflict with itself, or giving a cost out of range fails with a `Refusal` and changes nothing. To keep to a fixed set of colours, such as 16 registers, restrict every item to it.

## Fitting
`fit(budget, limit)` uses at most `limit` different colours, and leaves out the least total cost that it can find. Here a loop has more live values than the machine has registers, so some have to be spilled:

```stet
import local/colouring { Problem }

fn main() {
  var problem = Problem<Text>(["sum", "index", "count", "scale", "address"])
  for live in [["sum", "index", "count", "scale"], ["sum", "index", "count", "address"]] {
    for at, value in live {
      for earlier in live[..at] { problem.add_conflict(earlier, value) }
    }
  }

  // A value costs more to spill the more often it's used, and the address can't be spilled at all.
  for (value, cost) in [("sum", 200), ("index", 300), ("count", 100), ("scale", 60)] {
    problem.set_cost(value, cost)
  }

  problem.mark_essential("address")
  problem.fix("sum", 0)

  match problem.fit(budget: 100_000, limit: 3) {
    :fitted(found) => {
      for value, register in found.colours { Console.print("{value}: r{register}") }
      for value in found.left_out { Console.print("{value}: spilled") }
      Console.print("cost: {found.cost}, cheapest: {found.is_cheapest}")
    }
    :not_found => Console.print("none found, but a bigger budget might find one")
    :impossible => Console.print("the essential values need more registers")
  }
}
```
```text
sum: r0
index: r1
scale: r2
address: r2
count: spilled
cost: 100, cheapest: true
```

A fit is marked `is_cheapest` if it's been shown that no fit costs less. `:not_found` means that the budget ran out before the essential items were all placed, and `:impossible` that they can't be. With a limit of 16, every colour is from 0 to 15, unless a restriction allows one outside that range. The limit is optional, and `fit` may take up to twice its budget in steps.

## Preferences
Fixing an item can cost a colour, or make the problem impossible, but a preference is only a wish. Here three exams would like last year's sittings:

```stet
import local/colouring { Problem }

fn main() {
  var problem = Problem<Text>(["maths", "physics", "art", "music", "latin"])
  problem.fix("maths", 0)
  problem.add_conflict("maths", "physics")
  problem.add_conflict("maths", "music")
  problem.prefer("art", 1)
  problem.prefer("music", 0)  // Maths is in the way.
  problem.prefer("latin", 7)  // No exam has this sitting.

  :coloured(found) = problem.solve() else panic("there's no timetable")
  for exam, sitting in found.colours { Console.print("{exam}: {sitting}") }
}
```
```text
maths: 0
physics: 1
art: 1
music: 1
latin: 0
```

In both `solve` and `fit`, a coloured item has its preferred colour whenever it's allowed that colour, the answer uses it, and no item that it conflicts with has it.

If every item has a preference, and together they make a valid colouring, `solve` gives that colouring unless it finds one with fewer colours. `fit` leaves nothing out if the limit is enough for it, and changes its colours only if some are outside the limit's range. Otherwise, the number of wishes granted needn't be the greatest.

## Speed and limits
The quick passes take time and memory roughly in proportion to the problem. These are random problems from bench/main.stet, on one core. Fitting was timed on a somewhat slower machine.

| Problem | Call | Time |
|-|-|-|
| A million items, five million conflicts | `solve()` | 3 s |
| The same | `fit(limit: 3)` | 8 s |
| 60 items, half of all pairs conflicting | `solve` until it's minimal | 1 s |
| 250 items, half of all pairs conflicting | `solve(1_000_000)` | 3 s |
| The same | `fit(1_000_000, 16)` | 5 s |

A budget counts steps, and not time or memory, so the search has these limits:
- **Its memory has no limit.** At worst it grows with the items times the steps. That's rare, but one problem of 40,008 items took **5 GB** and 22 s in `solve(160_000)`, and doubling its size quadruples both. solver/blame.stet describes it.
- **A step may take time in proportion to the items.** On one problem of 25,000 items, 25,000 steps took 7 s.
- **Only some shortages of colours are spotted at once.** Among restricted items that shared colours link, `solve` checks just one set that all conflict with each other. Any other shortage can take exponential time to show.
- **Marking a fit cheapest can be slow.** A tangled problem of 40 items can need over ten million steps. With thousands of linked items, expect little more than the quick pass's answer.
- **Choosing among more fixed colours than the limit may take exponential time.** With 20 such colours and a limit of 10 it took 1 s, and with 30 and a limit of 15 it hadn't finished after 30 s.
- **Separate blocks are only quick to fit if they don't compete for the limit.** Blocks are sets of items with no conflicts between one set and another, and 40,000 copies of the spilling example take 2 s. But if a restriction allows a colour outside the limit's range, and the limit is less than the number of items, their times multiply.

`solve` and `fit` panic if the budget or limit is negative, or one item has more than a billion conflicts.

## What's proved and what's tested
These are proved, at every budget:
- Each call that describes a problem records just what it's given, and a refused one changes nothing.
- Every answer honours the conflicts and restrictions, and its count and cost are true. A colouring covers every item. A fit keeps the essential items, the limit and its range, and leaves out no item that could be coloured while the others keep their colours.
- `is_minimal`, `is_cheapest`, `lower_bound` and `:impossible` are never wrong.
- `solve` always gives a colouring if nothing is restricted, and `fit` always gives a fit if nothing is essential.
- A bigger budget never gives more colours or a higher cost, and never loses an answer, its mark or an `:impossible`.
- `fit` leaves nothing out if `solve` keeps to the limit with the same budget.
- Preferences are heeded as described above.
- `solve` and `fit` end, and only panic as described above.

The proofs are for items that are Ints, though the solver only sees items' numbers, whatever their type. They assume that memory doesn't run out, and that Stet's std and graph packages do what they claim. Of the calls that build a problem, only `Problem(items)` and `add_item` may panic, and NOTES.md gives the most items that they take. A program whose own claims rely on the package's can't be proved yet, since two of the solver's lemmas fail when it proves them again.

These are only tested:
- A big enough budget always reaches `is_minimal`, `is_cheapest` or `:impossible`. The answers are compared with slow exact models, on up to 18 items for solving and 11 for fitting.
- The quick pass is DSATUR, and fitting's prefers to leave cheap items out. Preferences make neither one's answer worse.
- The same calls give the same answer, and a search keeps to its budget. The budget is tried on just a few small problems.
- The lower bound is useful, shortages are spotted, and separate blocks are fitted promptly.
- The quick passes' time and memory stay in proportion to the problem, though solving's memory isn't tested with preferences.

To check it all, run `stet prove` and `stet test --scripts` in this folder. NOTES.md has the finer rules, and AGENTS.md says where things are in the code.
