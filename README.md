# colouring
A Stet package that gives conflicting items different colours, using as few as it can, as when a compiler assigns registers or a school timetables exams. DSATUR gives a quick answer, and an exact search can improve it within a budget of steps. When the colours run short, [fitting](#fitting) finds the cheapest items to leave out. An item can also [prefer a colour](#preferences).

Add it with `stet add DIR local/colouring`, where DIR is this folder.

```stet
import local/colouring { Problem }

fn main() {
  var problem = Problem<Text>(["art", "maths", "physics"])
  problem.add_conflict("maths", "physics")
  problem.add_conflict("art", "physics")
  problem.fix("maths", 0)
  problem.restrict("art", [1, 3])

  match problem.solve(budget: 100_000) {
    :coloured(found) => {
      for exam, colour in found.colours { Console.print("{exam}: {colour}") }
      Console.print("{found.colour_count} colours, minimal: {found.is_minimal}")
    }
    :not_found => Console.print("none found, but a bigger budget might find one")
    :impossible => Console.print("there is no colouring")
  }
}
```
```text
art: 1
maths: 0
physics: 2
3 colours, minimal: true
```
demo/main.stet is a longer example.

## The calls
An item is any value that could be a Map's key, and a colour is any Int.

| Call | What it does |
|-|-|
| `Problem<Item>(items)`, `add_item(item)` | Adds items. Each may have any colour until it's restricted. |
| `add_conflict(a, b)` | Says that two items need different colours. |
| `fix(item, colour)`, `restrict(item, colours)` | Limits an item's colours. Its earlier limits still hold. |
| `prefer(item, colour)` | Says which colour an item would like, in place of any earlier wish. It has none at first. |
| `set_cost(item, cost)` | Sets what it costs to leave an item out of a fit, from 1 to 1,000,000,000. It's 1 at first. |
| `mark_essential(item)` | Says that a fit may never leave an item out. |
| `has_item`, `has_conflict`, `allows`, `preference_of`, `cost_of`, `is_essential` | Read the problem back. |
| `solve(budget = 0)` | Makes the quick pass, and then searches for at most `budget` steps. |
| `fit(budget = 0, limit = none)` | Colours what it can with at most `limit` different colours, leaving out the least cost that it finds. |

Naming an unknown item, making an item conflict with itself, or giving a cost out of range fails with a `Refusal` and changes nothing. To keep to a fixed set of colours, such as 16 registers, restrict every item to it.

`solve` ignores costs and essential marks. It returns one of these:
- `:coloured(found)`. `found.colours` maps each item to its colour, and `colour_count` is how many different ones that is. `lower_bound` is a number that no colouring can beat, from cliques and restrictions. `is_minimal` is true if the colouring meets that bound or the search finished.
- `:not_found`: the budget ran out first, and a colouring may exist. This only happens when items are restricted.
- `:impossible`: there is no colouring.

One kind of shortage is spotted with no search. `solve` takes a clique of restricted items, which all conflict with each other, and goes through it from the shortest list of colours to the longest. If the items so far ever outnumber their colours, the problem is impossible. It tries just one clique for each set of items that shared colours link, the largest that it finds. So a shortage in another clique, or one that doesn't show in that order, is left to the search, and can take exponential time.

## Fitting
Here a loop has more live values than the machine has registers, so some have to be spilled:

```stet
import local/colouring { Problem }

fn main() {
  var problem = Problem<Text>(["sum", "index", "count", "scale", "address"])
  for live in [["sum", "index", "count", "scale"], ["sum", "index", "count", "address"]] {
    for at, value in live {
      for earlier in live[..at] { problem.add_conflict(earlier, value) }
    }
  }

  // A value costs more to spill the more often it's used, and the address can't be spilled at all.
  for (value, cost) in [("sum", 200), ("index", 300), ("count", 100), ("scale", 60)] {
    problem.set_cost(value, cost)
  }

  problem.mark_essential("address")
  problem.fix("sum", 0)

  match problem.fit(budget: 100_000, limit: 3) {
    :fitted(found) => {
      for value, register in found.colours { Console.print("{value}: r{register}") }
      for value in found.left_out { Console.print("{value}: spilled") }
      Console.print("cost: {found.cost}, cheapest: {found.is_cheapest}")
    }
    :not_found => Console.print("none found, but a bigger budget might find one")
    :impossible => Console.print("the essential values need more registers")
  }
}
```
```text
sum: r0
index: r1
scale: r2
address: r2
count: spilled
cost: 100, cheapest: true
```

`fit` returns one of these:
- `:fitted(found)`. `found.colours` has the kept items' colours and `left_out` has the other items, each in the order that they were added. `colour_count` is how many different colours that is, and needn't be the fewest. `cost` is the total left out, and `is_cheapest` is true if it's been shown that no fit costs less. At any budget, no left-out item could be given a colour while the others keep theirs.
- `:not_found`: the budget ran out before all the essential items were placed.
- `:impossible`: the essential items can't all be coloured within the limit, even with everything else left out.

The limit counts different colours, and may be 0. With a limit of 16, every colour is from 0 to 15, whatever is preferred, unless a restriction names one outside that range. A negative limit or budget panics.

**A step of fitting** gives one item a colour, leaves one out, or turns back from a dead end. Where the search colours many items afresh at once, that takes a step for each. The quick pass is free, and so is filling in the other items when the essential ones are first placed. So is splitting the problem into blocks, and putting their fits together. `fit` takes up to `budget` steps to look for a cheaper fit, and up to as many again of `solve`'s search. So it leaves nothing out whenever `solve(budget)` keeps to the limit.

**Separate blocks** are sets of items with no conflicts between one set and another, such as a function's loops. They're searched one by one, so their times add up and don't multiply. That needs every restriction to allow only colours from 0 to one below the limit, or else no limit, or one with a colour for every item. Otherwise the blocks compete for the limit, and are searched together.

## Preferences
Fixing an item can cost a colour, or make the problem impossible. A preference is only a wish. Here three exams would like last year's sittings:

```stet
import local/colouring { Problem }

fn main() {
  var problem = Problem<Text>(["maths", "physics", "art", "music", "latin"])
  problem.fix("maths", 0)
  problem.add_conflict("maths", "physics")
  problem.add_conflict("maths", "music")
  problem.prefer("art", 1)
  problem.prefer("music", 0)  // Maths is in the way.
  problem.prefer("latin", 7)  // No exam has this sitting.

  :coloured(found) = problem.solve() else panic("there's no timetable")
  for exam, sitting in found.colours { Console.print("{exam}: {sitting}") }
}
```
```text
maths: 0
physics: 1
art: 1
music: 1
latin: 0
```

`solve` and `fit` both heed preferences, at any budget. A coloured item has its preferred colour whenever it's allowed that colour, some item in the answer has it, and no item that it conflicts with has it.

If every item has a preference, and together they make a valid colouring, as last year's timetable might, then at any budget:
- `solve` gives exactly that colouring, unless it finds one with fewer colours.
- `fit` leaves nothing out if that colouring has no more colours than the limit. It gives exactly that colouring if they're all from 0 to one below the limit, or there's no limit.

Nothing more is promised, even if just one preference is missing or clashes:
- A preferred colour that nobody has needn't come into use.
- No item has to give way to another's wish, so two conflicting items may each keep the colour that the other prefers.
- The number of wishes granted needn't be the greatest, and a bigger budget may grant fewer. It's spent on fewer colours or a lower cost.

A preference doesn't change what an item is allowed. Preferring a colour that it isn't allowed is accepted, and is never granted. `preference_of(item)` is none if the item has no preference, or is unknown.

## Speed
A step gives one item a colour, and the quick pass is free. Exact search can take exponential time, so choose a budget by how long you can wait. These are random problems from bench/main.stet, on one core:

| Problem | Budget | Time |
|-|-|-|
| A million items, five million conflicts | 0 | 3 s |
| 5,000 items, six million conflicts | 0 | 0.7 s |
| 200,000 values in two banks of 16 registers | 0 | 0.3 s, and minimal |
| 60 items, half of all pairs conflicting | no limit | 1 s, and minimal |
| 250 items, half of all pairs conflicting | 1,000,000 | 3 s |

The quick pass takes time and memory roughly in proportion to the problem. The search has [limits](#limits).

Fitting's quick pass is roughly in proportion to the problem too, however large the limit, and takes about twice as long as solving's. These have costs from 1 to 100, and were timed on a somewhat slower machine:

| Problem | Limit | Budget | Time |
|-|-|-|-|
| A million items, five million conflicts | 3 | 0 | 8 s |
| 200,000 values in two banks of 16 registers | 16 | 0 | 0.9 s |
| 30 items, half of all pairs conflicting | 4 | no limit | 0.04 s, and cheapest |
| 250 items, half of all pairs conflicting | 16 | 1,000,000 | 5 s |

A tangled problem of 40 items can need over ten million steps to be marked cheapest. Each new fit takes a step for every item of its block, so with a block of thousands, expect little more than the quick pass's answer. Small blocks are quick: 40,000 copies of the spilling example are marked cheapest in 2 s. With any budget above 0, splitting a problem into blocks can take up to about as long again as the quick pass.

With preferences, both quick passes are still roughly in proportion to the problem. Giving each of the million items above a preference added up to about 40% to their time. They also keep a copy of the conflicts and restrictions. A search grants wishes afresh in each better answer that it finds, which takes time in proportion to the problem, but no steps.

## Limits
A budget counts steps, and not memory or time. These hold for `solve`, and for `fit`, which uses its search:
- **The search's memory has no limit.** It remembers why its moves failed, so at worst it grows with the items times the steps. That's rare, but these 40,008 items took **5 GB** and 22 s in `solve(160_000)`, and doubling the size quadruples both:
  - a hub, restricted to the colours from -2 to 20,000
  - 20,000 neighbours of the hub, fixed to 1, 2, and so on up to 20,000
  - 20,000 more neighbours of the hub, restricted to 0 and 1
  - two more, which conflict with each other too, and are restricted to -1 and -2
  - a lone item fixed to 0, three unrestricted items that conflict with all of the second 20,000, and another lone item fixed to 0
- **A step may take time in proportion to the items.** On one problem of 25,000 items, in which a hub is allowed a colour of each of the others, 25,000 steps took 7 s.

And for `fit` alone:
- **Choosing among more fixed colours than the limit may take exponential time.** With 20 items that are each fixed to their own colour, and a limit of 10, marking the fit cheapest took 1 s. With 30 and a limit of 15, it hadn't finished after 30 s.

## What's proved and tested
Everything that's proved holds with or without preferences.

**Proved of building a problem:**
- Each call records just what it's given, and a refused one changes nothing. `add_conflict`, `restrict`, `fix`, `prefer`, `set_cost` and `mark_essential` never panic.

**Proved of solving:**
- A colouring covers every item, honours its restrictions, and gives conflicting items different colours. `colour_count` is the number of different colours in it.
- If `is_minimal` is true, no colouring has fewer colours. If the answer is `:impossible`, there is no colouring.
- No colouring has fewer colours than `lower_bound`, and one that has just that many is marked minimal.
- A problem with no restrictions is always coloured, whatever the budget.
- If the preferences are a whole valid colouring, the answer is that colouring or has fewer colours.
- A bigger budget never uses more colours, and never loses a colouring, an `is_minimal` or an `:impossible`.

**Proved of fitting:**
- Each item is either coloured or left out, and is listed in the order added. Every essential item is coloured.
- The colours honour every restriction and conflict, and `colour_count` and `cost` are correct.
- A fit has no more different colours than the limit. They're all from 0 to one below the limit, unless a restriction allows one outside that range.
- No left-out item could be given a colour, within the rules and the limit, while the others keep theirs.
- If `is_cheapest` is true, no fit costs less. A fit that leaves nothing out is marked cheapest.
- If the answer is `:impossible`, there is no fit. With no essential items, `fit` always gives a fit.
- A bigger budget never gives a higher cost, and never loses a fit, an `is_cheapest` or an `:impossible`.
- If `solve` colours everything within the limit, `fit` with the same budget leaves nothing out.
- If the preferences are a whole valid colouring within the limit, nothing is left out. The fit is that colouring, unless one of its colours is outside the limit's range.

**Proved of both:**
- A coloured item has its preferred colour whenever it's allowed that colour, the answer uses it, and no item that it conflicts with has it.
- `solve` and `fit` end, and don't panic, unless one item has more than a billion conflicts or the budget or limit is negative.

**Where the proofs stop:**
- They're for items that are Ints. `stet prove demo/main.stet` also proves `solve` and the calls that add items, conflicts and restrictions for Texts, apart from the rule about bigger budgets. The solver only sees items' numbers, so another type changes just the lookups in colouring.stet.
- They assume that memory doesn't run out, and that Stet's std and graph packages do what they claim.
- `Problem(items)` and `add_item` are only proved for when they return. NOTES.md gives the most items that they take.

**Only tested:**
- That a big enough budget always reaches `is_minimal` or `:impossible`. The answers are compared with two exact models, on every problem of three items and three colours, and on random ones of up to 18 items and 24 named colours. Some smaller ones are set beside 62 fixed items. The search is also tried on graphs with published answers, and on problems with a hidden colouring.
- That the quick pass is DSATUR, in the order and with the ties that NOTES.md gives. Each item's colour is compared with a plain version's.
- That the search keeps to its budget, that the same calls give the same answer, how good the bound is, and which shortages are spotted with no search.
- That a big enough budget always reaches `is_cheapest` or `:impossible`. Fits are compared with a model that tries every set of items, on random problems of up to 11 items and 12 named colours.
- That separate blocks reach their least cost promptly. Random problems of 30 small blocks are compared with the sum of the model's answers, under a time limit.
- That fitting's quick pass prefers to leave cheap items out, and that the same calls give the same fit. That `fit` keeps to its budget is tried on just two small problems.
- The time and memory of fitting's quick pass, on chains of random patterns. test/large_fit.stet checks its answers on 200,000 items.
- That with preferences, enough budget still reaches the models' answers, on up to 10 items for solving and 9 for fitting.
- That with preferences, the quick passes are repeatable, and give no more colours or cost than without them. Their time and fitting's memory stay in proportion to the problem, but solving's memory isn't tested with preferences. test/large_preferences.stet checks their answers on 200,000 items.
- Solving's time and memory. The quick pass's time and a short search's memory are held to limits in proportion to the problem, on long chains of random patterns.

To follow the proof of the search, read solver/moves.stet for the moves that it has to try, solver/dead_ends.stet for why it may skip the rest, and solver/proofs/search.stet for what holds between its steps. For fitting, read solver/terms.stet for what a fit is, solver/greedy.stet for the quick pass, solver/dolls.stet for the search, and solver/block_search.stet for how blocks add up. `stet doc solver/search.stet --code` prints a file without its proofs.
