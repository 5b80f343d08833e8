# colouring
A Stet package that gives conflicting items different colours, using as few as it can, as when a compiler assigns registers or a school timetables exams. DSATUR gives a quick answer, and an exact search can improve it within a budget of steps.

Add it with `stet add DIR local/colouring`, where DIR is this folder.

```stet
import local/colouring { Problem }

fn main() {
  var problem = Problem<Text>(["art", "maths", "physics"])
  problem.add_conflict("maths", "physics")
  problem.add_conflict("art", "physics")
  problem.fix("maths", 0)
  problem.restrict("art", [1, 3])

  match problem.solve(budget: 100_000) {
    :coloured(found) => {
      for exam, colour in found.colours { Console.print("{exam}: {colour}") }
      Console.print("{found.colour_count} colours, minimal: {found.is_minimal}")
    }
    :not_found => Console.print("none found, but a bigger budget might find one")
    :impossible => Console.print("there is no colouring")
  }
}
```
```text
art: 1
maths: 0
physics: 2
3 colours, minimal: true
```
demo/main.stet is a longer example.

## The calls
An item is any value that could be a Map's key, and a colour is any Int.

| Call | What it does |
|-|-|
| `Problem<Item>(items)`, `add_item(item)` | Adds items. Each may have any colour until it's restricted. |
| `add_conflict(a, b)` | Says that two items need different colours. |
| `fix(item, colour)`, `restrict(item, colours)` | Limits an item's colours. Its earlier limits still hold. |
| `has_item`, `has_conflict`, `allows` | Read the problem back. |
| `solve(budget = 0)` | Makes the quick pass, and then searches for at most `budget` steps. |

Naming an unknown item, or making an item conflict with itself, fails with a `Refusal` and changes nothing. To keep to a fixed set of colours, such as 16 registers, restrict every item to it.

`solve` returns one of these:
- `:coloured(found)`. `found.colours` maps each item to its colour, and `colour_count` is how many different ones that is. `lower_bound` is a number that no colouring can beat, from cliques and restrictions. `is_minimal` is true if the colouring meets that bound or the search finished.
- `:not_found`: the budget ran out first, and a colouring may exist. This only happens when items are restricted.
- `:impossible`: there is no colouring.

## Speed
A step gives one item a colour, and the quick pass is free. Exact search can take exponential time, so choose a budget by how long you can wait. These are random problems from bench/main.stet, on one core:

| Problem | Budget | Time |
|-|-|-|
| A million items, five million conflicts | 0 | 3 s |
| 5,000 items, six million conflicts | 0 | 0.7 s |
| 200,000 values in two banks of 16 registers | 0 | 0.3 s, and minimal |
| 60 items, half of all pairs conflicting | no limit | 1 s, and minimal |
| 250 items, half of all pairs conflicting | 1,000,000 | 3 s |

The quick pass takes time and memory roughly in proportion to the problem. The search remembers why its moves failed, so at worst each step takes time and memory in proportion to the number of items. That much is rare: NOTES.md has an example.

## What's proved and tested
**Proved:**
- Each call that builds a problem records just what it's given, and a refused one changes nothing. `add_conflict`, `restrict` and `fix` never panic.
- A colouring covers every item, honours its restrictions, and gives conflicting items different colours. `colour_count` is the number of different colours in it.
- If `is_minimal` is true, no colouring has fewer colours. If the answer is `:impossible`, there is no colouring. Both hold whether they come from the lower bound or from a finished search.
- No colouring has fewer colours than `lower_bound`, and one that has just that many is marked minimal.
- A problem with no restrictions is always coloured, whatever the budget.
- `solve` ends, and doesn't panic, unless one item has more than a billion conflicts or the budget is negative. It still checks its colouring and its bound as it runs, but those checks are proved never to fail.
- A bigger budget never uses more colours, and never loses a colouring, an `is_minimal` or an `:impossible`.

**Where the proofs stop:**
- They're for items that are Ints, and Texts too apart from the rule about budgets. The solver only sees items' numbers, so another type changes just the lookups in colouring.stet.
- They assume that memory doesn't run out, and that Stet's std and graph packages do what they claim.
- `Problem(items)` and `add_item` are only proved for when they return. NOTES.md gives the most items that they take.

**Only tested:**
- That a big enough budget always reaches `is_minimal` or `:impossible`. The answers are compared with two exact models, on every problem of three items and three colours, and on random ones of up to 18 items and 24 named colours. Some smaller ones are set beside 62 fixed items. The search is also tried on graphs with published answers, and on problems with a hidden colouring.
- That the quick pass is DSATUR, in the order and with the ties that NOTES.md gives. Each item's colour is compared with a plain version's.
- That the search keeps to its budget, that the same calls give the same answer, and how good the bound is.
- Time and memory. The quick pass's time and a short search's memory are held to limits in proportion to the problem, on long chains of random patterns.

To follow the proof of the search, read solver/moves.stet for the moves that it has to try, solver/dead_ends.stet for why it may skip the rest, and solver/proofs/search.stet for what holds between its steps. `stet doc solver/search.stet --code` prints a file without its proofs.
