# Notes

## Open questions about the spec
- **What is "the number of colours"?** It's taken as the number of different colours, and not the highest one. Two items that are fixed to 3 and 900 use two.
- **Is there a palette for the whole problem?** No. An item with no restriction may take any colour, even one that's in nobody's list. A caller with only 16 registers gives every item that list.
- **What if an item is restricted twice?** Both restrictions hold, so only the colours that they share are left. Fixing an item to two different colours makes the problem impossible.
- **Can an item conflict with itself?** That's refused as a mistake, and not reported as an impossible problem.
- **Should the search's memory have a limit?** It has none, and at worst it grows with the items times the steps. That happens if one item has thousands of fixed neighbours, and thousands of separate choices each leave it with no colour: 40,000 items took 525 MB and 9 s, with a budget of 80,000. Past some limit the search could forget why its moves failed, but it might then need exponentially more steps.

## Rules that must always hold
1. A colouring gives every item a colour that I allowed it, and never the same colour to two items that conflict.
2. If I'm told that a colouring is minimal, no colouring that honours my restrictions uses fewer colours.
3. I'm told that there's no colouring only if there is none. Running out of steps is reported as something else.
4. A bigger budget never gives me a worse answer.
5. The search stays within my budget, and with enough of it finds the fewest colours or shows that there's no colouring.
6. The same calls in the same order always give me the same answer.
7. Solving a problem never panics or runs forever, unless the budget is negative or an item has over a billion conflicts.

## Other rules
- An unrestricted item shares a colour that's already in use if it can, and tries them in the order that they came into use. New colours for such items are the lowest from 0 up that nothing else in the colouring has.
- Restricted items are coloured first, starting with the one that has the fewest colours left. The others follow in DSATUR's order. A tie goes to the item with the most uncoloured neighbours, and then to the one that was added first.
- A restricted item tries its colours that are in use before its unused ones. Of either kind, the one that most items allow is tried first, and then the lowest.
- Repeating an item, a conflict or a colour in a list changes nothing.
- An empty list of colours makes the problem impossible. A problem with no items has a minimal colouring of 0 colours.
- Going back from a dead end costs no steps, so even a budget of 0 can finish the search.
- A finished search doesn't raise `lower_bound`, so a minimal colouring may have more colours than that.
- A negative budget is the caller's mistake, and panics.
- A problem may have up to 4,294,967,295 items. Adding another panics.
- An item may have up to a billion conflicts. With more, `solve` panics, since the item's place in DSATUR's order might not fit in an Int.
