# Notes

## Open questions about the spec
None.

## Rules that must always hold
1. A colouring gives every item a colour that I allowed it, and never the same colour to two items that conflict.
2. If I'm told that a colouring is minimal, no colouring that honours my restrictions uses fewer colours.
3. I'm told that there's no colouring only if there is none. Running out of steps is reported as something else.
4. A bigger budget never gives me a worse answer.
5. The search stays within my budget, and with enough of it finds the fewest colours or shows that there's no colouring.
6. The same calls in the same order always give me the same answer.
7. Solving or fitting a problem never panics or runs forever, unless the budget or limit is negative or an item has over a billion conflicts.
8. In any fit, each item is either coloured or left out, and no essential item is left out. The colours honour every restriction, conflict and the limit, and the reported count and cost are true.
9. At any budget, nothing is left out needlessly: no left-out item could be given a colour, within the rules and the limit, while the others keep theirs.
10. I'm told "cheapest" only if no fit costs less, and "impossible" only if there's no fit.
11. A bigger budget never gives me a higher cost, and never loses a fit, a mark of cheapest or an impossible.
12. Fitting takes at most twice my budget in steps, and with enough of it reaches a fit marked cheapest, or impossible. If solving with the same budget colours everything within the limit, fitting leaves nothing out.
13. In any colouring or fit, no coloured item is denied its preferred colour when it's allowed that colour, the answer uses that colour, and none of the items that it conflicts with has it.
14. With a limit of n, and no restriction that names a colour outside 0 to n - 1, every colour in a fit is from 0 to n - 1, whatever is preferred.
15. If my preferences are a whole valid colouring, I never get more colours from solving, nor an item left out of a fit whose limit is enough for them. Solving gives exactly that colouring unless it uses fewer colours, and fitting does if they're all from 0 to one below the limit.

## Other rules
- The number of colours is the number of different ones, and not the highest. Two items that are fixed to 3 and 900 use two.
- There's no palette for the whole problem. An item with no restriction may take any colour, even one that's in nobody's list.
- If an item is restricted twice, only the colours that both restrictions allow are left. Fixing an item to two different colours leaves it none.
- An item's conflict with itself is refused as a mistake, and not reported as an impossible problem.
- An unrestricted item shares a colour that's already in use if it can, and tries them in the order that they came into use. New colours for such items are the lowest from 0 up that nothing else in the colouring has.
- Restricted items are coloured first, starting with the one that has the fewest colours left. The others follow in DSATUR's order. A tie goes to the item with the most uncoloured neighbours, and then to the one that was added first.
- A restricted item tries its colours that are in use before its unused ones. Of either kind, the one that most items allow is tried first, and then the lowest.
- Repeating an item, a conflict or a colour in a list changes nothing.
- An empty list of colours makes the problem impossible to solve. A problem with no items has a minimal colouring of 0 colours.
- In solving, going back from a dead end costs no steps, so even a budget of 0 can finish the search.
- A finished search doesn't raise `lower_bound`, so a minimal colouring may have more colours than that.
- A negative budget is the caller's mistake, and panics.
- A problem may have up to 4,294,967,295 items. Adding another panics.
- An item may have up to a billion conflicts. With more, `solve` and `fit` panic, since the item's place in DSATUR's order might not fit in an Int.

For fitting:
- An item's cost of being left out is from 1 to 1,000,000,000, and 1 until it's set. Setting it again replaces it. Solving ignores costs and essential marks.
- Fixing or restricting an item doesn't make it essential, and an essential mark can't be taken back.
- An unknown item or a cost out of range is refused, and changes nothing. If both are wrong, the refusal names the unknown item. Read back, an unknown item has no cost and isn't essential.
- The limit counts different colours, and may be 0. A negative one is the caller's mistake, and panics.
- The aim is the least total cost, and not the fewest colours. Of fits that cost the same, the first one found is kept. The orders above are solving's, and a fit needn't follow them.
- A fit that leaves nothing out is marked cheapest. "Not found" never happens without essential items.
- An item with no allowed colours is left out. If it's essential, the answer is impossible at any budget.
- Separate blocks share the budget, and take a step each in turn. Those whose essential items aren't placed yet go first. What a block finds can take up to a step for each item of the whole problem to reach the answer.
- A budget of 0 is a quick pass that prefers to leave cheap items out. Its time and memory don't grow with the limit.

For preferences:
- An item has no preferred colour until one is set, and setting it again replaces it. It can be any Int, and can't be taken back.
- An unknown item is refused, and changes nothing. Read back, it has no preference.
- A preference doesn't change what an item is allowed. One that it isn't allowed is accepted and reads back, but is never granted.
- Nothing is promised beyond rules 13 and 15. A preferred colour that nobody has needn't come into use, no item has to give way to another's wish, and the number of wishes granted needn't be the greatest.
- With no limit, a fit keeps a preferred colouring whatever its colours are, even negative ones. Where rule 14 forbids some of them, each of those becomes the lowest unused colour, and the others stay.
- A preferred colouring doesn't narrow solving's search, which may spend steps on colourings that are no better. It only ends the search early if it meets the lower bound.
- Otherwise, wishes are granted after the items have been coloured, so the orders above say where an item starts, and it may then move to its preferred colour. Of two conflicting items that prefer one colour, either may get it.
- Granting wishes never adds to a colouring's count or to a fit's cost. It can lower either, by freeing a colour or making room for a left-out item. Where several left-out items could have that room, the dearest needn't get it.
- "Worse" in rule 4 isn't about wishes, and a bigger budget may grant fewer.
