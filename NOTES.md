# Notes

## Open questions about the spec
None.

## Rules that must always hold
1. An answer gives each item a colour that I allowed it, and never the same colour to two items that conflict. Only a fit may leave an item out instead, and never an essential one. A fit keeps to the limit, and the reported count and cost are true.
2. I'm told "minimal" only if no colouring uses fewer colours, "cheapest" only if no fit costs less, and "impossible" only if there's no answer. Running out of steps is reported as something else.
3. A bigger budget never gives me more colours or a higher cost, and never loses an answer, a mark of minimal or cheapest, or an "impossible".
4. Solving takes at most my budget in steps, and fitting at most twice that. With enough of it, they reach "minimal" or "cheapest", or else "impossible".
5. The same calls in the same order always give me the same answer.
6. Solving or fitting a problem never panics or runs forever, unless the budget or limit is negative or an item has over a billion conflicts.
7. At any budget, nothing is left out needlessly: no left-out item could be given a colour, within the rules and the limit, while the others keep theirs. If solving with the same budget colours everything within the limit, nothing is left out at all.
8. With a limit of n, and no restriction that names a colour outside 0 to n - 1, every colour in a fit is from 0 to n - 1, whatever is preferred.
9. No coloured item is denied its preferred colour when it's allowed that colour, the answer uses that colour, and none of the items that it conflicts with has it.
10. If my preferences are a whole valid colouring, I never get more colours from solving, nor an item left out of a fit whose limit is enough for them. Solving gives exactly that colouring unless it uses fewer colours, and fitting does if they're all from 0 to one below the limit, or there's no limit.

## Other rules
For any problem:
- An answer lists its coloured items, and a fit its left-out ones, in the order that they were added.
- Repeating an item, a conflict or a colour in a list changes nothing.
- An item that's restricted to an empty list, or fixed to two different colours, has no colours. That makes solving impossible. A fit leaves the item out, or if it's essential, is impossible at any budget.
- Setting a cost again replaces it. A preference can be any Int. Neither a preference nor an essential mark can be taken back, and fixing or restricting an item doesn't make it essential.
- If a call has both an unknown item and a cost out of range, the refusal names the unknown item. Read back, an unknown item has no cost or preference, and isn't essential.
- A problem may have up to 4,294,967,295 items. Adding another panics.

For solving:
- Costs and essential marks are ignored.
- Restricted items are coloured first, starting with the one that has the fewest colours left. The others follow in DSATUR's order. A tie goes to the item with the most uncoloured neighbours, and then to the one that was added first.
- A restricted item tries its colours that are in use before its unused ones. Of either kind, the one that most items allow is tried first, and then the lowest.
- An unrestricted item shares a colour that's already in use if it can, and tries them in the order that they came into use. New colours for such items are the lowest from 0 up that nothing else in the colouring has.
- Going back from a dead end costs no steps, so even a budget of 0 can finish the search.
- A colouring that meets `lower_bound` is marked minimal. A finished search doesn't raise that bound, so a minimal colouring may have more colours than that.
- The clique that's checked for a shortage is the largest that's found. Its items are taken from the shortest list of colours to the longest, and if those so far ever outnumber their colours, the problem is impossible with no search.
- A problem with no items has a minimal colouring of 0 colours.

For fitting:
- The limit may be 0. A fit's `colour_count` needn't be the fewest possible, and one that leaves nothing out is marked cheapest.
- A step gives one item a colour, leaves one out, or turns back from a dead end. Colouring many items afresh takes a step for each, and so each new fit takes one for every item of its block. The quick pass is free, and so are filling in the other items when the essential ones are first placed, splitting the problem into blocks, and putting their fits together.
- The quick pass's time and memory don't grow with the limit. With any budget above 0, splitting into blocks can take up to about as long again.
- Of fits that cost the same, the first one found is kept. A fit needn't follow solving's orders.
- Separate blocks share the budget, and take a step each in turn. Those whose essential items aren't placed yet go first. What a block finds can take up to a step for each item of the whole problem to reach the answer.

For preferences:
- An item has no preference at first. One that it isn't allowed is accepted and reads back, but is never granted.
- Nothing is promised beyond rules 9 and 10, even if just one preference is missing or clashes. A preferred colour that nobody has needn't come into use, no item has to give way to another's wish, and a bigger budget may grant fewer.
- Where rule 8 forbids some colours of a preferred colouring, each of those becomes the lowest unused colour, and the others stay.
- A preferred colouring doesn't narrow solving's search, which may spend steps on colourings that are no better. It only ends the search early if it meets the lower bound.
- Otherwise, wishes are granted after the items have been coloured, so the orders above say where an item starts, and it may then move to its preferred colour. Of two conflicting items that prefer one colour, either may get it.
- Granting wishes never adds to a colouring's count or to a fit's cost. It can lower either, by freeing a colour or making room for a left-out item. Where several left-out items could have that room, the dearest needn't get it.
- A search grants wishes afresh in each better answer that it finds, which takes time in proportion to the problem, but no steps.
