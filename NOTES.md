# Notes

## Open questions about the spec
- **What is "the number of colours"?** It's taken as the number of different colours, and not the highest one. Two items that are fixed to 3 and 900 use two.
- **Is there a palette for the whole problem?** No. An item with no restriction may take any colour, even one that's in nobody's list. A caller with only 16 registers gives every item that list.
- **What if an item is restricted twice?** Both restrictions hold, so only the colours that they share are left. Fixing an item to two different colours makes the problem impossible.
- **Can an item conflict with itself?** That's refused as a mistake, and not reported as an impossible problem.

## Rules that must always hold
1. A colouring gives every item a colour that I allowed it, and never the same colour to two items that conflict.
2. If I'm told that a colouring is minimal, no colouring that honours my restrictions uses fewer colours.
3. I'm told that there's no colouring only if there is none. Running out of steps is reported as something else.
4. A bigger budget never gives me a worse answer.
5. The search stays within my budget, and with enough of it finds the fewest colours or shows that there's no colouring.
6. The same calls in the same order always give me the same answer.
