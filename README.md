# colouring
Gives conflicting items different colours, using as few as it can. SPEC.md describes it.
