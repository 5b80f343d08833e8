// Gives conflicting items different colours, using as few as it can.

pub module
