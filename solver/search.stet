// Looks for a colouring with few colours.

import ./palette { Palette }
import ./partial { Partial }
import ./rules { Rules }

// DSATUR, which gives each item in turn its first move. It returns none if an item has no move.
pub fn quick_pass(rules: Rules) -> List<Int>? {
  var partial = Partial(rules.neighbours(), Palette(rules))
  while partial.next_item() is some(item) { partial.make(try partial.first_move(item)) }
  partial.colours()
}
