// Numbers the colours that restrictions name, so that the search can index lists by them.

import ./rules { Rules }

pub type Palette {
  // The colours that most items allow come first, since they're the likeliest to be shared. Ties
  // are in increasing order.
  pub readonly colours: List<Int>,
  // Each item's choices as positions in `colours`, in increasing order, or none if it's
  // unrestricted.
  pub readonly choices: List<List<Size>?>,
}

pub fn Palette.new(rules: Rules) -> Palette {
  var popularity = Map<Int, Int>()
  for choice in rules.choices {
    allowed = choice else continue
    for colour in allowed { popularity.increment(colour) }
  }

  colours = popularity.keys().sorted_by(colour => (-popularity[colour], colour))
  var positions = Map<Int, Size>()
  for position, colour in colours { positions[colour] = position }
  choices = rules.choices.map(choice => {
    choice.map(allowed => allowed.map(colour => positions[colour]).sorted())
  })

  Palette { colours, choices }
}

// Whether an item is restricted to a list that has the colour at this position.
pub fn Palette.is_listed(self, item: Size, position: Size) -> Bool {
  listed = @choices[item] else return false
  listed.get(listed.partition_point(other => other < position)) == position
}
