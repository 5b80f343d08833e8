// Numbers the colours that restrictions name, so that the search can index lists by them.

import ./rules { Rules }

pub type Palette {
  // The colours that most items allow come first, since they're the likeliest to be shared. Ties
  // are in increasing order.
  pub readonly colours: List<Int>,
  // Each item's choices as positions in `colours`, in increasing order, or none if it's
  // unrestricted.
  pub readonly choices: List<List<Size>?>,
  // Two colours are *twins* if just the same items allow them. Swapping twins turns any colouring
  // into another, which isn't so of other colours. This has each colour's nearest earlier twin.
  pub readonly earlier_twins: List<Size?>,
}

pub fn Palette.new(rules: Rules) -> Palette {
  var popularity = Map<Int, Int>()
  for choice in rules.choices {
    allowed = choice else continue
    for colour in allowed { popularity.increment(colour) }
  }

  colours = popularity.keys().sorted_by(colour => (-popularity[colour], colour))
  var positions = Map<Int, Size>()
  for position, colour in colours { positions[colour] = position }
  choices = rules.choices.map(choice => {
    choice.map(allowed => allowed.map(colour => positions[colour]).sorted())
  })

  Palette { earlier_twins: find_earlier_twins(colours.size, choices), colours, choices }
}

fn find_earlier_twins(colour_count: Size, choices: [List<Size>?]) -> List<Size?> {
  var allowed_by = List.filled(colour_count, List<Size>())
  for item, choice in choices {
    listed = choice else continue
    for colour in listed { allowed_by[colour].push(item) }
  }

  var latest = Map<List<Size>, Size>(), twins = List<Size?>()
  for colour, items in take allowed_by { twins.push(latest.put(items, colour)) }
  twins
}

// Whether an item is restricted to a list that has the colour at this position.
pub fn Palette.is_listed(self, item: Size, position: Size) -> Bool {
  listed = @choices[item] else return false
  listed.get(listed.partition_point(other => other < position)) == position
}
