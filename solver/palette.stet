// Numbers the colours that restrictions name, so that the search can index lists by them.

import ./rules { Rules }

pub type Palette {
  // The colours that most items allow come first, since they're the likeliest to be shared. Ties
  // are in increasing order.
  pub readonly colours: List<Int>,
  // Each item's choices as positions in `colours`, in increasing order, or none if it's
  // unrestricted.
  pub readonly choices: List<List<Size>?>,
  // Two colours are *twins* if just the same items allow them. Swapping twins turns any colouring
  // into another, which isn't so of other colours. This has each colour's nearest earlier twin.
  pub readonly earlier_twins: List<Size?>,
  // The rules that it was made from.
  pub readonly rules: ProofOnly<Rules>,
}
  claim @choices.size == @rules.choices.size and @earlier_twins.size == @colours.size
  claim @colours.size <= u32.max_value() and @colours.all_distinct(colour => colour)
  claim every item, choice in @choices {
    if choice is some(listed) {
      @rules.choices[item] is some(allowed) and are_positions(listed, allowed, @colours)
    } else {
      @rules.choices[item] is none
    }
  }
  claim every colour, earlier in @earlier_twins {
    if earlier is some(twin) { twin < colour and are_twins(@choices, twin, colour) }
  }

pub fn Palette.new(rules: Rules) -> Palette {
  claim identical(result.rules, rules)
  claim never panics

  colours = named_colours(rules)
  var positions = Map<Int, Size>()
  for position, colour in colours {
    invariant every at in 0..position { positions.get(colours[at]) == at }

    positions[colour] = position
  }

  choices = rules.choices.map(choice => {
    choice.map(allowed => positions_of(allowed, positions, colours))
  })

  earlier_twins = find_earlier_twins(colours.size, choices)
  Palette { colours, choices, earlier_twins, rules: proof_only(rules) }
}

fn named_colours(rules: Rules) -> List<Int> {
  claim result.size <= u32.max_value() and result.all_distinct(colour => colour)
  claim every choice in rules.choices {
    if choice is some(allowed) {
      every colour in allowed { result.has(colour) }
    }
  }

  var popularity = Map<Int, Int>()
  for item, choice in rules.choices {
    invariant every _, count in popularity { count > 0 }
    invariant every earlier in 0..item {
      if rules.choices[earlier] is some(named) {
        every colour in named { popularity.has(colour) }
      }
    }

    allowed = choice else continue
    spec before = popularity
    for colour in allowed {
      invariant every named: Int {
        if before.has(named) or (allowed.has(named) and not _rest.has(named)) {
          popularity.has(named)
        }
      }

      popularity.increment(colour)
    }
  }

  popularity.keys().sorted_by(colour => (-popularity[colour], colour))
}

fn positions_of(allowed: Set<Int>, positions: Map<Int, Size>, colours: [Int]) -> List<Size> {
  proved require every at, colour in colours { positions.get(colour) == at }
  proved require every colour in allowed { colours.has(colour) }

  claim are_positions(result, allowed, colours)
  claim never panics

  allowed.map(colour => positions[colour]).sorted()
}

fn find_earlier_twins(colour_count: Size, choices: [List<Size>?]) -> List<Size?> {
  claim result.size == colour_count
  claim every colour, earlier in result {
    if earlier is some(twin) { twin < colour and are_twins(choices, twin, colour) }
  }

  allowed_by = items_allowing(colour_count, choices)
  spec lists = allowed_by
  var latest = Map<List<Size>, Size>(), twins = List<Size?>()
  for colour, items in take allowed_by {
    invariant twins.size == colour
    invariant every list, twin in latest { twin < colour and lists[twin] == list }

    twins.push(latest.put(items, colour))
  }

  twins
}

// Lists the restricted items that allow each colour.
fn items_allowing(colour_count: Size, choices: [List<Size>?]) -> List<List<Size>> {
  claim result.size == colour_count
  claim every colour, items in result {
    every item, choice in choices {
      items.has(item) == (choice is some(listed) and listed.has(colour))
    }
  }

  var allowed_by = List.filled(colour_count, List<Size>())
  for item, choice in choices {
    invariant every colour, items in allowed_by {
      every other in 0..choices.size {
        items.has(other) == (other < item and choices[other] is some(list) and list.has(colour))
      }
    }

    listed = choice else continue
    spec before = allowed_by
    for done, colour in listed {
      invariant every at, items in allowed_by {
        every other in 0..choices.size {
          items.has(other) == (before[at].has(other) or (other == item and listed[..done].has(at)))
        }
      }

      allowed_by[colour].push(item)
    }
  }

  allowed_by
}

// Whether an item is restricted to a list that has the colour at this position.
pub fn Palette.is_listed(self, item: Size, position: Size) -> Bool {
  claim result == (@choices[item] is some(list) and list.has(position))

  listed = @choices[item] else return false
  listed.get(listed.partition_point(other => other < position)) == position
}

// Whether an item may be in a group of this colour, which is none if no restriction names it.
pub spec fn Palette.allows(self, item: Size, colour: Size?) -> Bool {
  require item < @choices.size

  listed = @choices[item] else return true
  colour is some(at) and listed.has(at)
}

internal fn Palette.may_have(self, item: Size, colour: Size?) -> Bool {
  proved require item < @choices.size

  claim result == @allows(item, colour)
  claim never panics

  @choices[item] is none or (colour is some(at) and @is_listed(item, at))
}

// Whether these are the positions of just the allowed colours, in increasing order.
pub spec fn are_positions(listed: [Size], allowed: Set<Int>, colours: [Int]) -> Bool {
  opaque

  (every at in listed { at < colours.size and allowed.has(colours[at]) })
    and (every colour in allowed {
      any at in listed { colours[at] == colour }
    })
    and every later in 0..listed.size {
      every earlier in 0..later { listed[earlier] < listed[later] }
    }
}

pub spec fn are_twins(choices: [List<Size>?], a: Size, b: Size) -> Bool {
  opaque

  every choice in choices {
    if choice is some(listed) { listed.has(a) == listed.has(b) }
  }
}
