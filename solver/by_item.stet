// Converts between a problem's items and the numbers that the solver knows them by.

part of colouring

fn Problem.number_of(self, item: Item) -> Size fails Refusal<Item> {
  @items.position(item) else fail :unknown_item(item)
}

fn Problem.by_item(self, numbered: [Int]) -> Map<Item, Int> {
  require numbered.size == @items.size

  claim result.keys() == @items.keys() and result.values() == numbered

  var colours = Map<Item, Int>()
  for number, colour in numbered {
    invariant colours.keys() == @items.keys()[..number] and colours.values() == numbered[..number]

    colours[@items.key_at(number)] = colour
  }

  colours
}

// Returns the colours of the items that have one, and the other items.
fn Problem.split(self, numbered: [Int?]) -> (Map<Item, Int>, List<Item>) {
  require numbered.size == @items.size

  claim @numbers(result.0, numbered) and @is_split_into(result.0, result.1)

  var colours = Map<Item, Int>(), left_out = List<Item>()
  for number, given in numbered {
    invariant every other: Item {
      colours.get(other)
        == if @items.position(other) is some(at) and at < number { numbered[at] } else { none }
    }

    invariant colours.keys()
      == @items.keys()[..number].filter(other => @is_kept_by(numbered, other))
    invariant left_out == @items.keys()[..number].filter(other => not @is_kept_by(numbered, other))

    item = @items.key_at(number)
    if given is some(colour) { colours[item] = colour } else { left_out.push(item) }
  }

  (colours, left_out)
}

fn Problem.outcome_of(self, findings: Findings) -> FitOutcome<Item> {
  require if findings.best is some(best) { best.colours.size == @items.size }

  claim match result {
    :fitted(found) => findings.best is some(best)
      and @numbers(found.colours, best.colours)
      and found.cost == best.cost
      and found.is_cheapest == findings.is_cheapest()
      and found.colour_count == distinct(found.colours.values()).size
      and @is_split_into(found.colours, found.left_out)
    :not_found => findings.best is none and not findings.bound.is_impossible
    :impossible => findings.best is none and findings.bound.is_impossible
  }

  claim never panics

  best = findings.best
    else return if findings.bound.is_impossible { :impossible } else { :not_found }
  (colours, left_out) = @split(best.colours)
  :fitted(Fit {
    colour_count: count_colours(colours.values()),
    colours,
    left_out,
    cost: best.cost,
    is_cheapest: findings.is_cheapest(),
  })
}
