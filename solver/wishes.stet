// Moves items to the colours that they want, in time that's roughly in proportion to the problem.
//
// A coloured item *wants* its preferred colour, and a left-out one wants any, so long as it's
// allowed them. One move can clear the way for another, but no item moves more than twice.

import ./rules { Rules }

pub type Wishes {
  pub readonly rules: read Rules,
  neighbours: [List<u32>],
  // An item that's left out has none.
  pub readonly colours: List<Int?>,
  // How many items have each colour that's in use.
  pub readonly holders: Map<Int, Int>,
  // For an item and a colour that it wants, how many of its neighbours have that colour. Without
  // this, a hub would have to look at all of its neighbours again each time that one moved.
  rivals: Map<(Size, Int), Int>,
}

// A colour that an item might be able to take.
pub data Offer { item: Size, colour: Int }

// Returns a colouring of all the items with their wishes granted, which may take fewer colours.
internal fn granted(rules: Rules, neighbours: [List<u32>], colours: [Int]) -> List<Int> {
  var wishes = Wishes(rules, neighbours, colours.map(colour => some(colour)))
  wishes.grant()
  wishes.colours.map(given => given else panic("an item lost its colour"))
}

internal fn Wishes.new(rules: Rules, neighbours: [List<u32>], take colours: List<Int?>) -> Wishes {
  var holders = Map<Int, Int>(), rivals = Map<(Size, Int), Int>()
  for item, given in colours {
    if given is some(colour) { holders.increment(colour) }
    for other in neighbours[item] {
      if colours[other] is some(colour) and wants(rules, colours, item, colour) {
        rivals.increment((item, colour))
      }
    }
  }

  Wishes { rules, neighbours, colours, holders, rivals }
}

// Grants the preferences for colours that are in use, and makes every move that this makes room
// for.
internal fn Wishes.grant(edit self) {
  var offers = List<Offer>()
  for item, colour in @rules.preferences {
    if @holders.has(colour) { offers.push(Offer { item, colour }) }
  }

  @settle(offers)
}

// Makes these offers, from the last to the first. A colour that an item gives up is offered to its
// neighbours in turn, so no move that this makes possible is left unmade.
internal fn Wishes.settle(edit self, take offers: List<Offer>) {
  while offers.pop() is some(offer) {
    if not @may_take(offer.item, offer.colour) { continue }
    colour = @move(offer.item, offer.colour) else continue
    for item in @neighbours[offer.item] {
      if @may_take(item, colour) { offers.push(Offer { item, colour }) }
    }
  }
}

// Whether an item wants a colour that none of its neighbours has.
pub fn Wishes.may_take(self, item: Size, colour: Int) -> Bool {
  wants(@rules, @colours, item, colour) and (@rivals.get((item, colour)) else 0) == 0
}

// Gives an item a colour, and returns the one that it had.
fn Wishes.move(edit self, item: Size, colour: Int) -> Int? {
  given_up = replace(edit @colours[item], colour)
  if given_up is some(held) {
    if @holders[held] == 1 { @holders.swap_remove(held) } else { @holders[held] -= 1 }
  }

  @holders.increment(colour)
  for other in @neighbours[item] {
    if wants(@rules, @colours, other, colour) { @rivals.increment((other, colour)) }
    if given_up is some(held) and wants(@rules, @colours, other, held) {
      @rivals[(other, held)] -= 1
    }
  }

  given_up
}

fn wants(rules: Rules, colours: [Int?], item: Size, colour: Int) -> Bool {
  held = colours[item] else return rules.allows(item, colour)
  held != colour and rules.preferences.get(item) == colour and rules.allows(item, colour)
}
