// Moves items to the colours that they want, in time that's roughly in proportion to the problem.
//
// A coloured item *wants* its preferred colour, and a left-out one wants any, so long as it's
// allowed them. One move can clear the way for another, but no item moves more than twice.

import ./holders { Holders }
import ./rules { Rules, distinct }

pub type Wishes {
  pub readonly rules: read Rules,
  neighbours: [List<u32>],
  // An item that's left out has none.
  pub readonly colours: List<Int?>,
  pub readonly holders: Holders,
  // For an item and a colour that it wants, how many of its neighbours have that colour. Without
  // this, a hub would have to look at all of its neighbours again each time that one moved.
  rivals: Map<(Size, Int), Int>,
}
  claim @rules.has_neighbours(@neighbours) and @rules.permit(@colours)
  claim @holders.are_for(@colours)
  claim every item: Size, colour: Int {
    if item < @colours.size and is_wanted(@rules, item, @colours[item], colour) {
      (@rivals.get((item, colour)) else 0) == count_having(@colours, @neighbours[item], colour)
    }
  }

// A colour that an item might be able to take.
pub data Offer { item: Size, colour: Int }

// Returns a colouring of all the items with their wishes granted, which may take fewer colours.
internal fn granted(rules: Rules, neighbours: [List<u32>], colours: [Int]) -> List<Int> {
  proved require rules.has_neighbours(neighbours) and rules.are_met_by(colours)

  claim rules.are_met_by(result) and distinct(result).size <= distinct(colours).size
  claim denies_no_wish(rules, result.map(colour => some(colour)))
  claim never panics

  var wishes = Wishes(rules, neighbours, colours.map(colour => some(colour)))
  prove every colour, _ in wishes.holders.counts { colours.has(colour) }
  wishes.grant()
  moved = wishes.colours.map(given => given else panic("an item lost its colour"))
  prove moved.map(colour => some(colour)) == wishes.colours
  prove every colour in moved { wishes.holders.has(colour) }
  prove every colour in moved { colours.has(colour) }
  proof pigeonhole(distinct(moved), colour => colour, distinct(colours))
  moved
}

internal fn Wishes.new(rules: Rules, neighbours: [List<u32>], take colours: List<Int?>) -> Wishes {
  proved require rules.has_neighbours(neighbours) and rules.permit(colours)

  claim identical(result.rules, rules) and result.colours == old colours
  claim never panics

  var holders = Holders(), rivals = Map<(Size, Int), Int>()
  for item, given in colours {
    invariant holders.are_for(colours[..item])
    invariant every at: Size, colour: Int {
      (rivals.get((at, colour)) else 0)
        == if at < item and is_wanted(rules, at, colours[at], colour) {
          count_having(colours, neighbours[at], colour)
        } else {
          0
        }
    }

    if given is some(colour) { holders.add(colour) }
    spec before = rivals
    for done, other in neighbours[item] {
      invariant every at: Size, colour: Int {
        (rivals.get((at, colour)) else 0)
          == if at == item and is_wanted(rules, item, given, colour) {
            count_having(colours, neighbours[item][..done], colour)
          } else {
            before.get((at, colour)) else 0
          }
      }

      if colours[other] is some(colour) and wants(rules, item, given, colour) {
        rivals.increment((item, colour))
      }
    }
  }

  Wishes { rules, neighbours, colours, holders, rivals }
}

// Grants the preferences for colours that are in use, and makes every move that this makes room
// for.
internal fn Wishes.grant(edit self) {
  claim @comes_after(old self) and denies_no_wish(@rules, @colours)
  claim every colour: Int { (old @holders).has(colour) or not @holders.has(colour) }
  claim never panics

  var offers = List<Offer>()
  for item, colour in @rules.preferences {
    invariant every other, wish in @rules.preferences {
      _rest.has(other) or not @holders.has(wish) or offers.has(Offer { item: other, colour: wish })
    }

    if @holders.has(colour) { offers.push(Offer { item, colour }) }
  }

  @settle(offers)
}

// Makes these offers, from the last to the first. A colour that an item gives up is offered to its
// neighbours in turn, so no move that this makes possible is left unmade.
internal fn Wishes.settle(edit self, take offers: List<Offer>) {
  proved require every offer in offers { offer.item < @colours.size }

  claim @comes_after(old self)
  claim every offer in old offers { not can_take(@rules, @colours, offer.item, offer.colour) }
  claim every colour, _ in @holders.counts { is_on_hand(old @holders, old offers, colour) }
  claim @has_placed_the_last(old @colours, old offers)
  claim never panics

  while offers.pop() is some(offer) {
    invariant identical(@rules, old @rules)
      and loses_no_item_or_wish(@rules, @colours, old @colours)
    invariant every colour, _ in @holders.counts { is_on_hand(old @holders, old offers, colour) }
    invariant every next in offers {
      next.item < @colours.size and is_on_hand(old @holders, old offers, next.colour)
    }

    // A possible move is still on offer, unless it was possible at the start and wasn't offered.
    invariant every item: Size, colour: Int {
      if can_take(@rules, @colours, item, colour) and not offers.has(Offer { item, colour }) {
        can_take(@rules, old @colours, item, colour)
          and not (old offers).has(Offer { item, colour })
      }
    }

    invariant (offers == old offers and @colours == old @colours)
      or @has_placed_the_last(old @colours, old offers)
    decreases (moves_left(@rules, @colours), offers.size)

    if not @may_take(offer.item, offer.colour) { continue }
    colour = @move(offer.item, offer.colour) else continue
    spec before = offers
    for done, item in @neighbours[offer.item] {
      invariant every next in before { offers.has(next) }
      invariant every next in offers {
        next.item < @colours.size and is_on_hand(old @holders, old offers, next.colour)
      }

      invariant every other in @neighbours[offer.item][..done] {
        if can_take(@rules, @colours, other, colour) { offers.has(Offer { item: other, colour }) }
      }

      if @may_take(item, colour) { offers.push(Offer { item, colour }) }
    }
  }
}

fn Wishes.may_take(self, item: Size, colour: Int) -> Bool {
  proved require item < @colours.size

  claim result == can_take(@rules, @colours, item, colour)
  claim never panics

  prove @rules.has_these_neighbours(item, @neighbours[item])
  wants(@rules, item, @colours[item], colour) and (@rivals.get((item, colour)) else 0) == 0
}

// Gives an item a colour, and returns the one that it had.
fn Wishes.move(edit self, item: Size, colour: Int) -> Int? {
  proved require can_take(@rules, @colours, item, colour)

  claim identical(@rules, old @rules) and @colours == (old @colours).with_item_at(item, colour)
  claim result == (old @colours)[item]
  claim if result is some(held) { (old @holders).has(held) }
  claim every held, _ in @holders.counts { held == colour or (old @holders).has(held) }
  claim moves_left(@rules, @colours) < moves_left(@rules, old @colours)

  // It clears the way only for its neighbours, and only to the colour that it had.
  claim every other: Size, wanted: Int {
    if can_take(@rules, @colours, other, wanted)
        and not can_take(@rules, old @colours, other, wanted) {
      result == wanted and any listed in @neighbours[item] { listed == other }
    }
  }

  claim never panics

  prove @rules.has_these_neighbours(item, @neighbours[item])
  proof only_its_neighbours_notice(self, item, colour)
  proof a_move_leaves_fewer(@rules, @colours, item, colour)
  given_up = replace(edit @colours[item], colour)
  if given_up is some(held) { @holders.remove(held) }
  @holders.add(colour)
  for done, other in @neighbours[item] {
    invariant every at: Size, wanted: Int {
      if at < @colours.size and is_wanted(@rules, at, @colours[at], wanted) {
        (@rivals.get((at, wanted)) else 0)
          == if @neighbours[item][..done].has(u32(at)) {
            count_having(@colours, @neighbours[at], wanted)
          } else {
            count_having(old @colours, @neighbours[at], wanted)
          }
      }
    }

    prove @rules.has_conflict(item, other) and not @neighbours[item][..done].has(other)
    if wants(@rules, other, @colours[other], colour) { @rivals.increment((other, colour)) }
    if given_up is some(held) and wants(@rules, other, @colours[other], held) {
      @rivals[(other, held)] -= 1
    }
  }

  given_up
}

fn wants(rules: Rules, item: Size, given: Int?, colour: Int) -> Bool {
  proved require item < rules.choices.size

  claim result == is_wanted(rules, item, given, colour)
  claim never panics

  held = given else return rules.allows(item, colour)
  held != colour and rules.preferences.get(item) == colour and rules.allows(item, colour)
}

spec fn is_wanted(rules: Rules, item: Size, given: Int?, colour: Int) -> Bool {
  item < rules.choices.size
    and (if rules.choices[item] is some(allowed) { allowed.has(colour) })
    and if given is some(held) { held != colour and rules.preferences.get(item) == colour }
}

// Whether an item wants a colour that no item that it conflicts with has.
pub spec fn can_take(rules: Rules, colours: [Int?], item: Size, colour: Int) -> Bool {
  opaque

  claim if result { item < colours.size }

  item < colours.size == rules.choices.size
    and is_wanted(rules, item, colours[item], colour)
    and every other, given in colours { given != colour or not rules.has_conflict(item, other) }
}

// Whether no coloured item could take a colour that's in use.
pub spec fn denies_no_wish(rules: Rules, colours: [Int?]) -> Bool {
  opaque

  claim result or not rules.preferences.is_empty()

  every item: Size, colour: Int {
    if can_take(rules, colours, item, colour) { colours[item] is none or not colours.has(colour) }
  }
}

// Whether no item has been left out since, and no new move has become possible.
pub spec fn Wishes.comes_after(self, earlier: Wishes) -> Bool {
  identical(@rules, earlier.rules)
    and loses_no_item_or_wish(@rules, @colours, earlier.colours)
    and every item: Size, colour: Int {
      if can_take(@rules, @colours, item, colour) {
        can_take(@rules, earlier.colours, item, colour)
      }
    }
}

// Whether the last offer's item has a colour, if it could take that offer among the earlier ones.
pub spec fn Wishes.has_placed_the_last(self, earlier: [Int?], offers: [Offer]) -> Bool {
  if offers.last() is some(last) and can_take(@rules, earlier, last.item, last.colour) {
    last.item < @colours.size and @colours[last.item] is not none
  }
}

// Whether no item has since been left out, or lost its preferred colour.
pub spec fn loses_no_item_or_wish(rules: Rules, colours: [Int?], earlier: [Int?]) -> Bool {
  colours.size == earlier.size and every item, given in earlier {
    if given is some(held) {
      colours[item] is some(colour) and (colour == held or rules.preferences.get(item) != held)
    }
  }
}

pub spec fn is_on_hand(holders: Holders, offers: [Offer], colour: Int) -> Bool {
  holders.has(colour) or any offer in offers { offer.colour == colour }
}

spec fn count_having(colours: [Int?], items: [u32], colour: Int) -> Int {
  items.count(item => item < colours.size and colours[item] == colour)
}

// A left-out item may be given a colour, and then move to its preferred one.
spec fn moves_left(rules: Rules, colours: [Int?]) -> Int {
  claim result >= 0

  if colours.is_empty() { return 0 }
  item = colours.size - 1
  earlier = moves_left(rules, colours[..item])
  held = colours[item] else return earlier + 2
  if item < rules.choices.size and rules.preferences.get(item) == held {
    earlier
  } else {
    earlier + 1
  }
}

pub proof fn a_preferred_colouring_denies_no_wish(rules: Rules, colours: [Int]) {
  require rules.prefer_colouring(colours)

  claim denies_no_wish(rules, colours.map(colour => some(colour)))
}

proof fn a_move_leaves_fewer(rules: Rules, colours: [Int?], item: Size, colour: Int) {
  require item < colours.size <= rules.choices.size, is_wanted(rules, item, colours[item], colour)

  claim moves_left(rules, colours.with_item_at(item, colour)) < moves_left(rules, colours)

  if item < colours.size - 1 {
    a_move_leaves_fewer(rules, colours[..colours.size - 1], item, colour)
  }
}

proof fn only_its_neighbours_notice(wishes: Wishes, item: Size, colour: Int) {
  require item < wishes.colours.size

  spec before = wishes.colours
  spec after = before.with_item_at(item, colour)

  claim every other: Size, wanted: Int {
    if other < before.size {
      count_having(after, wishes.neighbours[other], wanted)
          - count_having(before, wishes.neighbours[other], wanted)
        == if wishes.rules.has_conflict(item, other) {
          gain(before[item], colour, wanted)
        } else {
          0
        }
    }
  } by {
    a_move_counts_once(before, wishes.neighbours[other], u32(item), colour, wanted)
  }
}

proof fn a_move_counts_once(colours: [Int?], items: [u32], item: u32, colour: Int, wanted: Int) {
  require item < colours.size, items.all_distinct(other => other)

  claim count_having(colours.with_item_at(item, colour), items, wanted)
      - count_having(colours, items, wanted)
    == if items.has(item) { gain(colours[item], colour, wanted) } else { 0 }

  if items.size > 0 {
    a_move_counts_once(colours, items[..items.size - 1], item, colour, wanted)
  }
}

// How many more items have the wanted colour after one moves.
spec fn gain(given_up: Int?, taken: Int, wanted: Int) -> Int {
  (if taken == wanted { 1 } else { 0 }) - (if given_up == wanted { 1 } else { 0 })
}
