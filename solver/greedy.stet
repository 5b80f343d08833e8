// Turns a draft into a fit without searching, in time that's roughly in proportion to the problem.

import ./draft { Draft }
import ./terms { Terms, extends, has_colour, max_cost }

// A fit that leaves nothing out needlessly, and the total cost of what it does leave out.
pub type Candidate { pub readonly colours: List<Int?>, pub readonly cost: Int }

pub spec fn Candidate.is_right_for(self, terms: Terms) -> Bool {
  opaque

  terms.is_fit(@colours)
    and terms.are_in_range(@colours)
    and @cost == terms.cost_of(@colours)
    and every item, given in @colours { given is not none or terms.shut_out(@colours, item) }
}

// Whether it has just these colours, if they're all in range.
pub spec fn Candidate.has_colours_if_in_range(self, terms: Terms, colours: [Int]) -> Bool {
  @colours.size == colours.size
    and if every colour in colours { terms.is_in_range(colour) } {
      every item, colour in colours { @colours[item] == colour }
    }
}

// Colours what it can of the items that a draft leaves out, while the others keep their colours.
// Returns none if an essential item is still left out.
//
// It takes the cheaper of two tries. Following the conflicts packs overlapping intervals tightly,
// but in a tangled problem it's often better to start with the items most worth keeping.
internal fn complete(start: Draft) -> Candidate? {
  claim if result is some(found) {
    found.is_right_for(start.terms)
  } else {
    not start.terms.has_essentials(start.colours)
  }

  claim never panics

  packed = sweep(start, start.terms.by_conflicts)
  worthiest = sweep(start, start.terms.by_worth) else return packed
  if packed is some(found) and found.cost <= worthiest.cost { packed } else { worthiest }
}

// Places the items in this order. One that has no colour left pushes out cheaper neighbours.
fn sweep(start: Draft, order: [Size]) -> Candidate? {
  proved require every item in order { item < start.colours.size }

  claim if result is some(found) {
    found.is_right_for(start.terms)
  } else {
    not start.terms.has_essentials(start.colours)
  }

  claim never panics

  var draft = copy start
  for item in order {
    invariant identical(draft.terms, start.terms) and extends(draft.colours, start.colours)

    if draft.has(item) or draft.place(item) { continue }
    colour = colour_to_free(draft, item, start) else continue
    for other in start.terms.neighbours[item] {
      invariant identical(draft.terms, start.terms) and extends(draft.colours, start.colours)
      invariant draft.colours[item] is none

      if draft.colours[other] == colour { draft.remove(other) }
    }

    _ = draft.place(item)
  }

  finish(draft)
}

// Returns the item's colour that's cheapest to take from its neighbours, if that's better than
// leaving it out. Essential neighbours keep theirs, and so do those that `pinned` has.
fn colour_to_free(draft: Draft, item: Size, pinned: Draft) -> Int? {
  proved require item < draft.colours.size == pinned.colours.size

  claim if result is some(colour) {
    every other in draft.terms.neighbours[item] {
      draft.colours.get(other) != some(some(colour)) or not has_colour(pinned.colours, other)
    }
  }

  claim never panics

  terms = draft.terms
  var prices = Map<Int, Int>(), barred = Set<Int>()
  prove terms.rules.has_these_neighbours(item, terms.neighbours[item])
  proof pigeonhole_in_range(terms.neighbours[item], other => other, 0, terms.stakes.size)
  for done, other in terms.neighbours[item] {
    invariant every _, price in prices { price <= done * max_cost }
    invariant every seen in terms.neighbours[item][..done] {
      if has_colour(pinned.colours, seen) and draft.colours[seen] is some(held) { barred.has(held) }
    }

    colour = draft.colours[other] else continue
    prices.get_or_insert(colour, 0) += terms.stakes[other].cost
    if pinned.has(other) or terms.stakes[other].is_essential { barred.add(colour) }
  }

  colours =
    prices.keys().filter(colour => terms.rules.allows(item, colour) and not barred.has(colour))
  cheapest = try colours.min_by(colour => prices[colour])
  stake = terms.stakes[item]
  if stake.is_essential or prices[cheapest] < stake.cost { cheapest } else { none }
}

// Gives each left-out item one more try, since pushing others out may have made room for it. Once
// is enough, because placing an item never makes room for another.
internal fn finish(take draft: Draft) -> Candidate? {
  claim if result is some(found) {
    found.is_right_for((old draft).terms) and extends(found.colours, old draft.colours)
  } else {
    not (old draft).terms.has_essentials((old draft).colours)
  }

  claim never panics

  claim if result is some(found) and every given in old draft.colours { given is not none } {
    found.cost == 0
  }

  terms = draft.terms
  spec first = draft
  proof pigeonhole_in_range(terms.by_worth, item => item, 0, terms.stakes.size)
  for at, item in terms.by_worth {
    invariant identical(draft.terms, terms) and extends(draft.colours, first.colours)
    invariant every tried in terms.by_worth[..at] {
      has_colour(draft.colours, tried) or terms.shut_out(draft.colours, tried)
    }

    if not draft.has(item) { _ = draft.place(item) }
  }

  Candidate.of(terms, draft.colours)
}

// Adds up the cost of what these colours leave out, or returns none if any of it is essential.
internal fn Candidate.of(terms: Terms, colours: [Int?]) -> Candidate? {
  proved require terms.permit(colours) and terms.are_in_range(colours)
  proved require every item, given in colours { given is not none or terms.shut_out(colours, item) }

  claim if result is some(found) {
    found.is_right_for(terms) and found.colours == colours and found.cost == terms.cost_of(colours)
  } else {
    not terms.has_essentials(colours)
  }

  claim never panics

  var cost = 0
  for item, stake in terms.stakes {
    if colours[item] is not none { continue }
    if stake.is_essential { return none }
    cost += stake.cost
  }

  Candidate { colours, cost }
}
