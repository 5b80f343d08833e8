// Turns a draft into a fit without searching, in time that's roughly in proportion to the problem.

import ./draft { Draft }

// A fit that leaves nothing out needlessly, and the total cost of what it does leave out.
pub type Candidate { pub readonly colours: List<Int?>, pub readonly cost: Int }

// Colours what it can of the items that a draft leaves out, while the others keep their colours.
// Returns none if an essential item is still left out.
//
// It takes the cheaper of two tries. Following the conflicts packs overlapping intervals tightly,
// but in a tangled problem it's often better to start with the items most worth keeping.
internal fn complete(start: Draft) -> Candidate? {
  packed = sweep(start, start.terms.by_conflicts)
  worthiest = sweep(start, start.terms.by_worth) else return packed
  if packed is some(found) and found.cost <= worthiest.cost { packed } else { worthiest }
}

// Places the items in this order. One that has no colour left pushes out cheaper neighbours.
fn sweep(start: Draft, order: [Size]) -> Candidate? {
  var draft = copy start
  for item in order {
    if draft.has(item) or draft.place(item) { continue }
    colour = colour_to_free(draft, item, start) else continue
    for other in start.terms.neighbours[item] {
      if draft.colours[other] == colour { draft.remove(other) }
    }

    _ = draft.place(item)
  }

  finish(draft)
}

// Returns the item's colour that's cheapest to take from its neighbours, if that's better than
// leaving it out. Essential neighbours keep theirs, and so do those that `pinned` has.
fn colour_to_free(draft: Draft, item: Size, pinned: Draft) -> Int? {
  terms = draft.terms
  var prices = Map<Int, Int>(), barred = Set<Int>()
  for other in terms.neighbours[item] {
    colour = draft.colours[other] else continue
    prices.get_or_insert(colour, 0) += terms.stakes[other].cost
    if pinned.has(other) or terms.stakes[other].is_essential { barred.add(colour) }
  }

  colours =
    prices.keys().filter(colour => terms.rules.allows(item, colour) and not barred.has(colour))
  cheapest = try colours.min_by(colour => prices[colour])
  stake = terms.stakes[item]
  if stake.is_essential or prices[cheapest] < stake.cost { cheapest } else { none }
}

// Gives each left-out item one more try, since pushing others out may have made room for it. Once
// is enough, because placing an item never makes room for another.
internal fn finish(take draft: Draft) -> Candidate? {
  terms = draft.terms
  for item in terms.by_worth {
    if not draft.has(item) { _ = draft.place(item) }
  }

  var cost = 0
  for item, stake in terms.stakes {
    if draft.has(item) { continue }
    if stake.is_essential { return none }
    cost += stake.cost
  }

  Candidate { colours: draft.colours, cost }
}
