// Works out a cost that no fit can beat, without a search.
//
// A clique can keep no more items than it has colours, so at best it loses its cheapest. The losses
// of cliques that share no item add up. The search alone would try every choice of a clique's
// items.

import ./evidence { all_conflict, colours_allowed }
import ./terms { Stake, Terms, has_colour, in_use, max_cost, some_items_cost_no_more_than_all }

// A clique's items tend to be together in `by_conflicts`, so this cuts that order into cliques.
pub fn least_cost(terms: Terms) -> Int {
  claim terms.cost_at_least(result) and result <= terms.stakes.size * max_cost
  claim never panics

  order = terms.by_conflicts
  var total = 0, start = 0
  for at, item in order {
    invariant 0 <= start <= at and all_conflict(terms.rules, order[start..at])
    invariant -start * max_cost <= total <= start * max_cost
      and terms.lose_at_least(order[..start], total)

    if order[start..at].all(earlier => terms.rules.has_conflict(earlier, item)) { continue }
    total += least_loss(terms, order[start..at])
    start = at
  }

  total += least_loss(terms, order[start..])
  proof some_items_cost_no_more_than_all(terms, order, total)
  total
}

// With costs capped at the dearest that has to be lost, each item that's kept saves just the cap.
fn least_loss(terms: Terms, clique: [Size]) -> Int {
  proved require all_conflict(terms.rules, clique) and clique.size <= terms.stakes.size

  claim terms.lose_at_least(clique, result)
    and -clique.size * max_cost <= result <= clique.size * max_cost
  claim never panics

  allowed = colours_allowed(terms.rules, clique)
  room = min(terms.limit, allowed?.size else clique.size)
  if room >= clique.size { return 0 }
  costs = clique.map(item => capped(terms.stakes[item], max_cost)).sorted()
  cap = costs[clique.size - room - 1]
  prove 0 <= cap <= max_cost
  prove every colours: List<Int?> {
    if terms.is_fit(colours) {
      terms.loss_among(colours, clique)
        >= clique.sum(item => capped(terms.stakes[item], cap)) - room * cap
    }
  } by {
    a_clique_keeps_an_item_for_each_colour(terms, clique, colours, in_use(colours))
    if allowed is some(listed) {
      prove every item in clique {
        if colours[item] is some(colour) { terms.rules.allows(item, colour) and listed.has(colour) }
      }

      a_clique_keeps_an_item_for_each_colour(terms, clique, colours, listed.keys())
    }

    a_kept_item_saves_just_the_cap(terms, clique, colours, cap)
  }

  clique.sum(item => capped(terms.stakes[item], cap)) - room * cap
}

fn capped(stake: Stake, cap: Int) -> Int {
  if stake.is_essential { cap } else { min(stake.cost, cap) }
}

proof fn a_clique_keeps_an_item_for_each_colour(
  terms: Terms,
  clique: [Size],
  colours: [Int?],
  available: [Int],
) {
  require all_conflict(terms.rules, clique), terms.permit(colours)
  require every item in clique {
    if colours[item] is some(colour) { available.has(colour) }
  }

  claim clique.count(item => has_colour(colours, item)) <= available.size

  pigeonhole(
    clique.filter(item => has_colour(colours, item)),
    item => colours[item] else 0,
    available,
  )
}

proof fn a_kept_item_saves_just_the_cap(terms: Terms, items: [Size], colours: [Int?], cap: Int) {
  require 0 <= cap <= max_cost, every item in items { item < terms.stakes.size }
  require terms.has_essentials(colours)

  claim terms.loss_among(colours, items)
    >= items.sum(item => capped(terms.stakes[item], cap))
      - items.count(item => has_colour(colours, item)) * cap

  if items.size > 0 {
    a_kept_item_saves_just_the_cap(terms, items[..items.size - 1], colours, cap)
  }
}
