// Works out a cost that no fit can beat, without a search.
//
// A clique can keep no more items than it has colours, so at best it loses its cheapest. The losses
// of cliques that share no item add up. The search alone would try every choice of a clique's
// items.

import ./evidence { colours_allowed }
import ./terms { Stake, Terms, max_cost }

// A clique's items tend to be together in `by_conflicts`, so this cuts that order into cliques.
pub fn least_cost(terms: Terms) -> Int {
  order = terms.by_conflicts
  var total = 0, start = 0
  for at, item in order {
    if order[start..at].all(earlier => terms.rules.has_conflict(earlier, item)) { continue }
    total += least_loss(terms, order[start..at])
    start = at
  }

  total + least_loss(terms, order[start..])
}

// With costs capped at the dearest that has to be lost, each item that's kept saves just the cap.
fn least_loss(terms: Terms, clique: [Size]) -> Int {
  room = min(terms.limit, colours_allowed(terms.rules, clique)?.size else clique.size)
  if room >= clique.size { return 0 }
  costs = clique.map(item => capped(terms.stakes[item], max_cost)).sorted()
  cap = costs[clique.size - room - 1]
  clique.sum(item => capped(terms.stakes[item], cap)) - room * cap
}

fn capped(stake: Stake, cap: Int) -> Int {
  if stake.is_essential { cap } else { min(stake.cost, cap) }
}
