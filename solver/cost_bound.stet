// What has been shown about the least cost, of a whole problem or of one block.

import ./crowds
import ./terms { Terms, max_cost }

// No fit costs less than the floor, and there's no fit at all if it's impossible.
pub data CostBound { floor: Int = 0, is_impossible: Bool = false }

pub spec fn CostBound.holds_for(self, terms: Terms) -> Bool {
  0 <= @floor <= terms.stakes.size * max_cost
    and terms.cost_at_least(@floor)
    and if @is_impossible { terms.are_impossible() }
}

// What the problem's cliques alone show.
pub fn CostBound.from_cliques(terms: Terms) -> CostBound {
  claim result.holds_for(terms)
  claim never panics

  CostBound { floor: max(crowds.least_cost(terms), 0) }
}

// Adds what another bound on the same problem shows.
pub fn CostBound.raise(edit self, other: CostBound) {
  @floor = max(@floor, other.floor)
  @is_impossible = @is_impossible or other.is_impossible
}

// Whether there's a fit, with this cost, and none costs less.
pub fn CostBound.is_met_by(self, cost: Int?) -> Bool { cost is some(paid) and paid <= @floor }

// Whether there's nothing left to search for, given the cost of the best fit so far.
pub fn CostBound.ends_search(self, cost: Int?) -> Bool { @is_impossible or @is_met_by(cost) }
