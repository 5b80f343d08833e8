// The cheapest fit that has been found so far, and what has been shown about the least cost.

import ./cost_bound { CostBound }
import ./draft { Draft }
import ./greedy { Candidate }
import ./refill { with_wishes_granted }
import ./rules { distinct }
import ./search { Found }
import ./terms { Terms, in_use }
import ./wishes { denies_no_wish, loses_no_item_or_wish }

pub data Findings { best: Candidate? = none, bound: CostBound = CostBound {} }

pub spec fn Findings.are_right_for(self, terms: Terms) -> Bool {
  @bound.holds_for(terms)
    and if @best is some(best) {
      best.is_right_for(terms) and denies_no_wish(terms.rules, best.colours)
    }
}

// Whether it has been shown that no fit costs less than `best`.
pub fn Findings.is_cheapest(self) -> Bool { @bound.is_met_by(@best?.cost) }

pub fn Findings.are_final(self) -> Bool { @bound.ends_search(@best?.cost) }

// Takes a fit as the best, with its wishes granted, if it's the first or costs less.
internal fn Findings.offer(edit self, terms: Terms, take candidate: Candidate?) {
  proved require @are_right_for(terms)
  proved require if candidate is some(found) { found.is_right_for(terms) }

  claim @are_right_for(terms) and @bound == old @bound and @cost_no_more_than(old self)
  claim if old candidate is some(found) { @best is some(best) and best.cost <= found.cost }
  claim if old @best is some(best) {
    best.cost > 0 or identical(@best, old @best)
  } else if old candidate is some(found) {
    @best is some(best) and loses_no_item_or_wish(terms.rules, best.colours, found.colours)
  }

  fit = take candidate else return
  if @best is some(best) and best.cost <= fit.cost { return }
  @best = with_wishes_granted(terms, fit)
}

// Returns the fit that a colouring makes, if there is one and it's within the limit.
internal fn as_fit(terms: Terms, colouring: Found?) -> Candidate? {
  proved require if colouring is some(found) { terms.rules.are_met_by(found.colours) }

  claim if result is some(fit) { fit.is_right_for(terms) }
  claim if colouring is some(found) and found.colour_count <= terms.limit {
    result is some(fit) and fit.cost == 0 and fit.has_colours_if_in_range(terms, found.colours)
  } else {
    result is none
  }

  claim never panics

  found = try colouring
  if found.colour_count > terms.limit { return none }
  numbers = terms.renumbered(found.colours)
  colours = numbers.map(colour => some(colour))
  proof pigeonhole(in_use(colours), colour => colour, distinct(numbers))
  greedy.finish(Draft.of(terms, colours))
}

pub spec fn Findings.cost_no_more_than(self, earlier: Findings) -> Bool {
  before = earlier.best else return true
  @best is some(best) and best.cost <= before.cost
}
