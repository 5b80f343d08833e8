// Looks for the cheapest fit. It runs the search that solving would make, so as to leave nothing
// out whenever that colours everything within the limit.

import ./draft { Draft }
import ./greedy { Candidate }
import ./search { Search }
import ./terms { Terms }

pub type Fitting {
  pub readonly terms: read Terms,
  pub readonly best: Candidate? = none,
  // This is none if solving's lower bound shows that there's no colouring.
  solving: Search?,
}

// Makes the quick pass, and then takes at most `budget` steps of each search.
pub fn Fitting.within(terms: Terms, budget: Int) -> Fitting {
  var fitting = Fitting.start(terms)
  for _ in 0..budget {
    if fitting.is_finished() { break }
    fitting.step()
  }

  fitting
}

// Makes the quick pass.
pub fn Fitting.start(terms: Terms) -> Fitting {
  var fitting = Fitting { terms, solving: Search.start(terms.rules) }
  fitting.offer_solution()
  if not fitting.is_cheapest() { fitting.offer(greedy.complete(Draft(terms))) }
  fitting
}

// Whether no fit costs less than `best`.
pub fn Fitting.is_cheapest(self) -> Bool { @best?.cost == 0 }

fn Fitting.is_finished(self) -> Bool { @is_cheapest() or (@solving?.is_finished() else true) }

fn Fitting.step(edit self) {
  if edit @solving is some(search) { search.run(1) }
  @offer_solution()
}

// Offers solving's colouring, if it has found one that's within the limit.
fn Fitting.offer_solution(edit self) {
  search = @solving else return
  if search.best is some(found) and found.colour_count <= @terms.limit {
    @offer(greedy.finish(Draft.of(@terms, found.colours)))
  }
}

fn Fitting.offer(edit self, take candidate: Candidate?) {
  cost = candidate?.cost else return
  if @best is some(best) and best.cost <= cost { return }
  @best = candidate
}
