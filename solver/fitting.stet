// Looks for the cheapest fit, by two searches side by side. One is for the least cost. The other is
// the one that solving would make, so that nothing is left out whenever that keeps to the limit.
//
// The budget decides only when to stop, and never what comes next. That's why a bigger one can't
// give a worse answer.

import ./crowds
import ./dolls { Dolls }
import ./draft { Draft }
import ./greedy { Candidate }
import ./search { Search }
import ./terms { Terms }

pub type Fitting {
  pub readonly terms: read Terms,
  pub readonly best: Candidate? = none,
  dolls: Dolls,
  // What the problem's cliques alone show that a fit has to cost.
  clique_floor: Int = 0,
  // This is none if solving's lower bound shows that there's no colouring.
  solving: Search?,
}

// Makes the quick pass, and then takes at most `budget` steps of each search.
pub fn Fitting.within(terms: Terms, budget: Int) -> Fitting {
  var fitting = Fitting.start(terms)
  for _ in 0..budget {
    if fitting.is_finished() { break }
    fitting.step()
  }

  fitting
}

// Makes the quick pass.
pub fn Fitting.start(terms: Terms) -> Fitting {
  var fitting = Fitting { terms, dolls: Dolls(terms), solving: Search.start(terms.rules) }
  fitting.offer_solution()
  if fitting.is_cheapest() { return fitting }
  fitting.clique_floor = crowds.least_cost(terms)

  // The dolls' first fit places the essential items before any others. If they're scattered, it's
  // often cheaper to place them as they come.
  fitting.offer(fitting.dolls.advance())
  if not fitting.is_finished() and terms.stakes.any(stake => stake.is_essential) {
    fitting.offer(greedy.complete(Draft(terms)))
  }

  fitting
}

// Whether no fit costs less than `best`.
pub fn Fitting.is_cheapest(self) -> Bool { @best is some(best) and best.cost <= @floor() }

// Whether it has shown that there's no fit.
pub fn Fitting.is_impossible(self) -> Bool { @dolls.is_impossible() }

// No fit costs less than this.
fn Fitting.floor(self) -> Int { max(@clique_floor, @dolls.floor()) }

fn Fitting.is_finished(self) -> Bool { @is_cheapest() or @dolls.is_finished() }

fn Fitting.step(edit self) {
  @offer(@dolls.step())

  // Solving can't help once something has to be left out.
  if @floor() > 0 { return }
  if edit @solving is some(search) { search.run(1) }
  @offer_solution()
}

// Offers solving's colouring, if it has found one that's within the limit.
fn Fitting.offer_solution(edit self) {
  search = @solving else return
  if search.best is some(found) and found.colour_count <= @terms.limit {
    @offer(greedy.finish(Draft.of(@terms, found.colours)))
  }
}

fn Fitting.offer(edit self, take candidate: Candidate?) {
  cost = candidate?.cost else return
  if @best is some(best) and best.cost <= cost { return }
  @best = candidate
}
