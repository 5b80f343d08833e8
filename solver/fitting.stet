// Looks for the cheapest fit, by two searches side by side. One is for the least cost, a block at a
// time if the problem splits into them. The other is the one that solving would make, so that
// nothing is left out whenever that keeps to the limit.
//
// The budget decides only when to stop, and never what comes next. That's why a bigger one can't
// give a worse answer.

import ./block_search { BlockSearch }
import ./blocks { Block, Excerpt, are_blocks_of, are_excerpts_of, blocks_in, split }
import ./cost_bound { CostBound }
import ./dolls { Dolls }
import ./draft { Draft }
import ./findings { Findings, as_fit }
import ./greedy { Candidate }
import ./limits { too_many_conflicts }
import ./rules { distinct }
import ./search { Found, Search, after }
import ./terms { Terms, in_use }

type Fitting {
  terms: read Terms,
  findings: Findings,
  cost_search: CostSearch,
  // This is none if solving's lower bound shows that there's no colouring.
  solving: Search?,
}
  claim @findings.are_right_for(@terms) and identical(@cost_search.terms(), @terms)
  claim if @solving is some(search) {
    identical(search.rules(), @terms.rules) and search.has_missed_nothing()
  }

type CostSearch = whole(Dolls) | by_block(BlockSearch)

// Makes the quick pass, and then takes at most `budget` steps of each search.
pub fn within(terms: Terms, budget: Int) -> Findings {
  require budget >= 0

  claim result.are_right_for(terms)
  claim result.best is not none or terms.stakes.any(stake => stake.is_essential)
  claim keeps_a_preferred_colouring(terms, result.best)
  claim if Search.start(terms.rules, Found.preferred(terms.rules)) is some(first) {
    leaves_nothing_out_if_solved(terms, result.best, after(first, budget))
  }

  claim never panics except [too_many_conflicts]
  claim before too_many_conflicts { terms.have_too_many_conflicts() }

  quick = Fitting.start(terms)

  // Splitting the problem would slow the quick pass, and is no use without steps.
  if budget == 0 or quick.findings.are_final() { return quick.findings_after(budget) }
  excerpts = quick.split() else return quick.findings_after(budget)
  blocks = blocks_in(terms, excerpts)
  quick.by_block(blocks).findings_after(budget)
}

// Makes the quick pass.
fn Fitting.start(terms: Terms) -> Fitting {
  claim identical(result.solving, Search.start(terms.rules, Found.preferred(terms.rules)))
    and result.leaves_nothing_out_if_solved(result.solving)
  claim keeps_a_preferred_colouring(terms, result.findings.best)
  claim identical(result.terms, terms)
  claim result.findings.best is not none or terms.stakes.any(stake => stake.is_essential)
  claim never panics except [too_many_conflicts]
  claim before too_many_conflicts { terms.have_too_many_conflicts() }

  // Fewer colours don't make a fit any better, so the preferred ones come before solving's.
  preferred = Found.preferred(terms.rules)
  var findings = Findings {}, dolls = Dolls(terms)
  findings.offer(terms, as_fit(terms, preferred))
  solving = Search.start(terms.rules, preferred)
  if solving is some(search) { findings.offer(terms, as_fit(terms, search.best)) }
  if not findings.is_cheapest() {
    findings.bound = CostBound.from_cliques(terms)
    findings.offer(terms, dolls.start())
    findings.bound.raise(dolls.bound())
  }

  // The dolls' first fit places the essential items before any others. If they're scattered, it's
  // often cheaper to place them as they come.
  if not findings.are_final() and terms.stakes.any(stake => stake.is_essential) {
    findings.offer(terms, greedy.complete(Draft(terms)))
  }

  Fitting { terms, findings, cost_search: :whole(dolls), solving }
}

// Copies out the blocks that might do better, or returns none if the problem can't be split.
fn Fitting.split(self) -> List<Excerpt>? {
  claim if result is some(excerpts) { are_excerpts_of(@terms, excerpts) }
  claim never panics

  best = @findings.best else return split(@terms, List<Int?>.filled(@terms.item_count(), none))
  split(@terms, best.colours)
}

// Has the search for the least cost go on by these blocks.
fn Fitting.by_block(take self, blocks: [Block]) -> Fitting {
  proved require are_blocks_of(@terms, blocks)

  claim identical(result, Fitting { ..old self, cost_search: result.cost_search })
  claim never panics except [too_many_conflicts]
  claim before too_many_conflicts { (old @terms).have_too_many_conflicts() }

  @cost_search = :by_block(BlockSearch(@terms, blocks, @findings.best))
  self
}

fn Fitting.findings_after(take self, budget: Int) -> Findings {
  require budget >= 0
  proved require @leaves_nothing_out_if_solved(@solving)

  @run(budget)
  @findings
}

fn Fitting.run(edit self, budget: Int) {
  require budget >= 0
  proved require @leaves_nothing_out_if_solved(@solving)

  claim identical(@terms, old @terms) and @findings.cost_no_more_than(old @findings)
  claim identical(some(self), (old self).later(budget))
  claim every fewer in 0..=budget { @is_no_worse_than((old self).later(fewer)) }
  claim if old @solving is some(first) { @leaves_nothing_out_if_solved(after(first, budget)) }
  claim never panics except [too_many_conflicts]
  claim before too_many_conflicts { (old @terms).have_too_many_conflicts() }

  for taken in 0..budget {
    invariant identical(@terms, old @terms)
      and @findings.cost_no_more_than(old @findings)
      and @leaves_nothing_out_if_solved(@solving)
    invariant identical(some(self), (old self).later(taken))
    invariant every fewer in 0..=taken { @is_no_worse_than((old self).later(fewer)) }
    invariant if old @solving is some(first) {
      @terms.cost_at_least(1) or identical(@solving, after(first, taken))
    }

    if @findings.are_final() {
      proof a_finished_fitting_stays(old self, taken, budget)
      break
    }

    @step()
  }

  proof if old @solving is some(first)
      and after(first, budget) is some(search)
      and search.best is some(found) {
    a_colouring_costs_nothing(@terms, found)
  }
}

fn Fitting.step(edit self) {
  claim if (old self).leaves_nothing_out_if_solved(old @solving) {
    @leaves_nothing_out_if_solved(@solving)
  }

  claim if old @solving is some(search) {
    @terms.cost_at_least(1) or (@solving is not none and identical(@solving, after(search, 1)))
  }

  claim identical(@terms, old @terms) and @findings.cost_no_more_than(old @findings)
  claim never panics except [too_many_conflicts]
  claim before too_many_conflicts { (old @terms).have_too_many_conflicts() }

  (fit, bound) = @cost_search.step()
  @findings.offer(@terms, fit)
  @findings.bound.raise(bound)

  // Solving can't help once something has to be left out.
  if @findings.bound.floor == 0 and edit @solving is some(search) {
    search.run(1)
    @findings.offer(@terms, as_fit(@terms, search.best))
  }
}

// Takes one step. Returns the fit that this makes, if any, and what the search has shown so far.
fn CostSearch.step(edit self) -> (Candidate?, CostBound) {
  claim identical(@terms(), (old self).terms()) and result.1.holds_for(@terms())
  claim if result.0 is some(found) { found.is_right_for(@terms()) }
  claim never panics except [too_many_conflicts]
  claim before too_many_conflicts { (old self).terms().have_too_many_conflicts() }

  match edit self {
    :whole(dolls) => (dolls.step(), dolls.bound())
    :by_block(search) => (search.step(), search.bound)
  }
}

spec fn CostSearch.terms(self) -> Terms {
  match self {
    :whole(dolls) => dolls.terms()
    :by_block(search) => search.terms
  }
}

// Whether it keeps all that an earlier one had found or shown.
spec fn Fitting.is_no_worse_than(self, earlier: Fitting?) -> Bool {
  before = earlier else return false
  if before.findings.are_final() {
    identical(self, before)
  } else {
    @findings.cost_no_more_than(before.findings)
  }
}

spec fn Fitting.leaves_nothing_out_if_solved(self, solving: Search?) -> Bool {
  leaves_nothing_out_if_solved(@terms, @findings.best, solving)
}

// Whether nothing is left out, if this search has a colouring within the limit.
pub spec fn leaves_nothing_out_if_solved(terms: Terms, fit: Candidate?, solving: Search?) -> Bool {
  if solving is some(search) and search.best is some(found) and found.colour_count <= terms.limit {
    fit is some(best) and best.cost <= 0
  }
}

// Whether the fit is the colouring that the preferences make, if they make one within the limit.
pub spec fn keeps_a_preferred_colouring(terms: Terms, fit: Candidate?) -> Bool {
  every colours: List<Int> {
    if terms.rules.prefer_colouring(colours) and distinct(colours).size <= terms.limit {
      fit is some(best) and best.cost == 0 and best.has_colours_if_in_range(terms, colours)
    }
  }
}

// The fitting after some steps, or none if one of them would panic.
spec fn Fitting.later(self, steps: Int) -> Fitting? {
  if steps <= 0 { return self }
  before = try @later(steps - 1)
  if before.findings.are_final() { before } else { stepped(before) }
}

// Only proofs call this, since they can't call a method that edits.
fn stepped(fitting: Fitting) -> Fitting? {
  var next = copy fitting
  next.step()
  next
}

pub proof fn more_steps_fit_no_worse(terms: Terms, fewer: Int, more: Int) {
  require 0 <= fewer <= more

  claim if within(terms, fewer) returns earlier and within(terms, more) returns later {
    if earlier.best is some(before) {
      later.best is some(best)
        and best.cost <= before.cost
        and (later.is_cheapest() or not earlier.is_cheapest())
    } else {
      not earlier.bound.is_impossible or (later.bound.is_impossible and later.best is none)
    }
  } by {
    cases fewer == 0
  }
}

proof fn a_finished_fitting_stays(first: Fitting, fewer: Int, more: Int) {
  require 0 <= fewer <= more, first.later(fewer) is some(fitting) and fitting.findings.are_final()
  decreases more

  claim every steps in fewer..=more { identical(first.later(steps), first.later(fewer)) }

  if fewer < more { a_finished_fitting_stays(first, fewer, more - 1) }
}

proof fn a_colouring_costs_nothing(terms: Terms, found: Found) {
  require terms.rules.are_met_by(found.colours)

  claim found.colour_count > terms.limit or not (terms.cost_at_least(1) or terms.are_impossible())

  all = found.colours.map(colour => some(colour))
  pigeonhole(in_use(all), colour => colour, distinct(found.colours))
}
