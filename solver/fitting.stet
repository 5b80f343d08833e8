// Looks for the cheapest fit, by two searches side by side. One is for the least cost, a block at a
// time if the problem splits into them. The other is the one that solving would make, so that
// nothing is left out whenever that keeps to the limit.
//
// The budget decides only when to stop, and never what comes next. That's why a bigger one can't
// give a worse answer.

import ./block_search { BlockSearch }
import ./blocks { Block, are_blocks_of, split, terms_of }
import ./cost_bound { CostBound }
import ./dolls { Dolls }
import ./draft { Draft }
import ./greedy { Candidate }
import ./limits { too_many_conflicts }
import ./refill { with_wishes_granted }
import ./rules { distinct }
import ./search { Found, Search, after }
import ./terms { Terms, in_use }
import ./wishes { denies_no_wish, loses_no_item_or_wish }

// What a fitting had found and shown when it stopped.
pub data Verdict { best: Candidate?, is_cheapest: Bool, is_impossible: Bool }

type Fitting {
  terms: read Terms,
  best: Candidate? = none,
  dolls: Dolls,
  // If there's one of these, it searches in place of the dolls.
  by_block: BlockSearch? = none,
  bound: CostBound = CostBound {},
  // This is none if solving's lower bound shows that there's no colouring.
  solving: Search?,
}
  claim identical(@dolls.terms(), @terms) and @bound.holds_for(@terms)
  claim if @by_block is some(search) { identical(search.terms, @terms) }
  claim if @best is some(best) {
    best.is_right_for(@terms) and denies_no_wish(@terms.rules, best.colours)
  }
  claim if @solving is some(search) {
    identical(search.rules(), @terms.rules) and search.has_missed_nothing()
  }

// Makes the quick pass, and then takes at most `budget` steps of each search.
pub fn within(terms: Terms, budget: Int) -> Verdict {
  require budget >= 0

  claim if result.best is some(best) {
    best.is_right_for(terms)
      and denies_no_wish(terms.rules, best.colours)
      and if result.is_cheapest { terms.cost_at_least(best.cost) } else { best.cost > 0 }
  } else {
    terms.stakes.any(stake => stake.is_essential)
  }

  claim if result.is_impossible { terms.are_impossible() }
  claim keeps_a_preferred_colouring(terms, result.best)
  claim if Search.start(terms.rules, Found.preferred(terms.rules)) is some(first) {
    leaves_nothing_out_if_solved(terms, result.best, after(first, budget))
  }

  claim never panics except [too_many_conflicts]
  claim before too_many_conflicts { terms.have_too_many_conflicts() }

  quick = Fitting.start(terms)

  // Splitting the problem would slow the quick pass, and is no use without steps.
  blocks = if budget == 0 or quick.is_finished() { [] } else { quick.open_blocks() }
  block_terms = terms_of(blocks)
  var fitting = quick.with_blocks(blocks, block_terms)
  fitting.run(budget)
  fitting.verdict()
}

// Makes the quick pass.
fn Fitting.start(terms: Terms) -> Fitting {
  claim identical(result.solving, Search.start(terms.rules, Found.preferred(terms.rules)))
    and result.leaves_nothing_out_if_solved(result.solving)
  claim keeps_a_preferred_colouring(terms, result.best)
  claim identical(result.terms, terms)
  claim result.best is not none or terms.stakes.any(stake => stake.is_essential)
  claim never panics except [too_many_conflicts]
  claim before too_many_conflicts { terms.have_too_many_conflicts() }

  // Unlike solving, a fit gains nothing from fewer colours, so the preferred ones are offered
  // first.
  preferred = Found.preferred(terms.rules)
  preferred_fit = as_fit(terms, preferred)
  var fitting = Fitting {
    terms,
    dolls: Dolls(terms),
    solving: Search.start(terms.rules, preferred),
  }

  fitting.offer(preferred_fit)
  fitting.offer_solution()
  if fitting.is_cheapest() { return fitting }
  fitting.bound = CostBound.from_cliques(terms)

  // The dolls' first fit places the essential items before any others. If they're scattered, it's
  // often cheaper to place them as they come.
  fitting.offer(fitting.dolls.start())
  fitting.bound.raise(fitting.dolls.bound())
  if not fitting.is_finished() and terms.stakes.any(stake => stake.is_essential) {
    fitting.offer(greedy.complete(Draft(terms)))
  }

  fitting
}

// Returns the blocks to search one by one, or no blocks if the problem can't be split.
fn Fitting.open_blocks(self) -> List<Block> {
  claim result.is_empty() or are_blocks_of(@terms, result)
  claim never panics

  best = @best else return split(@terms, List<Int?>.filled(@terms.item_count(), none))
  split(@terms, best.colours)
}

// Has the search go by these blocks, if there are any. It only borrows them and their terms.
fn Fitting.with_blocks(take self, blocks: [Block], block_terms: [Terms]) -> Fitting {
  proved require blocks.is_empty() or are_blocks_of(@terms, blocks)
  proved require block_terms.size == blocks.size
    and every at, block in blocks { block.has_terms(block_terms[at]) }

  claim identical(result, Fitting { ..old self, by_block: result.by_block })
  claim if blocks.is_empty() { identical(result, old self) }
  claim never panics except [too_many_conflicts]
  claim before too_many_conflicts { (old @terms).have_too_many_conflicts() }

  if not blocks.is_empty() { @by_block = BlockSearch(@terms, blocks, block_terms, @best) }
  self
}

fn Fitting.verdict(take self) -> Verdict {
  Verdict { is_cheapest: @is_cheapest(), is_impossible: @bound.is_impossible, best: take @best }
}

// Whether no fit costs less than `best`.
fn Fitting.is_cheapest(self) -> Bool {
  claim if @best is some(best) {
    if result { @terms.cost_at_least(best.cost) } else { best.cost > 0 }
  }

  @bound.is_met_by(@best?.cost)
}

fn Fitting.is_finished(self) -> Bool { @bound.ends_search(@best?.cost) }

fn Fitting.run(edit self, budget: Int) {
  require budget >= 0
  proved require @leaves_nothing_out_if_solved(@solving)

  claim identical(@terms, old @terms) and @costs_no_more_than(old self)
  claim identical(some(self), (old self).later(budget))
  claim every fewer in 0..=budget { @is_no_worse_than((old self).later(fewer)) }
  claim if old @solving is some(first) { @leaves_nothing_out_if_solved(after(first, budget)) }
  claim never panics except [too_many_conflicts]
  claim before too_many_conflicts { (old @terms).have_too_many_conflicts() }

  for taken in 0..budget {
    invariant identical(@terms, old @terms)
      and @costs_no_more_than(old self)
      and @leaves_nothing_out_if_solved(@solving)
    invariant identical(some(self), (old self).later(taken))
    invariant every fewer in 0..=taken { @is_no_worse_than((old self).later(fewer)) }
    invariant if old @solving is some(first) {
      @terms.cost_at_least(1) or identical(@solving, after(first, taken))
    }

    if @is_finished() {
      proof a_finished_fitting_stays(old self, taken, budget)
      break
    }

    @step()
  }

  proof if old @solving is some(first)
      and after(first, budget) is some(search)
      and search.best is some(found) {
    a_colouring_costs_nothing(@terms, found)
  }
}

fn Fitting.step(edit self) {
  claim if (old self).leaves_nothing_out_if_solved(old @solving) {
    @leaves_nothing_out_if_solved(@solving)
  }

  claim if old @solving is some(search) {
    @terms.cost_at_least(1) or (@solving is not none and identical(@solving, after(search, 1)))
  }

  claim identical(@terms, old @terms) and @costs_no_more_than(old self)
  claim never panics except [too_many_conflicts]
  claim before too_many_conflicts { (old @terms).have_too_many_conflicts() }

  (fit, bound) = if edit @by_block is some(search) {
    (search.step(), search.bound)
  } else {
    (@dolls.step(), @dolls.bound())
  }

  @offer(fit)
  @bound.raise(bound)

  // Solving can't help once something has to be left out.
  if @bound.floor > 0 { return }
  if edit @solving is some(search) { search.run(1) }
  @offer_solution()
}

// Offers solving's colouring, if it has found one that's within the limit.
fn Fitting.offer_solution(edit self) {
  claim @leaves_nothing_out_if_solved(@solving)
  claim if old @best is some(best) { best.cost > 0 or identical(@best, old @best) }
  claim identical(self, Fitting { ..old self, best: @best }) and @costs_no_more_than(old self)
  claim never panics

  if @solving is some(search) { @offer(as_fit(@terms, search.best)) }
}

// Returns the fit that a colouring makes, if there is one and it's within the limit.
fn as_fit(terms: Terms, colouring: Found?) -> Candidate? {
  proved require if colouring is some(found) { terms.rules.are_met_by(found.colours) }

  claim if result is some(fit) { fit.is_right_for(terms) }
  claim if colouring is some(found) and found.colour_count <= terms.limit {
    result is some(fit) and fit.cost == 0 and fit.has_colours_if_in_range(terms, found.colours)
  } else {
    result is none
  }

  claim never panics

  found = try colouring
  if found.colour_count > terms.limit { return none }
  numbers = terms.renumbered(found.colours)
  colours = numbers.map(colour => some(colour))
  proof pigeonhole(in_use(colours), colour => colour, distinct(numbers))
  greedy.finish(Draft.of(terms, colours))
}

fn Fitting.offer(edit self, take candidate: Candidate?) {
  proved require if candidate is some(found) { found.is_right_for(@terms) }

  claim identical(self, Fitting { ..old self, best: @best }) and @costs_no_more_than(old self)
  claim if old candidate is some(found) { @best is some(best) and best.cost <= found.cost }
  claim if old @best is some(best) {
    best.cost > 0 or identical(@best, old @best)
  } else if old candidate is some(found) {
    @best is some(best) and loses_no_item_or_wish(@terms.rules, best.colours, found.colours)
  }

  fit = take candidate else return
  if @best is some(best) and best.cost <= fit.cost { return }
  @best = with_wishes_granted(@terms, fit)
}

spec fn Fitting.costs_no_more_than(self, earlier: Fitting) -> Bool {
  before = earlier.best else return true
  @best is some(best) and best.cost <= before.cost
}

// Whether it keeps all that an earlier one had found or shown.
spec fn Fitting.is_no_worse_than(self, earlier: Fitting?) -> Bool {
  before = earlier else return false
  if before.is_finished() { identical(self, before) } else { @costs_no_more_than(before) }
}

spec fn Fitting.leaves_nothing_out_if_solved(self, solving: Search?) -> Bool {
  leaves_nothing_out_if_solved(@terms, @best, solving)
}

// Whether nothing is left out, if this search has a colouring within the limit.
pub spec fn leaves_nothing_out_if_solved(terms: Terms, fit: Candidate?, solving: Search?) -> Bool {
  if solving is some(search) and search.best is some(found) and found.colour_count <= terms.limit {
    fit is some(best) and best.cost <= 0
  }
}

// Whether the fit is the colouring that the preferences make, if they make one within the limit.
pub spec fn keeps_a_preferred_colouring(terms: Terms, fit: Candidate?) -> Bool {
  every colours: List<Int> {
    if terms.rules.prefer_colouring(colours) and distinct(colours).size <= terms.limit {
      fit is some(best) and best.cost == 0 and best.has_colours_if_in_range(terms, colours)
    }
  }
}

// The fitting after some steps, or none if one of them would panic.
spec fn Fitting.later(self, steps: Int) -> Fitting? {
  if steps <= 0 { return self }
  before = try @later(steps - 1)
  if before.is_finished() { before } else { stepped(before) }
}

// Only proofs call this, since they can't call a method that edits.
fn stepped(fitting: Fitting) -> Fitting? {
  var next = copy fitting
  next.step()
  next
}

pub proof fn more_steps_fit_no_worse(terms: Terms, fewer: Int, more: Int) {
  require 0 <= fewer <= more

  claim if within(terms, fewer) returns earlier and within(terms, more) returns later {
    if earlier.best is some(before) {
      later.best is some(best)
        and best.cost <= before.cost
        and (later.is_cheapest or not earlier.is_cheapest)
    } else {
      not earlier.is_impossible or (later.is_impossible and later.best is none)
    }
  } by {
    cases fewer == 0
  }
}

proof fn a_finished_fitting_stays(first: Fitting, fewer: Int, more: Int) {
  require 0 <= fewer <= more, first.later(fewer) is some(fitting) and fitting.is_finished()
  decreases more

  claim every steps in fewer..=more { identical(first.later(steps), first.later(fewer)) }

  if fewer < more { a_finished_fitting_stays(first, fewer, more - 1) }
}

proof fn a_colouring_costs_nothing(terms: Terms, found: Found) {
  require terms.rules.are_met_by(found.colours)

  claim found.colour_count > terms.limit or not (terms.cost_at_least(1) or terms.are_impossible())

  all = found.colours.map(colour => some(colour))
  pigeonhole(in_use(all), colour => colour, distinct(found.colours))
}
