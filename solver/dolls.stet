// Finds the least cost by branch and bound over which items to keep (Russian doll search).
//
// The nth *doll* is the problem with just the essential items and the first n others. The dolls are
// solved from the smallest up. Each one's items are decided from the last to the first, so the
// undecided ones are a smaller doll, whose least cost is known and has still to be paid.
//
// Only Kept deals with colours, so a choice of items isn't tried again for each way to colour it.

part proofs/dolls

import ./cost_bound { CostBound }
import ./greedy { Candidate }
import ./kept { Kept, are_too_many }
import ./limits { too_many_conflicts }
import ./terms { Terms, has_colour, max_cost, some_items_cost_no_more_than_all }

pub type Dolls {
  kept: Kept,
  // The items that aren't essential.
  order: List<Size>,
  // The least cost of each doll that's been solved. The next one is the current doll.
  floors: List<Int> = [0],
  // The search of the current doll looks only for costs below this.
  ceiling: Int = 0,
  // This is empty between one doll and the next.
  decisions: List<Decision> = [],
  // The colours of a whole fit that's the best so far for the latest doll. Its choices are tried
  // first.
  guide: List<Int?>,
  // Steps that have been taken towards work that needs several.
  saved_steps: Size = 0,
  essentials: ProofOnly<List<Size>>,
}
  claim are_apart(@kept.draft.terms, @essentials, @order)
  claim 1 <= @floors.size <= @order.size + 1 and are_floors(@kept.draft.terms, @order, @floors)
  claim @kept.items == @essentials + kept_by(@decisions)
  claim if @decisions.last() is some(latest) { latest.is_kept or @kept.trial is :passed }
  claim @guide.size == @kept.draft.colours.size
  claim if @decisions.size > 0 {
    @decisions.size <= @floors.size <= @order.size
      and 0 <= @ceiling <= @floors.size * max_cost
      and is_trail(
        Doll { terms: @kept.draft.terms, items: @order[..@floors.size], ceiling: @ceiling },
        @decisions,
      )
  }

// It's final if the other choice needn't be tried. `spent` is the cost that it and the decisions
// before it leave out.
type Decision { item: Size, is_kept: Bool, is_final: Bool, spent: Int }

pub fn Dolls.new(terms: Terms) -> Dolls {
  claim identical(result.terms(), terms)
  claim result.has_passed() or terms.stakes.any(stake => stake.is_essential)
  claim never panics

  optional = terms.by_conflicts.filter(item => not terms.stakes[item].is_essential)
  kept = Kept(terms)
  Dolls {
    essentials: proof_only(kept.items),
    guide: kept.draft.colours,
    kept,
    order: optional.reversed(),
  }
}

pub fn Dolls.terms(self) -> read Terms { @kept.draft.terms }

// What the search has shown so far.
pub fn Dolls.bound(self) -> CostBound {
  claim result.holds_for(@terms())
  claim never panics

  CostBound { floor: @floor(), is_impossible: @is_impossible() }
}

// No fit costs less than this.
fn Dolls.floor(self) -> Int {
  claim 0 <= result <= @terms().stakes.size * max_cost and @terms().cost_at_least(result)

  proof some_items_cost_no_more_than_all(
    @terms(),
    @order[..@floors.size - 1],
    @floors[@floors.size - 1],
  )
  @floors[@floors.size - 1]
}

// Whether it has shown that there's no fit.
fn Dolls.is_impossible(self) -> Bool {
  claim if result { @terms().are_impossible() }

  @decisions.is_empty() and @kept.trial is :failed
}

fn Dolls.is_finished(self) -> Bool {
  @is_impossible() or (@kept.trial is :passed and @floors.size > @order.size)
}

// Makes the quick pass, and returns a fit if that places all the essential items.
internal fn Dolls.start(edit self) -> Candidate? {
  claim identical(@terms(), (old self).terms())
  claim if result is some(found) {
    found.is_right_for(@terms())
  } else {
    not (old self).has_passed()
  }

  claim never panics except [too_many_conflicts]
  claim before too_many_conflicts { (old self).terms().have_too_many_conflicts() }

  if @kept.trial is :passed { @complete() } else { @advance() }
}

pub spec fn Dolls.has_passed(self) -> Bool { @kept.trial is :passed }

// Takes one step, and returns a fit if that makes one.
internal fn Dolls.step(edit self) -> Candidate? {
  claim identical(@terms(), (old self).terms())
  claim if result is some(found) { found.is_right_for(@terms()) }
  claim never panics except [too_many_conflicts]
  claim before too_many_conflicts { (old self).terms().have_too_many_conflicts() }

  if @saved_steps + 1 < @steps_needed() {
    @saved_steps += 1
    return none
  }

  @saved_steps = 0
  @advance()
}

// Work that colours many items at once needs a step for each, so that a step is about as quick in a
// large problem as in a small one.
fn Dolls.steps_needed(self) -> Int {
  match @kept.trial {
    :waiting => @kept.items.size
    :passed if @undecided() == 0 => @guide.size
    :passed | :failed | :searching(_) => 1
  }
}

// Does the next piece of work, and returns a fit if that makes one.
fn Dolls.advance(edit self) -> Candidate? {
  claim identical(@terms(), (old self).terms())
  claim if result is some(found) { found.is_right_for(@terms()) }
  claim never panics except [too_many_conflicts]
  claim before too_many_conflicts { (old self).terms().have_too_many_conflicts() }

  if @is_finished() { return none }
  if @kept.trial is :waiting | :searching(_) {
    @kept.advance()
    if @kept.trial is :passed and @decisions.is_empty() { return @complete() }
  } else if @decisions.is_empty() {
    @open_doll()
  } else if @kept.trial is :failed or @is_too_dear() {
    proof a_failed_trial_is_a_dead_end(self)
    @turn_back()
  } else if @undecided() > 0 {
    @decide(is_kept: @guide[@next_item()] is not none, is_final: false)
  } else {
    proof a_trail_goes_in_order(@doll(), @decisions)
    proof a_lower_ceiling_keeps_the_trail(@doll(), @decisions, @spent())
    @ceiling = @spent()
    return @complete()
  }

  none
}

// The guide is the cheapest for the last doll, so it's the cheapest for this one too if it keeps
// the new item. Otherwise, only keeping that item could beat it.
fn Dolls.open_doll(edit self) {
  proved require @kept.trial is :passed and @decisions.is_empty() and @floors.size <= @order.size

  claim identical(@terms(), (old self).terms())
  claim never panics

  item = @next_item()
  if @guide[item] is not none {
    @floors.push(@floor())
  } else {
    @ceiling = @floor() + @terms().stakes[item].cost
    @decide(is_kept: true, is_final: true)
  }
}

fn Dolls.decide(edit self, is_kept: Bool, is_final: Bool) {
  proved require @kept.trial is :passed and @decisions.size < @floors.size <= @order.size
  proved require 0 <= @ceiling <= @floors.size * max_cost
  proved require if is_final {
    is_forced(@doll(), @decisions, @next_item(), is_kept)
  } else {
    @decisions.size > 0
  }

  claim identical(@terms(), (old self).terms())
  claim never panics

  item = @next_item()
  proof a_trail_goes_in_order(@doll(), @decisions)
  spent = @spent() + if is_kept { 0 } else { @terms().stakes[item].cost }
  @decisions.push(Decision { item, is_kept, is_final, spent })
  if is_kept { @kept.push(item) }
}

// Takes back decisions until one is worth reversing. If none is, the doll is solved.
fn Dolls.turn_back(edit self) {
  proved require @decisions.size > 0 and is_dead_end(@doll(), @decisions)

  claim identical(@terms(), (old self).terms())
  claim never panics

  while @decisions.size > 0 {
    // Each pass turns one dead end into an earlier one.
    invariant is_dead_end(@doll(), @decisions)
    decreases @decisions.size

    undone = @take_back()
    proof a_dead_end_forces_the_other_choice(@doll(), @decisions, undone)
    if not undone.is_final and not @is_too_dear() {
      @decide(is_kept: not undone.is_kept, is_final: true)
      return
    }
  }

  @floors.push(@ceiling)
}

fn Dolls.take_back(edit self) -> Decision {
  proved require @decisions.size > 0

  claim identical(@terms(), (old self).terms()) and @order == old @order
  claim @floors == old @floors and @ceiling == old @ceiling
  claim old @decisions == @decisions + [result] and @kept.trial is :passed
  claim never panics

  undone = @decisions.pop() else panic("there's no decision")
  if undone.is_kept { @kept.pop() }
  undone
}

// Makes a whole fit that has the kept items, and takes it as the guide.
fn Dolls.complete(edit self) -> Candidate {
  proved require @kept.trial is :passed

  claim identical(@terms(), (old self).terms())
  claim result.is_right_for(@terms())
  claim never panics

  found = greedy.complete(@kept.draft) else panic("an essential item wasn't kept")
  @guide = found.colours
  found
}

fn Dolls.is_too_dear(self) -> Bool {
  proved require @decisions.size > 0

  claim if result { is_dead_end(@doll(), @decisions) } else { @spent() < @ceiling }
  claim never panics

  proof a_trail_goes_in_order(@doll(), @decisions)
  proof too_dear_is_a_dead_end(self)
  max(@floor(), @spent() + @floors[@undecided()]) >= @ceiling
}

fn Dolls.spent(self) -> Int { @decisions.last()?.spent else 0 }

// How many of the current doll's items are still to be decided.
fn Dolls.undecided(self) -> Int { @floors.size - @decisions.size }

fn Dolls.next_item(self) -> Size { @order[@undecided() - 1] }
