// Finds the least cost by branch and bound over which items to keep (Russian doll search).
//
// The nth *doll* is the problem with just the essential items and the first n others. The dolls are
// solved from the smallest up. Each one's items are decided from the last to the first, so the
// undecided ones are a smaller doll, whose least cost is known and has still to be paid.
//
// Only Kept deals with colours, so a choice of items isn't tried again for each way to colour it.

import ./greedy { Candidate }
import ./kept { Kept }
import ./terms { Terms }

pub type Dolls {
  kept: Kept,
  // The items that aren't essential.
  order: List<Size>,
  // The least cost of each doll that's been solved. The next one is the current doll.
  floors: List<Int> = [0],
  // The search of the current doll looks only for costs below this.
  ceiling: Int = 0,
  // This is empty between one doll and the next.
  decisions: List<Decision> = [],
  // The colours of a whole fit that's the best so far for the latest doll. Its choices are tried
  // first.
  guide: List<Int?> = [],
  // Steps that have been taken towards work that needs several.
  saved_steps: Size = 0,
}

// It's final if the other choice needn't be tried. `spent` is the cost that it and the decisions
// before it leave out.
type Decision { item: Size, is_kept: Bool, is_final: Bool, spent: Int }

pub fn Dolls.new(terms: Terms) -> Dolls {
  optional = terms.by_conflicts.filter(item => not terms.stakes[item].is_essential)
  Dolls { kept: Kept(terms), order: optional.reversed() }
}

// No fit costs less than this.
pub fn Dolls.floor(self) -> Int { @floors[@floors.size - 1] }

// Whether it has shown that there's no fit.
pub fn Dolls.is_impossible(self) -> Bool { @decisions.is_empty() and @kept.trial is :failed }

pub fn Dolls.is_finished(self) -> Bool {
  @is_impossible() or (@kept.trial is :passed and @floors.size > @order.size)
}

// Takes one step, and returns a fit if that makes one.
internal fn Dolls.step(edit self) -> Candidate? {
  if @saved_steps + 1 < @steps_needed() {
    @saved_steps += 1
    return none
  }

  @saved_steps = 0
  @advance()
}

// Work that colours many items at once needs a step for each, so that a step is about as quick in a
// large problem as in a small one.
fn Dolls.steps_needed(self) -> Int {
  match @kept.trial {
    :waiting => @kept.items.size
    :passed if @undecided() == 0 => @guide.size
    :passed | :failed | :searching(_) => 1
  }
}

// Does the next piece of work, and returns a fit if that makes one.
internal fn Dolls.advance(edit self) -> Candidate? {
  if @is_finished() { return none }
  if @kept.trial is :waiting | :searching(_) {
    @kept.advance()
    if @kept.trial is :passed and @decisions.is_empty() { return @complete() }
  } else if @decisions.is_empty() {
    @open_doll()
  } else if @kept.trial is :failed or @is_too_dear() {
    @turn_back()
  } else if @undecided() > 0 {
    @decide(is_kept: @guide[@next_item()] is not none, is_final: false)
  } else {
    @ceiling = @spent()
    return @complete()
  }

  none
}

// The guide is the cheapest for the last doll, so it's the cheapest for this one too if it keeps
// the new item. Otherwise, only keeping that item could beat it.
fn Dolls.open_doll(edit self) {
  item = @next_item()
  if @guide[item] is not none {
    @floors.push(@floor())
  } else {
    @ceiling = @floor() + @kept.draft.terms.stakes[item].cost
    @decide(is_kept: true, is_final: true)
  }
}

fn Dolls.decide(edit self, is_kept: Bool, is_final: Bool) {
  item = @next_item()
  spent = @spent() + if is_kept { 0 } else { @kept.draft.terms.stakes[item].cost }
  @decisions.push(Decision { item, is_kept, is_final, spent })
  if is_kept { @kept.push(item) }
}

// Takes back decisions until one is worth reversing. If none is, the doll is solved.
fn Dolls.turn_back(edit self) {
  while @decisions.pop() is some(undone) {
    if undone.is_kept { @kept.pop() }
    if not undone.is_final and not @is_too_dear() {
      @decide(is_kept: not undone.is_kept, is_final: true)
      return
    }
  }

  @floors.push(@ceiling)
}

// Makes a whole fit that has the kept items, and takes it as the guide.
fn Dolls.complete(edit self) -> Candidate {
  found = greedy.complete(@kept.draft) else panic("an essential item wasn't kept")
  @guide = found.colours
  found
}

fn Dolls.is_too_dear(self) -> Bool { max(@floor(), @spent() + @floors[@undecided()]) >= @ceiling }

fn Dolls.spent(self) -> Int { @decisions.last()?.spent else 0 }

// How many of the current doll's items are still to be decided.
fn Dolls.undecided(self) -> Int { @floors.size - @decisions.size }

fn Dolls.next_item(self) -> Size { @order[@undecided() - 1] }
