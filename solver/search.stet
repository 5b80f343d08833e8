// Branch and bound over DSATUR's moves. Its first descent is the quick pass, and after each
// colouring it looks only for ones with fewer colours.
//
// At a dead end it goes straight back to the latest move that's to blame (conflict-directed
// backjumping), so that a hard part of a problem isn't searched again for each way to colour an
// unrelated part.
//
// The budget decides only when to stop, and never which move comes next. That's why a bigger one
// can't give a worse answer.

import ./blame { Blame }
import ./bounds
import ./moves { Move, is_option }
import ./palette { Palette }
import ./partial { Partial }
import ./rules { Rules, count_colours, distinct }

pub type Search {
  partial: Partial,
  blame: Blame,
  pub readonly lower_bound: Size,
  pub readonly best: Found? = none,
  // This is none once nothing better can exist.
  next_move: Move? = none,
}
  claim if @next_move is some(move) { is_option(@partial.palette, @partial.moves, move) }

pub type Found { pub readonly colours: List<Int>, pub readonly colour_count: Size }
  claim @colour_count == distinct(@colours).size

// Starts a search, and makes the quick pass. That ends at the first item that has no move.
// It returns none if the lower bound shows that there's no colouring to search for.
pub fn Search.start(rules: Rules) -> Search? {
  claim if result is some(search) {
    rules.needs_at_least(search.lower_bound)
  } else {
    rules.are_impossible()
  }

  neighbours = rules.neighbours()
  palette = Palette(rules)
  var search = Search {
    lower_bound: try bounds.lower_bound(rules, neighbours, palette),
    partial: Partial(neighbours, palette),
    blame: Blame(rules.item_count()),
  }

  while search.descent() is some(move) { search.partial.make(move) }
  search.turn_back()
  search
}

// Whether nothing better than `best` exists.
pub fn Search.is_finished(self) -> Bool { @next_move is none }

pub fn Search.run(edit self, budget: Int) {
  require budget >= 0

  claim identical(some(self), after(old self, budget))
  claim @lower_bound == old @lower_bound

  for taken in 0..budget {
    invariant identical(some(self), after(old self, taken)) and @lower_bound == old @lower_bound

    if @is_finished() { return }
    @step()
  }
}

fn Search.step(edit self) {
  claim @is_no_worse_than(old self) and @lower_bound == old @lower_bound

  move = @next_move.take() else return
  @partial.make(move)
  @next_move = @descent()
  if @next_move is none { @turn_back() }
}

// Returns the next item's first move, or none if that item has no move or there's no item left.
fn Search.descent(self) -> Move? { @partial.move_from(try @partial.next_item(), 0, @may_open()) }

// Whether a colouring with one more group could still beat the best.
fn Search.may_open(self) -> Bool {
  best = @best else return true
  @partial.group_count() + 1 < best.colour_count
}

// Ends a descent. It keeps the colouring if that's complete, and finds the next move to try.
fn Search.turn_back(edit self) {
  proved require @next_move is none

  if @partial.next_item() is some(stuck) {
    @blame_obstacles(stuck)
  } else {
    colours = @partial.colours()
    colour_count = count_colours(colours)
    if @best is some(best) and colour_count >= best.colour_count {
      panic("the search went on with too many colours")
    }

    @best = Found { colours, colour_count }
    if colour_count == @lower_bound {
      @next_move = none
      return
    }

    if @partial.latest_opening() is some(depth) { @blame.add(depth) }
  }

  @next_move = @backjump()
}

// Takes back moves until it reaches a blamed one whose item has another, and returns that other.
fn Search.backjump(edit self) -> Move? {
  proved require @next_move is none

  claim if result is some(next) { is_option(@partial.palette, @partial.moves, next) }

  while @partial.undo() is some(undone) {
    depth = @partial.moves.size
    if not @blame.unwind(depth) { continue }
    if @move_after(undone) is some(move) {
      @blame.set_aside(depth)
      return move
    }

    @blame_obstacles(undone.item)
  }

  none
}

// Returns the next move that's worth trying for an item whose move has failed.
//
// To an unrestricted item, the groups that no blamed move is in are all alike, and so is a new one.
// Once it has failed in one of them, it would fail in the rest for the same reason.
fn Search.move_after(self, failed: Move) -> Move? {
  proved require is_option(@partial.palette, @partial.moves, failed)

  claim if result is some(move) { is_option(@partial.palette, @partial.moves, move) }

  item = failed.item
  var next = try @partial.move_from(item, failed.rank + 1, @may_open())
  if @partial.palette.choices[item] is not none { return next }
  blamed_groups = Set.of(@blame.depths().map(depth => @partial.moves[depth].group))
  if blamed_groups.has(failed.group) { return next }
  while not blamed_groups.has(next.group) {
    next = try @partial.move_from(item, next.rank + 1, false)
  }

  next
}

// Blames the moves that keep an uncoloured item from its colours.
//
// If no group may be opened, the moves that opened them all keep a restricted item from the unused
// colours in its list. An unrestricted item can't blame them. To it, a new colour is no different
// from that of an open group which no blamed move is in, and it has failed in all of those.
fn Search.blame_obstacles(edit self, item: Size) {
  @blame.add_all(@partial.blockers[item])
  if not @may_open() and not @blame.has_openings and @partial.lists_unused_colour(item) {
    @blame.add_openings(@partial.openings())
  }
}

// Whether a search has a colouring that's as good as the earlier one's, and is unchanged if that
// had finished.
pub spec fn Search.is_no_worse_than(self, earlier: Search) -> Bool {
  if earlier.is_finished() { return identical(self, earlier) }
  before = earlier.best else return true
  @best is some(best) and best.colour_count <= before.colour_count
}

// A search after some steps, or none if one of them would panic.
pub spec fn after(search: Search, steps: Int) -> Search? {
  if steps <= 0 { return search }
  before = try after(search, steps - 1)
  if before.is_finished() { before } else { stepped(before) }
}

// Only proofs call this, since they can't call a method that edits.
fn stepped(search: Search) -> Search? {
  claim result is some(next) and next.is_no_worse_than(search)

  var next = copy search
  next.step()
  next
}

pub proof fn more_steps_are_no_worse(search: Search, fewer: Int, more: Int) {
  require fewer <= more

  claim if after(search, more) is some(later) {
    after(search, fewer) is some(earlier) and later.is_no_worse_than(earlier)
  }
}
