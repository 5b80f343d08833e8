// Branch and bound over DSATUR's moves. Its first descent is the quick pass, and after each
// colouring it looks only for ones with fewer colours.
//
// At a dead end it goes straight back to the latest move that's to blame (conflict-directed
// backjumping), so that a hard part of a problem isn't searched again for each way to colour an
// unrelated part.
//
// The budget decides only when to stop, and never which move comes next. That's why a bigger one
// can't give a worse answer. It's also why wishes are granted in each colouring as it's found, and
// not just in the last: that can free a colour, and might free more in an earlier one.
//
// It can start from a colouring that's known already, as solving does if the preferences make one.
// That's the best until the search beats it.

part proofs/search

import ./blame { Blame, Culprits }
import ./bounds
import ./dead_ends { Goal, are_hopeless, blames_group, is_dead_end, is_hopeless }
import ./limits { Limit, no_limit, too_many_conflicts }
import ./moves {
  Move, a_path_is_no_longer_than_the_items, a_rank_has_one_option, groups_in, is_first_option,
  is_opening, is_option, may_go_next, ranks_are_small, the_first_move_in_a_group_opens_it,
  there_is_room_for_a_move, with_openings,
}
import ./palette { Palette }
import ./partial { Partial, blockers_are_the_neighbours_to_blame }
import ./rules {
  Rules, count_colours, distinct, keeps_or_beats_preferences, only_restrictions_make_it_impossible,
}
import ./wishes { a_preferred_colouring_denies_no_wish, denies_no_wish, granted }

pub type Search {
  partial: Partial,
  blame: Blame,
  // A copy of the rules to grant wishes by, or none if no item has a preference.
  wishful_rules: Rules?,
  // It keeps only colourings with at most this many colours.
  pub readonly limit: Limit,
  pub readonly lower_bound: Size,
  // The first colouring so far that has the fewest colours.
  pub readonly best: Found?,
  // The most groups that its moves may open, which falls below each colouring that they make. A
  // known colouring doesn't lower it, since wishes may bring one with more colours below that.
  max_groups: Limit,
  // This is none once nothing better can exist.
  next_move: Move? = none,
}
  claim @blame.earlier_failures.size == @partial.palette.choices.size
  claim @partial.palette.rules.needs_at_least(@lower_bound)
  claim if @best is some(best) { best.is_right_for(@partial.palette.rules) }
  claim if @wishful_rules is some(rules) {
    identical(rules, @partial.palette.rules)
  } else {
    @partial.palette.rules.preferences.is_empty()
  }
  claim if @best?.colour_count == @lower_bound { @next_move is none }
  claim @max_groups <= @limit
  claim if @best is some(best) {
    best.colour_count <= min(@limit, @max_groups + 1)
  } else {
    @max_groups == @limit
  }

pub type Found { pub readonly colours: List<Int>, pub readonly colour_count: Size }
  claim @colour_count == distinct(@colours).size

fn Found.new(take colours: List<Int>) -> Found {
  Found { colour_count: count_colours(colours), colours }
}

// Returns the colouring that the preferences make by themselves, if they do.
pub fn Found.preferred(rules: Rules) -> Found? {
  claim is_preferred_by(rules, result)
  claim if result is some(found) { found.is_right_for(rules) }
  claim never panics
  claim terminates

  colours = try rules.preferred_colouring()

  // Every item has its wish already, so there are none to grant.
  proof a_preferred_colouring_denies_no_wish(rules, colours)
  Found(colours)
}

// Whether it meets the rules, and denies no wish.
pub spec fn Found.is_right_for(self, rules: Rules) -> Bool {
  rules.are_met_by(@colours) and denies_no_wish(rules, @colours.map(colour => some(colour)))
}

// Makes the quick pass, and then searches for at most `budget` steps. It returns none if the lower
// bound shows that there's no colouring to search for.
pub fn Search.within(rules: Rules, budget: Int) -> Search? {
  require budget >= 0

  claim if result is some(search) {
    identical(search.rules(), rules) and search.limit == no_limit and search.has_missed_nothing()
  } else {
    rules.are_impossible()
  }

  claim if result is some(search) and search.best is some(best) {
    keeps_or_beats_preferences(rules, best.colours)
  } else {
    every colours: List<Int> { not rules.prefer_colouring(colours) }
  }

  claim if Search.start(rules, Found.preferred(rules)) is some(first) {
    result is not none and identical(result, after(first, budget))
  } else {
    result is none
  }

  claim if rules.restrict_nothing() { result is some(search) and search.best is not none }
  claim never panics except [too_many_conflicts]

  var search = try Search.start(rules, Found.preferred(rules))
  search.run(budget)
  search
}

// Starts a search, and makes the quick pass. That ends at the first item that has no move. It
// returns none if the lower bound shows that there's no colouring within the limit.
internal fn Search.start(rules: Rules, take known: Found?, limit: Limit = no_limit) -> Search? {
  proved require if known is some(found) {
    found.is_right_for(rules) and found.colour_count <= limit
  }

  claim if result is some(search) { search.keeps_or_beats(old known) }
  claim if result is some(search) {
    identical(search.rules(), rules) and search.limit == limit and search.has_missed_nothing()
  } else {
    rules.needs_at_least(limit + 1)
  }

  claim if rules.restrict_nothing() and limit == no_limit {
    result is some(search) and search.best is not none
  }

  claim never panics except [too_many_conflicts]

  proof only_restrictions_make_it_impossible(rules)
  neighbours = rules.neighbours()
  palette = Palette(rules)
  lower_bound = try bounds.lower_bound(rules, neighbours, palette)
  if lower_bound > limit { return none }
  var search = Search {
    limit,
    lower_bound,
    partial: Partial(neighbours, palette),
    blame: Blame(rules.item_count()),
    wishful_rules: if rules.preferences.is_empty() { none } else { rules },
    best: known,
    max_groups: limit,
  }

  if search.best?.colour_count == lower_bound { return search }
  while search.descent() is some(move) {
    decreases rules.item_count() - search.partial.moves.size

    search.make(move)
  }

  search.turn_back()
  search
}

// Whether nothing better than `best` exists.
pub fn Search.is_finished(self) -> Bool { @next_move is none }

internal fn Search.run(edit self, budget: Int) {
  require budget >= 0
  proved require @has_missed_nothing()

  claim identical(some(self), after(old self, budget))
  claim @has_missed_nothing() and @has_the_problem_of(old self) and @is_no_worse_than(old self)
  claim never panics

  for taken in 0..budget {
    invariant identical(some(self), after(old self, taken))

    if @is_finished() { return }
    @step()
  }
}

fn Search.step(edit self) {
  proved require @has_missed_nothing()

  claim @has_missed_nothing() and @has_the_problem_of(old self) and @is_no_worse_than(old self)
  claim never panics

  move = @next_move else return
  @make(move)
  @next_move = @descent()
  if @next_move is none { @turn_back() }
}

fn Search.make(edit self, move: Move) {
  proved require @is_descending() and @is_next(move)

  claim @is_descending() and @has_the_goal_of(old self)
  claim old @partial.moves.size < @partial.moves.size <= @rules().item_count()
  claim never panics

  proof one_more_move(@goal(), @partial.moves, move, @blame.earlier_failures)
  @partial.make(move)
}

// Returns the next item's first move, or none if that item has no move or there's no item left.
fn Search.descent(self) -> Move? {
  proved require @is_descending()

  claim if result is some(move) { @is_next(move) } else { @has_no_way_down() }
  claim if result is none and @best is none and @limit == no_limit and @rules().restrict_nothing() {
    @partial.next_item() is none
  }

  claim never panics

  item = try @partial.next_item()
  proof there_is_room_for_a_move(@partial.palette, @partial.moves, item)
  first = @partial.move_from(item, 0, @may_open())
  proof nothing_comes_before_the_first(@goal(), @partial.moves, @blamed(), item, first)
  proof nothing_comes_before_the_first(@goal(), @partial.moves, @failures_here(), item, first)
  first
}

fn Search.may_open(self) -> Bool { @partial.group_count() < @max_groups }

// Ends a descent. It keeps the colouring if that's complete and the best, and finds the next move.
fn Search.turn_back(edit self) {
  proved require @is_descending() and @has_no_way_down()
  proved require @best?.colour_count != @lower_bound

  claim @has_missed_nothing() and @has_the_problem_of(old self)
  claim @max_groups <= old @max_groups and @keeps_or_beats(old @best)
  claim if (old @partial).next_item() is none { @best is not none }
  claim never panics

  if @partial.next_item() is some(stuck) {
    @blame_obstacles(stuck)
  } else {
    var colours = @partial.colours()
    if @wishful_rules is some(rules) { colours = granted(rules, @partial.neighbours, colours) }
    colour_count = count_colours(colours)
    if colour_count > @max_groups { panic("the search went on with too many colours") }
    if not (@best is some(best) and best.colour_count <= colour_count) {
      @best = Found { colours, colour_count }
    }

    if colour_count == @lower_bound {
      @next_move = none
      return
    }

    @max_groups = colour_count - 1
    proof a_stricter_goal_revives_no_move(
      (old self).goal(),
      @goal(),
      @partial.moves,
      @blame.earlier_failures,
    )
    if @partial.opening_of(colour_count - 1) is some(depth) {
      @blame.add(depth, @partial.moves)
      prove @blamed().has(depth)
    }
  }

  @next_move = @backjump()
}

// Takes back moves until it reaches a blamed one whose item has another, and returns that other.
fn Search.backjump(edit self) -> Move? {
  proved require @must_go_back()

  claim @has_the_goal_of(old self) and @may_go_on_with(result)
  claim never panics

  while @take_back_blamed() is some(undone) {
    // Each pass turns one dead end into an earlier one.
    invariant @has_the_goal_of(old self) and @must_go_back()
    decreases @partial.moves.size

    if @move_after(undone) is some(move) {
      @set_blame_aside(proof_only(move))
      return move
    }

    @blame_obstacles(undone.item)
  }

  none
}

// Takes back the moves as far as the latest blamed one, and returns that.
fn Search.take_back_blamed(edit self) -> Move? {
  proved require @must_go_back()

  claim @has_the_goal_of(old self)
  claim if result is some(move) {
    @has_failed(move) and @partial.moves.size < old @partial.moves.size
  } else {
    @rules().needs_at_least(@goal().limit)
  }

  claim never panics

  loop {
    invariant @has_the_goal_of(old self) and @must_go_back()
    decreases @partial.moves.size

    spec before = self
    undone = @partial.undo() else break
    had_opened = undone.group == @partial.group_count()
    was_blamed = @blame.unwind(undone, had_opened, @partial.moves)
    proof unwinding_passes_on_the_blame(before, self, undone, was_blamed)
    proof taking_back_a_move(before, self, undone)
    if was_blamed { return undone }
  }

  prove @partial.moves == []
  proof dead_ends.a_dead_end_at_the_start_is_final(@goal(), @blamed())
  none
}

// Keeps the blame as the reason why the moves before the next one failed.
fn Search.set_blame_aside(edit self, next: ProofOnly<Move>) {
  proved require @is_retreating() and groups_in(@partial.moves) < @goal().limit
  proved require @is_next_given(@blamed(), next)

  claim @has_the_goal_of(old self) and @is_descending() and @is_next(next)
  claim never panics

  proof there_is_room_for_a_move(@partial.palette, @partial.moves, next.item)
  @blame.set_aside(@partial.moves.size)
  proof dead_ends.moves_stay_hopeless(
    @goal(),
    @partial.moves,
    (old self).blamed(),
    next.item,
    next,
    @goal(),
    @failures_here(),
  )
}

// Returns the next move that's worth trying for an item whose move has failed.
//
// To an unrestricted item, the groups that no blamed move is in are all alike, and so is a new one.
// Once it has failed in one of them, it would fail in the rest for the same reason.
fn Search.move_after(self, failed: Move) -> Move? {
  proved require @has_failed(failed)

  claim if result is some(move) {
    @is_next_given(@blamed(), move)
  } else {
    @has_run_out(failed.item)
  }

  claim never panics

  proof what_a_failure_rules_out(self, failed)
  item = failed.item
  if @partial.palette.choices[item] is none and not @blame.has_group(failed.group) {
    prove every group: Size {
      if blames_group(@partial.moves, @blamed(), group) {
        group < groups_in(@partial.moves) and @blame.groups.keys().has(group)
      }
    }

    return @partial.move_into(@blame.groups.keys(), item, failed.rank + 1)
  }

  @partial.move_from(item, failed.rank + 1, @may_open())
}

// Blames the moves that keep an uncoloured item from its colours.
//
// If no group may be opened, the moves that opened them all keep a restricted item from the unused
// colours in its list. An unrestricted item can't blame them. To it, a new colour is no different
// from that of an open group which no blamed move is in, and it has failed in all of those.
fn Search.blame_obstacles(edit self, item: Size) {
  proved require @is_retreating() and @has_run_out(item)

  claim @must_go_back() and @has_the_goal_of(old self) and @partial.moves == old @partial.moves
  claim never panics

  @blame.add_all(@partial.blockers[item], @partial.moves)
  if not @may_open() and @partial.lists_unused_colour(item) { @blame.add_openings() }
  proof blaming_the_obstacles(old self, self, item)
}

// Whether this is the colouring that the preferences make, or none if they don't make one.
pub spec fn is_preferred_by(rules: Rules, preferred: Found?) -> Bool {
  opaque

  (if preferred is some(found) { rules.prefer_colouring(found.colours) })
    and every colours: List<Int> {
      if rules.prefer_colouring(colours) { preferred is some(found) and found.colours == colours }
    }
}

pub spec fn Search.rules(self) -> Rules { @partial.palette.rules }

// Whether all that the search has passed over is hopeless.
pub spec fn Search.has_missed_nothing(self) -> Bool {
  opaque

  @may_go_on_with(@next_move)
}

pub proof fn a_finished_search_is_right(search: Search) {
  require search.has_missed_nothing(), search.is_finished()

  claim if search.best is some(best) {
    search.rules().needs_at_least(best.colour_count)
  } else {
    search.rules().needs_at_least(search.limit + 1)
  }

  claim if search.best is none and search.limit == no_limit { search.rules().are_impossible() }
}

pub spec fn Search.has_the_problem_of(self, earlier: Search) -> Bool {
  identical(@rules(), earlier.rules())
    and @limit == earlier.limit
    and @lower_bound == earlier.lower_bound
}

// Whether a search has a colouring that's as good as the earlier one's, and is unchanged if that
// had finished.
pub spec fn Search.is_no_worse_than(self, earlier: Search) -> Bool {
  if earlier.is_finished() { identical(self, earlier) } else { @keeps_or_beats(earlier.best) }
}

// Whether its best is this colouring, or has fewer colours.
pub spec fn Search.keeps_or_beats(self, earlier: Found?) -> Bool {
  before = earlier else return true
  @best is some(best) and (identical(best, before) or best.colour_count < before.colour_count)
}

// A search after some steps, or none if one of them would panic.
pub spec fn after(search: Search, steps: Int) -> Search? {
  require search.has_missed_nothing()

  claim if result is some(later) {
    later.has_missed_nothing() and later.has_the_problem_of(search)
  }

  if steps <= 0 { return search }
  before = try after(search, steps - 1)
  if before.is_finished() { before } else { stepped(before) }
}

// Only proofs call this, since they can't call a method that edits.
fn stepped(search: Search) -> Search? {
  proved require search.has_missed_nothing()

  claim result is some(next) and next.is_no_worse_than(search)
  claim result is some(next) and next.has_missed_nothing() and next.has_the_problem_of(search)
  claim never panics
  claim terminates

  var next = copy search
  next.step()
  next
}

pub proof fn more_steps_solve_no_worse(rules: Rules, fewer: Int, more: Int) {
  require 0 <= fewer <= more

  claim if Search.within(rules, fewer) returns first and Search.within(rules, more) returns second {
    if first is some(earlier) {
      second is some(later)
        and later.is_no_worse_than(earlier)
        and later.has_the_problem_of(earlier)
    } else {
      second is none
    }
  }

  if Search.start(rules, Found.preferred(rules)) is some(search) {
    more_steps_are_no_worse(search, fewer, more)
  }
}

proof fn more_steps_are_no_worse(search: Search, fewer: Int, more: Int) {
  require search.has_missed_nothing(), fewer <= more

  claim if after(search, more) is some(later) {
    after(search, fewer) is some(earlier) and later.is_no_worse_than(earlier)
  }
}
