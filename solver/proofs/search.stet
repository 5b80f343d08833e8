// Says what's true of a search on its way down and on its way back, in the terms of dead_ends.stet.

part of search

spec fn Search.goal(self) -> Goal { Goal { palette: @partial.palette, limit: @max_groups + 1 } }

spec fn Search.has_the_goal_of(self, earlier: Search) -> Bool {
  identical(@partial.palette, earlier.partial.palette)
    and identical(@best, earlier.best)
    and @limit == earlier.limit
    and @lower_bound == earlier.lower_bound
    and @max_groups == earlier.max_groups
}

// The depths of the moves that are blamed now.
spec fn Search.blamed(self) -> [Int] {
  opaque

  with_openings(@partial.moves, @blame.all(), @blame.has_openings)
}

spec fn depths_of(culprits: Culprits, moves: [Move]) -> [Int] {
  opaque

  with_openings(moves, culprits.depths, culprits.has_openings)
}

// Whether each move's earlier failures show that the options before it are hopeless.
spec fn skips_nothing(goal: Goal, moves: [Move], failures: [Culprits]) -> Bool {
  opaque

  moves.size <= failures.size and every depth, move in moves {
    are_hopeless(goal, moves[..depth], depths_of(failures[depth], moves[..depth]), move.item, move)
  }
}

spec fn Search.is_descending(self) -> Bool {
  skips_nothing(@goal(), @partial.moves, @blame.earlier_failures)
    and groups_in(@partial.moves) < @goal().limit
    and @blame.is_clear()
}

// What was to blame when the next item's earlier moves failed.
spec fn Search.failures_here(self) -> [Int] {
  require @partial.moves.size < @blame.earlier_failures.size

  depths_of(@blame.earlier_failures[@partial.moves.size], @partial.moves)
}

spec fn Search.is_next(self, move: Move) -> Bool {
  @partial.moves.size < @blame.earlier_failures.size and @is_next_given(@failures_here(), move)
}

// Whether a move may be made, and this blame rules out its item's options before it.
spec fn Search.is_next_given(self, blamed: [Int], move: Move) -> Bool {
  is_option(@partial.palette, @partial.moves, move)
    and move.group + 1 < @goal().limit
    and are_hopeless(@goal(), @partial.moves, blamed, move.item, move)
}

// Whether nothing would be missed by making this move next, or by stopping if it's none.
spec fn Search.may_go_on_with(self, next: Move?) -> Bool {
  if next is some(move) {
    @is_descending() and @is_next(move)
  } else if @best is some(best) {
    @rules().needs_at_least(best.colour_count)
  } else {
    @rules().needs_at_least(@limit + 1)
  }
}

spec fn Search.has_no_way_down(self) -> Bool {
  if @partial.next_item() is some(item) { @has_run_out(item) }
}

spec fn Search.has_run_out(self, item: Size) -> Bool {
  may_go_next(@partial.palette, @partial.moves, item)
    and groups_in(@partial.moves) < @goal().limit
    and are_hopeless(@goal(), @partial.moves, @blamed(), item, none)
}

// This holds all the way back from a dead end.
spec fn Search.is_retreating(self) -> Bool {
  skips_nothing(@goal(), @partial.moves, @blame.earlier_failures)
    and @blame.has_groups_of(@partial.moves)
}

spec fn Search.must_go_back(self) -> Bool {
  @is_retreating() and must_go_back_from(@goal(), @partial.moves, @blamed())
}

// Whether the moves are a dead end, or just the one that opened one group too many is blamed.
spec fn must_go_back_from(goal: Goal, moves: [Move], blamed: [Int]) -> Bool {
  if groups_in(moves) < goal.limit { return is_dead_end(goal, moves, blamed) }
  blamed.size > 0 and every depth in blamed {
    0 <= depth < moves.size and groups_in(moves[..depth]) < goal.limit <= moves[depth].group + 1
  }
}

// Whether the blame rules out a move that has been taken back, and its item's options before it.
spec fn Search.has_failed(self, move: Move) -> Bool {
  @is_retreating()
    and groups_in(@partial.moves) < @goal().limit
    and is_option(@partial.palette, @partial.moves, move)
    and is_hopeless(@goal(), @partial.moves, @blamed(), move)
    and are_hopeless(@goal(), @partial.moves, @blamed(), move.item, move)
}

proof fn one_more_move(goal: Goal, moves: [Move], last: Move, failures: [Culprits]) {
  require moves.size < failures.size

  claim skips_nothing(goal, moves + [last], failures)
    == (skips_nothing(goal, moves, failures)
      and are_hopeless(goal, moves, depths_of(failures[moves.size], moves), last.item, last))
}

proof fn nothing_comes_before_the_first(
  goal: Goal,
  moves: [Move],
  blamed: [Int],
  item: Size,
  first: Move?,
) {
  require is_first_option(first, goal.palette, moves, item, 0, groups_in(moves) + 1 < goal.limit)

  claim are_hopeless(goal, moves, blamed, item, first)
}

proof fn a_stricter_goal_revives_no_move(
  goal: Goal,
  stricter: Goal,
  moves: [Move],
  failures: [Culprits],
) {
  require skips_nothing(goal, moves, failures), stricter.is_as_strict_as(goal)

  claim skips_nothing(stricter, moves, failures)
}

// Whether the blame is passed on when the move at this depth is taken back. If that move was
// blamed, what made its item's other moves fail takes its place.
spec fn is_passed_on(before: [Int], depth: Int, failures: [Int], now: [Int]) -> Bool {
  (every other in before { other == depth or now.has(other) })
    and if before.has(depth) {
      every other in failures { now.has(other) }
    } else {
      every other in now { before.has(other) }
    }
}

proof fn unwinding_passes_on_the_blame(
  before: Search,
  now: Search,
  undone: Move,
  was_blamed: Bool,
) {
  spec moves = now.partial.moves
  spec failures = before.blame.earlier_failures
  spec is_blamed_opening = before.blame.has_openings and undone.group == groups_in(moves)

  require before.partial.moves == moves + [undone], is_option(now.partial.palette, moves, undone)
  require moves.size < failures.size, now.blame.has_unwound(before.blame, moves.size, was_blamed)
  require was_blamed == (before.blame.all().has(moves.size) or is_blamed_opening)

  claim was_blamed == before.blamed().has(moves.size)
  claim is_passed_on(
    before.blamed(),
    moves.size,
    depths_of(failures[moves.size], moves),
    now.blamed(),
  )

  prove every depth in 0..moves.size {
    is_opening(moves, depth) == is_opening(before.partial.moves, depth)
  }

  the_first_move_in_a_group_opens_it(now.partial.palette, moves, undone)
}

proof fn taking_back_a_blamed_move(
  goal: Goal,
  moves: [Move],
  undone: Move,
  before: [Int],
  failures: [Int],
  now: [Int],
) {
  require is_passed_on(before, moves.size, failures, now), before.has(moves.size)
  require must_go_back_from(goal, moves + [undone], before),
    are_hopeless(goal, moves, failures, undone.item, undone)

  claim groups_in(moves) < goal.limit and is_hopeless(goal, moves, now, undone)
  claim are_hopeless(goal, moves, now, undone.item, undone)

  dead_ends.moves_stay_hopeless(goal, moves, failures, undone.item, undone, goal, now)
  if groups_in(moves + [undone]) < goal.limit {
    dead_ends.a_dead_end_stays_one(goal, moves + [undone], before, goal, now + [moves.size])
  }
}

proof fn taking_back_an_unblamed_move(
  goal: Goal,
  moves: [Move],
  undone: Move,
  before: [Int],
  now: [Int],
) {
  require is_passed_on(before, moves.size, [], now), not before.has(moves.size)
  require must_go_back_from(goal, moves + [undone], before)

  claim must_go_back_from(goal, moves, now)

  if groups_in(moves + [undone]) < goal.limit {
    // The prover doesn't need this step, but it's the reason why the search may jump.
    dead_ends.an_unblamed_move_makes_no_difference(goal, moves, undone, before)
  } else {
    prove now.has(before[0])
  }
}

proof fn taking_back_a_move(before: Search, now: Search, undone: Move) {
  spec moves = now.partial.moves
  spec failures = before.blame.earlier_failures
  spec was_blamed = before.blamed().has(moves.size)

  require before.must_go_back(), now.has_the_goal_of(before)
  require before.partial.moves == moves + [undone], is_option(now.partial.palette, moves, undone)
  require moves.size < failures.size, now.blame.has_groups_of(moves)
  require now.blame.earlier_failures == failures.with_item_at(moves.size, Culprits {})
  require is_passed_on(
    before.blamed(),
    moves.size,
    depths_of(failures[moves.size], moves),
    now.blamed(),
  )

  claim if was_blamed { now.has_failed(undone) } else { now.must_go_back() }

  goal = now.goal()
  one_more_move(goal, moves, undone, failures)
  if was_blamed {
    earlier = depths_of(failures[moves.size], moves)
    taking_back_a_blamed_move(goal, moves, undone, before.blamed(), earlier, now.blamed())
  } else {
    taking_back_an_unblamed_move(goal, moves, undone, before.blamed(), now.blamed())
  }
}

proof fn what_a_failure_rules_out(search: Search, failed: Move) {
  require search.has_failed(failed)

  spec palette = search.partial.palette
  spec moves = search.partial.moves
  spec blamed = search.blamed()
  spec is_unrelated =
    palette.choices[failed.item] is none and not blames_group(moves, blamed, failed.group)

  claim may_go_next(palette, moves, failed.item)
  claim every move: Move {
    if is_option(palette, moves, move) { move.rank < 2 * u32.max_value() }
  } by {
    ranks_are_small(palette, moves, move)
  }

  claim every move: Move {
    if is_option(palette, moves, move)
        and move.item == failed.item
        and (move.rank <= failed.rank
          or move.group + 1 >= search.goal().limit
          or (is_unrelated and not blames_group(moves, blamed, move.group))) {
      is_hopeless(search.goal(), moves, blamed, move)
    }
  } by {
    if move.rank == failed.rank { a_rank_has_one_option(palette, moves, move, failed) }
    if move.rank > failed.rank and is_unrelated and not blames_group(moves, blamed, move.group) {
      dead_ends.unblamed_groups_are_alike(search.goal(), moves, blamed, failed, move)
    }
  }
}

proof fn blaming_the_obstacles(before: Search, now: Search, item: Size) {
  spec partial = now.partial
  spec blamed = now.blamed()

  require before.has_run_out(item), identical(partial, before.partial), now.has_the_goal_of(before)
  require every depth in before.blamed() { blamed.has(depth) }
  require every depth in partial.blockers[item] { blamed.has(depth) }
  require now.may_open()
    or not dead_ends.has_unused_colour(partial.palette, partial.moves, item)
    or now.blame.has_openings

  claim is_dead_end(now.goal(), partial.moves, blamed)

  goal = now.goal()
  blockers_are_the_neighbours_to_blame(partial, item)
  dead_ends.moves_stay_hopeless(goal, partial.moves, before.blamed(), item, none, goal, blamed)
  prove every move in partial.moves {
    if now.blame.has_openings { blames_group(partial.moves, blamed, move.group) }
  } by {
    if partial.moves.find_where(other => other.group == move.group) is some(first) {
      prove is_opening(partial.moves, first)
    }
  }

  dead_ends.a_stuck_item_makes_a_dead_end(goal, partial.moves, blamed, item)
}
