// Says what's true of a search on its way down and on its way back, in the terms of dead_ends.stet.

part of search

// The search looks for a colouring with fewer colours than its best.
spec fn Search.goal(self) -> Goal {
  Goal {
    palette: @partial.palette,
    limit: if @best is some(best) { Int(best.colour_count) } else { Int.max_value() },
  }
}

spec fn Search.has_the_goal_of(self, earlier: Search) -> Bool {
  identical(@partial.palette, earlier.partial.palette)
    and identical(@best, earlier.best)
    and @lower_bound == earlier.lower_bound
}

// Whether each move's earlier failures show that the options before it are hopeless.
spec fn skips_nothing(goal: Goal, moves: [Move], failures: [List<Size>]) -> Bool {
  opaque

  moves.size <= failures.size and every depth, move in moves {
    are_hopeless(goal, moves[..depth], failures[depth], move.item, move)
  }
}

spec fn Search.is_descending(self) -> Bool {
  skips_nothing(@goal(), @partial.moves, @blame.earlier_failures)
    and groups_in(@partial.moves) < @goal().limit
    and @blame.is_clear()
}

// What was to blame when the next item's earlier moves failed.
spec fn Search.failures_here(self) -> [Size] {
  require @partial.moves.size < @blame.earlier_failures.size

  @blame.earlier_failures[@partial.moves.size]
}

spec fn Search.is_next(self, move: Move) -> Bool {
  @partial.moves.size < @blame.earlier_failures.size and @is_next_given(@failures_here(), move)
}

// Whether a move may be made, and this blame rules out its item's options before it.
spec fn Search.is_next_given(self, blamed: [Size], move: Move) -> Bool {
  is_option(@partial.palette, @partial.moves, move)
    and move.group + 1 < @goal().limit
    and are_hopeless(@goal(), @partial.moves, blamed, move.item, move)
}

// Whether nothing would be missed by making this move next, or by stopping if it's none.
spec fn Search.may_go_on_with(self, next: Move?) -> Bool {
  if next is some(move) {
    @is_descending() and @is_next(move)
  } else {
    @rules().needs_at_least(@goal().limit)
  }
}

spec fn Search.has_no_way_down(self) -> Bool {
  if @partial.next_item() is some(item) { @has_run_out(item) }
}

spec fn Search.has_run_out(self, item: Size) -> Bool {
  may_go_next(@partial.palette, @partial.moves, item)
    and groups_in(@partial.moves) < @goal().limit
    and are_hopeless(@goal(), @partial.moves, @blame.all(), item, none)
}

// This holds all the way back from a dead end.
spec fn Search.is_retreating(self) -> Bool {
  skips_nothing(@goal(), @partial.moves, @blame.earlier_failures)
    and @blame.has_groups_of(@partial.moves)
    and if @blame.has_openings { has_openings(@partial.moves, @blame.all()) }
}

// Whether the search is at a dead end, or blames just the move that opened one group too many.
spec fn Search.must_go_back(self) -> Bool {
  moves = @partial.moves
  limit = @goal().limit
  @is_retreating()
    and if groups_in(moves) < limit {
      is_dead_end(@goal(), moves, @blame.all())
    } else {
      @blame.all().size > 0 and every depth in @blame.all() {
        groups_in(moves[..depth]) < limit <= moves[depth].group + 1
      }
    }
}

// Whether the blame rules out a move that has been taken back, and its item's options before it.
spec fn Search.has_failed(self, move: Move) -> Bool {
  @is_retreating()
    and groups_in(@partial.moves) < @goal().limit
    and is_option(@partial.palette, @partial.moves, move)
    and is_hopeless(@goal(), @partial.moves, @blame.all(), move)
    and are_hopeless(@goal(), @partial.moves, @blame.all(), move.item, move)
}

proof fn one_more_move(goal: Goal, moves: [Move], last: Move, failures: [List<Size>]) {
  require moves.size < failures.size

  claim skips_nothing(goal, moves + [last], failures)
    == (skips_nothing(goal, moves, failures)
      and are_hopeless(goal, moves, failures[moves.size], last.item, last))
}

proof fn nothing_comes_before_the_first(
  goal: Goal,
  moves: [Move],
  blamed: [Size],
  item: Size,
  first: Move?,
) {
  require is_first_option(first, goal.palette, moves, item, 0, groups_in(moves) + 1 < goal.limit)

  claim are_hopeless(goal, moves, blamed, item, first)
}

proof fn a_stricter_goal_revives_no_move(
  goal: Goal,
  stricter: Goal,
  moves: [Move],
  failures: [List<Size>],
) {
  require skips_nothing(goal, moves, failures), stricter.is_as_strict_as(goal)

  claim skips_nothing(stricter, moves, failures)
}

proof fn taking_back_a_move(before: Search, now: Search, undone: Move) {
  spec moves = now.partial.moves
  spec failures = before.blame.earlier_failures
  spec was_blamed = before.blame.all().has(moves.size)

  require before.must_go_back(), now.has_the_goal_of(before)
  require before.partial.moves == moves + [undone], is_option(now.partial.palette, moves, undone)
  require moves.size < failures.size, now.blame.has_unwound(before.blame, moves.size)
  require now.blame.has_groups_of(moves)

  claim if was_blamed { now.has_failed(undone) } else { now.must_go_back() }

  goal = now.goal()
  blamed = now.blame.all()
  one_more_move(goal, moves, undone, failures)
  prove skips_nothing(goal, moves, now.blame.earlier_failures)
  prove every depth in 0..moves.size {
    is_opening(moves, depth) == is_opening(before.partial.moves, depth)
  }

  prove now.is_retreating()
  prove every depth in 0..moves.size { before.partial.moves[..depth] == moves[..depth] }
  prove before.partial.moves[..moves.size] == moves
  was_dead_end = groups_in(before.partial.moves) < goal.limit
  if was_blamed {
    dead_ends.moves_stay_hopeless(
      goal,
      moves,
      failures[moves.size],
      undone.item,
      undone,
      goal,
      blamed,
    )
    if was_dead_end {
      dead_ends.a_dead_end_stays_one(
        goal,
        moves + [undone],
        before.blame.all(),
        goal,
        blamed + [moves.size],
      )
    }
  } else if was_dead_end {
    dead_ends.an_unblamed_move_makes_no_difference(goal, moves, undone, before.blame.all())
    dead_ends.a_dead_end_stays_one(goal, moves, before.blame.all(), goal, blamed)
  } else {
    prove blamed.has(before.blame.all()[0])
  }
}

proof fn what_a_failure_rules_out(search: Search, failed: Move) {
  require search.has_failed(failed)

  spec palette = search.partial.palette
  spec moves = search.partial.moves
  spec blamed = search.blame.all()
  spec is_unrelated =
    palette.choices[failed.item] is none and not blames_group(moves, blamed, failed.group)

  claim may_go_next(palette, moves, failed.item)
  claim every move: Move {
    if is_option(palette, moves, move) { move.rank < 2 * u32.max_value() }
  } by {
    ranks_are_small(palette, moves, move)
  }

  claim every move: Move {
    if is_option(palette, moves, move)
        and move.item == failed.item
        and (move.rank <= failed.rank
          or move.group + 1 >= search.goal().limit
          or (is_unrelated and not blames_group(moves, blamed, move.group))) {
      is_hopeless(search.goal(), moves, blamed, move)
    }
  } by {
    if move.rank == failed.rank { a_rank_has_one_option(palette, moves, move, failed) }
    if move.rank > failed.rank and is_unrelated and not blames_group(moves, blamed, move.group) {
      dead_ends.unblamed_groups_are_alike(search.goal(), moves, blamed, failed, move)
    }
  }
}

proof fn more_blame_keeps_the_openings(moves: [Move], blamed: [Size], more: [Size]) {
  require every depth in blamed { more.has(depth) }

  claim if has_openings(moves, blamed) { has_openings(moves, more) }
}

proof fn blaming_the_obstacles(before: Search, now: Search, item: Size) {
  spec partial = now.partial
  spec blamed = now.blame.all()

  require before.has_run_out(item), identical(partial, before.partial), now.has_the_goal_of(before)
  require every depth in before.blame.all() { blamed.has(depth) }
  require every depth in partial.blockers[item] { blamed.has(depth) }
  require now.may_open()
    or not dead_ends.has_unused_colour(partial.palette, partial.moves, item)
    or has_openings(partial.moves, blamed)

  claim is_dead_end(now.goal(), partial.moves, blamed)

  goal = now.goal()
  blockers_are_the_neighbours_to_blame(partial, item)
  dead_ends.moves_stay_hopeless(goal, partial.moves, before.blame.all(), item, none, goal, blamed)
  prove every move in partial.moves {
    if has_openings(partial.moves, blamed) { blames_group(partial.moves, blamed, move.group) }
  } by {
    if partial.moves.find_where(other => other.group == move.group) is some(first) {
      prove is_opening(partial.moves, first)
    }
  }

  dead_ends.a_stuck_item_makes_a_dead_end(goal, partial.moves, blamed, item)
}
