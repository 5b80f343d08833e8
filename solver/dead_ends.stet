// Why the search may leave out what it does. This is all proof, and none of it runs.
//
// A colouring is *better* if it has fewer colours than a limit. The search is at a *dead end* if no
// better colouring follows the moves that it blames. The lemmas here are the steps by which it gets
// from one dead end to an earlier one, until it has no moves left to take back.

part proofs/stuck

import ./moves {
  Move, a_path_keeps_the_rules, are_restricted, go_together, groups_in, has_its_rank, is_allowed,
  is_in_use, is_option, is_path, may_go_next, no_group_is_empty, restricted_items_go_first,
  there_is_room_for_a_move,
}
import ./palette { Palette }
import ./rules { distinct }

pub spec data Goal { palette: Palette, limit: Int }

spec fn Goal.is_met_by(self, colours: [Int]) -> Bool {
  opaque

  claim if result {
    colours.size == @palette.choices.size and fit_in_ints(colours)
  }

  fit_in_ints(colours) and @palette.rules.are_met_by(colours) and distinct(colours).size < @limit
}

// Whether a colouring groups the blamed moves' items as those moves do. Until an unrestricted item
// has moved, it has to give them the same colours too. After that, no item that's left can tell one
// colour from another.
spec fn follows(palette: Palette, colours: [Int], moves: [Move], blamed: [Int]) -> Bool {
  opaque

  every depth, move in moves {
    if blamed.has(depth) {
      (not are_restricted(palette, moves) or has_colour_of(palette, colours, move))
        and every other_depth, other in moves {
          if blamed.has(other_depth) {
            (colours.get(move.item) == colours.get(other.item)) == (move.group == other.group)
          }
        }
    }
  }
}

spec fn has_colour_of(palette: Palette, colours: [Int], move: Move) -> Bool {
  move.colour is some(at) and colours.get(move.item) == palette.colours.get(at)
}

pub spec fn is_dead_end(goal: Goal, moves: [Move], blamed: [Int]) -> Bool {
  opaque

  every colours: List<Int> {
    not (goal.is_met_by(colours) and follows(goal.palette, colours, moves, blamed))
  }
}

// Whether a move would open too many groups, or make a dead end along with the blamed ones.
pub spec fn is_hopeless(goal: Goal, moves: [Move], blamed: [Int], move: Move) -> Bool {
  opaque

  move.group + 1 >= goal.limit or is_dead_end(goal, moves + [move], blamed + [moves.size])
}

// Whether an item's options are all hopeless, as far as `next`. If that's none, all of them are.
pub spec fn are_hopeless(
  goal: Goal,
  moves: [Move],
  blamed: [Int],
  item: Size,
  next: Move?,
) -> Bool {
  opaque

  every move: Move {
    if is_option(goal.palette, moves, move) and move.item == item and comes_before(move, next) {
      is_hopeless(goal, moves, blamed, move)
    }
  }
}

spec fn comes_before(move: Move, next: Move?) -> Bool {
  if next is some(later) { move.rank < later.rank }
}

pub spec fn blames_group(moves: [Move], blamed: [Int], group: Int) -> Bool {
  any depth, move in moves { blamed.has(depth) and move.group == group }
}

pub spec fn blames_every_group(moves: [Move], blamed: [Int]) -> Bool {
  every move in moves { blames_group(moves, blamed, move.group) }
}

// Whether a neighbour is blamed in each group that only neighbours keep an item out of.
pub spec fn blames_neighbours(palette: Palette, moves: [Move], blamed: [Int], item: Size) -> Bool {
  opaque

  item < palette.choices.size and every move in moves {
    if palette.rules.has_conflict(move.item, item) and palette.allows(item, move.colour) {
      any depth, other in moves {
        blamed.has(depth)
          and other.group == move.group
          and palette.rules.has_conflict(other.item, item)
      }
    }
  }
}

pub spec fn has_unused_colour(palette: Palette, moves: [Move], item: Size) -> Bool {
  item < palette.choices.size
    and palette.choices[item] is some(listed)
    and any colour in listed { not is_in_use(moves, colour) }
}

// Whether all of an item's options are hopeless, and whatever keeps it from having more is blamed.
pub spec fn is_stuck(goal: Goal, moves: [Move], blamed: [Int], item: Size) -> Bool {
  is_path(goal.palette, moves)
    and may_go_next(goal.palette, moves, item)
    and groups_in(moves) < goal.limit
    and are_hopeless(goal, moves, blamed, item, none)
    and blames_neighbours(goal.palette, moves, blamed, item)
    and if groups_in(moves) + 1 == goal.limit and has_unused_colour(goal.palette, moves, item) {
      blames_every_group(moves, blamed)
    }
}

pub proof fn a_dead_end_at_the_start_is_final(goal: Goal, blamed: [Int]) {
  require is_dead_end(goal, [], blamed)

  claim goal.palette.rules.needs_at_least(goal.limit)
}

// This is why the search may jump back over a move.
pub proof fn an_unblamed_move_makes_no_difference(
  goal: Goal,
  moves: [Move],
  last: Move,
  blamed: [Int],
) {
  require is_dead_end(goal, moves + [last], blamed), not blamed.has(moves.size)

  claim is_dead_end(goal, moves, blamed)
}

// Whether a goal is the same as an earlier one, or has a lower limit.
pub spec fn Goal.is_as_strict_as(self, earlier: Goal) -> Bool {
  identical(@palette, earlier.palette) and @limit <= earlier.limit
}

pub proof fn a_dead_end_stays_one(
  goal: Goal,
  moves: [Move],
  blamed: [Int],
  stricter: Goal,
  more: [Int],
) {
  require is_dead_end(goal, moves, blamed), stricter.is_as_strict_as(goal)
  require every depth in blamed { more.has(depth) }

  claim is_dead_end(stricter, moves, more)
}

pub proof fn moves_stay_hopeless(
  goal: Goal,
  moves: [Move],
  blamed: [Int],
  item: Size,
  next: Move?,
  stricter: Goal,
  more: [Int],
) {
  require are_hopeless(goal, moves, blamed, item, next), stricter.is_as_strict_as(goal)
  require every depth in blamed { more.has(depth) }

  claim are_hopeless(stricter, moves, more, item, next)

  prove every move: Move {
    if is_hopeless(goal, moves, blamed, move) { is_hopeless(stricter, moves, more, move) }
  }
}

// This is why the search may skip a group.
pub proof fn unblamed_groups_are_alike(
  goal: Goal,
  moves: [Move],
  blamed: [Int],
  failed: Move,
  later: Move,
) {
  require is_option(goal.palette, moves, failed), is_option(goal.palette, moves, later)
  require later.item == failed.item,
    later.rank >= failed.rank,
    goal.palette.choices[failed.item] is none
  require not blames_group(moves, blamed, failed.group),
    not blames_group(moves, blamed, later.group)
  require is_hopeless(goal, moves, blamed, failed)

  claim is_hopeless(goal, moves, blamed, later)

  more = blamed + [moves.size]
  prove every colours: List<Int> {
    if follows(goal.palette, colours, moves + [later], more) {
      follows(goal.palette, colours, moves + [failed], more)
    }
  }
}

pub proof fn a_stuck_item_makes_a_dead_end(goal: Goal, moves: [Move], blamed: [Int], item: Size) {
  require is_stuck(goal, moves, blamed, item)

  claim is_dead_end(goal, moves, blamed)

  prove every colours: List<Int> {
    if goal.is_met_by(colours) { not follows(goal.palette, colours, moves, blamed) }
  } by {
    if goal.palette.choices[item] is some(listed) {
      if listed.find_where(colour => goal.palette.colours[colour] == colours[item]) is some(at) {
        no_listed_colour_helps(goal, moves, blamed, item, colours, listed, at)
      }
    } else {
      no_group_helps(goal, moves, blamed, item, colours)
    }
  }
}
