// A move gives one item a colour. This says which moves the search may make, in terms of just the
// moves before them, so that proofs about the search needn't know how Partial keeps track of them.

import ./palette { Palette }
import ./rules { distinct }

// One way to colour an item. An item's moves are tried in order of their rank. The colour is a
// position in the palette, or none if an unrestricted item opened the group.
pub data Move { item: Size, rank: Size, group: Size, colour: Size? }

pub spec fn groups_in(moves: [Move]) -> Int {
  claim result >= 0 and every move in moves { move.group < result }
  claim result == 0 or any move in moves { move.group == result - 1 }

  last = moves.last() else return 0
  max(groups_in(moves[..moves.size - 1]), last.group + 1)
}

pub spec fn is_coloured(moves: [Move], item: Int) -> Bool {
  any move in moves { move.item == item }
}

pub spec fn is_in_use(moves: [Move], colour: Size) -> Bool {
  any move in moves { move.colour == colour }
}

// Whether an item has no colour yet, and wouldn't be going ahead of a restricted one that it should
// follow.
pub spec fn may_go_next(palette: Palette, moves: [Move], item: Size) -> Bool {
  item < palette.choices.size
    and not is_coloured(moves, item)
    and if palette.choices[item] is none {
      every other, choice in palette.choices { choice is none or is_coloured(moves, other) }
    }
}

// Whether a move is one of those that the search has to try after these.
pub spec fn is_option(palette: Palette, moves: [Move], move: Move) -> Bool {
  opaque

  may_go_next(palette, moves, move.item)
    and is_allowed(palette, move)
    and move.group <= groups_in(moves)
    and (every earlier in moves { go_together(palette, earlier, move) })
    and has_its_rank(palette, moves, move)
}

// Whether this is an item's first option of at least this rank, or is none and there's no such
// option.
pub spec fn is_first_option(
  first: Move?,
  palette: Palette,
  moves: [Move],
  item: Size,
  rank: Int,
  may_open: Bool,
) -> Bool {
  (if first is some(move) {
    is_option(palette, moves, move)
      and move.item == item
      and move.rank >= rank
      and (may_open or move.group < groups_in(moves))
  })
    and every other: Move {
      if is_option(palette, moves, other)
          and other.item == item
          and other.rank >= rank
          and (may_open or other.group < groups_in(moves)) {
        first is some(move) and move.rank <= other.rank
      }
    }
}

// Whether each move was an option when it was made.
pub spec fn is_path(palette: Palette, moves: [Move]) -> Bool {
  last = moves.last() else return true
  earlier = moves[..moves.size - 1]
  is_path(palette, earlier) and is_option(palette, earlier, last)
}

pub spec fn is_allowed(palette: Palette, move: Move) -> Bool {
  move.item < palette.choices.size
    and (if move.colour is some(colour) { colour < palette.colours.size })
    and palette.allows(move.item, move.colour)
}

// Items in one group have one colour and don't conflict, and no two groups have the same colour.
pub spec fn go_together(palette: Palette, a: Move, b: Move) -> Bool {
  if a.group == b.group {
    a.colour == b.colour and not palette.rules.has_conflict(a.item, b.item)
  } else {
    a.colour is none or a.colour != b.colour
  }
}

// An unrestricted item's ranks are the groups. A restricted one's go through its list twice, to
// join a group and then to open one, and leave out a colour whose earlier twin is unused.
pub spec fn has_its_rank(palette: Palette, moves: [Move], move: Move) -> Bool {
  require is_allowed(palette, move)

  opens = move.group == groups_in(moves)
  listed = palette.choices[move.item]
    else return move.rank == move.group and (not opens or move.colour is none)
  colour = move.colour else return false
  if not opens { return listed.get(move.rank) == colour }
  listed.get(move.rank - listed.size) == colour
    and if palette.earlier_twins[colour] is some(twin) { is_in_use(moves, twin) }
}

// These depths, and if it's asked for, that of the first move in each group.
pub spec fn with_openings(moves: [Move], depths: [Int], has_openings: Bool) -> [Int] {
  opaque

  claim every depth in result {
    depths.has(depth) or (has_openings and 0 <= depth < moves.size and is_opening(moves, depth))
  }

  claim every depth in depths { result.has(depth) }
  claim every depth in 0..moves.size {
    if has_openings and is_opening(moves, depth) { result.has(depth) }
  }

  depths + range_list(0, moves.size).filter(depth => has_openings and is_opening(moves, depth))
}

pub spec fn is_opening(moves: [Move], depth: Int) -> Bool {
  opaque

  moves.get(depth) is some(move)
    and every earlier in 0..depth { moves[earlier].group != move.group }
}

pub proof fn a_path_keeps_the_rules(palette: Palette, moves: [Move]) {
  require is_path(palette, moves)

  claim moves.all_distinct(move => move.item)
  claim every a in moves {
    is_allowed(palette, a) and every b in moves { go_together(palette, a, b) }
  }

  if moves.size > 0 { a_path_keeps_the_rules(palette, moves[..moves.size - 1]) }
}

pub proof fn no_group_is_empty(palette: Palette, moves: [Move]) {
  require is_path(palette, moves)

  claim groups_in(moves) <= moves.size
  claim every group in 0..groups_in(moves) {
    any move in moves { move.group == group }
  }

  if moves.size > 0 { no_group_is_empty(palette, moves[..moves.size - 1]) }
}

pub proof fn the_first_move_in_a_group_opens_it(palette: Palette, moves: [Move], last: Move) {
  require is_path(palette, moves), is_option(palette, moves, last)

  claim is_opening(moves + [last], moves.size) == (last.group == groups_in(moves))

  no_group_is_empty(palette, moves)
}

pub proof fn restricted_items_go_first(palette: Palette, moves: [Move], item: Size) {
  require is_path(palette, moves),
    may_go_next(palette, moves, item),
    palette.choices[item] is not none

  claim are_restricted(palette, moves)

  if moves.size > 0 {
    restricted_items_go_first(palette, moves[..moves.size - 1], item)
  }
}

pub spec fn are_restricted(palette: Palette, moves: [Move]) -> Bool {
  every move in moves {
    move.item < palette.choices.size and palette.choices[move.item] is not none
  }
}

pub proof fn there_is_room_for_a_move(palette: Palette, moves: [Move], item: Size) {
  require is_path(palette, moves), may_go_next(palette, moves, item)

  claim moves.size < palette.choices.size

  a_path_keeps_the_rules(palette, moves)
  pigeonhole_in_range(moves.map(move => move.item) + [item], each => each, 0, palette.choices.size)
}

pub proof fn a_complete_path_is_a_colouring(
  palette: Palette,
  moves: [Move],
  group_colours: [Int],
  colours: [Int],
) {
  require is_path(palette, moves), colours.size == palette.choices.size
  require every item in 0..colours.size { is_coloured(moves, item) }
  require group_colours.size == groups_in(moves), group_colours.all_distinct(colour => colour)
  require every move in moves {
    colours.get(move.item) == group_colours[move.group]
      and if move.colour is some(at) { palette.colours.get(at) == group_colours[move.group] }
  }

  claim palette.rules.are_met_by(colours) and distinct(colours).size == groups_in(moves)

  a_path_keeps_the_rules(palette, moves)
  no_group_is_empty(palette, moves)
  prove every pair in palette.rules.conflicts { colours[pair.0] != colours[pair.1] } by {
    prove is_coloured(moves, pair.0) and is_coloured(moves, pair.1)
  }

  pigeonhole(group_colours, colour => colour, distinct(colours))
  pigeonhole(distinct(colours), colour => colour, group_colours)
}

pub proof fn a_rank_has_one_option(palette: Palette, moves: [Move], a: Move, b: Move) {
  require is_path(palette, moves), is_option(palette, moves, a), is_option(palette, moves, b)
  require a.item == b.item, a.rank == b.rank

  claim a == b

  no_group_is_empty(palette, moves)
}

pub proof fn a_path_is_no_longer_than_the_items(palette: Palette, moves: [Move]) {
  require is_path(palette, moves)

  claim moves.size <= palette.choices.size

  a_path_keeps_the_rules(palette, moves)
  pigeonhole_in_range(moves, move => move.item, 0, palette.choices.size)
}

pub proof fn ranks_are_small(palette: Palette, moves: [Move], move: Move) {
  require is_path(palette, moves), is_option(palette, moves, move)

  claim move.rank < 2 * u32.max_value()

  no_group_is_empty(palette, moves)
  a_path_is_no_longer_than_the_items(palette, moves)
  if palette.choices[move.item] is some(listed) {
    pigeonhole_in_range(listed, colour => colour, 0, palette.colours.size)
  }
}
