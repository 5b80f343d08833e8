// Says what each of Partial's lists holds, in terms of its moves.

part of partial

spec fn are_groups_of(moves: [Move], groups: [Group]) -> Bool {
  opaque

  groups.size == groups_in(moves) and every number, group in groups {
    moves.get(group.opened_at) is some(first)
      and first.group == number
      and first.colour == group.colour
      and every depth in 0..group.opened_at { moves[depth].group < number }
  }
}

spec fn are_groups_of_items(moves: [Move], groups: [Size?]) -> Bool {
  opaque

  (every move in moves { move.item < groups.size and groups[move.item] == move.group })
    and every item, group in groups { group is none or is_coloured(moves, item) }
}

spec fn are_groups_of_colours(moves: [Move], groups: [Size?]) -> Bool {
  opaque

  (every move in moves {
    if move.colour is some(colour) { colour < groups.size and groups[colour] == move.group }
  })
    and every colour: Size {
      if groups.get(colour) is some(some(_)) { is_in_use(moves, colour) }
    }
}

// What the moves took from an item while it was uncoloured: the neighbours that they coloured, the
// groups that they closed to it, and the depth at which each of those was closed.
spec data Losses { neighbours: List<Size> = [], groups: List<Size> = [], depths: List<Int> = [] }

spec fn losses(palette: Palette, moves: [Move], item: Size) -> Losses {
  require item < palette.choices.size

  claim result.depths.size == result.groups.size <= result.neighbours.size
  claim every depth in result.depths { 0 <= depth < moves.size }

  last = moves.last() else return Losses {}
  before = losses(palette, moves[..moves.size - 1], item)
  if is_coloured(moves, item) or not palette.rules.has_conflict(last.item, item) { return before }
  neighbours = before.neighbours + [last.item]
  if not palette.allows(item, last.colour) or before.groups.has(last.group) {
    return Losses { ..before, neighbours }
  }

  Losses {
    neighbours,
    groups: before.groups + [last.group],
    depths: before.depths + [moves.size - 1],
  }
}

// Whether an item's blocked groups and blockers are right for these moves.
spec fn is_tracked(
  item: Size,
  moves: [Move],
  palette: Palette,
  blocked: Blocked,
  blockers: [Size],
) -> Bool {
  require item < palette.choices.size

  lost = losses(palette, moves, item)
  blockers == lost.depths
    and every group: Size { blocked.holds(item, group) == lost.groups.has(group) }
}

spec fn score_after(moves: [Move], palette: Palette, item: Size, degree: Int, weight: Int) -> Int {
  opaque

  require item < palette.choices.size

  lost = losses(palette, moves, item)
  head_start = if palette.choices[item] is some(listed) {
    weight + palette.colours.size - listed.size
  } else {
    0
  }

  (head_start + lost.groups.size) * weight + degree - lost.neighbours.size
}

spec fn Partial.is_right_for(self, item: Size, moves: [Move]) -> Bool {
  require item < @scores.size
  require @palette.choices.size == @neighbours.size == @blockers.size == @scores.size

  is_tracked(item, moves, @palette, @blocked, @blockers[item])
    and @scores[item] == score_after(moves, @palette, item, @neighbours[item].size, @colour_weight)
}

// This holds while a move is being made or taken back. The updated items are right for the moves as
// they are now, and the rest for the moves as they were.
spec fn Partial.has_updated(self, updated: [u32], before: [Move]) -> Bool {
  count = @palette.choices.size
  count == @neighbours.size == @blockers.size == @scores.size
    and count == @blocked.item_count() == @uncoloured.scores.size
    and (every item in 0..count {
      if is_among(item, updated) {
        @is_right_for(item, @moves)
      } else {
        @is_right_for(item, before)
      }
    })
    and count == @group_of_item.size
    and every item, entered in @uncoloured.scores {
      entered == if @group_of_item[item] is none { @scores[item] } else { withdrawn }
    }
}

spec fn is_among(item: Int, others: [u32]) -> Bool {
  any other in others { other == item }
}

proof fn only_uncoloured_neighbours_lose(partial: Partial, earlier: [Move], moves: [Move]) {
  require moves.size == earlier.size + 1, moves[..earlier.size] == earlier
  require moves[earlier.size].item < partial.neighbours.size

  spec palette = partial.palette
  spec weight = partial.colour_weight

  claim every item, others in partial.neighbours {
    if is_coloured(moves, item)
        or not is_among(item, partial.neighbours[moves[earlier.size].item]) {
      losses(palette, moves, item) == losses(palette, earlier, item)
        and score_after(moves, palette, item, others.size, weight)
          == score_after(earlier, palette, item, others.size, weight)
    }
  }
}

proof fn one_more_loss(partial: Partial, earlier: [Move], moves: [Move], item: Size) {
  spec palette = partial.palette

  require moves.size == earlier.size + 1, moves[..earlier.size] == earlier, is_path(palette, moves)
  require item < palette.choices.size, not is_coloured(moves, item)
  require palette.rules.has_conflict(moves[earlier.size].item, item)

  spec last = moves[earlier.size]
  spec others = partial.neighbours[item]
  spec weight = partial.colour_weight
  spec before = losses(palette, earlier, item)
  spec now = losses(palette, moves, item)
  spec score_before = score_after(earlier, palette, item, others.size, weight)
  spec score_now = score_after(moves, palette, item, others.size, weight)

  claim 0 <= score_before <= Int.max_value() - weight and 0 <= score_now <= Int.max_value() - weight
  claim if palette.allows(item, last.colour) and not before.groups.has(last.group) {
    now.groups == before.groups + [last.group]
      and now.depths == before.depths + [earlier.size]
      and score_now == score_before + weight - 1
  } else {
    now.groups == before.groups and now.depths == before.depths and score_now == score_before - 1
  }

  score_is_in_range(earlier, palette, item, others, weight)
  score_is_in_range(moves, palette, item, others, weight)
}

proof fn lost_neighbours_are_distinct(palette: Palette, moves: [Move], item: Size) {
  require is_path(palette, moves), item < palette.choices.size

  spec lost = losses(palette, moves, item).neighbours

  claim lost.all_distinct(other => other)
  claim every other in lost {
    is_coloured(moves, other) and palette.rules.has_conflict(item, other)
  }

  if moves.size > 0 {
    lost_neighbours_are_distinct(palette, moves[..moves.size - 1], item)
  }
}

// A score fits in an Int, and every restricted item's is above every unrestricted one's.
proof fn score_is_in_range(
  moves: [Move],
  palette: Palette,
  item: Size,
  others: [u32],
  weight: Int,
) {
  require is_path(palette, moves), item < palette.choices.size
  require palette.rules.has_these_neighbours(item, others), others.size < weight <= max_degree + 1

  spec score = score_after(moves, palette, item, others.size, weight)

  claim 0 <= score <= Int.max_value() - weight
  claim (score >= weight * weight) == (palette.choices[item] is not none)

  lost = losses(palette, moves, item)
  lost_neighbours_are_distinct(palette, moves, item)
  pigeonhole(lost.neighbours, other => Int(other), others.map(other => Int(other)))
  if palette.choices[item] is some(listed) {
    pigeonhole_in_range(listed, colour => colour, 0, palette.colours.size)
  }
}

proof fn blockers_explain_the_lost_groups(palette: Palette, moves: [Move], item: Size) {
  require item < palette.choices.size, not is_coloured(moves, item)

  spec lost = losses(palette, moves, item)

  claim every at, depth in lost.depths {
    moves[depth].group == lost.groups[at] and palette.rules.has_conflict(moves[depth].item, item)
  }

  claim every move in moves {
    if palette.rules.has_conflict(move.item, item) and palette.allows(item, move.colour) {
      lost.groups.has(move.group)
    }
  }

  if moves.size > 0 {
    blockers_explain_the_lost_groups(palette, moves[..moves.size - 1], item)
  }
}

// What it takes for a move to be an option, in terms of Partial's lists.
spec fn Partial.offers(self, move: Move) -> Bool {
  require move.item < @palette.choices.size

  choice = @palette.choices[move.item]
  if @groups.get(move.group) is some(group) {
    return move.colour == group.colour
      and not @blocked.holds(move.item, move.group)
      and match choice {
        some(listed) => move.rank < listed.size and move.colour == listed[move.rank]
        none => move.rank == move.group
      }
  }

  move.group == @groups.size and match choice {
    some(listed) => listed.get(move.rank - listed.size) is some(colour)
      and move.colour == colour
      and @is_worth_opening(colour)
    none => move.rank == move.group and move.colour is none
  }
}

proof fn the_lists_give_the_options(partial: Partial, item: Size) {
  require may_go_next(partial.palette, partial.moves, item)

  claim every move: Move {
    if move.item == item {
      is_option(partial.palette, partial.moves, move) == partial.offers(move)
    }
  } by {
    if move.group < partial.groups.size { joining_is_offered(partial, move) }
  }
}

proof fn groups_agree_with_colours(partial: Partial) {
  claim every move in partial.moves { partial.groups[move.group].colour == move.colour }
  claim every colour, entry in partial.group_of_colour {
    if entry is some(group) {
      group < partial.groups.size and partial.groups[group].colour == colour
    }
  }

  claim every number, group in partial.groups {
    if group.colour is some(colour) {
      colour < partial.group_of_colour.size and partial.group_of_colour[colour] == number
    }
  }

  a_path_keeps_the_rules(partial.palette, partial.moves)
}

proof fn joining_is_offered(partial: Partial, move: Move) {
  require may_go_next(partial.palette, partial.moves, move.item), move.group < partial.groups.size

  claim is_option(partial.palette, partial.moves, move) == partial.offers(move)

  a_path_keeps_the_rules(partial.palette, partial.moves)
  blockers_explain_the_lost_groups(partial.palette, partial.moves, move.item)
  first = partial.moves[partial.groups[move.group].opened_at]
  prove first.group == move.group and first.colour == partial.groups[move.group].colour
  prove partial.blocked.holds(move.item, move.group)
    == losses(partial.palette, partial.moves, move.item).groups.has(move.group)
}

// Whether a group that a restricted item opened has this colour.
spec fn Partial.names(self, colour: Int) -> Bool {
  any group in @groups {
    group.colour is some(at) and @palette.colours.get(at) == colour
  }
}

pub proof fn blockers_are_the_neighbours_to_blame(partial: Partial, item: Size) {
  require may_go_next(partial.palette, partial.moves, item)

  claim every depth in partial.blockers[item] { depth < partial.moves.size }
  claim blames_neighbours(partial.palette, partial.moves, partial.blockers[item], item)

  blockers_explain_the_lost_groups(partial.palette, partial.moves, item)
}
