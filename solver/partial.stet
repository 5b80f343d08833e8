// A colouring in progress, which knows by DSATUR's rule which item to colour next.
//
// Items that share a colour are a *group*, and groups are numbered as they're opened. The next item
// is the one with the fewest colours left, and then with the most uncoloured neighbours. An
// unrestricted item has endlessly many left, so all of those come after the restricted items, in
// order of how many groups their neighbours are in. By then it no longer matters which colour a new
// group has, so it's only given one at the end.

part proofs/partial

import ./blocked { Blocked }
import ./dead_ends { blames_neighbours, has_unused_colour }
import ./limits { exceed_max_degree, max_degree, too_many_conflicts }
import ./moves {
  Move, a_complete_path_is_a_colouring, a_path_keeps_the_rules, groups_in, is_coloured,
  is_first_option, is_in_use, is_option, is_path, may_go_next, no_group_is_empty,
}
import ./palette { Palette }
import ./rules { distinct }
import ./tournament { Tournament, withdrawn }

pub type Partial {
  pub readonly neighbours: List<List<u32>>,
  pub readonly palette: Palette,
  // The moves so far. A move's *depth* is its position here.
  pub readonly moves: List<Move> = [],
  groups: List<Group> = [],
  group_of_item: List<Size?>,
  group_of_colour: List<Size?>,
  // These three are only kept up to date for uncoloured items. An item's blockers are the depths of
  // the moves that first took each of its colours away, in order.
  blocked: Blocked,
  pub readonly blockers: List<List<Size>>,
  scores: List<Int>,
  uncoloured: Tournament,
  // What losing a colour adds to an item's score, where an uncoloured neighbour adds 1.
  colour_weight: Int,
}
  claim @palette.rules.has_neighbours(@neighbours) and is_path(@palette, @moves)
  claim 1 <= @colour_weight <= max_degree + 1
    and every others in @neighbours { others.size < @colour_weight }
  claim @neighbours.size
    == @group_of_item.size
    == @blocked.item_count()
    == @blockers.size
    == @scores.size
    == @uncoloured.scores.size
  claim @group_of_colour.size == @palette.colours.size
  claim @groups.size == groups_in(@moves) and are_groups_of(@moves, @groups)
  claim are_groups_of_items(@moves, @group_of_item)
  claim are_groups_of_colours(@moves, @group_of_colour)
  claim every item, depths in @blockers { is_tracked(item, @moves, @palette, @blocked, depths) }
  claim every item, score in @scores {
    score == score_after(@moves, @palette, item, @neighbours[item].size, @colour_weight)
  }
  claim every item, entered in @uncoloured.scores {
    entered == if @group_of_item[item] is none { @scores[item] } else { withdrawn }
  }

// The colour is a position in the palette, or none if an unrestricted item opened the group.
type Group { colour: Size?, opened_at: Size }

internal fn Partial.new(take neighbours: List<List<u32>>, take palette: Palette) -> Partial {
  proved require palette.rules.has_neighbours(neighbours)
  proved require neighbours.sum(others => others.size) == 2 * palette.rules.conflicts.size

  claim identical(result.palette, palette) and result.moves.is_empty()
  claim never panics except [too_many_conflicts]
  claim before too_many_conflicts { exceed_max_degree(neighbours) }

  degrees: List<Size> = neighbours.map(others => others.size)
  colour_weight = 1 + (degrees.max() else 0)
  if colour_weight > max_degree + 1 { too_many_conflicts() }
  scores = List.filled_by(
    degrees.size,
    item => first_score(palette, item, neighbours[item], colour_weight),
  )

  Partial {
    group_of_item: List<Size?>.filled(degrees.size, none),
    group_of_colour: List<Size?>.filled(palette.colours.size, none),
    blocked: Blocked(degrees),
    blockers: List.filled(degrees.size, List<Size>()),
    uncoloured: Tournament(scores),
    neighbours,
    palette,
    scores,
    colour_weight,
  }
}

fn first_score(palette: Palette, item: Size, others: [u32], colour_weight: Int) -> Int {
  proved require item < palette.choices.size and palette.rules.has_these_neighbours(item, others)
  proved require others.size < colour_weight <= max_degree + 1

  claim result == score_after([], palette, item, others.size, colour_weight) and result >= 0
  claim never panics

  proof score_is_in_range([], palette, item, others, colour_weight)
  listed = palette.choices[item] else return others.size

  // An unrestricted item loses fewer than colour_weight colours, so this puts it behind.
  head_start = colour_weight + palette.colours.size - listed.size
  head_start * colour_weight + others.size
}

// Returns none once every item has a colour.
pub fn Partial.next_item(self) -> Size? {
  claim if result is some(item) { may_go_next(@palette, @moves, item) } else { @is_complete() }

  prove every item, score in @scores {
    score >= 0
      and (score >= @colour_weight * @colour_weight) == (@palette.choices[item] is not none)
  } by {
    score_is_in_range(@moves, @palette, item, @neighbours[item], @colour_weight)
  }

  @uncoloured.winner()
}

pub spec fn Partial.is_complete(self) -> Bool {
  every item in 0..@palette.choices.size { is_coloured(@moves, item) }
}

pub fn Partial.group_count(self) -> Size { @groups.size }

// Returns the depth of the move that opened a group.
pub fn Partial.opening_of(self, group: Int) -> Size? {
  claim if result is some(depth) {
    depth < @moves.size and groups_in(@moves[..depth]) <= group and @moves[depth].group == group
  } else {
    not (0 <= group < groups_in(@moves))
  }

  @groups.get(group)?.opened_at
}

// Returns an item's first move of at least this rank. Joining a group comes before opening one.
internal fn Partial.move_from(self, item: Size, rank: Size, may_open: Bool) -> Move? {
  proved require may_go_next(@palette, @moves, item)

  claim is_first_option(result, @palette, @moves, item, rank, may_open)
  claim if @palette.choices[item] is none and may_open and rank == 0 { result is not none }
  claim never panics

  proof the_lists_give_the_options(self, item)
  proof groups_agree_with_colours(self)
  listed = @palette.choices[item] else return @unrestricted_move_from(item, rank, may_open)
  for at in rank..listed.size {
    if @group_of_colour[listed[at]] is some(group) and not @blocked.has(item, group) {
      return Move { item, rank: at, group, colour: listed[at] }
    }
  }

  if not may_open { return none }
  for at in max(rank - listed.size, 0)..listed.size {
    if @is_worth_opening(listed[at]) {
      return Move { item, rank: listed.size + at, group: @groups.size, colour: listed[at] }
    }
  }

  none
}

// Twins are opened in order, since a later one could only repeat the search for the first.
fn Partial.is_worth_opening(self, colour: Size) -> Bool {
  if @group_of_colour[colour] is not none { return false }
  twin = @palette.earlier_twins[colour] else return true
  @group_of_colour[twin] is not none
}

fn Partial.unrestricted_move_from(self, item: Size, rank: Size, may_open: Bool) -> Move? {
  proved require may_go_next(@palette, @moves, item) and @palette.choices[item] is none

  claim is_first_option(result, @palette, @moves, item, rank, may_open)
  claim if @palette.choices[item] is none and may_open and rank == 0 { result is not none }
  claim never panics

  proof the_lists_give_the_options(self, item)
  for group in rank..@groups.size {
    if not @blocked.has(item, group) {
      return Move { item, rank: group, group, colour: @groups[group].colour }
    }
  }

  if not may_open or rank > @groups.size { return none }
  Move { item, rank: @groups.size, group: @groups.size, colour: none }
}

// Returns an unrestricted item's first move of at least this rank that joins one of these groups.
internal fn Partial.move_into(self, groups: [Size], item: Size, rank: Size) -> Move? {
  proved require may_go_next(@palette, @moves, item) and @palette.choices[item] is none

  claim if result is some(move) {
    is_option(@palette, @moves, move)
      and move.item == item
      and move.rank >= rank
      and move.group < groups_in(@moves)
  }

  claim every other: Move {
    if is_option(@palette, @moves, other)
        and other.item == item
        and other.rank >= rank
        and other.group < groups_in(@moves)
        and groups.has(other.group) {
      result is some(move) and move.rank <= other.rank
    }
  }

  claim never panics

  proof the_lists_give_the_options(self, item)
  free = groups.filter(group => rank <= group < @groups.size and not @blocked.has(item, group))
  group = try free.min()
  Move { item, rank: group, group, colour: @groups[group].colour }
}

// Whether an item is restricted to a list that has a colour which isn't in use.
internal fn Partial.lists_unused_colour(self, item: Size) -> Bool {
  proved require item < @palette.choices.size

  claim result == has_unused_colour(@palette, @moves, item)
  claim never panics

  @palette.choices[item] is some(listed) and listed.any(colour => @group_of_colour[colour] is none)
}

internal fn Partial.make(edit self, move: Move) {
  proved require is_option(@palette, @moves, move)

  claim @moves == old @moves + [move] and identical(@palette, old @palette)
  claim never panics

  proof no_group_is_empty(@palette, @moves)
  depth = @moves.size
  @moves.push(move)
  prove @moves[..depth] == old @moves and is_path(@palette, @moves)
  if move.group == @groups.size {
    @groups.push(Group { colour: move.colour, opened_at: depth })
    if move.colour is some(colour) { @group_of_colour[colour] = move.group }
  }

  @group_of_item[move.item] = move.group
  @uncoloured.withdraw(move.item)
  proof only_uncoloured_neighbours_lose(old self, old @moves, @moves)
  for done, other in @neighbours[move.item] {
    invariant @has_updated(@neighbours[move.item][..done], old @moves)

    prove @is_right_for(other, old @moves) by {
      prove not is_among(other, @neighbours[move.item][..done])
    }

    if @group_of_item[other] is not none { continue }
    proof one_more_loss(old self, old @moves, @moves, other)
    @scores[other] -= 1
    if @palette.may_have(other, move.colour) and @blocked.add(other, move.group) {
      @blockers[other].push(depth)
      @scores[other] += @colour_weight
    }

    prove @is_right_for(other, @moves)
    @uncoloured.enter(other, @scores[other])
  }
}

// Takes back the latest move and returns it, or returns none if there are no moves.
pub fn Partial.undo(edit self) -> Move? {
  claim identical(@palette, old @palette)
  claim if result is some(undone) {
    old @moves == @moves + [undone] and is_option(@palette, @moves, undone)
  } else {
    identical(self, old self) and @moves.is_empty()
  }

  claim never panics

  proof a_path_keeps_the_rules(@palette, @moves)
  move = try @moves.pop()
  proof no_group_is_empty(@palette, @moves)
  depth = @moves.size
  proof only_uncoloured_neighbours_lose(old self, @moves, old @moves)
  for done, other in @neighbours[move.item] {
    invariant @has_updated(@neighbours[move.item][..done], old @moves)

    prove @is_right_for(other, old @moves) by {
      prove not is_among(other, @neighbours[move.item][..done])
    }

    if @group_of_item[other] is not none { continue }
    proof one_more_loss(old self, @moves, old @moves, other)
    @scores[other] += 1
    if @blockers[other].last() == depth {
      _ = @blockers[other].pop()
      @blocked.remove(other, move.group)
      @scores[other] -= @colour_weight
    }

    prove @is_right_for(other, @moves)
    @uncoloured.enter(other, @scores[other])
  }

  proof score_is_in_range(@moves, @palette, move.item, @neighbours[move.item], @colour_weight)
  prove every item in 0..@scores.size { @is_right_for(item, @moves) }
  @uncoloured.enter(move.item, @scores[move.item])
  @group_of_item[move.item] = none
  if @groups[move.group].opened_at == depth {
    _ = @groups.pop()
    if move.colour is some(colour) { @group_of_colour[colour] = none }
  }

  move
}

// Returns each item's colour, once they all have one.
internal fn Partial.colours(self) -> List<Int> {
  proved require @is_complete()

  claim @palette.rules.are_met_by(result) and distinct(result).size == groups_in(@moves)
  claim never panics

  prove every item, group in @group_of_item {
    is_coloured(@moves, item) and group is some(number) and number < @groups.size
  }

  group_colours = @group_colours()
  colours =
    @group_of_item.map(group => group_colours[group else panic("an item has no colour yet")])
  proof a_complete_path_is_a_colouring(@palette, @moves, group_colours, colours)
  colours
}

// Groups that unrestricted items opened get the lowest colours from 0 up that no other group has.
fn Partial.group_colours(self) -> List<Int> {
  claim result.size == @groups.size and result.all_distinct(colour => colour)
  claim every move in @moves {
    if move.colour is some(at) { @palette.colours.get(at) == result[move.group] }
  }

  claim never panics

  proof groups_agree_with_colours(self)
  var taken = Set.of(@groups.filter_map(group => group.colour.map(at => @palette.colours[at])))
  var colours = List<Int>(), spare = 0
  for done, group in @groups {
    invariant colours.size == done and colours.all_distinct(colour => colour)
    invariant every number in 0..done {
      if @groups[number].colour is some(at) {
        colours[number] == @palette.colours[at]
      } else {
        colours[number] < spare and not @names(colours[number])
      }
    }

    invariant every colour: Int {
      if @names(colour) { colour < spare or taken.has(colour) }
    }

    invariant spare + taken.size <= @groups.size + done

    if group.colour is some(at) {
      colours.push(@palette.colours[at])
    } else {
      while taken.swap_remove(spare) {
        invariant every colour: Int {
          if @names(colour) { colour < spare or taken.has(colour) }
        }

        invariant spare + taken.size <= @groups.size + done
        decreases taken.size

        spare += 1
      }

      colours.push(spare)
      spare += 1
    }
  }

  colours
}
