// A colouring in progress, which knows by DSATUR's rule which item to colour next.
//
// Items that share a colour are a *group*, and groups are numbered as they're opened. The next item
// is the one with the fewest colours left, and then with the most uncoloured neighbours. An
// unrestricted item has endlessly many left, so all of those come after the restricted items, in
// order of how many groups their neighbours are in. By then it no longer matters which colour a new
// group has, so it's only given one at the end.

import ./blocked { Blocked }
import ./palette { Palette }
import ./tournament { Tournament }

pub type Partial {
  pub readonly neighbours: List<List<u32>>,
  pub readonly palette: Palette,
  // The moves so far. A move's *depth* is its position here.
  pub readonly moves: List<Move> = [],
  groups: List<Group> = [],
  group_of_item: List<Size?>,
  group_of_colour: List<Size?>,
  // These three are only kept up to date for uncoloured items. An item's blockers are the depths of
  // the moves that first took each of its colours away, in order.
  blocked: Blocked,
  pub readonly blockers: List<List<Size>>,
  scores: List<Int>,
  uncoloured: Tournament,
  // What losing a colour adds to an item's score, where an uncoloured neighbour adds 1.
  colour_weight: Int,
}

// The colour is a position in the palette, or none if an unrestricted item opened the group.
type Group { colour: Size?, opened_at: Size }

// One way to colour an item. An item's moves are tried in order of their rank.
pub data Move { item: Size, rank: Size, group: Size, colour: Size? }

pub fn Partial.new(take neighbours: List<List<u32>>, take palette: Palette) -> Partial {
  degrees: List<Size> = neighbours.map(others => others.size)
  colour_weight = 1 + (degrees.max() else 0)
  scores = List.filled_by(degrees.size, item => {
    listed = palette.choices[item] else return degrees[item]

    // An unrestricted item loses fewer than colour_weight colours, so this puts it behind.
    head_start = colour_weight + palette.colours.size - listed.size
    head_start * colour_weight + degrees[item]
  })

  Partial {
    group_of_item: List<Size?>.filled(degrees.size, none),
    group_of_colour: List<Size?>.filled(palette.colours.size, none),
    blocked: Blocked(degrees),
    blockers: List.filled(degrees.size, List<Size>()),
    uncoloured: Tournament(scores),
    neighbours,
    palette,
    scores,
    colour_weight,
  }
}

// Returns none once every item has a colour.
pub fn Partial.next_item(self) -> Size? { @uncoloured.winner() }

pub fn Partial.group_count(self) -> Size { @groups.size }

// Returns the depth of each move that opened a group.
pub fn Partial.openings(self) -> List<Size> { @groups.map(group => group.opened_at) }

// Returns the depth of the move that opened the newest group.
pub fn Partial.latest_opening(self) -> Size? { @groups.last()?.opened_at }

// Returns an item's first move of at least this rank. Joining a group comes before opening one.
pub fn Partial.move_from(self, item: Size, rank: Size, may_open: Bool) -> Move? {
  listed = @palette.choices[item] else return @unrestricted_move_from(item, rank, may_open)
  for at in rank..listed.size {
    if @group_of_colour[listed[at]] is some(group) and not @blocked.has(item, group) {
      return Move { item, rank: at, group, colour: listed[at] }
    }
  }

  if not may_open { return none }
  for at in max(rank - listed.size, 0)..listed.size {
    if @is_worth_opening(listed[at]) {
      return Move { item, rank: listed.size + at, group: @groups.size, colour: listed[at] }
    }
  }

  none
}

// Twins are opened in order, since a later one could only repeat the search for the first.
fn Partial.is_worth_opening(self, colour: Size) -> Bool {
  if @group_of_colour[colour] is not none { return false }
  twin = @palette.earlier_twins[colour] else return true
  @group_of_colour[twin] is not none
}

fn Partial.unrestricted_move_from(self, item: Size, rank: Size, may_open: Bool) -> Move? {
  for group in rank..@groups.size {
    if not @blocked.has(item, group) {
      return Move { item, rank: group, group, colour: @groups[group].colour }
    }
  }

  if not may_open or rank > @groups.size { return none }
  Move { item, rank: @groups.size, group: @groups.size, colour: none }
}

// Whether an item is restricted to a list that has a colour which isn't in use.
pub fn Partial.lists_unused_colour(self, item: Size) -> Bool {
  @palette.choices[item] is some(listed) and listed.any(colour => @group_of_colour[colour] is none)
}

pub fn Partial.make(edit self, move: Move) {
  depth = @moves.size
  @moves.push(move)
  if move.group == @groups.size {
    @groups.push(Group { colour: move.colour, opened_at: depth })
    if move.colour is some(colour) { @group_of_colour[colour] = move.group }
  }

  @group_of_item[move.item] = move.group
  @uncoloured.withdraw(move.item)
  for other in @neighbours[move.item] {
    if @group_of_item[other] is not none { continue }
    @scores[other] -= 1
    if @may_have(other, move.colour) and @blocked.add(other, move.group) {
      @blockers[other].push(depth)
      @scores[other] += @colour_weight
    }

    @uncoloured.enter(other, @scores[other])
  }
}

// Takes back the latest move and returns it, or returns none if there are no moves.
pub fn Partial.undo(edit self) -> Move? {
  move = try @moves.pop()
  depth = @moves.size
  for other in @neighbours[move.item] {
    if @group_of_item[other] is not none { continue }
    @scores[other] += 1
    if @blockers[other].last() == depth {
      _ = @blockers[other].pop()
      @blocked.remove(other, move.group)
      @scores[other] -= @colour_weight
    }

    @uncoloured.enter(other, @scores[other])
  }

  @uncoloured.enter(move.item, @scores[move.item])
  @group_of_item[move.item] = none
  if @groups[move.group].opened_at == depth {
    _ = @groups.pop()
    if move.colour is some(colour) { @group_of_colour[colour] = none }
  }

  move
}

fn Partial.may_have(self, item: Size, colour: Size?) -> Bool {
  @palette.choices[item] is none or (colour is some(at) and @palette.is_listed(item, at))
}

// Returns each item's colour, once they all have one. Groups that unrestricted items opened get the
// lowest colours from 0 up that no other group has.
pub fn Partial.colours(self) -> List<Int> {
  taken = Set.of(@groups.filter_map(group => group.colour.map(at => @palette.colours[at])))
  var group_colours = List<Int>(), spare = 0
  for group in @groups {
    if group.colour is some(at) {
      group_colours.push(@palette.colours[at])
    } else {
      while taken.has(spare) { spare += 1 }
      group_colours.push(spare)
      spare += 1
    }
  }

  @group_of_item.map(group => group_colours[group else panic("an item has no colour yet")])
}
