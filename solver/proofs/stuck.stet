// The cases of `a_stuck_item_makes_a_dead_end`. Each takes a better colouring, and shows that if it
// followed the blamed moves, it would follow one of the stuck item's hopeless options too.

part of dead_ends

// If a stuck unrestricted item shares its colour with no blamed move, it could be in any group that
// has none. If every group has one, it could open its own.
proof fn no_group_helps(goal: Goal, moves: [Move], blamed: [Int], item: Size, colours: [Int]) {
  require is_stuck(goal, moves, blamed, item),
    goal.is_met_by(colours),
    goal.palette.choices[item] is none

  claim not follows(goal.palette, colours, moves, blamed)

  if not follows(goal.palette, colours, moves, blamed) { return }
  if moves.first_where(move => fits_group(colours, moves, blamed, item, move.group))
      is some(member) {
    joining_fails(goal, moves, blamed, colours, member, Move { ..member, item, rank: member.group })
    return
  }

  // A group with no blamed move would have fitted, so the item has a colour of its own.
  prove blames_every_group(moves, blamed)
  no_group_is_empty(goal.palette, moves)
  there_is_room_for_a_move(goal.palette, moves, item)
  opening = Move { item, rank: groups_in(moves), group: groups_in(moves), colour: none }
  opening_fails(goal, moves, blamed, colours, opening)
}

// A stuck restricted item's colour is in use, or is one that it could open, or has an unused
// earlier twin. Swapping the twins then gives a colouring in which it has an earlier colour.
proof fn no_listed_colour_helps(
  goal: Goal,
  moves: [Move],
  blamed: [Int],
  item: Size,
  colours: [Int],
  listed: [Size],
  at: Size,
) {
  require is_stuck(goal, moves, blamed, item),
    goal.is_met_by(colours),
    goal.palette.choices[item] is some(list) and list == listed
  require at < listed.size, goal.palette.colours.get(listed[at]) == colours[item]
  decreases listed[at]

  claim not follows(goal.palette, colours, moves, blamed)

  palette = goal.palette
  colour = listed[at]
  if not follows(palette, colours, moves, blamed) { return }
  restricted_items_go_first(palette, moves, item)
  if moves.first_where(move => move.colour == colour) is some(member) {
    joining = Move { ..member, item, rank: at }
    a_colour_decides_the_group(palette, colours, moves, blamed, joining)
    joining_fails(goal, moves, blamed, colours, member, joining)
    return
  }

  if palette.earlier_twins[colour] is some(twin) and not is_in_use(moves, twin) {
    other = swapped(palette, colours, twin, colour)
    twins_can_be_swapped(goal, colours, twin, colour)

    // Neither twin is in use, so the swap leaves the blamed moves' items alone.
    prove follows(palette, other, moves, blamed)
    if listed.find(twin) is some(earlier) {
      no_listed_colour_helps(goal, moves, blamed, item, other, listed, earlier)
    }

    return
  }

  no_group_is_empty(palette, moves)
  there_is_room_for_a_move(palette, moves, item)
  opening = Move { item, rank: listed.size + at, group: groups_in(moves), colour }
  opening_fails(goal, moves, blamed, colours, opening)
}

// Whether an item shares its colour with just those blamed moves that are in this group.
spec fn fits_group(colours: [Int], moves: [Move], blamed: [Int], item: Size, group: Int) -> Bool {
  every depth, move in moves {
    if blamed.has(depth) {
      (colours.get(move.item) == colours.get(item)) == (move.group == group)
    }
  }
}

// Whether a colouring that follows the blamed moves would follow this one too.
spec fn fits(palette: Palette, colours: [Int], moves: [Move], blamed: [Int], move: Move) -> Bool {
  move.item < palette.choices.size
    and fits_group(colours, moves, blamed, move.item, move.group)
    and (palette.choices[move.item] is none or has_colour_of(palette, colours, move))
}

proof fn a_colour_decides_the_group(
  palette: Palette,
  colours: [Int],
  moves: [Move],
  blamed: [Int],
  move: Move,
) {
  require is_path(palette, moves),
    are_restricted(palette, moves),
    follows(palette, colours, moves, blamed)
  require has_colour_of(palette, colours, move)
  require (any other in moves { other.group == move.group and other.colour == move.colour })
    or every other in moves { other.group != move.group and other.colour != move.colour }

  claim fits_group(colours, moves, blamed, move.item, move.group)
}

proof fn joining_fails(
  goal: Goal,
  moves: [Move],
  blamed: [Int],
  colours: [Int],
  member: Move,
  move: Move,
) {
  require is_stuck(goal, moves, blamed, move.item),
    goal.is_met_by(colours),
    fits(goal.palette, colours, moves, blamed, move)
  require moves.has(member), move.group == member.group, move.colour == member.colour
  require if goal.palette.choices[move.item] is some(listed) {
    move.rank < listed.size and move.colour == listed[move.rank]
  } else {
    move.rank == move.group
  }

  claim not follows(goal.palette, colours, moves, blamed)

  a_path_keeps_the_rules(goal.palette, moves)

  an_option_fails(goal, moves, blamed, colours, move)
}

proof fn opening_fails(goal: Goal, moves: [Move], blamed: [Int], colours: [Int], move: Move) {
  require is_stuck(goal, moves, blamed, move.item),
    goal.is_met_by(colours),
    fits(goal.palette, colours, moves, blamed, move)
  require is_option(goal.palette, moves, move), move.group == groups_in(moves)
  require move.group + 1 < goal.limit or blames_every_group(moves, blamed)

  claim not follows(goal.palette, colours, moves, blamed)

  if not follows(goal.palette, colours, moves, blamed) { return }
  if blames_every_group(moves, blamed) {
    a_new_group_takes_a_new_colour(goal.palette, colours, moves, blamed, move.item)
  }

  an_option_fails(goal, moves, blamed, colours, move)
}

proof fn an_option_fails(goal: Goal, moves: [Move], blamed: [Int], colours: [Int], move: Move) {
  require are_hopeless(goal, moves, blamed, move.item, none),
    goal.is_met_by(colours),
    fits(goal.palette, colours, moves, blamed, move)
  require is_option(goal.palette, moves, move), move.group + 1 < goal.limit

  claim not follows(goal.palette, colours, moves, blamed)

  prove is_dead_end(goal, moves + [move], blamed + [moves.size])
}

proof fn a_new_group_takes_a_new_colour(
  palette: Palette,
  colours: [Int],
  moves: [Move],
  blamed: [Int],
  item: Size,
) {
  require is_path(palette, moves), item < colours.size == palette.choices.size
  require follows(palette, colours, moves, blamed), blames_every_group(moves, blamed)
  require fits_group(colours, moves, blamed, item, groups_in(moves))

  claim distinct(colours).size > groups_in(moves)

  prove every move in moves { move.item < colours.size } by {
    a_path_keeps_the_rules(palette, moves)
  }

  prove every group in 0..groups_in(moves) { blames_group(moves, blamed, group) } by {
    no_group_is_empty(palette, moves)
  }

  pigeonhole(
    range_list(0, groups_in(moves) + 1),
    group => colours.get(blamed_member(moves, blamed, group) else item) else 0,
    distinct(colours),
  )
}

// An item that a blamed move put in this group.
spec fn blamed_member(moves: [Move], blamed: [Int], group: Int) -> Size? {
  opaque

  claim if result is some(item) {
    any depth, move in moves {
      blamed.has(depth) and move.group == group and move.item == item
    }
  } else {
    not blames_group(moves, blamed, group)
  }

  for depth, move in moves {
    if blamed.has(depth) and move.group == group { return move.item }
  }

  none
}

spec fn fit_in_ints(colours: [Int]) -> Bool {
  every colour in colours { Int.min_value() <= colour <= Int.max_value() }
}

spec fn exchange(colour: Int, a: Int, b: Int) -> Int {
  if colour == a { b } else if colour == b { a } else { colour }
}

// The colouring with two of the palette's colours exchanged.
spec fn swapped(palette: Palette, colours: [Int], a: Size, b: Size) -> [Int] {
  require max(a, b) < palette.colours.size, fit_in_ints(colours)

  claim every colour in result { Int.min_value() <= colour <= Int.max_value() }

  colours.map(colour => exchange(colour, palette.colours[a], palette.colours[b]))
}

// This is why the search may try just one of several twins.
proof fn twins_can_be_swapped(goal: Goal, colours: [Int], twin: Size, colour: Size) {
  require goal.is_met_by(colours),
    colour < goal.palette.colours.size,
    goal.palette.earlier_twins[colour] == twin

  spec a = goal.palette.colours[twin]
  spec b = goal.palette.colours[colour]

  claim goal.is_met_by(swapped(goal.palette, colours, twin, colour))

  prove every item in 0..colours.size {
    goal.palette.rules.allows(item, a) == goal.palette.rules.allows(item, b)
  }

  pigeonhole(
    distinct(swapped(goal.palette, colours, twin, colour)),
    each => exchange(each, a, b),
    distinct(colours),
  )
}
