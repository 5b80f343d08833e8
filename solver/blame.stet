// Remembers which moves are to blame for the search's dead ends. A move is known by its depth.
//
// No better colouring has all of the blamed moves, so it's no use changing only the others.
//
// Each depth keeps its own list of culprits, so at worst the memory grows with the items times the
// steps. These are the 40,008 items that README.md says took 5 GB, in the order added:
// - a hub, restricted to the colours from -2 to 20,000
// - 20,000 neighbours of the hub, fixed to 1, 2, and so on up to 20,000
// - 20,000 more neighbours of the hub, restricted to 0 and 1
// - two more, which conflict with each other too, and are restricted to -1 and -2
// - a lone item fixed to 0, three unrestricted items that conflict with all of the second 20,000,
//   and another lone item fixed to 0

import ./moves { Move }

pub type Blame {
  is_blamed: List<Bool>,
  // The depths that are marked in `is_blamed`, and some that have been unwound since.
  blamed: List<Size> = [],
  // The group of each marked move, and the earliest such depth in it, which is unwound last.
  pub readonly groups: Map<Size, Size> = Map(),
  // Whether every move that opened a group is to blame too. There can be as many as there are
  // items, so they aren't listed.
  pub readonly has_openings: Bool = false,
  // For each depth, the earlier moves that were to blame when its item's other moves failed.
  pub readonly earlier_failures: List<Culprits>,
}
  claim @is_blamed.size == @earlier_failures.size
  claim every depth in @blamed { depth < @is_blamed.size }
  claim every depth: Size {
    if @is_blamed.get(depth) == true { @blamed.has(depth) }
  }
  claim every depth, failures in @earlier_failures {
    every earlier in failures.depths { earlier < depth }
  }

// The moves at these depths, and perhaps every move that opened a group.
pub data Culprits { depths: List<Size> = [], has_openings: Bool = false }

pub fn Blame.new(max_moves: Size) -> Blame {
  claim result.is_clear() and result.earlier_failures.size == max_moves

  Blame {
    is_blamed: List.filled(max_moves, false),
    earlier_failures: List.filled(max_moves, Culprits {}),
  }
}

internal fn Blame.add(edit self, depth: Size, moves: [Move]) {
  proved require depth < moves.size <= @earlier_failures.size, @has_groups_of(moves)

  claim @has_added(old self, [depth]) and @has_openings == old @has_openings
  claim @has_groups_of(moves)
  claim never panics

  if replace(edit @is_blamed[depth], true) { return }
  @blamed.push(depth)
  edit earliest = @groups.get_or_insert(moves[depth].group, depth)
  earliest = min(earliest, depth)
}

internal fn Blame.add_all(edit self, depths: [Size], moves: [Move]) {
  proved require every depth in depths { depth < moves.size }
  proved require moves.size <= @earlier_failures.size, @has_groups_of(moves)

  claim @has_added(old self, depths) and @has_openings == old @has_openings
  claim @has_groups_of(moves)
  claim never panics

  for depth in depths { @add(depth, moves) }
}

// Blames every move that opened a group.
pub fn Blame.add_openings(edit self) {
  claim identical(self, Blame { ..old self, has_openings: true })

  @has_openings = true
}

// Whether a blamed move is in this group.
pub fn Blame.has_group(self, group: Size) -> Bool { @has_openings or @groups.has(group) }

// Forgets a move that has been taken back from after these, and returns whether it was to blame. If
// so, whatever made its item's other moves fail is now to blame too.
internal fn Blame.unwind(edit self, undone: Move, had_opened: Bool, moves: [Move]) -> Bool {
  proved require moves.size < @earlier_failures.size, @has_groups_of(moves + [undone])

  claim result == ((old self).all().has(moves.size) or (had_opened and old @has_openings))
  claim @has_unwound(old self, moves.size, result)
  claim @has_groups_of(moves)
  claim never panics

  depth = moves.size
  was_blamed = replace(edit @is_blamed[depth], false) or (had_opened and @has_openings)
  if was_blamed and @groups.get(undone.group) == depth { @groups.swap_remove(undone.group) }

  // The list isn't kept for reuse, since a long one may pass through every depth in turn.
  failures = replace(edit @earlier_failures[depth], Culprits {})
  if was_blamed {
    @add_all(failures.depths, moves)
    if failures.has_openings { @has_openings = true }
  }

  was_blamed
}

// Clears the blame, and keeps it in case the new move at this depth is blamed as well.
internal fn Blame.set_aside(edit self, depth: Size) {
  proved require depth < @earlier_failures.size, every earlier in @all() { earlier < depth }

  claim @is_clear() and @earlier_failures.size == old @earlier_failures.size
  claim every other in 0..depth { @earlier_failures[other] == (old @earlier_failures)[other] }
  claim every other in (old self).all() { @earlier_failures[depth].depths.has(other) }
  claim if old @has_openings { @earlier_failures[depth].has_openings }
  claim never panics

  for earlier in @blamed {
    invariant every other, is_left in @is_blamed { not is_left or (old @is_blamed)[other] }
    invariant every other in (old self).all() {
      @is_blamed[other] or @earlier_failures[depth].depths.has(other)
    }

    if replace(edit @is_blamed[earlier], false) { @earlier_failures[depth].depths.push(earlier) }
  }

  @blamed.clear()
  @groups.clear()
  if replace(edit @has_openings, false) { @earlier_failures[depth].has_openings = true }
}

// The depths that are marked now. With `has_openings`, those of the openings are blamed too.
pub spec fn Blame.all(self) -> [Size] {
  opaque

  claim every depth: Size { result.has(depth) == (@is_blamed.get(depth) == true) }

  @blamed.filter(depth => @is_blamed[depth])
}

// Whether the marked moves are among these, and `groups` leaves out none of theirs.
pub spec fn Blame.has_groups_of(self, moves: [Move]) -> Bool {
  every depth in @all() {
    depth < moves.size and @groups.get(moves[depth].group) is some(earliest) and earliest <= depth
  }
}

pub spec fn Blame.is_clear(self) -> Bool {
  not @has_openings and every depth: Size { not @all().has(depth) }
}

pub spec fn Blame.has_added(self, before: Blame, depths: [Size]) -> Bool {
  @earlier_failures == before.earlier_failures and every depth: Size {
    @all().has(depth) == (depths.has(depth) or before.all().has(depth))
  }
}

pub spec fn Blame.has_unwound(self, before: Blame, depth: Size, was_blamed: Bool) -> Bool {
  require depth < before.earlier_failures.size

  failures = before.earlier_failures[depth]
  @has_openings == (before.has_openings or (was_blamed and failures.has_openings))
    and @earlier_failures == before.earlier_failures.with_item_at(depth, Culprits {})
    and every other: Size {
      is_inherited = was_blamed and failures.depths.has(other)
      @all().has(other) == ((other != depth and before.all().has(other)) or is_inherited)
    }
}
