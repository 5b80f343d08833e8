// Remembers which moves are to blame for the search's dead ends. A move is known by its depth.
//
// No better colouring has all of the blamed moves, so it's no use changing only the others.

pub type Blame {
  is_blamed: List<Bool>,
  // The depths that are marked in `is_blamed`, and some that have been unwound since.
  blamed: List<Size> = [],
  // Whether every move that opened a group is among them. It saves adding those again and again.
  has_openings: Bool = false,
  // For each depth, the earlier moves that were to blame when its item's other moves failed.
  earlier_failures: List<List<Size>>,
}

pub fn Blame.new(max_moves: Size) -> Blame {
  Blame {
    is_blamed: List.filled(max_moves, false),
    earlier_failures: List.filled(max_moves, List<Size>()),
  }
}

pub fn Blame.add(edit self, depth: Size) {
  if not replace(edit @is_blamed[depth], true) { @blamed.push(depth) }
}

// Blames every move that opened a group.
pub fn Blame.add_openings(edit self, openings: fn() -> List<Size>) {
  if replace(edit @has_openings, true) { return }
  for depth in openings() { @add(depth) }
}

pub fn Blame.depths(self) -> List<Size> { @blamed.filter(depth => @is_blamed[depth]) }

// Forgets the latest move, which has been taken back, and returns whether it was to blame. If so,
// whatever made its item's other moves fail is now to blame too.
pub fn Blame.unwind(edit self, depth: Size) -> Bool {
  was_blamed = replace(edit @is_blamed[depth], false)
  if was_blamed {
    while @earlier_failures[depth].pop() is some(earlier) { @add(earlier) }
  }

  @earlier_failures[depth].clear()
  was_blamed
}

// Clears the blame, and keeps it in case the new move at this depth is blamed as well.
pub fn Blame.set_aside(edit self, depth: Size) {
  for earlier in @blamed {
    if replace(edit @is_blamed[earlier], false) { @earlier_failures[depth].push(earlier) }
  }

  @blamed.clear()
  @has_openings = false
}
