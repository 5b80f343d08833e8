import random

// The proofs only need no blamed group to be left out. One too many would waste the search's steps.
test "it lists just the groups that the blamed moves are in" (seed: u64) {
  var rng = random.new(seed), blame = Blame(12), moves = List<Move>()
  for _ in 0..20 {
    while moves.size < 12 {
      moves.push(Move { item: moves.size, rank: 0, group: rng.below(5), colour: none })
    }

    for _ in 0..rng.between(1, 11) {
      blame.add(rng.below(moves.size), moves)
      undone = moves.pop() else panic("a move is left")
      _ = blame.unwind(undone, false, moves)
      groups = moves.filter(move => blame.is_blamed[move.item]).map(move => move.group)
      expect Set.of(blame.groups.keys()) == Set.of(groups)
    }

    blame.set_aside(moves.size)
    expect blame.groups.is_empty()
  }
}
