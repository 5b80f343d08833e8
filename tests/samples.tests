// Problems for the tests, as plain data that a model can read without the package's help.

import colouring { Colouring, Outcome, Problem }
import random
import /test/numbers { numbers }

pub const largest_budget = Int.max_value()

// This is plenty for a problem of a few items, so a search that needs more has gone wrong.
pub const modest_budget = 10_000

// The items are 0 up to `size`, and each restriction is an item and a list of colours.
pub data Sample {
  size: Int,
  conflicts: List<(Int, Int)> = [],
  restrictions: List<(Int, List<Int>)> = [],
  // An item and its preferred colour. No item is listed twice.
  preferences: List<(Int, Int)> = [],
}

pub fn Sample.problem(self) -> Problem<Int> {
  var problem = Problem<Int>(numbers(@size))
  for (a, b) in @conflicts { problem.add_conflict(a, b) }
  for (item, colours) in @restrictions { problem.restrict(item, colours) }
  for (item, colour) in @preferences { problem.prefer(item, colour) }
  problem
}

pub fn Sample.is_solved_by(self, colours: [Int]) -> Bool {
  colours.size == @size
    and @conflicts.all(((a, b)) => colours[a] != colours[b])
    and @restrictions.all(((item, allowed)) => allowed.has(colours[item]))
}

// Whether a coloured item is without its preferred colour, though it's allowed it, some item has it
// and none of its neighbours does.
pub fn Sample.denies_a_wish(self, colours: Map<Int, Int>) -> Bool {
  @preferences.any(((item, wish)) => {
    colours.get(item) is some(colour)
      and colour != wish
      and @restrictions.all(((other, allowed)) => other != item or allowed.has(wish))
      and colours.values().has(wish)
      and @neighbours_of(item).all(other => colours.get(other) != wish)
  })
}

// The items that conflict with this one, each listed once.
pub fn Sample.neighbours_of(self, item: Int) -> List<Int> {
  pairs = @conflicts.filter(((a, b)) => a == item or b == item)
  Set.of(pairs.map(((a, b)) => if a == item { b } else { a })).keys()
}

// The colours that all of an item's restrictions allow, each listed once, or none if it has none.
pub fn Sample.choices_of(self, item: Int) -> List<Int>? {
  lists = @restrictions.filter(((other, _)) => other == item).map(((_, list)) => list)
  Set.of(try lists.first()).keys().filter(colour => lists.all(list => list.has(colour)))
}

// The same problem, with every item restricted to the colours from 0 up to `count`.
pub fn Sample.with_palette(self, count: Int) -> Sample {
  var sample = copy self
  for item in 0..@size { sample.restrictions.push((item, numbers(count))) }

  sample
}

// The same problem, in which some or all of the items prefer a colour. That's mostly one from the
// item's own list if it has one, and otherwise a low one or one that's named.
pub fn Sample.with_preferences(self, seed: u64) -> Sample {
  var rng = random.new(seed ^ 0x5555), sample = copy self
  lists = Map.of_pairs(@restrictions)
  known = Set.of(@restrictions.flat_map(((_, list)) => list) + [0, 1, 2, 3]).keys()
  share = [0.3, 0.7, 1.0][rng.below(3)]
  for item in 0..@size {
    if not rng.chance(share) { continue }
    colours = if lists.get(item) is some(list) and rng.chance(0.9) { list } else { known }
    if rng.choice(colours) is some(colour) { sample.preferences.push((item, colour)) }
  }

  sample
}

// The same problem, in which each item prefers its colour here.
pub fn Sample.preferring(self, colours: [Int]) -> Sample {
  Sample { ..self, preferences: numbers(@size).map(item => (item, colours[item])) }
}

// The same problem, with each item moved to its place here.
pub fn Sample.renumbered(self, places: [Int]) -> Sample {
  Sample {
    size: @size,
    conflicts: @conflicts.map(((a, b)) => (places[a], places[b])),
    restrictions: @restrictions.map(((item, list)) => (places[item], list)),
    preferences: @preferences.map(((item, colour)) => (places[item], colour)),
  }
}

test "renumbering moves an item's conflicts, restrictions and preference with it" {
  sample = Sample { size: 3, conflicts: [(0, 1)], restrictions: [(0, [7])], preferences: [(1, 8)] }
  expect sample.renumbered([2, 0, 1])
    == Sample { size: 3, conflicts: [(2, 0)], restrictions: [(2, [7])], preferences: [(0, 8)] }
}

// Both problems as one, with no conflicts between them.
pub fn Sample.beside(self, other: Sample) -> Sample {
  Sample {
    size: @size + other.size,
    conflicts: @conflicts + other.conflicts.map(((a, b)) => (@size + a, @size + b)),
    restrictions: @restrictions + other.restrictions.map(((item, list)) => (@size + item, list)),
    preferences: @preferences + other.preferences.map(((item, colour)) => (@size + item, colour)),
  }
}

pub fn colouring_in<Item: Key + Copy + Owned>(outcome: Outcome<Item>) -> Colouring<Item> {
  :coloured(found) = outcome else panic("there's no colouring")
  found
}

// The graph in which two items conflict if the test says so. It's given the lower item first.
pub fn graph_where(size: Int, do_conflict: fn(Int, Int) -> Bool) -> Sample {
  var sample = Sample { size }
  for high in 0..size {
    for low in 0..high {
      if do_conflict(low, high) { sample.conflicts.push((low, high)) }
    }
  }

  sample
}

pub fn clique(size: Int) -> Sample { graph_where(size, (_, _) => true) }

pub fn cycle(size: Int) -> Sample { graph_where(size, (a, b) => b - a == 1 or b - a == size - 1) }

// Three colours are enough for these, but DSATUR uses four.
pub fn eight_items() -> Sample {
  Sample {
    size: 8,
    conflicts: [
      (0, 1),
      (0, 3),
      (1, 4),
      (1, 5),
      (2, 5),
      (2, 6),
      (2, 7),
      (3, 5),
      (4, 6),
      (4, 7),
      (6, 7),
    ],
  }
}

// Item 0 tries colour 1 first, which leaves items 1 and 2 only colour 2 between them.
pub fn trap() -> Sample {
  Sample { ..clique(3), restrictions: [(0, [1, 3]), (1, [1, 2]), (2, [1, 2])] }
}

// A problem of up to `max_size` items. Its density, how many items are restricted, and how long
// their lists are all vary with the seed.
pub fn random_sample(seed: u64, max_size: Int) -> Sample {
  var rng = random.new(seed)
  density = rng.float()
  var sample = graph_where(rng.between(max_size / 2, max_size), (_, _) => rng.chance(density))
  restricted_share = [0.0, 0.2, 0.6, 1.0][rng.below(4)]
  palette = [0, 1, 7, -2, 3, 1000][..rng.between(2, 6)]
  shortest = rng.between(1, min(3, palette.size))
  for item in 0..sample.size {
    if rng.chance(restricted_share) {
      sample.restrictions.push((item, rng.sample(palette, rng.between(shortest, palette.size))))
    }
  }

  sample
}

// A problem that names up to `max_colours` colours. They come in banks that items mostly allow
// whole, as with registers, so that many are interchangeable and others very nearly are.
pub fn banked_sample(seed: u64, size: Int, max_colours: Int) -> Sample {
  var rng = random.new(seed)
  density = 0.15 + 0.6 * rng.float()
  var sample = graph_where(size, (_, _) => rng.chance(density))
  var colours = List.filled_by(rng.between(max_colours / 2, max_colours), at => 2 * at - 3)
  rng.shuffle(edit colours)
  bank_size = rng.between(1, 3)
  restricted_share = [0.3, 0.6, 0.9, 1.0][rng.below(4)]
  for item in 0..size {
    if not rng.chance(restricted_share) { continue }
    var listed = List<Int>()
    for bank in colours.chunks(bank_size) {
      if rng.chance(0.4) { listed.extend(bank) }
    }

    if listed.is_empty() or rng.chance(0.1) { listed.push(colours[rng.below(colours.size)]) }
    sample.restrictions.push((item, listed))
  }

  sample
}

// A problem that's built around a hidden colouring, which is returned with it. It has about as many
// conflicts as make such a problem hardest.
pub fn planted_sample(seed: u64, size: Int) -> (Sample, List<Int>) {
  var rng = random.new(seed)
  colour_count = rng.between(3, 5)
  hidden = List.filled_by(size, _ => rng.below(colour_count))
  density = F64(colour_count * colour_count) * (0.3 + 0.6 * rng.float()) / F64(size)
  var sample = graph_where(size, (a, b) => hidden[a] != hidden[b] and rng.chance(density))
  restricted_share = [0.0, 0.1, 0.5, 1.0][rng.below(4)]
  named_count = colour_count + rng.below(3)
  for item, colour in hidden {
    if rng.chance(restricted_share) {
      sample.restrictions.push((item, [colour, rng.below(named_count), rng.below(named_count)]))
    }
  }

  (sample, hidden)
}

// Mycielski's graph that needs this many colours, though no three of its items all conflict.
pub fn mycielski(colour_count: Int) -> Sample {
  var sample = clique(2)
  for _ in 2..colour_count {
    size = sample.size
    var conflicts = sample.conflicts.flat_map(((a, b)) => [(a, b), (a, size + b), (size + a, b)])
    for item in 0..size { conflicts.push((size + item, 2 * size)) }
    sample = Sample { size: 2 * size + 1, conflicts }
  }

  sample
}

// The squares of a chessboard, which conflict if a queen could move between them.
pub fn queens(side: Int) -> Sample {
  graph_where(side * side, (a, b) => {
    (down, across) = (b / side - a / side, (b % side - a % side).abs())
    down == 0 or across == 0 or down == across
  })
}

// A small pattern that's repeated along a chain whose ends conflict. Each copy's last item is the
// next one's first. An item's list may have colours that all the copies share, and one of its own.
pub fn chained_sample(seed: u64, copies: Int) -> Sample {
  var rng = random.new(seed)
  period = rng.between(2, 5)
  var sample = Sample { size: copies * period + 1, conflicts: [(0, copies * period)] }
  density = 0.5 + 0.5 * rng.float()
  pattern = graph_where(period + 1, (a, b) => b - a < period and rng.chance(density))
  for start in 0..copies * period by period {
    for (a, b) in pattern.conflicts { sample.conflicts.push((start + a, start + b)) }
  }

  restricted_share = [0.0, 0.5, 1.0][rng.below(3)]
  for first in 0..period {
    if not rng.chance(restricted_share) { continue }
    shared = rng.sample([0, 1, 2, 3], rng.between(0, 3))
    has_its_own = shared.is_empty() or rng.chance(0.5)
    for item in first..sample.size by period {
      sample.restrictions.push((item, if has_its_own { shared + [4 + item] } else { shared }))
    }
  }

  sample
}
