// Problems to fit, as plain data, with a model and a check of a fit that call nothing of the
// package's.

import colouring { Fit, FitOutcome, Limit, Problem }
import random
import /test/numbers { numbers }
import ./class_model { fewest_for_each_set }
import ./samples { Sample, largest_budget }

pub data Priced {
  sample: Sample,
  costs: List<Int>,
  essential: List<Int> = [],
  limit: Limit? = none,
}

pub fn Priced.problem(self) -> Problem<Int> {
  var problem = @sample.problem()
  for item, cost in @costs { problem.set_cost(item, cost) }
  for item in @essential { problem.mark_essential(item) }
  problem
}

pub fn Priced.fit(self, budget: Int = largest_budget) -> FitOutcome<Int> {
  @problem().fit(budget, @limit)
}

// Both problems as one, with no conflicts between them. It has the first one's limit.
pub fn Priced.beside(self, other: Priced) -> Priced {
  Priced {
    sample: @sample.beside(other.sample),
    costs: @costs + other.costs,
    essential: @essential + other.essential.map(item => @sample.size + item),
    limit: @limit,
  }
}

// The same problem, with its items added in a random order.
pub fn Priced.shuffled(self, edit rng: random.Rng) -> Priced {
  var places = numbers(@sample.size), costs = copy @costs
  rng.shuffle(edit places)
  for item, place in places { costs[place] = @costs[item] }
  essential = @essential.map(item => places[item])
  Priced { sample: @sample.renumbered(places), costs, essential, limit: @limit }
}

pub fn fit_in<Item: Key + Copy + Owned>(outcome: FitOutcome<Item>) -> Fit<Item> {
  :fitted(found) = outcome else panic("there's no fit")
  found
}

// The cost, if it's marked cheapest.
pub fn proven_cost(priced: Priced, budget: Int) -> Int? {
  found = fit_in(priced.fit(budget))
  if found.is_cheapest { found.cost } else { none }
}

pub fn at_cost_1(sample: Sample, limit: Limit?) -> Priced {
  Priced { sample, costs: List.filled(sample.size, 1), limit }
}

// The range of the costs, how many items are essential, the limit, and whether one item has no
// colours at all each vary with the seed.
pub fn randomly_priced(seed: u64, take sample: Sample) -> Priced {
  var rng = random.new(~seed)
  items = numbers(sample.size)
  dearest = [1, 3, 20, 1_000_000_000][rng.below(4)]
  essential_share = [0.0, 0.0, 0.2, 0.7][rng.below(4)]
  if rng.chance(0.1) and rng.choice(items) is some(item) { sample.restrictions.push((item, [])) }
  Priced {
    sample,
    costs: items.map(_ => rng.between(1, dearest)),
    essential: items.filter(_ => rng.chance(essential_share)),
    limit: if rng.chance(0.15) { none } else { Limit.of(rng.between(0, 5)) },
  }
}

// Tries every set of items to keep. Returns none if there's no fit.
pub fn Priced.least_cost(self) -> Int? {
  var totals = List<Int>()
  for kept, fewest in fewest_for_each_set(@sample) {
    count = fewest else continue
    if @limit is some(limit) and count > limit { continue }
    left_out = numbers(@sample.size).filter(item => ((kept >> item) & 1) == 0)
    if not left_out.any(item => @essential.has(item)) {
      totals.push(left_out.sum(item => @costs[item]))
    }
  }

  totals.min()
}

// Checks all that must hold of a fit at any budget, apart from its mark of cheapest.
pub fn Priced.check(self, found: Fit<Int>) {
  items = numbers(@sample.size)
  expect found.colours.keys() == items.filter(item => not found.left_out.has(item))
  expect found.left_out == items.filter(item => not found.colours.has(item))
  expect @essential.all(item => found.colours.has(item)) and @permits(found.colours)
  expect found.colour_count == Set.of(found.colours.values()).size
  expect found.cost == found.left_out.sum(item => @costs[item])
  expect found.is_cheapest or not found.left_out.is_empty()
  expect not @sample.denies_a_wish(found.colours)

  named = @sample.restrictions.flat_map(((_, colours)) => colours)
  if @limit is some(limit) and named.all(colour => 0 <= colour < limit) {
    expect found.colours.all((_, colour) => 0 <= colour < limit)
  }

  // Colours that are neither named nor in use are all alike, so one stands for them all.
  known = named + found.colours.values()
  for colour in Set.of(known + [1 + (known.max() else 0)]) {
    for item in found.left_out {
      var more = copy found.colours
      more[item] = colour
      expect not @permits(more)
    }
  }
}

fn Priced.permits(self, colours: Map<Int, Int>) -> Bool {
  if @limit is some(limit) and Set.of(colours.values()).size > limit { return false }
  @sample.conflicts.all(((a, b)) => not colours.has(a) or colours.get(a) != colours.get(b))
    and @sample.restrictions.all(((item, list)) => not colours.has(item) or list.has(colours[item]))
}
