// Checks which wishes are granted, what that does to the package's other promises, and what's
// promised when the preferences are a whole colouring. test/large_preferences.stet has large cases.

import colouring { Problem }
import random
import ./fit_samples { Priced, at_cost_1, fit_in, randomly_priced }
import ./samples {
  Sample, banked_sample, clique, colouring_in, eight_items, graph_where, largest_budget,
  modest_budget, planted_sample, trap,
}

// These items come after a, which is fixed to 0, and b, which is fixed to 1.
fn beside_a_and_b(items: [Text]) -> Problem<Text> {
  var problem = Problem<Text>(["a", "b"])
  problem.fix("a", 0)
  problem.fix("b", 1)
  for item in items { problem.add_item(item) }
  problem
}

test "a free item has its preferred colour, if that's in use" {
  budget = each(0, modest_budget)
  var problem = beside_a_and_b(["c"])
  problem.prefer("c", 1)
  found = colouring_in(problem.solve(budget))
  expect found.colours["c"] == 1 and found.colour_count == 2 and found.is_minimal
  problem.prefer("c", 0)
  expect colouring_in(problem.solve(budget)).colours["c"] == 0
  expect problem.preference_of("c") == 0 and problem.preference_of("a") is none
  problem.prefer("c", 7)
  expect colouring_in(problem.solve(budget)).colours["c"] is 0 | 1
}

test "a preference gives way to a conflict" {
  var problem = beside_a_and_b(["c"])
  problem.prefer("c", 1)
  problem.add_conflict("c", "b")
  expect colouring_in(problem.solve(modest_budget)).colours["c"] == 0
}

test "a preference gives way to a restriction, whichever came first" {
  var problem = beside_a_and_b(["c"])
  prefers_first = each(true, false)
  if prefers_first { problem.prefer("c", 1) }
  problem.restrict("c", [0, 5])
  if not prefers_first { problem.prefer("c", 1) }
  expect colouring_in(problem.solve(modest_budget)).colours["c"] == 0
  expect not problem.allows("c", 1) and problem.preference_of("c") == 1
}

test "one granted wish clears the way for another" {
  var problem = beside_a_and_b(["c"])
  for item in each(["x", "y"], ["y", "x"]) { problem.add_item(item) }
  problem.fix("c", 2)
  problem.add_conflict("x", "y")
  problem.restrict("x", [0, 1])
  problem.prefer("x", 1)
  problem.prefer("y", 2)
  found = colouring_in(problem.solve(each(0, modest_budget)))
  expect found.colours["x"] == 1 and found.colours["y"] == 2
}

test "of two conflicting items that prefer one colour, the same one has it each time" {
  var problem = beside_a_and_b(["c", "x", "y"])
  problem.fix("c", 2)
  problem.add_conflict("x", "y")
  for item in ["x", "y"] { problem.prefer(item, 2) }
  found = colouring_in(problem.solve(modest_budget))
  expect ["x", "y"].count(item => found.colours[item] == 2) == 1 and found.colour_count == 3
  expect colouring_in(problem.solve(modest_budget)).colours == found.colours
}

test "fitting grants the wishes of the items that it keeps" {
  var problem = beside_a_and_b(["c", "p"])
  problem.restrict("p", [])
  problem.set_cost("p", 7)
  problem.prefer("p", 0)
  for colour in [1, 0] {
    problem.prefer("c", colour)
    found = fit_in(problem.fit(modest_budget, limit: 2))
    expect found.left_out == ["p"] and found.cost == 7 and found.is_cheapest
    expect found.colours["c"] == colour and fit_in(problem.fit(limit: 2)).colours["c"] == colour
  }
}

test "a refused preference doesn't change the answer" {
  var problem = beside_a_and_b(["c"])
  before = colouring_in(problem.solve(modest_budget))
  expect problem.prefer("d", 1) fails :unknown_item("d")
  expect problem.preference_of("d") is none
  expect colouring_in(problem.solve(modest_budget)).colours == before.colours
}

// Items 0 to 2 could share colour 9. The quick pass gives each its own instead, since three of its
// neighbours allow that too, though they end up with the fixed items' colours.
fn scattered() -> Sample {
  var sample = Sample { size: 14, restrictions: [(12, [3]), (13, [4])] }
  for item in 0..3 {
    sample.restrictions.push((item, [item, 9]))
    for other in 3 + 3 * item..6 + 3 * item {
      sample.restrictions.push((other, [item, 3, 4]))
      sample.conflicts.push((item, other))
    }
  }

  sample
}

// An item that brings colour 9 into use, but too late for the others, since its list is longer.
fn latecomer() -> Sample { Sample { size: 1, restrictions: [(0, [9, 10, 11, 12])] } }

fn preferring_9(sample: Sample) -> Sample {
  Sample { ..sample, preferences: [(0, 9), (1, 9), (2, 9)] }
}

test "wishes that free colours lower the count, and no bigger budget raises it again" {
  sample = scattered().beside(latecomer())
  expect colouring_in(sample.problem().solve()).colour_count == 6
  found = colouring_in(preferring_9(sample).problem().solve(each(0..40)))
  expect found.colour_count == 3 and found.colours.values()[..3] == [9, 9, 9]
}

test "wishes are granted in a colouring that only the search finds" {
  problem = preferring_9(scattered()).problem()
  expect colouring_in(problem.solve()).colours.values()[..3] == [0, 1, 2]
  expect colouring_in(scattered().problem().solve(20)).colour_count == 4
  expect colouring_in(problem.solve(20)).colour_count == 3
}

test "preferences never add to the quick pass's colours, and its answer is repeatable" (seed: u64) {
  sample = banked_sample(seed, 20, 24)
  :coloured(plain) = sample.problem().solve() else return
  wishful = sample.with_preferences(seed)
  found = colouring_in(wishful.problem().solve())
  expect Set.of(plain.colours.values()).has_all(Set.of(found.colours.values()))
  expect found.colours == colouring_in(wishful.problem().solve()).colours
}

test "fitting leaves nothing out where only wishes keep solving within the limit" {
  problem = preferring_9(scattered().beside(latecomer())).problem()
  expect fit_in(problem.fit(limit: 3)).left_out.is_empty()
}

test "preferences never add to the quick pass's cost, and its fit is repeatable" (seed: u64) {
  set_time_limit(120s)
  sample = banked_sample(seed, 20, 12)
  plain = Priced { ..randomly_priced(seed, sample), essential: [] }
  wishful = Priced { ..plain, sample: plain.sample.with_preferences(seed) }
  found = fit_in(wishful.fit(0))
  wishful.check(found)
  expect found.cost <= fit_in(plain.fit(0)).cost
  expect found.colours == fit_in(wishful.fit(0)).colours
}

fn check_all_kept_in_three_colours(sample: Sample) {
  priced = at_cost_1(sample, 3)
  found = fit_in(priced.fit(each(0, 1000, largest_budget)))
  expect found.left_out.is_empty() and found.is_cheapest
  expect found.colours.all((_, colour) => 0 <= colour < 3)
  priced.check(found)
}

test "a preferred colour past the limit isn't given" {
  check_all_kept_in_three_colours(Sample {
    ..eight_items(),
    preferences: [(0, 3), (1, 2), (4, 0), (5, 3)],
  })
}

test "a colour past the limit isn't kept when wishes free a lower one" {
  check_all_kept_in_three_colours(Sample {
    size: 5,
    conflicts: [(0, 1), (0, 2), (0, 3), (1, 3), (1, 4), (3, 4)],
    restrictions: [(2, [0, 1]), (4, [0, 1])],
    preferences: [(1, 0), (4, 1)],
  })
}

test "preferences that DSATUR doesn't match are the answer" {
  budget = each(0, 1000, largest_budget)
  colours = [2, 1, 2, 1, 2, 3, 1, 3]
  sample = eight_items().preferring(colours)
  solved = colouring_in(sample.problem().solve(budget))
  expect solved.colours.values() == colours and solved.colour_count == 3 and solved.is_minimal
  expect fit_in(sample.problem().fit(budget, 4)).colours.values() == colours

  tight = fit_in(sample.problem().fit(budget, 3))
  expect tight.left_out.is_empty() and tight.colours.all((_, colour) => 0 <= colour < 3)
  at_cost_1(sample, 3).check(tight)
}

test "fewer colours come before the preferred ones in solving, but not in fitting" {
  budget = each(0, 1000, largest_budget)
  colours = [0, 1, 2, 3, 4, 5, 6, 7]
  sample = eight_items().preferring(colours)
  solved = colouring_in(sample.problem().solve(budget))
  expect if budget == 0 {
    solved.colour_count <= 4
  } else {
    solved.colour_count == 3 and solved.is_minimal
  }

  expect not sample.denies_a_wish(solved.colours)
  expect fit_in(sample.problem().fit(budget, 8)).colours.values() == colours
}

test "preferred colours are kept with no limit, and a limit moves those outside its range" {
  budget = each(0, 1000, largest_budget)
  var problem = clique(3).preferring([-1, 9, 1]).problem()
  solved = colouring_in(problem.solve(budget))
  expect solved.colours.values() == [-1, 9, 1] and solved.is_minimal
  unlimited = fit_in(problem.fit(budget))
  expect unlimited.colours.values() == [-1, 9, 1] and unlimited.is_cheapest
  expect fit_in(problem.fit(budget, 3)).colours.values() == [0, 2, 1]

  // A restriction outside the range lifts it.
  problem.fix(1, 9)
  expect fit_in(problem.fit(budget, 3)).colours.values() == [-1, 9, 1]
}

test "a limit of 0 leaves out every item of a preferred colouring" {
  found = fit_in(clique(3).preferring([-1, 9, 1]).problem().fit(each(0, 1000, largest_budget), 0))
  expect found.left_out == [0, 1, 2] and found.cost == 3
  expect found.colour_count == 0 and found.is_cheapest
}

test "a preferred colouring is the answer where the quick pass finds none" {
  budget = each(0, 1000, largest_budget)
  sample = trap().preferring([3, 2, 1])
  solved = colouring_in(sample.problem().solve(budget))
  expect solved.colours.values() == [3, 2, 1] and solved.is_minimal
  priced = Priced { ..at_cost_1(sample, none), essential: [0, 1, 2] }
  expect fit_in(priced.fit(budget)).colours.values() == [3, 2, 1]
  expect Sample { ..trap(), preferences: [(0, 3), (1, 2)] }.problem().solve(0) is :not_found
}

test "preferences that break a restriction aren't taken as a colouring" {
  budget = each(0, 1000, largest_budget)
  sample = Sample {
    ..eight_items().preferring([2, 1, 2, 1, 2, 3, 1, 3]),
    restrictions: [(5, [0, 1, 2])],
  }

  found = colouring_in(sample.problem().solve(budget))
  expect sample.is_solved_by(found.colours.values()) and not sample.denies_a_wish(found.colours)
  expect budget == 0 or (found.colour_count == 3 and found.is_minimal)
}

test "600 exams keep a working timetable of 36 sittings" {
  var rng = random.new(1)
  sittings = List.filled_by(600, exam => exam % 36)
  exams = graph_where(600, (a, b) => sittings[a] != sittings[b] and rng.chance(0.3))
  expect colouring_in(exams.problem().solve()).colour_count > 36
  problem = exams.preferring(sittings).problem()
  expect colouring_in(problem.solve(each(0, 1000))).colours.values() == sittings
  expect fit_in(problem.fit(limit: 36)).colours.values() == sittings
}

// A hidden colouring may have gaps and more colours than it needs, and restrictions can keep the
// quick pass from finding any.
test "any preferred colouring is kept, unless solving finds one with fewer colours" (seed: u64) {
  (plain, hidden) = planted_sample(seed, 30)
  sample = plain.preferring(hidden)
  count = Set.of(hidden).size
  for budget in [0, 40, largest_budget] {
    solved = colouring_in(sample.problem().solve(budget))
    expect solved.colour_count < count or solved.colours.values() == hidden
    for limit in [some(count), some(count + 1), none] {
      priced = Priced { ..randomly_priced(seed, sample), sample, limit }
      found = fit_in(priced.fit(budget))
      priced.check(found)
      expect found.left_out.is_empty()
      expect found.colours.values() == hidden
        or hidden.any(colour => limit is some(most) and colour >= most)
    }
  }
}
