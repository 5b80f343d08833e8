// Checks that what `solve` and `fit` cost stays in proportion to the problem. A test counts CPU
// time in steps and not by the clock, so these give the same result on any machine.

import tasks
import ./fit_samples { randomly_priced }
import ./samples { Sample, chained_sample }

// These are two or three times what the costliest problems here need.
const time_per_entry = 4us
const bytes_per_entry = 800

// How many items, conflicts and listed colours it takes to state the problem.
fn Sample.entry_count(self) -> Int {
  @size + @conflicts.size + @restrictions.sum(((_, colours)) => colours.size)
}

// Fails the test if solving takes longer than the problem's size allows.
fn check_time(sample: Sample, budget: Int) {
  problem = sample.problem()
  limits = tasks.Limits { cpu: :total(time_per_entry * sample.entry_count()) }
  _ = tasks.isolated(limits, () => problem.solve(budget) is :coloured(_))
}

// Fails the test if a search of a few steps for each item needs more memory than the problem's size
// allows. Returns whether the search finished.
fn check_memory(sample: Sample) -> Bool {
  problem = sample.problem()
  tasks.isolated(tasks.Limits { memory: bytes_per_entry * sample.entry_count() }, () => {
    match problem.solve(2 * sample.size) {
      :coloured(found) => found.is_minimal
      :not_found => false
      :impossible => true
    }
  })
}

// With three colours, the two tips of a diamond have the same one. So a chain of diamonds whose
// ends conflict needs a fourth, which shows only on going back through them all.
fn necklace(diamond_count: Int) -> Sample {
  var sample = Sample { size: 3 * diamond_count + 1, conflicts: [(0, 3 * diamond_count)] }
  for tip in 0..3 * diamond_count by 3 {
    for (a, b) in [(0, 1), (0, 2), (1, 2), (1, 3), (2, 3)] {
      sample.conflicts.push((tip + a, tip + b))
    }
  }

  sample
}

test "the quick pass goes back through a long necklace in linear time" {
  check_time(necklace(10_000), 0)
}

test "the quick pass takes linear time on any chain of one pattern" (seed: u64) {
  set_time_limit(120s)
  check_time(chained_sample(seed, 3000), 0)
}

test "the quick pass takes linear time on any chain with preferences" (seed: u64) {
  set_time_limit(120s)
  check_time(chained_sample(seed, 1000).with_preferences(seed), 0)
}

// The quick pass gives each pair the colours 0 and -1. To do without -1, the search has to mend the
// pairs one at a time, and each time all the fixed colours share the blame.
test "many dead ends beside many fixed colours take linear memory" {
  var sample = Sample { size: 3 * 3000 }
  for at in 0..3000 {
    (fixed, first, second) = (3 * at, 3 * at + 1, 3 * at + 2)
    sample.restrictions.extend([(fixed, [at]), (first, [0, 1]), (second, [0, -1])])
    sample.conflicts.push((first, second))
  }

  expect check_memory(sample)
}

// The ring's items can only really have 0 or 1, since a fixed neighbour has 4, and a pair of them
// needs 2. The ring is odd, so the search goes back round it, trying 2 for each and gathering
// blame.
test "going back through a long ring, and trying again at each item, takes linear memory" {
  var sample = Sample { size: 4 * 3001, restrictions: [(0, [0])] }
  for item in 0..sample.size by 4 {
    (fixed, left, right) = (item + 1, item + 2, item + 3)
    sample.restrictions.extend([
      (item, [0, 1, 2, 4]),
      (fixed, [4]),
      (left, [2, 3]),
      (right, [2, 3]),
    ])
    sample.conflicts.extend([(item, fixed), (item, left), (item, right), (left, right)])
    sample.conflicts.push((item, (item + 4) % sample.size))
  }

  expect check_memory(sample)
}

// Only about one pattern in a hundred gathers much blame, so this tries several for each seed.
test "a short search takes linear memory on any chain of one pattern" (seed: u64) {
  set_time_limit(120s)
  for offset in 0..4 { _ = check_memory(chained_sample(seed +% u64(offset), 2000)) }
}

// The item with no colours keeps solving from being any help.
fn check_fitting(seed: u64, chain: Sample) {
  sample = chain.beside(Sample { size: 1, restrictions: [(0, [])] })
  var priced = randomly_priced(seed, sample)
  priced.essential.retain(item => item < sample.size - 1)
  problem = priced.problem()
  entries = sample.entry_count()
  limits = tasks.Limits {
    cpu: :total(2 * time_per_entry * entries),
    memory: 2 * bytes_per_entry * entries,
  }

  for limit in [priced.limit, 1_000_000_000] {
    _ = tasks.isolated(limits, () => problem.fit(0, limit) is :fitted(_))
  }
}

test "fitting's quick pass takes linear time and memory on any chain, whatever the limit" (
  seed: u64,
) {
  set_time_limit(120s)
  check_fitting(seed, chained_sample(seed, 1000))
}

test "fitting's quick pass takes linear time and memory on any chain with preferences" (seed: u64) {
  set_time_limit(120s)
  check_fitting(seed, chained_sample(seed, 1000).with_preferences(seed))
}
