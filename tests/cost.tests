// Checks that what `solve` costs stays in proportion to the problem. A test counts CPU time in
// steps and not by the clock, so these give the same result on any machine.

import tasks
import ./samples { Sample, chained_sample }

// This is about three times what the costliest problems here need.
const time_per_entry = 4us

// How many items, conflicts and listed colours it takes to state the problem.
fn Sample.entry_count(self) -> Int {
  @size + @conflicts.size + @restrictions.sum(((_, colours)) => colours.size)
}

// Fails the test if solving takes longer than the problem's size allows.
fn check_time(sample: Sample, budget: Int) {
  problem = sample.problem()
  limits = tasks.Limits { cpu: :total(time_per_entry * sample.entry_count()) }
  _ = tasks.isolated(limits, () => problem.solve(budget) is :coloured(_))
}

// With three colours, the two tips of a diamond have the same one. So a chain of diamonds whose
// ends conflict needs a fourth, which shows only on going back through them all.
fn necklace(diamond_count: Int) -> Sample {
  var sample = Sample { size: 3 * diamond_count + 1, conflicts: [(0, 3 * diamond_count)] }
  for tip in 0..3 * diamond_count by 3 {
    for (a, b) in [(0, 1), (0, 2), (1, 2), (1, 3), (2, 3)] {
      sample.conflicts.push((tip + a, tip + b))
    }
  }

  sample
}

test "the quick pass goes back through a long necklace in linear time" {
  check_time(necklace(10_000), 0)
}

test "the quick pass takes linear time on any chain of one pattern" (seed: u64) {
  set_time_limit(120s)
  check_time(chained_sample(seed, 3000), 0)
}
