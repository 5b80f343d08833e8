// Lets the solver's tests state their problems as the package's tests do.

import /tests/samples { Sample }
import ./rules { Rules }

pub fn rules_of(sample: Sample) -> Rules {
  var rules = Rules.new()
  for _ in 0..sample.size { rules.add_item() }
  for (a, b) in sample.conflicts { rules.add_conflict(a, b) }
  for (item, colours) in sample.restrictions { rules.restrict(item, colours) }
  for (item, colour) in sample.preferences { rules.prefer(item, colour) }
  rules
}
