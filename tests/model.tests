// The fewest colours that a problem needs, by the plainest search. It calls nothing of the
// package's.

import ./samples { Sample }

// Returns none if there's no colouring.
pub fn fewest_colours(sample: Sample) -> Int? {
  var named = List<Int>()
  for (_, colours) in sample.restrictions {
    for colour in colours { named.push_unique(colour) }
  }

  for limit in 0..=sample.size {
    var colours = List<Int>()
    if can_finish(sample, named, edit colours, limit) { return limit }
  }

  none
}

// Whether the items after those in `colours` can be coloured, with at most `limit` colours in all.
fn can_finish(sample: Sample, named: [Int], edit colours: List<Int>, limit: Int) -> Bool {
  var candidates = Set.of(colours)
  if candidates.size > limit { return false }
  item = colours.size
  if item == sample.size { return true }

  // Colours that no restriction names are all alike, so one new one stands for them all.
  candidates.extend(named)
  candidates.add(1 + (candidates.keys().max() else 0))
  for colour in candidates {
    colours.push(colour)
    if is_last_allowed(sample, colours) and can_finish(sample, named, edit colours, limit) {
      return true
    }

    _ = colours.pop()
  }

  false
}

fn is_last_allowed(sample: Sample, colours: [Int]) -> Bool {
  last = colours.size - 1
  sample.restrictions.all(((item, allowed)) => item != last or allowed.has(colours[last]))
    and sample.conflicts.all(((a, b)) => max(a, b) != last or colours[a] != colours[b])
}
