// The fewest colours that a problem needs, worked out a colour at a time for every set of items. It
// doesn't search, and its time hardly depends on how many colours are named, so it reaches problems
// that model.tests can't. It calls nothing of the package's.
//
// A set of items is an Int with a bit for each.

import ./samples { Sample }

// Returns none if there's no colouring.
pub fn fewest_classes(sample: Sample) -> Int? {
  fewest_for_each_set(sample)[(1 << sample.size) - 1]
}

// Has none for a set of items that can't be coloured.
pub fn fewest_for_each_set(sample: Sample) -> List<Int?> {
  named = Set.of(sample.restrictions.flat_map(((_, colours)) => colours)).keys()
  too_many = sample.size + 1

  // For each set of items, the fewest of the colours so far that can colour it.
  var fewest = List.filled(1 << sample.size, too_many)
  fewest[0] = 0
  for colour in named {
    fewest = with_one_more(fewest, largest_classes(sample, colour))
  }

  // Colours that no restriction names are all alike, so they're added until they make no
  // difference.
  unnamed = largest_classes(sample, 1 + (named.max() else 0))
  loop {
    next = with_one_more(fewest, unnamed)
    if next == fewest { break }
    fewest = next
  }

  fewest.map(count => if count < too_many { some(count) } else { none })
}

fn with_one_more(fewest: [Int], classes: [Int]) -> List<Int> {
  var next = copy fewest
  for class in classes {
    for items in 0..fewest.size { next[items] = min(next[items], 1 + fewest[items & ~class]) }
  }

  next
}

// The sets of items that could all have this colour, and that no other item could join.
fn largest_classes(sample: Sample, colour: Int) -> List<Int> {
  var classes: List<Int> = [0], neighbourhoods = List<Int>()
  for item in 0..sample.size {
    if sample.choices_of(item) is some(listed) and not listed.has(colour) { continue }
    neighbours = sample.neighbours_of(item).sum(other => 1 << other)
    classes.append(
      classes.filter(class => (class & neighbours) == 0).map(class => class | (1 << item))
    )
    neighbourhoods.push(neighbours | (1 << item))
  }

  classes.filter(class => neighbourhoods.all(items => (class & items) != 0))
}
