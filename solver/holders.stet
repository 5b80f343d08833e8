// Counts the items that have each colour, so that it's quick to tell which colours are in use.

import ./terms { in_use }

// A colour that no item has isn't listed.
pub type Holders { pub readonly counts: Map<Int, Int> = Map() }
  claim every _, count in @counts { count > 0 }

pub fn Holders.new() -> Holders { Holders {} }

pub fn Holders.has(self, colour: Int) -> Bool { @counts.has(colour) }

// How many different colours are in use.
pub fn Holders.colour_count(self) -> Size { @counts.size }

// Counts one more item that has this colour.
internal fn Holders.add(edit self, colour: Int) {
  proved require @count_of(colour) < Int.max_value()

  claim every other: Int {
    @count_of(other) == (old self).count_of(other) + if other == colour { 1 } else { 0 }
  }

  claim never panics

  @counts.increment(colour)
}

// Counts one fewer, and forgets the colour if that was the last.
internal fn Holders.remove(edit self, colour: Int) {
  proved require @has(colour)

  claim every other: Int {
    @count_of(other) == (old self).count_of(other) - if other == colour { 1 } else { 0 }
  }

  claim never panics

  if @counts[colour] == 1 { @counts.swap_remove(colour) } else { @counts[colour] -= 1 }
}

pub fn Holders.lowest_unused(self) -> Int {
  claim not @has(result) and 0 <= result <= @colour_count()

  for colour in 0..@counts.size {
    if not @has(colour) { return colour }
  }

  proof pigeonhole(range_list(0, @counts.size), colour => colour, @counts.keys())
  @counts.size
}

pub spec fn Holders.count_of(self, colour: Int) -> Int { @counts.get(colour) else 0 }

// Whether these are the counts for just these items' colours.
pub spec fn Holders.are_for(self, colours: [Int?]) -> Bool {
  every colour: Int { @count_of(colour) == colours.count(given => given == colour) }
}

pub proof fn holders_are_in_use(holders: Holders, colours: [Int?]) {
  require holders.are_for(colours)

  claim every colour: Int { holders.has(colour) == colours.has(colour) }
  claim holders.colour_count() == in_use(colours).size

  prove every colour: Int { holders.counts.has(colour) == colours.has(colour) }

  pigeonhole(in_use(colours), colour => colour, holders.counts.keys())
  pigeonhole(holders.counts.keys(), colour => colour, in_use(colours))
}
