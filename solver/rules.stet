// A colouring problem whose items are numbered from 0, and what it means to solve one.

pub type Rules {
  // The colours that each item may have, or none if it may have any.
  pub readonly choices: List<Set<Int>?> = [],
  // Each pair is stored once, with its lower item first.
  pub readonly conflicts: Set<(Size, Size)> = Set(),
  // The preferred colours of the items that have one. They have no say in what meets the rules.
  pub readonly preferences: Map<Size, Int> = Map(),
}
  claim every pair in @conflicts { pair.0 < pair.1 < @choices.size }
  claim every item, _ in @preferences { item < @choices.size }
  claim @choices.size <= u32.max_value()

pub fn Rules.new() -> Rules { Rules {} }

pub fn Rules.item_count(self) -> Size { @choices.size }

pub fn Rules.add_item(edit self) {
  require @item_count() < u32.max_value()

  @choices.push(none)
}

pub fn Rules.add_conflict(edit self, a: Size, b: Size) {
  require a < @item_count(), b < @item_count(), a != b

  @conflicts.add((min(a, b), max(a, b)))
}

// Takes away those of an item's choices that aren't among these colours.
pub fn Rules.restrict(edit self, item: Size, colours: [Int]) {
  require item < @item_count()

  @choices[item] = Set.of(colours.filter(colour => @allows(item, colour)))
}

pub fn Rules.prefer(edit self, item: Size, colour: Int) {
  require item < @item_count()

  @preferences[item] = colour
}

pub fn Rules.has_conflict(self, a: Size, b: Size) -> Bool { @conflicts.has((min(a, b), max(a, b))) }

pub fn Rules.allows(self, item: Size, colour: Int) -> Bool {
  allowed = @choices[item] else return true
  allowed.has(colour)
}

// Whether every restriction allows only colours from 0 to one below the limit.
pub fn Rules.stay_in_range(self, limit: Int) -> Bool {
  claim result == @name_only_colours_in_range(limit)

  for choice in @choices {
    if choice is some(allowed) and not allowed.all(colour => 0 <= colour < limit) { return false }
  }

  true
}

pub spec fn Rules.name_only_colours_in_range(self, limit: Int) -> Bool {
  every choice in @choices {
    if choice is some(allowed) {
      every colour in allowed { 0 <= colour < limit }
    }
  }
}

// Whether `colours` has an allowed colour for each item, and different ones for items that
// conflict.
pub spec fn Rules.are_met_by(self, colours: [Int]) -> Bool {
  colours.size == @choices.size
    and (every item, choice in @choices {
      if choice is some(allowed) { allowed.has(colours[item]) }
    })
    and every pair in @conflicts { colours[pair.0] != colours[pair.1] }
}

// Whether the items that have a colour honour their restrictions and their conflicts.
pub spec fn Rules.permit(self, colours: [Int?]) -> Bool {
  colours.size == @choices.size
    and (every item, given in colours {
      if given is some(colour) and @choices[item] is some(allowed) { allowed.has(colour) }
    })
    and every pair in @conflicts {
      colours[pair.0] is none or colours[pair.0] != colours[pair.1]
    }
}

pub fn Rules.accept(self, colours: [Int]) -> Bool {
  claim result == @are_met_by(colours)

  if colours.size != @item_count() { return false }
  for item, colour in colours {
    if not @allows(item, colour) { return false }
  }

  @conflicts.all(((low, high)) => colours[low] != colours[high])
}

// Returns the items' preferred colours, if they all have one and those meet the rules.
pub fn Rules.preferred_colouring(self) -> List<Int>? {
  claim if result is some(colours) { @prefer_colouring(colours) }
  claim every colours: List<Int> {
    if @prefer_colouring(colours) { result == colours }
  }

  claim never panics

  var colours = List<Int>()
  for item in 0..@item_count() { colours.push(try @preferences.get(item)) }

  if @accept(colours) { colours } else { none }
}

pub spec fn Rules.prefer_colouring(self, colours: [Int]) -> Bool {
  @are_met_by(colours) and every item, colour in colours { @preferences.get(item) == colour }
}

// Whether these are the preferred colours or are fewer than those, if those meet the rules.
pub spec fn keeps_or_beats_preferences(rules: Rules, colours: [Int]) -> Bool {
  every wished: List<Int> {
    if rules.prefer_colouring(wished) {
      colours == wished or distinct(colours).size < distinct(wished).size
    }
  }
}

// Lists the items that each item conflicts with.
pub fn Rules.neighbours(self) -> List<List<u32>> {
  claim @has_neighbours(result)
  claim result.sum(others => others.size) == 2 * @conflicts.size
  claim never panics

  var neighbours = List.filled(@item_count(), List<u32>())
  for (low, high) in @conflicts {
    invariant every item, others in neighbours {
      others.all_distinct(other => other) and every other in others {
        @has_conflict(item, other) and not _rest.has((min(item, other), max(item, other)))
      }
    }

    invariant every pair in @conflicts {
      _rest.has(pair)
        or (neighbours[pair.0].has(u32(pair.1)) and neighbours[pair.1].has(u32(pair.0)))
    }

    neighbours[low].push(u32(high))
    neighbours[high].push(u32(low))
  }

  neighbours
}

// The *subproblem* of colouring just these items, each numbered by its position here. It takes time
// in proportion to them, their choices and their neighbours.
internal fn Rules.among(self, items: [Size], neighbours: [List<u32>]) -> Rules {
  proved require @has_neighbours(neighbours)
  proved require items.all_distinct(item => item) and every item in items { item < @choices.size }

  claim result.are_a_subproblem_of(self, items)
  claim never panics

  proof pigeonhole_in_range(items, item => item, 0, @choices.size)
  var positions = Map<Size, Size>(), conflicts = Set<(Size, Size)>()
  for at, item in items {
    invariant every other, position in positions { position < at and items[position] == other }
    invariant every done in 0..at { positions.get(items[done]) == done }
    invariant every a: Size, b: Size {
      conflicts.has((a, b)) == (a < b < at and @has_conflict(items[a], items[b]))
    }

    for done, other in neighbours[item] {
      invariant every a: Size, b: Size {
        conflicts.has((a, b))
          == ((a < b < at and @has_conflict(items[a], items[b]))
            or (a < b and b == at and neighbours[item][..done].has(u32(items[a]))))
      }

      if positions.get(other) is some(earlier) { conflicts.add((earlier, at)) }
    }

    positions[item] = at
  }

  Rules { choices: items.map(item => @choices[item]), conflicts }
}

// Whether this is the problem of colouring just these items of another.
pub spec fn Rules.are_a_subproblem_of(self, whole: Rules, items: [Size]) -> Bool {
  opaque

  @choices.size == items.size
    and (every at, item in items {
      item < whole.choices.size and identical(@choices[at], whole.choices[item])
    })
    and every a: Size, b: Size {
      @conflicts.has((a, b)) == (a < b < items.size and whole.has_conflict(items[a], items[b]))
    }
}

// Whether these items could have these colours, if the others were left out.
pub spec fn Rules.are_met_among(self, items: [Size], colours: [Int]) -> Bool {
  colours.size == items.size and every at, item in items {
    item < @choices.size
      and (if @choices[item] is some(allowed) { allowed.has(colours[at]) })
      and every earlier in 0..at {
        colours[earlier] != colours[at] or not @has_conflict(items[earlier], item)
      }
  }
}

// Whether each item's list has just the items that it conflicts with, once each.
pub spec fn Rules.has_neighbours(self, neighbours: [List<u32>]) -> Bool {
  neighbours.size == @choices.size
    and every item, others in neighbours { @has_these_neighbours(item, others) }
}

pub spec fn Rules.has_these_neighbours(self, item: Size, others: [u32]) -> Bool {
  opaque

  others.all_distinct(other => other)
    and (every other in others { other < @choices.size and @has_conflict(item, other) })
    and every other: Size {
      if @has_conflict(item, other) {
        any listed in others { listed == other }
      }
    }
}

// Whether no colouring that meets the rules has fewer different colours than this.
pub spec fn Rules.needs_at_least(self, count: Int) -> Bool {
  every colours: List<Int> {
    if @are_met_by(colours) { distinct(colours).size >= count }
  }
}

pub spec fn Rules.are_impossible(self) -> Bool {
  every colours: List<Int> { not @are_met_by(colours) }
}

pub spec fn Rules.restrict_nothing(self) -> Bool {
  every choice in @choices { choice is none }
}

pub proof fn only_restrictions_make_it_impossible(rules: Rules) {
  claim if rules.restrict_nothing() { not rules.are_impossible() } by {
    prove rules.are_met_by(range_list(0, rules.choices.size))
  }
}

// The colours without their repeats.
pub spec fn distinct(colours: [Int]) -> [Int] {
  claim result.size <= colours.size and result.all_distinct(colour => colour)
  claim every colour in colours { result.has(colour) }
  claim every colour in result { colours.has(colour) }

  last = colours.last() else return []
  earlier = distinct(colours[..colours.size - 1])
  if earlier.has(last) { earlier } else { earlier + [last] }
}

pub fn count_colours(colours: [Int]) -> Size {
  claim result == distinct(colours).size

  var seen = Set<Int>()
  for at, colour in colours {
    invariant seen.keys() == distinct(colours[..at])

    seen.add(colour)
  }

  seen.size
}
