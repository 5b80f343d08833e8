// Colours for some of the items, which always honour the rules and the limit.

import ./terms { Terms }

pub type Draft {
  pub readonly terms: read Terms,
  // An item that's left out has none.
  pub readonly colours: List<Int?>,
  // How many items have each colour that's in use.
  holders: Map<Int, Int> = Map(),
}

// Starts with every item left out.
pub fn Draft.new(terms: Terms) -> Draft {
  Draft { terms, colours: List<Int?>.filled(terms.item_count(), none) }
}

// Starts with a colouring of all the items.
internal fn Draft.of(terms: Terms, colours: [Int]) -> Draft {
  from terms

  var draft = Draft(terms)
  for item, colour in colours { draft.put(item, colour) }
  draft
}

pub fn Draft.has(self, item: Size) -> Bool { @colours[item] is not none }

// Gives a left-out item a colour, or returns false if it can't have one while the others keep
// theirs.
internal fn Draft.place(edit self, item: Size) -> Bool {
  colour = @free_colour(item) else return false
  @put(item, colour)
  true
}

// Leaves an item out, if it isn't already.
internal fn Draft.remove(edit self, item: Size) {
  colour = @colours[item] else return
  @colours[item] = none
  if @holders[colour] == 1 { @holders.swap_remove(colour) } else { @holders[colour] -= 1 }
}

// Gives these items these colours. They have to include every item that has one now.
internal fn Draft.recolour(edit self, items: [Size], colours: [Int]) {
  for item in items { @remove(item) }
  for at, item in items { @put(item, colours[at]) }
}

fn Draft.put(edit self, item: Size, colour: Int) {
  @colours[item] = colour
  @holders.increment(colour)
}

// A colour that's in use comes before a new one, which would use up more of the limit. This takes
// time in proportion to the item's neighbours and choices, however many colours are in use.
fn Draft.free_colour(self, item: Size) -> Int? {
  taken = Set.of(@terms.neighbours[item].filter_map(other => @colours[other]))
  may_open = @holders.size < @terms.limit
  if @terms.rules.choices[item] is some(allowed) {
    free = allowed.keys().filter(colour => not taken.has(colour))
    if free.first_where(colour => @holders.has(colour)) is some(colour) { return colour }
    return if may_open { @terms.most_wanted(free) } else { none }
  }

  for colour, _ in @holders {
    if not taken.has(colour) { return colour }
  }

  if may_open { @lowest_unused() } else { none }
}

fn Draft.lowest_unused(self) -> Int {
  for colour in 0..@holders.size {
    if not @holders.has(colour) { return colour }
  }

  @holders.size
}
