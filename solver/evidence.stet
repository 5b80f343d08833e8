// Checks the evidence for a lower bound, which only counts once it has passed a check here. Callers
// prove that their evidence will pass.

import ./rules { Rules, distinct }

// Returns the bound that a clique gives: each of its items needs a different colour.
internal fn clique_bound(rules: Rules, clique: [Size]) -> Size {
  proved require all_conflict(rules, clique)

  claim rules.needs_at_least(result)
  claim never panics

  if not is_clique(rules, clique) { panic("two items of a clique don't conflict") }
  proof each_needs_a_colour(rules, clique)
  clique.size
}

// Returns the bound that several cliques of restricted items give together. No colour may be
// allowed in two of them.
internal fn disjoint_cliques_bound(rules: Rules, cliques: [List<Size>]) -> Size {
  proved require are_disjoint_cliques(rules, cliques)

  claim rules.needs_at_least(result)
  claim never panics

  var items = List<Size>(), reserved = Set<Int>()
  for done, clique in cliques {
    invariant every later in done..cliques.size {
      every item in cliques[later] {
        every colour in reserved { not rules.allows(item, colour) }
      }
    }

    invariant must_all_differ(rules, items) and are_confined(rules, items, reserved)

    if not is_clique(rules, clique) { panic("two items of a clique don't conflict") }
    colours = colours_allowed(rules, clique) else panic("an item of a clique is unrestricted")
    prove every colour in reserved { not colours.has(colour) }
    if colours.has_any(reserved) { panic("two cliques share a colour") }
    items.extend(clique)
    reserved.add_all(colours)
  }

  proof each_needs_a_colour(rules, items)
  items.size
}

// Whether these items are a clique in which those with the shortest lists have fewer colours
// between them than there are of them. The whole clique may have plenty, thanks to one long list.
internal fn is_short_of_colours(rules: Rules, clique: [Size]) -> Bool {
  proved require every item in clique { item < rules.choices.size }

  claim if result { rules.are_impossible() }
  claim never panics

  items = clique.sorted_by(item => rules.choices[item]?.size else Int.max_value())
  var allowed = Set<Int>()
  for at, item in items {
    invariant are_confined(rules, items[..at], allowed)

    allowed.add_all(rules.choices[item] else return false)
    if allowed.size <= at {
      proof too_few_colours_are_impossible(rules, items[..at + 1], allowed)
      return is_clique(rules, items[..at + 1])
    }
  }

  false
}

fn is_clique(rules: Rules, items: [Size]) -> Bool {
  claim result == all_conflict(rules, items)
  claim if result { must_all_differ(rules, items) }

  for at, item in items {
    if item >= rules.item_count() { return false }
    if not items[..at].all(earlier => rules.has_conflict(earlier, item)) { return false }
  }

  true
}

// Returns every colour that any of the items may have, or none if one of them is unrestricted.
internal fn colours_allowed(rules: Rules, items: [Size]) -> Set<Int>? {
  claim if result is some(colours) { are_confined(rules, items, colours) }
  claim if result is some(colours) {
    every colour in colours {
      any item in items { rules.allows(item, colour) }
    }
  } else {
    any item in items { rules.choices.get(item) is some(none) }
  }

  var colours = Set<Int>()
  for item in items { colours.add_all(try rules.choices[item]) }

  colours
}

pub spec fn all_conflict(rules: Rules, items: [Size]) -> Bool {
  every at, item in items {
    item < rules.choices.size
      and every earlier in 0..at { rules.has_conflict(items[earlier], item) }
  }
}

// Whether these are cliques of restricted items, and no colour is allowed in two of them.
pub spec fn are_disjoint_cliques(rules: Rules, cliques: [List<Size>]) -> Bool {
  every at, clique in cliques {
    all_conflict(rules, clique) and every item in clique {
      rules.choices[item] is not none and every earlier in 0..at {
        every other in cliques[earlier] { share_no_colour(rules, item, other) }
      }
    }
  }
}

pub spec fn share_no_colour(rules: Rules, a: Size, b: Size) -> Bool {
  opaque

  max(a, b) < rules.choices.size
    and every colour: Int { not (rules.allows(a, colour) and rules.allows(b, colour)) }
}

// Whether every colouring gives these items different colours.
spec fn must_all_differ(rules: Rules, items: [Size]) -> Bool {
  (every item in items { item < rules.choices.size }) and every colours: List<Int> {
    if rules.are_met_by(colours) { items.all_distinct(item => colours[item]) }
  }
}

// Whether these items may have no colours but these.
pub spec fn are_confined(rules: Rules, items: [Size], colours: Set<Int>) -> Bool {
  every item in items {
    item < rules.choices.size and every colour: Int {
      if rules.allows(item, colour) { colours.has(colour) }
    }
  }
}

proof fn each_needs_a_colour(rules: Rules, items: [Size]) {
  require must_all_differ(rules, items)

  claim rules.needs_at_least(items.size)

  prove every colours: List<Int> {
    if rules.are_met_by(colours) { distinct(colours).size >= items.size }
  } by {
    pigeonhole(items, item => colours[item], distinct(colours))
  }
}

proof fn too_few_colours_are_impossible(rules: Rules, items: [Size], allowed: Set<Int>) {
  require are_confined(rules, items, allowed), allowed.size < items.size

  claim if must_all_differ(rules, items) { rules.are_impossible() }

  prove every colours: List<Int> {
    not (must_all_differ(rules, items) and rules.are_met_by(colours))
  } by {
    if must_all_differ(rules, items) and rules.are_met_by(colours) {
      prove every item in items { rules.allows(item, colours[item]) }
      pigeonhole(items, item => colours[item], allowed.keys())
    }
  }
}
