// Works out how few colours a problem could possibly need, without a search.
//
// A clique needs a colour for each item. Restrictions can force more. Restricted items are in one
// *family* if a chain of shared choices links them, as the integer registers link the values that
// need one. No two families can share a colour, so their needs add up.

import graph { UnionFind }
import ./cliques
import ./evidence { all_conflict, are_disjoint_cliques, share_no_colour }
import ./palette { Palette }
import ./rules { Rules }

// Returns none if it shows that there's no colouring at all.
internal fn lower_bound(rules: Rules, neighbours: [List<u32>], palette: Palette) -> Size? {
  proved require identical(palette.rules, rules), rules.has_neighbours(neighbours)
  proved require neighbours.sum(others => others.size) == 2 * rules.conflicts.size

  claim if result is some(count) { rules.needs_at_least(count) } else { rules.are_impossible() }
  claim never panics
  claim terminates

  order = cliques.search_order(neighbours)
  families = find_families(palette)
  family_cliques = cliques.find(neighbours, order, families)
  prove every family, clique in family_cliques { all_conflict(rules, clique) } by {
    neighbours_conflict(rules, neighbours, families, family, clique)
  }

  if family_cliques.any((_, clique) => evidence.is_short_of_colours(rules, clique)) { return none }
  by_family = evidence.disjoint_cliques_bound(
    rules,
    best_of_each_family(
      family_cliques,
      fixed_items(palette, families),
      proof_only(rules),
      proof_only(families),
    ),
  )

  one_family = List<Size?>.filled(neighbours.size, 0)
  largest = cliques.find(neighbours, order, one_family).swap_remove(0) else []
  max(by_family, evidence.clique_bound(rules, largest))
}

// Returns each item's family, or none if it has no list of colours or an empty one.
fn find_families(palette: Palette) -> List<Size?> {
  claim are_families(palette.rules, result)
  claim never panics

  roots = link_colours(palette)
  palette.choices.map(choice => some(roots[try (try choice).first()]))
}

// Returns a number for each colour, which is the same for all the colours in any item's list.
fn link_colours(palette: Palette) -> List<Size> {
  claim result.size == palette.colours.size
  claim every choice in palette.choices {
    if choice is some(listed) {
      every colour in listed { result[colour] == result[listed[0]] }
    }
  }

  claim never panics

  var linked = UnionFind.new()
  for item, choice in palette.choices {
    listed = choice else continue
    for done, colour in listed {
      invariant every earlier in 0..item { are_linked(palette.choices[earlier] else [], linked) }
      invariant are_linked(listed[..done], linked)

      _ = linked.union(listed[0], colour)
    }
  }

  linked.labels(palette.colours.size)
}

// For each family, one item for each colour that its items are fixed to.
fn fixed_items(palette: Palette, families: [Size?]) -> Map<Size, List<Size>> {
  proved require families.size == palette.choices.size

  claim every family, members in result { are_apart(palette.rules, families, family, members) }
  claim never panics

  var items = Map<Size, List<Size>>(), colours = Set<Size>()
  for item, choice in palette.choices {
    invariant every key, members in items {
      are_apart(palette.rules, families, key, members) and every member in members {
        palette.choices[member] is some(list) and list.size == 1 and colours.has(list[0])
      }
    }

    family = families[item] else continue
    if choice is some([only]) and colours.add(only) { items.get_or_insert(family, []).push(item) }
  }

  items
}

// Takes each family's clique, or else its fixed items as cliques of one, if there are more of
// those.
fn best_of_each_family(
  family_cliques: Map<Size, List<Size>>,
  fixed: Map<Size, List<Size>>,
  rules: ProofOnly<Rules>,
  families: ProofOnly<List<Size?>>,
) -> List<List<Size>> {
  proved require are_families(rules, families)
  proved require every family, clique in family_cliques {
    all_conflict(rules, clique) and every item in clique { families[item] == family }
  }

  proved require every family, items in fixed { are_apart(rules, families, family, items) }

  claim are_disjoint_cliques(rules, result)

  var best = List<List<Size>>()
  for family, clique in family_cliques {
    invariant are_disjoint_cliques(rules, best)
    invariant every taken in best {
      every item in taken { families[item] is some(done) and not _rest.has(done) }
    }

    spec before = best
    if fixed.get(family) is some(items) and items.size > clique.size {
      for done, item in items {
        invariant best.size == before.size + done and before.is_prefix_of(best)
        invariant every at in before.size..best.size { best[at] == [items[at - before.size]] }
        invariant are_disjoint_cliques(rules, best)

        best.push([item])
      }
    } else {
      best.push(clique)
    }
  }

  best
}

// Whether only restricted items have a family, and no two families share a colour.
spec fn are_families(rules: Rules, families: [Size?]) -> Bool {
  families.size == rules.choices.size and every item, family in families {
    if family is not none {
      rules.choices[item] is not none and every other in 0..families.size {
        families[other] is none or families[other] == family or share_no_colour(rules, item, other)
      }
    }
  }
}

spec fn are_linked(colours: [Size], linked: UnionFind) -> Bool {
  every colour in colours {
    linked.smallest_in_set(colour) == linked.smallest_in_set(colours[0])
  }
}

// Whether these items are all in one family, and no two of them share a colour.
spec fn are_apart(rules: Rules, families: [Size?], family: Size, items: [Size]) -> Bool {
  every at, item in items {
    item < families.size
      and families[item] == family
      and every earlier in 0..at { share_no_colour(rules, item, items[earlier]) }
  }
}

proof fn neighbours_conflict(
  rules: Rules,
  neighbours: [List<u32>],
  families: [Size?],
  family: Size,
  clique: [Size],
) {
  require rules.has_neighbours(neighbours),
    cliques.is_clique_of(family, clique, neighbours, families)

  claim all_conflict(rules, clique)
}
