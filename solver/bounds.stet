// Works out how few colours a problem could possibly need, without a search.
//
// A clique needs a colour for each item. Restrictions can force more. Restricted items are in one
// *family* if a chain of shared choices links them, as the integer registers link the values that
// need one. No two families can share a colour, so their needs add up.

import graph { UnionFind }
import ./cliques
import ./evidence
import ./palette { Palette }
import ./rules { Rules }

// Returns none if it shows that there's no colouring at all.
pub fn lower_bound(rules: Rules, neighbours: [List<u32>], palette: Palette) -> Size? {
  claim if result is some(count) { rules.needs_at_least(count) } else { rules.are_impossible() }

  order = cliques.search_order(neighbours)
  families = find_families(palette)
  family_cliques = cliques.find(neighbours, order, families)
  if family_cliques.any((_, clique) => evidence.is_short_of_colours(rules, clique)) { return none }
  by_family = evidence.disjoint_cliques_bound(
    rules,
    best_of_each_family(family_cliques, fixed_items(palette, families)),
  )

  one_family = List<Size?>.filled(neighbours.size, 0)
  largest = cliques.find(neighbours, order, one_family).swap_remove(0) else []
  max(by_family, evidence.clique_bound(rules, largest))
}

// Returns each item's family, or none if it has no list of colours or an empty one.
fn find_families(palette: Palette) -> List<Size?> {
  var linked = UnionFind.new()
  for choice in palette.choices {
    listed = choice else continue
    for colour in listed { _ = linked.union(listed[0], colour) }
  }

  palette.choices.map(choice => some(linked.find(try (try choice).first())))
}

// For each family, one item for each colour that its items are fixed to.
fn fixed_items(palette: Palette, families: [Size?]) -> Map<Size, List<Size>> {
  var items = Map<Size, List<Size>>(), colours = Set<Size>()
  for item, choice in palette.choices {
    family = families[item] else continue
    if choice is some([only]) and colours.add(only) { items.get_or_insert(family, []).push(item) }
  }

  items
}

// Takes each family's clique, or else its fixed items as cliques of one, if there are more of
// those.
fn best_of_each_family(
  family_cliques: Map<Size, List<Size>>,
  fixed: Map<Size, List<Size>>,
) -> List<List<Size>> {
  var best = List<List<Size>>()
  for family, clique in family_cliques {
    if fixed.get(family) is some(items) and items.size > clique.size {
      for item in items { best.push([item]) }
    } else {
      best.push(clique)
    }
  }

  best
}
