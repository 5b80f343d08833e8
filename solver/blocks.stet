// Splits a problem into *blocks*, which are sets of items that no conflict leads out of.
//
// Blocks can be fitted one by one, so long as they can't break the limit between them. That's so if
// they all keep to its range, or if it allows a colour for every item.

import graph { UnionFind }
import ./limits { Limit }
import ./rules { Rules }
import ./terms { Stake, Terms }

// The rules and the stakes number each item by its position in `items`.
pub type Block {
  pub readonly items: List<Size>,
  pub readonly rules: Rules,
  pub readonly stakes: List<Stake>,
  pub readonly limit: Limit,
}
  claim @stakes.size == @rules.choices.size == @items.size

// Returns the blocks in which these colours leave something out, since the others can't do better.
// It returns no blocks if the problem has to be fitted as a whole.
internal fn split(terms: Terms, colours: [Int?]) -> List<Block> {
  proved require colours.size == terms.stakes.size

  claim result.is_empty() or are_blocks_of(terms, result)
  claim never panics

  if not terms.has_range and terms.limit < terms.item_count() { return [] }
  labels = link_items(terms.rules)
  if labels.all(label => label == labels[0]) { return [] }
  groups = List<Size>.filled_by(labels.size, item => item).group_by(item => labels[item])
  var blocks = List<Block>()
  for label, items in groups {
    invariant are_blocks_of(terms, blocks)
    invariant every block in blocks {
      every item in block.items { not _rest.has(labels[item]) }
    }

    if items.all(item => colours[item] is not none) { continue }
    prove every item: Size {
      items.has(item) == (item < labels.size and labels[item] == label)
    }

    blocks.push(Block {
      rules: terms.rules.among(items, terms.neighbours),
      stakes: items.map(item => terms.stakes[item]),
      limit: terms.limit,
      items,
    })
  }

  blocks
}

// Returns a number for each item, which is the same just for those that a chain of conflicts links.
fn link_items(rules: Rules) -> List<Size> {
  claim result.size == rules.choices.size
  claim every pair in rules.conflicts { result[pair.0] == result[pair.1] }
  claim never panics

  var linked = UnionFind.new()
  for (low, high) in rules.conflicts {
    invariant every pair in rules.conflicts {
      _rest.has(pair) or linked.smallest_in_set(pair.0) == linked.smallest_in_set(pair.1)
    }

    _ = linked.union(low, high)
  }

  linked.labels(rules.item_count())
}

// The cost of the block's items that these colours, for the whole problem, leave out.
internal fn Block.cost_in(self, colours: [Int?]) -> Int {
  proved require every item in @items { item < colours.size }

  claim never panics

  var cost = 0
  for at, item in @items {
    if colours[item] is none { cost += @stakes[at].cost }
  }

  cost
}

// Returns the terms for fitting each block by itself.
pub fn terms_of(blocks: [Block]) -> List<Terms> {
  claim result.size == blocks.size and every at, block in blocks { block.has_terms(result[at]) }
  claim never panics

  blocks.map(block => Terms(block.rules, block.stakes, block.limit))
}

pub spec fn Block.has_terms(self, own: Terms) -> Bool {
  identical(own.rules, @rules)
    and own.stakes == @stakes
    and own.limit == @limit
    and own.has_range == @rules.name_only_colours_in_range(@limit)
}

// Whether these are different blocks of a problem whose blocks can be fitted one by one.
pub spec fn are_blocks_of(whole: Terms, blocks: [Block]) -> Bool {
  (whole.has_range or whole.limit >= whole.stakes.size) and every at, block in blocks {
    block.is_block_of(whole) and every earlier in 0..at {
      every item in block.items { not blocks[earlier].items.has(item) }
    }
  }
}

pub spec fn Block.is_block_of(self, whole: Terms) -> Bool {
  @rules.are_a_subproblem_of(whole.rules, @items)
    and @limit == whole.limit
    and @items.all_distinct(item => item)
    and (every at, item in @items {
      item < whole.stakes.size and @stakes[at] == whole.stakes[item]
    })
    and every pair in whole.rules.conflicts { @items.has(pair.0) == @items.has(pair.1) }
}
