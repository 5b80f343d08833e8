// Splits a problem into *blocks*, which are sets of items that no conflict leads out of.
//
// Blocks can be fitted one by one, so long as they can't break the limit between them. That's so if
// they all keep to its range, or if it allows a colour for every item.
//
// A search borrows its Terms, which borrow their rules and stakes, and a record can't borrow from
// itself. So it takes two stages: `split` makes the Excerpts that own each block's rules and
// stakes, and `blocks_in` makes the Blocks that borrow them.

import graph { UnionFind }
import ./rules { Rules }
import ./terms { Stake, Terms }

// The rules and the stakes number each item by its position in `items`.
pub type Excerpt { items: List<Size>, rules: Rules, stakes: List<Stake> }
  claim @stakes.size == @rules.choices.size == @items.size

// Some items of the whole problem, and the terms for fitting them by themselves.
pub type Block { pub readonly items: [Size], pub readonly terms: Terms }
  claim @terms.stakes.size == @items.size

// Copies out the blocks in which these colours leave something out, since the others can't do
// better. It returns none if the problem has to be fitted as a whole.
internal fn split(terms: Terms, colours: [Int?]) -> List<Excerpt>? {
  proved require colours.size == terms.stakes.size

  claim if result is some(excerpts) { are_excerpts_of(terms, excerpts) }
  claim never panics

  if not terms.has_range and terms.limit < terms.item_count() { return none }
  labels = link_items(terms.rules)
  if labels.all(label => label == labels[0]) { return none }
  groups = List<Size>.filled_by(labels.size, item => item).group_by(item => labels[item])
  var excerpts = List<Excerpt>()
  for label, items in groups {
    invariant are_excerpts_of(terms, excerpts)
    invariant every excerpt in excerpts {
      every item in excerpt.items { not _rest.has(labels[item]) }
    }

    if items.all(item => colours[item] is not none) { continue }
    prove every item: Size {
      items.has(item) == (item < labels.size and labels[item] == label)
    }

    excerpts.push(Excerpt {
      rules: terms.rules.among(items, terms.neighbours),
      stakes: items.map(item => terms.stakes[item]),
      items,
    })
  }

  excerpts
}

internal fn blocks_in(whole: Terms, excerpts: [Excerpt]) -> List<Block> {
  from excerpts

  proved require are_excerpts_of(whole, excerpts)

  claim are_blocks_of(whole, result)
  claim never panics

  excerpts.map(excerpt => {
    Block { items: excerpt.items, terms: Terms(excerpt.rules, excerpt.stakes, whole.limit) }
  })
}

// Returns a number for each item, which is the same just for those that a chain of conflicts links.
fn link_items(rules: Rules) -> List<Size> {
  claim result.size == rules.choices.size
  claim every pair in rules.conflicts { result[pair.0] == result[pair.1] }
  claim never panics

  var linked = UnionFind.new()
  for (low, high) in rules.conflicts {
    invariant every pair in rules.conflicts {
      _rest.has(pair) or linked.smallest_in_set(pair.0) == linked.smallest_in_set(pair.1)
    }

    _ = linked.union(low, high)
  }

  linked.labels(rules.item_count())
}

// The cost of the block's items that these colours, for the whole problem, leave out.
internal fn Block.cost_in(self, colours: [Int?]) -> Int {
  proved require every item in @items { item < colours.size }

  claim never panics

  var cost = 0
  for at, item in @items {
    if colours[item] is none { cost += @terms.stakes[at].cost }
  }

  cost
}

// Whether these are different blocks of a problem whose blocks can be fitted one by one.
pub spec fn are_blocks_of(whole: Terms, blocks: [Block]) -> Bool {
  are_separate(whole, blocks.map(block => block.items))
    and every block in blocks { block.is_block_of(whole) }
}

pub spec fn are_excerpts_of(whole: Terms, excerpts: [Excerpt]) -> Bool {
  are_separate(whole, excerpts.map(excerpt => excerpt.items)) and every excerpt in excerpts {
    is_block(whole, excerpt.items, excerpt.rules, excerpt.stakes)
  }
}

// Whether no item is in two of these lists, and blocks can't break the limit between them.
spec fn are_separate(whole: Terms, lists: [List<Size>]) -> Bool {
  (whole.has_range or whole.limit >= whole.stakes.size) and every at, items in lists {
    every earlier in 0..at {
      every item in items { not lists[earlier].has(item) }
    }
  }
}

pub spec fn Block.is_block_of(self, whole: Terms) -> Bool {
  is_block(whole, @items, @terms.rules, @terms.stakes)
    and @terms.limit == whole.limit
    and @terms.has_range == @terms.rules.name_only_colours_in_range(whole.limit)
}

// Whether no conflict leads out of these items, and these are their rules and stakes.
spec fn is_block(whole: Terms, items: [Size], rules: Rules, stakes: [Stake]) -> Bool {
  rules.are_a_subproblem_of(whole.rules, items)
    and items.all_distinct(item => item)
    and stakes.size == items.size
    and (every at, item in items {
      item < whole.stakes.size and stakes[at] == whole.stakes[item]
    })
    and every pair in whole.rules.conflicts { items.has(pair.0) == items.has(pair.1) }
}
