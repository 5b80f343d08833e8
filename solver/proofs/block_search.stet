// Why the blocks' floors add up, and their fits go together. This is all proof, and none of it
// runs.

part of block_search

spec fn are_fittings_of(blocks: [Block], fittings: [BlockFitting]) -> Bool {
  fittings.size == blocks.size and every at, fitting in fittings {
    identical(fitting.dolls.terms(), blocks[at].terms) and fitting.bound.holds_for(blocks[at].terms)
  }
}

proof fn a_fit_has_one_for_each_block(whole: Terms, block: Block, floor: Int) {
  require block.is_block_of(whole), block.terms.cost_at_least(floor)

  claim whole.lose_at_least(block.items, floor)
  claim if block.terms.are_impossible() { whole.are_impossible() }

  prove every colours: List<Int?> {
    if whole.is_fit(colours) {
      whole.loss_among(colours, block.items) >= floor and not block.terms.are_impossible()
    }
  } by {
    if whole.is_fit(colours) {
      theirs = block.items.map(item => colours[item])
      pigeonhole(in_use(theirs), colour => colour, in_use(colours))
      prove block.terms.is_fit(theirs)
      prove block.terms.cost_of(theirs) == whole.loss_among(colours, block.items)
    }
  }
}

proof fn a_block_disturbs_no_other(
  whole: Terms,
  block: Block,
  theirs: [Int?],
  before: [Int?],
  now: [Int?],
) {
  require block.is_block_of(whole), block.terms.is_fit(theirs), block.terms.are_in_range(theirs)
  require whole.rules.permit(before), whole.are_in_range(before), now.size == before.size
  require every at, item in block.items { now[item] == theirs[at] }
  require every item, given in now { block.items.has(item) or given == before[item] }

  claim whole.rules.permit(now) and whole.are_in_range(now)
}

proof fn blocks_keep_the_limit(terms: Terms, colours: [Int?]) {
  require terms.rules.permit(colours), terms.are_in_range(colours)
  require terms.has_range or terms.limit >= terms.stakes.size

  claim terms.permit(colours)

  if terms.has_range {
    pigeonhole_in_range(in_use(colours), colour => colour, 0, terms.limit)
  }
}

proof fn a_block_has_no_more_conflicts(whole: Terms, block: Block) {
  require block.is_block_of(whole)

  claim if block.terms.have_too_many_conflicts() { whole.have_too_many_conflicts() }

  a_subproblem_has_no_more_conflicts(whole, block.items, block.terms.rules)
}
