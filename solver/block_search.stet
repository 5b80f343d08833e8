// Finds the least cost a block at a time, so that the blocks' searches add up and don't multiply.
//
// Each block has its own Dolls, and they take a step each in turn, so a hard one holds up no other.
// Putting their fits together takes time in proportion to the whole problem, so that's only done at
// the end of a *round*, which has up to a step for each item.

part proofs/block_search

import ./blocks { Block, are_blocks_of }
import ./cost_bound { CostBound }
import ./dolls { Dolls }
import ./draft { Draft }
import ./greedy { Candidate }
import ./kept { a_subproblem_has_no_more_conflicts }
import ./limits { too_many_conflicts }
import ./terms { Terms, has_colour, in_use, max_cost, some_items_cost_no_more_than_all }

pub type BlockSearch {
  pub readonly terms: read Terms,
  blocks: [Block],
  // There's one of these for each block.
  fittings: List<BlockFitting>,
  // Each block's cheapest colours so far.
  colours: List<Int?>,
  // The blocks that are waiting for a step in this round.
  turns: Deque<Size>,
  steps_left: Size = 0,
  // What the rounds so far have shown of the whole problem.
  pub readonly bound: CostBound = CostBound {},
}
  claim are_blocks_of(@terms, @blocks) and are_fittings_of(@blocks, @fittings)
  claim @terms.rules.permit(@colours) and @terms.are_in_range(@colours)
  claim every at in @turns { at < @fittings.size }
  claim @bound.holds_for(@terms)

// The search of one block. Its cost is none until the block's essential items have been placed.
type BlockFitting { dolls: Dolls, bound: CostBound, cost: Int? }

// Starts from the quick pass's fit. If that found none, each block gets a quick pass of its own.
internal fn BlockSearch.new(terms: Terms, blocks: [Block], quick: Candidate?) -> BlockSearch {
  from terms, blocks

  proved require are_blocks_of(terms, blocks)
  proved require if quick is some(fit) { fit.is_right_for(terms) }

  claim identical(result.terms, terms)
  claim never panics except [too_many_conflicts]
  claim before too_many_conflicts { terms.have_too_many_conflicts() }

  var colours = if quick is some(fit) {
    copy fit.colours
  } else {
    List<Int?>.filled(terms.item_count(), none)
  }

  var fittings = List<BlockFitting>()
  for at, block in blocks {
    invariant are_fittings_of(blocks[..at], fittings)

    var fitting = BlockFitting {
      dolls: Dolls(block.terms),
      bound: CostBound.from_cliques(block.terms),
      cost: none,
    }

    proof a_block_has_no_more_conflicts(terms, block)
    if quick is not none {
      fitting.cost = block.cost_in(colours)
    } else if fitting.dolls.start() is some(found) {
      fitting.cost = found.cost
      put_block(proof_only(terms), block, found, edit colours)
    }

    fitting.bound.raise(fitting.dolls.bound())
    fittings.push(fitting)
  }

  BlockSearch { turns: turns_for(fittings), terms, blocks, fittings, colours }
}

// Takes one step, and returns a fit if that ends a round and all the essential items are placed.
internal fn BlockSearch.step(edit self) -> Candidate? {
  claim identical(@terms, old @terms)
  claim if result is some(found) { found.is_right_for(@terms) }
  claim never panics except [too_many_conflicts]
  claim before too_many_conflicts { (old @terms).have_too_many_conflicts() }

  if @turns.pop_front() is some(at) { @step_block(at) }
  if @steps_left > 0 and not @turns.is_empty() {
    @steps_left -= 1
    return none
  }

  @steps_left = @terms.item_count()
  @turns = turns_for(@fittings)
  @add_up_bounds()
  proof blocks_keep_the_limit(@terms, @colours)
  greedy.finish(Draft.of(@terms, @colours))
}

fn BlockSearch.step_block(edit self, at: Size) {
  proved require at < @fittings.size

  claim identical(@terms, old @terms)
  claim never panics except [too_many_conflicts]
  claim before too_many_conflicts { (old @terms).have_too_many_conflicts() }

  proof a_block_has_no_more_conflicts(@terms, @blocks[at])
  edit fitting = @fittings[at]
  fit = fitting.dolls.step()
  fitting.bound.raise(fitting.dolls.bound())
  if fit is some(found) and not (fitting.cost is some(cost) and cost <= found.cost) {
    put_block(proof_only(@terms), @blocks[at], found, edit @colours)

    // A block's first fit ends its turns, until the others have one too.
    if replace(edit fitting.cost, found.cost) is none { return }
  }

  if not fitting.is_finished() { @turns.push_back(at) }
}

fn BlockSearch.add_up_bounds(edit self) {
  claim identical(self, BlockSearch { ..old self, bound: @bound })
  claim never panics

  var total = 0, is_impossible = false
  spec var counted = List<Size>()
  for at, fitting in @fittings {
    invariant counted.all_distinct(item => item) and every item in counted {
      item < @terms.stakes.size
        and every later in at..@blocks.size { not @blocks[later].items.has(item) }
    }

    invariant 0 <= total <= counted.size * max_cost and @terms.lose_at_least(counted, total)
    invariant @terms.are_impossible() or not is_impossible

    proof a_fit_has_one_for_each_block(@terms, @blocks[at], fitting.bound.floor)
    spec counted = counted + @blocks[at].items
    proof pigeonhole_in_range(counted, item => item, 0, @terms.stakes.size)
    total += fitting.bound.floor
    if fitting.bound.is_impossible { is_impossible = true }
  }

  proof some_items_cost_no_more_than_all(@terms, counted, total)
  @bound = CostBound { floor: total, is_impossible }
}

// There's no whole fit until every block has one, so those that don't come first.
fn turns_for(fittings: [BlockFitting]) -> Deque<Size> {
  claim every at in result { at < fittings.size }
  claim never panics

  all_have_fits = fittings.all(fitting => fitting.cost is not none)
  var turns = Deque<Size>()
  for at, fitting in fittings {
    if (all_have_fits or fitting.cost is none) and not fitting.is_finished() { turns.push_back(at) }
  }

  turns
}

fn BlockFitting.is_finished(self) -> Bool { @bound.ends_search(@cost) }

// Replaces a block's colours with those of a fit for that block alone.
fn put_block(whole: ProofOnly<Terms>, block: Block, fit: Candidate, edit colours: List<Int?>) {
  proved require block.is_block_of(whole) and fit.is_right_for(block.terms)
  proved require whole.rules.permit(colours) and whole.are_in_range(colours)

  claim whole.rules.permit(colours) and whole.are_in_range(colours)
  claim never panics

  for at, item in block.items { colours[item] = fit.colours[at] }

  proof a_block_disturbs_no_other(whole, block, fit.colours, old colours, colours)
}
