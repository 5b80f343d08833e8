// A stack of items to keep, and the trial of whether they can all be coloured within the limit.
//
// A new item can usually be given a colour while the others keep theirs. If it can't, a Search
// colours them all afresh, or shows that nothing could.

import ./draft { Draft }
import ./limits { too_many_conflicts }
import ./rules { Rules, distinct }
import ./search { Search, a_finished_search_is_right }
import ./terms { Terms, has_colour, in_use }

pub type Kept {
  pub readonly items: List<Size>,
  // Once the trial has passed, this colours just those items.
  pub readonly draft: Draft,
  pub readonly trial: Trial,
}
  claim @items.all_distinct(item => item) and every item in @items { item < @draft.colours.size }
  claim every item, stake in @draft.terms.stakes { not stake.is_essential or @items.has(item) }
  claim every item, given in @draft.colours { given is none or @items.has(item) }
  claim if ends_with_a_push(@draft.terms, @items) {
    every at in 0..@items.size - 1 { has_colour(@draft.colours, @items[at]) }
  }
  claim if @trial is :passed {
    every item in @items { has_colour(@draft.colours, item) }
  }
  claim if @trial is :failed { are_too_many(@draft.terms, @items) }
  claim if @trial is :searching(search) { is_trial_of(search, @draft.terms, @items) }

pub type Trial = waiting | searching(Search) | passed | failed

// Starts with the essential items.
pub fn Kept.new(terms: Terms) -> Kept {
  claim identical(result.draft.terms, terms)
  claim result.trial is :passed or terms.stakes.any(stake => stake.is_essential)
  claim every item in result.items { terms.stakes[item].is_essential }
  claim never panics

  proof pigeonhole_in_range(terms.by_conflicts, item => item, 0, terms.stakes.size)
  items = terms.by_conflicts.filter(item => terms.stakes[item].is_essential)
  Kept { trial: if items.is_empty() { :passed } else { :waiting }, items, draft: Draft(terms) }
}

// Adds an item to ones that have passed.
internal fn Kept.push(edit self, item: Size) {
  proved require @trial is :passed and item < @draft.colours.size and not @items.has(item)

  claim identical(@draft.terms, old @draft.terms) and @items == old @items + [item]
  claim never panics

  @items.push(item)
  if not @draft.place(item) { @trial = :waiting }
}

// Takes back the latest item that was pushed.
internal fn Kept.pop(edit self) {
  proved require ends_with_a_push(@draft.terms, @items)

  claim identical(@draft.terms, old @draft.terms) and @trial is :passed
  claim @items == (old @items)[..old @items.size - 1]
  claim never panics

  @draft.remove(@items.pop() else panic("no item was pushed"))
  @trial = :passed
}

// Makes the search's quick pass, or if that's done, takes one step of it.
internal fn Kept.advance(edit self) {
  proved require @trial is :waiting | :searching(_)

  claim identical(@draft.terms, old @draft.terms) and @items == old @items
  claim never panics except [too_many_conflicts]
  claim before too_many_conflicts { (old @draft.terms).have_too_many_conflicts() }

  terms = @draft.terms
  match replace(edit @trial, :waiting) {
    :waiting => {
      subproblem = terms.rules.among(@items, terms.neighbours)
      proof a_subproblem_can_be_too_many(terms, @items, subproblem)
      proof a_subproblem_has_no_more_conflicts(terms, @items, subproblem)
      if Search.start(subproblem, known: none, limit: terms.limit) is some(search) {
        @judge(search)
      } else {
        @trial = :failed
      }
    }
    :searching(earlier) => {
      var search = earlier
      search.run(1)
      @judge(search)
    }
    :passed | :failed => panic("the trial is over")
  }
}

fn Kept.judge(edit self, take search: Search) {
  proved require is_trial_of(search, @draft.terms, @items)

  claim identical(@draft.terms, old @draft.terms) and @items == old @items
  claim never panics

  if search.best is some(found) {
    @draft.recolour(@items, @draft.terms.renumbered(found.colours))
    @trial = :passed
  } else {
    proof if search.is_finished() { a_finished_search_is_right(search) }
    proof a_subproblem_can_be_too_many(@draft.terms, @items, search.rules())
    @trial = if search.is_finished() { :failed } else { :searching(search) }
  }
}

// Only the items that it starts with are essential.
pub spec fn ends_with_a_push(terms: Terms, items: [Size]) -> Bool {
  items.last() is some(item) and terms.stakes.get(item) is some(stake) and not stake.is_essential
}

// Whether these items can't all be coloured within the limit.
pub spec fn are_too_many(terms: Terms, items: [Size]) -> Bool {
  opaque

  every colours: List<Int?> {
    not (terms.permit(colours) and every item in items { has_colour(colours, item) })
  }
}

spec fn is_trial_of(search: Search, terms: Terms, items: [Size]) -> Bool {
  search.rules().are_a_subproblem_of(terms.rules, items)
    and search.limit == terms.limit
    and search.has_missed_nothing()
}

proof fn a_subproblem_can_be_too_many(terms: Terms, items: [Size], subproblem: Rules) {
  require subproblem.are_a_subproblem_of(terms.rules, items)

  claim if subproblem.needs_at_least(terms.limit + 1) { are_too_many(terms, items) }

  prove every colours: List<Int?> {
    if terms.permit(colours) and every item in items { has_colour(colours, item) } {
      not subproblem.needs_at_least(terms.limit + 1)
    }
  } by {
    theirs = items.map(item => colours[item] else 0)
    prove subproblem.are_met_by(theirs)
    pigeonhole(distinct(theirs), colour => colour, in_use(colours))
  }
}

pub proof fn a_subproblem_has_no_more_conflicts(terms: Terms, items: [Size], subproblem: Rules) {
  require subproblem.are_a_subproblem_of(terms.rules, items), items.all_distinct(item => item)

  claim every lists: List<List<u32>> {
    if subproblem.has_neighbours(lists) {
      every at, others in lists { others.size <= terms.neighbours[items[at]].size }
    }
  }

  prove every at: Size, others: List<u32> {
    if at < items.size and subproblem.has_these_neighbours(at, others) {
      others.size <= terms.neighbours[items[at]].size
    }
  } by {
    an_item_has_no_more_conflicts(
      terms.rules,
      items,
      subproblem,
      at,
      others,
      terms.neighbours[items[at]],
    )
  }
}

proof fn an_item_has_no_more_conflicts(
  whole: Rules,
  items: [Size],
  subproblem: Rules,
  at: Size,
  fewer: [u32],
  all: [u32],
) {
  require subproblem.are_a_subproblem_of(whole, items),
    items.all_distinct(item => item),
    at < items.size
  require subproblem.has_these_neighbours(at, fewer), whole.has_these_neighbours(items[at], all)

  claim fewer.size <= all.size

  numbers = all.map(other => Int(other))
  pigeonhole(fewer, other => Int(items[other]), numbers)
}
