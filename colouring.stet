// Gives conflicting items different colours, using as few as it can. If the colours run short, it
// finds the cheapest items to leave out.
//
// This file has the types and the calls. promises.stet defines the words that their claims use.

pub module

part promises, solver/by_item, solver/proofs/fit_by_item, solver/proofs/solve_by_item

import ./solver/findings { Findings }
import ./solver/fitting
import ./solver/greedy { Candidate }
import ./solver/limits { exceed_max_degree, no_limit, too_many_conflicts }
import ./solver/rules { Rules, count_colours, distinct, keeps_or_beats_preferences }
import ./solver/search { Search, a_finished_search_is_right, more_steps_solve_no_worse }
import ./solver/terms { Cost, Stake, Terms, extends, has_colour, in_use, max_cost }
import ./solver/wishes { can_take, denies_no_wish }

// The items, the pairs of them that conflict, the colours that each may have and prefers, and what
// it would cost to leave each out. An item is any value that could be a Map's key, and a colour is
// any Int.
pub type Problem<Item: Key + Copy + Owned> { items: Set<Item>, rules: Rules, stakes: List<Stake> }
  claim @items.size == @rules.item_count()
  claim @items.size == @stakes.size

// Why a change to a Problem was refused. A refused change has no effect.
pub type Refusal<Item: Owned> =
  | unknown_item(Item)
  | conflicts_with_itself(Item)
  | cost_out_of_range(Item)

Refusal<Item: Owned + Shown> is Shown {
  fn text(self) -> Text {
    match self {
      :unknown_item(item) => "{item} isn't one of the items"
      :conflicts_with_itself(item) => "{item} can't conflict with itself"
      :cost_out_of_range(item) => "the cost of {item} has to be from 1 to {max_cost.with_commas()}"
    }
  }
}

pub type Budget = Int where it >= 0

// The most different colours that a fit may have.
pub type Limit = limits.Limit

pub type Outcome<Item: Key + Copy + Owned> =
  | coloured(Colouring<Item>)
  // The budget ran out before a colouring was found, but there may be one.
  | not_found
  // There is no colouring.
  | impossible

pub type Colouring<Item: Key + Copy + Owned> {
  // Every item's colour, in the order that the items were added.
  pub readonly colours: Map<Item, Int>,
  // How many different colours that is.
  pub readonly colour_count: Size,
  // No colouring has fewer than this. It comes from cliques and restrictions, and not the search.
  pub readonly lower_bound: Size,
  // Whether the bound or a finished search shows that no colouring has fewer. If not, this one may
  // still be the best.
  pub readonly is_minimal: Bool,
}

pub type FitOutcome<Item: Key + Copy + Owned> =
  | fitted(Fit<Item>)
  // The budget ran out before all the essential items were placed, but there may be a fit.
  | not_found
  // The essential items can't all be coloured within the limit, even with the others left out.
  | impossible

pub type Fit<Item: Key + Copy + Owned> {
  // The kept items' colours, in the order that the items were added.
  pub readonly colours: Map<Item, Int>,
  // The other items, in that order too.
  pub readonly left_out: List<Item>,
  // How many different colours the kept items have. It needn't be the fewest possible.
  pub readonly colour_count: Size,
  // The total cost of the items that are left out.
  pub readonly cost: Int,
  // Whether it's been shown that no fit costs less. If not, this one may still be the best.
  pub readonly is_cheapest: Bool,
}

// Starts a problem with no conflicts or restrictions. An item that's repeated counts once.
pub fn Problem.new(items: [Item]) -> Problem<Item> {
  claim every item: Item { result.has_item(item) == items.has(item) }
  claim every a: Item, b: Item { not result.has_conflict(a, b) }
  claim every item: Item, colour: Int { result.allows(item, colour) == items.has(item) }
  claim result.has_no_restrictions()
  claim every item in items { result.cost_of(item) == 1 and not result.is_essential(item) }
  claim every item: Item { result.preference_of(item) is none }

  var problem = Problem<Item> { items: Set(), rules: Rules.new(), stakes: [] }
  for item in items { problem.add_item(item) }
  problem
}

// Adds an item that may have any colour, unless the problem has it already.
pub fn Problem.add_item(edit self, item: Item) {
  claim every other: Item {
    @has_item(other) == (other == item or (old self).has_item(other))
  }

  claim every a: Item, b: Item { @has_conflict(a, b) == (old self).has_conflict(a, b) }
  claim every other: Item, colour: Int {
    @allows(other, colour)
      == if (old self).has_item(other) { (old self).allows(other, colour) } else { other == item }
  }

  claim @has_no_restrictions() == (old self).has_no_restrictions()
  claim every other: Item { @is_essential(other) == (old self).is_essential(other) }
  claim every other: Item {
    other == item or @cost_of(other) == (old self).cost_of(other)
  }

  claim @cost_of(item) == ((old self).cost_of(item) else 1)
  claim every other: Item { @preference_of(other) == (old self).preference_of(other) }

  if @items.add(item) {
    @rules.add_item()
    @stakes.push(Stake {})
  }
}

// Says that two items need different colours. Repeating a pair, in either order, changes nothing.
pub fn Problem.add_conflict(edit self, a: Item, b: Item) fails Refusal<Item> {
  claim succeeds == ((old self).has_item(a) and (old self).has_item(b) and a != b)
  claim if fails { identical(self, old self) }
  claim identical(@items, old @items) and identical(@rules.choices, old @rules.choices)
  claim @stakes == old @stakes and identical(@rules.preferences, old @rules.preferences)
  claim if succeeds {
    every x: Item, y: Item {
      @has_conflict(x, y)
        == ((old self).has_conflict(x, y) or (x == a and y == b) or (x == b and y == a))
    }
  }

  claim never panics

  first = @number_of(a)
  second = @number_of(b)
  if first == second { fail :conflicts_with_itself(a) }
  @rules.add_conflict(first, second)
}

// Says that an item has to have one of these colours. Its earlier restrictions still hold too.
pub fn Problem.restrict(edit self, item: Item, colours: [Int]) fails Refusal<Item> {
  claim succeeds == (old self).has_item(item)
  claim if fails { identical(self, old self) }
  claim identical(@items, old @items) and identical(@rules.conflicts, old @rules.conflicts)
  claim @stakes == old @stakes and identical(@rules.preferences, old @rules.preferences)
  claim every other: Item, colour: Int {
    @allows(other, colour)
      == ((old self).allows(other, colour) and (other != item or colours.has(colour)))
  }

  claim never panics

  @rules.restrict(@number_of(item), colours)
}

// Says that an item has to have this colour. Its earlier restrictions still hold too.
pub fn Problem.fix(edit self, item: Item, colour: Int) fails Refusal<Item> {
  claim succeeds == (old self).has_item(item)
  claim if fails { identical(self, old self) }
  claim identical(@items, old @items) and identical(@rules.conflicts, old @rules.conflicts)
  claim @stakes == old @stakes and identical(@rules.preferences, old @rules.preferences)
  claim every other: Item, choice: Int {
    @allows(other, choice)
      == ((old self).allows(other, choice) and (other != item or choice == colour))
  }

  claim never panics

  @restrict(item, [colour])
}

// Says that an item would like this colour, in place of any that it preferred before. That doesn't
// change what it's allowed. If it's coloured, it has this colour whenever it's allowed it, the
// answer uses it, and no item that it conflicts with has it.
pub fn Problem.prefer(edit self, item: Item, colour: Int) fails Refusal<Item> {
  claim succeeds == (old self).has_item(item)
  claim if succeeds { @preference_of(item) == colour } else { identical(self, old self) }
  claim identical(@items, old @items) and identical(@rules.choices, old @rules.choices)
  claim @stakes == old @stakes and identical(@rules.conflicts, old @rules.conflicts)
  claim every other: Item {
    other == item or @preference_of(other) == (old self).preference_of(other)
  }

  claim never panics

  @rules.prefer(@number_of(item), colour)
}

// Says what it costs to leave an item out of a fit, from 1 to 1,000,000,000. That replaces its
// earlier cost, which is 1 at first.
pub fn Problem.set_cost(edit self, item: Item, cost: Int) fails Refusal<Item> {
  claim succeeds == ((old self).has_item(item) and 1 <= cost <= max_cost)
  claim if succeeds { @cost_of(item) == cost } else { identical(self, old self) }
  claim identical(@items, old @items) and identical(@rules, old @rules)
  claim every other: Item {
    other == item or @cost_of(other) == (old self).cost_of(other)
  }

  claim every other: Item { @is_essential(other) == (old self).is_essential(other) }
  claim never panics

  number = @number_of(item)
  @stakes[number].cost = Cost.of(cost) else fail :cost_out_of_range(item)
}

// Says that a fit may never leave an item out.
pub fn Problem.mark_essential(edit self, item: Item) fails Refusal<Item> {
  claim succeeds == (old self).has_item(item)
  claim if succeeds { @is_essential(item) } else { identical(self, old self) }
  claim identical(@items, old @items) and identical(@rules, old @rules)
  claim every other: Item { @cost_of(other) == (old self).cost_of(other) }
  claim every other: Item {
    other == item or @is_essential(other) == (old self).is_essential(other)
  }

  claim never panics

  number = @number_of(item)
  @stakes[number].is_essential = true
}

pub fn Problem.has_item(self, item: Item) -> Bool { @items.has(item) }

pub fn Problem.has_conflict(self, a: Item, b: Item) -> Bool {
  first = @items.position(a) else return false
  second = @items.position(b) else return false
  @rules.has_conflict(first, second)
}

// Whether an item's own restrictions let it have a colour. It's false for an unknown item.
pub fn Problem.allows(self, item: Item, colour: Int) -> Bool {
  @items.position(item) is some(number) and @rules.allows(number, colour)
}

// The colour that an item prefers, or none if it has no preference or is unknown.
pub fn Problem.preference_of(self, item: Item) -> Int? {
  @rules.preferences.get(try @items.position(item))
}

// What it costs to leave an item out of a fit, or none for an unknown item.
pub fn Problem.cost_of(self, item: Item) -> Int? { @stakes[try @items.position(item)].cost }

// Whether a fit may never leave an item out. It's false for an unknown item.
pub fn Problem.is_essential(self, item: Item) -> Bool {
  @items.position(item) is some(number) and @stakes[number].is_essential
}

// Colours the items by DSATUR, and then searches for a better colouring for at most `budget` steps.
// A step gives one item a colour. With no budget, this is just the quick pass. If the preferences
// are a colouring themselves, that's the answer unless one with fewer colours is found.
pub fn Problem.solve(self, budget: Budget = 0) -> Outcome<Item> {
  claim if result is :coloured(found) {
    @is_solved_by(found.colours)
      and found.colour_count == distinct(found.colours.values()).size
      and @needs_at_least(found.lower_bound)
  }

  claim if result is :coloured(found) { @is_heeded_by(found.colours) }

  // Preferences that make a whole colouring only give way to one with fewer colours.
  claim if result is :coloured(found) {
    @keeps_or_beats_preferences(found.colours)
  } else {
    every wished: Map<Item, Int> { not @prefers_colouring(wished) }
  }

  // No colouring has fewer colours than one that's marked minimal.
  claim if result is :coloured(found) and found.is_minimal { @needs_at_least(found.colour_count) }
  claim if result is :coloured(found) and found.colour_count == found.lower_bound {
    found.is_minimal
  }

  claim if result is :impossible { @is_impossible() }
  claim if @has_no_restrictions() { result is :coloured(_) }
  claim never panics except [too_many_conflicts]
  claim before too_many_conflicts { exceed_max_degree(@rules.neighbours()) }

  claim terminates

  proof if @rules.are_impossible() { impossible_by_item(self) }
  proof if every colours: List<Int> { not @rules.prefer_colouring(colours) } {
    a_preferred_colouring_by_number(self)
  }

  search = Search.within(@rules, budget) else return :impossible
  proof if search.is_finished() { a_finished_search_is_right(search) }
  best = search.best else return if search.is_finished() { :impossible } else { :not_found }
  if not @rules.accept(best.colours) { panic("the search broke one of the problem's rules") }

  // The lower bound always holds, and once the search has finished, so does the best count.
  proof bound_holds_by_item(self, search.lower_bound)
  proof if search.is_finished() { bound_holds_by_item(self, best.colour_count) }
  colours = @by_item(best.colours)
  proof solved_by_item(self, colours, best.colours)
  proof preferences_are_kept_by_item(self, colours, best.colours)
  proof wishes_are_heeded_by_item(self, colours, best.colours.map(colour => some(colour)))
  :coloured(Colouring {
    colours,
    colour_count: best.colour_count,
    lower_bound: search.lower_bound,
    is_minimal: search.is_finished(),
  })
}

// Colours the items with at most `limit` different colours, leaving out the cheapest that it can.
// It makes a quick pass, and then searches for a cheaper fit for at most twice `budget` steps. A
// step gives one item a colour, leaves one out, or turns back from a dead end.
pub fn Problem.fit(self, budget: Budget = 0, limit: Limit? = none) -> FitOutcome<Item> {
  claim if result is :fitted(found) {
    @is_fitted_by(found.colours, limit)
      and found.is_a_true_account_of(self)
      and @has_no_room_beside(found.colours, limit)
  }

  // Whatever is preferred, only a restriction can bring in a colour that's past the limit.
  claim if result is :fitted(found) and limit is some(most) and @names_only_colours_below(most) {
    every _, colour in found.colours { 0 <= colour < most }
  }

  // Preferences that make a whole colouring within the limit lose nothing, and are all granted if
  // they're within its range too.
  claim every wished: Map<Item, Int> {
    if @prefers_colouring(wished) and @is_fitted_by(wished, limit) {
      result is :fitted(found)
        and found.left_out.is_empty()
        and (@prefers(found.colours)
          or (limit is some(most) and any _, colour in wished { colour < 0 or colour >= most }))
    }
  }

  claim if result is :fitted(found) { @is_heeded_by(found.colours) }
  claim if result is :fitted(found) and found.is_cheapest { @costs_at_least(found.cost, limit) }
  claim if result is :fitted(found) and found.left_out.is_empty() { found.is_cheapest }
  claim if result is :fitted(found) { found.cost >= found.left_out.size }
  claim if result is :impossible { @has_no_fit(limit) }
  claim result is :fitted(_) or any item in @items { @is_essential(item) }
  claim never panics except [too_many_conflicts]
  claim before too_many_conflicts { exceed_max_degree(@rules.neighbours()) }

  claim terminates

  terms = Terms(@rules, @stakes, limit)
  findings = fitting.within(terms, budget)
  outcome = @outcome_of(findings)
  proof a_preferred_colouring_by_number(self)
  proof if findings.bound.is_impossible { no_fit_by_item(self, limit, terms) }
  proof if outcome is :fitted(found) and findings.best is some(best) {
    a_candidate_is_right_by_item(self, limit, terms, best, found.colours)
    a_preferred_fit_by_item(self, limit, terms, best, found.colours)
    each_loss_costs_something(self, found.colours)
    wishes_are_heeded_by_item(self, found.colours, best.colours)
  }

  outcome
}
