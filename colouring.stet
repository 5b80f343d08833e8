// Gives conflicting items different colours, using as few as it can. If the colours run short, it
// finds the cheapest items to leave out.

pub module

part solver/proofs/fit_by_item

import ./solver/findings { Findings }
import ./solver/fitting
import ./solver/greedy { Candidate }
import ./solver/limits { exceed_max_degree, no_limit, too_many_conflicts }
import ./solver/rules { Rules, count_colours, distinct, keeps_or_beats_preferences }
import ./solver/search { Search, a_finished_search_is_right, more_steps_solve_no_worse }
import ./solver/terms { Cost, Stake, Terms, extends, has_colour, in_use, max_cost }
import ./solver/wishes { can_take, denies_no_wish }

// The items, the pairs of them that conflict, the colours that each may have and prefers, and what
// it would cost to leave each out. An item is any value that could be a Map's key, and a colour is
// any Int.
pub type Problem<Item: Key + Copy + Owned> { items: Set<Item>, rules: Rules, stakes: List<Stake> }
  claim @items.size == @rules.item_count()
  claim @items.size == @stakes.size

// Why a change to a Problem was refused. A refused change has no effect.
pub type Refusal<Item: Owned> =
  | unknown_item(Item)
  | conflicts_with_itself(Item)
  | cost_out_of_range(Item)

Refusal<Item: Owned + Shown> is Shown {
  fn text(self) -> Text {
    match self {
      :unknown_item(item) => "{item} isn't one of the items"
      :conflicts_with_itself(item) => "{item} can't conflict with itself"
      :cost_out_of_range(item) => "the cost of {item} has to be from 1 to {max_cost.with_commas()}"
    }
  }
}

pub type Budget = Int where it >= 0

// The most different colours that a fit may have.
pub type Limit = limits.Limit

pub type Outcome<Item: Key + Copy + Owned> =
  | coloured(Colouring<Item>)
  // The budget ran out before a colouring was found, but there may be one.
  | not_found
  // There is no colouring.
  | impossible

pub type Colouring<Item: Key + Copy + Owned> {
  // Every item's colour, in the order that the items were added.
  pub readonly colours: Map<Item, Int>,
  // How many different colours that is.
  pub readonly colour_count: Size,
  // No colouring has fewer than this. It comes from cliques and restrictions, and not the search.
  pub readonly lower_bound: Size,
  // Whether the bound or a finished search shows that no colouring has fewer. If not, this one may
  // still be the best.
  pub readonly is_minimal: Bool,
}

pub type FitOutcome<Item: Key + Copy + Owned> =
  | fitted(Fit<Item>)
  // The budget ran out before all the essential items were placed, but there may be a fit.
  | not_found
  // The essential items can't all be coloured within the limit, even with the others left out.
  | impossible

pub type Fit<Item: Key + Copy + Owned> {
  // The kept items' colours, in the order that the items were added.
  pub readonly colours: Map<Item, Int>,
  // The other items, in that order too.
  pub readonly left_out: List<Item>,
  // How many different colours the kept items have. It needn't be the fewest possible.
  pub readonly colour_count: Size,
  // The total cost of the items that are left out.
  pub readonly cost: Int,
  // Whether it's been shown that no fit costs less. If not, this one may still be the best.
  pub readonly is_cheapest: Bool,
}

// Starts a problem with no conflicts or restrictions. An item that's repeated counts once.
pub fn Problem.new(items: [Item]) -> Problem<Item> {
  claim every item: Item { result.has_item(item) == items.has(item) }
  claim every a: Item, b: Item { not result.has_conflict(a, b) }
  claim every item: Item, colour: Int { result.allows(item, colour) == items.has(item) }
  claim result.has_no_restrictions()
  claim every item in items { result.cost_of(item) == 1 and not result.is_essential(item) }
  claim every item: Item { result.preference_of(item) is none }

  var problem = Problem<Item> { items: Set(), rules: Rules.new(), stakes: [] }
  for item in items { problem.add_item(item) }
  problem
}

// Adds an item that may have any colour, unless the problem has it already.
pub fn Problem.add_item(edit self, item: Item) {
  claim every other: Item {
    @has_item(other) == (other == item or (old self).has_item(other))
  }

  claim every a: Item, b: Item { @has_conflict(a, b) == (old self).has_conflict(a, b) }
  claim every other: Item, colour: Int {
    @allows(other, colour)
      == if (old self).has_item(other) { (old self).allows(other, colour) } else { other == item }
  }

  claim @has_no_restrictions() == (old self).has_no_restrictions()
  claim every other: Item { @is_essential(other) == (old self).is_essential(other) }
  claim every other: Item {
    other == item or @cost_of(other) == (old self).cost_of(other)
  }

  claim @cost_of(item) == ((old self).cost_of(item) else 1)
  claim every other: Item { @preference_of(other) == (old self).preference_of(other) }

  if @items.add(item) {
    @rules.add_item()
    @stakes.push(Stake {})
  }
}

// Says that two items need different colours. Repeating a pair, in either order, changes nothing.
pub fn Problem.add_conflict(edit self, a: Item, b: Item) fails Refusal<Item> {
  claim succeeds == ((old self).has_item(a) and (old self).has_item(b) and a != b)
  claim if fails { identical(self, old self) }
  claim identical(@items, old @items) and identical(@rules.choices, old @rules.choices)
  claim @stakes == old @stakes and identical(@rules.preferences, old @rules.preferences)
  claim if succeeds {
    every x: Item, y: Item {
      @has_conflict(x, y)
        == ((old self).has_conflict(x, y) or (x == a and y == b) or (x == b and y == a))
    }
  }

  claim never panics

  first = @number_of(a)
  second = @number_of(b)
  if first == second { fail :conflicts_with_itself(a) }
  @rules.add_conflict(first, second)
}

// Says that an item has to have one of these colours. Its earlier restrictions still hold too.
pub fn Problem.restrict(edit self, item: Item, colours: [Int]) fails Refusal<Item> {
  claim succeeds == (old self).has_item(item)
  claim if fails { identical(self, old self) }
  claim identical(@items, old @items) and identical(@rules.conflicts, old @rules.conflicts)
  claim @stakes == old @stakes and identical(@rules.preferences, old @rules.preferences)
  claim every other: Item, colour: Int {
    @allows(other, colour)
      == ((old self).allows(other, colour) and (other != item or colours.has(colour)))
  }

  claim never panics

  @rules.restrict(@number_of(item), colours)
}

// Says that an item has to have this colour. Its earlier restrictions still hold too.
pub fn Problem.fix(edit self, item: Item, colour: Int) fails Refusal<Item> {
  claim succeeds == (old self).has_item(item)
  claim if fails { identical(self, old self) }
  claim identical(@items, old @items) and identical(@rules.conflicts, old @rules.conflicts)
  claim @stakes == old @stakes and identical(@rules.preferences, old @rules.preferences)
  claim every other: Item, choice: Int {
    @allows(other, choice)
      == ((old self).allows(other, choice) and (other != item or choice == colour))
  }

  claim never panics

  @restrict(item, [colour])
}

// Says that an item would like this colour, in place of any that it preferred before. That doesn't
// change what it's allowed. If it's coloured, it has this colour whenever it's allowed it, the
// answer uses it, and no item that it conflicts with has it.
pub fn Problem.prefer(edit self, item: Item, colour: Int) fails Refusal<Item> {
  claim succeeds == (old self).has_item(item)
  claim if succeeds { @preference_of(item) == colour } else { identical(self, old self) }
  claim identical(@items, old @items) and identical(@rules.choices, old @rules.choices)
  claim @stakes == old @stakes and identical(@rules.conflicts, old @rules.conflicts)
  claim every other: Item {
    other == item or @preference_of(other) == (old self).preference_of(other)
  }

  claim never panics

  @rules.prefer(@number_of(item), colour)
}

// Says what it costs to leave an item out of a fit, from 1 to 1,000,000,000. That replaces its
// earlier cost, which is 1 at first.
pub fn Problem.set_cost(edit self, item: Item, cost: Int) fails Refusal<Item> {
  claim succeeds == ((old self).has_item(item) and 1 <= cost <= max_cost)
  claim if succeeds { @cost_of(item) == cost } else { identical(self, old self) }
  claim identical(@items, old @items) and identical(@rules, old @rules)
  claim every other: Item {
    other == item or @cost_of(other) == (old self).cost_of(other)
  }

  claim every other: Item { @is_essential(other) == (old self).is_essential(other) }
  claim never panics

  number = @number_of(item)
  @stakes[number].cost = Cost.of(cost) else fail :cost_out_of_range(item)
}

// Says that a fit may never leave an item out.
pub fn Problem.mark_essential(edit self, item: Item) fails Refusal<Item> {
  claim succeeds == (old self).has_item(item)
  claim if succeeds { @is_essential(item) } else { identical(self, old self) }
  claim identical(@items, old @items) and identical(@rules, old @rules)
  claim every other: Item { @cost_of(other) == (old self).cost_of(other) }
  claim every other: Item {
    other == item or @is_essential(other) == (old self).is_essential(other)
  }

  claim never panics

  number = @number_of(item)
  @stakes[number].is_essential = true
}

// Colours the items by DSATUR, and then searches for a better colouring for at most `budget` steps.
// A step gives one item a colour. With no budget, this is just the quick pass. If the preferences
// are a colouring themselves, that's the answer unless one with fewer colours is found.
pub fn Problem.solve(self, budget: Budget = 0) -> Outcome<Item> {
  claim if result is :coloured(found) {
    @is_solved_by(found.colours)
      and found.colour_count == distinct(found.colours.values()).size
      and @needs_at_least(found.lower_bound)
  }

  claim if result is :coloured(found) { @is_heeded_by(found.colours) }

  // Preferences that make a whole colouring only give way to one with fewer colours.
  claim if result is :coloured(found) {
    @keeps_or_beats_preferences(found.colours)
  } else {
    every wished: Map<Item, Int> { not @prefers_colouring(wished) }
  }

  // No colouring has fewer colours than one that's marked minimal.
  claim if result is :coloured(found) and found.is_minimal { @needs_at_least(found.colour_count) }
  claim if result is :coloured(found) and found.colour_count == found.lower_bound {
    found.is_minimal
  }

  claim if result is :impossible { @is_impossible() }
  claim if @has_no_restrictions() { result is :coloured(_) }
  claim never panics except [too_many_conflicts]
  claim before too_many_conflicts { exceed_max_degree(@rules.neighbours()) }

  claim terminates

  proof if @rules.are_impossible() { impossible_by_item(self) }
  proof if every colours: List<Int> { not @rules.prefer_colouring(colours) } {
    a_preferred_colouring_by_number(self)
  }

  search = Search.within(@rules, budget) else return :impossible
  proof if search.is_finished() { a_finished_search_is_right(search) }
  best = search.best else return if search.is_finished() { :impossible } else { :not_found }
  if not @rules.accept(best.colours) { panic("the search broke one of the problem's rules") }
  proof bound_holds_by_item(self, search.lower_bound)
  proof if search.is_finished() { bound_holds_by_item(self, best.colour_count) }
  colours = @by_item(best.colours)
  proof solved_by_item(self, colours, best.colours)
  proof preferences_are_kept_by_item(self, colours, best.colours)
  proof wishes_are_heeded_by_item(self, colours, best.colours.map(colour => some(colour)))
  :coloured(Colouring {
    colours,
    colour_count: best.colour_count,
    lower_bound: search.lower_bound,
    is_minimal: search.is_finished(),
  })
}

// Colours the items with at most `limit` different colours, leaving out the cheapest that it can.
// It makes a quick pass, and then searches for a cheaper fit for at most twice `budget` steps. A
// step gives one item a colour, leaves one out, or turns back from a dead end.
pub fn Problem.fit(self, budget: Budget = 0, limit: Limit? = none) -> FitOutcome<Item> {
  claim if result is :fitted(found) {
    @is_fitted_by(found.colours, limit)
      and found.is_a_true_account_of(self)
      and @has_no_room_beside(found.colours, limit)
  }

  // Whatever is preferred, only a restriction can bring in a colour that's past the limit.
  claim if result is :fitted(found) and limit is some(most) and @names_only_colours_below(most) {
    every _, colour in found.colours { 0 <= colour < most }
  }

  // Preferences that make a whole colouring within the limit lose nothing, and are all granted if
  // they're within its range too.
  claim every wished: Map<Item, Int> {
    if @prefers_colouring(wished) and @is_fitted_by(wished, limit) {
      result is :fitted(found)
        and found.left_out.is_empty()
        and (@prefers(found.colours)
          or (limit is some(most) and any _, colour in wished { colour < 0 or colour >= most }))
    }
  }

  claim if result is :fitted(found) { @is_heeded_by(found.colours) }
  claim if result is :fitted(found) and found.is_cheapest { @costs_at_least(found.cost, limit) }
  claim if result is :fitted(found) and found.left_out.is_empty() { found.is_cheapest }
  claim if result is :fitted(found) { found.cost >= found.left_out.size }
  claim if result is :impossible { @has_no_fit(limit) }
  claim result is :fitted(_) or any item in @items { @is_essential(item) }
  claim never panics except [too_many_conflicts]
  claim before too_many_conflicts { exceed_max_degree(@rules.neighbours()) }

  claim terminates

  terms = Terms(@rules, @stakes, limit)
  findings = fitting.within(terms, budget)
  outcome = @outcome_of(findings)
  proof a_preferred_colouring_by_number(self)
  proof if findings.bound.is_impossible { no_fit_by_item(self, limit, terms) }
  proof if outcome is :fitted(found) and findings.best is some(best) {
    a_candidate_is_right_by_item(self, limit, terms, best, found.colours)
    each_loss_costs_something(self, found.colours)
    wishes_are_heeded_by_item(self, found.colours, best.colours)
  }

  outcome
}

fn Problem.outcome_of(self, findings: Findings) -> FitOutcome<Item> {
  require if findings.best is some(best) { best.colours.size == @items.size }

  claim match result {
    :fitted(found) => findings.best is some(best)
      and @numbers(found.colours, best.colours)
      and found.cost == best.cost
      and found.is_cheapest == findings.is_cheapest()
      and found.colour_count == distinct(found.colours.values()).size
      and @is_split_into(found.colours, found.left_out)
    :not_found => findings.best is none and not findings.bound.is_impossible
    :impossible => findings.best is none and findings.bound.is_impossible
  }

  claim never panics

  best = findings.best
    else return if findings.bound.is_impossible { :impossible } else { :not_found }
  (colours, left_out) = @split(best.colours)
  :fitted(Fit {
    colour_count: count_colours(colours.values()),
    colours,
    left_out,
    cost: best.cost,
    is_cheapest: findings.is_cheapest(),
  })
}

// Whether these are colours for just the problem's items, which keep all of its rules.
pub spec fn Problem.is_solved_by(self, colours: Map<Item, Int>) -> Bool {
  (every item: Item { colours.has(item) == @has_item(item) })
    and (every item, colour in colours { @allows(item, colour) })
    and every a: Item, b: Item {
      if @has_conflict(a, b) { colours.get(a) != colours.get(b) }
    }
}

// Whether each coloured item has its preferred colour, if it's allowed that colour, some item has
// it, and no item that it conflicts with does.
pub spec fn Problem.is_heeded_by(self, colours: Map<Item, Int>) -> Bool {
  every item, colour in colours {
    if @preference_of(item) is some(wish) and @allows(item, wish) and colours.values().has(wish) {
      colour == wish
        or any other, theirs in colours { theirs == wish and @has_conflict(item, other) }
    }
  }
}

// Whether every item has a preference, and has that colour here.
pub spec fn Problem.prefers(self, colours: Map<Item, Int>) -> Bool {
  every item in @items {
    colours.has(item) and colours.get(item) == @preference_of(item)
  }
}

// Whether these are the items' preferred colours, and they solve the problem.
pub spec fn Problem.prefers_colouring(self, colours: Map<Item, Int>) -> Bool {
  @prefers(colours) and @is_solved_by(colours)
}

// Whether these are the preferred colours or are fewer than those, if those solve the problem.
pub spec fn Problem.keeps_or_beats_preferences(self, colours: Map<Item, Int>) -> Bool {
  opaque

  count = distinct(colours.values()).size
  every wished: Map<Item, Int> {
    if @prefers_colouring(wished) {
      count <= distinct(wished.values()).size
        and (count < distinct(wished.values()).size or @prefers(colours))
    }
  }
}

// Whether no colouring that solves the problem has fewer different colours than this.
pub spec fn Problem.needs_at_least(self, count: Int) -> Bool {
  every colours: Map<Item, Int> {
    if @is_solved_by(colours) { distinct(colours.values()).size >= count }
  }
}

// Whether no colouring solves the problem.
pub spec fn Problem.is_impossible(self) -> Bool {
  every colours: Map<Item, Int> { not @is_solved_by(colours) }
}

// Whether these are colours for some of the problem's items, including all the essential ones,
// which keep its rules and the limit.
pub spec fn Problem.is_fitted_by(self, colours: Map<Item, Int>, limit: Limit?) -> Bool {
  (every item, colour in colours { @allows(item, colour) })
    and (every item: Item { colours.has(item) or not @is_essential(item) })
    and (every a: Item, b: Item {
      if @has_conflict(a, b) and colours.has(a) { colours.get(a) != colours.get(b) }
    })
    and if limit is some(most) { distinct(colours.values()).size <= most }
}

// Whether no other item could be given a colour while these keep theirs.
pub spec fn Problem.has_no_room_beside(self, colours: Map<Item, Int>, limit: Limit?) -> Bool {
  every more: Map<Item, Int> {
    if @is_fitted_by(more, limit) and every item, colour in colours { more.get(item) == colour } {
      every item, _ in more { colours.has(item) }
    }
  }
}

// The total cost of the items that have no colour here.
pub spec fn Problem.cost_left_out(self, colours: Map<Item, Int>) -> Int {
  @items.keys().sum(item => if colours.has(item) { 0 } else { @cost_of(item) else 0 })
}

// Whether no fit costs less than this.
pub spec fn Problem.costs_at_least(self, cost: Int, limit: Limit?) -> Bool {
  every colours: Map<Item, Int> {
    if @is_fitted_by(colours, limit) { @cost_left_out(colours) >= cost }
  }
}

pub spec fn Problem.has_no_fit(self, limit: Limit?) -> Bool {
  every colours: Map<Item, Int> { not @is_fitted_by(colours, limit) }
}

// Whether each item is either coloured or left out, and the count and the cost are true.
pub spec fn Fit.is_a_true_account_of(self, problem: Problem<Item>) -> Bool {
  problem.is_split_into(@colours, @left_out)
    and @colour_count == distinct(@colours.values()).size
    and @cost == problem.cost_left_out(@colours)
}

// Whether each item is in just one of these, and both are in the order that items were added.
pub spec fn Problem.is_split_into(self, colours: Map<Item, Int>, left_out: [Item]) -> Bool {
  colours.keys() == @items.keys().filter(item => colours.has(item))
    and left_out == @items.keys().filter(item => not colours.has(item))
}

// Whether every item may have any colour, as it may until it's fixed or restricted.
pub spec fn Problem.has_no_restrictions(self) -> Bool { @rules.restrict_nothing() }

// Whether each item that's restricted is allowed only colours from 0 to one below the limit.
pub spec fn Problem.names_only_colours_below(self, limit: Int) -> Bool {
  @rules.name_only_colours_in_range(limit)
}

pub fn Problem.has_item(self, item: Item) -> Bool { @items.has(item) }

pub fn Problem.has_conflict(self, a: Item, b: Item) -> Bool {
  first = @items.position(a) else return false
  second = @items.position(b) else return false
  @rules.has_conflict(first, second)
}

// Whether an item's own restrictions let it have a colour. It's false for an unknown item.
pub fn Problem.allows(self, item: Item, colour: Int) -> Bool {
  @items.position(item) is some(number) and @rules.allows(number, colour)
}

// The colour that an item prefers, or none if it has no preference or is unknown.
pub fn Problem.preference_of(self, item: Item) -> Int? {
  @rules.preferences.get(try @items.position(item))
}

// What it costs to leave an item out of a fit, or none for an unknown item.
pub fn Problem.cost_of(self, item: Item) -> Int? { @stakes[try @items.position(item)].cost }

// Whether a fit may never leave an item out. It's false for an unknown item.
pub fn Problem.is_essential(self, item: Item) -> Bool {
  @items.position(item) is some(number) and @stakes[number].is_essential
}

fn Problem.number_of(self, item: Item) -> Size fails Refusal<Item> {
  @items.position(item) else fail :unknown_item(item)
}

fn Problem.by_item(self, numbered: [Int]) -> Map<Item, Int> {
  require numbered.size == @items.size

  claim result.keys() == @items.keys() and result.values() == numbered

  var colours = Map<Item, Int>()
  for number, colour in numbered {
    invariant colours.keys() == @items.keys()[..number] and colours.values() == numbered[..number]

    colours[@items.key_at(number)] = colour
  }

  colours
}

// Returns the colours of the items that have one, and the other items.
fn Problem.split(self, numbered: [Int?]) -> (Map<Item, Int>, List<Item>) {
  require numbered.size == @items.size

  claim @numbers(result.0, numbered) and @is_split_into(result.0, result.1)

  var colours = Map<Item, Int>(), left_out = List<Item>()
  for number, given in numbered {
    invariant every other: Item {
      colours.get(other)
        == if @items.position(other) is some(at) and at < number { numbered[at] } else { none }
    }

    invariant colours.keys()
      == @items.keys()[..number].filter(other => @is_kept_by(numbered, other))
    invariant left_out == @items.keys()[..number].filter(other => not @is_kept_by(numbered, other))

    item = @items.key_at(number)
    if given is some(colour) { colours[item] = colour } else { left_out.push(item) }
  }

  (colours, left_out)
}

// Whether an outcome keeps all that an earlier one had found or shown.
pub spec fn Outcome.is_no_worse_than(self, earlier: Outcome<Item>) -> Bool {
  match earlier {
    :not_found => true
    :impossible => self is :impossible
    :coloured(before) => self is :coloured(found)
      and found.colour_count <= before.colour_count
      and found.lower_bound >= before.lower_bound
      and (found.is_minimal or not before.is_minimal)
  }
}

pub proof fn a_bigger_budget_is_no_worse<Item: Key + Copy + Owned>(
  problem: Problem<Item>,
  smaller: Budget,
  bigger: Budget,
) {
  require smaller <= bigger

  claim if problem.solve(smaller) returns earlier and problem.solve(bigger) returns later {
    later.is_no_worse_than(earlier)
  }

  more_steps_solve_no_worse(problem.rules, smaller, bigger)
}

// Whether an outcome keeps all that an earlier one had found or shown.
pub spec fn FitOutcome.is_no_worse_than(self, earlier: FitOutcome<Item>) -> Bool {
  match earlier {
    :not_found => true
    :impossible => self is :impossible
    :fitted(before) => self is :fitted(found)
      and found.cost <= before.cost
      and (found.is_cheapest or not before.is_cheapest)
  }
}

pub proof fn a_bigger_budget_fits_no_worse<Item: Key + Copy + Owned>(
  problem: Problem<Item>,
  limit: Limit?,
  smaller: Budget,
  bigger: Budget,
) {
  require smaller <= bigger

  claim if problem.fit(smaller, limit) returns earlier
      and problem.fit(bigger, limit) returns later {
    later.is_no_worse_than(earlier)
  }

  fitting.more_steps_fit_no_worse(Terms(problem.rules, problem.stakes, limit), smaller, bigger)
}

pub proof fn what_solving_colours_is_all_kept<Item: Key + Copy + Owned>(
  problem: Problem<Item>,
  limit: Limit?,
  budget: Budget,
) {
  claim if problem.solve(budget) returns :coloured(solved)
      and problem.fit(budget, limit) returns outcome {
    (limit is some(most) and solved.colour_count > most)
      or (outcome is :fitted(found) and found.left_out.is_empty())
  }
}

proof fn bound_holds_by_item<Item: Key + Copy + Owned>(problem: Problem<Item>, count: Int) {
  require problem.rules.needs_at_least(count)

  claim problem.needs_at_least(count)

  prove every colours: Map<Item, Int> {
    if problem.is_solved_by(colours) { distinct(colours.values()).size >= count }
  } by {
    numbered = problem.items.keys().map(item => colours[item])
    prove problem.rules.are_met_by(numbered)
    pigeonhole(distinct(numbered), colour => colour, distinct(colours.values()))
  }
}

proof fn impossible_by_item<Item: Key + Copy + Owned>(problem: Problem<Item>) {
  require problem.rules.are_impossible()

  claim problem.is_impossible()

  prove every colours: Map<Item, Int> { not problem.is_solved_by(colours) } by {
    prove problem.rules.are_met_by(problem.items.keys().map(item => colours[item]))
  }
}

proof fn solved_by_item<Item: Key + Copy + Owned>(
  problem: Problem<Item>,
  colours: Map<Item, Int>,
  numbered: [Int],
) {
  require colours.keys() == problem.items.keys(), colours.values() == numbered
  require problem.rules.are_met_by(numbered)

  claim problem.is_solved_by(colours)
}

proof fn preferences_are_kept_by_item<Item: Key + Copy + Owned>(
  problem: Problem<Item>,
  colours: Map<Item, Int>,
  numbered: [Int],
) {
  require colours.keys() == problem.items.keys(), colours.values() == numbered
  require keeps_or_beats_preferences(problem.rules, numbered)

  claim problem.keeps_or_beats_preferences(colours)

  a_preferred_colouring_by_number(problem)
}

proof fn a_preferred_colouring_by_number<Item: Key + Copy + Owned>(problem: Problem<Item>) {
  spec numbered = problem.items.keys().map(item => problem.preference_of(item) else 0)

  claim every wished: Map<Item, Int> {
    if problem.prefers_colouring(wished) {
      problem.rules.prefer_colouring(numbered)
        and distinct(numbered).size == distinct(wished.values()).size
        and every colour in numbered { wished.values().has(colour) }
    }
  } by {
    if problem.prefers_colouring(wished) {
      prove every number, item in problem.items.keys() { wished.get(item) == numbered[number] }
      prove problem.numbers(wished, numbered.map(colour => some(colour)))
      prove problem.rules.are_met_by(numbered)
      prove every colour in numbered { wished.values().has(colour) }
      prove every _, colour in wished { numbered.has(colour) }
      pigeonhole(distinct(numbered), colour => colour, distinct(wished.values()))
      pigeonhole(distinct(wished.values()), colour => colour, distinct(numbered))
    }
  }
}

proof fn wishes_are_heeded_by_item<Item: Key + Copy + Owned>(
  problem: Problem<Item>,
  colours: Map<Item, Int>,
  numbered: [Int?],
) {
  require problem.numbers(colours, numbered), denies_no_wish(problem.rules, numbered)

  claim problem.is_heeded_by(colours)

  prove every item, _ in colours {
    if problem.items.position(item) is some(number)
        and problem.preference_of(item) is some(wish)
        and colours.values().has(wish) {
      numbered.has(wish) and not can_take(problem.rules, numbered, number, wish)
    }
  }
}
