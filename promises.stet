// Defines the words in colouring.stet's claims, and proves what holds between two of its calls.
// None of it runs.

part of colouring

// Whether these are colours for just the problem's items, which keep all of its rules.
pub spec fn Problem.is_solved_by(self, colours: Map<Item, Int>) -> Bool {
  (every item: Item { colours.has(item) == @has_item(item) })
    and (every item, colour in colours { @allows(item, colour) })
    and every a: Item, b: Item {
      if @has_conflict(a, b) { colours.get(a) != colours.get(b) }
    }
}

// Whether each coloured item has its preferred colour, if it's allowed that colour, some item has
// it, and no item that it conflicts with does.
pub spec fn Problem.is_heeded_by(self, colours: Map<Item, Int>) -> Bool {
  every item, colour in colours {
    if @preference_of(item) is some(wish) and @allows(item, wish) and colours.values().has(wish) {
      colour == wish
        or any other, theirs in colours { theirs == wish and @has_conflict(item, other) }
    }
  }
}

// Whether every item has a preference, and has that colour here.
pub spec fn Problem.prefers(self, colours: Map<Item, Int>) -> Bool {
  every item in @items {
    colours.has(item) and colours.get(item) == @preference_of(item)
  }
}

// Whether these are the items' preferred colours, and they solve the problem.
pub spec fn Problem.prefers_colouring(self, colours: Map<Item, Int>) -> Bool {
  @prefers(colours) and @is_solved_by(colours)
}

// Whether these are the preferred colours or are fewer than those, if those solve the problem.
pub spec fn Problem.keeps_or_beats_preferences(self, colours: Map<Item, Int>) -> Bool {
  opaque

  count = distinct(colours.values()).size
  every wished: Map<Item, Int> {
    if @prefers_colouring(wished) {
      count <= distinct(wished.values()).size
        and (count < distinct(wished.values()).size or @prefers(colours))
    }
  }
}

// Whether no colouring that solves the problem has fewer different colours than this.
pub spec fn Problem.needs_at_least(self, count: Int) -> Bool {
  every colours: Map<Item, Int> {
    if @is_solved_by(colours) { distinct(colours.values()).size >= count }
  }
}

// Whether no colouring solves the problem.
pub spec fn Problem.is_impossible(self) -> Bool {
  every colours: Map<Item, Int> { not @is_solved_by(colours) }
}

// Whether these are colours for some of the problem's items, including all the essential ones,
// which keep its rules and the limit.
pub spec fn Problem.is_fitted_by(self, colours: Map<Item, Int>, limit: Limit?) -> Bool {
  (every item, colour in colours { @allows(item, colour) })
    and (every item: Item { colours.has(item) or not @is_essential(item) })
    and (every a: Item, b: Item {
      if @has_conflict(a, b) and colours.has(a) { colours.get(a) != colours.get(b) }
    })
    and if limit is some(most) { distinct(colours.values()).size <= most }
}

// Whether no other item could be given a colour while these keep theirs.
pub spec fn Problem.has_no_room_beside(self, colours: Map<Item, Int>, limit: Limit?) -> Bool {
  every more: Map<Item, Int> {
    if @is_fitted_by(more, limit) and every item, colour in colours { more.get(item) == colour } {
      every item, _ in more { colours.has(item) }
    }
  }
}

// The total cost of the items that have no colour here.
pub spec fn Problem.cost_left_out(self, colours: Map<Item, Int>) -> Int {
  @items.keys().sum(item => if colours.has(item) { 0 } else { @cost_of(item) else 0 })
}

// Whether no fit costs less than this.
pub spec fn Problem.costs_at_least(self, cost: Int, limit: Limit?) -> Bool {
  every colours: Map<Item, Int> {
    if @is_fitted_by(colours, limit) { @cost_left_out(colours) >= cost }
  }
}

pub spec fn Problem.has_no_fit(self, limit: Limit?) -> Bool {
  every colours: Map<Item, Int> { not @is_fitted_by(colours, limit) }
}

// Whether each item is either coloured or left out, and the count and the cost are true.
pub spec fn Fit.is_a_true_account_of(self, problem: Problem<Item>) -> Bool {
  problem.is_split_into(@colours, @left_out)
    and @colour_count == distinct(@colours.values()).size
    and @cost == problem.cost_left_out(@colours)
}

// Whether each item is in just one of these, and both are in the order that items were added.
pub spec fn Problem.is_split_into(self, colours: Map<Item, Int>, left_out: [Item]) -> Bool {
  colours.keys() == @items.keys().filter(item => colours.has(item))
    and left_out == @items.keys().filter(item => not colours.has(item))
}

// Whether every item may have any colour, as it may until it's fixed or restricted.
pub spec fn Problem.has_no_restrictions(self) -> Bool { @rules.restrict_nothing() }

// Whether each item that's restricted is allowed only colours from 0 to one below the limit.
pub spec fn Problem.names_only_colours_below(self, limit: Int) -> Bool {
  @rules.name_only_colours_in_range(limit)
}

// Whether an outcome keeps all that an earlier one had found or shown.
pub spec fn Outcome.is_no_worse_than(self, earlier: Outcome<Item>) -> Bool {
  match earlier {
    :not_found => true
    :impossible => self is :impossible
    :coloured(before) => self is :coloured(found)
      and found.colour_count <= before.colour_count
      and found.lower_bound >= before.lower_bound
      and (found.is_minimal or not before.is_minimal)
  }
}

pub proof fn a_bigger_budget_is_no_worse<Item: Key + Copy + Owned>(
  problem: Problem<Item>,
  smaller: Budget,
  bigger: Budget,
) {
  require smaller <= bigger

  claim if problem.solve(smaller) returns earlier and problem.solve(bigger) returns later {
    later.is_no_worse_than(earlier)
  }

  more_steps_solve_no_worse(problem.rules, smaller, bigger)
}

// Whether an outcome keeps all that an earlier one had found or shown.
pub spec fn FitOutcome.is_no_worse_than(self, earlier: FitOutcome<Item>) -> Bool {
  match earlier {
    :not_found => true
    :impossible => self is :impossible
    :fitted(before) => self is :fitted(found)
      and found.cost <= before.cost
      and (found.is_cheapest or not before.is_cheapest)
  }
}

pub proof fn a_bigger_budget_fits_no_worse<Item: Key + Copy + Owned>(
  problem: Problem<Item>,
  limit: Limit?,
  smaller: Budget,
  bigger: Budget,
) {
  require smaller <= bigger

  claim if problem.fit(smaller, limit) returns earlier
      and problem.fit(bigger, limit) returns later {
    later.is_no_worse_than(earlier)
  }

  fitting.more_steps_fit_no_worse(Terms(problem.rules, problem.stakes, limit), smaller, bigger)
}

pub proof fn what_solving_colours_is_all_kept<Item: Key + Copy + Owned>(
  problem: Problem<Item>,
  limit: Limit?,
  budget: Budget,
) {
  claim if problem.solve(budget) returns :coloured(solved)
      and problem.fit(budget, limit) returns outcome {
    (limit is some(most) and solved.colour_count > most)
      or (outcome is :fitted(found) and found.left_out.is_empty())
  }
}
