// Carries what's proved of fits from the items' numbers over to the items themselves.

part of colouring

spec fn Problem.has_terms(self, limit: Limit?, terms: Terms) -> Bool {
  identical(terms.rules, @rules)
    and terms.stakes == @stakes
    and terms.limit == (limit else no_limit)
}

// Whether these are the same colours, by item and by number.
spec fn Problem.numbers(self, colours: Map<Item, Int>, numbered: [Int?]) -> Bool {
  numbered.size == @items.size
    and (every item, _ in colours { @items.has(item) })
    and every number, item in @items.keys() { colours.get(item) == numbered[number] }
}

spec fn Problem.by_number(self, colours: Map<Item, Int>) -> [Int?] {
  @items.keys().map(item => if colours.has(item) { some(colours[item]) } else { none })
}

spec fn Problem.is_kept_by(self, numbered: [Int?], item: Item) -> Bool {
  @items.position(item) is some(number) and has_colour(numbered, number)
}

proof fn numbering_changes_nothing<Item: Key + Copy + Owned>(
  problem: Problem<Item>,
  limit: Limit?,
  terms: Terms,
  colours: Map<Item, Int>,
  numbered: [Int?],
) {
  require problem.has_terms(limit, terms), problem.numbers(colours, numbered)

  claim if problem.is_fitted_by(colours, limit) {
    terms.is_fit(numbered) and terms.permit(numbered)
  }

  claim if terms.is_fit(numbered) { problem.is_fitted_by(colours, limit) }
  claim problem.cost_left_out(colours) == terms.cost_of(numbered)

  pigeonhole(in_use(numbered), colour => colour, distinct(colours.values()))
  pigeonhole(distinct(colours.values()), colour => colour, in_use(numbered))
}

proof fn no_fit_by_item<Item: Key + Copy + Owned>(
  problem: Problem<Item>,
  limit: Limit?,
  terms: Terms,
) {
  require problem.has_terms(limit, terms), terms.are_impossible()

  claim problem.has_no_fit(limit)

  prove every colours: Map<Item, Int> { not problem.is_fitted_by(colours, limit) } by {
    numbering_changes_nothing(problem, limit, terms, colours, problem.by_number(colours))
  }
}

proof fn a_candidate_is_right_by_item<Item: Key + Copy + Owned>(
  problem: Problem<Item>,
  limit: Limit?,
  terms: Terms,
  best: Candidate,
  colours: Map<Item, Int>,
) {
  require problem.has_terms(limit, terms),
    best.is_right_for(terms),
    problem.numbers(colours, best.colours)

  claim problem.is_fitted_by(colours, limit) and problem.cost_left_out(colours) == best.cost
  claim problem.has_no_room_beside(colours, limit)
  claim every _, colour in colours { terms.is_in_range(colour) }
  claim if terms.cost_at_least(best.cost) { problem.costs_at_least(best.cost, limit) }

  numbering_changes_nothing(problem, limit, terms, colours, best.colours)
  prove every other: Map<Item, Int> {
    if problem.is_fitted_by(other, limit) and terms.cost_at_least(best.cost) {
      problem.cost_left_out(other) >= best.cost
    }
  } by {
    numbering_changes_nothing(problem, limit, terms, other, problem.by_number(other))
  }

  prove every more: Map<Item, Int> {
    if problem.is_fitted_by(more, limit)
        and every item, colour in colours { more.get(item) == colour } {
      every item, _ in more { colours.has(item) }
    }
  } by {
    numbering_changes_nothing(problem, limit, terms, more, problem.by_number(more))
    prove extends(problem.by_number(more), best.colours)
  }
}

proof fn a_preferred_fit_by_item<Item: Key + Copy + Owned>(
  problem: Problem<Item>,
  limit: Limit?,
  terms: Terms,
  best: Candidate,
  colours: Map<Item, Int>,
) {
  require problem.has_terms(limit, terms), limit is not none or not terms.has_range
  require fitting.keeps_a_preferred_colouring(terms, best), problem.numbers(colours, best.colours)

  claim every wished: Map<Item, Int> {
    if problem.prefers_colouring(wished) and problem.is_fitted_by(wished, limit) {
      problem.prefers(colours)
        or (limit is some(most) and any _, colour in wished { colour < 0 or colour >= most })
    }
  }

  a_preferred_colouring_by_number(problem)
  numbered = problem.items.keys().map(item => problem.preference_of(item) else 0)
  prove every wished: Map<Item, Int> {
    if problem.prefers_colouring(wished) and problem.is_fitted_by(wished, limit) {
      best.has_colours_if_in_range(terms, numbered)
    }
  }
}

proof fn each_loss_costs_something<Item: Key + Copy + Owned>(
  problem: Problem<Item>,
  colours: Map<Item, Int>,
) {
  claim problem.cost_left_out(colours) >= problem.items.keys().count(item => not colours.has(item))
}
