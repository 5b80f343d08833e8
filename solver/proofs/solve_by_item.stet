// Carries what's proved of colourings and preferences from the items' numbers over to the items
// themselves.

part of colouring

proof fn bound_holds_by_item<Item: Key + Copy + Owned>(problem: Problem<Item>, count: Int) {
  require problem.rules.needs_at_least(count)

  claim problem.needs_at_least(count)

  prove every colours: Map<Item, Int> {
    if problem.is_solved_by(colours) { distinct(colours.values()).size >= count }
  } by {
    numbered = problem.items.keys().map(item => colours[item])
    prove problem.rules.are_met_by(numbered)
    pigeonhole(distinct(numbered), colour => colour, distinct(colours.values()))
  }
}

proof fn impossible_by_item<Item: Key + Copy + Owned>(problem: Problem<Item>) {
  require problem.rules.are_impossible()

  claim problem.is_impossible()

  prove every colours: Map<Item, Int> { not problem.is_solved_by(colours) } by {
    prove problem.rules.are_met_by(problem.items.keys().map(item => colours[item]))
  }
}

proof fn solved_by_item<Item: Key + Copy + Owned>(
  problem: Problem<Item>,
  colours: Map<Item, Int>,
  numbered: [Int],
) {
  require colours.keys() == problem.items.keys(), colours.values() == numbered
  require problem.rules.are_met_by(numbered)

  claim problem.is_solved_by(colours)
}

proof fn preferences_are_kept_by_item<Item: Key + Copy + Owned>(
  problem: Problem<Item>,
  colours: Map<Item, Int>,
  numbered: [Int],
) {
  require colours.keys() == problem.items.keys(), colours.values() == numbered
  require keeps_or_beats_preferences(problem.rules, numbered)

  claim problem.keeps_or_beats_preferences(colours)

  a_preferred_colouring_by_number(problem)
}

proof fn a_preferred_colouring_by_number<Item: Key + Copy + Owned>(problem: Problem<Item>) {
  spec numbered = problem.items.keys().map(item => problem.preference_of(item) else 0)

  claim every wished: Map<Item, Int> {
    if problem.prefers_colouring(wished) {
      problem.rules.prefer_colouring(numbered)
        and distinct(numbered).size == distinct(wished.values()).size
        and every colour in numbered { wished.values().has(colour) }
    }
  } by {
    if problem.prefers_colouring(wished) {
      prove every number, item in problem.items.keys() { wished.get(item) == numbered[number] }
      prove problem.numbers(wished, numbered.map(colour => some(colour)))
      prove problem.rules.are_met_by(numbered)
      prove every colour in numbered { wished.values().has(colour) }
      prove every _, colour in wished { numbered.has(colour) }
      pigeonhole(distinct(numbered), colour => colour, distinct(wished.values()))
      pigeonhole(distinct(wished.values()), colour => colour, distinct(numbered))
    }
  }
}

proof fn wishes_are_heeded_by_item<Item: Key + Copy + Owned>(
  problem: Problem<Item>,
  colours: Map<Item, Int>,
  numbered: [Int?],
) {
  require problem.numbers(colours, numbered), denies_no_wish(problem.rules, numbered)

  claim problem.is_heeded_by(colours)

  prove every item, _ in colours {
    if problem.items.position(item) is some(number)
        and problem.preference_of(item) is some(wish)
        and colours.values().has(wish) {
      numbered.has(wish) and not can_take(problem.rules, numbered, number, wish)
    }
  }
}
