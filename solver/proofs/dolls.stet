// Why the search of a doll misses no cheaper fit. This is all proof, and none of it runs.

part of dolls

// Its items are those that aren't essential.
spec data Doll { terms: Terms, items: List<Size>, ceiling: Int }

spec fn Dolls.doll(self) -> Doll {
  require @floors.size <= @order.size

  Doll { terms: @kept.draft.terms, items: @order[..@floors.size], ceiling: @ceiling }
}

spec fn Doll.is_beaten_by(self, colours: [Int?]) -> Bool {
  @terms.is_fit(colours) and @terms.loss_among(colours, @items) < @ceiling
}

spec fn follows(colours: [Int?], decisions: [Decision]) -> Bool {
  every decision in decisions { has_colour(colours, decision.item) == decision.is_kept }
}

// Whether no fit that beats the ceiling follows these decisions.
spec fn is_dead_end(doll: Doll, decisions: [Decision]) -> Bool {
  opaque

  every colours: List<Int?> {
    not (doll.is_beaten_by(colours) and follows(colours, decisions))
  }
}

// Whether every fit that beats the ceiling and follows these decisions makes this choice too.
spec fn is_forced(doll: Doll, decisions: [Decision], item: Size, is_kept: Bool) -> Bool {
  opaque

  every colours: List<Int?> {
    if doll.is_beaten_by(colours) and follows(colours, decisions) {
      has_colour(colours, item) == is_kept
    }
  }
}

// Whether the decisions take the doll's items from the last, add up their costs, and are final only
// where they're forced. The first is always final.
spec fn is_trail(doll: Doll, decisions: [Decision]) -> Bool {
  last = decisions.last() else return true
  earlier = decisions[..decisions.size - 1]
  is_trail(doll, earlier) and may_come_next(doll, earlier, last)
}

spec fn may_come_next(doll: Doll, earlier: [Decision], last: Decision) -> Bool {
  doll.items.get(doll.items.size - 1 - earlier.size) == last.item
    and doll.terms.stakes.get(last.item) is some(stake)
    and last.spent == spent_by(earlier) + (if last.is_kept { 0 } else { stake.cost })
    and if last.is_final {
      is_forced(doll, earlier, last.item, last.is_kept)
    } else {
      earlier.size > 0
    }
}

spec fn spent_by(decisions: [Decision]) -> Int { decisions.last()?.spent else 0 }

spec fn kept_by(decisions: [Decision]) -> [Size] {
  claim every item in result {
    any decision in decisions { decision.is_kept and decision.item == item }
  }

  last = decisions.last() else return []
  earlier = kept_by(decisions[..decisions.size - 1])
  if last.is_kept { earlier + [last.item] } else { earlier }
}

// Whether the first items are essential, and the others aren't and are all different.
spec fn are_apart(terms: Terms, essentials: [Size], others: [Size]) -> Bool {
  (every item in essentials { item < terms.stakes.size and terms.stakes[item].is_essential })
    and (every item in others {
      item < terms.stakes.size and not terms.stakes[item].is_essential
    })
    and others.all_distinct(item => item)
    and others.size <= terms.stakes.size
}

spec fn are_floors(terms: Terms, order: [Size], floors: [Int]) -> Bool {
  require floors.size <= order.size + 1

  every size, floor in floors {
    0 <= floor <= size * max_cost and terms.lose_at_least(order[..size], floor)
  }
}

proof fn a_trail_goes_in_order(doll: Doll, decisions: [Decision]) {
  require is_trail(doll, decisions)

  claim every depth, decision in decisions {
    doll.items.get(doll.items.size - 1 - depth) == decision.item
  }

  claim 0 <= spent_by(decisions) <= decisions.size * max_cost

  if decisions.size > 0 { a_trail_goes_in_order(doll, decisions[..decisions.size - 1]) }
}

proof fn a_lower_ceiling_keeps_the_trail(doll: Doll, decisions: [Decision], ceiling: Int) {
  require is_trail(doll, decisions), ceiling <= doll.ceiling

  claim is_trail(Doll { ..doll, ceiling }, decisions)

  if decisions.size > 0 {
    a_lower_ceiling_keeps_the_trail(doll, decisions[..decisions.size - 1], ceiling)
  }
}

proof fn a_follower_has_spent_as_much(doll: Doll, decisions: [Decision], colours: [Int?]) {
  require is_trail(doll, decisions), follows(colours, decisions), decisions.size <= doll.items.size

  claim doll.terms.loss_among(colours, doll.items)
    == spent_by(decisions)
      + doll.terms.loss_among(colours, doll.items[..doll.items.size - decisions.size])

  if decisions.size > 0 {
    a_follower_has_spent_as_much(doll, decisions[..decisions.size - 1], colours)
  }
}

proof fn a_dead_end_forces_the_other_choice(doll: Doll, earlier: [Decision], last: Decision) {
  require is_trail(doll, earlier + [last]), is_dead_end(doll, earlier + [last])

  claim doll.items.get(doll.items.size - 1 - earlier.size) == last.item
  claim is_forced(doll, earlier, last.item, not last.is_kept)
  claim if last.is_final { is_dead_end(doll, earlier) } else { earlier.size > 0 }
}

proof fn too_dear_is_a_dead_end(dolls: Dolls) {
  require dolls.decisions.size > 0

  spec least = max(dolls.floor(), dolls.spent() + dolls.floors[dolls.undecided()])

  claim if least >= dolls.ceiling { is_dead_end(dolls.doll(), dolls.decisions) }

  doll = dolls.doll()
  prove every colours: List<Int?> {
    if doll.terms.is_fit(colours) and follows(colours, dolls.decisions) {
      doll.terms.loss_among(colours, doll.items) >= least
    }
  } by {
    a_follower_has_spent_as_much(doll, dolls.decisions, colours)
  }
}

proof fn a_failed_trial_is_a_dead_end(dolls: Dolls) {
  require dolls.decisions.size > 0

  claim if dolls.kept.trial is :failed { is_dead_end(dolls.doll(), dolls.decisions) }

  prove every colours: List<Int?> {
    if dolls.terms().is_fit(colours) and follows(colours, dolls.decisions) {
      every item in dolls.kept.items { has_colour(colours, item) }
    }
  }
}
