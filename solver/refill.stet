// Grants the wishes in a fit, and fills the room that this makes.
//
// A wish can free a colour, so that a left-out item may open another within the limit. Other items
// may want that one, and free more by taking it. One pass is still enough, since a colour only
// falls out of use for good when no item wants it.

import ./greedy { Candidate }
import ./holders { holders_are_in_use }
import ./rules { Rules }
import ./terms { Terms, extends, has_colour, in_use }
import ./wishes { Offer, Wishes, can_take, denies_no_wish, loses_no_item_or_wish }

// Returns a fit that denies no wish, and keeps every item that this one does.
internal fn with_wishes_granted(terms: Terms, take fit: Candidate) -> Candidate {
  proved require fit.is_right_for(terms)

  claim result.is_right_for(terms) and result.cost <= (old fit).cost
  claim denies_no_wish(terms.rules, result.colours)
  claim loses_no_item_or_wish(terms.rules, result.colours, (old fit).colours)
  claim never panics

  if terms.rules.preferences.is_empty() { return fit }
  prove terms.is_fit(fit.colours)
    and terms.permit(fit.colours)
    and terms.has_essentials(fit.colours)
  proof left_out_items_need_new_colours(terms, fit)
  var wishes = Wishes(terms.rules, terms.neighbours, fit.colours)
  proof holders_are_in_use(wishes.holders, wishes.colours)
  prove every colour, _ in wishes.holders.counts { terms.is_in_range(colour) }
  wishes.grant()
  proof holders_are_in_use(wishes.holders, wishes.colours)

  // Granting brings no colour into use, so the limit and its range still hold.
  proof pigeonhole(wishes.holders.counts.keys(), colour => colour, in_use((old fit).colours))
  prove every colour, _ in wishes.holders.counts { terms.is_in_range(colour) }
  fill(terms, edit wishes)
  proof keeping_more_costs_no_more(terms, wishes.colours, (old fit).colours)
  Candidate.of(terms, wishes.colours) else panic("an essential item lost its colour")
}

// Opens colours for left-out items, for as long as the limit allows.
fn fill(terms: Terms, edit wishes: Wishes) {
  proved require is_settled(terms, wishes)

  claim terms.permit(wishes.colours) and terms.are_in_range(wishes.colours)
  claim loses_no_item_or_wish(terms.rules, wishes.colours, old wishes.colours)
  claim every item, given in wishes.colours {
    given is not none or terms.shut_out(wishes.colours, item)
  }

  claim denies_no_wish(terms.rules, wishes.colours)
  claim never panics

  var waiting = Waiting(terms, wishes.colours)
  proof pigeonhole_in_range(terms.by_worth, item => item, 0, terms.stakes.size)
  for at, item in terms.by_worth {
    invariant is_settled(terms, wishes)
      and loses_no_item_or_wish(terms.rules, wishes.colours, old wishes.colours)

    // This is why a new colour need only be offered to the items that are waiting for it.
    invariant waiting.has_all(terms.rules, wishes.colours)
    invariant wishes.holders.colour_count() == terms.limit or every tried in terms.by_worth[..at] {
      has_colour(wishes.colours, tried)
        or every colour: Int { not can_take(terms.rules, wishes.colours, tried, colour) }
    }

    if wishes.holders.colour_count() == terms.limit { break }
    if wishes.colours[item] is not none { continue }
    colour = colour_to_open(terms, wishes, item) else continue
    open(terms, edit wishes, edit waiting, Offer { item, colour })
  }

  proof holders_are_in_use(wishes.holders, wishes.colours)
  prove every item, given in wishes.colours {
    if given is none { terms.shut_out(wishes.colours, item) }
  } by {
    no_move_shuts_out(terms, wishes, item)
  }
}

// Returns an unused colour that a left-out item is allowed, if there is one.
fn colour_to_open(terms: Terms, wishes: Wishes, item: Size) -> Int? {
  proved require is_settled(terms, wishes)
    and item < wishes.colours.size
    and wishes.colours[item] is none

  claim if result is some(colour) {
    can_take(terms.rules, wishes.colours, item, colour)
      and (terms.is_in_range(colour) or wishes.holders.colour_count() == terms.limit)
  } else {
    every colour: Int { not can_take(terms.rules, wishes.colours, item, colour) }
  }

  claim never panics

  proof holders_are_in_use(wishes.holders, wishes.colours)
  allowed = terms.rules.choices[item] else return wishes.holders.lowest_unused()
  terms.most_wanted(allowed.keys().filter(colour => not wishes.holders.has(colour)))
}

// Gives an item a new colour, and then offers that to all the others that might want it.
fn open(terms: Terms, edit wishes: Wishes, edit waiting: Waiting, first: Offer) {
  proved require is_settled(terms, wishes) and waiting.has_all(terms.rules, wishes.colours)
  proved require wishes.holders.colour_count() < terms.limit
    and can_take(terms.rules, wishes.colours, first.item, first.colour)
    and terms.is_in_range(first.colour)

  claim is_settled(terms, wishes) and waiting.has_all(terms.rules, wishes.colours)
  claim wishes.comes_after(old wishes) and has_colour(wishes.colours, first.item)
  claim never panics

  var offers = waiting.offers_of(first.colour, wishes)
  offers.push(first)
  wishes.settle(offers)
  proof pigeonhole(
    wishes.holders.counts.keys(),
    colour => colour,
    (old wishes).holders.counts.keys() + [first.colour],
  )
}

// The items that might want a colour when it's opened, with those most worth keeping last.
type Waiting { for_colour: Map<Int, List<Size>> = Map(), for_any: List<Size> = [] }

fn Waiting.new(terms: Terms, colours: [Int?]) -> Waiting {
  proved require colours.size == terms.stakes.size

  claim result.has_all(terms.rules, colours)
  claim never panics

  var waiting = Waiting {}
  for item, colour in terms.rules.preferences {
    invariant every other, wish in terms.rules.preferences {
      _rest.has(other) or waiting.has(other, wish)
    }

    waiting.add(item, [colour])
  }

  proof pigeonhole_in_range(terms.by_worth, item => item, 0, terms.stakes.size)
  for at, item in reverse terms.by_worth {
    invariant waiting.is_among(colours.size)
    invariant every other, wish in terms.rules.preferences { waiting.has(other, wish) }
    invariant every done in terms.by_worth[at..] {
      has_colour(colours, done) or waiting.has_left_out(terms.rules, done)
    }

    if colours[item] is not none { continue }
    if terms.rules.choices[item] is some(allowed) {
      waiting.add(item, allowed.keys())
    } else {
      waiting.for_any.push(item)
    }
  }

  waiting
}

fn Waiting.add(edit self, item: Size, colours: [Int]) {
  claim @for_any == old @for_any
  claim every other: Size, colour: Int {
    @has(other, colour)
      == ((old self).has(other, colour) or (other == item and colours.has(colour)))
  }

  claim never panics

  for done, colour in colours {
    invariant every other: Size, listed: Int {
      @has(other, listed)
        == ((old self).has(other, listed) or (other == item and colours[..done].has(listed)))
    }

    @for_colour.get_or_insert(colour, []).push(item)
  }
}

// An unrestricted item only stays left out if a neighbour takes the colour first, so it gets about
// one offer for each of its neighbours.
fn Waiting.offers_of(edit self, colour: Int, wishes: Wishes) -> List<Offer> {
  proved require @has_all(wishes.rules, wishes.colours)

  claim @has_all(wishes.rules, wishes.colours)
  claim every offer in result { offer.item < wishes.colours.size and offer.colour == colour }
  claim every item: Size {
    if can_take(wishes.rules, wishes.colours, item, colour) { result.has(Offer { item, colour }) }
  }

  claim never panics

  @for_any.retain(item => wishes.colours[item] is none)
  items = (@for_colour.get(colour) else []) + @for_any
  prove every item: Size {
    if can_take(wishes.rules, wishes.colours, item, colour) { items.has(item) }
  } by {
    prove @has(item, colour) or @for_any.has(item)
  }

  items.map(item => Offer { item, colour })
}

spec fn Waiting.has(self, item: Size, colour: Int) -> Bool {
  @for_colour.get(colour) is some(items) and items.has(item)
}

// Whether an item is waiting for every colour that it's allowed.
spec fn Waiting.has_left_out(self, rules: Rules, item: Size) -> Bool {
  require item < rules.choices.size

  allowed = rules.choices[item] else return @for_any.has(item)
  every colour in allowed { @has(item, colour) }
}

spec fn Waiting.is_among(self, item_count: Int) -> Bool {
  (every item in @for_any { item < item_count })
    and every item: Size, colour: Int { item < item_count or not @has(item, colour) }
}

// Whether every item is waiting for all the colours that it wants.
spec fn Waiting.has_all(self, rules: Rules, colours: [Int?]) -> Bool {
  colours.size == rules.choices.size
    and @is_among(colours.size)
    and (every item, colour in rules.preferences { @has(item, colour) })
    and every item, given in colours { given is not none or @has_left_out(rules, item) }
}

// Whether the limit and its range are kept, and no item can take a colour that's in use.
spec fn is_settled(terms: Terms, wishes: Wishes) -> Bool {
  identical(wishes.rules, terms.rules)
    and wishes.holders.colour_count() <= terms.limit
    and (every colour, _ in wishes.holders.counts { terms.is_in_range(colour) })
    and every item: Size, colour: Int {
      if can_take(terms.rules, wishes.colours, item, colour) { not wishes.holders.has(colour) }
    }
}

proof fn left_out_items_need_new_colours(terms: Terms, fit: Candidate) {
  require fit.is_right_for(terms), terms.permit(fit.colours)

  claim every item: Size, colour: Int {
    if can_take(terms.rules, fit.colours, item, colour) and fit.colours.has(colour) {
      has_colour(fit.colours, item)
    }
  } by {
    if not has_colour(fit.colours, item) {
      more = fit.colours.with_item_at(item, colour)
      pigeonhole(in_use(more), held => held, in_use(fit.colours))
      prove terms.shut_out(fit.colours, item)
    }
  }
}

proof fn no_move_shuts_out(terms: Terms, wishes: Wishes, item: Size) {
  require is_settled(terms, wishes), item < wishes.colours.size, wishes.colours[item] is none
  require wishes.holders.colour_count() == terms.limit
    or every colour: Int { not can_take(terms.rules, wishes.colours, item, colour) }

  claim terms.shut_out(wishes.colours, item)

  holders_are_in_use(wishes.holders, wishes.colours)
  prove every more: List<Int?> {
    if terms.permit(more) and extends(more, wishes.colours) { not has_colour(more, item) }
  } by {
    if more[item] is some(colour) {
      prove can_take(terms.rules, wishes.colours, item, colour)
      pigeonhole(wishes.holders.counts.keys() + [colour], held => held, in_use(more))
    }
  }
}

proof fn keeping_more_costs_no_more(terms: Terms, more: [Int?], fewer: [Int?]) {
  require loses_no_item_or_wish(terms.rules, more, fewer)

  claim terms.cost_of(more) <= terms.cost_of(fewer)
}
