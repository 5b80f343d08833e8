// Grants the wishes in a fit, and fills the room that this makes.
//
// A wish can free a colour, so that a left-out item may open another within the limit. Other items
// may want that one, and free more by taking it. One pass is still enough, since a colour only
// falls out of use for good when no item wants it.

import ./draft { lowest_unused }
import ./greedy { Candidate }
import ./terms { Terms }
import ./wishes { Offer, Wishes }

// Returns a fit that denies no wish, and keeps every item that this one does.
internal fn with_wishes_granted(terms: Terms, take fit: Candidate) -> Candidate {
  if terms.rules.preferences.is_empty() { return fit }
  var wishes = Wishes(terms.rules, terms.neighbours, fit.colours)
  wishes.grant()
  var waiting = Waiting(terms, wishes)
  for item in terms.by_worth {
    if wishes.holders.size >= terms.limit { break }
    if wishes.colours[item] is not none { continue }
    colour = colour_to_open(terms, wishes, item) else continue
    var offers = waiting.offers_of(colour, wishes)
    offers.push(Offer { item, colour })
    wishes.settle(offers)
  }

  Candidate.of(terms, wishes.colours) else panic("an essential item lost its colour")
}

// Returns an unused colour that an item is allowed, if there is one.
fn colour_to_open(terms: Terms, wishes: Wishes, item: Size) -> Int? {
  allowed = terms.rules.choices[item] else return lowest_unused(wishes.holders)
  terms.most_wanted(allowed.keys().filter(colour => not wishes.holders.has(colour)))
}

// The items that might want a colour when it's opened, with those most worth keeping last.
type Waiting { for_colour: Map<Int, List<Size>>, for_any: List<Size> }

fn Waiting.new(terms: Terms, wishes: Wishes) -> Waiting {
  var for_colour = Map<Int, List<Size>>(), for_any = List<Size>()
  for item, colour in terms.rules.preferences { for_colour.get_or_insert(colour, []).push(item) }
  for item in reverse terms.by_worth {
    if wishes.colours[item] is not none { continue }
    if terms.rules.choices[item] is some(allowed) {
      for colour in allowed { for_colour.get_or_insert(colour, []).push(item) }
    } else {
      for_any.push(item)
    }
  }

  Waiting { for_colour, for_any }
}

// An unrestricted item only stays left out if a neighbour takes the colour first, so it gets about
// one offer for each of its neighbours.
fn Waiting.offers_of(edit self, colour: Int, wishes: Wishes) -> List<Offer> {
  @for_any.retain(item => wishes.colours[item] is none)
  ((@for_colour.get(colour) else []) + @for_any).map(item => Offer { item, colour })
}
