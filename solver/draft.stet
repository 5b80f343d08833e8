// Colours for some of the items, which always honour the rules, the limit and its range.

import ./holders { Holders, holders_are_in_use }
import ./rules { distinct }
import ./terms { Terms, extends, has_colour, in_use }

pub type Draft {
  pub readonly terms: read Terms,
  // An item that's left out has none.
  pub readonly colours: List<Int?>,
  holders: Holders = Holders(),
}
  claim @terms.permit(@colours) and @terms.are_in_range(@colours)
  claim @holders.are_for(@colours)

// Starts with every item left out.
pub fn Draft.new(terms: Terms) -> Draft {
  claim identical(result.terms, terms) and every given in result.colours { given is none }
  claim never panics

  Draft { terms, colours: List<Int?>.filled(terms.item_count(), none) }
}

// Starts with these colours.
internal fn Draft.of(terms: Terms, colours: [Int?]) -> Draft {
  from terms

  proved require terms.permit(colours) and terms.are_in_range(colours)

  claim identical(result.terms, terms) and result.colours == colours
  claim never panics

  var draft = Draft(terms)
  for item, wanted in colours {
    invariant every other, given in draft.colours {
      given == if other < item { colours[other] } else { none }
    }

    if wanted is some(colour) { draft.put(item, colour, proof_only(in_use(colours))) }
  }

  draft
}

pub fn Draft.has(self, item: Size) -> Bool { @colours[item] is not none }

// Gives a left-out item a colour, or returns false if it can't have one while the others keep
// theirs.
internal fn Draft.place(edit self, item: Size) -> Bool {
  proved require item < @colours.size and @colours[item] is none

  claim identical(@terms, old @terms)
    and @colours == (old @colours).with_item_at(item, @colours[item])
  claim result == has_colour(@colours, item) and (result or @terms.shut_out(@colours, item))
  claim never panics

  proof no_free_colour_shuts_out(self, item)
  proof holders_are_in_use(@holders, @colours)
  colour = @free_colour(item) else return false
  spec held = @holders.counts.keys()
  @put(item, colour, proof_only(if @holders.has(colour) { held } else { held + [colour] }))
  true
}

// Leaves an item out, if it isn't already.
internal fn Draft.remove(edit self, item: Size) {
  proved require item < @colours.size

  claim identical(@terms, old @terms) and @colours == (old @colours).with_item_at(item, none)
  claim never panics

  colour = @colours[item] else return
  @colours[item] = none
  proof pigeonhole(in_use(@colours), held => held, in_use(old @colours))
  @holders.remove(colour)
}

// Gives these items these colours. They have to include every item that has one now.
internal fn Draft.recolour(edit self, items: [Size], colours: [Int]) {
  proved require @terms.rules.are_met_among(items, colours)
    and distinct(colours).size <= @terms.limit
  proved require every colour in colours { @terms.is_in_range(colour) }
  proved require items.all_distinct(item => item)
  proved require every item, given in @colours { given is none or items.has(item) }

  claim identical(@terms, old @terms)
  claim every item, given in @colours { (given is not none) == items.has(item) }
  claim never panics

  for item in items { @remove(item) }

  for at, item in items {
    invariant every other, given in @colours { given is none or items[..at].has(other) }
    invariant every done in 0..at { @colours[items[done]] == colours[done] }

    @put(item, colours[at], proof_only(distinct(colours)))
  }
}

// `all_colours` shows that the limit is kept, by listing every colour that will be in use.
fn Draft.put(edit self, item: Size, colour: Int, all_colours: ProofOnly<List<Int>>) {
  proved require item < @colours.size and @colours[item] is none and @suits(item, colour)
  proved require all_colours.size <= @terms.limit
    and all_colours.has(colour)
    and @terms.is_in_range(colour)
  proved require every given in @colours {
    if given is some(held) { all_colours.has(held) }
  }

  claim identical(@terms, old @terms) and @colours == (old @colours).with_item_at(item, colour)
  claim never panics

  @colours[item] = colour
  proof pigeonhole(in_use(@colours), held => held, all_colours)
  @holders.add(colour)
}

// A colour that's in use comes before a new one, which would use up more of the limit. This takes
// time in proportion to the item's neighbours and choices, however many colours are in use.
fn Draft.free_colour(self, item: Size) -> Int? {
  proved require item < @colours.size

  claim if result is some(colour) {
    @is_free(item, colour) and @terms.is_in_range(colour)
  } else {
    every colour: Int { not @is_free(item, colour) }
  }

  claim never panics

  taken = Set.of(@terms.neighbours[item].filter_map(other => @colours[other]))
  prove every colour: Int {
    @suits(item, colour) == (@terms.rules.allows(item, colour) and not taken.has(colour))
  }

  may_open = @holders.colour_count() < @terms.limit
  if @terms.rules.choices[item] is some(allowed) {
    free = allowed.keys().filter(colour => not taken.has(colour))
    if free.first_where(colour => @holders.has(colour)) is some(colour) { return colour }
    return if may_open { @terms.most_wanted(free) } else { none }
  }

  for colour, _ in @holders.counts {
    if not taken.has(colour) { return colour }
  }

  if may_open { @holders.lowest_unused() } else { none }
}

// Whether an item may have a colour, and no item that it conflicts with has it.
spec fn Draft.suits(self, item: Size, colour: Int) -> Bool {
  item < @colours.size and @terms.rules.allows(item, colour) and every other, given in @colours {
    given != colour or not @terms.rules.has_conflict(item, other)
  }
}

spec fn Draft.is_free(self, item: Size, colour: Int) -> Bool {
  @suits(item, colour) and (@holders.has(colour) or @holders.colour_count() < @terms.limit)
}

proof fn no_free_colour_shuts_out(draft: Draft, item: Size) {
  require item < draft.colours.size

  claim if every colour: Int { not draft.is_free(item, colour) } {
    draft.terms.shut_out(draft.colours, item)
  }

  prove every more: List<Int?> {
    if draft.terms.permit(more) and extends(more, draft.colours) and more[item] is some(colour) {
      draft.is_free(item, colour)
    }
  } by {
    if more[item] is some(colour) and not draft.holders.has(colour) {
      pigeonhole(draft.holders.counts.keys() + [colour], held => held, in_use(more))
    }
  }
}
