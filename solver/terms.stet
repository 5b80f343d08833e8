// What a fit is asked for, with the items numbered from 0, and what it means to be one.

import ./cliques
import ./limits { Limit, exceed_max_degree, no_limit }
import ./rules { Rules, distinct }

pub const max_cost = 1_000_000_000

pub type Cost = Int where 1 <= it <= max_cost

// What leaving an item out would cost, and whether that's forbidden.
pub data Stake { cost: Cost = 1, is_essential: Bool = false }

pub type Terms {
  pub readonly rules: read Rules,
  pub readonly stakes: [Stake],
  pub readonly limit: Limit,
  // Whether every colour has to be from 0 to one below the limit.
  pub readonly has_range: Bool,
  pub readonly neighbours: List<List<u32>>,
  // Two orders of all the items. One goes from neighbour to neighbour, and the other starts with
  // the highest cost for each conflict. Restricted items come first in both, so that the limit
  // isn't used up on colours that they can't have.
  pub readonly by_conflicts: List<Size>,
  pub readonly by_worth: List<Size>,
  // For each colour that restrictions name, the total cost of the items whose lists have it.
  demand: Map<Int, Int>,
}
  claim @stakes.size == @rules.choices.size and @rules.has_neighbours(@neighbours)
  claim @neighbours == @rules.neighbours()
  claim if @has_range { @rules.name_only_colours_in_range(@limit) }
  claim cliques.is_order(@by_conflicts, @stakes.size) and cliques.is_order(@by_worth, @stakes.size)

pub fn Terms.new(rules: Rules, stakes: [Stake], limit: Limit?) -> Terms {
  require stakes.size == rules.item_count()

  claim identical(result.rules, rules) and result.stakes == stakes
  claim result.limit == (limit else no_limit)
  claim result.has_range == (limit is some(most) and rules.name_only_colours_in_range(most))
  claim never panics

  neighbours = rules.neighbours()
  order = cliques.search_order(neighbours)
  by_conflicts = order.sorted_by(item => rules.choices[item]?.size else Int.max_value())
  by_worth = by_conflicts.sorted_by(item => {
    worth = F64(stakes[item].cost) / F64(max(neighbours[item].size, 1))
    (rules.choices[item] is none, not stakes[item].is_essential, -worth)
  })

  Terms {
    limit: limit else no_limit,
    has_range: limit is some(most) and rules.stay_in_range(most),
    demand: demand_for_colours(rules, stakes),
    rules,
    stakes,
    neighbours,
    by_conflicts,
    by_worth,
  }
}

fn demand_for_colours(rules: Rules, stakes: [Stake]) -> Map<Int, Int> {
  proved require stakes.size == rules.choices.size

  claim never panics

  var demand = Map<Int, Int>()
  for item, choice in rules.choices {
    invariant every _, total in demand { total <= item * max_cost }

    allowed = choice else continue
    for colour in allowed {
      invariant every named, total in demand {
        total <= (if _rest.has(named) { item } else { item + 1 }) * max_cost
      }

      demand.get_or_insert(colour, 0) += stakes[item].cost
    }
  }

  demand
}

pub fn Terms.item_count(self) -> Size { @stakes.size }

pub fn Terms.is_in_range(self, colour: Int) -> Bool { not @has_range or 0 <= colour < @limit }

// Gives each colour that's out of range the lowest number that's unused. A search only counts its
// colours, so it can leave a gap among them, as when a wish frees one.
internal fn Terms.renumbered(self, colours: [Int]) -> List<Int> {
  proved require distinct(colours).size <= @limit

  claim result.size == colours.size and distinct(result).size <= @limit
  claim every colour in result { @is_in_range(colour) }
  claim every at, colour in colours {
    (result[at] == colour or not @is_in_range(colour)) and every other in 0..colours.size {
      (result[other] == result[at]) == (colours[other] == colour)
    }
  }

  claim never panics

  if colours.all(colour => @is_in_range(colour)) { return copy colours }
  used = Set.of(colours)
  proof pigeonhole(used.keys(), colour => colour, distinct(colours))
  numbers = @new_numbers(used)
  moved = colours.map(colour => numbers.get(colour) else colour)
  proof pigeonhole_in_range(distinct(moved), colour => colour, 0, @limit)
  moved
}

// Pairs those of these colours that are out of range with the lowest unused ones.
fn Terms.new_numbers(self, used: Set<Int>) -> Map<Int, Int> {
  proved require used.size <= @limit

  claim every colour: Int {
    result.has(colour) == (used.has(colour) and not @is_in_range(colour))
  }

  claim every colour, number in result {
    @is_in_range(number)
      and not used.has(number)
      and every other, theirs in result { theirs != number or other == colour }
  }

  claim never panics

  strays = used.keys().filter(colour => not @is_in_range(colour))
  spare = List.filled_by(used.size, number => Int(number)).filter(number => not used.has(number))
  proof pigeonhole(
    range_list(0, used.size),
    number => number,
    spare + used.keys().filter(colour => @is_in_range(colour)),
  )
  var numbers = Map<Int, Int>()
  for at, colour in strays {
    invariant numbers.keys() == strays[..at] and numbers.values() == spare[..at]

    numbers[colour] = spare[at]
  }

  numbers
}

// Returns the one of these colours that the most cost depends on.
pub fn Terms.most_wanted(self, colours: [Int]) -> Int? {
  claim if result is some(colour) { colours.has(colour) } else { colours.is_empty() }

  colours.max_by(colour => @demand.get(colour) else 0)
}

// Whether the items that have a colour honour their restrictions, their conflicts and the limit.
pub spec fn Terms.permit(self, colours: [Int?]) -> Bool {
  @rules.permit(colours) and in_use(colours).size <= @limit
}

pub spec fn Terms.are_in_range(self, colours: [Int?]) -> Bool {
  every given in colours {
    if given is some(colour) { @is_in_range(colour) }
  }
}

pub spec fn Terms.has_essentials(self, colours: [Int?]) -> Bool {
  every item, stake in @stakes { not stake.is_essential or has_colour(colours, item) }
}

pub spec fn Terms.is_fit(self, colours: [Int?]) -> Bool {
  opaque

  claim if result { colours.size == @stakes.size }

  @permit(colours) and @has_essentials(colours)
}

// Whether an item can't be given a colour while the others keep theirs.
pub spec fn Terms.shut_out(self, colours: [Int?], item: Int) -> Bool {
  every more: List<Int?> {
    if @permit(more) and extends(more, colours) { not has_colour(more, item) }
  }
}

pub spec fn Terms.loss_on(self, colours: [Int?], item: Int) -> Int {
  claim 0 <= result <= max_cost

  if @stakes.get(item) is some(stake) and not has_colour(colours, item) { stake.cost } else { 0 }
}

// The cost of those of these items that have no colour.
pub spec fn Terms.loss_among(self, colours: [Int?], items: [Size]) -> Int {
  items.sum(item => @loss_on(colours, item))
}

pub spec fn Terms.cost_of(self, colours: [Int?]) -> Int {
  range_list(0, @stakes.size).sum(item => @loss_on(colours, item))
}

// Whether no fit costs less than this.
pub spec fn Terms.cost_at_least(self, cost: Int) -> Bool {
  every colours: List<Int?> {
    if @is_fit(colours) { @cost_of(colours) >= cost }
  }
}

// Whether every fit leaves out at least this much cost from among these items.
pub spec fn Terms.lose_at_least(self, items: [Size], cost: Int) -> Bool {
  every colours: List<Int?> {
    if @is_fit(colours) { @loss_among(colours, items) >= cost }
  }
}

pub spec fn Terms.are_impossible(self) -> Bool {
  every colours: List<Int?> { not @is_fit(colours) }
}

pub spec fn Terms.have_too_many_conflicts(self) -> Bool { exceed_max_degree(@neighbours) }

pub spec fn has_colour(colours: [Int?], item: Int) -> Bool {
  0 <= item < colours.size and colours[item] is not none
}

// Whether every item that has a colour in `fewer` has the same one in `more`.
pub spec fn extends(more: [Int?], fewer: [Int?]) -> Bool {
  more.size == fewer.size and every item, given in fewer { given is none or more[item] == given }
}

// The colours that any item has, without their repeats.
pub spec fn in_use(colours: [Int?]) -> [Int] {
  opaque

  claim result.size <= colours.size and result.all_distinct(colour => colour)
  claim every colour in result {
    any given in colours { given is some(held) and held == colour }
  }

  claim every given in colours {
    if given is some(colour) { result.has(colour) }
  }

  distinct(colours.filter(given => given is not none).map(given => given else 0))
}

pub proof fn some_items_cost_no_more_than_all(terms: Terms, items: [Size], cost: Int) {
  require items.all_distinct(item => item), every item in items { item < terms.stakes.size }
  require terms.lose_at_least(items, cost)

  claim terms.cost_at_least(cost)

  prove every colours: List<Int?> {
    terms.loss_among(colours, items) <= terms.cost_of(colours)
  } by {
    no_loss_counts_twice(terms, colours, items, terms.stakes.size)
  }
}

proof fn no_loss_counts_twice(terms: Terms, colours: [Int?], items: [Size], count: Int) {
  require count >= 0, items.all_distinct(item => item), every item in items { item < count }
  decreases count

  claim terms.loss_among(colours, items)
    <= range_list(0, count).sum(item => terms.loss_on(colours, item))

  if items.find_where(item => item == count - 1) is some(at) {
    no_loss_counts_twice(terms, colours, items.without(at), count - 1)
  } else if count > 0 {
    no_loss_counts_twice(terms, colours, items, count - 1)
  }
}
