// What a fit is asked for, with the items numbered from 0.

import ./cliques
import ./rules { Rules }
import ./search { Limit }

pub const max_cost = 1_000_000_000

pub type Cost = Int where 1 <= it <= max_cost

// What leaving an item out would cost, and whether that's forbidden.
pub data Stake { cost: Cost = 1, is_essential: Bool = false }

pub type Terms {
  pub readonly rules: read Rules,
  pub readonly stakes: [Stake],
  pub readonly limit: Limit,
  pub readonly neighbours: List<List<u32>>,
  // Two orders of all the items. One goes from neighbour to neighbour, and the other starts with
  // the highest cost for each conflict. Restricted items come first in both, so that the limit
  // isn't used up on colours that they can't have.
  pub readonly by_conflicts: List<Size>,
  pub readonly by_worth: List<Size>,
  // For each colour that restrictions name, the total cost of the items whose lists have it.
  demand: Map<Int, Int>,
}

pub fn Terms.new(rules: Rules, stakes: [Stake], limit: Limit) -> Terms {
  require stakes.size == rules.item_count()

  neighbours = rules.neighbours()
  order = cliques.search_order(neighbours)
  by_conflicts = order.sorted_by(item => rules.choices[item]?.size else Int.max_value())
  by_worth = by_conflicts.sorted_by(item => {
    worth = F64(stakes[item].cost) / F64(max(neighbours[item].size, 1))
    (rules.choices[item] is none, not stakes[item].is_essential, -worth)
  })

  demand = demand_for_colours(rules, stakes)
  Terms { rules, stakes, limit, neighbours, by_conflicts, by_worth, demand }
}

fn demand_for_colours(rules: Rules, stakes: [Stake]) -> Map<Int, Int> {
  var demand = Map<Int, Int>()
  for item, choice in rules.choices {
    allowed = choice else continue
    for colour in allowed { demand.get_or_insert(colour, 0) += stakes[item].cost }
  }

  demand
}

pub fn Terms.item_count(self) -> Size { @stakes.size }

// Returns the one of these colours that the most cost depends on.
pub fn Terms.most_wanted(self, colours: [Int]) -> Int? {
  colours.max_by(colour => @demand.get(colour) else 0)
}
