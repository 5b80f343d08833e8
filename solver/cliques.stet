// Finds large cliques, which are sets of items that all conflict with each other.
//
// It's greedy, so it may miss the largest. But it never does in a chordal graph, such as that of
// overlapping intervals or of a program in SSA form.

import ./tournament { Tournament, withdrawn }

// How many list entries the finder may read for each item and conflict, once every family has had
// its first try. This keeps its time in proportion to the problem's size.
const effort_per_conflict = 32

// Orders the items so that each has as many earlier neighbours as any that's left (maximum
// cardinality search). In a chordal graph, an item's earlier neighbours are then always a clique.
internal fn search_order(neighbours: [List<u32>]) -> List<Size> {
  proved require is_graph(neighbours)

  claim is_order(result, neighbours.size)
  claim never panics

  var earlier_counts = List.filled(neighbours.size, 0), order = List<Size>()
  var waiting = Tournament(earlier_counts), is_placed = List.filled(neighbours.size, false)
  while waiting.winner() is some(item) {
    invariant waiting.scores.size == neighbours.size and order.all_distinct(placed => placed)
    invariant order.size == is_placed.count(placed => placed)
      and every placed in order { placed < neighbours.size and is_placed[placed] }
    invariant every i, score in waiting.scores { is_placed[i] == (score == withdrawn) }
    invariant every count in earlier_counts { 0 <= count <= order.size }
    decreases neighbours.size - order.size

    waiting.withdraw(item)
    is_placed[item] = true
    order.push(item)
    for done, other in neighbours[item] {
      invariant every later in neighbours[item][done..] { earlier_counts[later] < order.size }

      if is_placed[other] { continue }
      earlier_counts[other] += 1
      waiting.enter(other, earlier_counts[other])
    }
  }

  order
}

// Returns a clique for each family of items. An item with no family is left out.
internal fn find(
  neighbours: [List<u32>],
  order: [Size],
  families: [Size?],
) -> Map<Size, List<Size>> {
  proved require is_graph(neighbours),
    is_order(order, neighbours.size),
    families.size == neighbours.size

  claim every family, clique in result { is_clique_of(family, clique, neighbours, families) }
  claim never panics

  earlier = earlier_relatives(neighbours, order, families)
  var starts = List.filled_by(order.size, at => Int(at))
  starts.sort_by_int(at => -earlier[at].size)
  var cliques = Map<Size, List<Size>>()
  var effort = effort_per_conflict * earlier.sum(positions => 1 + positions.size)
  for start in starts {
    invariant effort >= 0
    invariant every key, found in cliques { is_clique_of(key, found, neighbours, families) }

    family = families[order[start]] else continue
    edit largest = cliques.get_or_insert(family, [])
    if earlier[start].size < largest.size or (effort == 0 and not largest.is_empty()) { continue }
    clique = grow(earlier, start, edit effort)
    proof a_chain_is_a_clique(clique, family, earlier, neighbours, order, families)
    if clique.size > largest.size { largest = clique.map(at => order[at]) }
  }

  cliques
}

// For each position in the order, the earlier positions of neighbours in the same family, in order.
fn earlier_relatives(neighbours: [List<u32>], order: [Size], families: [Size?]) -> List<List<u32>> {
  proved require is_graph(neighbours),
    is_order(order, neighbours.size),
    families.size == neighbours.size

  claim result.size == order.size and are_relatives(result, neighbours, order, families)
  claim result.sum(list => list.size) <= neighbours.sum(list => list.size)
  claim never panics

  var positions = List.filled(order.size, 0), earlier = List.filled(order.size, List<u32>())
  for at, item in order {
    invariant every i, position in positions { position == 0 or order.get(position) == i }

    positions[item] = at
  }

  proof no_list_is_read_twice(neighbours, order)
  for at, item in order {
    invariant earlier.size == order.size and are_relatives(earlier, neighbours, order, families)
    invariant earlier.sum(list => list.size) <= order[..at].sum(i => neighbours[i].size)

    family = families[item] else continue
    for done, other in neighbours[item] {
      invariant earlier.size == order.size and are_relatives(earlier, neighbours, order, families)
      invariant earlier.sum(list => list.size) <= order[..at].sum(i => neighbours[i].size) + done

      if positions[other] > at and families[other] == family {
        earlier[positions[other]].push(u32(at))
      }
    }
  }

  earlier
}

// Grows a clique of positions, by adding the latest one that conflicts with all of it so far.
fn grow(earlier: [List<u32>], start: Int, edit effort: Int) -> List<Int> {
  proved require 0 <= start < earlier.size, effort >= 0
  proved require every at, list in earlier {
    every other in list { other < at }
  }

  claim effort >= 0 and result.first() == start and is_chain(result, earlier)
  claim never panics

  var clique: List<Int> = [start], candidates = copy earlier[start]
  while candidates.pop() is some(latest) {
    invariant effort >= 0 and clique.first() == start and is_chain(clique, earlier)
    invariant every candidate in candidates {
      candidate < earlier.size and every member in clique { earlier[member].has(candidate) }
    }

    decreases candidates.size

    clique.push(latest)
    effort = max(effort - candidates.size - earlier[latest].size, 0)
    keep_shared(edit candidates, earlier[latest])
  }

  clique
}

// Keeps the candidates that are also in `others`. Both lists are in increasing order.
fn keep_shared(edit candidates: List<u32>, others: [u32]) {
  claim candidates.size <= old candidates.size
  claim every kept in candidates { (old candidates).has(kept) and others.has(kept) }

  var at = 0
  candidates.retain(candidate => {
    while at < others.size and others[at] < candidate { at += 1 }
    others.get(at) == candidate
  })
}

// Whether these could be the neighbours of a problem's items.
pub spec fn is_graph(neighbours: [List<u32>]) -> Bool {
  neighbours.size <= u32.max_value()
    and neighbours.sum(others => others.size) <= 2 * u32.max_value()
    and every others in neighbours {
      others.all_distinct(other => other) and every other in others { other < neighbours.size }
    }
}

// Whether this has each of that many items once.
pub spec fn is_order(order: [Size], count: Int) -> Bool {
  order.size == count and order.all_distinct(item => item) and every item in order { item < count }
}

pub spec fn is_clique_of(
  family: Size,
  items: [Size],
  neighbours: [List<u32>],
  families: [Size?],
) -> Bool {
  opaque

  every at, item in items {
    item < min(neighbours.size, families.size)
      and families[item] == family
      and every before in 0..at {
        any other in neighbours[item] { other == items[before] }
      }
  }
}

spec fn are_relatives(
  earlier: [List<u32>],
  neighbours: [List<u32>],
  order: [Size],
  families: [Size?],
) -> Bool {
  require is_order(order, neighbours.size), earlier.size == order.size, families.size == order.size

  every at, list in earlier {
    every before in list {
      before < at
        and families[order[before]] == families[order[at]]
        and any other in neighbours[order[before]] { other == order[at] }
    }
  }
}

// Whether each of these positions is in the lists of all those that come before it here.
spec fn is_chain(positions: [Int], earlier: [List<u32>]) -> Bool {
  (every position in positions { 0 <= position < earlier.size })
    and every at, position in positions {
      every before in 0..at {
        any other in earlier[positions[before]] { other == position }
      }
    }
}

proof fn a_chain_is_a_clique(
  chain: [Int],
  family: Size,
  earlier: [List<u32>],
  neighbours: [List<u32>],
  order: [Size],
  families: [Size?],
) {
  require is_order(order, neighbours.size), earlier.size == order.size, families.size == order.size
  require are_relatives(earlier, neighbours, order, families), is_chain(chain, earlier)
  require chain.size > 0, families[order[chain[0]]] == family

  claim is_clique_of(family, chain.map(at => order[at]), neighbours, families)
}

proof fn no_list_is_read_twice(lists: [List<u32>], order: [Size]) {
  require order.all_distinct(item => item), every item in order { item < lists.size }
  decreases order.size

  claim order.sum(item => lists[item].size) <= lists.sum(list => list.size)

  if order.last() is some(last) {
    others = lists.with_item_at(last, [])
    earlier = order[..order.size - 1]
    no_list_is_read_twice(others, earlier)
  }
}
