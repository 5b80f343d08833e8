// Finds large cliques, which are sets of items that all conflict with each other.
//
// It's greedy, so it may miss the largest. But it never does in a chordal graph, such as that of
// overlapping intervals or of a program in SSA form.

import ./tournament { Tournament }

// How many list entries the finder may read for each item and conflict, once every family has had
// its first try. This keeps its time in proportion to the problem's size.
const effort_per_conflict = 32

// Orders the items so that each has as many earlier neighbours as any that's left (maximum
// cardinality search). In a chordal graph, an item's earlier neighbours are then always a clique.
pub fn search_order(neighbours: [List<u32>]) -> List<Size> {
  var earlier_counts = List.filled(neighbours.size, 0), order = List<Size>()
  var waiting = Tournament(earlier_counts), is_placed = List.filled(neighbours.size, false)
  while waiting.winner() is some(item) {
    waiting.withdraw(item)
    is_placed[item] = true
    order.push(item)
    for other in neighbours[item] {
      if is_placed[other] { continue }
      earlier_counts[other] += 1
      waiting.enter(other, earlier_counts[other])
    }
  }

  order
}

// Returns a clique for each family of items. An item with no family is left out.
pub fn find(neighbours: [List<u32>], order: [Size], families: [Size?]) -> Map<Size, List<Size>> {
  earlier = earlier_relatives(neighbours, order, families)
  var starts = List.filled_by(order.size, at => Int(at))
  starts.sort_by_int(at => -earlier[at].size)
  var cliques = Map<Size, List<Size>>()
  var effort = effort_per_conflict * earlier.sum(positions => 1 + positions.size)
  for start in starts {
    family = families[order[start]] else continue
    edit largest = cliques.get_or_insert(family, [])
    if earlier[start].size < largest.size or (effort <= 0 and not largest.is_empty()) { continue }
    clique = grow(earlier, start, edit effort)
    if clique.size > largest.size { largest = clique.map(at => order[at]) }
  }

  cliques
}

// For each position in the order, the earlier positions of neighbours in the same family, in order.
fn earlier_relatives(neighbours: [List<u32>], order: [Size], families: [Size?]) -> List<List<u32>> {
  var positions = List.filled(order.size, 0), earlier = List.filled(order.size, List<u32>())
  for at, item in order { positions[item] = at }
  for at, item in order {
    family = families[item] else continue
    for other in neighbours[item] {
      if positions[other] > at and families[other] == family {
        earlier[positions[other]].push(u32(at))
      }
    }
  }

  earlier
}

// Grows a clique of positions, by adding the latest one that conflicts with all of it so far.
fn grow(earlier: [List<u32>], start: Int, edit effort: Int) -> List<Int> {
  var clique: List<Int> = [start], candidates = copy earlier[start]
  while candidates.pop() is some(latest) {
    clique.push(latest)
    effort -= candidates.size + earlier[latest].size
    keep_shared(edit candidates, earlier[latest])
  }

  clique
}

// Keeps the candidates that are also in `others`. Both lists are in increasing order.
fn keep_shared(edit candidates: List<u32>, others: [u32]) {
  var at = 0
  candidates.retain(candidate => {
    while at < others.size and others[at] < candidate { at += 1 }
    others.get(at) == candidate
  })
}
