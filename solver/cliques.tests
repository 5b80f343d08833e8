import /tests/samples { graph_where }
import ./sample_rules { rules_of }

fn neighbours_where(size: Size, do_conflict: fn(Int, Int) -> Bool) -> List<List<u32>> {
  rules_of(graph_where(size, do_conflict)).neighbours()
}

data Interval { first: u8, length: u8 }

fn Interval.has(self, point: Int) -> Bool { @first <= point <= Int(@first) + @length }

test "among intervals, it finds the most that overlap" (intervals: [Interval]) {
  neighbours = neighbours_where(intervals.size, (a, b) => {
    intervals[a].has(intervals[b].first) or intervals[b].has(intervals[a].first)
  })

  cliques = find(neighbours, search_order(neighbours), List<Size?>.filled(intervals.size, 0))
  most = intervals.map(one => intervals.count(other => other.has(one.first))).max()
  expect cliques.get(0)?.size == most
}

test "each family gets a clique of its own members" {
  neighbours = neighbours_where(7, (a, b) => (a, b) != (0, 2) and (a, b) != (0, 4))
  cliques = find(neighbours, search_order(neighbours), [8, 3, 8, none, 8, 8, 5])
  expect cliques.size == 3
  expect cliques[8].sorted() == [2, 4, 5] and cliques[3] == [1] and cliques[5] == [6]
}
