// Finds the item with the highest score while scores keep changing. A tie goes to the lowest item.

// The second half of `nodes` has the items, and each earlier node i is the winner of nodes 2i and
// 2i + 1. Node 0 isn't used.
pub type Tournament { nodes: List<Entry> }

type Entry { score: Int, item: Size }

const withdrawn = -1

// Enters each item with its score.
pub fn Tournament.new(scores: [Int]) -> Tournament {
  require scores.all(score => score >= 0)

  var nodes = List.filled(2 * scores.size, Entry { score: withdrawn, item: 0 })
  for item, score in scores { nodes[scores.size + item] = Entry { score, item } }
  for at in reverse 1..scores.size { nodes[at] = better(nodes[2 * at], nodes[2 * at + 1]) }
  Tournament { nodes }
}

// Returns none if every item has been withdrawn.
pub fn Tournament.winner(self) -> Size? {
  top = try @nodes.get(1)
  if top.score == withdrawn { none } else { top.item }
}

// Changes an item's score, and enters it again if it was withdrawn.
pub fn Tournament.enter(edit self, item: Size, score: Int) {
  require score >= 0

  @replay(Entry { score, item })
}

pub fn Tournament.withdraw(edit self, item: Size) { @replay(Entry { score: withdrawn, item }) }

// Most changes affect only a match or two, so this stops at the first whose winner stays the same.
fn Tournament.replay(edit self, entry: Entry) {
  var at = @nodes.size / 2 + entry.item, winner = entry
  while @nodes[at] != winner {
    decreases at

    @nodes[at] = winner
    if at <= 1 { return }
    winner = better(winner, @nodes[at ^ 1])
    at /= 2
  }
}

fn better(a: Entry, b: Entry) -> Entry {
  if a.score > b.score or (a.score == b.score and a.item < b.item) { a } else { b }
}
