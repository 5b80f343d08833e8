// Finds the item with the highest score while scores keep changing. A tie goes to the lowest item.

// The second half of `nodes` has the items, and each earlier node i is the winner of nodes 2i and
// 2i + 1. Node 0 isn't used.
pub type Tournament {
  nodes: List<Entry>,
  // Each item's score, or `withdrawn`.
  pub readonly scores: ProofOnly<List<Int>>,
}
  claim @nodes.size == 2 * @scores.size and is_played(@nodes, @scores)

type Entry { score: Int, item: Size }

pub const withdrawn = -1

// Enters each item with its score.
pub fn Tournament.new(scores: [Int]) -> Tournament {
  require scores.all(score => score >= 0)

  claim result.scores == scores
  claim never panics

  var nodes = List.filled(2 * scores.size, Entry { score: withdrawn, item: 0 })
  for item, score in scores { nodes[scores.size + item] = Entry { score, item } }
  for at in reverse 1..scores.size {
    invariant every later in max(at, 1)..nodes.size { is_due(nodes[later], later, nodes, scores) }

    nodes[at] = better(nodes[2 * at], nodes[2 * at + 1])
  }

  Tournament { nodes, scores: proof_only(scores) }
}

// Returns none if every item has been withdrawn.
pub fn Tournament.winner(self) -> Size? {
  claim if result is some(winner) {
    winner < @scores.size and @scores[winner] >= 0 and every item, score in @scores {
      score < @scores[winner] or (score == @scores[winner] and winner <= item)
    }
  } else {
    every score in @scores { score == withdrawn }
  }

  prove every item in 0..@scores.size { is_no_worse(@nodes[1], @scores[item], item) } by {
    the_top_beats(@nodes, @scores, @scores.size + item)
  }

  top = try @nodes.get(1)
  proof holds_an_item(@nodes, @scores, 1)
  if top.score == withdrawn { none } else { top.item }
}

// Changes an item's score, and enters it again if it was withdrawn.
internal fn Tournament.enter(edit self, item: Size, score: Int) {
  require score >= 0
  proved require item < @scores.size

  claim @scores == (old @scores).with_item_at(item, score)
  claim never panics

  @replay(Entry { score, item })
}

internal fn Tournament.withdraw(edit self, item: Size) {
  proved require item < @scores.size

  claim @scores == (old @scores).with_item_at(item, withdrawn)
  claim never panics

  @replay(Entry { score: withdrawn, item })
}

// Most changes affect only a match or two, so this stops at the first whose winner stays the same.
fn Tournament.replay(edit self, entry: Entry) {
  proved require entry.item < @scores.size, entry.score >= withdrawn

  claim @scores == (old @scores).with_item_at(entry.item, entry.score)
  claim never panics

  @scores = proof_only(@scores.with_item_at(entry.item, entry.score))
  var at = @nodes.size / 2 + entry.item, winner = entry
  while @nodes[at] != winner {
    invariant is_due(winner, at, @nodes, @scores)
    invariant every other in 1..@nodes.size {
      other == at or is_due(@nodes[other], other, @nodes, @scores)
    }

    decreases at

    @nodes[at] = winner
    if at <= 1 { return }
    winner = better(winner, @nodes[at ^ 1])
    at /= 2
  }
}

fn better(a: Entry, b: Entry) -> Entry {
  if a.score > b.score or (a.score == b.score and a.item < b.item) { a } else { b }
}

// Whether a node should hold this entry, given the nodes below it.
spec fn is_due(entry: Entry, at: Int, nodes: [Entry], scores: [Int]) -> Bool {
  require 1 <= at < nodes.size, nodes.size == 2 * scores.size

  if at < scores.size { return entry == better(nodes[2 * at], nodes[2 * at + 1]) }
  entry.item == at - scores.size and entry.score == scores[at - scores.size]
}

spec fn is_played(nodes: [Entry], scores: [Int]) -> Bool {
  opaque

  nodes.size == 2 * scores.size
    and (every score in scores { score >= withdrawn })
    and every at in 1..nodes.size { is_due(nodes[at], at, nodes, scores) }
}

spec fn is_no_worse(entry: Entry, score: Int, item: Int) -> Bool {
  entry.score > score or (entry.score == score and entry.item <= item)
}

proof fn the_top_beats(nodes: [Entry], scores: [Int], at: Int) {
  require is_played(nodes, scores), 1 <= at < nodes.size
  decreases at

  claim is_no_worse(nodes[1], nodes[at].score, nodes[at].item)

  if at > 1 { the_top_beats(nodes, scores, at / 2) }
}

proof fn holds_an_item(nodes: [Entry], scores: [Int], at: Int) {
  require is_played(nodes, scores), 1 <= at < nodes.size
  decreases nodes.size - at

  claim scores.get(nodes[at].item) == nodes[at].score

  if at < scores.size {
    holds_an_item(nodes, scores, 2 * at)
    holds_an_item(nodes, scores, 2 * at + 1)
  }
}
