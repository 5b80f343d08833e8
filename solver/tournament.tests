type Score = Int where 0 <= it <= 3  // With so few, ties are common.
type Change = enter(u8, Score) | withdraw(u8)

fn plain_winner(scores: [Int?]) -> Size? {
  var winner: Size? = none, highest = -1
  for item, entry in scores {
    if entry is some(score) and score > highest { (winner, highest) = (item, score) }
  }

  winner
}

test "the winner is the first item with the highest score" (start: [Score], changes: [Change]) {
  var tournament = Tournament(start.map(score => Int(score)))
  var scores: List<Int?> = start.map(score => some(Int(score)))
  expect tournament.winner() == plain_winner(scores)
  if scores.is_empty() { return }
  for change in changes {
    match change {
      :enter(pick, score) => {
        tournament.enter(Int(pick) % scores.size, score)
        scores[Int(pick) % scores.size] = score
      }
      :withdraw(pick) => {
        tournament.withdraw(Int(pick) % scores.size)
        scores[Int(pick) % scores.size] = none
      }
    }

    expect tournament.winner() == plain_winner(scores)
  }
}
