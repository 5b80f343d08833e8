type Item = Int where 0 <= it < 3

// These are at the edges of rows of one, two and three words.
const groups: List<Size> = [0, 63, 64, 127, 128, 191, 192, 5000]

test "it agrees with a plain list of pairs" (changes: [(Item, u8, Bool)]) {
  var blocked = Blocked([0, 16, 40]), pairs = List<(Int, Int)>()
  for (item, pick, is_added) in changes {
    group = groups[Int(pick) % groups.size]
    if is_added {
      expect blocked.add(item, group) == not pairs.has((item, group))
      pairs.push((item, group))
    } else {
      blocked.remove(item, group)
      pairs.retain(pair => pair != (item, group))
    }

    for other in 0..3 {
      expect groups.all(g => blocked.has(other, g) == pairs.has((other, g)))
    }
  }
}
