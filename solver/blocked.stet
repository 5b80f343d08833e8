// Records, for each item, the colour groups that it can't join because a neighbour is in them.
//
// A bit for every item and group would take quadratic memory when many colours are fixed. So an
// item's row has a few bits for each of its neighbours, which nearly always covers every group, and
// later groups go in a hash set.

pub type Blocked {
  words: List<u64>,
  // An item's row is the words from its start up to the next item's.
  row_starts: List<Size>,
  beyond_rows: Set<(Size, Size)>,
}
  claim @row_starts.size > 0 and are_rows(@row_starts, @words.size)

const neighbours_per_word = 16

internal fn Blocked.new(degrees: [Size]) -> Blocked {
  proved require degrees.sum() <= 2 * u32.max_value()

  claim result.item_count() == degrees.size
  claim every item: Size, group: Size { not result.holds(item, group) }
  claim never panics

  var row_starts: List<Size> = [0], size = 0
  for item, degree in degrees {
    invariant size <= item + degrees[..item].sum()

    size += 1 + degree / neighbours_per_word
    row_starts.push(size)
  }

  Blocked { words: List.filled(size, u64(0)), row_starts, beyond_rows: Set() }
}

pub fn Blocked.item_count(self) -> Int { @row_starts.size - 1 }

pub fn Blocked.has(self, item: Size, group: Size) -> Bool {
  require item < @item_count()

  claim result == @holds(item, group)
  claim never panics

  at = @word_for(item, group) else return @beyond_rows.has((item, group))
  (@words[at] & bit_for(group)) != 0
}

// Returns false if the group was blocked already.
pub fn Blocked.add(edit self, item: Size, group: Size) -> Bool {
  require item < @item_count()

  claim result == not (old self).holds(item, group) and @item_count() == (old self).item_count()
  claim every i: Size, g: Size {
    @holds(i, g) == ((old self).holds(i, g) or (i == item and g == group))
  }

  claim never panics

  at = @word_for(item, group) else return @beyond_rows.add((item, group))
  is_new = (@words[at] & bit_for(group)) == 0
  @words[at] |= bit_for(group)
  is_new
}

pub fn Blocked.remove(edit self, item: Size, group: Size) {
  require item < @item_count()

  claim @item_count() == (old self).item_count()
  claim every i: Size, g: Size {
    @holds(i, g) == ((old self).holds(i, g) and (i != item or g != group))
  }

  claim never panics

  match @word_for(item, group) {
    some(at) => @words[at] &= ~bit_for(group)
    none => _ = @beyond_rows.swap_remove((item, group))
  }
}

fn Blocked.word_for(self, item: Size, group: Size) -> Int? {
  at = @row_starts[item] + group / 64
  if at < @row_starts[item + 1] { at } else { none }
}

fn bit_for(group: Size) -> u64 { u64(1) << (group % 64) }

// What `has` returns, or false if there's no such item.
pub spec fn Blocked.holds(self, item: Size, group: Size) -> Bool {
  opaque

  if item >= @item_count() { return false }
  at = @row_starts[item] + group / 64
  if at >= @row_starts[item + 1] { return @beyond_rows.has((item, group)) }
  @words.get(at) is some(word) and (word & bit_for(group)) != 0
}

// Whether rows that start here are apart, and all within this many words.
spec fn are_rows(starts: [Size], size: Int) -> Bool {
  opaque

  every later in 0..starts.size {
    starts[later] <= size and every earlier in 0..later { starts[earlier] < starts[later] }
  }
}
