// Records, for each item, the colour groups that it can't join because a neighbour is in them.
//
// A bit for every item and group would take quadratic memory when many colours are fixed. So an
// item's row has a few bits for each of its neighbours, which nearly always covers every group, and
// later groups go in a hash set.

pub type Blocked {
  words: List<u64>,
  // An item's row is the words from its start up to the next item's.
  row_starts: List<Size>,
  beyond_rows: Set<(Size, Size)>,
}

const neighbours_per_word = 16

pub fn Blocked.new(degrees: [Size]) -> Blocked {
  var row_starts: List<Size> = [0], size = 0
  for degree in degrees {
    size += 1 + degree / neighbours_per_word
    row_starts.push(size)
  }

  Blocked { words: List.filled(size, u64(0)), row_starts, beyond_rows: Set() }
}

pub fn Blocked.has(self, item: Size, group: Size) -> Bool {
  at = @word_for(item, group) else return @beyond_rows.has((item, group))
  (@words[at] & bit_for(group)) != 0
}

// Returns false if the group was blocked already.
pub fn Blocked.add(edit self, item: Size, group: Size) -> Bool {
  at = @word_for(item, group) else return @beyond_rows.add((item, group))
  is_new = (@words[at] & bit_for(group)) == 0
  @words[at] |= bit_for(group)
  is_new
}

pub fn Blocked.remove(edit self, item: Size, group: Size) {
  match @word_for(item, group) {
    some(at) => @words[at] &= ~bit_for(group)
    none => _ = @beyond_rows.swap_remove((item, group))
  }
}

fn Blocked.word_for(self, item: Size, group: Size) -> Int? {
  at = @row_starts[item] + group / 64
  if at < @row_starts[item + 1] { at } else { none }
}

fn bit_for(group: Size) -> u64 { u64(1) << (group % 64) }
