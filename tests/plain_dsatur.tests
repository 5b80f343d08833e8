// The quick pass as NOTES.md describes it, which works everything out afresh for each item. It
// calls nothing of the package's.

import /test/numbers { numbers }
import ./samples { Sample }

// Returns each item's colour, or none if it comes to an item that has no colour left.
pub fn plain_dsatur(sample: Sample) -> List<Int>? {
  neighbours = List.filled_by(sample.size, item => sample.neighbours_of(item))
  choices = List.filled_by(sample.size, item => sample.choices_of(item))
  var waiting = numbers(sample.size), colours = Map<Int, Int>()
  while waiting.find_min_by(item => turn(item, neighbours[item], choices[item], colours))
      is some(at) {
    item = waiting.remove(at)
    taken = colours_of(neighbours[item], colours)
    in_use = colours.values()
    colours[item] = match choices[item] {
      some(listed) => try listed.filter(colour => not taken.has(colour)).min_by(colour => {
        allowed_by = choices.count(choice => choice is some(list) and list.has(colour))
        (not in_use.has(colour), -allowed_by, colour)
      })
      none => in_use.first_where(colour => not taken.has(colour)) else lowest_outside(in_use)
    }
  }

  List.filled_by(sample.size, item => colours[item])
}

// The item with the lowest turn goes next.
fn turn(
  item: Int,
  neighbours: [Int],
  choice: List<Int>?,
  colours: Map<Int, Int>,
) -> (Bool, Int, Int, Int) {
  taken = colours_of(neighbours, colours)
  freedom = match choice {
    some(listed) => listed.count(colour => not taken.has(colour))
    none => -taken.size
  }

  (choice is none, freedom, -neighbours.count(other => not colours.has(other)), item)
}

fn colours_of(items: [Int], colours: Map<Int, Int>) -> Set<Int> {
  Set.of(items.filter_map(item => colours.get(item)))
}

fn lowest_outside(colours: [Int]) -> Int {
  var colour = 0
  while colours.has(colour) { colour += 1 }
  colour
}
