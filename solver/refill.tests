import tasks
import /test/numbers { numbers }
import /tests/samples { Sample }
import ./draft { Draft }
import ./rules { Rules }
import ./sample_rules { rules_of }
import ./terms { Stake }

// Starts from a fit in which the first items have these colours, which use up the limit, and the
// others are left out. It fails the test if granting takes longer than the problem's size allows.
fn refilled(rules: Rules, colours: [Int]) -> List<Int?> {
  stakes = List.filled(rules.item_count(), Stake {})
  entries = rules.item_count() + rules.conflicts.size
  tasks.isolated(tasks.Limits { cpu: :total(4us * entries + 1ms) }, () => {
    terms = Terms(rules, stakes, Set.of(colours).size)
    var draft = Draft(terms)
    draft.recolour(List.filled_by(colours.size, item => item), colours)
    fit = greedy.finish(draft) else panic("no item is essential")
    expect fit.cost == rules.item_count() - colours.size
    found = with_wishes_granted(terms, fit)
    expect found.cost == found.colours.count(given => given is none)
    found.colours
  })
}

test "a left-out item opens a colour in place of one that a wish has freed, and others share it" {
  rules = rules_of(Sample {
    size: 5,
    restrictions: [(2, [8]), (3, [8]), (4, [6, 7])],
    preferences: [(1, 0)],
  })

  expect refilled(rules, [0, 1]) == [0, 0, 8, 8, none]
}

test "an unrestricted item takes a freed colour, and then its preferred one when that's opened" {
  rules = rules_of(Sample {
    size: 5,
    conflicts: [(0, 3), (1, 3), (2, 3)],
    restrictions: [(4, [8])],
    preferences: [(1, 0), (2, 0), (3, 8)],
  })

  expect refilled(rules, [0, 1, 2]) == [0, 0, 0, 8, 8]
}

// Each kept item has a colour of its own. Item 1 gives that up for item 0's, which lets a left-out
// item open its fixed colour. Another kept item prefers that one, and so on. The hub is allowed all
// of the fixed colours, but conflicts with their items.
test "a long chain of wishes and openings takes linear time, even beside a hub" {
  (length, is_backwards) = (20_000, each(false, true))
  hub = 2 * length - 2
  var rules = rules_of(Sample { size: hub + 1, preferences: [(1, 0)] })
  for at in 0..length - 2 {
    fixed = length + at
    rules.prefer(if is_backwards { length - 1 - at } else { 2 + at }, fixed)
    rules.restrict(fixed, [fixed])
    rules.add_conflict(fixed, hub)
  }

  rules.restrict(hub, List.filled_by(length - 2, at => length + at))
  colours = refilled(rules, numbers(length))
  expect rules.preferences.all((item, colour) => colours[item] == colour)
  expect colours.find(none) == hub
}
