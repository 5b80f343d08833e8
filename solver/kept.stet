// A stack of items to keep, and the trial of whether they can all be coloured within the limit.
//
// A new item can usually be given a colour while the others keep theirs. If it can't, a Search
// colours them all afresh, or shows that nothing could.

import ./draft { Draft }
import ./search { Search }
import ./terms { Terms }

pub type Kept {
  pub readonly items: List<Size>,
  // Once the trial has passed, this colours just those items.
  pub readonly draft: Draft,
  pub readonly trial: Trial,
}

pub type Trial = waiting | searching(Search) | passed | failed

// Starts with the essential items.
pub fn Kept.new(terms: Terms) -> Kept {
  items = terms.by_conflicts.filter(item => terms.stakes[item].is_essential)
  Kept { items, draft: Draft(terms), trial: :waiting }
}

// Adds an item to ones that have passed.
internal fn Kept.push(edit self, item: Size) {
  @items.push(item)
  if not @draft.place(item) { @trial = :waiting }
}

// Takes back the latest item that was pushed.
internal fn Kept.pop(edit self) {
  @draft.remove(@items.pop() else panic("no item was pushed"))
  @trial = :passed
}

// Makes the search's quick pass, or if that's done, takes one step of it.
internal fn Kept.advance(edit self) {
  terms = @draft.terms
  match replace(edit @trial, :waiting) {
    :waiting => {
      part = terms.rules.among(@items, terms.neighbours)
      if Search.start(part, terms.limit) is some(search) {
        @judge(search)
      } else {
        @trial = :failed
      }
    }
    :searching(earlier) => {
      var search = earlier
      search.run(1)
      @judge(search)
    }
    :passed | :failed => panic("the trial is over")
  }
}

fn Kept.judge(edit self, take search: Search) {
  if search.best is some(found) {
    @draft.recolour(@items, found.colours)
    @trial = :passed
  } else {
    @trial = if search.is_finished() { :failed } else { :searching(search) }
  }
}
