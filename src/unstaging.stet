// UNDO and TRANSFER, which take steps out of a change set.
import ./address { Address }
import ./change_sets { ChangeId, ChangeSets }
import ./rejection { Rejection }
import ./staging { Pages }
import ./staleness { is_stale }
import ./state { State }

// Returns the number of steps that were removed.
pub fn undo(edit state: State, id: ChangeId, pages: Pages) -> Size {
  claim state.change_sets.has_no_new_steps(old state.change_sets)

  matching = staged_pages(state, id, pages)
  for page in matching { state.change_sets.unstage(id, page) }

  matching.size
}

// Hands the steps that `undo` would remove to another change set. Returns their pages, in order.
pub fn transfer(edit state: State, from: ChangeId, to: ChangeId, pages: Pages) -> List<Address> {
  spec was = old state.change_sets

  claim if succeeds { transfers_exactly(was, state.change_sets, from, to, pages) }
  claim if succeeds { was.open.has(from) and was.open.has(to) }
  claim identical(state.change_sets.open, was.open)
  claim if fails { identical(state, old state) }

  // No step is overwritten: only the change set that they're taken from has any changed.
  claim every id: ChangeId {
    every page: Address {
      if id != from and was.step(id, page) is some(step) {
        state.change_sets.step(id, page) == some(step)
      }
    }
  }

  // None is lost or doubled: between them, the two have the same steps for each page as before.
  claim every page: Address {
    (mine, theirs) = (state.change_sets.step(from, page), state.change_sets.step(to, page))
    (mine, theirs) == (was.step(from, page), was.step(to, page))
      or (theirs, mine) == (was.step(from, page), was.step(to, page))
  }

  // A transfer is no way around a stale step, and doesn't make one stale.
  claim if succeeds {
    every page: Address {
      if pages.include(page) and was.step(from, page) is not none {
        is_stale(state, to, page) == is_stale(old state, from, page)
      }
    }
  }

  state.change_sets.check_open(from)
  state.change_sets.check_open(to)
  if from == to { fail Rejection.same_change_set }

  matching = staged_pages(state, from, pages)
  state.change_sets.transfer(from, to, matching)
  matching
}

// Each step for these pages has gone across as it was, and every other step is where it was.
pub spec fn transfers_exactly(
  before: ChangeSets,
  after: ChangeSets,
  from: ChangeId,
  to: ChangeId,
  pages: Pages,
) -> Bool {
  every id: ChangeId {
    every page: Address {
      is_sent = pages.include(page) and before.step(from, page) is not none
      if is_sent and id == to {
        before.step(to, page) is none and after.has_step_of(before, from, to, page)
      } else if is_sent and id == from {
        after.step(from, page) is none
      } else {
        after.has_step_of(before, id, id, page)
      }
    }
  }
}

// Those of the pages that have a step, in order. It fails if there are none.
fn staged_pages(state: State, id: ChangeId, pages: Pages) -> List<Address> {
  claim if succeeds {
    every page: Address {
      result.has(page) == (pages.include(page) and state.change_sets.step(id, page) is not none)
    }
  }

  matching = state.plan(id).steps.keys().filter(page => match pages {
    :one(named) => page == named
    :under(folder) => page.starts_with(folder)
  })

  if matching.is_empty() {
    if pages is :one(named) and state.directory.is_any_pages_alias(named) { fail Rejection.no_page }
    fail Rejection.no_match
  }

  matching
}
