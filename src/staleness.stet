// A step goes stale when another publication alters a page that it's about. Its addresses may then
// name a page that the editor didn't mean, or one that holds more than they meant to retire.
//
// Time is told by counting publications. A step has the count from when it was staged, and an
// address has the count from when it was last altered.
import ./address { Address, with_aliases }
import ./change_sets { ChangeId, ChangeSets, Staged }
import ./plan { Plan }
import ./state { State }

// Whether, since a step was staged, the page that it retires has taken in another, or a page has
// left or moved to an address that it names or claims.
pub spec fn is_stale(state: State, id: ChangeId, page: Address) -> Bool {
  staged = state.change_sets.steps.row((id, page)) else return false
  if staged.step is :retire(_)
      and state.change_sets.took_in.row(page) is some(count)
      and count > staged.publication_count {
    return true
  }

  any address: Address {
    staged.step.names(page, address, state.directory.index_name)
      and state.change_sets.changed_hands.row(address) is some(count)
      and count > staged.publication_count
  }
}

// If a page's step was stale before, then it still is, or it has been removed.
pub spec fn stays_stale(before: State, after: State, id: ChangeId, page: Address) -> Bool {
  if is_stale(before, id, page) {
    is_stale(after, id, page) or after.change_sets.step(id, page) is none
  }
}

// The address that makes a page's step stale, which is the page's own if that was altered.
pub fn cause(state: State, id: ChangeId, page: Address) -> Address? {
  claim (result is not none) == is_stale(state, id, page)

  change_sets = state.change_sets
  Staged { step, publication_count } = try change_sets.steps.get((id, page))
  if step is :retire(_)
      and change_sets.took_in.get(page) is some(count)
      and count > publication_count {
    return page
  }

  var named = [page] + step.claimed(state.directory.index_name)
  if step.successor() is some(successor) { named.push(successor) }
  for address in named {
    if change_sets.changed_hands.get(address) is some(count) and count > publication_count {
      return address
    }
  }

  none
}

// Records what a publication altered, which makes other change sets' steps stale. Its change set
// has to be marked as published first, so that the count includes it.
pub fn record(edit change_sets: ChangeSets, published: Plan) {
  index_name = published.index_name
  for page, step in published.steps {
    for address in with_aliases(page, index_name) + step.claimed(index_name) {
      change_sets.mark_changed_hands(address)
    }

    if step.successor() is some(successor) { change_sets.mark_took_in(successor) }
  }
}
