// An open change set, together with the site that it would change.
import ./address { Address }
import ./change_sets { ChangeId }
import ./plan { Plan }
import ./staleness { is_stale }
import ./state { State }

// It borrows the state, so its plan can't fall behind what's staged.
pub type Proposal {
  pub readonly state: read State,
  pub readonly id: ChangeId,
  pub readonly plan: Plan,
}
  claim @state.has_plan(@id, @plan)

// Fails unless the change set is open.
pub fn Proposal.new(state: State, id: ChangeId) -> Proposal {
  claim succeeds == state.change_sets.open.has(id)
  claim if succeeds { identical(result.state, state) and result.id == id }

  Proposal { state, id, plan: state.plan(id) }
}

pub fn Proposal.into_plan(take self) -> Plan { take @plan }

// The address that makes a page's step stale.
pub fn Proposal.stale_address(self, page: Address) -> Address? {
  staleness.cause(@state, @id, page)
}

pub fn Proposal.has_stale_step(self, page: Address) -> Bool {
  claim result == is_stale(@state, @id, page)

  @stale_address(page) is not none
}
