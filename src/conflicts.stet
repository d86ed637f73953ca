// Whether the site allows a plan's steps, and if not, why.
part of directory

// Why a page's step can't be carried out.
pub type Conflict =
  | not_live
  | occupied(to: Address)  // A page that isn't leaving is there.
  | contested(to: Address, rival: Address)  // Another page is moving there too.
  | contested_alias(address: Address, rival: Address)  // It would be an alias for one of the two.
  | takeover(of: Address)  // It's another page's, and no editor has agreed.
  | no_successor(successor: Address)  // That isn't a live page.
  | successor_leaves(successor: Address)  // That page is being merged or retired too.

// Whether a page's step can be carried out.
pub spec fn Directory.allows(self, plan: Plan, page: Address, step: Step) -> Bool {
  @entries.row(page) is some(:live(_))
    and (every address: Address {
      if step.claims(address, plan.index_name) { @allows_claim(address, plan, page, step) }
    })
    and if step.successor() is some(successor) {
      @entries.row(successor) is some(:live(_)) and plan.keeps(successor)
    }
}

pub spec fn Directory.allows_claim(
  self,
  address: Address,
  plan: Plan,
  page: Address,
  step: Step,
) -> Bool {
  (if @entries.row(address) is some(:live(_)) { plan.steps.has(address) })
    and (if @entries.row(address) is some(:alias(owner)) { plan.steps.has(owner) })
    and (if plan.arrivals.get(address) is some(claimant) { claimant == page })
    and (if @is_anothers(address, page) { step is :move(_, true) })
}

pub fn Directory.conflict(self, plan: Plan, page: Address, step: Step) -> Conflict? {
  claim (result is none) == @allows(plan, page, step)

  if not @is_live(page) { return :not_live }
  for address in step.claimed(plan.index_name) {
    if @conflict_at(address, plan, page, step) is some(conflict) { return conflict }
  }

  if step.successor() is some(successor) {
    if not @is_live(successor) { return :no_successor(successor) }
    if not plan.keeps(successor) { return :successor_leaves(successor) }
  }

  none
}

// Why a page's move can't have one of the addresses that it claims.
fn Directory.conflict_at(
  self,
  address: Address,
  plan: Plan,
  page: Address,
  step: Step,
) -> Conflict? {
  claim (result is none) == @allows_claim(address, plan, page, step)

  if @is_live(address) and not plan.steps.has(address) { return :occupied(address) }
  if @entries.get(address) is some(:alias(owner)) and not plan.steps.has(owner) {
    return :occupied(address)
  }

  if plan.arrivals.get(address) is some(rival) and rival != page {
    is_shared_destination = [page, rival].all(mover => plan.home_of(mover) == some(address))
    return if is_shared_destination {
      :contested(address, rival)
    } else {
      :contested_alias(address, rival)
    }
  }

  if @is_anothers(address, page) and step is not :move(_, true) { return :takeover(address) }
  none
}

// Whether an address is the address, an alias or a former address of some page other than this one.
pub fn Directory.is_anothers(self, address: Address, page: Address) -> Bool {
  entry = @entries.get(address) else return false
  address != page and entry != :alias(page) and entry != :moved(page)
}

// No address is ever forgotten, so each new one that a move claims takes up room.
pub fn Directory.has_room_for(self, plan: Plan) -> Bool {
  @entries.size() + plan.arrivals.count((to, _) => not @entries.has(to)) <= max_addresses
}
