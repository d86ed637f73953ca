// Carries out a plan on the site's addresses.
part of directory

// What an address that no move claims holds afterwards.
pub fn Entry.after(self, plan: Plan, address: Address) -> Entry {
  page = @page(address) else return :gone
  step = plan.steps.get(page) else return self
  home = plan.home_of(page) else return :gone
  if step is :move(_, _) and self is not :replaced(_) { :moved(home) } else { :replaced(home) }
}

// Whether a move claims another page's address, and an editor has agreed to its takeovers.
pub spec fn Directory.is_taken_over(self, address: Address, plan: Plan) -> Bool {
  any page, step in plan.steps {
    step is :move(_, true) and step.claims(address, plan.index_name) and @is_anothers(address, page)
  }
}

pub fn Directory.reorganize(edit self, plan: Plan) {
  proved require plan.index_name == @index_name
  claim succeeds == every page, step in plan.steps { (old self).allows(plan, page, step) }
  claim if (old self).is_one_hop() { @is_one_hop() }
  claim if (old self).is_sound() { @has_right_aliases() }
  claim @remembers(old self)

  // Unless an editor agreed to its takeover, an address goes on leading to the same page or that
  // page's chosen successor, and one that was gone stays gone.
  claim if succeeds {
    every address: Address {
      if (old @entries).row(address) is not none and not (old self).is_taken_over(address, plan) {
        @leads_to(address)
          == if (old self).leads_to(address) is some(page) { plan.promised(page) } else { none }
      }
    }
  }

  // Wherever a page's visitors are promised to end up, there's a live page.
  claim if succeeds {
    every page: Address {
      if (old @entries).row(page) is some(:live(_)) and plan.promised(page) is some(home) {
        @entries.row(home) is some(:live(_))
      }
    }
  }

  // Even with a takeover, no page is overwritten. One that stays keeps its address, and one that
  // moves has its destination to itself.
  claim if succeeds {
    every page: Address {
      if (old @entries).row(page) is some(:live(title)) and not plan.steps.has(page) {
        @entries.row(page) == some(:live(title)) and not plan.arrivals.has(page)
      }
    }
  }

  claim if succeeds {
    every page, step in plan.steps {
      if step is :move(to, _) {
        @entries.row(to) == (old @entries).row(page) and plan.arrivals.get(to) == some(page)
      }
    }
  }

  // A review foretells the new redirects by `Entry.after`.
  claim if succeeds {
    every address: Address {
      if @entries.row(address) is some(entry) and entry.is_former() {
        not plan.arrivals.has(address)
          and (old @entries).row(address) is some(earlier)
          and entry == earlier.after(plan, address)
      }
    }
  }

  if plan.steps.any((page, step) => @conflict(plan, page, step) is not none) {
    fail Rejection.blocked
  }

  before = copy self
  @redirect_leavers(plan)
  @place_arrivals(plan, before)

  // Each claimed address now holds the one page that claimed it, or is its alias.
  prove every address, page in plan.arrivals {
    plan.steps.get(page) is some(step)
      and step is :move(to, _)
      and before.entries.row(page) is some(:live(_))
      and before.allows_claim(address, plan, page, step)
      and plan.arrivals.get(to) == some(page)
      and @entries.row(to) == before.entries.row(page)
      and (address == to
        or (@is_recorded_alias_of(address, to) and would_be_alias_of(address, to, @index_name)))
  }

  prove every page, step in plan.steps {
    every address: Address {
      if step.claims(address, @index_name) { plan.arrivals.get(address) == some(page) }
    }
  }

  prove every address: Address {
    if not plan.arrivals.has(address) {
      @entries.row(address)
        == if before.entries.row(address) is some(entry) {
          some(entry.after(plan, address))
        } else {
          none
        }
    }
  }
}

fn Directory.redirect_leavers(edit self, plan: Plan) {
  claim every address: Address {
    @entries.row(address)
      == if (old @entries).row(address) is some(entry) {
        some(entry.after(plan, address))
      } else {
        none
      }
  }

  before = copy @entries
  addresses = before.all().keys()
  for done, address in addresses {
    invariant every other: Address {
      @entries.row(other)
        == if before.row(other) is some(entry) and addresses[..done].has(other) {
          some(entry.after(plan, other))
        } else {
          before.row(other)
        }
    }

    entry = before.get(address) else panic("the address came from this table")
    updated = entry.after(plan, address)
    if updated != entry { @entries.put(address, updated) }
  }
}

fn Directory.place_arrivals(edit self, plan: Plan, before: Directory) {
  claim every address: Address {
    @entries.row(address)
      == if plan.arrivals.get(address) is some(page) {
        if plan.promised(page) is some(to) and to != address {
          some(:alias(to))
        } else {
          before.entries.row(page)
        }
      } else {
        (old @entries).row(address)
      }
  }

  for address, page in plan.arrivals {
    to = plan.home_of(page) else panic("only a move claims an address")
    entry = before.entries.get(page) else panic("a page that moves is live")
    @entries.put(address, if address == to { entry } else { :alias(to) })
  }
}
