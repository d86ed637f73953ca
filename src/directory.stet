// Every address that the site has ever had, and what a visitor finds there.
part indexing

import server/store
import ./address { Address, IndexName, aliases, would_be_alias_of }
import ./plan { Plan, Step }
import ./rejection { Clash, Rejection }

pub const max_addresses = 500_000

pub type Title = Text where 1 <= it.size <= 300

pub type Entry =
  | live(title: Title)
  | moved(to: Address)     // The page that was here is now there.
  | replaced(by: Address)  // Another page stands in for the one that was here.
  | gone
  | alias(of: Address)  // The web server gives that page here too.

pub fn Entry.redirect(self) -> Address? {
  match self {
    :moved(page) | :replaced(page) => page
    :live(_) | :alias(_) | :gone => none
  }
}

// The page that a visitor ends up on, if this is the entry for their address.
fn Entry.page(self, address: Address) -> Address? {
  match self {
    :live(_) => address
    :alias(page) | :moved(page) | :replaced(page) => page
    :gone => none
  }
}

// Whether the address belongs in the redirect table.
pub fn Entry.is_former(self) -> Bool { self is :moved(_) | :replaced(_) | :gone }

pub data EntryIndexes { redirect: store.Index<Address>, alias: store.Index<Address> }

pub EntryIndexes is store.Indexes<Address, Entry> {
  fn add_keys(edit self, _address: Address, entry: Entry) {
    if entry.redirect() is some(page) { @redirect.add(page) }
    if entry is :alias(page) { @alias.add(page) }
  }
}

pub type Directory {
  pub readonly entries: store.Table<Address, Entry, store.InMemory, EntryIndexes> = store.Table(),
  pub readonly index_name: IndexName? = none,  // No page has aliases until it's set.
}

pub Directory is store.Tables

pub fn Directory.new() -> Directory { Directory {} }

// ## What always holds

// Every redirect and alias ends at a live page, so there's no chain and no loop.
pub spec fn Directory.is_one_hop(self) -> Bool {
  every address: Address {
    if @entries.row(address) is some(:moved(page) | :replaced(page) | :alias(page)) {
      @entries.row(page) is some(:live(_))
    }
  }
}

// Each page has just the aliases that the index name gives it, so none of them is a former address.
pub spec fn Directory.has_right_aliases(self) -> Bool {
  every page: Address {
    every address: Address {
      @is_recorded_alias_of(address, page)
        == (@entries.row(page) is some(:live(_)) and would_be_alias_of(address, page, @index_name))
    }
  }
}

pub spec fn Directory.is_sound(self) -> Bool { @is_one_hop() and @has_right_aliases() }

pub spec fn Directory.remembers(self, earlier: Directory) -> Bool {
  every address: Address {
    if earlier.entries.row(address) is not none { @entries.row(address) is not none }
  }
}

// ## Looking up

pub fn Directory.is_live(self, address: Address) -> Bool { @entries.get(address) is some(:live(_)) }

pub fn Directory.is_any_pages_alias(self, address: Address) -> Bool {
  @entries.get(address) is some(:alias(_))
}

// The page that a visitor to this address ends up on.
pub fn Directory.page_at(self, address: Address) -> Address? {
  (try @entries.get(address)).page(address)
}

pub spec fn Directory.is_recorded_alias_of(self, address: Address, page: Address) -> Bool {
  @entries.row(address) is some(:alias(of)) and of == page
}

// A page's aliases, in order.
pub fn Directory.aliases_of(self, page: Address) -> List<Address> {
  claim every address: Address { result.has(address) == @is_recorded_alias_of(address, page) }

  @entries.all_with_key(it => it.alias, page).keys()
}

pub spec fn Directory.redirects(self, address: Address, page: Address) -> Bool {
  @entries.row(address) is some(:moved(to) | :replaced(to)) and to == page
}

// The addresses that redirect to a page.
pub fn Directory.former_addresses(self, page: Address) -> List<Address> {
  claim every address: Address { result.has(address) == @redirects(address, page) }

  @entries.all_with_key(it => it.redirect, page).keys()
}

// All the addresses that lead to a page: its own and its aliases, and then its former ones.
pub fn Directory.addresses_of(self, page: Address) -> List<Address> {
  claim every address: Address { result.has(address) == @is_address_of(address, page) }

  ([page] + @aliases_of(page)).sorted() + @former_addresses(page)
}

pub spec fn Directory.is_address_of(self, address: Address, page: Address) -> Bool {
  address == page or @is_recorded_alias_of(address, page) or @redirects(address, page)
}

// The live pages in a folder and in all the folders below it, in order of address.
pub fn Directory.pages_under(self, folder: Address) -> List<(Address, Title)> {
  claim every (page, _) in result { page.starts_with(folder) }

  var pages = List<(Address, Title)>()
  for row in @entries.all().with_prefix(folder) {
    if row.value() is :live(title) { pages.push((row.key(), title)) }
  }

  pages
}

// ## Taking inventory

// Adds a page, or changes its title.
pub fn Directory.put_page(edit self, address: Address, title: Title) {
  // A new page never takes a former address.
  claim if succeeds { (old @entries).row(address) is none | some(:live(_)) }
  claim if succeeds and (old self).is_sound() { @is_sound() }

  // Apart from the page, it only adds aliases of it, at addresses that were free.
  claim every other: Address {
    other == address
      or @entries.row(other) == (old @entries).row(other)
      or ((old @entries).row(other) is none and would_be_alias_of(other, address, @index_name))
  }

  if not @is_live(address) {
    if @entries.has(address) or aliases(address, @index_name).any(alias => @entries.has(alias)) {
      fail Rejection.taken
    }

    @add_aliases(address)
  }

  @entries.put(address, :live(title))
  @check_size()
}

// Records an address from a reorganization that was made without the console. `successor` may
// itself be a former address, and is none if the page is gone.
pub fn Directory.add_former(edit self, address: Address, successor: Address?) {
  claim if succeeds { (old @entries).row(address) is none }
  claim if succeeds and (old self).is_sound() { @is_sound() }
  claim every other: Address {
    @entries.row(other) == (old @entries).row(other)
      or ((old @entries).row(other) is none
        and (other == address or would_be_alias_of(other, address, @index_name)))
  }

  @check_can_add(address)
  if successor is some(unknown) and not @entries.has(unknown) { fail Rejection.no_page }
  page = if successor is some(known) { @page_at(known) } else { none }
  entry: Entry = if page is some(live) { :replaced(live) } else { :gone }
  @entries.put(address, entry)
  @bring_in_aliases(address, entry)
  @check_size()
}

fn Directory.check_can_add(self, address: Address) {
  if @entries.has(address) { fail Rejection.taken }
  if @entries.size() >= max_addresses { fail Rejection.full }
}

fn Directory.add_aliases(edit self, page: Address) {
  claim every address: Address {
    @entries.row(address)
      == if would_be_alias_of(address, page, @index_name) {
        some(:alias(page))
      } else {
        (old @entries).row(address)
      }
  }

  for alias in aliases(page, @index_name) { @entries.put(alias, :alias(page)) }
}

// The page that was once at a former address had aliases too. Those that are unknown share its
// fate.
fn Directory.bring_in_aliases(edit self, former: Address, entry: Entry) {
  claim every address: Address {
    @entries.row(address)
      == if (old @entries).row(address) is none
          and would_be_alias_of(address, former, @index_name) {
            some(entry)
          } else {
            (old @entries).row(address)
          }
  }

  for address in aliases(former, @index_name) {
    if not @entries.has(address) { @entries.put(address, entry) }
  }
}

fn Directory.check_size(self) {
  if @entries.size() > max_addresses { fail Rejection.full }
}

// ## Reorganizing

// Why a page's step can't be carried out.
pub type Conflict =
  | not_live
  | occupied(to: Address)  // A page that isn't leaving is there.
  | contested(to: Address, rival: Address)  // Another page is moving there too.
  | contested_alias(address: Address, rival: Address)  // It would be an alias for one of the two.
  | takeover(of: Address)  // It's another page's, and no editor has agreed.
  | no_successor(successor: Address)  // That isn't a live page.
  | successor_leaves(successor: Address)  // That page is being merged or retired too.

// Whether a page's step can be carried out.
pub spec fn Directory.allows(self, plan: Plan, page: Address, step: Step) -> Bool {
  @entries.row(page) is some(:live(_))
    and (every address: Address {
      if step.claims(address, plan.index_name) { @allows_claim(address, plan, page, step) }
    })
    and if step.successor() is some(successor) {
      @entries.row(successor) is some(:live(_)) and plan.keeps(successor)
    }
}

pub spec fn Directory.allows_claim(
  self,
  address: Address,
  plan: Plan,
  page: Address,
  step: Step,
) -> Bool {
  (if @entries.row(address) is some(:live(_)) { plan.steps.has(address) })
    and (if @entries.row(address) is some(:alias(owner)) { plan.steps.has(owner) })
    and (if plan.arrivals.get(address) is some(claimant) { claimant == page })
    and (if @is_anothers(address, page) { step is :move(_, true) })
}

pub fn Directory.conflict(self, plan: Plan, page: Address, step: Step) -> Conflict? {
  claim (result is none) == @allows(plan, page, step)

  if not @is_live(page) { return :not_live }
  for address in step.claimed(plan.index_name) {
    if @conflict_at(address, plan, page, step) is some(conflict) { return conflict }
  }

  if step.successor() is some(successor) {
    if not @is_live(successor) { return :no_successor(successor) }
    if not plan.keeps(successor) { return :successor_leaves(successor) }
  }

  none
}

// Why a page's move can't have one of the addresses that it claims.
fn Directory.conflict_at(
  self,
  address: Address,
  plan: Plan,
  page: Address,
  step: Step,
) -> Conflict? {
  claim (result is none) == @allows_claim(address, plan, page, step)

  if @is_live(address) and not plan.steps.has(address) { return :occupied(address) }
  if @entries.get(address) is some(:alias(owner)) and not plan.steps.has(owner) {
    return :occupied(address)
  }

  if plan.arrivals.get(address) is some(rival) and rival != page {
    is_shared_destination = [page, rival].all(mover => plan.home_of(mover) == some(address))
    return if is_shared_destination {
      :contested(address, rival)
    } else {
      :contested_alias(address, rival)
    }
  }

  if @is_anothers(address, page) and step is not :move(_, true) { return :takeover(address) }
  none
}

// Whether an address is the address, an alias or a former address of some page other than this one.
pub fn Directory.is_anothers(self, address: Address, page: Address) -> Bool {
  entry = @entries.get(address) else return false
  address != page and entry != :alias(page) and entry != :moved(page)
}

// No address is ever forgotten, so each new one that a move claims takes up room.
pub fn Directory.has_room_for(self, plan: Plan) -> Bool {
  @entries.size() + plan.arrivals.count((to, _) => not @entries.has(to)) <= max_addresses
}

// What an address that no move claims holds afterwards.
pub fn Entry.after(self, plan: Plan, address: Address) -> Entry {
  page = @page(address) else return :gone
  step = plan.steps.get(page) else return self
  home = plan.home_of(page) else return :gone
  if step is :move(_, _) and self is not :replaced(_) { :moved(home) } else { :replaced(home) }
}

pub spec fn Directory.leads_to(self, address: Address) -> Address? {
  match @entries.row(address) {
    some(:live(_)) => address
    some(:alias(page) | :moved(page) | :replaced(page)) => page
    some(:gone) | none => none
  }
}

// Whether a move claims another page's address, and an editor has agreed to its takeovers.
pub spec fn Directory.is_taken_over(self, address: Address, plan: Plan) -> Bool {
  any page, step in plan.steps {
    step is :move(_, true) and step.claims(address, plan.index_name) and @is_anothers(address, page)
  }
}

pub fn Directory.reorganize(edit self, plan: Plan) {
  proved require plan.index_name == @index_name
  claim succeeds == every page, step in plan.steps { (old self).allows(plan, page, step) }
  claim if (old self).is_one_hop() { @is_one_hop() }
  claim if (old self).is_sound() { @has_right_aliases() }
  claim @remembers(old self)

  // Unless an editor agreed to its takeover, an address goes on leading to the same page or that
  // page's chosen successor, and one that was gone stays gone.
  claim if succeeds {
    every address: Address {
      if (old @entries).row(address) is not none and not (old self).is_taken_over(address, plan) {
        @leads_to(address)
          == if (old self).leads_to(address) is some(page) { plan.promised(page) } else { none }
      }
    }
  }

  // Wherever a page's visitors are promised to end up, there's a live page.
  claim if succeeds {
    every page: Address {
      if (old @entries).row(page) is some(:live(_)) and plan.promised(page) is some(home) {
        @entries.row(home) is some(:live(_))
      }
    }
  }

  // Even with a takeover, no page is overwritten. One that stays keeps its address, and one that
  // moves has its destination to itself.
  claim if succeeds {
    every page: Address {
      if (old @entries).row(page) is some(:live(title)) and not plan.steps.has(page) {
        @entries.row(page) == some(:live(title)) and not plan.arrivals.has(page)
      }
    }
  }

  claim if succeeds {
    every page, step in plan.steps {
      if step is :move(to, _) {
        @entries.row(to) == (old @entries).row(page) and plan.arrivals.get(to) == some(page)
      }
    }
  }

  // A review foretells the new redirects by `Entry.after`.
  claim if succeeds {
    every address: Address {
      if @entries.row(address) is some(entry) and entry.is_former() {
        not plan.arrivals.has(address)
          and (old @entries).row(address) is some(earlier)
          and entry == earlier.after(plan, address)
      }
    }
  }

  if plan.steps.any((page, step) => @conflict(plan, page, step) is not none) {
    fail Rejection.blocked
  }

  before = copy self
  @redirect_leavers(plan)
  @place_arrivals(plan, before)

  // Each claimed address now holds the one page that claimed it, or is its alias.
  prove every address, page in plan.arrivals {
    plan.steps.get(page) is some(step)
      and step is :move(to, _)
      and before.entries.row(page) is some(:live(_))
      and before.allows_claim(address, plan, page, step)
      and plan.arrivals.get(to) == some(page)
      and @entries.row(to) == before.entries.row(page)
      and (address == to
        or (@is_recorded_alias_of(address, to) and would_be_alias_of(address, to, @index_name)))
  }

  prove every page, step in plan.steps {
    every address: Address {
      if step.claims(address, @index_name) { plan.arrivals.get(address) == some(page) }
    }
  }

  prove every address: Address {
    if not plan.arrivals.has(address) {
      @entries.row(address)
        == if before.entries.row(address) is some(entry) {
          some(entry.after(plan, address))
        } else {
          none
        }
    }
  }
}

fn Directory.redirect_leavers(edit self, plan: Plan) {
  claim every address: Address {
    @entries.row(address)
      == if (old @entries).row(address) is some(entry) {
        some(entry.after(plan, address))
      } else {
        none
      }
  }

  before = copy @entries
  addresses = before.all().keys()
  for done, address in addresses {
    invariant every other: Address {
      @entries.row(other)
        == if before.row(other) is some(entry) and addresses[..done].has(other) {
          some(entry.after(plan, other))
        } else {
          before.row(other)
        }
    }

    entry = before.get(address) else panic("the address came from this table")
    updated = entry.after(plan, address)
    if updated != entry { @entries.put(address, updated) }
  }
}

fn Directory.place_arrivals(edit self, plan: Plan, before: Directory) {
  claim every address: Address {
    @entries.row(address)
      == if plan.arrivals.get(address) is some(page) {
        if plan.promised(page) is some(to) and to != address {
          some(:alias(to))
        } else {
          before.entries.row(page)
        }
      } else {
        (old @entries).row(address)
      }
  }

  for address, page in plan.arrivals {
    to = plan.home_of(page) else panic("only a move claims an address")
    entry = before.entries.get(page) else panic("a page that moves is live")
    @entries.put(address, if address == to { entry } else { :alias(to) })
  }
}
