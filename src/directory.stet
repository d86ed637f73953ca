// Every address that the site has ever had, and what a visitor finds there. This file has the
// rules and the lookups, and only its parts can change an entry.
part conflicts, indexing, inventory, reorganizing

import server/store
import ./address { Address, IndexName, aliases, would_be_alias_of }
import ./plan { Plan, Step }
import ./rejection { Clash, Rejection }

pub const max_addresses = 500_000

pub type Title = Text where 1 <= it.size <= 300

pub type Entry =
  | live(title: Title)
  | moved(to: Address)     // The page that was here is now there.
  | replaced(by: Address)  // Another page stands in for the one that was here.
  | gone
  | alias(of: Address)  // The web server gives that page here too.

pub fn Entry.redirect(self) -> Address? {
  match self {
    :moved(page) | :replaced(page) => page
    :live(_) | :alias(_) | :gone => none
  }
}

// The page that a visitor ends up on, if this is the entry for their address.
fn Entry.page(self, address: Address) -> Address? {
  match self {
    :live(_) => address
    :alias(page) | :moved(page) | :replaced(page) => page
    :gone => none
  }
}

// Whether the address belongs in the redirect table.
pub fn Entry.is_former(self) -> Bool { self is :moved(_) | :replaced(_) | :gone }

pub data EntryIndexes { redirect: store.Index<Address>, alias: store.Index<Address> }

pub EntryIndexes is store.Indexes<Address, Entry> {
  fn add_keys(edit self, _address: Address, entry: Entry) {
    if entry.redirect() is some(page) { @redirect.add(page) }
    if entry is :alias(page) { @alias.add(page) }
  }
}

pub type Directory {
  pub readonly entries: store.Table<Address, Entry, store.InMemory, EntryIndexes> = store.Table(),
  pub readonly index_name: IndexName? = none,  // No page has aliases until it's set.
}

pub Directory is store.Tables

pub fn Directory.new() -> Directory { Directory {} }

// ## What always holds

// Every redirect and alias ends at a live page, so there's no chain and no loop.
pub spec fn Directory.is_one_hop(self) -> Bool {
  every address: Address {
    if @entries.row(address) is some(:moved(page) | :replaced(page) | :alias(page)) {
      @entries.row(page) is some(:live(_))
    }
  }
}

// Each page has just the aliases that the index name gives it, so none of them is a former address.
pub spec fn Directory.has_right_aliases(self) -> Bool {
  every page: Address {
    every address: Address {
      @is_recorded_alias_of(address, page)
        == (@entries.row(page) is some(:live(_)) and would_be_alias_of(address, page, @index_name))
    }
  }
}

pub spec fn Directory.is_sound(self) -> Bool { @is_one_hop() and @has_right_aliases() }

pub spec fn Directory.remembers(self, earlier: Directory) -> Bool {
  every address: Address {
    if earlier.entries.row(address) is not none { @entries.row(address) is not none }
  }
}

// ## Looking up

pub fn Directory.is_live(self, address: Address) -> Bool { @entries.get(address) is some(:live(_)) }

pub fn Directory.is_any_pages_alias(self, address: Address) -> Bool {
  @entries.get(address) is some(:alias(_))
}

// The page that a visitor to this address ends up on.
pub fn Directory.page_at(self, address: Address) -> Address? {
  (try @entries.get(address)).page(address)
}

pub spec fn Directory.leads_to(self, address: Address) -> Address? {
  match @entries.row(address) {
    some(:live(_)) => address
    some(:alias(page) | :moved(page) | :replaced(page)) => page
    some(:gone) | none => none
  }
}

pub spec fn Directory.is_recorded_alias_of(self, address: Address, page: Address) -> Bool {
  @entries.row(address) is some(:alias(of)) and of == page
}

// A page's aliases, in order.
pub fn Directory.aliases_of(self, page: Address) -> List<Address> {
  claim every address: Address { result.has(address) == @is_recorded_alias_of(address, page) }

  @entries.all_with_key(it => it.alias, page).keys()
}

pub spec fn Directory.redirects(self, address: Address, page: Address) -> Bool {
  @entries.row(address) is some(:moved(to) | :replaced(to)) and to == page
}

// The addresses that redirect to a page.
pub fn Directory.former_addresses(self, page: Address) -> List<Address> {
  claim every address: Address { result.has(address) == @redirects(address, page) }

  @entries.all_with_key(it => it.redirect, page).keys()
}

// All the addresses that lead to a page: its own and its aliases, and then its former ones.
pub fn Directory.addresses_of(self, page: Address) -> List<Address> {
  claim every address: Address { result.has(address) == @is_address_of(address, page) }

  ([page] + @aliases_of(page)).sorted() + @former_addresses(page)
}

pub spec fn Directory.is_address_of(self, address: Address, page: Address) -> Bool {
  address == page or @is_recorded_alias_of(address, page) or @redirects(address, page)
}

// The live pages in a folder and in all the folders below it, in order of address.
pub fn Directory.pages_under(self, folder: Address) -> List<(Address, Title)> {
  claim every (page, _) in result { page.starts_with(folder) }

  var pages = List<(Address, Title)>()
  for row in @entries.all().with_prefix(folder) {
    if row.value() is :live(title) { pages.push((row.key(), title)) }
  }

  pages
}
