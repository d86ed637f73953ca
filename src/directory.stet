// Every address that the site has ever had, and what a visitor finds there.
import server/store
import ./address { Address }
import ./rejection { Rejection }

const max_addresses = 500_000

pub type Title = Text where 1 <= it.size <= 300

pub type Entry =
  | live(title: Title)
  | moved(to: Address)     // The page that was here is now there.
  | replaced(by: Address)  // Another page stands in for the one that was here.
  | gone

pub fn Entry.redirect(self) -> Address? {
  match self {
    :moved(page) | :replaced(page) => page
    :live(_) | :gone => none
  }
}

pub data EntryIndexes { redirect: store.Index<Address> }

pub EntryIndexes is store.Indexes<Address, Entry> {
  fn add_keys(edit self, _address: Address, entry: Entry) {
    if entry.redirect() is some(page) { @redirect.add(page) }
  }
}

pub type Directory {
  pub readonly entries: store.Table<Address, Entry, store.InMemory, EntryIndexes> = store.Table(),
}

pub Directory is store.Tables

pub fn Directory.new() -> Directory { Directory {} }

// ## What always holds

// Every redirect ends at a live page, so there's no chain and no loop.
pub spec fn Directory.is_one_hop(self) -> Bool {
  every address: Address {
    if @entries.row(address) is some(:moved(page) | :replaced(page)) {
      @entries.row(page) is some(:live(_))
    }
  }
}

pub spec fn Directory.remembers(self, earlier: Directory) -> Bool {
  every address: Address {
    if earlier.entries.row(address) is not none { @entries.row(address) is not none }
  }
}

// ## Looking up

pub fn Directory.is_live(self, address: Address) -> Bool { @entries.get(address) is some(:live(_)) }

// The page that a visitor to this address ends up on.
pub fn Directory.page_at(self, address: Address) -> Address? {
  entry = try @entries.get(address)
  if entry is :live(_) { address } else { entry.redirect() }
}

// The addresses that redirect to a page.
pub fn Directory.former_addresses(self, page: Address) -> List<Address> {
  @entries.all_with_key(it => it.redirect, page).keys()
}

// The live pages in a folder and in all the folders below it, in order of address.
pub fn Directory.pages_under(self, folder: Address) -> List<(Address, Title)> {
  var pages = List<(Address, Title)>()
  for row in @entries.all().with_prefix(folder) {
    if row.value() is :live(title) { pages.push((row.key(), title)) }
  }

  pages
}

// ## Taking inventory

// Adds a page, or changes its title.
pub fn Directory.put_page(edit self, address: Address, title: Title) {
  // A new page never takes a former address.
  claim if succeeds { (old @entries).row(address) is none | some(:live(_)) }
  claim @entries.differs_only_at(old @entries, address)

  if not @is_live(address) { @check_can_add(address) }
  @entries.put(address, :live(title))
}

// Records an address from a reorganization that was made without the console. `successor` may
// itself be a former address, and is none if the page is gone.
pub fn Directory.add_former(edit self, address: Address, successor: Address?) {
  claim if succeeds { (old @entries).row(address) is none }
  claim @entries.differs_only_at(old @entries, address)

  @check_can_add(address)
  if successor is some(unknown) and not @entries.has(unknown) { fail Rejection.no_page }
  page = if successor is some(known) { @page_at(known) } else { none }
  @entries.put(address, if page is some(live) { :replaced(live) } else { :gone })
}

fn Directory.check_can_add(self, address: Address) {
  if @entries.has(address) { fail Rejection.taken }
  if @entries.size() >= max_addresses { fail Rejection.full }
}
