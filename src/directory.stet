// Every address that the site has ever had, and what a visitor finds there.
import server/store
import ./address { Address }
import ./rejection { Rejection }

const max_addresses = 500_000

pub type Title = Text where 1 <= it.size <= 300

pub type Entry = live(title: Title)

pub type Directory { pub readonly entries: store.Table<Address, Entry> = store.Table() }

pub Directory is store.Tables

pub fn Directory.new() -> Directory { Directory {} }

// Adds a page, or changes its title.
pub fn Directory.put_page(edit self, address: Address, title: Title) {
  if not @entries.has(address) and @entries.size() >= max_addresses { fail Rejection.full }
  @entries.put(address, :live(title))
}

// The live pages in a folder and in all the folders below it, in order of address.
pub fn Directory.pages_under(self, folder: Address) -> List<(Address, Title)> {
  var pages = List<(Address, Title)>()
  for row in @entries.all().with_prefix(folder) {
    if row.value() is :live(title) { pages.push((row.key(), title)) }
  }

  pages
}
