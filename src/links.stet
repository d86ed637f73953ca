// The links on the site's pages, and the links to it from other sites.
import server/store
import ./address { Address }
import ./directory { Directory }
import ./href { Host }
import ./rejection { Rejection }

const max_links = 1_000_000
const max_referrers = 500_000

// A page has each href once, however often it's written there.
pub data Link { page: Address, href: Text }

pub Link is Ordered

// A page on another site, at `url`, links to `address` here.
pub data Referrer { address: Address, url: Text }

// Everything that leads a visitor to one page.
pub data Inbound { links: List<Link>, referrers: List<Referrer>, former_addresses: List<Address> }

// The tables are sets, so their rows are empty.
data Present {}

// The index ignores a link's host, so it stays right when the site's host names change.
data LinkIndexes { path: store.Index<Address> }

LinkIndexes is store.Indexes<(Address, Text), Present> {
  fn add_keys(edit self, link: (Address, Text), _row: Present) {
    if href.path_of(link.1, link.0) is some(path) { @path.add(path) }
  }
}

pub type Links {
  on_pages: store.Table<(Address, Text), Present, store.InMemory, LinkIndexes> = store.Table(),
  referrers: store.Table<(Address, Text), Present> = store.Table(),
}

pub Links is store.Tables

pub fn Links.new() -> Links { Links {} }

pub fn Links.on_page(self, page: Address) -> List<Link> {
  @on_pages.all().under(page).keys().map(key => Link { page: key.0, href: key.1 })
}

// The links that name this very address.
pub fn Links.to_address(self, address: Address, hosts: [Host]) -> List<Link> {
  @on_pages
    .all_with_key(it => it.path, address)
    .keys()
    .map(key => Link { page: key.0, href: key.1 })
    .filter(link => href.target(link.href, link.page, hosts) is not none)
}

pub fn Links.referrers_of(self, address: Address) -> List<Referrer> {
  @referrers.all().under(address).keys().map(key => Referrer { address, url: key.1 })
}

// This includes what reaches the page through a redirect.
pub fn Links.inbound(self, page: Address, directory: Directory, hosts: [Host]) -> Inbound {
  former_addresses = directory.former_addresses(page)
  addresses = [page] + former_addresses
  Inbound {
    links: addresses.flat_map(address => @to_address(address, hosts)),
    referrers: addresses.flat_map(address => @referrers_of(address)),
    former_addresses,
  }
}

// Replaces a page's links.
pub fn Links.set_links(edit self, page: Address, hrefs: [Text]) {
  if not hrefs.all(each => href.is_acceptable(each, page)) { fail Rejection.bad_link }
  @exchange(@on_page(page), hrefs.map(each => Link { page, href: each }))
}

pub fn Links.exchange(edit self, removed: [Link], added: [Link]) {
  for link in removed { @on_pages.remove((link.page, link.href)) }

  for link in added { @on_pages.put((link.page, link.href), Present {}) }

  if @on_pages.size() > max_links { fail Rejection.full }
}

// Replaces the list of other sites' pages that link to an address.
pub fn Links.set_referrers(edit self, address: Address, urls: [Text]) {
  if not urls.all(url => href.is_web_url(url)) { fail Rejection.bad_referrer }
  for key in @referrers.all().under(address).keys() { @referrers.remove(key) }

  for url in urls { @referrers.put((address, url), Present {}) }

  if @referrers.size() > max_referrers { fail Rejection.full }
}
