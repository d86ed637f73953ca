// The links on the site's pages, and the links to it from other sites.
import server/store
import ./address { Address }
import ./directory { Directory }
import ./href { Host }
import ./rejection { Rejection }

const max_links = 1_000_000
const max_referrers = 500_000

// A page has each href once, however often it's written there.
pub data Link { page: Address, href: Text }

pub Link is Ordered

// The address that a link leads to, or none if it leaves the site.
pub fn Link.target(self, hosts: [Host]) -> Address? { href.target(@href, @page, hosts) }

// A page on another site, at `url`, links to `address` here.
pub data Referrer { address: Address, url: Text }

// Everything that leads a visitor to one page.
pub data Inbound { links: List<Link>, referrers: List<Referrer>, former_addresses: List<Address> }

// The tables are sets, so their rows are empty.
data Present {}

// The index ignores a link's host, so it stays right when the site's host names change.
data LinkIndexes { path: store.Index<Address> }

LinkIndexes is store.Indexes<(Address, Text), Present> {
  fn add_keys(edit self, link: (Address, Text), _row: Present) {
    if href.path_of(link.1, link.0) is some(path) { @path.add(path) }
  }
}

pub type Links {
  on_pages: store.Table<(Address, Text), Present, store.InMemory, LinkIndexes> = store.Table(),
  referrers: store.Table<(Address, Text), Present> = store.Table(),
}

pub Links is store.Tables

pub fn Links.new() -> Links { Links {} }

// ## Looking up

pub spec fn Links.has(self, link: Link) -> Bool {
  @on_pages.row((link.page, link.href)) is not none
}

pub spec fn Links.has_referrer(self, referrer: Referrer) -> Bool {
  @referrers.row((referrer.address, referrer.url)) is not none
}

pub fn Links.on_page(self, page: Address) -> List<Link> {
  claim every link in result { @has(link) and link.page == page }
  claim every link: Link {
    if @has(link) and link.page == page { result.has(link) }
  }

  @on_pages.all().under(page).keys().map(key => Link { page: key.0, href: key.1 })
}

// The links that name this very address.
pub fn Links.to_address(self, address: Address, hosts: [Host]) -> List<Link> {
  claim every link in result { @has(link) and link.target(hosts) == some(address) }
  claim every link: Link {
    if @has(link) and link.target(hosts) == some(address) { result.has(link) }
  }

  keys = @on_pages.all_with_key(it => it.path, address).keys()

  // The index has each link that asks for this path, whatever its host.
  prove every link: Link {
    if @has(link) and href.path_of(link.href, link.page) == some(address) {
      keys.has((link.page, link.href))
    }
  }

  on_any_host = keys.map(key => Link { page: key.0, href: key.1 })
  prove every link in on_any_host {
    @has(link) and href.path_of(link.href, link.page) == some(address)
  }

  on_any_host.filter(link => link.target(hosts) is not none)
}

pub fn Links.referrers_of(self, address: Address) -> List<Referrer> {
  claim every referrer in result { @has_referrer(referrer) and referrer.address == address }
  claim every referrer: Referrer {
    if @has_referrer(referrer) and referrer.address == address { result.has(referrer) }
  }

  @referrers.all().under(address).keys().map(key => Referrer { address, url: key.1 })
}

// Whether a link names a page, an alias of it, or an address that redirects to it.
pub spec fn Link.reaches(self, page: Address, directory: Directory, hosts: [Host]) -> Bool {
  @target(hosts) is some(address) and directory.is_address_of(address, page)
}

pub spec fn Referrer.reaches(self, page: Address, directory: Directory) -> Bool {
  directory.is_address_of(@address, page)
}

// This includes what reaches the page through an alias or a redirect.
pub fn Links.inbound(self, page: Address, directory: Directory, hosts: [Host]) -> Inbound {
  claim every link in result.links { @has(link) and link.reaches(page, directory, hosts) }
  claim every link: Link {
    if @has(link) and link.reaches(page, directory, hosts) { result.links.has(link) }
  }

  claim every referrer in result.referrers {
    @has_referrer(referrer) and referrer.reaches(page, directory)
  }

  claim every referrer: Referrer {
    if @has_referrer(referrer) and referrer.reaches(page, directory) {
      result.referrers.has(referrer)
    }
  }

  claim every address: Address {
    result.former_addresses.has(address) == directory.redirects(address, page)
  }

  addresses = directory.addresses_of(page)
  Inbound {
    links: @to_any(addresses, hosts),
    referrers: @referrers_of_any(addresses),
    former_addresses: directory.former_addresses(page),
  }
}

pub fn Links.to_any(self, addresses: [Address], hosts: [Host]) -> List<Link> {
  claim every link in result {
    @has(link) and link.target(hosts) is some(address) and addresses.has(address)
  }

  claim every link: Link {
    if @has(link) and link.target(hosts) is some(address) and addresses.has(address) {
      result.has(link)
    }
  }

  var found = List<Link>()
  for address in addresses { found.append(@to_address(address, hosts)) }

  found
}

fn Links.referrers_of_any(self, addresses: [Address]) -> List<Referrer> {
  claim every referrer in result { @has_referrer(referrer) and addresses.has(referrer.address) }
  claim every referrer: Referrer {
    if @has_referrer(referrer) and addresses.has(referrer.address) { result.has(referrer) }
  }

  var found = List<Referrer>()
  for address in addresses { found.append(@referrers_of(address)) }

  found
}

// ## Editing

// Replaces a page's links.
pub fn Links.set_links(edit self, page: Address, hrefs: [Text]) {
  claim if succeeds {
    every link: Link {
      @has(link) == if link.page == page { hrefs.has(link.href) } else { (old self).has(link) }
    }
  }

  if not hrefs.all(each => href.is_acceptable(each, page)) { fail Rejection.bad_link }
  @exchange(@on_page(page), hrefs.map(each => Link { page, href: each }))
  if @on_pages.size() > max_links { fail Rejection.full }
}

pub fn Links.exchange(edit self, removed: [Link], added: [Link]) {
  claim every link: Link {
    @has(link) == (added.has(link) or ((old self).has(link) and not removed.has(link)))
  }

  for link in removed { @on_pages.remove((link.page, link.href)) }

  for link in added { @on_pages.put((link.page, link.href), Present {}) }
}

// Replaces the list of other sites' pages that link to an address.
pub fn Links.set_referrers(edit self, address: Address, urls: [Text]) {
  if not urls.all(url => href.is_web_url(url)) { fail Rejection.bad_referrer }
  for key in @referrers.all().under(address).keys() { @referrers.remove(key) }

  for url in urls { @referrers.put((address, url), Present {}) }

  if @referrers.size() > max_referrers { fail Rejection.full }
}
