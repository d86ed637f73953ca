// What a plan does to the links on the site's pages.
import ./address { Address }
import ./budget { Budget }
import ./directory { Directory }
import ./href { Host }
import ./links { Link, Links }
import ./plan { Plan }

// `link` is as it is before the plan is published. `href` is none if the link has to be removed.
pub data Relink { link: Link, href: Text? }

// Every link that the plan could affect, in order, apart from those that retire with their page.
pub fn relinks(
  directory: Directory,
  links: Links,
  plan: Plan,
  hosts: [Host],
  edit budget: Budget,
) -> List<Relink> {
  var found = Map<Link, Relink>()
  for page, step in plan.steps {
    var addresses = [page] + directory.former_addresses(page)
    if step is :move(to, _) { addresses.push(to) }
    for link in links.on_page(page)
        + addresses.flat_map(address => links.to_address(address, hosts)) {
      if plan.retires(link.page) or found.has(link) { continue }
      home = new_page(plan, link)
      written = href_after(directory, plan, link, home, hosts)
      budget.spend(link.page.size + link.href.size + home.size + (written?.size else 0))
      found[link] = Relink { link, href: written }
    }
  }

  found.keys().sorted().map(link => found[link])
}

// Where a link is afterwards.
pub fn new_page(plan: Plan, link: Link) -> Address {
  plan.home_of(link.page) else panic("a retired page's links aren't kept")
}

// The href that a link needs once it's on `page`, or none if it has to be removed.
fn href_after(directory: Directory, plan: Plan, link: Link, page: Address, hosts: [Host]) -> Text? {
  spec was = link.target(hosts)
  spec reached = if was is some(address) { directory.leads_to(address) } else { none }

  // A link that reached a page points straight at that page or at its chosen successor. It's
  // removed only if there's neither.
  claim if reached is some(old_page) {
    if result is some(written) {
      plan.promised(old_page) is some(home) and href.target(written, page, hosts) == some(home)
    } else {
      plan.promised(old_page) is none
    }
  }

  // Any other link within the site, as to a picture, still asks for the same address.
  claim if was is not none and reached is none and result is some(written) {
    href.target(written, page, hosts) == was
  }

  claim if was is none { result == some(link.href) }

  target = link.target(hosts) else return link.href
  if directory.page_at(target) is some(old_page) {
    return href.aimed_at(link.href, page, try plan.home_of(old_page), hosts)
  }

  // A link to a page that's long gone mustn't start to reach the page that takes its address.
  if directory.entries.has(target) and plan.arrivals.has(target) { return none }
  href.aimed_at(link.href, page, target, hosts)
}
