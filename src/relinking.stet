// What a plan does to the links on the site's pages.
import ./address { Address, aliases, would_be_alias_of }
import ./budget { Budget }
import ./directory { Directory }
import ./href { Host }
import ./links { Link, Links }
import ./plan { Plan, Step }

// `link` is as it is before the plan is published. `href` is none if the link has to be removed.
pub data Relink { link: Link, href: Text? }

// Whether a link's page has a step, or it leads to one that has, or to an address that a move
// claims.
pub spec fn is_affected(directory: Directory, plan: Plan, link: Link, hosts: [Host]) -> Bool {
  any page, step in plan.steps { is_affected_by(directory, page, step, link, hosts) }
}

pub spec fn is_affected_by(
  directory: Directory,
  page: Address,
  step: Step,
  link: Link,
  hosts: [Host],
) -> Bool {
  link.page == page
    or (link.target(hosts) is some(address) and affects_links_to(directory, page, step, address))
}

// Whether an address leads to the step's page, or the step claims it.
pub spec fn affects_links_to(
  directory: Directory,
  page: Address,
  step: Step,
  address: Address,
) -> Bool {
  directory.is_address_of(address, page) or step.claims(address, directory.index_name)
}

// Whether this is what has to become of a link whose page stays, moves or is merged.
pub spec fn Relink.is_right(self, directory: Directory, plan: Plan, hosts: [Host]) -> Bool {
  opaque
  if plan.steps.get(@link.page) is some(:retire(_)) { return false }
  holder = plan.promised(@link.page) else return false
  was = @link.target(hosts) else return @href == some(@link.href)

  // It's left as it is if that will be an alias of its page or successor.
  if directory.leads_to(was) is some(page)
      and plan.promised(page) is some(home)
      and href.target(@link.href, holder, hosts) is some(asked)
      and would_be_alias_of(asked, home, plan.index_name) {
    return @href == some(@link.href)
  }

  wanted: Address? = if directory.leads_to(was) is some(page) {
    plan.promised(page)
  } else if directory.entries.row(was) is some(:gone) and plan.arrivals.has(was) {
    none
  } else {
    was
  }

  if @href is some(written) {
    wanted is not none and href.target(written, holder, hosts) == wanted
  } else {
    wanted is none
  }
}

// `relinks` has the right outcome for every affected link that doesn't retire with its page, and
// has no other link.
pub spec fn are_right(
  relinks: [Relink],
  directory: Directory,
  links: Links,
  plan: Plan,
  hosts: [Host],
) -> Bool {
  (every relink in relinks {
    links.has(relink.link)
      and is_affected(directory, plan, relink.link, hosts)
      and relink.is_right(directory, plan, hosts)
  })
    and (every link: Link {
      if links.has(link)
          and is_affected(directory, plan, link, hosts)
          and plan.steps.get(link.page) is not some(:retire(_)) {
        any relink in relinks { relink.link == link }
      }
    })
}

// Every link that the plan could affect, in order, apart from those that retire with their page.
pub fn relinks(
  directory: Directory,
  links: Links,
  plan: Plan,
  hosts: [Host],
  edit budget: Budget,
) -> List<Relink> {
  claim if succeeds { are_right(result, directory, links, plan, hosts) }
  claim if succeeds {
    every j in 0..result.size {
      every i in 0..j { result[i].link != result[j].link }
    }
  }

  var found = Map<Link, Relink>(), searched = Set<Address>()
  for page, step in plan.steps {
    invariant are_sound(found, directory, links, plan, hosts)
    invariant every done, its_step in plan.steps {
      every address: Address {
        if not _rest.has(done) and affects_links_to(directory, done, its_step, address) {
          searched.has(address)
        }
      }
    }

    invariant every link: Link {
      if links.has(link) and plan.steps.has(link.page) and not _rest.has(link.page) {
        plan.retires(link.page) or found.has(link)
      }
    }

    invariant every link: Link {
      if links.has(link) and link.target(hosts) is some(address) and searched.has(address) {
        plan.retires(link.page) or found.has(link)
      }
    }

    spec earlier = found
    affected = unsearched_links(directory, links, page, step, hosts, edit searched)
    for at, link in affected {
      invariant are_sound(found, directory, links, plan, hosts)
      invariant every other, _ in earlier { found.has(other) }
      invariant every other in affected[..at] { plan.retires(other.page) or found.has(other) }

      if plan.retires(link.page) or found.has(link) { continue }
      home = new_page(plan, link)
      written = href_after(directory, plan, link, home, hosts)
      budget.spend(link.page.size + link.href.size + home.size + (written?.size else 0))
      prove Relink { link, href: written }.is_right(directory, plan, hosts)
      prove is_affected(directory, plan, link, hosts)
      found[link] = Relink { link, href: written }
    }
  }

  in_order(found)
}

spec fn are_sound(
  found: Map<Link, Relink>,
  directory: Directory,
  links: Links,
  plan: Plan,
  hosts: [Host],
) -> Bool {
  every link, relink in found {
    relink.link == link
      and links.has(link)
      and is_affected(directory, plan, link, hosts)
      and relink.is_right(directory, plan, hosts)
  }
}

fn in_order(found: Map<Link, Relink>) -> List<Relink> {
  proved require every link, relink in found { relink.link == link }
  claim every relink in result { found.get(relink.link) == some(relink) }
  claim every link, _ in found {
    any relink in result { relink.link == link }
  }

  claim every j in 0..result.size {
    every i in 0..j { result[i].link != result[j].link }
  }

  found.keys().sorted().map(link => found[link])
}

// The links on a step's page, and the links to each address that the step affects and that isn't in
// `searched` yet. Thousands of moves may claim one address, so its links are looked up only once.
fn unsearched_links(
  directory: Directory,
  links: Links,
  page: Address,
  step: Step,
  hosts: [Host],
  edit searched: Set<Address>,
) -> List<Link> {
  claim every link in result {
    links.has(link) and is_affected_by(directory, page, step, link, hosts)
  }

  claim every address: Address {
    searched.has(address)
      == ((old searched).has(address) or affects_links_to(directory, page, step, address))
  }

  claim every link: Link {
    if links.has(link) and link.page == page { result.has(link) }
  }

  claim every link: Link {
    if links.has(link) and link.target(hosts) is some(address) and searched.has(address) {
      result.has(link) or (old searched).has(address)
    }
  }

  addresses = (directory.addresses_of(page) + step.claimed(directory.index_name)).filter(
    address => not searched.has(address)
  )
  searched.extend(addresses)
  links.on_page(page) + links.to_any(addresses, hosts)
}

pub spec fn Relink.becomes(self, plan: Plan, saved: Link) -> Bool {
  plan.promised(@link.page) == some(saved.page) and @href == some(saved.href)
}

// Where a link is afterwards.
pub fn new_page(plan: Plan, link: Link) -> Address {
  plan.home_of(link.page) else panic("a retired page's links aren't kept")
}

// The href that a link needs once it's on `page`, or none if it has to be removed.
fn href_after(directory: Directory, plan: Plan, link: Link, page: Address, hosts: [Host]) -> Text? {
  spec was = link.target(hosts)
  spec reached = if was is some(address) { directory.leads_to(address) } else { none }

  // A link that reached a page points straight at that page or at its chosen successor, unless it
  // already asks for an alias of theirs. It's removed only if there's neither.
  claim if reached is some(old_page) {
    if result is some(written) {
      plan.promised(old_page) is some(home)
        and if href.target(link.href, page, hosts) is some(asked)
            and would_be_alias_of(asked, home, plan.index_name) {
              written == link.href
            } else {
              href.target(written, page, hosts) == some(home)
            }
    } else {
      plan.promised(old_page) is none
    }
  }

  // Any other link within the site, as to a picture, still asks for the same address.
  claim if was is not none and reached is none and result is some(written) {
    href.target(written, page, hosts) == was
  }

  claim if was is some(address) and reached is none {
    (result is none)
      == (directory.entries.row(address) is some(:gone) and plan.arrivals.has(address))
  }

  claim if was is none { result == some(link.href) }

  target = link.target(hosts) else return link.href
  if directory.page_at(target) is some(old_page) {
    home = try plan.home_of(old_page)
    if aliases(home, plan.index_name)
        .any(alias => href.target(link.href, page, hosts) == some(alias)) {
      return link.href
    }

    return href.aimed_at(link.href, page, home, hosts)
  }

  // A link to a page that's long gone mustn't start to reach the page that takes its address.
  if directory.entries.has(target) and plan.arrivals.has(target) { return none }
  href.aimed_at(link.href, page, target, hosts)
}
