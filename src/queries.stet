// The commands that only read.
import ./address { Address }
import ./href { Host }
import ./links { Link }
import ./protocol { Query }
import ./rejection { Rejection }
import ./reply
import ./review { Review }
import ./session { Session }
import ./state { State }

// Returns the reply.
pub fn run(state: State, session: Session, query: Query) -> Text {
  match query {
    :tree(folder) => tree(state, folder)
    :show(page) => show(state, page, session.hosts)
    :find(address) => {
      entry = state.directory.entries.get(address) else return reply.ok("{address} was never used")
      reply.ok("found", [reply.entry_line(address, entry)])
    }
    :redirects => {
      lines = reply.redirect_table(state.directory)
      reply.ok(lines.size.with_noun("former address", "former addresses"), lines)
    }
    :changes => changes(state)
    :review => Review(state, session.change_id(), session.hosts).to_reply()
    :report(id) => reply.ok("change set {id}", state.change_sets.report(id))
  }
}

// Lists the pages that are directly in a folder, and then each folder in it with its page count.
fn tree(state: State, folder: Address) -> Text {
  pages = state.directory.pages_under(folder)
  var lines = List<Text>(), subfolders = Map<Text, Int>()
  for (page, title) in pages {
    (name, below) = page.trim_prefix(folder).cut('/')
    if below is none {
      lines.push(reply.entry_line(page, :live(title)))
    } else {
      subfolders.increment(name)
    }
  }

  for name, count in subfolders { lines.push("folder {folder}{name}/ {count}") }

  reply.ok(pages.size.with_noun("page", "pages"), lines)
}

fn show(state: State, page: Address, hosts: [Host]) -> Text {
  some(:live(title)) = state.directory.entries.get(page) else fail Rejection.no_page
  var lines: List<Text> = [reply.entry_line(page, :live(title))]
  for alias in state.directory.aliases_of(page) {
    lines.push(reply.entry_line(alias, :alias(page)))
  }

  for link in state.links.on_page(page) {
    lines.push("link {link.href} {outcome(state, link, hosts)}")
  }

  inbound = state.links.inbound(page, state.directory, hosts)
  for link in inbound.links { lines.push("from {link.page} {link.href}") }

  for referrer in inbound.referrers { lines.push("referrer {referrer.url} {referrer.address}") }

  for former in inbound.former_addresses { lines.push("former {former}") }

  reply.ok("found", lines)
}

// What happens to a visitor who follows a link.
fn outcome(state: State, link: Link, hosts: [Host]) -> Text {
  target = link.target(hosts) else return "outside"
  match state.directory.entries.get(target) {
    some(:live(_)) => "reaches {target}"
    some(:alias(page)) => "reaches {page}"
    some(:moved(page) | :replaced(page)) => "redirects {page}"
    some(:gone) => "gone {target}"
    none => "unknown {target}"
  }
}

fn changes(state: State) -> Text {
  var lines = List<Text>()
  for (id, open) in state.change_sets.open.all().to_list() {
    lines.push("open {id} {open.opened_by} {state.change_sets.step_count(id)} {open.title}")
  }

  for (id, done) in state.change_sets.published.all().to_list() {
    lines.push("published {id} {done.published_by} {done.at} {done.title}")
  }

  reply.ok(lines.size.with_noun("change set", "change sets"), lines)
}
