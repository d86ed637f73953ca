// Makes a reviewed change set live.
import ./address { Address, would_be_alias_of }
import ./directory
import ./href { Host }
import ./links { Link, Links }
import ./plan { Plan }
import ./rejection { Rejection }
import ./relinking { Relink }
import ./reply
import ./review { Review }
import ./session { Session }
import ./staleness { is_stale }
import ./state { State }

// Publishes the session's change set. `code` comes from the editor's review, which is made again
// here, since the site or the change set may have changed after it was read. Returns that review.
pub fn publish(edit state: State, session: Session, code: Str, now: Moment) -> Review {
  spec was = old state

  // The site changes only by the plan of a review that has no problems and no open questions.
  claim before directory.Directory.reorganize(_, plan) {
    last Review.new returned reviewed and reviewed.is_ready() and identical(plan, reviewed.plan)
  }

  claim if succeeds { was.directory.has_room_for(result.plan) }

  // A ready change set is published when it's given its code.
  claim if last Review.new returned reviewed and reviewed.is_ready() and reviewed.code() == code {
    succeeds
  }

  // That plan is what's staged in the editor's change set, and the editor sent that review's code.
  claim if succeeds {
    session.selected == some(result.id)
      and was.has_plan(result.id, result.plan)
      and result.code() == code
  }

  claim if succeeds {
    every page, _ in result.plan.steps { not is_stale(was, result.id, page) }
  }

  // A retired page that anything still leads to has been given a successor or GONE.
  claim if succeeds {
    every page, step in result.plan.steps {
      if step is :retire(successor) and review.has_visitors(was, result.plan, page, session.hosts) {
        successor is :page(_) | :gone
      }
    }
  }

  // A page that visitors still come to is never marked gone unless an editor said GONE.
  claim if succeeds {
    every page: Address {
      if was.directory.is_live(page)
          and state.directory.entries.row(page) == some(:gone)
          and review.has_visitors(was, result.plan, page, session.hosts) {
        was.change_sets.step(result.id, page) == some(:retire(:gone))
      }
    }
  }

  // An address goes on leading to its page or that page's successor, unless the change set agrees
  // to its takeover and the review showed that.
  claim if succeeds {
    every address: Address {
      if was.directory.entries.row(address) is some(entry)
          and state.directory.leads_to(address)
            != (if was.directory.leads_to(address) is some(page) {
              result.plan.promised(page)
            } else {
              none
            }) {
        result.plan.allows_takeover_of(address)
          and result.effects.has(reply.takeover_line(address, entry))
      }
    }
  }

  // The review showed each step, and each line of the redirect table that's new or changed.
  claim if succeeds {
    review.lists_steps(result.effects, was.directory, result.plan)
  }

  claim if succeeds {
    every address: Address {
      if state.directory.entries.row(address) is some(entry)
          and entry.is_former()
          and was.directory.entries.row(address) != some(entry) {
        result.redirects.has(reply.entry_line(address, entry))
      }
    }
  }

  // The links that are saved are just those that were worked out, and those that aren't affected.
  claim if succeeds {
    relinking.are_right(result.relinks, was.directory, was.links, result.plan, session.hosts)
  }

  claim if succeeds {
    every link: Link {
      state.links.has(link)
        == ((any relink in result.relinks { relink.becomes(result.plan, link) })
          or (was.links.has(link)
            and not relinking.is_affected(was.directory, result.plan, link, session.hosts)))
    }
  }

  // The report that's kept lists exactly those edits.
  claim if succeeds { review.lists_link_edits(result.effects, result.relinks) }
  claim if succeeds { state.change_sets.keeps_report(result.id, result.effects) }

  // No working link anywhere on the site is lost, broken or sent to the wrong page.
  claim if succeeds and was.directory.is_sound() {
    every link: Link {
      if was.links.has(link) { still_works(link, was, state, result.plan, session.hosts) }
    }
  }

  claim if was.directory.is_sound() { state.directory.is_sound() }
  claim state.change_sets.has_no_new_steps(was.change_sets)

  id = session.change_id()
  reviewed = Review(state, id, session.hosts)
  if not reviewed.is_ready() { fail Rejection.blocked }
  if reviewed.code() != code { fail Rejection.changed }

  state.directory.reorganize(reviewed.plan)
  update_links(edit state.links, reviewed.plan, reviewed.relinks)

  // An affected link lives on as the one that was just saved for it.
  prove every relink in reviewed.relinks {
    if was.directory.is_sound() {
      still_works(relink.link, was, state, reviewed.plan, session.hosts)
    }
  } by {
    if reviewed.plan.promised(relink.link.page) is some(page) and relink.href is some(href) {
      // It's saved, and asks for its page's own address or an alias.
      prove state.links.has(Link { page, href })
      if was.directory.is_sound()
          and relink.link.target(session.hosts) is some(address)
          and was.directory.leads_to(address) is some(reached)
          and reviewed.plan.promised(reached) is some(home) {
        prove state.directory.entries.row(home) is some(:live(_))
        prove Link { page, href }.target(session.hosts) is some(asked)
          and (asked == home or would_be_alias_of(asked, home, reviewed.plan.index_name))
        prove Link { page, href }.target(session.hosts) is some(asked)
          and state.directory.leads_to(asked) == some(home)
      }
    }
  }

  state.change_sets.mark_published(id, session.editor, now, reviewed.effects)
  staleness.record(edit state.change_sets, reviewed.plan)
  reviewed
}

// If a link reached a page, then its own page, or the one that it was merged into, still has a link
// that reaches the same page or its successor. That's unless either end is gone.
pub spec fn still_works(
  link: Link,
  before: State,
  after: State,
  plan: Plan,
  hosts: [Host],
) -> Bool {
  if plan.steps.get(link.page) is some(:retire(_)) { return true }
  address = link.target(hosts) else return true
  page = before.directory.leads_to(address) else return true
  home = plan.promised(page) else return true
  any saved: Link {
    after.links.has(saved)
      and plan.promised(link.page) == some(saved.page)
      and saved.target(hosts) is some(asked)
      and after.directory.leads_to(asked) == some(home)
  }
}

// All the old links are removed before any new one is added, since pages may have swapped places.
// Each new link replaces an old one, so there's always room.
fn update_links(edit links: Links, plan: Plan, relinks: [Relink]) {
  claim every link: Link {
    links.has(link)
      == ((any relink in relinks { relink.becomes(plan, link) })
        or ((old links).has(link)
          and not plan.retires(link.page)
          and every relink in relinks { relink.link != link }))
  }

  for page, _ in plan.steps {
    invariant every link: Link {
      links.has(link)
        == ((old links).has(link) and (_rest.has(link.page) or not plan.retires(link.page)))
    }

    if plan.retires(page) { links.exchange(links.on_page(page), []) }
  }

  links.exchange(relinks.map(relink => relink.link), new_links(plan, relinks))
}

fn new_links(plan: Plan, relinks: [Relink]) -> List<Link> {
  claim every link: Link {
    result.has(link) == any relink in relinks { relink.becomes(plan, link) }
  }

  var added = List<Link>()
  for relink in relinks {
    if relink.href is some(href) {
      added.push(Link { page: relinking.new_page(plan, relink.link), href })
    }
  }

  added
}
