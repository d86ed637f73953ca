// The commands that write. Each one edits a draft of the State, which is discarded if the command
// is rejected, so a command doesn't have to undo its earlier edits.
import ./address { Address, would_be_alias_of }
import ./change_sets { ChangeId, ChangeSet }
import ./links { Link, Referrer }
import ./proposal { Proposal }
import ./protocol { Command }
import ./publishing
import ./rejection { Rejection }
import ./reply
import ./review
import ./session { Session }
import ./staging
import ./staleness
import ./state { State }
import ./unstaging

// Returns the reply.
pub fn run(edit state: State, edit session: Session, command: Command, now: Moment) -> Text {
  // PUBLISH passes on the editor's code, and prints what was published and then the redirect table.
  claim before publishing.publish(_, _, code, _) { command is :publish(sent) and sent == code }
  claim if succeeds and command is :publish(_) {
    last publishing.publish returned published
      and result
        == reply.listing(published.effects + reply.redirect_table(state.directory))
          + "OK published change set {published.id}\n"
  }

  // No command stages a step that its editor didn't ask for, such as a takeover or GONE. TRANSFER
  // only changes which change set has a step.
  claim if succeeds {
    if command is :stage(instruction) {
      old session.selected is some(id)
        and staging.stages_only(old state, state.change_sets, id, instruction)
    } else if command is :transfer(pages, to) {
      old session.selected is some(id)
        and unstaging.transfers_exactly(old state.change_sets, state.change_sets, id, to, pages)
    } else {
      state.change_sets.has_no_new_steps(old state.change_sets)
    }
  }

  // Only staging a page by name makes its stale step good again. The model tests that of PUBLISH.
  claim if succeeds and command is not :publish(_) {
    every id: ChangeId {
      every page: Address {
        staleness.stays_stale(old state, state, id, page)
          or (command is :stage(instruction) and instruction.gives_by_name(page))
      }
    }
  }

  // Without a review, a command changes only the addresses that it records, and never takes
  // an address that's in use. So staging, undoing and discarding leave the site as it was.
  claim if command is not :publish(_) {
    every address: Address {
      was = (old state).directory.entries.row(address)
      state.directory.entries.row(address) == was or match command {
        :put(page, title) => if page == address {
          was is none | some(:live(_)) and state.directory.entries.row(page) == some(:live(title))
        } else {
          was is none and would_be_alias_of(address, page, state.directory.index_name)
        }
        :former(former, _) => was is none
          and (former == address or would_be_alias_of(address, former, state.directory.index_name))
        :index(_) => state.directory.keeps_or_makes_alias(old state.directory, address)
        else => false
      }
    }
  }

  claim if succeeds and (old state).directory.is_sound() { state.directory.is_sound() }

  // The index name is the first that an editor gave.
  claim if succeeds {
    state.directory.index_name
      == if command is :index(name) { some(name) } else { old state.directory.index_name }
  }

  claim if old state.directory.index_name is some(name) { state.directory.index_name == some(name) }

  claim if succeeds and command is not :publish(_) {
    every link: Link {
      state.links.has(link)
        == if command is :links(page, hrefs) and link.page == page {
          hrefs.has(link.href)
        } else {
          (old state).links.has(link)
        }
    }
  }

  // No other command makes the console forget that another site links to a page.
  claim if succeeds and command is not :referrers(_, _) {
    every referrer: Referrer {
      state.links.has_referrer(referrer) == (old state).links.has_referrer(referrer)
    }
  }

  match command {
    :put(page, title) => {
      state.directory.put_page(page, title)
      reply.ok("saved {page}")
    }
    :links(page, hrefs) => {
      if not state.directory.is_live(page) { fail Rejection.no_page }
      state.links.set_links(page, hrefs)
      reply.ok("saved {page}")
    }
    :referrers(address, urls) => {
      if not state.directory.entries.has(address) { fail Rejection.no_page }
      state.links.set_referrers(address, urls)
      reply.ok("saved {address}")
    }
    :former(address, successor) => {
      state.directory.add_former(address, successor)
      reply.ok("saved {address}")
    }
    :index(name) => {
      state.directory.set_index_name(name)
      reply.ok("saved {name}")
    }
    :open(title) => {
      id = state.change_sets.add(ChangeSet { title, opened_by: session.editor })
      session.selected = id
      reply.ok("working in change set {id}")
    }
    :resume(id) => {
      state.change_sets.check_open(id)
      session.selected = id
      reply.ok("working in change set {id}")
    }
    :publish(code) => {
      published = publishing.publish(edit state, session, code, now)
      reply.ok(
        "published change set {published.id}",
        published.effects + reply.redirect_table(state.directory),
      )
    }
    :discard => {
      state.change_sets.discard(session.change_id())
      reply.ok("discarded change set {session.change_id()}")
    }
    :stage(instruction) => {
      id = session.change_id()
      steps = staging.stage(edit state, id, instruction)
      lines = reply.step_lines(steps)
      problems = review.problems(Proposal(state, id), steps.map(step => step.0))
      reply.ok("staged {steps.size.with_noun("step", "steps")}", lines + problems)
    }
    :undo(pages) => {
      count = unstaging.undo(edit state, session.change_id(), pages)
      reply.ok("removed {count.with_noun("step", "steps")}")
    }
    :transfer(pages, to) => {
      sent = unstaging.transfer(edit state, session.change_id(), to, pages)
      receiver = Proposal(state, to)
      lines = sent.map(page => reply.step_line(page, receiver.plan.steps[page]))
      reply.ok(
        "transferred {sent.size.with_noun("step", "steps")} to change set {to}",
        lines + review.problems(receiver, sent),
      )
    }
  }
}
