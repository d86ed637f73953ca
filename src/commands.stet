// The commands that write. Each one edits a draft of the State, which is discarded if the command
// is rejected, so a command doesn't have to undo its earlier edits.
import ./protocol { Command }
import ./rejection { Rejection }
import ./reply
import ./state { State }

// Returns the reply.
pub fn run(edit state: State, command: Command) -> Text {
  match command {
    :put(page, title) => {
      state.directory.put_page(page, title)
      reply.ok("saved {page}")
    }
    :links(page, hrefs) => {
      if not state.directory.is_live(page) { fail Rejection.no_page }
      state.links.set_links(page, hrefs)
      reply.ok("saved {page}")
    }
    :referrers(address, urls) => {
      if not state.directory.entries.has(address) { fail Rejection.no_page }
      state.links.set_referrers(address, urls)
      reply.ok("saved {address}")
    }
    :former(address, successor) => {
      state.directory.add_former(address, successor)
      reply.ok("saved {address}")
    }
  }
}
