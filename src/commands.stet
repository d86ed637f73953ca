// The commands that write. Each one edits a draft of the State, which is discarded if the command
// is rejected, so a command doesn't have to undo its earlier edits.
import ./protocol { Command }
import ./reply
import ./state { State }

// Returns the reply.
pub fn run(edit state: State, command: Command) -> Text {
  match command {
    :put(page, title) => {
      state.directory.put_page(page, title)
      reply.ok("saved {page}")
    }
    :former(address, successor) => {
      state.directory.add_former(address, successor)
      reply.ok("saved {address}")
    }
  }
}
