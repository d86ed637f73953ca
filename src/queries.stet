// The commands that only read.
import ./address { Address }
import ./protocol { Query }
import ./reply
import ./state { State }

// Returns the reply.
pub fn run(state: State, query: Query) -> Text {
  match query {
    :tree(folder) => tree(state, folder)
    :find(address) => {
      entry = state.directory.entries.get(address) else return reply.ok("{address} was never used")
      reply.ok("found", [reply.entry_line(address, entry)])
    }
    :redirects => {
      lines = reply.redirect_table(state.directory)
      reply.ok(lines.size.with_noun("former address", "former addresses"), lines)
    }
  }
}

// Lists the pages that are directly in a folder, and then each folder in it with its page count.
fn tree(state: State, folder: Address) -> Text {
  pages = state.directory.pages_under(folder)
  var lines = List<Text>(), subfolders = Map<Text, Int>()
  for (page, title) in pages {
    (name, below) = page.trim_prefix(folder).cut('/')
    if below is none {
      lines.push(reply.entry_line(page, :live(title)))
    } else {
      subfolders.increment(name)
    }
  }

  for name, count in subfolders { lines.push("folder {folder}{name}/ {count}") }

  reply.ok(pages.size.with_noun("page", "pages"), lines)
}
