// A console in which web editors reorganize a site. README.md lists its commands.
import cli
import net
import system
import tasks
import server/config
import server/listener
import server/saved_state
import ./address { max_address_size }
import ./budget
import ./directory { max_addresses }
import ./href { Host }
import ./state { database }
import ./talk

type Hosts = List<Host> where it.size > 0, "is required"

data Options is cli.Cli {
  listen: net.Address,  // where editors connect
  data: cli.File,       // the folder for the console's data
  host: Hosts,          // a name in the site's absolute links; repeat it for each one
}

// The largest change is INDEX, which can't be split. It may edit nearly every address's row, and
// replace its index key, each of which holds two addresses. A publication is smaller.
const store_options = saved_state.Options {
  max_change_bytes: max_addresses * (4 * max_address_size + budget.bytes_per_item),
}

// The site is read and changed only in a signed-in editor's session, and only by their commands.
claim never uses saved_state.Database.change except [talk.save]
claim never uses talk.answer except [talk.run_session]
claim never uses talk.save except [talk.run_session]
claim never uses talk.run_session except [talk.handle_connection]

fn run_listener(address: net.Address, editors: config.Tokens, hosts: [Host]) {
  claim never uses saved_state.Store except [talk.answer, talk.save]

  has_listened = listener.serve(
    address.host,
    address.port,
    talk.options,
    port => Console.line("listening on {address.line_with_port(port)}"),
    connection => talk.handle_connection(edit connection, editors, hosts),
    talk.send_goodbye,
  )
  if not has_listened { tasks.quit(1) }
}

fn main() {
  system.private_file_modes()
  options = cli.read<Options>("reorganize")
  editors = config.tokens_from_env("EDITORS")
  with saved_state.Store = database.open_in(options.data.path(), store_options) {
    database.upkeep().run(() => run_listener(options.listen, editors, options.host))
  }
}
